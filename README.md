# Where the Buses Bunched

`bunched` reads a day's stop records with the timetable, finds where buses ran nose to tail, and
traces each bunch back to the place where the gap began closing.
