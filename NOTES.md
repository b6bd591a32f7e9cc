# Notes

## Open questions about the spec
None.

## Rules that must always hold
1. A gap is measured to the bus that really came next, whatever the timetable's order.
2. Buses that are scheduled to run together are never reported as bunched, and nor are buses that
   keep to the timetable.
3. One bunch counts once, however many stops it lasts and whoever overtakes, joins, leaves or is
   replaced, and even if one of its buses goes unrecorded for a trip.
4. An estimated time never establishes a cause, and never blames the depot.
5. Filling in a missed stop never changes a recorded time, and never carries a bus on past its
   first or last record, where it may have been off the route.
6. The depot is blamed only for a recorded pullout that was off its time, or for a cancellation.
7. A bus that came from a recorded trip is said to have made a late start only if its arrival from
   that trip was recorded.
8. The depot is blamed through a turn only for a recorded late pullout or cover of a cancelled trip,
   by a bus that was over a minute late at every record from there to the turn.
9. A cancellation is named, or blames the depot, only if its trip was listed and never recorded in
   service, and a bus of the pair was recorded as the next to leave. It blames the depot only if
   listed with `yes`.
10. The list of cancellations never changes which episodes there are, and never moves an answer
    towards "no". Without `--cancelled`, cancellations play no part in the report.
11. Choosing a stop never changes an episode's origin, or the depot's answer for it.
12. An origin never lies beyond the stop where the buses first bunched.

## Other rules
- Buses are compared only within one route and direction, and a bus is never bunched with itself.
- Where a line serves a stop twice in a trip, each visit is a stop of its own. Two trips make the
  same visit if they go on to the same stop, or both end there, and on the same lap.
- A gap has collapsed when it's at most two minutes (`--gap`), and at most a quarter of the least
  gap that the timetable gives the two buses.
- Two trips are scheduled together if the timetable brings them within `--gap` of each other at any
  stop, or has them pass each other. They're then let off at every stop. Their arrivals are
  compared, and so are their passing times. At a stop that's served twice, that goes for the same
  visit, and for one that both start from or reach from the same stop, after as many earlier visits.
- A bus passes a stop when it leaves, or at the end of its trip when it arrives. An arrival at a
  trip's first stop, and a departure from its last, are time on the stand. They're in no gap or
  delay, but show that the bus reached the terminal, and so didn't turn early.
- So a bus whose records end with an arrival partway, as at a turn, is in no gap at that stop.
- Buses that pass in the same second are listed in the order that their trips were due to start.
- A missed time is estimated by sharing the delay out over the timetable's running times.
- A trip with no records is left out, and the report's first line counts those that have some.
- An episode may be one stop long. It lasts, even round a terminal, until the buses are recorded
  more than twice their collapse limit apart. Until then, any bunch that either is in is the same
  one, at a stop where their recorded or estimated times are within that distance.
- Turning one bus short doesn't by itself end a bunch. It goes on if the two are close at the next
  stop where both are recorded, however much later.
- The next trip that two buses share is looked for in each one's next two recorded trips, or three
  if one of those has records at only one stop, and so may be a stray record. Where several could be
  compared, as on a circular route, trips that are close at the first stop where both are recorded,
  or by an estimate before it, go together, and then those whose records overlap for longest.
- Trips on which the two are scheduled together aren't shared. They end a bunch only if the buses
  are recorded on them more than twice `--gap` apart.
- One late pullout may start two episodes, if a layover parts the buses in between.
- A pair that's scheduled together may be in an episode if another bus bunches with it, but its own
  gap is never marked as collapsed.
- At a stop, a string of such pairs joins two collapsed gaps only if the bus that ends the first and
  the bus that begins the second pass within `--gap` of each other, or exactly that far apart. Any
  other bus in the string is caught in a bunch only if it passes that near to a bus in one of its
  collapsed gaps. If it's that near to two bunches, it goes with the one ahead.
- An episode's origin is that of its first gap to collapse. Each bus that joins has a cause too. If
  that first gap is estimated, and the first recorded one has another origin, the cause isn't
  established. If that other origin came after its own pair had bunched, the depot gets "can't
  tell".
- Time that was lost in a hole which spans the stop where the buses first bunched may be their
  origin.
- A gap is normal while it's within a minute of the timetable's, or within the collapse limit if
  that's less. After an earlier bunch on the same two trips, the widest gap since counts as normal,
  if that's less than the timetable's.
- The origin is the first delay that closed the gap by more than that margin, after it was last
  normal. It's put down to whichever of the two buses did more of the closing, or in a tie to
  the one that's ahead where they bunch.
- Time that a bus lost or gained in a hole in its records may have gone at either end of the hole.
  If that changes the origin, its cause isn't established. Time that it lost and made up again
  within one hole can't be seen, and casts no doubt.
- Where missing times leave two possible origins, the depot gets "no" if both would give "no", and
  otherwise "can't tell".
- If a small delay starts the closing and a large one finishes it, the small one is the origin. The
  report names the large one too.
- A trip that starts late is the depot's fault only if the bus came from the depot, and not from
  another trip. A delay that it brought from another trip is traced back, and may be the depot's.
- A stop's arrival and departure both have to be recorded to show a long stop. Records that have
  only departures can show a late or early start, but no cause along the road.
- A bus that's unrecorded for over an hour is taken to have come from the depot again. Time on
  the stand counts as recorded, unless the timetable marks the next trip as a pullout.
- That goes for the stands of any trip, even one with no time in service. Such a trip is otherwise
  passed over, and the bus is unrecorded between its two times. A bus with no earlier time in
  service is taken to have come from the depot, whatever stands it was seen on.
- A bus's last trip is the one on which it was recorded latest, of those that it had begun. So a
  stray record under another trip, made partway through a trip, doesn't take that trip's place.
- A bus that leaves late is late from its last trip if its last recorded time shows that it was
  still on that trip for half of the delay or more. If it doesn't, and the final arrival is missing,
  the cause isn't established. That goes for a bus that joins, and for an earlier trip, too.
- The depot is then never blamed. The lateness that the bus had when last recorded is traced back,
  and the answer is "can't tell" if that gives "yes" or "can't tell". Otherwise, or if the bus
  wasn't over a minute late then, it's "no".
- Whether a trip with its first stop missed would have been taken for a pullout goes by the hour
  before its first record. Its bus is late if it's behind its time at that record, by any amount.
- Tracing through earlier trips takes the largest delay, where an origin takes the first. It's the
  largest on the last trip, or the earlier of two that tie, and the trace goes back another trip
  only if that delay was itself from the trip before. So a late pullout and then a longer stop can
  be the depot's fault if the bus bunches on that trip, and isn't if it bunches on its next.
- A delay is passed on only if it was over a minute, and the bus was over a minute late at each
  record from there to the end of the trip.
- A bus turned early if its records stop short, and resume partway along its next trip in under
  three quarters of the time that the missing parts take. Otherwise, or if the two trips' records
  overlap by more than its wait at the turn, they're just said to stop.
- A bus that turns arrives on one trip and leaves on the other. So where a stop has both times, the
  last record before a turn is the arrival, and the first after it is the departure. That goes for a
  turn between two different stops too.
- Two buses that are recorded on one trip count as scheduled together.
- Whether one replaces the other goes by their times in service on that trip, so not by time on a
  terminal's stand, or a wait at a turn. Leaving a stop is further along than arriving at it. Of two
  replacements that are first recorded in the same second, the one further back is taken.
- If a bus and its replacement both leave a stop, it's the new one's gap there that can end a bunch.
- A bunch doesn't follow a replaced bus onto its next trip, unless both of its buses turned short on
  the trips where they were bunched, or one bus finished both of those trips.
- A recorded time is taken to be within twelve hours of when it was due, so 00:10 may mean 24:10.
- On a long loop, that may leave two days. If any of the bus's times on the trip is 24:00 or later,
  they're taken as written, unless that sets more aside. Otherwise each is on the day that puts it
  nearer to a visit to its stop, allowing for the bus's delay at the start and end of the trip.
- A record is set aside if its trip or stop isn't in the timetable, or its time is out of order in
  the trip. As few times as possible go, but if either of two could be the wrong one, both do. So
  does a time that could be either visit to a stop on a loop. An exact repeat is ignored.
- In the list of cancellations, a blank differs from both `yes` and `no`. Two different answers
  refuse the file even if the trip would be set aside. A repeat of a row that's set aside isn't
  named again, and that trip doesn't count as cancelled.
- A bus doesn't leave the stop where its trip ends or it turns. So it covers nothing there, and
  doesn't keep another bus from covering.
- Of buses that leave in the same second, only the one that's listed first covers a trip.
- In gradual drift, if only one of the pair left the first stop that's named, that bus is looked at.
- Time that was gained where times are missing is never put down to a cancellation on that trip.
- Where there are two possible origins, a cancellation behind either gives at most "can't tell", and
  isn't named. So does one that's found only because an estimate has one pair meet before another.
- With `--stop`, two collapsed gaps are one row if the bus that ends one begins the other, or a
  string of planned pairs joins them. A bus that's only caught in that string isn't counted, and
  doesn't give the row its time. A bus that's recorded on two trips counts once.
- Each visit on a loop has its own row. So do arriving at a terminal and leaving it on the next
  trip. Rows of one episode that tie are in the order of its charts.
