# Notes

## Open questions about the spec
- **How close is nose to tail?** The spec gives no number. A gap has collapsed when it's at most two
  minutes (`--gap`), and at most a quarter of the least gap that the timetable gives the two buses.
- **Which buses are scheduled to run together?** Two trips that the timetable brings within `--gap`
  of each other at any stop, or has pass each other. They're then let off at every stop, since a
  planned meeting that comes a few stops early isn't a bunch.
- **What if a small delay starts the closing and a large one finishes it?** The spec asks where the
  gap first began closing, so the small one is the origin. The report names the large one too.
- **Is a trip that starts late the depot's fault?** Only if the bus came from the depot, and not
  from another trip.

## Rules that must always hold
1. A gap is measured to the bus that really came next, whatever the timetable's order.
2. Buses that are scheduled to run together are never reported as bunched, and nor are buses that
   keep to the timetable.
3. One bunch counts once, however many stops it lasts and whoever overtakes, joins or leaves.
4. An estimated time never establishes a cause.
5. Filling in a missed stop never changes a recorded time, and never puts a bus on a part of the
   route that it may not have run.
6. The depot is blamed only for a recorded pullout that was off its time.
