# Notes

## Open questions about the spec
None.

## Rules that must always hold
1. A gap is measured to the bus that really came next, whatever the timetable's order.
2. Buses that are scheduled to run together are never reported as bunched, and nor are buses that
   keep to the timetable.
3. One bunch counts once, however many stops it lasts and whoever overtakes, joins, leaves or is
   replaced, and even if one of its buses goes unrecorded for a trip.
4. An estimated time never establishes a cause, and never blames the depot.
5. Filling in a missed stop never changes a recorded time, and never carries a bus on past its
   first or last record, where it may have been off the route.
6. The depot is blamed only for a recorded pullout that was off its time, or for a cancellation.
7. A bus that came from a recorded trip is said to have made a late start only if its arrival from
   that trip was recorded.
8. The depot is blamed through a turn only for a recorded late pullout or cover of a cancelled trip,
   by a bus that was over a minute late at every record from there to the turn.
9. A cancellation is named, or blames the depot, only if its trip was listed and never recorded in
   service, and a bus of the pair was recorded as the next to leave. It blames the depot only if
   listed with `yes`.
10. The list of cancellations never changes which episodes there are, and never moves an answer
    towards "no".
11. Choosing a stop never changes an episode's origin, or the depot's answer for it.
12. An origin never lies beyond the stop where the buses first bunched.

## Other rules

### Reading the files
- A recorded time is taken to be within twelve hours of when it was due, so 00:10 may mean 24:10. On
  a long loop, that may leave two days. If any of the bus's times on the trip is 24:00 or later,
  they're taken as written, unless that sets more aside. Otherwise each is on the day that puts it
  nearer to a visit to its stop, allowing for the bus's delay at the start and end of the trip.
- A record is set aside if its trip or stop isn't in the timetable, or its time is out of order in
  the trip. As few times as possible go, but if either of two could be the wrong one, both do. So
  does a time that could be either visit to a stop on a loop. An exact repeat is ignored.
- A row is blank if all of its cells are, wherever it is and however many it has.
- A trip with no records is left out, and the report's first line counts those that have some.
- A cancellation is set aside, and doesn't count, if its trip isn't in the timetable or has a kept
  time in service. A repeat is ignored, and two different answers refuse the file, even for a trip
  that's set aside. A blank differs from both `yes` and `no`.

### Gaps
- Buses are compared only within one route and direction, and a bus is never bunched with itself.
- Where a line serves a stop twice in a trip, each visit is a stop of its own. Two trips make the
  same visit if they go on to the same stop, or both end there, and on the same lap.
- A bus passes a stop when it leaves, or at the end of its trip when it arrives. So one whose
  records end with an arrival partway, as at a turn, is in no gap there. Buses that pass in the same
  second are in the order that their trips were due to start.
- A missed time is estimated by sharing the delay out over the timetable's running times.
- Two trips are scheduled together, at every stop, if the timetable has them pass each other, or
  arrive or pass within `--gap` of each other at any stop. At a stop that's served twice, that goes
  for the same visit, and for one that both start from or reach from the same stop, after as many
  earlier visits. Two buses that are recorded on one trip count as scheduled together.

### Following a bus
- A bus's last trip is the one on which it was recorded latest in service, of those that it had
  begun. So a stray record, made partway through a trip, doesn't take that trip's place.
- A bus comes from the depot if it has no earlier time in service, or has been unrecorded for over
  an hour, unless the `pullout` column rules that out.
- Time on a stand is in no gap or delay, but shows that the bus reached the terminal, and so didn't
  turn early. It counts as recorded in that hour, unless the next trip is marked as a pullout. That
  goes for the stands of a trip with no time in service too, though the bus is unrecorded between
  those two times.
- A bus turned early if its records stop short, and resume partway along its next trip in under
  three quarters of the time that the missing parts take. Otherwise, or if the two trips' records
  overlap by more than its wait at the turn, they're just said to stop. Where a stop has both times,
  the last record before a turn is the arrival, and the first after it is the departure, even if
  they're at different stops.
- A bus replaces another if its records on the same trip begin no earlier than the other's end, at
  that stop or a later one, and reach further along. That goes by their times in service, so not by
  a wait at a turn, and leaving a stop is further along than arriving. Of several, it's the first
  recorded, or in a tie the one further back. Buses whose records overlap stay separate.

### Episodes
- An episode may be one stop long. It lasts, even round a terminal, until the buses are recorded
  more than twice their collapse limit apart. That limit is the widest gap that counts as collapsed.
  Until then, any bunch that either is in is the same one, at a stop where their recorded or
  estimated times are within that distance. One late pullout may start two episodes, if a layover
  parts the buses in between.
- A bunch outlasts a short turn, a stray record, or one trip that its buses don't share. It goes on
  if the two are close at the next stop where both are recorded, however much later. Trips on which
  they're scheduled together aren't shared, and end it only if they're recorded on those more than
  twice `--gap` apart.
- The next trip that two buses share is looked for in each one's next two recorded trips, or three
  if one of those has records at only one stop, and so may be a stray record. Where several could be
  compared, as on a circular route, trips that are close at the first stop where both are recorded,
  or by an estimate before it, go together, and then those whose records overlap for longest.
- A bunch follows a replacement, also onto its next trip, and keeps its origin. The new bus counts
  as one that joined, and where both leave a stop, it's the new one's gap that can end the bunch. It
  follows the replaced bus onto its next trip only if both of its buses turned short on the trips
  where they were bunched, or one bus finished both of those trips.
- A pair that's scheduled together may be in an episode if another bus bunches with it. At a stop, a
  string of such pairs joins two collapsed gaps only if the bus that ends the first and the bus that
  begins the second pass at most `--gap` apart. Any other bus in the string is caught in a bunch
  only if it passes that near to a bus in one of its collapsed gaps, and of two it goes with the one
  ahead.

### Origins
An episode's origin is that of its first gap to collapse. The same rules give the cause of a bus
that joins, and name a delay on an earlier trip.
- A gap is normal while it's within a minute of the timetable's, or within the collapse limit if
  that's less. After an earlier bunch on the same two trips, the widest gap since counts as normal,
  if that's less than the timetable's.
- The origin is the first delay that closed the gap by more than that margin, after it was last
  normal. It's put down to whichever bus did more of the closing, or in a tie to the one that's
  ahead where they bunch. If a later delay was larger, the report names that too.
- A stop's arrival and departure both have to be recorded to show a long stop. Records that have
  only departures can show a late or early start, but no cause along the road.
- A bus that leaves late, or is late at its first record after a turn, brought that from its last
  trip if it was still recorded on that trip for half of the delay or more. If not, it made a late
  start if it was recorded coming in, and was held at its turn if the two records are at one stop.
  Those get "no", and so does rejoining early.
- Lateness that was brought from a trip is traced to the largest delay on it, or the earlier of two
  that tie. That has to be over a minute, with the bus over a minute late at each record from there
  to the trip's end. The trace goes back another trip only if that delay was itself from the trip
  before. So a late pullout and then a longer stop can be the depot's fault if the bus bunches on
  that trip, and isn't if it bunches on its next.

### Missing times
- No cause is established for time that went in a hole between two records, which gets "no". A hole
  that spans the stop where the buses first bunched may still be their origin. Time that was lost
  and made up within one hole can't be seen, and casts no doubt.
- A missed arrival, a missed first stop or a turn between two different stops may hide why a bus was
  late. The first two leave no cause established. The lateness that the bus had when last recorded
  on its earlier trip is traced back, and the depot gets "can't tell" if that gives "yes" or "can't
  tell", and otherwise "no".
- A bus whose first stop was missed is late if it's behind its time at its first record, by any
  amount. Late or early, it has no cause established, and gets "can't tell" if the trip would have
  been a pullout, going by the hour before that record. An early one otherwise gets "no".
- There are two possible origins if it matters at which end of a hole the time went, or if an
  episode's first gap is estimated and its first recorded one has another origin. No cause is then
  established. The depot gets "no" if both would give "no", and otherwise "can't tell".
- There's no origin, and the depot gets "can't tell", if a pair's gap collapsed only in estimates,
  or the records show only a delay that began once its bus had left the stop where they first
  bunched. That's also so if the second of two possible origins came after its own pair had bunched.

### Cancellations
- A bus covers a cancelled trip at a stop if it's the first of that route and direction to leave
  there after that trip was due to. Nobody covers it at its last stop, or where any such bus left at
  most `--gap` from that time. Estimates count, and a bus doesn't leave the stop where its trip ends
  or it turns. Of buses that leave in the same second, only the first in order covers.
- A cover is looked for only behind these origins, or delays that are traced back:

  | The delay | Whose departure, and where |
  |-|-|
  | A long stop | That bus's, at that stop |
  | Time lost, and not gained, in a hole between two records | That bus's, at the first of the two |
  | Time lost before a trip's first record | That bus's, at its first recorded stop |
  | Gradual drift | That of the first of the pair to leave the first stop that's named, or of the only one |
  | An earlier trip on which no one delay was over a minute | That bus's, at the first record from which it stayed over a minute late |

- Each trip that's covered gives the list's answer, with "can't tell" for a blank. Of several, "yes"
  is taken before "can't tell" before "no", then the latest due, then the first listed.
- A cover that's in doubt isn't named, and gives "can't tell" in place of "yes". It's in doubt if:
  - the time was lost in a hole, or before the trip's first record, or
  - this bus's departure, or that of the bus just ahead, is estimated, or
  - a trip that isn't cancelled has no departure there, recorded or estimated, though it was due to
    leave between the cancelled trip's time and this bus's departure, inclusive, or
  - the trace crosses a missed arrival, start or turn that hides the cause, or has two possible
    origins, or only an estimate of which pair met first chose this bus.
- With `--cancelled`, the report's first line counts the cancelled trips.

### One stop
- `--stop` refuses a stop that no trip calls at. It has a row for each time that buses passed the
  stop with a collapsed gap, recorded or estimated, on any route and in either direction. Each visit
  on a loop has its own row, and so do arriving at a terminal and leaving it on the next trip.
- Two collapsed gaps are one row if the bus that ends one begins the other, or a string of planned
  pairs joins them. Buses counts those in the collapsed gaps, each once, and Bunched is when the
  second of them passed. Route is theirs at that stop, and has to match any `--route`. Stops, Depot?
  and Origin are those of the episode, wherever it began.
- Rows go by Bunched, then in the order that their episodes began, and then in that of an episode's
  charts.
- The first two lines count each listed episode once, and the counts in brackets don't depend on the
  stop. Without `--brief`, each one's whole account and chart follow, under its number in the list.
