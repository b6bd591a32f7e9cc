# Reviews

## 2027-01-08, after `--stop` was added

Tried: about 30 days made by hand at the edges of the rules, and 6,000 random days with terminals,
loops, swapped buses, missing times and cancellations. Also shuffled and doubled rows, odd stop
names, line endings and values of `--gap`. Nothing panicked, the rows' order changed nothing, and
`--stop` changed no origin or answer. A million records, with every bus in a bunch of 40, took 10 s.

Unless a case says otherwise, it starts from this day. Route 1 runs `out` by P, Q and R, and `in` by
R, Q and P, with five minutes between stops. Bus A is 9 minutes late throughout and bus B is on time,
so B is always a minute behind A. Both times are recorded at each stop. That rightly gives one
episode, "late pullout at P", and "The depot started 1".

| Bus | Out, due from P | In, due from R | Out, due from P |
|-|-|-|-|
| A | a1, 7:00 | a2, 7:12 | a3, 7:24 |
| B | b1, 7:10 | b2, 7:22 | b3, 7:34 |

### Bugs, worst first

1. **One bunch counts twice, and the depot is charged twice for one pullout.**
   - Input: leave out the records of b2, as when a tracker is silent for one trip.
   - Right: one episode. SPEC.md has a bunch count once, and NOTES.md has it last until the buses are
     recorded apart, which they never are. Leaving out both a2 and b2 does give one.
   - Got: "2 episodes" and "The depot started 2", with exit code 0. The second is at 07:34:00, "late
     from its last trip at P". Leaving out a2 in place of b2 gives a second with "late start at P".
   - It also says "The depot started 2" if a2 and b2 are on different routes. And it does so with no
     record missing, if B has one stray record between trips: drop a3 and b3, and add `z,B,R,,7:21`,
     where z is route 9's 7:00 from R.
   - Dropping one trip's records raised the count of episodes on 48 of 3,000 random mornings.

2. **A bus that was recorded on the stands is blamed on the depot.**
   - Input: only a1 and b1, but A first works trip x (out, 5:50) on time, and then y (in, 6:30). The
     only records of y are `y,A,R,6:30,` and `y,A,P,,6:40`. There's no `pullout` column.
   - Right: not a pullout, and not "yes". NOTES.md says that time on the stand counts as recorded,
     and A is never unrecorded for more than 30 minutes. README.md's limit is for a trip with no
     records at all. With `y,A,Q,6:35,6:35` too, the answer is "no".
   - Got: "late pullout at P" and Depot? "yes", with nothing set aside.

3. **`--stop` doesn't number or count its rows as the ticket asks.** The author chose this, and it's
   the open question in NOTES.md, so the owner may prefer to keep it.
   - Input: `--stop Q --brief`.
   - Right, by the ticket: rows 1, 2 and 3, and first lines that count three.
   - Got: three rows that are all numbered 1, under "1 episode of bunching at Q". It isn't rare:
     rows shared a number in 312 of 1,316 lists from random out-and-back mornings.

4. **A chart states an overtake as a fact, though only an estimate shows it.**
   - Input: only a1 and b1. A is at P at 7:09 and R at 7:25, with no record at Q. B is at P at 7:10,
     Q at 7:15 and R at 7:26.
   - Right: "A probably passes B" at R, or no remark. A is ahead wherever both are recorded.
   - Got: "B probably passes A" at Q, and then a plain "A passes B" at R.

5. **`--stop` refuses some names that are exactly as the timetable has them.**
   - Input: in both files of example/, put a right-to-left mark (U+200F) inside "Library", as a Hebrew
     or Arabic name may have. Give `--stop` that same name.
   - Right: the three episodes at that stop, as README.md says.
   - Got: "stop Lib\xe2\x80\x8frary isn't in the timetable", and exit code 2. A name with a tab in
     it, or a space at its end, is refused too.

### For the owner to decide

Each of these follows README.md or NOTES.md, but could mislead a dispatcher, and the report gives no
warning. The cases have only trips a1 and b1, unless they name others.

A "yes" that the depot could dispute:
- A breaks down at Q from 7:05 to 7:24, and the 7:20 from P catches it. Trip b1 is cancelled with
  `yes`. That's "long stop at Q, after trip b1 was cancelled", though A had already stood for ten
  minutes when b1 was due there.
- A pulls out 65 seconds late, and then stands for nearly 8 minutes at Q. That's a late pullout.
- A comes in from a trip that has no records, and has none before that. That's a late pullout too.
- A pulls out 2 minutes late, and stands for 7 at R. B is on time, but for being 2 minutes late at Q.
  That's "no", but without B's record at Q it's "yes".
- A bus covers a cancelled trip, though only an estimate has the bus behind leave after it.
- With no `direction` column, two buses that cross at Q going opposite ways are a bunch, with "yes"
  if one pulled out late.

A "no" where the depot may be at fault:
- The timetable marks a1 as a pullout, but A ended a trip 54 minutes before it left. That's a late
  start, whatever the column says.
- A's tracker logs one departure from P under another trip, at 7:08, when that trip was due. That's
  "late from its last trip", even if a1 is marked as a pullout.
- A pulls out 6 minutes late on a trip before a1, reaches P at 7:04, and leaves at 7:09. That's a late
  start, though it came in after it was due out.
- Missing times hide which pair met first. That turned "yes" into "no" on 1 of 3,000 random mornings.

"No bunching found", though buses came at once:
- Five buses that are due two minutes apart run within 24 seconds. `--gap 60s` finds them.
- Two buses that are due 20 minutes apart at P leave it 30 seconds apart, and stay so. They're let
  off everywhere, because they're due two minutes apart at their last stop.
- With `--stop Q`: three buses arrive there within a minute, but are held and leave 3 minutes apart.
- With `--stop R`: the records at that last stop have only departures.
- With `--stop Q`: two buses leave it a minute apart for different stops, and an evening trip serves
  Q twice.
