# Reviews

Since fixed: bugs 1 and 2 of the first review, and bugs 1 to 3 of the second. The owner has kept the
first review's bug 3 as it is. The other findings still stand.

## 2027-01-08, after `--stop` was added

Tried: about 30 days made by hand at the edges of the rules, and 6,000 random days with terminals,
loops, swapped buses, missing times and cancellations. Also shuffled and doubled rows, odd stop
names, line endings and values of `--gap`. Nothing panicked, the rows' order changed nothing, and
`--stop` changed no origin or answer. A million records, with every bus in a bunch of 40, took 10 s.

Unless a case says otherwise, it starts from this day. Route 1 runs `out` by P, Q and R, and `in` by
R, Q and P, with five minutes between stops. Bus A is 9 minutes late throughout and bus B is on time,
so B is always a minute behind A. Both times are recorded at each stop. That rightly gives one
episode, "late pullout at P", and "The depot started 1".

| Bus | Out, due from P | In, due from R | Out, due from P |
|-|-|-|-|
| A | a1, 7:00 | a2, 7:12 | a3, 7:24 |
| B | b1, 7:10 | b2, 7:22 | b3, 7:34 |

### Bugs, worst first

1. **One bunch counts twice, and the depot is charged twice for one pullout.**
   - Input: leave out the records of b2, as when a tracker is silent for one trip.
   - Right: one episode. SPEC.md has a bunch count once, and NOTES.md has it last until the buses are
     recorded apart, which they never are. Leaving out both a2 and b2 does give one.
   - Got: "2 episodes" and "The depot started 2", with exit code 0. The second is at 07:34:00, "late
     from its last trip at P". Leaving out a2 in place of b2 gives a second with "late start at P".
   - It also says "The depot started 2" if a2 and b2 are on different routes. And it does so with no
     record missing, if B has one stray record between trips: drop a3 and b3, and add `z,B,R,,7:21`,
     where z is route 9's 7:00 from R.
   - Dropping one trip's records raised the count of episodes on 48 of 3,000 random mornings.

2. **A bus that was recorded on the stands is blamed on the depot.**
   - Input: only a1 and b1, but A first works trip x (out, 5:50) on time, and then y (in, 6:30). The
     only records of y are `y,A,R,6:30,` and `y,A,P,,6:40`. There's no `pullout` column.
   - Right: not a pullout, and not "yes". NOTES.md says that time on the stand counts as recorded,
     and A is never unrecorded for more than 30 minutes. README.md's limit is for a trip with no
     records at all. With `y,A,Q,6:35,6:35` too, the answer is "no".
   - Got: "late pullout at P" and Depot? "yes", with nothing set aside.

3. **`--stop` doesn't number or count its rows as the ticket asks.** The author chose this, and it's
   the open question in NOTES.md, so the owner may prefer to keep it.
   - Input: `--stop Q --brief`.
   - Right, by the ticket: rows 1, 2 and 3, and first lines that count three.
   - Got: three rows that are all numbered 1, under "1 episode of bunching at Q". It isn't rare:
     rows shared a number in 312 of 1,316 lists from random out-and-back mornings.

4. **A chart states an overtake as a fact, though only an estimate shows it.**
   - Input: only a1 and b1. A is at P at 7:09 and R at 7:25, with no record at Q. B is at P at 7:10,
     Q at 7:15 and R at 7:26.
   - Right: "A probably passes B" at R, or no remark. A is ahead wherever both are recorded.
   - Got: "B probably passes A" at Q, and then a plain "A passes B" at R.

5. **`--stop` refuses some names that are exactly as the timetable has them.**
   - Input: in both files of example/, put a right-to-left mark (U+200F) inside "Library", as a Hebrew
     or Arabic name may have. Give `--stop` that same name.
   - Right: the three episodes at that stop, as README.md says.
   - Got: "stop Lib\xe2\x80\x8frary isn't in the timetable", and exit code 2. A name with a tab in
     it, or a space at its end, is refused too.

### For the owner to decide

Each of these follows README.md or NOTES.md, but could mislead a dispatcher, and the report gives no
warning. The cases have only trips a1 and b1, unless they name others.

A "yes" that the depot could dispute:
- A breaks down at Q from 7:05 to 7:24, and the 7:20 from P catches it. Trip b1 is cancelled with
  `yes`. That's "long stop at Q, after trip b1 was cancelled", though A had already stood for ten
  minutes when b1 was due there.
- A pulls out 65 seconds late, and then stands for nearly 8 minutes at Q. That's a late pullout.
- A comes in from a trip that has no records, and has none before that. That's a late pullout too.
- A pulls out 2 minutes late, and stands for 7 at R. B is on time, but for being 2 minutes late at Q.
  That's "no", but without B's record at Q it's "yes".
- A bus covers a cancelled trip, though only an estimate has the bus behind leave after it.
- With no `direction` column, two buses that cross at Q going opposite ways are a bunch, with "yes"
  if one pulled out late.

A "no" where the depot may be at fault:
- The timetable marks a1 as a pullout, but A ended a trip 54 minutes before it left. That's a late
  start, whatever the column says.
- A's tracker logs one departure from P under another trip, at 7:08, when that trip was due. That's
  "late from its last trip", even if a1 is marked as a pullout.
- A pulls out 6 minutes late on a trip before a1, reaches P at 7:04, and leaves at 7:09. That's a late
  start, though it came in after it was due out.
- Missing times hide which pair met first. That turned "yes" into "no" on 1 of 3,000 random mornings.

"No bunching found", though buses came at once:
- Five buses that are due two minutes apart run within 24 seconds. `--gap 60s` finds them.
- Two buses that are due 20 minutes apart at P leave it 30 seconds apart, and stay so. They're let
  off everywhere, because they're due two minutes apart at their last stop.
- With `--stop Q`: three buses arrive there within a minute, but are held and leave 3 minutes apart.
- With `--stop R`: the records at that last stop have only departures.
- With `--stop Q`: two buses leave it a minute apart for different stops, and an evening trip serves
  Q twice.

## 2027-01-08, a second look at the same program

Tried: about 50 more days made by hand, and 20,000 random mornings with timing points, expresses,
short workings, turns, spares and times in whole minutes. Each random report was searched for
origins and gaps that make no sense, and compared with the report from the complete records. Also
records with only arrivals or only departures, trips of many laps, and files that were piped, cut
short, doubled or oddly quoted, or had a byte order mark. Nothing panicked, and moving a morning
across midnight changed only its times. Five million records, with every bus bunched, took 22 s.

The cases start from the day above, with only trips a1 and b1. Trip x is the `in` trip that's due
from R at 6:40. None of the bugs gives a warning, and all but the last exit with 0.

### Bugs, worst first

1. **One missed departure clears the depot, and the origin comes after the bunch began.**
   - Input: the route goes on to S, five minutes after R. A's departure from Q is missing.

     | Bus | P | Q | R | S |
     |-|-|-|-|-|
     | A | 7:07 | arrives 7:14 | 7:19 to 7:28 | 7:33 |
     | B | 7:10 | 7:15 | 7:29 | 7:34 |

   - Right: "late pullout at P" and "yes", as it says when A is recorded leaving Q at 7:14, or at
     least "can't tell". A lost no time in the hole, and README.md says that even a hole with one
     delay in it must never reverse the depot's answer.
   - Got: bunched at 07:15:00 at Q, because of a "long stop at R" that began at 07:19:00, and "no".
     The pullout isn't mentioned. Leaving out B's departure from Q instead does the same.

2. **A loop that's worked as one trip for over twelve hours blames the depot for nothing.**
   - Input: a shuttle. Trips a1 (7:00) and b1 (7:10) each call at P, Q and R 13 times over, with 20
     minutes between stops. Every time is recorded. A leaves on time, stands for 9 minutes at its
     first Q, and stays that late. B is on time throughout.
   - Right: one episode, "long stop at Q" and "no", as it says for 12 laps. Every record is within
     9 minutes of when it was due.
   - Got: "2 episodes" and "The depot started 1". The extra one is listed first, at 19:10:00, as
     "early follower from the depot": "Bus B on trip b1 left at 19:10:00, 720m00s early."

3. **"Can't tell" where the depot can't be at fault.**
   - Input: A first works x on time, and is recorded coming in to P at 6:50. Its record at P on a1
     is missing.
   - Right: "no". NOTES.md gives "no" if both possible origins would. It's "no" whenever A left: with
     that departure put in at seven times from 6:57 to 7:13, it was "no" each time.
   - Got: "can't tell", and "For 1, the records can't tell." It's the same without x, if the
     `pullout` column says that a1 doesn't start from the depot.

4. **An account gives a gap that grew as its evidence that the gap closed.**
   - Input: the route goes on to S and T. A is at P at 7:07, Q at 7:08, R from 7:10 to 7:15, S at 7:20
     and T at 7:29. B is on time, with no records at Q or R.
   - Right: the stop at R closed the gap from 10 minutes to 5, as it says with B's records. Without
     them, it should mark the 10 as an estimate, or give no figures.
   - Got: "long stop at R", and "The gap went from 3m00s to 5m00s."

5. **An account misstates when a bus was recorded, if it has a time on the stand.**
   - Input: A first works x on time, and then its record at P on a1 is `a1,A,P,6:50,7:09`. The
     record at P on x is missing.
   - Right: the account shouldn't deny a record that's in the file. NOTES.md says that such a time
     shows that the bus reached the terminal, and a dispatcher would want to know of its wait there.
   - Got: "It wasn't recorded coming in. It was last recorded at Q on trip x, at 06:45:00." Records
     that have only departures get the same, with `x,A,P,,6:50` among them. And without x,
     `a1,A,P,6:50,` gives "Bus A on trip a1 wasn't recorded until 07:14:00".

6. **A file is refused for columns that aren't used.**
   - Input: example/records.csv, with two more columns that are both headed `note`.
   - Right: the usual report. README.md says that other columns are ignored.
   - Got: "two columns have the same name", and exit code 2.

### For the owner to decide

As above, these break no written rule, but could mislead a dispatcher.

A "yes" that the depot could dispute:
- A is recorded on the stand at P at 6:50, ten minutes before it's due out, and leaves at 7:09. That's
  a late pullout, though the depot had the bus there in time.
- A pulls out 20 minutes late on an earlier trip, gets that down to 2, and then stands for 17. The
  pullout is still its largest delay, so it's blamed for the bunch on a1.
- The list of cancellations has a `date` of yesterday, and the records have today's. Its `date` is
  ignored, so a trip that's merely unrecorded today is named as cancelled.
- A comes in from an extra trip that isn't in the timetable. Those records are set aside, with exit
  code 1, and a1 is then a late pullout.
- A's earlier trip is due at 23:40, and the timetable has a1 at 0:05 where it should have 24:05.
  That's accepted, and turns a late start into a late pullout.

A late pullout that isn't counted:
- A pulls out 4 minutes late, and B, coming from another trip, leaves 4m12s early. That's "early
  follower" and "no", and the account never mentions the pullout.
- A late pullout bunches two buses at P, and at R they run into a bunch that began earlier. The list
  says "The depot started none". Only the full account names the pullout.

A cause that's hidden, or put on the wrong bus:
- B is due 4 minutes behind A, and both reach Q 3 minutes early. A waits and leaves on time, and B
  doesn't wait. That's a "long stop" by A, and not an early follower.
- The pair reach R together and lay over for half an hour or more. Then A leaves 9 minutes late for
  some new reason. That's still the first episode, with its "yes", and the late start isn't named.
- The two are recorded arriving 10 minutes apart, but A's departures are missing there. That doesn't
  end the episode, so a new bunch from a long stop further on is put down to the first one's pullout.

"No bunching found", though buses came at once:
- `--gap 10m`. Widening it to the headway makes the pair scheduled together, so it finds less. On
  example/, `--gap 8m` finds one episode of the four.
- A third bus runs between A and B, and the timetable has it within two minutes of A at P, and of B
  at R. All three pass each stop within a minute. Without its records, the bunch is found.
- Trips go twice round a loop, and A on its second lap runs a minute ahead of B on its first.
  README.md's limits don't mention laps.
- The records give both buses the same placeholder for a name, such as `?`.
