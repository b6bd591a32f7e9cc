# Where the Buses Bunched

`bunched` is for a dispatcher who hears that three buses came at once, and wants to know whether the
depot was at fault. It reads a day's stop records with the timetable, and finds where buses ran nose
to tail. One bunch is one *episode*, however many stops it lasts. Each episode is traced back to its
*origin*, which is the first delay that began closing the gap.

## Running it

These commands build the program, and run it on the example morning.

    stet release -o out/bunched
    out/bunched example/timetable.csv example/records.csv --brief

```
4 episodes of bunching (13 of 13 timetabled trips recorded).
The depot started 1. For 1, the records can't tell.

#  Route        Bunched   Buses  Stops  Depot?      Origin
1  14 outbound  07:12:18      3      7  yes         late pullout at Depot Gate
2  14 outbound  08:00:52      2      2  no          long stop at Library
3  14 outbound  08:16:13      2      5  can't tell  cause not established (before Mill Road)
4  14 inbound   08:55:19      2      2  no          early turnaround at College
```

Without `--brief`, each episode also gets the recorded times behind its origin, the cause of each
bus that joined it, and a chart. [example/report.txt](example/report.txt) has the whole report.

```
Stop           First bus  Spacing (25s a column)      Gaps
Depot Gate     07:05:49   A.....B..................C  A 2m31s B 8m04s C  ORIGIN A: late pullout
Mill Road      07:10:28   A===B..................C    A 1m50s B 7m57s C
Market Square  07:16:21   A=B..............C          A 55s B 6m21s C    C: early follower
Library        07:20:14   A=b..........C              A ~14s b ~5m12s C
Hospital       07:25:02   A=B......C                  A 45s B 3m00s C
College        07:31:09   A=B=C                       A 2s B 1m35s C
Park Lane      07:35:13   B=A=C                       B 22s A 33s C      B passes A
Harbour        07:39:59   B=A=C                       B 8s A 43s C
```

The first bus to pass is on the left. `=` is a collapsed gap, `+` is a bus outside the episode, and
a small letter or `~` is an estimate for a time that was missed.

| Option | What it does |
|-|-|
| `--gap 90s` | It sets how close is nose to tail. The default is two minutes. |
| `--route 14` | It shows only that route. |
| `--stop Library` | It lists each time that a bunch passed that stop, which is named exactly as in the timetable. An episode that passed twice has two rows, but one number. |
| `--cancelled FILE` | It reads the trips that didn't run. If the next bus then lost time under a double load, the cancellation is named as being behind the bunch. |

The exit code is 0 if all went well, and 1 if the report was made but some rows were set aside. It's
2 if a file or an option couldn't be used, and 101 if the report couldn't be written. Standard error
names each line at fault.

## The files

Each file is CSV with a header, and covers one service day. Times are `H:MM` or `H:MM:SS`, and the
timetable writes ten past midnight as `24:10`. Other columns and blank rows are ignored.

- **The timetable** has a row for each stop of each trip, in order. Its columns are `route`, `trip`,
  `stop`, `arrival` and `departure`, and one time can stand for both. A route that runs both ways
  needs `direction` too. An optional `pullout` column has `yes` on the first row of each trip that
  starts from the depot.
- **The records** have `trip`, `bus`, `stop`, `arrival` and `departure`, and may come in any order.
  Leave out any time or stop that was missed. If there's a `date`, it has to be the same throughout.
- **The cancellations** have `trip`, and `depot` for whether the depot was at fault. That's `yes` or
  `no` in any letter case, or blank if it isn't known.

Give the records of every route and direction, from the start of the day, because a bus's first
recorded trip is taken for a pullout unless the `pullout` column rules that out. You also need that
column if a tracker logs parking at the depot as a wait at a stop, or the next pullout is missed.

## Reading an origin

| Origin | What the records show |
|-|-|
| late pullout | The bus ahead left its first stop late, coming from the depot. |
| late from its last trip | It left late because it came in late. That delay is traced back too. |
| late start | It left late, but neither from the depot nor because of its last trip. |
| long stop, slow running | It lost time at a stop, or between two. |
| early follower | The bus behind got ahead of its time, perhaps by pulling out early. |
| follower making up time | The bus behind gained time, but wasn't early. |
| early turnaround | A bus cut its last trip short, and joined this one off its time. |
| gradual drift | The gap was half gone before any one delay stood out. |
| cause not established | Missing times hide what began it. |

The depot gets "yes" if the bunch goes back to a late or early pullout, or to a cancellation that's
listed with `yes`. It gets "can't tell" if missing times or a blank in that list leave this open,
and otherwise "no". [NOTES.md](NOTES.md) has the exact rules.

## Limits

A bunch may be missed, or counted wrongly:
- A `--gap` as wide as the headway finds less, because the buses then count as scheduled together.
- Buses that leave a twice-served stop for different stops have no gap there, even if it's some
  other trip that serves it twice.
- A stray record is believed, so it makes a bunch if it puts its bus nose to tail with another.
- One bunch may count twice after two trips in a row that its buses don't share, over an hour
  unrecorded, or a stray record that's right beside such a trip or another stray record.
- While one of a pair goes unrecorded, a third bus that meets the other may count as an episode of
  its own.
- On a short circular route, a bus that gains a whole lap may join two episodes into one.

An origin may mislead:
- A bus that leaves late on its first trip is a late pullout, even if it was on the stand in good
  time.
- A bus that came in late is still a late pullout or a late start if it has no earlier time in
  service, or went unrecorded for over an hour.
- A turned bus is taken to have joined where it's next recorded, so a delay on the way isn't named.
- A hole in the records can reverse the depot's answer if it hides both a delay and its recovery, or
  which two buses met first.
- A cancellation is linked to a delay by the buses' order and not by passenger counts, so the time
  may have been lost for another reason.
- An estimated departure by the bus behind casts no doubt on that link, though it may really have
  left first.

The report's words may say too much:
- A chart may say "passes" where only an estimate had the other bus ahead.
- Where times are missing, an account may quote a gap that grew.
- "Last recorded" and "wasn't recorded until" ignore times on the stand.

Some input is refused, or taken on trust:
- `--stop` refuses a name with a right-to-left mark, a tab or a space at its end.
- Two columns with the same name refuse a file, even if they're unused.
- The list of cancellations isn't checked against the records' date.
- A trip has to last under 24 hours. On a loop of nearly that, a very late bus may be taken for an
  early one, unless its records go past `24:00`.

## What's proved and what's tested

The proofs show that the records bear out what's reported. They start once each time has been
matched to its trip and stop, and end before the report is counted and put into words. Below, a bus
is *in service* from a trip's first departure to its last arrival, and *on the stand* before and
after.

These things are proved of gaps:
- Filling in keeps each recorded time. An estimate is marked as one, and lies between the records on
  either side.
- A bus passes each stop that it left between its first record and its last, and its final stop if
  it was recorded arriving. It passes no other.
- A gap is between two buses that passed the same stop in that order, with no bus in between.
  Wherever two or more passed, none is left out.
- A gap has collapsed just when it's between two different buses that aren't scheduled together, and
  is within both `--gap` and a quarter of their least timetabled gap.
- An episode is made only of collapsed gaps, and two buses that were on time at every record never
  have one.

These are proved of a bus's earlier trip:
- Of the trips that the bus had begun, it has the latest record in service. The bus never went over
  an hour unseen in between, counting its waits at the terminals and its times on any stand. One is
  always found if the bus was recorded in service in the hour before.
- A bus is said to have turned early only if its records stop short on one trip, and resume partway
  along the next. Following a bus changes no time, and drops one only on either side of a turn.

These are proved of each origin, whether it's an episode's or that of a bus that joins:
- It's traced, with no estimate, from a gap of that episode at which both buses were recorded. It's
  something that one of the two did, and it began before that bus left the stop where they're taken
  to have met.
- A named cause, other than gradual drift, really happened, with no time missing from it. For a
  whole episode, it's by one of the first two buses to be recorded together.
- Where an earlier trip was found, a late start needs a recorded arrival from that trip.
- A delay is inherited from an earlier trip only if it was over a minute, and the bus was over a
  minute late at every record from there to the end of its last trip. At each terminal or turn on
  the way, it was still recorded on the old trip when half of its lateness had passed.
- Cancellations aside, the depot gets "yes" just when the origin, or the delay that it inherited, is
  a late or early pullout. One of the two buses was then recorded leaving a first stop off its time,
  on a trip that may start from the depot, after an hour in which it wasn't recorded in service.

These are proved of `--cancelled` and `--stop`:
- A cancellation is named, or changes an answer, only if its trip is listed and has no time in
  service, and some bus was the next to leave a stop after it was due to.
- If it's named or gives a "yes", that bus is one of the pair and was recorded leaving, as was any
  bus just ahead. The trace then ended in a long stop, gradual drift, or lateness from an earlier
  trip with no one delay named. A "yes" needs `yes` in the list.
- The list changes no episode or traced origin, and never moves an answer towards "no".
- `--stop` changes no episode, and chooses none twice. Each row is made from a collapsed gap of its
  own episode, at that stop.

The program checks as it runs that the times kept for a bus's trip never go back.

The rest is only tested:
- Slow models on random days check that every bunch is reported and counts once, that each
  cancellation's next bus is found, and that `--stop` has the right rows.
- Random mornings with planted delays, turns and holes check which delay is the origin or is
  inherited, where the buses first bunched, and the choice between "no" and "can't tell".
- Random duties and timetables check how a turn is told from a silent tracker, a stand from a visit
  to the depot, and one route, direction or visit on a loop from another.
- Examples check where an estimate falls, at which stop a cancellation is looked for, and `--route`.
- Examples, tangled networks and damaged files check the reading of the files, the matching of
  records to stops, and the report's words, counts and charts.
- A script runs a million records, which take about two seconds and 330 MB.
