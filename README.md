# Where the Buses Bunched

`bunched` reads a day's stop records with the timetable, and finds where buses ran nose to tail. It
traces each bunch back to the place where the gap began closing, and says whether the depot was at
fault.

    stet release -o out/bunched
    out/bunched example/timetable.csv example/records.csv --brief

```
4 episodes of bunching (13 of 13 timetabled trips recorded).
The depot started 1. For 1, the records can't tell.

#  Route        Bunched   Buses  Stops  Depot?      Origin
1  14 outbound  07:12:18      3      7  yes         late pullout at Depot Gate
2  14 outbound  08:00:52      2      2  no          long stop at Library
3  14 outbound  08:16:13      2      5  can't tell  cause not established (before Mill Road)
4  14 inbound   08:55:19      2      2  no          early turnaround at College
```

Without `--brief`, each episode also gets the recorded times behind its origin, the cause of each
bus that joined it, and a chart. [example/report.txt](example/report.txt) has the whole report.

```
Stop           First bus  Spacing (25s a column)      Gaps
Depot Gate     07:05:49   A.....B..................C  A 2m31s B 8m04s C  ORIGIN A: late pullout
Mill Road      07:10:28   A===B..................C    A 1m50s B 7m57s C
Market Square  07:16:21   A=B..............C          A 55s B 6m21s C    C: early follower
Library        07:20:14   A=b..........C              A ~14s b ~5m12s C
Hospital       07:25:02   A=B......C                  A 45s B 3m00s C
College        07:31:09   A=B=C                       A 2s B 1m35s C
Park Lane      07:35:13   B=A=C                       B 22s A 33s C      B passes A
Harbour        07:39:59   B=A=C                       B 8s A 43s C
```

The first bus to pass is on the left. `=` is a collapsed gap, `+` is a bus outside the episode, and
a small letter or `~` is an estimate.

`--route 14` shows one route, and `--gap 90s` sets how close is nose to tail (two minutes by
default). The exit code is 0, or 1 if the report was made but some records were set aside, or 2 if
a file or an option couldn't be used. Standard error names each line at fault.

## The files

Both are CSV with a header, for one service day. Times are `H:MM` or `H:MM:SS`, and the timetable
writes ten past midnight as `24:10`. Other columns are ignored.

| File | Columns | Optional |
|-|-|-|
| Timetable: a row for each stop of each trip, in order | `route`, `trip`, `stop`, `arrival`, `departure`. One time can stand for both | `direction`, which a route that runs both ways needs. `pullout`, with `yes` on the first row of each trip that starts from the depot |
| Records: in any order | `trip`, `bus`, `stop`, `arrival`, `departure`. Leave out any time or stop that was missed | `date`, which has to be the same throughout |

Give the records of every route and direction, from the start of the day. A bus's first recorded
trip is taken for a pullout, unless the timetable's `pullout` column says otherwise.

## Origins

| Origin | What the records show |
|-|-|
| late pullout | The bus ahead left its first stop late, coming from the depot |
| late from its last trip | It left late because it came in late. That delay is traced back too, and may be the depot's |
| late start | It left late, though it was recorded coming in with time enough. Or no earlier trip was found, and it wasn't due from the depot |
| long stop, slow running | It lost time at a stop, or between two |
| early follower | The bus behind got ahead of its time. That's the depot's fault if it pulled out early |
| follower making up time | The bus behind gained time, but wasn't early |
| early turnaround | A bus cut its last trip short, and joined this one off its time |
| gradual drift | The gap was half gone before any one delay stood out |
| cause not established | The gap began closing where times are missing, or collapsed only in estimates. Or the bus left late, and wasn't recorded coming in |

A bus that wasn't recorded coming in is late from its last trip only if its last recorded time
already shows that. Otherwise the depot gets "can't tell" if the lateness that the bus had then may
go back to a pullout, and "no" if not.

This has a limit: a missed arrival is only noticed on an earlier trip that's found. None is found if
the bus has no earlier records, or went unrecorded for over an hour. Leaving late is then a late
pullout, or a late start if the `pullout` column rules that out, even if the bus really came in late
from a trip. A trip with no records at all is passed over, and the one before it counts as the last.

[NOTES.md](NOTES.md) has the exact thresholds.

## What's proved and what's tested

Proved, for every call that returns:
- Given the buses that passed a stop, the gaps run from each to the next in order of time. None is
  left out, and no bus passed inside a gap. Collecting those buses is only tested.
- A gap is never called collapsed if the timetable has the two buses within `--gap` at a stop that
  they share, or if it's more than a quarter of their timetabled gap at any such stop. Finding the
  shared stops and their times is only tested.
- Filling in keeps each recorded time, never passes an estimate off as a record, puts it between the
  records on either side, and gives no time before a bus's first record or after its last.
- Tracing a gap back never makes an estimate, and a bunch that has no recorded gap gets no origin.
- A bus's delay is given a cause only between two recorded times with none missing between them, or
  where it was recorded starting the trip. It's called a late or early pullout only if the departure
  from the first stop was recorded late or early, and no earlier trip was found for the bus. Finding
  earlier trips is only tested.
- Where an earlier trip was found, a bus is said to have made a late start only if its final arrival
  on that trip was recorded.
- The depot gets a "yes" just when the origin, or the delay that it was traced back to, is a late or
  early pullout.

Only tested:
- That one bunch counts once. Episodes are compared with a slow model on random mornings, and
  examples cover missed stops and terminals.
- Which delay is the origin, gradual drift, tracing back through earlier trips, and the choice
  between "no" and "can't tell". On random mornings with holes in the records, each delay that's
  named has to be one that was really planted there. With a bus that stays late over several trips,
  records that stop short must never clear its late pullout, or blame one that was on time.
- Reading the files, matching records to stops, spotting turnarounds, and the report's words and
  charts. Random tangled networks and damaged files are run from end to end.
- Size. A million records take about two seconds and 320 MB.
