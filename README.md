# Where the Buses Bunched

`bunched` reads a day's stop records with the timetable, and finds where buses ran nose to tail. It
traces each bunch back to the place where the gap began closing, and says whether the depot was at
fault.

    stet release -o out/bunched
    out/bunched example/timetable.csv example/records.csv --brief

```
4 episodes of bunching (13 of 13 timetabled trips recorded).
The depot started 1. For 1, the records can't tell.

#  Route        Bunched   Buses  Stops  Depot?      Origin
1  14 outbound  07:12:18      3      7  yes         late pullout at Depot Gate
2  14 outbound  08:00:52      2      2  no          long stop at Library
3  14 outbound  08:16:13      2      5  can't tell  cause not established (before Mill Road)
4  14 inbound   08:55:19      2      2  no          early turnaround at College
```

Without `--brief`, each episode also gets the recorded times behind its origin, the cause of each
bus that joined it, and a chart. [example/report.txt](example/report.txt) has the whole report.

```
Stop           First bus  Spacing (25s a column)      Gaps
Depot Gate     07:05:49   A.....B..................C  A 2m31s B 8m04s C  ORIGIN A: late pullout
Mill Road      07:10:28   A===B..................C    A 1m50s B 7m57s C
Market Square  07:16:21   A=B..............C          A 55s B 6m21s C    C: early follower
Library        07:20:14   A=b..........C              A ~14s b ~5m12s C
Hospital       07:25:02   A=B......C                  A 45s B 3m00s C
College        07:31:09   A=B=C                       A 2s B 1m35s C
Park Lane      07:35:13   B=A=C                       B 22s A 33s C      B passes A
Harbour        07:39:59   B=A=C                       B 8s A 43s C
```

The first bus to pass is on the left. `=` is a collapsed gap, `+` is a bus outside the episode, and
a small letter or `~` is an estimate.

`--route 14` shows one route, and `--stop Library` the [bunches at one stop](#one-stop). `--gap 90s`
sets how close is nose to tail (two minutes by default). `--cancelled FILE` lists the
[trips that didn't run](#cancelled-trips). The exit code is 0, or 1 if the report was made but some
records or cancellations were set aside, or 2 if a file or an option couldn't be used. Standard
error names each line at fault. It's 101 if the report couldn't be written.

## One stop

To follow up a complaint, give `--stop` the stop's name, exactly as the timetable has it. A stop
that no trip calls at is refused.

    out/bunched example/timetable.csv example/records.csv --stop Library --brief

```
3 episodes of bunching at Library (13 of 13 timetabled trips recorded).
The depot started 1. For 1, the records can't tell.

#  Route        Bunched   Buses  Stops  Depot?      Origin
1  14 outbound  07:20:28      2      7  yes         late pullout at Depot Gate
2  14 outbound  08:00:52      2      2  no          long stop at Library
3  14 outbound  08:16:13      2      5  can't tell  cause not established (before Mill Road)
```

There's a row for each time that buses passed the stop with a collapsed gap, recorded or estimated,
on any route and in either direction. Three buses nose to tail are one row.
- Route is their route and direction at that stop. With `--route`, it has to match too.
- Bunched is when the second of them passed. Rows go in that order, or in a tie, in the order that
  their episodes began.
- Buses is how many were in those collapsed gaps.
- Stops, Depot? and Origin are those of their episode, wherever it began.

An episode that passes the stop more than once, as on its way out and back, has a row for each time.
It's still one bunch, so its rows share a number, and the first two lines count it once. The counts
in brackets don't depend on the stop. Without `--brief`, each listed episode's whole account and
chart follow, under its number in the list.

## The files

All are CSV with a header, for one service day. Times are `H:MM` or `H:MM:SS`, and the timetable
writes ten past midnight as `24:10`. Other columns are ignored, and so is a row whose cells are all
blank, wherever it is and however many it has.

| File | Columns | Optional |
|-|-|-|
| Timetable: a row for each stop of each trip, in order | `route`, `trip`, `stop`, `arrival`, `departure`. One time can stand for both | `direction`, which a route that runs both ways needs. `pullout`, with `yes` on the first row of each trip that starts from the depot |
| Records: in any order | `trip`, `bus`, `stop`, `arrival`, `departure`. Leave out any time or stop that was missed | `date`, which has to be the same throughout |
| Cancellations, for `--cancelled` | `trip`, and `depot` for whether the depot was at fault: `yes` or `no` in any letter case, or blank for unknown | |

Give the records of every route and direction, from the start of the day. A bus's first recorded
trip is taken for a pullout, unless the timetable's `pullout` column says otherwise. That column is
needed where a tracker logs parking at the depot as a stand. Without it, the bus seems never to have
left the route, and its next pullout is missed.

## From one trip to the next

A bunch that goes round a terminal is still one episode. Neither a stray record nor one trip that
its buses don't share ends it, as when one of them goes unrecorded or works another route. It goes
on if they're close at the first stop where both are recorded on their trips after that.

This has a limit: two such trips in a row, or over an hour unrecorded, may still end the episode.
So may a stray record that comes right beside such a trip, or beside another stray record. The same
bunch then counts twice.

## Replaced buses

A bus replaces another when its records on the same trip begin no earlier than the other's end, at
that stop or a later one, and reach further along the trip. If several do, it's the first recorded.
An episode follows the new bus, also onto its next trip, and keeps its origin. The new bus is
counted and described as one that joined. Buses whose records on a trip overlap stay separate.

## Origins

| Origin | What the records show |
|-|-|
| late pullout | The bus ahead left its first stop late, coming from the depot |
| late from its last trip | It left late because it came in late. That delay is traced back too, and may be the depot's |
| late start | It left late, though it was recorded coming in before half of that delay had passed. Or no earlier trip was found, and it wasn't due from the depot |
| long stop, slow running | It lost time at a stop, or between two |
| early follower | The bus behind got ahead of its time. That's the depot's fault if it pulled out early |
| follower making up time | The bus behind gained time, but wasn't early |
| early turnaround | A bus cut its last trip short, and joined this one off its time. If it was late, that may be traced back too |
| gradual drift | The gap was half gone before any one delay stood out |
| cause not established | The gap began closing where times are missing, or they leave two possible origins, or it collapsed only in estimates. Or the bus left late, and wasn't recorded coming in |

An origin is the first delay that began closing the gap. A delay that's traced back through earlier
trips is the largest one that the bus hadn't made good.

A delay that began only once its bus had left the stop where the pair first bunched is never their
origin. If that's all the records show, it's "cause not established (first seen in estimated
times)", and the depot gets "can't tell". That goes for a bus that joins, too.

A bus that wasn't recorded coming in is late from its last trip only if its last recorded time
already shows that. Otherwise the depot gets "can't tell" if the lateness that the bus had then may
go back to a pullout, and "no" if not.

Time that was lost or gained before a trip's first record, other than at a turn, has no cause
established. The depot gets "no", unless one of these gives "can't tell":
- That trip would have been taken for a pullout.
- The bus is late, and the lateness that it had when last recorded on its earlier trip traces back
  to "yes" or "can't tell".
- The bus is late, and at its first recorded stop covers a cancelled trip that's listed with `yes`
  or a blank.

That goes for a bus that joins a bunch, and for an earlier trip, too.

A bus that turned short and rejoined late is judged by its delay at its first record after the turn.
If its last record before the turn shows it still on the old trip for half of that delay or more,
its lateness is traced back, and may be the depot's. Otherwise, if the two records are at the same
stop, it was held there, and the depot gets "no". At different stops, the depot gets "can't tell" if
the trace would give "yes" or "can't tell", and "no" if not. That goes for a bus that joins a bunch,
and for a turn on an earlier trip, too. A bus that rejoined early gets "no".

This has a limit: a missed arrival is only noticed on an earlier trip that's found. None is found if
the bus has no earlier time in service, or went unrecorded for over an hour. Leaving late is then a
late pullout, or a late start if the `pullout` column rules that out, even if the bus really came in
late from a trip. A trip with no time in service is passed over, and the one before it counts as the
last. Its times on the stands still count towards that hour, unless the next trip is marked as a
pullout.

[NOTES.md](NOTES.md) has the exact thresholds.

## Cancelled trips

When a trip doesn't run, the next bus takes a double load, and may get caught. `--cancelled` traces
such a bunch back to the cancellation, and counts the cancelled trips in the report's first line.

```
Origin    long stop at Q, after trip b was cancelled
          Bus 3 on trip c stood from 07:25:00 to 07:34:00, 9m00s longer than timetabled.
          The gap went from 10m00s to 1m00s.
          Trip b was due to leave Q at 07:15:00, and bus 3 was the next to leave, at 07:34:00.
Depot?    yes
```

A row of the list is set aside if its trip isn't in the timetable, or has a kept time in service.
Time on the stand doesn't count. A repeat is ignored, but two different answers refuse the file.

A bus *covers* a cancelled trip at a stop if it's the first of that route and direction to leave
there after that trip was due to. Nobody covers it at its last stop, or where any such bus left
within `--gap` of that time, or exactly that far from it. Estimates count here.

| For an origin, or a delay that's traced back | The cover is looked for |
|-|-|
| A long stop | By that bus, at that stop |
| Time lost where times are missing between two records | By that bus, at the first of the two |
| Time lost before a trip's first record | By that bus, at its first recorded stop |
| Gradual drift | At the first stop that's named, by whichever of the pair left it first |
| An earlier trip on which no one delay was over a minute | By that bus, at the first record from which it stayed over a minute late |

Each trip that's covered there gives the list's answer, with "can't tell" for a blank. Of several,
"yes" is taken before "can't tell" before "no", then the latest due, then the first listed. A cover
that's in doubt isn't named, and gives "can't tell" in place of "yes". It's in doubt if:
- the time was lost where times are missing, or before the trip's first record, or
- this bus's departure, or that of the bus just ahead, is estimated, or
- a trip that isn't cancelled has no departure there, recorded or estimated, though it was due to
  leave between the cancelled trip's time and this bus's departure, inclusive, or
- the trace crosses a missed arrival, start or turn that hides the cause, or has two possible
  origins, or only an estimate of which pair met first chose this bus.

An estimated departure by the bus behind casts no doubt on a cover, though that bus may really have
left first.

## Other limits

- Covering a cancelled trip goes by the buses' order, not by passenger counts. The next bus may have
  lost its time for some other reason.
- Buses that leave a twice-served stop for different stops have no gap there. So a bunch that's at
  that stop alone is missed, even if it's some other trip that serves the stop twice.
- A trip may last anything under 24 hours. But on a loop that comes within a lap or two of that, a
  bus that's very late on its last lap has the same clock times as one that's early on its first.
  Unless its records go past `24:00`, it's taken for whichever is nearer to the timetable.
- A stray record is still believed. If it puts its bus nose to tail with another, that's a bunch.
- A turned bus is taken to have joined where it's next recorded, as if it ran empty to there. A
  delay that its tracker missed on the way isn't named.

## What's proved and what's tested

The proofs start from the times that were kept, once each has been matched to its trip and stop.
They end before the report is counted and put into words. They show that the records bear out what's
reported. That every bunch is reported, and only once, is only tested.

Below, a bus is *in service* from a trip's first departure to its last arrival. Before and after,
it's *on the stand*.

Proved of gaps:
- A bus passes each stop that it left between its first record and its last, and its final stop if
  it was recorded arriving. It passes no other.
- Filling in keeps each recorded time. An estimate is marked as one, and lies between the records on
  either side.
- A gap is between two buses that passed the same stop, in that order, with no bus in between. Where
  two or more passed, the gaps run from each to the next and leave none out. Keeping routes,
  directions and a loop's visits apart is only tested.
- A gap has collapsed just when it's between two different buses that aren't scheduled together, and
  is within both `--gap` and a quarter of their least timetabled gap. They're scheduled together if
  they're due to pass each other, or to arrive or leave within `--gap` of each other at any stop.
- An episode is made only of collapsed gaps.
- Two buses that were on time at every record never have a collapsed gap, whatever is missing.

Proved of a bus's earlier trip, among the trips on which it has a record in service:
- It's the same bus's, and the bus never went over an hour unseen between the two, counting its wait
  at either's terminal and its times on any stand. No trip that the bus began before this one has a
  later record in service.
- One is always found if the bus was recorded in service in the hour before.
- A bus is said to have turned early only if its records stop short on one trip, and resume partway
  along the next.
- Following a bus from trip to trip changes no time. Only at a turn may one be dropped: the last
  departure before it, or the first arrival after it.

Proved of each origin that's reported, for an episode or for a bus that joins it:
- It's traced from a gap of that episode at which both buses were recorded. Tracing uses no
  estimate.
- It's something that one of the two did, no later than the stop with that gap.
- It began before its bus left the stop where the two are taken to have met, even if that gap is
  estimated. That this is where they first bunched is only tested.
- A named cause, other than gradual drift, really happened: the records show that bus losing or
  gaining time in that way, with no time missing in between. That it's what closed the gap, and was
  large enough to matter, is only tested.
- For a whole episode, such a cause is by one of the first two buses to be recorded together in it.
- Where an earlier trip was found, a late start needs a recorded arrival from that trip.
- A bus inherits a delay from an earlier trip only if it left late, or rejoined late after a turn,
  and was still recorded on its last trip when half of that lateness had passed. The same goes for
  each terminal or turn in between.
- An inherited delay was over a minute, and the bus stayed over a minute late at every record from
  there to where its last trip ended or it turned.
- Cancellations aside, the depot gets a "yes" just when the origin, or the delay that it inherited,
  is a late or early pullout. One of the two buses was then recorded leaving a first stop off its
  time, on a trip that may start from the depot, after an hour in which it wasn't recorded in
  service. It may have been recorded on a stand in that hour.

Proved of cancellations, from the list as it was read:
- One changes an answer, or is named, only if its trip is listed and has no kept time in service,
  and some bus covered it at a stop. That it's the stop where the delay arose is only tested.
- If it's named or gives a "yes", that bus is one of the pair and was recorded leaving there, as was
  any bus just ahead. The trace then ended in a long stop, gradual drift, or lateness from an
  earlier trip with no one delay named. A "yes" needs `yes` in the list.
- The list changes no episode or traced origin, and never moves an answer towards "no".

Proved of `--stop`:
- Each episode that's listed is one of those that were found, unchanged, so with the same origin and
  the same answer for the depot. None is chosen twice, though one may have several rows.
- Each row is made from a collapsed gap of its own episode, at that stop.

Checked as it runs: that the times kept for a bus's trip never go back.

Only tested:
- That one bunch counts once, and that no collapsed gap is left out. Episodes are compared with a
  slow model on random days with missed stops, terminals, turnarounds, replaced buses and very
  frequent routes. A spare that carries on a bus's work to the second must change no episode. Random
  pairs with a stray record or an unshared trip must be one episode, or two if they really part.
- Which delay is the origin, that a pair with a recorded gap has one unless it came too late, which
  delay is inherited and whether any is, gradual drift, and the choice between "no" and "can't
  tell". Random mornings have delays and short turns planted in them, and the report has to name the
  right ones. Records that stop short must never clear a late pullout, or blame one that was on
  time. A missed first stop must give "can't tell" just when a pullout or a cancellation may be
  behind the delay.
- That a cover is found whenever there is one, which of several is taken, and the doubt from a trip
  with no departure, against a slow model on random mornings. Where to look for it, and the doubt
  from which pair met first, on examples.
- When missing times leave the origin in doubt. On random pairs, a hole in which one bus lost or
  gained time once must never reverse the depot's answer. One that hides both a delay and its
  recovery still can, and so can one that hides which two buses met first.
- That `--stop` has just one row for each time that a bunch passed, and the rows' times, buses and
  order, against a slow model on random days. How it works with `--route`, on examples.
- Telling a turnaround from a silent tracker, on random duties whose real moves are known, and a
  long stand at a terminal from a visit to the depot. That times on the stands always lead to the
  earlier trip when they should, on random rows.
- Which calls of two trips are at the same stop, or could meet, on random timetables with loops.
- Where an estimate falls between its two records.
- Reading the files, matching records to stops, and the report's words, counts and charts. Random
  tangled networks and damaged files are run from end to end, and the times kept on a loop are
  compared with every way of placing them. Random shuttles of up to 24 hours must keep each time on
  its own day and lap.
- Size. A million records take about two seconds and 330 MB, with or without cancellations or a
  chosen stop.
