#!/bin/sh
# A big city's day: 100 routes, 200 trips on each and 50 stops on a trip, or a million records.
# Every tenth bus pulls out four minutes late on a five-minute headway, and
# every seventh stop is missed.
set -eu

awk 'function clock(t) { return sprintf("%d:%02d:%02d", t / 3600, t / 60 % 60, t % 60) }
BEGIN {
  print "route,trip,stop,arrival,departure" > "timetable.csv"
  print "trip,bus,stop,arrival,departure" > "records.csv"
  for (route = 0; route < 100; route++)
    for (trip = 0; trip < 200; trip++)
      for (stop = 0; stop < 50; stop++) {
        name = route "-" trip
        due = 18000 + trip * 300 + stop * 90
        seen = due + (trip % 10 == 0 ? 240 : 0)
        print route "," name ",stop " stop "," clock(due) "," clock(due) > "timetable.csv"
        times = stop % 7 == 3 ? "," : clock(seen) "," clock(seen)
        print name "," name ",stop " stop "," times > "records.csv"
      }
}'

"$PROGRAM" timetable.csv records.csv > report.txt
grep -qxF '2,000 episodes of bunching (20,000 of 20,000 timetabled trips recorded).' report.txt
grep -qxF 'The depot started 2,000.' report.txt
[ "$(grep -c 'ORIGIN A: late pullout' report.txt)" = 2000 ]

# The same day, but those buses lose their time at stop 1, and the trip ahead of each is cancelled.
awk -F, -v OFS=, 'function clock(t) { return sprintf("%d:%02d:%02d", t / 3600, t / 60 % 60, t % 60) }
NR == 1 { print; print "trip,depot" > "cancelled.csv"; next }
{ split($1, name, "-"); trip = name[2]; due = 18000 + trip * 300 }
trip % 10 == 9 { if ($3 == "stop 0") print $1, "yes" > "cancelled.csv"; next }
trip % 10 == 0 && $3 == "stop 0" { $4 = $5 = clock(due) }
trip % 10 == 0 && $3 == "stop 1" { $4 = clock(due + 90) }
{ print }' records.csv > thinned.csv

"$PROGRAM" timetable.csv thinned.csv --cancelled cancelled.csv > report.txt
grep -qF '(18,000 of 20,000 timetabled trips recorded, 2,000 cancelled).' report.txt
grep -qxF 'The depot started 1,900.' report.txt
[ "$(grep -c 'was the next to leave' report.txt)" = 1900 ]

# Every one of those bunches passes stop 45, where all the times are estimates.
"$PROGRAM" timetable.csv thinned.csv --cancelled cancelled.csv --stop 'stop 45' > report.txt
grep -qF '2,000 episodes of bunching at stop 45 (18,000 of 20,000 timetabled' report.txt
grep -qxF 'The depot started 1,900.' report.txt
[ "$(grep -c '^Episode ' report.txt)" = 2000 ]
