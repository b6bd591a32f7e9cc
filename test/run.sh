#!/bin/sh
# Tries the built program, $PROGRAM. It runs in an empty folder.
set -eu

"$PROGRAM" --help | grep -q TIMETABLE
"$PROGRAM" --help | grep -q -e '--stop NAME'

code=0
"$PROGRAM" missing.csv missing.csv 2> errors || code=$?
[ "$code" = 2 ]
grep -q 'no such file' errors

example=$(dirname "$0")/../example
"$PROGRAM" "$example/timetable.csv" "$example/records.csv" > report.txt
diff "$example/report.txt" report.txt

# README.md shows each line of the example's list.
"$PROGRAM" "$example/timetable.csv" "$example/records.csv" --brief > brief.txt
[ -s brief.txt ]
[ -z "$(grep -vxF -f "$example/../README.md" brief.txt)" ]
