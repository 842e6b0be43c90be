#!/bin/sh
# Runs the built program, $PROGRAM, on the example.
set -eu
example=$(dirname "$0")/../example

"$PROGRAM" --help | grep -q usage
"$PROGRAM" "$example/rules.json" "$example/diaries.csv" results > summary
grep -qx 'Gaps: 5, of which 1 for review' summary
grep -qx 'eli,work,540,561.42' results/minutes.csv
grep -qx 'eli,17:30,18:00,bus,,filled' results/likeliest.csv
grep -q '^eli,07:40,08:00,20,home,office,' results/review.csv
