#!/bin/sh
# Runs the built program, $PROGRAM, on the example.
set -eu
example=$(dirname "$0")/../example

"$PROGRAM" --help | grep -q usage
"$PROGRAM" "$example/rules.json" "$example/diaries.csv" | grep -q 'Diaries: 5'
