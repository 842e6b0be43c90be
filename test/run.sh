#!/bin/sh
# Runs the built program, $PROGRAM, on the example. Each check starts in an empty folder.
# test/folders.py tries links, pipes and the like in the reports' places.
set -eu
example=$(cd "$(dirname "$0")/../example" && pwd)

run_example() {
  "$PROGRAM" "$example/rules.json" "$example/diaries.csv" "$1" > summary
}

check_help() {
  "$PROGRAM" --help | grep -q usage
}

check_example() {
  run_example results
  grep -qx 'Gaps: 5, of which 1 for review' summary
  grep -qx 'eli,work,540,561.42' results/minutes.csv
  grep -qx 'eli,17:30,18:00,bus,,filled' results/likeliest.csv
  grep -q '^eli,07:40,08:00,20,home,office,' results/review.csv
  grep -qx ',5,,4.00,0.00' results/means.csv
}

check_options() {
  "$PROGRAM" "$example/rules.json" "$example/people.csv" grouped \
    --period 120 --by kind --weight weight > summary
  grep -qx 'Groups: 3, of which 1 with no complete diary' summary
  grep -qx ',5,,2.40,0.00' grouped/means.csv
  grep -qx 'retired,1,sleep,570.00,0.00' grouped/means.csv
  run_example plain
  cmp plain/review.csv grouped/review.csv
}

check_second_run_keeps_permissions() {
  umask 022
  run_example results
  chmod 600 results/likeliest.csv
  chmod 660 results/means.csv
  chmod 664 results/minutes.csv
  chmod 400 results/review.csv
  run_example results
  permissions=$(ls -l results/*.csv | cut -c 1-10 | paste -s -d ' ' -)
  test "$permissions" = '-rw------- -rw-rw---- -rw-rw-r-- -r--------'
}

# The working folder is also where the reports go.
check_inputs_linked_into_working_folder() {
  run_example plain
  mkdir survey job
  cp "$example/rules.json" "$example/diaries.csv" survey
  ln -s ../survey/rules.json ../survey/diaries.csv ../survey job
  for inputs in 'rules.json diaries.csv' 'survey/rules.json survey/diaries.csv'; do
    rm -f job/minutes.csv
    (cd job && "$PROGRAM" $inputs . > ../summary)
    cmp plain/minutes.csv job/minutes.csv
  done
}

check_new_folder_that_ends_in_a_dot() {
  run_example plain
  run_example new/.
  cmp plain/minutes.csv new/minutes.csv
}

for check in check_help check_example check_options check_second_run_keeps_permissions \
  check_inputs_linked_into_working_folder check_new_folder_that_ends_in_a_dot
do
  echo "$check"
  mkdir "$check"
  (cd "$check"; "$check")
done
