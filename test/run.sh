#!/bin/sh
# Runs the built program, $PROGRAM, on the example.
set -eu
example=$(dirname "$0")/../example

"$PROGRAM" --help | grep -q usage
"$PROGRAM" "$example/rules.json" "$example/diaries.csv" results > summary
grep -qx 'Gaps: 5, of which 1 for review' summary
grep -qx 'eli,work,540,561.42' results/minutes.csv
grep -qx 'eli,17:30,18:00,bus,,filled' results/likeliest.csv
grep -q '^eli,07:40,08:00,20,home,office,' results/review.csv
grep -qx ',5,,4.00,0.00' results/means.csv

"$PROGRAM" "$example/rules.json" "$example/people.csv" grouped \
  --period 120 --by kind --weight weight > summary
grep -qx 'Groups: 3, of which 1 with no complete diary' summary
grep -qx ',5,,2.40,0.00' grouped/means.csv
grep -qx 'retired,1,sleep,570.00,0.00' grouped/means.csv
cmp results/review.csv grouped/review.csv

# Runs it again, and compares the permissions of likeliest.csv, means.csv, minutes.csv and review.csv.
expect_permissions() {
  "$PROGRAM" "$example/rules.json" "$example/diaries.csv" results > summary
  test "$(ls -l results/*.csv | cut -c 1-10 | paste -s -d ' ' -)" = "$1"
}

umask 022
chmod 600 results/likeliest.csv
chmod 660 results/means.csv
chmod 664 results/minutes.csv
chmod 400 results/review.csv
expect_permissions '-rw------- -rw-rw---- -rw-rw-r-- -r--------'

# Three earlier ones are now a link to a file beside it, a link into a private folder, and a pipe.
mkdir -m 700 results/private
chmod 640 results/likeliest.csv
mv results/likeliest.csv results/kept
ln -s kept results/likeliest.csv
mv results/minutes.csv results/private/kept
ln -s private/kept results/minutes.csv
rm -f results/review.csv
mkfifo -m 666 results/review.csv
expect_permissions '-rw-r----- -rw-rw---- -rw------- -rw-------'

# A link to a file that hasn't been made yet, in the private folder.
ln -sf private/later results/likeliest.csv
expect_permissions '-rw------- -rw-rw---- -rw------- -rw-------'
test ! -e results/private/later

# The inputs are linked into the working folder, which is also where the reports go.
mkdir survey job
cp "$example/rules.json" "$example/diaries.csv" survey
ln -s ../survey/rules.json ../survey/diaries.csv ../survey job
for inputs in 'rules.json diaries.csv' 'survey/rules.json survey/diaries.csv'; do
  rm -f job/minutes.csv
  (cd job && "$PROGRAM" $inputs . > ../summary)
  cmp results/minutes.csv job/minutes.csv
done

# Two reports are links out of the folder. They're replaced, and what they led to is untouched.
echo earlier > kept.csv
ln -sf ../kept.csv results/likeliest.csv
ln -sf /dev/null results/review.csv
expect_permissions '-rw------- -rw-rw---- -rw------- -rw-------'
test "$(cat kept.csv)" = earlier

# But not if one leads to an input.
ln -sf ../survey/diaries.csv results/likeliest.csv
status=0
"$PROGRAM" survey/rules.json survey/diaries.csv results 2> errors || status=$?
test "$status $(cat errors)" = '2 daygaps: survey/diaries.csv would be replaced by the output'
test -L results/likeliest.csv

# A new folder's path may end in /. too.
"$PROGRAM" survey/rules.json survey/diaries.csv new/. > summary
cmp results/minutes.csv new/minutes.csv
