# Reviews

## 2027-01-09, after usual places

I found no wrong minutes, lost data or panic. Three small bugs refuse a valid run, and each says so.

**Tried:**
- 300 new seeds of test/reference.py, which all agree, and days written by hand in which certain and
  usual places meet blanks, short journeys and each other.
- Byte-order marks, other line ends and encodings, files that are doubled or cut short, odd ids and
  times, repeated and wrong fields in the rules, and odd options.
- Links, pipes, likeliest.csv as the input, six runs into one folder at once, a write that fails,
  and reports with their own group or ACL.
- 16,000 diaries with 50 and 270 activities (2 s and 13 s), and a journey of 24 hours.

### Bugs, worst first

The commands are run from the project's top, after `stet build -o tmp/daygaps`.

**1. An input that's reached through a link in the output folder is refused.**

    mkdir tmp/job && ln -s ../../example/diaries.csv tmp/job/diaries.csv
    tmp/daygaps example/rules.json tmp/job/diaries.csv tmp/job

It should write the reports, since the file is readable and no report would replace it. With
tmp/job/out as the output folder, it does. Instead it exits with 2, says `access is denied`, and
tells the analyst to edit package.stet. A linked folder fails in the same way. This stops anyone who
links the survey into a working folder and gives `.` as OUT.

**2. A report that's a link to a file outside the folder stops the run.**

    tmp/daygaps example/rules.json example/diaries.csv tmp/out
    mv tmp/out/likeliest.csv tmp/kept.csv && ln -s ../kept.csv tmp/out/likeliest.csv
    tmp/daygaps example/rules.json example/diaries.csv tmp/out

The second run should replace all four. NOTES.md says that a run does so unless one is an input, and
that a report may replace a link. Instead it writes nothing, with the same kind of message as in 1.
It exits with 2, though README.md gives 3 for results that can't be saved.

**3. An output folder whose path ends in `/.` is refused.**

    mkdir tmp/dot && tmp/daygaps example/rules.json example/diaries.csv tmp/dot/.

It should write the reports, as it does for `.` and `tmp/dot/./`. Instead it exits with 3, and the
message has `"(an invalid path, such as one with a name that's empty, ...` where the path should be.

### For the owner to decide

These are documented, and look deliberate, but each could hurt a user. In 1 and 2, the rows are
added to example/sleepovers.csv, and run with example/sleepovers.json.

1. **A usual place can put someone where they can't have been.** This is NOTES.md's open question.

       z,04:00,14:00,tv,friend
       z,14:00,15:00,sleep,
       z,15:00,04:00,tv,friend

   likeliest.csv has z asleep at home from 14:10 to 14:50, in a day with no travel, though each way
   takes 20 minutes. The slot on each side goes for review. Without `usual_places`, the nap is at
   the friend's, with no review. The ticket asks for home, but SPEC.md and rule 3 of NOTES.md say
   that no filling moves someone without the travel. Which should win? Likewise, tv with no place,
   between a meal at the friend's and sleep with no place, goes for review only because of the field.
2. **One withheld place can leave hours blank.**

       z,04:00,12:00,tv,home
       z,16:00,16:10,work,
       z,16:10,04:00,tv,home

   The four blank hours go for review along with the slot at 16:00, and count toward no activity.
   With `office`, work's only place, written in, they're filled.
3. **A failed run can make private reports public.** I set the four reports to 600, and made a run
   fail with a limit on file size. It left only minutes.csv. The next run wrote the other three as
   644, with no warning, and likeliest.csv shows where everyone was all day.
4. **A diary with little or nothing in it counts fully in the means.** Adding the empty diary
   `z,04:00,04:00,,` to example/diaries.csv moves mean sleep from 514.93 to 602.73. A mistyped id
   makes a diary too: `Ann` in ann's row from 08:00 moves mean work from 414.83 to 489.63. Only the
   summary's counts and `filled_minutes` show it.
5. **An id such as `=1+1` is written as it is,** so a spreadsheet may run it as a formula.
6. **Activities that can happen anywhere are slow.** With 270 activities that are each allowed in
   all 8 places, 4,000 diaries take 63 s. README.md's times are for 1 to 3 places each, which it
   doesn't say.

## 2027-01-09, a second look

The code is the same as in the review above, so its findings stand. I found no wrong minutes or
panic. There's one more small refusal of a valid path, and five more points for the owner.

**Tried, where that review hadn't:**
- 400 made-up surveys, with mixes of the options. Without `usual_places`, each gives the same summary
  and reports as the build from before that field. No expected minutes change when I repeat a run,
  shift the clock, reverse the diaries, scale the weights or add a diary with a gap. Reversing the
  rules' lists moves them by at most 0.01. The ids and groups had quotes, commas and line breaks.
- A known answer: 200,000 copies of one day, and that day with each row left out, or all of them.
  With `--period 10 --by`, its minutes come back exactly. Days quite unlike it are filled too.
- 250,000 diaries (8 s, 2.6 GB), a file of 5.8 GB, 977 groups, 1,000 places and 15 ways to travel.
- Quotes and control characters in an ignored column, a pipe that stalls for 70 s, a held lock,
  signals during the sums, and closed or full output streams.
- Odd names for OUT, a linked OUT, a folder with a default ACL, and a folder, a pipe or a broken
  link in a report's place.

### Bugs

The commands are run from the project's top, after `stet build -o tmp/daygaps`.

**1. An output path with `..` after a folder that doesn't exist yet is refused.**

    tmp/daygaps example/rules.json example/diaries.csv tmp/new/../res

It should make the folders and write the reports, as it does for `tmp/new/res`, and as it does for
this path after `mkdir -p`. Instead it exits with 3 and says `access is denied`, after
`Limits: denied a read of "tmp/new/..", which package.stet doesn't list`. No permission is lacking.

Bug 2 above is also wider than it says. A report that's a link to `/dev/null`, or to `../out/kept`
within the same folder, stops the run in the same way.

### For the owner to decide

None of these breaks a written rule, but each could hurt a user.

1. **A link that's meant to keep a report private is replaced by a public file.**

       mkdir tmp/pub && mkdir -m 700 tmp/pub/private
       ln -s private/likeliest.csv tmp/pub/likeliest.csv
       tmp/daygaps example/rules.json example/diaries.csv tmp/pub

   With a umask of 022, likeliest.csv is now a 644 file in tmp/pub, with no warning, and private/ is
   empty. It's 600 only if the link's target already exists. A named pipe of mode 600 in its place
   also becomes a 644 file. Should those count as earlier reports, or be refused?
2. **Two stray quotes in an ignored column hide the rows between them.** Here they're ditto marks:

       sed '1s/$/,note/; 2,$s/$/,/; 5s/$/"/; 9s/$/"/' example/diaries.csv > tmp/ditto.csv
       tmp/daygaps example/rules.json tmp/ditto.csv tmp/ditto

   That's valid CSV, in which four of ann's rows are part of a note. So her 12:00 to 18:10 is filled
   as a gap, and her 510 minutes of work become 346.45, with exit 0 and no warning. A spreadsheet
   would quote the marks properly, but someone typing the file might not.
3. **In a diary with only places, one missing journey leaves the whole day blank.** Add these rows to
   example/sleepovers.csv, and run it with example/sleepovers.json:

       z,04:00,08:00,,home
       z,08:00,12:00,,office
       z,12:00,12:30,bus,
       z,15:00,04:00,,home

   1,410 minutes go for review, even those after the bus, which could be filled. Both rows of
   review.csv say from home to home, and neither points to the move at 08:00.
4. **Periods can take far more memory than README.md's table shows,** whose most is 1.7 GB. I used
   16,000 diaries of random episodes, with 270 activities that are each allowed in all 8 places. They
   take 350 MB with no option, 1.7 GB with `--period 120`, 3.3 GB with that and 20 groups, and 9.7 GB
   with `--period 10`.
5. **Two input rules are stricter than README.md says.** A journey of `20.0` or `12.5` minutes is
   refused, with a clear message. And a no-break space isn't trimmed as a plain one is, so after an
   id it makes a second diary that looks the same as the first, as in point 4 of the review above.
