# Gaps in the Day Diary

People who keep a time use diary often leave an hour or two blank. `daygaps` fills those gaps for a
survey analyst, so that every day totals twenty-four hours.

It learns how long activities last, and what follows what, from the survey's complete diaries. Then
it weighs every valid way to fill each gap, with no sampling. It never changes what was recorded,
and no filling moves someone between places without the required travel. A gap that has no valid
filling is left blank, and is listed for you to review.

## A first run

From the project's top folder, build the command, and give it the rules, the diaries and a folder
for the reports:

    stet build -o tmp/daygaps
    tmp/daygaps example/rules.json example/diaries.csv tmp/results

That prints:

    Diaries: 5, of which 3 complete
    Gaps: 5, of which 1 for review

One of the diaries, eli's, is blank from 17:00 to 18:00, between work and a meal at home. In
tmp/results, likeliest.csv has the likeliest way to fill that hour:

    diary,start,end,activity,place,source
    eli,08:00,17:00,work,office,recorded
    eli,17:00,17:30,work,office,filled
    eli,17:30,18:00,bus,,filled
    eli,18:00,18:40,eat,home,recorded

minutes.csv shares the hour out over all the ways to fill it. Here are three of eli's rows:

    diary,activity,recorded_minutes,expected_minutes
    eli,eat,80,82.31
    eli,work,540,561.42
    eli,bus,0,34.10

The same diary has a gap of 20 minutes between home and the office, which are 30 minutes apart. No
filling can explain that, so it's in review.csv:

    diary,start,end,minutes,from,to,reason
    eli,07:40,08:00,20,home,office,the required travel doesn't fit

## What you supply

**The rules** are JSON, as in [example/rules.json](example/rules.json). Every field but
`usual_places` is required.

| Field | What it says |
|-|-|
| `day_starts` | When each diary starts and ends, such as `"04:00"`. |
| `places` | The names of the places. |
| `activities` | The places where each activity can happen. |
| `travel_activities` | The ways to travel, which have no place. |
| `travel_minutes` | The least travel from one place to another. It holds for the way back too, unless that's listed. A change of place that isn't listed needs no travel. |
| `usual_places` | Where an activity happened if its place was left out, as [described below](#usual-places). |

Rules in which a stop on the way would save travel are refused, since a filling could use that stop
to skip the journey.

**The diaries** are one UTF-8 CSV file, with a row for each ten-minute slot or run of slots, in any
order. Other columns are ignored, unless an option names them. These rows are from
[example/diaries.csv](example/diaries.csv):

    diary,start,end,activity,place
    dee,04:00,06:30,sleep,home
    dee,08:30,12:00,work,office
    dee,12:00,12:30,eat,
    dee,17:00,17:30,bus,
    dee,17:30,19:00,,home

A slot is blank if it has no row, or neither an activity nor a place. If it has just one of them,
that's kept and the other is filled. Travel needs no place. At least one diary has to be complete,
which means that it has no gap.

## What you get

A run writes four reports, and replaces those of an earlier run.

| File | Its rows |
|-|-|
| minutes.csv | Each diary's `recorded_minutes` and `expected_minutes` for each activity. The expected minutes include the recorded ones, and add up to 1440.00. Minutes left blank for review are in a row with no activity. |
| likeliest.csv | Each whole day, in the form of the input. `source` is `recorded`, `filled`, `activity_filled`, `place_filled` or `review`. |
| review.csv | Each gap that has no valid filling, the places that it lies between, and the reason. |
| means.csv | The weighted means of each activity, for the whole survey, whose `group` is empty, and then for each group in the order of its first diary. Each ends with a row with no activity, for minutes left blank for review. |

In means.csv, `diaries` counts the diaries, whatever their weights. `mean_minutes` is the mean of
minutes.csv's expected minutes, rounded up or down so that the day adds up to 1440.00.
`filled_minutes` is the part of that which wasn't recorded, to the nearest hundredth, but never more
than `mean_minutes`. A group of one diary shows that person's own minutes.

Use the expected minutes for averages. The likeliest filling is one of very many, and leaves out
short and rare activities more often than people do.

The command exits with 1 for a mistake in an input, 2 for a wrong command line or a file that can't
be read, and 3 if the results can't be saved. If just the summary can't be printed, it exits with
101, or 141 for a closed pipe.

## Options

**For a real survey, add `--period 120`,** so that evenings are filled from other evenings. This run
also fills each kind of person from their own diaries, and weighs the means:

    tmp/daygaps example/rules.json example/people.csv tmp/results \
      --period 120 --by kind --weight weight

Its summary has one more line:

    Groups: 3, of which 1 with no complete diary

The options work alone or together, and none changes which fillings are valid or which gaps go for
review.

| Option | What it does |
|-|-|
| `--period MINUTES` | Divides the day into equal periods from `day_starts`, and learns each one's habits. MINUTES is a multiple of 10 that divides 1440. |
| `--by COLUMN` | Reads each diary's group from this column, learns each group's habits, and gives its means. Names are case-sensitive. A group with no complete diary is filled as without `--by`. |
| `--weight COLUMN` | Reads each diary's survey weight, such as 2 or 0.75, from 0 to 1000000000000. Without it, each weighs 1. Weights affect only means.csv. |

The columns that `--by` and `--weight` name can't be any of the five standard ones. Their cells may
be empty, as in [example/people.csv](example/people.csv), but each diary needs a value in some row,
and its values have to agree. The weights of the survey, or of a group, can't all be zero.

Prefer a few large groups. A group's own diaries soon outweigh the survey's, so a group with a few
complete diaries is filled with those few people's habits, and the more so with short periods.

## Places that were left out

### Certain places

You can leave out a *certain* place, which is the only one that the rules give the slot's activity.
The slot is treated as if its place were recorded, so it's no gap, and its diary can be complete.
Its source in likeliest.csv is still `place_filled`. The exception is a slot that's next to another
place, recorded or certain, past any recorded travel, when that travel is less than the move
requires. That one ten-minute slot gets no place, and is sent for review, with any gap that it's
part of.

### Usual places

If your survey doesn't ask where people slept, and sleep can happen in several places, every night
is a gap. To take those nights as spent at home, add this to the rules:

    "usual_places": { "sleep": "home" }

A slot with that activity and no place is then treated like one with a certain place: it's no gap,
its diary can be complete and be learned from, and its source is `place_filled`. A written place is
kept, and a slot with no activity may still be filled with any activity in any of its places. Each
key has to be an activity that isn't travel, and its value one of that activity's places. An empty
`usual_places` is the same as none.

    tmp/daygaps example/sleepovers.json example/sleepovers.csv tmp/results

That finds 2 of the 3 diaries complete, where without the field none is.

Usual places are given after the certain ones, a stretch at a time. A stretch lies between two slots
that have both an activity and a place, or reaches to an end of the day. If it has a valid filling
with all its usual places, it gets them all. Otherwise it gets none, and is filled or sent for
review as it would be without the field. So after tv at a friend's until 23:00, sleep with no place
is at the friend's. After a blank that's long enough for the journey, it's at home.

## Limits

- An empty diary, or one made by a mistyped id or a no-break space, counts fully in the means.
- One impossible move sends its whole stretch for review, which can be hours, or a whole diary that
  has only places.
- Two stray quotes in an ignored column hide the rows between them.
- A journey's minutes have to be a whole number, so `12.5` and `20.0` are refused.
- An id such as `=1+1` is written as it is, so a spreadsheet may run it as a formula.
- An output folder such as `new/../res` is refused if `new` doesn't exist.
- The [times and memory below](#time-and-memory) are for activities with one to three places each.
  With 270 activities in all 8 places, 4,000 diaries took 63 seconds, and 16,000 took 9.7 GB with
  `--period 10`.

## What's proved and what's tested

A filling is *valid* if it keeps what was recorded, puts each filled activity in a place where it
can happen, and has the required travel. That means between any two places on the way, from the last
slot before the gap that has both an activity and a place to the first such slot after it.
`is_valid` in [src/validity.stet](src/validity.stet) says that exactly.

**Once a certain or usual place is given, it counts as recorded.** Nothing is promised about travel
across a slot that's sent for review: a certain place on one side of it may be out of reach from the
other.

**These things are proved** for any rules and diaries. Reading those and writing the reports are
only tested.
- A day's expected minutes and the minutes left blank total exactly twenty-four hours, and no
  activity gets fewer minutes than were recorded for it.
- A slot is given its certain place unless there's too little travel between it and the place just
  before or after it. It's given its usual place exactly when its stretch has a valid filling with
  all its usual places. Giving places changes nothing else, and replaces nothing that the person
  wrote.
- Rules with no usual places give just the certain ones.
- The stretches that have no valid filling are the same with usual places as without, slot for slot.
  That the command then writes the same review.csv is only tested.
- Where there's enough travel, leaving out certain places gives the very same day to learn from and
  fill. That the command then writes the same minutes and reviews is only tested.
- A gap is sent for review only if it has no valid filling. Gaps with only recorded travel between
  them are judged as one.
- Which gaps are sent for review follows from the rules and the diary alone, whatever the periods
  and groups.
- The means of a set of diaries total exactly 1440.00, and each is less than 0.01 from the true
  weighted mean of their minutes. `filled_minutes` is right to the nearest hundredth, but never more
  than the mean. Choosing each group's diaries, and passing on their weights, are only tested.
- The graph of fillings that the expected minutes are summed over has only valid ones. Where a
  review divides the day, no part that's weighed stops partway through a journey. The fillings'
  weights and the sums are only tested.
- Each removal of an earlier run's report is synced to the disk. That a folder never mixes two runs
  is only tested.
- Every file is created private, unless it's to take another file's permissions. Choosing that file
  is only tested.

The proofs don't rule out a run that stops at an internal error, before anything is written.

**Every diary's likeliest filling is checked** before anything is written. The check is proved to
ensure these things:
- No recorded activity or place has changed.
- Each filled activity is in a place where it can happen.
- Each filled gap has the required travel, as defined above.
- A move from one place straight to the next has the required travel if any part of it was filled
  in, even by a certain or usual place. This leaves out a move with a slot that's sent for review.
- A gap that's sent for review is left as it was, and every other gap is filled. So a gap with no
  valid filling can't escape review.

**These things are only tested:**
- The graph has each valid filling once, the expected minutes are their weighted mean, and the
  likeliest is the heaviest. Those are compared with a list of every filling, for small gaps and for
  whole days with and without reviews. The rules tried are the example's, ones with journeys of up
  to 20 hours that differ each way, and generated ones. Gaps of several hours are compared with a
  second model, in [test/reference.py](test/reference.py), with and without periods, groups and
  usual places. It also checks means.csv against minutes.csv, in fractions.
- The learned chances match ones that were worked out by hand, and add up to one. No period or group
  makes one zero, which would rule out a valid filling.
- A review gives the right reason and places, and recorded slots that break the rules get a warning.
- Replacing a report never lets more people read it, even if the run is cut short at any of its file
  operations.
- A run changes nothing but its reports and drafts, whatever links are in the folder or lead to the
  inputs. [test/folders.py](test/folders.py) tries drawn folders on the real disk.
- The files are read and written correctly. One test of that is a made-up survey of 4,000 diaries
  whose hidden slots are known. Saving is also tried with simulated kills, power losses and disk
  failures.

To run the proofs and the tests, use `stet prove --thorough` and `stet test --thorough --scripts`.

## How fillings are weighed

An episode is a run of one activity in one place. A day's weight is the product, over its episodes,
of the chance that each follows the one before and the chance that its activity lasts that long. An
episode may be partly recorded and partly filled, so a diary's gaps are weighed together. The first
episode of the day has lengths of its own, and the last is only known to last at least as long as
it's seen to. Each count is smoothed with one imagined episode. A survey with few complete diaries
will favor the exact lengths in them.

The time of day is only used with `--period`, and the kind of person with `--by`. Each learns the
chances again from its own episodes in complete diaries, as

    (times it happened + wider chance) / (times it could have + 1)

For a period, the wider chance is the whole day's. An episode belongs to the period where it begins,
or is first seen after a reviewed gap, and a succession to its later episode's. The day's first
episode is in no period. For a group, the wider chance is the one without `--by`, and every chance
is learned again, including the first episode's, within each period if there are periods.

The sums are in floating point, with a wide exponent, and each result is rounded up or down to a
hundredth of a minute so that the day adds up.

## Permissions and links

**The reports show where people are all day, so a new one is private** (mode 600). To share them,
change their permissions, and see that the readers can open the folder. This lets in one group:

    chgrp analysts tmp/results/*.csv
    chmod 640 tmp/results/*.csv

A report that replaces an earlier file keeps that one's permissions, so later runs are shared too.
But a run that's cut short, as by a kill or a full disk, may leave reports missing, though never a
mix of two runs' reports. The next run makes the missing ones private, and you have to share them
again. A killed run may also leave hidden drafts, such as .minutes.csv.draft, which have the
reports' permissions until the next run removes them.

A link in a report's place is replaced, and what it led to is untouched. The report is private,
unless the link led to a file directly in the same folder, whose permissions it then takes. The
inputs may be in that folder, or be linked into it, but a run is refused if a report or a draft
would replace one, or a link to one.

## Time and memory

These were measured on four cores, for 16,000 diaries with 12,600 gaps and 8 places. Many groups
cost little, since only those that are being filled have their habits in memory.

| Options | 50 activities | 270 activities |
|-|-|-|
| None | 3 s, 180 MB | 31 s, 270 MB |
| `--period 120`, 20 groups | 3.5 s, 230 MB | 37 s, 630 MB |
| `--period 120`, 2,000 groups | 4 s, 200 MB | 40 s, 370 MB |
| `--period 10`, 20 groups | 5 s, 530 MB | 42 s, 1.7 GB |

More places cost far more. With 12 ways to travel, 200 gaps of two hours take about 1 second with 25
places, and 14 seconds with 100.
