# Notes

## Open questions about the spec

None.

## Rules that must always hold

1. What a person recorded is never changed.
2. Every day's minutes add up to exactly twenty-four hours.
3. No filling moves someone between places without the required travel, even by way of a third place.
4. No filling has an activity in a place where it can't happen.
5. A gap is sent for review exactly when it has no valid filling, and then it's left blank.
6. The expected minutes count every valid filling by its weight, and no valid filling outweighs the
   likeliest one.
7. Leaving out a certain place changes no minutes and no review, unless that slot is beside a move
   with too little travel.
8. Wherever a place is filled in, whether certain, usual or neither, the moves to it and from it
   have the required travel, or have a gap that's sent for review.
9. Nobody but its owner can read a report, unless they could read the one that it replaced.
10. The mean minutes of the survey, and of each group, total exactly 1440.00, and each is less than
    0.01 from the true weighted mean of minutes.csv.
11. No option changes which fillings are valid, or which gaps go for review.
12. A place that a person wrote is never replaced by a usual one.
13. Rules without `usual_places` give the same summary and reports as before there was such a field.
14. A usual place is never given where the person can't have reached it or left it in time, and
    `usual_places` never changes which gaps go for review.
15. A run never changes an input, or a file outside its output folder.

## Other rules

- Only the analyst's rules make a filling invalid. A length or a succession that no complete diary
  has is unlikely, and not impossible.
- A recorded slot that breaks the rules is kept, and the gaps elsewhere in its diary are filled.
- The blank minutes of an unexplained gap have their own row, and are given to no activity.
- A slot with an activity and no place has a *certain* place if the rules give that activity just
  one. It's treated as wholly recorded, here and in the rules below, except that its source in
  likeliest.csv is `place_filled`.
- A certain place is withheld from a slot if the first other slot before or after it, past any
  recorded travel, has a place, recorded or certain, and the travel in between is too little. That
  one slot stays a gap, and goes for review. Its certain place still counts when its neighbors are
  judged.
- *Usual* places are given after the certain ones, to slots with an activity and no place. Each
  stretch between two slots that then have both, or an end of the day, is judged alone. It gets all
  its usual places if it has a valid filling with them all, and otherwise none. A slot that gets one
  is treated like one with a certain place.
- A neighbor's usual place never withholds a certain one. An activity's only place is certain, even
  if it's also named as usual.
- Any other half-recorded slot is part of a gap, so its diary isn't complete, and isn't learned
  from. That includes a slot with just a place, even if only one activity can happen there.
- Gaps with only recorded travel between them share one journey. They're filled together, or all
  sent for review. A gap is never partly filled.
- A complete diary is learned from even if it breaks the rules. A warning counts the diaries whose
  wholly recorded slots break them, and names the first. An activity in the wrong place that only
  diaries with gaps have is weighed like an allowed one that nobody did.
- An episode just after an unexplained gap is weighed as if it began there, though not as the day's
  first. One just before it is only known to last at least that long. Recorded travel that shares
  the gap's journey isn't weighed with either.
- An episode belongs to the period where it begins, or is first seen after a reviewed gap, however
  long it lasts. A succession belongs to its later episode's period. The day's first episode is in
  no period.
- A period's chances lean on the whole day's, and a group's on the same chances without `--by`, even
  with one period or one group. Periods and groups that saw nothing keep those wider chances.
- Survey weights affect only means.csv, so a diary that weighs 0 is still learned from.
- A review's places are the wholly recorded ones on each side. At an end of the day, it's the place
  in the day's first or last slot, if that has one.
- A diary with nothing recorded is filled like any other.
- Any mix of travel activities counts toward a journey. Its minutes are rounded up to whole slots,
  and may be at most a day.
- A day may start or end in the middle of a journey, and needn't end where it began.
- Rows that overlap, a row that crosses the start of the day, travel with a place, and a name that
  isn't in the rules are mistakes, and nothing is written. Names are case-sensitive.
- The headings of the five columns, and of those that `--by` and `--weight` name, may be in any
  case, and each has to be there once. Both options may name the same column. A row of empty cells
  is a mistake, since it has no id.
- Each diary needs its group and its weight in some row, even a row with no activity or place, and
  its rows have to agree. Groups' names are case-sensitive, and weights are compared as numbers.
- A weight has digits on both sides of any point, so `.5` and `2.` are mistakes, as are signs and
  exponents. It may have any number of decimal places, and all of them count.
- It's a mistake if the weights of the survey, or of a group, are all zero.
- In means.csv, the means that are rounded up are those that rounding down would cost the most, and
  the earlier row wins a tie.
- Among equally likely fillings, every run on the same input picks the same one.
- A run replaces the four files in its folder, unless one of them is an input. If it's cut short,
  some may be missing, but the folder never mixes two runs.
- A report that replaces an earlier file keeps that one's permissions, and at no moment can more
  people read its contents. Any other is private (600) from the moment it exists, as in a first run,
  or in place of a broken link or a pipe.
- A link in a report's or a draft's place is replaced, wherever it leads, unless that's to an input.
  The report takes the permissions of the file that it led to only if that's directly in the output
  folder. Any other folder may have kept people out, so then the report is private (600).
- A report is written as a hidden draft, such as .minutes.csv.draft. A run removes any files with
  the drafts' names, unless one of them is an input.
- Ids and names are written as they were read, with no marks to stop a spreadsheet's formulas.
