# Notes

## Open questions about the spec

None.

## Rules that must always hold

1. What a person recorded is never changed, not even by a usual place.
2. Every day's minutes add up to exactly twenty-four hours.
3. No filling moves someone between places without the required travel, even by way of a third
   place. The moves to and from a certain place have that travel too, or have a gap that's sent for
   review, and a usual place is never given where the person can't have reached it or left it in
   time.
4. No filling has an activity in a place where it can't happen.
5. A gap is sent for review exactly when it has no valid filling, and then it's left blank. No
   option changes which fillings are valid, and neither an option nor `usual_places` changes which
   gaps go for review.
6. The expected minutes count every valid filling by its weight, and no valid filling outweighs the
   likeliest one.
7. Leaving out a certain place changes no minutes and no review, unless that slot is beside a move
   with too little travel.
8. The mean minutes of the survey, and of each group, total exactly 1440.00, and each is less than
   0.01 from the true weighted mean of minutes.csv.
9. At no moment can anybody but its owner read a report, unless they could read the one that it
   replaced.
10. A run never changes an input, or a file outside its output folder.

## Other rules

### Reading the inputs

- Rows that overlap, a row that crosses the start of the day, travel with a place, a name that isn't
  in the rules, and a row of empty cells are mistakes, and nothing is written. Names are
  case-sensitive.
- The headings of the five columns, and of those that `--by` and `--weight` name, may be in any
  case, and each has to be there once. Both options may name the same column.
- A row with no activity or place may still give its diary's group and weight.
- A weight has digits on both sides of any point, so `.5` and `2.` are mistakes, as are signs and
  exponents. All its decimal places count, however many, and weights are compared as numbers.

### Places and travel

- Any mix of travel activities counts toward a journey. Its minutes are rounded up to whole slots,
  and may be at most a day.
- A day may start or end in the middle of a journey, and needn't end where it began.
- A certain place that's withheld from its slot still counts when that slot's neighbors are judged.
- A neighbor's usual place never withholds a certain one. An activity's only place is certain, even
  if it's also named as usual.
- A slot with just a place is part of a gap, even if only one activity can happen there.
- A review's places are the wholly recorded ones on each side. At an end of the day, it's the place
  in the day's first or last slot, if that has one.

### Learning and weighing

- A length or a succession that no complete diary has is unlikely, and not impossible.
- A recorded slot that breaks the rules is kept. Its diary is still filled, or learned from if it's
  complete. A warning counts such diaries, and names the first.
- An activity in the wrong place that only diaries with gaps have is weighed like an allowed one
  that nobody did.
- An episode just after a gap for review is weighed as if it began there, though not as the day's
  first. One just before it is only known to last at least that long. Recorded travel that shares
  the gap's journey isn't weighed with either.
- The chances are learned again even if there's only one period or one group.
- A diary with nothing recorded is filled like any other.
- Among equally likely fillings, every run on the same input picks the same one.

### Writing the reports

- In means.csv, the means that are rounded up are those that rounding down would cost the most, and
  the earlier row wins a tie.
- A report that replaces a pipe or an empty folder is private.
- A run removes whatever has a draft's name, such as .minutes.csv.draft, unless that's an input or a
  link to one.
