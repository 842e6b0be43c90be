# Notes

## Open questions about the spec

- **Can a length or a succession that no complete diary has still fill a gap?** The spec says
  "plausible" and "valid" without defining them. Here only the analyst's rules make a filling
  invalid. What was never seen is unlikely, and not impossible, so a small survey doesn't flood the
  review list.
- **What if a recorded slot itself breaks the rules?** It's kept, since recorded slots are never
  changed, and the gaps elsewhere in that diary are still filled.
- **How does a day with an unexplained gap total twenty-four hours?** Its blank minutes are listed
  beside its activities, and given to none of them.
- **Should one impossible move keep the rest of a half-recorded day blank?** Here a slot with an
  activity but no place is part of a gap, even if that activity has only one place. So in a diary
  without places, 20 blank minutes between sleep and work send the whole day for review, along with
  a blank hour in the middle of work that could be filled. Such a diary teaches nothing either. The
  alternative is to treat a place that the rules leave no doubt about as recorded.
- **Should a report keep its permissions when it's replaced?** Here each run makes new files, so a
  report that was made private is as readable as any new file after the next run. A private folder
  stays private. The alternative is to carry the old permissions over.

## Rules that must always hold

1. What a person recorded is never changed.
2. Every day's minutes add up to exactly twenty-four hours.
3. No filling moves someone between places without the required travel, even by way of a third place.
4. No filling has an activity in a place where it can't happen.
5. A gap is sent for review exactly when it has no valid filling, and then it's left blank.
6. The expected minutes count every valid filling by its weight, and no valid filling outweighs the
   likeliest one.

## Other rules

- Gaps with only recorded travel between them share one journey. They're filled together, or all
  sent for review. A gap is never partly filled.
- A half-recorded slot is part of a gap, so its diary isn't complete, and isn't learned from.
- A complete diary is learned from even if it breaks the rules. A warning counts the diaries whose
  wholly recorded slots break them, and names the first. An activity in the wrong place that only
  diaries with gaps have is weighed like an allowed one that nobody did.
- An episode just after an unexplained gap is weighed as if it began there, though not as the day's
  first. One just before it is only known to last at least that long. Recorded travel that shares
  the gap's journey isn't weighed with either.
- A review's places are the wholly recorded ones on each side. At an end of the day, it's the place
  in the day's first or last slot, if that has one.
- A diary with nothing recorded is filled like any other.
- Any mix of travel activities counts toward a journey. Its minutes are rounded up to whole slots,
  and may be at most a day.
- A day may start or end in the middle of a journey, and needn't end where it began.
- Rows that overlap, a row that crosses the start of the day, travel with a place, and a name that
  isn't in the rules are mistakes, and nothing is written. Names are case-sensitive.
- The five columns' headings may be in any case, and each has to be there once. A row of empty cells
  is a mistake, since it has no id.
- Among equally likely fillings, every run on the same input picks the same one.
- A run replaces the three files in its folder, unless one of them is an input. If it's cut short,
  some may be missing, but the folder never mixes two runs.
- Ids and names are written as they were read, with no marks to stop a spreadsheet's formulas.
