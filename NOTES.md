# Notes

## Open questions about the spec

- **Can a length or a succession that no complete diary has still fill a gap?** The spec says
  "plausible" and "valid" without defining them. Here only the analyst's rules make a filling
  invalid. What was never seen is unlikely, and not impossible, so a small survey doesn't flood the
  review list.
- **What if a recorded slot itself breaks the rules?** It's kept, since recorded slots are never
  changed, and the gaps elsewhere in that diary are still filled.
- **How does a day with an unexplained gap total twenty-four hours?** Its blank minutes are listed
  beside its activities, and given to none of them.

## Rules that must always hold

1. What a person recorded is never changed.
2. Every day's minutes add up to exactly twenty-four hours.
3. No filling moves someone between places without the required travel, even by way of a third place.
4. No filling has an activity in a place where it can't happen.
5. A gap is sent for review exactly when it has no valid filling, and then it's left blank.
6. The expected minutes count every valid filling by its weight, and no valid filling outweighs the
   likeliest one.
