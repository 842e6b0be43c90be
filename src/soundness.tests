import ./samples { day_of, example_rules }

fn passes(recorded: Str, filled: Str, reviews: [Review] = []) -> Bool {
  is_sound(example_rules(), day_of(recorded), day_of(filled), reviews)
}

fn review(start: Int, end: Int) -> Review {
  Review { gap: Span { start, end }, from: none, to: none, reason: :no_travel }
}

test "valid fillings pass, even beside recorded slots that break the rules" {
  expect passes("s...w", "sbfbw") and passes("sEHs", "sels")
  expect passes("sw.wz", "swwwz")
}

test "a recorded slot, activity or place can't change" {
  expect not passes("ses", "sls") and not passes("sEs", "sls") and not passes("sHs", "sgs")
  expect not passes("ses", "s.s", [review(31, 32)])
}

test "an activity can't be filled in at the wrong place" { expect not passes("w.w", "wzw") }

test "travel can't be cut short, even next to recorded travel" {
  expect not passes("s...w", "ssbbw") and not passes("s.bbw", "ssbbw")
}

test "a gap is either filled or sent for review" {
  expect passes("s..w", "s..w", [review(31, 33)])
  expect not passes("s..w", "s..w") and not passes("s..w", "s..w", [review(31, 32)])
  expect not passes("s.s", "sss", [review(31, 32)])
  expect not passes("s..w", "sb.w", [review(32, 33)])
}
