import ./samples { example_rules, slots_of }

fn is_allowed(letters: Str) -> Bool { example_rules().journeys.allows(slots_of(letters)) }

test "home to the office takes three slots, by any mix of travel" {
  expect is_allowed("sbbbw") and is_allowed("sbfbw") and is_allowed("wbbbbs")
  expect not is_allowed("sw") and not is_allowed("sbbw") and not is_allowed("wbbs")
}

test "home to the garden takes none" { expect is_allowed("sgs") }

test "travel that comes back home doesn't count toward the next journey" {
  expect not is_allowed("sbbsbw")
}

test "a stop on the way needs both journeys" {
  expect is_allowed("sfpbbw") and not is_allowed("sbbpbw")
}

test "a day may start or end in the middle of a journey" {
  expect is_allowed("") and is_allowed("bw") and is_allowed("wb")
}
