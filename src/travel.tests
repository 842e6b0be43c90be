import ./samples { example_rules, slots_of }

fn has_travel(letters: Str) -> Bool { example_rules().journeys.allows(slots_of(letters)) }

test "home to the office takes three slots, by any mix of travel" {
  expect has_travel("sbbbw") and has_travel("sbfbw") and has_travel("wbbbbs")
  expect not has_travel("sw") and not has_travel("sbbw") and not has_travel("wbbs")
}

test "home to the garden takes none" { expect has_travel("sgs") }

test "travel that comes back home doesn't count toward the next journey" {
  expect not has_travel("sbbsbw")
}

test "a stop on the way needs both journeys" {
  expect has_travel("sfpbbw") and not has_travel("sbbpbw")
}

test "a day may start or end in the middle of a journey" {
  expect has_travel("") and has_travel("bw") and has_travel("wb")
}
