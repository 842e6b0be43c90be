import ./given_places { with_given_places }
import ./samples { day_of, example_rules }
import ./worlds { far_world }

fn given(letters: Str) -> Day { with_given_places(example_rules(), day_of(letters)) }

test "an activity with one place is given it, even beside a gap or at an end of the day" {
  expect given("SbfbW") == day_of("sbfbw")
  expect given("S..WEW") == day_of("s..wEw")
  expect given("bSb") == day_of("bsb")
}

test "an activity with several places, or a place with one activity, stays a gap" {
  expect given("sEsfPfs") == day_of("sEsfPfs")
}

test "only the slots at the ends of a move with too little travel get no place" {
  expect given("SSbbWW") == day_of("sSbbWw")
  expect given("SSWW") == day_of("sSWw")
  expect given("SSWSS") == day_of("sSWSs")
}

test "a recorded place counts, with or without an activity, and even if it breaks the rules" {
  expect given("sbbWW") == day_of("sbbWw") and given("SSbbw") == day_of("sSbbw")
  expect given("HbbWW") == day_of("HbbWw") and given("WWbbH") == day_of("wWbbH")
  expect given("zSS") == day_of("zSs") and given("zWW") == day_of("zww")
}

test "nothing is looked at beyond the first slot that isn't travel" {
  expect given("Sb.W") == day_of("sb.w") and given("SEW") == day_of("sEw")
  expect given("sww.W") == day_of("sww.w") and given("swW") == day_of("sww")
}

test "a move's travel is counted in its own direction" {
  rules = far_world.rules()  // From the garden to home takes ten minutes, and the way back none.
  expect with_given_places(rules, day_of("SSg")) == day_of("ssg")
  expect with_given_places(rules, day_of("gSS")) == day_of("gSs")
}
