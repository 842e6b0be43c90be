import ./samples { day_of, example_rules, rules_json }
import ./worlds { far_world }

fn given(letters: Str) -> Day { with_given_places(example_rules(), day_of(letters)) }

test "an activity with one place is given it, even beside a gap or at an end of the day" {
  expect given("SbfbW") == day_of("sbfbw")
  expect given("S..WEW") == day_of("s..wEw")
  expect given("bSb") == day_of("bsb")
}

test "an activity with several places, or a place with one activity, stays a gap" {
  expect given("sEsfPfs") == day_of("sEsfPfs")
}

test "only the slots at the ends of a move with too little travel get no place" {
  expect given("SSbbWW") == day_of("sSbbWw")
  expect given("SSWW") == day_of("sSWw")
  expect given("SSWSS") == day_of("sSWSs")
}

test "a recorded place counts, with or without an activity, and even if it breaks the rules" {
  expect given("sbbWW") == day_of("sbbWw") and given("SSbbw") == day_of("sSbbw")
  expect given("HbbWW") == day_of("HbbWw") and given("WWbbH") == day_of("wWbbH")
  expect given("zSS") == day_of("zSs") and given("zWW") == day_of("zww")
}

test "nothing is looked at beyond the first slot that isn't travel" {
  expect given("Sb.W") == day_of("sb.w") and given("SEW") == day_of("sEw")
  expect given("sww.W") == day_of("sww.w") and given("swW") == day_of("sww")
}

test "a move's travel is counted in its own direction" {
  rules = far_world.rules()  // From the garden to home takes ten minutes, and the way back none.
  expect with_given_places(rules, day_of("SSg")) == day_of("ssg")
  expect with_given_places(rules, day_of("gSS")) == day_of("gSs")
}

// Meals are usually at the office, and leisure in the garden. Sleep's only place is named too.
fn given_usual(letters: Str) -> Day {
  usual = `"usual_places": { "eat": "office", "leisure": "garden", "sleep": "home" }, "places"`
  rules = Rules.parse(rules_json.replace(`"places"`, usual)) catch _ { panic("they're valid") }
  with_given_places(rules, day_of(letters))
}

test "an activity is given its usual place, even beside a gap or at an end of the day" {
  expect given_usual("LbfbE") == day_of("gbfbo") and given_usual("L.E") == day_of("g.o")
  expect given_usual("sLs") == day_of("sgs") and given_usual("bEb") == day_of("bob")
}

test "a written place is kept, and a slot with no activity is given nothing" {
  expect given_usual("elH.Pz") == day_of("elH.Pz")
}

test "a usual place is withheld at each end of a move with too little travel" {
  expect given_usual("sEEEs") == day_of("sEoEs") and given_usual("sbbEE") == day_of("sbbEo")
  expect given_usual("HEEEbbH") == day_of("HEoEbbH")
  expect given_usual("LLbbEE") == day_of("gLbbEo")
}

test "a usual place gives way to a certain one, even if that's withheld or named as usual" {
  expect given_usual("SSEE") == day_of("ssEo") and given_usual("WWLL") == day_of("wwLg")
  expect given_usual("wSEE") == day_of("wSEo") and given_usual("SSWW") == day_of("sSWw")
}
