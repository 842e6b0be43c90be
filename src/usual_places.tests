import random
import ./filled_day { fill_day }
import ./given_places { with_given_places }
import ./oracle { valid_fillings }
import ./samples { day_of, rules_json, slots_of }
import ./worlds { World, anchor_at, random_world }

// Meals are usually at the office, and leisure in the garden. Sleep's only place is named too.
fn given(letters: Str) -> Day {
  usual = `"usual_places": { "eat": "office", "leisure": "garden", "sleep": "home" }, "places"`
  rules = Rules.parse(rules_json.replace(`"places"`, usual)) catch _ { panic("they're valid") }
  with_given_places(rules, day_of(letters))
}

test "an activity is given its usual place, even beside a gap or at an end of the day" {
  expect given("LbfbE") == day_of("gbfbo") and given("L...E") == day_of("g...o")
  expect given("sLs") == day_of("sgs") and given("bEb") == day_of("bob")
}

test "a written place is kept, and a slot with no activity is given nothing" {
  expect given("elH.Pz") == day_of("elH.Pz")
}

test "a stretch with too little travel for one of its usual places gets none of them" {
  for letters in ["sEEEs", "sbbEE", "HEEEbbH", "LLbbEE", "s..EE", "L.E", "sL.bEw"] {
    expect given(letters) == day_of(letters)
  }
}

test "each stretch is judged alone, and may use its blanks for travel" {
  expect given("sEEsLs.b.EE") == day_of("sEEsgs.b.oo")
  expect given("LLsEE") == day_of("ggsEE")
}

test "a stretch that has no valid filling gets no usual place, even one that's in reach" {
  expect given("sLH.w") == day_of("sLH.w")
}

test "a usual place gives way to a certain one, even if that's withheld or named as usual" {
  expect given("SSEE") == day_of("ssEE") and given("WWLL") == day_of("wwLL")
  expect given("wSEE") == day_of("wSEE") and given("SSWW") == day_of("sSWw")
}

// A few slots that aren't anchors, with about the recorded travel that a move may require.
fn random_slots(edit rng: random.Rng, minutes: Int) -> Text {
  var parts = List.filled(max(minutes.ceil_div(10) + 1 - rng.below(4), 0), "b"[..])
  for _ in 0..rng.below(4) {
    parts.insert(rng.below(parts.size + 1), [".", "E", "E", "L", "L", "S", "W", "H"][rng.below(8)])
  }

  parts.join("")
}

// A day with two moves, which may also have gaps at its ends.
fn random_day(edit rng: random.Rng, world: World) -> Day {
  places = List.filled_by(3, _ => rng.below(4))
  var letters = random_slots(edit rng, 0) + anchor_at(places[0])
  for at in 1..3 {
    letters.add(random_slots(edit rng, world.minutes[places[at - 1]][places[at]]))
    letters.add(anchor_at(places[at]))
  }

  closing = random_slots(edit rng, 0)
  slots_of(letters + anchor_at(places[2]).repeat(144 - letters.size - closing.size) + closing)
}

test "a usual place is given exactly where its stretch can have them all, and changes no review" (
  seed: u64,
) {
  set_time_limit(120s)
  var rng = random.new(seed)
  world = random_world(edit rng)
  model = world.model()
  var rules = world.rules()
  for edit activity in rules.activities {
    if rng.below(4) > 0 { activity.usual_place = rng.choice(activity.places) }
  }

  for _ in 0..4 {
    recorded = random_day(edit rng, world)
    (without, given) =
      (with_given_places(model.rules, recorded), with_given_places(rules, recorded))
    expect fill_day(model, given).reviews == fill_day(model, without).reviews

    ends = List
      .filled_by(144, time => time)
      .filter(time => time is 0 | 143 or without[time] is :known(:at(_, _)))
    for at in 1..ends.size {
      (first, last) = (ends[at - 1], ends[at])
      expect given[first..last + 1] == usual_if_possible(world, rules, without[first..last + 1])
    }
  }
}

// Lists the stretch's valid fillings, and looks for one that has all its usual places.
fn usual_if_possible(world: World, rules: Rules, stretch: [Slot]) -> List<Slot> {
  usual = stretch.map(slot => {
    :only_activity(activity) = slot else return slot
    Slot.known(:at(activity, rules.activities[activity].usual_place else return slot))
  })

  for filling in valid_fillings(world, stretch) {
    if List
        .filled_by(filling.size, time => filling[time].agrees_with(usual[time]))
        .all(agrees => agrees) {
      return usual
    }
  }

  copy stretch
}
