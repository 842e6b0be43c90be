import random
import ./oracle { valid_fillings }
import ./samples { day_of, example_rules, home, office, rules_json, slots_of }
import ./worlds { example_world, random_world }

test "a gap needs room for its journey" {
  rules = example_rules()
  expect obstacle(rules, slots_of("s...w")) is none
  expect obstacle(rules, slots_of("s.b.w")) is none
  expect obstacle(rules, slots_of("s..w")) == :no_travel
  expect obstacle(rules, slots_of("s..E..w")) == :no_travel  // Nobody can eat at the shop.
  expect obstacle(rules, slots_of("sE...w")) is none
}

test "a place where nothing can happen is an obstacle" {
  rules = Rules.parse(rules_json.replace(`["shop"]`, `["office"]`))
  expect obstacle(rules, [:only_place(3)]) == :no_activity
}

test "each gap in a stretch is listed" {
  expect reviews_in(day_of("s.bHw"), Span { start: 30, end: 35 }, :no_travel) == [
    Review { gap: Span { start: 31, end: 32 }, from: home, to: office, reason: :no_travel },
    Review { gap: Span { start: 33, end: 34 }, from: home, to: office, reason: :no_travel },
  ]
}

test "a small stretch has an obstacle exactly when it has no valid filling" {
  rules = example_rules()
  ends = ["", "s", "w", "p"]
  middles = ["", ".", "b", "E", "W", "H"]
  for first in ends {
    for last in ends {
      for a in middles {
        for b in middles {
          for letters in ["{first}.{a}{b}{last}", "{first}{a}E{b}{last}", "{first}{a}{b}H{last}"] {
            slots = slots_of(letters)
            expect (letters, obstacle(rules, slots) is none)
              == (letters, not valid_fillings(example_world, slots).is_empty())
          }
        }
      }
    }
  }
}

test "under generated rules, a move has an obstacle exactly when it has no filling" (seed: u64) {
  set_time_limit(120s)
  var rng = random.new(seed)
  world = random_world(edit rng)
  rules = world.rules()
  for from in 0..4 {
    letters = world.random_move(edit rng, from, to: rng.below(4))
    slots = slots_of(letters)
    expect (letters, obstacle(rules, slots) is none)
      == (letters, not valid_fillings(world, slots).is_empty())
  }
}
