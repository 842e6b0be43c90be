import random
import ./day { PeriodMinutes }
import ./oracle { activity_of, valid_fillings, weight_of }
import ./samples { day_of, is_near, slots_of }
import ./worlds { World, anchor_at, example_world, far_world, random_world }

// Compares the weighing of some slots with the oracle's list of their valid fillings.
fn expect_weighing_as_listed(world: World, model: Model, letters: Str, start: Time) {
  slots = slots_of(letters)
  fillings = valid_fillings(world, slots)
  weighing = weigh(model, slots, start) else {
    expect fillings == []
    return
  }

  weights = fillings.map(filling => weight_of(model.habits, filling, start))
  best = fillings.find(weighing.likeliest) else panic("the likeliest filling isn't valid")
  expect weights.all(weight => weight <= weights[best] or is_near(weight, weights[best]))

  var total = 0.0, by_activity = List.filled(7, 0.0)
  for position, filling in fillings {
    total += weights[position]
    for time, doing in filling {
      if slots[time] is :blank | :only_place(_) {
        by_activity[activity_of(doing)] += weights[position]
      }
    }
  }

  for activity, sum in by_activity {
    expect is_near(weighing.expected_slots[activity], sum / total)
  }
}

test "chosen gaps match a list of every filling" {
  model = example_world.model(each<PeriodMinutes?>(none, 10, 120))
  cases = [
    ".", "...", "s...w", "s....w", "s..w", "ss..ee.l", "e.ee.e", "s.b.w", "sb..w", "s..bw", "s.bb",
    "bb.w", "sw.w", "s.sbw", "sbw.s", "wEEw", "s.H.p", "sHw", "s.z", "z.z", "sE...W", "w.E.",
  ]
  for letters in cases {
    for start in [0, 21] {  // With periods of two hours, a new one begins in slot 24.
      expect_weighing_as_listed(example_world, model, letters, start)
    }
  }
}

type Pick = Int where 0 <= it < 16
type Picks = List<Pick> where 1 <= it.size <= 7

test "generated gaps match a list of every filling" (
  picks: Picks,
  opens_day: Bool,
  has_periods: Bool,
) {
  set_time_limit(120s)
  var letters = ""
  for pick in picks {
    // Listing the fillings of more than three blank slots is slow.
    letter = ".s.w.bpEeWHgflz."[pick]
    letters.push(if letter == '.' and letters.count(".") == 3 { 'E' } else { letter })
  }

  model = example_world.model(if has_periods { 30 } else { none })
  expect_weighing_as_listed(example_world, model, letters, if opens_day { 0 } else { 19 })
}

test "long journeys that differ each way match a list of every filling" {
  set_time_limit(120s)
  model = far_world.model()
  for from in 0..4 {
    for to in 0..4 {
      needed = far_world.minutes[from][to].ceil_div(10)
      for recorded in max(needed - 3, 0)..=needed {
        (early, late) = ("b".repeat(recorded / 2), "f".repeat(recorded - recorded / 2))
        letters = "{anchor_at(from)}.{early}.{late}{anchor_at(to)}"
        expect_weighing_as_listed(far_world, model, letters, start: 1)
      }
    }
  }
}

test "moves under generated rules match a list of every filling" (seed: u64, opens_day: Bool) {
  set_time_limit(120s)
  var rng = random.new(seed)
  world = random_world(edit rng)
  model = world.model()
  for from in 0..4 {
    letters = world.random_move(edit rng, from, to: rng.below(4))
    expect_weighing_as_listed(world, model, letters, if opens_day { 0 } else { 19 })
  }
}

test "a usual morning is the likeliest, with its bus ride" {
  weighing = weigh(example_world.model(), day_of("s......w", start: 17)[..48], start: 0)
    else panic("there's time for the journey")
  expect weighing.likeliest[17..25].map(doing => Slot.known(doing)) == slots_of("seeebbbw")
}

test "a day whose weight is too small for a float is still filled" {
  model = example_world.model()
  long = weigh(model, slots_of("zp".repeat(70) + "s..s"), start: 0) else panic("it's valid")
  short = weigh(model, slots_of("ps..s"), start: 0) else panic("it's valid")
  expect weight_of(model.habits, long.likeliest, 0) == 0.0
  expect long.likeliest[140..] == short.likeliest[1..]
  for activity, slots in short.expected_slots {
    expect is_near(long.expected_slots[activity], slots)
  }
}
