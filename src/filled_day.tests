import random
import ./day { PeriodMinutes }
import ./diaries { Diary }
import ./oracle { is_for_review, outcome_of, weight_of }
import ./samples { bus, day_of, example_diaries, example_rules, is_near, slots_of, walk }
import ./worlds { World, example_world, random_world }

fn fill_beside_example(day: Day) -> FilledDay {
  fill_day(Model.learn(example_rules(), example_diaries() + [Diary { id: "new", slots: day }]), day)
}

test "a complete day is left alone, even if it breaks the rules" {
  day = day_of(each("sbbbw", "sw", "szp"))
  filled_day = fill_beside_example(day)
  expect filled_day.likeliest == day and filled_day.reviews == []
}

test "a gap for review doesn't stop the others from being filled" {
  filled_day = fill_beside_example(day_of("s.s..w.w"))
  expect filled_day.likeliest == day_of("sss..www")
  expect filled_day.reviews.map(review => review.gap) == [Span { start: 33, end: 35 }]
  expect filled_day.minutes.for_review == 20
}

test "gaps that share a journey are reviewed together" {
  day = day_of("s.bHw")
  filled_day = fill_beside_example(day)
  expect filled_day.likeliest == day
  expect filled_day.reviews.map(review => review.gap.start) == [31, 33]
}

test "a gap with just room for its journey is all travel" {
  minutes = fill_beside_example(day_of("s...w")).minutes
  expect minutes.expected[walk] + minutes.expected[bus] == 30
}

test "a day with nothing recorded is filled" {
  filled_day = fill_beside_example(day_of("."))
  expect is_complete(filled_day.likeliest) and filled_day.reviews == []
}

// Compares a whole filled day, with its reviews and minutes, with the oracle's list of fillings.
// The parts of the day on each side of a stretch for review are listed separately.
fn expect_day_as_listed(world: World, model: Model, day: Day) {
  filled_day = fill_day(model, day)
  for_review = List.filled_by(144, time => is_for_review(world, day, time))
  var minutes = List.filled(7, 0.0), minutes_for_review = 0, reviewed = List<Int>(), start = 0
  for part in for_review.chunks_by(is_reviewed => is_reviewed) {
    end = start + part.size
    if part[0] {
      expect filled_day.likeliest[start..end] == day[start..end]
      for time in start..end {
        if day[time] is not :known(_) { reviewed.push(time) }
        if day[time].activity() is some(activity) {
          minutes[activity] += 10.0
        } else {
          minutes_for_review += 10
        }
      }
    } else {
      outcome = outcome_of(world, model.habits, day[start..end], start)
      for activity, mean in outcome.minutes { minutes[activity] += mean }
      likeliest = filled_day.likeliest[start..end].map(slot => {
        :known(doing) = slot else panic("a gap that has a valid filling wasn't filled")
        doing
      })

      expect is_near(weight_of(model.habits, likeliest, start), outcome.heaviest)
    }

    start = end
  }

  expect filled_day.reviews.flat_map(review => {
    List.filled_by(review.gap.end - review.gap.start, offset => Int(review.gap.start + offset))
  }) == reviewed

  expect filled_day.minutes.for_review.units == 100 * minutes_for_review
  for activity, expected in filled_day.minutes.expected {
    expect (F64(expected.units) / 100.0 - minutes[activity]).abs() < 0.01
  }
}

test "a whole day's minutes match a list of every filling" {
  day = day_of(each("s....w", "s.e.lHs", "s.b.wE.w"), start: each(0, 20, 136))
  model = Model.learn(example_rules(), example_diaries(), each<PeriodMinutes?>(none, 120))
  expect_day_as_listed(example_world, model, day)
}

test "a day with both reviewed and filled gaps matches a list of every filling" {
  letters = each(
    "w.sssssssssssssssss...e",  // This sleep is as long as a day's first, but isn't one.
    "s..e.w",                   // Nobody knows when the meal before the review stopped.
    "s..eb.w",                  // Recorded travel isn't weighed if its stretch is for review.
    "w.bs..e",
    "s.e.w.sHe",
    "s.eEbHw.p",
  )
  day = day_of(letters, start: each(0, 17, 121))
  model = example_world.model(each<PeriodMinutes?>(none, 120))
  filled_day = fill_day(model, day)
  expect not filled_day.reviews.is_empty() and filled_day.likeliest != day
  expect_day_as_listed(example_world, model, day)
}

test "days under generated rules match a list of every filling" (seed: u64) {
  set_time_limit(120s)
  var rng = random.new(seed)
  world = random_world(edit rng)
  var moves = "", from = rng.below(4)
  for _ in 0..3 {
    to = rng.below(4)
    moves.add(world.random_move(edit rng, from, to))
    from = if rng.below(4) == 0 { rng.below(4) } else { to }  // It may be a recorded jump.
  }

  // A gap may touch either end of the day.
  (opening, closing) = (["", ".", "b."][rng.below(3)], ["", ".", ".b"][rng.below(3)])
  room = 144 - opening.size - moves.size - closing.size
  before = [0, room, rng.below(room + 1)][rng.below(3)]
  padded = moves.first_bytes(1).repeat(before) + moves + moves.last_bytes(1).repeat(room - before)
  day = slots_of(with_few_gaps(opening + padded + closing))
  expect_day_as_listed(world, world.model(), day)
  expect_day_as_listed(world, world.model([10, 120, 1440][rng.below(3)]), day)
}

// Listing a day's fillings is slow, so the gaps after the first four become recorded travel.
fn with_few_gaps(written: Str) -> Text {
  var letters = "", gaps = 0
  for letter in written.bytes {
    if ".EWH".has(letter) { gaps += 1 }
    letters.push(if gaps > 4 and ".EWH".has(letter) { 'f' } else { letter })
  }

  letters
}

type Pick = Int where 0 <= it < 16
type Run { pick: Pick, extra_slots: Pick }

// `fill_day` checks its own answer, so this also shows that the check isn't too strict.
test "any day is filled, apart from its gaps for review" (runs: List<Run>) {
  var letters = "."
  for run in runs {
    for _ in 0..=run.extra_slots % 4 * (run.extra_slots / 4) {
      letters.push(".s.w.bpEeWHgflz."[run.pick])
    }
  }

  filled_day = fill_beside_example(day_of(letters, start: 0))
  expect filled_day.likeliest.count(slot => slot is not :known(_)) * 10
    == filled_day.reviews.sum(review => review.gap.minutes())
}
