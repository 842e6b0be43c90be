import ./diaries { Diary }
import ./oracle { activity_of, valid_fillings, weight_of }
import ./samples { bus, day_of, example_diaries, example_rules, walk }
import ./worlds { example_world }

fn complete_beside_example(day: Day) -> Completion {
  complete(Model.learn(example_rules(), example_diaries() + [Diary { id: "new", slots: day }]), day)
}

test "a complete day is left alone, even if it breaks the rules" {
  day = day_of(each("sbbbw", "sw", "szp"))
  completion = complete_beside_example(day)
  expect completion.likeliest == day and completion.reviews == []
}

test "a gap that nothing explains doesn't stop the others from being filled" {
  completion = complete_beside_example(day_of("s.s..w.w"))
  expect completion.likeliest == day_of("sss..www")
  expect completion.reviews.map(review => review.gap) == [Span { start: 33, end: 35 }]
  expect completion.minutes.unexplained == 20
}

test "gaps that share a journey are reviewed together" {
  day = day_of("s.bHw")
  completion = complete_beside_example(day)
  expect completion.likeliest == day
  expect completion.reviews.map(review => review.gap.start) == [31, 33]
}

test "a gap with just room for its journey is all travel" {
  minutes = complete_beside_example(day_of("s...w")).minutes
  expect minutes.expected[walk] + minutes.expected[bus] == 30
}

test "a day with nothing recorded is filled" {
  completion = complete_beside_example(day_of("."))
  expect is_complete(completion.likeliest) and completion.reviews == []
}

test "a whole day's minutes match a list of every filling" {
  day = day_of(each("s....w", "s.e.lHs", "s.b.wE.w"), start: each(0, 20, 136))
  model = Model.learn(example_rules(), example_diaries())
  var total = 0.0, by_activity = List.filled(7, 0.0)
  for filling in valid_fillings(example_world, day) {
    weight = weight_of(model.habits, filling, opens_day: true)
    total += weight
    for doing in filling { by_activity[activity_of(doing)] += 10.0 * weight }
  }

  for activity, minutes in complete(model, day).minutes.expected {
    expect (F64(minutes.units) / 100.0 - by_activity[activity] / total).abs() < 0.01
  }
}

type Pick = Int where 0 <= it < 16
type Run { pick: Pick, extra_slots: Pick }

// `complete` checks its own answer, so this also shows that the check isn't too strict.
test "any day is completed" (runs: List<Run>) {
  var letters = "."
  for run in runs {
    for _ in 0..=run.extra_slots % 4 * (run.extra_slots / 4) {
      letters.push(".s.w.bpEeWHgflz."[run.pick])
    }
  }

  completion = complete_beside_example(day_of(letters, start: 0))
  expect completion.likeliest.count(slot => slot is not :known(_)) * 10
    == completion.reviews.sum(review => review.gap.minutes())
}
