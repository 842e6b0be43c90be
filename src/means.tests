import ./minutes { add_up }
import ./samples { day_of }

// Returns the means of three activities, and then that of the minutes for review.
fn mean_rows(members: [Member]) -> List<Mean> {
  means = weighted_means(members, 3)
  means.by_activity + [means.for_review]
}

// Returns each row as its mean and its filled minutes.
fn shown(days: [DayMinutes], weights: [Integer]) -> Text {
  members = List.filled_by(days.size, at => Member { weight: weights[at], minutes: days[at] })
  mean_rows(members).map(mean => "{mean.minutes.text()}/{mean.filled.text()}").join(" ")
}

fn numbers(small: [Int]) -> List<Integer> { small.map(each => Integer.from_int(each)) }

// Nothing is filled, so any gap is left for review.
fn as_recorded(letters: Str) -> DayMinutes {
  add_up(day_of(letters), day_of(letters), [0.0, 0.0, 0.0])
}

test "one diary's means are its own minutes, whatever it weighs" {
  day = add_up(day_of("s.e.w"), day_of("sse.w"), [0.25, 0.75, 0.0])
  expect shown([day], numbers([each(1, 7)])) == "312.50/2.50 17.50/7.50 1100.00/0.00 10.00/0.00"
}

test "a diary counts by its weight, and not at all if that's zero" {
  days = [as_recorded("s"), as_recorded("e"), as_recorded("w")]
  expect shown(days, numbers([3, 1, 0])) == "1080.00/0.00 360.00/0.00 0.00/0.00 0.00/0.00"
}

// The true means are 1440/7 = 205.714, twice, and 7200/7 = 1028.571.
test "the mean that loses the most is rounded up, or the earlier of two" {
  days = [as_recorded("s"), as_recorded("e"), as_recorded("w")]
  expect shown(days, numbers([1, 1, 5])) == "205.72/0.00 205.71/0.00 1028.57/0.00 0.00/0.00"
  expect shown(days, numbers([5, 1, 1])) == "1028.57/0.00 205.72/0.00 205.71/0.00 0.00/0.00"
}

// The true means are 1433.3367, 3.3367 and 3.3267, and only two of them can be rounded up.
test "filled minutes are never above a mean that was rounded down" {
  days = [
    as_recorded("s"),
    add_up(day_of("s.s"), day_of("ses"), [0.001, 0.999, 0.0]),
    add_up(day_of("s.s"), day_of("ses"), [0.0, 0.002, 0.998]),
  ]
  expect shown(days, numbers([1, 1, 1])) == "1433.34/0.00 3.34/3.34 3.32/3.32 0.00/0.00"
}

test "a tiny weight beside huge ones still breaks a tie" {
  days = [as_recorded("s"), as_recorded("e"), as_recorded("w")]
  huge = Integer.from_int(10).pow(400)
  expect shown(days, [huge, huge.add_int(1), huge.mul_int(5)])
    == "205.71/0.00 205.72/0.00 1028.57/0.00 0.00/0.00"
}

type Drawn { weight: u16, meal: u8, is_reviewed: Bool }

test "any means total a day, and are near the true ones" (first: Drawn, others: List<Drawn>) {
  drawn = [Drawn { ..first, weight: max(first.weight, 1) }] + others
  days = drawn.map(each => {
    meal = F64(each.meal) / 255.0
    recorded = if each.is_reviewed { "s.s.w" } else { "s.ssw" }
    add_up(day_of(recorded), day_of(recorded.replace("s.s", "ses")), [1.0 - meal, meal, 0.0])
  })

  members = List.filled_by(days.size, at => Member {
    weight: Integer.from_int(drawn[at].weight),
    minutes: days[at],
  })

  means = mean_rows(members)
  expect means.sum(mean => mean.minutes) == 1440
  whole = drawn.sum(each => Int(each.weight))
  for row, mean in means {
    var expected = 0, filled = 0
    for at, day in days {
      own = if row == 3 { day.for_review.units } else { day.expected[row].units }
      expected += drawn[at].weight * own
      if row < 3 { filled += drawn[at].weight * (own - 100 * day.recorded[row]) }
    }

    expect (mean.minutes.units * whole - expected).abs() < whole
    excess = 2 * (mean.filled.units * whole - filled)
    expect mean.filled <= mean.minutes and excess <= whole
    expect excess >= -whole or mean.filled == mean.minutes
  }
}
