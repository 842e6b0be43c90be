import ./samples { day_of }

fn shown(minutes: DayMinutes) -> Text { minutes.expected.map(each => each.text()).join(" ") }

test "thirds are rounded so that the day still adds up" {
  third = 1.0 / 3.0
  minutes = add_up(day_of("sE.s"), day_of("sees"), [third, third, 0.0, 0.0, third])
  expect minutes.recorded == [1420, 10, 0, 0, 0] and minutes.for_review == 0
  expect shown(minutes) == "1423.34 13.33 0.00 0.00 3.33"
}

test "a slot that's left without an activity counts toward the minutes for review" {
  minutes = add_up(day_of("sHEw"), day_of("sHEw"), [0.0, 0.0, 0.0])
  expect shown(minutes) == "310.00 10.00 1110.00" and minutes.for_review == 10
}
