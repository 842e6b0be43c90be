part of usual_places

// Writing the usual places in leaves just the fillings that have them.
proof fn usual_fillings_fit_what_is_tried(rules: Rules, stretch: [Slot], tried: [Slot]) {
  require shares_one_journey(stretch) and tried.size == stretch.size
  require every time, slot in stretch { tried[time] == in_usual_place(rules, slot) }
  claim every filled: List<Slot> {
    is_usual_filling(rules, stretch, filled) == fits_with_all_travel(rules, tried, filled)
  }
}

// A move straight to or from a usual place has its travel.
pub proof fn usual_move_has_its_travel(
  rules: Rules,
  day: Day,
  given: Day,
  earlier: Int,
  later: Int,
) {
  require has_usual_places(rules, day, given) and 0 <= earlier < later < day.size
  require given[earlier] != day[earlier] or given[later] != day[later]
  require every between in earlier + 1..later { given[between] is :known(:travel(_)) }
  claim if given[earlier] is :known(:at(_, from)) and given[later] is :known(:at(_, to)) {
    rules.journeys.required(from, to) <= later - earlier - 1
  }

  time = if given[earlier] != day[earlier] { earlier } else { later }
  prove every stretch: Span, filled: List<Slot> {
    if is_stretch(day, stretch)
        and stretch.start <= time < stretch.end
        and is_usual_filling(rules, day[stretch.start..stretch.end], filled)
        and given[earlier] is :known(:at(_, from))
        and given[later] is :known(:at(_, to)) {
      rules.journeys.required(from, to) <= later - earlier - 1
    }
  } by {
    // Every move in a stretch is the filling's doing, so this one has its travel.
    validity.valid_stretch_has_its_travel(rules, day[stretch.start..stretch.end], filled)
    travel.move_has_its_travel(
      rules.journeys,
      filled,
      earlier - stretch.start,
      later - stretch.start,
    )
  }
}

// Usual places neither make a stretch need review, nor mend or change one that does.
pub proof fn reviews_stay_the_same(rules: Rules, day: Day, given: Day, span: Span) {
  require has_usual_places(rules, day, given)
  claim needs_review(rules, given, span) == needs_review(rules, day, span)
  claim if needs_review(rules, day, span) {
    given[span.start..span.end] == day[span.start..span.end]
  }

  if given[span.start..span.end] == day[span.start..span.end] { return }
  prove every time in span.start..span.end, stretch: Span, filled: List<Slot> {
    if given[time] != day[time]
        and is_stretch(day, stretch)
        and stretch.start <= time < stretch.end
        and is_usual_filling(rules, day[stretch.start..stretch.end], filled) {
      not needs_review(rules, day, span) and not needs_review(rules, given, span)
    }
  } by {
    if is_stretch(given, span) { part_can_be_filled(rules, day, given, stretch, filled, span) }
  }
}

// Any part of a filling that has all the usual places is valid for that part of the given day.
proof fn part_can_be_filled(
  rules: Rules,
  day: Day,
  given: Day,
  stretch: Span,
  filled: List<Slot>,
  span: Span,
) {
  require has_usual_places(rules, day, given) and is_stretch(day, stretch)
  require stretch.contains(span)
  require is_usual_filling(rules, day[stretch.start..stretch.end], filled)
  claim not has_no_valid_filling(rules, given[span.start..span.end])

  (start, end) = (span.start - stretch.start, span.end - stretch.start)
  travel.part_has_its_travel(rules.journeys, filled, start, end)
}
