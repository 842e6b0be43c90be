part of given_places

// All the minutes and reviews come from the days that `with_given_places` returns. So leaving out
// certain places changes none of them, unless one of those slots is at an end of a short move.
pub proof fn leaving_out_changes_nothing(
  rules: Rules,
  full: Day,
  partial: Day,
  from_full: Day,
  from_partial: Day,
) {
  require has_given_places(rules, full, from_full)
  require has_given_places(rules, partial, from_partial)
  require every time, slot in partial {
    slot == full[time]
      or (slot is :only_activity(activity)
        and recorded_or_certain_place(rules, slot) is some(place)
        and full[time] == :known(:at(activity, place))
        and not ends_short_move(rules, full, time))
  }

  claim from_partial == from_full

  prove every of_full: Day, of_partial: Day {
    if has_certain_places(rules, full, of_full) and has_certain_places(rules, partial, of_partial) {
      of_full == of_partial
    }
  }
}

// Without usual places, the day that's learned from and filled has just its certain places.
pub proof fn only_certain_places_without_usual_ones(rules: Rules, recorded: Day, given: Day) {
  require has_given_places(rules, recorded, given)
  require every activity in rules.activities { activity.usual_place is none }
  claim has_certain_places(rules, recorded, given)
}

// `fill_day` takes the given day for the recorded one. What it ensures of that day also holds of
// what the person really recorded.
pub proof fn given_places_do_no_harm(rules: Rules, recorded: Day, given: Day, filled: Day) {
  require has_given_places(rules, recorded, given)
  require keeps_what_was_recorded(given, filled)
  require fills_allowed_places(rules, given, filled)
  require fills_required_travel(rules, given, filled)
  claim keeps_what_was_recorded(recorded, filled)
  claim fills_allowed_places(rules, recorded, filled)
  claim every earlier in 0..filled.size, later in 0..filled.size {
    not is_filled_too_soon(rules, recorded, filled, earlier, later)
  } by {
    no_move_is_filled_too_soon(rules, recorded, given, filled, earlier, later)
  }
}

// The filled day goes straight from one place to another with too little travel, and some part of
// that move wasn't recorded. Any move that this leaves out has a slot that's left for review.
spec fn is_filled_too_soon(
  rules: Rules,
  recorded: Day,
  filled: Day,
  earlier: Int,
  later: Int,
) -> Bool {
  0 <= earlier < later < filled.size
    and filled[earlier] is :known(:at(_, from))
    and filled[later] is :known(:at(_, to))
    and (every between in earlier + 1..later { filled[between] is :known(:travel(_)) })
    and later - earlier - 1 < rules.journeys.required(from, to)
    and any time in earlier..later + 1 { filled[time] != recorded[time] }
}

proof fn no_move_is_filled_too_soon(
  rules: Rules,
  recorded: Day,
  given: Day,
  filled: Day,
  earlier: Int,
  later: Int,
) {
  require has_given_places(rules, recorded, given)
  require keeps_what_was_recorded(given, filled)
  require fills_required_travel(rules, given, filled)
  claim not is_filled_too_soon(rules, recorded, filled, earlier, later)

  if not is_filled_too_soon(rules, recorded, filled, earlier, later) { return }
  if every time in earlier..later + 1 { filled[time] == given[time] } {
    // Only certain and usual places were filled in, and neither is given at the end of a short
    // move.
    prove every certain: Day {
      not (has_certain_places(rules, recorded, certain) and has_usual_places(rules, certain, given))
    } by {
      if has_certain_places(rules, recorded, certain) and has_usual_places(rules, certain, given) {
        if given[earlier] == certain[earlier] and given[later] == certain[later] {
          prove is_short_move(rules, recorded, earlier, later)
        } else {
          usual_places.usual_move_has_its_travel(rules, certain, given, earlier, later)
        }
      }
    }
  } else {
    // The move is within a stretch that was filled, and so has its travel.
    span = Span { start: anchor_before(given, earlier), end: anchor_after(given, later) + 1 }
    slots = filled[span.start..span.end]
    proof travel.move_has_its_travel(
      rules.journeys,
      slots,
      earlier - span.start,
      later - span.start,
    )
  }
}

// The latest anchor up to this time, or else the day's first slot.
spec fn anchor_before(day: Day, time: Int) -> Int {
  decreases time
  claim if 0 <= time < day.size {
    0 <= result <= time
      and (result == 0 or is_anchor(day[result]))
      and every between in result + 1..time + 1 { not is_anchor(day[between]) }
  }

  if time <= 0 or (day.get(time) is some(slot) and is_anchor(slot)) { return time }
  anchor_before(day, time - 1)
}

// The first anchor from this time on, or else the day's last slot.
spec fn anchor_after(day: Day, time: Int) -> Int {
  decreases day.size - time
  claim if 0 <= time < day.size {
    time <= result < day.size
      and (result == day.size - 1 or is_anchor(day[result]))
      and every between in time..result { not is_anchor(day[between]) }
  }

  if time >= day.size - 1 or (day.get(time) is some(slot) and is_anchor(slot)) { return time }
  anchor_after(day, time + 1)
}
