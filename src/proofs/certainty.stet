part of certainty

// All the minutes and reviews come from the days that `with_certain_places` returns. So leaving out
// certain places changes none of them, unless one of those slots is at an end of a short move.
pub proof fn leaving_out_changes_nothing(
  rules: Rules,
  full: Day,
  partial: Day,
  from_full: Day,
  from_partial: Day,
) {
  require has_certain_places(rules, full, from_full)
  require has_certain_places(rules, partial, from_partial)
  require every time, slot in partial {
    slot == full[time]
      or (slot is :only_activity(activity)
        and sure_place(rules, slot) is some(place)
        and full[time] == :known(:at(activity, place))
        and not ends_short_move(rules, full, time))
  }

  claim from_partial == from_full

  prove every time, slot in partial { sure_place(rules, slot) == sure_place(rules, full[time]) }
  prove every earlier in 0..full.size, later in 0..full.size {
    is_short_move(rules, partial, earlier, later) == is_short_move(rules, full, earlier, later)
  }
}
