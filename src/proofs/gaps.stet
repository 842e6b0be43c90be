part of gaps

// Whatever a filling with all its travel owes at this time is among what's reachable.
spec fn misses_no_filling(rules: Rules, stretch: [Slot], time: Int, reachable: Set<Owed>) -> Bool {
  every filled: List<Slot> {
    if fits_with_all_travel(rules, stretch, filled) {
      any owed in reachable { rules.journeys.is_owed(owed, filled, time) }
    }
  }
}

proof fn still_misses_none(
  rules: Rules,
  stretch: [Slot],
  time: Int,
  reachable: Set<Owed>,
  choices: [Doing],
  next: Set<Owed>,
) {
  require 0 <= time < stretch.size
  require misses_no_filling(rules, stretch, time, reachable)
  require every doing: Doing {
    if fits(rules, stretch[time], doing) {
      any kept in choices { travels_alike(kept, doing) }
    }
  }

  require has_each_step(rules.journeys, reachable, choices, next)
  claim misses_no_filling(rules, stretch, time + 1, next)

  prove every filled: List<Slot> {
    if fits_with_all_travel(rules, stretch, filled) {
      any after in next { rules.journeys.is_owed(after, filled, time + 1) }
    }
  } by {
    prove every owed in reachable {
      if rules.journeys.is_owed(owed, filled, time) {
        any after in next { rules.journeys.is_owed(after, filled, time + 1) }
      }
    } by {
      travel.is_never_too_soon(rules.journeys, filled, time, owed)
    }
  }
}

// Whatever is reachable after these slots is owed by some filling of them with all its travel.
spec fn has_only_fillings(rules: Rules, slots: [Slot], reachable: Set<Owed>) -> Bool {
  every owed in reachable {
    any filled: List<Slot> {
      fits_with_all_travel(rules, slots, filled) and rules.journeys.leads_to(filled, owed)
    }
  }
}

proof fn still_has_only_fillings(
  rules: Rules,
  stretch: [Slot],
  time: Int,
  reachable: Set<Owed>,
  choices: [Doing],
  next: Set<Owed>,
) {
  require 0 <= time < stretch.size and has_only_fillings(rules, stretch[..time], reachable)
  require every doing in choices { fits(rules, stretch[time], doing) }
  require has_only_steps(rules.journeys, reachable, choices, next)
  claim has_only_fillings(rules, stretch[..time + 1], next)

  prove every owed in reachable, doing in choices, after in next, filled: List<Slot> {
    if fits_with_all_travel(rules, stretch[..time], filled)
        and rules.journeys.leads_to(filled, owed)
        and not is_too_soon(owed, doing)
        and rules.journeys.follows(owed, doing, after) {
      fits_with_all_travel(rules, stretch[..time + 1], filled + [Slot.known(doing)])
        and rules.journeys.leads_to(filled + [Slot.known(doing)], after)
    }
  } by {
    travel.one_more_slot(rules.journeys, filled, owed, doing, after)
  }
}

spec fn travels_alike(a: Doing, b: Doing) -> Bool {
  match (a, b) {
    (:at(_, here), :at(_, there)) => here == there
    (:travel(_), :travel(_)) => true
    else => false
  }
}

spec fn has_each_step(
  journeys: Journeys,
  from: Set<Owed>,
  choices: [Doing],
  to: Set<Owed>,
) -> Bool {
  every owed in from, doing in choices {
    is_too_soon(owed, doing) or any after in to { journeys.follows(owed, doing, after) }
  }
}

spec fn has_only_steps(
  journeys: Journeys,
  from: Set<Owed>,
  choices: [Doing],
  to: Set<Owed>,
) -> Bool {
  every after in to {
    any owed in from, doing in choices {
      not is_too_soon(owed, doing) and journeys.follows(owed, doing, after)
    }
  }
}
