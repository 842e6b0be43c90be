part of gaps

// Whatever a valid filling owes at this time is among what's reachable.
spec fn misses_no_filling(rules: Rules, stretch: [Slot], time: Int, reachable: Set<Owed>) -> Bool {
  every filled: List<Slot> {
    if is_valid(rules, stretch, filled) {
      any owed in reachable { rules.journeys.is_owed(owed, filled, time) }
    }
  }
}

proof fn still_misses_none(
  rules: Rules,
  stretch: [Slot],
  time: Int,
  reachable: Set<Owed>,
  choices: [Doing],
  next: Set<Owed>,
) {
  require is_stretch(stretch) and 0 <= time < stretch.size
  require misses_no_filling(rules, stretch, time, reachable)
  require every doing: Doing {
    if fits(rules, stretch[time], doing) {
      any kept in choices { travels_alike(kept, doing) }
    }
  }

  require has_each_step(rules.journeys, reachable, choices, next)
  claim misses_no_filling(rules, stretch, time + 1, next)

  prove every filled: List<Slot> {
    if is_valid(rules, stretch, filled) {
      any after in next { rules.journeys.is_owed(after, filled, time + 1) }
    }
  } by {
    validity.valid_stretch_has_its_travel(rules, stretch, filled)
    prove every owed in reachable {
      if rules.journeys.is_owed(owed, filled, time) {
        any after in next { rules.journeys.is_owed(after, filled, time + 1) }
      }
    } by {
      travel.is_never_too_soon(rules.journeys, filled, time, owed)
    }
  }
}

spec fn travels_alike(a: Doing, b: Doing) -> Bool {
  match (a, b) {
    (:at(_, here), :at(_, there)) => here == there
    (:travel(_), :travel(_)) => true
    else => false
  }
}

spec fn has_each_step(
  journeys: Journeys,
  from: Set<Owed>,
  choices: [Doing],
  to: Set<Owed>,
) -> Bool {
  every owed in from, doing in choices {
    is_too_soon(owed, doing) or any after in to { journeys.follows(owed, doing, after) }
  }
}
