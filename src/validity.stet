// What it means for a filling to be valid. The review and the weighing are both proved against one
// definition, `is_valid`. If it asked too much the weighing's proof would fail, and if it asked too
// little the review's would.
import ./day { Doing, Slot }
import ./rules { Rules }
import ./stretches { is_anchor, shares_one_journey }

part proofs/validity

// The rules let this activity happen in this place, or it's a way to travel.
pub spec fn is_allowed(rules: Rules, doing: Doing) -> Bool {
  match doing {
    :at(activity, place) => rules.activities.get(activity) is some(rule) and rule.places.has(place)
    :travel(activity) => rules.activities.get(activity) is some(rule) and rule.is_travel
  }
}

// What was recorded stands, and whatever is filled in is allowed.
pub spec fn fits(rules: Rules, recorded: Slot, doing: Doing) -> Bool {
  match (recorded, doing) {
    (:known(was), _) => doing == was
    (:blank, _) => is_allowed(rules, doing)
    (:only_activity(was), :at(activity, _) | :travel(activity)) => {
      activity == was and is_allowed(rules, doing)
    }
    (:only_place(was), :at(_, place)) => place == was and is_allowed(rules, doing)
    (:only_place(_), :travel(_)) => false
  }
}

// A move between these two slots is the filling's doing, since it has a gap and passes no anchor.
pub spec fn is_filled_move(recorded: [Slot], earlier: Int, time: Int) -> Bool {
  0 <= earlier < time < recorded.size
    and (every between in earlier + 1..time { not is_anchor(recorded[between]) })
    and any at in earlier..time + 1 { recorded[at] is not :known(_) }
}

pub spec fn fits_every_slot(rules: Rules, recorded: [Slot], filled: [Slot]) -> Bool {
  filled.size == recorded.size
    and every time, slot in filled { slot is :known(doing) and fits(rules, recorded[time], doing) }
}

// The filling fits every slot, and each move that's its doing has the required travel.
pub spec fn is_valid(rules: Rules, recorded: [Slot], filled: [Slot]) -> Bool {
  fits_every_slot(rules, recorded, filled) and every time in 0..filled.size, earlier in 0..time {
    if filled[time] is :known(:at(_, to)) and is_filled_move(recorded, earlier, time) {
      rules.journeys.shortfall(filled, earlier, time, to) <= 0
    }
  }
}

pub spec fn has_no_valid_filling(rules: Rules, recorded: [Slot]) -> Bool {
  every filled: List<Slot> { not is_valid(rules, recorded, filled) }
}
