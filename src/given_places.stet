// Gives slots the places that were left out: first the certain ones, and then the usual ones.
import ./certain_places {
  ends_short_move, has_certain_places, is_short_move, recorded_or_certain_place,
  with_certain_places,
}
import ./day { Day, Span }
import ./rules { Rules }
import ./soundness { fills_allowed_places, fills_required_travel, keeps_what_was_recorded }
import ./stretches { is_anchor }
import ./travel
import ./usual_places { has_usual_places, with_usual_places }

part proofs/given_places

// Returns the day as if its certain places had been recorded, and then its usual ones. A usual
// place is only a guess, so it never costs a neighbor its certain one.
pub fn with_given_places(rules: Rules, recorded: Day) -> Day {
  claim has_given_places(rules, recorded, result)

  // A place that a person wrote is never replaced, and nor is anything else that they wrote.
  claim keeps_what_was_recorded(recorded, result)

  with_usual_places(rules, with_certain_places(rules, recorded))
}

spec fn has_given_places(rules: Rules, recorded: Day, given: Day) -> Bool {
  any certain: Day {
    has_certain_places(rules, recorded, certain) and has_usual_places(rules, certain, given)
  }
}
