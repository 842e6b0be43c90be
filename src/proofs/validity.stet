part of validity

// Some slots with a gap in them, and no anchor except perhaps at their ends.
pub spec fn is_stretch(recorded: [Slot]) -> Bool {
  (any slot in recorded { slot is not :known(_) })
    and every time in 1..recorded.size - 1 { not is_anchor(recorded[time]) }
}

pub proof fn valid_stretch_has_its_travel(rules: Rules, recorded: [Slot], filled: [Slot]) {
  require is_stretch(recorded) and is_valid(rules, recorded, filled)
  claim rules.journeys.has_required_travel(filled)
}
