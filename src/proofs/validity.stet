part of validity

pub proof fn valid_stretch_has_its_travel(rules: Rules, recorded: [Slot], filled: [Slot]) {
  require shares_one_journey(recorded) and is_valid(rules, recorded, filled)
  claim rules.journeys.has_required_travel(filled)
}
