// Takes a slot's place as given where the rules leave no doubt about it.
import ./day { Day, PlaceId, Slot, slots_per_day }
import ./rules { Rules }

// Returns the day as if its certain places had been recorded. A slot whose certain place would make
// an impossible move is left as it is, so it stays a gap.
pub fn with_certain_places(rules: Rules, recorded: Day) -> Day {
  var given = copy recorded
  for time, slot in recorded {
    if slot is :only_activity(activity) and place_of(rules, slot) is some(place) {
      if not is_beside_short_move(rules, recorded, time) {
        given[time] = :known(:at(activity, place))
      }
    }
  }

  given
}

// The slot's place, whether recorded or certain.
fn place_of(rules: Rules, slot: Slot) -> PlaceId? {
  if slot is :only_activity(activity) and rules.activities[activity].places is [only] {
    return only
  }

  slot.place()
}

// Looks each way, past any recorded travel, to the first other slot.
fn is_beside_short_move(rules: Rules, recorded: Day, time: Size) -> Bool {
  before = recorded[..time].find_last_where(slot => slot is not :known(:travel(_)))
  travel_after = recorded[time + 1..].find_where(slot => slot is not :known(:travel(_)))
  (before is some(start) and lacks_travel(rules, recorded, start, time))
    or (travel_after is some(slots) and lacks_travel(rules, recorded, time, time + 1 + slots))
}

// Whether these two slots have places that require more travel than there are slots between them.
fn lacks_travel(rules: Rules, recorded: Day, earlier: Size, later: Size) -> Bool {
  from = place_of(rules, recorded[earlier]) else return false
  to = place_of(rules, recorded[later]) else return false
  later - earlier - 1 < rules.journeys.slots[from][to]
}
