// Gives a slot its certain place, which is the only one that the rules allow its activity.
import ./day { Day, PlaceId, Slot }
import ./rules { Rules }

pub spec fn recorded_or_certain_place(rules: Rules, slot: Slot) -> PlaceId? {
  match slot {
    :known(:at(_, place)) | :only_place(place) => place
    :only_activity(activity) => {
      rule = try rules.activities.get(activity)
      if rule.places.size == 1 { rule.places[0] } else { none }
    }
    :known(:travel(_)) | :blank => none
  }
}

// These two slots have places, and all that's between them is travel, but less than they require.
pub spec fn is_short_move(rules: Rules, day: Day, earlier: Int, later: Int) -> Bool {
  0 <= earlier < later < day.size
    and (every between in earlier + 1..later { day[between] is :known(:travel(_)) })
    and recorded_or_certain_place(rules, day[earlier]) is some(from)
    and recorded_or_certain_place(rules, day[later]) is some(to)
    and later - earlier - 1 < rules.journeys.required(from, to)
}

pub spec fn ends_short_move(rules: Rules, day: Day, time: Int) -> Bool {
  any other in 0..day.size {
    is_short_move(rules, day, other, time) or is_short_move(rules, day, time, other)
  }
}

// Each certain place is given unless it's at one end of a short move, and nothing else changes.
pub spec fn has_certain_places(rules: Rules, recorded: Day, given: Day) -> Bool {
  every time, slot in recorded {
    if slot is :only_activity(activity)
        and recorded_or_certain_place(rules, slot) is some(place)
        and not ends_short_move(rules, recorded, time) {
      given[time] == :known(:at(activity, place))
    } else {
      given[time] == slot
    }
  }
}

// A slot whose place would make an impossible move is left as it is, so it stays a gap.
pub fn with_certain_places(rules: Rules, recorded: Day) -> Day {
  claim has_certain_places(rules, recorded, result)

  var given = copy recorded
  for time, slot in recorded {
    :only_activity(activity) = slot else continue
    place = place_of(rules, slot) else continue
    if not is_beside_short_move(rules, recorded, time) {
      given[time] = :known(:at(activity, place))
    }
  }

  given
}

// The slot's place, whether recorded or certain.
fn place_of(rules: Rules, slot: Slot) -> PlaceId? {
  :only_activity(activity) = slot else return slot.place()
  if rules.activities[activity].places is [only] { only } else { none }
}

// Looks each way, past any recorded travel, to the first other slot.
fn is_beside_short_move(rules: Rules, recorded: Day, time: Size) -> Bool {
  claim result == ends_short_move(rules, recorded, time)

  before = recorded[..time].find_last_where(slot => slot is not :known(:travel(_)))
  travel_after = recorded[time + 1..].find_where(slot => slot is not :known(:travel(_)))
  (before is some(start) and lacks_travel(rules, recorded, start, time))
    or (travel_after is some(slots) and lacks_travel(rules, recorded, time, time + 1 + slots))
}

// Whether these two slots have places that require more travel than there are slots between them.
fn lacks_travel(rules: Rules, recorded: Day, earlier: Size, later: Size) -> Bool {
  from = place_of(rules, recorded[earlier]) else return false
  to = place_of(rules, recorded[later]) else return false
  later - earlier - 1 < rules.journeys.slots[from][to]
}
