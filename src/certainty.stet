// Takes a slot's place as given where the rules leave no doubt about it, or name a usual one.
import ./day { Day, PlaceId, Slot, Span, slots_per_day }
import ./gaps { is_between_anchors }
import ./rules { Rules }
import ./soundness { fills_allowed_places, fills_required_travel, keeps_what_was_recorded }
import ./travel

part proofs/certainty

// Which places count, besides the recorded ones: just the certain ones, or the usual ones too.
type Trust = certain | usual

// The place that a slot has, recorded or trusted.
spec fn trusted_place(rules: Rules, trust: Trust, slot: Slot) -> PlaceId? {
  match slot {
    :known(:at(_, place)) | :only_place(place) => place
    :only_activity(activity) => {
      rule = try rules.activities.get(activity)
      if rule.places.size == 1 { return rule.places[0] }
      if trust is :usual { rule.usual_place } else { none }
    }
    :known(:travel(_)) | :blank => none
  }
}

// These two slots have places, and all that's between them is travel, but less than they require.
spec fn is_short_move(rules: Rules, trust: Trust, day: Day, earlier: Int, later: Int) -> Bool {
  0 <= earlier < later < day.size
    and (every between in earlier + 1..later { day[between] is :known(:travel(_)) })
    and trusted_place(rules, trust, day[earlier]) is some(from)
    and trusted_place(rules, trust, day[later]) is some(to)
    and later - earlier - 1 < rules.journeys.required(from, to)
}

spec fn ends_short_move(rules: Rules, trust: Trust, day: Day, time: Int) -> Bool {
  any other in 0..day.size {
    is_short_move(rules, trust, day, other, time) or is_short_move(rules, trust, day, time, other)
  }
}

// Each certain or usual place is given unless it's at one end of a short move, and nothing else
// changes.
spec fn has_given_places(rules: Rules, recorded: Day, given: Day) -> Bool {
  every time, slot in recorded {
    trust: Trust = if trusted_place(rules, :certain, slot) is none { :usual } else { :certain }
    if slot is :only_activity(activity)
        and trusted_place(rules, trust, slot) is some(place)
        and not ends_short_move(rules, trust, recorded, time) {
      given[time] == :known(:at(activity, place))
    } else {
      given[time] == slot
    }
  }
}

// Returns the day as if its certain and usual places had been recorded. A slot whose place would
// make an impossible move is left as it is, so it stays a gap.
pub fn with_given_places(rules: Rules, recorded: Day) -> Day {
  claim has_given_places(rules, recorded, result)

  // A place that a person wrote is never replaced, and nor is anything else that they wrote.
  claim keeps_what_was_recorded(recorded, result)

  var given = copy recorded
  for time, slot in recorded {
    :only_activity(activity) = slot else continue

    // A usual place is only a guess, so it never costs a neighbor its certain one.
    trust: Trust = if rules.activities[activity].places.size == 1 { :certain } else { :usual }
    place = place_of(rules, trust, slot) else continue
    if not is_beside_short_move(rules, trust, recorded, time) {
      given[time] = :known(:at(activity, place))
    }
  }

  given
}

// The slot's place, whether recorded or trusted.
fn place_of(rules: Rules, trust: Trust, slot: Slot) -> PlaceId? {
  :only_activity(activity) = slot else return slot.place()
  rule = rules.activities[activity]
  if rule.places is [only] { return only }
  if trust is :usual { rule.usual_place } else { none }
}

// Looks each way, past any recorded travel, to the first other slot.
fn is_beside_short_move(rules: Rules, trust: Trust, recorded: Day, time: Size) -> Bool {
  claim result == ends_short_move(rules, trust, recorded, time)

  before = recorded[..time].find_last_where(slot => slot is not :known(:travel(_)))
  travel_after = recorded[time + 1..].find_where(slot => slot is not :known(:travel(_)))
  (before is some(start) and lacks_travel(rules, trust, recorded, start, time))
    or (travel_after is some(slots)
      and lacks_travel(rules, trust, recorded, time, time + 1 + slots))
}

// Whether these two slots have places that require more travel than there are slots between them.
fn lacks_travel(rules: Rules, trust: Trust, recorded: Day, earlier: Size, later: Size) -> Bool {
  from = place_of(rules, trust, recorded[earlier]) else return false
  to = place_of(rules, trust, recorded[later]) else return false
  later - earlier - 1 < rules.journeys.slots[from][to]
}
