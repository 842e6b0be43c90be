// The rules that every filled day has to meet, and a check that it does. The check is proved, so
// the weighing that proposes a filling needn't be.
import ./day { Day, Slot, Span }
import ./gaps { Review }
import ./rules { Rules }
import ./stretches { find_stretches, is_stretch }

// Every activity and place that was recorded is still there.
pub spec fn keeps_what_was_recorded(recorded: Day, filled: Day) -> Bool {
  every time, slot in recorded {
    match slot {
      :known(_) => filled[time] == slot
      :only_activity(activity) => filled[time].activity() == activity
      :only_place(place) => filled[time].place() == place
      :blank => true
    }
  }
}

// A slot that was filled is travel, or an activity in a place where it can happen.
pub spec fn fills_allowed_places(rules: Rules, recorded: Day, filled: Day) -> Bool {
  every time, slot in filled {
    slot == recorded[time] or match slot {
      :known(:at(activity, place)) => {
        rules.activities.get(activity) is some(rule) and rule.places.has(place)
      }
      :known(:travel(activity)) => rules.activities.get(activity) is some(rule) and rule.is_travel
      else => false
    }
  }
}

// Wherever anything was filled, there's the required travel all the way from the anchor before to
// the anchor after.
pub spec fn fills_required_travel(rules: Rules, recorded: Day, filled: Day) -> Bool {
  every span: Span {
    was_filled = any time in span.start..span.end { filled[time] != recorded[time] }
    if was_filled and is_stretch(recorded, span) {
      rules.journeys.has_required_travel(filled[span.start..span.end])
    }
  }
}

// The gaps that are sent for review are left as they were, and every other gap is filled.
pub spec fn reviews_what_is_blank(recorded: Day, filled: Day, reviews: [Review]) -> Bool {
  every time, slot in filled {
    if reviews.any(review => review.gap.start <= time < review.gap.end) {
      slot is not :known(_) and slot == recorded[time]
    } else {
      slot is :known(_)
    }
  }
}

pub fn is_sound(rules: Rules, recorded: Day, filled: Day, reviews: [Review]) -> Bool {
  claim if result { keeps_what_was_recorded(recorded, filled) }
  claim if result { fills_allowed_places(rules, recorded, filled) }
  claim if result { fills_required_travel(rules, recorded, filled) }
  claim if result { reviews_what_is_blank(recorded, filled, reviews) }

  for time, slot in filled {
    if slot != recorded[time] and not can_fill_slot(rules, recorded[time], slot) { return false }
    is_reviewed = reviews.any(review => review.gap.start <= time < review.gap.end)
    if is_reviewed == (slot is :known(_)) { return false }
  }

  has_required_travel(rules, recorded, filled)
}

// This judges one slot alone. Travel is checked a stretch at a time.
fn can_fill_slot(rules: Rules, recorded: Slot, filled: Slot) -> Bool {
  filled is :known(doing) and doing.agrees_with(recorded) and rules.allows(doing)
}

fn has_required_travel(rules: Rules, recorded: Day, filled: Day) -> Bool {
  require every time, slot in recorded { slot is not :known(_) or filled[time] == slot }
  claim if result { fills_required_travel(rules, recorded, filled) }

  for stretch in find_stretches(recorded) {
    slots = filled[stretch.start..stretch.end]
    if slots == recorded[stretch.start..stretch.end] { continue }
    if not (slots.all(slot => slot is :known(_)) and rules.journeys.allows(slots)) { return false }
  }

  true
}
