// Adds up a day's minutes, so that rounding neither gains nor loses any.
import ./day { Day, slot_minutes }

pub type Minutes = Decimal(2)

// `recorded` and `expected` are by activity, and the expected minutes include the recorded ones.
// The rest of the day was left blank for review.
pub type DayMinutes {
  pub readonly recorded: List<Int>,
  pub readonly expected: List<Minutes>,
  pub readonly for_review: Minutes,
}
  claim totals_a_day(self) and @recorded.size == @expected.size

// Shares are worked out in units this much finer than a slot, before they're rounded.
const units_per_slot = 1e12

// Floating-point error in a sum over fillings is far below this many slots.
const tolerance = 1e-6

pub spec fn totals_a_day(minutes: DayMinutes) -> Bool {
  minutes.expected.sum(each => each.units) + minutes.for_review.units == 100 * 24 * 60
}

// Each activity has ten minutes for each slot in which it was recorded, and filling only adds.
pub spec fn keeps_recorded_minutes(recorded: Day, minutes: DayMinutes) -> Bool {
  minutes.expected.size == minutes.recorded.size
    and (every slot in recorded {
      if slot.activity() is some(activity) { activity < minutes.recorded.size }
    })
    and every activity, own in minutes.recorded {
      own == 10 * recorded.count(slot => slot.activity() == activity)
        and minutes.expected[activity].units >= 100 * own
    }
}

// `expected_slots` has each activity's share of the slots whose activity was filled in.
pub fn add_up(recorded: Day, filled: Day, expected_slots: [F64]) -> DayMinutes {
  require every time, slot in recorded {
    slot.activity() is none or filled[time].activity() is not none
  }

  claim result.for_review.units == 1000 * filled.count(slot => slot.activity() is none)
  claim keeps_recorded_minutes(recorded, result)
  claim result.expected.size == expected_slots.size

  var own = List.filled(expected_slots.size, 0), filled_slots = 0, for_review = 0
  for time, slot in recorded {
    invariant own.sum() + for_review + 10 * filled_slots == 10 * time
    invariant for_review == 10 * filled[..time].count(each => each.activity() is none)

    // This is why no activity ends up with fewer minutes than were recorded for it.
    invariant every activity, minutes in own {
      minutes == 10 * recorded[..time].count(each => each.activity() == activity)
    }

    if slot.activity() is some(activity) {
      own[activity] += slot_minutes
    } else if filled[time].activity() is none {
      for_review += slot_minutes
    } else {
      filled_slots += 1
    }
  }

  shares = share_out(filled_slots, expected_slots)
  var expected = List<Minutes>()
  for activity, share in shares {
    invariant expected.sum(each => each.units)
      == 100 * own[..activity].sum() + shares[..activity].sum(each => each.units)

    expected.push(Minutes.units(100 * own[activity]) + share)
  }

  DayMinutes { recorded: own, expected, for_review: Minutes.units(100 * for_review) }
}

// Rounds each share up or down to a hundredth of a minute, so that together they fill the slots.
fn share_out(slots: Size, expected_slots: [F64]) -> List<Minutes> {
  require (expected_slots.sum() - F64(slots)).abs() < tolerance
  claim result.size == expected_slots.size
  claim result.sum(share => share.units) == 1000 * slots
  claim every share in result { share.units >= 0 }

  if slots == 0 { return List.filled(expected_slots.size, Minutes.units(0)) }
  weights = expected_slots.map(share => {
    (share * units_per_slot).round().to_int() else panic("a share is at most a day")
  })

  Minutes.units(100 * slot_minutes * slots).split_by_weights(weights)
    else panic("the shares aren't negative, and add up to at least a slot")
}
