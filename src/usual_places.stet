// Gives slots their activities' usual places, where the person can have been there.
import ./day { Day, Slot, Span }
import ./gaps { fits_with_all_travel, needs_review, obstacle }
import ./rules { Rules }
import ./stretches { find_stretches, is_stretch, shares_one_journey }
import ./travel
import ./validity { has_no_valid_filling, is_valid }

part proofs/usual_places

// The slot in its activity's usual place, if it has no place and the rules name one.
spec fn in_usual_place(rules: Rules, slot: Slot) -> Slot {
  :only_activity(activity) = slot else return slot
  place = rules.activities.get(activity)?.usual_place else return slot
  :known(:at(activity, place))
}

spec fn is_usual_filling(rules: Rules, stretch: [Slot], filled: [Slot]) -> Bool {
  is_valid(rules, stretch, filled) and every time, slot in stretch {
    in_usual_place(rules, slot) == slot or filled[time] == in_usual_place(rules, slot)
  }
}

// The stretch has this time in it, and has a valid filling with all its usual places.
spec fn allows_usual_place(rules: Rules, day: Day, stretch: Span, time: Int) -> Bool {
  stretch.start <= time < stretch.end and any filled: List<Slot> {
    is_usual_filling(rules, day[stretch.start..stretch.end], filled)
  }
}

// A slot is given its usual place if its stretch can have them all, and nothing else changes.
pub spec fn has_usual_places(rules: Rules, day: Day, given: Day) -> Bool {
  every time, slot in day {
    gets_usual_place = any stretch: Span {
      is_stretch(day, stretch) and allows_usual_place(rules, day, stretch, time)
    }

    given[time] == if gets_usual_place { in_usual_place(rules, slot) } else { slot }
  }
}

pub fn with_usual_places(rules: Rules, day: Day) -> Day {
  claim has_usual_places(rules, day, result)

  usual = day.map(slot => match slot {
    :only_activity(activity) if rules.activities[activity].usual_place is some(place) => {
      Slot.known(:at(activity, place))
    }
    else => slot
  })

  var given = copy day
  stretches = find_stretches(day)
  for at, stretch in stretches {
    invariant every time, slot in day {
      gets_usual_place = any done in stretches[..at] { allows_usual_place(rules, day, done, time) }
      given[time] == if gets_usual_place { usual[time] } else { slot }
    }

    (slots, tried) = (day[stretch.start..stretch.end], usual[stretch.start..stretch.end])
    proof usual_fillings_fit_what_is_tried(rules, slots, tried)
    if tried == slots or obstacle(rules, tried) is not none { continue }
    for time in stretch.start..stretch.end { given[time] = usual[time] }
  }

  given
}
