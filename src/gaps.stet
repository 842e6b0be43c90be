// Finds a day's gaps, and decides from the rules alone which of them can be filled.
import ./day { Day, Doing, PlaceId, Slot, Span, whole_day }
import ./rules { Rules }
import ./stretches { is_stretch, shares_one_journey }
import ./travel { Journeys, Owed, is_too_soon }
import ./validity { fits, fits_every_slot, has_no_valid_filling }

part proofs/gaps

pub table Reason | text: Str {
  no_activity    | "no activity can happen where the diary requires"
  no_travel      | "the required travel doesn't fit"
}

// This is what `obstacle` looks for. Unlike a valid filling, it needs travel even for a move that's
// wholly recorded. A stretch has no such move, so there the two are the same.
pub spec fn fits_with_all_travel(rules: Rules, slots: [Slot], filled: [Slot]) -> Bool {
  fits_every_slot(rules, slots, filled) and rules.journeys.has_required_travel(filled)
}

// Returns why a stretch has no valid filling, or none if it has one. Some of its slots may have
// been given places to try, and then the moves between those need their travel too.
pub fn obstacle(rules: Rules, stretch: [Slot]) -> Reason? {
  claim (result is none) == any filled: List<Slot> { fits_with_all_travel(rules, stretch, filled) }
  claim if result is not none and shares_one_journey(stretch) {
    has_no_valid_filling(rules, stretch)
  }

  var reachable = Set.of([rules.journeys.nothing_owed()])
  for time, slot in stretch {
    invariant misses_no_filling(rules, stretch, time, reachable)
    invariant has_only_fillings(rules, stretch[..time], reachable) and not reachable.is_empty()

    choices = one_for_each_place(rules.choices(slot))
    if choices.is_empty() { return :no_activity }
    next = step_each(rules.journeys, reachable, choices)
    proof still_misses_none(rules, stretch, time, reachable, choices, next)
    proof still_has_only_fillings(rules, stretch, time, reachable, choices, next)
    reachable = next
    if reachable.is_empty() { return :no_travel }
  }

  none
}

// Returns all that may be owed after one more slot.
fn step_each(journeys: Journeys, reachable: Set<Owed>, choices: [Doing]) -> Set<Owed> {
  claim has_each_step(journeys, reachable, choices, result)
  claim has_only_steps(journeys, reachable, choices, result)

  var next = Set<Owed>()
  for owed in reachable {
    for doing in choices {
      if journeys.step(owed, doing) is some(after) { next.add(after) }
    }
  }

  next
}

// The rule on travel can't tell two activities in one place apart, or two ways to travel.
fn one_for_each_place(doings: [Doing]) -> List<Doing> {
  claim every doing in doings {
    any kept in result { travels_alike(kept, doing) }
  }

  claim every kept in result { doings.has(kept) }

  Map.of(doings, doing => (Slot.known(doing).place(), doing)).values()
}

fn gaps_in(recorded: Day, span: Span) -> List<Span> {
  span.runs(time => recorded[time] is not :known(_))
}

pub fn count_gaps(recorded: Day) -> Int { gaps_in(recorded, whole_day).size }

// A gap that has no valid filling, with the places recorded at each end of its stretch.
pub data Review { gap: Span, from: PlaceId?, to: PlaceId?, reason: Reason }

// The gaps in such a stretch are the ones that go for review.
pub spec fn needs_review(rules: Rules, recorded: Day, span: Span) -> Bool {
  is_stretch(recorded, span) and has_no_valid_filling(rules, recorded[span.start..span.end])
}

pub spec fn all_need_review(rules: Rules, recorded: Day, reviews: [Review]) -> Bool {
  every review in reviews {
    any stretch: Span {
      needs_review(rules, recorded, stretch) and stretch.contains(review.gap)
    }
  }
}

pub fn reviews_in(recorded: Day, stretch: Span, reason: Reason) -> List<Review> {
  claim every review in result { stretch.contains(review.gap) }

  from = recorded[stretch.start].place()
  to = recorded[stretch.end - 1].place()
  gaps_in(recorded, stretch).map(gap => Review { gap, from, to, reason })
}
