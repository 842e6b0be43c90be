// Finds a day's gaps, and decides from the rules alone which of them can be filled.
import ./day { Day, Doing, PlaceId, Slot, Span, slots_per_day, whole_day }
import ./rules { Rules }
import ./travel { Journeys, Owed, is_too_soon }
import ./validity { fits, has_no_valid_filling, is_possible, is_stretch }

part proofs/gaps

// An anchor is a slot with both its activity and its place recorded. What's valid after one doesn't
// depend on anything before it.
pub fn is_anchor(slot: Slot) -> Bool { slot is :known(:at(_, _)) }

// Each end of the span is an anchor, or an end of the day.
pub spec fn is_anchored(recorded: [Slot], span: Span) -> Bool {
  span.end <= recorded.size
    and (span.start == 0 or recorded[span.start] is :known(:at(_, _)))
    and (span.end == recorded.size or recorded[span.end - 1] is :known(:at(_, _)))
}

pub spec fn is_between_anchors(recorded: [Slot], span: Span) -> Bool {
  is_anchored(recorded, span)
    and every time in span.start + 1..span.end - 1 { recorded[time] is not :known(:at(_, _)) }
}

pub spec fn has_gap_in(recorded: [Slot], start: Int, end: Int) -> Bool {
  any time in start..end {
    0 <= time < recorded.size and recorded[time] is not :known(_)
  }
}

// A stretch runs from one anchor to the next, or to an end of the day, and has a gap in it. It
// includes its anchors. Its gaps have only recorded travel between them, so they share one journey.
pub fn find_stretches(recorded: Day) -> List<Span> {
  claim every stretch in result { is_between_anchors(recorded, stretch) }
  claim every stretch in result { has_gap_in(recorded, stretch.start, stretch.end) }
  claim every time, slot in recorded {
    slot is :known(_) or any stretch in result { stretch.start <= time < stretch.end }
  }

  var stretches = List<Span>(), start = 0, has_gap = false
  for time, slot in recorded {
    invariant has_gap == has_gap_in(recorded, start, time)
    invariant every stretch in stretches { has_gap_in(recorded, stretch.start, stretch.end) }
    invariant every done in 0..start {
      recorded[done] is :known(_)
        or any stretch in stretches { stretch.start <= done < stretch.end }
    }

    if slot is not :known(_) { has_gap = true }
    if is_anchor(slot) {
      if has_gap { stretches.push(Span { start, end: time + 1 }) }
      start = time
      has_gap = false
    }
  }

  if has_gap { stretches.push(Span { start, end: slots_per_day }) }
  stretches
}

pub table Reason | text: Str {
  no_activity    | "no activity can happen where the diary requires"
  no_travel      | "the required travel doesn't fit"
}

// Returns why a stretch has no valid filling, or none if it has one. Some of its slots may have
// been given places to try, and then the moves between those need their travel too.
pub fn obstacle(rules: Rules, stretch: [Slot]) -> Reason? {
  claim (result is none) == any filled: List<Slot> { is_possible(rules, stretch, filled) }
  claim if result is not none and is_stretch(stretch) { has_no_valid_filling(rules, stretch) }

  var reachable = Set.of([rules.journeys.nothing_owed()])
  for time, slot in stretch {
    invariant misses_no_filling(rules, stretch, time, reachable)
    invariant has_only_fillings(rules, stretch[..time], reachable) and not reachable.is_empty()

    choices = one_for_each_place(rules.choices(slot))
    if choices.is_empty() { return :no_activity }
    next = step_each(rules.journeys, reachable, choices)
    proof still_misses_none(rules, stretch, time, reachable, choices, next)
    proof still_has_only_fillings(rules, stretch, time, reachable, choices, next)
    reachable = next
    if reachable.is_empty() { return :no_travel }
  }

  none
}

// Returns all that may be owed after one more slot.
fn step_each(journeys: Journeys, reachable: Set<Owed>, choices: [Doing]) -> Set<Owed> {
  claim has_each_step(journeys, reachable, choices, result)
  claim has_only_steps(journeys, reachable, choices, result)

  var next = Set<Owed>()
  for owed in reachable {
    for doing in choices {
      if journeys.step(owed, doing) is some(after) { next.add(after) }
    }
  }

  next
}

// The rule on travel can't tell two activities in one place apart, or two ways to travel.
fn one_for_each_place(doings: [Doing]) -> List<Doing> {
  claim every doing in doings {
    any kept in result { travels_alike(kept, doing) }
  }

  claim every kept in result { doings.has(kept) }

  Map.of(doings, doing => (Slot.known(doing).place(), doing)).values()
}

fn gaps_in(recorded: Day, span: Span) -> List<Span> {
  span.runs(time => recorded[time] is not :known(_))
}

pub fn count_gaps(recorded: Day) -> Int { gaps_in(recorded, whole_day).size }

// A gap that has no valid filling, with the places recorded at each end of its stretch.
pub data Review { gap: Span, from: PlaceId?, to: PlaceId?, reason: Reason }

// Each gap lies between two anchors, or ends of the day, that no valid filling connects.
pub spec fn all_need_review(rules: Rules, recorded: Day, reviews: [Review]) -> Bool {
  every review in reviews {
    any stretch: Span {
      is_between_anchors(recorded, stretch)
        and stretch.contains(review.gap)
        and has_no_valid_filling(rules, recorded[stretch.start..stretch.end])
    }
  }
}

pub fn reviews_in(recorded: Day, stretch: Span, reason: Reason) -> List<Review> {
  claim every review in result { stretch.contains(review.gap) }

  from = recorded[stretch.start].place()
  to = recorded[stretch.end - 1].place()
  gaps_in(recorded, stretch).map(gap => Review { gap, from, to, reason })
}
