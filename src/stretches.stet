// Divides a day at its anchors into stretches, each of which can be judged alone.
import ./day { Day, Slot, Span, slots_per_day }

// An anchor is a slot with both its activity and its place recorded. What's valid after one doesn't
// depend on anything before it.
pub spec fn is_anchor(slot: Slot) -> Bool { slot is :known(:at(_, _)) }

// The code's test for an anchor. It's kept apart from the one above, which the claims use.
pub fn has_activity_and_place(slot: Slot) -> Bool {
  claim result == is_anchor(slot)

  slot is :known(:at(_, _))
}

// Each end of the span is an anchor, or an end of the day.
pub spec fn is_anchored(recorded: [Slot], span: Span) -> Bool {
  span.end <= recorded.size
    and (span.start == 0 or is_anchor(recorded[span.start]))
    and (span.end == recorded.size or is_anchor(recorded[span.end - 1]))
}

spec fn has_gap(slots: [Slot]) -> Bool {
  any slot in slots { slot is not :known(_) }
}

// These slots have a gap, and no anchor except perhaps at their ends. So if there are several gaps,
// there's only recorded travel between them.
pub spec fn shares_one_journey(slots: [Slot]) -> Bool {
  has_gap(slots) and every time in 1..slots.size - 1 { not is_anchor(slots[time]) }
}

// A stretch runs from one anchor to the next, or to an end of the day, and has a gap in it. It
// includes its anchors.
pub spec fn is_stretch(recorded: [Slot], span: Span) -> Bool {
  is_anchored(recorded, span) and shares_one_journey(recorded[span.start..span.end])
}

pub fn find_stretches(recorded: Day) -> List<Span> {
  claim every stretch in result { is_stretch(recorded, stretch) }
  claim every time, slot in recorded {
    slot is :known(_) or any stretch in result { stretch.start <= time < stretch.end }
  }

  var stretches = List<Span>(), start = 0, found_gap = false
  for time, slot in recorded {
    invariant start <= time and found_gap == has_gap(recorded[start..time])

    // Each gap before the latest anchor is already in a stretch.
    invariant every done in 0..start {
      recorded[done] is :known(_)
        or any stretch in stretches { stretch.start <= done < stretch.end }
    }

    if slot is not :known(_) { found_gap = true }
    if has_activity_and_place(slot) {
      if found_gap { stretches.push(Span { start, end: time + 1 }) }
      start = time
      found_gap = false
    }
  }

  if found_gap { stretches.push(Span { start, end: slots_per_day }) }
  stretches
}
