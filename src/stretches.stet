// Divides a day at its anchors into stretches, each of which can be judged alone.
import ./day { Day, Slot, Span, slots_per_day }

// An anchor is a slot with both its activity and its place recorded. What's valid after one doesn't
// depend on anything before it.
pub spec fn is_anchor(slot: Slot) -> Bool { slot is :known(:at(_, _)) }

// The code's test for an anchor. It's kept apart from the one above, which the claims use.
pub fn has_activity_and_place(slot: Slot) -> Bool {
  claim result == is_anchor(slot)

  slot is :known(:at(_, _))
}

// Each end of the span is an anchor, or an end of the day.
pub spec fn is_anchored(recorded: [Slot], span: Span) -> Bool {
  span.end <= recorded.size
    and (span.start == 0 or is_anchor(recorded[span.start]))
    and (span.end == recorded.size or is_anchor(recorded[span.end - 1]))
}

pub spec fn is_between_anchors(recorded: [Slot], span: Span) -> Bool {
  is_anchored(recorded, span)
    and every time in span.start + 1..span.end - 1 { not is_anchor(recorded[time]) }
}

pub spec fn has_gap_in(recorded: [Slot], start: Int, end: Int) -> Bool {
  any time in start..end {
    0 <= time < recorded.size and recorded[time] is not :known(_)
  }
}

// A stretch runs from one anchor to the next, or to an end of the day, and has a gap in it. It
// includes its anchors. Its gaps have only recorded travel between them, so they share one journey.
pub fn find_stretches(recorded: Day) -> List<Span> {
  claim every stretch in result { is_between_anchors(recorded, stretch) }
  claim every stretch in result { has_gap_in(recorded, stretch.start, stretch.end) }
  claim every time, slot in recorded {
    slot is :known(_) or any stretch in result { stretch.start <= time < stretch.end }
  }

  var stretches = List<Span>(), start = 0, has_gap = false
  for time, slot in recorded {
    invariant has_gap == has_gap_in(recorded, start, time)
    invariant every stretch in stretches { has_gap_in(recorded, stretch.start, stretch.end) }
    invariant every done in 0..start {
      recorded[done] is :known(_)
        or any stretch in stretches { stretch.start <= done < stretch.end }
    }

    if slot is not :known(_) { has_gap = true }
    if has_activity_and_place(slot) {
      if has_gap { stretches.push(Span { start, end: time + 1 }) }
      start = time
      has_gap = false
    }
  }

  if has_gap { stretches.push(Span { start, end: slots_per_day }) }
  stretches
}
