part of travel

// The travel that's still needed to reach `to` from the latest place before this time.
pub spec fn Journeys.owed_at(self, slots: [Slot], time: Int, to: Int) -> Int {
  decreases time
  claim result >= 0

  if time <= 0 { return 0 }
  match slots.get(time - 1) {
    some(:known(:at(_, from))) => @required(from, to)
    some(:known(:travel(_))) => max(@owed_at(slots, time - 1, to) - 1, 0)
    else => 0
  }
}

// This is what someone owes when their slots before `time` have passed.
pub spec fn Journeys.is_owed(self, owed: Owed, slots: [Slot], time: Int) -> Bool {
  owed.size == @slots.size and every to, left in owed { left == @owed_at(slots, time, to) }
}

proof fn debt_has_a_cause(journeys: Journeys, slots: [Slot], time: Int, to: Int) {
  require 0 <= time <= slots.size and journeys.owed_at(slots, time, to) > 0
  claim any earlier in 0..time {
    journeys.shortfall(slots, earlier, time, to) == journeys.owed_at(slots, time, to)
  }

  if slots[time - 1] is :known(:travel(_)) { debt_has_a_cause(journeys, slots, time - 1, to) }
}

pub proof fn is_never_too_soon(journeys: Journeys, slots: [Slot], time: Int, owed: Owed) {
  require 0 <= time < slots.size and journeys.has_required_travel(slots)
  require journeys.is_owed(owed, slots, time)
  claim if slots[time] is :known(doing) { not is_too_soon(owed, doing) }

  if slots[time] is :known(:at(_, to)) and journeys.owed_at(slots, time, to) > 0 {
    debt_has_a_cause(journeys, slots, time, to)
  }
}

pub proof fn travel_pays_off(journeys: Journeys, slots: [Slot], start: Int, end: Int, to: Int) {
  require 0 <= start <= end <= slots.size
  require every time in start..end { slots[time] is :known(:travel(_)) }
  claim journeys.owed_at(slots, end, to)
    == max(journeys.owed_at(slots, start, to) - (end - start), 0)
}

// Two places are at least as many slots apart as their journey takes.
pub proof fn move_has_its_travel(journeys: Journeys, slots: [Slot], earlier: Int, later: Int) {
  require 0 <= earlier < later < slots.size and journeys.has_required_travel(slots)
  claim if slots[earlier] is :known(:at(_, from)) and slots[later] is :known(:at(_, to)) {
    journeys.required(from, to) <= later - earlier - 1
  }
}

// Someone can have got through these slots, and then owes this.
pub spec fn Journeys.leads_to(self, slots: [Slot], owed: Owed) -> Bool {
  @has_required_travel(slots)
    and @is_owed(owed, slots, slots.size)
    and every to in 0..owed.size, earlier in 0..slots.size {
      @shortfall(slots, earlier, slots.size, to) <= owed[to]
    }
}

pub proof fn one_more_slot(
  journeys: Journeys,
  slots: [Slot],
  owed: Owed,
  doing: Doing,
  after: Owed,
) {
  require journeys.leads_to(slots, owed)
  require not is_too_soon(owed, doing) and journeys.follows(owed, doing, after)
  claim journeys.leads_to(slots + [Slot.known(doing)], after)

  longer = slots + [Slot.known(doing)]
  prove every to in 0..owed.size { journeys.owed_at(longer, slots.size, to) == owed[to] }
}

pub proof fn part_has_its_travel(journeys: Journeys, slots: [Slot], start: Int, end: Int) {
  require 0 <= start <= end <= slots.size and journeys.has_required_travel(slots)
  claim journeys.has_required_travel(slots[start..end])
}
