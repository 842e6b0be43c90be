// How the points are numbered, and what each step between them has to be.
part of lattice

spec fn can_fill(model: Model, recorded: [Slot], time: Int, kind: Int) -> Bool {
  recorded.get(time) is some(slot)
    and model.habits.doings.get(kind) is some(doing)
    and fits(model.rules, slot, doing)
}

// Every gap before this time has an anchor after it.
spec fn has_no_open_gap(recorded: [Slot], time: Int) -> Bool {
  0 <= time <= recorded.size and every gap in 0..time {
    recorded[gap] is :known(_) or any later in gap + 1..time { is_anchor(recorded[later]) }
  }
}

spec fn is_recorded_arrival(recorded: [Slot], time: Int) -> Bool {
  recorded.get(time) is some(slot) and is_anchor(slot) and has_no_open_gap(recorded, time)
}

// Each point's `owed` is one of the model's ids.
spec fn has_known_debts(model: Model, points: [Point]) -> Bool {
  every point in points {
    if point is :begins(state) | :ends(state) { state.owed < model.owed.size }
  }
}

// An episode begins in this state at this point, and ends in it at the next.
spec fn is_pair(points: [Point], number: Int, time: Int, kind: Int, owed: Int) -> Bool {
  points.get(number) is some(:begins(state))
    and points.get(number + 1) is some(:ends(same))
    and same == state
    and state.time == time
    and state.kind == kind
    and state.owed == owed
}

spec fn has_points(model: Model, points: [Point], first: Int, time: Int, kind: Int) -> Bool {
  match model.habits.doings.get(kind) {
    some(:travel(_)) => every owed in 0..model.steps.size {
      is_pair(points, first + 2 * owed, time, kind, owed)
    }
    some(:at(_, _)) => model.steps[nothing_owed].get(kind) is some(some(owed))
      and is_pair(points, first, time, kind, owed)
    none => false
  }
}

spec fn are_first_points(
  model: Model,
  recorded: [Slot],
  points: [Point],
  time: Int,
  firsts: [Size?],
) -> Bool {
  every kind, first in firsts {
    if first is some(number) {
      can_fill(model, recorded, time, kind) and has_points(model, points, number, time, kind)
    }
  }
}

spec fn is_layer(model: Model, recorded: [Slot], points: [Point], time: Int, layer: Layer) -> Bool {
  are_first_points(model, recorded, points, time, layer.first_points)
    and (not layer.is_recorded_arrival or is_recorded_arrival(recorded, time))
}

// At a place, the point has the one id that the model gives for being there.
spec fn Lattice.is_pair_for(self, number: Int, state: State) -> Bool {
  match @model.habits.doings.get(state.kind) {
    some(:travel(_)) => is_pair(@points, number, state.time, state.kind, state.owed)
    some(:at(_, _)) => @model.steps[nothing_owed].get(state.kind) is some(some(owed))
      and is_pair(@points, number, state.time, state.kind, owed)
    none => false
  }
}

// The state's kind fits its slot, and comes in time for someone who owed `before`.
spec fn Lattice.can_begin(self, before: Int, state: State) -> Bool {
  can_fill(@model, @recorded, state.time, state.kind)
    and @model.habits.doings.get(state.kind) is some(doing)
    and @model.owed.get(before) is some(owed)
    and @model.owed.get(state.owed) is some(after)
    and (is_recorded_arrival(@recorded, state.time) or not is_too_soon(owed, doing))
    and @model.rules.journeys.follows(owed, doing, after)
}

// `owed` is what's left after this many more slots of the first state's kind.
spec fn has_gone_on(model: Model, first: State, slots: Int, owed: Int) -> Bool {
  model.owed.get(first.owed) is some(before)
    and model.owed.get(owed) is some(after)
    and match model.habits.doings.get(first.kind) {
      some(:travel(_)) => after.size == before.size
        and every to, left in after { left == max(before[to] - slots, 0) }
      some(:at(_, place)) => model.rules.journeys.slots.get(place) == after
      none => false
    }
}

spec fn Lattice.is_episode(self, first: State, last: State) -> Bool {
  last.kind == first.kind
    and first.time <= last.time
    and (every time in first.time..last.time + 1 { can_fill(@model, @recorded, time, first.kind) })
    and has_gone_on(@model, first, last.time - first.time, last.owed)
}

pub spec fn Lattice.is_step(self, from: Int, to: Int) -> Bool {
  match (@points.get(from), @points.get(to)) {
    (some(:start), some(:begins(first))) => first.time == 0 and @can_begin(nothing_owed, first)
    (some(:begins(first)), some(:ends(last))) => @is_episode(first, last)
    (some(:ends(last)), some(:begins(first))) =>
      first.time == last.time + 1 and @can_begin(last.owed, first)
    (some(:ends(last)), some(:finish)) => last.time == @recorded.size - 1
    else => false
  }
}
