// Why steps that are each right add up to a valid filling.
part of lattice

// The slot fits what was recorded, and if it has a place, nothing was owed there.
spec fn is_sound_slot(rules: Rules, recorded: [Slot], filled: [Slot], time: Int) -> Bool {
  recorded.get(time) is some(slot)
    and filled.get(time) is some(:known(doing))
    and fits(rules, slot, doing)
    and if doing is :at(_, place) {
      place < rules.journeys.slots.size
        and (is_recorded_arrival(recorded, time)
          or rules.journeys.owed_at(filled, time, place) == 0)
    }
}

spec fn is_sound_until(rules: Rules, recorded: [Slot], filled: [Slot], end: Int) -> Bool {
  every time in 0..end { is_sound_slot(rules, recorded, filled, time) }
}

// The filling is sound so far, and owes what the state says.
spec fn Lattice.is_in(self, state: State, filled: [Slot]) -> Bool {
  is_sound_until(@model.rules, @recorded, filled, state.time + 1)
    and @model.owed.get(state.owed) is some(owed)
    and @model.rules.journeys.is_owed(owed, filled, state.time + 1)
}

spec fn Lattice.has_kind(self, filled: [Slot], time: Int, kind: Int) -> Bool {
  filled.get(time) is some(:known(doing)) and @model.habits.doings.get(kind) == doing
}

proof fn beginning_is_sound(lattice: Lattice, before: Int, first: State, filled: [Slot]) {
  require lattice.can_begin(before, first) and lattice.has_kind(filled, first.time, first.kind)
  require is_sound_until(lattice.model.rules, lattice.recorded, filled, first.time)
  require lattice.model.rules.journeys.is_owed(lattice.model.owed[before], filled, first.time)
  claim lattice.is_in(first, filled)
}

proof fn episode_is_sound(lattice: Lattice, first: State, last: State, filled: [Slot]) {
  require lattice.is_episode(first, last) and lattice.is_in(first, filled)
  require every time in first.time..last.time + 1 { lattice.has_kind(filled, time, first.kind) }
  claim lattice.is_in(last, filled)

  journeys = lattice.model.rules.journeys
  if lattice.model.habits.doings[first.kind] is :travel(_) {
    prove every to in 0..journeys.slots.size {
      journeys.owed_at(filled, last.time + 1, to)
        == max(journeys.owed_at(filled, first.time + 1, to) - (last.time - first.time), 0)
    } by {
      travel.travel_pays_off(journeys, filled, first.time + 1, last.time + 1, to)
    }
  }
}

// What's true at the last point of a path, of any filling that starts as the path does.
spec fn Lattice.has_followed(self, path: [Size], filled: [Slot]) -> Bool {
  done = @filling_of(path).size
  match @points.get(path.last() else 0) {
    some(:begins(state) | :ends(state)) => {
      done == state.time + 1 and @is_in(state, filled) and @has_kind(filled, state.time, state.kind)
    }
    some(:finish) =>
      done == @recorded.size and is_sound_until(@model.rules, @recorded, filled, done)
    else => done == 0
  }
}

proof fn path_is_sound(lattice: Lattice, path: [Size], filled: [Slot]) {
  require lattice.is_path(path) and lattice.filling_of(path).is_prefix_of(filled)
  claim lattice.has_followed(path, filled)

  if path.size > 1 {
    path_is_sound(lattice, path[..path.size - 1], filled)
    match (lattice.points[path[path.size - 2]], lattice.points[path[path.size - 1]]) {
      // The first episode begins like any other, with nothing owed.
      (:start, :begins(first)) => beginning_is_sound(lattice, nothing_owed, first, filled)
      (:ends(last), :begins(first)) => beginning_is_sound(lattice, last.owed, first, filled)
      (:begins(first), :ends(last)) => episode_is_sound(lattice, first, last, filled)
      else => {}
    }
  }
}

// Since no stop saves travel, the latest place owes at least as much as any earlier one.
proof fn shortfall_is_owed(
  rules: Rules,
  recorded: [Slot],
  filled: [Slot],
  earlier: Int,
  time: Int,
  to: Int,
) {
  require 0 <= earlier < time <= recorded.size and is_sound_until(rules, recorded, filled, time)
  require every between in earlier + 1..time { not is_anchor(recorded[between]) }
  claim rules.journeys.shortfall(filled, earlier, time, to)
    <= rules.journeys.owed_at(filled, time, to)
  decreases time

  if earlier < time - 1 {
    via = if filled[time - 1] is :known(:at(_, place)) { place } else { to }
    shortfall_is_owed(rules, recorded, filled, earlier, time - 1, via)
  }
}

proof fn sound_is_valid(rules: Rules, recorded: [Slot], filled: [Slot]) {
  require filled.size == recorded.size and is_sound_until(rules, recorded, filled, filled.size)
  claim is_valid(rules, recorded, filled)

  prove every time in 0..filled.size, earlier in 0..time {
    if filled[time] is :known(:at(_, to)) and is_filled_move(recorded, earlier, time) {
      rules.journeys.shortfall(filled, earlier, time, to) <= 0
    }
  } by {
    if filled[time] is :known(:at(_, to)) {
      shortfall_is_owed(rules, recorded, filled, earlier, time, to)
    }
  }
}
