// All the valid fillings of some slots, as the paths through a graph. Each episode of a filling
// takes two steps: one to where it begins, and one to where it ends. A filling's weight is the
// product of its steps' weights. Every step leads to a point with a higher number.
import ./day { Slot, Time }
import ./habits { Kind }
import ./model { Model, OwedId, nothing_owed }
import ./rules { Rules }
import ./stretches { has_activity_and_place, is_anchor }
import ./travel { is_too_soon }
import ./validity { fits, is_filled_move, is_valid }
import ./weight { Weight }

part proofs/lattice, proofs/paths

// What's true once the slot at `time` has passed.
pub data State { time: Size, kind: Kind, owed: OwedId }

// An episode `begins` in its first slot, and `ends` in its last.
pub type Point = start | begins(State) | ends(State) | finish

// The points of one slot.
type Layer {
  kinds: List<Kind>,
  // By kind, the number of its first point, or none if the kind can't fill this slot.
  first_points: List<Size?>,
  // The whole way to this slot was recorded, so the rule on travel has no say in it.
  is_recorded_arrival: Bool,
}

pub type Lattice {
  model: read Model,
  recorded: [Slot],
  start: Time,  // When the first of those slots is.
  layers: List<Layer>,
  pub readonly points: List<Point>,
}
  claim @layers.size == @recorded.size > 0
  claim @points.first() == :start and @points.last() == :finish
  claim has_known_debts(@model, @points)
  claim every time, layer in @layers { is_layer(@model, @recorded, @points, time, layer) }

pub fn Lattice.new(model: Model, slots: [Slot], start: Time) -> Lattice {
  require not slots.is_empty()
  claim identical(result.model, model) and result.recorded == slots

  var layers = List<Layer>(), points: List<Point> = [:start], has_gap = false
  for time, slot in slots {
    invariant layers.size == time and points.first() == :start
    invariant has_known_debts(model, points)
    invariant has_gap or has_no_open_gap(slots, time)

    // The layers so far stay right, since points are only added at the end.
    invariant every done, layer in layers { is_layer(model, slots, points, done, layer) }

    kinds = model.rules.choices(slot).map(doing => model.habits.kind_of(doing))
    var first_points = List<Size?>.filled(model.habits.doings.size, none)
    prove every kind in kinds { can_fill(model, slots, time, kind) }
    for kind in kinds {
      invariant are_first_points(model, slots, points, time, first_points)

      first_points[kind] = points.size
      add_points(edit points, model, time, kind)
    }

    at_anchor = has_activity_and_place(slot)
    layers.push(Layer { kinds, first_points, is_recorded_arrival: at_anchor and not has_gap })
    has_gap = slot is not :known(_) or (has_gap and not at_anchor)
  }

  points.push(:finish)
  Lattice { model, recorded: slots, start, layers, points }
}

// At a place, what's owed follows from the place. On a journey it could be anything.
fn add_points(edit points: List<Point>, model: Model, time: Size, kind: Kind) {
  claim (old points).is_prefix_of(points)
  claim if has_known_debts(model, old points) { has_known_debts(model, points) }
  claim has_points(model, points, (old points).size, time, kind)

  if model.habits.doings[kind] is :travel(_) {
    for owed in 0..model.steps.size {
      invariant (old points).is_prefix_of(points) and points.size == (old points).size + 2 * owed

      add_pair(edit points, State { time, kind, owed })
    }
  } else {
    owed = model.steps[nothing_owed][kind] else panic("whoever owes nothing can be anywhere")
    add_pair(edit points, State { time, kind, owed })
  }
}

fn add_pair(edit points: List<Point>, state: State) {
  points.push(:begins(state))
  points.push(:ends(state))
}

// Returns the number of the point where an episode begins in this state, in the order that
// `add_points` gave them. The next point is where one ends in it.
fn Lattice.beginning(self, state: State) -> Size? {
  claim if result is not none { can_fill(@model, @recorded, state.time, state.kind) }
  claim if result is some(number) and state.owed < @model.owed.size { @is_pair_for(number, state) }

  first = try @layers[state.time].first_points[state.kind]
  if @model.habits.doings[state.kind] is :travel(_) { first + 2 * state.owed } else { first }
}

// Passes the number of each point that's one step on from this one, and that step's weight.
pub fn Lattice.each_step(self, from: Size, visit: fn(Size, Weight)) {
  match @points[from] {
    :start => @each_beginning(0, nothing_owed, @model.habits.openings, visit)
    :begins(state) => @each_ending(state, visit)
    :ends(state) if state.time == @layers.size - 1 => visit(@points.size - 1, Weight.one())
    :ends(state) => {
      period = @model.habits.period_at(@start + state.time + 1)
      @each_beginning(state.time + 1, state.owed, period.successions[state.kind].value, visit)
    }
    :finish => {}
  }
}

fn Lattice.each_beginning(
  self,
  time: Size,
  owed: OwedId,
  chances: [Weight],
  visit: fn(Size, Weight),
) {
  layer = @layers[time]
  steps = @model.steps[if layer.is_recorded_arrival { nothing_owed } else { owed }]
  for kind in layer.kinds {
    if chances[kind].is_zero() { continue }
    state = State { time, kind, owed: steps[kind] else continue }
    visit(@beginning(state) else panic("a layer has points for its kinds"), chances[kind])
  }
}

fn Lattice.each_ending(self, first: State, visit: fn(Size, Weight)) {
  habits = @model.habits
  activity = habits.doings[first.kind].activity()
  by_activity = if @start + first.time == 0 {
    habits.opening_lengths[..]
  } else {
    habits.period_at(@start + first.time).lengths[..]
  }

  lengths = by_activity[activity]
  var owed = first.owed
  for time in first.time..@layers.size {
    invariant every done in first.time..time { can_fill(@model, @recorded, done, first.kind) }
    invariant if first.owed < @model.owed.size and habits.doings[first.kind] is :travel(_) {
      has_gone_on(@model, first, time - first.time, owed)
    }

    beginning = @beginning(State { time, kind: first.kind, owed }) else return
    length = time - first.time + 1

    // Nobody knows when the last episode stopped.
    is_last = time == @layers.size - 1
    visit(beginning + 1, if is_last { lengths.at_least[length] } else { lengths.exactly[length] })
    owed = @model.steps[owed][first.kind] else panic("an episode can always go on")
  }
}

// Returns the points that `each_step` passes. Only claims use it, since they can't name a callback.
pub fn Lattice.next_points(self, from: Size) -> List<Size> {
  claim every next in result { @is_step(from, next) }

  var points = List<Size>()
  @each_step(from, (next, _) => {
    invariant every found in points { @is_step(from, found) }

    points.push(next)
  })

  points
}

// The points are joined by steps, and lead on from the start.
spec fn Lattice.is_path(self, path: [Size]) -> Bool {
  path.first() == 0 and every at in 1..path.size { @is_step(path[at - 1], path[at]) }
}

// Each point fills the slots up to its own with its kind.
spec fn Lattice.filling_of(self, path: [Size]) -> [Slot] {
  last = path.last() else return []
  before = @filling_of(path[..path.size - 1])
  some(:begins(state) | :ends(state)) = @points.get(last) else return before
  doing = @model.habits.doings.get(state.kind) else return before
  before + range_list(before.size, state.time + 1).map(_ => Slot.known(doing))
}

// So the expected minutes, which sum over these paths, count no filling that breaks a rule.
pub proof fn every_path_is_valid(lattice: Lattice, path: [Size]) {
  require lattice.is_path(path) and lattice.points.get(path[path.size - 1]) == :finish
  claim is_valid(lattice.model.rules, lattice.recorded, lattice.filling_of(path))

  filled = lattice.filling_of(path)
  path_is_sound(lattice, path, filled)
  sound_is_valid(lattice.model.rules, lattice.recorded, filled)
}
