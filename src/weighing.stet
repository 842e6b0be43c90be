// Weighs all the fillings of some slots at once, by working back through their lattice.
import ./day { Doing, Slot, Time }
import ./lattice { Lattice }
import ./model { Model }
import ./weight { Weight }

pub data Weighing {
  likeliest: List<Doing>,
  // By activity, its mean number of slots over all fillings, among those with no recorded activity.
  expected_slots: List<F64>,
}

// The paths from one point to the finish: their total weight, the heaviest one's weight, and the
// next point on that one.
type Ahead { total: Weight, best: Weight, best_next: Size }

// The slots begin at `start`. Returns none if they have no valid filling.
pub fn weigh(model: Model, slots: [Slot], start: Time) -> Weighing? {
  lattice = Lattice.new(model, slots, start)
  ahead = look_ahead(lattice)
  if ahead[0].total.is_zero() { return none }
  Weighing {
    likeliest: likeliest(model, lattice, ahead),
    expected_slots: expected_slots(model, slots, lattice, ahead),
  }
}

fn look_ahead(lattice: Lattice) -> List<Ahead> {
  finish = lattice.points.size - 1
  at_finish = Ahead { total: Weight.one(), best: Weight.one(), best_next: finish }
  var ahead = List.filled(lattice.points.size, at_finish)
  for point in reverse 0..finish {
    var here = Ahead { total: Weight.zero(), best: Weight.zero(), best_next: finish }
    lattice.each_step(point, (next, weight) => {
      here.total = here.total.plus(weight.times(ahead[next].total))
      best = weight.times(ahead[next].best)
      if best.is_above(here.best) { (here.best, here.best_next) = (best, next) }
    })

    ahead[point] = here
  }

  ahead
}

fn likeliest(model: Model, lattice: Lattice, ahead: [Ahead]) -> List<Doing> {
  var doings = List<Doing>(), point = 0
  while lattice.points[point] is not :finish {
    if lattice.points[point] is :ends(last) {
      doings.grow_to(last.time + 1, model.habits.doings[last.kind])
    }

    point = ahead[point].best_next
  }

  doings
}

// Passes a probability of 1 forward from the start, splitting it at each point by the weight that
// lies along each step. What flows through an episode is the chance that the filling has it.
fn expected_slots(model: Model, slots: [Slot], lattice: Lattice, ahead: [Ahead]) -> List<F64> {
  var unrecorded_before: List<Int> = [0]
  for time, slot in slots {
    unrecorded_before.push(unrecorded_before[time] + Int(slot.activity() is none))
  }

  var expected = List.filled(model.rules.activities.size, 0.0)
  var chances = List.filled(lattice.points.size, 0.0)
  chances[0] = 1.0
  for number, point in lattice.points {
    if chances[number] == 0.0 { continue }
    lattice.each_step(number, (next, weight) => {
      flow = chances[number] * weight.times(ahead[next].total).share_of(ahead[number].total)
      chances[next] += flow
      if point is :begins(first) and lattice.points[next] is :ends(last) {
        filled = unrecorded_before[last.time + 1] - unrecorded_before[first.time]
        expected[model.habits.doings[first.kind].activity()] += flow * F64(filled)
      }
    })
  }

  expected
}
