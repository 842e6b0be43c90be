// Weighs all the fillings of some slots at once, by working back through their lattice.
import ./day { Doing, Slot }
import ./lattice { Lattice }
import ./model { Model }
import ./weight { Weight }

pub data Weighing { likeliest: List<Doing> }

// The paths from one point to the finish: the heaviest's weight, and the next point on it.
type Ahead { best: Weight, best_next: Size }

// Returns none if the slots have no valid filling.
pub fn weigh(model: Model, slots: [Slot], opens_day: Bool) -> Weighing? {
  lattice = Lattice.new(model, slots, opens_day)
  ahead = look_ahead(lattice)
  if ahead[0].best.is_zero() { return none }
  Weighing { likeliest: likeliest(model, lattice, ahead) }
}

fn look_ahead(lattice: Lattice) -> List<Ahead> {
  finish = lattice.points.size - 1
  var ahead = List.filled(lattice.points.size, Ahead { best: Weight.one(), best_next: finish })
  for point in reverse 0..finish {
    var here = Ahead { best: Weight.zero(), best_next: finish }
    lattice.each_step(point, (next, weight) => {
      best = weight.times(ahead[next].best)
      if best.is_above(here.best) { (here.best, here.best_next) = (best, next) }
    })

    ahead[point] = here
  }

  ahead
}

fn likeliest(model: Model, lattice: Lattice, ahead: [Ahead]) -> List<Doing> {
  var doings = List<Doing>(), point = 0
  while lattice.points[point] is not :finish {
    if lattice.points[point] is :ends(last) {
      doings.grow_to(last.time + 1, model.habits.doings[last.kind])
    }

    point = ahead[point].best_next
  }

  doings
}
