// A slow and obvious version of the rules, which shares no logic with the program.
import ./day { Doing, Slot }
import ./habits { Habits }
import ./weight { Weight }
import ./worlds { World }

pub fn activity_of(doing: Doing) -> Int {
  match doing {
    :at(activity, _) | :travel(activity) => activity
  }
}

fn candidates(allowed: [Doing], slot: Slot) -> List<Doing> {
  match slot {
    :known(doing) => [doing]
    :only_activity(activity) => allowed.filter(doing => activity_of(doing) == activity)
    :only_place(place) => allowed.filter(doing => doing is :at(_, here) and here == place)
    :blank => allowed
  }
}

// Looks back from the last slot that's been chosen, as far as a slot that was wholly recorded at a
// place. A move is only the filling's doing if some slot along it was filled.
fn arrives_in_time(world: World, recorded: [Slot], chosen: [Doing]) -> Bool {
  last = chosen.size - 1
  :at(_, to) = chosen[last] else return true
  var minutes = 0, is_filled = recorded[last] is not :known(_)
  for time in reverse 0..last {
    if recorded[time] is not :known(_) { is_filled = true }
    match chosen[time] {
      :travel(_) => minutes += 10
      :at(_, from) => if is_filled and minutes < world.minutes[from][to] { return false }
    }

    if recorded[time] is :known(:at(_, _)) { break }
  }

  true
}

pub fn valid_fillings(world: World, recorded: [Slot]) -> List<List<Doing>> {
  var fillings: List<List<Doing>> = [[]]
  for slot in recorded {
    fillings = fillings
      .flat_map(chosen => candidates(world.allowed, slot).map(doing => chosen + [doing]))
      .filter(chosen => arrives_in_time(world, recorded, chosen))
  }

  fillings
}

// Multiplies the learned chances of one filling's episodes, which habits.tests checks by hand.
pub fn weight_of(habits: Habits, filling: [Doing], start: Int) -> F64 {
  episodes = filling.chunks_by(doing => doing)
  var product = 1.0, time = start
  for position, episode in episodes {
    period = habits.periods[time / (144 / habits.periods.size)]
    kind = habits.kind_of(episode[0])
    chance = if position == 0 {
      habits.openings[kind]
    } else {
      period.successions[habits.kind_of(episodes[position - 1][0])].value[kind]
    }

    activity = activity_of(episode[0])
    lengths = if time == 0 { habits.opening_lengths[activity] } else { period.lengths[activity] }

    is_last = position == episodes.size - 1
    length = if is_last { lengths.at_least[episode.size] } else { lengths.exactly[episode.size] }
    product *= chance.share_of(Weight.one()) * length.share_of(Weight.one())
    time += episode.size
  }

  product
}

// What a run of slots comes to, over all its valid fillings.
pub data Outcome { minutes: List<F64>, heaviest: F64 }

pub fn outcome_of(world: World, habits: Habits, recorded: [Slot], start: Int) -> Outcome {
  var total = 0.0, heaviest = 0.0, minutes = List.filled(7, 0.0)
  for filling in valid_fillings(world, recorded) {
    weight = weight_of(habits, filling, start)
    total += weight
    if weight > heaviest { heaviest = weight }
    for doing in filling { minutes[activity_of(doing)] += 10.0 * weight }
  }

  Outcome { minutes: minutes.map(sum => sum / total), heaviest }
}

// Whether this slot lies between two wholly recorded places, or ends of the day, that no valid
// filling connects.
pub fn is_for_review(world: World, day: [Slot], time: Int) -> Bool {
  if day[time] is :known(:at(_, _)) { return false }
  var first = time, last = time
  while first > 0 and day[first] is not :known(:at(_, _)) { first -= 1 }
  while last < day.size - 1 and day[last] is not :known(:at(_, _)) { last += 1 }
  valid_fillings(world, day[first..last + 1]).is_empty()
}
