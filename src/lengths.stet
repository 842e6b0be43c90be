// How long an activity's episodes last. This is learned a slot at a time, as the chance of stopping
// after each length, so an episode that the end of the day cuts short isn't taken to have stopped.
import ./day { Time, slots_per_day }
import ./weight { Weight }

// The chances of stopping and of going on. Each is worked out by itself, since 1 - x loses digits.
pub type Odds { stop: F64, go_on: F64 }

// Gives the prior odds as much say as one episode, so that no length is impossible.
fn smoothed(stopped: Int, went_on: Int, prior: Odds) -> Odds {
  episodes = F64(stopped + went_on + 1)
  Odds {
    stop: (F64(stopped) + prior.stop) / episodes,
    go_on: (F64(went_on) + prior.go_on) / episodes,
  }
}

// For each length, how many episodes stopped there and how many went on.
pub type Tally { stopped: List<Int>, went_on: List<Int> }

pub fn Tally.new() -> Tally {
  Tally { stopped: List.filled(slots_per_day + 1, 0), went_on: List.filled(slots_per_day + 1, 0) }
}

pub fn Tally.add(edit self, length: Time, is_cut_short: Bool) {
  for shorter in 1..length { @went_on[shorter] += 1 }
  if not is_cut_short { @stopped[length] += 1 }
}

// Where few episodes got as far as some length, the odds there lean on those over all lengths.
pub fn Tally.odds(self) -> List<Odds> {
  overall = smoothed(@stopped.sum(), @went_on.sum(), Odds { stop: 0.5, go_on: 0.5 })
  @odds_leaning_on(List.filled(slots_per_day + 1, overall))
}

pub fn Tally.odds_leaning_on(self, priors: [Odds]) -> List<Odds> {
  List.filled_by(slots_per_day + 1, at => smoothed(@stopped[at], @went_on[at], priors[at]))
}

// The chance of each length, in slots.
pub type Lengths {
  odds: List<Odds>,
  pub readonly exactly: List<Weight>,
  pub readonly at_least: List<Weight>,
}

// Learns the odds again from some of the episodes, leaning on these.
pub fn Lengths.learned_again(self, tally: Tally) -> Lengths {
  Lengths.new(tally.odds_leaning_on(@odds))
}

pub fn Lengths.new(take odds: List<Odds>) -> Lengths {
  var exactly: List<Weight> = [Weight.zero()], at_least: List<Weight> = [Weight.one()]
  var reached = Weight.one()
  for length in 1..=slots_per_day {
    at_least.push(reached)
    exactly.push(reached.times(Weight.of_chance(odds[length].stop)))
    reached = reached.times(Weight.of_chance(odds[length].go_on))
  }

  Lengths { odds, exactly, at_least }
}
