// What the complete diaries teach: how days begin, what follows what, and how long things last.
// An episode is a run of slots with one activity in one place.
import ./day {
  ActivityId, Day, Doing, PeriodMinutes, Time, is_complete, minutes_per_day, slots_per_day,
}
import ./diaries { Diary }
import ./lengths { Lengths, Tally }
import ./rules { Rules }
import ./weight { Weight }

// A position in Habits.doings.
pub type Kind = Size

// The chances for the episodes that begin in one part of the day. Where nothing was seen that would
// change the wider chances, those are shared and not copied.
pub type Period {
  // The chance that each kind is followed by each other one.
  pub readonly successions: List<Frozen<List<Weight>>>,
  // By activity.
  pub readonly lengths: List<Frozen<Lengths>>,
}

pub type Habits {
  // All that the rules allow, and then whatever else somebody recorded.
  pub readonly doings: List<Doing>,
  kinds: Map<Doing, Kind>,
  // The chance that a day opens with each kind.
  pub readonly openings: List<Weight>,
  // By activity. A day's first episode began before the diary did, so it's learned separately.
  pub readonly opening_lengths: List<Frozen<Lengths>>,
  // The day's equal parts, in order. Until it's divided, there's one.
  pub readonly periods: List<Period>,
}
  claim every doing, kind in @kinds { @doings.get(kind) == doing }

pub fn Habits.kind_of(self, doing: Doing) -> Kind {
  claim @doings.get(result) == doing

  @kinds.get(doing) else panic("every doing is in the rules or in a diary that was read")
}

// The chances for an episode that begins at this time, unless it's the day's first.
pub fn Habits.period_at(self, time: Time) -> read Period {
  @periods[period_number(time, @periods.size)]
}

fn period_number(time: Time, periods: Size) -> Size { time * periods / slots_per_day }

type Counts {
  episodes: List<Int>,
  openings: List<Int>,
  opening_lengths: Map<ActivityId, Tally>,
  periods: List<PeriodCounts>,
}

// These have no entry for a kind that nothing followed, or an activity that nobody began.
type PeriodCounts { successions: Map<Kind, List<Int>>, lengths: Map<ActivityId, Tally> }

fn Counts.of(diaries: [Diary], kinds: Map<Doing, Kind>, periods: Size) -> Counts {
  var counts = Counts {
    episodes: List.filled(kinds.size, 0),
    openings: List.filled(kinds.size, 0),
    opening_lengths: Map(),
    periods: List.filled(periods, PeriodCounts { successions: Map(), lengths: Map() }),
  }

  for diary in diaries {
    if is_complete(diary.slots) { counts.add_day(diary.slots, kinds) }
  }

  counts
}

fn Counts.add_day(edit self, day: Day, kinds: Map<Doing, Kind>) {
  var previous: Kind? = none, start = 0
  for episode in day.chunks_by(slot => slot) {
    :known(doing) = episode[0] else panic("only complete diaries are counted")
    kind = kinds.get(doing) else panic("every recorded doing has a kind")
    is_last = start + episode.size == slots_per_day
    @episodes[kind] += 1
    if previous is some(before) {
      edit period = @periods[period_number(start, @periods.size)]
      period.successions.get_or_insert_by(before, () => List.filled(kinds.size, 0))[kind] += 1
      period.lengths
        .get_or_insert_by(doing.activity(), () => Tally.new())
        .add(episode.size, is_last)
    } else {
      @openings[kind] += 1
      @opening_lengths
        .get_or_insert_by(doing.activity(), () => Tally.new())
        .add(episode.size, is_last)
    }

    previous = kind
    start += episode.size
  }
}

// Returns the chance that each kind comes next, given how often it was `seen` to. One imagined
// episode more is shared out by how common each kind is, so that no succession is impossible.
//
// A kind that breaks the rules, and is only in diaries with gaps, mustn't change what's learned. So
// it takes no share from the others, and is as likely as an allowed kind that nobody did.
fn Counts.chances(self, seen: [Int], after: Kind?, allowed_kinds: Size) -> List<Weight> {
  var shares = 0
  for kind, episodes in @episodes {
    if after != kind and (kind < allowed_kinds or episodes > 0) { shares += episodes + 1 }
  }

  total = F64(seen.sum() + 1)
  List.filled_by(seen.size, kind => {
    if after == kind { return Weight.zero() }

    // There are no shares after the one kind that a survey knows.
    imagined = if shares == 0 { 1.0 } else { F64(@episodes[kind] + 1) / F64(shares) }
    Weight.of_chance((F64(seen[kind]) + imagined) / total)
  })
}

fn list_doings(rules: Rules, diaries: [Diary]) -> List<Doing> {
  var doings = Set.of(rules.allowed())
  for diary in diaries {
    for slot in diary.slots {
      if slot is :known(doing) { doings.add(doing) }
    }
  }

  doings.keys()
}

pub fn Habits.learn(rules: Rules, diaries: [Diary]) -> Habits {
  doings = list_doings(rules, diaries)
  var kinds = Map<Doing, Kind>()
  for kind, doing in doings { kinds[doing] = kind }

  counts = Counts.of(diaries, kinds, periods: 1)
  all_day = counts.periods[0]
  allowed = rules.allowed().size
  (no_successions, no_lengths) = (List.filled(doings.size, 0), Tally.new())
  successions = List.filled_by(doings.size, kind => {
    Frozen.of(counts.chances(all_day.successions.get(kind) else no_successions, kind, allowed))
  })

  lengths = List.filled_by(rules.activities.size, activity => {
    Frozen.of(Lengths.new((all_day.lengths.get(activity) else no_lengths).odds()))
  })

  Habits {
    doings,
    kinds,
    openings: counts.chances(counts.openings, none, allowed),
    opening_lengths: lengths_learned_again(lengths, counts.opening_lengths),
    periods: [Period { successions, lengths }],
  }
}

// Divides the day, and learns each period's chances again. The first episode's stay as they are.
pub fn Habits.by_period(self, diaries: [Diary], minutes: PeriodMinutes) -> Habits {
  require @periods.size == 1

  counts = Counts.of(diaries, @kinds, periods: minutes_per_day / minutes)
  Habits { ..self, periods: counts.periods.map(seen => @periods[0].learned_again(seen)) }
}

// Learns every chance again, from one group's diaries.
pub fn Habits.for_group(self, diaries: [Diary]) -> Habits {
  counts = Counts.of(diaries, @kinds, @periods.size)
  Habits {
    ..self,
    openings: chances_learned_again(@openings, counts.openings),
    opening_lengths: lengths_learned_again(@opening_lengths, counts.opening_lengths),
    periods: List.filled_by(@periods.size, at => @periods[at].learned_again(counts.periods[at])),
  }
}

fn Period.learned_again(self, seen: PeriodCounts) -> Period {
  var successions = copy @successions
  for kind, followers in seen.successions {
    successions[kind] = Frozen.of(chances_learned_again(@successions[kind].value, followers))
  }

  Period { successions, lengths: lengths_learned_again(@lengths, seen.lengths) }
}

// The one imagined episode is shared out by the wider chances, so nothing becomes impossible.
fn chances_learned_again(wider: [Weight], seen: [Int]) -> List<Weight> {
  total = F64(seen.sum() + 1)
  List.filled_by(wider.size, kind => {
    if wider[kind].is_zero() { return Weight.zero() }  // A kind never follows itself.
    Weight.of_chance((F64(seen[kind]) + wider[kind].share_of(Weight.one())) / total)
  })
}

fn lengths_learned_again(
  wider: [Frozen<Lengths>],
  seen: Map<ActivityId, Tally>,
) -> List<Frozen<Lengths>> {
  var lengths = copy wider
  for activity, tally in seen {
    lengths[activity] = Frozen.of(wider[activity].learned_again(tally))
  }

  lengths
}
