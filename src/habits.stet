// What the complete diaries teach: how days begin, what follows what, and how long things last.
// An episode is a run of slots with one activity in one place.
import ./day { Day, Doing, is_complete }
import ./diaries { Diary }
import ./lengths { Lengths, Tally }
import ./rules { Rules }
import ./weight { Weight }

// A position in Habits.doings.
pub type Kind = Size

pub type Habits {
  // All that the rules allow, and then whatever else somebody recorded.
  pub readonly doings: List<Doing>,
  kinds: Map<Doing, Kind>,
  // The chance that a day opens with each kind, and that each kind is followed by each other one.
  pub readonly openings: List<Weight>,
  pub readonly successions: List<List<Weight>>,
  // By activity. A day's first episode began before the diary did, so it's learned separately.
  pub readonly lengths: List<Lengths>,
  pub readonly opening_lengths: List<Lengths>,
}
  claim every doing, kind in @kinds { @doings.get(kind) == doing }

pub fn Habits.kind_of(self, doing: Doing) -> Kind {
  claim @doings.get(result) == doing

  @kinds.get(doing) else panic("every doing is in the rules or in a diary that was read")
}

type Counts {
  episodes: List<Int>,
  openings: List<Int>,
  successions: List<List<Int>>,
  lengths: List<Tally>,
  opening_lengths: List<Tally>,
}

fn Counts.new(kinds: Size, activities: Size) -> Counts {
  Counts {
    episodes: List.filled(kinds, 0),
    openings: List.filled(kinds, 0),
    successions: List.filled(kinds, List.filled(kinds, 0)),
    lengths: List.filled(activities, Tally.new()),
    opening_lengths: List.filled(activities, Tally.new()),
  }
}

fn Counts.add_day(edit self, day: Day, kinds: Map<Doing, Kind>) {
  episodes = day.chunks_by(slot => slot)
  var previous: Kind? = none
  for position, episode in episodes {
    :known(doing) = episode[0] else panic("only complete diaries are counted")
    kind = kinds.get(doing) else panic("every recorded doing has a kind")
    is_last = position == episodes.size - 1
    @episodes[kind] += 1
    if previous is some(before) {
      @successions[before][kind] += 1
      @lengths[doing.activity()].add(episode.size, is_last)
    } else {
      @openings[kind] += 1
      @opening_lengths[doing.activity()].add(episode.size, is_last)
    }

    previous = kind
  }
}

// Returns the chance that each kind comes next, given how often it was `seen` to. One imagined
// episode more is shared out by how common each kind is, so that no succession is impossible.
//
// A kind that breaks the rules, and is only in diaries with gaps, mustn't change what's learned. So
// it takes no share from the others, and is as likely as an allowed kind that nobody did.
fn Counts.chances(self, seen: [Int], after: Kind?, allowed_kinds: Size) -> List<Weight> {
  var shares = 0
  for kind, episodes in @episodes {
    if after != kind and (kind < allowed_kinds or episodes > 0) { shares += episodes + 1 }
  }

  total = F64(seen.sum() + 1)
  List.filled_by(seen.size, kind => {
    if after == kind { return Weight.zero() }

    // There are no shares after the one kind that a survey knows.
    imagined = if shares == 0 { 1.0 } else { F64(@episodes[kind] + 1) / F64(shares) }
    Weight.of_chance((F64(seen[kind]) + imagined) / total)
  })
}

fn list_doings(rules: Rules, diaries: [Diary]) -> List<Doing> {
  var doings = Set.of(rules.allowed())
  for diary in diaries {
    for slot in diary.slots {
      if slot is :known(doing) { doings.add(doing) }
    }
  }

  doings.keys()
}

pub fn Habits.learn(rules: Rules, diaries: [Diary]) -> Habits {
  doings = list_doings(rules, diaries)
  var kinds = Map<Doing, Kind>()
  for kind, doing in doings { kinds[doing] = kind }

  var counts = Counts.new(doings.size, rules.activities.size)
  for diary in diaries {
    if is_complete(diary.slots) { counts.add_day(diary.slots, kinds) }
  }

  allowed = rules.allowed().size
  odds = counts.lengths.map(tally => tally.odds())
  Habits {
    doings,
    kinds,
    openings: counts.chances(counts.openings, none, allowed),
    successions: List.filled_by(doings.size, kind => {
      counts.chances(counts.successions[kind], kind, allowed)
    }),
    lengths: odds.map(by_length => Lengths.new(by_length)),
    opening_lengths: List.filled_by(odds.size, activity => {
      Lengths.new(counts.opening_lengths[activity].odds_leaning_on(odds[activity]))
    }),
  }
}
