// The rules and the habits of one survey, with the rule on travel worked out ahead as a table.
import ./day { Doing, PeriodMinutes }
import ./diaries { Diary }
import ./habits { Habits }
import ./rules { Rules }
import ./travel { Journeys, Owed, is_too_soon }

// A position in Model.owed.
pub type OwedId = Size

pub const nothing_owed = 0

pub type Model {
  pub readonly rules: Rules,
  pub readonly habits: Habits,
  // All that anyone can come to owe.
  pub readonly owed: List<Owed>,
  // `steps[owed][kind]` is what's owed after one more slot, or none if that slot comes too soon.
  pub readonly steps: List<List<OwedId?>>,
}
  claim @steps.size == @owed.size > 0
  claim @rules.journeys.is_owed(@owed[nothing_owed], [], 0)
  claim every id, row in @steps { is_row(@rules.journeys, @habits.doings, @owed, id, row) }

// The row has what the rule on travel gives for each doing, after `owed[id]`.
pub spec fn is_row(
  journeys: Journeys,
  doings: [Doing],
  owed: [Owed],
  id: Int,
  row: [OwedId?],
) -> Bool {
  0 <= id < owed.size and row.size == doings.size and every kind, step in row {
    match step {
      none => is_too_soon(owed[id], doings[kind])
      some(next) => {
        not is_too_soon(owed[id], doings[kind])
          and next < owed.size
          and journeys.follows(owed[id], doings[kind], owed[next])
      }
    }
  }
}

pub fn Model.learn(rules: Rules, diaries: [Diary], period: PeriodMinutes? = none) -> Model {
  claim identical(result.rules, rules)

  all_day = Habits.learn(rules, diaries)
  habits = if period is some(minutes) { all_day.by_period(diaries, minutes) } else { all_day }
  var found: List<Owed> = [rules.journeys.nothing_owed()]
  var ids: Map<Owed, OwedId> = Map.of_pairs([(found[0], nothing_owed)])
  var steps = List<List<OwedId?>>()
  while steps.size < found.size {
    invariant every owed, id in ids { found.get(id) == owed }

    // The rows so far stay right, since `found` only grows.
    invariant every id, row in steps { is_row(rules.journeys, habits.doings, found, id, row) }

    var row = List<OwedId?>()
    for kind, doing in habits.doings {
      invariant every owed, id in ids { found.get(id) == owed }
      invariant is_row(rules.journeys, habits.doings[..kind], found, steps.size, row)

      owed = rules.journeys.step(found[steps.size], doing) else {
        row.push(none)
        continue
      }

      id = copy ids.get_or_insert(owed, found.size)
      if id == found.size { found.push(owed) }
      row.push(id)
    }

    steps.push(row)
  }

  Model { rules, habits, owed: found, steps }
}

// The diaries have to be among those that this model was learned from.
pub fn Model.for_group(self, diaries: [Diary]) -> Model {
  claim identical(result.rules, @rules)

  Model { ..self, habits: @habits.for_group(diaries) }
}
