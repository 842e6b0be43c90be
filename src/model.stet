// The rules and the habits of one survey, with the rule on travel worked out ahead as a table.
import ./diaries { Diary }
import ./habits { Habits }
import ./rules { Rules }
import ./travel { Owed }

// Stands for one value of travel.Owed.
pub type OwedId = Size

pub const nothing_owed = 0

pub type Model {
  pub readonly rules: Rules,
  pub readonly habits: Habits,
  // `steps[owed][kind]` is what's owed after one more slot, or none if that slot comes too soon.
  pub readonly steps: List<List<OwedId?>>,
}

pub fn Model.learn(rules: Rules, diaries: [Diary]) -> Model {
  habits = Habits.learn(rules, diaries)
  var found: List<Owed> = [rules.journeys.nothing_owed()]
  var ids: Map<Owed, OwedId> = Map.of_pairs([(found[0], nothing_owed)])
  var steps = List<List<OwedId?>>()
  while steps.size < found.size {
    var row = List<OwedId?>()
    for doing in habits.doings {
      owed = rules.journeys.step(found[steps.size], doing) else {
        row.push(none)
        continue
      }

      id = copy ids.get_or_insert(owed, found.size)
      if id == found.size { found.push(owed) }
      row.push(id)
    }

    steps.push(row)
  }

  Model { rules, habits, steps }
}
