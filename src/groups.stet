// The groups of diaries that are filled from their own habits, and that have their own means.
import parallel
import ./filled_day { FilledDay, fill_day, has_reviews_of }
import ./day { is_complete }
import ./diaries { Diary }
import ./means { Means, Member, weighted_means }
import ./model { Model }
import ./rules { Rules }
import ./survey_weight { as_whole_numbers }

// `positions` are those of its diaries in the survey.
pub data Group { name: Text, positions: List<Size> }

pub data GroupMeans { name: Text, diaries: Size, means: Means }

pub fn whole_survey(diaries: [Diary]) -> Group {
  Group { name: "", positions: List.filled_by(diaries.size, position => position) }
}

// Returns the groups in the order of their first diaries. Unless a column gave them, there are
// none.
pub fn find_groups(diaries: [Diary]) -> List<Group> {
  whole_survey(diaries).positions
    .filter(position => not diaries[position].group.is_empty())
    .group_by(position => copy diaries[position].group)
    .map((name, positions) => Group { name, positions })
}

pub fn Group.count_complete(self, diaries: [Diary]) -> Size {
  @positions.count(position => is_complete(diaries[position].slots))
}

pub fn Group.weighs_nothing(self, diaries: [Diary]) -> Bool {
  @positions.all(position => diaries[position].weight.is_zero())
}

// Returns a filled day for each diary, in the survey's order.
pub fn fill_survey(model: Model, diaries: [Diary], groups: [Group]) -> List<FilledDay> {
  claim result.size == diaries.size
  claim every at, filled_day in result {
    has_reviews_of(model.rules, diaries[at].slots, filled_day)
  }

  if groups.is_empty() { return fill_all(model, diaries) }
  fill_by_group(model, diaries, groups)
}

// A group's chances can be large, so they're only kept while its diaries are filled.
fn fill_by_group(model: Model, diaries: [Diary], groups: [Group]) -> List<FilledDay> {
  claim result.size == diaries.size
  claim every at, filled_day in result {
    has_reviews_of(model.rules, diaries[at].slots, filled_day)
  }

  by_group = parallel.map(groups, group => group.fill_members(model, diaries))
  var filled_days = List<FilledDay?>.filled(diaries.size, none)
  for number, of_group in take by_group {
    invariant are_in_place(model.rules, diaries, filled_days)

    for member, filled_day in take of_group {
      invariant are_in_place(model.rules, diaries, filled_days)

      filled_days[groups[number].positions[member]] = filled_day
    }
  }

  var in_order = List<FilledDay>()
  for filled_day in take filled_days {
    in_order.push(filled_day else panic("every diary has a group"))
  }

  in_order
}

spec fn are_in_place(rules: Rules, diaries: [Diary], filled_days: [FilledDay?]) -> Bool {
  filled_days.size == diaries.size and every at, found in filled_days {
    if found is some(filled_day) { has_reviews_of(rules, diaries[at].slots, filled_day) }
  }
}

fn Group.fill_members(self, model: Model, diaries: [Diary]) -> List<FilledDay> {
  members = @positions.map(position => diaries[position])
  if 0 < @count_complete(diaries) < members.size {
    fill_all(model.for_group(members), members)
  } else {
    fill_all(model, members)  // There's nothing to learn from, or nothing to fill.
  }
}

fn fill_all(model: Model, diaries: [Diary]) -> List<FilledDay> {
  claim result.size == diaries.size
  claim every at, filled_day in result {
    has_reviews_of(model.rules, diaries[at].slots, filled_day)
  }

  parallel.map(diaries, diary => fill_day(model, diary.slots))
}

pub fn Group.means(
  self,
  diaries: [Diary],
  filled_days: [FilledDay],
  activities: Size,
) -> GroupMeans {
  weights = as_whole_numbers(@positions.map(position => diaries[position].weight))
  members = List.filled_by(weights.size, member => Member {
    weight: weights[member],
    minutes: filled_days[@positions[member]].minutes,
  })

  GroupMeans { name: @name, diaries: members.size, means: weighted_means(members, activities) }
}
