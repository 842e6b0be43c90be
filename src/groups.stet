// The groups of diaries that are filled from their own habits, and that have their own means.
import parallel
import ./completion { Completion, complete, has_reviews_of }
import ./day { is_complete }
import ./diaries { Diary }
import ./means { Mean, Member, weighted_means }
import ./model { Model }
import ./rules { Rules }
import ./survey_weight { as_whole_numbers }

// `positions` are those of its diaries in the survey.
pub data Group { name: Text, positions: List<Size> }

pub data GroupMeans { name: Text, diaries: Size, means: List<Mean> }

pub fn whole_survey(diaries: [Diary]) -> Group {
  Group { name: "", positions: List.filled_by(diaries.size, position => position) }
}

// Returns the groups in the order of their first diaries. Unless a column gave them, there are
// none.
pub fn find_groups(diaries: [Diary]) -> List<Group> {
  whole_survey(diaries).positions
    .filter(position => not diaries[position].group.is_empty())
    .group_by(position => copy diaries[position].group)
    .map((name, positions) => Group { name, positions })
}

pub fn Group.count_complete(self, diaries: [Diary]) -> Size {
  @positions.count(position => is_complete(diaries[position].slots))
}

pub fn Group.weighs_nothing(self, diaries: [Diary]) -> Bool {
  @positions.all(position => diaries[position].weight.is_zero())
}

// Returns a completion for each diary, in the survey's order.
pub fn complete_survey(model: Model, diaries: [Diary], groups: [Group]) -> List<Completion> {
  claim result.size == diaries.size
  claim every at, completion in result {
    has_reviews_of(model.rules, diaries[at].slots, completion)
  }

  if groups.is_empty() { return complete_all(model, diaries) }
  complete_by_group(model, diaries, groups)
}

// A group's chances can be large, so they're only kept while its diaries are filled.
fn complete_by_group(model: Model, diaries: [Diary], groups: [Group]) -> List<Completion> {
  claim result.size == diaries.size
  claim every at, completion in result {
    has_reviews_of(model.rules, diaries[at].slots, completion)
  }

  by_group = parallel.map(groups, group => group.complete_members(model, diaries))
  var completions = List<Completion?>.filled(diaries.size, none)
  for number, of_group in take by_group {
    invariant are_in_place(model.rules, diaries, completions)

    for member, completion in take of_group {
      invariant are_in_place(model.rules, diaries, completions)

      completions[groups[number].positions[member]] = completion
    }
  }

  var in_order = List<Completion>()
  for completion in take completions {
    in_order.push(completion else panic("every diary has a group"))
  }

  in_order
}

spec fn are_in_place(rules: Rules, diaries: [Diary], completions: [Completion?]) -> Bool {
  completions.size == diaries.size and every at, found in completions {
    if found is some(completion) { has_reviews_of(rules, diaries[at].slots, completion) }
  }
}

fn Group.complete_members(self, model: Model, diaries: [Diary]) -> List<Completion> {
  members = @positions.map(position => diaries[position])
  if 0 < @count_complete(diaries) < members.size {
    complete_all(model.for_group(members), members)
  } else {
    complete_all(model, members)  // There's nothing to learn from, or nothing to fill.
  }
}

fn complete_all(model: Model, diaries: [Diary]) -> List<Completion> {
  claim result.size == diaries.size
  claim every at, completion in result {
    has_reviews_of(model.rules, diaries[at].slots, completion)
  }

  parallel.map(diaries, diary => complete(model, diary.slots))
}

pub fn Group.means(
  self,
  diaries: [Diary],
  completions: [Completion],
  activities: Size,
) -> GroupMeans {
  weights = as_whole_numbers(@positions.map(position => diaries[position].weight))
  members = List.filled_by(weights.size, member => Member {
    weight: weights[member],
    minutes: completions[@positions[member]].minutes,
  })

  GroupMeans { name: @name, diaries: members.size, means: weighted_means(members, activities) }
}
