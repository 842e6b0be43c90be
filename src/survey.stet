// A survey that's ready to be filled, and the steps from there to its results.
import parallel
import ./day { PeriodMinutes, is_complete }
import ./diaries { Diary }
import ./gaps { count_gaps }
import ./given_places { with_given_places }
import ./groups { Group, fill_survey, find_groups, whole_survey }
import ./model { Model }
import ./reports { DiaryResult, Results }
import ./rules { Rules }

pub type Survey {
  pub readonly rules: Rules,

  // The diaries as they were written. Only the reports need these.
  recorded: List<Diary>,

  // The same diaries with their certain and usual places, which count as recorded from here on.
  diaries: List<Diary>,

  // This is empty unless a column gives the groups.
  groups: List<Group>,
}

pub data SurveyError { message: Text }

// Fails if there would be nothing to learn from, or a mean with no weight behind it.
pub fn Survey.new(take rules: Rules, take recorded: List<Diary>) -> Survey {
  diaries = recorded.map(diary => Diary { ..diary, slots: with_given_places(rules, diary.slots) })
  if not diaries.any(diary => is_complete(diary.slots)) {
    fail SurveyError { message: "there's no complete diary to learn from" }
  }

  groups = find_groups(diaries)
  if groups.first_where(group => group.weighs_nothing(diaries)) is some(group) {
    fail SurveyError { message: "the weights in the group \"{group.name}\" are all zero" }
  }

  if whole_survey(diaries).weighs_nothing(diaries) {
    fail SurveyError { message: "the survey's weights are all zero" }
  }

  Survey { rules, recorded, diaries, groups }
}

// Returns the ids of the diaries whose recorded slots break the rules.
pub fn Survey.rule_breakers(self) -> List<Str> {
  @diaries.filter_map(diary => if @rules.is_broken_by(diary.slots) { diary.id[..] } else { none })
}

// Learns the habits, fills every diary, and works out the means.
pub fn Survey.results(self, period: PeriodMinutes?) -> Results {
  model = Model.learn(@rules, @diaries, period)
  filled_days = fill_survey(model, @diaries, @groups)
  means = parallel.map([whole_survey(@diaries)] + @groups, group => {
    group.means(@diaries, filled_days, @rules.activities.size)
  })

  var diaries = List<DiaryResult>()
  for at, filled in take filled_days { diaries.push(DiaryResult { diary: @recorded[at], filled }) }
  Results { diaries, groups: means }
}

// Returns the lines that a run prints.
pub fn Survey.summary(self, results: Results) -> List<Text> {
  complete = @diaries.count(diary => is_complete(diary.slots))
  gaps = @diaries.sum(diary => count_gaps(diary.slots))
  reviews = results.diaries.sum(result => result.filled.reviews.size)
  var lines: List<Text> = [
    "Diaries: {@diaries.size}, of which {complete} complete",
    "Gaps: {gaps}, of which {reviews} for review",
  ]

  if not @groups.is_empty() {
    unlearned = @groups.count(group => group.count_complete(@diaries) == 0)
    lines.push("Groups: {@groups.size}, of which {unlearned} with no complete diary")
  }

  lines
}
