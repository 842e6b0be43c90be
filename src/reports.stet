// The four CSV files that a run writes.
import csv
import ./filled_day { FilledDay }
import ./day { PlaceId, Slot }
import ./diaries { Diary }
import ./groups { GroupMeans }
import ./means { Mean }
import ./rules { Rules }

pub table Report | file_name: Str  | header: Str {
  minutes        | "minutes.csv"   | "diary,activity,recorded_minutes,expected_minutes\n"
  likeliest      | "likeliest.csv" | "diary,start,end,activity,place,source\n"
  review         | "review.csv"    | "diary,start,end,minutes,from,to,reason\n"
  means          | "means.csv"     | "group,diaries,activity,mean_minutes,filled_minutes\n"
}

// A diary as it was written, and what became of it.
pub data DiaryResult { diary: read Diary, filled: FilledDay }

// All that the reports say.
pub data Results { diaries: List<DiaryResult>, groups: List<GroupMeans> }

// Passes the report to `add` a diary or a group at a time, so that it's never all in memory.
pub fn Report.write<E>(self, rules: Rules, results: Results, add: fn(Str) fails E) {
  add(@header)
  match self {
    :minutes => write_each(results.diaries, rules, write_minutes, add)
    :likeliest => write_each(results.diaries, rules, write_likeliest, add)
    :review => write_each(results.diaries, rules, write_reviews, add)
    :means => write_each(results.groups, rules, write_means, add)
  }
}

fn write_each<T, E>(
  items: [T],
  rules: Rules,
  write_rows: fn(edit csv.Writer, Rules, T),
  add: fn(Str) fails E,
) {
  var out = csv.Writer.for_programs(',', line_ending: :lf)
  for item in items {
    write_rows(edit out, rules, item)
    add(out.take_text())
  }
}

// Zeros have rows too, so that a mean over an activity's rows is a mean over all diaries.
fn write_minutes(edit out: csv.Writer, rules: Rules, result: DiaryResult) {
  (diary, minutes) = (result.diary, result.filled.minutes)
  for id, activity in rules.activities {
    out.write_row([diary.id, activity.name, "{minutes.recorded[id]}", minutes.expected[id].text()])
  }

  if minutes.for_review > 0 {
    out.write_row([diary.id, "", "0", minutes.for_review.text()])
  }
}

table source(recorded: Slot, likeliest: Slot) -> Str {
  :known(_)         | _         => "recorded"
  :only_activity(_) | :known(_) => "place_filled"
  :only_place(_)    | :known(_) => "activity_filled"
  :blank            | :known(_) => "filled"
  _                 | _         => "review"
}

fn write_likeliest(edit out: csv.Writer, rules: Rules, result: DiaryResult) {
  (diary, likeliest) = (result.diary, result.filled.likeliest)
  pairs = List.filled_by(diary.slots.size, time => (diary.slots[time], likeliest[time]))
  var start = 0
  for run in pairs.chunks_by(pair => pair) {
    (recorded, slot) = run[0]
    out.write_row([
      diary.id,
      rules.clock.show(start),
      rules.clock.show(start + run.size),
      if slot.activity() is some(id) { rules.activities[id].name } else { "" },
      place_name(rules, slot.place()),
      source(recorded, slot),
    ])
    start += run.size
  }
}

fn write_reviews(edit out: csv.Writer, rules: Rules, result: DiaryResult) {
  for review in result.filled.reviews {
    out.write_row([
      result.diary.id,
      rules.clock.show(review.gap.start),
      rules.clock.show(review.gap.end),
      "{review.gap.minutes()}",
      place_name(rules, review.from),
      place_name(rules, review.to),
      review.reason.text,
    ])
  }
}

fn write_means(edit out: csv.Writer, rules: Rules, group: GroupMeans) {
  for id, mean in group.means.by_activity {
    write_mean(edit out, group, rules.activities[id].name, mean)
  }

  write_mean(edit out, group, "", group.means.for_review)
}

fn write_mean(edit out: csv.Writer, group: GroupMeans, activity: Str, mean: Mean) {
  out.write_row([group.name, "{group.diaries}", activity, mean.minutes.text(), mean.filled.text()])
}

fn place_name(rules: Rules, place: PlaceId?) -> Text {
  if place is some(id) { rules.places[id] } else { "" }
}
