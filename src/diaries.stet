// Reads the diaries, from a CSV file that has a row for each slot or run of slots.
import csv
import ./day { Day, Slot, slots_per_day }
import ./rules { Rules }

pub data Diary { id: Text, slots: Day }
pub data DiaryError { message: Text }

const columns = ["diary", "start", "end", "activity", "place"]

// A diary that's being read. A slot that no row has covered yet is none.
type Draft = List<Slot?>

// Returns the diaries in the order of their first rows.
pub fn read_diaries(text: Str, rules: Rules) -> List<Diary> fails DiaryError {
  var drafts = Map<Text, Draft>()
  {
    var reader = csv.named_reader(text, ',')
    reader.rename_columns(name => name.trim().lower_ascii())
    for column in columns {
      if not reader.names.any(name => name == column) {
        fail DiaryError { message: "there's no column named \"{column}\"" }
      }
    }

    while reader.next() {
      add_row(edit drafts, reader, rules) catch e {
        fail DiaryError { message: "line {reader.line}: {e.message}" }
      }
    }
  } catch csv.ParseError(e) {
    fail DiaryError { message: "{e}" }
  }

  var diaries = List<Diary>()
  for id, draft in take drafts {
    diaries.push(Diary { id, slots: draft.map(slot => slot else :blank) })
  }

  diaries
}

fn cell(row: csv.Reader, column: Str) -> Str {
  from row

  (row.get(column) else panic("the header has every column")).trim()
}

fn add_row(edit drafts: Map<Text, Draft>, row: csv.Reader, rules: Rules) {
  id = cell(row, "diary")
  if id.is_empty() { fail DiaryError { message: "the diary has no id" } }
  start = rules.clock.read_start(cell(row, "start")) else fail bad_time(cell(row, "start"))
  end = rules.clock.read_end(cell(row, "end")) else fail bad_time(cell(row, "end"))
  if start >= end {
    fail DiaryError {
      message: "the end has to be after the start, in a day that starts at {rules.clock.show(0)}",
    }
  }

  slot = read_slot(cell(row, "activity"), cell(row, "place"), rules)
  edit draft = drafts.get_or_insert_by(id, () => List<Slot?>.filled(slots_per_day, none))
  for time in start..end {
    if draft[time] is not none {
      fail DiaryError { message: "\"{id}\" already has a row for {rules.clock.show(time)}" }
    }

    draft[time] = slot
  }
}

fn bad_time(text: Str) -> DiaryError {
  DiaryError { message: "\"{text}\" isn't a time in tens of minutes, such as 07:30" }
}

fn read_slot(activity_name: Str, place_name: Str, rules: Rules) -> Slot {
  activity = rules.find_activity(activity_name)
  if activity is none and not activity_name.is_empty() {
    fail DiaryError { message: "the rules have no activity \"{activity_name}\"" }
  }

  if activity is some(mode) and rules.activities[mode].is_travel {
    if place_name.is_empty() { return :known(:travel(mode)) }
    fail DiaryError { message: "\"{activity_name}\" is travel, so its place has to be empty" }
  }

  place = rules.find_place(place_name)
  if place is none and not place_name.is_empty() {
    fail DiaryError { message: "the rules have no place \"{place_name}\"" }
  }

  match (activity, place) {
    (some(what), some(spot)) => :known(:at(what, spot))
    (some(what), none) => :only_activity(what)
    (none, some(spot)) => :only_place(spot)
    (none, none) => :blank
  }
}
