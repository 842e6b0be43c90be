// Reads the diaries, from a CSV file that has a row for each slot or run of slots.
import csv
import unicode
import ./day { Day, Slot, slots_per_day }
import ./rules { Rules }
import ./survey_weight { SurveyWeight, max_survey_weight }

// Unless a column gives the groups, every diary's is empty.
pub data Diary { id: Text, slots: Day, group: Text = "", weight: SurveyWeight = SurveyWeight.one() }
pub data DiaryError { message: Text }

// A column that the analyst names, which says something about a whole diary.
pub type ExtraColumn = Text
  where not is_standard(it), "can't be diary, start, end, activity or place"

pub data ExtraColumns { group: ExtraColumn? = none, weight: ExtraColumn? = none }

fn is_standard(heading: Str) -> Bool {
  ["diary", "start", "end", "activity", "place"].any(name => name == column_key(heading))
}

// Headings match in any case.
fn column_key(heading: Str) -> Text { unicode.lower(heading.trim()) }

// Where each column that's used is in a row, and how many cells a row has.
type Columns {
  diary: Size,
  start: Size,
  end: Size,
  activity: Size,
  place: Size,
  group: Size?,
  weight: Size?,
  count: Size,
}

// A diary that's being read. Whatever no row has given yet is none.
type Draft { slots: List<Slot?>, group: Text? = none, weight: SurveyWeight? = none }

// Returns the diaries in the order of their first rows.
pub fn read_diaries(
  source: [u8],
  rules: Rules,
  extra: ExtraColumns = ExtraColumns {},
) -> List<Diary> fails DiaryError {
  text = source.utf8() else fail not_utf8(source)
  var drafts = Map<Text, Draft>()
  {
    // `csv.named_reader` would refuse a repeated name, even among the columns that are ignored.
    var reader = csv.reader(text, ',')
    columns = read_header(edit reader, extra)
    while reader.next() {
      if reader.row.size != columns.count {
        fail csv.ParseError { line: reader.line, kind: :wrong_cell_count }
      }

      add_row(edit drafts, reader.row, columns, rules) catch e {
        fail DiaryError { message: "line {reader.line}: {e.message}" }
      }
    }
  } catch csv.ParseError(e) {
    fail DiaryError { message: "{e}" }
  }

  var diaries = List<Diary>()
  for id, draft in take drafts {
    if extra.group is some(column) and draft.group is none { fail no_value(id, column) }
    if extra.weight is some(column) and draft.weight is none { fail no_value(id, column) }
    diaries.push(Diary {
      id,
      slots: draft.slots.map(slot => slot else :blank),
      group: draft.group else "",
      weight: draft.weight else SurveyWeight.one(),
    })
  }

  diaries
}

fn no_value(id: Str, column: Str) -> DiaryError {
  DiaryError { message: "\"{id}\" has no row with a value in the column \"{column}\"" }
}

fn not_utf8(source: [u8]) -> DiaryError {
  good_lines = source.split('\n').list().find_where(line => line.utf8() is none)
    else panic("no character has a line break in it, so one line is at fault")
  DiaryError { message: "line {good_lines + 1}: it isn't UTF-8 text" }
}

fn read_header(edit reader: csv.Reader, extra: ExtraColumns) -> Columns {
  names = if reader.next() { reader.row.map(name => column_key(name)) } else { [] }
  Columns {
    diary: find_column(names, "diary", reader.line),
    start: find_column(names, "start", reader.line),
    end: find_column(names, "end", reader.line),
    activity: find_column(names, "activity", reader.line),
    place: find_column(names, "place", reader.line),
    group: extra.group.map(name => find_column(names, name, reader.line)),
    weight: extra.weight.map(name => find_column(names, name, reader.line)),
    count: names.size,
  }
}

fn find_column(names: [Text], wanted: Str, line: Size) -> Size {
  key = column_key(wanted)
  if names.count(name => name == key) > 1 { fail csv.ParseError { line, kind: :duplicate_column } }

  names.find_where(name => name == key)
    else fail DiaryError { message: "there's no column named \"{wanted}\"" }
}

fn add_row(edit drafts: Map<Text, Draft>, row: [Text], columns: Columns, rules: Rules) {
  id = row[columns.diary].trim()
  if id.is_empty() { fail DiaryError { message: "the diary has no id" } }
  (start_text, end_text) = (row[columns.start].trim(), row[columns.end].trim())
  start = rules.clock.read_start(start_text) else fail bad_time(start_text)
  end = rules.clock.read_end(end_text) else fail bad_time(end_text)
  if start >= end {
    fail DiaryError {
      message: "the end has to be after the start, in a day that starts at {rules.clock.show(0)}",
    }
  }

  slot = read_slot(row[columns.activity].trim(), row[columns.place].trim(), rules)
  edit draft = drafts.get_or_insert_by(id, () => Draft { slots: List.filled(slots_per_day, none) })
  for time in start..end {
    if draft.slots[time] is not none {
      fail DiaryError { message: "\"{id}\" already has a row for {rules.clock.show(time)}" }
    }

    draft.slots[time] = slot
  }

  if columns.group is some(column) { draft.add_group(id, row[column].trim()) }
  if columns.weight is some(column) { draft.add_weight(id, row[column].trim()) }
}

fn Draft.add_group(edit self, id: Str, cell: Str) {
  if cell.is_empty() { return }
  if @group is none { @group = cell }
  if @group is some(earlier) and earlier != cell {
    fail DiaryError { message: "\"{id}\" is in both the groups \"{earlier}\" and \"{cell}\"" }
  }
}

fn Draft.add_weight(edit self, id: Str, cell: Str) {
  if cell.is_empty() { return }
  weight = SurveyWeight.parse(cell) else fail DiaryError {
    message: "\"{id}\" has the weight \"{cell}\", and not one from 0 to {max_survey_weight}, "
      + "such as 0.75",
  }

  if @weight is some(earlier) and earlier != weight {
    fail DiaryError {
      message: "\"{id}\" has the weight \"{cell}\", but an earlier row has another",
    }
  }

  @weight = weight
}

fn bad_time(text: Str) -> DiaryError {
  DiaryError { message: "\"{text}\" isn't a time in tens of minutes, such as 07:30" }
}

fn read_slot(activity_name: Str, place_name: Str, rules: Rules) -> Slot {
  activity = rules.find_activity(activity_name)
  if activity is none and not activity_name.is_empty() {
    fail DiaryError { message: "the rules have no activity \"{activity_name}\"" }
  }

  if activity is some(mode) and rules.activities[mode].is_travel {
    if place_name.is_empty() { return :known(:travel(mode)) }
    fail DiaryError { message: "\"{activity_name}\" is travel, so its place has to be empty" }
  }

  place = rules.find_place(place_name)
  if place is none and not place_name.is_empty() {
    fail DiaryError { message: "the rules have no place \"{place_name}\"" }
  }

  match (activity, place) {
    (some(what), some(spot)) => :known(:at(what, spot))
    (some(what), none) => :only_activity(what)
    (none, some(spot)) => :only_place(spot)
    (none, none) => :blank
  }
}
