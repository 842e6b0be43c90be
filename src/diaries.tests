import ./samples { bus, diaries_csv, eat, example_diaries, example_rules, home, sleep }

fn read_rows(rows: Str) -> List<Diary> {
  read_diaries("diary,start,end,activity,place\n{rows}", example_rules())
}

fn refusal(rows: Str) -> Text {
  _ = read_rows(rows) catch e { return e.message }
  "accepted"
}

test "the example has each kind of slot" {
  diaries = read_diaries(diaries_csv, example_rules())
  expect diaries.map(diary => diary.id).join(" ") == "ann bo cy dee eli"
  dee = diaries[3].slots
  expect dee[14] == :known(:at(sleep, home)) and dee[15] == :blank
  expect dee[48] == :only_activity(eat)
  expect dee[78] == :known(:travel(bus)) and dee[81] == :only_place(home)
}

test "rows may come in any order, and one may cover the whole day" {
  diaries = read_rows("a,03:50,04:00,bus,\nb,04:00,04:00,sleep,home\na,04:00,04:10,,\n")
  expect diaries[0].slots == List.filled(143, Slot.blank) + [Slot.known(:travel(bus))]
  expect diaries[1].slots.all(slot => slot == :known(:at(sleep, home)))
}

test "columns are found by name, and cells are trimmed" {
  text = "\u{feff}Place, Activity,age,end,start,diary\r\n home , eat,41,4:10,4:00, a\r\n"
  [diary] = read_diaries(text, example_rules()) else panic("there's one diary")
  expect diary.id == "a" and diary.slots[0] == :known(:at(eat, home))
}

test "two other columns may have the same name" {
  text = "diary,start,end,activity,place,with,{each("with", "With")}\na,04:00,04:10,eat,home,b,c\n"
  expect read_diaries(text, example_rules()) == read_rows("a,04:00,04:10,eat,home")
}

type Position = Int where 0 <= it <= 5
type Heading = Int where 0 <= it < 6

test "other columns change nothing, whatever their names and places" (
  others: List<(Position, Heading)>,
) {
  var rows = csv.rows(diaries_csv, ',')
  for (position, heading) in others {
    rows[0].insert(position, ["", " ", "note", "Note", " note", "place2"][heading])
    for edit row in rows[1..] { row.insert(position, "eat") }
  }

  text = rows.map(row => row.join(",")).join("\n")
  expect read_diaries(text, example_rules()) == example_diaries()
}

test "a column that's used can't be there twice" {
  header = "diary,start,end,activity,place,{each("diary", "start", "End", "activity", " place")}"
  expect read_diaries(header, example_rules()) fails DiaryError {
    message: "two columns have the same name, on line 1",
  }
}

test "mistakes in the diaries are named" {
  expect refusal(",04:00,05:00,eat,home") == "line 2: the diary has no id"
  expect refusal("a,04:00,05:05,eat,home")
    == `line 2: "05:05" isn't a time in tens of minutes, such as 07:30`
  expect refusal("a,4,05:00,eat,home")
    == `line 2: "4" isn't a time in tens of minutes, such as 07:30`
  expect refusal("a,23:00,07:00,sleep,home")
    == "line 2: the end has to be after the start, in a day that starts at 04:00"
  expect refusal("a,05:00,05:00,eat,home").starts_with("line 2: the end has to be after")
  expect refusal("a,04:00,05:00,,\na,04:50,06:00,eat,home")
    == `line 3: "a" already has a row for 04:50`
  expect refusal("a,04:00,05:00,swim,home") == `line 2: the rules have no activity "swim"`
  expect refusal("a,04:00,05:00,eat,pool") == `line 2: the rules have no place "pool"`
  expect refusal("a,04:00,05:00,Eat,home") == `line 2: the rules have no activity "Eat"`
  expect refusal("a,04:00,05:00,eat,Home") == `line 2: the rules have no place "Home"`
  expect refusal("a,04:00,05:00,bus,home")
    == `line 2: "bus" is travel, so its place has to be empty`
  expect refusal("a,04:00").ends_with("cells than the header, on line 2")
  expect refusal("a,04:00,05:00,eat,home,").ends_with("cells than the header, on line 2")
  expect read_diaries("", example_rules()) fails DiaryError {
    message: `there's no column named "diary"`,
  }

  expect read_diaries("diary,start,end,activity\n", example_rules()) fails DiaryError {
    message: `there's no column named "place"`,
  }
}

fn read_groups(rows: Str) -> Text {
  text = "diary,start,end,activity,place, Kön\n{rows}"
  diaries = read_diaries(text, example_rules(), ExtraColumns { group: "KÖN " }) catch e {
    return e.message
  }

  diaries.map(diary => "{diary.id}={diary.group}").join(" ")
}

test "any of a diary's rows may give its group, even a blank one" {
  rows = "a,04:00,05:00,eat,home, \nb,04:00,05:00,,,X\na,05:00,06:00,,, x\na,06:00,07:00,,,x \n"
  expect read_groups(rows) == "a=x b=X"
}

test "a missing or conflicting group names its diary" {
  expect read_groups("a,04:00,05:00,,,x\nb,04:00,05:00,,, \n")
    == `"b" has no row with a value in the column "KÖN "`
  expect read_groups("a,04:00,05:00,,,x\na,05:00,06:00,,,\na,06:00,07:00,,,X\n")
    == `line 4: "a" is in both the groups "x" and "X"`
}

test "a column that's named has to be there once" {
  (header, extra) = ("diary,start,end,activity,place", ExtraColumns { group: "Kind" })
  expect read_diaries(header, example_rules(), extra) fails DiaryError {
    message: `there's no column named "Kind"`,
  }

  expect read_diaries("{header},kind,KIND", example_rules(), extra) fails DiaryError {
    message: "two columns have the same name, on line 1",
  }
}

fn read_weights(cells: [Str]) -> List<Diary> {
  var text = "diary,start,end,activity,place,WT\n"
  for hour, cell in cells { text.add("a,1{hour}:00,1{hour}:10,,,{cell}\n") }
  read_diaries(text, example_rules(), ExtraColumns { weight: "wt" })
}

test "a diary's weights agree as numbers, and some may be empty" {
  expect read_weights(["", " 2 ", "2.0", " "])[0].weight == SurveyWeight.parse("2")
}

test "a missing, conflicting or bad weight names its diary" {
  expect read_weights(["", " "]) fails DiaryError {
    message: `"a" has no row with a value in the column "wt"`,
  }

  expect read_weights(["0", "", "0.01"]) fails DiaryError {
    message: `line 4: "a" has the weight "0.01", but an earlier row has another`,
  }

  expect read_weights(["2", "-2"]) fails DiaryError {
    message: `line 3: "a" has the weight "-2", and not one from 0 to 1000000000000, such as 0.75`,
  }
}
