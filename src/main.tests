// Runs the real main on a simulated machine. This file has the shared helpers, and the tests of
// what the reports say. The command's other tests are in command/, with a file for each subject.
import server/scenarios { CommandResult, read_file, read_file_bytes, run_command, write_file }
import ./reports { Report }
import ./samples { diaries_csv, rules_json }

pub const command = "rules.json diaries.csv out"

// Runs the scene on a machine that has these as rules.json and diaries.csv.
pub fn with_inputs(rules: [u8], diaries: Str, scene: fn()) {
  files = [("rules.json", rules), ("diaries.csv", diaries.bytes)]
  scenarios.run(main, autostart: false, files: files, scene)
}

// The way to the office takes longer than the way back.
pub const commute_rules = """
  \{
    "day_starts": "00:00",
    "places": ["home", "office"],
    "activities": \{ "sleep": ["home"], "work": ["office"] },
    "travel_activities": ["bus"],
    "travel_minutes": \{ "home": \{ "office": 25 }, "office": \{ "home": 10 } }
  }
  """

// The header and one complete diary.
pub const commute_diary = """
  diary,start,end,activity,place
  ann,00:00,08:00,sleep,home
  ann,08:00,08:30,bus,
  ann,08:30,17:00,work,office
  ann,17:00,17:10,bus,
  ann,17:10,24:00,sleep,home

  """

pub fn failure(exit_code: Int, message: Str) -> CommandResult {
  CommandResult { exit_code, stderr: "daygaps: {message}\n" }
}

pub fn rows_of(diary: Str, report: Str) -> Text {
  text = read_file("out/{report}") else panic("the report was written")
  text.lines().filter(line => line.starts_with("{diary},")).join("\n")
}

pub fn reports_in(folder: Str) -> List<Text?> {
  Report.all.map(report => read_file("{folder}/{report.file_name}"))
}

pub const no_travel = "the required travel doesn't fit"

// review.csv has just these rows.
pub fn expect_reviews(rows: [Text]) {
  expect read_file("out/review.csv")
    == "diary,start,end,minutes,from,to,reason\n" + rows.map(row => "{row}\n").join("")
}

// Returns the diary's minutes of each activity, in the order of the rules.
pub fn expected_minutes(diary: Str) -> Text {
  rows = rows_of(diary, "minutes.csv").lines().filter(row => not row.starts_with("{diary},,"))
  rows.map(row => row.cut_last(',').1 else "").join(" ")
}

// Changes one byte of an input. The run then writes every report, or finds a mistake and writes
// none.
pub fn expect_used_or_refused(input: Str, at: Size, byte: u8, command_line: Str) {
  var contents = read_file_bytes(input) else panic("the scene has that input")
  contents[at % contents.size] = byte
  write_file(input, contents)
  result = run_command(command_line)
  if result.exit_code != 0 {
    expect result.exit_code == 1 and result.stderr.starts_with("daygaps: ")
  }

  expect reports_in("out").all(report => (report is not none) == (result.exit_code == 0))
}

test "the example's gaps are filled, apart from one that goes for review" with scenarios {
  with_inputs(rules_json, diaries_csv, () => {
    expect run_command(command) == CommandResult {
      stdout: "Diaries: 5, of which 3 complete\nGaps: 5, of which 1 for review\n",
    }

    expect_reviews(["eli,07:40,08:00,20,home,office,{no_travel}"])
    expect rows_of("eli", "minutes.csv") == """
      eli,sleep,510,510.01
      eli,eat,80,82.31
      eli,work,540,561.42
      eli,shopping,0,1.17
      eli,leisure,230,230.01
      eli,walk,0,0.98
      eli,bus,0,34.10
      eli,,0,20.00
      """
    expect rows_of("eli", "likeliest.csv") == """
      eli,04:00,07:00,sleep,home,recorded
      eli,07:00,07:40,eat,home,recorded
      eli,07:40,08:00,,,review
      eli,08:00,17:00,work,office,recorded
      eli,17:00,17:30,work,office,filled
      eli,17:30,18:00,bus,,filled
      eli,18:00,18:40,eat,home,recorded
      eli,18:40,22:30,leisure,home,recorded
      eli,22:30,04:00,sleep,home,recorded
      """
    expect rows_of("dee", "likeliest.csv").contains("dee,12:00,12:30,eat,office,place_filled")
    expect rows_of("dee", "likeliest.csv").contains("19:00,leisure,home,activity_filled")
  })
}

// Nothing can happen in the attic. Each gap has one valid filling or none, so all is known by hand.
test "every kind of review is written out in full, in a day that starts at midnight"
    with scenarios {
  with_inputs(rules_json, diaries_csv, () => {
    write_file(
      "rules.json",
      """
        \{
          "day_starts": "00:00",
          "places": ["home", "office", "attic"],
          "activities": \{ "sleep": ["home"], "work": ["office"], "+1": ["home"] },
          "travel_activities": ["bus"],
          "travel_minutes": \{ "home": \{ "office": 40 }, "attic": \{ "office": 40 } }
        }
        """,
    )
    write_file(
      "diaries.csv",
      """
        diary,start,end,activity,place
        =ann,00:00,24:00,+1,home
        bo,00:00,08:00,sleep,home
        bo,08:00,08:10,sleep,
        bo,08:10,08:20,bus,
        bo,08:30,17:00,work,office
        bo,17:40,23:00,sleep,home
        bo,23:00,24:00,,attic
        cy,00:00,08:00,sleep,home
        cy,08:10,24:00,work,office
        """,
    )
    expect run_command(command) == CommandResult {
      stdout: "Diaries: 3, of which 1 complete\nGaps: 4, of which 3 for review\n",
    }

    expect read_file("out/review.csv") == """
      diary,start,end,minutes,from,to,reason
      bo,08:20,08:30,10,home,office,the required travel doesn't fit
      bo,23:00,00:00,60,home,attic,no activity can happen where the diary requires
      cy,08:00,08:10,10,home,office,the required travel doesn't fit

      """
    expect read_file("out/likeliest.csv") == """
      diary,start,end,activity,place,source
      =ann,00:00,00:00,+1,home,recorded
      bo,00:00,08:00,sleep,home,recorded
      bo,08:00,08:10,sleep,home,place_filled
      bo,08:10,08:20,bus,,recorded
      bo,08:20,08:30,,,review
      bo,08:30,17:00,work,office,recorded
      bo,17:00,17:40,bus,,filled
      bo,17:40,23:00,sleep,home,recorded
      bo,23:00,00:00,,attic,review
      cy,00:00,08:00,sleep,home,recorded
      cy,08:00,08:10,,,review
      cy,08:10,00:00,work,office,recorded

      """
    expect read_file("out/minutes.csv") == """
      diary,activity,recorded_minutes,expected_minutes
      =ann,sleep,0,0.00
      =ann,work,0,0.00
      =ann,+1,1440,1440.00
      =ann,bus,0,0.00
      bo,sleep,810,810.00
      bo,work,510,510.00
      bo,+1,0,0.00
      bo,bus,10,50.00
      bo,,0,70.00
      cy,sleep,480,480.00
      cy,work,950,950.00
      cy,+1,0,0.00
      cy,bus,0,0.00
      cy,,0,10.00

      """
    expect read_file("out/means.csv") == """
      group,diaries,activity,mean_minutes,filled_minutes
      ,3,sleep,430.00,0.00
      ,3,work,486.67,0.00
      ,3,+1,480.00,0.00
      ,3,bus,16.67,13.33
      ,3,,26.66,0.00

      """
  })
}

test "the likeliest days read back as diaries, with only the reviewed gap left" with scenarios {
  with_inputs(rules_json, diaries_csv, () => {
    write_file("diaries.csv", diaries_csv.replace("eli", `"Eli, ""Jr"""`))
    _ = run_command(command)
    expect run_command("rules.json out/likeliest.csv again").stdout
      == "Diaries: 5, of which 4 complete\nGaps: 1, of which 1 for review\n"
    expect read_file("again/review.csv") == read_file("out/review.csv")
  })
}

test "a gap that's too short one way goes for review, in every run on the results" with scenarios {
  diaries = """
    Place,Activity,note,End,Start,Diary
    home,sleep,,24:00,17:10,ann
    office,work,"late, again",17:00,8:20,bo
    home,sleep,,08:00,00:00,ann
    ,bus,,17:10,17:00,ann
    home,sleep,,00:00,17:10,bo
    ,bus,,08:30,08:00,ann
    home,sleep,,08:00,00:00,bo
    office,work,,17:00,08:30,ann

    """
  with_inputs(commute_rules, diaries, () => {
    expect run_command(command) == CommandResult {
      stdout: "Diaries: 2, of which 1 complete\nGaps: 2, of which 1 for review\n",
    }

    expect rows_of("bo", "minutes.csv")
      == "bo,sleep,890,890.00\nbo,work,520,520.00\nbo,bus,0,10.00\nbo,,0,20.00"
    expect_reviews(["bo,08:00,08:20,20,home,office,{no_travel}"])

    expect run_command("rules.json out/likeliest.csv again") == CommandResult {
      stdout: "Diaries: 2, of which 1 complete\nGaps: 1, of which 1 for review\n",
    }

    expect read_file("again/review.csv") == read_file("out/review.csv")

    reports = reports_in("out")
    expect run_command("rules.json out/likeliest.csv out")
      == failure(2, "out/likeliest.csv would be replaced by the output")
    expect reports_in("out") == reports
  })
}

test "a gap at a place where nothing can happen goes for review" with scenarios {
  rules = commute_rules
    .replace(`"home", "office"]`, `"home", "office", "attic"]`)
    .replace(`{ "home": 10 }`, `{ "home": 10, "attic": 10 }, "attic": { "office": 25 }`)
  with_inputs(rules, commute_diary + "dee,00:00,23:00,sleep,home\ndee,23:00,24:00,,attic\n", () => {
    expect run_command(command) == CommandResult {
      stdout: "Diaries: 2, of which 1 complete\nGaps: 1, of which 1 for review\n",
    }

    expect_reviews([
      "dee,23:00,00:00,60,home,attic,no activity can happen where the diary requires",
    ])
  })
}
