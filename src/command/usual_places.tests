// What the command makes of rules that give some activities a usual place.
import server/scenarios { CommandResult, read_file, run_command }
import ../main {
  command, expect_reviews, expected_minutes, failure, no_travel, reports_in, rows_of, with_inputs,
}

const sleepover_rules: Str = embed "../../example/sleepovers.json"
const sleepover_diaries: Str = embed "../../example/sleepovers.csv"

const rushed_diary = """
  di,04:00,07:00,sleep,
  di,07:00,07:30,eat,home
  di,07:50,12:00,work,office
  di,12:00,12:30,eat,
  di,12:30,17:00,work,
  di,17:00,17:30,bus,
  di,17:30,21:00,tv,friend
  """

fn rules_with(usual_places: Str) -> Text {
  sleepover_rules.replace(`{ "sleep": "home" }`, usual_places)
}

// Each sleep that had no place is at home, and bo's last is where bo wrote it.
fn expect_usual_sleep(diaries: Str) {
  likeliest = (read_file("out/likeliest.csv") else "").lines()
  for row in diaries.lines() {
    if row.ends_with(",sleep,") { expect likeliest.has("{row}home,place_filled") }
  }

  expect likeliest.has("bo,23:00,04:00,sleep,friend,recorded")
}

test "diaries that only lack a usual place are complete" with scenarios {
  with_inputs(sleepover_rules, sleepover_diaries, () => {
    expect run_command(command) == CommandResult {
      stdout: "Diaries: 3, of which 2 complete\nGaps: 1, of which 0 for review\n",
    }

    expect_usual_sleep(sleepover_diaries)
    expect_reviews([])
    expect expected_minutes("cy") == "540.02 28.67 270.05 540.45 60.81"
  })
}

const rushed_summary = "Diaries: 4, of which 2 complete\nGaps: 4, of which 1 for review\n"

test "an activity's only place may be its usual one" with scenarios {
  diaries = sleepover_diaries + rushed_diary
  with_inputs(rules_with(`{ "sleep": "home", "work": "office" }`), diaries, () => {
    expect run_command(command) == CommandResult { stdout: rushed_summary }
    expect_usual_sleep(diaries)
    expect_reviews(["di,07:30,07:50,20,home,office,{no_travel}"])
    expect expected_minutes("cy") == "540.02 28.67 270.05 540.45 60.81"
    expect expected_minutes("di") == "361.23 61.19 440.34 524.40 32.84"
  })
}

test "a blank slot may still be filled with sleep away from its usual place" with scenarios {
  rows = "ed,04:00,23:30,sleep,friend\ned,23:40,04:00,sleep,friend\n"
  with_inputs(sleepover_rules, sleepover_diaries + rows, () => {
    _ = run_command(command)
    expect rows_of("ed", "likeliest.csv").contains("ed,23:30,23:40,sleep,friend,filled")
  })
}

table kind_of(id: Str) -> Str {
  "diary" => "kind"
  "bo"    => "retired"
  "stay"  => "retired"
  "di"    => "student"
  else    => "worker"
}

fn with_kinds(diaries: Str) -> Text {
  diaries.lines().map(row => "{row},{kind_of(row.cut(',').0)}\n").join("")
}

test "usual places work with periods and groups" with scenarios {
  diaries = sleepover_diaries + rushed_diary
  with_inputs(sleepover_rules, with_kinds(diaries), () => {
    expect run_command("{command} --period 120 --by kind")
      == CommandResult { stdout: rushed_summary + "Groups: 3, of which 1 with no complete diary\n" }

    expect_usual_sleep(diaries)
    expect_reviews(["di,07:30,07:50,20,home,office,{no_travel}"])
    expect expected_minutes("cy") == "540.00 29.98 270.00 540.00 60.02"
    expect expected_minutes("di") == "379.88 60.85 424.12 523.10 32.05"
  })
}

test "with no usual place, every night is a gap" with scenarios {
  with_inputs(rules_with("\{}"), sleepover_diaries, () => {
    expect run_command(command)
      == failure(1, "diaries.csv: there's no complete diary to learn from")
    expect reports_in("out").all(report => report is none)
  })
}

test "a wrong usual place is a mistake in the rules, and nothing is written" with scenarios {
  (usual_places, message) = each(
    (
      `{"sleep": "office"}`,
      `"sleep" can't have the usual place "office": that isn't one of its places`,
    ),
    (
      `{"sleep": "home", "nap": "home"}`,
      `"nap" can't have the usual place "home": there's no such activity`,
    ),
    (
      `{"sleep": "home", "bus": "home"}`,
      `"bus" can't have the usual place "home": travel has no place`,
    ),
    (
      `{"sleep": "hotel"}`,
      `"sleep" can't have the usual place "hotel": that isn't one of its places`,
    ),
  )
  with_inputs(rules_with(usual_places), sleepover_diaries, () => {
    expect run_command(command) == failure(1, "rules.json: {message}")
    expect reports_in("out").all(report => report is none)
  })
}

// ed stays the night, fay has a blank that's too short to get home in, and gus has a short nap.
test "nobody is moved to a usual place without the required travel" with scenarios {
  rows = """
    ed,04:00,23:00,tv,friend
    ed,23:00,04:00,sleep,
    fay,04:00,22:50,tv,friend
    fay,23:00,04:00,sleep,
    gus,04:00,14:00,tv,friend
    gus,14:00,14:10,sleep,
    gus,14:10,04:00,tv,friend
    """
  with_inputs(sleepover_rules, sleepover_diaries + rows, () => {
    expect run_command(command) == CommandResult {
      stdout: "Diaries: 6, of which 2 complete\nGaps: 4, of which 0 for review\n",
    }

    expect_reviews([])
    expect rows_of("ed", "likeliest.csv") == """
      ed,04:00,23:00,tv,friend,recorded
      ed,23:00,04:00,sleep,friend,place_filled
      """
    expect expected_minutes("ed") == "300.00 0.00 1140.00 0.00 0.00"
    expect rows_of("fay", "likeliest.csv").ends_with("fay,23:00,04:00,sleep,friend,place_filled")
    expect rows_of("gus", "likeliest.csv").contains("gus,14:00,14:10,sleep,friend,place_filled")
  })
}

// The header, and ann's and bo's complete diaries.
fn sleepovers_and(rows: Str) -> Text {
  sleepover_diaries.lines().filter(row => not row.starts_with("cy,")).join("\n") + "\n{rows}\n"
}

// Rows for someone who goes to a friend's for the evening, and watches tv there until this time.
fn visit(id: Str, until: Str) -> Text {
  """
    {id},04:00,08:00,sleep,
    {id},08:00,19:00,tv,home
    {id},19:00,19:20,bus,
    {id},19:20,{until},tv,friend
    {id},23:00,04:00,sleep,

    """
}

// The diary's likeliest day is its morning at home, its visit, and then these rows.
fn expect_visit(id: Str, until: Str, rows: [Str]) {
  start = [
    "04:00,08:00,sleep,home,place_filled",
    "08:00,19:00,tv,home,recorded",
    "19:00,19:20,bus,,recorded",
    "19:20,{until},tv,friend,recorded",
  ]
  expect rows_of(id, "likeliest.csv")
    == start.map(row => "{id},{row}\n").join("") + rows.map(row => "{id},{row}").join("\n")
}

const night_at_friend = "23:00,04:00,sleep,friend,place_filled"
const two_gaps_summary = "Diaries: 4, of which 2 complete\nGaps: 2, of which 0 for review\n"

test "someone who stays over sleeps at the friend's all night" with scenarios {
  with_inputs(sleepover_rules, sleepovers_and(visit("stay", "23:00")), () => {
    expect run_command(command) == CommandResult {
      stdout: "Diaries: 3, of which 2 complete\nGaps: 1, of which 0 for review\n",
    }

    expect_reviews([])
    expect_usual_sleep(sleepovers_and(""))
    expect_visit("stay", "23:00", [night_at_friend])
    expect expected_minutes("stay") == "540.00 0.00 880.00 0.00 20.00"
  })
}

test "someone who wakes up or has a nap at a friend's sleeps there, and not at home"
    with scenarios {
  rows = """
    wake,04:00,08:00,sleep,
    wake,08:00,09:00,eat,friend
    wake,09:00,09:20,bus,
    wake,09:20,22:30,tv,home
    wake,22:30,04:00,sleep,
    nap,04:00,14:00,tv,friend
    nap,14:00,15:00,sleep,
    nap,15:00,04:00,tv,friend
    """
  with_inputs(sleepover_rules, sleepovers_and(rows), () => {
    expect run_command(command) == CommandResult { stdout: two_gaps_summary }
    expect_reviews([])
    expect rows_of("wake", "likeliest.csv") == """
      wake,04:00,08:00,sleep,friend,place_filled
      wake,08:00,09:00,eat,friend,recorded
      wake,09:00,09:20,bus,,recorded
      wake,09:20,22:30,tv,home,recorded
      wake,22:30,04:00,sleep,home,place_filled
      """
    expect rows_of("nap", "likeliest.csv").contains("nap,14:00,15:00,sleep,friend,place_filled")
    expect expected_minutes("wake") == "570.00 60.00 790.00 0.00 20.00"
    expect expected_minutes("nap") == "60.00 0.00 1380.00 0.00 0.00"
  })
}

test "a blank before sleep leads home only if it's long enough for the journey" with scenarios {
  rows = visit("short", "22:50") + visit("enough", "22:40")
  with_inputs(sleepover_rules, sleepovers_and(rows), () => {
    expect run_command(command) == CommandResult { stdout: two_gaps_summary }
    expect_reviews([])
    expect_visit("short", "22:50", ["22:50,23:00,tv,friend,filled", night_at_friend])
    expect_visit("enough", "22:40", [
      "22:40,23:00,bus,,filled", "23:00,04:00,sleep,home,place_filled",
    ])
    expect expected_minutes("short") == "540.29 0.00 879.71 0.00 20.00"
    expect expected_minutes("enough") == "540.00 0.00 860.00 0.00 40.00"
  })
}

test "a stretch that can't have all its usual places is filled or reviewed without any"
    with scenarios {
  rows = visit("both", "21:00") + """
    both,21:00,22:00,eat,
    late,04:00,07:30,sleep,
    late,07:30,08:00,bus,
    late,08:00,22:00,work,
    late,22:00,04:00,sleep,
    """
  with_inputs(rules_with(`{ "sleep": "home", "eat": "home" }`), sleepovers_and(rows), () => {
    expect run_command(command) == CommandResult {
      stdout: "Diaries: 4, of which 2 complete\nGaps: 2, of which 1 for review\n",
    }

    expect_reviews(["late,22:00,04:00,360,office,,{no_travel}"])
    expect_visit("both", "21:00", [
      "21:00,22:00,eat,friend,place_filled",
      "22:00,23:00,sleep,friend,filled",
      night_at_friend,
    ])
    expect rows_of("late", "likeliest.csv") == """
      late,04:00,07:30,sleep,home,place_filled
      late,07:30,08:00,bus,,recorded
      late,08:00,22:00,work,office,place_filled
      late,22:00,04:00,sleep,,review
      """
    expect expected_minutes("both") == "581.45 74.66 760.60 0.00 23.29"
    expect expected_minutes("late") == "570.00 0.00 0.00 840.00 30.00"
  })
}

test "a night at a friend's is spent there with periods and groups too" with scenarios {
  diaries = sleepovers_and(visit("stay", "23:00") + visit("short", "22:50").trim())
  with_inputs(sleepover_rules, with_kinds(diaries), () => {
    expect run_command("{command} --period 120 --by kind") == CommandResult {
      stdout: two_gaps_summary + "Groups: 2, of which 0 with no complete diary\n",
    }

    expect_reviews([])
    expect_visit("stay", "23:00", [night_at_friend])
    expect_visit("short", "22:50", ["22:50,23:00,tv,friend,filled", night_at_friend])
    expect expected_minutes("stay") == "540.00 0.00 880.00 0.00 20.00"
    expect expected_minutes("short") == "540.06 0.00 879.94 0.00 20.00"
  })
}
