// What --period, --by and --weight do, alone and together.
import server/scenarios { CommandResult, read_file, run_command, write_file }
import ../main {
  command, expect_reviews, expect_used_or_refused, expected_minutes, failure, no_travel, reports_in,
  with_inputs,
}
import ../reports { Report }

// Two complete diaries, and two that stop in the evening. One of those also has a gap for review.
const evening_rules = """
  \{
    "day_starts": "04:00",
    "places": ["home", "office"],
    "activities": \{ "sleep": ["home"], "tv": ["home"], "work": ["office"] },
    "travel_activities": ["bus"],
    "travel_minutes": \{ "home": \{ "office": 30 } }
  }
  """

const evening_diaries = """
  diary,start,end,activity,place,Kind,wt
  ann,04:00,07:00,sleep,home,worker,2
  ann,07:00,07:30,bus,,worker,2.0
  ann,07:30,17:00,work,office, worker ,2
  ann,17:00,17:30,bus,,,
  ann,17:30,22:00,tv,home,,
  ann,22:00,04:00,sleep,,,
  bo,04:00,08:00,sleep,home,,
  bo,08:00,14:00,tv,home,retired,0.5
  bo,14:00,15:00,sleep,home,,
  bo,15:00,17:00,tv,home,,
  bo,17:00,17:20,sleep,home,,
  bo,17:20,23:30,tv,home,,
  bo,23:30,04:00,sleep,home,,
  cy,04:00,07:00,sleep,home,worker,1.5
  cy,07:00,07:30,bus,,,
  cy,07:30,17:00,work,office,,
  cy,17:00,17:30,bus,,,
  cy,17:30,19:00,tv,home,,
  di,04:00,07:00,sleep,home,student,4
  di,07:20,17:00,work,office,,
  di,17:00,17:30,bus,,,
  di,17:30,19:00,tv,home,,

  """

const evening_summary = "Diaries: 4, of which 2 complete\nGaps: 3, of which 1 for review\n"

fn expect_evenings(options: Str, summary: Str, cy: Str, di: Str) {
  expect run_command("{command} {options}") == CommandResult { stdout: summary }
  expect_reviews(["di,07:00,07:20,20,home,office,{no_travel}"])
  expect expected_minutes("cy") == cy and expected_minutes("di") == di
}

test "columns of groups and weights are ignored unless an option names them" with scenarios {
  with_inputs(evening_rules, evening_diaries, () => {
    expect_evenings("", evening_summary, "380.08 409.23 583.42 67.27", "380.08 409.23 593.42 37.27")
    expect read_file("out/means.csv") == """
      group,diaries,activity,mean_minutes,filled_minutes
      ,4,sleep,472.54,100.04
      ,4,tv,484.62,159.62
      ,4,work,436.71,6.71
      ,4,bus,41.13,3.64
      ,4,,5.00,0.00

      """
  })
}

test "periods fill an evening from other evenings" with scenarios {
  with_inputs(evening_rules, evening_diaries, () => {
    expect_evenings(
      "--period 120",
      evening_summary,
      "428.24 372.37 575.91 63.48",
      "428.24 372.37 585.91 33.48",
    )
  })
}

test "a period has to be whole slots, and divide the day" with scenarios {
  with_inputs(evening_rules, evening_diaries, () => {
    result =
      run_command("{command} --period {each("70", "0", "-120", "15", "2880", "2h", "120.0")}")
    expect result.exit_code == 2 and result.stdout == "" and result.stderr.contains("--period")
    expect reports_in("out").all(report => report is none)
  })
}

const grouped_summary = evening_summary + "Groups: 3, of which 1 with no complete diary\n"

// The nearest hundredth to cy's tv is 341.96, but then the day would total 1440.01.
test "a group is filled from its own diaries, or from the survey's if none is complete"
    with scenarios {
  with_inputs(evening_rules, evening_diaries, () => {
    expect_evenings(
      "--by kind",
      grouped_summary,
      "436.14 341.95 593.42 68.49",
      "380.08 409.23 593.42 37.27",
    )
    rows = (read_file("out/means.csv") else "").lines()
    expect rows.filter(row => row.contains(",,"))
      == [",4,,5.00,0.00", "worker,2,,0.00,0.00", "retired,1,,0.00,0.00", "student,1,,20.00,0.00"]
  })
}

test "a diary in two groups is a mistake" with scenarios {
  with_inputs(evening_rules, evening_diaries, () => {
    row = "cy,17:30,19:00,tv,home,"
    write_file("diaries.csv", evening_diaries.replace(row, row + "Worker"))
    expect run_command("{command} --by kind")
      == failure(1, `diaries.csv: line 19: "cy" is in both the groups "worker" and "Worker"`)
    expect reports_in("out").all(report => report is none)
  })
}

test "--by and --weight can't name one of the five standard columns" with scenarios {
  with_inputs(evening_rules, evening_diaries, () => {
    option = each("--by", "--weight")
    result = run_command("{command} {option} {each("diary", "Start", "END", "activity", "place")}")
    expect result.exit_code == 2 and result.stderr.contains("can't be diary, start")
    expect reports_in("out").all(report => report is none)
  })
}

const all_options = "--period 120 --by kind --weight wt"

// The nearest hundredth to the workers' work is 571.47, but then their day would total 1440.01.
test "periods, groups and weights together give the means of the survey and each group"
    with scenarios {
  with_inputs(evening_rules, evening_diaries, () => {
    expect_evenings(
      all_options,
      grouped_summary,
      "477.21 327.37 573.42 62.00",
      "428.24 372.37 585.91 33.48",
    )
    expect read_file("out/means.csv") == """
      group,diaries,activity,mean_minutes,filled_minutes
      ,4,sleep,475.47,179.85
      ,4,tv,368.19,185.69
      ,4,work,542.97,3.60
      ,4,bus,43.37,2.12
      ,4,,10.00,0.00
      worker,2,sleep,513.09,127.38
      worker,2,tv,294.59,101.73
      worker,2,work,571.46,1.47
      worker,2,bus,60.86,0.86
      worker,2,,0.00,0.00
      retired,1,sleep,590.00,0.00
      retired,1,tv,850.00,0.00
      retired,1,work,0.00,0.00
      retired,1,bus,0.00,0.00
      retired,1,,0.00,0.00
      student,1,sleep,428.24,248.24
      student,1,tv,372.37,282.37
      student,1,work,585.91,5.91
      student,1,bus,33.48,3.48
      student,1,,20.00,0.00

      """
  })
}

test "weights change only means.csv, and a diary that weighs 0 is still learned from"
    with scenarios {
  with_inputs(evening_rules, evening_diaries, () => {
    write_file("diaries.csv", evening_diaries.replace("retired,0.5", "retired,0"))
    _ = run_command("rules.json diaries.csv plain")
    expect run_command("{command} --weight wt") == CommandResult { stdout: evening_summary }
    (plain, weighted) = (reports_in("plain"), reports_in("out"))
    for report in Report.all {
      expect (plain[Int(report)] == weighted[Int(report)]) == (report is not :means)
    }
  })
}

test "a diary with no weight, and a group or a survey that weighs nothing, are mistakes"
    with scenarios {
  with_inputs(evening_rules, evening_diaries, () => {
    write_file("diaries.csv", evening_diaries.replace("worker,1.5", "worker,"))
    expect run_command("{command} --weight wt")
      == failure(1, `diaries.csv: "cy" has no row with a value in the column "wt"`)
    write_file("diaries.csv", evening_diaries.replace("retired,0.5", "retired,0"))
    expect run_command("{command} --by kind --weight wt")
      == failure(1, `diaries.csv: the weights in the group "retired" are all zero`)
    write_file("diaries.csv", "diary,start,end,activity,place,wt\na,04:00,04:00,tv,home,0.0\n")
    expect run_command("{command} --weight wt")
      == failure(1, "diaries.csv: the survey's weights are all zero")
    expect reports_in("out").all(report => report is none)
  })
}

test "whatever byte changes in diaries with groups and weights, they're used or it's a mistake" (
  at: Size,
  byte: u8,
) with scenarios {
  set_time_limit(120s)
  with_inputs(evening_rules, evening_diaries, () => {
    expect_used_or_refused("diaries.csv", at, byte, "{command} {all_options}")
  })
}
