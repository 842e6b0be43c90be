// What the command makes of diaries that leave out an activity's only place.
import server/scenarios { read_file, run_command, write_file }
import ../main { command, expect_reviews, failure, no_travel, rows_of, with_inputs }
import ../samples { diaries_csv, rules_json }

// The header and ann's complete diary.
fn first_diary() -> Text { diaries_csv.lines().first_items(11).join("\n") + "\n" }

// Runs the command on these diaries, and returns what it prints.
fn summary_of(diaries: Str) -> Text {
  write_file("diaries.csv", diaries)
  result = run_command(command)
  expect result.exit_code == 0 and result.stderr == ""
  result.stdout
}

test "leaving out where the example's people slept changes no minutes and no review"
    with scenarios {
  with_inputs(rules_json, diaries_csv, () => {
    _ = run_command("rules.json diaries.csv full")
    expect summary_of(diaries_csv.replace("sleep,home", "sleep,"))
      == "Diaries: 5, of which 3 complete\nGaps: 5, of which 1 for review\n"
    expect read_file("out/minutes.csv") == read_file("full/minutes.csv")
    expect read_file("out/review.csv") == read_file("full/review.csv")
    expect read_file("out/likeliest.csv")
      == read_file("full/likeliest.csv")?.replace("sleep,home,recorded", "sleep,home,place_filled")
  })
}

test "in a diary without places, an impossible move doesn't keep the rest blank" with scenarios {
  with_inputs(rules_json, diaries_csv, () => {
    rows = """
      fay,04:00,07:00,sleep,
      fay,07:20,12:00,work,
      fay,13:00,17:00,work,
      fay,17:00,17:30,bus,
      fay,17:30,04:00,sleep,
      """
    expect summary_of(first_diary() + rows)
      == "Diaries: 2, of which 1 complete\nGaps: 2, of which 1 for review\n"
    expect_reviews(["fay,07:00,07:20,20,home,office,{no_travel}"])
    expect rows_of("fay", "minutes.csv").ends_with("fay,,0,20.00")
  })
}

test "the slot at each end of too short a journey gets no place, and is reviewed" with scenarios {
  with_inputs(rules_json, diaries_csv, () => {
    rows = """
      gus,04:00,07:00,sleep,
      gus,07:00,07:20,bus,
      gus,07:20,12:00,work,
      gus,13:00,17:00,work,
      gus,17:00,17:30,bus,
      gus,17:30,04:00,sleep,
      """
    expect summary_of(first_diary() + rows)
      == "Diaries: 2, of which 1 complete\nGaps: 3, of which 2 for review\n"
    expect_reviews([
      "gus,06:50,07:00,10,home,office,{no_travel}",
      "gus,07:20,07:30,10,home,office,{no_travel}",
    ])
    expect rows_of("gus", "likeliest.csv") == """
      gus,04:00,06:50,sleep,home,place_filled
      gus,06:50,07:00,sleep,,review
      gus,07:00,07:20,bus,,recorded
      gus,07:20,07:30,work,,review
      gus,07:30,12:00,work,office,place_filled
      gus,12:00,12:30,eat,office,filled
      gus,12:30,13:00,work,office,filled
      gus,13:00,17:00,work,office,place_filled
      gus,17:00,17:30,bus,,recorded
      gus,17:30,04:00,sleep,home,place_filled
      """
  })
}

test "a certain place isn't written in straight after a distant recorded one" with scenarios {
  with_inputs(rules_json, diaries_csv, () => {
    rows = """
      ivy,04:00,07:00,sleep,home
      ivy,07:00,17:00,work,
      ivy,17:00,17:30,bus,
      ivy,17:30,04:00,sleep,
      """
    expect summary_of(first_diary() + rows)
      == "Diaries: 2, of which 1 complete\nGaps: 1, of which 1 for review\n"
    expect_reviews(["ivy,07:00,07:10,10,home,office,{no_travel}"])
  })
}

test "a certain place isn't written in straight before a distant place that has no activity"
    with scenarios {
  with_inputs(rules_json, diaries_csv, () => {
    rows = """
      jo,04:00,07:00,sleep,
      jo,07:00,08:00,,office
      jo,08:00,17:00,work,
      jo,17:00,17:30,bus,
      jo,17:30,04:00,sleep,
      """
    expect summary_of(first_diary() + rows)
      == "Diaries: 2, of which 1 complete\nGaps: 1, of which 1 for review\n"
    expect_reviews(["jo,06:50,08:00,70,home,office,{no_travel}"])
  })
}

test "a meal with no place, and the shop with no activity, are gaps" with scenarios {
  with_inputs(rules_json, diaries_csv, () => {
    rows = """
      kit,04:00,07:00,sleep,
      kit,07:00,07:30,eat,
      kit,07:30,08:00,bus,
      kit,08:00,17:00,work,
      kit,17:00,17:20,bus,
      kit,17:20,17:50,,shop
      kit,17:50,18:00,walk,
      kit,18:00,04:00,sleep,
      """
    expect summary_of(first_diary() + rows)
      == "Diaries: 2, of which 1 complete\nGaps: 2, of which 0 for review\n"
  })
}

test "a diary whose places are all certain is complete" with scenarios {
  with_inputs(rules_json, diaries_csv, () => {
    diary = """
      diary,start,end,activity,place
      lu,04:00,07:00,sleep,
      lu,07:00,07:10,walk,
      lu,07:10,07:30,bus,
      lu,07:30,17:00,work,
      lu,17:00,17:30,bus,
      lu,17:30,04:00,sleep,
      """
    expect summary_of(diary) == "Diaries: 1, of which 1 complete\nGaps: 0, of which 0 for review\n"
    expect rows_of("lu", "likeliest.csv") == """
      lu,04:00,07:00,sleep,home,place_filled
      lu,07:00,07:10,walk,,recorded
      lu,07:10,07:30,bus,,recorded
      lu,07:30,17:00,work,office,place_filled
      lu,17:00,17:30,bus,,recorded
      lu,17:30,04:00,sleep,home,place_filled
      """
  })
}

test "a diary whose certain places are too far apart isn't complete" with scenarios {
  with_inputs(rules_json, diaries_csv, () => {
    diary = """
      diary,start,end,activity,place
      mo,04:00,07:00,sleep,
      mo,07:00,07:30,bus,
      mo,07:30,17:00,work,
      mo,17:00,17:20,bus,
      mo,17:20,04:00,sleep,
      """
    write_file("diaries.csv", diary)
    expect run_command(command)
      == failure(1, "diaries.csv: there's no complete diary to learn from")
  })
}
