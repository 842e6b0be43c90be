// Which mistakes in the inputs stop a run, and which only get a warning.
import server/scenarios { CommandResult, read_file, run_command, write_file }
import ../main {
  command, commute_diary, commute_rules, expect_reviews, expect_used_or_refused, failure,
  reports_in, rows_of, with_inputs,
}
import ../samples { diaries_csv, rules_json }

test "a mistake in an input exits with 1, and a missing input with 2" with scenarios {
  with_inputs(rules_json, diaries_csv, () => {
    write_file("diaries.csv", diaries_csv.replace("walk", "run"))
    expect run_command(command)
      == failure(1, `diaries.csv: line 20: the rules have no activity "run"`)
    write_file("rules.json", rules_json.replace(`["shop"]`, `["mall"]`))
    expect run_command(command) == failure(1, `rules.json: "mall" isn't one of the places`)
    expect run_command("x diaries.csv out") == failure(2, `"x": no such file or folder`)
  })
}

test "a place that would be a shortcut is a mistake in the rules" with scenarios {
  rules = commute_rules.replace(`"home", "office"]`, `"home", "office", "attic"]`)
  with_inputs(rules, commute_diary, () => {
    expect run_command(command) == failure(
      1,
      `rules.json: "home" to "office" requires 30 minutes of travel, but only 0 by way of "attic"`,
    )
    expect reports_in("out").all(report => report is none)
  })
}

test "rows that overlap are a mistake, even if they agree" with scenarios {
  with_inputs(commute_rules, commute_diary + "ann,16:50,17:00,work,office\n", () => {
    expect run_command(command)
      == failure(1, `diaries.csv: line 7: "ann" already has a row for 16:50`)
    expect reports_in("out").all(report => report is none)
  })
}

// A spreadsheet often saves "bö" this way, in Windows-1252.
test "diaries that aren't UTF-8 are a mistake in an input, and the line is named" with scenarios {
  with_inputs(rules_json, diaries_csv, () => {
    write_file("diaries.csv", diaries_csv.bytes.replace("bo,", [u8('b'), 0xf6, ',']))
    expect run_command(command) == failure(1, "diaries.csv: line 12: it isn't UTF-8 text")
  })
}

test "whatever byte changes in the rules or the diaries, they're used or it's a mistake" (
  at: Size,
  byte: u8,
  is_in_rules: Bool,
) with scenarios {
  set_time_limit(120s)
  with_inputs(rules_json, diaries_csv, () => {
    expect_used_or_refused(
      if is_in_rules { "rules.json" } else { "diaries.csv" },
      at,
      byte,
      command,
    )
  })
}

test "there has to be a complete diary" with scenarios {
  with_inputs(rules_json, diaries_csv, () => {
    write_file("diaries.csv", "diary,start,end,activity,place\n" + each("", "a,04:00,05:00,,\n"))
    expect run_command(command)
      == failure(1, "diaries.csv: there's no complete diary to learn from")
    expect read_file("out/minutes.csv") is none
  })
}

test "recorded slots that break the rules are kept, with a warning" with scenarios {
  with_inputs(rules_json, diaries_csv, () => {
    rows = each(
      "fay,09:00,10:00,sleep,office\n",
      "fay,09:00,09:10,eat,home\nfay,09:10,09:30,bus,\nfay,09:30,10:00,work,office\n",
    )
    write_file("diaries.csv", diaries_csv + rows)
    result = run_command(command)
    expect result.exit_code == 0
    expect result.stderr
      == "daygaps: recorded slots break the rules in 1 diary, and are kept. The first is fay\n"
    expect rows_of("fay", "likeliest.csv").contains(rows.replace("\n", ",recorded\n"))
  })
}

test "a complete diary that skips a journey is kept as it is, with a warning" with scenarios {
  rows = "cy,00:00,08:00,sleep,home\ncy,08:00,24:00,work,office\n"
  with_inputs(commute_rules, commute_diary + rows, () => {
    expect run_command(command) == CommandResult {
      stdout: "Diaries: 2, of which 2 complete\nGaps: 0, of which 0 for review\n",
      stderr: "daygaps: recorded slots break the rules in 1 diary, and are kept. The first is cy\n",
    }

    expect rows_of("cy", "likeliest.csv")
      == "cy,00:00,08:00,sleep,home,recorded\ncy,08:00,00:00,work,office,recorded"
    expect_reviews([])
  })
}

test "the warning counts the diaries that break the rules, and names the first" with scenarios {
  with_inputs(rules_json, diaries_csv, () => {
    rows = "gus,09:00,10:00,sleep,office\nfay,09:00,10:00,work,home\n"
    write_file("diaries.csv", diaries_csv + rows)
    expect run_command(command).stderr
      == "daygaps: recorded slots break the rules in 2 diaries, and are kept. The first is gus\n"
  })
}
