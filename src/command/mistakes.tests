// Which mistakes in the inputs stop a run, and which only get a warning.
import server/scenarios { read_file, run_command, write_file }
import ../main { command, expect_used_or_refused, failure, rows_of, with_inputs }
import ../samples { diaries_csv, rules_json }

test "a mistake in an input exits with 1, and a missing input with 2" with scenarios {
  with_inputs(rules_json, diaries_csv, () => {
    write_file("diaries.csv", diaries_csv.replace("walk", "run"))
    expect run_command(command)
      == failure(1, `diaries.csv: line 20: the rules have no activity "run"`)
    write_file("rules.json", rules_json.replace(`["shop"]`, `["mall"]`))
    expect run_command(command) == failure(1, `rules.json: "mall" isn't one of the places`)
    expect run_command("x diaries.csv out") == failure(2, `"x": no such file or folder`)
  })
}

// A spreadsheet often saves "bö" this way, in Windows-1252.
test "diaries that aren't UTF-8 are a mistake in an input, and the line is named" with scenarios {
  with_inputs(rules_json, diaries_csv, () => {
    write_file("diaries.csv", diaries_csv.bytes.replace("bo,", [u8('b'), 0xf6, ',']))
    expect run_command(command) == failure(1, "diaries.csv: line 12: it isn't UTF-8 text")
  })
}

test "whatever byte changes in the rules or the diaries, they're used or it's a mistake" (
  at: Size,
  byte: u8,
  is_in_rules: Bool,
) with scenarios {
  set_time_limit(120s)
  with_inputs(rules_json, diaries_csv, () => {
    expect_used_or_refused(
      if is_in_rules { "rules.json" } else { "diaries.csv" },
      at,
      byte,
      command,
    )
  })
}

test "there has to be a complete diary" with scenarios {
  with_inputs(rules_json, diaries_csv, () => {
    write_file("diaries.csv", "diary,start,end,activity,place\n" + each("", "a,04:00,05:00,,\n"))
    expect run_command(command)
      == failure(1, "diaries.csv: there's no complete diary to learn from")
    expect read_file("out/minutes.csv") is none
  })
}

test "recorded slots that break the rules are kept, with a warning" with scenarios {
  with_inputs(rules_json, diaries_csv, () => {
    rows = each(
      "fay,09:00,10:00,sleep,office\n",
      "fay,09:00,09:10,eat,home\nfay,09:10,09:30,bus,\nfay,09:30,10:00,work,office\n",
    )
    write_file("diaries.csv", diaries_csv + rows)
    result = run_command(command)
    expect result.exit_code == 0
    expect result.stderr
      == "daygaps: recorded slots break the rules in 1 diary, and are kept. The first is fay\n"
    expect rows_of("fay", "likeliest.csv").contains(rows.replace("\n", ",recorded\n"))
  })
}

test "the warning counts the diaries that break the rules, and names the first" with scenarios {
  with_inputs(rules_json, diaries_csv, () => {
    rows = "gus,09:00,10:00,sleep,office\nfay,09:00,10:00,work,home\n"
    write_file("diaries.csv", diaries_csv + rows)
    expect run_command(command).stderr
      == "daygaps: recorded slots break the rules in 2 diaries, and are kept. The first is gus\n"
  })
}
