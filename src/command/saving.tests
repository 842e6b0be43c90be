// How the reports are saved: their permissions, links, failures and runs at the same time.
import file_details
import io
import server/scenarios {
  CommandResult, check_concurrent, main_host, read_file, run_command, write_file,
}
import ../main { command, commute_diary, commute_rules, failure, reports_in, with_inputs }
import ../reports { Report }
import ../samples { diaries_csv, rules_json }

// These change all four reports.
fn other_diaries() -> Text {
  diaries_csv.replace("eli", "flo") + "gus,04:00,04:00,sleep,home\n"
}

// Whether each report is missing, or is the whole one from that run.
fn is_part_of(found: [Text?], run: [Text?]) -> Bool {
  Report.all.all(report => found[Int(report)] is none or found[Int(report)] == run[Int(report)])
}

fn set_mode(name: Str, mode: Int) {
  main_host().run_function(() => file_details.chmod("out/{name}", mode) catch e { panic("{e}") })
}

// The name, mode and size of everything in the reports' folder, hidden or not.
fn listing() -> List<(Text, Int, Int)> {
  main_host().run_function(() => {
    io.list_names("out").map(name => {
      found = file_details.metadata("out/{name}", follow: false) else panic("it was just listed")
      (name, found.mode, found.size)
    }) catch e {
      panic("{e}")
    }
  })
}

fn modes() -> Text {
  listing().map(((name, mode, _)) => "{name} {mode.to_radix(8, 3)}").join(", ")
}

const all_private = "likeliest.csv 600, means.csv 600, minutes.csv 600, review.csv 600"

test "the output never replaces an input" with scenarios {
  with_inputs(rules_json, diaries_csv, () => {
    write_file("review.csv", diaries_csv)
    expect run_command("rules.json review.csv .")
      == failure(2, "review.csv would be replaced by the output")
    expect read_file("review.csv") == diaries_csv

    write_file("minutes.csv", rules_json)
    expect run_command("minutes.csv diaries.csv .")
      == failure(2, "minutes.csv would be replaced by the output")
    expect read_file("minutes.csv")?.bytes == rules_json

    write_file(".review.csv.draft", diaries_csv)
    expect run_command("rules.json .review.csv.draft .")
      == failure(2, ".review.csv.draft would be replaced by the output")
    expect read_file(".review.csv.draft") == diaries_csv

    name = each("means.csv", ".means.csv.draft")
    write_file(name, diaries_csv)
    expect run_command("rules.json {name} .")
      == failure(2, "{name} would be replaced by the output")
    expect read_file(name) == diaries_csv
  })
}

test "a file in the output folder's place exits with 3, and is left alone" with scenarios {
  with_inputs(commute_rules, commute_diary, () => {
    write_file("out", "not a folder\n")
    expect run_command(command) == failure(3, `"out": it isn't a folder`)
    expect read_file("out") == "not a folder\n"
  })
}

test "a folder that's in a report's place and isn't empty exits with 3, and is named"
    with scenarios {
  with_inputs(rules_json, diaries_csv, () => {
    write_file("out/minutes.csv/kept", "earlier")
    expect run_command("{command}/.") == failure(3, `"out/minutes.csv": the folder isn't empty`)
    expect read_file("out/minutes.csv/kept") == "earlier"
  })
}

test "a full disk exits with 3, and leaves no report of an earlier run" with scenarios {
  with_inputs(rules_json, diaries_csv, () => {
    _ = run_command(command)
    write_file("diaries.csv", diaries_csv.replace("ann", "ann".repeat(1000)))
    main_host().edit_disk(disk => disk.free_bytes = 0)
    expect run_command(command).exit_code == 3
    expect Report.all.all(report => read_file("out/{report.file_name}") is none)
    expect listing() == []
  })
}

test "a kill, a power loss or a failing disk never mixes two runs' reports" with scenarios {
  set_time_limit(120s)
  with_inputs(rules_json, diaries_csv, () => {
    write_file("other.csv", other_diaries())
    expect run_command(command).exit_code == 0
    expect run_command("rules.json other.csv reference").exit_code == 0
    (earlier, later) = (reports_in("out"), reports_in("reference"))
    expect Report.all.all(report => earlier[Int(report)] != later[Int(report)])

    result = simulate(() => run_command("rules.json other.csv out"))
    found = reports_in("out")
    expect is_part_of(found, earlier) or is_part_of(found, later)
    if result.exit_code == 0 { expect found == later }
  })
}

test "a report keeps the permissions of the one it replaces, and a new one is private"
    with scenarios {
  with_inputs(rules_json, diaries_csv, () => {
    _ = run_command(command)
    expect modes() == all_private

    mode = each(0o600, 0o666, 0o400, 0o200, 0o000)
    set_mode("likeliest.csv", mode)
    set_mode("means.csv", 0o660)
    set_mode("minutes.csv", 0o640)
    scenarios.remove_file("out/review.csv")
    write_file("diaries.csv", other_diaries())
    expect run_command(command).exit_code == 0
    expect modes()
      == "likeliest.csv {mode.to_radix(8, 3)}, means.csv 660, minutes.csv 640, review.csv 600"
    for report in Report.all {
      news = if report is :means { ",6,sleep," } else { "flo" }
      expect read_file("out/{report.file_name}")?.contains(news) == true
    }
  })
}

test "wherever a run is cut short, nothing that it wrote is open to more people" with scenarios {
  set_time_limit(120s)
  with_inputs(rules_json, diaries_csv, () => {
    _ = run_command(command)
    for report in Report.all { set_mode(report.file_name, 0o600) }

    // Otherwise a power loss could undo the test's own changes.
    main_host().run_function(() => io.sync_tree("out") catch e { panic("{e}") })

    _ = simulate(() => run_command(command))
    expect listing().filter(((_, mode, _)) => mode != 0o600) == []

    // The next run clears up.
    expect run_command(command).exit_code == 0
    expect modes() == all_private
  })
}

test "private reports are still private after a run that lost them" with scenarios {
  with_inputs(rules_json, diaries_csv, () => {
    _ = run_command(command)
    for report in Report.all { set_mode(report.file_name, 0o600) }
    write_file("long.csv", diaries_csv.replace("ann", "ann".repeat(1000)))
    main_host().edit_disk(disk => disk.free_bytes = 0)
    expect run_command("rules.json long.csv out").exit_code == 3
    main_host().edit_disk(disk => disk.free_bytes = 1_000_000)
    expect run_command(command).exit_code == 0
    expect modes() == all_private
  })
}

test "a link into a folder that this user can't open is replaced by a private report"
    with scenarios {
  with_inputs(rules_json, diaries_csv, () => {
    write_file("out/locked/kept.csv", "earlier")
    main_host().run_function(() => {
      file_details.make_symlink("locked/kept.csv", "out/review.csv") catch e { panic("{e}") }
    })

    set_mode("locked", 0o000)
    expect run_command(command).exit_code == 0
    set_mode("locked", 0o700)
    expect modes() == all_private.replace("means", "locked 700, means")
    expect read_file("out/locked/kept.csv") == "earlier"
  })
}

test "an output folder that ends in /. is the same as without, whether or not it exists"
    with scenarios {
  with_inputs(rules_json, diaries_csv, () => {
    if each(true, false) { write_file("out/about.txt", "Reports go here.\n") }
    expect run_command("{command}{each("/.", "/./.", "//.")}") == CommandResult {
      stdout: "Diaries: 5, of which 3 complete\nGaps: 5, of which 1 for review\n",
    }

    expect modes().ends_with(all_private)
    _ = run_command("rules.json diaries.csv plain")
    expect reports_in("out") == reports_in("plain")
  })
}

test "two runs into one folder act as if one ran after the other" with scenarios {
  with_inputs(rules_json, diaries_csv, () => {
    write_file("other.csv", other_diaries())
    check_concurrent(command, "rules.json other.csv out")
  })
}
