// These tests run the real main on a simulated machine.
import server/scenarios { CommandResult, run_command, write_file }
import ./samples { diaries_csv, rules_json }

const command = "rules.json diaries.csv"

fn with_example(scene: fn()) {
  files = [("rules.json", rules_json), ("diaries.csv", diaries_csv.bytes)]
  scenarios.run(main, autostart: false, files: files, scene)
}

fn failure(exit_code: Int, message: Str) -> CommandResult {
  CommandResult { exit_code, stderr: "daygaps: {message}\n" }
}

test "the example" with scenarios {
  with_example(() => {
    expect run_command(command) == CommandResult { stdout: "Diaries: 5, of which 3 complete\n" }
  })
}

test "a mistake in an input exits with 1, and a missing input with 2" with scenarios {
  with_example(() => {
    write_file("diaries.csv", diaries_csv.replace("walk", "run"))
    expect run_command(command)
      == failure(1, `diaries.csv: line 20: the rules have no activity "run"`)
    write_file("rules.json", rules_json.replace(`["shop"]`, `["mall"]`))
    expect run_command(command) == failure(1, `rules.json: "mall" isn't one of the places`)
    expect run_command("x diaries.csv") == failure(2, `"x": no such file or folder`)
  })
}
