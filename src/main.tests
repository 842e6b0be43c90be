// These tests run the real main on a simulated machine.
import server/scenarios { CommandResult, run_command, write_file }

const example_rules: [u8] = embed "../example/rules.json"

fn with_example(scene: fn()) {
  scenarios.run(main, autostart: false, files: [("rules.json", example_rules)], scene)
}

test "the example" with scenarios {
  with_example(() => {
    expect run_command("rules.json") == CommandResult { stdout: "Activities: 7\n" }
  })
}

test "a mistake in an input exits with 1, and a missing input with 2" with scenarios {
  with_example(() => {
    write_file("bad.json", example_rules.replace(`["shop"]`, `["mall"]`))
    expect run_command("bad.json") == CommandResult {
      exit_code: 1,
      stderr: "daygaps: bad.json: \"mall\" isn't one of the places\n",
    }

    expect run_command("x")
      == CommandResult { exit_code: 2, stderr: "daygaps: \"x\": no such file or folder\n" }
  })
}
