// daygaps RULES
import cli
import io
import system
import ./rules { Rules }

// Weighs every way to fill the gaps in time use diaries.
data Options {
  rules: cli.File,  // JSON: where each activity can happen, and which changes of place need travel
}

Options is cli.Cli { rules as "RULES" }

// The ways that a run can fail. Each one holds the message for the user.
type Failure = bad_input(Text) | unreadable(Text)

fn read_rules(file: cli.File) -> Rules {
  source = io.read(file.path()) catch e { fail Failure.unreadable("{e}") }
  Rules.parse(source) catch e { fail Failure.bad_input("{file.text()}: {e.message}") }
}

fn run(options: Options) {
  rules = read_rules(options.rules)
  Console.print("Activities: {rules.activities.size}")
}

// Prints the message on standard error, with any control characters escaped, and returns the code.
fn report_error(exit_code: u8, message: Str) -> u8 {
  io.report(exit_code, "daygaps: {system.unquoted_line(message)}")
}

fn main() -> u8 {
  options = cli.read<Options>("daygaps") catch e { return cli.report(e) }
  run(options) catch failure {
    return match failure {
      :bad_input(message) => report_error(1, message)
      :unreadable(message) => report_error(2, message)
    }
  }

  0
}
