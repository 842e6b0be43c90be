// daygaps RULES DIARIES
import cli
import io
import system
import ./day { is_complete }
import ./diaries { Diary, read_diaries }
import ./rules { Rules }

// Weighs every way to fill the gaps in time use diaries.
data Options {
  rules: cli.File,  // JSON: where each activity can happen, and which changes of place need travel
  diaries: cli.File,  // CSV, with the columns diary, start, end, activity and place
}

Options is cli.Cli { rules as "RULES", diaries as "DIARIES" }

// The ways that a run can fail. Each one holds the message for the user.
type Failure = bad_input(Text) | unreadable(Text)

fn load_rules(file: cli.File) -> Rules {
  source = io.read(file.path()) catch e { fail Failure.unreadable("{e}") }
  Rules.parse(source) catch e { fail Failure.bad_input("{file.text()}: {e.message}") }
}

fn load_diaries(file: cli.File, rules: Rules) -> List<Diary> {
  text = io.read_text(file.path()) catch e { fail Failure.unreadable("{e}") }
  read_diaries(text, rules) catch e { fail Failure.bad_input("{file.text()}: {e.message}") }
}

fn run(options: Options) {
  rules = load_rules(options.rules)
  diaries = load_diaries(options.diaries, rules)
  complete = diaries.count(diary => is_complete(diary.slots))
  Console.print("Diaries: {diaries.size}, of which {complete} complete")
}

// Prints the message on standard error, with any control characters escaped, and returns the code.
fn report_error(exit_code: u8, message: Str) -> u8 {
  io.report(exit_code, "daygaps: {system.unquoted_line(message)}")
}

fn main() -> u8 {
  options = cli.read<Options>("daygaps") catch e { return cli.report(e) }
  run(options) catch failure {
    return match failure {
      :bad_input(message) => report_error(1, message)
      :unreadable(message) => report_error(2, message)
    }
  }

  0
}
