// daygaps RULES DIARIES OUT [--period MINUTES] [--by COLUMN] [--weight COLUMN]
import cli
import file_changes
import io
import system
import ./day { PeriodMinutes }
import ./diaries { Diary, ExtraColumn, ExtraColumns, read_diaries }
import ./output_folder { find_replaced_input, save_reports }
import ./rules { Rules }
import ./survey { Survey }

// Every file is made in one way, and is private from the start unless it replaces another.
claim before io.Folder.create_new(_, _, _, mode, _) { mode == 0o600 }

claim never uses files except [
  files.read,
  io.make_folders,
  io.Folder.lock,
  io.remove,
  io.rename,
  io.Folder.open_to_edit,
  io.Folder.create_new,
  file_changes.write_from,
  file_changes.Writer.add,
  io.File.sync,
  io.File.close,
]

// Weighs every way to fill the gaps in time use diaries.
data Options {
  rules: cli.File,  // JSON: where each activity can happen, and which changes of place need travel
  diaries: cli.File,  // CSV, with the columns diary, start, end, activity and place
  out: cli.File,  // the folder for minutes.csv, likeliest.csv, review.csv and means.csv
  period: PeriodMinutes?,  // give each period of the day its own habits. 120 is recommended
  by: ExtraColumn?,  // the column of groups, each of which has its own habits and means
  weight: ExtraColumn?,  // the column of survey weights, for means.csv
}

Options is cli.Cli {
  rules as "RULES",
  diaries as "DIARIES",
  out as "OUT",
  period as "--period MINUTES",
  by as "--by COLUMN",
  weight as "--weight COLUMN"
}

// The ways that a run can fail. Each one holds the message for the user.
type Failure = bad_input(Text) | cant_start(Text) | cant_save(Text)

fn load_rules(file: cli.File) -> Rules {
  source = io.read(file.path()) catch e { fail Failure.cant_start("{e}") }
  Rules.parse(source) catch e { fail Failure.bad_input("{file.text()}: {e.message}") }
}

fn load_diaries(file: cli.File, rules: Rules, extra: ExtraColumns) -> List<Diary> {
  source = io.read(file.path()) catch e { fail Failure.cant_start("{e}") }
  read_diaries(source, rules, extra) catch e {
    fail Failure.bad_input("{file.text()}: {e.message}")
  }
}

fn refuse_to_replace_inputs(options: Options) {
  replaced = find_replaced_input(options.out.path(), [options.rules, options.diaries]) catch e {
    fail Failure.cant_start("{e}")
  }

  if replaced is some(input) {
    fail Failure.cant_start("{input.text()} would be replaced by the output")
  }
}

fn load_survey(options: Options) -> Survey {
  rules = load_rules(options.rules)
  extra = ExtraColumns { group: options.by, weight: options.weight }
  recorded = load_diaries(options.diaries, rules, extra)
  refuse_to_replace_inputs(options)
  Survey.new(rules, recorded) catch e {
    fail Failure.bad_input("{options.diaries.text()}: {e.message}")
  }
}

// Many such diaries suggest a mistake in the rules, which would spoil the fillings too.
fn warn_of_broken_rules(ids: [Str]) {
  first = ids.first() else return
  count = system.unquoted_line(ids.size.with_noun("diary", "diaries"))
  Log.line("daygaps: recorded slots break the rules in {count}, and are kept. The first is {first}")
}

fn run(options: Options) {
  survey = load_survey(options)
  warn_of_broken_rules(survey.rule_breakers())
  results = survey.results(options.period)
  save_reports(options.out.path(), survey.rules, results) catch e { fail Failure.cant_save("{e}") }
  for line in survey.summary(results) { Console.print(line) }
}

// Prints the message on standard error, with any control characters escaped, and returns the code.
fn report_error(exit_code: u8, message: Str) -> u8 {
  io.report(exit_code, "daygaps: {system.unquoted_line(message)}")
}

fn main() -> u8 {
  options = cli.read<Options>("daygaps") catch e { return cli.report(e) }
  run(options) catch failure {
    return match failure {
      :bad_input(message) => report_error(1, message)
      :cant_start(message) => report_error(2, message)
      :cant_save(message) => report_error(3, message)
    }
  }

  0
}
