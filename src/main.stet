// The command line. This is the only module that reads files or prints.
import cli
import io
import system
import ./fit { fit_traits }
import ./report
import ./sheet
import ./tables { Format }
import ./trial { Trial }

// Separates inherited merit from field and weather effects, and shortlists hop varieties.
data Options {
  csv: Bool,            // print CSV for a spreadsheet
  rounds: Rounds = 50,  // give up on a trait that hasn't settled after this many rounds
  command: Command,
}

type Command =
  | traits(trial: cli.File)                // show how repeatable each trait is
  | estimates(trial: cli.File, Selection)  // show the effects of varieties, blocks and years

data Selection {
  traits: List<Text>,  // show only this trait; may be repeated
}

type Rounds = Int where it >= 1

Options is cli.Cli { command as "COMMAND" }
Selection is cli.Cli { traits as "--trait NAME" }

fn Options.format(self) -> Format {
  if @csv { :csv } else { :aligned }
}

data Failure { exit_code: u8, message: Text }

fn read_text(file: cli.File) -> Text {
  io.read_text(file.path()) catch e { fail Failure { exit_code: 2, message: "{e}" } }
}

fn mistake_in(file: cli.File, mistake: sheet.Mistake) -> Failure {
  Failure { exit_code: 1, message: "{file.text()}, line {mistake.line}: {mistake.message}" }
}

fn read_trial(file: cli.File) -> Trial {
  text = read_text(file)
  trial.parse(text) catch e { fail mistake_in(file, e) }
}

fn traits(field_book: Trial, options: Options) -> Text {
  fits = fit_traits(field_book, field_book.all_columns(), options.rounds)
  report.traits(field_book.traits, fits, options.format())
}

fn warn(message: Str) { io.print_error("hops: {system.unquoted_line(message)}") }

fn estimates(field_book: Trial, selection: Selection, options: Options) -> List<Text> {
  named: List<Size> = selection.traits.map(name => {
    field_book.traits.find(name)
      else fail Failure { exit_code: 2, message: "the trial has no trait called {name}" }
  })

  columns = if named.is_empty() { field_book.all_columns() } else { named }
  fits = fit_traits(field_book, columns, options.rounds)
  for at, fit in fits {
    if fit.outcome is :unsettled(obstacle) {
      warn(report.left_out(field_book.traits[columns[at]], obstacle.explanation))
    }
  }

  report.estimates(field_book, columns, fits, options.format())
}

fn run(options: Options) {
  pieces: List<Text> = match options.command {
    :traits(file) => [traits(read_trial(file), options)]
    :estimates(file, selection) => estimates(read_trial(file), selection, options)
  }

  io.with_stdout(add => {
    for piece in pieces { add(piece) }
  }) catch e {
    fail Failure { exit_code: 3, message: "the output is incomplete: {e}" }
  }
}

fn main() -> u8 {
  options = cli.read<Options>("hops") catch e { return cli.report(e) }
  run(options) catch failure {
    return io.report(failure.exit_code, "hops: {system.unquoted_line(failure.message)}")
  }

  0
}
