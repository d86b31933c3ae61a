// The command line. This is the only module that reads files or prints.
import cli
import io
import system
import ./report
import ./sheet
import ./trial { Trial }

// Separates inherited merit from field and weather effects, and shortlists hop varieties.
data Options { command: Command }

type Command =
  | traits(trial: cli.File)  // list the traits

Options is cli.Cli { command as "COMMAND" }

data Failure { exit_code: u8, message: Text }

fn read_text(file: cli.File) -> Text {
  io.read_text(file.path()) catch e { fail Failure { exit_code: 2, message: "{e}" } }
}

fn mistake_in(file: cli.File, mistake: sheet.Mistake) -> Failure {
  Failure { exit_code: 1, message: "{file.text()}, line {mistake.line}: {mistake.message}" }
}

fn read_trial(file: cli.File) -> Trial {
  text = read_text(file)
  trial.parse(text) catch e { fail mistake_in(file, e) }
}

fn run(options: Options) {
  output = match options.command {
    :traits(file) => report.traits(read_trial(file))
  }

  io.with_stdout(add => add(output)) catch e {
    fail Failure { exit_code: 3, message: "the output is incomplete: {e}" }
  }
}

fn main() -> u8 {
  options = cli.read<Options>("hops") catch e { return cli.report(e) }
  run(options) catch failure {
    return io.report(failure.exit_code, "hops: {system.unquoted_line(failure.message)}")
  }

  0
}
