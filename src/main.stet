// The command line. This is the only module that reads files or prints.
import cli
import io
import system
import ./fit { fit_traits }
import ./goals
import ./ranking { FittedGoal }
import ./report
import ./results { Percent, PlotCount }
import ./sheet
import ./shortlist { Budget }
import ./tables { Format }
import ./trial { Trial }

// Separates inherited merit from field and weather effects, and shortlists hop varieties.
data Options {
  csv: Bool,            // print CSV for a spreadsheet
  rounds: Rounds = 50,  // give up on a trait that hasn't settled after this many rounds
  command: Command,
}

type Command =
  | traits(trial: cli.File)                // show how repeatable each trait is
  | estimates(trial: cli.File, Selection)  // show the effects of varieties, blocks and years
  // rank the varieties, and choose which to grow
  | shortlist(trial: cli.File, goals: cli.File, NextSeason)

data Selection {
  traits: List<Text>,  // show only this trait; may be repeated
}

data NextSeason {
  plots: Size,                    // the plots that are available
  each: PlotCount = 2,            // plots for each variety on the shortlist
  extra: Size = 2,                // further plots for one that needs more
  min_reliability: Percent = 70,  // a promising variety needs more plots below this percentage
}

type Rounds = Int where it >= 1

Options is cli.Cli { command as "COMMAND" }
Selection is cli.Cli { traits as "--trait NAME" }
NextSeason is cli.Cli

fn Options.format(self) -> Format {
  if @csv { :csv } else { :aligned }
}

data Failure { exit_code: u8, message: Text }

fn read_text(file: cli.File) -> Text {
  io.read_text(file.path()) catch e { fail Failure { exit_code: 2, message: "{e}" } }
}

fn mistake_in(file: cli.File, mistake: sheet.Mistake) -> Failure {
  Failure { exit_code: 1, message: "{file.text()}, line {mistake.line}: {mistake.message}" }
}

fn read_trial(file: cli.File) -> Trial {
  text = read_text(file)
  trial.parse(text) catch e { fail mistake_in(file, e) }
}

fn traits(field_book: Trial, options: Options) -> Text {
  fits = fit_traits(field_book, field_book.all_columns(), options.rounds)
  report.traits(field_book.traits, fits, options.format())
}

fn warn(message: Str) { io.print_error("hops: {system.unquoted_line(message)}") }

fn estimates(field_book: Trial, selection: Selection, options: Options) -> List<Text> {
  named: List<Size> = selection.traits.map(name => {
    field_book.traits.find(name)
      else fail Failure { exit_code: 2, message: "the trial has no trait called {name}" }
  })

  columns = if named.is_empty() { field_book.all_columns() } else { named }
  fits = fit_traits(field_book, columns, options.rounds)
  for at, fit in fits {
    if fit.outcome is :unsettled(obstacle) {
      warn(report.left_out(field_book.traits[columns[at]], obstacle.explanation))
    }
  }

  report.estimates(field_book, columns, fits, options.format())
}

fn fit_goals(field_book: Trial, file: cli.File, max_rounds: Int) -> List<FittedGoal> {
  text = read_text(file)
  wanted = goals.parse(text, field_book.traits) catch e { fail mistake_in(file, e) }
  var fitted = List<FittedGoal>()
  for at, fit in take fit_traits(field_book, wanted.map(goal => goal.column), max_rounds) {
    fitted.push(FittedGoal { goal: wanted[at], fit })
  }

  fitted
}

fn choose(
  field_book: Trial,
  goals_file: cli.File,
  season: NextSeason,
  options: Options,
) -> List<Text> {
  fitted = fit_goals(field_book, goals_file, options.rounds)
  for each in fitted {
    if report.reason_to_ignore(each) is some(reason) {
      warn(report.left_out(field_book.traits[each.goal.column], reason))
    }
  }

  criteria = ranking.criteria_of(fitted)
  if criteria.is_empty() {
    fail Failure { exit_code: 1, message: "no goal is left to rank the varieties by" }
  }

  budget = Budget {
    available: season.plots,
    each: season.each,
    extra: season.extra,
    min_reliability: season.min_reliability,
  }

  standings = ranking.rank(field_book, criteria)
  allotted = shortlist.allot(standings, budget)
  listing = report.varieties(field_book, criteria, standings, allotted, budget, options.format())
  if options.csv { return [listing] }
  [report.goals(field_book.traits, fitted), "\n", listing, "\n", report.summary(allotted, budget)]
}

fn run(options: Options) {
  pieces: List<Text> = match options.command {
    :traits(file) => [traits(read_trial(file), options)]
    :estimates(file, selection) => estimates(read_trial(file), selection, options)
    :shortlist(file, goals_file, season) => choose(read_trial(file), goals_file, season, options)
  }

  io.with_stdout(add => {
    for piece in pieces { add(piece) }
  }) catch e {
    fail Failure { exit_code: 3, message: "the output is incomplete: {e}" }
  }
}

fn main() -> u8 {
  options = cli.read<Options>("hops") catch e { return cli.report(e) }
  run(options) catch failure {
    return io.report(failure.exit_code, "hops: {system.unquoted_line(failure.message)}")
  }

  0
}
