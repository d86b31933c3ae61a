// The command line. Only this module prints, and only it and source.stet read files.
import cli
import io
import system
import ./fitting { fit_traits }
import ./goals { Goal }
import ./ranking { FittedGoal }
import ./report
import ./results { Percent, PlotCount }
import ./sheet
import ./shortlist { Budget }
import ./source { Source }
import ./tables { Format }
import ./trial { Header, Trial }

// Separates inherited merit from field and weather effects, and shortlists hop varieties.
data Options {
  csv: Bool,            // print CSV for a spreadsheet
  rounds: Rounds = 50,  // give up on a trait that hasn't settled after this many rounds
  command: Command,
}

type Command =
  | traits(trial: cli.File)                // show how repeatable each trait is
  | estimates(trial: cli.File, Selection)  // show the effects of varieties, blocks and years
  // rank the varieties, and choose which to grow
  | shortlist(trial: cli.File, goals: cli.File, NextSeason)

data Selection {
  traits: List<Text>,  // show only this trait; may be repeated
}

data NextSeason {
  plots: Size,                    // the plots that are available
  each: PlotCount = 2,            // plots for each variety on the shortlist
  extra: Size = 2,                // further plots for one that needs more
  min_reliability: Percent = 70,  // a promising variety needs more plots below this percentage
}

type Rounds = Int where it >= 1

Options is cli.Cli { command as "COMMAND" }
Selection is cli.Cli { traits as "--trait NAME" }
NextSeason is cli.Cli

fn Options.format(self) -> Format {
  if @csv { :csv } else { :aligned }
}

data Failure { exit_code: u8, message: Text }

fn unreadable(reason: io.Error) -> Failure { Failure { exit_code: 2, message: "{reason}" } }

fn mistake_in(file: cli.File, mistake: sheet.Mistake) -> Failure {
  Failure { exit_code: 1, message: "{file.text()}, line {mistake.line}: {mistake.message}" }
}

// Reads just the traits that `choose` picks from the header's. A mistake in the trial is reported
// ahead of one in that choice.
fn read_trial(file: cli.File, choose: fn(Header) -> List<Size> fails Failure) -> Trial {
  {
    source = Source.open(file.path())
    kept = choose(source.header) catch failure {
      _ = source.read([])
      fail failure
    }

    source.read(kept)
  } catch e {
    fail match e {
      sheet.Mistake(mistake) => mistake_in(file, mistake)
      io.Error(reason) => unreadable(reason)
      Failure(failure) => failure
    }
  }
}

fn traits(file: cli.File, options: Options) -> Text {
  field_book = read_trial(file, header => header.all_traits())
  report.traits(
    field_book.traits,
    fit_traits(field_book, options.rounds, :summary),
    options.format(),
  )
}

fn warn(message: Str) { io.print_error("hops: {system.unquoted_line(message)}") }

fn Selection.columns(self, header: Header) -> List<Size> {
  if @traits.is_empty() { return header.all_traits() }
  names = header.trait_names()
  @traits.map(name => {
    names.find(name)
      else fail Failure { exit_code: 2, message: "the trial has no trait called {name}" }
  })
}

fn estimates(file: cli.File, selection: Selection, options: Options) -> List<Text> {
  field_book = read_trial(file, header => selection.columns(header))
  fits = fit_traits(field_book, options.rounds, :merits)
  for at, fit in fits {
    if fit.outcome is :unsettled(obstacle) {
      warn(report.left_out(field_book.traits[at], obstacle.explanation))
    }
  }

  report.estimates(field_book, fits, options.format())
}

fn read_goals(file: cli.File, header: Header) -> List<Goal> {
  text = io.read_text(file.path()) catch e { fail unreadable(e) }
  goals.parse(text, header.trait_names()) catch e { fail mistake_in(file, e) }
}

fn choose(
  trial_file: cli.File,
  goals_file: cli.File,
  season: NextSeason,
  options: Options,
) -> List<Text> {
  var wanted = List<Goal>(), fitted = List<FittedGoal>()
  field_book = read_trial(trial_file, header => {
    wanted = read_goals(goals_file, header)
    wanted.map(goal => goal.column)
  })

  // The trial was read with a column for each goal, and no others.
  for column, fit in take fit_traits(field_book, options.rounds, :merits) {
    fitted.push(FittedGoal { goal: Goal { ..wanted[column], column }, fit })
  }

  for each in fitted {
    if report.reason_to_ignore(each) is some(reason) {
      warn(report.left_out(field_book.traits[each.goal.column], reason))
    }
  }

  criteria = ranking.criteria_of(fitted)
  if criteria.is_empty() {
    fail Failure { exit_code: 1, message: "no goal is left to rank the varieties by" }
  }

  budget = Budget {
    available: season.plots,
    each: season.each,
    extra: season.extra,
    min_reliability: season.min_reliability,
  }

  standings = ranking.rank(field_book, criteria)
  allotted = shortlist.allot(standings, budget)
  listing = report.varieties(field_book, criteria, standings, allotted, budget, options.format())
  if options.csv { return [listing] }
  [report.goals(field_book.traits, fitted), "\n", listing, "\n", report.summary(allotted, budget)]
}

fn run(options: Options) {
  pieces: List<Text> = match options.command {
    :traits(file) => [traits(file, options)]
    :estimates(file, selection) => estimates(file, selection, options)
    :shortlist(file, goals_file, season) => choose(file, goals_file, season, options)
  }

  io.with_stdout(add => {
    for piece in pieces { add(piece) }
  }) catch e {
    fail Failure { exit_code: 3, message: "the output is incomplete: {e}" }
  }
}

fn main() -> u8 {
  options = cli.read<Options>("hops") catch e { return cli.report(e) }
  run(options) catch failure {
    return io.report(failure.exit_code, "hops: {system.unquoted_line(failure.message)}")
  }

  0
}
