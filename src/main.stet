// The command line. Only this module prints, and only it and source.stet read files.
import cli
import io
import system
import ./estimates_csv { RowWriter }
import ./estimates_table
import ./fitting { fit_traits, map_groups }
import ./goals { Goal }
import ./header { Header }
import ./hills { hills_of_trait }
import ./lanes { width }
import ./outbox { Outbox, Printout, Tray }
import ./ranking { Criterion, FittedGoal }
import ./ranking_table
import ./report
import ./results { Fit, Percent, PlotCount }
import ./row_rules { label_in }
import ./sheet
import ./shortlist { Budget, Shortlist }
import ./source { Source }
import ./tables { Format }
import ./trial { Trial }
import ./wild

// Separates inherited merit from field and weather effects, and shortlists hop varieties.
data Options {
  csv: Bool,            // print CSV for a spreadsheet
  rounds: Rounds = 50,  // give up on a trait that hasn't settled after this many rounds
  command: Command,
}

type Command =
  | traits(trial: cli.File)                // show how repeatable each trait is
  | estimates(trial: cli.File, Selection)  // show the effects of varieties, blocks and years
  // rank the varieties, and choose which to grow
  | shortlist(trial: cli.File, goals: cli.File, NextSeason)

data Selection {
  traits: List<Text>,  // show only this trait; may be repeated
}

data NextSeason {
  plots: Size,                    // the plots that are available
  each: PlotCount = 2,            // plots for each variety on the shortlist
  extra: Size = 2,                // further plots for one that needs more
  min_reliability: Percent = 70,  // a promising variety needs more plots below this percentage
  checks: List<Text>,             // always grow this variety, on --each plots
}

type Rounds = Int where it >= 1

Options is cli.Cli { command as "COMMAND" }
Selection is cli.Cli { traits as "--trait NAME" }
NextSeason is cli.Cli { checks as "--check NAME" }

fn Options.format(self) -> Format {
  if @csv { :csv } else { :aligned }
}

data Failure { exit_code: u8, message: Text }

fn unreadable(reason: io.Error) -> Failure { Failure { exit_code: 2, message: "{reason}" } }

fn mistake_in(file: cli.File, mistake: sheet.Mistake) -> Failure {
  Failure { exit_code: 1, message: "{file.text()}, line {mistake.line}: {mistake.message}" }
}

fn open_trial(file: cli.File) -> Source {
  Source.open(file.path()) catch e {
    fail match e {
      sheet.Mistake(mistake) => mistake_in(file, mistake)
      io.Error(reason) => unreadable(reason)
    }
  }
}

// Reads just the traits at the positions `kept` among the header's, and warns of their wild
// measurements.
fn read_trial(file: cli.File, take source: Source, kept: [Size]) -> Trial {
  field_book = source.read(kept) catch e {
    fail match e {
      sheet.Mistake(mistake) => mistake_in(file, mistake)
      io.Error(reason) => unreadable(reason)
    }
  }

  warn_of_wild(field_book)
  field_book
}

// A mistake in the trial is reported ahead of a `later` one, in the choice of its traits.
fn first_failure(file: cli.File, take source: Source, take later: Failure) -> Failure {
  _ = read_trial(file, source, []) catch failure { return failure }
  later
}

fn traits(file: cli.File, options: Options) -> Text {
  source = open_trial(file)
  kept = source.header.all_traits()
  field_book = read_trial(file, source, kept)
  report.traits(field_book, fit_traits(field_book, options.rounds, :summary), options.format())
}

fn warn(message: Str) { io.print_error("hops: {system.unquoted_line(message)}") }

// A warning changes no result: this can't edit the trial, fail or reach standard output.
fn warn_of_wild(field_book: Trial) uses Stderr {
  claim succeeds

  // A trait that's asked for twice has two columns.
  warnings = Set.of(wild.find(field_book).map(found => report.wild_warning(field_book, found)))
  for warning in warnings { warn(warning) }
}

fn Selection.positions(self, header: Header) -> List<Size> {
  if @traits.is_empty() { return header.all_traits() }
  names = header.trait_names()
  @traits.map(name => {
    names.find(sheet.name_in(name))
      else fail Failure { exit_code: 2, message: "the trial has no trait called {name}" }
  })
}

fn incomplete(reason: io.Error) -> Failure {
  Failure { exit_code: 3, message: "the output is incomplete: {reason}" }
}

fn print(text: [u8]) {
  io.with_stdout(add => add(text)) catch e { fail incomplete(e) }
}

fn print_pieces(pieces: [Text]) {
  claim if succeeds { io.printed() == pieces.flat_map(piece => piece.bytes) }

  io.with_stdout(add => for piece in pieces { add(piece) }) catch e { fail incomplete(e) }
}

// The output is far larger than the trial, so each group is printed as soon as its turn comes.
fn estimates(file: cli.File, selection: Selection, options: Options) {
  source = open_trial(file)
  kept = selection.positions(source.header) catch e { fail first_failure(file, source, e) }
  field_book = read_trial(file, source, kept)
  csv_writer = if options.csv { RowWriter(field_book) } else { none }
  with Outbox = Tray() {
    _ = map_groups(
      field_book,
      options.rounds,
      :merits,
      (take each) => outbox.send(
        each.group,
        (edit printout) => describe(field_book, each.group, each.fits, csv_writer, edit printout),
        (printout, follows_text) => {
          for warning in printout.warnings { warn(warning) }
          text = printout.page.text()
          if follows_text and not options.csv and not text.is_empty() { print("\n") }
          print(text)
        },
      ),
    )
  }
}

// As CSV, the groups' pages join into one table. Aligned tables have a blank line between them.
fn describe(
  field_book: Trial,
  group: Size,
  fits: [Fit],
  csv_writer: RowWriter?,
  edit printout: Printout,
) {
  edit page = printout.page
  if csv_writer is not none and group == 0 { page.add(estimates_table.csv_header(field_book)) }
  for k, name in field_book.traits_in(group) {
    hills = hills_of_trait(field_book, group * width + k)
    match fits[k].outcome {
      :unsettled(obstacle) => printout.warnings.push(report.left_out(name, obstacle.explanation))
      :settled(found) => if csv_writer is some(writer) {
        writer.add_trait(name, found, hills, edit page)
      } else {
        if not page.text().is_empty() { page.add("\n") }
        page.add(estimates_table.aligned(field_book, name, found, hills))
      }
    }
  }
}

fn read_goals(file: cli.File, header: Header) -> List<Goal> {
  text = io.read_text(file.path()) catch e { fail unreadable(e) }
  goals.parse(text, header.trait_names()) catch e { fail mistake_in(file, e) }
}

// The trial gets a column for each goal, in order.
fn read_trial_and_goals(trial_file: cli.File, goals_file: cli.File) -> (Trial, List<Goal>) {
  source = open_trial(trial_file)
  wanted = read_goals(goals_file, source.header) catch e {
    fail first_failure(trial_file, source, e)
  }

  (read_trial(trial_file, source, wanted.map(goal => goal.position)), wanted)
}

fn NextSeason.budget(self, field_book: Trial) -> Budget {
  Budget {
    available: @plots,
    each: @each,
    extra: @extra,
    min_reliability: @min_reliability,
    checks: @find_checks(field_book),
  }
}

fn NextSeason.find_checks(self, field_book: Trial) -> Set<Size> {
  // The checks are the varieties that were named, and no others.
  claim fails == any name in @checks { not field_book.varieties.has(label_in(name)) }
  claim if succeeds {
    every name in @checks {
      field_book.varieties.find(label_in(name)) is some(variety) and result.has(variety)
    }
  }

  claim if succeeds {
    every variety in result {
      variety < field_book.varieties.size
        and any name in @checks { field_book.varieties[variety] == label_in(name) }
    }
  }

  Set.of(@checks.map(name => {
    field_book.varieties.find(label_in(name))
      else fail Failure { exit_code: 2, message: "the trial has no variety called {name}" }
  }))
}

// Warns of each goal that has no say, and fails if none is left.
fn usable_criteria(field_book: Trial, fitted: [FittedGoal]) -> List<Criterion> {
  for each in fitted {
    if report.reason_to_ignore(each) is some(reason) {
      warn(report.left_out(field_book.traits[each.column], reason))
    }
  }

  criteria = ranking.criteria_of(fitted)
  if criteria.is_empty() {
    fail Failure { exit_code: 1, message: "no goal is left to rank the varieties by" }
  }

  criteria
}

// As CSV, it's just the ranking.
fn print_shortlist(
  field_book: Trial,
  fitted: [FittedGoal],
  criteria: [Criterion],
  list: Shortlist,
  format: Format,
) {
  listing = ranking_table.render(field_book, criteria, list, format)
  if format is :aligned { print("{report.goals(field_book.traits, fitted)}\n") }
  print_pieces(listing)
  if format is :aligned { print("\n{report.summary(list)}") }
}

fn too_few_plots(budget: Budget) -> Failure {
  needed = i128(budget.checks.size) * budget.each
  Failure {
    exit_code: 2,
    message: "--plots is {budget.available}, but the checks alone need {needed}",
  }
}

// The steps of `shortlist`. Its claims say that each step is given what the one before it found.
fn choose(trial_file: cli.File, goals_file: cli.File, season: NextSeason, options: Options) {
  // The trial is read with the goals' columns, in order, and each goal gets the fit at its
  // position.
  claim before ranking.criteria_of(fitted) {
    last read_goals returned wanted
      and last Source.read(_, kept) returned book
      and kept == wanted.map(goal => goal.position)
      and last fit_traits(fitted_book, rounds, _) returned fits
      and identical(fitted_book, book)
      and rounds == options.rounds
      and ranking.are_paired(wanted, fits, fitted)
  }

  // What's listed is ranked by those criteria and no others, and fits the plots that were asked
  // for.
  claim before ranking_table.render(book, criteria, list, _, _) {
    last ranking.criteria_of returned chosen
      and identical(criteria, chosen)
      and last fit_traits(fitted_book, _, _) returned _
      and identical(book, fitted_book)
      and list.standings == ranking.rank(book, criteria)
      and last Shortlist.new returned some(made)
      and identical(list, made)
      and (list.budget.available, list.budget.each) == (season.plots, season.each)
      and (list.budget.extra, list.budget.min_reliability) == (season.extra, season.min_reliability)
      and list.allotted.sum() <= season.plots
  }

  // No shortlist leaves out a check: each has a row, with `--each` plots.
  claim before ranking_table.render(book, _, list, _, _) {
    last NextSeason.find_checks(asked, searched) returned named
      and identical(asked, season)
      and identical(searched, book)
      and identical(list.budget.checks, named)
      and every check in named {
        list.order.find(check) is some(row) and list.allotted[row] == season.each
      }
  }

  claim before report.summary(list) {
    last ranking_table.render(_, _, listed, _, _) returned _ and identical(list, listed)
  }

  // That list is printed once, as it is.
  claim print_pieces.calls.size <= 1
  claim if succeeds {
    last ranking_table.render returned listing and print_pieces(listing) returned _
  }

  (field_book, wanted) = read_trial_and_goals(trial_file, goals_file)
  budget = season.budget(field_book)
  fitted = ranking.pair_up(wanted, fit_traits(field_book, options.rounds, :merits))
  criteria = usable_criteria(field_book, fitted)
  list = Shortlist(field_book, criteria, budget) else fail too_few_plots(budget)
  print_shortlist(field_book, fitted, criteria, list, options.format())
}

fn run(options: Options) {
  match options.command {
    :traits(file) => print(traits(file, options))
    :estimates(file, selection) => estimates(file, selection, options)
    :shortlist(file, goals_file, season) => choose(file, goals_file, season, options)
  }
}

fn main() -> u8 {
  options = cli.read<Options>("hops") catch e { return cli.report(e) }
  run(options) catch failure {
    return io.report(failure.exit_code, "hops: {system.unquoted_line(failure.message)}")
  }

  0
}
