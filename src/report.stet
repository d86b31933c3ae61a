// Turns results into the tables that the breeder reads.
import parallel
import unicode { Align }
import ./columns { Column, is_plain, render_columns }
import ./hills { HillCounts, hills_of_trait }
import ./ranking { Criterion, FittedGoal, Standing, begins_with }
import ./results { Estimates, FieldEffect, Fit, as_percent }
import ./shortlist { Budget, Verdict, judge }
import ./tables { Format, Notation, is_blank_cell, render }
import ./trial { Trial }
import ./wild { Wild }

// The columns of `traits`, in order, by their headings. A repeatability comes with its repeats,
// since with only a few it's little more than a guess.
table TraitsColumn | align: Align | needs_hills: Bool {
  trait            | :left        | false
  plots            | :right       | false
  hills            | :right       | true
  average          | :right       | false
  repeats          | :right       | false
  repeatability    | :right       | false
  spot             | :right       | true
  fit              | :left        | false
}

// Returns none for a cell that's left blank.
fn TraitsColumn.cell(self, name: Str, fit: Fit, hills: Size?) -> Text? {
  match self {
    :trait => name
    :plots => "{fit.plots}"
    :hills => "{try hills}"
    :average => fit.estimates().map(found => Notation(found.plot_spread).show(found.average))
    :repeats => repeats_cell(fit)
    :repeatability => repeatability_cell(fit)
    :spot => fit.estimates()?.spot.map(spot => spot.to_fixed(2))
    :fit => status(fit)
  }
}

fn repeats_cell(fit: Fit) -> Text? { fit.estimates().map(found => "{found.repeats}") }

fn repeatability_cell(fit: Fit) -> Text? {
  fit.estimates().map(found => found.repeatability.to_fixed(2))
}

fn status(fit: Fit) -> Text {
  match fit.outcome {
    :settled(_) => "settled"
    :unsettled(obstacle) => "not settled: {obstacle.explanation}"
  }
}

pub fn traits(field_book: Trial, fits: [Fit], format: Format) -> Text {
  columns = TraitsColumn.all.filter(column => field_book.has_hills() or not column.needs_hills)
  hills = parallel.filled_by(fits.size, at => hills_of_trait(field_book, at)?.total)
  var rows: List<List<Text>> = [columns.map(column => Text(column.name))]
  for at, fit in fits {
    rows.push(
      columns.map(column => column.cell(field_book.traits[at], fit, hills[at]) else format.blank())
    )
  }

  render(rows, columns.map(column => column.align), format)
}

// The columns of the table of goals, which goes above an aligned ranking.
table GoalsColumn | align: Align {
  goal            | :left
  weight          | :right
  plots           | :right
  repeats         | :right
  repeatability   | :right
  used            | :left
}

fn GoalsColumn.cell(self, name: Str, fitted: FittedGoal) -> Text? {
  match self {
    :goal => "{fitted.goal.want.name} {name}"
    :weight => "{fitted.goal.weight}"
    :plots => "{fitted.fit.plots}"
    :repeats => repeats_cell(fitted.fit)
    :repeatability => repeatability_cell(fitted.fit)
    :used => if fitted.criterion() is none { "no" } else { "yes" }
  }
}

pub fn goals(names: [Text], fitted: [FittedGoal]) -> Text {
  (columns, blank) = (GoalsColumn.all, Format.aligned.blank())
  var rows: List<List<Text>> = [columns.map(column => Text(column.name))]
  for each in fitted {
    rows.push(columns.map(column => column.cell(names[each.goal.column], each) else blank))
  }

  render(rows, columns.map(column => column.align), :aligned)
}

pub fn left_out(name: Str, reason: Str) -> Text { "{name} is left out: {reason}" }

pub fn wild_warning(field_book: Trial, found: Wild) -> Text {
  plot = field_book.plots[found.plot]
  "{field_book.traits[found.column]} has a wild measurement of {found.value}: "
    + "variety {field_book.varieties[plot.variety]}, block {field_book.blocks[plot.block]}, "
    + "year {field_book.years[plot.year]}"
}

// Why a goal has no say in the ranking, if it has none.
pub fn reason_to_ignore(fitted: FittedGoal) -> Text? {
  if fitted.criterion() is not none { return none }
  match fitted.fit.outcome {
    :settled(_) => "varieties don't differ in it by more than noise"
    :unsettled(obstacle) => obstacle.explanation
  }
}

// Lists the varieties in `order`, in pieces of `piece_rows`.
pub fn varieties(
  field_book: Trial,
  criteria: [Criterion],
  standings: [Standing],
  order: [Size],
  allotted: [Size],
  budget: Budget,
  format: Format,
  piece_rows: Size = 512,
) -> List<Text> {
  proved require begins_with(order, standings) and allotted.size == order.size

  // The table's `grow` column has what was allotted, and nothing else.
  claim any render_columns(columns, _, _) returned pieces {
    grow = 5 + Int(field_book.has_hills())
    pieces == result
      and columns.size > grow
      and columns[0].cells.size == 1 + order.size
      and lists_allotted(columns[grow].cells, allotted)
  }

  // Each row is about one variety, in the order of the ranking.
  claim before render_columns(columns, _, _) {
    first = 7 + Int(field_book.has_hills())
    columns.size == first + 2 * criteria.size
      and lists_names(columns[1].cells, field_book, order)
      and lists_standings(columns[3].cells, standings)
      and (not field_book.has_hills() or lists_hills(columns[4].cells, standings))
      and every number, criterion in criteria {
        lists_plots(columns[first + 1 + 2 * number].cells, criterion, standings)
      }
  }

  parts = parallel.filled_by(1 + criteria.size, part => {
    if part > 0 {
      return trait_columns(field_book, criteria[part - 1], order, format)
    }

    standing_columns(field_book, standings, order, allotted, budget, format)
  })

  var columns = List<Column>()
  spec all = parts
  for at, part in take parts {
    invariant if at == 0 {
      columns.is_empty()
    } else {
      columns.size == 5 + 2 * at
        and (every number in 0..7 { identical(columns[number], all[0][number]) })
        and every number in 0..at - 1 { identical(columns[8 + 2 * number], all[number + 1][1]) }
    }

    columns.append(part)
  }

  if field_book.has_hills() {
    columns.insert(4, hills_column(standings, order.size, format))
  }

  render_columns(columns, format, piece_rows)
}

// The rows after the standings are of varieties with no plots.
fn hills_column(standings: [Standing], rows: Size, format: Format) -> Column {
  claim lists_hills(result.cells, standings)

  var column = Column("hills", :right, format)
  for standing in standings { column.add_count(standing.hills) }
  for _ in standings.size..rows { column.add_count(0) }
  column
}

spec fn lists_allotted(cells: [List<u8>], allotted: [Size]) -> Bool {
  cells.size == 1 + allotted.size and every at, plots in allotted {
    if plots > 0 { cells[at + 1] == signed_decimal(plots) } else { is_blank_cell(cells[at + 1]) }
  }
}

spec fn lists_names(cells: [List<u8>], field_book: Trial, order: [Size]) -> Bool {
  every at, variety in order {
    field_book.varieties.get(variety) is some(name)
      and if is_plain(name) { cells.get(at + 1) == name.bytes }
  }
}

spec fn lists_standings(cells: [List<u8>], standings: [Standing]) -> Bool {
  every at, standing in standings { cells.get(at + 1) == signed_decimal(standing.plots) }
}

spec fn lists_hills(cells: [List<u8>], standings: [Standing]) -> Bool {
  every at, standing in standings { cells.get(at + 1) == signed_decimal(standing.hills) }
}

spec fn lists_plots(cells: [List<u8>], criterion: Criterion, standings: [Standing]) -> Bool {
  every at, standing in standings {
    cells.get(at + 1) == signed_decimal(criterion.estimates.merits.plots_of(standing.variety))
  }
}

fn standing_columns(
  field_book: Trial,
  standings: [Standing],
  order: [Size],
  allotted: [Size],
  budget: Budget,
  format: Format,
) -> List<Column> {
  proved require begins_with(order, standings) and allotted.size == order.size

  // Below the headings, `grow` has just what was allotted, beside the varieties that it was for.
  claim result.size == 7 and result[0].cells.size == result[5].cells.size
  claim lists_allotted(result[5].cells, allotted)
  claim lists_names(result[1].cells, field_book, order)
  claim lists_standings(result[3].cells, standings)

  var columns = ["rank", "variety", "score", "plots", "reliability", "grow", "verdict"].map(
    heading => {
      Column(heading, if heading is "variety" | "verdict" { :left } else { :right }, format)
    }
  )

  blank = format.blank()
  for at, standing in standings {
    invariant columns.size == 7 and every column in columns { column.cells.size == 1 + at }
    invariant lists_allotted(columns[5].cells, allotted[..at])
    invariant lists_names(columns[1].cells, field_book, order[..at])

    columns[0].add_count(at + 1)
    columns[1].add(field_book.varieties[standing.variety])
    columns[2].add("{standing.score}")
    columns[3].add_count(standing.plots)
    columns[4].add("{standing.reliability}%")
    add_grow(edit columns[5], allotted[at], blank)
    columns[6].add(judge(standing, budget).words)
  }

  for at in standings.size..order.size {
    invariant columns.size == 7 and every column in columns { column.cells.size == 1 + at }
    invariant lists_allotted(columns[5].cells, allotted[..at])
    invariant lists_names(columns[1].cells, field_book, order[..at])

    variety = order[at]
    columns[0].add(blank)
    columns[1].add(field_book.varieties[variety])
    columns[2].add(blank)
    columns[3].add_count(0)
    columns[4].add(blank)
    add_grow(edit columns[5], allotted[at], blank)
    columns[6].add(if budget.checks.has(variety) { Verdict.check.words } else { "not measured" })
  }

  columns
}

fn add_grow(edit column: Column, plots: Size, blank: Str) {
  if plots > 0 { column.add_count(plots) } else { column.add(blank) }
}

// What each variety is expected to measure in the criterion's trait, and on how many plots.
fn trait_columns(
  field_book: Trial,
  criterion: Criterion,
  order: [Size],
  format: Format,
) -> List<Column> {
  // Each row has its own variety's number of plots.
  claim result.size == 2 and result[1].cells.size == 1 + order.size
  claim every at, variety in order {
    result[1].cells[at + 1] == signed_decimal(criterion.estimates.merits.plots_of(variety))
  }

  (name, found) = (field_book.traits[criterion.goal.column], criterion.estimates)
  var expected = Column(name, :right, format)
  var plots = Column(if format is :csv { "{name} plots" } else { "plots" }, :right, format)
  (counts, effects, _) = found.merits.columns()
  expected.add_numbers(
    order.map(variety => found.average + effects[variety]),
    Notation(found.plot_spread),
  )
  for variety in order { plots.add_count(counts[variety]) }

  [expected, plots]
}

pub fn summary(allotted: [Size], budget: Budget) -> Text {
  claim result.contains(", on {allotted.sum().with_commas()} of ")

  kept = allotted.count(plots => plots > 0).with_noun("variety", "varieties")
  used = allotted.sum().with_commas()
  "The shortlist has {kept}, on {used} of {budget.available.with_noun("plot", "plots")}.\n"
}
