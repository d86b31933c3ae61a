// Turns results into the tables that the breeder reads.
import unicode { Align }
import ./ranking { Criterion, FittedGoal, Standing }
import ./results { Estimates, FieldEffect, Fit, as_percent }
import ./shortlist { Budget, judge }
import ./tables { Format, Notation, render }
import ./trial { Trial }

fn status(fit: Fit) -> Text {
  match fit.outcome {
    :settled(_) => "settled"
    :unsettled(obstacle) => "not settled: {obstacle.explanation}"
  }
}

// A repeatability comes with its repeats, since with only a few it's little more than a guess.
fn repeatability_cells(fit: Fit, format: Format) -> (Text, Text) {
  :settled(found) = fit.outcome else return (format.blank(), format.blank())
  ("{found.repeats}", found.repeatability.to_fixed(2))
}

pub fn traits(names: [Text], fits: [Fit], format: Format) -> Text {
  var rows: List<List<Text>> = [["trait", "plots", "average", "repeats", "repeatability", "fit"]]
  for at, fit in fits {
    average = match fit.outcome {
      :settled(found) => Notation(found.plot_spread).show(found.average)
      :unsettled(_) => format.blank()
    }

    (repeats, repeatability) = repeatability_cells(fit, format)
    rows.push([names[at], "{fit.plots}", average, repeats, repeatability, status(fit)])
  }

  render(rows, [:left, :right, :right, :right, :right], format)
}

pub fn left_out(name: Str, reason: Str) -> Text { "{name} is left out: {reason}" }

const estimate_headings: List<Text> = [
  "trait", "kind", "name", "plots", "effect", "expected", "reliability",
]

// As CSV, all of the traits' estimates are one table, whose rows estimates_csv.stet writes.
pub fn estimates_csv_header() -> Text { render([estimate_headings], [], :csv) }

pub fn aligned_estimates(field_book: Trial, name: Str, found: Estimates) -> Text {
  var rows = estimate_rows(field_book, name, found, :aligned)
  rows.insert(0, estimate_headings)
  render(rows, [:left, :left, :left, :right, :right, :right, :right], :aligned)
}

pub fn estimate_rows(
  field_book: Trial,
  name: Str,
  found: Estimates,
  format: Format,
) -> List<List<Text>> {
  var rows = List<List<Text>>()
  for variety, merit in found.merits.list() {
    plots = merit?.plots else 0
    (difference, expected) = effect_cells(found, merit?.effect, format)
    reliability = merit.map(known => "{as_percent(known.reliability)}%") else format.blank()
    rows.push([
      name,
      "variety",
      field_book.varieties[variety],
      "{plots}",
      difference,
      expected,
      reliability,
    ])
  }

  rows.append(field_rows(name, "block", field_book.blocks, found.blocks, found, format))
  rows.append(field_rows(name, "year", field_book.years, found.years, found, format))
  rows
}

fn field_rows(
  name: Str,
  kind: Str,
  levels: [Text],
  effects: [FieldEffect],
  found: Estimates,
  format: Format,
) -> List<List<Text>> {
  List.filled_by(levels.size, at => {
    (difference, expected) = effect_cells(found, effects[at].effect, format)
    [name, kind, levels[at], "{effects[at].plots}", difference, expected, format.blank()]
  })
}

// An effect as a difference from the average, and added to it.
fn effect_cells(found: Estimates, effect: F64?, format: Format) -> (Text, Text) {
  difference = effect else return (format.blank(), format.blank())
  notation = Notation(found.plot_spread)
  (notation.show(difference), notation.show(found.average + difference))
}

// Why a goal has no say in the ranking, if it has none.
pub fn reason_to_ignore(fitted: FittedGoal) -> Text? {
  if fitted.criterion() is not none { return none }
  match fitted.fit.outcome {
    :settled(_) => "varieties don't differ in it by more than noise"
    :unsettled(obstacle) => obstacle.explanation
  }
}

pub fn goals(names: [Text], fitted: [FittedGoal]) -> Text {
  var rows: List<List<Text>> = [["goal", "weight", "plots", "repeats", "repeatability", "used"]]
  for each in fitted {
    (repeats, repeatability) = repeatability_cells(each.fit, :aligned)
    rows.push([
      "{each.goal.want.name} {names[each.goal.column]}",
      "{each.goal.weight}",
      "{each.fit.plots}",
      repeats,
      repeatability,
      if each.criterion() is none { "no" } else { "yes" },
    ])
  }

  render(rows, [:left, :right, :right, :right, :right], :aligned)
}

// Lists every variety. Those that couldn't be ranked come last.
pub fn varieties(
  field_book: Trial,
  criteria: [Criterion],
  standings: [Standing],
  allotted: [Size],
  budget: Budget,
  format: Format,
) -> Text {
  var header: List<Text> = ["rank", "variety", "score", "plots", "reliability", "grow", "verdict"]
  var alignments: List<Align> = [:right, :left, :right, :right, :right, :right, :left]
  for criterion in criteria {
    name = field_book.traits[criterion.goal.column]
    header.push(name)
    header.push(if format is :csv { "{name} plots" } else { "plots" })
    alignments.extend([:right, :right])
  }

  var rows: List<List<Text>> = [header], is_ranked = List.filled(field_book.varieties.size, false)
  for at, standing in standings {
    is_ranked[standing.variety] = true
    cells: List<Text> = [
      "{at + 1}",
      field_book.varieties[standing.variety],
      "{standing.score}",
      "{standing.plots}",
      "{standing.reliability}%",
      if at < allotted.size { "{allotted[at]}" } else { format.blank() },
      judge(standing, budget.min_reliability).words,
    ]
    rows.push(cells + trait_cells(standing.variety, criteria, format))
  }

  blank = format.blank()
  for variety, name in field_book.varieties {
    if is_ranked[variety] { continue }
    cells: List<Text> = [blank, name, blank, "0", blank, blank, "not measured"]
    rows.push(cells + trait_cells(variety, criteria, format))
  }

  render(rows, alignments, format)
}

// What the variety is expected to measure in each criterion's trait, and on how many plots.
fn trait_cells(variety: Size, criteria: [Criterion], format: Format) -> List<Text> {
  var cells = List<Text>()
  for criterion in criteria {
    merit = criterion.estimates.merits.get(variety)
    cells.push(effect_cells(criterion.estimates, merit?.effect, format).1)
    cells.push("{merit?.plots else 0}")
  }

  cells
}

pub fn summary(allotted: [Size], budget: Budget) -> Text {
  kept = allotted.size.with_noun("variety", "varieties")
  "The shortlist has {kept}, on {allotted.sum()} of {budget.available.with_noun("plot", "plots")}.\n"
}
