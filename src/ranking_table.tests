import random
import unicode { Align }
import ./goals { Goal }
import ./fitting { fit_traits }
import ./made_up { as_csv, parse, scatter }
import ./ranking { FittedGoal, Standing, criteria_of }
import ./shortlist { Budget }

// The plain version of `render`, which makes a list of every row's cells.
fn plain_varieties(
  field_book: Trial,
  criteria: [Criterion],
  standings: [Standing],
  allotted: [Size],
  budget: Budget,
  format: Format,
) -> Text {
  var header: List<Text> = ["rank", "variety", "score", "plots", "reliability", "grow", "verdict"]
  var alignments: List<Align> = [:right, :left, :right, :right, :right, :right, :left]
  for criterion in criteria {
    name = field_book.traits[criterion.column]
    header.push(name)
    header.push(if format is :csv { "{name} plots" } else { "plots" })
    alignments.extend([:right, :right])
  }

  var rows: List<List<Text>> = [header], is_ranked = List.filled(field_book.varieties.size, false)
  for at, standing in standings {
    is_ranked[standing.variety] = true
    cells: List<Text> = [
      "{at + 1}",
      field_book.varieties[standing.variety],
      "{standing.score}",
      "{standing.plots}",
      "{standing.reliability}%",
      if allotted[at] > 0 { "{allotted[at]}" } else { format.blank() },
      judge(standing, budget).words,
    ]
    rows.push(cells + trait_cells(standing.variety, criteria, format))
  }

  blank = format.blank()
  for variety, name in field_book.varieties {
    if is_ranked[variety] { continue }
    cells: List<Text> = if budget.checks.has(variety) {
      [blank, name, blank, "0", blank, "{budget.each}", "check"]
    } else {
      [blank, name, blank, "0", blank, blank, "not measured"]
    }

    rows.push(cells + trait_cells(variety, criteria, format))
  }

  tables.render(rows, alignments, format)
}

// What the variety is expected to measure in each criterion's trait, and on how many plots.
fn trait_cells(variety: Size, criteria: [Criterion], format: Format) -> List<Text> {
  var cells = List<Text>()
  for criterion in criteria {
    merit = criterion.estimates.merits.get(variety)
    expected = merit.map(known => criterion.estimates.average + known.effect)
    notation = Notation(criterion.estimates.plot_spread)
    cells.push(expected.map(value => notation.show(value)) else format.blank())
    cells.push("{merit?.plots else 0}")
  }

  cells
}

type Varieties = Int where 1 <= it <= 30

test "the list of varieties is what the plain version makes" (
  seed: u32,
  count: Varieties,
  format: Format,
) {
  odd = ["v", "é", "漢字", "a\tb", "\u{200e}x", "=1", "-", "a long name that's still one cell "]
  var rng = random.new(seed)
  text = as_csv(scatter(seed, 40, count, 3))
    .replace("\nv1", "\n{odd[rng.below(odd.size)]}1")
    .replace(",t1", ",{odd[rng.below(odd.size)]}")

  field_book = parse(text)
  fits = fit_traits(field_book, 50, :merits)
  criteria = criteria_of(List.filled_by(3, column => FittedGoal {
    goal: Goal { position: column, want: :more, weight: 1.0 },
    column,
    fit: fits[column],
  }))

  if criteria.is_empty() { return }
  checks = Set.of(List.filled_by(rng.below(4), _ => Size(rng.below(field_book.varieties.size))))
  budget = Budget { available: 9, each: 2, extra: 2, min_reliability: 70, checks }
  list = Shortlist(field_book, criteria, budget) else panic("three checks fit")
  expect render(field_book, criteria, list, format, 7).join("")
    == plain_varieties(field_book, criteria, list.standings, list.allotted, budget, format)
}
