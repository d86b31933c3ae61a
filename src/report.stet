// The short tables and the messages that the breeder reads. The two long tables are in
// estimates_table.stet and ranking_table.stet.
import parallel
import unicode { Align }
import ./hills { hills_of_trait }
import ./ranking { FittedGoal }
import ./results { Fit }
import ./shortlist { Shortlist }
import ./tables { Format, Notation, render }
import ./trial { Trial }
import ./wild { Wild }

// The columns of `traits`, in order, by their headings. A repeatability comes with its repeats,
// since with only a few it's little more than a guess.
table TraitsColumn | align: Align | needs_hills: Bool {
  trait            | :left        | false
  plots            | :right       | false
  hills            | :right       | true
  average          | :right       | false
  repeats          | :right       | false
  repeatability    | :right       | false
  spot             | :right       | true
  fit              | :left        | false
}

// Returns none for a cell that's left blank.
fn TraitsColumn.cell(self, name: Str, fit: Fit, hills: Size?) -> Text? {
  match self {
    :trait => name
    :plots => "{fit.plots}"
    :hills => "{try hills}"
    :average => fit.estimates().map(found => Notation(found.plot_spread).show(found.average))
    :repeats => repeats_cell(fit)
    :repeatability => repeatability_cell(fit)
    :spot => fit.estimates()?.spot.map(spot => spot.to_fixed(2))
    :fit => status(fit)
  }
}

fn repeats_cell(fit: Fit) -> Text? { fit.estimates().map(found => "{found.repeats}") }

fn repeatability_cell(fit: Fit) -> Text? {
  fit.estimates().map(found => found.repeatability.to_fixed(2))
}

fn status(fit: Fit) -> Text {
  match fit.outcome {
    :settled(_) => "settled"
    :unsettled(obstacle) => "not settled: {obstacle.explanation}"
  }
}

pub fn traits(field_book: Trial, fits: [Fit], format: Format) -> Text {
  columns = TraitsColumn.all.filter(column => field_book.has_hills() or not column.needs_hills)
  hills = parallel.filled_by(fits.size, at => hills_of_trait(field_book, at)?.total)
  var rows: List<List<Text>> = [columns.map(column => Text(column.name))]
  for at, fit in fits {
    rows.push(
      columns.map(column => column.cell(field_book.traits[at], fit, hills[at]) else format.blank())
    )
  }

  render(rows, columns.map(column => column.align), format)
}

// The columns of the table of goals, which goes above an aligned ranking.
table GoalsColumn | align: Align {
  goal            | :left
  weight          | :right
  plots           | :right
  repeats         | :right
  repeatability   | :right
  used            | :left
}

fn GoalsColumn.cell(self, name: Str, fitted: FittedGoal) -> Text? {
  match self {
    :goal => "{fitted.goal.want.name} {name}"
    :weight => "{fitted.goal.weight}"
    :plots => "{fitted.fit.plots}"
    :repeats => repeats_cell(fitted.fit)
    :repeatability => repeatability_cell(fitted.fit)
    :used => if fitted.criterion() is none { "no" } else { "yes" }
  }
}

pub fn goals(names: [Text], fitted: [FittedGoal]) -> Text {
  (columns, blank) = (GoalsColumn.all, Format.aligned.blank())
  var rows: List<List<Text>> = [columns.map(column => Text(column.name))]
  for each in fitted {
    rows.push(columns.map(column => column.cell(names[each.column], each) else blank))
  }

  render(rows, columns.map(column => column.align), :aligned)
}

pub fn left_out(name: Str, reason: Str) -> Text { "{name} is left out: {reason}" }

pub fn wild_warning(field_book: Trial, found: Wild) -> Text {
  plot = field_book.plots[found.plot]
  "{field_book.traits[found.column]} has a wild measurement of {found.value}: "
    + "variety {field_book.varieties[plot.variety]}, block {field_book.blocks[plot.block]}, "
    + "year {field_book.years[plot.year]}"
}

// Why a goal has no say in the ranking, if it has none.
pub fn reason_to_ignore(fitted: FittedGoal) -> Text? {
  if fitted.criterion() is not none { return none }
  match fitted.fit.outcome {
    :settled(_) => "varieties don't differ in it by more than noise"
    :unsettled(obstacle) => obstacle.explanation
  }
}

pub fn summary(list: Shortlist) -> Text {
  claim result.contains(", on {list.allotted.sum().with_commas()} of ")

  kept = list.allotted.count(plots => plots > 0).with_noun("variety", "varieties")
  used = list.allotted.sum().with_commas()
  "The shortlist has {kept}, on {used} of {list.budget.available.with_noun("plot", "plots")}.\n"
}
