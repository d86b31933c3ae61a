// The table of `estimates`, which has a row for each variety, block and year of a trait. As CSV its
// rows are written by estimates_csv.stet, which is quicker, and is tested against these.
import unicode { Align }
import ./hills { HillCounts }
import ./results { Estimates, FieldEffect, as_percent }
import ./tables { Format, Notation, is_blank_cell, render }
import ./trial { Trial }

// The columns, in order, by their headings.
table EstimatesColumn | align: Align | needs_hills: Bool {
  trait               | :left        | false
  kind                | :left        | false
  name                | :left        | false
  plots               | :right       | false
  hills               | :right       | true
  effect              | :right       | false
  expected            | :right       | false
  reliability         | :right       | false
}

fn columns_of(field_book: Trial) -> List<EstimatesColumn> {
  // No column is left out, but for hills that the trial doesn't have.
  claim every column: EstimatesColumn {
    result.has(column) == (column != :hills or field_book.has_hills())
  }

  EstimatesColumn.all.filter(column => field_book.has_hills() or not column.needs_hills)
}

fn headings(columns: [EstimatesColumn]) -> List<Text> { columns.map(column => Text(column.name)) }

// What a row says about one variety, block or year.
data Entry { kind: Str, name: Str, plots: Size, hills: Size?, effect: F64?, reliability: F64? }

// Returns none for a cell that's left blank.
fn EstimatesColumn.cell(
  self,
  entry: Entry,
  trait_name: Str,
  average: F64,
  notation: Notation,
) -> Text? {
  match self {
    :trait => trait_name
    :kind => entry.kind
    :name => entry.name
    :plots => "{entry.plots}"
    :hills => "{try entry.hills}"
    :effect => notation.show(try entry.effect)
    :expected => notation.show(average + try entry.effect)
    :reliability => "{as_percent(try entry.reliability)}%"
  }
}

// As CSV, all of the traits' estimates are one table.
pub fn csv_header(field_book: Trial) -> Text {
  render([headings(columns_of(field_book))], [], :csv)
}

pub fn aligned(field_book: Trial, name: Str, found: Estimates, hills: HillCounts?) -> Text {
  columns = columns_of(field_book)
  var rows = estimate_rows(field_book, name, found, hills, :aligned)
  rows.insert(0, headings(columns))
  render(rows, columns.map(column => column.align), :aligned)
}

pub fn estimate_rows(
  field_book: Trial,
  name: Str,
  found: Estimates,
  hills: HillCounts?,
  format: Format,
) -> List<List<Text>> {
  // Each variety's row has its number of plots, and no numbers if that's 0.
  claim every variety, plots in found.merits.plots {
    result.get(variety) is some(row)
      and field_book.varieties.get(variety) is some(own_name)
      and shows_variety(row, columns_of(field_book), own_name, plots)
  }

  var entries = variety_entries(field_book.varieties, found, hills?.varieties)
  entries.append(field_entries("block", field_book.blocks, found.blocks, hills?.blocks))
  entries.append(field_entries("year", field_book.years, found.years, hills?.years))
  (columns, notation) = (columns_of(field_book), Notation(found.plot_spread))
  entries.map(entry => {
    columns.map(column => column.cell(entry, name, found.average, notation) else format.blank())
  })
}

spec fn shows_variety(row: [Text], columns: [EstimatesColumn], name: Str, plots: Int) -> Bool {
  row.size == columns.size and every at, column in columns {
    match column {
      :name => row[at] == name
      :plots => row[at] == signed_decimal(plots)
      :effect | :expected | :reliability => plots > 0 or is_blank_cell(row[at])
      :trait | :kind | :hills => true
    }
  }
}

fn variety_entries(names: [Text], found: Estimates, hills: [Size]?) -> List<Entry> {
  List.filled_by(found.merits.plots.size, variety => {
    merit = found.merits.get(variety)
    Entry {
      kind: "variety",
      name: names[variety],
      plots: merit?.plots else 0,
      hills: hills.map(counts => counts[variety]),
      effect: merit?.effect,
      reliability: merit?.reliability,
    }
  })
}

fn field_entries(kind: Str, names: [Text], levels: [FieldEffect], hills: [Size]?) -> List<Entry> {
  List.filled_by(names.size, at => Entry {
    kind,
    name: names[at],
    plots: levels[at].plots,
    hills: hills.map(counts => counts[at]),
    effect: levels[at].effect,
    reliability: none,
  })
}
