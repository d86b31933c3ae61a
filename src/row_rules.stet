// Why a row of the trial is refused. sheet.stet has already split it into cells, as it does any CSV
// file, and has refused quotes that are out of place or that join lines. Then come two steps:
//
// 1. `read_row` takes a row by itself, on any core. It refuses the wrong number of cells, a label
//    that's a ditto mark or has a line break, a missing label, and a measurement that's no number.
// 2. `Register.admit` takes the rows in order. It refuses a repeated header, a name that's spelled
//    in a second way, and a plot or a hill that's given twice in a block and year.
//
// A mistake of the first step is reported ahead of one of the second, wherever it is in the file.
import ./header { Header }
import ./measurements { Measurements, Writer, missing }
import ./sheet { Mistake }
import ./trial { Plot }

// This leaves room to add and subtract measurements without overflowing a float.
const max_measurement = 1e300

// A row's labels. The plot and the hill are "" if it has none.
pub data Labels { line: Int, variety: Text, block: Text, year: Text, plot: Text, hill: Text }

// Some consecutive rows of the file.
pub data Rows { labels: List<Labels>, measurements: Measurements }

// Checks every cell of a row, and writes the measurements of the `kept` traits.
pub fn read_row(
  header: Header,
  cells: [Text],
  line: Int,
  kept: [Size],
  edit writer: Writer,
) -> Labels {
  // A measurement is stored as missing just if its own cell is empty or NA.
  claim before Writer.end_row(ended) {
    every column, at in kept {
      header.traits.get(at) is some(cell)
        and cell < cells.size
        and ended.code(column) is some(code)
        and (code == missing) == says_missing(cells[cell].trim())
    }
  }

  claim Writer.end_row.calls.size == if succeeds { 1 } else { 0 }

  if cells.size != header.names.size {
    fail Mistake {
      line,
      message: "the header has {header.names.size} cells, but this row has {cells.size}",
    }
  }

  for label in header.labels {
    if label_flaw(cells[label.at]) is some(flaw) {
      fail Mistake { line, message: "the {header.names[label.at]} {flaw}" }
    }
  }

  for label in header.labels {
    if label.is_required and label_in(cells[label.at]).is_empty() {
      fail Mistake { line, message: "the {header.names[label.at]} is missing" }
    }
  }

  values = header.traits.map(at => {
    parse_measurement(cells[at].trim()) else fail Mistake {
      line,
      message: "{header.names[at]} is \"{cells[at]}\", but should be a number, NA or empty",
    }
  })

  for column, at in kept {
    writer.set(column, if values[at].is_nan() { none } else { values[at] })
  }

  writer.end_row()
  Labels {
    line,
    variety: label_in(cells[header.variety]),
    block: label_in(cells[header.block]),
    year: label_in(cells[header.year]),
    plot: if header.plot is some(at) { label_in(cells[at]) } else { "" },
    hill: if header.hill is some(at) { label_in(cells[at]) } else { "" },
  }
}

// The name of a variety, a block, a year, a plot or a hill, or "" if it's missing.
pub fn label_in(cell: Str) -> Text {
  name = sheet.name_in(cell)
  if name == "NA" { "" } else { name }
}

// Why a cell can't be a label, if it can't.
pub fn label_flaw(cell: Str) -> Str? {
  if sheet.has_line_break(cell) { return "has a line break" }
  if cell.has('"') and sheet.name_in(cell) == "\"" { "is a ditto mark" } else { none }
}

spec fn says_missing(cell: [u8]) -> Bool { cell == "" or cell == "NA" }

// Returns NaN if the cell says that nothing was measured, and none if it can't be understood.
fn parse_measurement(cell: Str) -> F64? {
  claim (result is some(value) and value.is_nan()) == says_missing(cell)

  if cell.is_empty() or cell == "NA" { return F64.nan() }
  value = try cell.to_float()
  if value.abs() <= max_measurement { value } else { none }
}

// The names and the labels of the rows so far.
pub type Register {
  pub readonly varieties: Names = Names {},
  pub readonly blocks: Names = Names {},
  pub readonly years: Names = Names {},
  hill_labels: Map<Size, Names> = Map(),  // by block
  plot_lines: FirstLines = Map(),
  hill_lines: FirstLines = Map(),
}

pub fn Register.new() -> Register { Register {} }

// Checks the next row against those above it, and numbers its variety, block and year.
pub fn Register.admit(edit self, row: Labels) -> Plot {
  claim @blocks.all.size >= old @blocks.all.size
  claim if succeeds { result.block < @blocks.all.size }

  if row.is_header() {
    fail Mistake { line: row.line, message: "this row is a header, and not a plot" }
  }

  plot = Plot {
    variety: @varieties.number_of("variety", row.variety, row.line),
    block: @blocks.number_of("block", row.block, row.line),
    year: @years.number_of("year", row.year, row.line),
  }

  if not row.plot.is_empty() {
    refuse_repeat(edit @plot_lines, "plot", row.plot, plot, row.line)
  }

  if not row.hill.is_empty() {
    edit labels = @hill_labels.get_or_insert(plot.block, Names {})
    if not labels.all.has(row.hill) { labels.add_new("hill", row.hill, row.line) }
    refuse_repeat(edit @hill_lines, "hill", row.hill, plot, row.line)
  }

  plot
}

// Joined sheets repeat their header, whose traits may all be numbers. A later sheet's columns may
// be in another order.
fn Labels.is_header(self) -> Bool {
  ["variety", "block", "year"].all(heading => {
    [@variety[..], @block, @year, @plot, @hill].any(label => label.equals_no_case_ascii(heading))
  })
}

// The varieties, the blocks, the years or one block's hill labels, in the order that they appear.
pub type Names {
  pub readonly all: Set<Text> = Set(),
  spellings: Map<Text, Text> = Map(),  // by loose form
}
  // Each name is the only one with its loose form.
  claim every name in @all { @spellings.get(loose_form(name)) == name }

fn Names.add_new(edit self, kind: Str, name: Str, line: Int) {
  form = loose_form(name)
  if @spellings.get(form) is some(first) {
    fail Mistake { line, message: "{kind} {name} is written {first} on an earlier line" }
  }

  @spellings[form] = name
  @all.add(name)
}

// Adds the name if it's new.
fn Names.number_of(edit self, kind: Str, name: Str, line: Int) -> Size {
  claim if succeeds { result < @all.size }

  if @all.position(name) is some(number) { return number }
  @add_new(kind, name, line)
  @all.size - 1
}

// What a name has in common with those that differ from it only in capitals or leading zeros.
fn loose_form(name: Str) -> Text {
  if not name.bytes.all(byte => byte.is_digit()) { return name.lower_ascii() }
  "0{name[name.bytes.skip(0, "0")..]}"
}

// Where each label was first seen, by label, block and year.
type FirstLines = Map<(Text, Size, Size), Int>

// A row that was pasted twice would count as a second plot that agrees perfectly with the first.
fn refuse_repeat(edit lines: FirstLines, kind: Str, label: Str, plot: Plot, line: Int) {
  first_line = lines.get_or_insert((label, plot.block, plot.year), line)
  if first_line != line {
    fail Mistake {
      line,
      message: "{kind} {label} of this block and year is already on line {first_line}",
    }
  }
}
