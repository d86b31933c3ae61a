// The breeder's field book: a row for each plot, and a column for each trait.
import ./header { Header }
import ./lanes { width }
import ./measurements { Measurements, Writer, missing }
import ./sheet { Mistake }

// This leaves room to add and subtract measurements without overflowing a float.
const max_measurement = 1e300

pub data Plot { variety: Size, block: Size, year: Size }

// One variety on one spot of ground, which has at most one plot in each year.
pub data Hill { variety: Size, block: Size }

// Varieties, blocks, years and hills are numbered in the order in which they first appear. The
// traits are the ones that were asked for, in that order.
pub type Trial {
  pub readonly traits: List<Text>,
  pub readonly varieties: List<Text>,
  pub readonly blocks: List<Text>,
  pub readonly years: List<Text>,
  pub readonly plots: List<Plot>,
  pub readonly hills: List<Hill>,
  pub readonly hill_of: List<Size>,  // by plot, if the trial has hills
  pub readonly measurements: Measurements,
}
  claim every plot in @plots { plot.block < @blocks.size }

pub fn Trial.has_hills(self) -> Bool { not @hills.is_empty() }

pub fn Trial.group_count(self) -> Size { @traits.size.ceil_div(width) }

pub fn Trial.traits_in(self, group: Size) -> [Text] { @traits.chunk_up_to(group, width) }

// Whether each of the trial's columns has the name of the header's trait that `kept` lists there.
pub spec fn has_traits(field_book: Trial, header: Header, kept: [Size]) -> Bool {
  field_book.traits.size == kept.size and every column, at in kept {
    header.traits.get(at) is some(cell) and header.names.get(cell) == field_book.traits[column]
  }
}

spec fn says_missing(cell: [u8]) -> Bool { cell == "" or cell == "NA" }

// Returns NaN if the cell says that nothing was measured, and none if it can't be understood.
fn parse_measurement(cell: Str) -> F64? {
  claim (result is some(value) and value.is_nan()) == says_missing(cell)

  if cell.is_empty() or cell == "NA" { return F64.nan() }
  value = try cell.to_float()
  if value.abs() <= max_measurement { value } else { none }
}

// The name of a variety, a block, a year, a plot or a hill, or "" if it's missing.
pub fn label_in(cell: Str) -> Text {
  name = sheet.name_in(cell)
  if name == "NA" { "" } else { name }
}

// Why a cell can't be a label, if it can't.
pub fn label_flaw(cell: Str) -> Str? {
  if sheet.has_line_break(cell) { return "has a line break" }
  if cell.has('"') and sheet.name_in(cell) == "\"" { "is a ditto mark" } else { none }
}

pub data Labels { line: Int, variety: Text, block: Text, year: Text, plot: Text, hill: Text }

// Joined sheets repeat their header, whose traits may all be numbers. A later sheet's columns may
// be in another order.
fn Labels.is_header(self) -> Bool {
  ["variety", "block", "year"].all(heading => {
    [@variety[..], @block, @year, @plot, @hill].any(label => label.equals_no_case_ascii(heading))
  })
}

// Some consecutive rows of the file.
pub data Rows { labels: List<Labels>, measurements: Measurements }

// Checks every cell of a row, and writes the measurements of the `kept` traits.
pub fn read_row(
  header: Header,
  cells: [Text],
  line: Int,
  kept: [Size],
  edit writer: Writer,
) -> Labels {
  // A measurement is stored as missing just if its own cell is empty or NA.
  claim before Writer.end_row(ended) {
    every column, at in kept {
      header.traits.get(at) is some(cell)
        and cell < cells.size
        and ended.code(column) is some(code)
        and (code == missing) == says_missing(cells[cell].trim())
    }
  }

  claim Writer.end_row.calls.size == if succeeds { 1 } else { 0 }

  if cells.size != header.names.size {
    fail Mistake {
      line,
      message: "the header has {header.names.size} cells, but this row has {cells.size}",
    }
  }

  for label in [
    some(header.variety),
    some(header.block),
    some(header.year),
    header.hill,
    header.plot,
  ] {
    if label is some(at) and label_flaw(cells[at]) is some(flaw) {
      fail Mistake { line, message: "the {header.names[at]} {flaw}" }
    }
  }

  for required in [some(header.variety), some(header.block), some(header.year), header.hill] {
    if required is some(at) and label_in(cells[at]).is_empty() {
      fail Mistake { line, message: "the {header.names[at]} is missing" }
    }
  }

  values = header.traits.map(at => {
    parse_measurement(cells[at].trim()) else fail Mistake {
      line,
      message: "{header.names[at]} is \"{cells[at]}\", but should be a number, NA or empty",
    }
  })

  for column, at in kept {
    writer.set(column, if values[at].is_nan() { none } else { values[at] })
  }

  writer.end_row()
  Labels {
    line,
    variety: label_in(cells[header.variety]),
    block: label_in(cells[header.block]),
    year: label_in(cells[header.year]),
    plot: if header.plot is some(at) { label_in(cells[at]) } else { "" },
    hill: if header.hill is some(at) { label_in(cells[at]) } else { "" },
  }
}

// What a name has in common with those that differ from it only in capitals or leading zeros.
fn loose_form(name: Str) -> Text {
  if not name.bytes.all(byte => byte.is_digit()) { return name.lower_ascii() }
  "0{name[name.bytes.skip(0, "0")..]}"
}

// Numbers the varieties, the blocks, the years or one block's hill labels.
type Names {
  numbers: Map<Text, Size> = Map(),
  spellings: Map<Text, Text> = Map(),  // by loose form
}
  claim every _, number in @numbers { number < @numbers.size }

  // Each name is the only one with its loose form.
  claim every name, _ in @numbers { @spellings.get(loose_form(name)) == name }

fn Names.number_of(edit self, kind: Str, name: Str, line: Int) -> Size {
  if @numbers.get(name) is some(number) { return number }
  form = loose_form(name)
  if @spellings.get(form) is some(first) {
    fail Mistake { line, message: "{kind} {name} is written {first} on an earlier line" }
  }

  next = @numbers.size
  @spellings[form] = name
  @numbers[name] = next
  next
}

// Where each label was first seen, by label, block and year.
type FirstLines = Map<(Text, Size, Size), Int>

// Puts a trial together from its rows, in order.
pub type Builder {
  varieties: Names = Names {},
  blocks: Names = Names {},
  years: Names = Names {},
  hill_labels: Map<Size, Names> = Map(),         // by block
  hills: Map<(Text, Size, Size), Size> = Map(),  // by label, variety and block
  plot_lines: FirstLines = Map(),
  hill_lines: FirstLines = Map(),
  plots: List<Plot> = [],
  hill_of: List<Size> = [],
  measurements: Measurements = Measurements.new(),
}
  claim every plot in @plots { plot.block < @blocks.numbers.size }

pub fn Builder.new() -> Builder { Builder {} }

// A row that was pasted twice would count as a second plot that agrees perfectly with the first.
fn refuse_repeat(edit lines: FirstLines, kind: Str, label: Str, plot: Plot, line: Int) {
  first_line = lines.get_or_insert((label, plot.block, plot.year), line)
  if first_line != line {
    fail Mistake {
      line,
      message: "{kind} {label} of this block and year is already on line {first_line}",
    }
  }
}

pub fn Builder.add(edit self, take rows: Rows) {
  for row in rows.labels {
    if row.is_header() {
      fail Mistake { line: row.line, message: "this row is a header, and not a plot" }
    }

    plot = Plot {
      variety: @varieties.number_of("variety", row.variety, row.line),
      block: @blocks.number_of("block", row.block, row.line),
      year: @years.number_of("year", row.year, row.line),
    }

    @plots.push(plot)
    if not row.plot.is_empty() {
      refuse_repeat(edit @plot_lines, "plot", row.plot, plot, row.line)
    }

    if not row.hill.is_empty() {
      _ = @hill_labels.get_or_insert(plot.block, Names {}).number_of("hill", row.hill, row.line)
      refuse_repeat(edit @hill_lines, "hill", row.hill, plot, row.line)
      next = @hills.size
      @hill_of.push(@hills.get_or_insert((row.hill, plot.variety, plot.block), next))
    }
  }

  @measurements.append(take rows.measurements)
}

pub fn Builder.finish(take self, header: Header, kept: [Size]) -> Trial {
  claim if succeeds { has_traits(result, header, kept) }

  if @plots.is_empty() {
    fail Mistake { line: header.line, message: "there are no plots below the header" }
  }

  Trial {
    traits: kept.map(column => header.names[header.traits[column]]),
    varieties: @varieties.numbers.keys(),
    blocks: @blocks.numbers.keys(),
    years: @years.numbers.keys(),
    plots: take @plots,
    hills: @hills.map(((_, variety, block), _) => Hill { variety, block }),
    hill_of: take @hill_of,
    measurements: take @measurements,
  }
}
