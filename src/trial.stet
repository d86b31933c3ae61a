// The breeder's field book: a row for each plot, and a column for each trait.
import csv
import parallel
import csv/split
import ./lanes { width }
import ./measurements { Measurements, Writer, missing }
import ./sheet { Mistake }

// This leaves room to add and subtract measurements without overflowing a float.
const max_measurement = 1e300

pub data Plot { variety: Size, block: Size, year: Size }

// One variety on one spot of ground, which has at most one plot in each year.
pub data Hill { variety: Size, block: Size }

// Varieties, blocks, years and hills are numbered in the order in which they first appear. The
// traits are the ones that were asked for, in that order.
pub type Trial {
  pub readonly traits: List<Text>,
  pub readonly varieties: List<Text>,
  pub readonly blocks: List<Text>,
  pub readonly years: List<Text>,
  pub readonly plots: List<Plot>,
  pub readonly hills: List<Hill>,
  pub readonly hill_of: List<Size>,  // by plot, if the trial has hills
  pub readonly measurements: Measurements,
}
  claim every plot in @plots { plot.block < @blocks.size }

pub fn Trial.has_hills(self) -> Bool { not @hills.is_empty() }

pub fn Trial.group_count(self) -> Size { @traits.size.ceil_div(width) }

pub fn Trial.traits_in(self, group: Size) -> [Text] { @traits.chunk_up_to(group, width) }

// Which cell of a row is which.
pub type Header {
  pub readonly names: List<Text>,
  pub readonly line: Int,
  pub readonly variety: Size,
  pub readonly block: Size,
  pub readonly year: Size,
  pub readonly plot: Size?,
  pub readonly hill: Size?,
  pub readonly traits: List<Size>,
}

pub fn Header.parse(text: Str) -> Header {
  reader = sheet.open(text)
  (names, line) = (reader.names, reader.line)
  variety = sheet.required_column(reader, "variety")
  block = sheet.required_column(reader, "block")
  year = sheet.required_column(reader, "year")
  plot = sheet.find_column(reader, "plot")
  hill = sheet.find_column(reader, "hill")
  var traits = List<Size>()
  for at, name in names {
    if name.is_empty() {
      fail Mistake { line, message: "column {at + 1} has no name" }
    }

    if at != variety and at != block and at != year and plot != at and hill != at {
      traits.push(at)
    }
  }

  if traits.is_empty() {
    fail Mistake { line, message: "there is no column for a trait" }
  }

  Header { names, line, variety, block, year, plot, hill, traits }
}

pub fn Header.trait_names(self) -> List<Text> { @traits.map(at => @names[at]) }

pub fn Header.all_traits(self) -> List<Size> { List.filled_by(@traits.size, column => column) }

// Whether each of the trial's columns has the name of the header's trait that `kept` lists there.
pub spec fn has_traits(field_book: Trial, header: Header, kept: [Size]) -> Bool {
  field_book.traits.size == kept.size and every column, at in kept {
    header.traits.get(at) is some(cell) and header.names.get(cell) == field_book.traits[column]
  }
}

spec fn says_missing(cell: [u8]) -> Bool { cell == "" or cell == "NA" }

// Returns NaN if the cell says that nothing was measured, and none if it can't be understood.
fn parse_measurement(cell: Str) -> F64? {
  claim (result is some(value) and value.is_nan()) == says_missing(cell)

  if cell.is_empty() or cell == "NA" { return F64.nan() }
  value = try cell.to_float()
  if value.abs() <= max_measurement { value } else { none }
}

// The name of a variety, a block, a year, a plot or a hill, or "" if it's missing.
pub fn label_in(cell: Str) -> Text {
  name = sheet.name_in(cell)
  if name == "NA" { "" } else { name }
}

// Why a cell can't be a label, if it can't.
pub fn label_flaw(cell: Str) -> Str? {
  if sheet.has_line_break(cell) { return "has a line break" }
  if cell.has('"') and sheet.name_in(cell) == "\"" { "is a ditto mark" } else { none }
}

pub data Labels { line: Int, variety: Text, block: Text, year: Text, plot: Text, hill: Text }

// Joined sheets repeat their header, whose traits may all be numbers. A later sheet's columns may
// be in another order.
fn Labels.is_header(self) -> Bool {
  ["variety", "block", "year"].all(heading => {
    [@variety[..], @block, @year, @plot, @hill].any(label => label.equals_no_case_ascii(heading))
  })
}

// Some consecutive rows of the file.
pub data Rows { labels: List<Labels>, measurements: Measurements }

// Checks every cell of a row, and writes the measurements of the `kept` traits.
pub fn Header.read_row(
  self,
  cells: [Text],
  line: Int,
  kept: [Size],
  edit writer: Writer,
) -> Labels {
  // A measurement is stored as missing just if its own cell is empty or NA.
  claim before Writer.end_row(ended) {
    every column, at in kept {
      @traits.get(at) is some(cell)
        and cell < cells.size
        and ended.code(column) is some(code)
        and (code == missing) == says_missing(cells[cell].trim())
    }
  }

  claim Writer.end_row.calls.size == if succeeds { 1 } else { 0 }

  if cells.size != @names.size {
    fail Mistake {
      line,
      message: "the header has {@names.size} cells, but this row has {cells.size}",
    }
  }

  for label in [some(@variety), some(@block), some(@year), @hill, @plot] {
    if label is some(at) and label_flaw(cells[at]) is some(flaw) {
      fail Mistake { line, message: "the {@names[at]} {flaw}" }
    }
  }

  for required in [some(@variety), some(@block), some(@year), @hill] {
    if required is some(at) and label_in(cells[at]).is_empty() {
      fail Mistake { line, message: "the {@names[at]} is missing" }
    }
  }

  values = @traits.map(at => {
    parse_measurement(cells[at].trim()) else fail Mistake {
      line,
      message: "{@names[at]} is \"{cells[at]}\", but should be a number, NA or empty",
    }
  })

  for column, at in kept {
    writer.set(column, if values[at].is_nan() { none } else { values[at] })
  }

  writer.end_row()
  Labels {
    line,
    variety: label_in(cells[@variety]),
    block: label_in(cells[@block]),
    year: label_in(cells[@year]),
    plot: if @plot is some(at) { label_in(cells[at]) } else { "" },
    hill: if @hill is some(at) { label_in(cells[at]) } else { "" },
  }
}

// What a name has in common with those that differ from it only in capitals or leading zeros.
fn loose_form(name: Str) -> Text {
  if not name.bytes.all(byte => byte.is_digit()) { return name.lower_ascii() }
  "0{name[name.bytes.skip(0, "0")..]}"
}

// Numbers the varieties, the blocks, the years or one block's hill labels.
type Names {
  numbers: Map<Text, Size> = Map(),
  spellings: Map<Text, Text> = Map(),  // by loose form
}
  claim every _, number in @numbers { number < @numbers.size }

  // Each name is the only one with its loose form.
  claim every name, _ in @numbers { @spellings.get(loose_form(name)) == name }

fn Names.number_of(edit self, kind: Str, name: Str, line: Int) -> Size {
  if @numbers.get(name) is some(number) { return number }
  form = loose_form(name)
  if @spellings.get(form) is some(first) {
    fail Mistake { line, message: "{kind} {name} is written {first} on an earlier line" }
  }

  next = @numbers.size
  @spellings[form] = name
  @numbers[name] = next
  next
}

// Where each label was first seen, by label, block and year.
type FirstLines = Map<(Text, Size, Size), Int>

// Puts a trial together from its rows, in order.
pub type Builder {
  varieties: Names = Names {},
  blocks: Names = Names {},
  years: Names = Names {},
  hill_labels: Map<Size, Names> = Map(),         // by block
  hills: Map<(Text, Size, Size), Size> = Map(),  // by label, variety and block
  plot_lines: FirstLines = Map(),
  hill_lines: FirstLines = Map(),
  plots: List<Plot> = [],
  hill_of: List<Size> = [],
  measurements: Measurements = Measurements.new(),
}
  claim every plot in @plots { plot.block < @blocks.numbers.size }

pub fn Builder.new() -> Builder { Builder {} }

// A row that was pasted twice would count as a second plot that agrees perfectly with the first.
fn refuse_repeat(edit lines: FirstLines, kind: Str, label: Str, plot: Plot, line: Int) {
  first_line = lines.get_or_insert((label, plot.block, plot.year), line)
  if first_line != line {
    fail Mistake {
      line,
      message: "{kind} {label} of this block and year is already on line {first_line}",
    }
  }
}

pub fn Builder.add(edit self, take rows: Rows) {
  for row in rows.labels {
    if row.is_header() {
      fail Mistake { line: row.line, message: "this row is a header, and not a plot" }
    }

    plot = Plot {
      variety: @varieties.number_of("variety", row.variety, row.line),
      block: @blocks.number_of("block", row.block, row.line),
      year: @years.number_of("year", row.year, row.line),
    }

    @plots.push(plot)
    if not row.plot.is_empty() {
      refuse_repeat(edit @plot_lines, "plot", row.plot, plot, row.line)
    }

    if not row.hill.is_empty() {
      _ = @hill_labels.get_or_insert(plot.block, Names {}).number_of("hill", row.hill, row.line)
      refuse_repeat(edit @hill_lines, "hill", row.hill, plot, row.line)
      next = @hills.size
      @hill_of.push(@hills.get_or_insert((row.hill, plot.variety, plot.block), next))
    }
  }

  @measurements.append(take rows.measurements)
}

pub fn Builder.finish(take self, header: Header, kept: [Size]) -> Trial {
  claim if succeeds { has_traits(result, header, kept) }

  if @plots.is_empty() {
    fail Mistake { line: header.line, message: "there are no plots below the header" }
  }

  Trial {
    traits: kept.map(column => header.names[header.traits[column]]),
    varieties: @varieties.numbers.keys(),
    blocks: @blocks.numbers.keys(),
    years: @years.numbers.keys(),
    plots: take @plots,
    hills: @hills.map(((_, variety, block), _) => Hill { variety, block }),
    hill_of: take @hill_of,
    measurements: take @measurements,
  }
}

// Whole rows of the file, which one core reads.
type Piece { text: Str, lines_before: Int }

fn split_into_pieces(text: Str, piece_bytes: Size) -> List<Piece> {
  var pieces = List<Piece>(), from = 0, lines_before = 0
  for to in split.split_offsets(text.bytes, piece_bytes) + [text.size] {
    piece = text.slice(from, to) else panic("pieces end where lines do")
    pieces.push(Piece { text: piece, lines_before })
    lines_before += piece.bytes.count(byte => byte == '\n')
    from = to
  }

  pieces
}

// Returns the piece's rows, apart from the header. Blank lines may come before that, so it isn't
// always in the first piece.
fn parse_piece(piece: Piece, header: Header, kept: [Size]) -> Rows {
  var reader = csv.reader(piece.text, ','), labels = List<Labels>(), writer = Writer(kept.size)
  loop {
    has_row = sheet.next_row(edit reader) catch mistake {
      fail Mistake { ..mistake, line: piece.lines_before + mistake.line }
    }

    if not has_row { return Rows { labels, measurements: writer.finish() } }
    line = piece.lines_before + reader.line
    if line > header.line {
      labels.push(header.read_row(reader.row, line, kept, edit writer))
    }
  }
}

// Checks the whole text, and keeps the traits at the positions `kept` among the header's.
pub fn parse_kept(text: Str, header: Header, kept: [Size], piece_bytes: Size = 1 << 18) -> Trial {
  pieces = split_into_pieces(text, piece_bytes)
  var builder = Builder()
  for rows in take parallel.map(pieces, piece => parse_piece(piece, header, kept)) {
    builder.add(rows)
  }

  builder.finish(header, kept)
}
