// The breeder's field book: a row for each plot, and a column for each trait.
import csv
import parallel
import csv/split
import ./lanes { Lanes, width, zeros }
import ./sheet { Mistake }

// This leaves room to add and subtract measurements without overflowing a float.
const max_measurement = 1e300

// A missing measurement is stored as NaN. The list is private so that other modules can only see
// that as none, or as a weight of 0.
pub type Plot {
  pub readonly variety: Size,
  pub readonly block: Size,
  pub readonly year: Size,
  measurements: List<F64>,
}

pub fn Plot.measurement(self, column: Size) -> F64? {
  value = @measurements[column]
  if value.is_nan() { none } else { value }
}

// A missing measurement has a weight of 0, which keeps it out of every count and sum.
pub data Sample { weight: Lanes, value: Lanes }

// Puts a column in each lane, with no branch on what's missing. Any other lanes are missing too.
pub inline fn Plot.sample(self, columns: [Size]) -> Sample {
  require columns.size <= width

  var raw = [F64.nan(); width], weight = zeros, value = zeros
  for k in 0..width {
    if k < columns.size { raw[k] = @measurements[columns[k]] }
  }

  for k in 0..width {
    weight[k] = if raw[k].is_nan() { 0.0 } else { 1.0 }
    value[k] = if raw[k].is_nan() { 0.0 } else { raw[k] }
  }

  Sample { weight, value }
}

pub inline fn Plot.prefetch(self, column: Size) { @measurements.prefetch(column) }

// Varieties, blocks and years are numbered in the order in which they first appear.
pub type Trial {
  pub readonly traits: List<Text>,
  pub readonly varieties: List<Text>,
  pub readonly blocks: List<Text>,
  pub readonly years: List<Text>,
  pub readonly plots: List<Plot>,
}

pub fn Trial.all_columns(self) -> List<Size> { List.filled_by(@traits.size, column => column) }

type Columns { variety: Size, block: Size, year: Size, plot: Size?, traits: List<Size> }

fn Columns.new(header: [Text]) -> Columns {
  variety = sheet.required_column(header, "variety")
  block = sheet.required_column(header, "block")
  year = sheet.required_column(header, "year")
  plot = sheet.find_column(header, "plot")
  var traits = List<Size>()
  for at, name in header {
    if name.is_empty() {
      fail Mistake { line: 1, message: "column {at + 1} has no name" }
    }

    if at != variety and at != block and at != year and plot != at { traits.push(at) }
  }

  if traits.is_empty() {
    fail Mistake { line: 1, message: "there is no column for a trait" }
  }

  Columns { variety, block, year, plot, traits }
}

// Returns NaN if the cell says that nothing was measured, and none if it can't be understood.
fn parse_measurement(cell: Str) -> F64? {
  if cell.is_empty() or cell == "NA" { return F64.nan() }
  value = try cell.to_float()
  if value.abs() <= max_measurement { value } else { none }
}

type Row { line: Int, variety: Text, block: Text, year: Text, plot: Text, measurements: List<F64> }

fn parse_row(cells: [Text], line: Int, header: [Text], columns: Columns) -> Row {
  if cells.size != header.size {
    fail Mistake {
      line,
      message: "the header has {header.size} cells, but this row has {cells.size}",
    }
  }

  for at in [columns.variety, columns.block, columns.year] {
    if cells[at].is_blank() {
      fail Mistake { line, message: "the {header[at]} is missing" }
    }
  }

  measurements = columns.traits.map(at => {
    parse_measurement(cells[at].trim()) else fail Mistake {
      line,
      message: "{header[at]} is \"{cells[at]}\", but should be a number, NA or empty",
    }
  })

  Row {
    line,
    variety: cells[columns.variety].trim(),
    block: cells[columns.block].trim(),
    year: cells[columns.year].trim(),
    plot: if columns.plot is some(at) { cells[at].trim() } else { "" },
    measurements,
  }
}

// A row that was pasted twice would count as a second plot that agrees perfectly with the first.
fn refuse_repeated_plots(rows: [Row]) {
  var first_lines = Map<(Text, Text, Text), Int>()
  for row in rows {
    if row.plot.is_empty() { continue }
    first_line = first_lines.get_or_insert((row.plot, row.block, row.year), row.line)
    if first_line != row.line {
      fail Mistake {
        line: row.line,
        message: "plot {row.plot} of this block and year is already on line {first_line}",
      }
    }
  }
}

fn number_of(edit numbers: Map<Text, Size>, name: Str) -> Size {
  next = numbers.size
  numbers.get_or_insert(name, next)
}

// Whole rows of the file, which one core reads.
type Piece { text: Str, lines_before: Int }

fn split_into_pieces(text: Str, piece_bytes: Size) -> List<Piece> {
  var pieces = List<Piece>(), from = 0, lines_before = 0
  for to in split.split_offsets(text.bytes, piece_bytes) + [text.size] {
    piece = text.slice(from, to) else panic("pieces end where lines do")
    pieces.push(Piece { text: piece, lines_before })
    lines_before += piece.bytes.count(byte => byte == '\n')
    from = to
  }

  pieces
}

// Returns the piece's rows, apart from the header. Blank lines may come before that, so it isn't
// always in the first piece.
fn parse_piece(piece: Piece, header: csv.Reader, columns: Columns) -> List<Row> {
  var reader = csv.reader(piece.text, ','), rows = List<Row>()
  loop {
    has_row = sheet.next_row(edit reader) catch mistake {
      fail Mistake { ..mistake, line: piece.lines_before + mistake.line }
    }

    if not has_row { return rows }
    line = piece.lines_before + reader.line
    if line > header.line {
      rows.push(parse_row(reader.row, line, header.names, columns))
    }
  }
}

pub fn parse(text: Str, piece_bytes: Size = 1 << 18) -> Trial {
  header = sheet.open(text)
  columns = Columns.new(header.names)
  pieces = split_into_pieces(text, piece_bytes)
  var rows = List<Row>()
  for more in take parallel.map(pieces, piece => parse_piece(piece, header, columns)) {
    rows.append(more)
  }

  if rows.is_empty() {
    fail Mistake { line: 1, message: "there are no plots below the header" }
  }

  refuse_repeated_plots(rows)

  var varieties = Map<Text, Size>(), blocks = Map<Text, Size>(), years = Map<Text, Size>()
  var plots = List<Plot>()
  for row in take rows {
    plots.push(Plot {
      variety: number_of(edit varieties, row.variety),
      block: number_of(edit blocks, row.block),
      year: number_of(edit years, row.year),
      measurements: take row.measurements,
    })
  }

  Trial {
    traits: columns.traits.map(at => header.names[at]),
    varieties: varieties.keys(),
    blocks: blocks.keys(),
    years: years.keys(),
    plots,
  }
}
