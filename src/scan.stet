// The quick reader's work on each line. It takes a line to be a row, and gives up at anything wrong
// or at a cell that spans lines. plain_reader.stet then has the last word.
import csv
import ./header { Header }
import ./lanes { width }
import ./measurements { Writer, missing }
import ./numbers { Tails, find_cells, lacks_number, unconverted, window }
import ./row_rules { Labels, Rows, label_flaw, label_in, read_row }
import ./sheet

// Neighboring cells that are kept as neighboring columns.
type CellRun { cell: Size, column: Size, count: Size }

spec fn end_of(runs: [CellRun], count: Int) -> Int {
  if runs.get(count - 1) is some(run) { run.column + run.count } else { 0 }
}

// Whether the runs list just these cells, in order.
spec fn are_runs_of(runs: [CellRun], cells: [Size]) -> Bool {
  end_of(runs, runs.size) == cells.size and every number, run in runs {
    run.column == end_of(runs, number)
      and run.column + run.count <= cells.size
      and every column in run.column..run.column + run.count {
        cells[column] == run.cell + column - run.column
      }
  }
}

fn runs_of(cells: [Size]) -> List<CellRun> {
  claim are_runs_of(result, cells)

  var runs = List<CellRun>()
  for column, cell in cells {
    invariant are_runs_of(runs, cells[..column])

    if edit runs.last() is some(run) and run.cell + run.count == cell {
      run.count += 1
    } else {
      runs.push(CellRun { cell, column, count: 1 })
    }
  }

  runs
}

pub type Scanner {
  header: read Header,
  kept: [Size],
  runs: List<CellRun>,
  label_cells: List<Size>,  // in increasing order
  // Cell i of the current line is between the commas at ends[i] and ends[i + 1].
  ends: List<u32>,
  tails: Tails,
  labels: List<Labels> = [],
  writer: Writer,
  cells: ProofOnly<List<Size>>,  // where each kept trait is in a line
}
  claim are_runs_of(@runs, @cells) and @cells.size == @kept.size
  claim @kept.size <= @writer.group_count * width
  claim every column, at in @kept { @header.traits.get(at) == @cells[column] }

pub fn Scanner.new(header: Header, kept: [Size]) -> Scanner {
  cells = kept.map(column => header.traits[column])
  Scanner {
    header,
    kept,
    runs: runs_of(cells),
    label_cells: header.labels.map(label => label.at).sorted(),
    ends: List.filled(header.names.size + window + 1, 0),
    tails: Tails(kept.size),
    writer: Writer(kept.size),
    cells: proof_only(cells),
  }
}

// Takes the line text[from..to], whose ending has been overwritten by a comma at `to`. `line` is
// any number that no other line has. Returns false if it gives up.
pub fn Scanner.add(edit self, text: [u8], from: Size, to: Size, line: Int) -> Bool {
  require window <= from <= to, to + window < text.size

  around = text[from - window..=to + window]
  (around.size <= u32.max_value() and @add_usual(around, line))
    or @add_unusual(text[from..to], line)
}

pub fn Scanner.finish(take self) -> Rows {
  Rows { labels: take @labels, measurements: @writer.finish() }
}

// `text` is a line and its closing comma, with a window to spare on either side.
fn Scanner.add_usual(edit self, text: [u8], line: Int) -> Bool {
  // Rows often end in hundreds of empty cells, which need no more than counting.
  empty = trailing_commas(text[window..text.size - window]) - 1
  filled = @header.names.size - empty
  limit = text.size - window - empty
  if filled <= @label_cells[@label_cells.size - 1] { return false }

  var cell = 0
  @ends[0] = window - 1
  for label in @label_cells {
    if label > cell and not find_cells(text, limit, edit @ends, cell, label - cell) { return false }
    start = Int(@ends[label]) + 1
    size = label_size(text[start..limit]) else return false
    @ends[label + 1] = u32(start + size)
    cell = label + 1
  }

  if not find_cells(text, limit, edit @ends, cell, filled - cell) { return false }
  if @ends[filled] != limit - 1 { return false }

  labels = @labels_in(text, line) else return false
  @labels.push(labels)
  @convert(text, filled)
  @writer.end_row()
  true
}

fn trailing_commas(text: [u8]) -> Size {
  var end = text.size
  while end >= 8 and text.load_le64(end - 8) == 0x2c2c_2c2c_2c2c_2c2c { end -= 8 }
  while end > 0 and text[end - 1] == ',' { end -= 1 }
  text.size - end
}

const label_stops = ascii_set(",\"\r")

// The size of the cell at the start of `text`, if it has no quotes, or just a pair around it.
fn label_size(text: [u8]) -> Size? {
  size = if text.starts_with("\"") {
    2 + try text[1..].find('"')
  } else {
    text.find_in_or_end(label_stops)
  }

  if text.get(size) == ',' { size } else { none }
}

fn Scanner.cell(self, text: [u8], at: Size) -> [u8] { text[Int(@ends[at]) + 1..Int(@ends[at + 1])] }

fn Scanner.label(self, text: [u8], at: Size) -> Text? {
  cell = @cell(text, at)
  inside = try (if cell.starts_with("\"") { cell[1..cell.size - 1] } else { cell }).utf8()
  if label_flaw(inside) is none { label_in(inside) } else { none }
}

fn Scanner.labels_in(self, text: [u8], line: Int) -> Labels? {
  labels = Labels {
    line,
    variety: try @label(text, @header.variety),
    block: try @label(text, @header.block),
    year: try @label(text, @header.year),
    plot: if @header.plot is some(at) { try @label(text, at) } else { "" },
    hill: if @header.hill is some(at) { try @label(text, at) } else { "" },
  }

  if @header.hill is not none and labels.hill.is_empty() { return none }
  is_complete = not (labels.variety.is_empty() or labels.block.is_empty() or labels.year.is_empty())
  if is_complete { labels } else { none }
}

spec fn is_gap(text: [u8], ends: [u32], filled: Int, cell: Int) -> Bool {
  cell >= filled or lacks_number(text, ends.get(cell) else 0, ends.get(cell + 1) else 0)
}

// Writes the kept measurements of a line whose cells from `filled` on are empty.
fn Scanner.convert(edit self, text: [u8], filled: Size) {
  // A measurement is stored as missing just if its own cell is empty or ends in an A.
  claim every column, cell in @cells {
    @writer.code(column) is some(code) and (code == missing) == is_gap(text, @ends, filled, cell)
  }

  var used = 0
  for number, run in @runs {
    invariant every column in 0..used {
      @tails.is_missing(column) == is_gap(text, @ends, filled, @cells[column])
    }

    invariant every column in used..end_of(@runs, number) { @cells[column] >= filled }

    if run.cell >= filled { continue }
    count = min(run.count, filled - run.cell)
    if used < run.column { @tails.clear(used, run.column) }
    @tails.gather(text, @ends[run.cell..=run.cell + count], run.column)
    used = run.column + count
  }

  converted = used.round_up(width)
  @tails.clear(used, converted)
  @writer.row()[converted..].fill(missing)
  if not @tails.convert(edit @writer.row()[..converted]) { return }
  for column in 0..used {
    if @writer.row()[column] != unconverted { continue }
    cell = @cell(text, @header.traits[@kept[column]])
    @writer.set(column, cell.to_float() else panic("a usual cell is a number"))
  }
}

fn Scanner.add_unusual(edit self, bytes: [u8], line: Int) -> Bool {
  text = bytes.utf8() else return false

  // By itself, the line would lose a byte-order mark at its start, or take a CR as part of its end.
  if text.starts_with("\u{feff}") or text.ends_with("\r") { return false }
  var reader = csv.reader(text, ',')
  {
    if sheet.next_row(edit reader) {
      @labels.push(read_row(@header, reader.row, line, @kept, edit @writer))
    }
  } catch _ {
    return false
  }

  true
}
