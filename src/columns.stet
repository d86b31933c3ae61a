// A long table, built a column at a time with no text of its own for each cell. It comes out as
// `tables.render` would write its rows.
import csv
import parallel
import unicode { Align }
import ./digits { Pattern }
import ./lanes { width, zeros }
import ./tables { Format, Notation }

// Cells are copied in blocks of this size, and the next piece overwrites whatever was too much.
const block = 32

// The heading is the first cell.
pub type Column {
  align: Align,
  pub readonly format: Format,
  bytes: List<u8> = [],  // the cells, and then a block or more to spare
  ends: List<Size> = [0],
  widths: List<u32> = [],  // on a terminal
  pub readonly cells: ProofOnly<List<List<u8>>> = proof_only([]),
}
  claim @ends.size == @cells.size + 1 and @widths.size == @cells.size
  claim every end in @ends { end <= @ends[@ends.size - 1] }
  claim every row, cell in @cells {
    @ends[row] <= @ends[row + 1] <= @bytes.size and @bytes[@ends[row]..@ends[row + 1]] == cell
  }

// Whether `cells` is `before` and one more.
pub spec fn has_one_more(cells: [List<u8>], before: [List<u8>]) -> Bool {
  cells.size == before.size + 1 and cells[..before.size] == before
}

pub fn Column.new(heading: Str, align: Align, format: Format) -> Column {
  claim result.cells.size == 1 and if is_plain(heading) { result.cells[0] == heading.bytes }

  var column = Column { align, format }
  column.add(heading)
  column
}

// Returns where the next cell starts, once there's room for it.
inline fn Column.make_room(edit self, size: Size) -> Size {
  start = @ends[@ends.size - 1]
  if @bytes.size < start + size + block { @bytes.grow_to(start + size + 4096, 0) }
  start
}

inline fn Column.end_cell(edit self, end: Size, columns: Int) {
  proved require @ends[@ends.size - 1] <= end <= @bytes.size

  @cells = proof_only(@cells + [@bytes[@ends[@ends.size - 1]..end]])
  @ends.push(end)
  @widths.push(u32(columns))
}

fn Column.add_shown(edit self, cell: Str, columns: Int) {
  claim @cells == old @cells + [cell.bytes]

  start = @make_room(cell.size)
  @bytes[start..start + cell.size].copy_from(cell.bytes)
  @end_cell(start + cell.size, columns)
}

const printable = ascii_set_where(c => c is ' '..='~')

pub spec fn is_plain(cell: [u8]) -> Bool {
  every byte in cell { ' ' <= byte <= '~' }
}

pub fn Column.add(edit self, cell: Str) {
  claim has_one_more(@cells, old @cells)
  claim if is_plain(cell) { @cells == old @cells + [cell.bytes] }

  if @format is :csv or cell.bytes.skip(0, printable) == cell.size {
    @add_shown(cell, cell.size)
    return
  }

  // format_table replaces what isn't safe to print.
  line = unicode.format_table([[cell, "|"]], [])
  shown = line.trim_suffix("  |\n")
  @add_shown(shown, unicode.display_width(shown))
}

pub inline fn Column.add_count(edit self, count: Int) {
  claim @cells == old @cells + [signed_decimal(count)]

  if not 0 <= count <= 9 {
    @add("{count}")
    return
  }

  start = @make_room(1)
  @bytes[start] = '0' + u8(count)
  @end_cell(start + 1, 1)
}

// A NaN is left blank.
pub simd fn Column.add_numbers(edit self, numbers: [F64], notation: Notation) {
  pattern = if notation is :places(places) { Pattern(places) } else { none }
  blank = @format.blank()
  for some_numbers in numbers.chunks(width) {
    var values = zeros
    for k, number in some_numbers { values[k] = number }
    texts = if pattern is some(each) { each.write(values) } else { none }
    for k, number in some_numbers {
      if texts is some(written) and written.size[k] > 0 {
        (start, size) = (@make_room(0), Size(written.size[k]))
        @bytes.store_le64(start, written.first[k])
        @bytes.store_le64(start + 8, written.second[k])
        @end_cell(start + size, size)
      } else if number.is_nan() {
        @add_shown(blank, blank.size)
      } else {
        @add(notation.show(number))
      }
    }
  }
}

fn Column.cell(self, row: Size) -> [u8] { @bytes[@ends[row]..@ends[row + 1]] }

// The plain version of an aligned table. A cell is padded to its column's width, with two spaces
// after it, and a line's last two give way to its ending.
spec fn padded(column: Column, widest: Int, row: Int) -> [u8] {
  some(cell) = column.cells.get(row) else return []
  gap = repeated_byte(' ', max(widest - (column.widths.get(row) else 0), 0))
  (if column.align is :right { gap + cell } else { cell + gap }) + [' ', ' ']
}

spec fn first_cells(columns: [Column], widest: [Int], row: Int, count: Int) -> [u8] {
  claim if 0 < count <= columns.size and 0 <= row < columns[count - 1].cells.size {
    result.size >= 2
  }

  if not 0 < count <= columns.size { return [] }
  first_cells(columns, widest, row, count - 1)
    + padded(columns[count - 1], widest.get(count - 1) else 0, row)
}

spec fn lines(columns: [Column], widest: [Int], first: Int, end: Int) -> [u8] {
  decreases max(end - first, 0)

  if end <= first { return [] }
  line = first_cells(columns, widest, end - 1, columns.size)
  lines(columns, widest, first, end - 1) + line[..max(line.size - 2, 0)] + ['\n']
}

spec fn are_wide_enough(columns: [Column], widest: [Int]) -> Bool {
  widest.size == columns.size and every number, column in columns {
    every each in column.widths { each <= widest[number] }
  }
}

// Returns the table in pieces of `piece_rows`. The last column must be aligned right.
pub fn render_columns(columns: [Column], format: Format, piece_rows: Size) -> List<Text> {
  claim result.size == columns[0].cells.size.ceil_div(piece_rows)

  // The pieces have every row once, in order.
  claim if format is :aligned {
    every piece, text in result {
      text.bytes == lines(
        columns,
        columns.map(column => Int(column.widths.max() else 0)),
        piece * piece_rows,
        min((piece + 1) * piece_rows, columns[0].cells.size),
      )
    }
  }

  claim if format is :csv {
    every piece, text in result {
      text == csv_rows(
        columns,
        piece * piece_rows,
        min((piece + 1) * piece_rows, columns[0].cells.size),
      )
    }
  }

  row_count = columns[0].widths.size
  widest = parallel.map(columns, column => Int(column.widths.max() else 0))
  parallel.filled_by(row_count.ceil_div(piece_rows), piece => {
    (first, end) = (piece * piece_rows, min((piece + 1) * piece_rows, row_count))
    match format {
      :aligned => aligned_rows(columns, widest, first, end)
      :csv => csv_rows(columns, first, end)
    }
  })
}

simd fn aligned_rows(columns: [Column], widest: [Int], first: Size, end: Size) -> Text {
  proved require columns.size > 0 and are_wide_enough(columns, widest)
  claim result.bytes == lines(columns, widest, first, end)

  // A cell may have more bytes than it has width, or fewer.
  var size = (end - first) * (widest.sum() + 2 * columns.size - 1), at = 0
  for column in columns {
    size += column.ends[end] - column.ends[first]
    for each in column.widths[first..end] { size -= each }
  }

  var text = List.filled(size + block, u8(' '))
  for row in first..end {
    invariant 0 <= at <= text.size and text[..at] == lines(columns, widest, first, row)

    for number, column in columns {
      invariant text[..at]
        == lines(columns, widest, first, row) + first_cells(columns, widest, row, number)
      invariant every i in max(at - (if number > 0 { 2 } else { 0 }), 0)..text.size {
        text[i] == ' '
      }

      at = column.put_padded(row, widest[number], edit text, at)
    }

    at -= 1
    text[at - 1] = '\n'
  }

  text.truncate(at)
  text.into_text() else panic("the cells are text")
}

// Writes a cell over the spaces from `at` on, and returns where the next one starts.
inline fn Column.put_padded(self, row: Size, widest: Int, edit text: [u8], at: Int) -> Int {
  proved require at >= 0 and every each in @widths { each <= widest }
  proved require every i in at..text.size { text[i] == ' ' }
  claim row < @cells.size and at + 2 <= result <= text.size
  claim text[..result] == (old text)[..at] + padded(self, widest, row)
  claim every i in result - 2..text.size { text[i] == ' ' }

  (from, bytes) = (@ends[row], @ends[row + 1] - @ends[row])
  padding = widest - @widths[row]
  (start, next) = (if @align is :right { at + padding } else { at }, at + bytes + padding + 2)
  if next > text.size { panic("there's room for every cell") }
  text[start..start + block].copy_from(@bytes[from..from + block])
  if bytes > block { text[start..start + bytes].copy_from(@cell(row)) }
  text[start + bytes..start + bytes + block].copy_from([u8(' '); block])
  next
}

fn csv_rows(columns: [Column], first: Size, end: Size) -> Text {
  // Each row goes to the CSV writer once, in order, with just its cells.
  claim csv.Writer.write_row.calls.size == max(end - first, 0)
  claim before csv.Writer.write_row(_, cells) {
    cells.size == columns.size and every number, column in columns {
      column.cells.get(first + csv.Writer.write_row.calls.size) == cells[number].bytes
    }
  }

  var writer = csv.Writer.for_people(',', line_ending: :lf)
  var cells = List.filled(columns.size, Text(""))
  for row in first..end {
    for number, edit cell in cells {
      cell.clear()
      cell.add(columns[number].cell(row).utf8() else panic("the cells are text"))
    }

    writer.write_row(cells)
  }

  writer.take_text()
}
