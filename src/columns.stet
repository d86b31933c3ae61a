// A long table, built a column at a time with no text of its own for each cell. It comes out as
// `tables.render` would write its rows.
import csv
import parallel
import unicode { Align }
import ./digits { Pattern }
import ./lanes { width, zeros }
import ./tables { Format, Notation }

// Cells are copied in blocks of this size, and the next piece overwrites whatever was too much.
const block = 32

// The heading is the first cell.
pub type Column {
  align: Align,
  format: Format,
  bytes: List<u8> = [],  // the cells, and then a block or more to spare
  ends: List<Size> = [0],
  widths: List<u32> = [],  // on a terminal
}

pub fn Column.new(heading: Str, align: Align, format: Format) -> Column {
  var column = Column { align, format }
  column.add(heading)
  column
}

// Returns where the next cell starts, once there's room for it.
inline fn Column.make_room(edit self, size: Size) -> Size {
  start = @ends[@ends.size - 1]
  if @bytes.size < start + size + block { @bytes.grow_to(start + size + 4096, 0) }
  start
}

inline fn Column.end_cell(edit self, end: Size, columns: Int) {
  @ends.push(end)
  @widths.push(u32(columns))
}

fn Column.add_shown(edit self, cell: Str, columns: Int) {
  start = @make_room(cell.size)
  @bytes[start..start + cell.size].copy_from(cell.bytes)
  @end_cell(start + cell.size, columns)
}

const printable = ascii_set_where(c => c is ' '..='~')

pub fn Column.add(edit self, cell: Str) {
  if @format is :csv or cell.bytes.skip(0, printable) == cell.size {
    @add_shown(cell, cell.size)
    return
  }

  // format_table replaces what isn't safe to print.
  line = unicode.format_table([[cell, "|"]], [])
  shown = line.trim_suffix("  |\n")
  @add_shown(shown, unicode.display_width(shown))
}

pub inline fn Column.add_count(edit self, count: Int) {
  if not 0 <= count <= 9 {
    @add("{count}")
    return
  }

  start = @make_room(1)
  @bytes[start] = '0' + u8(count)
  @end_cell(start + 1, 1)
}

// A NaN is left blank.
pub simd fn Column.add_numbers(edit self, numbers: [F64], notation: Notation) {
  pattern = if notation is :places(places) { Pattern(places) } else { none }
  blank = @format.blank()
  for some_numbers in numbers.chunks(width) {
    var values = zeros
    for k, number in some_numbers { values[k] = number }
    texts = if pattern is some(each) { each.write(values) } else { none }
    for k, number in some_numbers {
      if texts is some(written) and written.size[k] > 0 {
        (start, size) = (@make_room(0), Size(written.size[k]))
        @bytes.store_le64(start, written.first[k])
        @bytes.store_le64(start + 8, written.second[k])
        @end_cell(start + size, size)
      } else if number.is_nan() {
        @add_shown(blank, blank.size)
      } else {
        @add(notation.show(number))
      }
    }
  }
}

fn Column.cell(self, row: Size) -> [u8] { @bytes[@ends[row]..@ends[row + 1]] }

// Returns the table in pieces of `piece_rows`. The last column must be aligned right.
pub fn render_columns(columns: [Column], format: Format, piece_rows: Size) -> List<Text> {
  row_count = columns[0].widths.size
  widest = parallel.map(columns, column => Int(column.widths.max() else 0))
  parallel.filled_by(row_count.ceil_div(piece_rows), piece => {
    (first, end) = (piece * piece_rows, min((piece + 1) * piece_rows, row_count))
    match format {
      :aligned => aligned_rows(columns, widest, first, end)
      :csv => csv_rows(columns, first, end)
    }
  })
}

simd fn aligned_rows(columns: [Column], widest: [Int], first: Size, end: Size) -> Text {
  // A cell may have more bytes than it has width, or fewer.
  var size = (end - first) * (widest.sum() + 2 * columns.size - 1), at = 0
  for column in columns {
    size += column.ends[end] - column.ends[first]
    for each in column.widths[first..end] { size -= each }
  }

  var text = List.filled(size + block, u8(' '))
  for row in first..end {
    for number, column in columns {
      (from, bytes) = (column.ends[row], column.ends[row + 1] - column.ends[row])
      padding = widest[number] - column.widths[row]
      start = if column.align is :right { at + padding } else { at }
      text[start..start + block].copy_from(column.bytes[from..from + block])
      if bytes > block { text[start..start + bytes].copy_from(column.cell(row)) }
      text[start + bytes..start + bytes + block].copy_from([u8(' '); block])
      at += bytes + padding + 2
    }

    at -= 1
    text[at - 1] = '\n'
  }

  text.truncate(size)
  text.into_text() else panic("the cells are text")
}

fn csv_rows(columns: [Column], first: Size, end: Size) -> Text {
  var writer = csv.Writer.for_people(',', line_ending: :lf)
  var cells = List.filled(columns.size, Text(""))
  for row in first..end {
    for number, edit cell in cells {
      cell.clear()
      cell.add(columns[number].cell(row).utf8() else panic("the cells are text"))
    }

    writer.write_row(cells)
  }

  writer.take_text()
}
