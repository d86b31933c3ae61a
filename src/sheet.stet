// What the input files have in common: they are CSV with a header, and a mistake names its line.
import csv
import unicode

pub data Mistake { line: Int, message: Text }

// Every name is read through this. A pasted one often differs from a typed one in ways that don't
// show: blanks around it, no-break spaces, or an accent that's a character of its own.
pub fn name_in(cell: Str) -> Text {
  name = unicode.trim_where(cell, c => c.is_space() or unicode.is_default_ignorable(c))
  if name.is_ascii() { return name }
  unicode.nfc(name.replace("\u{a0}", " ").replace("\u{202f}", " "))
}

// A column with no name is kept, as "".
pub fn open(text: Str) -> csv.Reader {
  var reader = csv.named_reader(text, ',') catch e { fail from_csv(e) }
  refuse_joined_lines(reader.names, reader.line)
  reader.rename_columns(name_in) catch e { fail from_csv(e) }
  reader
}

// Moves to the next row that has anything in it. Spreadsheets often end with rows of empty cells.
pub fn next_row(edit reader: csv.Reader) -> Bool {
  loop {
    has_row = reader.next() catch e {
      if e.line <= reader.line { fail from_csv(e) }
      fail Mistake {
        line: reader.line,
        message: "a quote or a ditto mark runs on to a later line, where {e.kind.message()}",
      }
    }

    if not has_row { return false }
    refuse_joined_lines(reader.row, reader.line)
    if reader.row.any(cell => not cell.is_blank()) { return true }
  }
}

const line_breaks = ascii_set("\r\n")
const cell_ends = ascii_set(",\r\n")
const spaces = ascii_set(" \t")

pub fn has_line_break(cell: Str) -> Bool { cell.bytes.find_in(line_breaks) is not none }

// CSV takes two bare ditto marks as the quotes around one cell. Each mark was a whole cell, so this
// one starts and ends where cells do. It has a comma at one end, unless it leaves its row too long.
fn is_between_dittos(cell: Str) -> Bool {
  inside = cell.trim_chars(spaces).bytes
  if inside.is_empty() { return false }
  (first, last) = (inside[0], inside[inside.size - 1])
  cell_ends.has(first) and cell_ends.has(last) and (first == ',' or last == ',')
}

// The marks and the line break may be in different cells, if a line has several marks.
fn refuse_joined_lines(cells: [Text], line: Int) {
  if cells.any(cell => is_between_dittos(cell)) and cells.any(cell => has_line_break(cell)) {
    fail Mistake { line, message: "ditto marks (\") join this line to a later one" }
  }
}

fn from_csv(error: csv.ParseError) -> Mistake {
  Mistake { line: error.line, message: "{error.kind.message()}" }
}

// Finds a column in any mix of capitals. The reader must still be at its header.
pub fn find_column(header: csv.Reader, name: Str) -> Size? {
  if header.names.count(each => each.equals_no_case_ascii(name)) > 1 {
    fail Mistake { line: header.line, message: "two columns are called {name}" }
  }

  header.names.find_where(each => each.equals_no_case_ascii(name))
}

pub fn required_column(header: csv.Reader, name: Str) -> Size {
  find_column(header, name)
    else fail Mistake { line: header.line, message: "there is no {name} column" }
}
