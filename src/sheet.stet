// What the input files have in common: they are CSV with a header, and a mistake names its line.
import csv
import unicode

pub data Mistake { line: Int, message: Text }

// Every name is read through this. A pasted one often differs from a typed one in ways that don't
// show: blanks around it, no-break spaces, or an accent that's a character of its own.
pub fn name_in(cell: Str) -> Text {
  name = unicode.trim_where(cell, c => c.is_space() or unicode.is_default_ignorable(c))
  if name.is_ascii() { return name }
  unicode.nfc(name.replace("\u{a0}", " ").replace("\u{202f}", " "))
}

// A column with no name is kept, as "".
pub fn open(text: Str) -> csv.Reader {
  {
    var reader = csv.named_reader(text, ',')
    reader.rename_columns(name_in)
    reader
  } catch e {
    fail from_csv(e)
  }
}

// Moves to the next row that has anything in it. Spreadsheets often end with rows of empty cells.
pub fn next_row(edit reader: csv.Reader) -> Bool {
  loop {
    has_row = reader.next() catch e { fail from_csv(e) }
    if not has_row { return false }
    if reader.row.any(cell => not cell.is_blank()) { return true }
  }
}

fn from_csv(error: csv.ParseError) -> Mistake {
  Mistake { line: error.line, message: "{error.kind.message()}" }
}

// Finds a column in any mix of capitals. The reader must still be at its header.
pub fn find_column(header: csv.Reader, name: Str) -> Size? {
  if header.names.count(each => each.equals_no_case_ascii(name)) > 1 {
    fail Mistake { line: header.line, message: "two columns are called {name}" }
  }

  header.names.find_where(each => each.equals_no_case_ascii(name))
}

pub fn required_column(header: csv.Reader, name: Str) -> Size {
  find_column(header, name)
    else fail Mistake { line: header.line, message: "there is no {name} column" }
}
