// Tables and numbers, as text for a terminal or as CSV for a spreadsheet.
import csv
import printf
import unicode { Align }

pub type Format = aligned | csv

pub fn render(rows: [List<Text>], alignments: [Align], format: Format) -> Text {
  match format {
    :aligned => unicode.format_table(rows, alignments)
    :csv => {
      var writer = csv.Writer.for_people(',', line_ending: :lf)
      for row in rows { writer.write_row(row) }
      writer.take_text()
    }
  }
}

// What stands where there's no estimate. It must never look like a zero.
pub fn Format.blank(self) -> Text {
  if self is :csv { "" } else { "-" }
}

pub spec fn is_blank_cell(cell: [u8]) -> Bool { cell == "" or cell == "-" }

// How all of one trait's numbers are written, so that they line up.
pub type Notation = places(Int) | scientific

// Shows three digits of `typical`, which is the size of a difference that matters.
pub fn Notation.new(typical: F64) -> Notation {
  magnitude = typical.log10().floor().to_int(-7, 11) else return :scientific
  :places(max(2 - magnitude, 0))
}

pub fn Notation.show(self, value: F64) -> Text {
  text = match self {
    :places(places) => value.to_fixed(places)
    :scientific => printf.format_double(value, 'e', 5)
  }

  if text.trim_chars(zero_digits).is_empty() { text.trim_prefix("-") } else { text }
}

// All that a zero is written with. Any other number has another digit ahead of its exponent.
const zero_digits = ascii_set("-0.e+")

expect Notation(35.0).show(1234.56) == "1234.6"
expect Notation(5000.0).show(-1230.4) == "-1230"
expect Notation(0.02).show(-0.00001) == "0.0000"
expect Notation(1e-12).show(2.5e-11) == "2.50000e-11"
expect render([["=1+1", "-1.5", "a,b"]], [], :csv).contains("'=1+1")
