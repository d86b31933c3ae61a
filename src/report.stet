// Turns results into the tables that the breeder reads.
import unicode
import ./trial { Trial }

pub fn traits(field_book: Trial) -> Text {
  var rows: List<List<Text>> = [["trait", "plots"]]
  for column, name in field_book.traits {
    plots = field_book.plots.count(plot => plot.measurement(column) is not none)
    rows.push([name, "{plots}"])
  }

  unicode.format_table(rows, [:left, :right])
}
