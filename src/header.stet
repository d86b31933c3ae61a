// The trial's header, which says which columns are labels and which are traits.
import ./sheet { Mistake }

pub data LabelColumn { at: Size, is_required: Bool }

// Which cell of a row is which.
pub type Header {
  pub readonly names: List<Text>,
  pub readonly line: Int,
  pub readonly variety: Size,
  pub readonly block: Size,
  pub readonly year: Size,
  pub readonly plot: Size?,
  pub readonly hill: Size?,
  pub readonly labels: List<LabelColumn>,  // those that it has, in the order that they're checked
  pub readonly traits: List<Size>,
}

pub fn Header.parse(text: Str) -> Header {
  reader = sheet.open(text)
  (names, line) = (reader.names, reader.line)
  variety = sheet.required_column(reader, "variety")
  block = sheet.required_column(reader, "block")
  year = sheet.required_column(reader, "year")
  plot = sheet.find_column(reader, "plot")
  hill = sheet.find_column(reader, "hill")
  var labels = List<LabelColumn>()
  for column in [some(variety), some(block), some(year), hill, plot] {
    if column is some(at) { labels.push(LabelColumn { at, is_required: plot != at }) }
  }

  var traits = List<Size>()
  for at, name in names {
    if name.is_empty() {
      fail Mistake { line, message: "column {at + 1} has no name" }
    }

    if not labels.any(label => label.at == at) { traits.push(at) }
  }

  if traits.is_empty() {
    fail Mistake { line, message: "there is no column for a trait" }
  }

  Header { names, line, variety, block, year, plot, hill, labels, traits }
}

pub fn Header.trait_names(self) -> List<Text> { @traits.map(at => @names[at]) }

pub fn Header.all_traits(self) -> List<Size> { List.filled_by(@traits.size, column => column) }
