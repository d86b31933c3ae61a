// How many different hills some plots came from.
import ./lanes { has_lane, width }
import ./trial { Trial }

pub data HillCounts { total: Size, varieties: List<Size>, blocks: List<Size>, years: List<Size> }

// Takes whether each plot counts. Returns none if the trial has no hills.
pub fn count_hills(field_book: Trial, is_counted: [Bool]) -> HillCounts? {
  if not field_book.has_hills() { return none }
  var total = 0, varieties = List<Size>.filled(field_book.varieties.size, 0)
  var blocks = List<Size>.filled(field_book.blocks.size, 0)
  for hill, is_harvested in harvested(field_book, is_counted) {
    if not is_harvested { continue }
    total += 1
    varieties[field_book.hills[hill].variety] += 1
    blocks[field_book.hills[hill].block] += 1
  }

  // No hill has two plots in one year.
  var years = List<Size>.filled(field_book.years.size, 0)
  for at, plot in field_book.plots { years[plot.year] += Int(is_counted[at]) }
  HillCounts { total, varieties, blocks, years }
}

// Whether each hill has a plot that counts.
fn harvested(field_book: Trial, is_counted: [Bool]) -> List<Bool> {
  var found = List.filled(field_book.hills.size, false)
  for at, hill in field_book.hill_of { found[hill] |= is_counted[at] }
  found
}

// The hills on which the trait in this column was measured, or none if the trial has no hills.
pub simd fn hills_of_trait(field_book: Trial, column: Size) -> HillCounts? {
  if not field_book.has_hills() { return none }
  var is_measured = List.filled(field_book.plots.size, false)
  field_book.measurements.each_sample(column / width, (plot, measured, _) => {
    is_measured[plot] = has_lane(measured, column % width)
  })

  count_hills(field_book, is_measured)
}
