// How many different hills some plots came from.
import ./lanes { has_lane, width }
import ./trial { Trial }

pub data HillCounts { total: Size, varieties: List<Size>, blocks: List<Size>, years: List<Size> }

// Takes whether each plot counts. Returns none if the trial has no hills.
pub fn count_hills(field_book: Trial, is_counted: [Bool]) -> HillCounts? {
  // A hill counts once, for its own variety and block, just if it has a plot that counts.
  claim (result is not none) == field_book.has_hills()
  claim if result is some(counts) {
    last harvested returned found
      and are_harvested(found, field_book, is_counted)
      and counts.total == found.count(each => each)
      and (every variety, count in counts.varieties {
        count == count_where(found, field_book.hills.map(hill => hill.variety), variety)
      })
      and (every block, count in counts.blocks {
        count == count_where(found, field_book.hills.map(hill => hill.block), block)
      })
  }

  if not field_book.has_hills() { return none }
  found = harvested(field_book, is_counted)
  varieties = count_by(found, field_book.hills.map(hill => hill.variety), field_book.varieties.size)
  blocks = count_by(found, field_book.hills.map(hill => hill.block), field_book.blocks.size)

  // No hill has two plots in one year.
  years = count_by(is_counted, field_book.plots.map(plot => plot.year), field_book.years.size)
  HillCounts { total: found.count(each => each), varieties, blocks, years }
}

// The plain count: how many of the items that are chosen have this key.
spec fn count_where(is_chosen: [Bool], keys: [Size], key: Int) -> Int {
  claim 0 <= result <= keys.size

  last = keys.last() else return 0
  count_where(is_chosen, keys[..keys.size - 1], key)
    + Int(last == key and is_chosen.get(keys.size - 1) == true)
}

fn count_by(is_chosen: [Bool], keys: [Size], key_count: Size) -> List<Size> {
  claim result.size == key_count
  claim every key, count in result { count == count_where(is_chosen, keys, key) }

  var counts = List<Size>.filled(key_count, 0)
  for at, key in keys { counts[key] += Int(is_chosen[at]) }

  counts
}

spec fn are_harvested(found: [Bool], field_book: Trial, is_counted: [Bool]) -> Bool {
  found.size == field_book.hills.size and every hill, own in found {
    own == any at, each in field_book.hill_of { each == hill and is_counted.get(at) == true }
  }
}

// Whether each hill has a plot that counts.
fn harvested(field_book: Trial, is_counted: [Bool]) -> List<Bool> {
  claim are_harvested(result, field_book, is_counted)

  var found = List.filled(field_book.hills.size, false)
  for at, hill in field_book.hill_of { found[hill] |= is_counted[at] }
  found
}

// The hills on which the trait in this column was measured, or none if the trial has no hills.
pub simd fn hills_of_trait(field_book: Trial, column: Size) -> HillCounts? {
  if not field_book.has_hills() { return none }
  var is_measured = List.filled(field_book.plots.size, false)
  field_book.measurements.each_sample(column / width, (plot, measured, _) => {
    is_measured[plot] = has_lane(measured, column % width)
  })

  count_hills(field_book, is_measured)
}
