// Finds measurements that are so far from the rest of their trait that they may be slips.
import parallel
import ./lanes { Lanes, add_to, has_lane, width, zeros }
import ./trial { Trial }

const min_measurements = 10.0

// Floats round a decimal, which could take a gap of exactly three ranges just past the limit. They
// can't take it further than this share of the trait's largest size.
const rounding = 2e-15

pub data Wild { column: Size, plot: Size, value: F64 }

// Returns them in the order of the traits. A trait can't have two, since each would be in the
// other's range.
pub fn find(field_book: Trial) -> List<Wild> {
  parallel
    .filled_by(field_book.group_count(), group => find_in_group(field_book, group))
    .flat_map(found => found)
}

// Each lane's two highest values so far, which may be equal.
type TopTwo { first: Lanes = [-F64.infinity(); width], second: Lanes = [-F64.infinity(); width] }

inline fn TopTwo.add(edit self, values: Lanes, weight: Lanes) {
  for k in 0..width {
    value = if weight[k] > 0.0 { values[k] } else { -F64.infinity() }
    (lower, higher) = if value > @first[k] { (@first[k], value) } else { (value, @first[k]) }
    @second[k] = if lower > @second[k] { lower } else { @second[k] }
    @first[k] = higher
  }
}

fn is_far_above(highest: F64, next: F64, lowest: F64) -> Bool {
  range = next - lowest
  range > 0.0 and highest - next > 3.0 * range + rounding * max(highest.abs(), lowest.abs())
}

simd fn find_in_group(field_book: Trial, group: Size) -> List<Wild> {
  // The lowest values are the highest of their negatives.
  var counts = zeros, top = TopTwo {}, bottom = TopTwo {}
  field_book.measurements.each_sample(group, (_, _, sample) => {
    add_to(edit counts, sample.weight)
    top.add(sample.value, sample.weight)
    bottom.add(lanes.minus(zeros, sample.value), sample.weight)
  })

  var found = List<Wild>()
  for k in 0..field_book.traits_in(group).size {
    if counts[k] < min_measurements { continue }
    (highest, lowest) = (top.first[k], -bottom.first[k])
    value = if is_far_above(highest, top.second[k], lowest) {
      highest
    } else if is_far_above(-lowest, bottom.second[k], -highest) {
      lowest
    } else {
      continue
    }

    field_book.measurements.each_sample(group, (plot, measured, sample) => {
      if has_lane(measured, k) and sample.value[k] == value {
        found.push(Wild { column: group * width + k, plot, value })
      }
    })
  }

  found
}
