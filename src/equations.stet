// One round of the fit: the mixed-model equations, solved at a given variance ratio in each lane.
//
//     measurement = block + year + merit + noise
//
// Blocks and years are free to take any value, and merits are pulled toward zero. No plot has two
// varieties, so each variety's equation can be eliminated by itself. That leaves a small system in
// the blocks and years, which is solved exactly, however weakly the blocks are linked.
import ./lanes { Lanes, minus_product, plus, plus_product, times, width, zeros }
import ./layout { Layout }
import ./matrix { Matrix }
import ./tally { Counts, Sums }

pub data Field {
  effects: List<Lanes>,  // by level
  inverse: Matrix,
  pivots: List<Lanes>,      // of the system, as in `Matrix.invert`
  residual_squares: Lanes,  // what neither the field nor the merits explain
}

// What one variety's plots say about it. Its merit is the ratio times `pull`, and that merit's
// reliability is the ratio times `information`.
pub data Evidence { pull: Lanes, information: Lanes }

// The fraction of a variety's lead over the field that's put down to luck.
pub inline fn luck(plots: Lanes, ratio: Lanes) -> Lanes {
  var fraction = zeros
  for k in 0..width { fraction[k] = 1.0 / (1.0 + plots[k] * ratio[k]) }
  fraction
}

// Estimates the block and year effects. `floors` says which levels to drop, as in `Matrix.invert`.
pub simd fn solve_field(
  layout: Layout,
  counts: Counts,
  sums: Sums,
  ratio: Lanes,
  floors: [Lanes],
) -> Field {
  var system = copy counts.levels, totals = copy sums.levels, squares = sums.squares
  for variety in 0..layout.variety_count {
    (first, end) = (layout.first_visits[variety], layout.first_visits[variety + 1])
    levels = layout.visit_levels[first..end]
    plots = counts.visits[first..end]
    sum = sums.varieties[variety]
    share = times(ratio, luck(counts.varieties[variety], ratio))
    squares = minus_product(squares, times(share, sum), sum)
    for i, level in levels {
      factor = times(share, plots[i])
      totals[level] = minus_product(totals[level], factor, sum)
      edit row = system.row(level)
      for j in 0..=i {
        row[levels[j]] = minus_product(row[levels[j]], factor, plots[j])
      }
    }
  }

  var inverse = copy system
  pivots = inverse.invert(floors)
  effects = system.solve(inverse, totals)
  for level, effect in effects { squares = minus_product(squares, effect, totals[level]) }
  Field { effects, inverse, pivots, residual_squares: squares }
}

// Compares each variety's plots with the field around them.
pub simd fn weigh_varieties(
  layout: Layout,
  counts: Counts,
  sums: Sums,
  ratio: Lanes,
  field: Field,
  edit evidence: [Evidence],
) {
  require evidence.size == layout.variety_count

  for variety in 0..layout.variety_count {
    (first, end) = (layout.first_visits[variety], layout.first_visits[variety + 1])
    levels = layout.visit_levels[first..end]
    plots = counts.visits[first..end]

    // `doubt` is the variance of the total field effect that's taken off the variety's sum.
    var lead = sums.varieties[variety], doubt = zeros
    for i, level in levels {
      lead = minus_product(lead, plots[i], field.effects[level])
      row = field.inverse.row(level)
      var earlier = zeros
      for j in 0..i { earlier = plus_product(earlier, row[levels[j]], plots[j]) }
      doubt =
        plus_product(doubt, plots[i], plus_product(plus(earlier, earlier), row[level], plots[i]))
    }

    fraction = luck(counts.varieties[variety], ratio)
    evidence[variety] = Evidence {
      pull: times(fraction, lead),
      information: times(fraction, minus_product(counts.varieties[variety], fraction, doubt)),
    }
  }
}
