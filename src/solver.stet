// The quick fit's rounds. They solve the same equations as equations.stet, but by conjugate
// gradients on the pools, which costs far less than an inverse does.
//
// A vector has an item for each level, and a last for the measurement. The block and year effects
// have -1 there. The system times them is then zero at each level, once they're right.
part appraiser

import ./analysis { whole }
import ./ceiling { Kind, kinds_of }
import ./design { Design, seedling_years }
import ./inverse { Inverse, column_offset, row_offset }
import ./lanes {
  LaneSet, Lanes, Singles, add_to, at_most_one, choose, fused, lane_set, minus, over, plus, times,
  widen, width, zeros,
}
import ./pools { Pooled, Pools }

const ones: Lanes = [1.0; width]

// A level that the varieties leave less than this fraction of has no effect of its own to find.
const pivot_noise = 1e-9

const max_steps = 100

// The fraction of a variety's lead over the field that's put down to luck.
inline fn luck(plots: Lanes, ratio: Lanes) -> Lanes { over(ones, fused(ones, plots, ratio)) }

// What the system's diagonal says of the doubt about a sum of plots' block and year effects: each
// level's doubt times the square of its plots, and `average` times the square of them all.
data Sketch { levels: List<Lanes>, average: Lanes }

// REML compares the spread of the varieties that was seen with the one that's predicted, which is
// `information` less the doubt about the blocks and years. That doubt takes an inverse to find, but
// the system's diagonal gives a `rough_doubt`, usually to a percent or so.
pub type Solver {
  pub readonly ratio: Lanes = zeros,
  pub readonly information: Lanes = zeros,
  pub readonly rough_doubt: Lanes = zeros,
  pub readonly effects: List<Lanes>,
  pub readonly residual_squares: Lanes = zeros,
  // By cell: the field less the pools' shares, and the pools weighted by their luck squared.
  system: List<Lanes>,
  spread: List<Lanes>,
  veteran_lucks: List<Lanes>,
  diagonal: List<Lanes>,  // of the whole system, with the veterans
  sketch: Sketch,
  inverse: Inverse,
  inverted_at: Lanes = zeros,
  inverted_sketch: Sketch,
  average_error: Lanes = zeros,  // as in `check_average`
  // What the inverse says of each cell, and of each veteran.
  cell_doubts: List<Lanes>,
  veteran_doubts: List<Lanes>,
}

pub fn Solver.new(design: Design) -> Solver {
  Solver {
    effects: List.filled(design.level_count + 1, zeros),
    system: List.filled(design.cell_columns.size, zeros),
    spread: List.filled(design.cell_columns.size, zeros),
    veteran_lucks: List.filled(design.veteran_count(), zeros),
    diagonal: List.filled(design.level_count + 1, zeros),
    sketch: Sketch { levels: List.filled(design.level_count, zeros), average: zeros },
    inverted_sketch: Sketch { levels: List.filled(design.level_count, zeros), average: zeros },
    inverse: Inverse(design.level_count),
    cell_doubts: List.filled(design.cell_columns.size, zeros),
    veteran_doubts: List.filled(design.veteran_count(), zeros),
  }
}

// Forgets the last group's ratio, and its effects, from which `solve` would otherwise start.
pub fn Solver.restart(edit self) {
  @ratio = [F64.nan(); width]
  @effects.fill(zeros)
  @effects[@effects.size - 1] = [-1.0; width]
}

pub simd fn Solver.set_ratio(edit self, design: Design, pools: Pools, ratio: Lanes) {
  if ratio == @ratio { return }

  // The sums over varieties of plots * luck, and of its square.
  var information = zeros, squares = zeros
  var shares = [zeros; seedling_years], weights = [zeros; seedling_years]
  for n in 0..seedling_years {
    fraction = luck([F64(n + 1); width], ratio)
    kept = times(fraction, [F64(n + 1); width])
    (shares[n], weights[n]) = (minus(zeros, times(ratio, fraction)), times(fraction, fraction))
    information = fused(information, pools.pool_sizes[n], kept)
    squares = fused(squares, pools.pool_sizes[n], times(kept, kept))
  }

  for cell, pooled in pools.pools {
    @system[cell] = weighted(pools.field[cell], shares, pooled)
    @spread[cell] = weighted(zeros, weights, pooled)
  }

  @diagonal.copy_from(@system[..@diagonal.size])
  var spread_diagonal = copy @spread[..@diagonal.size]
  for veteran, plots in pools.veteran_plots {
    fraction = luck(plots, ratio)
    (share, weight) = (minus(zeros, times(ratio, fraction)), times(fraction, fraction))
    @veteran_lucks[veteran] = fraction
    information = fused(information, plots, fraction)
    squares = fused(squares, weight, times(plots, plots))
    (levels, plots_at) = pools.visits(design, veteran)
    for i, level in levels {
      square = times(widen(plots_at[i]), widen(plots_at[i]))
      @diagonal[level] = fused(@diagonal[level], share, square)
      spread_diagonal[level] = fused(spread_diagonal[level], weight, square)
    }
  }

  for level in 0..design.level_count {
    (pivot, count) = (copy @diagonal[level], pools.field[level])
    for k in 0..width {
      @diagonal[level][k] = if pivot[k] > pivot_noise * count[k] { pivot[k] } else { 0.0 }
    }
  }

  // The doubt about the average is known, so it replaces what the blocks and the years make of it.
  @sketch.average = over(ones, information)
  for (first, end) in [(0, design.block_count), (design.block_count, design.level_count)] {
    var total = zeros
    for level in first..end {
      @sketch.levels[level] = reciprocal(@diagonal[level])
      add_to(edit total, @diagonal[level])
    }

    @sketch.average = minus(@sketch.average, reciprocal(total))
  }

  // If no merit is pulled in, the varieties leave no average to find.
  has_average = lane_set(k => information[k] > pivot_noise * pools.plots[k])
  @sketch.average = choose(has_average, @sketch.average, zeros)
  @rough_doubt = fused(dot(@sketch.levels, spread_diagonal), @sketch.average, squares)
  (@ratio, @information) = (ratio, information)
}

// A pivot of zero has nothing to find, and so no doubt.
inline fn reciprocal(pivot: Lanes) -> Lanes {
  var quotient = over(ones, pivot)
  for k in 0..width {
    quotient[k] = if pivot[k] > 0.0 { quotient[k] } else { 0.0 }
  }

  quotient
}

inline fn weighted(start: Lanes, weights: Pooled, pooled: Pooled) -> Lanes {
  var sum = start
  for n in 0..seedling_years { sum = fused(sum, weights[n], pooled[n]) }
  sum
}

inline fn dot(a: [Lanes], b: [Lanes]) -> Lanes {
  var sum = zeros
  for i in 0..a.size { sum = fused(sum, a[i], b[i]) }
  sum
}

// The sum of each of a veteran's entries times the vector's item at that level.
inline fn along(design: Design, pools: Pools, veteran: Size, vector: [Lanes]) -> Lanes {
  (levels, plots_at) = pools.visits(design, veteran)
  var sum = times(pools.sums[veteran], vector[design.level_count])
  for i, level in levels { sum = fused(sum, widen(plots_at[i]), vector[level]) }
  sum
}

inline fn multiply_cells(design: Design, cells: [Lanes], vector: [Lanes], edit product: [Lanes]) {
  for row, own in vector {
    (first, end) = (design.first_cells[row], design.first_cells[row + 1])
    left = cells[first..end]
    var sum = times(cells[row], own)
    for i, column in design.cell_columns[first..end] {
      sum = fused(sum, left[i], vector[column])
      product[column] = fused(product[column], left[i], own)
    }

    product[row] = sum
  }
}

simd fn Solver.multiply(
  self,
  design: Design,
  pools: Pools,
  vector: [Lanes],
  edit product: [Lanes],
) {
  multiply_cells(design, @system, vector, edit product)
  if @ratio == zeros { return }
  negated = minus(zeros, @ratio)
  var last = product[design.level_count]
  for veteran, fraction in @veteran_lucks {
    (levels, plots_at) = pools.visits(design, veteran)
    factor = times(times(negated, fraction), along(design, pools, veteran, vector))
    for i, level in levels {
      product[level] = fused(product[level], factor, widen(plots_at[i]))
    }

    last = fused(last, factor, pools.sums[veteran])
  }

  product[design.level_count] = last
}

// Improves the effects of the `wanted` lanes, until doing more would take less than `tolerance` of
// their residual squares. Returns the lanes that didn't get there.
pub simd fn Solver.solve(
  edit self,
  design: Design,
  pools: Pools,
  wanted: LaneSet,
  tolerance: F64,
) -> LaneSet {
  levels = design.level_count
  var missed = List.filled(levels + 1, zeros), product = copy missed
  var step = List.filled(levels, zeros), direction = copy missed
  @multiply(design, pools, @effects, edit missed)
  var squares = dot(@effects, missed), last_gap = ones, open = wanted
  for _ in 0..max_steps {
    // The sketch stands in for the inverse, and says which way to go.
    var total = zeros
    for each in missed[..design.block_count] { add_to(edit total, each) }
    for level, edit each in step { each = times(missed[level], @sketch.levels[level]) }
    for edit each in step[..design.block_count] { each = fused(each, total, @sketch.average) }
    gap = dot(step, missed)
    open &= ~lane_set(k => gap[k].abs() <= tolerance * squares[k])
    if open == 0 { break }

    // A lane that's done has no direction, and so stays exactly as it is.
    turn = over(gap, last_gap)
    for i, each in step {
      direction[i] = choose(open, fused(each, turn, direction[i]), zeros)
    }

    @multiply(design, pools, direction, edit product)
    length = choose(open, minus(zeros, over(gap, dot(direction, product))), zeros)
    for i in 0..levels {
      @effects[i] = fused(@effects[i], length, direction[i])
      missed[i] = fused(missed[i], length, product[i])
    }

    squares = choose(open, fused(squares, length, gap), squares)
    last_gap = gap
  }

  @residual_squares = choose(wanted, squares, @residual_squares)
  open
}

// How far apart the varieties are: the sum of the squares of their pulls.
pub simd fn Solver.seen(self, design: Design, pools: Pools) -> Lanes {
  var product = List.filled(@effects.size, zeros)
  multiply_cells(design, @spread, @effects, edit product)
  var seen = dot(@effects, product)
  for veteran, fraction in @veteran_lucks {
    pull = times(fraction, along(design, pools, veteran, @effects))
    seen = fused(seen, pull, pull)
  }

  seen
}

// A veteran that's in this many levels is handled as a whole vector, and not a cell at a time.
inline fn is_wide(design: Design, visits: Size) -> Bool { 3 * visits > design.level_count }

inline fn spread_out(design: Design, plots_at: [Singles], levels: [u16]) -> List<Lanes> {
  var vector = List.filled(design.level_count, zeros)
  for i, level in levels { vector[level] = widen(plots_at[i]) }
  vector
}

// Inverts the system at the current ratio, and returns the doubt that `rough_doubt` stands for.
pub fn Solver.invert(edit self, design: Design, pools: Pools) -> Lanes {
  @write_out(design, pools)
  @inverse.invert()
  (@inverted_at, @inverted_sketch) = (@ratio, @sketch)
  @average_error = @check_average(design, pools)
  @weigh_doubts(design, pools)
}

// Returns the share by which the inverse misses the doubt about the average, which is known. Each
// veteran is added to its cells in single precision, and with thousands that are alike, their
// roundings all go the same way.
simd fn Solver.check_average(self, design: Design, pools: Pools) -> Lanes {
  var blocks = List.filled(design.level_count + 1, zeros), pushed = copy blocks, back = copy blocks
  blocks[..design.block_count].fill(ones)
  @multiply(design, pools, blocks, edit pushed)
  @inverse.times(pushed, edit back)
  larger_size(zeros, minus(over(dot(back, pushed), @information), ones))
}

simd fn Solver.write_out(edit self, design: Design, pools: Pools) {
  // Adding to every block and taking from every year changes nothing. Asking that the years add up
  // to zero, by weight, leaves one answer and changes no variety's.
  var diagonal = copy @diagonal[..design.level_count]
  var weights = List.filled(design.level_count, zeros)
  var total = [F64.smallest_normal(); width]
  for year in design.block_count..design.level_count { add_to(edit total, diagonal[year]) }
  for year in design.block_count..design.level_count {
    weights[year] = over(diagonal[year], total)
    diagonal[year] = fused(diagonal[year], weights[year], diagonal[year])
  }

  @inverse.reset(diagonal)
  for row in 0..design.level_count {
    start = row_offset(row)
    for cell in design.first_cells[row]..design.first_cells[row + 1] {
      @inverse.add(start + column_offset(design.cell_columns[cell]), @system[cell])
    }

    for column in design.block_count..row {
      @inverse.add(start + column_offset(column), times(weights[row], @diagonal[column]))
    }
  }

  for veteran, fraction in @veteran_lucks {
    (levels, plots_at) = pools.visits(design, veteran)
    share = minus(zeros, times(@ratio, fraction))
    if is_wide(design, levels.size) {
      vector = spread_out(design, plots_at, levels)
      @inverse.add_product(vector.map(each => times(share, each)), vector)
      continue
    }

    for i, row in levels {
      (start, factor) = (row_offset(row), times(share, widen(plots_at[i])))
      for j in 0..i {
        @inverse.add(start + column_offset(levels[j]), times(factor, widen(plots_at[j])))
      }
    }
  }
}

simd fn Solver.weigh_doubts(edit self, design: Design, pools: Pools) -> Lanes {
  // A cell off the diagonal counts twice, for its mirror image. The measurement's count for
  // nothing.
  for row in 0..design.level_count {
    @cell_doubts[row] = @inverse.on_diagonal(row)
    start = row_offset(row)
    for cell in design.first_cells[row]..design.first_cells[row + 1] {
      value = @inverse.get(start + column_offset(design.cell_columns[cell]))
      @cell_doubts[cell] = plus(value, value)
    }
  }

  var total = dot(@cell_doubts, @spread)
  for veteran, fraction in @veteran_lucks {
    (levels, plots_at) = pools.visits(design, veteran)
    var doubt = zeros
    if is_wide(design, levels.size) {
      vector = spread_out(design, plots_at, levels)
      var product = List.filled(vector.size, zeros)
      @inverse.times(vector, edit product)
      doubt = dot(vector, product)
    } else {
      for i, row in levels {
        start = row_offset(row)
        var earlier = zeros
        for j in 0..i {
          earlier =
            fused(earlier, @inverse.get(start + column_offset(levels[j])), widen(plots_at[j]))
        }

        own = fused(plus(earlier, earlier), @inverse.on_diagonal(row), widen(plots_at[i]))
        doubt = fused(doubt, widen(plots_at[i]), own)
      }
    }

    @veteran_doubts[veteran] = doubt
    total = fused(total, times(fraction, fraction), doubt)
  }

  total
}

// Each lane's varieties, net of the leverage that the latest inverse gives them.
pub simd fn Solver.kinds(self, pools: Pools) -> List<List<Kind>> {
  var doubts = [zeros; seedling_years]
  for cell, pooled in pools.pools {
    for n in 0..seedling_years { doubts[n] = fused(doubts[n], @cell_doubts[cell], pooled[n]) }
  }

  var weights = List.filled(width, List<F64>())
  for n in 0..seedling_years {
    @add_weights(edit weights, [F64(n + 1); width], pools.pool_sizes[n], doubts[n])
  }

  for veteran, plots in pools.veteran_plots {
    @add_weights(edit weights, plots, ones, @veteran_doubts[veteran])
  }

  weights.map(own => kinds_of(own))
}

// Adds `count` varieties that have this many plots each, and this much doubt in all.
inline fn Solver.add_weights(
  self,
  edit weights: [List<F64>],
  plots: Lanes,
  count: Lanes,
  doubt: Lanes,
) {
  weight = minus(count, over(times(luck(plots, @inverted_at), doubt), plots))
  for k, edit own in weights {
    at = whole(plots[k])
    own.grow_to(at + 1, 0.0)
    own[at] += weight[k]
  }
}

// Both of these are shares of a doubt. `unsketched` is how much more doubt the average level has
// than its diagonal shows. That comes from a few directions in which the levels are weakly linked,
// and `rounding` is about how far the inverse may be off in those.
pub data Weakness { unsketched: Lanes, rounding: Lanes }

// Single precision's rounding, as it adds up in an inverse.
const rounding = 1e-7

pub simd fn Solver.weakness(self, design: Design, pools: Pools) -> Weakness {
  var levels = zeros
  for each in @diagonal[..design.level_count] { add_to(edit levels, at_most_one(each)) }
  inflated = dot(@diagonal[..design.level_count], @cell_doubts)
  extra = larger_size(ones, minus(inflated, levels))

  // More digits are lost where the varieties have taken away most of a level's plots.
  lost = over(dot(pools.field[..design.level_count], @cell_doubts), inflated)
  Weakness {
    unsketched: over(extra, levels),
    rounding: fused(@average_error, [rounding; width], times(extra, lost)),
  }
}
