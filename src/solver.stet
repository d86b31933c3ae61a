// The quick fit's rounds. They solve the same equations as equations.stet, but by conjugate
// gradients on the pools, which costs far less than an inverse does.
//
// A vector has an item for each level, and a last for the measurement. The block and year effects
// have -1 there. The system times them is then zero at each level, once they're right.
import ./design { Design, pooled_plots }
import ./inverse { Inverse, column_offset, row_offset }
import ./lanes {
  LaneSet, Lanes, add_to, choose, fused, lane_set, minus, over, plus, times, width, zeros,
}
import ./pools { Pooled, Pools, max_entries }

const ones: Lanes = [1.0; width]

// A level that the varieties leave less than this fraction of has no effect of its own to find.
const pivot_noise = 1e-9

const max_steps = 100

// The fraction of a variety's lead over the field that's put down to luck.
inline fn luck(plots: Lanes, ratio: Lanes) -> Lanes { over(ones, fused(ones, plots, ratio)) }

// What the system's diagonal says of the doubt about a sum of plots' block and year effects: each
// level's doubt times the square of its plots, and `average` times the square of them all.
data Sketch { levels: List<Lanes>, average: Lanes }

// REML compares the spread of the varieties that was seen with the one that's predicted, which is
// `information` less the doubt about the blocks and years. That doubt takes an inverse to find, but
// the system's diagonal gives a `rough_doubt`, usually to a percent or so.
pub type Solver {
  pub readonly ratio: Lanes = zeros,
  pub readonly information: Lanes = zeros,
  pub readonly rough_doubt: Lanes = zeros,
  pub readonly effects: List<Lanes>,
  pub readonly residual_squares: Lanes = zeros,
  // By cell: the field less the pools' shares, and the pools weighted by their luck squared.
  system: List<Lanes>,
  spread: List<Lanes>,
  own_lucks: List<Lanes>,
  diagonal: List<Lanes>,  // of the whole system, with the members that aren't pooled
  sketch: Sketch,
  inverse: Inverse,
  inverted_at: Lanes = zeros,
  inverted_sketch: Sketch,
  // What the inverse says of each cell, and of each member that isn't pooled.
  cell_doubts: List<Lanes>,
  own_doubts: List<Lanes>,
}

pub fn Solver.new(plan: Design) -> Solver {
  Solver {
    effects: List.filled(plan.level_count + 1, zeros),
    system: List.filled(plan.cell_columns.size, zeros),
    spread: List.filled(plan.cell_columns.size, zeros),
    own_lucks: List.filled(plan.first_pooled, zeros),
    diagonal: List.filled(plan.level_count + 1, zeros),
    sketch: Sketch { levels: List.filled(plan.level_count, zeros), average: zeros },
    inverted_sketch: Sketch { levels: List.filled(plan.level_count, zeros), average: zeros },
    inverse: Inverse(plan.level_count),
    cell_doubts: List.filled(plan.cell_columns.size, zeros),
    own_doubts: List.filled(plan.first_pooled, zeros),
  }
}

// Forgets the last group's ratio, and its effects, from which `solve` would otherwise start.
pub fn Solver.restart(edit self) {
  @ratio = [F64.nan(); width]
  @effects.fill(zeros)
  @effects[@effects.size - 1] = [-1.0; width]
}

pub simd fn Solver.set_ratio(edit self, plan: Design, pools: Pools, ratio: Lanes) {
  if ratio == @ratio { return }

  // The sums over varieties of plots * luck, and of its square.
  var information = zeros, squares = zeros
  var shares = [zeros; pooled_plots], weights = [zeros; pooled_plots]
  for n in 0..pooled_plots {
    fraction = luck([F64(n + 1); width], ratio)
    kept = times(fraction, [F64(n + 1); width])
    (shares[n], weights[n]) = (minus(zeros, times(ratio, fraction)), times(fraction, fraction))
    information = fused(information, pools.pool_sizes[n], kept)
    squares = fused(squares, pools.pool_sizes[n], times(kept, kept))
  }

  for cell, pooled in pools.pools {
    @system[cell] = weighted(pools.field[cell], shares, pooled)
    @spread[cell] = weighted(zeros, weights, pooled)
  }

  @diagonal.copy_from(@system[..@diagonal.size])
  var spread_diagonal = copy @spread[..@diagonal.size]
  for member, plots in pools.own_plots {
    fraction = luck(plots, ratio)
    (share, weight) = (minus(zeros, times(ratio, fraction)), times(fraction, fraction))
    @own_lucks[member] = fraction
    information = fused(information, plots, fraction)
    squares = fused(squares, weight, times(plots, plots))
    (first, end) = plan.visits_of(member)
    entries = pools.own_entries[first..end - 1]
    for i, level in plan.visit_levels[first..end - 1] {
      square = times(entries[i], entries[i])
      @diagonal[level] = fused(@diagonal[level], share, square)
      spread_diagonal[level] = fused(spread_diagonal[level], weight, square)
    }
  }

  for level in 0..plan.level_count {
    (pivot, count) = (copy @diagonal[level], pools.field[level])
    for k in 0..width {
      @diagonal[level][k] = if pivot[k] > pivot_noise * count[k] { pivot[k] } else { 0.0 }
    }
  }

  // The doubt about the average is known, so it replaces what the blocks and the years make of it.
  @sketch.average = over(ones, information)
  for (first, end) in [(0, plan.block_count), (plan.block_count, plan.level_count)] {
    var total = zeros
    for level in first..end {
      @sketch.levels[level] = reciprocal(@diagonal[level])
      add_to(edit total, @diagonal[level])
    }

    @sketch.average = minus(@sketch.average, reciprocal(total))
  }

  @rough_doubt = fused(dot(@sketch.levels, spread_diagonal), @sketch.average, squares)
  (@ratio, @information) = (ratio, information)
}

// A pivot of zero has nothing to find, and so no doubt.
inline fn reciprocal(pivot: Lanes) -> Lanes {
  var quotient = over(ones, pivot)
  for k in 0..width {
    quotient[k] = if pivot[k] > 0.0 { quotient[k] } else { 0.0 }
  }

  quotient
}

inline fn weighted(start: Lanes, weights: Pooled, pooled: Pooled) -> Lanes {
  var sum = start
  for n in 0..pooled_plots { sum = fused(sum, weights[n], pooled[n]) }
  sum
}

inline fn dot(a: [Lanes], b: [Lanes]) -> Lanes {
  var sum = zeros
  for i in 0..a.size { sum = fused(sum, a[i], b[i]) }
  sum
}

// The sum of each entry times the vector's item at its level.
inline fn along(entries: [Lanes], levels: [u32], vector: [Lanes]) -> Lanes {
  var sum = zeros
  for i, level in levels { sum = fused(sum, entries[i], vector[level]) }
  sum
}

inline fn multiply_cells(plan: Design, cells: [Lanes], vector: [Lanes], edit product: [Lanes]) {
  for row, own in vector {
    (first, end) = (plan.first_cells[row], plan.first_cells[row + 1])
    left = cells[first..end]
    var sum = times(cells[row], own)
    for i, column in plan.cell_columns[first..end] {
      sum = fused(sum, left[i], vector[column])
      product[column] = fused(product[column], left[i], own)
    }

    product[row] = sum
  }
}

simd fn Solver.multiply(self, plan: Design, pools: Pools, vector: [Lanes], edit product: [Lanes]) {
  multiply_cells(plan, @system, vector, edit product)
  if @ratio == zeros { return }
  negated = minus(zeros, @ratio)
  for member, fraction in @own_lucks {
    (first, end) = plan.visits_of(member)
    (levels, entries) = (plan.visit_levels[first..end], pools.own_entries[first..end])
    factor = times(times(negated, fraction), along(entries, levels, vector))
    for i, level in levels { product[level] = fused(product[level], factor, entries[i]) }
  }
}

// Improves the effects of the `wanted` lanes, until doing more would take less than `tolerance` of
// their residual squares. Returns the lanes that didn't get there.
pub simd fn Solver.solve(
  edit self,
  plan: Design,
  pools: Pools,
  wanted: LaneSet,
  tolerance: F64,
) -> LaneSet {
  levels = plan.level_count
  var missed = List.filled(levels + 1, zeros), product = copy missed
  var step = List.filled(levels, zeros), direction = copy missed
  @multiply(plan, pools, @effects, edit missed)
  var squares = dot(@effects, missed), last_gap = ones, open = wanted
  for _ in 0..max_steps {
    for level, edit each in step { each = times(missed[level], @sketch.levels[level]) }
    gap = dot(step, missed)
    open &= ~lane_set(k => gap[k].abs() <= tolerance * squares[k])
    if open == 0 { break }

    // A lane that's done has no direction, and so stays exactly as it is.
    turn = over(gap, last_gap)
    for i, each in step {
      direction[i] = choose(open, fused(each, turn, direction[i]), zeros)
    }

    @multiply(plan, pools, direction, edit product)
    length = choose(open, minus(zeros, over(gap, dot(direction, product))), zeros)
    for i in 0..levels {
      @effects[i] = fused(@effects[i], length, direction[i])
      missed[i] = fused(missed[i], length, product[i])
    }

    squares = choose(open, fused(squares, length, gap), squares)
    last_gap = gap
  }

  @residual_squares = choose(wanted, squares, @residual_squares)
  open
}

// How far apart the varieties are: the sum of the squares of their pulls.
pub simd fn Solver.seen(self, plan: Design, pools: Pools) -> Lanes {
  var product = List.filled(@effects.size, zeros)
  multiply_cells(plan, @spread, @effects, edit product)
  var seen = dot(@effects, product)
  for member, fraction in @own_lucks {
    (first, end) = plan.visits_of(member)
    pull =
      times(fraction, along(pools.own_entries[first..end], plan.visit_levels[first..end], @effects))
    seen = fused(seen, pull, pull)
  }

  seen
}

// A member that's in this many levels is handled as a whole vector, and not a cell at a time.
inline fn is_wide(plan: Design, visits: Size) -> Bool { 3 * visits > plan.level_count }

inline fn spread_out(plan: Design, entries: [Lanes], levels: [u32]) -> List<Lanes> {
  var vector = List.filled(plan.level_count, zeros)
  for i, level in levels { vector[level] = entries[i] }
  vector
}

// Inverts the system at the current ratio, and returns the doubt that `rough_doubt` stands for.
pub fn Solver.invert(edit self, plan: Design, pools: Pools) -> Lanes {
  @write_out(plan, pools)
  @inverse.invert()
  (@inverted_at, @inverted_sketch) = (@ratio, @sketch)
  @weigh_doubts(plan, pools)
}

simd fn Solver.write_out(edit self, plan: Design, pools: Pools) {
  // Adding to every block and taking from every year changes nothing. Asking that the years add up
  // to zero, by weight, leaves one answer and changes no variety's.
  var diagonal = copy @diagonal[..plan.level_count], weights = List.filled(plan.level_count, zeros)
  var total = [F64.smallest_normal(); width]
  for year in plan.block_count..plan.level_count { add_to(edit total, diagonal[year]) }
  for year in plan.block_count..plan.level_count {
    weights[year] = over(diagonal[year], total)
    diagonal[year] = fused(diagonal[year], weights[year], diagonal[year])
  }

  @inverse.reset(diagonal)
  for row in 0..plan.level_count {
    start = row_offset(row)
    for cell in plan.first_cells[row]..plan.first_cells[row + 1] {
      @inverse.add(start + column_offset(plan.cell_columns[cell]), @system[cell])
    }

    for column in plan.block_count..row {
      @inverse.add(start + column_offset(column), times(weights[row], @diagonal[column]))
    }
  }

  for member, fraction in @own_lucks {
    (first, end) = plan.visits_of(member)
    (levels, entries) = (plan.visit_levels[first..end - 1], pools.own_entries[first..end - 1])
    share = minus(zeros, times(@ratio, fraction))
    if is_wide(plan, levels.size) {
      vector = spread_out(plan, entries, levels)
      @inverse.add_product(vector.map(each => times(share, each)), vector)
      continue
    }

    for i, row in levels {
      (start, factor) = (row_offset(row), times(share, entries[i]))
      for j in 0..i {
        @inverse.add(start + column_offset(levels[j]), times(factor, entries[j]))
      }
    }
  }
}

simd fn Solver.weigh_doubts(edit self, plan: Design, pools: Pools) -> Lanes {
  // A cell off the diagonal counts twice, for its mirror image. The measurement's count for
  // nothing.
  for row in 0..plan.level_count {
    @cell_doubts[row] = @inverse.on_diagonal(row)
    start = row_offset(row)
    for cell in plan.first_cells[row]..plan.first_cells[row + 1] {
      value = @inverse.get(start + column_offset(plan.cell_columns[cell]))
      @cell_doubts[cell] = plus(value, value)
    }
  }

  var total = dot(@cell_doubts, @spread)
  for member, fraction in @own_lucks {
    (first, end) = plan.visits_of(member)
    (levels, entries) = (plan.visit_levels[first..end - 1], pools.own_entries[first..end - 1])
    var doubt = zeros
    if is_wide(plan, levels.size) {
      vector = spread_out(plan, entries, levels)
      var product = List.filled(vector.size, zeros)
      @inverse.times(vector, edit product)
      doubt = dot(vector, product)
    } else {
      for i, row in levels {
        start = row_offset(row)
        var earlier = zeros
        for j in 0..i {
          earlier = fused(earlier, @inverse.get(start + column_offset(levels[j])), entries[j])
        }

        own = fused(plus(earlier, earlier), @inverse.on_diagonal(row), entries[i])
        doubt = fused(doubt, entries[i], own)
      }
    }

    @own_doubts[member] = doubt
    total = fused(total, times(fraction, fraction), doubt)
  }

  total
}

// How many times less certain the average level is than its diagonal alone would make it. The
// inverse loses digits in proportion.
pub simd fn Solver.inflation(self, plan: Design) -> Lanes {
  var levels = zeros
  for each in @diagonal[..plan.level_count] {
    for k in 0..width {
      levels[k] += if each[k] > 0.0 { 1.0 } else { 0.0 }
    }
  }

  over(dot(@diagonal[..plan.level_count], @cell_doubts), levels)
}

// `error` is about how far the reliability may be off, because the inverse is from another ratio.
pub data Verdict { plots: Lanes, merit: Lanes, reliability: Lanes, error: Lanes }

// Compares a member's plots with the field around them. The doubt about that field comes from the
// latest inverse, and is moved by as much as the sketch has moved since.
pub inline fn Solver.judge(
  self,
  plan: Design,
  pools: Pools,
  member: Size,
  edit scratch: [Lanes; max_entries],
) -> Verdict {
  (first, end) = plan.visits_of(member)
  levels = plan.visit_levels[first..end]
  if member < plan.first_pooled {
    return @verdict(
      pools.own_plots[member],
      pools.own_entries[first..end],
      levels,
      @own_doubts[member],
    )
  }

  plots = pools.entries_of(plan, member, edit scratch)
  var doubt = zeros, pair = Int(plan.members[member].first_pair)
  for i in 0..levels.size - 1 {
    doubt = fused(doubt, scratch[i], along(scratch, plan.pair_cells[pair..=pair + i], @cell_doubts))
    pair += i + 1
  }

  @verdict(plots, scratch, levels, doubt)
}

inline fn Solver.verdict(
  self,
  plots: Lanes,
  entries: [Lanes],
  levels: [u32],
  doubt: Lanes,
) -> Verdict {
  var lead = entries[levels.size - 1]
  var now = times(times(plots, plots), @sketch.average)
  var then = times(times(plots, plots), @inverted_sketch.average)
  for i, level in levels[..levels.size - 1] {
    square = times(entries[i], entries[i])
    lead = minus(lead, times(entries[i], @effects[level]))
    now = fused(now, square, @sketch.levels[level])
    then = fused(then, square, @inverted_sketch.levels[level])
  }

  fraction = luck(plots, @ratio)
  (share, unsketched) = (times(@ratio, fraction), minus(doubt, then))
  var error = times(times(fraction, fraction), times(unsketched, minus(@ratio, @inverted_at)))
  for k in 0..width { error[k] = error[k].abs() }
  Verdict {
    plots,
    merit: times(share, lead),
    reliability: times(share, minus(plots, times(fraction, plus(unsketched, now)))),
    error,
  }
}
