// The pass over the plots for the quick fit, which reduces a group of traits to sparse matrices.
//
// With `a` for a variety's entries (see design.stet), the equations that equations.stet solves are
//
//     field - the sum over varieties of share * a * a'
//
// A variety's share depends only on the ratio and on its number of measured plots. Most varieties
// are seedlings with one, two or three, so their a * a' are added up once, in a pool for each of
// those numbers. A round then only has to visit the pools and the few other varieties.
import ./design { Design, pooled_plots }
import ./lanes {
  LaneSet, Lanes, add_to, fused, lane_set, minus, plus, times, weights_of, width, zeros,
}
import ./measurements { Measurements }

// Item n - 1 is for the varieties with n measured plots.
pub type Pooled = [Lanes; pooled_plots]

// A pooled variety is in at most this many blocks and years, and then there's its sum.
pub const max_entries = 2 * pooled_plots + 1

// It's made once and filled again for each group, which saves the system from clearing memory.
pub type Pools {
  // Each trait's first measurement, which is taken off them all so that sums keep their digits.
  pub readonly origin: Lanes = zeros,
  pub readonly plots: Lanes = zeros,
  pub readonly varieties: Lanes = zeros,
  pub readonly field: List<Lanes>,   // by cell
  pub readonly pools: List<Pooled>,  // by cell
  pub readonly pool_sizes: Pooled = [zeros; pooled_plots],
  // The plots and the entries of the members that aren't pooled.
  pub readonly own_plots: List<Lanes>,
  pub readonly own_entries: List<Lanes>,
  measured: List<LaneSet>,  // by slot, with a few to spare
  sums: List<Lanes>,        // by member
}

pub fn Pools.new(plan: Design) -> Pools {
  Pools {
    field: List.filled(plan.cell_columns.size, zeros),
    pools: List.filled(plan.cell_columns.size, [zeros; pooled_plots]),
    own_plots: List.filled(plan.first_pooled, zeros),
    own_entries: List.filled(plan.members[plan.first_pooled].first_visit, zeros),
    measured: List.filled(plan.slots.size + pooled_plots, 0),
    sums: List.filled(plan.member_count(), zeros),
  }
}

pub fn Pools.fill(edit self, plan: Design, measurements: Measurements, group: Size) {
  @add_plots(plan, measurements, group)
  @count_own(plan)
  @pool(plan)
}

simd fn Pools.add_plots(edit self, plan: Design, measurements: Measurements, group: Size) {
  @field.fill(zeros)
  @measured.fill(0)
  @sums.fill(zeros)

  // Until the pools are filled, the first holds the sum of each block and year.
  @pools.fill([zeros; pooled_plots])
  var origin = zeros, plots = zeros, squares = zeros
  measurements.each_sample(group, (plot, measured, sample) => {
    spot = plan.spots[plot]
    for k in 0..width {
      origin[k] = if plots[k] == 0.0 { sample.value[k] } else { origin[k] }
    }

    value = times(sample.weight, minus(sample.value, origin))
    plots = plus(plots, sample.weight)
    squares = fused(squares, value, value)
    @measured[spot.slot] = measured
    add_to(edit @sums[spot.member], value)
    add_to(edit @field[spot.cell], sample.weight)
    add_to(edit @pools[spot.cell][0], value)
  })

  (@origin, @plots) = (origin, plots)
  @field[plan.level_count] = squares
  first_sum = plan.first_cells[plan.level_count]
  for year in plan.block_count..plan.level_count {
    for cell in plan.first_cells[year]..plan.first_cells[year + 1] {
      (count, sum) = (copy @field[cell], replace(edit @pools[cell][0], zeros))
      for level in [year, plan.cell_columns[cell]] {
        add_to(edit @field[level], count)
        add_to(edit @field[first_sum + level], sum)
      }
    }
  }
}

simd fn Pools.count_own(edit self, plan: Design) {
  @own_entries.fill(zeros)
  var varieties = zeros
  for member in 0..plan.first_pooled {
    (first, end) = plan.slots_of(member)
    var plots = zeros
    for at, slot in plan.slots[first..end] {
      weight = weights_of(@measured[first + at])
      plots = plus(plots, weight)
      add_to(edit @own_entries[slot.block_visit], weight)
      add_to(edit @own_entries[slot.year_visit], weight)
    }

    @own_plots[member] = plots
    @own_entries[plan.visits_of(member).1 - 1] = @sums[member]
    for k in 0..width { varieties[k] += min(plots[k], 1.0) }
  }

  @varieties = varieties
}

// Works out a pooled member's entries, and returns its number of measured plots.
pub inline fn Pools.entries_of(
  self,
  plan: Design,
  member: Size,
  edit entries: [Lanes; max_entries],
) -> Lanes {
  (first_slot, end_slot) = plan.slots_of(member)
  (first, end) = plan.visits_of(member)
  measured = @measured[first_slot..first_slot + pooled_plots]
  (a, b, c) = (weights_of(measured[0]), weights_of(measured[1]), weights_of(measured[2]))
  subsets = [zeros, a, b, plus(a, b), c, plus(a, c), plus(b, c), plus(plus(a, b), c)]
  for i, plots in plan.visit_plots[first..end - 1] { entries[i] = subsets[plots] }
  entries[end - first - 1] = @sums[member]
  subsets[(1 << (end_slot - first_slot)) - 1]
}

simd fn Pools.pool(edit self, plan: Design) {
  var entries = [zeros; max_entries], sizes = [zeros; pooled_plots], pair = 0
  for member in plan.first_pooled..plan.member_count() {
    plots = @entries_of(plan, member, edit entries)
    var belongs = [zeros; pooled_plots]
    for n in 0..pooled_plots {
      for k in 0..width {
        belongs[n][k] = if plots[k] == F64(n + 1) { 1.0 } else { 0.0 }
      }

      sizes[n] = plus(sizes[n], belongs[n])
    }

    (first, end) = plan.visits_of(member)
    for i in 0..end - first {
      for j, cell in plan.pair_cells[pair..=pair + i] {
        product = times(entries[i], entries[j])
        edit pooled = @pools[cell]
        for n in 0..pooled_plots { pooled[n] = fused(pooled[n], belongs[n], product) }
      }

      pair += i + 1
    }
  }

  @pool_sizes = sizes
  for size in sizes { @varieties = plus(@varieties, size) }
}

// Returns lanes in which every block and year that was measured can be told apart from the rest,
// and from the varieties. It may miss some.
//
// Suppose that some effects add up to zero on every plot. One plot's three can be made zero, by
// moving a constant between varieties, blocks and years. Then wherever two of a plot's effects are
// zero, so is the third. If that spreads to every level, there's no other redundancy.
pub fn Pools.linked_lanes(self, plan: Design) -> LaneSet {
  present = List.filled_by(plan.level_count, level => lane_set(k => @field[level][k] > 0.0))
  var levels = List.filled(plan.level_count, u8(0)), members = List.filled(@sums.size, u8(0))
  var seeded: LaneSet = 0
  loop {
    var has_spread = false, unchecked = 0
    for member, edit own in members {
      (first, end) = plan.slots_of(member)
      for at, slot in plan.slots[first..end] {
        (measured, block, year) = (@measured[first + at], levels[slot.block], levels[slot.year])
        zero = measured & ((own & (block | year)) | (block & year) | ~seeded)
        if zero & ~(own & block & year) == 0 { continue }
        (seeded, own, has_spread) = (seeded | zero, own | zero, true)
        levels[slot.block] |= zero
        levels[slot.year] |= zero
      }

      // A check variety often links everything by itself.
      unchecked += end - first
      if unchecked < plan.level_count { continue }
      if levels == present { return u8.max_value() }
      unchecked = 0
    }

    if not has_spread {
      var linked = u8.max_value()
      for level, reached in levels { linked &= reached | ~present[level] }
      return linked
    }
  }
}
