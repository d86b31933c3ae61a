// The pass over the plots for the quick fit, which reduces a group of traits to sparse matrices.
//
// With `a` for a variety's entries (see design.stet), the equations that equations.stet solves are
//
//     field - the sum over varieties of share * a * a'
//
// A variety's share depends only on the ratio and on its number of measured plots. Most varieties
// are seedlings with one, two or three, so their a * a' are added up once, in a pool for each of
// those numbers. A round then only has to visit the pools and the few veterans.
import ./design { Design, seedling_years }
import ./lanes {
  LaneSet, Lanes, Singles, narrow, add_to, fused, has_lane, lane_set, minus, plus, times,
  weights_of, widen, width, zeros,
}
import ./measurements { Measurements }

// Item n - 1 is for the seedlings with n measured plots.
pub type Pooled = [Lanes; seedling_years]

// It's made once and filled again for each group, which saves the system from clearing memory.
pub type Pools {
  // Each trait's first measurement, which is taken off them all so that sums keep their digits.
  pub readonly origin: Lanes = zeros,
  pub readonly plots: Lanes = zeros,
  pub readonly varieties: Lanes = zeros,
  pub readonly field: List<Lanes>,   // by cell
  pub readonly pools: List<Pooled>,  // by cell
  pub readonly pool_sizes: Pooled = [zeros; seedling_years],
  pub readonly veteran_plots: List<Lanes>,
  visit_plots: List<Singles>,
  measured: List<LaneSet>,         // by slot
  pub readonly sums: List<Lanes>,  // by member
}

pub fn Pools.new(plan: Design) -> Pools {
  Pools {
    field: List.filled(plan.cell_columns.size, zeros),
    pools: List.filled(plan.cell_columns.size, [zeros; seedling_years]),
    veteran_plots: List.filled(plan.veteran_count(), zeros),
    visit_plots: List.filled(plan.visit_levels.size, narrow(zeros)),
    measured: List.filled(plan.slot_count(), 0),
    sums: List.filled(plan.member_of.size, zeros),
  }
}

// The plain count: how many of these slots lane k was measured in.
spec fn measured_slots(slots: [LaneSet], k: Int) -> Int {
  claim 0 <= result <= slots.size

  last = slots.last() else return 0
  measured_slots(slots[..slots.size - 1], k) + Int(0 <= k < width and has_lane(last, k))
}

pub spec fn Pools.plots_of(self, plan: Design, member: Int, k: Int) -> Int {
  claim 0 <= result <= @measured.size

  (first, end) = plan.slot_range(member)
  if 0 <= first <= end <= @measured.size { measured_slots(@measured[first..end], k) } else { 0 }
}

pub spec fn Pools.is_count(self, count: Lanes, plan: Design, member: Int) -> Bool {
  every k in 0..width { count[k] == F64(@plots_of(plan, member, k)) }
}

pub spec fn Pools.has_counted(self, plan: Design) -> Bool {
  every veteran in 0..plan.veteran_count() {
    @veteran_plots.get(veteran) is some(count) and @is_count(count, plan, veteran)
  }
}

// Adds the next slot to a count of the slots before it.
inline fn count_slot(count: Lanes, slots: [LaneSet], at: Size) -> Lanes {
  proved require at <= slots.size
    and every k in 0..width { count[k] == F64(measured_slots(slots[..at], k)) }
  claim at < slots.size
    and every k in 0..width { result[k] == F64(measured_slots(slots[..at + 1], k)) }

  weight = weights_of(slots[at])
  prove every k in 0..width {
    count[k] + weight[k] == F64(measured_slots(slots[..at], k) + Int(weight[k] == 1.0))
  } by {
    lanes.counts_exactly(count[k], measured_slots(slots[..at], k), weight[k])
  }

  plus(count, weight)
}

pub fn Pools.fill(edit self, plan: Design, measurements: Measurements, group: Size) {
  claim @has_counted(plan)

  @add_plots(plan, measurements, group)
  @count_veterans(plan)
  @pool_seedlings(plan)
}

simd fn Pools.add_plots(edit self, plan: Design, measurements: Measurements, group: Size) {
  @field.fill(zeros)
  @measured.fill(0)
  @sums.fill(zeros)

  // Until the pools are filled, the first holds the sum of each block and year.
  @pools.fill([zeros; seedling_years])
  var origin = zeros, plots = zeros, squares = zeros
  measurements.each_sample(group, (plot, measured, sample) => {
    spot = plan.spots[plot]
    for k in 0..width {
      origin[k] = if plots[k] == 0.0 { sample.value[k] } else { origin[k] }
    }

    value = times(sample.weight, minus(sample.value, origin))
    plots = plus(plots, sample.weight)
    squares = fused(squares, value, value)
    @measured[spot.slot] = measured
    add_to(edit @sums[spot.member], value)
    add_to(edit @field[spot.cell], sample.weight)
    add_to(edit @pools[spot.cell][0], value)
  })

  (@origin, @plots) = (origin, plots)
  @field[plan.level_count] = squares
  first_sum = plan.first_cells[plan.level_count]
  for year in plan.block_count..plan.level_count {
    for cell in plan.first_cells[year]..plan.first_cells[year + 1] {
      if plan.cell_columns[cell] >= plan.block_count { break }
      (count, sum) = (copy @field[cell], replace(edit @pools[cell][0], zeros))
      for level in [year, plan.cell_columns[cell]] {
        add_to(edit @field[level], count)
        add_to(edit @field[first_sum + level], sum)
      }
    }
  }
}

simd fn Pools.count_veterans(edit self, plan: Design) {
  claim @has_counted(plan)

  @visit_plots.fill(narrow(zeros))
  var varieties = zeros
  for veteran in 0..plan.veteran_count() {
    (first, end) = plan.slots_of(veteran)
    measured = @measured[first..end]
    var plots = zeros
    for at, slot in plan.slots[first..end] {
      // `plots` is the plain count of the slots so far.
      invariant every k in 0..width { plots[k] == F64(measured_slots(measured[..at], k)) }

      plots = count_slot(plots, measured, at)
      single = narrow(weights_of(measured[at]))
      for k in 0..width { @visit_plots[slot.block_visit][k] += single[k] }
      for k in 0..width { @visit_plots[slot.year_visit][k] += single[k] }
    }

    @veteran_plots[veteran] = plots
    add_to(edit varieties, lanes.at_most_one(plots))
  }

  @varieties = varieties
}

// A veteran's levels, and its plots in each.
pub inline fn Pools.visits(self, plan: Design, veteran: Size) -> ([u16], [Singles]) {
  (first, end) = plan.visits_of(veteran)
  (plan.visit_levels[first..end], @visit_plots[first..end])
}

// A seedling's entries: its plots in each year and in all, and the sum of its measurements.
pub data Harvests { years: [Lanes; seedling_years], plots: Lanes, sum: Lanes }

pub inline fn Pools.harvests(self, plan: Design, seedling: Size) -> Harvests {
  claim @is_count(result.plots, plan, plan.veteran_count() + seedling)

  first = plan.slots.size + seedling_years * seedling
  measured = @measured[first..first + seedling_years]
  years = [weights_of(measured[0]), weights_of(measured[1]), weights_of(measured[2])]
  Harvests {
    years,
    plots: count_slot(count_slot(years[0], measured, 1), measured, 2),
    sum: @sums[plan.veteran_count() + seedling],
  }
}

inline fn add_pooled(edit pooled: Pooled, parts: Pooled, factor: Lanes) {
  for n in 0..seedling_years { pooled[n] = fused(pooled[n], parts[n], factor) }
}

simd fn Pools.pool_seedlings(edit self, plan: Design) {
  claim @measured == old @measured and identical(@veteran_plots, old @veteran_plots)

  var sizes = [zeros; seedling_years], squares = [zeros; seedling_years]
  first_sum = plan.first_cells[plan.level_count]
  for number, seedling in plan.seedlings {
    Harvests { years, plots, sum } = @harvests(plan, number)
    var belongs = [zeros; seedling_years], sums = [zeros; seedling_years]
    for n in 0..seedling_years {
      for k in 0..width {
        belongs[n][k] = if plots[k] == F64(n + 1) { 1.0 } else { 0.0 }
      }

      sums[n] = times(belongs[n], sum)
      sizes[n] = plus(sizes[n], belongs[n])
      squares[n] = fused(squares[n], sums[n], sum)
    }

    add_pooled(edit @pools[first_sum + seedling.block], sums, plots)
    for i in 0..seedling_years {
      if i > 0 and seedling.years[i] == seedling.years[i - 1] { break }
      add_pooled(edit @pools[seedling.cells[i]], belongs, years[i])
      add_pooled(edit @pools[first_sum + seedling.years[i]], sums, years[i])
      for j in 0..i {
        add_pooled(edit @pools[seedling.year_cells[i + j - 1]], belongs, times(years[i], years[j]))
      }
    }
  }

  // So far each block and year's cell has a count of plots, from which the diagonal follows too.
  for year in plan.block_count..plan.level_count {
    for cell in plan.first_cells[year]..plan.first_cells[year + 1] {
      block = plan.cell_columns[cell]
      if block >= plan.block_count { break }
      for n in 0..seedling_years {
        count = @pools[cell][n]
        entry = times(count, [F64(n + 1); width])
        @pools[cell][n] = entry
        add_to(edit @pools[year][n], count)
        add_to(edit @pools[block][n], entry)
      }
    }
  }

  (@pools[plan.level_count], @pool_sizes) = (squares, sizes)
  for size in sizes { add_to(edit @varieties, size) }
}

// Returns lanes in which every block and year that was measured can be told apart from the rest,
// and from the varieties. It may miss some.
//
// Suppose that some effects add up to zero on every plot. One plot's three can be made zero, by
// moving a constant between varieties, blocks and years. Then wherever two of a plot's effects are
// zero, so is the third. If that spreads to every level, there's no other redundancy.
pub fn Pools.linked_lanes(self, plan: Design) -> LaneSet {
  present = List.filled_by(plan.level_count, level => lane_set(k => @field[level][k] > 0.0))
  var levels = List.filled(plan.level_count, u8(0)), members = List.filled(@sums.size, u8(0))
  var seeded: LaneSet = 0
  loop {
    var has_spread = false, unchecked = 0
    for member, edit own in members {
      plan.each_slot(member, (slot, block, year) => {
        (in_block, in_year) = (levels[block], levels[year])
        zero = @measured[slot] & ((own & (in_block | in_year)) | (in_block & in_year) | ~seeded)
        has_spread |= zero & ~(own & in_block & in_year) != 0
        (seeded, own) = (seeded | zero, own | zero)
        levels[block] |= zero
        levels[year] |= zero
        unchecked += 1
      })

      // A check variety often links everything by itself.
      if unchecked < plan.level_count { continue }
      if levels == present { return u8.max_value() }
      unchecked = 0
    }

    if not has_spread {
      var linked = u8.max_value()
      for level, reached in levels { linked &= reached | ~present[level] }
      return linked
    }
  }
}

// Returns the lanes in which checks, which grow everywhere, have a twentieth or more of the
// plots of each block and year. No part of such a trial is only weakly linked to the rest.
pub fn Pools.tied_lanes(self, plan: Design) -> LaneSet {
  var checked = List.filled(plan.level_count, zeros)
  for veteran in 0..plan.veteran_count() {
    (levels, plots_at) = @visits(plan, veteran)
    if levels.size < plan.level_count { continue }
    for i, level in levels { add_to(edit checked[level], widen(plots_at[i])) }
  }

  var tied = u8.max_value()
  for level, plots in checked { tied &= lane_set(k => 20.0 * plots[k] >= @field[level][k]) }
  tied
}
