// The pass over the plots for the quick fit, which reduces a group of traits to sparse matrices.
//
// With `a` for a variety's entries (see design.stet), the equations that equations.stet solves are
//
//     field - the sum over varieties of share * a * a'
//
// A variety's share depends only on the ratio and on its number of measured plots. Most varieties
// are seedlings with one, two or three, so their a * a' are added up once, in a pool for each of
// those numbers. A round then only has to visit the pools and the few veterans.
import ./design { Design, seedling_years }
import ./lanes {
  LaneSet, Lanes, Singles, narrow, add_to, fused, has_lane, lane_set, minus, plus, times,
  weights_of, widen, width, zeros,
}
import ./measurements { Measurements }

// Item n - 1 is for the seedlings with n measured plots.
pub type Pooled = [Lanes; seedling_years]

// It's made once and filled again for each group, which saves the system from clearing memory.
pub type Pools {
  // Each trait's first measurement, which is taken off them all so that sums keep their digits.
  pub readonly origin: Lanes = zeros,
  pub readonly plots: Lanes = zeros,
  pub readonly varieties: Lanes = zeros,
  pub readonly field: List<Lanes>,   // by cell
  pub readonly pools: List<Pooled>,  // by cell
  pub readonly pool_sizes: Pooled = [zeros; seedling_years],
  pub readonly veteran_plots: List<Lanes>,
  visit_plots: List<Singles>,
  measured: List<LaneSet>,         // by slot
  pub readonly sums: List<Lanes>,  // by member
}

pub fn Pools.new(design: Design) -> Pools {
  Pools {
    field: List.filled(design.cell_columns.size, zeros),
    pools: List.filled(design.cell_columns.size, [zeros; seedling_years]),
    veteran_plots: List.filled(design.veteran_count(), zeros),
    visit_plots: List.filled(design.visit_levels.size, narrow(zeros)),
    measured: List.filled(design.slot_count(), 0),
    sums: List.filled(design.member_of.size, zeros),
  }
}

// The plain count: how many of these slots lane k was measured in.
spec fn measured_slots(slots: [LaneSet], k: Int) -> Int {
  claim 0 <= result <= slots.size

  last = slots.last() else return 0
  measured_slots(slots[..slots.size - 1], k) + Int(0 <= k < width and has_lane(last, k))
}

pub spec fn Pools.plots_of(self, design: Design, member: Int, k: Int) -> Int {
  claim 0 <= result <= @measured.size

  (first, end) = design.slot_range(member)
  if 0 <= first <= end <= @measured.size { measured_slots(@measured[first..end], k) } else { 0 }
}

pub spec fn Pools.is_count(self, count: Lanes, design: Design, member: Int) -> Bool {
  every k in 0..width { count[k] == F64(@plots_of(design, member, k)) }
}

pub spec fn Pools.has_counted(self, design: Design) -> Bool {
  every veteran in 0..design.veteran_count() {
    @veteran_plots.get(veteran) is some(count) and @is_count(count, design, veteran)
  }
}

// Adds the next slot to a count of the slots before it.
inline fn count_slot(count: Lanes, slots: [LaneSet], at: Size) -> Lanes {
  proved require at <= slots.size
    and every k in 0..width { count[k] == F64(measured_slots(slots[..at], k)) }
  claim at < slots.size
    and every k in 0..width { result[k] == F64(measured_slots(slots[..at + 1], k)) }

  weight = weights_of(slots[at])
  prove every k in 0..width {
    count[k] + weight[k] == F64(measured_slots(slots[..at], k) + Int(weight[k] == 1.0))
  } by {
    lanes.counts_exactly(count[k], measured_slots(slots[..at], k), weight[k])
  }

  plus(count, weight)
}

pub fn Pools.fill(edit self, design: Design, measurements: Measurements, group: Size) {
  claim @has_counted(design)

  @add_plots(design, measurements, group)
  @count_veterans(design)
  @pool_seedlings(design)
}

simd fn Pools.add_plots(edit self, design: Design, measurements: Measurements, group: Size) {
  @field.fill(zeros)
  @measured.fill(0)
  @sums.fill(zeros)

  // Until the pools are filled, the first holds the sum of each block and year.
  @pools.fill([zeros; seedling_years])
  var origin = zeros, plots = zeros, squares = zeros
  measurements.each_sample(group, (plot, measured, sample) => {
    address = design.addresses[plot]
    for k in 0..width {
      origin[k] = if plots[k] == 0.0 { sample.value[k] } else { origin[k] }
    }

    value = times(sample.weight, minus(sample.value, origin))
    plots = plus(plots, sample.weight)
    squares = fused(squares, value, value)
    @measured[address.slot] = measured
    add_to(edit @sums[address.member], value)
    add_to(edit @field[address.cell], sample.weight)
    add_to(edit @pools[address.cell][0], value)
  })

  (@origin, @plots) = (origin, plots)
  @field[design.level_count] = squares
  first_sum = design.first_cells[design.level_count]
  for year in design.block_count..design.level_count {
    for cell in design.first_cells[year]..design.first_cells[year + 1] {
      if design.cell_columns[cell] >= design.block_count { break }
      (count, sum) = (copy @field[cell], replace(edit @pools[cell][0], zeros))
      for level in [year, design.cell_columns[cell]] {
        add_to(edit @field[level], count)
        add_to(edit @field[first_sum + level], sum)
      }
    }
  }
}

simd fn Pools.count_veterans(edit self, design: Design) {
  claim @has_counted(design)

  @visit_plots.fill(narrow(zeros))
  var varieties = zeros
  for veteran in 0..design.veteran_count() {
    (first, end) = design.slots_of(veteran)
    measured = @measured[first..end]
    var plots = zeros
    for at, slot in design.slots[first..end] {
      // `plots` is the plain count of the slots so far.
      invariant every k in 0..width { plots[k] == F64(measured_slots(measured[..at], k)) }

      plots = count_slot(plots, measured, at)
      single = narrow(weights_of(measured[at]))
      for k in 0..width { @visit_plots[slot.block_visit][k] += single[k] }
      for k in 0..width { @visit_plots[slot.year_visit][k] += single[k] }
    }

    @veteran_plots[veteran] = plots
    add_to(edit varieties, lanes.at_most_one(plots))
  }

  @varieties = varieties
}

// A veteran's levels, and its plots in each.
pub inline fn Pools.visits(self, design: Design, veteran: Size) -> ([u16], [Singles]) {
  (first, end) = design.visits_of(veteran)
  (design.visit_levels[first..end], @visit_plots[first..end])
}

// A seedling's entries: its plots in each year and in all, and the sum of its measurements.
pub data Harvests { years: [Lanes; seedling_years], plots: Lanes, sum: Lanes }

pub inline fn Pools.harvests(self, design: Design, seedling: Size) -> Harvests {
  claim @is_count(result.plots, design, design.veteran_count() + seedling)

  first = design.slots.size + seedling_years * seedling
  measured = @measured[first..first + seedling_years]
  years = [weights_of(measured[0]), weights_of(measured[1]), weights_of(measured[2])]
  Harvests {
    years,
    plots: count_slot(count_slot(years[0], measured, 1), measured, 2),
    sum: @sums[design.veteran_count() + seedling],
  }
}

inline fn add_pooled(edit pooled: Pooled, parts: Pooled, factor: Lanes) {
  for n in 0..seedling_years { pooled[n] = fused(pooled[n], parts[n], factor) }
}

simd fn Pools.pool_seedlings(edit self, design: Design) {
  claim @measured == old @measured and identical(@veteran_plots, old @veteran_plots)

  var sizes = [zeros; seedling_years], squares = [zeros; seedling_years]
  first_sum = design.first_cells[design.level_count]
  for number, seedling in design.seedlings {
    Harvests { years, plots, sum } = @harvests(design, number)
    var belongs = [zeros; seedling_years], sums = [zeros; seedling_years]
    for n in 0..seedling_years {
      for k in 0..width {
        belongs[n][k] = if plots[k] == F64(n + 1) { 1.0 } else { 0.0 }
      }

      sums[n] = times(belongs[n], sum)
      sizes[n] = plus(sizes[n], belongs[n])
      squares[n] = fused(squares[n], sums[n], sum)
    }

    add_pooled(edit @pools[first_sum + seedling.block], sums, plots)
    for i in 0..seedling_years {
      if i > 0 and seedling.years[i] == seedling.years[i - 1] { break }
      add_pooled(edit @pools[seedling.cells[i]], belongs, years[i])
      add_pooled(edit @pools[first_sum + seedling.years[i]], sums, years[i])
      for j in 0..i {
        add_pooled(edit @pools[seedling.year_cells[i + j - 1]], belongs, times(years[i], years[j]))
      }
    }
  }

  // So far each block and year's cell has a count of plots, from which the diagonal follows too.
  for year in design.block_count..design.level_count {
    for cell in design.first_cells[year]..design.first_cells[year + 1] {
      block = design.cell_columns[cell]
      if block >= design.block_count { break }
      for n in 0..seedling_years {
        count = @pools[cell][n]
        entry = times(count, [F64(n + 1); width])
        @pools[cell][n] = entry
        add_to(edit @pools[year][n], count)
        add_to(edit @pools[block][n], entry)
      }
    }
  }

  (@pools[design.level_count], @pool_sizes) = (squares, sizes)
  for size in sizes { add_to(edit @varieties, size) }
}

// Returns lanes in which every block and year that was measured can be told apart from the rest,
// and from the varieties. It may miss some.
//
// Suppose that some effects add up to zero on every plot. One plot's three can be made zero, by
// moving a constant between varieties, blocks and years. Then wherever two of a plot's effects are
// zero, so is the third. If that spreads to every level, there's no other redundancy.
pub fn Pools.linked_lanes(self, design: Design) -> LaneSet {
  present = List.filled_by(design.level_count, level => lane_set(k => @field[level][k] > 0.0))
  var levels = List.filled(design.level_count, u8(0)), members = List.filled(@sums.size, u8(0))
  var seeded: LaneSet = 0
  loop {
    var has_spread = false, unchecked = 0
    for member, edit own in members {
      design.each_slot(member, (slot, block, year) => {
        (in_block, in_year) = (levels[block], levels[year])
        zero = @measured[slot] & ((own & (in_block | in_year)) | (in_block & in_year) | ~seeded)
        has_spread |= zero & ~(own & in_block & in_year) != 0
        (seeded, own) = (seeded | zero, own | zero)
        levels[block] |= zero
        levels[year] |= zero
        unchecked += 1
      })

      // A check variety often links everything by itself.
      if unchecked < design.level_count { continue }
      if levels == present { return u8.max_value() }
      unchecked = 0
    }

    if not has_spread {
      var linked = u8.max_value()
      for level, reached in levels { linked &= reached | ~present[level] }
      return linked
    }
  }
}

// Returns the lanes in which checks, which grow everywhere, have a twentieth or more of the
// plots of each block and year. No part of such a trial is only weakly linked to the rest.
pub fn Pools.tied_lanes(self, design: Design) -> LaneSet {
  var checked = List.filled(design.level_count, zeros)
  for veteran in 0..design.veteran_count() {
    (levels, plots_at) = @visits(design, veteran)
    if levels.size < design.level_count { continue }
    for i, level in levels { add_to(edit checked[level], widen(plots_at[i])) }
  }

  var tied = u8.max_value()
  for level, plots in checked { tied &= lane_set(k => 20.0 * plots[k] >= @field[level][k]) }
  tied
}
