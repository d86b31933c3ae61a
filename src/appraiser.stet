// Each variety's merit and reliability, once the solver has settled.
part of solver

// What the latest inverse says, moved by as much as the sketch has moved since, from which to
// appraise each member. A reliability may be off by about its `error`, because of that and of
// rounding.
pub type Appraiser {
  pub readonly design: read Design,
  pub readonly pools: read Pools,
  solver: read Solver,
  cell_doubts: List<Lanes>,
  veteran_doubts: List<Lanes>,
  pub readonly error: Lanes,
}

pub simd fn Appraiser.new(design: Design, pools: Pools, solver: Solver) -> Appraiser {
  (now, then) = (solver.sketch, solver.inverted_sketch)
  moves = List.filled_by(design.level_count, level => minus(now.levels[level], then.levels[level]))
  average_move = minus(now.average, then.average)

  // The error is in what the sketch leaves out. For a seedling that's much as it is for one plot.
  var cell_doubts = copy solver.cell_doubts, worst = zeros
  for year in design.block_count..design.level_count {
    year_rest = minus(minus(cell_doubts[year], then.levels[year]), then.average)
    for cell in design.first_cells[year]..design.first_cells[year + 1] {
      block = design.cell_columns[cell]
      if block >= design.block_count { break }
      rest = plus(plus(year_rest, cell_doubts[cell]), minus(cell_doubts[block], then.levels[block]))
      worst = larger_size(worst, times(rest, at_most_one(pools.field[cell])))
    }
  }

  most_plots = [F64(seedling_years); width]
  kept = times(most_plots, luck(most_plots, solver.ratio))
  worst = times(worst, times(kept, kept))

  // The most that a reliability has of the doubt about the average.
  var most_kept = times(solver.ratio, times(kept, kept))

  // A seedling's plots are all in its block, so the move of the average can go there.
  for level, move in moves { add_to(edit cell_doubts[level], move) }
  for block in 0..design.block_count { add_to(edit cell_doubts[block], average_move) }

  var veteran_doubts = copy solver.veteran_doubts
  for veteran, edit doubt in veteran_doubts {
    (levels, plots_at) = pools.visits(design, veteran)
    all = times(pools.veteran_plots[veteran], pools.veteran_plots[veteran])
    var sketched = times(all, then.average), move = times(all, average_move)
    for i, level in levels {
      square = times(widen(plots_at[i]), widen(plots_at[i]))
      sketched = fused(sketched, square, then.levels[level])
      move = fused(move, square, moves[level])
    }

    fraction = solver.veteran_lucks[veteran]
    worst = larger_size(worst, times(times(fraction, fraction), minus(doubt, sketched)))
    most_kept = larger_size(most_kept, times(times(solver.ratio, all), times(fraction, fraction)))
    add_to(edit doubt, move)
  }

  drift = larger_size(zeros, minus(solver.ratio, solver.inverted_at))

  // This is all of the doubt about the average. The sketch's own `average` is only the part that
  // its levels leave out, which with a single year is next to none.
  average_doubt = over(ones, solver.information)
  rounded = fused(times(worst, solver.ratio), most_kept, average_doubt)
  error = fused(times(worst, drift), rounded, solver.weakness(design, pools).rounding)
  Appraiser { design, pools, solver, cell_doubts, veteran_doubts, error }
}

inline fn larger_size(size: Lanes, other: Lanes) -> Lanes {
  var larger = zeros
  for k in 0..width {
    larger[k] = if other[k].abs() > size[k] { other[k].abs() } else { size[k] }
  }

  larger
}

pub data Appraisal { plots: Lanes, merit: Lanes, reliability: Lanes }

// Compares a member's plots with the field around them.
pub inline fn Appraiser.appraise(self, member: Size) -> Appraisal {
  claim if @pools.has_counted(@design) { @pools.is_count(result.plots, @design, member) }

  (design, effects) = (@design, @solver.effects)
  var plots = zeros, behind = zeros, doubt = zeros
  if member < design.veteran_count() {
    (plots, doubt) = (@pools.veteran_plots[member], @veteran_doubts[member])
    behind = along(design, @pools, member, effects)
  } else {
    number = member - design.veteran_count()
    (seedling, harvests) = (design.seedlings[number], @pools.harvests(design, number))
    plots = harvests.plots
    behind = minus(times(plots, effects[seedling.block]), harvests.sum)
    doubt = times(times(plots, plots), @cell_doubts[seedling.block])
    for i in 0..seedling_years {
      year = seedling.years[i]
      behind = fused(behind, harvests.years[i], effects[year])
      var own = fused(@cell_doubts[year], plots, @cell_doubts[seedling.cells[i]])
      for j in 0..i {
        own = fused(own, harvests.years[j], @cell_doubts[seedling.year_cells[i + j - 1]])
      }

      doubt = fused(doubt, harvests.years[i], own)
    }
  }

  fraction = luck(plots, @solver.ratio)
  share = times(@solver.ratio, fraction)
  Appraisal {
    plots,
    merit: minus(zeros, times(share, behind)),
    reliability: times(share, minus(plots, times(fraction, doubt))),
  }
}
