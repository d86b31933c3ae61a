// What's worked out for a group of traits before any round, and how a round becomes estimates.
import ./analysis { Analysis, field_effects, unbounded_ratio, whole }
import ./equations { Evidence, Field, solve_field }
import ./lanes { Lanes, minus_product, width, zeros }
import ./layout { Layout }
import ./measurements { Sample }
import ./results { Detail, Estimates, Merit, Merits, PlotCount }
import ./tally { Batch, Counts, Sums, measured_plots }

// Rounding leaves less than this, for each plot, of a pivot that should be zero.
pub const pivot_noise = 1e-11

pub type Groundwork {
  pub readonly layout: read Layout,
  pub readonly scale: Lanes,
  pub readonly samples: ProofOnly<List<Sample>>,
  pub readonly counts: Counts,
  // The block and year effects that a fit without varieties finds. They're taken off before the
  // rounds begin, so that large ones don't cost any precision.
  pub readonly rough_effects: List<Lanes>,
  pub readonly sums: Sums,
  // Which levels are redundant is decided once, since it doesn't depend on the ratio.
  pub readonly floors: List<Lanes>,
  pub readonly analyses: List<Analysis>,
}
  claim @counts.are_exact(@layout.places, @samples)
  claim @counts.varieties.size == @layout.variety_count
    and @counts.levels.size == @layout.level_count
  claim @analyses.size == width

// Leaves the batch with the rough effects taken off.
pub fn Groundwork.new(layout: Layout, edit batch: Batch) -> Groundwork {
  claim identical(result.samples, (old batch).samples) and identical(result.layout, layout)

  spec samples = batch.samples
  counts = batch.counts(layout)
  noise = List.filled(layout.level_count, lanes.times(counts.total, [pivot_noise; width]))
  var inverse = copy counts.levels
  inverse.invert(noise)
  rough_effects = inverse.times(batch.sums(layout).levels)
  batch.subtract(layout, rough_effects)
  sums = batch.sums(layout)

  // What rounding left of the blocks and years mustn't pass for variation.
  var field_squares = sums.squares
  for level, effect in inverse.times(sums.levels) {
    field_squares = minus_product(field_squares, effect, sums.levels[level])
  }

  var floors = List.filled(layout.level_count, zeros)
  for level, edit floor in floors {
    for k in 0..width {
      floor[k] = if inverse.kept(level, k) { 0.0 } else { F64.infinity() }
    }
  }

  field = solve_field(layout, counts, sums, [unbounded_ratio; width], noise)
  analyses = List.filled_by(width, k => {
    varieties = counts.varieties.count(plots => plots[k] > 0.0)
    Analysis {
      plots: whole(counts.total[k]),
      varieties,
      field_rank: inverse.rank(k),
      full_rank: varieties + field.inverse.rank(k),
      field_squares: field_squares[k],
      full_squares: max(field.residual_squares[k], 0.0),
    }
  })

  Groundwork {
    layout,
    scale: batch.scale,
    samples: proof_only(samples),
    counts,
    rough_effects,
    sums,
    floors,
    analyses,
  }
}

pub fn Groundwork.freedom(self, k: Size) -> F64 { @counts.total[k] - F64(@analyses[k].field_rank) }

pub spec fn Groundwork.has_exact_plots(self, k: Int, detail: Detail, found: Estimates) -> Bool {
  (detail is :summary or every variety in 0..@layout.variety_count {
    found.merits.plots_of(variety) == measured_plots(@layout.places, @samples, k, :variety(variety))
  })
    and found.blocks.size + found.years.size == @layout.level_count
    and (every block, each in found.blocks {
      each.plots == measured_plots(@layout.places, @samples, k, :level(block))
    })
    and (every year, each in found.years {
      each.plots == measured_plots(@layout.places, @samples, k, :level(@layout.block_count + year))
    })
}

// The variance of a trait's spots over that of its noise, and the plots that tell those two apart.
pub data Spots { ratio: F64, spare_harvests: Size }

// Takes the round at the ratio that lane k settled on.
pub fn Groundwork.estimates(
  self,
  k: Size,
  ratio: F64,
  spots: Spots?,
  field: Field,
  evidence: [Evidence],
  detail: Detail,
) -> Estimates {
  claim @has_exact_plots(k, detail, result)
  claim result.repeats
    == @analyses[k].plots - @analyses[k].full_rank - (spots?.spare_harvests else 0)
  claim if spots is some(own) {
    identical(result.repeatability, ratio / (1.0 + ratio + own.ratio))
      and result.spot is some(spot)
      and identical(spot, own.ratio / (1.0 + ratio + own.ratio))
  } else {
    identical(result.repeatability, ratio / (1.0 + ratio)) and result.spot is none
  }

  plots = List.filled_by(@layout.level_count, level => @counts.levels.row(level)[level][k])
  prove every level, count in plots {
    count == F64(measured_plots(@layout.places, @samples, k, :level(level)))
  }

  effects = List.filled_by(plots.size, level => @rough_effects[level][k] + field.effects[level][k])

  // Adding to every block and taking from every year changes nothing, so one level is always
  // redundant. If more are, as when each block has one year, any split would be arbitrary.
  is_separable = @analyses[k].field_rank == plots.count(count => count > 0.0) - 1
  (split, scale) = (@layout.block_count, @scale[k])
  (block_average, blocks) = field_effects(plots[..split], effects[..split], scale, is_separable)
  (year_average, years) = field_effects(plots[split..], effects[split..], scale, is_separable)
  prove every year, each in years { plots[split + year].to_int() == each.plots }
  merit_count = if detail is :merits { @layout.variety_count } else { 0 }
  noise = field.residual_squares[k] / @freedom(k)
  total = if spots is some(own) { 1.0 + ratio + own.ratio } else { 1.0 + ratio }
  Estimates {
    average: block_average + year_average,
    repeatability: ratio / total,
    spot: spots.map(own => own.ratio / total),
    repeats: @analyses[k].plots - @analyses[k].full_rank - (spots?.spare_harvests else 0),
    spread: (ratio * noise).sqrt() * @scale[k],
    plot_spread: (total * noise).sqrt() * @scale[k],
    merits: Merits.of(
      List.filled_by(merit_count, variety => @merit(k, variety, ratio, evidence[variety]))
    ),
    blocks,
    years,
  }
}

fn Groundwork.merit(self, k: Size, variety: Size, ratio: F64, evidence: Evidence) -> Merit? {
  Merit {
    plots: try PlotCount.of(whole(@counts.varieties[variety][k])),
    effect: ratio * evidence.pull[k] * @scale[k],
    reliability: ratio * evidence.information[k],
  }
}
