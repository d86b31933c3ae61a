// What each of the three fits works out for a single trait, before its rounds and after them.
import ./results { FieldEffect, Obstacle }
import ./search { Search }

// A trait doesn't vary if what its blocks and years leave is below 1e-11 of its largest value.
const squares_noise = 1e-22

// At this ratio, no merit is pulled in at all.
pub const unbounded_ratio = 1e30

// An analysis of variance: the ranks and the residual sums of squares of two least-squares fits,
// one with only the blocks and years, and a full one with the varieties too. The squares are in
// units of the trait's largest value.
pub data Analysis {
  plots: Int,
  varieties: Int,
  field_rank: Int,
  full_rank: Int,
  field_squares: F64,
  full_squares: F64,
}

pub type Lane = searching(Search) | stopped(Obstacle)

// Two varieties can be compared apart from their blocks and years, a plot is left to measure noise
// by, and more varies than the blocks and years.
pub spec fn can_be_fitted(analysis: Analysis) -> Bool {
  analysis.plots != 0
    and analysis.field_rank < analysis.full_rank < analysis.plots
    and not (analysis.field_squares <= 1e-22 * F64(analysis.plots))
}

// Decides whether a trait can be fitted, and if so guesses its ratio from the F statistic.
pub fn start(analysis: Analysis) -> Lane {
  claim (result is :searching(_)) == can_be_fitted(analysis)
  claim if result is :searching(search) { search.rounds == 0 }
  claim (result is :stopped(:never_measured)) == (analysis.plots == 0)

  Analysis { plots, varieties, field_rank, full_rank, field_squares, full_squares } = analysis
  if plots == 0 { return :stopped(:never_measured) }
  if full_rank <= field_rank { return :stopped(:no_comparison) }
  if plots <= full_rank { return :stopped(:no_repeats) }
  if field_squares <= squares_noise * F64(plots) { return :stopped(:no_variation) }

  between = (field_squares - full_squares) / F64(full_rank - field_rank)
  within = full_squares / F64(plots - full_rank)
  :searching(Search((between / within - 1.0) * F64(varieties) / F64(plots)))
}

// Takes the plots and the effects of the blocks, or of the years. Returns their average effect over
// the plots, and how each differs from it, all times `scale`.
pub fn field_effects(
  plots: [F64],
  effects: [F64],
  scale: F64,
  is_separable: Bool,
) -> (F64, List<FieldEffect>) {
  claim result.1.size == plots.size
  claim every level, each in result.1 {
    plots[level].to_int() == each.plots and (plots[level] > 0.0 or each.effect is none)
  }

  var average = 0.0
  total = plots.sum()
  for level, count in plots { average += effects[level] * count / total }
  found = List.filled_by(plots.size, level => FieldEffect {
    plots: whole(plots[level]),
    effect: if is_separable and plots[level] > 0.0 {
      (effects[level] - average) * scale
    } else {
      none
    },
  })

  (average * scale, found)
}

pub fn whole(count: F64) -> Size { count.to_int(0, 1 << 53) else panic("it's a count of plots") }
