// The plain version of the fit with hills. For each size of spot it finds the best size of merit as
// plain.tests does, and it scans those for the highest peak. It calls nothing of the program's.
import ./plain {
  Contrast, Measured, Model, PlainFit, best_ratio, dot, indicators, least_ratio, log_likelihood,
  orthogonal_basis, principal_axes, remainder,
}

// Merit and spot together, over the noise, when that has a share of 0.0001.
const most_ratios = 9999.0

// The plots that are left to measure noise by, once every hill and year has an effect of its own.
pub fn spare_harvests(plots: [Measured]) -> Int {
  columns = indicators(plots, plot => plot.hill) + indicators(plots, plot => plot.year)
  plots.size - orthogonal_basis(columns).size
}

// The plots that are left once every variety, block and year has an effect, less the spare ones.
pub fn repeat_hills(plots: [Measured]) -> Int {
  columns = indicators(plots, plot => plot.variety)
    + indicators(plots, plot => plot.block)
    + indicators(plots, plot => plot.year)
  plots.size - orthogonal_basis(columns).size - spare_harvests(plots)
}

// Comparisons between plots that no block or year affects, and whose spots are independent. The
// variance of a comparison's spot and noise is 1 + plots * spot times the noise's.
type Comparisons { plots: List<F64>, values: List<F64>, varieties: List<List<F64>> }

fn Comparisons.new(model: Model) -> Comparisons {
  axes = principal_axes(model.hills.map(column => remainder(column, model.field)))
  values = remainder(model.values, model.field)

  // The rest are noise alone, and only the sum of their squares matters.
  (errors, spare) = (remainder(values, axes), values.size - model.field.size - axes.size)
  Comparisons {
    plots: axes.map(axis => dot(axis, axis)) + List.filled(spare, 0.0),
    values: along(values, axes) + List.filled(spare, (dot(errors, errors) / F64(spare)).sqrt()),
    varieties: model.varieties.map(column => along(column, axes) + List.filled(spare, 0.0)),
  }
}

fn along(column: [F64], axes: [List<F64>]) -> List<F64> {
  axes.map(axis => dot(axis, column) / dot(axis, axis).sqrt())
}

// The best size of merit for one size of spot, both over the noise.
data Best { merit: F64, spot: F64, height: F64, is_rising: Bool }

fn Comparisons.best_at(self, spot: F64) -> Best {
  // Scaled like this, it's a trial without hills.
  scales = @plots.map(plots => 1.0 / (1.0 + plots * spot).sqrt())
  values = List.filled_by(scales.size, i => scales[i] * @values[i])
  axes = principal_axes(
    @varieties.map(column => List.filled_by(scales.size, i => scales[i] * column[i]))
  )
  contrasts = plain.contrasts_of(values, axes, values.size)
  merit = best_ratio(contrasts, most_ratios - spot, 1.2)

  // Each slope is what was seen less what's predicted, with the merits taken out of both.
  var errors = copy values, kept = List.filled(scales.size, 1.0)
  for axis in axes {
    share = merit / (1.0 + merit * dot(axis, axis))
    lead = dot(axis, values)
    for i, cell in axis {
      errors[i] -= share * lead * cell
      kept[i] -= share * cell * cell
    }
  }

  noise = dot(errors, values) / F64(values.size)
  var seen = 0.0, predicted = 0.0
  for i, plots in @plots {
    seen += plots * (scales[i] * errors[i]).powi(2) / noise
    predicted += plots * scales[i].powi(2) * kept[i]
  }

  // With the least noise, more spot means less merit.
  if merit == most_ratios - spot {
    predicted += contrasts.sum(each => {
      each.plots * (each.square / noise / each.variance(merit) - 1.0) / each.variance(merit)
    })
  }

  Best {
    merit,
    spot,
    height: log_likelihood(contrasts, merit) + scales.sum(scale => scale.ln()),
    is_rising: seen > (1.0 + 1e-13) * predicted,
  }
}

// Scans the spots in steps of about a tenth, and halves each step that has a peak in it. The first
// steps are tiny, since a peak with next to no spot can have one with next to no merit beside it.
fn Comparisons.peaks(self) -> List<Best> {
  var found = List<Best>(), last = @best_at(0.0)
  if not last.is_rising { found.push(last) }
  most_spot = most_ratios - 2.0 * least_ratio
  while last.spot < most_spot {
    var low = last
    var high = @best_at(min(min(1.1 * last.spot + 0.02, 2.0 * last.spot + 1e-6), most_spot))
    has_peak = last.is_rising and not high.is_rising
    last = high
    if not has_peak { continue }
    for _ in 0..32 {
      middle = @best_at((low.spot + high.spot) / 2.0)
      if middle.is_rising { low = middle } else { high = middle }
    }

    found.push(low)
  }

  if last.is_rising { found.push(last) }
  found
}

// Returns none if the plots can't tell merit from the field, from noise or from the spots.
pub fn plain_hill_fit(plots: [Measured]) -> PlainFit? {
  if spare_harvests(plots) == 0 { return plain.plain_fit(plots) }
  model = Model { ..try plain.model_of(plots), hills: indicators(plots, plot => plot.hill) }
  if repeat_hills(plots) == 0 { return none }

  peaks = Comparisons(model).peaks()
  highest = peaks.filter(peak => peaks.all(other => other.height <= peak.height + 1e-6))
  best = highest.min_by(peak => {
    (
      if peak.merit == least_ratio { 0.0 } else { peak.merit / (1.0 + peak.merit + peak.spot) },
      peak.spot,
    )
  }) else panic("there's always a peak")

  model.solve(best.merit, max(best.spot, least_ratio))
}

// Three varieties have a hill in each of two blocks, and each hill is harvested twice. The mean
// squares are 64 for varieties, 4 for hills and 1.6 for noise.
pub fn balanced_hills() -> List<Measured> {
  means = [11.0, 13.0, 18.0, 13.0, 19.0, 22.0]
  swings = [1.0, -1.0, 1.0, -1.0, 0.0, 0.0]
  List.filled_by(12, at => Measured {
    variety: at % 3,
    block: at % 6 / 3,
    year: at / 6,
    hill: at % 6,
    value: means[at % 6] + swings[at % 6] * if at < 6 { 1.0 } else { -1.0 },
  })
}

// So merit's variance is (64 - 4) / 4, and spot's is (4 - 1.6) / 2.
test "a balanced trial with hills gives the textbook analysis of variance" {
  plots = balanced_hills()
  expect (spare_harvests(plots), repeat_hills(plots)) == (5, 2)
  found = plain_hill_fit(plots) else panic("it can be fitted")
  expect found.repeatability.is_near(15.0 / 17.8, 1e-9) and found.spot.is_near(1.2 / 17.8, 1e-9)
  expect found.merits[2].is_near(4.0 * 15.0 / 16.0, 1e-8)
  expect found.reliabilities[2].is_near(15.0 / 16.0 * 2.0 / 3.0, 1e-8)
}
