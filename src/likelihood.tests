// The restricted (REML) likelihood of a trait, straight from its definition. This has no merits, no
// excess and no search, and calls nothing of the program's or of the plain version's.
import ./plain { Measured }
import ./plain_hills { balanced_hills }

pub type Likelihood {
  plots_of: List<List<Size>>,  // by variety
  hills: List<List<Size>>,     // each one's plots
  field: List<List<F64>>,      // independent columns that span the blocks and years
  values: List<F64>,
}

fn dot(a: [F64], b: [F64]) -> F64 {
  var sum = 0.0
  for i in 0..a.size { sum += a[i] * b[i] }
  sum
}

// What's left of `column` after taking out its part along each of the orthogonal `axes`.
fn across(take column: List<F64>, axes: [List<F64>]) -> List<F64> {
  for axis in axes {
    along = dot(column, axis) / dot(axis, axis)
    for i in 0..column.size { column[i] -= along * axis[i] }
  }

  column
}

pub fn Likelihood.new(plots: [Measured]) -> Likelihood {
  var plots_of = List<List<Size>>(), field = List<List<F64>>()
  var blocks = Set<Size>(), years = Set<Size>()
  for at, plot in plots {
    plots_of.grow_to(plot.variety + 1, [])
    plots_of[plot.variety].push(at)
    blocks.add(plot.block)
    years.add(plot.year)
  }

  columns = blocks.map(block => plots.map(plot => F64(Int(plot.block == block))))
    + years.map(year => plots.map(plot => F64(Int(plot.year == year))))
  for column in columns {
    rest = across(column, field)
    if dot(rest, rest) > 1e-12 { field.push(rest) }
  }

  var hills = Map<(Size, Size), List<Size>>()
  for at, plot in plots { hills.get_or_insert((plot.variety, plot.hill), []).push(at) }
  Likelihood {
    plots_of,
    hills: hills.values(),
    values: across(plots.map(plot => plot.value), field),
    field,
  }
}

// The plots of each group share an effect, which each has in proportion to its weight. If n is the
// sum of their squared weights, their mean has 1 + n * ratio times the variance that noise alone
// would give it.
type Sharing { groups: [List<Size>], weights: List<F64>, ratio: F64 }

fn Sharing.size(self, plots: [Size]) -> F64 { plots.sum(at => @weights[at] * @weights[at]) }

// Shrinking those means makes the plots independent.
fn Sharing.whiten(self, take column: List<F64>) -> List<F64> {
  if @ratio == 0.0 { return column }
  for plots in @groups {
    n = @size(plots)
    surplus =
      (1.0 - 1.0 / (1.0 + n * @ratio).sqrt()) * plots.sum(at => @weights[at] * column[at]) / n
    for at in plots { column[at] -= surplus * @weights[at] }
  }

  column
}

fn Sharing.log_determinant(self) -> F64 { @groups.sum(plots => (1.0 + @size(plots) * @ratio).ln()) }

// The noise variance that's likeliest at this ratio, and the log likelihood there.
pub data Height { noise: F64, log: F64 }

// The log likelihood is this, apart from a constant:
//
//     -(log |V| + log |X' V^-1 X| + (plots - rank X) log (y' P y)) / 2
pub fn Likelihood.at(self, ratio: F64, spot_ratio: F64 = 0.0) -> Height {
  spots = Sharing { groups: @hills, weights: List.filled(@values.size, 1.0), ratio: spot_ratio }
  merits = Sharing { groups: @plots_of, weights: spots.whiten(spots.weights), ratio }
  var sum = spots.log_determinant() + merits.log_determinant(), axes = List<List<F64>>()
  for column in @field {
    axis = across(merits.whiten(spots.whiten(column)), axes)
    sum += (dot(axis, axis) / dot(column, column)).ln()
    axes.push(axis)
  }

  errors = across(merits.whiten(spots.whiten(@values)), axes)
  (squares, freedom) = (dot(errors, errors), F64(@values.size - @field.size))
  sum += freedom * (squares / dot(@values, @values)).ln()
  Height { noise: squares / freedom, log: -sum / 2.0 }
}

// How much the log likelihood gains across a short step, centered on `ratio`. The formula holds a
// little below zero too.
pub fn Likelihood.rise(self, ratio: F64) -> F64 {
  step = 1e-4 * (ratio + 1.0 / F64(@plots_of.map(plots => plots.size).max() else 1))
  @at(ratio + step).log - @at(ratio - step).log
}

// With three varieties in two blocks, the likelihood peaks at the analysis of variance's answer.
test "the likelihood of a balanced trial peaks where the textbook says" {
  values = [11.0, 13.0, 18.0, 13.0, 19.0, 22.0]
  likelihood = Likelihood(List.filled_by(6, at => Measured {
    variety: at % 3,
    block: at / 3,
    year: 0,
    value: values[at],
  }))

  expect likelihood.rise(7.4999) > 0.0 and likelihood.rise(7.5001) < 0.0
  expect likelihood.at(7.5).noise.is_near(2.0, 1e-12)
}

test "the likelihood of a balanced trial with hills peaks where the textbook says" {
  likelihood = Likelihood(balanced_hills())
  (ratio, spot_ratio) = (15.0 / 1.6, 1.2 / 1.6)
  peak = likelihood.at(ratio, spot_ratio)
  expect peak.noise.is_near(1.6, 1e-12)
  (across, up) = each((1e-4, 0.0), (-1e-4, 0.0), (0.0, 1e-4), (0.0, -1e-4))
  expect likelihood.at(ratio + across, spot_ratio + up).log < peak.log
}
