// The plain version of the fit, for tests to compare with. It takes one trait's measured plots,
// scans the whole likelihood for its highest peak, and there solves Henderson's mixed-model
// equations, written out in full as in a textbook. It calls nothing of the program's.

pub data Measured { variety: Size, block: Size, year: Size, value: F64 }

pub data PlainFit {
  average: F64,
  repeatability: F64,
  spread: F64,
  merits: List<F64>,  // by variety
  reliabilities: List<F64>,
  fields: List<F64>,  // each plot's block and year effects together, with the average
}

fn dot(a: [F64], b: [F64]) -> F64 {
  var sum = 0.0
  for i in 0..a.size { sum += a[i] * b[i] }
  sum
}

// What's left of `vector` after taking out its part along each of the orthogonal `basis`.
fn remainder(vector: [F64], basis: [List<F64>]) -> List<F64> {
  var rest = copy vector
  for axis in basis {
    along = dot(rest, axis) / dot(axis, axis)
    for i in 0..rest.size { rest[i] -= along * axis[i] }
  }

  rest
}

fn orthogonal_basis(columns: [List<F64>]) -> List<List<F64>> {
  var basis = List<List<F64>>()
  for column in columns {
    rest = remainder(column, basis)
    if dot(rest, rest) > 1e-12 { basis.push(rest) }
  }

  basis
}

fn inverse(take rows: List<List<F64>>) -> List<List<F64>> {
  n = rows.size
  for i, edit row in rows {
    row.extend(List.filled_by(n, j => if i == j { 1.0 } else { 0.0 }))
  }

  for pivot in 0..n {
    unit = rows[pivot].map(cell => cell / rows[pivot][pivot])
    for edit row in rows {
      factor = row[pivot]
      for j in 0..2 * n { row[j] -= factor * unit[j] }
    }

    rows[pivot] = unit
  }

  rows.map(row => copy row[n..])
}

// A column of ones and zeros for each value that `key` can have.
fn indicators(plots: [Measured], key: fn(Measured) -> Size) -> List<List<F64>> {
  count = (plots.map(key).max() else -1) + 1
  List.filled_by(count, value => plots.map(plot => if key(plot) == value { 1.0 } else { 0.0 }))
}

type Model { values: List<F64>, field: List<List<F64>>, varieties: List<List<F64>> }

fn Model.solve(self, ratio: F64) -> PlainFit {
  (n, rank) = (@values.size, @field.size)
  columns = @field + @varieties
  products = columns.map(a => columns.map(b => dot(a, b)))
  var left = copy products
  for i in rank..columns.size { left[i][i] += 1.0 / ratio }
  right = columns.map(column => dot(column, @values))
  covariance = inverse(left)
  effects = covariance.map(row => dot(row, right))

  merits = copy effects[rank..]
  fields = List.filled_by(n, plot => dot(effects[..rank], @field.map(column => column[plot])))
  errors = List.filled_by(n, plot => {
    @values[plot] - fields[plot] - dot(merits, @varieties.map(column => column[plot]))
  })

  noise = (dot(errors, errors) + dot(merits, merits) / ratio) / F64(n - rank)

  // This is 1 - covariance / ratio, in a form that keeps its digits at a tiny ratio.
  reliabilities = List.filled_by(merits.size, v => dot(covariance[rank + v], products[rank + v]))
  PlainFit {
    average: fields.sum() / F64(n),
    repeatability: ratio / (1.0 + ratio),
    spread: (ratio * noise).sqrt(),
    merits,
    reliabilities,
    fields,
  }
}

// The equations need a ratio above zero, so the least one stands for zero.
const least_ratio = 1e-9
const most_ratio = 1e4

// Rotates pairs of columns until all are orthogonal, which is Jacobi's method. Leaves out those
// that come to nothing.
fn principal_axes(take columns: List<List<F64>>) -> List<List<F64>> {
  loop {
    columns.retain(column => dot(column, column) > 1e-12)
    var has_turned = false
    for i in 0..columns.size {
      for j in 0..i {
        columns.edit_two(i, j, (edit a, edit b) => {
          (own, shared, other) = (dot(a, a), dot(a, b), dot(b, b))
          if shared.abs() <= 1e-13 * (own * other).sqrt() { return }
          angle = (2.0 * shared / (own - other)).atan() / 2.0
          (cos, sin) = (angle.cos(), angle.sin())
          for at in 0..a.size {
            (a[at], b[at]) = (cos * a[at] + sin * b[at], cos * b[at] - sin * a[at])
          }

          has_turned = true
        })
      }
    }

    if not has_turned { return columns }
  }
}

// A comparison between plots that no block or year affects, and that's independent of the others.
// Its variance is 1 + plots * ratio times the noise's.
data Contrast { plots: F64, square: F64 }

fn Model.contrasts(self) -> List<Contrast> {
  axes = principal_axes(@varieties.map(column => remainder(column, @field)))
  values = remainder(@values, @field)
  var contrasts = axes.map(axis => Contrast {
    plots: dot(axis, axis),
    square: dot(axis, values).powi(2) / dot(axis, axis),
  })

  // The rest are noise alone.
  (errors, repeats) = (remainder(values, axes), values.size - @field.size - axes.size)
  contrasts
    + List.filled(repeats, Contrast { plots: 0.0, square: dot(errors, errors) / F64(repeats) })
}

fn Contrast.variance(self, ratio: F64) -> F64 { 1.0 + @plots * ratio }

fn log_likelihood(contrasts: [Contrast], ratio: F64) -> F64 {
  noise = contrasts.sum(each => each.square / each.variance(ratio)) / F64(contrasts.size)
  -contrasts.sum(each => (noise * each.variance(ratio)).ln()) / 2.0
}

// Where it's all but level, rounding mustn't pass for a rise.
fn is_rising(contrasts: [Contrast], ratio: F64) -> Bool {
  noise = contrasts.sum(each => each.square / each.variance(ratio)) / F64(contrasts.size)
  contrasts.sum(each => each.plots * each.square / each.variance(ratio).powi(2))
    > (1.0 + 1e-13) * noise * contrasts.sum(each => each.plots / each.variance(ratio))
}

// Scans the range in steps of 2%, and halves each step that has a peak in it.
fn peaks(contrasts: [Contrast]) -> List<F64> {
  var found = List<F64>(), ratio = least_ratio, was_rising = is_rising(contrasts, least_ratio)
  if not was_rising { found.push(least_ratio) }
  while ratio < most_ratio {
    var low = ratio, high = min(1.02 * ratio, most_ratio)
    rises = is_rising(contrasts, high)
    has_peak = was_rising and not rises
    (ratio, was_rising) = (high, rises)
    if not has_peak { continue }
    for _ in 0..50 {
      middle = (low + high) / 2.0
      if is_rising(contrasts, middle) { low = middle } else { high = middle }
    }

    found.push(low)
  }

  if was_rising { found.push(most_ratio) }
  found
}

// The first of the peaks that are as likely as any, to a millionth.
fn Model.best_ratio(self) -> F64 {
  contrasts = @contrasts()
  ratios = peaks(contrasts)
  heights = ratios.map(ratio => log_likelihood(contrasts, ratio))
  best = heights.find_where(height => heights.all(other => other <= height + 1e-6))
  ratios[best else panic("there's always a peak")]
}

// Returns none if the plots can't tell merit from the field or from noise.
pub fn plain_fit(plots: [Measured]) -> PlainFit? {
  values = plots.map(plot => plot.value)
  field =
    orthogonal_basis(indicators(plots, plot => plot.block) + indicators(plots, plot => plot.year))

  varieties = indicators(plots, plot => plot.variety)
  full = orthogonal_basis(field + varieties)
  field_errors = remainder(values, field)
  if full.size == field.size or full.size == plots.size { return none }
  if dot(field_errors, field_errors) <= 1e-22 * dot(values, values) { return none }

  model = Model { values, field, varieties }
  model.solve(model.best_ratio())
}
