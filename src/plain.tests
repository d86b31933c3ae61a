// The plain version of the fit, for tests to compare with. It takes one trait's measured plots,
// scans the whole likelihood for its highest peak, and there solves Henderson's mixed-model
// equations, written out in full as in a textbook. It calls nothing of the program's.

pub data Measured { variety: Size, block: Size, year: Size, hill: Size = 0, value: F64 }

pub data PlainFit {
  average: F64,
  repeatability: F64,
  spot: F64,
  spread: F64,
  merits: List<F64>,  // by variety
  reliabilities: List<F64>,
  fields: List<F64>,  // each plot's block and year effects together, with the average
}

pub fn dot(a: [F64], b: [F64]) -> F64 {
  var sum = 0.0
  for i in 0..a.size { sum += a[i] * b[i] }
  sum
}

// What's left of `vector` after taking out its part along each of the orthogonal `basis`.
pub fn remainder(vector: [F64], basis: [List<F64>]) -> List<F64> {
  var rest = copy vector
  for axis in basis {
    along = dot(rest, axis) / dot(axis, axis)
    for i in 0..rest.size { rest[i] -= along * axis[i] }
  }

  rest
}

pub fn orthogonal_basis(columns: [List<F64>]) -> List<List<F64>> {
  var basis = List<List<F64>>()
  for column in columns {
    rest = remainder(column, basis)
    if dot(rest, rest) > 1e-12 { basis.push(rest) }
  }

  basis
}

fn inverse(take rows: List<List<F64>>) -> List<List<F64>> {
  n = rows.size
  for i, edit row in rows {
    row.extend(List.filled_by(n, j => if i == j { 1.0 } else { 0.0 }))
  }

  for pivot in 0..n {
    unit = rows[pivot].map(cell => cell / rows[pivot][pivot])
    for edit row in rows {
      factor = row[pivot]
      for j in 0..2 * n { row[j] -= factor * unit[j] }
    }

    rows[pivot] = unit
  }

  rows.map(row => copy row[n..])
}

// A column of ones and zeros for each value that `key` can have.
pub fn indicators(plots: [Measured], key: fn(Measured) -> Size) -> List<List<F64>> {
  count = (plots.map(key).max() else -1) + 1
  List.filled_by(count, value => plots.map(plot => if key(plot) == value { 1.0 } else { 0.0 }))
}

pub data Model {
  values: List<F64>,
  field: List<List<F64>>,
  varieties: List<List<F64>>,
  hills: List<List<F64>> = [],
}

// Takes the variances of merit and of spot, over that of noise.
pub fn Model.solve(self, ratio: F64, spot_ratio: F64 = 0.0) -> PlainFit {
  (n, rank) = (@values.size, @field.size)
  (columns, first_hill) = (@field + @varieties + @hills, rank + @varieties.size)
  products = columns.map(a => columns.map(b => dot(a, b)))
  var left = copy products
  for i in rank..columns.size {
    left[i][i] += 1.0 / if i < first_hill { ratio } else { spot_ratio }
  }

  right = columns.map(column => dot(column, @values))
  covariance = inverse(left)
  effects = covariance.map(row => dot(row, right))

  merits = copy effects[rank..first_hill]
  fields = List.filled_by(n, plot => dot(effects[..rank], @field.map(column => column[plot])))
  errors = List.filled_by(n, plot => {
    @values[plot] - fields[plot] - dot(effects[rank..], columns[rank..].map(column => column[plot]))
  })

  spot_squares = effects[first_hill..].sum(spot => spot * spot / spot_ratio)
  noise = (dot(errors, errors) + dot(merits, merits) / ratio + spot_squares) / F64(n - rank)

  // This is 1 - covariance / ratio, in a form that keeps its digits at a tiny ratio.
  reliabilities = List.filled_by(merits.size, v => dot(covariance[rank + v], products[rank + v]))
  PlainFit {
    average: fields.sum() / F64(n),
    repeatability: ratio / (1.0 + ratio + spot_ratio),
    spot: spot_ratio / (1.0 + ratio + spot_ratio),
    spread: (ratio * noise).sqrt(),
    merits,
    reliabilities,
    fields,
  }
}

// The equations need a ratio above zero, so the least one stands for zero.
pub const least_ratio = 1e-9
const most_ratio = 1e4

// Rotates pairs of columns until all are orthogonal, which is Jacobi's method. Leaves out those
// that come to nothing.
pub fn principal_axes(take columns: List<List<F64>>) -> List<List<F64>> {
  loop {
    columns.retain(column => dot(column, column) > 1e-12)
    var has_turned = false
    for i in 0..columns.size {
      for j in 0..i {
        columns.edit_two(i, j, (edit a, edit b) => {
          (own, shared, other) = (dot(a, a), dot(a, b), dot(b, b))
          if shared.abs() <= 1e-13 * (own * other).sqrt() { return }
          angle = (2.0 * shared / (own - other)).atan() / 2.0
          (cos, sin) = (angle.cos(), angle.sin())
          for at in 0..a.size {
            (a[at], b[at]) = (cos * a[at] + sin * b[at], cos * b[at] - sin * a[at])
          }

          has_turned = true
        })
      }
    }

    if not has_turned { return columns }
  }
}

// A comparison between plots that no block or year affects, and that's independent of the others.
// Its variance is 1 + plots * ratio times the noise's.
pub data Contrast { plots: F64, square: F64 }

fn Model.contrasts(self) -> List<Contrast> {
  axes = principal_axes(@varieties.map(column => remainder(column, @field)))
  contrasts_of(remainder(@values, @field), axes, @values.size - @field.size)
}

// Takes the values and the varieties' axes, which lie in `freedom` dimensions.
pub fn contrasts_of(values: [F64], axes: [List<F64>], freedom: Int) -> List<Contrast> {
  var contrasts = axes.map(axis => Contrast {
    plots: dot(axis, axis),
    square: dot(axis, values).powi(2) / dot(axis, axis),
  })

  // The rest are noise alone.
  (errors, repeats) = (remainder(values, axes), freedom - axes.size)
  contrasts
    + List.filled(repeats, Contrast { plots: 0.0, square: dot(errors, errors) / F64(repeats) })
}

pub fn Contrast.variance(self, ratio: F64) -> F64 { 1.0 + @plots * ratio }

pub fn log_likelihood(contrasts: [Contrast], ratio: F64) -> F64 {
  noise = contrasts.sum(each => each.square / each.variance(ratio)) / F64(contrasts.size)
  -contrasts.sum(each => (noise * each.variance(ratio)).ln()) / 2.0
}

// Where it's all but level, rounding mustn't pass for a rise.
fn is_rising(contrasts: [Contrast], ratio: F64) -> Bool {
  noise = contrasts.sum(each => each.square / each.variance(ratio)) / F64(contrasts.size)
  contrasts.sum(each => each.plots * each.square / each.variance(ratio).powi(2))
    > (1.0 + 1e-13) * noise * contrasts.sum(each => each.plots / each.variance(ratio))
}

// Scans up to `most` in steps of this factor, and halves each step that has a peak in it.
fn peaks(contrasts: [Contrast], most: F64, step: F64) -> List<F64> {
  var found = List<F64>(), ratio = least_ratio, was_rising = is_rising(contrasts, least_ratio)
  if not was_rising { found.push(least_ratio) }
  while ratio < most {
    var low = ratio, high = min(step * ratio, most)
    rises = is_rising(contrasts, high)
    has_peak = was_rising and not rises
    (ratio, was_rising) = (high, rises)
    if not has_peak { continue }
    for _ in 0..50 {
      middle = (low + high) / 2.0
      if is_rising(contrasts, middle) { low = middle } else { high = middle }
    }

    found.push(low)
  }

  if was_rising { found.push(most) }
  found
}

// The first of the peaks that are as likely as any, to a millionth.
pub fn best_ratio(contrasts: [Contrast], most: F64, step: F64) -> F64 {
  ratios = peaks(contrasts, most, step)
  heights = ratios.map(ratio => log_likelihood(contrasts, ratio))
  best = heights.find_where(height => heights.all(other => other <= height + 1e-6))
  ratios[best else panic("there's always a peak")]
}

// Returns none if the plots can't tell merit from the field or from noise.
pub fn model_of(plots: [Measured]) -> Model? {
  values = plots.map(plot => plot.value)
  field =
    orthogonal_basis(indicators(plots, plot => plot.block) + indicators(plots, plot => plot.year))

  varieties = indicators(plots, plot => plot.variety)
  full = orthogonal_basis(field + varieties)
  field_errors = remainder(values, field)
  if full.size == field.size or full.size == plots.size { return none }
  if dot(field_errors, field_errors) <= 1e-22 * dot(values, values) { return none }

  Model { values, field, varieties }
}

pub fn plain_fit(plots: [Measured]) -> PlainFit? {
  model = try model_of(plots)
  model.solve(best_ratio(model.contrasts(), most_ratio, 1.02))
}
