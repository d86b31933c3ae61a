// The plain version of the fit, for tests to compare with. It takes one trait's measured plots,
// writes out Henderson's mixed-model equations in full as a textbook does, and solves them afresh
// at each variance ratio. It calls nothing of the program's.

pub data Measured { variety: Size, block: Size, year: Size, value: F64 }

pub data PlainFit {
  average: F64,
  repeatability: F64,
  spread: F64,
  merits: List<F64>,  // by variety
  reliabilities: List<F64>,
  fields: List<F64>,  // each plot's block and year effects together, with the average
}

fn dot(a: [F64], b: [F64]) -> F64 {
  var sum = 0.0
  for i in 0..a.size { sum += a[i] * b[i] }
  sum
}

// What's left of `vector` after taking out its part along each of the orthogonal `basis`.
fn remainder(vector: [F64], basis: [List<F64>]) -> List<F64> {
  var rest = copy vector
  for axis in basis {
    along = dot(rest, axis) / dot(axis, axis)
    for i in 0..rest.size { rest[i] -= along * axis[i] }
  }

  rest
}

fn orthogonal_basis(columns: [List<F64>]) -> List<List<F64>> {
  var basis = List<List<F64>>()
  for column in columns {
    rest = remainder(column, basis)
    if dot(rest, rest) > 1e-12 { basis.push(rest) }
  }

  basis
}

fn inverse(take rows: List<List<F64>>) -> List<List<F64>> {
  n = rows.size
  for i, edit row in rows {
    row.extend(List.filled_by(n, j => if i == j { 1.0 } else { 0.0 }))
  }

  for pivot in 0..n {
    unit = rows[pivot].map(cell => cell / rows[pivot][pivot])
    for edit row in rows {
      factor = row[pivot]
      for j in 0..2 * n { row[j] -= factor * unit[j] }
    }

    rows[pivot] = unit
  }

  rows.map(row => copy row[n..])
}

// A column of ones and zeros for each value that `key` can have.
fn indicators(plots: [Measured], key: fn(Measured) -> Size) -> List<List<F64>> {
  count = (plots.map(key).max() else -1) + 1
  List.filled_by(count, value => plots.map(plot => if key(plot) == value { 1.0 } else { 0.0 }))
}

type Model { values: List<F64>, field: List<List<F64>>, varieties: List<List<F64>> }

// Also returns how far `ratio` is above the one that REML's update asks for, as a fraction.
fn Model.solve(self, ratio: F64) -> (PlainFit, F64) {
  (n, rank) = (@values.size, @field.size)
  columns = @field + @varieties
  products = columns.map(a => columns.map(b => dot(a, b)))
  var left = copy products
  for i in rank..columns.size { left[i][i] += 1.0 / ratio }
  right = columns.map(column => dot(column, @values))
  covariance = inverse(left)
  effects = covariance.map(row => dot(row, right))

  merits = copy effects[rank..]
  fields = List.filled_by(n, plot => dot(effects[..rank], @field.map(column => column[plot])))
  errors = List.filled_by(n, plot => {
    @values[plot] - fields[plot] - dot(merits, @varieties.map(column => column[plot]))
  })

  noise = (dot(errors, errors) + dot(merits, merits) / ratio) / F64(n - rank)

  // This is 1 - covariance / ratio, in a form that keeps its digits at a tiny ratio.
  reliabilities = List.filled_by(merits.size, v => dot(covariance[rank + v], products[rank + v]))
  fit = PlainFit {
    average: fields.sum() / F64(n),
    repeatability: ratio / (1.0 + ratio),
    spread: (ratio * noise).sqrt(),
    merits,
    reliabilities,
    fields,
  }

  (fit, ratio * noise / (dot(merits, merits) / reliabilities.sum()) - 1.0)
}

// The equations need a ratio above zero, so the least one stands for zero.
const least_ratio = 1e-9
const most_ratio = 1e4

// A tiny trial's likelihood can have two peaks, and different searches can end on different ones.
// So this takes the same kinds of step as the program: factors of four until it has passed a peak,
// and then secants, or halves where a secant does badly.
fn Model.best_ratio(self, guess: F64) -> F64 {
  var tried: List<(F64, F64)> = [(guess, @solve(guess).1)], was_secant = false
  for _ in 0..100 {
    (ratio, excess) = tried[tried.size - 1]
    if excess.abs() < 1e-11 * (1.0 + ratio) { break }
    low = tried.last_where(pair => pair.1 < 0.0)?.0
    high = tried.last_where(pair => pair.1 > 0.0)?.0
    next = match (low, high) {
      (none, _) => if ratio > 1e-3 { ratio / 4.0 } else { least_ratio }
      (_, none) => min(ratio * 4.0, most_ratio)
      (some(from), some(to)) => {
        best = tried[..tried.size - 1].min_by(pair => pair.1.abs()) else panic("two were tried")
        secant = (best.0 * excess - ratio * best.1) / (excess - best.1)
        was_secant = from < secant < to and not (was_secant and excess.abs() > best.1.abs() / 2.0)
        if was_secant { secant } else { (from + to) / 2.0 }
      }
    }

    if next == ratio { break }
    tried.push((next, @solve(next).1))
  }

  tried[tried.size - 1].0
}

// Returns none if the plots can't tell merit from the field or from noise.
pub fn plain_fit(plots: [Measured]) -> PlainFit? {
  values = plots.map(plot => plot.value)
  field =
    orthogonal_basis(indicators(plots, plot => plot.block) + indicators(plots, plot => plot.year))

  varieties = indicators(plots, plot => plot.variety)
  full = orthogonal_basis(field + varieties)
  field_errors = remainder(values, field)
  full_errors = remainder(values, full)
  if full.size == field.size or full.size == plots.size { return none }
  if dot(field_errors, field_errors) <= 1e-22 * dot(values, values) { return none }

  within = dot(full_errors, full_errors)
  between = dot(field_errors, field_errors) - within
  f_statistic = between / F64(full.size - field.size) / (within / F64(plots.size - full.size))
  plots_each = F64(plots.size) / F64(varieties.count(column => column.has(1.0)))
  model = Model { values, field, varieties }
  model.solve(model.best_ratio(((f_statistic - 1.0) / plots_each).clamp(1e-3, most_ratio))).0
}
