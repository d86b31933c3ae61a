// Symmetric matrices of the same size side by side, one in each lane.
import ./lanes { Lanes, minus, minus_product, plus, plus_product, times, width, zeros }

// Only the lower triangle is stored, row by row.
pub type Matrix { pub readonly size: Size, cells: List<Lanes> }

inline fn row_start(row: Size) -> Size { row * (row + 1) / 2 }

pub fn Matrix.new(size: Size) -> Matrix {
  Matrix { size, cells: List.filled(row_start(size), zeros) }
}

// Returns the row's cells up to and including the diagonal.
pub inline fn Matrix.row(self, row: Size) -> edit [Lanes] {
  start = row_start(row)
  @cells[start..start + row + 1]
}

pub spec fn Matrix.cell(self, row: Int, column: Int) -> Lanes {
  @cells.get(row * (row + 1) / 2 + column) else zeros
}

pub inline fn Matrix.add(edit self, row: Size, column: Size, more: Lanes) {
  claim @size == old @size
  claim every each in 0..@size {
    before = (old self).cell(each, each)
    identical(
      @cell(each, each),
      if each == row and each == column { plus(before, more) } else { before },
    )
  }

  edit cell = @row(row)[column]
  cell = plus(cell, more)
}

pub simd fn Matrix.times(self, vector: [Lanes]) -> List<Lanes> {
  require vector.size == @size

  var product = List.filled(@size, zeros)
  for i in 0..@size {
    row = @row(i)
    var sum = times(row[i], vector[i])
    for j in 0..i {
      sum = plus_product(sum, row[j], vector[j])
      product[j] = plus_product(product[j], row[j], vector[i])
    }

    product[i] = sum
  }

  product
}

// How many pivots are swept in one pass over the matrix.
const panel = 4

inline fn minus_products(start: Lanes, a: [Lanes; panel], b: [Lanes; panel]) -> Lanes {
  var rest = start
  for t in 0..panel { rest = minus_product(rest, a[t], b[t]) }
  rest
}

// Replaces each lane's matrix, which must be positive semidefinite, with a generalized inverse.
// A row whose pivot isn't above its floor counts as a combination of the rows before it, and its
// row and column become zero. The rows that were kept have a positive diagonal. Returns the pivots,
// with 1 for a row that wasn't kept, so that their product is the determinant of the rest.
//
// This is the sweep operator, which is Gauss-Jordan elimination that keeps the symmetry. Sweeping a
// pivot clears its row and column, and then subtracts an outer product from the whole matrix. A
// large matrix doesn't fit in the cache, so several of those products are subtracted in one pass.
pub simd fn Matrix.invert(edit self, floors: [Lanes]) -> ignorable List<Lanes> {
  require floors.size == @size

  var pivots = List.filled(@size, zeros)

  // Until the pass, cell (i, j) still has to lose each factors[i][t] * columns[j][t].
  var columns = List.filled(@size, [zeros; panel]), factors = List.filled(@size, [zeros; panel])
  for first in 0..@size by panel {
    columns.fill([zeros; panel])
    factors.fill([zeros; panel])
    for t in 0..min(panel, @size - first) {
      pivot = first + t
      for i in 0..@size {
        edit cell = @row(max(i, pivot))[min(i, pivot)]
        columns[i][t] = minus_products(cell, factors[i], columns[pivot])
        cell = zeros
      }

      (diagonal, floor) = (columns[pivot][t], floors[pivot])
      var inverse = zeros
      for k in 0..width {
        inverse[k] = if diagonal[k] > floor[k] { 1.0 / diagonal[k] } else { 0.0 }
        pivots[pivot][k] = if diagonal[k] > floor[k] { diagonal[k] } else { 1.0 }
      }

      columns[pivot] = [zeros; panel]
      factors[pivot] = [zeros; panel]
      columns[pivot][t] = [-1.0; width]
      for i in 0..@size { factors[i][t] = times(columns[i][t], inverse) }
    }

    for i in 0..@size {
      factor = copy factors[i]
      edit row = @row(i)
      for j in 0..row.size { row[j] = minus_products(row[j], factor, columns[j]) }
    }
  }

  // Sweeping leaves the inverse negated.
  for edit cell in @cells { cell = times(cell, [-1.0; width]) }
  pivots
}

// Multiplying by the inverse loses digits if the matrix is nearly singular, as it is for a trait
// with very little noise. Solving again for what that missed wins them back.
pub fn Matrix.solve(self, inverse: Matrix, wanted: [Lanes]) -> List<Lanes> {
  var solution = inverse.times(wanted), missed = @times(solution)
  for i, edit cell in missed { cell = minus(wanted[i], cell) }
  for i, correction in inverse.times(missed) { solution[i] = plus(solution[i], correction) }
  solution
}

// Whether `invert` kept this row in this lane.
pub fn Matrix.kept(self, row: Size, lane: Size) -> Bool { @row(row)[row][lane] > 0.0 }

// The lane's rank, once the matrix has been inverted.
pub fn Matrix.rank(self, lane: Size) -> Int {
  var rank = 0
  for row in 0..@size { rank += Int(@kept(row, lane)) }
  rank
}
