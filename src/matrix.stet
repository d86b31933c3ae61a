// Symmetric matrices of the same size side by side, one in each lane.
import ./lanes { Lanes, minus, minus_product, plus, plus_product, times, width, zeros }

// Only the lower triangle is stored, row by row.
pub type Matrix { pub readonly size: Size, cells: List<Lanes> }

inline fn row_start(row: Size) -> Size { row * (row + 1) / 2 }

pub fn Matrix.new(size: Size) -> Matrix {
  Matrix { size, cells: List.filled(row_start(size), zeros) }
}

// Returns the row's cells up to and including the diagonal.
pub inline fn Matrix.row(self, row: Size) -> edit [Lanes] {
  start = row_start(row)
  @cells[start..start + row + 1]
}

pub simd fn Matrix.times(self, vector: [Lanes]) -> List<Lanes> {
  require vector.size == @size

  var product = List.filled(@size, zeros)
  for i in 0..@size {
    row = @row(i)
    var sum = times(row[i], vector[i])
    for j in 0..i {
      sum = plus_product(sum, row[j], vector[j])
      product[j] = plus_product(product[j], row[j], vector[i])
    }

    product[i] = sum
  }

  product
}

// Replaces each lane's matrix, which must be positive semidefinite, with a generalized inverse.
// A row whose pivot isn't above its floor counts as a combination of the rows before it, and its
// row and column become zero. The rows that were kept have a positive diagonal.
//
// This is the sweep operator, which is Gauss-Jordan elimination that keeps the symmetry.
pub simd fn Matrix.invert(edit self, floors: [Lanes]) {
  require floors.size == @size

  var column = List.filled(@size, zeros)
  for pivot in 0..@size {
    for i in 0..@size { column[i] = @row(max(i, pivot))[min(i, pivot)] }
    diagonal = column[pivot]
    floor = floors[pivot]
    var inverse = zeros
    for k in 0..width {
      inverse[k] = if diagonal[k] > floor[k] { 1.0 / diagonal[k] } else { 0.0 }
    }

    for i in 0..@size {
      factor = times(column[i], inverse)
      edit row = @row(i)
      for j in 0..row.size { row[j] = minus_product(row[j], factor, column[j]) }
    }

    for i in 0..@size {
      @row(max(i, pivot))[min(i, pivot)] = times(column[i], inverse)
    }

    @row(pivot)[pivot] = times(inverse, [-1.0; width])
  }

  // Sweeping leaves the inverse negated.
  for edit cell in @cells { cell = times(cell, [-1.0; width]) }
}

// Multiplying by the inverse loses digits if the matrix is nearly singular, as it is for a trait
// with very little noise. Solving again for what that missed wins them back.
pub fn Matrix.solve(self, inverse: Matrix, wanted: [Lanes]) -> List<Lanes> {
  var solution = inverse.times(wanted), missed = @times(solution)
  for i, edit cell in missed { cell = minus(wanted[i], cell) }
  for i, correction in inverse.times(missed) { solution[i] = plus(solution[i], correction) }
  solution
}

// Whether `invert` kept this row in this lane.
pub fn Matrix.kept(self, row: Size, lane: Size) -> Bool { @row(row)[row][lane] > 0.0 }

// The lane's rank, once the matrix has been inverted.
pub fn Matrix.rank(self, lane: Size) -> Int {
  var rank = 0
  for row in 0..@size { rank += Int(@kept(row, lane)) }
  rank
}
