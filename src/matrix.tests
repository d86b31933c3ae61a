import random

type Order = Int where 1 <= it <= 9

fn floors(size: Size) -> List<Lanes> { List.filled(size, [1e-9; width]) }

test "a repeated row is dropped in its own lane only" {
  var matrix = Matrix.new(2)
  matrix.row(0)[0] = [4.0; width]
  matrix.row(1)[0] = [2.0; width]
  matrix.row(1)[1] = [2.0; width]
  matrix.row(1)[1][3] = 1.0
  matrix.invert(floors(2))

  expect matrix.cells.map(cell => cell[0]) == [0.5, -0.5, 1.0]
  expect matrix.cells.map(cell => cell[3]) == [0.25, 0.0, 0.0]
  expect (matrix.rank(0), matrix.rank(3)) == (2, 1)
}

// Lane k holds a sum of k outer products, so most lanes are singular.
test "the inverse solves every system that has a solution" (size: Order, seed: u32) {
  var rng = random.new(seed), matrix = Matrix.new(size)
  for k in 0..width {
    for _ in 0..k {
      vector = List.filled_by(size, _ => F64(rng.between(-1, 1)))
      for i in 0..size {
        for j in 0..=i { matrix.row(i)[j][k] += vector[i] * vector[j] }
      }
    }
  }

  var inverse = copy matrix
  inverse.invert(floors(size))
  wanted = matrix.times(List.filled_by(size, _ => [rng.float(); width]))
  reached = matrix.times(inverse.times(wanted))
  for k in 0..width {
    expect inverse.rank(k) <= k
    for i in 0..size { expect reached[i][k].is_near(wanted[i][k], 1e-8) }
  }
}
