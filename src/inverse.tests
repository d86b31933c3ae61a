import random

// Returns the same matrix both ways. Row k of lane k is zero, as for a block that wasn't measured.
fn random_matrices(size: Size, seed: Int) -> (Matrix, Inverse) {
  var rng = random.new(seed), plain = Matrix.new(size), quick = Inverse(size)
  var diagonal = List.filled(size, zeros), dense = List.filled(size, zeros)
  for i in 0..size {
    for k in 0..width {
      if i == k { continue }
      diagonal[i][k] = F64(size) * (1.0 + rng.float())
      dense[i][k] = rng.float() / 2.0
    }
  }

  quick.reset(diagonal)
  quick.add_product(dense, dense)
  for i in 0..size {
    plain.row(i)[i] = diagonal[i]
    for j in 0..i {
      extra = lanes.times(lanes.times(dense[i], dense[j]), [-4.0 * rng.float(); width])
      plain.row(i)[j] = lanes.plus_product(extra, dense[i], dense[j])
      quick.add(row_offset(i) + column_offset(j), extra)
    }
  }

  (plain, quick)
}

test "the inverse and its products match those in double precision" {
  size = each(1, 7, 8, 9, 16, 17, 24, 32, 43, 70)
  var (plain, quick) = random_matrices(size, size)
  plain.invert(List.filled(size, zeros))
  quick.invert()

  vector = List.filled_by(size, i => [F64(i % 5) - 1.0; width])
  expected = plain.times(vector)
  var product = List.filled(size, zeros)
  quick.times(vector, edit product)
  for i in 0..size {
    for k in 0..width {
      tolerance = 1e-8 / F64(size)
      expect quick.on_diagonal(i)[k].is_near(plain.row(i)[i][k], tolerance)
      expect product[i][k].is_near(expected[i][k], 20.0 * tolerance)
      for j in 0..i {
        expect quick.get(row_offset(i) + column_offset(j))[k].is_near(plain.row(i)[j][k], tolerance)
      }
    }
  }
}
