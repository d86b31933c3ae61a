// The inverse of a large symmetric matrix in each lane, for the quick fit.
//
// What's off the diagonal is held in single precision, which doubles the speed and lets the matrix
// stay in a core's cache. The diagonal is held in double precision. Where it dominates, as it does
// if the blocks are well linked, the inverse is then good to about nine digits.
import ./lanes { Lanes, plus, width, zeros }
import ./matrix { Matrix }

// The lower triangle is stored as tiles of eight rows and four columns, a row of tiles at a time.
// A vector holds two cells that are side by side. The tiles on the diagonal are stored whole, and
// their upper cells mean nothing.
const tile_rows = 8
const tile_columns = 4
const tile_size = tile_rows * tile_columns * width
const pair = 2 * width

type Pair = [F32; pair]
type Tile = [Pair; 2 * tile_rows]

const no_pair: Pair = [0.0; pair]

// How many pivots are swept in one pass over the matrix.
const panel = 16

// A panel's cells for one tile's columns, and for one tile's rows. The second has each cell twice.
type ColumnPanel = [[Pair; 2]; panel]
type RowPanel = [[Pair; tile_rows]; panel]

// A cell's place is the sum of these two.
pub inline fn row_offset(row: Size) -> Size {
  band = row / tile_rows
  band * (band + 1) * tile_size + row % tile_rows * tile_columns * width
}

pub inline fn column_offset(column: Size) -> Size {
  column / tile_columns * tile_size + column % tile_columns * width
}

pub type Inverse {
  band_count: Size,       // rows of tiles
  diagonal: List<Lanes>,  // The diagonal's own cells only hold corrections to this.
  cells: List<F32>,
  columns: List<ColumnPanel>,  // scratch
}

pub fn Inverse.new(size: Size) -> Inverse {
  band_count = size.ceil_div(tile_rows)
  Inverse {
    band_count,
    diagonal: List.filled(size, zeros),
    cells: List.filled(row_offset(band_count * tile_rows), 0.0),
    columns: List.filled(2 * band_count, [[no_pair; 2]; panel]),
  }
}

// The cell at a place below the diagonal.
pub inline fn Inverse.get(self, place: Size) -> Lanes {
  cell = @cells[place..place + width]
  var value = zeros
  for k in 0..width { value[k] = F64(cell[k]) }
  value
}

pub inline fn Inverse.add(edit self, place: Size, more: Lanes) {
  var single = [F32(0); width]
  for k in 0..width { single[k] = F32(more[k]) }
  edit cell = @cells[place..place + width]
  for k in 0..width { cell[k] += single[k] }
}

pub inline fn Inverse.on_diagonal(self, row: Size) -> Lanes { @diagonal[row] }

// Starts again from a diagonal matrix.
pub fn Inverse.reset(edit self, diagonal: [Lanes]) {
  @diagonal.copy_from(diagonal)
  @cells.fill(0.0)
}

// A vector in single precision, with zeros to the end of the last tile.
inline fn Inverse.narrow(self, vector: [Lanes]) -> List<F32> {
  var single = List.filled(@band_count * tile_rows * width, F32(0))
  for row in 0..@diagonal.size {
    value = vector[row]
    edit cell = single.chunk(row, width)
    for k in 0..width { cell[k] = F32(value[k]) }
  }

  single
}

inline fn twice(cell: [F32]) -> Pair {
  require cell.size == width

  var both = no_pair
  for k in 0..pair { both[k] = cell[k % width] }
  both
}

// Adds left[i] * right[j] to each cell (i, j) below the diagonal.
pub simd fn Inverse.add_product(edit self, left: [Lanes], right: [Lanes]) {
  (lefts, rights) = (@narrow(left), @narrow(right))
  for band in 0..@band_count {
    var factors = [no_pair; tile_rows]
    for r in 0..tile_rows { factors[r] = twice(lefts.chunk(band * tile_rows + r, width)) }
    for across in 0..2 * band + 2 {
      edit tile = @cells.chunk(band * (band + 1) + across, tile_size)
      others = rights.chunk(across, 2 * pair)
      for r in 0..tile_rows {
        for c in 0..2 {
          for k in 0..pair {
            at = (2 * r + c) * pair + k
            tile[at] = factors[r][k].mul_add(others[c * pair + k], tile[at])
          }
        }
      }
    }
  }

  @clear_upper_cells()
}

// Clears the cells on and above the diagonal, so that whole tiles can be multiplied.
inline fn Inverse.clear_upper_cells(edit self) {
  for row in 0..@band_count * tile_rows {
    for column in row..(row + 1).round_up(tile_rows) {
      edit cell = @cells[row_offset(row) + column_offset(column)..][..width]
      for k in 0..width { cell[k] = 0.0 }
    }
  }
}

// Multiplies by `vector`, to about seven digits. Its numbers must be in single precision's range.
pub simd fn Inverse.times(self, vector: [Lanes], edit product: [Lanes]) {
  single = @narrow(vector)
  var sums = List.filled(single.size, F32(0))
  for band in 0..@band_count {
    var own = [no_pair; tile_rows], along = [no_pair; tile_rows]
    for r in 0..tile_rows { own[r] = twice(single.chunk(band * tile_rows + r, width)) }
    for across in 0..2 * band + 2 {
      tile = @cells.chunk(band * (band + 1) + across, tile_size)
      others = single.chunk(across, 2 * pair)
      var down = [no_pair; 2]
      for r in 0..tile_rows {
        for c in 0..2 {
          for k in 0..pair {
            cell = tile[(2 * r + c) * pair + k]
            along[r][k] = cell.mul_add(others[c * pair + k], along[r][k])
            down[c][k] = cell.mul_add(own[r][k], down[c][k])
          }
        }
      }

      edit totals = sums.chunk(across, 2 * pair)
      for c in 0..2 {
        for k in 0..pair { totals[c * pair + k] += down[c][k] }
      }
    }

    for r in 0..tile_rows {
      edit total = sums.chunk(band * tile_rows + r, width)
      for k in 0..width { total[k] += along[r][k] + along[r][width + k] }
    }
  }

  for row, diagonal in @diagonal {
    (value, sum) = (vector[row], sums.chunk(row, width))
    for k in 0..width { product[row][k] = diagonal[k].mul_add(value[k], F64(sum[k])) }
  }
}

inline fn products(rows: RowPanel, columns: ColumnPanel) -> Tile {
  var sum = [no_pair; 2 * tile_rows]
  for t in 0..panel {
    for r in 0..tile_rows {
      for c in 0..2 {
        for k in 0..pair {
          sum[2 * r + c][k] = rows[t][r][k].mul_add(columns[t][c][k], sum[2 * r + c][k])
        }
      }
    }
  }

  sum
}

// Nearly all of the time goes here.
simd fn subtract_products(edit tiles: [F32], rows: RowPanel, columns: [ColumnPanel]) {
  for across in 0..columns.size {
    sum = products(rows, columns[across])
    edit tile = tiles.chunk(across, tile_size)
    for at in 0..2 * tile_rows {
      for k in 0..pair { tile[at * pair + k] -= sum[at][k] }
    }
  }
}

// Replaces each lane's matrix with its inverse. The matrix must be positive definite, apart from
// rows of zeros, which stay so. As in `Matrix.invert`, this is the sweep operator.
pub simd fn Inverse.invert(edit self) {
  var pivots = [[[no_pair; tile_rows]; panel]; 2], rows = [[no_pair; tile_rows]; panel]
  var factors = List.filled(4 * tile_size, F32(0))
  for first in 0..@diagonal.size by panel {
    @sweep_pivots(first, edit pivots)
    @gather_columns(first)
    (first_band, end_band) = (first / tile_rows, min((first + panel) / tile_rows, @band_count))
    for band in 0..@band_count {
      if first_band <= band < end_band { continue }

      // The band's cells in the panel, times the pivots' inverse: two tiles by two.
      factors.fill(0.0)
      for half in 0..2 {
        subtract_products(
          edit factors.chunk(half, 2 * tile_size),
          pivots[half],
          @columns.chunk(band, 2),
        )
      }

      @spread_factors(factors, first, band, edit rows)
      edit tiles = @cells[row_offset(band * tile_rows)..]
      subtract_products(edit tiles, rows, @columns[..2 * min(band + 1, first_band)])
      if band >= end_band {
        subtract_products(
          edit tiles[2 * end_band * tile_size..],
          rows,
          @columns[2 * end_band..2 * band + 2],
        )
      }
    }
  }

  // Sweeping leaves the inverse negated.
  for row, edit diagonal in @diagonal {
    correction = @cells[row_offset(row) + column_offset(row)..][..width]
    for k in 0..width { diagonal[k] = -(diagonal[k] + F64(correction[k])) }
  }

  for edit cell in @cells { cell = -cell }
  @clear_upper_cells()
}

// Sweeps the panel's own square in double precision, and copies the result to `pivots`.
inline fn Inverse.sweep_pivots(edit self, first: Size, edit pivots: [RowPanel; 2]) {
  size = min(panel, @diagonal.size - first)
  var square = Matrix.new(panel)
  for i in 0..size {
    start = row_offset(first + i)
    for j in 0..=i { square.row(i)[j] = @get(start + column_offset(first + j)) }
    square.row(i)[i] = plus(square.row(i)[i], @diagonal[first + i])
  }

  square.invert([zeros; panel])
  for i in 0..panel {
    for j in 0..=i {
      value = square.row(i)[j]
      var single = [F32(0); width]
      for k in 0..width { single[k] = F32(-value[k]) }
      both = twice(single)
      pivots[i / tile_rows][j][i % tile_rows] = both
      pivots[j / tile_rows][i][j % tile_rows] = both
      if i >= size { continue }
      edit cell = @cells[row_offset(first + i) + column_offset(first + j)..][..width]
      for k in 0..width {
        cell[k] = if j < i { single[k] } else { 0.0 }
      }

      if j == i { @diagonal[first + i] = lanes.minus(zeros, value) }
    }
  }
}

// Copies each other row's cells in the panel to `columns`.
inline fn Inverse.gather_columns(edit self, first: Size) {
  for t in 0..panel {
    is_padding = first + t >= @band_count * tile_rows
    start = if is_padding { 0 } else { row_offset(first + t) }
    for across in 0..first / tile_columns {
      from = @cells[start + across * tile_size..][..2 * pair]
      edit to = @columns[across][t]
      for c in 0..2 {
        for k in 0..pair {
          to[c][k] = if is_padding { 0.0 } else { from[c * pair + k] }
        }
      }
    }
  }

  for row in first + panel..@band_count * tile_rows by 2 {
    from = @cells[row_offset(row) + column_offset(first)..][..3 * tile_size + 4 * pair]
    edit to = @columns[row / tile_columns]
    for t in 0..panel {
      at = t / tile_columns * tile_size + t % tile_columns * width
      var both = no_pair
      for k in 0..width { both[k] = from[at + k] }
      for k in 0..width { both[width + k] = from[at + 2 * pair + k] }
      to[t][row / 2 % 2] = both
    }
  }
}

// Puts a band's factors in its cells in the panel, and in `rows`.
inline fn Inverse.spread_factors(
  edit self,
  factors: [F32],
  first: Size,
  band: Size,
  edit rows: RowPanel,
) {
  require factors.size == 4 * tile_size

  for t in 0..panel {
    for r in 0..tile_rows {
      at = (t / tile_rows * 2 + r / tile_columns) * tile_size
        + (t % tile_rows * tile_columns + r % tile_columns) * width
      rows[t][r] = twice(factors[at..at + width])
    }
  }

  if band * tile_rows < first {
    for half in 0..min(2, @band_count - first / tile_rows) {
      start = row_offset(first + half * tile_rows) + 2 * band * tile_size
      @cells[start..start + 2 * tile_size].copy_from(factors.chunk(half, 2 * tile_size))
    }
  } else {
    edit tiles = @cells[row_offset(band * tile_rows) + column_offset(first)..][..4 * tile_size]
    for t in 0..panel {
      for r in 0..tile_rows {
        at = t / tile_columns * tile_size + (r * tile_columns + t % tile_columns) * width
        for k in 0..width { tiles[at + k] = rows[t][r][k] }
      }
    }
  }
}
