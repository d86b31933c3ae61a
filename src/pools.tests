import ./equations { solve_field }
import ./lanes { has_lane }
import ./layout { Layout }
import ./made_up { as_csv, breed, parse, scatter, values_of }
import ./tally { Batch }
import ./trial { Trial }

fn pools_of(field_book: Trial) -> (Design, Pools) {
  design = Design(Layout(field_book)) else panic("it's a small trial")
  var pools = Pools(design)

  // What another group left behind mustn't matter.
  pools.fill(design, field_book.measurements, field_book.group_count() - 1)
  pools.fill(design, field_book.measurements, 0)
  (design, pools)
}

// Adds a * a' to a square of the levels.
fn add_square(edit square: [F64], entries: [F64]) {
  for i, a in entries {
    for j, b in entries { square[i * entries.size + j] += a * b }
  }
}

fn expect_square(design: Design, square: [F64], cell_at: fn(Size) -> F64) {
  side = design.level_count + 1
  for row in 0..side {
    var found = List.filled(row + 1, 0.0)
    found[row] = cell_at(row)
    for cell in design.first_cells[row]..design.first_cells[row + 1] {
      found[design.cell_columns[cell]] = cell_at(cell)
    }

    for column, value in found { expect value.is_near(square[row * side + column], 1e-6) }
  }
}

type Plots = Int where 1 <= it <= 40

test "the field and the pools are the sums that they stand for" (
  seed: u32,
  plots: Plots,
  lane: u8,
) {
  field_book = parse(
    as_csv(
      if each(true, false) { scatter(seed, plots, 12, 9) } else { breed(seed, 2, 1 + plots / 8, 9) }
    )
  )
  (design, pools) = pools_of(field_book)
  (k, side) = (Int(lane) % width, design.level_count + 1)
  values = values_of(field_book, k)
  var field = List.filled(side * side, 0.0), pooled = List.filled(seedling_years, field)
  var varieties = 0.0
  for member in 0..design.member_of.size {
    var entries = List.filled(side, 0.0), count = 0
    for at, plot in field_book.plots {
      if design.member_of[plot.variety] != member { continue }
      var own = List.filled(side, 0.0)
      own[side - 1] = (values[at] else continue) - pools.origin[k]
      (own[plot.block], own[design.block_count + plot.year]) = (1.0, 1.0)
      add_square(edit field, own)
      for level, entry in own { entries[level] += entry }
      count += 1
    }

    if count > 0 { varieties += 1.0 }
    if member < design.veteran_count() {
      (levels, plots_at) = pools.visits(design, member)
      expect pools.veteran_plots[member][k] == F64(count)
      expect pools.sums[member][k].is_near(entries[side - 1], 1e-9)
      for i, level in levels { expect F64(plots_at[i][k]) == entries[level] }
    } else if count > 0 {
      add_square(edit pooled[count - 1], entries)
    }
  }

  expect pools.varieties[k] == varieties
  expect_square(design, field, cell => pools.field[cell][k])
  for n, square in pooled {
    expect_square(design, square, cell => pools.pools[cell][n][k])
  }
}

test "a lane is only called linked if elimination finds no other redundancy" (
  seed: u32,
  plots: Plots,
) {
  field_book = parse(as_csv(scatter(seed, plots, 12, 8)))
  (design, pools) = pools_of(field_book)
  (layout, batch) = (Layout(field_book), Batch(field_book, 0))
  floors = List.filled(design.level_count, [1e-9; width])
  field = solve_field(layout, batch.counts(layout), batch.sums(layout), [1e30; width], floors)
  for k in 0..width {
    if not has_lane(pools.linked_lanes(design), k) or pools.plots[k] == 0.0 { continue }
    expect field.inverse.rank(k)
      == pools.field[..design.level_count].count(each => each[k] > 0.0) - 2
  }
}

test "a check that grows everywhere links its lane" {
  (design, pools) =
    pools_of(parse("variety,block,year,a,b\nc,n,1,1,1\nc,s,1,1,\nc,s,2,1,1\nx,n,2,1,"))
  expect pools.linked_lanes(design) & 3 == 1
}
