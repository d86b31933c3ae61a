// Where each variety grew, arranged for the quick fit. This is the same for every trait.
//
// Levels and visits are as in layout.stet, but one more level, the last, stands for the measurement
// itself, and each variety's last visit is to that. A variety's entry for a visit is its number of
// plots there, or for that last visit the sum of its measurements.
import ./layout { Layout }

// Varieties with no more plots than this are pooled (see pools.stet).
pub const pooled_plots = 3

// A variety, by where its plots, visits and pairs of visits start in the design's lists.
pub data Member { first_plot: u32, first_visit: u32, first_pair: u32 }

// A plot: its position among the members' plots, its member, and its block and year's cell.
pub data Spot { slot: u32, member: u32, cell: u32 }

// A plot, at its position among the members' plots.
pub data Slot { block: u32, year: u32, block_visit: u32, year_visit: u32 }

pub type Design {
  pub readonly block_count: Size,
  pub readonly level_count: Size,  // not counting the measurement's
  // From most plots to fewest, and then one more that marks where the lists end.
  pub readonly members: List<Member>,
  pub readonly member_of: List<u32>,  // by variety
  pub readonly first_pooled: Size,
  pub readonly spots: List<Spot>,  // in the trial's order
  pub readonly slots: List<Slot>,
  pub readonly visit_levels: List<u32>,
  // Which of a pooled member's plots are in each of its visits, with a bit for each.
  pub readonly visit_plots: List<u8>,
  // The cells of a sparse symmetric matrix of the levels. Cell i is on the diagonal of row i, and
  // the row's cells left of that are first_cells[i]..first_cells[i + 1].
  pub readonly first_cells: List<Size>,
  pub readonly cell_columns: List<u32>,
  // For each pooled member in turn, the cell of each two of its visits i and j, where j <= i.
  pub readonly pair_cells: List<u32>,
}

pub fn Design.member_count(self) -> Size { @members.size - 1 }

// Returns none if the trial is too large for 32-bit positions.
pub fn Design.new(plan: Layout) -> Design? {
  side = plan.level_count + 1
  if side > u16.max_value() or 10 * plan.places.size > u32.max_value() { return none }

  var plot_counts = List.filled(plan.variety_count, 0)
  for place in plan.places { plot_counts[place.variety] += 1 }

  // Members of the same shape come together, so that loops over their visits are predictable.
  // They keep their order, so that a pass over the plots or the varieties reads memory in order.
  var order = List<Size>.filled_by(plan.variety_count, variety => variety)
  order.sort_by_int(variety => -(plot_counts[variety] * side + plan.levels_of(variety).size))

  var members = List<Member>(), member_of = List.filled(order.size, u32(0))
  var visit_levels = List<u32>(), next = Member { first_plot: 0, first_visit: 0, first_pair: 0 }
  for variety in order {
    member_of[variety] = u32(members.size)
    members.push(next)
    for level in plan.levels_of(variety) { visit_levels.push(u32(level)) }
    visit_levels.push(u32(plan.level_count))
    visits = u32(visit_levels.size) - next.first_visit
    next.first_plot += u32(plot_counts[variety])
    next.first_visit += visits
    if plot_counts[variety] <= pooled_plots { next.first_pair += visits * (visits + 1) / 2 }
  }

  members.push(next)
  first_pooled = order.partition_point(variety => plot_counts[variety] > pooled_plots)
  var cells = Cells(side)
  for place in plan.places { cells.use(place.year, place.block) }
  for level in 0..plan.level_count { cells.use(plan.level_count, level) }
  each_pair(members[first_pooled..], visit_levels, (row, column) => cells.use(row, column))
  (first_cells, cell_columns) = cells.number()
  var pair_cells = List<u32>()
  each_pair(
    members[first_pooled..],
    visit_levels,
    (row, column) => pair_cells.push(cells.at(row, column)),
  )

  var slots =
    List.filled(plan.places.size, Slot { block: 0, year: 0, block_visit: 0, year_visit: 0 })
  var visit_plots = List.filled(visit_levels.size, u8(0)), placed = List.filled(order.size, 0)
  spots = plan.places.map(place => {
    member = member_of[place.variety]
    (number, own) = (placed[member], members[member])
    placed[member] += 1
    shift = Int(own.first_visit) - plan.first_visits[place.variety]
    (block_visit, year_visit) = (place.block_visit + shift, place.year_visit + shift)
    if member >= first_pooled {
      for visit in [block_visit, year_visit] { visit_plots[visit] |= u8(1) << number }
    }

    slot = own.first_plot + u32(number)
    slots[slot] = Slot {
      block: u32(place.block),
      year: u32(place.year),
      block_visit: u32(block_visit),
      year_visit: u32(year_visit),
    }

    Spot { slot, member, cell: cells.at(place.year, place.block) }
  })

  Design {
    block_count: plan.block_count,
    level_count: plan.level_count,
    members,
    member_of,
    first_pooled,
    spots,
    slots,
    visit_levels,
    visit_plots,
    first_cells,
    cell_columns,
    pair_cells,
  }
}

inline fn each_pair(members: [Member], visit_levels: [u32], visit: fn(Int, Int)) {
  for at in 1..members.size {
    levels = visit_levels[members[at - 1].first_visit..members[at].first_visit]
    for i, row in levels {
      for column in levels[..=i] { visit(row, column) }
    }
  }
}

// Numbers the cells of a lower triangle that are used.
type Cells { side: Size, numbers: List<u32> }

fn Cells.new(side: Size) -> Cells { Cells { side, numbers: List.filled(side * side, 0) } }

fn Cells.use(edit self, row: Int, column: Int) { @numbers[row * @side + column] = 1 }

fn Cells.at(self, row: Int, column: Int) -> u32 { @numbers[row * @side + column] }

// Returns a design's `first_cells` and `cell_columns`.
fn Cells.number(edit self) -> (List<Size>, List<u32>) {
  var first_cells = List<Size>(), columns = List.filled_by(@side, row => u32(row))
  for row in 0..@side {
    first_cells.push(columns.size)
    edit numbers = @numbers.chunk(row, @side)
    numbers[row] = u32(row)
    for column in 0..row {
      if numbers[column] == 0 { continue }
      numbers[column] = u32(columns.size)
      columns.push(u32(column))
    }
  }

  first_cells.push(columns.size)
  (first_cells, columns)
}

pub inline fn Design.visits_of(self, member: Size) -> (Size, Size) {
  (@members[member].first_visit, @members[member + 1].first_visit)
}

pub inline fn Design.slots_of(self, member: Size) -> (Size, Size) {
  (@members[member].first_plot, @members[member + 1].first_plot)
}
