// Where each variety grew, arranged for the quick fit. This is the same for every trait.
//
// Levels and visits are as in layout.stet, but one more level, the last, stands for the measurement
// itself. A variety's entry for a level is its number of plots there, or for that last level the
// sum of its measurements.
import ./layout { Layout }

// Single precision counts exactly up to here.
pub const max_plots = 1 << 24

// A seedling grew in one block, with one plot in each of this many years or fewer.
pub const seedling_years = 3

// Its levels, the cell of each year with the block, and the cells of years 1 and 0, 2 and 0, and 2
// and 1. One with fewer years repeats its last, in slots that are never measured.
pub data Seedling {
  block: u16,
  years: [u16; seedling_years],
  cells: [u32; seedling_years],
  year_cells: [u32; 3],
}

// Any other variety is a veteran. This says where its slots and visits start in the design's lists.
pub data Veteran { first_slot: u32, first_visit: u32 }

// A veteran's plot.
pub data Slot { block: u16, year: u16, block_visit: u32, year_visit: u32 }

// A plot's slot, its member, and the cell of its block and year.
pub data Address { slot: u32, member: u32, cell: u32 }

// The members are the veterans, from most plots to fewest, and then the seedlings. Each member's
// plots have consecutive slots.
pub type Design {
  pub readonly block_count: Size,
  pub readonly level_count: Size,         // not counting the measurement's
  pub readonly member_of: List<u32>,      // by variety
  pub readonly addresses: List<Address>,  // by plot
  veterans: List<Veteran>,                // and one more that marks where the lists end
  pub readonly slots: List<Slot>,
  pub readonly visit_levels: List<u16>,
  pub readonly seedlings: List<Seedling>,
  // The cells of a sparse symmetric matrix of the levels. Cell i is on the diagonal of row i, and
  // the row's cells left of that are first_cells[i]..first_cells[i + 1].
  pub readonly first_cells: List<Size>,
  pub readonly cell_columns: List<u16>,
}

pub inline fn Design.veteran_count(self) -> Size { @veterans.size - 1 }

// The range of a member's slots.
pub spec fn Design.slot_range(self, member: Int) -> (Int, Int) {
  if (@veterans.get(member), @veterans.get(member + 1)) is (some(own), some(next)) {
    return (own.first_slot, next.first_slot)
  }

  first = @slots.size + seedling_years * (member - (@veterans.size - 1))
  (first, first + seedling_years)
}

pub fn Design.slot_count(self) -> Size { @slots.size + seedling_years * @seedlings.size }

// Returns none if the trial is too large for positions of 16 bits, or for counts in single
// precision.
pub fn Design.new(layout: Layout) -> Design? {
  claim (result is not none) == (layout.level_count < 65_535 and layout.places.size <= 16_777_216)

  side = layout.level_count + 1
  if side > u16.max_value() or layout.places.size > max_plots { return none }

  var plot_counts = List.filled(layout.variety_count, 0)
  for place in layout.places { plot_counts[place.variety] += 1 }

  // Veterans of the same shape come together, so that loops over their visits are predictable.
  // Seedlings keep their order, so that a pass over the plots or the varieties reads memory in
  // order.
  var veteran_order = List<Size>(), seedling_order = List<Size>()
  for variety, plots in plot_counts {
    levels = layout.levels_of(variety)
    is_seedling =
      plots <= seedling_years and levels.size == plots + 1 and levels[1] >= layout.block_count
    if is_seedling { seedling_order.push(variety) } else { veteran_order.push(variety) }
  }

  veteran_order.sort_by_int(
    variety => -(plot_counts[variety] * side + layout.levels_of(variety).size)
  )
  var member_of = List.filled(layout.variety_count, u32(0))
  for member, variety in veteran_order + seedling_order { member_of[variety] = u32(member) }

  var veterans: List<Veteran> = [Veteran { first_slot: 0, first_visit: 0 }]
  var visit_levels = List<u16>(), veteran_slots = 0
  for variety in veteran_order {
    for level in layout.levels_of(variety) { visit_levels.push(u16(level)) }
    veteran_slots += plot_counts[variety]
    veterans.push(Veteran { first_slot: u32(veteran_slots), first_visit: u32(visit_levels.size) })
  }

  var cells = Cells(side)
  for place in layout.places { cells.use(place.year, place.block) }
  for level in 0..layout.level_count { cells.use(layout.level_count, level) }
  for variety in seedling_order {
    for (later, earlier) in year_pairs(years_of(layout, variety)) { cells.use(later, earlier) }
  }

  (first_cells, cell_columns) = cells.number()
  seedlings = seedling_order.map(variety => {
    (block, years) = (layout.levels_of(variety)[0], years_of(layout, variety))
    Seedling {
      block: u16(block),
      years: each_of(years, year => u16(year)),
      cells: each_of(years, year => cells.at(year, block)),
      year_cells: each_of(year_pairs(years), ((later, earlier)) => cells.at(later, earlier)),
    }
  })

  var slots = List.filled(veteran_slots, Slot { block: 0, year: 0, block_visit: 0, year_visit: 0 })
  var next_slots = veterans.map(veteran => veteran.first_slot)
  addresses = layout.places.map(place => {
    (member, first_visit) = (member_of[place.variety], layout.first_visits[place.variety])
    cell = cells.at(place.year, place.block)
    if member >= veteran_order.size {
      first_slot = veteran_slots + seedling_years * (Int(member) - veteran_order.size)
      return Address { slot: u32(first_slot + place.year_visit - first_visit - 1), member, cell }
    }

    slot = next_slots[member]
    next_slots[member] += 1
    shift = Int(veterans[member].first_visit) - first_visit
    slots[slot] = Slot {
      block: u16(place.block),
      year: u16(place.year),
      block_visit: u32(place.block_visit + shift),
      year_visit: u32(place.year_visit + shift),
    }

    Address { slot, member, cell }
  })

  Design {
    block_count: layout.block_count,
    level_count: layout.level_count,
    member_of,
    addresses,
    veterans,
    slots,
    visit_levels,
    seedlings,
    first_cells,
    cell_columns,
  }
}

fn years_of(layout: Layout, seedling: Size) -> [Size; seedling_years] {
  levels = layout.levels_of(seedling)
  [levels[1], levels[min(2, levels.size - 1)], levels[levels.size - 1]]
}

inline fn each_of<T, U>(three: [T; 3], f: fn(T) -> U) -> [U; 3] {
  [f(three[0]), f(three[1]), f(three[2])]
}

fn year_pairs(years: [Size; seedling_years]) -> [(Size, Size); 3] {
  [(years[1], years[0]), (years[2], years[0]), (years[2], years[1])]
}

// Numbers the cells of a lower triangle that are used.
type Cells { side: Size, numbers: List<u32> }

fn Cells.new(side: Size) -> Cells { Cells { side, numbers: List.filled(side * side, 0) } }

fn Cells.use(edit self, row: Int, column: Int) { @numbers[row * @side + column] = 1 }

fn Cells.at(self, row: Int, column: Int) -> u32 { @numbers[row * @side + column] }

// Returns a design's `first_cells` and `cell_columns`.
fn Cells.number(edit self) -> (List<Size>, List<u16>) {
  var first_cells = List<Size>(), columns = List.filled_by(@side, row => u16(row))
  for row in 0..@side {
    first_cells.push(columns.size)
    edit numbers = @numbers.chunk(row, @side)
    numbers[row] = u32(row)
    for column in 0..row {
      if numbers[column] == 0 { continue }
      numbers[column] = u32(columns.size)
      columns.push(u16(column))
    }
  }

  first_cells.push(columns.size)
  (first_cells, columns)
}

pub inline fn Design.visits_of(self, veteran: Size) -> (Size, Size) {
  (@veterans[veteran].first_visit, @veterans[veteran + 1].first_visit)
}

pub inline fn Design.slots_of(self, veteran: Size) -> (Size, Size) {
  (@veterans[veteran].first_slot, @veterans[veteran + 1].first_slot)
}

// Visits the member's slots, each with its block and year.
pub inline fn Design.each_slot(self, member: Size, visit: fn(Size, u16, u16)) {
  if member < @veteran_count() {
    (first, end) = @slots_of(member)
    for at in first..end { visit(at, @slots[at].block, @slots[at].year) }
  } else {
    number = member - @veteran_count()
    for i, year in @seedlings[number].years {
      visit(@slots.size + seedling_years * number + i, @seedlings[number].block, year)
    }
  }
}
