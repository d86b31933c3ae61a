// The trial's measurements, stored the way that the fit reads them: eight traits side by side, for
// one plot after another. Those eight are a group, and a plot with none of them takes no room.
import masks
import ./lanes { LaneSet, Lanes, lane_set, width, zeros }

// Most measurements are short decimals, which a code holds exactly. From its low bits up, it has a
// power of ten, whether to divide or multiply by that, a minus sign and the digits.
pub type Code = u32
pub type Codes = [Code; width]

const power_bits: u32 = 31
const divide_bit: u32 = 32
const minus_bit: u32 = 64
const digits_shift = 7

// A float holds these digits and powers exactly, so one division or product rounds correctly.
pub const max_digits: u64 = (1 << 25) - 1
pub const max_power = 22

// Two powers are spare. In a listed code, the digits are a position in a list of floats.
pub const missing: Code = 31
const listed: Code = 30

// Returns a code in 64 bits, which is how vectors of them are made. The caller keeps `digits` and
// `exponent` within the limits above.
pub inline fn decimal(is_negative: Bool, digits: u64, exponent: Int) -> u64 {
  // No number, not even a zero, gets either of the spare powers.
  claim if digits <= max_digits and -max_power <= exponent <= max_power {
    result <= u32.max_value() and result & 31 <= 22
  }

  power = if exponent < 0 { u64.wrap(0 -% exponent) | divide_bit } else { u64.wrap(exponent) }
  size = (digits <<% digits_shift) | power
  if is_negative { size | minus_bit } else { size }
}

// A missing measurement has a weight of 0, which keeps it out of every count and sum.
pub data Sample { weight: Lanes, value: Lanes }

// As many plots as `Strip.plots` has bits.
const shelf_plots = 64

// One group's part of a shelf: which plots have any measurement, and where their codes start.
type Strip { plots: u64, start: Size }

// The low three bytes of some codes, which is all that a number of five digits has.
type Packed { low: [u16; width], middle: [u8; width] }

// Some consecutive plots. `tops` has the codes' fourth bytes, unless they're all zero. `floats` has
// a list for each group up to the last that needs one.
type Shelf {
  plot_count: Size,
  strips: List<Strip>,
  codes: List<Packed>,
  tops: List<[u8; width]>,
  floats: List<List<F64>>,
}

// Takes measurements a plot at a time, and shelves them by group.
pub type Writer {
  pub readonly group_count: Size,
  rows: List<Code>,  // for the plots that aren't shelved yet, and the one that's being written
  row_count: Size = 0,
  floats: List<List<F64>> = [],
  shelves: List<Shelf> = [],
}

pub fn Writer.new(trait_count: Size) -> Writer {
  group_count = trait_count.ceil_div(width)
  Writer { group_count, rows: List.filled(group_count * width, missing) }
}

// The codes of the plot that's being written, by trait. The caller sets every trait's.
pub fn Writer.row(self) -> edit [Code] { @rows.chunk(@row_count, @group_count * width) }

pub spec fn Writer.code(self, column: Int) -> Code? {
  if not 0 <= column < @group_count * width { return none }
  @rows.get(@row_count * (@group_count * width) + column)
}

pub fn Writer.set(edit self, column: Size, value: F64?) {
  claim @code(column) is some(code) and (code == missing) == (value is none)
  claim every other: Int { other == column or @code(other) == (old self).code(other) }

  number = value else {
    @row()[column] = missing
    return
  }

  group = column / width
  @floats.grow_to(group + 1, [])
  @row()[column] = u32(@floats[group].size << digits_shift) | listed
  @floats[group].push(number)
}

pub fn Writer.end_row(edit self) {
  @row_count += 1
  if @row_count == shelf_plots { @shelve() }
  @rows.grow_to((@row_count + 1) * @group_count * width, missing)
}

simd fn Writer.shelve(edit self) {
  var strips = List.filled(@group_count, Strip { plots: 0, start: 0 }), total = 0
  stride = @group_count * width
  for row in 0..@row_count {
    cells = @rows.chunk(row, stride)
    for group, edit strip in strips {
      codes = cells.chunk(group, width)
      strip.plots |= u64(lane_set(k => codes[k] != missing) != 0) << row
    }
  }

  for edit strip in strips {
    strip.start = total
    total += strip.plots.count_ones()
  }

  var codes = List<Packed>(), all_bits = [u32(0); width]
  codes.reserve_exact(total)
  @each_codes(strips, row => {
    var packed = Packed { low: [0; width], middle: [0; width] }
    for k in 0..width { packed.low[k] = u16.wrap(row[k]) }
    for k in 0..width { packed.middle[k] = u8.wrap(row[k] >> 16) }
    for k in 0..width { all_bits[k] |= row[k] }
    codes.push(packed)
  })

  var tops = List<[u8; width]>()
  if all_bits.any(bits => bits >> 24 != 0) {
    tops.reserve_exact(total)
    @each_codes(strips, row => {
      var top = [u8(0); width]
      for k in 0..width { top[k] = u8.wrap(row[k] >> 24) }
      tops.push(top)
    })
  }

  @shelves.push(Shelf { plot_count: @row_count, strips, codes, tops, floats: @floats.take() })
  @row_count = 0
}

inline fn Writer.each_codes(self, strips: [Strip], visit: fn(Codes)) {
  for group, strip in strips {
    var rest = strip.plots
    while rest != 0 {
      cells = @rows.chunk(masks.first_set_bit(rest) * @group_count + group, width)
      var row = [missing; width]
      for k in 0..width { row[k] = cells[k] }
      visit(row)
      rest = masks.clear_first_set_bit(rest)
    }
  }
}

pub fn Writer.finish(take self) -> Measurements {
  if @row_count > 0 { @shelve() }
  Measurements { shelves: take @shelves }
}

pub type Measurements { shelves: List<Shelf> }

pub fn Measurements.new() -> Measurements { Measurements { shelves: [] } }

pub fn Measurements.append(edit self, take later: Measurements) {
  @shelves.append(take later.shelves)
}

// Visits, in order, each plot on which any of the group's traits was measured.
pub inline fn Measurements.each_sample(self, group: Size, visit: fn(Size, LaneSet, Sample)) {
  var first_plot = 0
  for at, shelf in @shelves {
    // Each strip is far from the last, so it's asked for early, and where it starts earlier still.
    if @shelves.get(at + 4) is some(later) { later.strips.prefetch(group) }
    if @shelves.get(at + 2) is some(later) { later.prefetch(group) }

    strip = shelf.strips[group]
    var rest = strip.plots
    for i, packed in shelf.codes[strip.start..strip.start + rest.count_ones()] {
      var codes = [u32(0); width]
      for k in 0..width {
        codes[k] = u32(packed.low[k]) | (u32(packed.middle[k]) << 16)
      }

      if shelf.tops.get(strip.start + i) is some(top) {
        for k in 0..width { codes[k] |= u32(top[k]) << 24 }
      }

      var sample = decode(codes)
      if group < shelf.floats.size {
        sample.value = with_listed(sample.value, codes, shelf.floats[group])
      }

      visit(first_plot + masks.first_set_bit(rest), lane_set(k => codes[k] != missing), sample)
      rest = masks.clear_first_set_bit(rest)
    }

    first_plot += shelf.plot_count
  }
}

inline fn Shelf.prefetch(self, group: Size) {
  strip = @strips[group]
  for at in 0..strip.plots.count_ones() by 2 { @codes.prefetch(strip.start + at) }
}

inline fn decode(codes: Codes) -> Sample {
  var wide = [u64(0); width], digits = zeros, weight = zeros, value = zeros
  for k in 0..width { wide[k] = u64(codes[k]) }
  for k in 0..width { digits[k] = F64(i32.wrap(codes[k] >> digits_shift)) }
  for k in 0..width {
    code = wide[k]
    var power = if code & 1 != 0 { 1e1 } else { 1.0 }
    power = if code & 2 != 0 { power * 1e2 } else { power }
    power = if code & 4 != 0 { power * 1e4 } else { power }
    power = if code & 8 != 0 { power * 1e8 } else { power }
    power = if code & 16 != 0 { power * 1e16 } else { power }
    size = if code & divide_bit != 0 { digits[k] / power } else { digits[k] * power }
    value[k] = if code & minus_bit != 0 { -size } else { size }
    weight[k] = if code == missing { 0.0 } else { 1.0 }
  }

  Sample { weight, value }
}

fn with_listed(take values: Lanes, codes: Codes, floats: [F64]) -> Lanes {
  for k, code in codes {
    if code & power_bits == listed { values[k] = floats[Int(code >> digits_shift)] }
  }

  values
}
