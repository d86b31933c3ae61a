// The trial's measurements, stored the way that the fit reads them: eight traits side by side, for
// one plot after another. Those eight are a group, and a plot with none of them takes no room.
part shelf_model

import masks
import ./lanes { LaneSet, Lanes, has_lane, lane_set, width, zeros }

// Most measurements are short decimals, which a code holds exactly. From its low bits up, it has a
// power of ten, whether to divide or multiply by that, a minus sign and the digits.
pub type Code = u32
pub type Codes = [Code; width]

const power_bits: u32 = 31
const divide_bit: u32 = 32
const minus_bit: u32 = 64
const digits_shift = 7

// A float holds these digits and powers exactly, so one division or product rounds correctly.
pub const max_digits: u64 = (1 << 25) - 1
pub const max_power = 22

// Two powers are spare. In a listed code, the digits are a position in a list of floats.
pub const missing: Code = 31
const listed: Code = 30

// Returns a code in 64 bits, which is how vectors of them are made. The caller keeps `digits` and
// `exponent` within the limits above.
pub inline fn decimal(is_negative: Bool, digits: u64, exponent: Int) -> u64 {
  // No number, not even a zero, gets either of the spare powers.
  claim if digits <= max_digits and -max_power <= exponent <= max_power {
    result <= u32.max_value() and result & 31 <= 22
  }

  power = if exponent < 0 { u64.wrap(0 -% exponent) | divide_bit } else { u64.wrap(exponent) }
  size = (digits <<% digits_shift) | power
  if is_negative { size | minus_bit } else { size }
}

// A missing measurement has a weight of 0, which keeps it out of every count and sum.
pub data Sample { weight: Lanes, value: Lanes }

// As many plots as `Strip.plots` has bits.
const shelf_plots = 64

// One group's part of a shelf: which plots have any measurement, and where their codes start.
type Strip { plots: u64, start: Size }

// The low three bytes of some codes, which is all that a number of five digits has.
type Packed { low: [u16; width], middle: [u8; width] }

// Some consecutive plots. `tops` has the codes' fourth bytes, unless they're all zero. `floats` has
// a list for each group up to the last that needs one.
type Shelf {
  plot_count: Size,
  strips: List<Strip>,
  codes: List<Packed>,
  tops: List<[u8; width]>,
  floats: List<List<F64>>,
  written: ProofOnly<List<Code>>,  // the writer's rows
}
  // A strip has just the plots with a measurement, and every code of theirs as it was written.
  claim every group, strip in @strips {
    marks_measured(strip.plots, @written, @plot_count, @strips.size, group)
      and every i, row in set_bits(strip.plots) {
        every k in 0..width {
          stored(@codes, @tops, strip.start + i, k)
            == code_in(@written, chunk_at(row, @strips.size, group), k)
        }
      }
  }

// Takes measurements a plot at a time, and shelves them by group.
pub type Writer {
  pub readonly group_count: Size,
  rows: List<Code>,  // for the plots that aren't shelved yet, and the one that's being written
  row_count: Size = 0,
  floats: List<List<F64>> = [],
  shelves: List<Shelf> = [],
}

pub fn Writer.new(trait_count: Size) -> Writer {
  group_count = trait_count.ceil_div(width)
  Writer { group_count, rows: List.filled(group_count * width, missing) }
}

// The codes of the plot that's being written, by trait. The caller sets every trait's.
pub fn Writer.row(self) -> edit [Code] { @rows.chunk(@row_count, @group_count * width) }

pub spec fn Writer.code(self, column: Int) -> Code? {
  if not 0 <= column < @group_count * width { return none }
  @rows.get(@row_count * (@group_count * width) + column)
}

pub fn Writer.set(edit self, column: Size, value: F64?) {
  claim @code(column) is some(code) and (code == missing) == (value is none)
  claim every other: Int { other == column or @code(other) == (old self).code(other) }

  number = value else {
    @row()[column] = missing
    return
  }

  group = column / width
  @floats.grow_to(group + 1, [])
  @row()[column] = u32(@floats[group].size << digits_shift) | listed
  @floats[group].push(number)
}

pub fn Writer.end_row(edit self) {
  @row_count += 1
  if @row_count == shelf_plots { @shelve() }
  @rows.grow_to((@row_count + 1) * @group_count * width, missing)
}

fn Writer.shelve(edit self) {
  require @row_count <= shelf_plots
  claim @shelves.size == old @shelves.size + 1 and @row_count == 0
  claim @shelves.last() is some(shelf)
    and (shelf.plot_count, shelf.strips.size) == (old @row_count, @group_count)
    and shelf.written == old @rows

  @shelves.push(Shelf(@rows, @row_count, @group_count, @floats.take()))
  @row_count = 0
}

fn Shelf.new(
  rows: [Code],
  plot_count: Size,
  group_count: Size,
  take floats: List<List<F64>>,
) -> Shelf {
  proved require plot_count <= shelf_plots
  claim (result.plot_count, result.strips.size) == (plot_count, group_count)
    and result.written == rows

  (strips, chunks) = lay_out(find_plots(rows, plot_count, group_count))
  (codes, tops) = pack(rows, chunks)
  Shelf { plot_count, strips, codes, tops, floats, written: proof_only(rows) }
}

// Returns each group's `Strip.plots`.
simd fn find_plots(rows: [Code], plot_count: Size, group_count: Size) -> List<u64> {
  proved require plot_count <= shelf_plots
  claim result.size == group_count
  claim every group, plots in result { marks_measured(plots, rows, plot_count, group_count, group) }

  var found = List.filled(group_count, u64(0))
  for row in 0..plot_count {
    for group in 0..group_count {
      invariant every each, plots in found {
        marks_measured(plots, rows, if each < group { row + 1 } else { row }, group_count, each)
      }

      found[group] = with_bit(found[group], row, has_any_code(rows, row * group_count + group))
    }
  }

  found
}

inline fn with_bit(bits: u64, at: Size, is_set: Bool) -> u64 {
  proved require at < 64
  claim every bit in 0..64 {
    has_bit(result, bit) == (has_bit(bits, bit) or (bit == at and is_set))
  }

  bits | (u64(is_set) << at)
}

inline fn has_any_code(rows: [Code], chunk: Size) -> Bool {
  claim result == is_measured(rows, chunk)

  codes = rows.chunk(chunk, width)
  lane_set(k => codes[k] != missing) != 0
}

// Returns the strips, and which of the rows' chunks of eight codes goes in each place.
fn lay_out(plots: [u64]) -> (List<Strip>, List<Size>) {
  claim result.0.size == plots.size
  claim every group, strip in result.0 {
    strip.plots == plots[group] and lists_chunks(strip, result.1, plots.size, group)
  }

  var strips = List<Strip>(), chunks = List<Size>()
  chunks.reserve_exact(plots.sum(each => each.count_ones()))
  for group, own in plots {
    strips.push(Strip { plots: own, start: chunks.size })
    add_chunks(own, plots.size, group, edit chunks)
  }

  (strips, chunks)
}

inline fn add_chunks(plots: u64, group_count: Size, group: Size, edit chunks: List<Size>) {
  claim (old chunks).is_prefix_of(chunks)
  claim lists_chunks(Strip { plots, start: old chunks.size }, chunks, group_count, group)

  spec start = chunks.size
  var rest = plots
  while rest != 0 {
    invariant set_bits(plots)[chunks.size - start..] == set_bits(rest)
    invariant every i in 0..chunks.size - start {
      chunks[start + i] == chunk_at(set_bits(plots)[i], group_count, group)
    }

    chunks.push(masks.first_set_bit(rest) * group_count + group)
    rest = masks.clear_first_set_bit(rest)
  }
}

// Returns a shelf's `codes` and `tops`.
simd fn pack(rows: [Code], chunks: [Size]) -> (List<Packed>, List<[u8; width]>) {
  claim result.0.size == chunks.size
  claim every at, chunk in chunks {
    every k in 0..width { stored(result.0, result.1, at, k) == code_in(rows, chunk, k) }
  }

  var codes = List<Packed>(), all_bits = [u32(0); width]
  codes.reserve_exact(chunks.size)
  for at, chunk in chunks {
    invariant every i in 0..at {
      every k in 0..width {
        low_bytes(codes[i], k) == code_in(rows, chunks[i], k) % (1 << 24)
          and (all_bits[k] >> 24 != 0 or code_in(rows, chunks[i], k) < 1 << 24)
      }
    }

    row = rows.chunk(chunk, width)
    var packed = Packed { low: [0; width], middle: [0; width] }
    for k in 0..width { packed.low[k] = u16.wrap(row[k]) }
    for k in 0..width { packed.middle[k] = u8.wrap(row[k] >> 16) }
    for k in 0..width { all_bits[k] |= row[k] }
    codes.push(packed)
  }

  var tops = List<[u8; width]>()
  if all_bits.any(bits => bits >> 24 != 0) {
    tops.reserve_exact(chunks.size)
    for at, chunk in chunks {
      invariant tops.size == at

      row = rows.chunk(chunk, width)
      var top = [u8(0); width]
      for k in 0..width { top[k] = u8.wrap(row[k] >> 24) }
      tops.push(top)
    }
  }

  (codes, tops)
}

pub fn Writer.finish(take self) -> Measurements {
  if @row_count > 0 { @shelve() }
  Measurements { shelves: take @shelves }
}

pub type Measurements { shelves: List<Shelf> }

pub fn Measurements.new() -> Measurements { Measurements { shelves: [] } }

pub fn Measurements.append(edit self, take later: Measurements) {
  @shelves.append(take later.shelves)
}

// Visits, in order, each plot on which any of the group's traits was measured.
pub inline fn Measurements.each_sample(self, group: Size, visit: fn(Size, LaneSet, Sample)) {
  var first_plot = 0
  for at, shelf in @shelves {
    // Each strip is far from the last, so it's asked for early, and where it starts earlier still.
    if @shelves.get(at + 4) is some(later) { later.strips.prefetch(group) }
    if @shelves.get(at + 2) is some(later) { later.prefetch(group) }

    shelf.each_sample(group, first_plot, visit)
    first_plot += shelf.plot_count
  }
}

inline fn Shelf.each_sample(self, group: Size, first_plot: Size, visit: fn(Size, LaneSet, Sample)) {
  // Each plot that has a measurement is visited once, in order, with the gaps that were written for
  // it.
  claim group < @strips.size and hand_on.calls.size == set_bits(@strips[group].plots).size
  claim before hand_on(plot, measured, sample, _) {
    group < @strips.size
      and set_bits(@strips[group].plots).get(hand_on.calls.size) == plot - first_plot
      and every k in 0..width {
        shows(
          measured,
          sample,
          k,
          code_in(@written, chunk_at(plot - first_plot, @strips.size, group), k),
        )
      }
  }

  strip = @strips[group]
  var rest = strip.plots
  for i in 0..rest.count_ones() {
    invariant hand_on.calls.size == i and i <= set_bits(strip.plots).size
    invariant set_bits(strip.plots)[i..] == set_bits(rest)

    (measured, sample) = @sample(group, strip.start + i)
    hand_on(first_plot + masks.first_set_bit(rest), measured, sample, visit)
    rest = masks.clear_first_set_bit(rest)
  }
}

// A claim can't name the calls of `visit` itself.
inline fn hand_on(plot: Size, measured: LaneSet, sample: Sample, visit: fn(Size, LaneSet, Sample)) {
  visit(plot, measured, sample)
}

inline fn Shelf.sample(self, group: Size, at: Size) -> (LaneSet, Sample) {
  claim every k in 0..width { shows(result.0, result.1, k, stored(@codes, @tops, at, k)) }

  codes = @unpack(at)
  var sample = decode(codes)
  if group < @floats.size {
    sample.value = with_listed(sample.value, codes, @floats[group])
  }

  (lane_set(k => codes[k] != missing), sample)
}

inline fn Shelf.unpack(self, at: Size) -> Codes {
  claim every k in 0..width { result[k] == stored(@codes, @tops, at, k) }

  packed = @codes[at]
  var codes = [u32(0); width]
  for k in 0..width {
    codes[k] = u32(packed.low[k]) | (u32(packed.middle[k]) << 16)
  }

  if @tops.get(at) is some(top) {
    for k in 0..width { codes[k] |= u32(top[k]) << 24 }
  }

  codes
}

inline fn Shelf.prefetch(self, group: Size) {
  strip = @strips[group]
  for at in 0..strip.plots.count_ones() by 2 { @codes.prefetch(strip.start + at) }
}

inline fn decode(codes: Codes) -> Sample {
  claim every k in 0..width { weighs(result, k, codes[k]) }

  var wide = [u64(0); width], digits = zeros, weight = zeros, value = zeros
  for k in 0..width { wide[k] = u64(codes[k]) }
  for k in 0..width { digits[k] = F64(i32.wrap(codes[k] >> digits_shift)) }
  for k in 0..width {
    code = wide[k]
    var power = if code & 1 != 0 { 1e1 } else { 1.0 }
    power = if code & 2 != 0 { power * 1e2 } else { power }
    power = if code & 4 != 0 { power * 1e4 } else { power }
    power = if code & 8 != 0 { power * 1e8 } else { power }
    power = if code & 16 != 0 { power * 1e16 } else { power }
    size = if code & divide_bit != 0 { digits[k] / power } else { digits[k] * power }
    value[k] = if code & minus_bit != 0 { -size } else { size }
    weight[k] = if code == missing { 0.0 } else { 1.0 }
  }

  Sample { weight, value }
}

fn with_listed(take values: Lanes, codes: Codes, floats: [F64]) -> Lanes {
  claim every k in 0..width {
    if codes[k] == missing { identical(result[k], (old values)[k]) }
  }

  for k, code in codes {
    if code & power_bits == listed { values[k] = floats[Int(code >> digits_shift)] }
  }

  values
}
