// Checks and converts runs of cells that are written in the usual way, many at a time. A usual cell
// is empty, NA, or a number such as -12.5 or 1.25e-05, with no spaces or quotes.
import masks { bitmask_x64 }
import ./lanes { width }
import ./measurements { Code, decimal, max_digits, max_power, missing }

// Text is read this many bytes at a time, so it needs that many spare bytes on either side.
pub const window = 64

// Checks the `count` cells that follow the comma at ends[first], and stores where their own commas
// are after it. Returns false unless they're all usual, and there are that many before `limit`.
pub simd fn find_cells(
  text: [u8],
  limit: Size,
  edit ends: [u32],
  first: Size,
  count: Size,
) -> Bool {
  require limit + window <= text.size <= u32.max_value(), first + count + window < ends.size

  // Each window starts with a cell, so nothing carries over from the last.
  var at = Int(ends[first]) + 1, found = first
  while found < first + count {
    if at >= limit { return false }
    bytes = text[at..at + window]
    commas = bitmask_x64(k => bytes[k] == ',')
    if commas == 0 { return false }

    note_positions(commas, u32.wrap(at), edit ends[found + 1..found + 1 + window])
    found += commas.count_ones()
    var size = window - commas.leading_zeros()
    if found >= first + count { size = Int(ends[first + count]) + 1 - at }

    if flaws(bytes, commas).trailing_zeros() < size { return false }
    at += size
  }

  at <= limit
}

// Most windows have a dozen cells or fewer, and noting that many regardless saves a wrong guess.
inline fn note_positions(bits: u64, start: u32, edit positions: [u32]) {
  require positions.size == window

  var rest = bits
  for k in 0..12 {
    positions[k] = start +% u32.wrap(rest.trailing_zeros())
    rest &= rest -% 1
  }

  var k = 12
  while rest != 0 {
    positions[k] = start +% u32.wrap(rest.trailing_zeros())
    rest &= rest -% 1
    k += 1
  }
}

// Marks a byte, or the comma, of each cell that isn't usual. A usual one has under 64 digits and an
// exponent of two at most, so it's never too large.
inline fn flaws(bytes: [u8], commas: u64) -> u64 {
  require bytes.size == window
  proved require every k in 0..window { has_bit(commas, k) == (bytes[k] == ',') }

  // So a cell that passes only ends in an A if it's NA.
  claim every k in 0..window {
    if bytes[k] == 'A' and not has_bit(result, k) {
      k >= 1 and bytes[k - 1] == 'N' and (k == 1 or bytes[k - 2] == ',' or has_bit(result, k - 1))
    }
  }

  digits = bitmask_x64(k => bytes[k] -% '0' < 10)
  points = bitmask_x64(k => bytes[k] == '.')
  minuses = bitmask_x64(k => bytes[k] == '-')
  pluses = bitmask_x64(k => bytes[k] == '+')
  es = bitmask_x64(k => bytes[k] | 0x20 == 'e')
  ns = bitmask_x64(k => bytes[k] == 'N')
  letter_as = bitmask_x64(k => bytes[k] == 'A')

  starts = (commas <<% 1) | 1
  after_digit = digits <<% 1
  after_e = es <<% 1
  signs = (minuses & starts) | ((minuses | pluses) & after_e)
  allowed = commas | digits | ((points | es) & after_digit) | signs | (ns & starts) | letter_as

  // Adding a bit at the start of a run of digits carries it to the byte after the run.
  unfinished = ((points | signs) <<% 1) & ~digits
  second_points = (digits +% (points <<% 1)) & points
  exponents = (after_e & ~signs) | ((after_e & signs) <<% 1)
  bad_exponents =
    (exponents & ~digits) | (((exponents <<% 1) & ~commas) & ~(digits & (commas >> 1)))
  bad_nas = ((ns <<% 1) ^ letter_as) | ((letter_as <<% 1) & ~commas)
  ~allowed | unfinished | second_points | bad_exponents | bad_nas
}

// What `convert` gives a cell that has no code, or is rare enough to leave to `to_float`.
pub const unconverted: Code = u32.max_value()

// The last sixteen bytes of each of some usual cells, gathered so that vectors can load them.
pub type Tails { last: List<u64>, before: List<u64>, sizes: List<u32> }

// Whether the cell in this place is empty or ends in an A.
pub spec fn Tails.is_missing(self, at: Int) -> Bool {
  @sizes.get(at) == 0 or (@last.get(at) is some(word) and word >> 56 == 'A')
}

// The same of the cell between the commas at `start` and `end`.
pub spec fn lacks_number(text: [u8], start: Int, end: Int) -> Bool {
  end == start + 1 or text.get(end - 1) == 'A'
}

pub fn Tails.new(count: Size) -> Tails {
  room = count.round_up(width)
  Tails { last: List.filled(room, 0), before: List.filled(room, 0), sizes: List.filled(room, 0) }
}

// Gathers the cells that lie between `ends`, into the places from `first` on.
pub inline fn Tails.gather(edit self, text: [u8], ends: [u32], first: Size) {
  claim every i in 0..ends.size - 1 {
    @is_missing(first + i) == lacks_number(text, ends[i], ends[i + 1])
  }

  claim every at in 0..first { @is_missing(at) == (old self).is_missing(at) }

  count = ends.size - 1
  edit last = @last[first..first + count]
  edit before = @before[first..first + count]
  for i in 0..count {
    invariant every j in 0..i {
      16 <= ends[j + 1] <= text.size and last[j] >> 56 == text[ends[j + 1] - 1]
    }

    tail = text[Int(ends[i + 1]) - 16..Int(ends[i + 1])]
    (before[i], last[i]) = (tail.load_le64(0), tail.load_le64(8))
  }

  edit sizes = @sizes[first..first + count]
  for i in 0..count { sizes[i] = ends[i + 1] -% ends[i] -% 1 }
}

// Makes these places empty cells.
pub inline fn Tails.clear(edit self, from: Size, to: Size) {
  claim every at in from..to { @is_missing(at) }
  claim every at in 0..from { @is_missing(at) == (old self).is_missing(at) }

  @sizes[from..to].fill(0)
}

// Converts as many places as there are codes. Returns whether any is left `unconverted`.
pub simd fn Tails.convert(self, edit codes: [Code]) -> Bool {
  proved require codes.size % width == 0
  claim every at, code in codes { (code == missing) == @is_missing(at) }
  claim result or not codes.has(unconverted)

  (last, before, sizes) = (@last[..codes.size], @before[..codes.size], @sizes[..codes.size])
  var highest = [u64(0); width], at = 0
  while at + width <= codes.size {
    invariant at % width == 0 and at <= codes.size
    invariant every i in 0..at { (codes[i] == missing) == @is_missing(i) }
    invariant every k in 0..width { highest[k] <= unconverted }
    invariant every i in 0..at {
      if codes[i] == unconverted { highest[i % width] == unconverted }
    }

    var size = [u64(0); width], found = [u64(0); width]
    for k in 0..width { size[k] = u64(sizes[at + k]) }
    for k in 0..width { found[k] = code_of(before[at + k], last[at + k], size[k]) }
    for k in 0..width { codes[at + k] = u32.wrap(found[k]) }
    for k in 0..width { highest[k] = max(highest[k], found[k]) }
    at += width
  }

  highest.has(unconverted)
}

const ones: u64 = 0x0101_0101_0101_0101

// Works on the cell's text as two words, each with its first byte lowest.
inline fn code_of(before: u64, last: u64, size: u64) -> u64 {
  claim (result == missing) == (size == 0 or last >> 56 == 'A')
  claim result <= u32.max_value()

  // Take off an exponent such as e-05.
  has_exponent = (if size > 4 { (last >> 32) & 0xdf } else { 0 }) == 'E'
  written = (((last >> 48) & 15) *% 10) +% ((last >> 56) & 15)
  signed = if (last >> 40) & 0xff == '-' { 0 -% written } else { written }
  shifted_low = if has_exponent { (last <<% 32) | (before >> 32) } else { last }
  shifted_high = if has_exponent { before <<% 32 } else { before }
  bits = (if has_exponent { size -% 4 } else { size }) <<% 3

  // Clear what comes before the cell.
  inside = u64.max_value() <<% Int((0 -% bits) & 63)
  low = if bits < 64 { shifted_low & inside } else { shifted_low }
  high = if bits > 64 { shifted_high & inside } else { 0 }

  // Only a digit has bit 4 set. Among the rest, a point has bit 1 and a minus has bit 0.
  (low_others, high_others) = (~(low >> 4) & ones, ~(high >> 4) & ones)
  (low_point, high_point) = (low_others & (low >> 1), high_others & (high >> 1))
  is_negative = ((low_others & low) | (high_others & high)) != 0

  // Multiplying by the point's bit brings the number of bytes after it to the top.
  after_point = ((low_point | high_point) *% 0x0706_0504_0302_0100) >> 56
  places = if high_point != 0 { after_point +% 8 } else { after_point }
  exponent = (if has_exponent { signed } else { 0 }) -% places

  spaced = low & digit_bits(low_others)
  ahead = if low_point != 0 { low_point -% 1 } else { 0 }
  digits = eight_digits((spaced & ~ahead) | ((spaced & ahead) <<% 8))

  // Bit 6 marks a letter, which is the e of some other kind of exponent.
  leftovers = (high & digit_bits(high_others)) | ((low | high) & (ones <<% 6))
  var code = decimal(is_negative, digits, Int.wrap(exponent))
  code = if leftovers | (digits & ~max_digits) != 0 { unconverted } else { code }
  code = if exponent +% max_power > 2 * max_power { unconverted } else { code }
  code = if size > 16 { unconverted } else { code }
  code = if last >> 56 == 'A' { missing } else { code }
  if size == 0 { missing } else { code }
}

// The low four bits of each byte that isn't marked in `others`.
inline fn digit_bits(others: u64) -> u64 {
  marks = others ^ ones
  (marks <<% 4) -% marks
}

// Joins neighbors into numbers of two digits, then four, then eight.
inline fn eight_digits(digits: u64) -> u64 {
  twos = ((digits *% (10 * 0x100 + 1)) >> 8) & 0x00ff_00ff_00ff_00ff
  fours = ((twos *% (100 * 0x1_0000 + 1)) >> 16) & 0x0000_ffff_0000_ffff
  (fours *% (10_000 * 0x1_0000_0000 + 1)) >> 32
}
