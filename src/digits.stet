// Writes numbers with a fixed count of places, eight at a time, exactly as `Notation.show` does.
import ./lanes { Lanes, width }

// Each lane's text is the first `size` bytes of its two words, lowest byte first. The size is 0 for
// a number that's left to `Notation.show`: one of over eight digits, or too near a tie to be sure
// of. `minus` is 1 if the text has one.
pub data Texts {
  first: [u64; width],
  second: [u64; width],
  size: [u64; width],
  minus: [u64; width],
}

// How to turn eight digits into sixteen characters, with zeros in front and a point among them.
pub type Pattern {
  scale: F64,
  least_digits: u64,
  point_size: u64,
  after_point: u64,  // the bytes of the digits that stay where they are
  front: u64,
  back: u64,
}

pub fn Pattern.new(places: Int) -> Pattern {
  require 0 <= places <= 12

  var zeros = [u8('0'); 16]
  if places > 0 { zeros[15 - places] = '.' }
  Pattern {
    scale: F64(10.pow(places)),
    least_digits: u64(places + 1),
    point_size: u64(places > 0),
    after_point: if 0 < places < 8 {
      u64.max_value() <<% (64 - 8 * places)
    } else {
      u64.max_value()
    },
    front: zeros.load_le64(0),
    back: zeros.load_le64(8),
  }
}

// Adding this to a smaller float rounds it to a whole number, which is then its low bits.
const rounder = 4_503_599_627_370_496.0

// These are for numbers from 0 to 2^32.
pub inline fn nearest(value: F64) -> u64 { (value + rounder).bits() & 0xffff_ffff }

pub inline fn is_near_tie(value: F64) -> Bool {
  (value - (value + rounder - rounder)).abs() > 0.499_999
}

pub inline fn Pattern.write(self, values: Lanes) -> Texts {
  // A NaN, which stands for no estimate, has no text.
  claim every k in 0..width {
    if values[k].is_nan() { result.size[k] == 0 }
  }

  var texts = Texts { first: [0; width], second: [0; width], size: [0; width], minus: [0; width] }
  for k in 0..width {
    scaled = values[k].abs() * @scale
    units = nearest(scaled)
    digits = eight_digits(units)
    moved = digits & ~@after_point
    front = @front | (moved <<% 56)
    back = @back | (digits & @after_point) | (moved >> 8)

    // A minus takes the place of one more leading zero, and what rounds to zero has none.
    minus: u64 = if (if units == 0 { 0.0 } else { values[k] }) < 0.0 { 1 } else { 0 }
    size = max(digit_count(units), @least_digits) +% @point_size +% minus
    (kept, dropped) = (Int((size <<% 3) & 63), Int((0 -% (size <<% 3)) & 63))
    start = if size > 8 { (front >> dropped) | (back <<% kept) } else { back >> dropped }
    texts.first[k] = start ^ (minus *% ('0' ^ '-'))
    texts.second[k] = back >> dropped
    texts.minus[k] = minus
    short_size = if scaled < 99_999_999.0 { size } else { 0 }
    texts.size[k] = if is_near_tie(scaled) { 0 } else { short_size }
  }

  texts
}

inline fn digit_count(n: u64) -> u64 {
  var count: u64 = 1
  count = if n >= 10 { 2 } else { count }
  count = if n >= 100 { 3 } else { count }
  count = if n >= 1000 { 4 } else { count }
  count = if n >= 10_000 { 5 } else { count }
  count = if n >= 100_000 { 6 } else { count }
  count = if n >= 1_000_000 { 7 } else { count }
  if n >= 10_000_000 { 8 } else { count }
}

// Splits a number below 10^8 into two parts, then four, then eight, with the first digit lowest.
// Each division is a product and a shift.
inline fn eight_digits(n: u64) -> u64 {
  high = (n *% 109_951_163) >> 40
  fours = high | ((n -% high *% 10_000) <<% 32)
  hundreds = ((fours *% 10_486) >> 20) & 0x7f_0000_007f
  twos = hundreds | ((fours -% hundreds *% 100) <<% 16)
  tens = ((twos *% 103) >> 10) & 0x000f_000f_000f_000f
  tens | ((twos -% tens *% 10) <<% 8)
}
