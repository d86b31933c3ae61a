// A vector with one trait in each lane. No operation here mixes lanes, so a trait's fit can't
// depend on the traits that are fitted beside it.

pub const width = 8

pub type Lanes = [F64; width]

pub const zeros: Lanes = [0.0; width]

pub inline fn plus(a: Lanes, b: Lanes) -> Lanes {
  var sum = zeros
  for k in 0..width { sum[k] = a[k] + b[k] }
  sum
}

// Floats count exactly.
pub proof fn counts_exactly(count: F64, n: Int, weight: F64) {
  require 0 <= n <= 1 << 48, count == F64(n), weight == 0.0 or weight == 1.0
  claim count + weight == F64(n + Int(weight == 1.0))

  prove F64(n) + 1.0 == F64(n + 1)
}

pub inline fn minus(a: Lanes, b: Lanes) -> Lanes {
  var rest = zeros
  for k in 0..width { rest[k] = a[k] - b[k] }
  rest
}

pub inline fn times(a: Lanes, b: Lanes) -> Lanes {
  var product = zeros
  for k in 0..width { product[k] = a[k] * b[k] }
  product
}

// Returns start + a * b.
pub inline fn plus_product(start: Lanes, a: Lanes, b: Lanes) -> Lanes {
  var sum = zeros
  for k in 0..width { sum[k] = start[k] + a[k] * b[k] }
  sum
}

// Returns start - a * b.
pub inline fn minus_product(start: Lanes, a: Lanes, b: Lanes) -> Lanes {
  var rest = zeros
  for k in 0..width { rest[k] = start[k] - a[k] * b[k] }
  rest
}

// Some of the lanes, with bit k for lane k.
pub type LaneSet = u8

pub inline fn lane_set(has: fn(Int) -> Bool) -> LaneSet {
  var set: u32 = 0
  for k in 0..width {
    set |= if has(k) { u32(1) << k } else { 0 }
  }

  u8.wrap(set)
}

pub inline fn has_lane(set: LaneSet, k: Int) -> Bool {
  require 0 <= k < width

  (set >> k) & 1 != 0
}

const all_weights = List.filled_by(256, set => {
  var weights = zeros
  for k in 0..width { weights[k] = F64((set >> k) & 1) }
  weights
})

// Has 1 in the set's lanes, and 0 in the rest.
pub inline fn weights_of(set: LaneSet) -> Lanes {
  claim every k in 0..width {
    result[k] == if has_lane(set, k) { 1.0 } else { 0.0 }
  }

  all_weights[set]
}

// Like `plus_product`, but with one rounding in place of two, which is also faster.
pub inline fn fused(start: Lanes, a: Lanes, b: Lanes) -> Lanes {
  var sum = zeros
  for k in 0..width { sum[k] = a[k].mul_add(b[k], start[k]) }
  sum
}

pub inline fn add_to(edit total: Lanes, more: Lanes) { total = plus(total, more) }

pub inline fn over(a: Lanes, b: Lanes) -> Lanes {
  var quotient = zeros
  for k in 0..width { quotient[k] = a[k] / b[k] }
  quotient
}

// Takes the set's lanes from `inside`, and the rest from `outside`.
pub inline fn choose(set: LaneSet, inside: Lanes, outside: Lanes) -> Lanes {
  weights = weights_of(set)
  var chosen = zeros
  for k in 0..width {
    chosen[k] = if weights[k] > 0.0 { inside[k] } else { outside[k] }
  }

  chosen
}

// For counts: 1 where there's any.
pub inline fn at_most_one(counts: Lanes) -> Lanes {
  var ones = zeros
  for k in 0..width {
    ones[k] = if counts[k] > 0.0 { 1.0 } else { 0.0 }
  }

  ones
}

// Single precision takes half the room in the cache, and holds a count up to 2^24 exactly.
pub type Singles = [F32; width]

pub inline fn widen(singles: Singles) -> Lanes {
  var wide = zeros
  for k in 0..width { wide[k] = F64(singles[k]) }
  wide
}

pub inline fn narrow(wide: Lanes) -> Singles {
  var singles = [F32(0); width]
  for k in 0..width { singles[k] = F32(wide[k]) }
  singles
}
