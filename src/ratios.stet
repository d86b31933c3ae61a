// The range that the fit with hills searches. It's a triangle, since neither merit nor spot can be
// negative, and noise has a share of at least 0.0001.

// The variances of merit and of spot, each over that of noise. It also serves for steps and slopes.
pub data Ratios { merit: F64, spot: F64 }

// The most that they add up to. Noise's share is 1 / (1 + merit + spot), so this makes its least
// exactly 0.0001. `max_ratio` is the same limit for the fits without hills, as a round number.
// Making the two equal would change the last digits of a trait with no noise.
pub const max_total = 9999.0

pub fn Ratios.plus(self, step: Ratios, times: F64 = 1.0) -> Ratios {
  Ratios { merit: @merit + times * step.merit, spot: @spot + times * step.spot }
}

pub fn Ratios.minus(self, other: Ratios) -> Ratios { @plus(other, -1.0) }

pub fn Ratios.dot(self, other: Ratios) -> F64 { @merit * other.merit + @spot * other.spot }

pub fn Ratios.is_in_range(self) -> Bool {
  @merit >= 0.0 and @spot >= 0.0 and @merit + @spot <= max_total
}

// As shares of the variance of a plot.
pub fn Ratios.shares(self) -> (F64, F64) {
  total = 1.0 + @merit + @spot
  (@merit / total, @spot / total)
}

// How much a change in a trait's ratios matters. No hill has more plots than this, and no variety
// more hills.
pub data Gauge { most_harvests: F64, most_hills: F64 }

// If a ratio grows by 1% of its unit, no comparison between plots gains more than 1% in variance.
pub fn Gauge.units(self, at: Ratios) -> Ratios {
  spot = at.spot + 1.0 / @most_harvests
  Ratios { merit: at.merit + spot / @most_hills, spot }
}

// The larger of the two differences, in the units of the lower ratios.
pub fn Gauge.distance(self, a: Ratios, b: Ratios) -> F64 {
  units = @units(Ratios { merit: min(a.merit, b.merit), spot: min(a.spot, b.spot) })
  max((a.merit - b.merit).abs() / units.merit, (a.spot - b.spot).abs() / units.spot)
}

// The part of a rectangle that's in the range.
pub type Region { pub readonly low: Ratios, pub readonly high: Ratios }

// `low` has to be in the range.
pub fn Region.new(low: Ratios, high: Ratios) -> Region {
  Region {
    low,
    high: Ratios {
      merit: min(high.merit, max_total - low.spot),
      spot: min(high.spot, max_total - low.merit),
    },
  }
}

pub fn Region.has(self, at: Ratios) -> Bool {
  at.is_in_range() and @low.merit <= at.merit <= @high.merit and @low.spot <= at.spot <= @high.spot
}

// They're in order around its edge, and some may be the same.
pub fn Region.corners(self) -> [Ratios; 5] {
  [
    @low,
    Ratios { merit: @high.merit, spot: @low.spot },
    Ratios { merit: @high.merit, spot: min(@high.spot, max_total - @high.merit) },
    Ratios { merit: min(@high.merit, max_total - @high.spot), spot: @high.spot },
    Ratios { merit: @low.merit, spot: @high.spot },
  ]
}

// The place that's as far from the low corner as from the high one.
pub fn Gauge.middle(self, region: Region) -> Ratios {
  (low, high) = (region.low, region.high)
  spot = halfway(low.spot, high.spot, @units(low).spot)
  Ratios { merit: halfway(low.merit, high.merit, @units(Ratios { ..low, spot }).merit), spot }
}

// The unit grows as the ratio does, so this is a geometric mean. It's given at `low`.
fn halfway(low: F64, high: F64, unit: F64) -> F64 {
  low + (high - low) / (1.0 + (1.0 + (high - low) / unit).sqrt())
}

// Cuts a region across its longer side. One that's too small to cut has no halves.
pub fn Gauge.halves(self, region: Region) -> List<Region> {
  (low, middle, high) = (region.low, @middle(region), region.high)
  (units, size) = (@units(middle), high.minus(low))
  (end, start) = if size.merit / units.merit > size.spot / units.spot {
    (Ratios { ..high, merit: middle.merit }, Ratios { ..low, merit: middle.merit })
  } else {
    (Ratios { ..high, spot: middle.spot }, Ratios { ..low, spot: middle.spot })
  }

  if start == low or end == high { [] } else { [Region(low, end), Region(start, high)] }
}
