// How high a trait's likelihood can be at ratios where it hasn't been worked out.
//
// Apart from a constant, the log of the restricted likelihood, or its height, is
//
//     -(penalty + freedom * log(squares)) / 2
//
// The penalty is the log of a determinant, which grows with the ratio, and the squares are the
// residual ones, which shrink. A round at one ratio puts a floor under each at every other ratio.
// Both floors are exact in a balanced trial.

// What's the same at every ratio.
pub data Outline {
  freedom: F64,        // the plots, less the blocks' and years' rank
  least_squares: F64,  // what's left if no merit is pulled in
  most_plots: F64,     // no variety has more
}

// The varieties that have this many plots, and their total weight.
pub data Kind { plots: F64, weight: F64 }

// Takes the weights by number of plots.
pub fn kinds_of(weights: [F64]) -> List<Kind> {
  var kinds = List<Kind>()
  for plots, weight in weights {
    if plots > 0 and weight > 0.0 { kinds.push(Kind { plots: F64(plots), weight }) }
  }

  kinds
}

// With a weight of 1 for each variety, this is how much the penalty would change between two ratios
// if the blocks and years were known. Estimating them adds a term that's convex in these logs, and
// so lies above its tangent. That takes each variety's leverage off its weight, and gives a floor.
pub fn penalty_change(kinds: [Kind], from: F64, to: F64) -> F64 {
  kinds.sum(kind => kind.weight * ((1.0 + kind.plots * to) / (1.0 + kind.plots * from)).ln())
}

// What a round found. The squares fall at the rate `seen`, and `kinds` are net of their leverage.
pub data Probe { ratio: F64, excess: F64, penalty: F64, squares: F64, seen: F64, kinds: List<Kind> }

pub fn Outline.height(self, probe: Probe) -> F64 {
  -(probe.penalty + @freedom * probe.squares.ln()) / 2.0
}

// The least squares aren't found to many digits, and a floor is safe if they're too low.
const least_squares_share = 0.999

// No height from `low` to `high` is above this, by what `probe` shows. A probe that's `beyond` them
// all makes it tighter.
//
// At a distance x from the probe, the squares have fallen by seen * x / (1 + bend * x), where the
// bend is itself a function of x. That's one that never rises, so its value at a larger ratio gives
// a floor.
pub fn Outline.ceiling(self, probe: Probe, beyond: Probe?, low: F64, high: F64) -> F64 {
  fall = probe.seen / probe.squares
  measured_bend = if beyond is some(other) {
    probe.seen / (probe.squares - other.squares) - 1.0 / (other.ratio - probe.ratio)
  } else {
    probe.seen / (probe.squares - least_squares_share * @least_squares)
  }

  // Only rounding can take the bend out of this range.
  most_bend = 1.0 / (probe.ratio + 1.0 / @most_plots)
  bend = if measured_bend > fall { min(measured_bend, most_bend) } else { min(fall, most_bend) }

  // The log of the squares' floor is convex, so it's above its tangent in the middle. The penalty's
  // floor is concave, so their sum is least at one end or the other.
  middle = (low + high) / 2.0
  (above, below) =
    (1.0 + (bend - fall) * (middle - probe.ratio), 1.0 + bend * (middle - probe.ratio))
  (log_change, slope) = ((above / below).ln(), -fall / (above * below))
  (at_low, at_high) = (
    penalty_change(probe.kinds, probe.ratio, low)
      + @freedom * (log_change + slope * (low - middle)),
    penalty_change(probe.kinds, probe.ratio, high)
      + @freedom * (log_change + slope * (high - middle)),
  )

  @height(probe) - min(at_low, at_high) / 2.0
}
