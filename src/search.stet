// The search for a trait's variance ratio, which is the variance of the varieties' merits over the
// variance of a plot's noise. The smaller it is, the harder estimates are pulled to the average.
//
// Each round fits the trait at one ratio and measures its excess: the fraction by which the spread
// of the varieties that this ratio predicts exceeds the spread that was seen. The restricted (REML)
// likelihood peaks where the excess rises through zero. In a balanced trial the excess is a
// straight line in the ratio, and otherwise nearly so, which suits the secant method.

// A trait with no noise at all stops here, at a repeatability of 0.9999.
pub const max_ratio = 1e4

// A search that falls below this tries zero next.
const small_ratio = 1e-3

const tolerance = 1e-11

type Round { ratio: F64, excess: F64 }

pub type Search {
  pub readonly ratio: F64,
  pub readonly is_settled: Bool = false,
  pub readonly rounds: Int = 0,
  too_low: F64? = none,
  too_high: F64? = none,
  best: Round? = none,  // the earlier round with the least excess
  pub readonly is_secant_step: Bool = false,
}

// The search goes downhill from the guess. It must not start at zero: two check varieties that
// have many plots and happen to be alike put a false peak there.
pub fn Search.new(guess: F64) -> Search { Search { ratio: guess.clamp(small_ratio, max_ratio) } }

// Takes the excess at `ratio`, and either settles there or moves on. A settled search never moves.
pub fn Search.advance(edit self, excess: F64) {
  if @is_settled { return }
  @rounds += 1
  if excess > 0.0 { @too_high = @ratio }
  if excess < 0.0 { @too_low = @ratio }

  // The larger the ratio, the more rounding there is, and the less a change in it matters.
  if excess.abs() <= tolerance * (1.0 + @ratio) or @is_cornered() {
    @is_settled = true
    return
  }

  this_round = Round { ratio: @ratio, excess }
  best = @best else this_round
  @step(excess, best)
  @best = if excess.abs() < best.excess.abs() { this_round } else { best }
}

pub fn Search.is_bracketed(self) -> Bool { @too_low is not none and @too_high is not none }

// Whether the answer is at an end of the range, or between two ratios that are all but equal.
fn Search.is_cornered(self) -> Bool {
  low = @too_low else 0.0
  high = @too_high else max_ratio
  high - low <= tolerance * high
}

// Until the answer is bracketed, every step is a factor of four. A small trial's likelihood can
// have two peaks, and fixed steps decide between them in a way that the plain version can repeat.
fn Search.step(edit self, excess: F64, best: Round) {
  low = @too_low else {
    @ratio = if @ratio > small_ratio { @ratio / 4.0 } else { 0.0 }
    return
  }

  high = @too_high else {
    @ratio = min(@ratio * 4.0, max_ratio)
    return
  }

  // On a strong curve the secant method takes many small steps, and halving does better.
  is_creeping = @is_secant_step and excess.abs() > best.excess.abs() / 2.0
  secant = @ratio - excess * (@ratio - best.ratio) / (excess - best.excess)
  @is_secant_step = low < secant < high and not is_creeping
  @ratio = if @is_secant_step { secant } else { (low + high) / 2.0 }
}
