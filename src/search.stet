// The search for a trait's variance ratio, which is the variance of the varieties' merits over the
// variance of a plot's noise. The smaller it is, the harder estimates are pulled to the average.
//
// Each round fits the trait at one ratio and measures its excess: the fraction by which the spread
// of the varieties that this ratio predicts exceeds the spread that was seen. The restricted (REML)
// likelihood peaks where the excess rises through zero. In a balanced trial the excess is a
// straight line in the ratio, and otherwise nearly so, which suits the secant method.

// A trait with no noise at all stops here, at a repeatability of 10,000 / 10,001. That's 0.9999 to
// seven places, which is well within the millionth that a fit is allowed. See `max_total` too.
pub const max_ratio = 1e4

// A search that falls below this tries zero next.
const small_ratio = 1e-3

const tolerance = 1e-11

pub data Round { ratio: F64, excess: F64 }

pub type Search {
  pub readonly ratio: F64,
  pub readonly is_settled: Bool = false,
  pub readonly rounds: Int = 0,
  too_low: F64? = none,
  too_high: F64? = none,
  far_side: F64? = none,  // a ratio that's known to be past the peak
  best: Round? = none,    // the earlier round with the least excess
  pub readonly is_secant_step: Bool = false,
  pub readonly history: ProofOnly<List<Round>> = proof_only([]),
}
  // A search only counts as settled if the rounds that it was given show that it has.
  claim if @is_settled { shows_settled(@history, @ratio) }
  claim @history.size == @rounds
  claim @is_settled or not is_narrow(@too_low else 0.0, @too_high else max_ratio)
  claim if @too_low is some(low) { was_too_low(@history, low) }
  claim if @too_high is some(high) { was_too_high(@history, high) }

spec fn was_too_low(history: [Round], ratio: F64) -> Bool {
  any round in history { identical(round.ratio, ratio) and round.excess < 0.0 }
}

spec fn was_too_high(history: [Round], ratio: F64) -> Bool {
  any round in history { identical(round.ratio, ratio) and round.excess > 0.0 }
}

// Whether these two ratios are all but equal, and have a peak or an end of the range between them.
spec fn hem_in_a_peak(history: [Round], low: F64, high: F64) -> Bool {
  (identical(low, 0.0) or was_too_low(history, low))
    and (identical(high, 1e4) or was_too_high(history, high))
    and high - low <= 1e-11 * high
}

// The last round was at this ratio, and either had next to no excess or hemmed in a peak there.
pub spec fn shows_settled(history: [Round], ratio: F64) -> Bool {
  last = history.last() else return false
  identical(last.ratio, ratio)
    and (last.excess.abs() <= 1e-11 * (1.0 + ratio)
      or (last.excess > 0.0 and any low: F64 { hem_in_a_peak(history, low, ratio) })
      or (last.excess < 0.0 and any high: F64 { hem_in_a_peak(history, ratio, high) }))
}

// The search goes downhill from the guess. It must not start at zero: two check varieties that
// have many plots and happen to be alike put a false peak there.
pub fn Search.new(guess: F64) -> Search { Search { ratio: guess.clamp(small_ratio, max_ratio) } }

// A search for the peak that's known to be between these two, or at one that ends the range.
pub fn Search.between(low: F64, high: F64) -> Search { Search { ratio: low, far_side: high } }

// Takes the excess at `ratio`, and either settles there or moves on. A settled search never moves.
pub fn Search.advance(edit self, excess: F64) {
  claim if old @is_settled {
    identical(self, old self)
  } else {
    identical(@history, old @history + [Round { ratio: old @ratio, excess }])
  }

  // It doesn't go on once it has found the peak.
  claim if excess.abs() <= 1e-11 * (1.0 + old @ratio) { @is_settled }

  if @is_settled { return }
  @rounds += 1
  @history = proof_only(@history + [Round { ratio: @ratio, excess }])
  if excess > 0.0 { @too_high = @ratio }
  if excess < 0.0 { @too_low = @ratio }

  // The larger the ratio, the more rounding there is, and the less a change in it matters.
  if excess.abs() <= tolerance * (1.0 + @ratio)
      or is_narrow(@too_low else 0.0, @too_high else max_ratio) {
    @is_settled = true
    return
  }

  this_round = Round { ratio: @ratio, excess }
  best = @best else this_round
  @step(excess, best)
  @best = if excess.abs() < best.excess.abs() { this_round } else { best }
}

pub fn Search.is_bracketed(self) -> Bool { @too_low is not none and @too_high is not none }

// Whether the answer is at an end of the range, or between two ratios that are all but equal.
fn is_narrow(low: F64, high: F64) -> Bool { high - low <= tolerance * high }

// Until the answer is bracketed, every step is a factor of four. A likelihood can have two peaks,
// and with fixed steps the first fit and the quick fit climb the same one. survey.stet says if
// another is higher.
fn Search.step(edit self, excess: F64, best: Round) {
  proved require not @is_settled

  low = @too_low else {
    @ratio = if @ratio > small_ratio { @ratio / 4.0 } else { 0.0 }
    return
  }

  high = @too_high else {
    @ratio = @far_side else min(@ratio * 4.0, max_ratio)
    return
  }

  // On a strong curve the secant method takes many small steps, and halving does better.
  is_creeping = @is_secant_step and excess.abs() > best.excess.abs() / 2.0
  secant = @ratio - excess * (@ratio - best.ratio) / (excess - best.excess)
  @is_secant_step = low < secant < high and not is_creeping
  @ratio = if @is_secant_step { secant } else { (low + high) / 2.0 }
}
