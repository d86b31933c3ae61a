// The search for a trait's variance ratio, which is the variance of the varieties' merits over the
// variance of a plot's noise. The smaller it is, the harder estimates are pulled to the average.
//
// Each round fits the trait at one ratio and measures its excess: the fraction by which the spread
// of the varieties that this ratio predicts exceeds the spread that was seen. The restricted (REML)
// likelihood peaks where the excess rises through zero. In a balanced trial the excess is a
// straight line in the ratio, and otherwise nearly so, which suits the secant method.

// A trait with no noise at all stops here, at a repeatability of 0.9999.
const max_ratio = 1e4

// A search that falls below this tries zero next.
const small_ratio = 1e-3

const tolerance = 1e-10

type Round { ratio: F64, excess: F64 }

pub type Search {
  pub readonly ratio: F64,
  pub readonly is_settled: Bool = false,
  pub readonly rounds: Int = 0,
  too_low: F64? = none,
  too_high: F64? = none,
  previous: Round? = none,
}

// The search goes downhill from the guess. It must not start at zero: two check varieties that
// have many plots and happen to be alike put a false peak there.
pub fn Search.new(guess: F64) -> Search { Search { ratio: guess.clamp(small_ratio, max_ratio) } }

// Takes the excess at `ratio`, and either settles there or moves on. A settled search never moves.
pub fn Search.advance(edit self, excess: F64) {
  if @is_settled { return }
  @rounds += 1
  if excess > 0.0 { @too_high = @ratio }
  if excess < 0.0 { @too_low = @ratio }
  if excess.abs() <= tolerance or @is_cornered() {
    @is_settled = true
    return
  }

  next = @next_ratio(excess)
  @previous = Round { ratio: @ratio, excess }
  @ratio = next
}

// Whether the answer is at an end of the range, or between two ratios that are all but equal.
fn Search.is_cornered(self) -> Bool {
  low = @too_low else 0.0
  high = @too_high else max_ratio
  high - low <= tolerance * high
}

fn Search.next_ratio(self, excess: F64) -> F64 {
  // Until the answer is bracketed, a step is at most a factor of four.
  low = @too_low else if @ratio > small_ratio { @ratio / 4.0 } else { 0.0 }
  high = @too_high else min(@ratio * 4.0, max_ratio)
  proposal = if @previous is some(last) {
    @ratio - excess * (@ratio - last.ratio) / (excess - last.excess)
  } else if excess > 0.0 {
    @ratio * 0.9
  } else {
    @ratio * 1.1
  }

  if low < proposal < high and not @is_creeping(excess) { return proposal }
  if @too_low is none { return low }
  if @too_high is none { return high }
  (low + high) / 2.0
}

// On a strong curve the secant method takes many small steps, and a blunt one does better. The
// first step is only a probe, so it isn't judged.
fn Search.is_creeping(self, excess: F64) -> Bool {
  @rounds > 2 and @previous is some(last) and excess.abs() > last.excess.abs() / 4.0
}
