// What fitting one trait yields. A trait that didn't settle has no estimates at all, and nor does a
// variety that wasn't measured, so there's no number that could be used by mistake.

pub data Fit { plots: Size, outcome: Outcome }

pub type Outcome = settled(Estimates) | unsettled(Obstacle)

pub table Obstacle | explanation: Str {
  never_measured   | "never measured"
  no_comparison    | "varieties can't be told apart from their blocks and years"
  no_repeats       | "too few repeat plots to tell merit from noise"
  no_repeat_hills  | "too few repeat hills to tell merit from soil"
  no_variation     | "nothing varies apart from blocks and years"
  out_of_rounds    | "still moving after the last round"
}

// A summary has no merits, which take the most time and memory to find.
pub type Detail = summary | merits

// Effects are in the trait's own units, and are differences from `average`.
pub data Estimates {
  average: F64,        // what an average variety would measure, over the trial's measured plots
  repeatability: F64,  // merit's share of the variance between plots of one block and year
  spot: F64? = none,   // a hill's own soil's share of that, if the trait has spare harvests
  repeats: Int,        // the plots that are left to measure noise by, less any spare harvests
  spread: F64,         // the standard deviation of true merits
  plot_spread: F64,    // the standard deviation between plots of one block and year
  merits: Merits,      // by variety, or empty in a summary
  blocks: List<FieldEffect>,
  years: List<FieldEffect>,
}

pub fn Fit.estimates(self) -> read Estimates? {
  if @outcome is :settled(found) { found } else { none }
}

// Whether each of the trait's plots is counted for one variety, one block and one year.
pub simd fn Fit.adds_up(self, detail: Detail) -> Bool {
  :settled(found) = @outcome else return true
  var in_varieties: u32 = 0
  for count in found.merits.plots { in_varieties +%= count }
  (detail is :summary or in_varieties == u32.wrap(@plots))
    and found.blocks.sum(block => block.plots) == @plots
    and found.years.sum(year => year.plots) == @plots
}

pub type PlotCount = Int where 1 <= it <= 1 << 56

// Reliability is the share of the variance of true merit that the estimate accounts for.
pub data Merit { plots: PlotCount, effect: F64, reliability: F64 }

// A `Merit?` for each variety, in lists that vectors can load. One that wasn't measured has no
// plots, and NaN for the rest.
pub type Merits { pub readonly plots: List<u32>, effects: List<F64>, reliabilities: List<F64> }
  claim are_merits(@plots, @effects, @reliabilities)

// A variety with no plots has no number that could be printed as a zero.
pub spec fn are_merits(plots: [u32], effects: [F64], reliabilities: [F64]) -> Bool {
  effects.size == plots.size and reliabilities.size == plots.size and every at, count in plots {
    count > 0 or (effects[at].is_nan() and reliabilities[at].is_nan())
  }
}

pub fn Merits.with_room(varieties: Size) -> Merits {
  claim result.plots.is_empty()

  var merits = Merits.of([])
  merits.plots.reserve_exact(varieties)
  merits.effects.reserve_exact(varieties)
  merits.reliabilities.reserve_exact(varieties)
  merits
}

pub fn Merits.extend(edit self, plots: [u32], effects: [F64], reliabilities: [F64]) {
  require effects.size == plots.size, reliabilities.size == plots.size
  proved require are_merits(plots, effects, reliabilities)
  claim @plots == old @plots + plots

  @plots.extend(plots)
  @effects.extend(effects)
  @reliabilities.extend(reliabilities)
}

Merits is Equal {
  fn equals(self, other: Merits) -> Bool { @list() == other.list() }
}

pub fn Merits.of(merits: [Merit?]) -> Merits {
  claim every variety, merit in merits { result.plots_of(variety) == (merit?.plots else 0) }

  Merits {
    plots: merits.map(merit => u32(merit?.plots else 0)),
    effects: merits.map(merit => merit?.effect else F64.nan()),
    reliabilities: merits.map(merit => merit?.reliability else F64.nan()),
  }
}

pub spec fn Merits.plots_of(self, variety: Int) -> Int { @plots.get(variety) else 0 }

pub fn Merits.get(self, variety: Size) -> Merit? {
  claim (result?.plots else 0) == @plots_of(variety)

  plots = try PlotCount.of(@plots[variety])
  Merit { plots, effect: @effects[variety], reliability: @reliabilities[variety] }
}

pub fn Merits.list(self) -> List<Merit?> { List.filled_by(@plots.size, variety => @get(variety)) }

pub fn Merits.columns(self) -> ([u32], [F64], [F64]) { (@plots, @effects, @reliabilities) }

pub type Percent = Int where 0 <= it <= 100

pub fn as_percent(reliability: F64) -> Percent {
  (100.0 * reliability).round().to_int(0, 100) else panic("a reliability is from 0 to 1")
}

// There's no effect if there are no plots, or if blocks and years can't be told apart.
pub data FieldEffect { plots: Size, effect: F64? }
