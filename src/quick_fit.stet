// The fit for trials with many blocks and years, where an inverse in every round costs too much.
//
// It searches as first_fit.stet does, but with the solver's rough doubt, which brings the ratio to
// about four digits. It inverts there, corrects the rough doubt by what that shows, and closes in
// on the ratio. If that moves it far enough to matter, it inverts again. Last, it surveys the
// likelihood with what that inverse shows. It gives up on any trait that it can't be sure of, or
// that may have another peak as high, and leaves that to first_fit.stet.
import ./analysis { Analysis, can_be_fitted, field_effects, start, unbounded_ratio, whole }
import ./ceiling { Kind, Outline, Probe, penalty_change }
import ./design { Design, max_plots, seedling_years }
import ./lanes { LaneSet, Lanes, has_lane, lane_set, over, plus, width, zeros }
import ./measurements { Measurements }
import ./pools { Pools }
import ./results { Detail, Estimates, Fit, Merits }
import ./search { Search, max_ratio }
import ./solver { Appraiser, Solver }
import ./survey { Survey }

// A search that takes more rounds than this isn't left to the rough doubt. To close in takes a few
// more, so callers that allow fewer than `min_rounds` in all need first_fit.stet's own count.
const max_rough_rounds = 14
pub const min_rounds = 30

const max_inversions = 5
const max_closing_rounds = 8
const max_probes = 30

// Tolerances for `Solver.solve`: in a search's first two rounds, which bracket most answers, in its
// later ones, and in the first round after an inverse. They leave the excess good to about four,
// five and eight digits.
const early_tolerance = 1e-7
const late_tolerance = 1e-9
const closing_tolerance = 1e-14

// How far the last rounds go: a tolerance for `Solver.solve`, and the effect of the step that isn't
// taken. Merits are printed by the million, so they get more digits than the rule asks for, or many
// a last digit would be rounded the other way.
data Precision { solve: F64, step: F64 }

table precision_of(detail: Detail) -> Precision {
  :summary => Precision { solve: 1e-17, step: 1e-7 }
  :merits  => Precision { solve: 1e-21, step: 1e-10 }
}

// The most that a reliability may be off, or an effect as a share of the spread between plots. The
// rule allows a millionth, and the estimates that are held to this are usually far too high.
const max_error = 2e-7

// A goal is left out at a ratio of zero, and counts in full at any other, so there no tolerance
// will do. The excess at zero has to be at least this far from zero itself, beyond its own error.
const min_clearance = 1e-5

// An inverse that has lost more than this is no use at all.
const max_rounding = 1e-3

// As in `Survey.new`. An inverse's rounding spoils the leverage in a few directions at most.
const survey_error = max_rounding

// Once the answer is bracketed, a secant from an excess this small is as good as the rough doubt.
const rough_excess = 2e-3

// Whatever its slope is thought to be, a trait with more excess than this hasn't settled. As in
// search.stet, it's allowed more at a large ratio.
const max_excess = 1e-7

// Rough rounds whose ratios are nearer than this, as in `Trait.drift_from`, may differ more by
// their errors than by the slope between them.
const min_slope_drift = 0.01

// Sums of squares lose a digit for each factor of ten that they exceed the noise by.
const min_noise_share = 1e-5

// What a search goes by.
type Doubt = rough | exact

// A round of a search. The shares are how much the excess would change if the doubt were doubled,
// and if the rough doubt had missed one weak direction.
type Round {
  ratio: F64,
  excess: F64,
  doubt_share: F64,
  weak_share: F64,
  is_bracketed: Bool = false,
}

// One lane's trait.
type Trait {
  analysis: Analysis,
  least_squares: F64,  // the analysis's full squares, in the trait's own units
  most_plots: F64,     // of any variety
  is_tied: Bool,       // as in `Pools.tied_lanes`
  first_search: Search,
  rounds: List<Round> = [],  // of the search
  ratio: F64 = 0.0,
  closing: Round? = none,  // the latest round that closed in
  slope: F64 = 0.0,        // of the excess, near `ratio`
  // The latest inverse's ratio, and the true doubt there over the rough one.
  inverted_at: F64 = 0.0,
  correction: F64 = 1.0,
  // As in `Weakness`.
  unsketched: F64 = 0.0,
  rounding: F64 = 0.0,
}
  claim can_be_fitted(@analysis)

// Fits one group of traits after another, in the same memory.
pub type QuickFitter {
  design: read Design,
  detail: Detail,
  precision: Precision,
  pools: Pools,
  solver: Solver,
  traits: List<Trait?> = [],  // by lane, and none for one that it has given up on
}

pub fn QuickFitter.new(design: Design, detail: Detail) -> QuickFitter {
  QuickFitter {
    design,
    detail,
    precision: precision_of(detail),
    pools: Pools(design),
    solver: Solver(design),
  }
}

// Returns each lane's fit, or none where it gives up.
pub fn QuickFitter.fit(edit self, measurements: Measurements, group: Size) -> List<Fit?> {
  claim result.size == width
  claim every k, each in result {
    if each is some(fit) { @stands_by(k, fit) }
  }

  // It leaves out every trait that may have another peak as high.
  claim last QuickFitter.rivaled_lanes returned left
    and every k, each in result { each is none or not has_lane(left, k) }

  // Each variety's number of plots is the plain count of its measured slots.
  claim every k, each in result {
    if @detail is :merits and each is some(fit) and fit.outcome is :settled(found) {
      are_plots_of(found.merits.plots, @pools, @design, @design.member_of, k)
    }
  }

  @pools.fill(@design, measurements, group)
  @analyze()
  @search(@open_lanes(), :rough)
  @close_in(@open_lanes())

  // The likelihood can have two peaks, and then a wrong sign could have led to the other.
  doubtful = lane_set(k => @traits[k] is some(each) and each.may_have_strayed())
  if doubtful != 0 {
    @search(doubtful, :exact)
    @close_in(doubtful & @open_lanes())
  }

  var merits = if @detail is :merits { @sure_merits() } else { List.filled(width, Merits.of([])) }
  var fits = List.filled_by(width, k => { @lane_fit(k, replace(edit merits[k], Merits.of([]))) })

  // This comes last, since it moves the solver's effects.
  rivaled = @rivaled_lanes()
  for k, edit each in fits {
    if has_lane(rivaled, k) { each = none }
  }

  fits
}

fn QuickFitter.lane_fit(self, k: Size, take merits: Merits) -> Fit? {
  claim if result is some(fit) { @stands_by(k, fit) }
  claim if result is some(fit) and fit.outcome is :settled(found) {
    found.merits.plots == (old merits).plots
  }

  if @pools.plots[k] == 0.0 {
    return Fit { plots: 0, outcome: :unsettled(:never_measured) }
  }

  each = try @traits[k]
  if not each.has_settled(@precision.step) { return none }
  Fit { plots: each.analysis.plots, outcome: :settled(@estimates(k, each, merits)) }
}

// A trait is only called settled if it can be fitted, and a round at the very ratio that's reported
// had next to no excess and asked for no further step. The step comes from a slope that's only an
// estimate, so it isn't enough by itself. A trait is only called unsettled if it was never
// measured.
spec fn QuickFitter.stands_by(self, k: Size, fit: Fit) -> Bool {
  :settled(found) = fit.outcome else return k < width and @pools.plots[k] == 0.0
  some(some(each)) = @traits.get(k) else return false
  round = each.closing else return false
  can_be_fitted(each.analysis)
    and round.ratio == each.ratio
    and identical(found.repeatability, each.ratio / (1.0 + each.ratio))
    and ((round.ratio == 0.0 and round.excess > 0.0)
      or (round.excess.abs() <= 1e-7 * (1.0 + round.ratio)
        and each.effect_of(round.excess) <= @precision.step))
}

fn QuickFitter.open_lanes(self) -> LaneSet { lane_set(k => @traits[k] is not none) }

fn QuickFitter.give_up(edit self, lanes: LaneSet) {
  for k, edit each in @traits {
    if has_lane(lanes, k) { each = none }
  }
}

fn QuickFitter.each_trait(edit self, lanes: LaneSet, visit: fn(Size, edit Trait)) {
  for k in 0..width {
    if has_lane(lanes, k) and edit @traits[k] is some(each) { visit(k, edit each) }
  }
}

fn QuickFitter.set_ratio(edit self, ratio_of: fn(Size, Trait) -> F64) {
  var ratio = zeros
  for k, lane in @traits {
    if lane is some(each) { ratio[k] = ratio_of(k, each) }
  }

  @solver.set_ratio(@design, @pools, ratio)
}

fn QuickFitter.analyze(edit self) {
  var usable = @pools.linked_lanes(@design) & lane_set(k => @pools.plots[k] > 0.0)
  var squares = [zeros; 2]
  @solver.restart()
  for at, ratio in [0.0, unbounded_ratio] {
    @solver.set_ratio(@design, @pools, [ratio; width])
    usable &= ~@solver.solve(@design, @pools, usable, early_tolerance)
    squares[at] = @solver.residual_squares
  }

  tied = @pools.tied_lanes(@design)
  @traits = List.filled_by(width, k => {
    if has_lane(usable, k) {
      @new_trait(k, squares[0][k], squares[1][k], has_lane(tied, k))
    } else {
      none
    }
  })
}

fn QuickFitter.new_trait(
  self,
  k: Size,
  field_squares: F64,
  full_squares: F64,
  is_tied: Bool,
) -> Trait? {
  total = @pools.field[@design.level_count][k]
  if not (1e-200 < total < 1e200 and full_squares > min_noise_share * total) { return none }

  // No measurement is larger than this.
  largest = @pools.origin[k].abs() + total.sqrt()
  levels = @pools.field[..@design.level_count].count(plots => plots[k] > 0.0)
  varieties = whole(@pools.varieties[k])
  analysis = Analysis {
    plots: whole(@pools.plots[k]),
    varieties,
    field_rank: levels - 1,
    full_rank: varieties + levels - 2,
    field_squares: field_squares / largest / largest,
    full_squares: full_squares / largest / largest,
  }

  :searching(first_search) = start(analysis) else return none
  var most_plots = F64(seedling_years)
  for plots in @pools.veteran_plots { most_plots = max(most_plots, plots[k]) }
  Trait { analysis, least_squares: full_squares, most_plots, is_tied, first_search }
}

// Inverts the `lanes` at their ratios. Every other lane gets the very inverse that it had.
fn QuickFitter.invert(edit self, lanes: LaneSet) {
  @each_trait(lanes, (_, edit each) => { each.inverted_at = each.ratio })
  @set_ratio((_, each) => each.inverted_at)
  doubt = @solver.invert(@design, @pools)
  (correction, weakness) = (over(doubt, @solver.rough_doubt), @solver.weakness(@design, @pools))
  @each_trait(lanes, (k, edit each) => {
    each.correction = correction[k]
    each.unsketched = weakness.unsketched[k] + (correction[k] - 1.0).abs()
    each.rounding = weakness.rounding[k]
  })

  @give_up(
    lanes & ~lane_set(k => 0.0 < weakness.rounding[k] <= max_rounding and correction[k] > 0.0)
  )
}

// Solves the `lanes` at their ratios, and returns a round for each that it doesn't give up on.
fn QuickFitter.play_round(edit self, lanes: LaneSet, limit: F64) -> List<Round?> {
  @set_ratio((_, each) => each.ratio)
  @give_up(@solver.solve(@design, @pools, lanes & @open_lanes(), limit))
  seen = @solver.seen(@design, @pools)
  List.filled_by(width, k => {
    each = try @traits[k]
    if not has_lane(lanes, k) { return none }
    doubt = each.correction * @solver.rough_doubt[k]
    unit = @noise_variance(k, each) / seen[k]
    Round {
      ratio: each.ratio,
      excess: unit * (@solver.information[k] - doubt) - 1.0,
      doubt_share: unit * doubt,
      weak_share: unit * min(2.0 * doubt, 1.0 / each.ratio),
    }
  })
}

fn QuickFitter.noise_variance(self, k: Size, each: Trait) -> F64 {
  @solver.residual_squares[k] / each.freedom()
}

// Takes first_fit.stet's steps until the ratio is near. For the exact doubt it inverts in every
// round, and so is as sure of each step as first_fit.stet is.
fn QuickFitter.search(edit self, lanes: LaneSet, doubt: Doubt) {
  var open = lanes, searches = @traits.map(each => each?.first_search)
  @each_trait(lanes, (_, edit each) => {
    each.rounds.clear()
    each.ratio = each.first_search.ratio
  })

  for number in 0..max_rough_rounds {
    if open == 0 { return }
    if doubt is :exact { @invert(open) }
    rough_tolerance = if number < 2 { early_tolerance } else { late_tolerance }
    rounds = @play_round(open, if doubt is :exact { @precision.solve } else { rough_tolerance })
    @each_trait(open, (k, edit each) => {
      round = rounds[k] else panic("an open lane has a round")
      edit search = searches[k] else panic("an open lane has a search")
      each.note(Round { ..round, is_bracketed: search.is_bracketed() })
      search.advance(round.excess)
      each.ratio = search.ratio
      if search.is_settled or (search.is_secant_step and round.excess.abs() < rough_excess) {
        open &= ~(u8(1) << k)
      }
    })

    open &= @open_lanes()
  }

  @give_up(open)
}

// Takes the slope from the nearest earlier round that's far enough away, or else from the farthest.
// With none, it's that of a balanced trial.
fn Trait.note(edit self, round: Round) {
  by_distance = @rounds.sorted_by(earlier => @drift_from(earlier.ratio))
  far_enough = by_distance.first_where(earlier => @drift_from(earlier.ratio) >= min_slope_drift)
  @slope = match far_enough else by_distance.last() {
    some(earlier) => (round.excess - earlier.excess) / (round.ratio - earlier.ratio)
    none => 1.0 / (round.ratio + F64(@analysis.varieties) / F64(@analysis.plots))
  }

  @rounds.push(round)
}

// Whether a round's excess was within the rough doubt's error of zero, and may have had the wrong
// sign. Near the answer, the right sign is known by now, and only matters until there's a bracket.
fn Trait.may_have_strayed(self) -> Bool {
  @rounds.any(round => {
    // A weak direction can open up at a larger ratio than the inverse's.
    is_near = if @ratio == 0.0 { round.ratio == 0.0 } else { @drift_from(round.ratio) <= 0.1 }
    unseen = if @is_tied or is_near { 0.0 } else { round.weak_share }
    if round.excess.abs() >= round.doubt_share * (2.0 * @unsketched + 0.01) + unseen {
      return false
    }

    not is_near or (not round.is_bracketed and (round.excess > 0.0) != (round.ratio >= @ratio))
  })
}

// The most that any variety's luck differs between there and here, as a share of itself.
fn Trait.drift_from(self, ratio: F64) -> F64 {
  (ratio - @ratio).abs() / (@ratio + 1.0 / @most_plots)
}

// How far an error in the excess would move the reliability that's most sensitive to the ratio.
fn Trait.effect_of(self, excess: F64) -> F64 {
  plots = (1.0 / @ratio).clamp(1.0, @most_plots)
  (excess / @slope).abs() * plots / (1.0 + plots * @ratio).powi(2)
}

// Whether the latest round was at this ratio, and leaves no step that's worth taking.
fn Trait.has_settled(self, tolerance: F64) -> Bool {
  round = @closing else return false
  is_at_zero = round.ratio == 0.0 and round.excess > 0.0
  is_at_peak =
    round.excess.abs() <= max_excess * (1.0 + round.ratio) and @effect_of(round.excess) <= tolerance
  round.ratio == @ratio and (is_at_zero or is_at_peak)
}

// Inverts and takes secant steps, until the inverse is from a ratio near enough to the answer.
fn QuickFitter.close_in(edit self, lanes: LaneSet) {
  var open = lanes
  for _ in 0..max_inversions {
    if open == 0 { return }
    @invert(open)
    @take_secants(open)
    @give_up(open & ~lane_set(k => @traits[k] is some(each) and @errors(k, each).0 <= max_error))
    near = open & lane_set(k => @traits[k] is some(each) and @errors(k, each).1 <= max_error)
    @give_up(near & ~lane_set(k => @traits[k] is some(each) and @is_sure_about_zero(k, each)))
    open &= ~near & @open_lanes()
  }

  @give_up(open)
}

fn QuickFitter.take_secants(edit self, lanes: LaneSet) {
  var open = lanes & @open_lanes(), latest = List<Round?>.filled(width, none)
  tolerance = @precision.step
  for number in 0..max_closing_rounds {
    if open == 0 { return }
    rounds = @play_round(open, if number == 0 { closing_tolerance } else { @precision.solve })
    var lost: LaneSet = 0
    @each_trait(open, (k, edit each) => {
      round = rounds[k] else panic("an open lane has a round")
      each.closing = round
      if each.has_settled(tolerance) {
        // The first round wasn't solved far enough to be the last.
        if number > 0 { open &= ~(u8(1) << k) }
        return
      }

      // A step that was meant to do less than this, or did, says less about the slope than the
      // search did.
      if latest[k] is some(before)
          and min(before.excess.abs(), (round.excess - before.excess).abs()) > 1e-6 {
        each.slope = (round.excess - before.excess) / (round.ratio - before.ratio)
      }

      each.ratio = max(round.ratio - round.excess / each.slope, 0.0)
      if not (each.slope > 0.0 and each.ratio < max_ratio) { lost |= u8(1) << k }
    })

    @give_up(lost)
    open &= @open_lanes()
    latest = rounds
  }

  @give_up(open)
}

// How far the excess may be off because of the inverse's rounding, and because of its ratio. The
// rough doubt follows the ratio away from there, but what it leaves out stays behind.
fn QuickFitter.excess_errors(self, k: Size, each: Trait) -> (F64, F64) {
  doubt = each.correction * @solver.rough_doubt[k]
  predicted = @solver.information[k] - doubt

  // A weak direction's doubt is at most 1 / ratio. A large check has much of the average's too.
  weak_doubt = min((each.unsketched + 0.05) * doubt, 2.0 / each.ratio)
  rounded = each.rounding * (weak_doubt + 1.0 / (each.ratio + 1.0 / each.most_plots))

  // While the ratio is small, what's left out grows in proportion to it, and so faster than any
  // luck.
  growth = min(1.0 + 1.0 / (each.most_plots * each.ratio), max(1.0 / each.unsketched, 1.0))
  drifted = each.drift_from(each.inverted_at) * growth * each.unsketched * doubt
  (rounded / predicted, drifted / predicted)
}

// How far each of those may move the fit.
fn QuickFitter.errors(self, k: Size, each: Trait) -> (F64, F64) {
  // At zero there are no merits, and nothing else depends on the doubt.
  if each.ratio == 0.0 and each.inverted_at == 0.0 { return (0.0, 0.0) }
  (rounded, drifted) = @excess_errors(k, each)
  (each.effect_of(rounded), each.effect_of(drifted))
}

// Whether first_fit.stet would agree that the ratio is zero, or that it isn't. Round numbers in a
// regular trial often make the excess at zero exactly zero, and rounding then puts it on either
// side.
fn QuickFitter.is_sure_about_zero(self, k: Size, each: Trait) -> Bool {
  (rounded, drifted) = @excess_errors(k, each)
  clearance = if each.ratio == 0.0 {
    each.closing?.excess else 0.0
  } else {
    each.slope * each.ratio
  }

  clearance > min_clearance + rounded.abs() + drifted.abs()
}

// Returns the lanes whose likelihood may be as high somewhere else. With no more inverses, only the
// first probe's height is known, and the others' are ceilings. That can rule a peak out, but not
// in.
fn QuickFitter.rivaled_lanes(edit self) -> LaneSet {
  @set_ratio((_, each) => each.ratio)
  (kinds, seen) = (@solver.kinds(@pools), @solver.seen(@design, @pools))
  var surveys = List<Survey?>.filled_by(width, k => {
    each = try @traits[k]
    Survey(each.outline(), @probe(k, each, kinds[k], seen), survey_error)
  })

  var rivaled: LaneSet = 0
  for number in 0..=max_probes {
    open = ~rivaled & lane_set(k => surveys[k]?.wanted() is not none)
    if open == 0 or number == max_probes { return rivaled | open }
    @set_ratio((k, each) => surveys[k]?.wanted() else each.ratio)
    rivaled |= @solver.solve(@design, @pools, open, closing_tolerance)
    seen_there = @solver.seen(@design, @pools)
    for k in 0..width {
      if has_lane(open, k) and @traits[k] is some(each) and edit surveys[k] is some(survey) {
        survey.add(@probe(k, each, kinds[k], seen_there))
        if survey.has_rival { rivaled |= u8(1) << k }
      }
    }
  }

  rivaled
}

fn Trait.outline(self) -> Outline {
  Outline { freedom: @freedom(), least_squares: @least_squares, most_plots: @most_plots }
}

fn Trait.freedom(self) -> F64 { F64(@analysis.plots - @analysis.field_rank) }

fn QuickFitter.probe(self, k: Size, each: Trait, kinds: [Kind], seen: Lanes) -> Probe {
  ratio = @solver.ratio[k]
  predicted = kinds.sum(kind => kind.weight / (ratio + 1.0 / kind.plots))
  Probe {
    ratio,
    excess: @noise_variance(k, each) * predicted / seen[k] - 1.0,
    penalty: penalty_change(kinds, each.ratio, ratio),
    squares: @solver.residual_squares[k],
    seen: seen[k],
    kinds: copy kinds,
  }
}

// A ratio that's good enough may still need a nearer inverse, for the sake of one reliability.
fn QuickFitter.sure_merits(edit self, may_invert: Bool = true) -> List<Merits> {
  proved require @pools.has_counted(@design)
  claim identical(@pools, old @pools) and identical(@design, old @design) and result.size == width
  claim every k, own in result {
    are_plots_of(own.plots, @pools, @design, @design.member_of, k)
  }

  @set_ratio((_, each) => each.ratio)
  appraiser = Appraiser(@design, @pools, @solver)
  unsure = @open_lanes() & ~lane_set(k => appraiser.error[k] <= max_error)
  if unsure != 0 and may_invert {
    @close_in(unsure)
    return @sure_merits(may_invert: false)
  }

  merits = merits_of(appraiser, @design.member_of)
  @give_up(unsure)
  merits
}

// How many varieties at a time are turned from a lane for each trait into a list for each.
const chunk_size = 120

// Whether these are lane k's numbers of plots, for these members.
spec fn are_plots_of(plots: [u32], pools: Pools, design: Design, members: [u32], k: Int) -> Bool {
  plots.size == members.size and every at, member in members {
    plots[at] == min(pools.plots_of(design, member, k), max_plots)
  }
}

// Some varieties' merits, by lane.
type MeritChunk {
  plots: [[u32; chunk_size]; width],
  effects: [[F64; chunk_size]; width],
  reliabilities: [[F64; chunk_size]; width],
}

spec fn MeritChunk.has(self, appraiser: Appraiser, i: Int, member: Int) -> Bool {
  0 <= i < chunk_size and every k in 0..width {
    @plots[k][i] == min(appraiser.pools.plots_of(appraiser.design, member, k), max_plots)
      and (@plots[k][i] > 0 or (@effects[k][i].is_nan() and @reliabilities[k][i].is_nan()))
  }
}

inline fn MeritChunk.set(edit self, i: Size, appraiser: Appraiser, member: Size) {
  proved require appraiser.pools.has_counted(appraiser.design)
  claim @has(appraiser, i, member)
  claim every other in 0..i {
    every k in 0..width {
      @plots[k][other] == (old @plots)[k][other]
        and identical(@effects[k][other], (old @effects)[k][other])
        and identical(@reliabilities[k][other], (old @reliabilities)[k][other])
    }
  }

  appraisal = appraiser.appraise(member)
  var counts = [0; width], blank = zeros
  for k in 0..width { counts[k] = appraisal.plots[k].to_int_clamped(0, max_plots) }

  for k in 0..width {
    blank[k] = if appraisal.plots[k] > 0.0 { 0.0 } else { F64.nan() }
  }

  (effect, reliability) = (plus(appraisal.merit, blank), plus(appraisal.reliability, blank))

  // These two make the proof quicker.
  prove every k in 0..width {
    counts[k] == min(appraiser.pools.plots_of(appraiser.design, member, k), max_plots)
  }

  prove every k in 0..width {
    counts[k] > 0 or (effect[k].is_nan() and reliability[k].is_nan())
  }

  for k in 0..width {
    (@plots[k][i], @effects[k][i], @reliabilities[k][i]) =
      (u32(counts[k]), effect[k], reliability[k])
  }
}

simd fn merits_of(appraiser: Appraiser, members: [u32]) -> List<Merits> {
  proved require appraiser.pools.has_counted(appraiser.design)
  claim result.size == width
  claim every k, own in result {
    are_plots_of(own.plots, appraiser.pools, appraiser.design, members, k)
  }

  var merits = List.filled_by(width, _ => Merits.with_room(members.size)), done = 0
  var next = MeritChunk {
    plots: [[0; chunk_size]; width],
    effects: [[0.0; chunk_size]; width],
    reliabilities: [[0.0; chunk_size]; width],
  }

  while done < members.size {
    count = min(members.size - done, chunk_size)
    for i in 0..count {
      invariant every j in 0..i { next.has(appraiser, j, members[done + j]) }

      next.set(i, appraiser, members[done + i])
    }

    for k in 0..width {
      invariant every each, own in merits {
        are_plots_of(
          own.plots,
          appraiser.pools,
          appraiser.design,
          members[..if each < k { done + count } else { done }],
          each,
        )
      }

      merits[k].extend(
        next.plots[k][..count],
        next.effects[k][..count],
        next.reliabilities[k][..count],
      )
    }

    done += count
  }

  merits
}

fn QuickFitter.estimates(self, k: Size, each: Trait, take merits: Merits) -> Estimates {
  plots = @pools.field[..@design.level_count].map(count => count[k])
  effects = @solver.effects[..@design.level_count].map(effect => effect[k])
  split = @design.block_count
  (block_average, blocks) = field_effects(plots[..split], effects[..split], 1.0, true)
  (year_average, years) = field_effects(plots[split..], effects[split..], 1.0, true)
  noise = @noise_variance(k, each)
  Estimates {
    average: @pools.origin[k] + (block_average + year_average),
    repeatability: each.ratio / (1.0 + each.ratio),
    repeats: each.analysis.plots - each.analysis.full_rank,
    spread: (each.ratio * noise).sqrt(),
    plot_spread: ((1.0 + each.ratio) * noise).sqrt(),
    merits,
    blocks,
    years,
  }
}
