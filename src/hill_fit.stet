// Fits the traits of a trial with hills, eight at a time and one in each lane. It leaves a trait
// that has no spare harvests to the quick fit or the first, since nothing tells its spots from its
// noise.
import ./analysis { Analysis, can_be_fitted, start, whole }
import ./groundwork { Groundwork, Spots }
import ./hill_equations { HillRound, play_round }
import ./hill_outline { HillOutline }
import ./hill_survey { HillSurvey }
import ./hill_tally { HillLayout, HillTally }
import ./lanes { width, zeros }
import ./layout { Layout }
import ./ratios { Ratios, max_total }
import ./results { Detail, Estimates, Fit, Obstacle }
import ./tally { Batch, measured_plots }
import ./trial { Trial }

// Returns each lane's fit, or none if it has no spare harvests.
pub fn fit_group(
  field_book: Trial,
  layout: Layout,
  hill_layout: HillLayout,
  group: Size,
  max_rounds: Int,
  detail: Detail,
) -> List<Fit?> {
  // Each trait's fit is its own lane's, within the rounds that were allowed.
  claim before Batch.new(_, asked) { asked == group }
  claim before HillFitter.new(_, _, _, rounds) { rounds == max_rounds }
  claim every k, own in result {
    own is none
      or any HillFitter.fit(_, lane, _, _) returned found { lane == k and identical(found, own) }
  }

  // The groundwork takes two inverses, which a group that's all left to the quick fit can do
  // without.
  var batch = Batch(field_book, group)
  if HillTally(layout, hill_layout, batch).spare_harvests == zeros {
    return List.filled(width, none)
  }

  var fitter = HillFitter(layout, hill_layout, batch, max_rounds)
  fitter.settle()
  round = fitter.play(lane => lane.choice())
  List.filled_by(width, k => fitter.fit(k, round, detail))
}

type Lane = no_spare_harvests | stopped(Obstacle) | searching(HillSurvey)

fn Lane.wanted(self) -> Ratios? {
  if self is :searching(survey) { survey.wanted() } else { none }
}

fn Lane.choice(self) -> Ratios? {
  if self is :searching(survey) { survey.choice() } else { none }
}

type HillFitter {
  ground: Groundwork,
  hill_layout: read HillLayout,
  tally: HillTally,
  lanes: List<Lane>,
}
  claim @lanes.size == width
  claim every k in 0..width {
    suits(@lanes[k], @ground.analyses[k], @tally.spare_harvests[k])
  }

// A trait is searched just if it has a spare harvest and a repeat besides, and could be fitted
// without its hills. If it only lacks the repeat, that's the reason given.
spec fn suits(lane: Lane, analysis: Analysis, spare_harvests: F64) -> Bool {
  spare = spare_harvests.to_int() else return false
  has_repeats = analysis.plots - analysis.full_rank - spare >= 1
  match lane {
    :no_spare_harvests => spare == 0
    :stopped(:no_repeat_hills) => spare > 0 and can_be_fitted(analysis) and not has_repeats
    :stopped(_) => spare > 0 and not can_be_fitted(analysis)
    :searching(_) => spare > 0 and can_be_fitted(analysis) and has_repeats
  }
}

fn HillFitter.new(
  layout: Layout,
  hill_layout: HillLayout,
  take batch: Batch,
  max_rounds: Int,
) -> HillFitter {
  ground = Groundwork(layout, edit batch)
  tally = HillTally(layout, hill_layout, batch)
  lanes = List<Lane>.filled_by(width, k => {
    (analysis, spare) = (ground.analyses[k], whole(tally.spare_harvests[k]))
    if spare == 0 { return :no_spare_harvests }
    if obstacle_to(analysis, spare) is some(obstacle) { return :stopped(obstacle) }
    outline = HillOutline(ground, hill_layout, tally, k)
    guess = first_guess(analysis, outline.hill_count, spare, tally.spare_squares[k])
    :searching(HillSurvey(outline, guess, max_rounds))
  })

  HillFitter { ground, hill_layout, tally, lanes }
}

fn obstacle_to(analysis: Analysis, spare_harvests: Size) -> Obstacle? {
  if start(analysis) is :stopped(obstacle) { return obstacle }
  if analysis.plots - analysis.full_rank <= spare_harvests { :no_repeat_hills } else { none }
}

// The analysis of variance's answer if the trial were balanced, moved to well inside the range.
fn first_guess(analysis: Analysis, hills: F64, spare_harvests: Size, spare_squares: F64) -> Ratios {
  Analysis { plots, varieties, field_rank, full_rank, field_squares, full_squares } = analysis
  noise = max(spare_squares / F64(spare_harvests), field_squares / F64(plots) / max_total)
  between_hills = (full_squares - spare_squares) / F64(plots - full_rank - spare_harvests)
  between_varieties = (field_squares - full_squares) / F64(full_rank - field_rank)
  Ratios {
    merit: ((between_varieties - between_hills) / noise * F64(varieties) / F64(plots)).clamp(
      0.01,
      max_total / 2.0,
    ),
    spot: ((between_hills / noise - 1.0) * hills / F64(plots)).clamp(0.01, max_total / 2.0),
  }
}

// A lane with no ratios is played at 0, and its round is of no use.
fn HillFitter.play(self, ratios_of: fn(Lane) -> Ratios?) -> HillRound {
  var merit = zeros, spot = zeros
  for k, lane in @lanes {
    if ratios_of(lane) is some(at) { (merit[k], spot[k]) = (at.merit, at.spot) }
  }

  play_round(@ground, @hill_layout, @tally, merit, spot)
}

fn HillFitter.settle(edit self) {
  while @lanes.any(lane => lane.wanted() is not none) {
    round = @play(lane => lane.wanted())
    for k, edit lane in @lanes {
      if edit lane is :searching(survey) and survey.wanted() is not none { survey.add(round, k) }
    }
  }
}

// Takes a round in which each lane was at its choice.
fn HillFitter.fit(self, k: Size, round: HillRound, detail: Detail) -> Fit? {
  claim (result is none) == (@lanes[k] is :no_spare_harvests)

  // A trait only has estimates at the peak that its finished survey chose.
  claim if result is some(fit) and fit.outcome is :settled(found) {
    @lanes[k] is :searching(survey)
      and last HillSurvey.choice returned some(at)
      and survey.has_chosen(at)
      and identical(found.repeatability, at.shares().0)
      and found.spot is some(spot)
      and identical(spot, at.shares().1)
      and found.repeats >= 1
  }

  // Every number of plots is the plain count.
  claim if result is some(fit) {
    fit.plots == measured_plots(@ground.layout.places, @ground.samples, k, :all)
      and if fit.outcome is :settled(found) { @ground.has_exact_plots(k, detail, found) }
  }

  Fit {
    plots: whole(@ground.counts.total[k]),
    outcome: match @lanes[k] {
      :no_spare_harvests => return none
      :stopped(obstacle) => :unsettled(obstacle)
      :searching(survey) if survey.choice() is some(at) => {
        spots = Spots { ratio: at.spot, spare_harvests: whole(@tally.spare_harvests[k]) }
        found = @ground.estimates(k, at.merit, spots, round.field, round.evidence, detail)
        if @counts_soil_as_merit(k, found) {
          panic("one hill can't show more than merit's share of it")
        }

        :settled(found)
      }
      :searching(_) => :unsettled(:out_of_rounds)
    },
  }
}

// Whether a variety on one hill is more reliable than any number of harvests could make it.
fn HillFitter.counts_soil_as_merit(self, k: Size, found: Estimates) -> Bool {
  (_, _, reliabilities) = found.merits.columns()
  lasting = found.repeatability + (found.spot else 0.0)
  for variety, reliability in reliabilities {
    crops = @tally.crops[@hill_layout.first_hills[variety]..@hill_layout.first_hills[variety + 1]]
    if crops.count(crop => crop.plots[k] > 0.0) == 1
        and reliability * lasting > found.repeatability {
      return true
    }
  }

  false
}
