// The search for the highest peak of a trait with hills.
//
// It climbs from a first guess. Then it halves the range again and again, and drops each region
// whose ceiling is below the highest peak so far. Where no halving could do that, it asks for a
// probe, and from a probe that's as high as that peak, it climbs again.
import ./climb { Climb, Reading }
import ./hill_ceiling { HillCeiling }
import ./hill_equations { HillRound }
import ./hill_outline { HillOutline }
import ./ratios { Gauge, Ratios, Region, max_total }

// Heights are log likelihoods. Peaks that are within this of each other are equally high.
const tie = 1e-6

// The ceiling over a peak is never below the peak. So close to where a climb began or ended, it's
// enough that nothing is higher than the best peak by more than `slack`.
const closeness = 0.001
const slack = 0.05

// The ceiling at a probe needs to show only most of how far that is below the best peak.
const looseness = 0.1

// A region that may still have the highest peak, and a ceiling over it.
type Open { region: Region, ceiling: F64 }

type Task = climb(Climb) | probe(Ratios) | done | out_of_rounds

pub type HillSurvey {
  ceiling: HillCeiling,
  max_rounds: Int,
  peaks: List<Reading> = [],
  climbed: List<Ratios> = [],  // where climbs began and ended
  regions: Heap<Open>,
  task: Task,
}
  // No climb is given more rounds than are allowed.
  claim if @task is :climb(climb) {
    climb.rounds + Int(climb.needs_round()) <= max(@max_rounds, 1)
  }

pub fn HillSurvey.new(take outline: HillOutline, guess: Ratios, max_rounds: Int) -> HillSurvey {
  var regions = Heap<Open>()
  whole = Region(Ratios { merit: 0.0, spot: 0.0 }, Ratios { merit: max_total, spot: max_total })
  regions.push(Open { region: whole, ceiling: F64.infinity() }, is_higher)
  task = Task.climb(Climb(outline.gauge, guess))
  HillSurvey { ceiling: HillCeiling(outline), max_rounds, regions, task }
}

// The ratios to play a round at next, or none once the survey has ended.
pub fn HillSurvey.wanted(self) -> Ratios? {
  match @task {
    :climb(climb) => climb.wanted
    :probe(at) => at
    :done | :out_of_rounds => none
  }
}

// Takes a round in which lane k was at the ratios that were wanted.
pub fn HillSurvey.add(edit self, round: HillRound, k: Size) {
  at = @wanted() else panic("a survey that has ended wants no round")
  reading = @ceiling.outline.read(round, k, at)
  if @task is :probe(_) {
    @add_to_ceiling(round, k, reading)
    if @ceiling.near(at).at(at) <= @highest() - 2.0 * tie {
      @task = @next_task()
      return
    }

    @climbed.push(at)
    @task = :climb(Climb(@gauge(), at))
  }

  :climb(climb) = edit @task else panic("it's climbing")
  climb.advance(reading)
  if climb.peak() is some(peak) {
    @peaks.push(peak)
    @climbed.push(peak.at)
    @add_to_ceiling(round, k, reading)
    @task = @next_task()
  } else if climb.needs_round() and climb.rounds >= @max_rounds {
    @task = :out_of_rounds
  }
}

// The highest peak, or none if a climb ran out of rounds. Of peaks that are equally high, it's the
// one with the lowest repeatability, and then the lowest spot.
pub fn HillSurvey.choice(self) -> Ratios? {
  claim (result is not none) == (@task is :done)
  claim if result is some(at) { @has_chosen(at) }

  if @task is not :done { return none }
  if @peaks.any(peak => peak.at.shares().0.is_nan() or peak.at.shares().1.is_nan()) {
    panic("a peak is in the range")
  }

  highest = @peaks.filter(peak => not @peaks.any(other => other.height > peak.height + tie))
  (highest.min_by(peak => peak.at.shares()) else panic("there's a peak")).at
}

pub spec fn HillSurvey.has_chosen(self, at: Ratios) -> Bool {
  @task is :done
    and (any peak in @peaks { identical(peak.at, at) and is_highest(peak, @peaks) })
    and every peak in @peaks { not (is_lower(peak.at, at) and is_highest(peak, @peaks)) }
}

spec fn is_highest(peak: Reading, peaks: [Reading]) -> Bool {
  every other in peaks { not (other.height > peak.height + 1e-6) }
}

spec fn is_lower(a: Ratios, b: Ratios) -> Bool {
  a.shares().0 < b.shares().0 or (a.shares().0 == b.shares().0 and a.shares().1 < b.shares().1)
}

fn HillSurvey.gauge(self) -> Gauge { @ceiling.outline.gauge }

fn HillSurvey.highest(self) -> F64 {
  (@peaks.max_by(peak => peak.height) else panic("there's a peak")).height
}

fn HillSurvey.add_to_ceiling(edit self, round: HillRound, k: Size, reading: Reading) {
  allowed = looseness * max(@highest() - reading.height, tie)
  @ceiling.add(round, k, reading, allowed)
}

// The highest region goes first, since a high peak is what rules out the others.
fn is_higher(a: Open, b: Open) -> Bool { a.ceiling > b.ceiling }

fn HillSurvey.next_task(edit self) -> Task {
  claim result is :probe(_) | :done

  (gauge, highest) = (@gauge(), @highest())
  while @regions.pop(is_higher) is some(open) {
    (region, middle) = (open.region, gauge.middle(open.region))
    is_climbed = @climbed.any(at => gauge.distance(at, middle) <= closeness)
    is_small = gauge.distance(region.low, region.high) <= closeness
    cover = @ceiling.near(middle)
    ceiling = min(cover.over(region), open.ceiling)
    if ceiling <= highest + if is_climbed and is_small { slack } else { -tie } { continue }

    for half in gauge.halves(region) { @regions.push(Open { region: half, ceiling }, is_higher) }
    if cover.at(middle) > highest + if is_climbed { slack } else { -tie } { return :probe(middle) }
  }

  :done
}
