// The survey of a trait's whole likelihood, once a search has settled on one of its peaks.
//
// It halves the range of ratios again and again, and drops each span whose ceiling shows that the
// highest peak isn't there. Where no halving could do that, it asks for another probe, and where
// two close probes have a peak between them, it climbs that. Most traits need no more probes at
// all.
import ./ceiling { Outline, Probe }
import ./search { Search, max_ratio }

// Heights are log likelihoods. Peaks that are within this of each other are equally high.
const tie = 1e-6

// Two ratios are close if no variety's luck differs between them by more than this factor.
const closeness = 1.02

// The ceiling over a peak is never below the peak. So close to one, and between close probes that
// show none, it's enough that nothing is higher than the best peak by more than this.
const slack = 0.05

// Each peak but the first was found by a search between two ratios.
pub data Peak { ratio: F64, height: F64, between: (F64, F64)? }

type Span { low: F64, high: F64, ceiling: F64 }

type Task = probe(F64) | climb(between: (F64, F64), search: Search) | done

pub type Survey {
  outline: Outline,
  error: F64,
  probes: List<Probe>,  // in order of ratio
  peaks: List<Peak>,    // in the order that they were found
  spans: Heap<Span>,    // that may still have the highest peak
  task: Task = :done,
  // Whether a probe other than the first may be as high as that.
  pub readonly has_rival: Bool = false,
}

// Takes the round that the search settled on. If heights are inexact, `error` is how far they may
// be off where the luck has changed by a factor of e. It grows as the square of that distance.
pub fn Survey.new(outline: Outline, take peak: Probe, error: F64 = 0.0) -> Survey {
  (ratio, height) = (peak.ratio, outline.height(peak))
  var survey = Survey {
    outline,
    error,
    probes: [peak],
    peaks: [Peak { ratio, height, between: none }],
    spans: Heap(),
  }

  survey.keep_if_open(0.0, ratio)
  survey.keep_if_open(ratio, max_ratio)
  survey.task = survey.next_task()
  survey
}

// The ratio to probe next, or none once the survey is done.
pub fn Survey.wanted(self) -> F64? {
  match @task {
    :probe(ratio) => ratio
    :climb(_, search) => search.ratio
    :done => none
  }
}

// Takes the probe that was wanted.
pub fn Survey.add(edit self, take probe: Probe) {
  require @wanted() == probe.ratio

  (ratio, height) = (probe.ratio, @outline.height(probe))
  @has_rival |= height >= @peaks[0].height - @margin(ratio)
  if edit @task is :climb(between, search) {
    search.advance(probe.excess)
    if not search.is_settled { return }
    @peaks.push(Peak { ratio, height, between })
  }

  at = @probes.partition_point(each => each.ratio < ratio)
  @probes.insert(at, probe)
  @task = @climb_before(at) else @climb_before(at + 1) else @next_task()
}

// Whether it's done, and this is the ratio of the highest peak that it found, or the lowest ratio
// of several that are equally high.
pub spec fn Survey.has_chosen(self, ratio: F64) -> Bool {
  @task is :done
    and (any peak in @peaks { peak.ratio == ratio and is_highest(peak, @peaks) })
    and every peak in @peaks { not (peak.ratio < ratio and is_highest(peak, @peaks)) }
}

spec fn is_highest(peak: Peak, peaks: [Peak]) -> Bool {
  every other in peaks { not (other.height > peak.height + 1e-6) }
}

pub fn Survey.choice(self) -> Peak {
  require @wanted() is none
  claim result.ratio.is_nan() or @has_chosen(result.ratio)

  @best()
}

fn Survey.best(self) -> Peak {
  highest = @peaks.filter(peak => not @peaks.any(other => other.height > peak.height + tie))
  highest.min_by(peak => peak.ratio) else panic("there's a peak")
}

// A search of the gap before this probe, if it's narrow and has a peak that hasn't been climbed. An
// end of the range holds a peak in just as a probe does.
fn Survey.climb_before(self, at: Size) -> Task? {
  var low = 0.0, high = max_ratio, has_peak = true
  if at > 0 {
    (low, has_peak) = (@probes[at - 1].ratio, @probes[at - 1].excess < 0.0)
  }

  if at < @probes.size {
    (high, has_peak) = (@probes[at].ratio, has_peak and @probes[at].excess >= 0.0)
  }

  is_new = not @peaks.any(peak => low <= peak.ratio <= high)
  if not (has_peak and is_new and @are_close(low, high)) { return none }
  Task.climb((low, high), Search.between(low, high))
}

// The highest span goes first, since a high probe is what rules out the others.
fn is_higher(a: Span, b: Span) -> Bool { a.ceiling > b.ceiling }

fn Survey.next_task(edit self) -> Task {
  while @spans.pop(is_higher) is some(span) {
    middle = (@scaled(span.low) * @scaled(span.high)).sqrt() - @scaled(0.0)
    if not (span.low < middle < span.high) { continue }
    @keep_if_open(span.low, middle)
    @keep_if_open(middle, span.high)
    if @ceiling(middle, middle) > @bar(middle, middle) { return :probe(middle) }
  }

  :done
}

fn Survey.keep_if_open(edit self, low: F64, high: F64) {
  ceiling = @ceiling(low, high)
  if ceiling > @bar(low, high) { @spans.push(Span { low, high, ceiling }, is_higher) }
}

// The lowest ceiling that any probe gives.
fn Survey.ceiling(self, low: F64, high: F64) -> F64 {
  var lowest = F64.infinity()
  for probe in @probes {
    beyond =
      @probes.first_where(other => other.ratio >= high and not @are_close(probe.ratio, other.ratio))
    lowest = min(lowest, @outline.ceiling(probe, beyond, low, high))
  }

  lowest
}

// A span is of no interest if its ceiling isn't above this.
fn Survey.bar(self, low: F64, high: F64) -> F64 {
  before = @probes.last_where(probe => probe.ratio <= low)?.ratio else 0.0
  after = @probes.first_where(probe => probe.ratio >= high)?.ratio else max_ratio
  is_by_a_peak = @peaks.any(peak => @are_close(peak.ratio, low) and @are_close(peak.ratio, high))
  if is_by_a_peak or @are_close(before, after) { return @best().height + slack }

  var highest = -F64.infinity()
  for probe in @probes { highest = max(highest, @outline.height(probe)) }
  highest - max(@margin(low), @margin(high))
}

// How far below the best a peak at this ratio could seem to be, and yet be as high.
fn Survey.margin(self, ratio: F64) -> F64 {
  tie + @error * (@scaled(ratio) / @scaled(@peaks[0].ratio)).ln().powi(2)
}

// This is in proportion to 1 / luck, for the variety whose luck changes fastest.
fn Survey.scaled(self, ratio: F64) -> F64 { ratio + 1.0 / @outline.most_plots }

fn Survey.are_close(self, a: F64, b: F64) -> Bool {
  @scaled(max(a, b)) <= closeness * @scaled(min(a, b))
}
