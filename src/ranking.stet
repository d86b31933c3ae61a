// Ranks varieties against the breeder's goals.
import ./goals { Goal }
import ./hills { count_hills }
import ./lanes { LaneSet, has_lane, lane_set, width }
import ./results { Estimates, Fit, Percent, as_percent }
import ./trial { Trial }

// `column` is where the goal's trait is in the trial, which holds just the goals' traits.
pub data FittedGoal { goal: Goal, column: Size, fit: Fit }

// A goal that has a say. The ranking sees nothing else of the goals or the fits.
pub data Criterion { goal: Goal, column: Size, estimates: Estimates }

// A trait that settled with no differences between varieties has nothing to rank them by.
pub fn FittedGoal.criterion(self) -> Criterion? {
  :settled(estimates) = @fit.outcome else return none
  if estimates.spread > 0.0 { Criterion { goal: @goal, column: @column, estimates } } else { none }
}

// Takes the fits of a trial that was read with a column for each goal, in order, and no others.
pub fn pair_up(wanted: [Goal], take fits: List<Fit>) -> List<FittedGoal> {
  require fits.size == wanted.size
  claim are_paired(wanted, old fits, result)

  var fitted = List<FittedGoal>()
  for column, fit in take fits {
    fitted.push(FittedGoal { goal: wanted[column], column, fit })
  }

  fitted
}

pub spec fn are_paired(wanted: [Goal], fits: [Fit], fitted: [FittedGoal]) -> Bool {
  fitted.size == wanted.size and fits.size == wanted.size and every column, each in fitted {
    identical(each, FittedGoal { goal: wanted[column], column, fit: fits[column] })
  }
}

pub fn criteria_of(fitted: [FittedGoal]) -> List<Criterion> {
  // A goal has a say, with its own trait's estimates, just if that settled and varieties differ in
  // it.
  claim every criterion in result {
    any each in fitted { stands_for(criterion, each) }
  }

  claim every each in fitted {
    if each.fit.outcome is :settled(found) and found.spread > 0.0 {
      any criterion in result { stands_for(criterion, each) }
    }
  }

  fitted.filter_map(each => each.criterion())
}

pub spec fn stands_for(criterion: Criterion, fitted: FittedGoal) -> Bool {
  fitted.fit.outcome is :settled(found)
    and found.spread > 0.0
    and identical(criterion.estimates, found)
    and identical(criterion.goal, fitted.goal)
    and criterion.column == fitted.column
}

// Striking out the goals whose traits didn't settle leaves the very same criteria.
pub proof fn unsettled_traits_have_no_say(all: [FittedGoal]) {
  require all.size <= 1 << 48
  claim identical(
    criteria_of(all),
    criteria_of(all.filter(each => each.fit.outcome is :settled(_))),
  )

  if not all.is_empty() { unsettled_traits_have_no_say(all[..all.size - 1]) }
}

// The weighted average of a variety's merits, each in standard deviations of true merit. It's
// rounded before it's compared, so that rounding errors can't break ties or lift one above zero.
pub type Score = Decimal(3)

// `plots` counts the variety's plots on which any criterion's trait was measured, and `hills` the
// hills that those came from, if the trial has any.
pub data Standing {
  variety: Size,
  plots: Size,
  hills: Size? = none,
  score: Score,
  reliability: Percent,
}

// Returns the varieties from best to worst, without those that no criterion was measured on.
pub fn rank(field_book: Trial, criteria: [Criterion]) -> List<Standing> {
  is_measured = measured_plots(field_book, criteria)
  var plot_counts = List.filled(field_book.varieties.size, 0)
  for at, plot in field_book.plots { plot_counts[plot.variety] += Int(is_measured[at]) }
  hill_counts = count_hills(field_book, is_measured)
  shares = shares_of(criteria)
  var standings = List<Standing>()
  for variety, plots in plot_counts {
    hills = if hill_counts is some(counts) { counts.varieties[variety] } else { none }
    if plots > 0 {
      standings.push(standing(variety, plots, hills, criteria, shares))
    }
  }

  standings.sort_by(
    each => (-each.score.units, -each.reliability, field_book.varieties[each.variety][..])
  )
  standings
}

// The variety in each row of the list. Those that couldn't be ranked come last.
pub fn row_order(field_book: Trial, standings: [Standing]) -> List<Size> {
  claim begins_with(result, standings)
  claim every variety in 0..field_book.varieties.size { result.has(variety) }

  var order = standings.map(standing => standing.variety)
  var is_ranked = List.filled(field_book.varieties.size, false)
  for variety in order {
    invariant every each, has_rank in is_ranked { not has_rank or order.has(each) }

    is_ranked[variety] = true
  }

  for variety, has_rank in is_ranked {
    if not has_rank { order.push(variety) }
  }

  order
}

pub spec fn begins_with(order: [Size], standings: [Standing]) -> Bool {
  standings.size <= order.size and every at, standing in standings { order[at] == standing.variety }
}

// Whether any criterion's trait was measured on each plot.
simd fn measured_plots(field_book: Trial, criteria: [Criterion]) -> List<Bool> {
  var is_measured = List.filled(field_book.plots.size, false)
  for group in 0..field_book.group_count() {
    used = used_lanes(criteria, group)
    field_book.measurements.each_sample(group, (plot, measured, _) => {
      is_measured[plot] |= measured & used != 0
    })
  }

  is_measured
}

// The trial also holds the traits that were left out, and their plots mustn't count.
fn used_lanes(criteria: [Criterion], group: Size) -> LaneSet {
  claim every k in 0..width {
    has_lane(result, k) == any each in criteria { each.column == group * width + k }
  }

  lane_set(k => criteria.any(each => each.column == group * width + k))
}

// The weights, scaled to add up to 1. Dividing by the largest first keeps the sum finite.
fn shares_of(criteria: [Criterion]) -> List<F64> {
  weights = criteria.map(each => each.goal.weight)
  largest = weights.max_by(weight => weight) else return []
  total = weights.sum(weight => weight / largest)
  weights.map(weight => weight / largest / total)
}

// With no plots for a trait, the best guess is that the variety is average in it. That adds nothing
// to the score, and lowers its reliability, which takes the traits to be independent.
fn standing(
  variety: Size,
  plots: Size,
  hills: Size?,
  criteria: [Criterion],
  shares: [F64],
) -> Standing {
  var score = 0.0, known_variance = 0.0, variance = 0.0
  for at, criterion in criteria {
    share = shares[at]
    variance += share * share
    merit = criterion.estimates.merits.get(variety) else continue
    score += share * criterion.goal.want.sign * (merit.effect / criterion.estimates.spread)
    known_variance += share * share * merit.reliability
  }

  thousandths = (1000.0 * score).round().to_int() else panic("a merit is a few standard deviations")
  Standing {
    variety,
    plots,
    hills,
    score: Score.units(thousandths),
    reliability: as_percent(known_variance / variance),
  }
}
