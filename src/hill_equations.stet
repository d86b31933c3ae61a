// One round of the fit with hills, at given variances of merit and of spot in each lane. Both are
// ratios to the variance of noise.
//
//     measurement = block + year + merit + spot + noise
//
// No hill has two varieties, so each hill's equation can be eliminated by itself, and then each
// variety's. What's left is a system in the blocks and years, as in equations.stet. A hill enters
// it by its mean, which weighs as much as plots / (1 + plots * spot) plots with no spot would.
import ./equations { Evidence, Field, luck }
import ./groundwork { Groundwork }
import ./hill_tally { HillLayout, HillTally }
import ./lanes {
  Lanes, add_to, at_most_one, minus, minus_product, plus, plus_product, times, zeros,
}
import ./matrix { Matrix }

// How far apart the varieties or the hills are, and how far they'd be expected to be per unit of
// noise. `doubt` is what estimating the blocks and years took off that prediction.
pub data Spread { seen: Lanes = zeros, predicted: Lanes = zeros, doubt: Lanes = zeros }

inline fn Spread.add(edit self, pull: Lanes, information: Lanes, doubt: Lanes) {
  @seen = plus_product(@seen, pull, pull)
  add_to(edit @predicted, information)
  add_to(edit @doubt, doubt)
}

pub data HillRound {
  field: Field,
  evidence: List<Evidence>,  // by variety
  hill_pulls: List<Lanes>,   // A hill's spot is the spot's ratio times this.
  errors: List<Lanes>,       // by harvest: what's put down to noise
  merits: Spread,
  spots: Spread,
}

// The weights of the hills' means, and their totals by visit and by variety.
type Weights { hills: List<Lanes>, visits: List<Lanes>, varieties: List<Lanes> }

pub fn play_round(
  ground: Groundwork,
  hill_layout: HillLayout,
  tally: HillTally,
  merit: Lanes,
  spot: Lanes,
) -> HillRound {
  (system, totals, weights) = eliminate(ground, hill_layout, tally, merit, spot)
  var inverse = copy system
  pivots = inverse.invert(ground.floors)
  effects = system.solve(inverse, totals)
  weigh(ground, hill_layout, tally, merit, spot, weights, Field {
    effects,
    inverse,
    pivots,
    residual_squares: zeros,
  })
}

// Returns both sides of the equations of the blocks and years.
simd fn eliminate(
  ground: Groundwork,
  hill_layout: HillLayout,
  tally: HillTally,
  merit: Lanes,
  spot: Lanes,
) -> (Matrix, List<Lanes>, Weights) {
  layout = ground.layout
  var system = Matrix.new(layout.level_count), totals = List.filled(layout.block_count, zeros)
  totals.extend(tally.year_sums)
  for year in 0..tally.years.size {
    system.row(layout.block_count + year)[layout.block_count..].copy_from(tally.years.row(year))
  }

  var weights = Weights {
    hills: List.filled(hill_layout.hills.size, zeros),
    visits: List.filled(layout.visit_levels.size, zeros),
    varieties: List.filled(layout.variety_count, zeros),
  }

  for variety in 0..layout.variety_count {
    edit visits = weights.visits[layout.first_visits[variety]..layout.first_visits[variety + 1]]
    var total = zeros, sum = zeros
    for hill in hill_layout.first_hills[variety]..hill_layout.first_hills[variety + 1] {
      (site, crop) = (hill_layout.hills[hill], tally.crops[hill])
      weight = times(crop.plots, luck(crop.plots, spot))
      weights.hills[hill] = weight
      add_to(edit total, weight)
      add_to(edit sum, times(weight, crop.mean))
      add_to(edit visits[site.visit], weight)
      add_to(edit totals[site.block], times(weight, crop.mean))
      system.add(site.block, site.block, weight)
      (harvests, swings) =
        (hill_layout.harvests[site.first..site.end], tally.swings[site.first..site.end])
      for i, harvest in harvests {
        part = times(weight, swings[i].share)
        add_to(edit visits[harvest.visit], part)
        add_to(edit totals[harvest.year], times(part, crop.mean))
        edit row = system.row(harvest.year)
        add_to(edit row[site.block], part)
        for j in 0..=i {
          add_to(edit row[harvests[j].year], times(part, swings[j].share))
        }
      }
    }

    weights.varieties[variety] = total
    (levels, share) = (layout.levels_of(variety), times(merit, luck(total, merit)))
    for i, level in levels {
      factor = times(share, visits[i])
      totals[level] = minus_product(totals[level], factor, sum)
      edit row = system.row(level)
      for j in 0..=i {
        row[levels[j]] = minus_product(row[levels[j]], factor, visits[j])
      }
    }
  }

  (system, totals, weights)
}

// Compares each variety with the field around it, and each hill with its variety and that field.
simd fn weigh(
  ground: Groundwork,
  hill_layout: HillLayout,
  tally: HillTally,
  merit: Lanes,
  spot: Lanes,
  weights: Weights,
  take field: Field,
) -> HillRound {
  layout = ground.layout
  var evidence = List.filled(layout.variety_count, Evidence { pull: zeros, information: zeros })
  var hill_pulls = List.filled(hill_layout.hills.size, zeros)
  var errors = List.filled(hill_layout.harvests.size, zeros)
  var merits = Spread {}, spots = Spread {}, squares = zeros

  // `overlaps` has the covariance of each level's effect with the total that's taken off a variety.
  var overlaps = List.filled(layout.level_count, zeros)
  for variety in 0..layout.variety_count {
    visits = weights.visits[layout.first_visits[variety]..layout.first_visits[variety + 1]]
    (first, end) = (hill_layout.first_hills[variety], hill_layout.first_hills[variety + 1])
    (levels, total) = (layout.levels_of(variety), weights.varieties[variety])
    var lead = zeros, variance = zeros
    for hill in first..end {
      lead = plus_product(lead, weights.hills[hill], tally.crops[hill].mean)
    }

    for i, level in levels {
      lead = minus_product(lead, visits[i], field.effects[level])
      row = field.inverse.row(level)
      var overlap = times(row[level], visits[i])
      for j in 0..i {
        overlap = plus_product(overlap, row[levels[j]], visits[j])
        overlaps[j] = plus_product(overlaps[j], row[levels[j]], visits[i])
      }

      overlaps[i] = overlap
    }

    for i, visit in visits { variance = plus_product(variance, visit, overlaps[i]) }
    fraction = luck(total, merit)
    (pull, doubt) = (times(fraction, lead), times(times(fraction, fraction), variance))
    evidence[variety] = Evidence { pull, information: minus(times(fraction, total), doubt) }
    merits.add(pull, evidence[variety].information, doubt)

    share = times(merit, fraction)
    for hill in first..end {
      (site, weight) = (hill_layout.hills[hill], weights.hills[hill])
      (harvests, swings) =
        (hill_layout.harvests[site.first..site.end], tally.swings[site.first..site.end])

      // The hill's mean year effect, and the variance and the overlap of that with its block's.
      var weather = zeros
      var own = field.inverse.row(site.block)[site.block]
      var overlap = overlaps[site.visit]
      for i, harvest in harvests {
        (part, row) = (swings[i].share, field.inverse.row(harvest.year))
        var earlier = row[site.block]
        for j in 0..i {
          earlier = plus_product(earlier, row[harvests[j].year], swings[j].share)
        }

        own = plus_product(own, part, plus_product(plus(earlier, earlier), row[harvest.year], part))
        overlap = plus_product(overlap, part, overlaps[harvest.visit])
        weather = plus_product(weather, part, field.effects[harvest.year])
      }

      rest = minus(minus(tally.crops[hill].mean, field.effects[site.block]), weather)
      hill_pull = times(weight, minus_product(rest, merit, pull))
      hill_pulls[hill] = hill_pull
      apart = minus_product(own, share, minus_product(plus(overlap, overlap), share, variance))
      hill_doubt = times(times(weight, weight), apart)
      spots.add(
        hill_pull,
        minus(minus_product(weight, times(weight, weight), share), hill_doubt),
        hill_doubt,
      )
      for i, swing in swings {
        within = plus(swing.value, minus(weather, field.effects[harvests[i].year]))
        error = plus_product(times(at_most_one(swing.share), within), swing.share, hill_pull)
        errors[site.first + i] = error
        squares = plus_product(squares, error, error)
      }
    }
  }

  // Nothing cancels in this sum, so it keeps its digits however little noise there is.
  field.residual_squares = plus_product(plus_product(squares, merit, merits.seen), spot, spots.seen)
  HillRound { field, evidence, hill_pulls, errors, merits, spots }
}
