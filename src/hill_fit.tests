import random
import ./fit_helpers { each_fit, expect_plain_answer, fit_all, merit_of, settled }
import ./fitting { fit_traits }
import ./likelihood { Likelihood }
import ./made_up {
  MadeUpPlot, Shape, as_csv, as_recorded, breed, hop_yard, measured, on_hills, parse, parse_only,
  with_spots,
}
import ./plain { Measured, model_of }
import ./plain_hills { plain_hill_fit, repeat_hills, spare_harvests }
import ./results { Estimates, Outcome }

// Also checks what only a trait with hills has.
fn expect_plain_hill_answer(fit: Fit, plots: [Measured]) {
  expect_plain_answer(fit, plots, plain_hill_fit(plots))
  :settled(found) = fit.outcome else {
    expect (fit.outcome == :unsettled(:no_repeat_hills)) == (model_of(plots) is not none)
    return
  }

  expect found.repeats == repeat_hills(plots)
  expect (found.spot is none) == (spare_harvests(plots) == 0)
}

fn height_of(found: Estimates, likelihood: Likelihood) -> F64 {
  spot = found.spot else 0.0
  noise = 1.0 - found.repeatability - spot
  likelihood.at(found.repeatability / noise, spot / noise).log
}

// How far the fit's log likelihood is below the highest that a scan of the whole range finds.
fn shortfall(found: Estimates, plots: [Measured]) -> F64 {
  likelihood = Likelihood(plots)
  steps = [0.0] + List.filled_by(14, step => 9999.0 / 2.5.powi(step))
  var highest = -F64.infinity()
  for merit in steps {
    for spot in steps {
      highest = max(highest, likelihood.at(merit, min(spot, 9999.0 - merit)).log)
    }
  }

  highest - height_of(found, likelihood)
}

fn expect_highest_peak(fit: Fit, plots: [Measured]) {
  expect_plain_hill_answer(fit, plots)
  if fit.outcome is :settled(found) and found.spot is not none {
    expect shortfall(found, plots) <= 1e-6
  }
}

type Few = Int where 1 <= it <= 3
type Seedlings = Int where 1 <= it <= 8

test "in a nursery of hills, each trait is at the plain version's peak, and none is higher" (
  seed: u32,
  blocks: Few,
  seedlings: Seedlings,
) {
  each_fit(hop_yard(seed, 1 + blocks, seedlings, 2), expect_highest_peak)
}

test "in a trial of any shape with hills, each trait is at the plain version's peak, and none is higher" (
  seed: u32,
  shape: Shape,
  size: (Few, Few),
  is_bell_curve: Bool,
) {
  made = with_spots(shape.make(seed, size.0, size.1), seed)
  each_fit(if is_bell_curve { made } else { as_recorded(made, seed) }, expect_highest_peak)
}

// Rounding once kept these climbs going back and forth along the edge of the range.
test "a trait with no noise settles with noise's least share" {
  (made, column) = each(
    (hop_yard(102_533, 2, 8, 8), 4),
    (as_recorded(with_spots(Shape.bred.make(201_810, 3, 1), 201_810), 201_810), 3),
  )

  found = settled(fit_all(made)[column])
  expect (found.repeatability + (found.spot else 0.0)).is_near(0.9999, 1e-12)
  each_fit(made, expect_highest_peak)
}

test "a trait that has one peak with no merit and one with no spot, side by side, is at the higher" {
  each_fit(as_recorded(hop_yard(1307, 2, 4, 8), 1307), expect_highest_peak)
}

type Years = Int where 2 <= it <= 40

// The last seedling has the best soil there is, and it's harvested in every year.
test "however often it's harvested, one hill is no more reliable than merit's share of it" (
  seed: u32,
  blocks: Few,
  years: Years,
) {
  var made = hop_yard(seed, 1 + blocks, 6, 8)
  for year in 0..years {
    for (variety, hill, level) in [(0, 0, 0.0), (8, 99, 30.0)] {
      values = List<F64?>.filled(8, level + F64(year % 3 * variety) / 80.0)
      made.push(MadeUpPlot { variety, block: 0, year: 3 + year, hill, values })
    }
  }

  each_fit(made, (fit, plots) => {
    found = settled(fit)
    spot = found.spot else panic("there are spare harvests")
    for variety, merit in found.merits.list() {
      if Set.of(plots.filter(plot => plot.variety == variety).map(plot => plot.hill)).size == 1 {
        expect (merit?.reliability else 1.0) * (found.repeatability + spot) <= found.repeatability
      }
    }
  })
}

// With 60 blocks and 4 years, these go to the quick fit unless there are fewer than 30 rounds.
test "with no spare harvests, a trait has just the fit that it would have without hills" {
  var made = breed(each(1, 2), 60, 10, 10), seen = Set<(Size, Size)>()
  for edit plot in made {
    if seen.has((plot.variety, plot.block)) { plot.values[1..].fill(none) }
    seen.add((plot.variety, plot.block))
  }

  rounds = each(29, 50)
  fits = fit_all(on_hills(made), rounds)
  expect settled(fits[0]).spot is not none and settled(fits[1]).spot is none
  expect fits[1..] == fit_all(made, rounds)[1..]
}

fn outcome_of(rows: Str) -> Outcome {
  fit_traits(
    parse("variety,block,hill,year,yield\n{rows.replace(" ", "\n")}"),
    50,
    :merits,
  )[0].outcome
}

test "a trait that couldn't be fitted without its hills gives the same reason with them" {
  expect outcome_of("a,n,1,1, a,n,1,2,") == :unsettled(:never_measured)
  expect outcome_of("a,n,1,1,1 a,n,1,2,2 b,s,1,1,5 b,s,1,2,7") == :unsettled(:no_comparison)
  expect outcome_of("a,n,1,1,1 a,n,1,2,2 b,n,2,1,5") == :unsettled(:no_repeats)
  expect outcome_of("a,n,1,1,1 a,n,1,2,2 b,n,2,1,1 b,n,2,2,2") == :unsettled(:no_variation)
  expect outcome_of("a,n,1,1,1 a,n,1,2,2 b,n,2,1,5 b,n,2,2,7") == :unsettled(:no_repeat_hills)
}

test "with hills, a trait's fit is exactly the same in any lane, beside any traits" (
  seed: u32,
  shape: Shape,
) {
  text = as_csv(with_spots(shape.make(seed, 3, 3), seed))
  for column, fit in fit_traits(parse(text), 50, :merits) {
    expect fit_traits(parse_only(text, [column]), 50, :merits) == [fit]
  }
}

test "with fewer rounds, a trait with hills has the same fit or is still moving" (
  seed: u32,
  blocks: Few,
) {
  made = hop_yard(seed, 1 + blocks, 8, 8)
  expected = fit_all(made)
  for rounds in [1, 3, 5, 8] {
    for column, fit in fit_all(made, rounds) {
      expect fit == expected[column] or fit.outcome == :unsettled(:out_of_rounds)
    }
  }

  expect fit_all(made, 1).any(fit => fit.outcome == :unsettled(:out_of_rounds))
}

test "with hills, good soil, a lucky year, other units and empty plots change no merit" (
  seed: u32,
  soil: [i16; 3],
  weather: [i16; 3],
  power: i8,
) {
  var made = hop_yard(seed, 3, 6, 8)
  (before, unit) = (fit_all(made), 2.0.powi(7 * Int(power)))
  for edit plot in made {
    luck = F64(soil[plot.block]) + F64(weather[plot.year])
    for edit value in plot.values { value = value.map(number => (number + luck) * unit) }
  }

  empty = made.map(plot => MadeUpPlot { ..plot, year: plot.year + 3, values: List.filled(8, none) })
  for column, fit in fit_all(made + empty + [MadeUpPlot { ..empty[0], hill: 99 }]) {
    :settled(expected) = before[column].outcome else {
      expect fit == before[column]
      continue
    }

    found = settled(fit)
    expect (fit.plots, found.repeats) == (before[column].plots, expected.repeats)
    expect found.repeatability.is_near(expected.repeatability, 1e-6)
    expect (found.spot else -1.0).is_near(expected.spot else -1.0, 1e-6)
    for variety in 0..expected.merits.plots.size {
      expect (merit_of(found, variety).effect / unit).is_near(
        merit_of(expected, variety).effect,
        1e-4,
      )
    }
  }
}

// Two checks that are just alike have `hills` hills each, whose spots are `soil` either way. Ten
// seedlings are `lead` above or below them. Every hill is harvested twice.
fn alike_checks(hills: Size, soil: F64, lead: F64) -> List<MadeUpPlot> {
  List.filled_by(2 * (2 * hills + 10), at => {
    (hill, year) = (at / 2, at % 2)
    is_check = hill < 2 * hills
    level = [1.0, -1.0][hill % 2] * if is_check { soil } else { lead }
    MadeUpPlot {
      variety: if is_check { hill / hills } else { 2 + hill - 2 * hills },
      block: 0,
      year,
      hill,
      values: [level + [1.0, -1.0][(hill / 2 + year) % 2]],
    }
  })
}

test "with hills, of two peaks that are equally high, the lower repeatability is taken" {
  (hills, soil) = (each(100, 1000), each(0.0, 1.5))
  var low = 0.5, high = 6.0
  for _ in 0..32 {
    lead = (low + high) / 2.0
    if settled(fit_all(alike_checks(hills, soil, lead))[0]).spread == 0.0 {
      low = lead
    } else {
      high = lead
    }
  }

  // This is the least lead at which the upper peak is taken.
  heights = [low, high].map(lead => {
    made = alike_checks(hills, soil, lead)
    (found, likelihood) =
      (settled(fit_all(made)[0]), Likelihood(measured(parse(as_csv(made)), made, 0)))
    expect (found.repeatability > 0.2) == (lead == high)
    height_of(found, likelihood)
  })

  expect (heights[1] - heights[0]).is_near(1e-6, 5e-8)
}

// It's too large for the plain version, but each variety has a hill in each of 64 blocks, which is
// harvested in both years. So the answer is the analysis of variance's.
test "a large balanced trial with hills gives the textbook shares and reliabilities" {
  (merit_spread, spot_spread) = each((0.3, 0.5), (60.0, 1.0), (30.0, 60.0))
  var rng = random.new(1)
  merits = List.filled_by(100, _ => merit_spread * rng.normal())
  means = List.filled_by(
    6400,
    hill => merits[hill % 100] + spot_spread * rng.normal() + rng.normal() / 2.0.sqrt(),
  )
  swings = List.filled_by(6400, _ => rng.normal() / 2.0.sqrt())
  made = List.filled_by(12_800, at => MadeUpPlot {
    variety: at / 2 % 100,
    block: at / 200,
    year: at % 2,
    hill: at / 2 % 100,
    values: [means[at / 2] + [1.0, -1.0][at % 2] * swings[at / 2]],
  })

  varieties =
    List.filled_by(100, variety => means.chunks(100).map(block => block[variety]).sum() / 64.0)
  between_varieties = 128.0 * squares_of(varieties) / 99.0
  within_blocks = 2.0 * means.chunks(100).map(block => squares_of(block)).sum()
  between_hills = (within_blocks - 99.0 * between_varieties) / (99.0 * 63.0)
  noise = 2.0 * squares_of(swings) / 6399.0
  (merit, spot) = ((between_varieties - between_hills) / 128.0, (between_hills - noise) / 2.0)

  found = settled(fit_all(made)[0])
  expect found.repeatability.is_near(merit / (merit + spot + noise), 1e-8)
  expect (found.spot else 0.0).is_near(spot / (merit + spot + noise), 1e-8)
  expect (found.merits.get(0)?.reliability else 0.0).is_near(
    0.99 * (1.0 - between_hills / between_varieties),
    1e-8,
  )
}

fn squares_of(values: [F64]) -> F64 {
  mean = values.sum() / F64(values.size)
  values.sum(value => (value - mean).powi(2))
}
