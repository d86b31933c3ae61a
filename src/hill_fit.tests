import ./fitting { fit_traits }
import ./likelihood { Likelihood }
import ./made_up { MadeUpPlot, Shape, as_csv, as_recorded, hop_yard, measured, parse, with_spots }
import ./plain { Measured, model_of }
import ./plain_hills { plain_hill_fit, repeat_hills, spare_harvests }
import ./results { Estimates }

fn fit_all(made: [MadeUpPlot], max_rounds: Int = 50) -> List<Fit> {
  fit_traits(parse(as_csv(made)), max_rounds, :merits)
}

fn settled(fit: Fit) -> Estimates {
  :settled(estimates) = fit.outcome else panic("the trait should have settled")
  estimates
}

// Passes each trait's fit to `check`, with the plots that were measured.
fn each_fit(made: [MadeUpPlot], check: fn(Fit, [Measured])) {
  field_book = parse(as_csv(made))
  for column, fit in fit_all(made) { check(fit, measured(field_book, made, column)) }
}

fn expect_plain_answer(fit: Fit, plots: [Measured]) {
  expect fit.plots == plots.size
  expected = plain_hill_fit(plots) else {
    expect fit.outcome is :unsettled(obstacle) and obstacle != :out_of_rounds
    expect (fit.outcome == :unsettled(:no_repeat_hills)) == (model_of(plots) is not none)
    return
  }

  found = settled(fit)
  values = plots.map(plot => plot.value).sorted_by(value => value)
  range = values[values.size - 1] - values[0]
  tolerance = 1e-6 * range
  expect found.repeats == repeat_hills(plots)
  expect (found.spot is none) == (spare_harvests(plots) == 0)
  expect (found.spot else 0.0).is_near(expected.spot, 1e-6)
  expect found.repeatability.is_near(expected.repeatability, 1e-6)
  expect found.average.is_near(expected.average, tolerance)
  expect found.spread.powi(2).is_near(expected.spread.powi(2), tolerance * range)
  for variety, merit in found.merits.list() {
    expect (merit?.plots else 0) == plots.count(plot => plot.variety == variety)
    if merit is some(known) {
      expect known.effect.is_near(expected.merits[variety], tolerance)
      expect known.reliability.is_near(expected.reliabilities[variety], 1e-6)
    }
  }

  for at, plot in plots {
    if (found.blocks[plot.block].effect, found.years[plot.year].effect)
        is (some(block), some(year)) {
      expect (found.average + block + year).is_near(expected.fields[at], tolerance)
    }
  }
}

// How far the fit's log likelihood is below the highest that a scan of the whole range finds.
fn shortfall(found: Estimates, plots: [Measured]) -> F64 {
  likelihood = Likelihood(plots)
  steps = [0.0] + List.filled_by(14, step => 9999.0 / 2.5.powi(step))
  var highest = -F64.infinity()
  for merit in steps {
    for spot in steps {
      highest = max(highest, likelihood.at(merit, min(spot, 9999.0 - merit)).log)
    }
  }

  spot = found.spot else 0.0
  noise = 1.0 - found.repeatability - spot
  highest - likelihood.at(found.repeatability / noise, spot / noise).log
}

fn expect_highest_peak(fit: Fit, plots: [Measured]) {
  expect_plain_answer(fit, plots)
  if fit.outcome is :settled(found) and found.spot is not none {
    expect shortfall(found, plots) <= 1e-6
  }
}

type Few = Int where 1 <= it <= 3
type Seedlings = Int where 1 <= it <= 8

test "in a nursery of hills, each trait is at the plain version's peak, and none is higher" (
  seed: u32,
  blocks: Few,
  seedlings: Seedlings,
) {
  each_fit(hop_yard(seed, 1 + blocks, seedlings, 2), expect_highest_peak)
}

test "and so it is in other trials, however their traits were recorded" (
  seed: u32,
  shape: Shape,
  size: (Few, Few),
  is_bell_curve: Bool,
) {
  made = with_spots(shape.make(seed, size.0, size.1), seed)
  each_fit(if is_bell_curve { made } else { as_recorded(made, seed) }, expect_highest_peak)
}

// Rounding once kept these climbs going back and forth along the edge of the range.
test "a trait with no noise settles with noise's least share" {
  (made, column) = each(
    (hop_yard(102_533, 2, 8, 8), 4),
    (as_recorded(with_spots(Shape.bred.make(201_810, 3, 1), 201_810), 201_810), 3),
  )

  found = settled(fit_all(made)[column])
  expect (found.repeatability + (found.spot else 0.0)).is_near(0.9999, 1e-12)
  each_fit(made, expect_highest_peak)
}

test "a trait that has one peak with no merit and one with no spot, side by side, is at the higher" {
  each_fit(as_recorded(hop_yard(1307, 2, 4, 8), 1307), expect_highest_peak)
}
