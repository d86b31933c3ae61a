// What the tests of the fits share.
import ./fitting { fit_traits }
import ./made_up { MadeUpPlot, as_csv, measured, parse, quick_fits }
import ./plain { Measured, PlainFit }
import ./results { Estimates, Fit, Merit }

pub fn settled(fit: Fit) -> Estimates {
  :settled(estimates) = fit.outcome else panic("the trait should have settled")
  estimates
}

pub fn merit_of(estimates: Estimates, variety: Size) -> Merit {
  estimates.merits.get(variety) else panic("the variety should have a merit")
}

pub fn fit_all(made: [MadeUpPlot], max_rounds: Int = 50) -> List<Fit> {
  fit_traits(parse(as_csv(made)), max_rounds, :merits)
}

// Passes each trait's fit to `check`, with the plots that were measured. A trial this small doesn't
// get the quick fit, so without hills that's asked for too.
pub fn each_fit(made: [MadeUpPlot], check: fn(Fit, [Measured])) {
  field_book = parse(as_csv(made))
  for column, fit in fit_all(made) { check(fit, measured(field_book, made, column)) }
  if field_book.has_hills() { return }
  for column, quick in quick_fits(field_book, :merits) {
    if quick is some(fit) { check(fit, measured(field_book, made, column)) }
  }
}

// Compares a fit with what a plain version made of the same plots, and every number of plots with a
// count of its own.
pub fn expect_plain_answer(fit: Fit, plots: [Measured], plain: PlainFit?) {
  expect fit.plots == plots.size
  expected = plain else {
    expect fit.outcome is :unsettled(obstacle) and obstacle != :out_of_rounds
    return
  }

  found = settled(fit)
  values = plots.map(plot => plot.value).sorted_by(value => value)
  range = values[values.size - 1] - values[0]
  tolerance = 1e-6 * range
  expect found.repeatability.is_near(expected.repeatability, 1e-6)
  expect (found.spot else 0.0).is_near(expected.spot, 1e-6)
  expect found.average.is_near(expected.average, tolerance)
  expect found.spread.powi(2).is_near(expected.spread.powi(2), tolerance * range)
  for variety, merit in found.merits.list() {
    expect (merit?.plots else 0) == plots.count(plot => plot.variety == variety)
    if merit is some(known) {
      expect known.effect.is_near(expected.merits[variety], tolerance)
      expect known.reliability.is_near(expected.reliabilities[variety], 1e-6)
    }
  }

  for at, block in found.blocks { expect block.plots == plots.count(plot => plot.block == at) }
  for at, year in found.years { expect year.plots == plots.count(plot => plot.year == at) }
  for at, plot in plots {
    if (found.blocks[plot.block].effect, found.years[plot.year].effect)
        is (some(block), some(year)) {
      expect (found.average + block + year).is_near(expected.fields[at], tolerance)
    }
  }
}
