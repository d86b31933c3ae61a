import ./fit_helpers { each_fit, expect_plain_answer, fit_all, merit_of, settled }
import ./fitting { fit_traits }
import ./likelihood { Likelihood }
import ./made_up {
  MadeUpPlot, Shape, as_csv, as_recorded, breed, measured, nursery, parse, parse_only, scatter,
}
import ./plain { Measured, plain_fit }
import ./results { FieldEffect }

fn fit_of(text: Str, max_rounds: Int = 50) -> Fit {
  fit_traits(parse("variety,block,year,yield\n{text}"), max_rounds, :merits)[0]
}

// The mean squares are 32 for varieties and 2 for noise, so merit's variance is (32 - 2) / 2.
const balanced = "a,n,1,11\nb,n,1,13\nc,n,1,18\na,s,1,13\nb,s,1,19\nc,s,1,22\n"

test "a balanced trial gives the textbook analysis of variance" {
  estimates = settled(fit_of(balanced))
  expect estimates.average.is_near(16.0, 1e-9)
  expect estimates.repeatability.is_near(15.0 / 17.0, 1e-9)
  expect estimates.repeats == 2
  expect estimates.spread.is_near(15.0.sqrt(), 1e-9)
  expect estimates.plot_spread.is_near(17.0.sqrt(), 1e-9)
  expect merit_of(estimates, 2).effect.is_near(4.0 * 15.0 / 16.0, 1e-9)
  expect estimates.blocks[1].effect is some(south) and south.is_near(2.0, 1e-9)
}

test "a trait that can't settle says why" {
  expect fit_of("a,n,1,\nb,n,1,NA\n") == Fit { plots: 0, outcome: :unsettled(:never_measured) }
  expect fit_of("a,n,1,1\na,n,1,2\nb,s,1,5\nb,s,1,7\n").outcome == :unsettled(:no_comparison)
  expect fit_of("a,n,1,1\nb,n,1,2\nc,n,1,5\n").outcome == :unsettled(:no_repeats)
  expect fit_of("a,n,1,0\nb,n,1,0\na,s,1,0\nb,s,1,0\n").outcome == :unsettled(:no_variation)
  expect fit_of("a,n,1,.1\nb,n,1,.1\na,s,1,.7\nb,s,1,.7\n").outcome == :unsettled(:no_variation)
  expect fit_of("{balanced}a,n,2,14\nb,n,2,15\n", 1).outcome == :unsettled(:out_of_rounds)
}

test "with no noise merits are kept, and with only noise they're all zero" {
  exact = settled(fit_of("a,n,1,1\nb,n,1,3\na,s,1,11\nb,s,1,13\n"))
  expect exact.repeatability > 0.9999 and merit_of(exact, 1).effect.is_near(1.0, 1e-4)

  noisy = settled(fit_of("a,n,1,1\nb,n,1,3\na,s,1,13\nb,s,1,11\n"))
  expect noisy.repeatability == 0.0 and merit_of(noisy, 1).effect == 0.0
}

test "the same lead counts for less on fewer plots" {
  estimates = settled(fit_of("{balanced}d,n,1,18\ne,n,1,18\ne,n,1,18\ne,n,1,18\n"))
  (thin, thick) = (merit_of(estimates, 3), merit_of(estimates, 4))
  expect 0.0 < thin.effect < thick.effect and thin.reliability < thick.reliability
}

test "two alike checks with many plots don't hide the differences between seedlings" {
  var text = "check1,n,1,1\ncheck1,n,1,-1\ncheck2,n,1,1\ncheck2,n,1,-1\n".repeat(100)
  for seedling in 0..40 {
    merit = if seedling % 2 == 0 { 2 } else { -2 }
    text.add("s{seedling},n,1,{merit + 1}\ns{seedling},n,1,{merit - 1}\n")
  }

  expect settled(fit_of(text)).repeatability > 0.7
}

test "blocks that each have one year get no effects, but the varieties do" {
  estimates = settled(fit_of(balanced.replace("s,1", "s,2")))
  expect estimates.blocks == List.filled(2, FieldEffect { plots: 3, effect: none })
  expect estimates.years == estimates.blocks
  expect merit_of(estimates, 2).effect.is_near(3.75, 1e-9)
}

test "the units don't matter, however large or small" {
  exponent = each("e-300", "e-9", "e298")
  estimates = settled(fit_of(balanced.replace("\n", "{exponent}\n")))
  expect estimates.repeatability.is_near(15.0 / 17.0, 1e-9)
  expect (merit_of(estimates, 2).effect / estimates.average).is_near(3.75 / 16.0, 1e-9)
}

fn expect_plain_answers(made: [MadeUpPlot]) {
  each_fit(made, (fit, plots) => expect_plain_answer(fit, plots, plain_fit(plots)))
}

type Plots = Int where 1 <= it <= 30
type Varieties = Int where 1 <= it <= 8

// Nine traits fill one batch and start another.
test "each trait's fit matches the plain version" (seed: u32, plots: Plots, varieties: Varieties) {
  expect_plain_answers(scatter(seed, plots, varieties, 9))
}

test "a larger trial matches the plain version" {
  expect_plain_answers(scatter(each(1, 2), 90, 25, 9))
}

test "a breeding program matches the plain version" {
  expect_plain_answers(breed(each(1, 2), 5, 8, 4))
}

type Few = Int where 1 <= it <= 4
type Seedlings = Int where 1 <= it <= 12

test "a nursery matches the plain version" (
  seed: u32,
  blocks: Few,
  repeats: Few,
  seedlings: Seedlings,
) {
  expect_plain_answers(nursery(seed, blocks, repeats.pow(2), seedlings, 16))
}

test "traces, sightings, skewed values, scores and slips match the plain version" (
  seed: u32,
  shape: Shape,
  blocks: Few,
  count: Few,
) {
  expect_plain_answers(as_recorded(shape.make(seed, blocks, count), seed))
}

// In exact fractions, the excess at zero is zero and so is its slope. The plain version's own
// rounding once led it away from there.
test "scores whose likelihood is very flat at zero match the plain version" {
  // A plot's digits are its variety, block, year and score.
  rows = each(
    "2104 1016 1005 2005 0105 1105 3106",
    "0005 1005 3005 0105 2105 4105 0204 1203 5205",
    "0005 1005 1109 2005 2109 3002 4003 4109",
  )

  made = rows.words().map(row => {
    digits = row.bytes.map(digit => Size(digit - '0'))
    MadeUpPlot { variety: digits[0], block: digits[1], year: digits[2], values: [F64(digits[3])] }
  })

  expect_plain_answers(made)
  expect settled(fit_all(made)[0]).spread == 0.0
}

fn ratio_of(repeatability: F64) -> F64 { repeatability / (1.0 - repeatability) }

// The plain version solves the program's equations, and could share a mistake in them. This can't.
// The likelihood has to rise up to a millionth below the repeatability, and fall from a millionth
// above it, unless the range ends there.
fn expect_peak(fit: Fit, plots: [Measured]) {
  :settled(found) = fit.outcome else return
  (likelihood, share) = (Likelihood(plots), found.repeatability)

  // What rounding may add to a rise. It only matters where the likelihood is flat.
  noise = 1e-15 * F64(plots.size)
  expect share < 1e-6 or likelihood.rise(ratio_of(share - 1e-6)) > -noise
  expect share > 0.9999 or likelihood.rise(ratio_of(share + 1e-6)) < noise

  expected = (likelihood.at(ratio_of(share)).noise / (1.0 - share)).sqrt()
  expect found.plot_spread.is_near(expected, 1e-6 * expected)
  expect found.spread.is_near(share.sqrt() * expected, 1e-6 * expected)
}

test "each fit is at a peak of the likelihood" (
  seed: u32,
  shape: Shape,
  blocks: Varieties,
  count: Varieties,
  is_bell_curve: Bool,
) {
  made = shape.make(seed, blocks, count)
  each_fit(if is_bell_curve { made } else { as_recorded(made, seed) }, expect_peak)
}

// How far the fit's log likelihood is below the highest that a scan of the whole range finds.
fn shortfall(fit: Fit, plots: [Measured]) -> F64 {
  likelihood = Likelihood(plots)
  var highest = likelihood.at(0.0).log
  for step in 0..54 {
    highest = max(highest, likelihood.at(1e4 / 2.0.pow(F64(step) / 2.0)).log)
  }

  highest - likelihood.at(ratio_of(settled(fit).repeatability)).log
}

// Peaks that are within a millionth of each other are equally high.
fn expect_highest_peak(fit: Fit, plots: [Measured]) {
  if fit.outcome is :unsettled(obstacle) {
    expect obstacle != :out_of_rounds
    return
  }

  expect_peak(fit, plots)
  expect shortfall(fit, plots) <= 1e-6
}

test "in a nursery, no repeatability is likelier than the one that's shown" (
  seed: u32,
  blocks: Few,
  repeats: Few,
  seedlings: Seedlings,
) {
  each_fit(nursery(seed, blocks, repeats.pow(2), seedlings, 16), expect_highest_peak)
}

test "in a trial of any shape, no repeatability is likelier than the one that's shown" (
  seed: u32,
  shape: Shape,
  blocks: Few,
  count: Varieties,
) {
  each_fit(as_recorded(shape.make(seed, blocks, count), seed), expect_highest_peak)
}

test "with fewer rounds, a trait has the same fit or is still moving" (seed: u32, blocks: Few) {
  made = nursery(seed, blocks, 1, 10, 16)
  expected = fit_all(made)
  for rounds in 1..10 {
    for column, fit in fit_all(made, rounds) {
      expect fit == expected[column] or fit.outcome == :unsettled(:out_of_rounds)
    }
  }
}

test "on ordinary trials, each fit is at the highest peak" {
  each_fit(each(Shape.all).make(each(1, 2), 8, 20), (fit, plots) => {
    expect shortfall(fit, plots) < 1e-9
  })
}

// For one of these traits, the first fit and the quick fit climb to a lower peak at 0.
test "a trait that's far from a bell curve is at its highest peak" {
  each_fit(as_recorded(breed(865, 18, 29, 8), 865), (fit, plots) => {
    expect_peak(fit, plots)
    expect shortfall(fit, plots) < 1e-9
  })
}

// Two checks that are just alike, and ten seedlings that are `lead` above or below them.
fn alike_checks(check_plots: Size, lead: F64, max_rounds: Int = 50) -> (Fit, List<Measured>) {
  made = List.filled_by(check_plots + 10, at => MadeUpPlot {
    variety: if at < check_plots { at / 2 % 2 } else { 2 + at - check_plots },
    block: 0,
    year: 0,
    values: [[1.0, -1.0][at % 2] * if at < check_plots { 1.0 } else { lead }],
  })

  plots = made.filter_map(plot => {
    Measured { variety: plot.variety, block: 0, year: 0, value: try plot.values[0] }
  })

  (fit_all(made, max_rounds)[0], plots)
}

// With 4,000 plots of the checks, the search starts below the dip between the peaks.
test "alike checks with thousands of plots don't hide a few seedlings" {
  (fit, plots) = alike_checks(each(2000, 4000), 2.5)
  expect_peak(fit, plots)
  expect settled(fit).repeatability > 0.8 and shortfall(fit, plots) < 1e-9
}

// The peak at 0 takes two rounds to reach, and the higher one takes four.
test "a trait that can't reach its highest peak is still moving, and looking for it takes no rounds" {
  rounds = each(1..8)
  outcome = alike_checks(4000, 2.5, rounds).0.outcome
  expect outcome
    == if rounds < 4 { :unsettled(:out_of_rounds) } else { alike_checks(4000, 2.5).0.outcome }
  expect (alike_checks(4000, 1.0, rounds).0.outcome is :settled(_)) == (rounds >= 2)
}

// The search climbs the upper peak with 200 plots of the checks, and the one at 0 with 4,000.
test "of two peaks that are equally high, to a millionth, the lower repeatability is taken" {
  check_plots = each(200, 4000)
  var low = 1.0, high = 2.5
  for _ in 0..32 {
    lead = (low + high) / 2.0
    if settled(alike_checks(check_plots, lead).0).spread == 0.0 { low = lead } else { high = lead }
  }

  // This is the least lead at which the upper peak is taken.
  (fit, plots) = alike_checks(check_plots, high)
  (likelihood, share) = (Likelihood(plots), settled(fit).repeatability)
  expect share > 0.3
  expect (likelihood.at(ratio_of(share)).log - likelihood.at(0.0).log).is_near(1e-6, 2e-8)
}

fn probe_at(edit fitter: Fitter, k: Size, ratio: F64) -> Probe {
  (layout, ratios) = (fitter.ground.layout, [ratio; width])
  field =
    solve_field(layout, fitter.ground.counts, fitter.ground.sums, ratios, fitter.ground.floors)
  weigh_varieties(
    layout,
    fitter.ground.counts,
    fitter.ground.sums,
    ratios,
    field,
    edit fitter.evidence,
  )
  fitter.probe(k, ratio, field, fitter.evidence, spreads(fitter.evidence))
}

type Step = Int where 0 <= it <= 16

test "a probe's height is the likelihood's, and its ceiling is never below that" (
  seed: u32,
  shape: Shape,
  count: Varieties,
  steps: [Step; 4],
) {
  made = as_recorded(shape.make(seed, 3, count), seed)
  field_book = parse(as_csv(made))
  layout = Layout(field_book)
  var fitter = Fitter(layout, Batch(field_book, 0))
  ratios = steps.map(step => if step == 0 { 0.0 } else { 1e4 / 3.0.powi(16 - step) })
  [low, high, further] = ratios[1..].sorted_by(ratio => ratio) else panic("there are three")
  for k in 0..width {
    if fitter.lanes[k] is :stopped(_) { continue }
    (outline, likelihood) = (fitter.outline(k), Likelihood(measured(field_book, made, k)))
    (probe, beyond) = (probe_at(edit fitter, k, ratios[0]), probe_at(edit fitter, k, further))
    offset = outline.height(probe) - likelihood.at(probe.ratio).log
    expect outline.height(beyond).is_near(offset + likelihood.at(further).log, 1e-7)
    for ratio in [low, (low * high).sqrt(), (low + high) / 2.0, high] {
      least = offset + likelihood.at(ratio).log - 1e-7
      expect outline.ceiling(probe, none, low, high) >= least
      expect further == probe.ratio or outline.ceiling(probe, beyond, low, high) >= least
    }
  }
}

test "a trait whose likelihood has two peaks matches the plain version" {
  expect_plain_answers(scatter(242, 17, 6, 6))
  expect_plain_answers(scatter(2096, 9, 5, 225))
}

test "rounding doesn't keep a trait with very little noise from settling" {
  expect_plain_answers(scatter(14, 17, 2, 277))
}

test "a trait's fit is exactly the same in any lane, beside any traits" (seed: u32, plots: Plots) {
  text = as_csv(scatter(seed, plots, 5, 11))
  for column, fit in fit_traits(parse(text), 50, :merits) {
    expect fit_traits(parse_only(text, [column]), 50, :merits) == [fit]
  }
}

fn expect_same_merits(a: Fit, b: Fit) {
  :settled(before) = a.outcome else {
    expect a == b
    return
  }

  after = settled(b)
  expect after.repeatability.is_near(before.repeatability, 1e-6)
  for variety, merit in before.merits.list() {
    if merit is some(known) {
      expect merit_of(after, variety).effect.is_near(known.effect, 1e-4)
    }
  }
}

test "good soil or a lucky year changes no variety's merit" (
  seed: u32,
  plots: Plots,
  soil: [i16; 4],
  weather: [i16; 3],
) {
  var made = scatter(seed, plots, 5, 8)
  before = fit_all(made)
  for edit plot in made {
    luck = F64(soil[plot.block]) + F64(weather[plot.year])
    for edit value in plot.values { value = value.map(number => number + luck) }
  }

  for column, after in fit_all(made) { expect_same_merits(before[column], after) }
}

test "plots with nothing measured change nothing" (seed: u32, plots: Plots, empty: Plots) {
  made = scatter(seed, plots, 5, 8)
  unmeasured = scatter(Int(seed) + 1, empty, 7, 0)
    .map(plot => MadeUpPlot { ..plot, values: List.filled(8, none) })

  before = fit_all(made)
  for column, after in fit_all(made + unmeasured) {
    expect after.plots == before[column].plots
    expect_same_merits(before[column], after)
  }
}
