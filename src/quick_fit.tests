import ./first_fit { fit_group }
import ./fitting { fit_traits }
import ./layout { Layout }
import ./made_up {
  MadeUpPlot, Shape, as_csv, as_recorded, augment, breed, nursery, parse, parse_only, quick_fits,
  replicate, scatter, two_farms,
}

fn expect_near(found: Fit, expected: Fit, detail: Detail) {
  (:settled(a), :settled(b)) = (found.outcome, expected.outcome) else {
    expect found == expected
    return
  }

  (share, amount) = (1e-6, 1e-6 * b.plot_spread)
  expect (found.plots, a.repeats) == (expected.plots, b.repeats)
  expect a.repeatability.is_near(b.repeatability, share)

  // This decides whether a goal is used, so it has no tolerance.
  expect (a.spread > 0.0) == (b.spread > 0.0)
  expect a.average.is_near(b.average, amount)
  if detail is :summary { return }

  expect (a.spread / b.plot_spread).powi(2).is_near(b.repeatability, share)
  for at, merit in b.merits.list() {
    expect a.merits.get(at)?.plots == merit?.plots
    if (a.merits.get(at), merit) is (some(x), some(y)) {
      expect x.effect.is_near(y.effect, amount) and x.reliability.is_near(y.reliability, share)
    }
  }

  levels = a.blocks + a.years
  for at, level in b.blocks + b.years {
    expect (levels[at].plots, levels[at].effect is none) == (level.plots, level.effect is none)
    if (levels[at].effect, level.effect) is (some(x), some(y)) { expect x.is_near(y, amount) }
  }
}

// Compares with the first fit. Returns how many traits got a quick fit.
fn compared(made: [MadeUpPlot], detail: Detail) -> Int {
  field_book = parse(as_csv(made))
  expected = fit_group(field_book, Layout(field_book), 0, min_rounds, detail)
  quick = quick_fits(field_book, detail)
  for k, each in quick {
    if each is some(found) { expect_near(found, expected[k], detail) }
  }

  quick.count(each => each is not none)
}

type Blocks = Int where 1 <= it <= 20
type Seedlings = Int where 1 <= it <= 40

test "the quick fit matches the first fit on a breeding program" (
  seed: u32,
  blocks: Blocks,
  seedlings: Seedlings,
  detail: Detail,
) {
  _ = compared(breed(seed, blocks, seedlings, 8), detail)
}

test "the quick fit matches the first fit on scattered plots" (
  seed: u32,
  plots: u8,
  varieties: Seedlings,
  detail: Detail,
) {
  _ = compared(scatter(seed, 1 + Int(plots), varieties, 8), detail)
}

test "the quick fit matches the first fit in a nursery, where two peaks are common" (
  seed: u32,
  blocks: Seedlings,
  seedlings: Blocks,
  detail: Detail,
) {
  _ = compared(nursery(seed, 2 * blocks, 1, seedlings, 8), detail)
}

// Two checks in 64 blocks that are alike on the whole, and four seedlings, with a lead for each
// trait.
fn alike_checks(leads: [F64]) -> List<MadeUpPlot> {
  List.filled_by(132, at => MadeUpPlot {
    variety: if at < 128 { at % 2 } else { at },
    block: at / 2 % 64,
    year: 0,
    values: leads.map(lead => if at < 128 {
      [1.0, -1.0, -1.0, 1.0][at % 4]
    } else {
      [lead, -lead][at % 2]
    }),
  })
}

test "the quick fit matches the first fit where two peaks are all but equally high" {
  var low = 1.0, high = 9.0
  for _ in 0..40 {
    lead = (low + high) / 2.0
    field_book = parse(as_csv(alike_checks([lead])))
    :settled(found) = fit_group(field_book, Layout(field_book), 0, 50, :summary)[0].outcome
      else panic("it should have settled")
    if found.spread == 0.0 { low = lead } else { high = lead }
  }

  // It still takes the trait whose peak at 0 is clearly the higher.
  leads = [low - 0.5, low - 1e-2, low - 1e-5, low, high, high + 1e-5, high + 1e-2, high + 0.5]
  expect compared(alike_checks(leads), each(Detail.all)) >= 1
}

// A search for mistakes found these. In the first five, the rough doubt gives an excess the wrong
// sign, which leads to another peak. In the rest, a small error in the ratio or the inverse
// matters.
test "the quick fit matches the first fit where the likelihood is nearly flat, or the inverse is weak" {
  made = each(
    breed(77, 72, 82, 8),
    breed(3306, 5, 18, 8),
    scatter(2603, 12, 4, 8),
    barely_linked(breed(78, 1, 10, 8), 79),
    barely_linked(breed(160, 5, 23, 8), 64),
    breed(3450, 65, 5, 8),
    breed(320, 68, 95, 8),
    scatter(562, 38, 3, 8),
  )

  _ = compared(made, each(Detail.all))
}

test "the quick fit matches the first fit on traces, sightings, skewed values, scores and slips" (
  seed: u32,
  shape: Shape,
  blocks: Blocks,
  count: Seedlings,
  detail: Detail,
) {
  _ = compared(as_recorded(shape.make(seed, blocks, count), seed), detail)
}

// A search for mistakes found these, and each was once wrong. In the first three, the ratio is zero
// or all but zero. In the next three, rounding spoils the doubt about the average. In the rest, the
// ratio is small, and the inverse is from one that isn't near enough.
test "the quick fit matches the first fit where its own error is hard to estimate" {
  made = each(
    as_recorded(augment(44, 9, 2, 4, 8), 44),
    as_recorded(breed(79, 1, 1, 8), 79),
    as_recorded(augment(26_882, 4, 1, 1, 8), 26_882),
    as_recorded(augment(89, 26, 2, 1, 8), 89),
    as_recorded(scatter(48_210, 94, 29, 8), 48_210),
    as_recorded(scatter(1233, 1025, 352, 8), 1233),
    as_recorded(replicate(15, 77, 91, 2, 8), 15),
    as_recorded(replicate(377, 77, 48, 3, 8), 377),
  )

  _ = compared(made, each(Detail.all))
}

// The first round isn't solved far, and here it gets the sign of a tiny excess wrong. The search
// then creeps up on that round's ratio, and the two rounds' slope is nonsense.
test "the quick fit matches the first fit where a rough round makes a false bracket" {
  set_time_limit(120s)
  _ = compared(two_farms(1_001_764, 80, 25, 15, 8), :summary)
}

// Giving up on them all would pass the tests above, and be twenty times as slow.
test "the quick fit takes most traces, sightings, skewed values, scores and slips itself" {
  (detail, taken) = each((Detail.summary, 8), (Detail.merits, 7))
  expect compared(as_recorded(breed(1, 24, 60, 8), 1), detail) == taken
}

test "good soil or a lucky year changes no variety's merit in the quick fit" (
  seed: u32,
  shape: Shape,
  soil: [i8; 8],
  weather: [i8; 4],
) {
  var made = shape.make(seed, 4, 12)
  field_book = parse(as_csv(made))
  before = fit_group(field_book, Layout(field_book), 0, min_rounds, :merits)
  for edit plot in made {
    luck = F64(soil[plot.block]) + F64(weather[plot.year])
    for edit value in plot.values { value = value.map(number => number + luck) }
  }

  for k, after in quick_fits(parse(as_csv(made)), :merits) {
    some(:settled(a)) = after?.outcome else continue
    :settled(b) = before[k].outcome else panic("it should have settled before too")
    expect a.repeatability.is_near(b.repeatability, 1e-6)
    for at, merit in b.merits.list() {
      expect (a.merits.get(at)?.effect else 0.0).is_near(
        merit?.effect else 0.0,
        1e-5 * b.plot_spread,
      )
    }
  }
}

// Two varieties have three blocks to themselves, and one plot ties those to the rest.
fn barely_linked(take made: List<MadeUpPlot>, repeats: Size) -> List<MadeUpPlot> {
  for at in 0..6 * repeats {
    made.push(MadeUpPlot { ..made[at % made.size], variety: 1000 + at % 2, block: 100 + at % 3 })
  }

  made.push(MadeUpPlot { ..made[0], block: 100 })
  made
}

test "the quick fit matches the first fit where a few blocks are barely linked" (
  seed: u32,
  repeats: Seedlings,
) {
  _ = compared(barely_linked(breed(seed, 6, 30, 8), repeats), :merits)
}

// Two of these traits have almost no noise, which is beyond the inverse's precision.
test "the quick fit takes ordinary traits itself, in units of any size" {
  var made = breed(1, 24, 60, 8)
  unit = each(1.0, 1e-60, 1e60)
  for edit plot in made {
    for edit value in plot.values { value = value.map(number => unit * (number + 1000.0)) }
  }

  expect compared(made, each(Detail.all)) == 6
}

test "the quick fit gives up on numbers whose squares don't fit, and on a trait that doesn't vary" {
  var made = breed(1, 4, 10, 8)
  (unit, offset) = each((1e-200, 0.0), (1e200, 0.0), (0.0, 0.3), (1e-4, 1e12))
  for edit plot in made {
    for edit value in plot.values { value = value.map(number => unit * number + offset) }
  }

  expect compared(made, :merits) == 0
}

test "a trait's quick fit is exactly the same in any lane, beside any traits" (
  seed: u32,
  detail: Detail,
) {
  text = as_csv(breed(seed, 5, 10, 11))
  for column, fit in quick_fits(parse(text), detail) {
    expect quick_fits(parse_only(text, [column]), detail) == [fit]
  }
}

test "with many blocks, each trait gets the quick fit or else the first, and few rounds still count" {
  field_book = parse(as_csv(breed(1, 60, 40, 8)))
  (layout, quick) = (Layout(field_book), quick_fits(field_book, :merits))
  first = fit_group(field_book, layout, 0, 50, :merits)
  expect quick.has(none) and quick.any(each => each is not none)
  expect fit_traits(field_book, 50, :merits) == List.filled_by(8, k => quick[k] else first[k])
  expect fit_traits(field_book, 2, :merits) == fit_group(field_book, layout, 0, 2, :merits)
}

// Two varieties grow in every block, so the textbook reliability is (1 - 1 / F) / 2. With F near 1,
// the inverse's rounding moves that by over a millionth, unless the quick fit sees it coming.
test "two large checks that barely differ get the textbook reliability, or no quick fit" {
  set_time_limit(120s)
  (blocks, statistics) = (500, List.filled_by(8, k => 1.0 + 0.002 * 1.5.powi(8 + k)))
  made = List.filled_by(2 * blocks, at => MadeUpPlot {
    variety: at % 2,
    block: at / 2,
    year: 0,
    values: statistics.map(statistic => {
      lead = (statistic / F64(blocks - 1)).sqrt() + if at % 4 == 1 { 1.0 } else { -1.0 }
      if at % 2 == 1 { lead } else { 0.0 }
    }),
  })

  for k, quick in quick_fits(parse(as_csv(made)), :merits) {
    expect quick is none
      or (quick?.outcome is some(:settled(found))
        and found.merits.get(0) is some(merit)
        and merit.reliability.is_near((1.0 - 1.0 / statistics[k]) / 2.0, 1e-6))
  }
}
