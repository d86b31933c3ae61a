import ./trial

fn fit_first(text: Str, max_rounds: Int = 50) -> Fit {
  fit_traits(trial.parse("variety,block,year,yield\n{text}"), [0], max_rounds)[0]
}

fn settled(fit: Fit) -> Estimates {
  :settled(estimates) = fit.outcome else panic("the trait should have settled")
  estimates
}

fn merit_of(estimates: Estimates, variety: Size) -> Merit {
  estimates.merits[variety] else panic("the variety should have a merit")
}

// The mean squares are 32 for varieties and 2 for noise, so merit's variance is (32 - 2) / 2.
const balanced = "a,n,1,11\nb,n,1,13\nc,n,1,18\na,s,1,13\nb,s,1,19\nc,s,1,22\n"

test "a balanced trial gives the textbook analysis of variance" {
  estimates = settled(fit_first(balanced))
  expect estimates.average.is_near(16.0, 1e-9)
  expect estimates.repeatability.is_near(15.0 / 17.0, 1e-9)
  expect estimates.spread.is_near(15.0.sqrt(), 1e-9)
  expect merit_of(estimates, 2).effect.is_near(4.0 * 15.0 / 16.0, 1e-9)
  expect estimates.blocks[1].effect is some(south) and south.is_near(2.0, 1e-9)
}

test "a trait that can't settle says why" {
  expect fit_first("a,n,1,\nb,n,1,NA\n") == Fit { plots: 0, outcome: :unsettled(:never_measured) }
  expect fit_first("a,n,1,1\na,n,1,2\nb,s,1,5\nb,s,1,7\n").outcome == :unsettled(:no_comparison)
  expect fit_first("a,n,1,1\nb,n,1,2\nc,n,1,5\n").outcome == :unsettled(:no_repeats)
  expect fit_first("a,n,1,0\nb,n,1,0\na,s,1,0\nb,s,1,0\n").outcome == :unsettled(:no_variation)
  expect fit_first("a,n,1,.1\nb,n,1,.1\na,s,1,.7\nb,s,1,.7\n").outcome == :unsettled(:no_variation)
  expect fit_first("{balanced}a,n,2,14\nb,n,2,15\n", 1).outcome == :unsettled(:out_of_rounds)
}

test "with no noise merits are kept, and with only noise they're all zero" {
  exact = settled(fit_first("a,n,1,1\nb,n,1,3\na,s,1,11\nb,s,1,13\n"))
  expect exact.repeatability > 0.9999 and merit_of(exact, 1).effect.is_near(1.0, 1e-4)

  noisy = settled(fit_first("a,n,1,1\nb,n,1,3\na,s,1,13\nb,s,1,11\n"))
  expect noisy.repeatability == 0.0 and merit_of(noisy, 1).effect == 0.0
}

test "the same lead counts for less on fewer plots" {
  estimates = settled(fit_first("{balanced}d,n,1,18\ne,n,1,18\ne,n,1,18\ne,n,1,18\n"))
  (thin, thick) = (merit_of(estimates, 3), merit_of(estimates, 4))
  expect 0.0 < thin.effect < thick.effect and thin.reliability < thick.reliability
}

test "two alike checks with many plots don't hide the differences between seedlings" {
  var text = "check1,n,1,1\ncheck1,n,1,-1\ncheck2,n,1,1\ncheck2,n,1,-1\n".repeat(100)
  for seedling in 0..40 {
    merit = if seedling % 2 == 0 { 2 } else { -2 }
    text.add("s{seedling},n,1,{merit + 1}\ns{seedling},n,1,{merit - 1}\n")
  }

  expect settled(fit_first(text)).repeatability > 0.7
}

test "blocks that each have one year get no effects, but the varieties do" {
  estimates = settled(fit_first(balanced.replace("s,1", "s,2")))
  expect estimates.blocks == List.filled(2, FieldEffect { plots: 3, effect: none })
  expect estimates.years == estimates.blocks
  expect merit_of(estimates, 2).effect.is_near(3.75, 1e-9)
}

test "the units don't matter, however large or small" {
  exponent = each("e-300", "e-9", "e298")
  estimates = settled(fit_first(balanced.replace("\n", "{exponent}\n")))
  expect estimates.repeatability.is_near(15.0 / 17.0, 1e-9)
  expect (merit_of(estimates, 2).effect / estimates.average).is_near(3.75 / 16.0, 1e-9)
}
