// Shares out next season's plots among the best varieties.
import ./ranking { Standing, begins_with }
import ./results { Percent, PlotCount }

pub data Budget {
  available: Size,
  each: PlotCount,  // what any variety on the shortlist needs
  extra: Size,      // what one that needs more plots gets on top of that
  min_reliability: Percent,
}

pub table Verdict  | words: Str {
  proven           | "promising"
  needs_more_plots | "promising, needs more plots"
  not_promising    | "not above average"
}

pub fn judge(standing: Standing, min_reliability: Percent) -> Verdict {
  if standing.score <= 0 { return :not_promising }
  if standing.reliability < min_reliability { :needs_more_plots } else { :proven }
}

spec fn is_above_average(standing: Standing) -> Bool { standing.score > 0 }

spec fn full_share(standing: Standing, budget: Budget) -> Int {
  budget.each + if standing.reliability < budget.min_reliability { budget.extra } else { 0 }
}

// The shortlist is the top of the ranking. Returns the plots for each variety in `order`, which are
// 0 if it isn't grown.
pub fn allot(standings: [Standing], order: [Size], budget: Budget) -> List<Size> {
  proved require begins_with(order, standings)
  claim never panics

  // The shortlist never uses more plots than there are.
  claim result.size == order.size and result.sum() <= budget.available

  // No plot goes to a variety that isn't above average, and none gets too few or too many.
  claim every i, plots in result {
    if plots > 0 {
      i < standings.size
        and is_above_average(standings[i])
        and budget.each <= plots <= full_share(standings[i], budget)
    }
  }

  // A variety only gets plots if all those above it have their full shares.
  claim every i in 0..standings.size {
    every above in 0..i {
      if result[i] > 0 { result[above] == full_share(standings[above], budget) }
    }
  }

  // One only gets part of its share because the plots ran out.
  claim every i, standing in standings {
    if 0 < result[i] < full_share(standing, budget) { result.sum() == budget.available }
  }

  // The list doesn't stop while the next variety is above average and there's room for it.
  claim every i, standing in standings {
    if result[i] == 0
        and is_above_average(standing)
        and (every above in 0..i { result[above] > 0 }) {
      budget.available - result.sum() < budget.each
    }
  }

  var allotted = List<Size>.filled(order.size, 0), left = budget.available
  for at, standing in standings {
    if left < budget.each { break }
    plots = match judge(standing, budget.min_reliability) {
      :proven => budget.each
      :needs_more_plots => min(budget.each + budget.extra, left)
      :not_promising => break
    }

    allotted[at] = plots
    left -= plots
  }

  allotted
}
