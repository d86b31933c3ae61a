// Shares out next season's plots among the best varieties.
import ./ranking { Standing }
import ./results { Percent, PlotCount }

pub data Budget {
  available: Size,
  each: PlotCount,  // what any variety on the shortlist needs
  extra: Size,      // what one that needs more plots gets on top of that
  min_reliability: Percent,
}

pub table Verdict  | words: Str {
  proven           | "promising"
  needs_more_plots | "promising, needs more plots"
  not_promising    | "not above average"
}

pub fn judge(standing: Standing, min_reliability: Percent) -> Verdict {
  if standing.score <= 0 { return :not_promising }
  if standing.reliability < min_reliability { :needs_more_plots } else { :proven }
}

spec fn is_above_average(standing: Standing) -> Bool { standing.score > 0 }

spec fn full_share(standing: Standing, budget: Budget) -> Int {
  budget.each + if standing.reliability < budget.min_reliability { budget.extra } else { 0 }
}

// The shortlist is the top of the ranking. Returns the plots for each variety on it, in order.
pub fn allot(standings: [Standing], budget: Budget) -> List<Size> {
  claim never panics

  // The shortlist never uses more plots than there are.
  claim result.sum() <= budget.available

  // No plot goes to a variety that isn't above average, and none gets too few or too many.
  claim result.size <= standings.size
  claim every i in 0..result.size {
    is_above_average(standings[i]) and budget.each <= result[i] <= full_share(standings[i], budget)
  }

  // Only the last can get less than its full share, and only because the plots ran out.
  claim every i in 0..result.size {
    result[i] == full_share(standings[i], budget)
      or (i == result.size - 1 and result.sum() == budget.available)
  }

  // The list doesn't stop while the next variety is above average and there's room for it.
  claim if result.size < standings.size and is_above_average(standings[result.size]) {
    budget.available - result.sum() < budget.each
  }

  var allotted = List<Size>(), left = budget.available
  for standing in standings {
    if left < budget.each { break }
    plots = match judge(standing, budget.min_reliability) {
      :proven => budget.each
      :needs_more_plots => min(budget.each + budget.extra, left)
      :not_promising => break
    }

    allotted.push(plots)
    left -= plots
  }

  allotted
}
