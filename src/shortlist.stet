// Shares out next season's plots among the checks and the best varieties.
import ./ranking { Criterion, Standing, begins_with, rank, row_order }
import ./results { Percent, PlotCount }
import ./trial { Trial }

pub data Budget {
  available: Size,
  each: PlotCount,  // what any variety on the shortlist needs
  extra: Size,      // what one that needs more plots gets on top of that
  min_reliability: Percent,
  checks: Set<Size> = Set(),  // the varieties that are always grown
}

// A row for each variety, in `order`, and the plots that it's allotted. The first rows are those of
// the `standings`, and the rest are of varieties that couldn't be ranked.
pub type Shortlist {
  pub readonly budget: Budget,
  pub readonly standings: List<Standing>,
  pub readonly order: List<Size>,
  pub readonly allotted: List<Size>,
}
  claim begins_with(@order, @standings) and @allotted.size == @order.size

  // It never uses more plots than there are.
  claim @allotted.sum() <= @budget.available

  // It leaves out no check: each has a row, with `each` plots.
  claim every check in @budget.checks {
    @order.find(check) is some(row) and @allotted.get(row) == @budget.each
  }

// Returns none if the checks alone don't fit.
pub fn Shortlist.new(field_book: Trial, criteria: [Criterion], budget: Budget) -> Shortlist? {
  proved require every check in budget.checks { check < field_book.varieties.size }

  // The ranking comes from the trial and the criteria alone, and `allot` shares out the plots.
  claim last allot(standings, order, shared) returned allotted
    and standings == rank(field_book, criteria)
    and identical(shared, budget)
    and result?.allotted == allotted
    and if result is some(list) {
      (list.standings, list.order) == (standings, order) and identical(list.budget, budget)
    }

  standings = rank(field_book, criteria)
  order = row_order(field_book, standings)
  allotted = try allot(standings, order, budget)
  prove every check in budget.checks { order.has(check) }
  Shortlist { budget, standings, order, allotted }
}

pub table Verdict  | words: Str {
  check            | "check"
  proven           | "promising"
  needs_more_plots | "promising, needs more plots"
  not_promising    | "not above average"
}

pub fn judge(standing: Standing, budget: Budget) -> Verdict {
  if budget.checks.has(standing.variety) { return :check }
  if standing.score <= 0 { return :not_promising }
  if standing.reliability < budget.min_reliability { :needs_more_plots } else { :proven }
}

spec fn is_above_average(standing: Standing) -> Bool { standing.score > 0 }

spec fn full_share(standing: Standing, budget: Budget) -> Int {
  if budget.checks.has(standing.variety) { return budget.each }
  budget.each + if standing.reliability < budget.min_reliability { budget.extra } else { 0 }
}

spec fn check_share(variety: Size, budget: Budget) -> Int {
  if budget.checks.has(variety) { budget.each } else { 0 }
}

// Gives the checks their plots, and the other varieties none.
fn allot_checks(order: [Size], budget: Budget) -> List<Size>? {
  claim never panics
  claim (result is none)
    == (order.count(variety => budget.checks.has(variety)) * budget.each > budget.available)
  claim if result is some(grow) {
    grow.size == order.size
      and grow.sum() <= budget.available
      and every i, variety in order { grow[i] == check_share(variety, budget) }
  }

  var allotted = List<Size>(), left = budget.available
  for at, variety in order {
    invariant allotted.sum() == order[..at].count(each => budget.checks.has(each)) * budget.each

    plots = if budget.checks.has(variety) { budget.each } else { 0 }
    if plots > left { return none }
    allotted.push(plots)
    left -= plots
  }

  allotted
}

// The shortlist is the checks, and the top of the ranking without them. Returns the plots for each
// variety in `order`, which are 0 if it isn't grown, or none if the checks alone don't fit.
pub fn allot(standings: [Standing], order: [Size], budget: Budget) -> List<Size>? {
  proved require begins_with(order, standings)
  claim never panics
  claim (result is none)
    == (order.count(variety => budget.checks.has(variety)) * budget.each > budget.available)

  // The shortlist never uses more plots than there are.
  claim if result is some(grow) { grow.size == order.size and grow.sum() <= budget.available }

  // Each check is grown, on exactly `each` plots.
  claim if result is some(grow) {
    every i, variety in order {
      if budget.checks.has(variety) { grow[i] == budget.each }
    }
  }

  // No other variety is grown unless it's above average, and none gets too few plots or too many.
  claim if result is some(grow) {
    every i, variety in order {
      if grow[i] > 0 and not budget.checks.has(variety) {
        i < standings.size
          and is_above_average(standings[i])
          and budget.each <= grow[i] <= full_share(standings[i], budget)
      }
    }
  }

  // It only gets plots if all those above it have their full shares.
  claim if result is some(grow) {
    every i, standing in standings {
      if grow[i] > 0 and not budget.checks.has(standing.variety) {
        every above in 0..i { grow[above] == full_share(standings[above], budget) }
      }
    }
  }

  // One only gets part of its share because the plots ran out.
  claim if result is some(grow) {
    every i, standing in standings {
      if 0 < grow[i] < full_share(standing, budget) { grow.sum() == budget.available }
    }
  }

  // The list doesn't stop while the next variety is above average and there's room for it.
  claim if result is some(grow) {
    every i, standing in standings {
      if grow[i] == 0 and is_above_average(standing) and grow[..i].all(plots => plots > 0) {
        budget.available - grow.sum() < budget.each
      }
    }
  }

  var allotted = try allot_checks(order, budget), left = budget.available - allotted.sum()
  for at, standing in standings {
    invariant allotted.size == order.size and 0 <= left == budget.available - allotted.sum()
    invariant every i in at..order.size { allotted[i] == check_share(order[i], budget) }
    invariant every i in 0..at {
      budget.each <= allotted[i] <= full_share(standings[i], budget)
        and (left == 0 or allotted[i] == full_share(standings[i], budget))
    }

    if left < budget.each { break }
    plots = match judge(standing, budget) {
      :check => continue
      :proven => budget.each
      :needs_more_plots => min(budget.each + budget.extra, left)
      :not_promising => break
    }

    allotted[at] = plots
    left -= plots
  }

  allotted
}
