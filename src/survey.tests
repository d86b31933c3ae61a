import ./ceiling { Kind, penalty_change }

// `weight` contrasts, each of whose variance is 1 + plots * ratio times the noise's, and the mean
// of their squares. With no plots, they're the repeats.
data Contrasts { plots: F64, weight: F64, square: F64 }

fn probe_of(all: [Contrasts], ratio: F64) -> Probe {
  kinds = all.map(each => Kind { plots: each.plots, weight: each.weight })
  squares = all.sum(each => each.weight * each.square / (1.0 + each.plots * ratio))
  seen =
    all.sum(each => each.weight * each.square * each.plots / (1.0 + each.plots * ratio).powi(2))
  predicted = all.sum(each => each.weight * each.plots / (1.0 + each.plots * ratio))
  excess = squares / all.sum(each => each.weight) * predicted / seen - 1.0
  Probe { ratio, excess, penalty: penalty_change(kinds, 0.0, ratio), squares, seen, kinds }
}

fn climbed(all: [Contrasts], take search: Search) -> Search {
  while not search.is_settled { search.advance(probe_of(all, search.ratio).excess) }
  search
}

// Returns the survey from the peak that the search climbs, and how many probes it wanted.
fn surveyed(all: [Contrasts], search: Search) -> (Survey, Int) {
  outline = Outline {
    freedom: all.sum(each => each.weight),
    least_squares: all[0].weight * all[0].square,
    most_plots: all[all.size - 1].plots,
  }

  var survey = Survey(outline, probe_of(all, climbed(all, search).ratio)), count = 0
  while survey.wanted() is some(ratio) {
    survey.add(probe_of(all, ratio))
    count += 1
  }

  (survey, count)
}

test "a balanced trial needs no probes, wherever its peak is" {
  all = [
    Contrasts { plots: 0.0, weight: 300.0, square: 1.0 },
    Contrasts { plots: 4.0, weight: 99.0, square: each(0.0, 0.5, 1.1, 9.0, 1e9) },
  ]

  (survey, count) = surveyed(all, Search(1.0))
  expect count == 0 and not survey.has_rival and survey.choice().between is none
}

// Each kind of variety makes a peak of its own. In a large trial they're very narrow.
test "the highest of three peaks is found from any of them, and its search leads there" {
  (seedlings, veterans, low, high) =
    each((20.0, 20.0, 0.0, 0.0), (18.0, 30.0, 0.008, 0.01), (30.0, 30.0, 5.0, 6.0))
  size = each(1.0, 1e4)
  all = [
    Contrasts { plots: 0.0, weight: 1000.0 * size, square: 1.0 },
    Contrasts { plots: 1.0, weight: size, square: seedlings },
    Contrasts { plots: 1e3, weight: size, square: veterans },
    Contrasts { plots: 1e6, weight: 2.0 * size, square: 0.1 },
  ]

  best = surveyed(all, each(Search.between(0.0, 1e-9), Search(0.005), Search(3.0))).0.choice()
  expect low <= best.ratio <= high
  if best.between is some((from, to)) {
    again = climbed(all, Search.between(from, to))
    expect again.ratio == best.ratio and again.rounds <= 6
  }
}
