// The first fit, so called because the other two were added to it. It fits traits eight at a time,
// one in each lane, and round after round until each has settled. It takes any trait, but finds no
// spot, and quick_fit.stet is faster for most trials that have many blocks.
import ./analysis { Lane, can_be_fitted, start, whole }
import ./ceiling { Outline, Probe, kinds_of, penalty_change }
import ./equations { Evidence, Field, solve_field, weigh_varieties }
import ./groundwork { Groundwork }
import ./lanes { Lanes, plus, plus_product, width, zeros }
import ./layout { Layout }
import ./matrix { Matrix }
import ./results { Detail, Fit }
import ./search { Search, shows_settled }
import ./survey { Survey }
import ./tally { Batch, measured_plots }
import ./trial { Trial }

// Returns a fit for each of the group's traits.
pub fn fit_group(
  field_book: Trial,
  layout: Layout,
  group: Size,
  max_rounds: Int,
  detail: Detail,
) -> List<Fit> {
  // Each trait's fit is its own lane's, after the rounds that were allowed.
  claim before Batch.new(_, asked) { asked == group }
  claim before Fitter.settle(_, rounds) { rounds == max_rounds }
  claim before Fitter.fit(_, _, _) { Fitter.settle.calls.size == 2 }
  claim every k, own in result {
    any Fitter.fit(_, lane, _) returned found { lane == k and identical(found, own) }
  }

  var fitter = Fitter(layout, Batch(field_book, group))
  fitter.settle(max_rounds)
  fitter.move_to_highest_peaks()
  fitter.settle(max_rounds)
  List.filled_by(field_book.traits_in(group).size, k => fitter.fit(k, detail))
}

type Fitter {
  ground: Groundwork,
  lanes: List<Lane>,
  surveys: List<Survey?> = [],  // by lane, for those whose first search settled
  // What the latest round found.
  field: Field,
  evidence: List<Evidence>,
}
  claim @lanes.size == width
  claim every k in 0..width {
    (@lanes[k] is :searching(_)) == can_be_fitted(@ground.analyses[k])
  }

fn Fitter.new(layout: Layout, take batch: Batch) -> Fitter {
  claim identical(result.ground.samples, (old batch).samples)
    and identical(result.ground.layout, layout)

  ground = Groundwork(layout, edit batch)
  Fitter {
    lanes: ground.analyses.map(analysis => start(analysis)),
    ground,
    field: Field { effects: [], inverse: Matrix.new(0), pivots: [], residual_squares: zeros },
    evidence: List.filled(layout.variety_count, Evidence { pull: zeros, information: zeros }),
  }
}

spec fn are_within(lanes: [Lane], max_rounds: Int) -> Bool {
  every lane in lanes {
    if lane is :searching(each) { each.rounds <= max(max_rounds, 0) }
  }
}

fn is_moving(lane: Lane, max_rounds: Int) -> Bool {
  lane is :searching(each) and not each.is_settled and each.rounds < max_rounds
}

// A lane that has settled keeps its ratio, so the rounds that others need just repeat its last.
fn Fitter.settle(edit self, max_rounds: Int) {
  proved require are_within(@lanes, max_rounds)

  // No search gets more rounds than are allowed, and none is given up on while some are left.
  claim every lane in @lanes {
    if lane is :searching(each) {
      each.rounds <= max(max_rounds, 0) and (each.is_settled or each.rounds >= max_rounds)
    }
  }

  while @lanes.any(lane => is_moving(lane, max_rounds)) {
    invariant are_within(@lanes, max_rounds)

    var ratio = zeros
    for k, lane in @lanes {
      if lane is :searching(each) { ratio[k] = each.ratio }
    }

    @field = solve_field(@ground.layout, @ground.counts, @ground.sums, ratio, @ground.floors)
    weigh_varieties(@ground.layout, @ground.counts, @ground.sums, ratio, @field, edit @evidence)
    spread = spreads(@evidence)
    for k in 0..width {
      if not is_moving(@lanes[k], max_rounds) { continue }
      excess = @excess(k, @field, spread)
      if edit @lanes[k] is :searching(each) { each.advance(excess) }
    }
  }
}

// Starts a new search for each trait that has settled, but not on the peak that's to be chosen.
fn Fitter.move_to_highest_peaks(edit self) {
  claim every k, lane in @lanes {
    identical(lane, (old @lanes)[k]) or (lane is :searching(each) and each.rounds == 0)
  }

  @surveys = @survey()
  for k in 0..width {
    if @surveys[k]?.choice().between is some((low, high)) and edit @lanes[k] is :searching(each) {
      each = Search.between(low, high)
    }
  }
}

// The probes leave the latest round as it is, and don't count as rounds.
fn Fitter.survey(self) -> List<Survey?> {
  spread = spreads(@evidence)
  var surveys = List<Survey?>.filled_by(width, k => {
    :searching(each) = @lanes[k] else return none
    if not each.is_settled { return none }
    Survey(@outline(k), @probe(k, each.ratio, @field, @evidence, spread))
  })

  var evidence = List<Evidence>()
  while surveys.any(each => each?.wanted() is not none) {
    var ratio = zeros
    for k, each in surveys { ratio[k] = each?.wanted() else 0.0 }
    field = solve_field(@ground.layout, @ground.counts, @ground.sums, ratio, @ground.floors)
    evidence.grow_to(@ground.layout.variety_count, Evidence { pull: zeros, information: zeros })
    weigh_varieties(@ground.layout, @ground.counts, @ground.sums, ratio, field, edit evidence)
    spread_there = spreads(evidence)
    for k in 0..width {
      if edit surveys[k] is some(each) and each.wanted() is not none {
        each.add(@probe(k, ratio[k], field, evidence, spread_there))
      }
    }
  }

  surveys
}

fn Fitter.outline(self, k: Size) -> Outline {
  var most_plots = 0.0
  for plots in @ground.counts.varieties { most_plots = max(most_plots, plots[k]) }
  Outline {
    freedom: @ground.freedom(k),
    least_squares: @ground.analyses[k].full_squares,
    most_plots,
  }
}

fn Fitter.probe(
  self,
  k: Size,
  ratio: F64,
  field: Field,
  evidence: [Evidence],
  spread: (Lanes, Lanes),
) -> Probe {
  // A variety's information is its plots times its luck, less its leverage's share of that.
  var varieties = List<F64>(), weights = List<F64>()
  for variety, each in evidence {
    plots = @ground.counts.varieties[variety][k]
    if plots == 0.0 { continue }
    at = whole(plots)
    varieties.grow_to(at + 1, 0.0)
    weights.grow_to(at + 1, 0.0)
    varieties[at] += 1.0
    weights[at] += each.information[k] * (ratio + 1.0 / plots)
  }

  Probe {
    ratio,
    excess: @excess(k, field, spread),
    penalty: penalty_change(kinds_of(varieties), 0.0, ratio)
      + field.pivots.sum(pivot => pivot[k].ln()),
    squares: field.residual_squares[k],
    seen: spread.0[k],
    kinds: kinds_of(weights),
  }
}

// How far apart the varieties are, and how far they'd be expected to be, per unit of noise.
simd fn spreads(evidence: [Evidence]) -> (Lanes, Lanes) {
  var seen = zeros, predicted = zeros
  for each in evidence {
    seen = plus_product(seen, each.pull, each.pull)
    predicted = plus(predicted, each.information)
  }

  (seen, predicted)
}

fn Fitter.excess(self, k: Size, field: Field, spread: (Lanes, Lanes)) -> F64 {
  (seen, predicted) = spread
  field.residual_squares[k] / @ground.freedom(k) * predicted[k] / seen[k] - 1.0
}

fn Fitter.fit(self, k: Size, detail: Detail) -> Fit {
  // A trait has estimates just if it can be fitted and its search settled, and they're at that
  // ratio.
  claim (result.outcome is :settled(_))
    == (can_be_fitted(@ground.analyses[k]) and @lanes[k] is :searching(each) and each.is_settled)
  claim if (result.outcome, @lanes[k]) is (:settled(found), :searching(each)) {
    shows_settled(each.history, each.ratio)
      and identical(found.repeatability, each.ratio / (1.0 + each.ratio))
      and found.repeats >= 1
  }

  // That ratio is the one that its survey chose.
  claim if (result.outcome, @lanes[k]) is (:settled(_), :searching(each)) {
    @surveys.get(k) is some(some(own)) and own.has_chosen(each.ratio)
  }

  // Every number of plots is the plain count.
  claim result.plots == measured_plots(@ground.layout.places, @ground.samples, k, :all)
  claim if result.outcome is :settled(found) { @ground.has_exact_plots(k, detail, found) }

  Fit {
    plots: whole(@ground.counts.total[k]),
    outcome: match @lanes[k] {
      :searching(each) if each.is_settled => {
        if @surveys[k]?.choice().ratio != each.ratio { panic("a search ends on its survey's peak") }
        :settled(@ground.estimates(k, each.ratio, none, @field, @evidence, detail))
      }
      :searching(_) => :unsettled(:out_of_rounds)
      :stopped(obstacle) => :unsettled(obstacle)
    },
  }
}
