// What's the same about a trait with hills at all ratios, and its likelihood in a round.
//
// As in ceiling.stet, the height is -(penalty + freedom * log(squares)) / 2. The penalty has a part
// that it would have even if the blocks and years were known, and a part for estimating them.
import ./ceiling { Kind, kinds_of, penalty_change }
import ./climb { Reading }
import ./groundwork { Groundwork }
import ./hill_equations { HillRound }
import ./hill_tally { HillLayout, HillTally }
import ./ratios { Gauge, Ratios }
import ./analysis { whole }

// The varieties whose hills have the same numbers of plots.
data Profile { varieties: F64, hills: List<Kind> }

pub type HillOutline {
  pub readonly freedom: F64,
  pub readonly field_rank: F64,
  pub readonly hill_count: F64,
  pub readonly gauge: Gauge,
  hills: List<Kind>,
  profiles: List<Profile>,
}

pub fn HillOutline.new(
  ground: Groundwork,
  hill_layout: HillLayout,
  tally: HillTally,
  k: Size,
) -> HillOutline {
  // `all` and `own` count hills by their numbers of plots.
  var all = List<F64>(), own = List<Int>(), profiles = Map<List<Int>, Int>()
  for variety in 0..ground.layout.variety_count {
    own.clear()
    for crop in tally.crops[
      hill_layout.first_hills[variety]..hill_layout.first_hills[variety + 1]
    ] {
      plots = whole(crop.plots[k])
      if plots == 0 { continue }
      own.grow_to(plots + 1, 0)
      own[plots] += 1
      all.grow_to(plots + 1, 0.0)
      all[plots] += 1.0
    }

    profiles.increment(own)
  }

  HillOutline {
    freedom: ground.freedom(k),
    field_rank: F64(ground.analyses[k].field_rank),
    hill_count: all.sum(),
    gauge: Gauge {
      most_harvests: F64(all.size - 1),
      most_hills: F64(profiles.map((hills, _) => hills.sum()).max() else 0),
    },
    hills: kinds_of(all),
    profiles: profiles.map((hills, varieties) => Profile {
      varieties: F64(varieties),
      hills: kinds_of(hills.map(count => F64(count))),
    }),
  }
}

// The penalty if the blocks and years were known.
pub fn HillOutline.known_penalty(self, at: Ratios) -> F64 {
  penalty_change(@hills, 0.0, at.spot) + @profiles.sum(profile => {
    weight = profile.hills.sum(kind => kind.weight * kind.plots / (1.0 + kind.plots * at.spot))
    profile.varieties * (1.0 + weight * at.merit).ln()
  })
}

// What estimating them added to it in lane k.
pub fn field_penalty(round: HillRound, k: Size) -> F64 {
  round.field.pivots.sum(pivot => pivot[k].ln())
}

// Takes a round in which lane k was at these ratios.
pub fn HillOutline.read(self, round: HillRound, k: Size, at: Ratios) -> Reading {
  squares = round.field.residual_squares[k]
  noise = squares / @freedom
  Reading {
    at,
    height: -(@known_penalty(at) + field_penalty(round, k) + @freedom * squares.ln()) / 2.0,
    slope: Ratios {
      merit: (round.merits.seen[k] / noise - round.merits.predicted[k]) / 2.0,
      spot: (round.spots.seen[k] / noise - round.spots.predicted[k]) / 2.0,
    },
  }
}
