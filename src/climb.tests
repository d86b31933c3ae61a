import ./ratios { max_total }

// Climbs from `start`, and returns where it settles.
fn peak_of(start: Ratios, read: fn(Ratios) -> Reading) -> Ratios {
  var climb = Climb(Gauge { most_harvests: 2.0, most_hills: 2.0 }, start)
  loop {
    if climb.peak() is some(peak) { return peak.at }
    expect climb.rounds < 50
    climb.advance(read(climb.wanted))
  }
}

// The likelihood of a balanced trial, with two hills of each variety and two harvests of each hill.
// Its peak is at `truth`, if that's in the range.
fn balanced(truth: Ratios, at: Ratios) -> Reading {
  // Each stratum's variance grows with the ratios at these rates.
  strata = [
    (9.0, Ratios { merit: 4.0, spot: 2.0 }),
    (3.0, Ratios { merit: 0.0, spot: 2.0 }),
    (12.0, Ratios { merit: 0.0, spot: 0.0 }),
  ]

  noise =
    strata.sum(((count, rates)) => count * (1.0 + rates.dot(truth)) / (1.0 + rates.dot(at))) / 24.0
  var height = 0.0, slope = Ratios { merit: 0.0, spot: 0.0 }
  for (count, rates) in strata {
    variance = 1.0 + rates.dot(at)
    height -= count * (noise * variance).ln() / 2.0
    slope = slope.plus(
      rates,
      count * ((1.0 + rates.dot(truth)) / variance / noise - 1.0) / variance / 2.0,
    )
  }

  Reading { at, height, slope }
}

fn any_ratios() -> Ratios {
  Ratios { merit: each(0.0, 0.01, 2.0, 4000.0), spot: each(0.0, 0.3, 5000.0) }
}

test "a climb finds a peak from anywhere, and one with no merit or no spot exactly" {
  truth = any_ratios()
  found = peak_of(any_ratios(), at => balanced(truth, at))
  expect found.shares().0.is_near(truth.shares().0, 1e-8)
  expect found.shares().1.is_near(truth.shares().1, 1e-8)
  expect (found.merit == 0.0, found.spot == 0.0) == (truth.merit == 0.0, truth.spot == 0.0)
}

test "a climb stops at the edge of the range" {
  start = any_ratios()
  expect peak_of(start, at => balanced(Ratios { merit: -0.3, spot: 1.0 }, at)).merit == 0.0
  expect peak_of(start, at => balanced(Ratios { merit: 1.0, spot: -0.3 }, at)).spot == 0.0
  found = peak_of(start, at => balanced(Ratios { merit: 1e9, spot: 1e9 }, at))
  expect (found.merit + found.spot).is_near(max_total, 1e-9)
    and found.merit > 0.0
    and found.spot > 0.0
}

test "a climb reaches a merit of 0 even if the likelihood has neither slope nor curvature there" {
  found = peak_of(Ratios { merit: 1.0, spot: 3.0 }, at => {
    off = at.merit + at.spot - 2.0
    Reading {
      at,
      height: -at.merit.powi(3) - off * off,
      slope: Ratios { merit: -3.0 * at.merit.powi(2) - 2.0 * off, spot: -2.0 * off },
    }
  })

  expect found.merit == 0.0 and found.spot.is_near(2.0, 1e-8)
}
