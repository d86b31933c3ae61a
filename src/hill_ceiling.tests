import ./groundwork { Groundwork }
import ./hill_equations { play_round }
import ./hill_tally { HillLayout, HillTally }
import ./lanes { width }
import ./layout { Layout }
import ./likelihood { Likelihood }
import ./made_up { Shape, as_csv, as_recorded, measured, on_hills, parse }
import ./plain { model_of }
import ./tally { Batch }

type Count = Int where 1 <= it <= 4
type Step = Int where 0 <= it <= 14

fn ratios_at(steps: (Step, Step)) -> Ratios {
  [merit, spot] = [steps.0, steps.1].map(step => if step == 0 {
    0.0
  } else {
    4999.0 / 3.0.powi(14 - step)
  }) else panic("there are two")

  Ratios { merit, spot }
}

test "a ceiling meets the likelihood at each probe, and is never below it" (
  seed: u32,
  shape: Shape,
  count: Count,
  probes: [(Step, Step); 4],
  corners: [(Step, Step); 2],
) {
  made = on_hills(as_recorded(shape.make(seed, 3, count), seed))
  field_book = parse(as_csv(made))
  layout = Layout(field_book)
  var batch = Batch(field_book, 0)
  ground = Groundwork(layout, edit batch)
  hill_layout = HillLayout(field_book, layout)
  tally = HillTally(layout, hill_layout, batch)
  places = probes.map(steps => ratios_at(steps))
  rounds =
    places.map(at => play_round(ground, hill_layout, tally, [at.merit; width], [at.spot; width]))

  // The larger regions are cut off by the edge of the range.
  low = ratios_at(corners[0])
  region = Region(low, low.plus(ratios_at(corners[1]), 1.5))
  for k in 0..width {
    plots = measured(field_book, made, k)
    if model_of(plots) is none { continue }
    (outline, likelihood) = (HillOutline(ground, hill_layout, tally, k), Likelihood(plots))
    offset = outline.read(rounds[0], k, places[0]).height
      - likelihood.at(places[0].merit, places[0].spot).log
    var ceiling = HillCeiling(outline)
    for i, at in places {
      reading = ceiling.outline.read(rounds[i], k, at)
      ceiling.add(rounds[i], k, reading, 0.0)
      expect reading.height.is_near(offset + likelihood.at(at.merit, at.spot).log, 1e-7)
      expect ceiling.near(at).at(at).is_near(reading.height, 1e-7)
    }

    for corner in region.corners() {
      for share in [1.0, 0.5, 0.01] {
        at = low.plus(corner.minus(low), share)
        least = offset + likelihood.at(at.merit, at.spot).log - 1e-7
        expect ceiling.near(at).at(at) >= least and ceiling.near(corner).over(region) >= least
      }
    }
  }
}
