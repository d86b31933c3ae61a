import ./lanes { width }
import ./layout { Layout }
import ./likelihood { Likelihood }
import ./made_up { Shape, as_csv, measured, on_hills, parse }
import ./plain { Model, indicators, model_of }
import ./tally { Batch }

type Few = Int where 1 <= it <= 3
type Power = Int where -4 <= it <= 4

test "a round has the textbook's merits and reliabilities, and the likelihood's slopes" (
  seed: u32,
  shape: Shape,
  size: (Few, Few),
  powers: (Power, Power),
) {
  made = on_hills(shape.make(seed, size.0, size.1))
  field_book = parse(as_csv(made))
  layout = Layout(field_book)
  var batch = Batch(field_book, 0)
  ground = Groundwork(layout, edit batch)
  hill_layout = HillLayout(field_book, layout)
  (merit, spot) = (4.0.powi(powers.0), 4.0.powi(powers.1))
  round = play_round(
    ground,
    hill_layout,
    HillTally(layout, hill_layout, batch),
    [merit; width],
    [spot; width],
  )
  for k in 0..width {
    plots = measured(field_book, made, k)
    model = Model { ..model_of(plots) else continue, hills: indicators(plots, plot => plot.hill) }
    expected = model.solve(merit, spot)
    for variety, effect in expected.merits {
      own = round.evidence[variety]
      expect (merit * own.pull[k]).is_near(effect / ground.scale[k], 1e-8)
      expect (merit * own.information[k]).is_near(expected.reliabilities[variety], 1e-8)
    }

    (likelihood, noise) = (Likelihood(plots), round.field.residual_squares[k] / ground.freedom(k))
    expect (noise * ground.scale[k].powi(2) / likelihood.at(merit, spot).noise).is_near(1.0, 1e-9)
    for (spread, across, up) in [
      (round.merits, 1e-4 * merit, 0.0),
      (round.spots, 0.0, 1e-4 * spot),
    ] {
      rise =
        likelihood.at(merit + across, spot + up).log - likelihood.at(merit - across, spot - up).log
      expect ((across + up) * (spread.seen[k] / noise - spread.predicted[k])).is_near(rise, 1e-10)
    }
  }
}
