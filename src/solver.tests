import ./equations { solve_field, weigh_varieties }
import ./layout { Layout }
import ./made_up { as_csv, breed, parse }
import ./tally { Batch }

test "a round finds what the equations do when they're inverted in full" {
  field_book = parse(as_csv(breed(each(1, 2), each(3, 30), 12, 8)))
  ratio = [0.0, 0.001, 0.1, 0.5, 1.0, 2.0, 5.0, 10.0]

  layout = Layout(field_book)
  batch = Batch(field_book, 0)
  (counts, sums) = (batch.counts(layout), batch.sums(layout))
  field = solve_field(layout, counts, sums, ratio, List.filled(layout.level_count, [1e-9; width]))
  var expected =
    List.filled(layout.variety_count, equations.Evidence { pull: zeros, information: zeros })
  weigh_varieties(layout, counts, sums, ratio, field, edit expected)

  design = Design(layout) else panic("it's a small trial")
  var pools = Pools(design), solver = Solver(design)
  pools.fill(design, field_book.measurements, 0)
  solver.restart()
  solver.set_ratio(design, pools, ratio)
  doubt = solver.invert(design, pools)
  expect solver.solve(design, pools, 255, 1e-22) == 0

  (appraiser, kinds) = (Appraiser(design, pools, solver), solver.kinds(pools))
  for k in 0..width {
    scale = batch.scale[k]
    predicted = expected.sum(each => each.information[k])
    seen = expected.sum(each => each.pull[k].powi(2)) * scale * scale
    expect (solver.residual_squares[k] / scale / scale / field.residual_squares[k]).is_near(
      1.0,
      1e-8,
    )
    expect (solver.seen(design, pools)[k] / seen).is_near(1.0, 1e-8)
    expect ((solver.information[k] - doubt[k]) / predicted).is_near(1.0, 1e-7)

    expect (solver.rough_doubt[k] / doubt[k]).is_near(1.0, 0.25)
    expect kinds[k]
      .sum(kind => kind.weight / (ratio[k] + 1.0 / kind.plots))
      .is_near(predicted, 1e-7 * predicted)
    for kind in kinds[k] {
      var weight = 0.0
      for variety, plots in counts.varieties {
        if plots[k] == kind.plots {
          weight += expected[variety].information[k] * (ratio[k] + 1.0 / plots[k])
        }
      }

      expect kind.weight.is_near(weight, 1e-5)
    }

    for variety, member in design.member_of {
      found = appraiser.appraise(member)
      expect found.plots[k] == counts.varieties[variety][k]
      expect (found.merit[k] / scale).is_near(ratio[k] * expected[variety].pull[k], 1e-8 * ratio[k])
      expect found.reliability[k].is_near(
        ratio[k] * expected[variety].information[k],
        1e-7 * ratio[k] * found.plots[k],
      )
    }
  }
}
