import ./goals { Want }
import ./made_up { MadeUpPlot, as_csv, parse }
import ./results { Merit, Merits, Obstacle }

// Only which cells are filled matters here, since the tests supply the merits.
const text = """
  variety,block,year,yield,mildew,oil
  Bo,n,1,1,,1
  Bo,s,1,,1,1
  Bo,s,2,,,1
  Ann,n,1,1,1,
  Cy,n,1,1,,
  Dee,n,1,,,1
  """

fn fitted_goal(column: Size, want: Want, weight: F64, spread: F64, effects: [F64?]) -> FittedGoal {
  estimates = Estimates {
    average: 100.0,
    repeatability: 0.5,
    repeats: 1,
    spread,
    plot_spread: 2.0 * spread,
    merits: Merits.of(effects.map(effect => effect.map(known => Merit {
      plots: 1,
      effect: known,
      reliability: 0.8,
    }))),
    blocks: [],
    years: [],
  }

  FittedGoal {
    goal: Goal { position: column, want, weight },
    column,
    fit: Fit { plots: 3, outcome: :settled(estimates) },
  }
}

fn ranked(fitted: [FittedGoal]) -> List<Text> {
  field_book = parse(text)
  rank(field_book, criteria_of(fitted)).map(each => {
    "{field_book.varieties[each.variety]} {each.score} {each.reliability}% {each.plots}"
  })
}

fn yield_and_mildew(unit: F64) -> List<FittedGoal> {
  [
    fitted_goal(0, :more, 3.0 * unit, 10.0, [10.0, -20.0, 10.0, none]),
    fitted_goal(1, :less, unit, 0.5, [0.25, -0.5, none, none]),
  ]
}

// Cy has no mildew score. As a zero it would be 200 standard deviations better than the average.
test "a score weighs each merit in its own spread, and a missing one counts as average" {
  expect ranked(yield_and_mildew(each(1.0, 5e307, 1e-300)))
    == ["Cy 0.750 72% 1", "Bo 0.625 80% 2", "Ann -1.250 80% 1"]
}

test "a tie goes to the more reliable score, and then by name" {
  fitted = [
    fitted_goal(0, :more, 1.0, 1.0, [1.0 + 1e-12, 1.0, 1.0, none]),
    fitted_goal(1, :more, 1.0, 1.0, [none, none, 0.0, none]),
  ]

  expect ranked(fitted) == ["Cy 0.500 80% 1", "Ann 0.500 40% 1", "Bo 0.500 40% 2"]
}

test "a trait that didn't settle, or in which varieties don't differ, changes nothing" {
  unsettled = FittedGoal {
    goal: Goal { position: 2, want: :more, weight: 100.0 },
    column: 2,
    fit: Fit { plots: 4, outcome: :unsettled(each(Obstacle.all)) },
  }

  uniform = fitted_goal(2, :more, 100.0, 0.0, [0.0, none, none, 0.0])
  expect ranked([unsettled, uniform] + yield_and_mildew(1.0)) == ranked(yield_and_mildew(1.0))
  expect ranked([unsettled]).is_empty()
}

// Variety v is measured in trait v alone, and the traits fill two groups and start a third.
test "only the plots of the goals that are used count, in whichever group and lane" {
  made = List.filled_by(17, v => MadeUpPlot {
    variety: v,
    block: 0,
    year: 0,
    values: List.filled_by(17, column => if column == v { 1.0 } else { none }),
  })

  used = Size(each(0..17))
  goal = fitted_goal(used, :more, 1.0, 1.0, made.map(plot => plot.values[used]))
  standings = rank(parse(as_csv(made)), criteria_of([goal]))
  expect standings.map(standing => (standing.variety, standing.plots)) == [(used, 1)]
}
