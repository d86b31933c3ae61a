import ./ranking { Score }

fn standing_of(variety: Size, score: Score, reliability: Percent) -> Standing {
  Standing { variety, plots: 1, score, reliability }
}

// Variety 4 wasn't measured, so it has no rank.
fn plots_with(available: Size, checks: [Size] = []) -> List<Size>? {
  standings = [
    standing_of(3, 1.5, 70),
    standing_of(0, 0.9, 69),
    standing_of(2, 0.001, 90),
    standing_of(1, 0.0, 10),
  ]
  budget = Budget { available, each: 2, extra: 3, min_reliability: 70, checks: Set.of(checks) }
  allot(standings, [3, 0, 2, 1, 4], budget)
}

test "plots go down the ranking until they run out" {
  expect plots_with(each(0, 1)) == [0, 0, 0, 0, 0]
  expect plots_with(each(2, 3)) == [2, 0, 0, 0, 0]
  expect plots_with(5) == [2, 3, 0, 0, 0]
  expect plots_with(each(7, 8)) == [2, 5, 0, 0, 0]
}

test "spare plots don't go to a variety that's only average" {
  expect plots_with(each(9, 1 << 56)) == [2, 5, 2, 0, 0]
}

test "an empty ranking gives an empty shortlist" {
  expect allot([], [], Budget { available: 9, each: 1, extra: 0, min_reliability: 0 }) == []
}

test "a check gets its plots first, even if it's only average or has no rank" {
  expect plots_with(each(4, 5), [1, 4]) == [0, 0, 0, 2, 2]
  expect plots_with(9, [1, 4]) == [2, 3, 0, 2, 2]
  expect plots_with(1 << 56, [1, 4]) == [2, 5, 2, 2, 2]
}

test "a check gets no extra plots, and the list goes on past it" {
  expect plots_with(each(2, 3), [0]) == [0, 2, 0, 0, 0]
  expect plots_with(each(4, 5), [0]) == [2, 2, 0, 0, 0]
  expect plots_with(each(6, 99), [0]) == [2, 2, 2, 0, 0]
}

test "there's no shortlist if the checks alone don't fit" {
  expect plots_with(each(0..4), [3, 4]) is none
}
