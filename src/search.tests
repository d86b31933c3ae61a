fn run(guess: F64, excess_at: fn(F64) -> F64) -> Search {
  var search = Search.new(guess)
  for _ in 0..50 { search.advance(excess_at(search.ratio)) }
  search
}

test "a straight line is solved in three rounds, and then left alone" {
  search = run(1.0, ratio => ratio - 2.0)
  expect search.is_settled and search.rounds == 3
  expect search.ratio.is_near(2.0, 1e-12)
}

test "a curve's root is found from any guess" {
  guess = each(-5.0, 0.0, 0.3, 70.0, 1e9, F64.infinity())
  root = each(1e-5, 0.02, 1.0, 9000.0)
  power = each(0.2, 1.0, 3.0)
  search = run(guess, ratio => ((0.01 + ratio) / (0.01 + root)).pow(power) - 1.0)
  expect search.is_settled

  // A large ratio needs fewer digits, since its repeatability is nearly 1 whatever they are.
  expect search.ratio.is_near(root, max(1e-8, 1e-10 * root) * (0.01 + root))
}

test "with no root, a search settles at an end of the range" {
  excess = each(1.0, F64.infinity(), -1.0)
  search = run(1.0, _ => excess)
  expect search.is_settled
  expect search.ratio == if excess > 0.0 { 0.0 } else { 1e4 }
}

test "an excess that isn't a number never settles" {
  expect not run(1.0, _ => F64.nan()).is_settled
}
