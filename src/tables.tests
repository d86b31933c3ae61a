// At a repeatability of 0, a variety that's behind the field has an effect of 0 times its lead.
test "no effect has no minus, in a trait with tiny units" {
  expect Notation(1e-9).show(0.0 * -1e-9) == "0.00000e+00"
}
