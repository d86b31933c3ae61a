// At a repeatability of 0, a variety that's behind the field has an effect of 0 times its lead.
test "no effect has no minus, in a trait with tiny units" {
  expect Notation(1e-9).show(0.0 * -1e-9) == "0.00000e+00"
}

test "a number has a minus just if it reads as below zero, in any notation" (
  value: F64,
  power: i8,
) {
  number = each(value, 0.0 * value, -0.0)
  if not number.is_finite() { return }
  text = Notation(10.0.powi(power)).show(number)
  read = text.to_float() else panic("it's a number")
  expect text.starts_with("-") == (read < 0.0)
}
