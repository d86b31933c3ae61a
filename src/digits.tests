import ./tables { Notation }

// Returns whether the pattern wrote the number itself.
fn is_written(places: Int, value: F64) -> Bool {
  texts = Pattern(places).write([value; width])
  bytes = concat([texts.first[0].le_bytes(), texts.second[0].le_bytes()])[..texts.size[0]]
  if bytes.is_empty() { return false }
  expect bytes.utf8() == Notation.places(places).show(value)
  true
}

type Places = Int where 0 <= it <= 12

test "any float is written as Notation shows it, or left to that" (places: Places, value: F64) {
  _ = is_written(places, value)
}

test "numbers of up to eight digits are written" (places: Places, n: i32, dropped: u8) {
  units = Int(n) % 99_999_999 / 10.pow(Int(dropped) % 8)
  expect is_written(places, (F64(units) + each(-0.4, 0.0, 0.4)) / F64(10.pow(places)))
}

test "the digits are right on either side of each power of ten" {
  (places, power, sign) = (each(0, 1, 7, 8, 9), 10.pow(each(0..8)), each(1.0, -1.0))
  for units in [power - 1, power, 10 * power - 2] {
    expect is_written(places, sign * F64(units) / F64(10.pow(places)))
  }
}

test "ties and long numbers are left alone" {
  expect not is_written(2, each(0.125, 1.005, -2.675, 1e6, F64.infinity(), F64.nan()))
}
