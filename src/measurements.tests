fn values_of(all: Measurements, plot_count: Size, column: Size) -> List<F64?> {
  var values = List<F64?>.filled(plot_count, none)
  k = column % width
  all.each_sample(column / width, (plot, measured, sample) => {
    expect sample.weight[k] == F64((measured >> k) & 1)
    if sample.weight[k] == 1.0 {
      values[plot] = sample.value[k]
    } else {
      expect sample.value[k] == 0.0
    }
  })

  values
}

type Digits = Int where 0 <= it <= max_digits
type Exponent = Int where -max_power <= it <= max_power

test "a code is the very float that its text is" (is_negative: Bool, digits: Digits, e: Exponent) {
  sign = if is_negative { "-" } else { "" }
  found = decode([u32(decimal(is_negative, u64(digits), e)); width])
  expect found.weight[0] == 1.0
  expect found.value[0].bits() == "{sign}{digits}e{e}".to_float()?.bits()
}

test "every measurement comes back on its own plot, across shelves and writers" {
  step = each(1, 100, 15_000)
  cell = List.filled_by(200 * 11, at => {
    if at % 7 == 0 or (at / 11 % 3 == 0 and at % 11 > 1) { none } else { F64((at - 1) * step) }
  })

  var all = Measurements.new()
  for (from, to) in [(0, 64), (64, 67), (67, 200)] {
    var writer = Writer(11)
    for plot in from..to {
      for column in 0..11 {
        value = cell[plot * 11 + column]
        if value is some(number) and plot % 2 == 0 {
          writer.row()[column] =
            u32(decimal(false, u64(number.to_int() else panic("it's whole")), 0))
        } else {
          writer.set(column, value)
        }
      }

      writer.end_row()
    }

    all.append(writer.finish())
  }

  for column in 0..11 {
    expect values_of(all, 200, column) == List.filled_by(200, plot => cell[plot * 11 + column])
  }
}
