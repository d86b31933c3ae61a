import sim
import ./measurements { Writer }

// Returns the cells' codes, or none if they aren't all usual.
fn codes_of(cells: [Text]) -> List<Code>? {
  margin = "9".repeat(window)
  text = "{margin},{cells.join(",")},{margin}"
  var ends = List.filled(cells.size + window + 1, u32(window))
  if not find_cells(text.bytes, text.size - window, edit ends, 0, cells.size) { return none }

  var tails = Tails(cells.size), codes = List.filled(cells.size.round_up(width), missing)
  tails.gather(text.bytes, ends[..=cells.size], 0)
  expect tails.convert(edit codes) == codes.has(unconverted)
  copy codes[..cells.size]
}

fn value_of(code: Code) -> F64 {
  var writer = Writer(1), value = F64.nan()
  writer.row()[0] = code
  writer.end_row()
  writer.finish().each_sample(0, (_, _, sample) => { value = sample.value[0] })
  value
}

fn expect_plain_reading(cells: [Text]) {
  codes = codes_of(cells) else return
  for at, cell in cells {
    if cell == "" or cell == "NA" {
      expect codes[at] == missing
    } else {
      expect cell.to_float() is some(value) and value.abs() <= 1e300
      expect codes[at] == unconverted or value_of(codes[at]).bits() == cell.to_float()?.bits()
    }
  }
}

test "numbers of five digits get codes, in units of any size" {
  cell = each("0", "-0", "850.61", "-5.1818e-05", "-0.00024902", "1.5791E+05", "1e+22", "1234567")
  cells: List<Text> = [cell, "NA", "", cell]
  expect codes_of(cells) is some(codes) and not codes.has(unconverted)
  expect_plain_reading(cells)
}

test "numbers that get no code are checked, and left to be converted one at a time" {
  cell = each("1e5", "1e-5", "1e12", "1e+23", "0.123456789", "99999999", "1".repeat(63))
  expect codes_of([cell]) == [unconverted]
  expect codes_of([each("1".repeat(64), "1e301", " 1", "+1", ".5", "\"1\"")]) is none
}

test "every short cell that passes the check is what to_float makes of it" {
  letters = ["", "0", "7", ".", "-", "+", "e", "N", "A"]
  first = each(letters)
  for n in 0..9.pow(4) {
    rest = [1, 9, 81, 729].map(place => Text(letters[n / place % 9])).join("")
    expect_plain_reading(["{first}{rest}"])
  }
}

fn any_digits(most: Int) -> Text {
  List.filled_by(1 + Sim.below(most), _ => "{sim.one_of([0, 0, 9, Sim.below(10)])}").join("")
}

fn any_cell() -> Text {
  if Sim.below(4) == 0 { return sim.one_of(["", "NA"]) }
  fraction = sim.one_of(["", ".{any_digits(5)}", ".000{any_digits(11)}"])
  exponent = sim.one_of(["", "", "e-0{Sim.below(10)}", "E+{any_digits(2)}", "e{any_digits(2)}"])
  "{sim.one_of(["", "-"])}{any_digits(sim.one_of([1, 9]))}{fraction}{exponent}"
}

test "a generated row passes, and is read as to_float reads it, even once it's damaged" (size: u8) {
  var cells = List.filled_by(1 + Int(size), _ => any_cell())
  trace(cells)
  expect codes_of(cells) is not none
  expect_plain_reading(cells)

  edit damaged = cells[Sim.below(cells.size)]
  damaged.insert(
    Sim.below(damaged.size + 1),
    sim.one_of([".", "-", "+", "e", "N", "A", "1", "/", ":"]),
  )
  trace(cells)
  expect_plain_reading(cells)
}
