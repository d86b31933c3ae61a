import ./made_up { parse, refusal, values_of }

const headings = "variety,block,year,yield\n"

test "an empty cell and NA are missing, and a zero is a measurement" {
  trial = parse("{headings}a,n,1,\na,n,1,NA\na,n,1, \na,n,1,0\na,n,1, -1.5e2 \n")
  expect values_of(trial, 0) == [none, none, none, 0.0, -150.0]
}

test "columns come in any order, as a spreadsheet writes them" {
  trial = parse(
    "\u{feff}Year,\"2,3-dione\",Plot, Variety ,oil,BLOCK\r\n"
      + "2025,1,7,\"Ann, 2\",2,north\r\n\r\n2026,3,7,Bo ,4,north\r\n2025,5,8,Bo,6,south\r\n,,,,,\r\n"
  )

  expect trial.traits == ["2,3-dione", "oil"]
  expect trial.varieties == ["Ann, 2", "Bo"]
  expect trial.blocks == ["north", "south"]
  expect trial.years == ["2025", "2026"]
  expect trial.plots.map(plot => (plot.variety, plot.block, plot.year))
    == [(0, 0, 0), (1, 0, 1), (1, 1, 0)]
  expect values_of(trial, 1) == [2.0, 4.0, 6.0]
}

test "a cell that isn't a number is refused, and not guessed at" {
  cell = each("nd", "<0.1", "NaN", "inf", "1e301", "1e999", "1 2", "-")
  expect refusal("{headings}a,n,1,2\n\na,n,1,{cell}\n")
    == "4: yield is \"{cell}\", but should be a number, NA or empty"
}

test "a bad row is refused" {
  expect refusal("{headings}a, ,1,2\n") == "2: the block is missing"
  expect refusal("{headings}a,n,1,2\na,n,1\n") == "3: the header has 4 cells, but this row has 3"
  expect refusal("plot,{headings}7,a,n,1,2\n7,a,n,2,2\n7,a,s,1,2\n7,b,n,1,3\n")
    == "5: plot 7 of this block and year is already on line 2"
}

test "a hill is a block, a label and a variety, and isn't a trait" {
  trial = parse(
    " HILL,{headings}1,a,n,1,2\n1\u{a0},a,n,2,2\n1,a,s,1,2\n1,b,n,3,2\n2,a,n,1,2\n1,a,n,4,2\nA,a,n,1,\nb,a,n,1,"
  )

  expect trial.traits == ["yield"]
  expect trial.hill_of == [0, 0, 1, 2, 3, 0, 4, 5]
  expect trial.hills.map(hill => (hill.variety, hill.block))
    == [(0, 0), (0, 1), (1, 0), (0, 0), (0, 0), (0, 0)]
  expect trial.has_hills() and not parse("{headings}a,n,1,2").has_hills()
}

test "a hill needs its label, and is harvested once a year" {
  expect refusal("hill,{headings}1,a,n,1,2\n{each("", " ", "NA")},a,n,2,2\n")
    == "3: the hill is missing"
  expect refusal("hill,{headings}7,a,n,1,2\n7,a,n,2,2\n7,a,s,1,2\n7,{each("a", "b")},n,1,\n")
    == "5: hill 7 of this block and year is already on line 2"
  expect refusal("hill,Hill,{headings}") == "1: two columns are called hill"
  expect refusal("variety,block,year,hill\n") == "1: there is no column for a trait"
}

test "plot labels and hill labels are checked apart" {
  expect refusal("plot,hill,{headings}1,2,a,n,1,2\n2,1,a,n,1,2\n,3,a,n,1,2\n") == "accepted"
  expect refusal("plot,hill,{headings}1,1,a,n,1,2\n1,2,a,n,1,2\n")
    == "3: plot 1 of this block and year is already on line 2"
}

// Every label is a number, so that it can pass for a measurement if the cells shift.
test "ditto marks in any cells of two rows are refused, at the first row that has one" {
  var names: List<Text> = ["variety", "block", "year"]
  names.insert(each(0..4), "oil")
  names.insert(each(0..5), "alpha")
  mark = each("\"", "\"\"\"\"")
  for marked in 1..1024 {
    cells = List<Text>.filled_by(10, at => if (marked >> at) & 1 == 1 { mark } else { "{at}" })
    text = "{names.join(",")}\n{cells[..5].join(",")}\n{cells[5..].join(",")}\n"
    expect refusal(text).starts_with(if marked % 32 != 0 { "2: " } else { "3: " })
  }
}
