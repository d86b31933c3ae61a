import ./made_up { parse, values_of }

const headings = "variety,block,year,yield\n"

test "an empty cell and NA are missing, and a zero is a measurement" {
  trial = parse("{headings}a,n,1,\na,n,1,NA\na,n,1, \na,n,1,0\na,n,1, -1.5e2 \n")
  expect values_of(trial, 0) == [none, none, none, 0.0, -150.0]
}

test "columns come in any order, as a spreadsheet writes them" {
  trial = parse(
    "\u{feff}Year,\"2,3-dione\",Plot, Variety ,oil,BLOCK\r\n"
      + "2025,1,7,\"Ann, 2\",2,north\r\n\r\n2026,3,7,Bo ,4,north\r\n2025,5,8,Bo,6,south\r\n,,,,,\r\n"
  )

  expect trial.traits == ["2,3-dione", "oil"]
  expect trial.varieties == ["Ann, 2", "Bo"]
  expect trial.blocks == ["north", "south"]
  expect trial.years == ["2025", "2026"]
  expect trial.plots.map(plot => (plot.variety, plot.block, plot.year))
    == [(0, 0, 0), (1, 0, 1), (1, 1, 0)]
  expect values_of(trial, 1) == [2.0, 4.0, 6.0]
}

test "a hill is a block, a label and a variety, and isn't a trait" {
  trial = parse(
    " HILL,{headings}1,a,n,1,2\n1\u{a0},a,n,2,2\n1,a,s,1,2\n1,b,n,3,2\n2,a,n,1,2\n1,a,n,4,2\nA,a,n,1,\nb,a,n,1,"
  )

  expect trial.traits == ["yield"]
  expect trial.hill_of == [0, 0, 1, 2, 3, 0, 4, 5]
  expect trial.hills.map(hill => (hill.variety, hill.block))
    == [(0, 0), (0, 1), (1, 0), (0, 0), (0, 0), (0, 0)]
  expect trial.has_hills() and not parse("{headings}a,n,1,2").has_hills()
}
