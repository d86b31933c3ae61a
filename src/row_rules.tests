import ./made_up { refusal }

const headings = "variety,block,year,yield\n"

test "a cell that isn't a number is refused, and not guessed at" {
  cell = each("nd", "<0.1", "NaN", "inf", "1e301", "1e999", "1 2", "-")
  expect refusal("{headings}a,n,1,2\n\na,n,1,{cell}\n")
    == "4: yield is \"{cell}\", but should be a number, NA or empty"
}

test "a bad row is refused" {
  expect refusal("{headings}a, ,1,2\n") == "2: the block is missing"
  expect refusal("{headings}a,n,1,2\na,n,1\n") == "3: the header has 4 cells, but this row has 3"
  expect refusal("plot,{headings}7,a,n,1,2\n7,a,n,2,2\n7,a,s,1,2\n7,b,n,1,3\n")
    == "5: plot 7 of this block and year is already on line 2"
}

test "a hill needs its label, and is harvested once a year" {
  expect refusal("hill,{headings}1,a,n,1,2\n{each("", " ", "NA")},a,n,2,2\n")
    == "3: the hill is missing"
  expect refusal("hill,{headings}7,a,n,1,2\n7,a,n,2,2\n7,a,s,1,2\n7,{each("a", "b")},n,1,\n")
    == "5: hill 7 of this block and year is already on line 2"
  expect refusal("hill,Hill,{headings}") == "1: two columns are called hill"
  expect refusal("variety,block,year,hill\n") == "1: there is no column for a trait"
}

test "plot labels and hill labels are checked apart" {
  expect refusal("plot,hill,{headings}1,2,a,n,1,2\n2,1,a,n,1,2\n,3,a,n,1,2\n") == "accepted"
  expect refusal("plot,hill,{headings}1,1,a,n,1,2\n1,2,a,n,1,2\n")
    == "3: plot 1 of this block and year is already on line 2"
}

// Every label is a number, so that it can pass for a measurement if the cells shift.
test "ditto marks in any cells of two rows are refused, at the first row that has one" {
  var names: List<Text> = ["variety", "block", "year"]
  names.insert(each(0..4), "oil")
  names.insert(each(0..5), "alpha")
  mark = each("\"", "\"\"\"\"")
  for marked in 1..1024 {
    cells = List<Text>.filled_by(10, at => if (marked >> at) & 1 == 1 { mark } else { "{at}" })
    text = "{names.join(",")}\n{cells[..5].join(",")}\n{cells[5..].join(",")}\n"
    expect refusal(text).starts_with(if marked % 32 != 0 { "2: " } else { "3: " })
  }
}

test "of several mistakes, those that a row has by itself come first" {
  text = "plot,hill,{headings}1,1,a,n,1,2\n"
  expect refusal("{text}\"\"\"\",\"\"\"\",,n,1,x\n") == "3: the hill is a ditto mark"
  expect refusal("{text},,a,n,1,x\n") == "3: the hill is missing"
  expect refusal("{text}1,1,A,n,1,2\n2,2,b,n,1,x\n")
    == "4: yield is \"x\", but should be a number, NA or empty"
  expect refusal("{text}1,01,A,n,1,2\n") == "3: variety A is written a on an earlier line"
  expect refusal("{text}1,01,a,n,1,2\n") == "3: plot 1 of this block and year is already on line 2"
}
