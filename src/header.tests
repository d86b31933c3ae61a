import ./made_up { refusal }

test "a bad header is refused" {
  expect refusal("") == "1: there is no variety column"
  expect refusal("variety,year,yield\n") == "1: there is no block column"
  expect refusal("variety,block,year\na,n,1\n") == "1: there is no column for a trait"
  expect refusal("variety,block,year,,oil\n") == "1: column 4 has no name"
  expect refusal("variety,block,year,Year,oil\n") == "1: two columns are called year"
  expect refusal("variety,block,year,oil, oil\n") == "1: two columns have the same name"
  expect refusal("variety,block,year,yield\n") == "1: there are no plots below the header"
}

test "a mistake in the header names the header's line" {
  expect refusal("\n\nvariety,block,yield\n") == "3: there is no year column"
}
