import ./made_up { parse, parse_only }

const text = """
  variety,block,year,yield,oil
  Ann,north,2025,8,
  Bo,south,2025,-2,0
  Ann,south,2026,4,3
  Ann,south,2025,NA,6
  """

fn lane(rows: [Lanes], k: Size) -> List<F64> { rows.map(row => row[k]) }

test "a variety visits each of its blocks and years once" {
  layout = Layout(parse(text))
  expect layout.first_visits == [0, 4, 6]
  expect layout.visit_levels == [0, 1, 2, 3, 1, 2]
}

test "each lane counts only the plots on which its trait was measured" {
  field_book = parse_only(text, [1, 0])
  counts = Batch(field_book, 0).counts(Layout(field_book))
  expect counts.total == [3.0, 3.0, 0.0, 0.0, 0.0, 0.0, 0.0, 0.0]
  expect lane(counts.varieties, 0) == [2.0, 1.0]
  expect lane(counts.visits, 0) == [0.0, 2.0, 1.0, 1.0, 1.0, 1.0]
  expect lane(counts.visits, 1) == [1.0, 1.0, 1.0, 1.0, 1.0, 1.0]
  expect lane(counts.levels.row(2), 1) == [1.0, 1.0, 2.0]
}

test "taking off the field's effects leaves a missing measurement out of the sums" {
  field_book = parse(text)
  layout = Layout(field_book)
  var batch = Batch(field_book, 0)
  expect batch.scale[0] == 8.0
  expect lane(batch.sums(layout).varieties, 0) == [1.5, -0.25]

  batch.subtract(layout, List.filled(4, [0.25; width]))
  sums = batch.sums(layout)
  expect lane(sums.varieties, 0) == [0.5, -0.75]
  expect lane(sums.levels, 0) == [0.5, -0.75, -0.25, 0.0]
  expect sums.squares[0] == 0.8125
}
