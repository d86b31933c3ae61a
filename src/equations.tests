import ./made_up { parse }
import ./tally { Batch }

// Ann leads Bo by 0.4 in both blocks, and the south is 0.2 better than the north.
const text = """
  variety,block,year,a,b
  Ann,north,2025,0.8,0.8
  Bo,north,2025,0.4,0.4
  Ann,south,2025,1.0,1.0
  Bo,south,2025,0.6,0.6
  """

test "each lane pulls merits in by its own ratio" {
  field_book = parse(text)
  layout = Layout(field_book)
  batch = Batch(field_book, 0)
  (counts, sums) = (batch.counts(layout), batch.sums(layout))
  ratio = [0.5, 4.5, 0.0, 0.0, 0.0, 0.0, 0.0, 0.0]
  field = solve_field(layout, counts, sums, ratio, List.filled(3, [1e-9; width]))
  var evidence = List.filled(2, Evidence { pull: zeros, information: zeros })
  weigh_varieties(layout, counts, sums, ratio, field, edit evidence)

  // Two plots keep 2r / (1 + 2r) of a lead. Half of the information goes to finding the average.
  (k, kept) = each((0, 0.5), (1, 0.9))
  expect (field.effects[1][k] - field.effects[0][k]).is_near(0.2, 1e-12)
  expect (ratio[k] * evidence[0].pull[k]).is_near(0.2 * kept, 1e-12)
  expect (ratio[k] * evidence[1].pull[k]).is_near(-0.2 * kept, 1e-12)
  expect (ratio[k] * evidence[0].information[k]).is_near(kept / 2.0, 1e-12)
  expect field.residual_squares[k].is_near(0.16 * (1.0 - kept), 1e-12)
}
