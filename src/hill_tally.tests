import ./made_up { Shape, as_csv, measured, on_hills, parse }
import ./plain_hills { spare_harvests }

type Few = Int where 1 <= it <= 4

test "each trait has the plain version's number of spare harvests" (
  seed: u32,
  shape: Shape,
  blocks: Few,
  count: Few,
) {
  made = on_hills(shape.make(seed, blocks, count))
  field_book = parse(as_csv(made))
  layout = Layout(field_book)
  tally = HillTally(layout, HillLayout(field_book, layout), Batch(field_book, 0))
  for k in 0..width {
    expect tally.spare_harvests[k] == F64(spare_harvests(measured(field_book, made, k)))
  }
}
