// The passes over the plots, which reduce a batch of traits to counts and sums. These are all that
// the rounds of the fit need.
import ./lanes { Lanes, add_to, minus_product, plus, plus_product, width, zeros }
import ./layout { Layout }
import ./matrix { Matrix }
import ./measurements { Sample }
import ./trial { Trial }

// Up to eight traits' measurements, with a sample for each plot. Each trait is divided by its
// `scale`, so that squares neither overflow nor vanish, whatever the units.
pub type Batch { pub readonly scale: Lanes, samples: List<Sample> }

pub simd fn Batch.new(field_book: Trial, group: Size) -> Batch {
  var samples = List.filled(field_book.plots.size, Sample { weight: zeros, value: zeros })
  var scale = [F64.smallest_normal(); width]
  field_book.measurements.each_sample(group, (plot, _, sample) => {
    for k in 0..width { scale[k] = max(scale[k], sample.value[k].abs()) }
    samples[plot] = sample
  })

  for edit sample in samples {
    for k in 0..width { sample.value[k] /= scale[k] }
  }

  Batch { scale, samples }
}

// Numbers of measured plots. They're whole numbers far below 2^53, so floats hold them exactly.
pub data Counts {
  total: Lanes,
  varieties: List<Lanes>,
  visits: List<Lanes>,
  levels: Matrix,  // The plots that each two levels share. A level's own are on the diagonal.
}

pub simd fn Batch.counts(self, plan: Layout) -> Counts {
  var total = zeros, varieties = List.filled(plan.variety_count, zeros)
  var visits = List.filled(plan.visit_levels.size, zeros), levels = Matrix.new(plan.level_count)
  for at, place in plan.places {
    weight = @samples[at].weight
    total = plus(total, weight)
    add_to(edit varieties[place.variety], weight)
    add_to(edit visits[place.block_visit], weight)
    add_to(edit visits[place.year_visit], weight)
    add_to(edit levels.row(place.block)[place.block], weight)
    add_to(edit levels.row(place.year)[place.block], weight)
    add_to(edit levels.row(place.year)[place.year], weight)
  }

  Counts { total, varieties, visits, levels }
}

pub data Sums { squares: Lanes, varieties: List<Lanes>, levels: List<Lanes> }

pub simd fn Batch.sums(self, plan: Layout) -> Sums {
  var squares = zeros, varieties = List.filled(plan.variety_count, zeros)
  var levels = List.filled(plan.level_count, zeros)
  for at, place in plan.places {
    value = @samples[at].value
    squares = plus_product(squares, value, value)
    add_to(edit varieties[place.variety], value)
    add_to(edit levels[place.block], value)
    add_to(edit levels[place.year], value)
  }

  Sums { squares, varieties, levels }
}

// Takes each plot's block and year effects off its measurement.
pub simd fn Batch.subtract(edit self, plan: Layout, effects: [Lanes]) {
  for at, place in plan.places {
    edit sample = @samples[at]
    field = plus(effects[place.block], effects[place.year])
    sample.value = minus_product(sample.value, sample.weight, field)
  }
}
