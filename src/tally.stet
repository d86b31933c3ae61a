// The passes over the plots, which reduce a batch of traits to counts and sums. These are all that
// the rounds of the fit need.
import ./lanes { Lanes, add_to, minus, over, plus, plus_product, width, zeros }
import ./layout { Layout, Place }
import ./matrix { Matrix }
import ./measurements { Sample }
import ./trial { Trial }

// Up to eight traits' measurements, with a sample for each plot. Each trait is divided by its
// `scale`, so that squares neither overflow nor vanish, whatever the units.
pub type Batch { pub readonly scale: Lanes, pub readonly samples: List<Sample> }
  // A missing measurement stays out of every sum, whatever is done to the others.
  claim every sample in @samples { keeps_gaps(sample) }

spec fn keeps_gaps(sample: Sample) -> Bool {
  every k in 0..width {
    sample.weight[k] == 1.0 or (sample.weight[k] == 0.0 and sample.value[k] == 0.0)
  }
}

inline fn where_measured(sample: Sample, values: Lanes) -> Lanes {
  var kept = zeros
  for k in 0..width {
    kept[k] = if sample.weight[k] > 0.0 { values[k] } else { 0.0 }
  }

  kept
}

pub simd fn Batch.new(field_book: Trial, group: Size) -> Batch {
  var samples = List.filled(field_book.plots.size, Sample { weight: zeros, value: zeros })
  var scale = [F64.smallest_normal(); width]
  field_book.measurements.each_sample(group, (plot, _, sample) => {
    invariant every each in samples { keeps_gaps(each) }

    for k in 0..width { scale[k] = max(scale[k], sample.value[k].abs()) }
    samples[plot] = sample
  })

  for edit sample in samples {
    sample.value = where_measured(sample, over(sample.value, scale))
  }

  Batch { scale, samples }
}

// Numbers of measured plots. They're whole numbers far below 2^53, so floats hold them exactly.
pub data Counts {
  total: Lanes,
  varieties: List<Lanes>,
  visits: List<Lanes>,
  levels: Matrix,  // The plots that each two levels share. A level's own are on the diagonal.
}

// Which plots a count is about.
pub spec type Among = all | variety(Int) | level(Int)

spec fn is_among(place: Place, among: Among) -> Bool {
  match among {
    :all => true
    :variety(variety) => place.variety == variety
    :level(level) => place.block == level or place.year == level
  }
}

// The plain count: on how many of these places lane k was measured.
pub spec fn measured_plots(places: [Place], samples: [Sample], k: Int, among: Among) -> Int {
  claim 0 <= result <= places.size

  place = places.last() else return 0
  is_measured = samples.get(places.size - 1) is some(sample) and sample.weight.get(k) == 1.0
  measured_plots(places[..places.size - 1], samples, k, among)
    + Int(is_measured and is_among(place, among))
}

pub spec fn is_count(count: Lanes, places: [Place], samples: [Sample], among: Among) -> Bool {
  opaque

  every k in 0..width { count[k] == F64(measured_plots(places, samples, k, among)) }
}

proof fn one_more_plot(count: Lanes, places: [Place], samples: [Sample], at: Size, among: Among) {
  require at < places.size <= 1 << 48, at < samples.size, keeps_gaps(samples[at])
  require is_count(count, places[..at], samples, among)
  claim is_count(
    if is_among(places[at], among) { plus(count, samples[at].weight) } else { count },
    places[..at + 1],
    samples,
    among,
  )

  prove every k in 0..width {
    n = measured_plots(places[..at], samples, k, among)
    plus(count, samples[at].weight)[k] == F64(n + Int(samples[at].weight[k] == 1.0))
  } by {
    lanes.counts_exactly(
      count[k],
      measured_plots(places[..at], samples, k, among),
      samples[at].weight[k],
    )
  }
}

pub spec fn Counts.are_exact(self, places: [Place], samples: [Sample]) -> Bool {
  is_count(@total, places, samples, :all)
    and (every variety, count in @varieties { is_count(count, places, samples, :variety(variety)) })
    and (every level in 0..@levels.size {
      is_count(@levels.cell(level, level), places, samples, :level(level))
    })
}

pub simd fn Batch.counts(self, layout: Layout) -> Counts {
  claim result.are_exact(layout.places, @samples)
  claim result.varieties.size == layout.variety_count and result.levels.size == layout.level_count

  var total = zeros, varieties = List.filled(layout.variety_count, zeros)
  var visits = List.filled(layout.visit_levels.size, zeros), levels = Matrix.new(layout.level_count)
  for at, place in layout.places {
    // Each count is the plain one, of the places so far.
    invariant is_count(total, layout.places[..at], @samples, :all)
    invariant every variety, count in varieties {
      is_count(count, layout.places[..at], @samples, :variety(variety))
    }

    invariant every level in 0..levels.size {
      is_count(levels.cell(level, level), layout.places[..at], @samples, :level(level))
    }

    weight = @samples[at].weight
    proof one_more_plot(total, layout.places, @samples, at, :all)

    total = plus(total, weight)
    add_to(edit varieties[place.variety], weight)
    add_to(edit visits[place.block_visit], weight)
    add_to(edit visits[place.year_visit], weight)
    levels.add(place.block, place.block, weight)
    levels.add(place.year, place.block, weight)
    levels.add(place.year, place.year, weight)
  }

  Counts { total, varieties, visits, levels }
}

pub data Sums { squares: Lanes, varieties: List<Lanes>, levels: List<Lanes> }

pub simd fn Batch.sums(self, layout: Layout) -> Sums {
  var squares = zeros, varieties = List.filled(layout.variety_count, zeros)
  var levels = List.filled(layout.level_count, zeros)
  for at, place in layout.places {
    value = @samples[at].value
    squares = plus_product(squares, value, value)
    add_to(edit varieties[place.variety], value)
    add_to(edit levels[place.block], value)
    add_to(edit levels[place.year], value)
  }

  Sums { squares, varieties, levels }
}

// Takes each plot's block and year effects off its measurement.
pub simd fn Batch.subtract(edit self, layout: Layout, effects: [Lanes]) {
  for at, place in layout.places {
    edit sample = @samples[at]
    field = plus(effects[place.block], effects[place.year])
    sample.value = where_measured(sample, minus(sample.value, field))
  }
}
