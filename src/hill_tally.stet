// A batch of traits, arranged hill by hill for the rounds of the fit with hills.
import ./groundwork { pivot_noise }
import ./lanes {
  Lanes, add_to, at_most_one, minus, minus_product, plus_product, times, width, zeros,
}
import ./layout { Layout }
import ./matrix { Matrix }
import ./tally { Batch }
import ./trial { Trial }

// The plots in order of variety, hill and year. This is the same for every trait. Levels and visits
// are as in layout.stet, but a visit is numbered from its variety's first.
pub type HillLayout {
  pub readonly harvests: List<Harvest>,
  pub readonly hills: List<Site>,
  // Variety v's hills are first_hills[v]..first_hills[v + 1].
  pub readonly first_hills: List<Size>,
}

pub data Harvest { plot: Size, year: Size, visit: Size }

// A hill's block, and its harvests, which are first..end.
pub data Site { block: Size, visit: Size, first: Size, end: Size }

pub fn HillLayout.new(field_book: Trial, layout: Layout) -> HillLayout {
  var order = List<Size>.filled_by(layout.places.size, plot => plot)
  order.sort_by(
    plot => (layout.places[plot].variety, field_book.hill_of[plot], layout.places[plot].year)
  )

  var harvests = List<Harvest>(), hills = List<Site>(), first_hills = List<Size>()
  for plots in order.chunks_by(plot => field_book.hill_of[plot]) {
    place = layout.places[plots[0]]
    (first, first_visit) = (harvests.size, layout.first_visits[place.variety])
    for plot in plots {
      own = layout.places[plot]
      harvests.push(Harvest { plot, year: own.year, visit: own.year_visit - first_visit })
    }

    first_hills.grow_to(place.variety + 1, hills.size)
    hills.push(Site {
      block: place.block,
      visit: place.block_visit - first_visit,
      first,
      end: harvests.size,
    })
  }

  first_hills.push(hills.size)
  HillLayout { harvests, hills, first_hills }
}

// A hill's number of measured plots, and their mean, which is 0 if there are none.
pub data Crop { plots: Lanes, mean: Lanes }

// A plot's share in its hill's mean, and how far it is from that. Both are 0 if it wasn't measured.
pub data Swing { share: Lanes, value: Lanes }

pub data HillTally {
  crops: List<Crop>,    // by hill
  swings: List<Swing>,  // by harvest
  // The equations of the years, from comparing each hill with itself. No merit or spot affects
  // them.
  years: Matrix,
  year_sums: List<Lanes>,
  // The plots that are left once every hill and year has an effect of its own, and their squares.
  spare_harvests: Lanes,
  spare_squares: Lanes,
}

pub simd fn HillTally.new(layout: Layout, hill_layout: HillLayout, batch: Batch) -> HillTally {
  year_count = layout.level_count - layout.block_count
  var crops = List<Crop>(), swings = List<Swing>()
  var years = Matrix.new(year_count), year_sums = List.filled(year_count, zeros)
  var all_plots = zeros, hill_count = zeros, squares = zeros
  for site in hill_layout.hills {
    harvests = hill_layout.harvests[site.first..site.end]
    var plots = zeros, sum = zeros, part = zeros
    for harvest in harvests {
      add_to(edit plots, batch.samples[harvest.plot].weight)
      add_to(edit sum, batch.samples[harvest.plot].value)
    }

    for k in 0..width { part[k] = 1.0 / max(plots[k], 1.0) }
    mean = times(sum, part)
    crops.push(Crop { plots, mean })
    add_to(edit all_plots, plots)
    add_to(edit hill_count, at_most_one(plots))
    for i, harvest in harvests {
      (sample, year) = (batch.samples[harvest.plot], harvest.year - layout.block_count)
      value = times(sample.weight, minus(sample.value, mean))
      swings.push(Swing { share: times(sample.weight, part), value })
      squares = plus_product(squares, value, value)
      add_to(edit year_sums[year], value)
      edit row = years.row(year)
      add_to(edit row[year], sample.weight)
      for j in 0..=i {
        edit cell = row[harvests[j].year - layout.block_count]
        cell = minus_product(cell, sample.weight, swings[site.first + j].share)
      }
    }
  }

  var inverse = copy years, spare_harvests = minus(all_plots, hill_count)
  inverse.invert(List.filled(year_count, times(all_plots, [pivot_noise; width])))
  for k in 0..width { spare_harvests[k] -= F64(inverse.rank(k)) }
  for year, effect in inverse.times(year_sums) {
    squares = minus_product(squares, effect, year_sums[year])
  }

  HillTally { crops, swings, years, year_sums, spare_harvests, spare_squares: squares }
}
