// Where each variety grew. This is the same for every trait, so it's worked out once.
//
// A level is a block or a year, numbered with the blocks first. A visit is a variety and a level in
// which it has at least one plot. Rounds of the fit loop over visits, and never over plots.
import parallel
import ./trial { Trial }

// A plot's variety, its two levels and its two visits.
pub data Place { variety: Size, block: Size, year: Size, block_visit: Size, year_visit: Size }

pub type Layout {
  pub readonly variety_count: Size,
  pub readonly block_count: Size,
  pub readonly level_count: Size,
  pub readonly places: List<Place>,
  // Variety v's visits are first_visits[v]..first_visits[v + 1], in increasing order of level.
  pub readonly first_visits: List<Size>,
  pub readonly visit_levels: List<Size>,
}
  claim every place in @places { place.block < @block_count <= place.year }

pub fn Layout.new(field_book: Trial) -> Layout {
  claim result.places.size == field_book.plots.size and result.block_count == field_book.blocks.size
  claim every at, place in result.places {
    plot = field_book.plots[at]
    place.variety == plot.variety
      and place.block == plot.block
      and place.year == result.block_count + plot.year
  }

  (block_count, variety_count) = (field_book.blocks.size, field_book.varieties.size)

  // Each variety's levels, with repeats, are gathered in one list. Its part ends at ends[variety].
  var ends = List.filled(variety_count, 0), total = 0
  for plot in field_book.plots { ends[plot.variety] += 2 }
  for edit end in ends { (end, total) = (total, total + end) }
  var visited = List<Size>.filled(total, 0)
  for plot in field_book.plots {
    edit end = ends[plot.variety]
    (visited[end], visited[end + 1]) = (plot.block, block_count + plot.year)
    end += 2
  }

  var first_visits: List<Size> = [0], visit_levels = List<Size>(), start = 0
  for end in ends {
    edit levels = visited[start..end]
    levels.sort()
    for at, level in levels {
      if at == 0 or level != levels[at - 1] { visit_levels.push(level) }
    }

    first_visits.push(visit_levels.size)
    start = end
  }

  places = parallel.map(field_book.plots, plot => {
    year = block_count + plot.year
    first = first_visits[plot.variety]
    levels = visit_levels[first..first_visits[plot.variety + 1]]
    Place {
      variety: plot.variety,
      block: plot.block,
      year,
      block_visit: first + levels.partition_point(level => level < plot.block),
      year_visit: first + levels.partition_point(level => level < year),
    }
  })

  Layout {
    variety_count,
    block_count,
    level_count: block_count + field_book.years.size,
    places,
    first_visits,
    visit_levels,
  }
}

pub fn Layout.levels_of(self, variety: Size) -> [Size] {
  @visit_levels[@first_visits[variety]..@first_visits[variety + 1]]
}
