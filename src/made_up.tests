// Made-up trials for tests.
import random
import ./design { Design }
import ./header { Header }
import ./lanes { width }
import ./layout { Layout }
import ./plain { Measured }
import ./plain_reader
import ./quick_fit { QuickFitter }
import ./results { Detail, Fit }
import ./trial { Trial }

pub data MadeUpPlot {
  variety: Size,
  block: Size,
  year: Size,
  hill: Size? = none,
  values: List<F64?>,
}

// Plots are scattered at random, so a small trial is often unbalanced or disconnected. The traits
// differ in how much of them is inherited, and in how often they're missing.
pub fn scatter(seed: Int, plots: Size, varieties: Size, traits: Size) -> List<MadeUpPlot> {
  var rng = random.new(seed)
  (blocks, years) = (rng.between(1, 4), rng.between(1, 3))
  var made = List.filled_by(plots, _ => MadeUpPlot {
    variety: rng.below(varieties),
    block: rng.below(blocks),
    year: rng.below(years),
    values: [],
  })

  measure(edit rng, edit made, varieties, blocks, years, traits)
  made
}

// A breeding program over four years. Two checks grow everywhere, each year's seedlings grow in one
// block for up to three years, and a fifth of them go on to three more blocks.
pub fn breed(seed: Int, blocks: Size, seedlings: Size, traits: Size) -> List<MadeUpPlot> {
  var rng = random.new(seed), made = List<MadeUpPlot>()
  (years, checks) = (4, 2)
  for at in 0..checks * blocks * years {
    made.push(MadeUpPlot {
      variety: at % checks,
      block: at / checks % blocks,
      year: at / checks / blocks,
      values: [],
    })
  }

  for seedling in 0..years * seedlings {
    (variety, first) = (checks + seedling, seedling / seedlings)
    (block, end) = (rng.below(blocks), min(first + rng.between(1, 3), years))
    for year in first..end { made.push(MadeUpPlot { variety, block, year, values: [] }) }
    for _ in 0..(if end < years and rng.chance(0.2) { 3 } else { 0 }) {
      made.push(MadeUpPlot { variety, block: rng.below(blocks), year: end, values: [] })
    }
  }

  measure(edit rng, edit made, checks + years * seedlings, blocks, years, traits)
  made
}

// One year of an augmented trial. Each block has the check, one of the `repeated` varieties in
// turn, and some seedlings of its own. It's so regular that round numbers often make exact ties.
pub fn augment(
  seed: Int,
  blocks: Size,
  repeated: Size,
  seedlings: Size,
  traits: Size,
) -> List<MadeUpPlot> {
  var rng = random.new(seed), made = List<MadeUpPlot>()
  for block in 0..blocks {
    own = List.filled_by(seedlings, at => 1 + repeated + block * seedlings + at)
    for variety in [0, 1 + block % repeated] + own {
      made.push(MadeUpPlot { variety, block, year: 0, values: [] })
    }
  }

  measure(edit rng, edit made, 1 + repeated + blocks * seedlings, blocks, 1, traits)
  made
}

// An advanced trial, in which each variety grows in the same number of blocks, in every year.
pub fn replicate(
  seed: Int,
  blocks: Size,
  varieties: Size,
  blocks_each: Size,
  traits: Size,
) -> List<MadeUpPlot> {
  var rng = random.new(seed), made = List<MadeUpPlot>()
  (years, all) = (rng.between(1, 3), List<Size>.filled_by(blocks, block => block))
  for variety in 0..varieties {
    for block in rng.sample(all, min(blocks_each, blocks)) {
      for year in 0..years { made.push(MadeUpPlot { variety, block, year, values: [] }) }
    }
  }

  measure(edit rng, edit made, varieties, blocks, years, traits)
  made
}

// Two farms, each of which grows its own varieties in all of its blocks. Only a check in every
// `gap`th block links them. Each farm is balanced, so a search's first guess is very near its
// answer.
pub fn two_farms(
  seed: Int,
  blocks: Size,
  varieties: Size,
  gap: Size,
  traits: Size,
) -> List<MadeUpPlot> {
  var rng = random.new(seed), made = List<MadeUpPlot>()
  years = rng.between(1, 2)
  for block in 0..2 * blocks {
    if block % gap == 0 {
      made.push(MadeUpPlot { variety: 0, block, year: 0, values: [] })
    }

    for at in 0..varieties * years {
      variety = 1 + block / blocks * varieties + at % varieties
      made.push(MadeUpPlot { variety, block, year: at / varieties, values: [] })
    }
  }

  measure(edit rng, edit made, 1 + 2 * varieties, 2 * blocks, years, traits)
  made
}

// A seedling nursery, in which two checks have `repeats` plots in each block, and each seedling has
// one. The checks' noise and the gap between them are often far from what the seedlings suggest,
// which is what gives a likelihood two peaks.
pub fn nursery(
  seed: Int,
  blocks: Size,
  repeats: Size,
  seedlings: Size,
  traits: Size,
) -> List<MadeUpPlot> {
  var rng = random.new(seed)
  checked = 2 * blocks * repeats
  var made = List.filled_by(checked + seedlings, at => MadeUpPlot {
    variety: if at < checked { at % 2 } else { 2 + at - checked },
    block: if at < checked { at / 2 % blocks } else { rng.below(blocks) },
    year: 0,
    values: [],
  })

  for _ in 0..traits {
    (spread, gap) = ([1.5, 3.0, 10.0][rng.below(3)], [0.0, 0.0, 1.0, 5.0][rng.below(4)])
    fields = List.filled_by(blocks, _ => [0.0, 2.0 * spread][rng.below(2)] * rng.normal())
    for edit plot in made {
      is_check = plot.variety < 2
      merit = if is_check { gap * F64(plot.variety) } else { spread * rng.normal() }
      field = if is_check { fields[plot.block] } else { 0.0 }
      plot.values.push((merit + field + rng.normal()).round_to(1))
    }
  }

  made
}

fn measure(
  edit rng: random.Rng,
  edit made: [MadeUpPlot],
  varieties: Size,
  blocks: Size,
  years: Size,
  traits: Size,
) {
  for _ in 0..traits {
    spread = [0.0, 0.5, 1.0, 3.0, 200.0][rng.below(5)]
    missing = [0.0, 0.1, 0.5][rng.below(3)]
    merits = List.filled_by(varieties, _ => spread * rng.normal())
    fields = List.filled_by(blocks + years, _ => 2.0 * rng.normal())
    for edit plot in made {
      value = merits[plot.variety] + fields[plot.block] + fields[blocks + plot.year] + rng.normal()
      plot.values.push(if rng.chance(missing) { none } else { value.round_to(1) })
    }
  }
}

// Gives each plot the first hill of its block and variety that's free in its year. A label may be
// used in other blocks, and by another variety once its first has no more plots.
pub fn on_hills(take made: List<MadeUpPlot>) -> List<MadeUpPlot> {
  var seen = Map<(Size, Size, Size), Int>(), labels = Map<(Size, Size, Int), Size>()
  var taken = Set<(Size, Size, Size)>()
  for at in 0..made.size {
    (variety, block) = (made[at].variety, made[at].block)
    seen.increment((variety, block, made[at].year))
    hill = (variety, block, seen.get((variety, block, made[at].year)) else 0)
    if not labels.has(hill) {
      years =
        made.filter(plot => (plot.variety, plot.block) == (variety, block)).map(plot => plot.year)
      var label = 0
      while years.any(year => taken.has((label, block, year))) { label += 1 }
      for year in years { taken.add((label, block, year)) }
      labels[hill] = label
    }

    label = copy labels.get(hill)
    made[at].hill = label
  }

  made
}

// A nursery of hills. Two checks have one in each block, and each seedling has one in all. A hill
// is harvested for one to three years. The checks' spots and the gap between them are often far
// from what the seedlings suggest, which is what gives a likelihood two peaks.
pub fn hop_yard(seed: Int, blocks: Size, seedlings: Size, traits: Size) -> List<MadeUpPlot> {
  var rng = random.new(seed), made = List<MadeUpPlot>()
  hill_count = 2 * blocks + seedlings
  for hill in 0..hill_count {
    is_check = hill < 2 * blocks
    variety = if is_check { hill % 2 } else { 2 + hill - 2 * blocks }
    block = if is_check { hill / 2 } else { rng.below(blocks) }
    for year in rng.below(2)..rng.between(2, 3) {
      made.push(MadeUpPlot { variety, block, year, hill, values: [] })
    }
  }

  for _ in 0..traits {
    (spread, gap) = ([1.5, 3.0, 10.0][rng.below(3)], [0.0, 0.0, 1.0, 5.0][rng.below(4)])
    (soil, noise) = ([0.0, 0.5, 2.0][rng.below(3)], [0.0, 0.3, 1.0, 1.0][rng.below(4)])
    fields = List.filled_by(blocks, _ => [0.0, 2.0 * spread][rng.below(2)] * rng.normal())
    levels = List.filled_by(hill_count, hill => {
      if hill >= 2 * blocks { return spread * rng.normal() }
      gap * F64(hill % 2) + fields[hill / 2] + soil * rng.normal()
    })

    for edit plot in made {
      plot.values.push((levels[plot.hill else 0] + noise * rng.normal()).round_to(1))
    }
  }

  made
}

// Puts the plots on hills, and gives each hill its own soil, which is none at all for some traits.
pub fn with_spots(made: [MadeUpPlot], seed: Int) -> List<MadeUpPlot> {
  var rng = random.new(seed + 1), planted = on_hills(made)
  for column in 0..made[0].values.size {
    spread = [0.0, 0.5, 1.0, 3.0, 200.0][rng.below(5)]
    var spots = Map<(Size, Size, Size), F64>()
    for edit plot in planted {
      hill = (plot.variety, plot.block, plot.hill else 0)
      spot = copy spots.get_or_insert(hill, spread * rng.normal())
      plot.values[column] = plot.values[column].map(value => (value + spot).round_to(1))
    }
  }

  planted
}

// The ways in which real records differ from a bell curve.
type Habit =
  | traces     // a compound that's too faint to detect on most plots, where it's 0
  | sightings  // a disease that's seen on a few plots, where it's 1, and is 0 on the rest
  | skewed
  | scores  // whole numbers from 1 to 9
  | slip    // one value that's a thousand times too large

// Rewrites each trait as a lab or a field scorer would give it. Any five in a row have every habit.
pub fn as_recorded(take made: List<MadeUpPlot>, seed: Int) -> List<MadeUpPlot> {
  var rng = random.new(seed)
  first = rng.below(Habit.all.size)
  for column in 0..made[0].values.size {
    sorted = made.filter_map(plot => plot.values[column]).sorted_by(value => value)
    if sorted.is_empty() { continue }
    (middle, range) = (sorted[sorted.size / 2], sorted[sorted.size - 1] - sorted[0] + 0.1)
    above = [1, 2, 3, sorted.size / 10, sorted.size / 3][rng.below(5)]
    limit = sorted[max(sorted.size - 1 - above, 0)]
    (stretch, slipped) = ([2.0, 6.0, 12.0][rng.below(3)], rng.below(sorted.size))
    var at = 0
    for edit plot in made {
      value = plot.values[column] else continue
      level = stretch * (value - middle) / range
      plot.values[column] = match Habit.all[(first + column) % Habit.all.size] {
        :traces => max(value - limit, 0.0).round_to(1)
        :sightings => if value > limit { 1.0 } else { 0.0 }
        :skewed => level.exp().round_to(3)
        :scores => (5.0 + level).round().clamp(1.0, 9.0)
        :slip => ((20.0 + level) * if at == slipped { 1000.0 } else { 1.0 }).round_to(1)
      }

      at += 1
    }
  }

  made
}

pub type Shape = bred | scattered | augmented | replicated

// Eight traits, in a trial whose numbers of blocks and of varieties grow with these two.
pub fn Shape.make(self, seed: Int, blocks: Size, count: Size) -> List<MadeUpPlot> {
  match self {
    :bred => breed(seed, blocks, count, 8)
    :scattered => scatter(seed, 6 * blocks, count, 8)
    :augmented => augment(seed, 2 * blocks, 1 + count % 4, 1 + count / 10, 8)
    :replicated => replicate(seed, blocks, 2 * count, 2 + count % 2, 8)
  }
}

// Varieties, blocks, years, hills and traits are called v0, b0, y0, h0 and t0, and so on.
pub fn as_csv(plots: [MadeUpPlot]) -> Text {
  var text = "variety,block,year"
  if plots[0].hill is not none { text.add(",hill") }
  for column in 0..plots[0].values.size { text.add(",t{column}") }
  for plot in plots {
    text.add("\nv{plot.variety},b{plot.block},y{plot.year}")
    if plot.hill is some(hill) { text.add(",h{hill}") }
    for value in plot.values {
      text.add(if value is some(number) { ",{number}" } else { "," })
    }
  }

  text
}

pub fn parse(text: Str, piece_bytes: Size = 1000) -> Trial {
  header = Header.parse(text)
  plain_reader.parse_kept(text, header, header.all_traits(), piece_bytes)
}

pub fn parse_only(text: Str, kept: [Size]) -> Trial {
  plain_reader.parse_kept(text, Header.parse(text), kept)
}

// The line and the message of the trial's mistake, if it has one.
pub fn refusal(text: Str, piece_bytes: Size = 1000) -> Text {
  _ = parse(text, piece_bytes) catch e { return "{e.line}: {e.message}" }
  "accepted"
}

fn position(names: [Text], name: Str) -> Size { names.find(name) else panic("no such name") }

// One trait's measured plots, numbered as in the trial that was read from them.
pub fn measured(field_book: Trial, made: [MadeUpPlot], column: Size) -> List<Measured> {
  var hills = Map<(Size, Size, Size), Size>()
  made.filter_map(plot => {
    next = hills.size
    Measured {
      variety: position(field_book.varieties, "v{plot.variety}"),
      block: position(field_book.blocks, "b{plot.block}"),
      year: position(field_book.years, "y{plot.year}"),
      hill: hills.get_or_insert((plot.variety, plot.block, plot.hill else 0), next),
      value: try plot.values[column],
    }
  })
}

// One trait's measurements, by plot.
pub fn values_of(field_book: Trial, column: Size) -> List<F64?> {
  var values = List<F64?>.filled(field_book.plots.size, none)
  field_book.measurements.each_sample(column / width, (plot, _, sample) => {
    if sample.weight[column % width] == 1.0 { values[plot] = sample.value[column % width] }
  })

  values
}

// Each trait's quick fit, or none if that gives up on it.
pub fn quick_fits(field_book: Trial, detail: Detail) -> List<Fit?> {
  design = Design(Layout(field_book)) else panic("it's a small trial")
  var fitter = QuickFitter(design, detail), fits = List<Fit?>()
  for group in 0..field_book.group_count() {
    fits.append(fitter.fit(field_book.measurements, group))
  }

  fits.truncate(field_book.traits.size)
  fits
}
