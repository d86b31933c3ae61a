// Puts a trial together from its rows, in order. Both readers end here.
part of trial

pub type Builder {
  register: Register = Register(),
  hills: Map<(Text, Size, Size), Size> = Map(),  // by label, variety and block
  plots: List<Plot> = [],
  hill_of: List<Size> = [],
  measurements: Measurements = Measurements.new(),
}
  claim every plot in @plots { plot.block < @register.blocks.all.size }

pub fn Builder.new() -> Builder { Builder {} }

pub fn Builder.add(edit self, take rows: Rows) {
  for row in rows.labels {
    plot = @register.admit(row)
    @plots.push(plot)
    if not row.hill.is_empty() {
      next = @hills.size
      @hill_of.push(@hills.get_or_insert((row.hill, plot.variety, plot.block), next))
    }
  }

  @measurements.append(take rows.measurements)
}

pub fn Builder.finish(take self, header: Header, kept: [Size]) -> Trial {
  claim if succeeds { has_traits(result, header, kept) }

  if @plots.is_empty() {
    fail Mistake { line: header.line, message: "there are no plots below the header" }
  }

  Trial {
    traits: kept.map(column => header.names[header.traits[column]]),
    varieties: @register.varieties.all.keys(),
    blocks: @register.blocks.all.keys(),
    years: @register.years.all.keys(),
    plots: take @plots,
    hills: @hills.map(((_, variety, block), _) => Hill { variety, block }),
    hill_of: take @hill_of,
    measurements: take @measurements,
  }
}

// Whether each of the trial's columns has the name of the header's trait that `kept` lists there.
pub spec fn has_traits(field_book: Trial, header: Header, kept: [Size]) -> Bool {
  field_book.traits.size == kept.size and every column, at in kept {
    header.traits.get(at) is some(cell) and header.names.get(cell) == field_book.traits[column]
  }
}
