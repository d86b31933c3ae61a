import sim
import ./made_up { parse_only, values_of }

fn same_trials(a: Trial, b: Trial) -> Bool {
  (a.traits, a.varieties, a.blocks, a.years, a.plots)
      == (b.traits, b.varieties, b.blocks, b.years, b.plots)
    and (a.hills, a.hill_of) == (b.hills, b.hill_of)
    and List
      .filled_by(a.traits.size, column => values_of(a, column) == values_of(b, column))
      .all(is_same => is_same)
}

// Returns whether the quick reader took the text. If it did, the plain one must agree.
fn scans(text: Str, kept: [Size], piece_bytes: Size) -> Bool {
  source = Source.of_text(text) catch _ { return false }
  if kept.any(column => column >= source.header.traits.size) { return false }
  found = source.scan(kept, piece_bytes) else return false
  expect same_trials(found, parse_only(text, kept))
  true
}

test "the quick reader takes what spreadsheets write, wherever the pieces end" {
  text = "\u{feff}Year,\"2,3-dione\",Plot, Variety ,oil,BLOCK,a,b\r\n"
    + "2025,1,7,\"Ann, 2\",2e-05,north,,\r\n\r\n2026, 3,7,Bé ,NA,north,0.123456789,\n"
    + ",,,,,,,\n2025,5,,\"B\"\"o\",6,south,\"7\",1e-300\n2025,,,Bo,,south,,-8"
  expect scans(text, [0, 1, 2, 3], each(1..80))
  expect scans("{text}\n", [3, 1, 3], 1000)
}

test "the quick reader leaves mistakes, and cells that span lines, to the plain reader" {
  row = each(
    "1,\"a\nb\",n,1,2",
    "1,a,n,1",
    "1,a,n,1,2,",
    "1,a,n,1,2,3",
    "1,a,n,,",
    "1,a, ,1,2",
    "1,a\",n,1,2",
    "1,a,n,1,nd",
    "1,a,n,1,1e301",
    "1,a,n,1,2\r\r",
    "7,b,n,1,2",
  )

  expect not scans("plot,variety,block,year,oil\n7,a,n,1,2\n{row}\n", [0], each(3, 1000))
}

test "the quick reader reads hills, and leaves their mistakes to the plain reader" {
  text = "variety,block,year,oil,Hill\na,n,1,2,7\na,n,2,,\" 7\"\nb,n,3, 4,7\n"
  piece_bytes = each(3, 1000)
  expect scans(text, [0], piece_bytes)
  for row in ["a,n,4,2,", "a,n,4,2,NA", "a,n,4,2, ", "b,n,1,2,7"] {
    expect not scans("{text}{row}\n", [0], piece_bytes)
  }
}

fn any_text(trait_count: Size, row_count: Size) -> Text {
  var names = List.filled_by(trait_count, column => "t{column}")
  for label in ["variety", "block", "year"] {
    names.insert(sim.one_of([0, Sim.below(names.size + 1)]), label)
  }

  var text = names.join(",")
  for _ in 0..row_count {
    filled = sim.one_of([names.size, Sim.below(names.size)])
    cells = List.filled_by(names.size, at => {
      if not names[at].starts_with("t") { return Text(sim.one_of(["a", "1", " b", "\"c,\"", "é"])) }
      if at >= filled { return "" }
      sim.one_of(["", "NA", "{Sim.below(99_999)}e-0{Sim.below(9)}", "{F64(Sim.below(999)) / -7.0}"])
    })

    text.add(sim.one_of(["\n", "\r\n", "\n\n"]))
    text.add(cells.join(","))
  }

  text
}

test "the two readers agree on generated files, and on damaged ones" (traits: u8, rows: u8) {
  trait_count = 1 + Int(traits) % 40
  text = any_text(trait_count, 1 + Int(rows) % 80)
  kept: List<Size> = sim.one_of([
    List<Size>.filled_by(trait_count, column => column),
    List<Size>.filled_by(Sim.below(12), _ => Sim.below(trait_count)),
  ])

  trace(text)
  expect scans(text, kept, sim.one_of([50, 100_000]))

  var damaged = copy text.bytes
  damaged[Sim.below(damaged.size)] = sim.one_of(",\n\r\" -.e0x".bytes)
  _ = scans(damaged.utf8_lossy(), kept, 500)
}
