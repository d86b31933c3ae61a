import csv
import random
import sim
import ./estimates_table { estimate_rows }
import ./made_up { parse }
import ./results { Merit, Merits, PlotCount }
import ./row_rules { label_flaw }

fn trial_of(names: [Text], has_hills: Bool = false) -> Trial {
  var writer = csv.Writer.for_programs(',')
  writer.write_row(["variety", "block", "year", "oil", if has_hills { "hill" } else { "plot" }])
  for at, name in names { writer.write_row([name, name, "{at % 2}", "1", "{at}"]) }
  parse(writer.take_text())
}

fn expect_plain_rows(name: Str, names: [Text], seed: Int, average: F64, spread: F64) {
  var rng = random.new(seed)
  field_book = trial_of(names)
  merits = field_book.varieties.map(_ => {
    if rng.chance(0.2) { return none }
    Merit {
      plots: if rng.chance(0.02) { 1024 } else { rng.between(1, 120) },
      effect: spread * if rng.chance(0.02) { 0.125 } else { rng.normal() },
      reliability: if rng.chance(0.05) { [-1e-17, 0.625, 1.0][rng.below(3)] } else { rng.float() },
    }
  })

  found = Estimates {
    average,
    repeatability: 0.5,
    repeats: 1,
    spread,
    plot_spread: spread,
    merits: Merits.of(merits),
    blocks: merits.map(merit => FieldEffect { plots: rng.below(3), effect: merit?.effect }),
    years: field_book.years.map(_ => FieldEffect { plots: 1, effect: -spread }),
  }

  var page = Page()
  page.add("left over from another group")
  page.clear()
  RowWriter(field_book).add_trait(name, found, none, edit page)
  expect page.text().utf8() == render(estimate_rows(field_book, name, found, none, :csv), [], :csv)

  hills = HillCounts {
    total: 1,
    varieties: merits.map(_ => Size(rng.below(20))),
    blocks: merits.map(_ => Size(rng.below(20))),
    years: field_book.years.map(_ => Size(rng.below(20))),
  }

  page.clear()
  on_hills = trial_of(names, has_hills: true)
  RowWriter(on_hills).add_trait(name, found, hills, edit page)
  expect page.text().utf8() == render(estimate_rows(on_hills, name, found, hills, :csv), [], :csv)
}

test "rows are as the CSV writer has them, in units of any size" (
  seed: u32,
  power: i8,
  offset: i8,
) {
  spread = 2.0.powi(Int(power) / 2)
  names = List<Text>.filled_by(150, at => "v{"0".repeat(at / 4)}{at}")
  expect_plain_rows(
    "t".repeat(1 + Int(seed) % 70),
    names,
    seed,
    spread * F64(offset).powi(3),
    spread,
  )
}

fn any_name() -> Text {
  pieces = [
    "a",
    "1",
    "-",
    "+",
    "=",
    "@",
    ",",
    ";",
    "\"",
    "'",
    " ",
    "\t",
    "\n",
    "é",
    "(",
    "/",
    ".",
    "ID",
    "\u{feff}",
  ]
  name = List.filled_by(1 + Sim.below(4), _ => Text(sim.one_of(pieces))).join("")
  if name.is_blank() { "x" } else { name.trim() }
}

test "rows are as the CSV writer has them, with names of any kind" (seed: u32) {
  // Only a trait's name may be a ditto mark, or have a line break.
  names = List
    .filled_by(40, at => if Sim.below(4) == 0 { any_name() } else { "v{at}" })
    .filter(name => label_flaw(name) is none)
  name = any_name()
  trace((name, names))
  expect_plain_rows(name, names, seed, -1.0, sim.one_of([3.0, 1e-9]))
}

// The table of counts ends at 1023, and the last few rows are past the last whole eight.
test "every number of plots is written, from none to beyond the table" {
  field_book = trial_of(List.filled_by(1100, at => "v{at}"))
  merits = List.filled_by(1100, plots => Merit {
    plots: PlotCount.of(plots) else return none,
    effect: if plots % 3 == 0 { -1.0 } else { 1.0 },
    reliability: 0.5,
  })

  found = Estimates {
    average: 0.0,
    repeatability: 0.5,
    repeats: 1,
    spread: 1.0,
    plot_spread: 1.0,
    merits: Merits.of(merits),
    blocks: [],
    years: [],
  }

  var page = Page()
  RowWriter(field_book).add_trait("oil", found, none, edit page)
  rows = csv.rows(page.text().utf8_lossy(), ',')
  expect rows.map(row => row[3]) == List.filled_by(1100, plots => "{plots}")
  expect rows[0] == ["oil", "variety", "v0", "0", "", "", ""]
}
