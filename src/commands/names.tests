// Which names and labels are the same, and which are refused as slips.
import random
import server/scenarios { CommandResult, run_command, write_file }
import ../made_up { scatter }
import ../main {
  Reader, disguise, example_hills, example_trial, mistake, printed, shortlist_of, small_trial,
  traits_of, with_tool,
}

test "a no-break space after a name doesn't make a second variety" with scenarios {
  with_tool(() => {
    write_file("goals.csv", "trait,want,weight\nyield,more,1\n")
    write_file("pasted.csv", small_trial.replace("Cy,south", "Cy\u{a0},south"))
    expect run_command("shortlist pasted.csv goals.csv --plots 8")
      == run_command("shortlist trial.csv goals.csv --plots 8")
  })
}

// What each command says, with every name in the files and the options written by `spell`. The last
// is about a trial in which a plot is given twice.
fn results_with(seed: Int, reader: Reader, spell: fn(Str) -> Text) -> List<CommandResult> {
  headings = ["variety", "block", "year", "plot", "früh öl"].map(spell)
  var rows: List<Text> = [reader.ask_for(headings.join(","))]
  made = scatter(seed, 24, 4, 1)
  for at, plot in made + [made[0]] {
    names: [Text; 4] = [
      "Hüll {plot.variety}",
      "Süd {plot.block}",
      "{plot.year}",
      if at % 2 == 0 { "Süd {at % made.size}" } else { "" },
    ]

    rows.push("{names.map(name => spell(name)).join(",")},{9 * plot.variety + at % 5}")
  }

  write_file("made.csv", rows[..rows.size - 1].join("\n"))
  write_file("twice.csv", rows.join("\n"))
  goals = [["trait", "want", "weight"].map(spell), [spell("früh öl"), spell("more"), "1"]]
  write_file("goals.csv", goals.map(row => row.join(",")).join("\n"))
  check = "Hüll {made[0].variety}"
  [
    run_command("estimates made.csv --trait '{spell("früh öl")}'"),
    run_command("shortlist made.csv goals.csv --plots 9"),
    run_command("shortlist made.csv goals.csv --plots 9 --check '{spell(check)}'"),
    run_command("traits twice.csv"),
  ]
}

test "names that look the same are the same, wherever they're written" (seed: u32, reader: Reader)
    with scenarios {
  var rng = random.new(seed)
  with_tool(() => {
    expected = results_with(seed, reader, name => name)
    expect expected.map(each => each.exit_code) == [0, 0, 0, 1]
    expect results_with(seed, reader, name => disguise(name, edit rng)) == expected
  })
}

test "plots whose variety is NA aren't shortlisted as a variety" with scenarios {
  with_tool(() => {
    write_file("goals.csv", "trait,want,weight\nyield,more,1\n")
    write_file("lost.csv", small_trial.replace("Cy,", "NA,"))
    expect run_command("shortlist lost.csv goals.csv --plots 8")
      == CommandResult { exit_code: 1, stderr: "hops: lost.csv, line 4: the variety is missing\n" }
  })
}

// Two rows have a gap in the same column. Only a variety, a block and a year can't be left out.
test "NA means what an empty cell does, in every column" (seed: u32, reader: Reader)
    with scenarios {
  column = each(0..5)
  var rng = random.new(seed), rows: List<List<Text>> = [["plot", "variety", "block", "year", "oil"]]
  for at, plot in scatter(seed, 12, 3, 0) {
    rows.push(["{at}", "v{plot.variety}", "b{at % 2}", "y{at / 8}", "{rng.below(99)}"])
  }

  gap = ["NA", " NA ", "\"NA\""][rng.below(3)]
  first = 1 + rng.below(6)
  with_tool(() => {
    results = ["", gap].map(written => {
      (rows[first][column], rows[first + 2][column]) = (written, written)
      lines = rows.map(row => row.join(","))
      write_file("gaps.csv", reader.ask_for(lines.join("\n")))
      run_command("estimates gaps.csv")
    })

    expect results[0].exit_code == if column is 1 | 2 | 3 { 1 } else { 0 }
    expect results[1] == results[0]
  })
}

test "a slip in a variety's capitals is a mistake, and not a new seedling" with scenarios {
  with_tool(() => {
    slipped = example_trial.replace("Cascade,ridge", "cascade,ridge")
    expect shortlist_of(slipped, "--plots 8 --check Cascade")
      == mistake(8, "variety cascade is written Cascade on an earlier line")
  })
}

test "a leading zero in a hill's label is a mistake, and not a new hill" with scenarios {
  with_tool(() => {
    write_file("made.csv", example_hills.replace("S3,river,4,2025", "S3,river,04,2025"))
    expect run_command("estimates made.csv --trait yield")
      == mistake(12, "hill 04 is written 4 on an earlier line")
  })
}

// Those in one list differ only in capitals from A to Z, or in a number's leading zeros.
const spellings: List<List<Text>> = [
  ["Saaz", "saaz", "SAAZ"],
  ["Éa-1", "ÉA-1"],
  ["éa-1"],
  ["7", "07", "007"],
  ["70", "070"],
  ["0", "00"],
  ["99999999999999999999", "099999999999999999999"],
  ["7a", "7A"],
  ["07a"],
  ["S7"],
  ["S07"],
  ["7.0"],
  ["+7"],
]

// Takes rows of a variety, a block, a year and a hill, and compares every two.
fn plain_slip(rows: [List<Text>], first_line: Int) -> CommandResult? {
  for at, row in rows {
    for column, kind in ["variety", "block", "year", "hill"] {
      alike = spellings.first_where(each => each.has(row[column])) else panic("it's from there")
      for earlier in rows[..at] {
        if kind == "hill" and earlier[1] != row[1] { continue }
        if earlier[column] != row[column] and alike.has(earlier[column]) {
          return mistake(
            first_line + at,
            "{kind} {row[column]} is written {earlier[column]} on an earlier line",
          )
        }
      }
    }
  }

  none
}

test "a trial is refused just if it spells a name in two ways" (seed: u32, reader: Reader)
    with scenarios {
  column = each(0..4)
  var rng = random.new(seed), rows = List<List<Text>>()
  names = rng.sample(spellings, 4).flat_map(each => each)
  for at in 0..4 {
    // No hill has two harvests in a year. The last cell is a plot's label, which isn't judged.
    own = spellings[at][0]
    var row: List<Text> = [own, ["S7", "S07"][rng.below(2)], own, own, "0".repeat(at + 1)]
    row[column] = names[rng.below(names.size)]
    rows.push(row)
  }

  lines = rows.map(row => "{row.join(",")},1\n").join("")
  with_tool(() => {
    result = traits_of(reader.ask_for("variety,block,year,hill,plot,oil\n{lines}"))
    if plain_slip(rows, 2 + reader.blank_lines) is some(refusal) {
      expect result == refusal
    } else {
      expect (result.exit_code, result.stderr) == (0, "")
    }
  })
}

// Each block has one year, so neither has an effect that can be shown.
test "S7 and S07 are two varieties, and a curly quote is a name and not a ditto mark"
    with scenarios {
  with_tool(() => {
    write_file(
      "made.csv",
      """
        variety,block,year,yield
        S7,north,2025,11.2
        S07,north,2025,13.1
        Cascade,north,2025,18.4
        S7,south,2026,13.5
        S07,south,2026,19.0
        Cascade,south,2026,22.3
        ”,south,2026,20.9
        """,
    )
    expect run_command("estimates made.csv --csv") == printed("""
      trait,kind,name,plots,effect,expected,reliability
      "yield","variety","S7","2","-4.23","12.93","70%"
      "yield","variety","S07","2","-0.77","16.40","70%"
      yield,variety,Cascade,2,3.26,20.42,70%
      yield,variety,”,1,1.74,18.90,66%
      yield,block,north,3,,,
      yield,block,south,4,,,
      yield,year,2025,3,,,
      yield,year,2026,4,,,
      """)
  })
}
