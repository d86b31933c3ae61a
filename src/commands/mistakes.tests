// Mistakes in the files, and the lines that they're reported at.
import csv
import random
import server/scenarios { CommandResult, run_command, write_file }
import ../main {
  Reader, disguise, example_trial, mistake, shortlist_of, small_trial, traits_of, with_tool,
}

// The line of the mistake in bad.csv, if the command reports one.
fn line_of_mistake(command: Str, text: Str) -> Int? {
  write_file("bad.csv", text)
  message = try run_command(command).stderr.strip_prefix("hops: bad.csv, line ")
  message.cut(':').0.to_int()
}

test "blank lines at the top move every mistake down by as many" (seed: u32) with scenarios {
  (command, text) = each(
    ("traits bad.csv", "variety,block,year,oil\nAnn,n,1,2\n"),
    ("shortlist trial.csv bad.csv --plots 1", "trait,want,weight\noil,more,1\n"),
  )

  var rng = random.new(seed), rows = csv.rows(text, ',')
  edit row = rows[rng.below(2)]
  at = rng.below(row.size)
  match rng.below(4) {
    0 => row[at] = ["", "x", "\"", "YEAR", "WANT"][rng.below(5)]
    1 => row.push(["", "x", "oil", "YEAR", "WANT"][rng.below(5)])
    2 => _ = row.remove(at)
    else => rows.truncate(1)
  }

  (damaged, blanks) = (rows.map(cells => cells.join(",")).join("\n"), 1 + rng.below(3))
  with_tool(() => {
    expect line_of_mistake(command, "\n".repeat(blanks) + damaged)
      == line_of_mistake(command, damaged).map(line => line + blanks)
  })
}

test "a mistake in the trial is reported ahead of one in the goals or the options" with scenarios {
  command = each(
    "shortlist bad.csv nowhere.csv --plots 1",
    "shortlist bad.csv nowhere.csv --plots 1 --check Saaz",
    "estimates bad.csv --trait taste",
  )

  with_tool(() => {
    write_file("bad.csv", "variety,block,year,oil\nAnn,,2025,1\n")
    expect run_command(command).stderr == "hops: bad.csv, line 2: the block is missing\n"
  })
}

test "a cell that isn't a number is a mistake, even in a trait that wasn't asked for"
    with scenarios {
  with_tool(() => {
    write_file("made.csv", example_trial.replace("2.94,8.6,", "2.94,8.6,nd"))
    expect run_command("estimates made.csv --trait yield")
      == mistake(30, "linalool is \"nd\", but should be a number, NA or empty")
  })
}

test "a trait with two goals is a mistake in the goals" with scenarios {
  with_tool(() => {
    expect shortlist_of(example_trial, "--plots 8", "yield,more,3\nalpha,more,1\nyield,less,1")
      == CommandResult {
        exit_code: 1,
        stderr: "hops: goals.csv, line 4: yield already has a goal\n",
      }
  })
}

test "a plot's label may be used again in another block or year, but not in its own"
    with scenarios {
  with_tool(() => {
    expect traits_of("""
      plot,variety,block,year,yield
      1,Ann,north,2025,11
      2,Bo,north,2025,13
      1,Ann,south,2025,13
      1,Ann,north,2026,12
      2,Cy,north,2025,18
      """)
      == mistake(6, "plot 2 of this block and year is already on line 3")
  })
}

const replanted = """
  variety,block,Hill,year,yield
  Cascade,river,1,2025,2.1
  Cascade,river,1,2026,2.4
  Nugget,river,2,2025,1.8
  Nugget,river,2,2026,2.0
  Cascade,ridge,1,2026,2.2
  Nugget,ridge,2,2026,1.5

  """

test "a hill that's harvested twice in a year, or has no label, is a mistake" with scenarios {
  with_tool(() => {
    expect traits_of("{replanted}S1,river,2,2026,2.6\n") == CommandResult {
      exit_code: 1,
      stderr: "hops: made.csv, line 8: hill 2 of this block and year is already on line 5\n",
    }

    expect traits_of("{replanted}S1,river,NA,2026,2.6\n")
      == CommandResult { exit_code: 1, stderr: "hops: made.csv, line 8: the Hill is missing\n" }
  })
}

const joined_by_dittos = "ditto marks (\") join this line to a later one"

test "ditto marks are a mistake, whether they're bare or saved from a spreadsheet" with scenarios {
  (mark, message) = each(("\"", joined_by_dittos), ("\"\"\"\"", "the variety is a ditto mark"))
  var records: Text = example_trial
  for year in [2025, 2026] {
    records = records.replace("Cascade,river,{year}", "{mark},river,{year}")
  }

  with_tool(() => {
    expect shortlist_of(records, "--plots 8") == mistake(3, message)
  })
}

// In none of these does a line break end up in a label.
test "ditto marks can't swallow a harvest or a goal by way of a column that isn't a label"
    with scenarios {
  with_tool(() => {
    expect traits_of("variety,block,oil,alpha,year\na,n,1,2,2025\n\",\",2,3,\"\n\",\",4,5,\"\n")
      == mistake(3, joined_by_dittos)
    expect traits_of("variety,block,year,oil,\"\na,n,1,2,\"\nb,n,1,2,4\n")
      == mistake(1, joined_by_dittos)

    write_file(
      "goals.csv",
      "trait,want,weight,why\nyield,more,3,sells\noil,more,1,\"\nmildew,less,2,\"",
    )
    expect run_command("shortlist trial.csv goals.csv --plots 8")
      == CommandResult { exit_code: 1, stderr: "hops: goals.csv, line 3: {joined_by_dittos}\n" }
  })
}

test "a ditto mark or a line break in any label is refused where its row starts" (
  seed: u32,
  reader: Reader,
) with scenarios {
  var rng = random.new(seed)
  var names: List<Text> = ["variety", "block", "year", "hill", "plot", "oil"]
  rng.shuffle(edit names)

  // Some cells are in quotes, which a bare mark can pair up with.
  var rows = List.filled_by(6, row => {
    names.map(_ => Text(if rng.chance(0.1) { "\"{row}\"" } else { "{row}" }))
  })

  bare = ["\"", "\" ", " \""]
  saved = ["\"", " \"\u{a0}", "a\nb", "a\n", "\r\na", "a\r", "a\rb", "\n"].map(
    cell => "\"{cell.replace("\"", "\"\"")}\""
  )
  labels = List<Size>.filled_by(6, at => at).filter(at => names[at] != "oil")
  first = rng.below(rows.size)
  for at in first..rows.size {
    if at > first and rng.chance(0.6) { continue }
    rows[at][labels[rng.below(5)]] = if rng.chance(0.5) {
      Text(bare[rng.below(bare.size)])
    } else {
      saved[rng.below(saved.size)]
    }
  }

  ending = ["\n", "\r\n"][rng.below(2)]
  text = reader.ask_for(([names] + rows).map(row => row.join(",")).join(ending), ending)
  with_tool(() => {
    result = traits_of(text)
    expect (result.exit_code, result.stdout) == (1, "")
    expect result.stderr.starts_with("hops: made.csv, line {2 + reader.blank_lines + first}: ")
  })
}

test "a heading, a measurement and a goal's note may span lines" with scenarios {
  heading = each("oil\n(%)", "2,3-\ndione", "\n2,3-dione\n")
  records = small_trial.replace("oil", "\"{heading}\"").replace("2.6", "\"2.6\n\"")
  with_tool(() => {
    write_file("made.csv", records)
    write_file("goals.csv", "trait,want,weight,why\n\"{heading}\",more,1,\"aroma,\nmostly\"\n")
    result = run_command("shortlist made.csv goals.csv --plots 2 --csv")
    expect (result.exit_code, result.stderr) == (0, "")
    expect csv.rows(result.stdout, ',')[1][..2] == ["1", "Dee"]
  })
}

const repeated_header = "this row is a header, and not a plot"

test "a repeated header isn't a plot, even if its traits are numbers" with scenarios {
  sheets = [2024, 2025, 2026].map(year => {
    rows = example_trial.lines().filter(line => line.contains(",{year},"))
    "{if year == 2024 { "variety,block,year" } else { "Variety,Block,Year" }},987,1024,1098,1420\n"
      + rows.map(row => "{row}\n").join("")
  })

  with_tool(() => {
    expect traits_of(sheets.join("")) == mistake(12, repeated_header)
  })
}

// The second sheet may have its labels in another order, which would put them in the wrong columns.
test "no header counts as a harvest, and a row with only some of its words does" (
  seed: u32,
  reader: Reader,
) with scenarios {
  var rng = random.new(seed)
  labels: List<Text> = ["variety", "block", "year"] + rng.sample(["hill", "plot"], rng.below(3))
  var first = copy labels
  rng.shuffle(edit first)
  var second = copy first
  if rng.chance(0.5) { rng.shuffle(edit second) }

  is_header = rng.chance(0.5)
  real = labels[rng.below(3)]
  written = second.map(name => {
    if name == real and not is_header { return "2026" }
    disguise([name, name.upper_ascii(), name.replace("e", "E")][rng.below(3)], edit rng)
  })

  plot = first.map(_ => Text("1")).join(",")
  text = "987,{first.join(",")}\n2,{plot}\n987,{written.join(",")}\n"
  with_tool(() => {
    result = traits_of(reader.ask_for(text))
    if is_header {
      expect result == mistake(3 + reader.blank_lines, repeated_header)
    } else {
      expect result.exit_code == 0 and result.stdout.lines()[1].starts_with("987,2,")
    }
  })
}
