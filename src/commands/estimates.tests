// What `estimates` prints.
import csv
import server/scenarios { CommandResult, run_command, write_file }
import ../made_up { MadeUpPlot, as_csv, scatter }
import ../main { Reader, column_of, field_records, printed, with_tool, write_records }

// Each reliability is 15/16 of 2/3, or 62.5%.
test "estimates shows each effect with its plots, and nothing for what wasn't measured"
    with scenarios {
  with_tool(() => {
    expect run_command("estimates trial.csv --trait yield") == printed("""
      trait  kind     name   plots  effect  expected  reliability
      yield  variety  Ann        2   -3.75     12.25          62%
      yield  variety  Bo         2    0.00     16.00          62%
      yield  variety  Cy         2    3.75     19.75          62%
      yield  variety  Dee        0       -         -            -
      yield  block    north      3   -2.00     14.00            -
      yield  block    south      3    2.00     18.00            -
      yield  year     2025       6    0.00     16.00            -
      """)
  })
}

test "estimates as CSV is one table, without the traits that didn't settle" with scenarios {
  with_tool(() => {
    all = run_command("estimates trial.csv --csv")
    expect all.stderr == "hops: mildew is left out: too few repeat plots to tell merit from noise\n"
    rows = csv.rows(all.stdout, ',')
    expect rows.map(row => row[0]).join(" ") == "trait" + " yield".repeat(7) + " oil".repeat(7)
    expect rows[4] == ["yield", "variety", "Dee", "0", "", "", ""]
    expect run_command("estimates trial.csv --trait taste")
      == CommandResult { exit_code: 2, stderr: "hops: the trial has no trait called taste\n" }
  })
}

test "estimates come in the order of the traits, however the cores take their turns"
    with scenarios {
  with_tool(() => {
    write_file("made.csv", as_csv(scatter(5, 12, 5, 27)))
    for format in ["", " --csv"] {
      alone =
        List.filled_by(27, column => run_command("estimates made.csv --trait t{column}{format}"))
      all = run_command("estimates made.csv{format}")
      expect all.stderr == alone.map(each => each.stderr).join("") and not all.stderr.is_empty()
      if format == "" {
        expect all.stdout == alone.map(each => each.stdout).filter(text => text != "").join("\n")
      } else {
        expect all.stdout.lines()[1..] == alone.flat_map(each => copy each.stdout.lines()[1..])
      }
    }
  })
}

// Counts each trait's measured plots, by the name of a variety, a block or a year.
fn count_plots(made: [MadeUpPlot]) -> Map<(Size, Text), Int> {
  var counts = Map<(Size, Text), Int>()
  for plot in made {
    for column, value in plot.values {
      if value is none { continue }
      for name in ["v{plot.variety}", "b{plot.block}", "y{plot.year}"] {
        counts.increment((column, name))
      }
    }
  }

  counts
}

test "with either reader, and the quick fit or the first, estimates has the file's own numbers of plots" (
  seed: u32,
  reader: Reader,
  is_quick: Bool,
) with scenarios {
  set_time_limit(120s)
  made = field_records(seed)
  counts = count_plots(made)
  with_tool(() => {
    write_records(made, reader)
    result = run_command("estimates made.csv --csv --rounds {if is_quick { 50 } else { 29 }}")
    rows = csv.rows(result.stdout, ',')[1..]
    left_out = result.stderr.lines().count(line => not line.contains(" has a wild measurement "))
    expect result.exit_code == 0 and rows.size == (11 - left_out) * (42 + 60 + 4)
    expect result.stderr.contains("t3 is left out") and result.stderr.contains("t9 is left out")
    for row in rows {
      count = counts.get((column_of(row[0]), row[2])) else 0
      expect row[3] == "{count}"
      if count == 0 { expect row[4..] == ["", "", ""] }
      if count > 0 and row[1] == "variety" { expect not row.has("") }
    }
  })
}
