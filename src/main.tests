// The helpers with which the tests in commands/ run the real main on a simulated machine, and the
// tests of its options and exit codes.
import csv
import random
import server/scenarios { CommandResult, run_command, start_command, write_file }
import ./made_up { MadeUpPlot, as_csv, as_recorded, breed, scatter }

// Yield is the balanced example of fit.tests. Dee's was never weighed, and mildew was scored once.
pub const small_trial = """
  variety,block,year,yield,oil,mildew
  Ann,north,2025,11,2.0,1
  Bo,north,2025,13,1.1,4
  Cy,north,2025,18,1.4,2
  Dee,north,2025,,2.6,NA
  Ann,south,2025,13,2.3,
  Bo,south,2025,19,,
  Cy,south,2025,22,1.5,

  """

pub const example_trial: Str = embed "../examples/trial.csv"

// Alpha has no spots, linalool was measured in one year, and thiols on one hill of each variety.
pub const example_hills: Str = embed "../examples/hills.csv"

// These are the rows below the header.
const example_goals = "yield,more,3\nalpha,more,1\nlinalool,more,2\nthiols,more,1"

// What's said of thiols in each of the examples.
pub const few_thiols_plots =
  "hops: thiols is left out: too few repeat plots to tell merit from noise\n"

pub const few_thiols_hills =
  "hops: thiols is left out: too few repeat hills to tell merit from soil\n"

pub fn with_tool(scene: fn()) {
  scenarios.run(main, autostart: false, files: [("trial.csv", small_trial)], scene)
}

pub fn printed(text: Str) -> CommandResult { warned("", text) }

pub fn warned(stderr: Str, text: Str) -> CommandResult {
  CommandResult { stdout: "{text}\n", stderr }
}

pub fn shortlist_of(records: Str, options: Str, wanted: Str = example_goals) -> CommandResult {
  write_file("made.csv", records)
  write_file("goals.csv", "trait,want,weight\n{wanted}\n")
  run_command("shortlist made.csv goals.csv {options}")
}

// A trial goes to the quick reader, unless a blank line ahead of its header asks for the plain one.
pub table Reader | blank_lines: Size {
  quick          | 0
  plain          | 1
}

pub fn Reader.ask_for(self, records: Str, ending: Str = "\n") -> Text {
  ending.repeat(@blank_lines) + records
}

test "traits shows how repeatable each trait is, or why it didn't settle" with scenarios {
  with_tool(() => {
    expect run_command("traits trial.csv") == printed("""
      trait   plots  average  repeats  repeatability  fit
      yield       6    16.00        2           0.88  settled
      oil         6    1.841        1           0.98  settled
      mildew      3        -        -              -  not settled: too few repeat plots to tell merit from noise
      """)
    expect run_command("traits trial.csv --csv --rounds 1") == printed("""
      trait,plots,average,repeats,repeatability,fit
      yield,6,16.00,2,0.88,settled
      oil,6,,,,not settled: still moving after the last round
      mildew,3,,,,not settled: too few repeat plots to tell merit from noise
      """)
  })
}

// Each reliability is 15/16 of 2/3, or 62.5%.
test "estimates shows each effect with its plots, and nothing for what wasn't measured"
    with scenarios {
  with_tool(() => {
    expect run_command("estimates trial.csv --trait yield") == printed("""
      trait  kind     name   plots  effect  expected  reliability
      yield  variety  Ann        2   -3.75     12.25          62%
      yield  variety  Bo         2    0.00     16.00          62%
      yield  variety  Cy         2    3.75     19.75          62%
      yield  variety  Dee        0       -         -            -
      yield  block    north      3   -2.00     14.00            -
      yield  block    south      3    2.00     18.00            -
      yield  year     2025       6    0.00     16.00            -
      """)
  })
}

test "estimates as CSV is one table, without the traits that didn't settle" with scenarios {
  with_tool(() => {
    all = run_command("estimates trial.csv --csv")
    expect all.stderr == "hops: mildew is left out: too few repeat plots to tell merit from noise\n"
    rows = csv.rows(all.stdout, ',')
    expect rows.map(row => row[0]).join(" ") == "trait" + " yield".repeat(7) + " oil".repeat(7)
    expect rows[4] == ["yield", "variety", "Dee", "0", "", "", ""]
    expect run_command("estimates trial.csv --trait taste")
      == CommandResult { exit_code: 2, stderr: "hops: the trial has no trait called taste\n" }
  })
}

test "estimates come in the order of the traits, however the cores take their turns"
    with scenarios {
  with_tool(() => {
    write_file("made.csv", as_csv(scatter(5, 12, 5, 27)))
    for format in ["", " --csv"] {
      alone =
        List.filled_by(27, column => run_command("estimates made.csv --trait t{column}{format}"))
      all = run_command("estimates made.csv{format}")
      expect all.stderr == alone.map(each => each.stderr).join("") and not all.stderr.is_empty()
      if format == "" {
        expect all.stdout == alone.map(each => each.stdout).filter(text => text != "").join("\n")
      } else {
        expect all.stdout.lines()[1..] == alone.flat_map(each => copy each.stdout.lines()[1..])
      }
    }
  })
}

test "shortlist ranks by the goals that settled, and shares out the plots" with scenarios {
  with_tool(() => {
    write_file("goals.csv", "trait,want,weight\nyield,more,2\noil,more,1\nmildew,less,9\n")
    result = run_command("shortlist trial.csv goals.csv --plots 7 --min-reliability 50")
    expect result.exit_code == 0
    expect result.stderr
      == "hops: mildew is left out: too few repeat plots to tell merit from noise\n"
    expect result.stdout == """
      goal         weight  plots  repeats  repeatability  used
      more yield        2      6        2           0.88  yes
      more oil          1      6        1           0.98  yes
      less mildew       9      3        -              -  no

      rank  variety   score  plots  reliability  grow  verdict                      yield  plots    oil  plots
         1  Cy        0.438      2          65%     2  promising                    19.75      2  1.422      2
         2  Dee       0.399      1          15%     4  promising, needs more plots      -      0  2.648      1
         3  Bo       -0.327      2          65%     -  not above average            16.00      2  1.181      1
         4  Ann      -0.511      2          65%     -  not above average            12.25      2  2.114      2

      The shortlist has 2 varieties, on 6 of 7 plots.

      """
  })
}

test "a variety with no measurement for any goal isn't ranked" with scenarios {
  with_tool(() => {
    write_file("goals.csv", "trait,want,weight\nyield,less,1\n")
    result = run_command("shortlist trial.csv goals.csv --plots 100 --each 3 --extra 1 --csv")
    expect csv.rows(result.stdout, ',').map(row => row.join("|")) == [
      "rank|variety|score|plots|reliability|grow|verdict|yield|yield plots",
      "1|Ann|0.968|2|62%|4|promising, needs more plots|12.25|2",
      "2|Bo|0.000|2|62%||not above average|16.00|2",
      "3|Cy|-0.968|2|62%||not above average|19.75|2",
      "|Dee||0|||not measured||0",
    ]
  })
}

test "there's no shortlist if no goal counts" with scenarios {
  with_tool(() => {
    write_file("noise.csv", "variety,block,year,oil\na,n,1,1\nb,n,1,3\na,s,1,13\nb,s,1,11\n")
    write_file("goals.csv", "trait,want,weight\noil,more,1\n")
    expect run_command("shortlist noise.csv goals.csv --plots 9") == CommandResult {
      exit_code: 1,
      stderr: "hops: oil is left out: varieties don't differ in it by more than noise\n"
        + "hops: no goal is left to rank the varieties by\n",
    }
  })
}

pub fn traits_of(records: Str, rounds: Int = 50) -> CommandResult {
  write_file("made.csv", records)
  run_command("traits made.csv --csv --rounds {rounds}")
}

test "a number of plots that makes no sense is refused" with scenarios {
  options = each("", "--plots -1", "--plots 4 --each 0", "--plots 4 --min-reliability 101")
  with_tool(() => {
    write_file("goals.csv", "trait,want,weight\noil,more,1\n")
    result = run_command("shortlist trial.csv goals.csv {options}")
    expect result.exit_code == 2 and result.stdout == ""
  })
}

test "a mistake in a file exits with 1, and a file that can't be read with 2" with scenarios {
  with_tool(() => {
    write_file("bad.csv", "variety,block,year,oil\nAnn,,2025,1\n")
    expect run_command("traits bad.csv")
      == CommandResult { exit_code: 1, stderr: "hops: bad.csv, line 2: the block is missing\n" }
    expect run_command("traits x")
      == CommandResult { exit_code: 2, stderr: "hops: \"x\": no such file or folder\n" }
    expect run_command("--help").stdout.contains("usage")
  })
}

test "a reader that goes away ends the tool with 141" with scenarios {
  command = each("traits trial.csv", "estimates trial.csv --csv{" --trait oil".repeat(20)}")
  with_tool(() => {
    process = start_command(command)
    process.close_output()
    expect process.wait_for_exit(1m) == 141
  })
}

pub type Available = Int where 0 <= it <= 20

// The extra trait is measured once on each variety, so it can't settle.
test "adding a trait that doesn't settle leaves the shortlist as it was" (seed: u32)
    with scenarios {
  made = scatter(seed, 40, 8, 2)
  var extended = copy made, seen = Set<Size>()
  for at, edit plot in extended {
    plot.values.push(if seen.has(plot.variety) { none } else { F64(at * at) })
    seen.add(plot.variety)
  }

  with_tool(() => {
    expect shortlist_of(
      as_csv(extended),
      "--plots 9 --csv",
      "t2,more,50\nt0,more,1\nt1,less,2",
    ).stdout == shortlist_of(as_csv(made), "--plots 9 --csv", "t0,more,1\nt1,less,2").stdout
  })
}

test "the printed shortlist fits the plots, and shows the true numbers of plots" (
  seed: u32,
  available: Available,
) with scenarios {
  made = scatter(seed, 40, 8, 2)
  with_tool(() => {
    result = shortlist_of(as_csv(made), "--plots {available} --csv", "t0,more,1\nt1,less,2")
    var reader = csv.named_reader(result.stdout, ',')
    counted = [0, 1].filter(column => reader.names.has("t{column}"))
    var grown = 0
    while reader.next() {
      own = made.filter(plot => reader.get("variety") == "v{plot.variety}")
      any_measured = own.count(plot => counted.any(column => plot.values[column] is not none))
      expect reader.get("plots") == "{any_measured}"
      for column in counted {
        measured = own.count(plot => plot.values[column] is not none)
        expect reader.get("t{column} plots") == "{measured}"
        expect (reader.get("t{column}") == "") == (measured == 0)
      }

      grow = reader.get("grow") else panic("there's a column for it")
      if grow != "" { grown += grow.to_int() else panic("it's a number") }
    }

    expect grown <= available
  })
}

// Eleven traits in 60 blocks and 4 years, which is enough for the quick fit. They have many true
// zeros. t3 is never measured and t9 only once on each variety, so those two can't settle.
fn field_records(seed: Int) -> List<MadeUpPlot> {
  var made = as_recorded(breed(seed, 60, 10, 11), seed), seen = Set<Size>()
  for edit plot in made {
    plot.values[3] = none
    if seen.has(plot.variety) { plot.values[9] = none }
    seen.add(plot.variety)
  }

  made
}

// Half of the gaps are written as NA.
pub fn write_records(made: [MadeUpPlot], reader: Reader) {
  write_file("made.csv", reader.ask_for(as_csv(made).replace(",,", ",NA,")))
}

pub fn column_of(name: Str) -> Size {
  Size(name.trim_prefix("t").to_int() else panic("it's a trait"))
}

// Counts each trait's measured plots, by the name of a variety, a block or a year.
fn count_plots(made: [MadeUpPlot]) -> Map<(Size, Text), Int> {
  var counts = Map<(Size, Text), Int>()
  for plot in made {
    for column, value in plot.values {
      if value is none { continue }
      for name in ["v{plot.variety}", "b{plot.block}", "y{plot.year}"] {
        counts.increment((column, name))
      }
    }
  }

  counts
}

test "with either reader and either fit, estimates has the file's own numbers of plots" (
  seed: u32,
  reader: Reader,
  is_quick: Bool,
) with scenarios {
  set_time_limit(120s)
  made = field_records(seed)
  counts = count_plots(made)
  with_tool(() => {
    write_records(made, reader)
    result = run_command("estimates made.csv --csv --rounds {if is_quick { 50 } else { 29 }}")
    rows = csv.rows(result.stdout, ',')[1..]
    left_out = result.stderr.lines().count(line => not line.contains(" has a wild measurement "))
    expect result.exit_code == 0 and rows.size == (11 - left_out) * (42 + 60 + 4)
    expect result.stderr.contains("t3 is left out") and result.stderr.contains("t9 is left out")
    for row in rows {
      count = counts.get((column_of(row[0]), row[2])) else 0
      expect row[3] == "{count}"
      if count == 0 { expect row[4..] == ["", "", ""] }
      if count > 0 and row[1] == "variety" { expect not row.has("") }
    }
  })
}

pub fn goals_for(columns: [Size]) -> Text {
  lines = columns.map(column => "t{column},{["more", "less"][column % 2]},{1 + column}\n")
  "trait,want,weight\n{lines.join("")}"
}

// The goals are out of order and fill more than a group, and striking two out moves the rest to
// other lanes.
test "each goal shows its own trait, and those that didn't settle change nothing" (seed: u32)
    with scenarios {
  set_time_limit(120s)
  columns: List<Size> = [10, 3, 0, 7, 1, 9, 8, 2, 6, 5, 4]
  with_tool(() => {
    write_records(field_records(seed), :quick)
    write_file("goals.csv", goals_for(columns))
    listed = run_command("shortlist made.csv goals.csv --csv --plots 15").stdout
    write_file("goals.csv", goals_for(columns.filter(column => column != 3 and column != 9)))
    expect run_command("shortlist made.csv goals.csv --csv --plots 15").stdout == listed

    estimates = Map.of(
      csv.rows(run_command("estimates made.csv --csv").stdout, ','),
      row => ((row[0], row[2]), (row[5], row[3])),
    )

    rows = csv.rows(listed, ',')
    expect rows.size == 1 + 42
    for row in rows[1..] {
      for at in 7..row.size by 2 {
        expect estimates.get((rows[0][at], row[1])) == (row[at], row[at + 1])
      }
    }
  })
}

pub fn mistake(line: Int, message: Str) -> CommandResult {
  CommandResult { exit_code: 1, stderr: "hops: made.csv, line {line}: {message}\n" }
}

test "both of the closing line's numbers of plots have commas" with scenarios {
  with_tool(() => {
    expect shortlist_of(example_trial, "--plots 2100 --each 500 --extra 0")
      == warned(few_thiols_plots, """
        goal           weight  plots  repeats  repeatability  used
        more yield          3     32       20           0.28  yes
        more alpha          1     32       20           0.92  yes
        more linalool       2     22       12           0.84  yes
        more thiols         1      7        -              -  no

        rank  variety   score  plots  reliability  grow  verdict                      yield  plots  alpha  plots  linalool  plots
           1  S-101     1.138      6          66%   500  promising, needs more plots  2.309      6  10.90      6     1.025      4
           2  S-202     0.258      1          21%   500  promising, needs more plots  2.141      1  10.97      1         -      0
           3  S-103     0.232      3          55%   500  promising, needs more plots  2.123      3   8.28      3     0.912      2
           4  Cascade   0.151      9          69%   500  promising, needs more plots  2.167      9   8.23      9     0.768      8
           5  S-201     0.065      1          20%     -  promising, needs more plots  2.165      1   8.27      1         -      0
           6  S-203    -0.388      2          49%     -  not above average            2.038      2   9.38      2     0.543      1
           7  S-102    -0.721      6          63%     -  not above average            1.981      6   7.17      6     0.569      4
           8  S-104    -0.736      4          60%     -  not above average            1.884      4  11.96      4     0.410      3

        The shortlist has 4 varieties, on 2,000 of 2,100 plots.
        """)
  })
}

test "traits gives each trait its own reason for not settling" with scenarios {
  with_tool(() => {
    write_file(
      "made.csv",
      """
        variety,block,year,yield,oil,mildew,color,cones
        Ann,north,2025,11,,1,3,40
        Bo,north,2025,13,NA,4,3,
        Cy,north,2025,18,,2,3,
        Ann,south,2025,13,,,5,
        Bo,south,2025,19,,,5,52
        Cy,south,2025,22,,,5,
        """,
    )
    expect run_command("traits made.csv") == printed("""
      trait   plots  average  repeats  repeatability  fit
      yield       6    16.00        2           0.88  settled
      oil         0        -        -              -  not settled: never measured
      mildew      3        -        -              -  not settled: too few repeat plots to tell merit from noise
      color       6        -        -              -  not settled: nothing varies apart from blocks and years
      cones       2        -        -              -  not settled: varieties can't be told apart from their blocks and years
      """)
  })
}

// Ways to write the same name, none of which shows on a screen.
pub fn disguise(name: Str, edit rng: random.Rng) -> Text {
  blanks = ["", "", " ", "\t", "\u{a0}", "\u{2009}", "\u{3000}", "\u{200b}", "\u{2060}", "\u{feff}"]
  space = [" ", "\u{a0}", "\u{202f}"][rng.below(3)]
  inside = name.replace(" ", space).replace("ü", ["ü", "u\u{308}"][rng.below(2)])
  "{blanks[rng.below(blanks.size)]}{inside}{blanks[rng.below(blanks.size)]}"
}
