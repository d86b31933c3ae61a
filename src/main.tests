// The helpers with which the tests in commands/ run the real main on a simulated machine, and the
// tests of its options and exit codes.
import csv
import random
import server/scenarios { CommandResult, run_command, start_command, write_file }
import ./made_up { MadeUpPlot, as_csv, as_recorded, breed, on_hills, parse, scatter, with_spots }

// Yield is the balanced example of fit.tests. Dee's was never weighed, and mildew was scored once.
pub const small_trial = """
  variety,block,year,yield,oil,mildew
  Ann,north,2025,11,2.0,1
  Bo,north,2025,13,1.1,4
  Cy,north,2025,18,1.4,2
  Dee,north,2025,,2.6,NA
  Ann,south,2025,13,2.3,
  Bo,south,2025,19,,
  Cy,south,2025,22,1.5,

  """

pub const example_trial: Str = embed "../examples/trial.csv"

// Alpha has no spots, linalool was measured in one year, and thiols on one hill of each variety.
pub const example_hills: Str = embed "../examples/hills.csv"

// These are the rows below the header.
const example_goals = "yield,more,3\nalpha,more,1\nlinalool,more,2\nthiols,more,1"

// What's said of thiols in each of the examples.
const few_thiols_plots = "hops: thiols is left out: too few repeat plots to tell merit from noise\n"
const few_thiols_hills = "hops: thiols is left out: too few repeat hills to tell merit from soil\n"

pub fn with_tool(scene: fn()) {
  scenarios.run(main, autostart: false, files: [("trial.csv", small_trial)], scene)
}

pub fn printed(text: Str) -> CommandResult { warned("", text) }

fn warned(stderr: Str, text: Str) -> CommandResult { CommandResult { stdout: "{text}\n", stderr } }

pub fn shortlist_of(records: Str, options: Str, wanted: Str = example_goals) -> CommandResult {
  write_file("made.csv", records)
  write_file("goals.csv", "trait,want,weight\n{wanted}\n")
  run_command("shortlist made.csv goals.csv {options}")
}

// A trial goes to the quick reader, unless a blank line ahead of its header asks for the plain one.
pub table Reader | blank_lines: Size {
  quick          | 0
  plain          | 1
}

pub fn Reader.ask_for(self, records: Str, ending: Str = "\n") -> Text {
  ending.repeat(@blank_lines) + records
}

test "traits shows how repeatable each trait is, or why it didn't settle" with scenarios {
  with_tool(() => {
    expect run_command("traits trial.csv") == printed("""
      trait   plots  average  repeats  repeatability  fit
      yield       6    16.00        2           0.88  settled
      oil         6    1.841        1           0.98  settled
      mildew      3        -        -              -  not settled: too few repeat plots to tell merit from noise
      """)
    expect run_command("traits trial.csv --csv --rounds 1") == printed("""
      trait,plots,average,repeats,repeatability,fit
      yield,6,16.00,2,0.88,settled
      oil,6,,,,not settled: still moving after the last round
      mildew,3,,,,not settled: too few repeat plots to tell merit from noise
      """)
  })
}

// Each reliability is 15/16 of 2/3, or 62.5%.
test "estimates shows each effect with its plots, and nothing for what wasn't measured"
    with scenarios {
  with_tool(() => {
    expect run_command("estimates trial.csv --trait yield") == printed("""
      trait  kind     name   plots  effect  expected  reliability
      yield  variety  Ann        2   -3.75     12.25          62%
      yield  variety  Bo         2    0.00     16.00          62%
      yield  variety  Cy         2    3.75     19.75          62%
      yield  variety  Dee        0       -         -            -
      yield  block    north      3   -2.00     14.00            -
      yield  block    south      3    2.00     18.00            -
      yield  year     2025       6    0.00     16.00            -
      """)
  })
}

test "estimates as CSV is one table, without the traits that didn't settle" with scenarios {
  with_tool(() => {
    all = run_command("estimates trial.csv --csv")
    expect all.stderr == "hops: mildew is left out: too few repeat plots to tell merit from noise\n"
    rows = csv.rows(all.stdout, ',')
    expect rows.map(row => row[0]).join(" ") == "trait" + " yield".repeat(7) + " oil".repeat(7)
    expect rows[4] == ["yield", "variety", "Dee", "0", "", "", ""]
    expect run_command("estimates trial.csv --trait taste")
      == CommandResult { exit_code: 2, stderr: "hops: the trial has no trait called taste\n" }
  })
}

test "estimates come in the order of the traits, however the cores take their turns"
    with scenarios {
  with_tool(() => {
    write_file("made.csv", as_csv(scatter(5, 12, 5, 27)))
    for format in ["", " --csv"] {
      alone =
        List.filled_by(27, column => run_command("estimates made.csv --trait t{column}{format}"))
      all = run_command("estimates made.csv{format}")
      expect all.stderr == alone.map(each => each.stderr).join("") and not all.stderr.is_empty()
      if format == "" {
        expect all.stdout == alone.map(each => each.stdout).filter(text => text != "").join("\n")
      } else {
        expect all.stdout.lines()[1..] == alone.flat_map(each => copy each.stdout.lines()[1..])
      }
    }
  })
}

test "shortlist ranks by the goals that settled, and shares out the plots" with scenarios {
  with_tool(() => {
    write_file("goals.csv", "trait,want,weight\nyield,more,2\noil,more,1\nmildew,less,9\n")
    result = run_command("shortlist trial.csv goals.csv --plots 7 --min-reliability 50")
    expect result.exit_code == 0
    expect result.stderr
      == "hops: mildew is left out: too few repeat plots to tell merit from noise\n"
    expect result.stdout == """
      goal         weight  plots  repeats  repeatability  used
      more yield        2      6        2           0.88  yes
      more oil          1      6        1           0.98  yes
      less mildew       9      3        -              -  no

      rank  variety   score  plots  reliability  grow  verdict                      yield  plots    oil  plots
         1  Cy        0.438      2          65%     2  promising                    19.75      2  1.422      2
         2  Dee       0.399      1          15%     4  promising, needs more plots      -      0  2.648      1
         3  Bo       -0.327      2          65%     -  not above average            16.00      2  1.181      1
         4  Ann      -0.511      2          65%     -  not above average            12.25      2  2.114      2

      The shortlist has 2 varieties, on 6 of 7 plots.

      """
  })
}

test "a variety with no measurement for any goal isn't ranked" with scenarios {
  with_tool(() => {
    write_file("goals.csv", "trait,want,weight\nyield,less,1\n")
    result = run_command("shortlist trial.csv goals.csv --plots 100 --each 3 --extra 1 --csv")
    expect csv.rows(result.stdout, ',').map(row => row.join("|")) == [
      "rank|variety|score|plots|reliability|grow|verdict|yield|yield plots",
      "1|Ann|0.968|2|62%|4|promising, needs more plots|12.25|2",
      "2|Bo|0.000|2|62%||not above average|16.00|2",
      "3|Cy|-0.968|2|62%||not above average|19.75|2",
      "|Dee||0|||not measured||0",
    ]
  })
}

test "there's no shortlist if no goal counts" with scenarios {
  with_tool(() => {
    write_file("noise.csv", "variety,block,year,oil\na,n,1,1\nb,n,1,3\na,s,1,13\nb,s,1,11\n")
    write_file("goals.csv", "trait,want,weight\noil,more,1\n")
    expect run_command("shortlist noise.csv goals.csv --plots 9") == CommandResult {
      exit_code: 1,
      stderr: "hops: oil is left out: varieties don't differ in it by more than noise\n"
        + "hops: no goal is left to rank the varieties by\n",
    }
  })
}

// The likelihood is exactly level at a repeatability of 0, and falls from there. With 64 blocks,
// the quick fit used to find a ratio just above zero.
test "a goal that's on the very edge of counting is left out by both fits" with scenarios {
  var text = "variety,block,year,oil,yield\n"
  for b in 0..64 {
    text.add("check,b{b},1,{Int(b == 0)},{b % 3}\nv{b % 2},b{b},1,0,{4 * (b % 2) + b % 5}\n")
    text.add("s{b},b{b},1,0,{b % 11}\n")
  }

  command = "shortlist edge.csv goals.csv --plots 9 --csv{each("", " --rounds 29")}"
  with_tool(() => {
    write_file("edge.csv", text)
    write_file("goals.csv", "trait,want,weight\nyield,more,1\n")
    without = run_command(command)
    expect without.exit_code == 0 and without.stderr == ""

    write_file("goals.csv", "trait,want,weight\noil,more,1\nyield,more,1\n")
    expect run_command(command) == CommandResult {
      stdout: without.stdout,
      stderr: "hops: oil is left out: varieties don't differ in it by more than noise\n",
    }
  })
}

// Myrcene's likelihood peaks at 0.99, but is 77 times as high at 0.
const agreeing_repeats = """
  variety,block,year,myrcene,alpha
  Cascade,b1,2026,13,7.1
  Cascade,b2,2026,34,7.9
  Nugget,b1,2026,15,12.4
  Nugget,b2,2026,39,12.6
  S1,b1,2026,19,9.0
  S2,b1,2026,38,6.2
  S3,b1,2026,36,8.1
  S4,b2,2026,10,13.5
  S5,b2,2026,19,11.2
  S6,b1,2026,34,7.7
  S7,b2,2026,10,12.9
  S8,b1,2026,33,10.3
  S9,b2,2026,16,9.4
  S10,b2,2026,16,5.8
  """

pub fn traits_of(records: Str, rounds: Int = 50) -> CommandResult {
  write_file("made.csv", records)
  run_command("traits made.csv --csv --rounds {rounds}")
}

const traits_header = "trait,plots,average,repeats,repeatability,fit"

test "two repeats that happen to agree don't make single plots look proven" with scenarios {
  left_out = "hops: myrcene is left out: varieties don't differ in it by more than noise\n"
  with_tool(() => {
    expect traits_of(agreeing_repeats)
      == printed("{traits_header}\nmyrcene,14,23.7,1,0.00,settled\nalpha,14,9.51,1,0.99,settled")

    expect shortlist_of(agreeing_repeats, "--plots 8 --csv", "myrcene,more,1") == CommandResult {
      exit_code: 1,
      stderr: "{left_out}hops: no goal is left to rank the varieties by\n",
    }

    expected = printed("""
      rank,variety,score,plots,reliability,grow,verdict,alpha,alpha plots
      1,S4,1.473,1,90%,2,promising,13.16,1
      2,S7,1.235,1,90%,2,promising,12.57,1
      3,Nugget,1.196,2,91%,2,promising,12.48,2
      4,S5,0.560,1,90%,2,promising,10.90,1
      5,S8,0.426,1,90%,,promising,10.57,1
      "6","S1","-0.090","1","90%","","not above average","9.28","1"
      "7","S9","-0.155","1","90%","","not above average","9.12","1"
      "8","S3","-0.448","1","90%","","not above average","8.40","1"
      "9","S6","-0.606","1","90%","","not above average","8.00","1"
      "10","Cascade","-0.803","2","91%","","not above average","7.51","2"
      "11","S2","-1.202","1","90%","","not above average","6.53","1"
      "12","S10","-1.584","1","90%","","not above average","5.58","1"
      """)
    expect shortlist_of(agreeing_repeats, "--plots 8 --csv", "myrcene,more,3\nalpha,more,1")
      == CommandResult { ..expected, stderr: left_out }
  })
}

// The likelihood peaks at 0.99, but is higher at 0.12.
const thin_nursery = """
  variety,block,year,myrcene
  Cascade,b1,2026,37
  Cascade,b2,2026,27
  Nugget,b1,2026,22
  Nugget,b2,2026,10
  S1,b2,2026,38
  S2,b1,2026,20
  S3,b2,2026,22
  S4,b1,2026,28
  S5,b1,2026,31
  S6,b1,2026,16
  S7,b1,2026,18
  S8,b2,2026,28
  S9,b2,2026,38
  S10,b1,2026,20
  """

test "at the higher of two peaks, the leaders need more plots" with scenarios {
  with_tool(() => {
    expect shortlist_of(thin_nursery, "--plots 8 --csv", "myrcene,more,1") == printed("""
      rank,variety,score,plots,reliability,grow,verdict,myrcene,myrcene plots
      1,Cascade,0.448,2,18%,4,"promising, needs more plots",26.75,2
      2,S1,0.433,1,10%,4,"promising, needs more plots",26.71,1
      3,S9,0.433,1,10%,,"promising, needs more plots",26.71,1
      4,S5,0.263,1,10%,,"promising, needs more plots",26.20,1
      5,S4,0.146,1,10%,,"promising, needs more plots",25.84,1
      6,S8,0.042,1,10%,,"promising, needs more plots",25.53,1
      "7","S10","-0.167","1","10%","","not above average","24.90","1"
      "8","S2","-0.167","1","10%","","not above average","24.90","1"
      "9","S3","-0.192","1","10%","","not above average","24.83","1"
      "10","S7","-0.245","1","10%","","not above average","24.67","1"
      "11","S6","-0.323","1","10%","","not above average","24.43","1"
      "12","Nugget","-0.671","2","18%","","not above average","23.39","2"
      """)
  })
}

test "two alike checks with 200 plots each don't cost the shortlist" with scenarios {
  checks = ["Cascade", "Nugget"].map(name => "{name},b1,2026,18\n{name},b1,2026,22\n".repeat(100))
  records = "variety,block,year,yield\n{checks.join("")}S1,b1,2026,26\nS2,b1,2026,14\n"
  with_tool(() => {
    expect shortlist_of(records, "--plots 8 --csv", "yield,more,1") == printed("""
      rank,variety,score,plots,reliability,grow,verdict,yield,yield plots
      1,S1,1.164,1,63%,4,"promising, needs more plots",24.88,1
      2,Cascade,0.000,200,72%,,not above average,20.00,200
      3,Nugget,0.000,200,72%,,not above average,20.00,200
      "4","S2","-1.164","1","63%","","not above average","15.12","1"
      """)
  })
}

// Cascade's and Nugget's yields in each of 64 blocks.
const check_yields = """
  29 28 33 34 27 30 33 34 29 31 26 24 22 22 31 33 32 28 37 36 23 25 27 30 27 27 31 34 30 29 25 27
  30 32 28 30 25 24 40 37 31 26 28 31 27 24 32 30 36 35 30 29 26 21 24 26 30 27 25 32 36 33 35 34
  35 32 31 34 31 29 35 33 34 34 32 27 27 27 29 30 33 33 33 31 28 27 34 32 32 34 23 27 29 28 31 32
  30 34 34 32 33 39 33 28 28 29 32 33 29 28 28 29 34 33 26 24 25 32 35 29 28 33 35 34 29 30 30 29
  """

test "nor do two alike checks in 64 blocks hide the seedlings, in either fit" with scenarios {
  var records = "variety,block,year,yield\n"
  for at, value in check_yields.words().list() {
    records.add("{["Cascade", "Nugget"][at % 2]},b{1 + at / 2},2026,{value}\n")
  }

  records.add("S1,b5,2026,26\nS2,b39,2026,27\nS3,b15,2026,38\nS4,b6,2026,19\n")
  rounds = each(50, 29)
  with_tool(() => {
    expect traits_of(records, rounds) == printed("{traits_header}\nyield,132,29.86,63,0.79,settled")
  })
}

// The likelihood has two peaks, and the search climbs the higher.
const lucky_nursery = """
  variety,block,year,myrcene
  Cascade,b1,2026,21
  Cascade,b2,2026,21
  Cascade,b3,2026,36
  Nugget,b1,2026,20
  Nugget,b2,2026,20
  Nugget,b3,2026,32
  S1,b1,2026,13
  S2,b3,2026,10
  S3,b2,2026,17
  S4,b3,2026,40
  S5,b1,2026,31
  S6,b2,2026,25
  S7,b2,2026,12
  S8,b2,2026,40
  """

test "a trait that's on the higher of two peaks stays there" with scenarios {
  with_tool(() => {
    expect traits_of(lucky_nursery) == printed("{traits_header}\nmyrcene,14,24.1,2,0.99,settled")
  })
}

test "a number of plots that makes no sense is refused" with scenarios {
  options = each("", "--plots -1", "--plots 4 --each 0", "--plots 4 --min-reliability 101")
  with_tool(() => {
    write_file("goals.csv", "trait,want,weight\noil,more,1\n")
    result = run_command("shortlist trial.csv goals.csv {options}")
    expect result.exit_code == 2 and result.stdout == ""
  })
}

test "a mistake in a file exits with 1, and a file that can't be read with 2" with scenarios {
  with_tool(() => {
    write_file("bad.csv", "variety,block,year,oil\nAnn,,2025,1\n")
    expect run_command("traits bad.csv")
      == CommandResult { exit_code: 1, stderr: "hops: bad.csv, line 2: the block is missing\n" }
    expect run_command("traits x")
      == CommandResult { exit_code: 2, stderr: "hops: \"x\": no such file or folder\n" }
    expect run_command("--help").stdout.contains("usage")
  })
}

test "a reader that goes away ends the tool with 141" with scenarios {
  command = each("traits trial.csv", "estimates trial.csv --csv{" --trait oil".repeat(20)}")
  with_tool(() => {
    process = start_command(command)
    process.close_output()
    expect process.wait_for_exit(1m) == 141
  })
}

type Available = Int where 0 <= it <= 20

// The extra trait is measured once on each variety, so it can't settle.
test "adding a trait that doesn't settle leaves the shortlist as it was" (seed: u32)
    with scenarios {
  made = scatter(seed, 40, 8, 2)
  var extended = copy made, seen = Set<Size>()
  for at, edit plot in extended {
    plot.values.push(if seen.has(plot.variety) { none } else { F64(at * at) })
    seen.add(plot.variety)
  }

  with_tool(() => {
    expect shortlist_of(
      as_csv(extended),
      "--plots 9 --csv",
      "t2,more,50\nt0,more,1\nt1,less,2",
    ).stdout == shortlist_of(as_csv(made), "--plots 9 --csv", "t0,more,1\nt1,less,2").stdout
  })
}

test "the printed shortlist fits the plots, and shows the true numbers of plots" (
  seed: u32,
  available: Available,
) with scenarios {
  made = scatter(seed, 40, 8, 2)
  with_tool(() => {
    result = shortlist_of(as_csv(made), "--plots {available} --csv", "t0,more,1\nt1,less,2")
    var reader = csv.named_reader(result.stdout, ',')
    counted = [0, 1].filter(column => reader.names.has("t{column}"))
    var grown = 0
    while reader.next() {
      own = made.filter(plot => reader.get("variety") == "v{plot.variety}")
      any_measured = own.count(plot => counted.any(column => plot.values[column] is not none))
      expect reader.get("plots") == "{any_measured}"
      for column in counted {
        measured = own.count(plot => plot.values[column] is not none)
        expect reader.get("t{column} plots") == "{measured}"
        expect (reader.get("t{column}") == "") == (measured == 0)
      }

      grow = reader.get("grow") else panic("there's a column for it")
      if grow != "" { grown += grow.to_int() else panic("it's a number") }
    }

    expect grown <= available
  })
}

// Eleven traits in 60 blocks and 4 years, which is enough for the quick fit. They have many true
// zeros. t3 is never measured and t9 only once on each variety, so those two can't settle.
fn field_records(seed: Int) -> List<MadeUpPlot> {
  var made = as_recorded(breed(seed, 60, 10, 11), seed), seen = Set<Size>()
  for edit plot in made {
    plot.values[3] = none
    if seen.has(plot.variety) { plot.values[9] = none }
    seen.add(plot.variety)
  }

  made
}

// Half of the gaps are written as NA.
pub fn write_records(made: [MadeUpPlot], reader: Reader) {
  write_file("made.csv", reader.ask_for(as_csv(made).replace(",,", ",NA,")))
}

fn column_of(name: Str) -> Size {
  Size(name.trim_prefix("t").to_int() else panic("it's a trait"))
}

// Counts each trait's measured plots, by the name of a variety, a block or a year.
fn count_plots(made: [MadeUpPlot]) -> Map<(Size, Text), Int> {
  var counts = Map<(Size, Text), Int>()
  for plot in made {
    for column, value in plot.values {
      if value is none { continue }
      for name in ["v{plot.variety}", "b{plot.block}", "y{plot.year}"] {
        counts.increment((column, name))
      }
    }
  }

  counts
}

test "with either reader and either fit, estimates has the file's own numbers of plots" (
  seed: u32,
  reader: Reader,
  is_quick: Bool,
) with scenarios {
  set_time_limit(120s)
  made = field_records(seed)
  counts = count_plots(made)
  with_tool(() => {
    write_records(made, reader)
    result = run_command("estimates made.csv --csv --rounds {if is_quick { 50 } else { 29 }}")
    rows = csv.rows(result.stdout, ',')[1..]
    left_out = result.stderr.lines().count(line => not line.contains(" has a wild measurement "))
    expect result.exit_code == 0 and rows.size == (11 - left_out) * (42 + 60 + 4)
    expect result.stderr.contains("t3 is left out") and result.stderr.contains("t9 is left out")
    for row in rows {
      count = counts.get((column_of(row[0]), row[2])) else 0
      expect row[3] == "{count}"
      if count == 0 { expect row[4..] == ["", "", ""] }
      if count > 0 and row[1] == "variety" { expect not row.has("") }
    }
  })
}

pub fn goals_for(columns: [Size]) -> Text {
  lines = columns.map(column => "t{column},{["more", "less"][column % 2]},{1 + column}\n")
  "trait,want,weight\n{lines.join("")}"
}

// The goals are out of order and fill more than a group, and striking two out moves the rest to
// other lanes.
test "each goal shows its own trait, and those that didn't settle change nothing" (seed: u32)
    with scenarios {
  set_time_limit(120s)
  columns: List<Size> = [10, 3, 0, 7, 1, 9, 8, 2, 6, 5, 4]
  with_tool(() => {
    write_records(field_records(seed), :quick)
    write_file("goals.csv", goals_for(columns))
    listed = run_command("shortlist made.csv goals.csv --csv --plots 15").stdout
    write_file("goals.csv", goals_for(columns.filter(column => column != 3 and column != 9)))
    expect run_command("shortlist made.csv goals.csv --csv --plots 15").stdout == listed

    estimates = Map.of(
      csv.rows(run_command("estimates made.csv --csv").stdout, ','),
      row => ((row[0], row[2]), (row[5], row[3])),
    )

    rows = csv.rows(listed, ',')
    expect rows.size == 1 + 42
    for row in rows[1..] {
      for at in 7..row.size by 2 {
        expect estimates.get((rows[0][at], row[1])) == (row[at], row[at + 1])
      }
    }
  })
}

// The numbers of the plots that `keep` picks, and of the different hills that they came from.
fn plots_and_hills(made: [MadeUpPlot], keep: fn(MadeUpPlot) -> Bool) -> List<Text> {
  kept = made.filter(keep)
  ["{kept.size}", "{Set.of(kept.map(plot => (plot.variety, plot.block, plot.hill else 0))).size}"]
}

// The cells of each row that's printed. In an aligned table, only the last may have spaces in it.
fn table_of(command: Str, is_csv: Bool) -> List<List<Text>> {
  if is_csv { return csv.rows(run_command("{command} --csv").stdout, ',') }
  run_command(command).stdout.lines().map(line => line.words().map(word => Text(word)))
}

test "every table has just the hills that its plots came from" (
  seed: u32,
  reader: Reader,
  is_csv: Bool,
) with scenarios {
  // The last variety is never measured, and the last trait has too few plots to settle.
  var made = on_hills(scatter(seed, 30, 8, 10))
  for at, edit plot in made {
    if plot.variety == 7 { plot.values.fill(none) }
    if at > 1 { plot.values[9] = none }
  }

  with_tool(() => {
    write_records(made, reader)
    traits = table_of("traits made.csv", is_csv)
    expect traits.size == 11 and traits[0][1..3] == ["plots", "hills"]
    for column, row in traits[1..] {
      expect row[1..3] == plots_and_hills(made, plot => plot.values[column] is not none)
    }

    for row in table_of("estimates made.csv", is_csv) {
      if row.is_empty() { continue }
      expect row[3..5]
        == if row[0] == "trait" {
          ["plots", "hills"]
        } else {
          plots_and_hills(made, plot => {
            plot.values[column_of(row[0])] is not none
              and ["v{plot.variety}", "b{plot.block}", "y{plot.year}"].has(row[2])
          })
        }
    }

    write_file("goals.csv", goals_for([8, 9, 0]))
    rows = table_of("shortlist made.csv goals.csv --plots 9", is_csv)
    first = rows.find_where(row => row.first() == "rank") else return
    expect rows[first][3..6] == ["plots", "hills", "reliability"]
    used = [8, 9, 0].filter(column => rows[first].has("t{column}"))
    for row in rows[first + 1..][..Set.of(made.map(plot => plot.variety)).size] {
      expect row[3..5] == plots_and_hills(made, plot => {
        row[1] == "v{plot.variety}" and used.any(column => plot.values[column] is not none)
      })
    }
  })
}

test "with hills, traits shows how much of each trait is a hill's own soil" with scenarios {
  with_tool(() => {
    write_file("made.csv", example_hills)
    expect run_command("traits made.csv") == printed("""
      trait     plots  hills  average  repeats  repeatability  spot  fit
      yield        39     15    1.725        4           0.41  0.47  settled
      alpha        38     14     8.67        3           0.81  0.00  settled
      linalool     14     14    0.722        4           0.82     -  settled
      thiols       10      5        -        -              -     -  not settled: too few repeat hills to tell merit from soil
      """)
  })
}

fn without_hills(records: Str) -> Text {
  csv.rows(records, ',').map(row => (row[..2] + row[3..]).join(",")).join("\n")
}

test "three harvests of one hill don't prove a seedling, as three plots would" with scenarios {
  with_tool(() => {
    expect shortlist_of(example_hills, "--plots 8 --csv", "yield,more,1") == printed("""
      rank,variety,score,plots,hills,reliability,grow,verdict,yield,yield plots
      1,S1,1.145,6,2,52%,4,"promising, needs more plots",1.971,6
      2,S3,0.960,3,1,36%,4,"promising, needs more plots",1.931,3
      3,S2,0.353,5,2,51%,,"promising, needs more plots",1.801,5
      4,S7,0.030,2,1,35%,,"promising, needs more plots",1.732,2
      "5","Cascade","-0.316","9","3","60%","","not above average","1.657","9"
      "6","S6","-0.324","1","1","34%","","not above average","1.656","1"
      "7","S5","-0.338","3","1","36%","","not above average","1.653","3"
      "8","S4","-0.441","3","1","36%","","not above average","1.631","3"
      "9","Nugget","-1.069","7","3","60%","","not above average","1.496","7"
      """)
    expect shortlist_of(without_hills(example_hills), "--plots 8 --csv", "yield,more,1")
      == printed("""
        rank,variety,score,plots,reliability,grow,verdict,yield,yield plots
        1,S3,1.546,3,74%,2,promising,2.169,3
        2,S1,1.350,6,81%,2,promising,2.114,6
        3,S2,0.358,5,80%,2,promising,1.831,5
        "4","S7","-0.149","2","69%","","not above average","1.686","2"
        "5","Cascade","-0.345","9","84%","","not above average","1.630","9"
        "6","S6","-0.482","1","59%","","not above average","1.591","1"
        "7","S4","-0.502","3","74%","","not above average","1.586","3"
        "8","S5","-0.536","3","75%","","not above average","1.576","3"
        "9","Nugget","-1.240","7","82%","","not above average","1.375","7"
        """)
  })
}

test "estimates come from the fit with hills, unless a trait has no spare harvests" with scenarios {
  with_tool(() => {
    write_file("made.csv", example_hills)
    expect run_command("estimates made.csv --trait yield --trait alpha --trait linalool --csv")
      == printed("""
        trait,kind,name,plots,hills,effect,expected,reliability
        "yield","variety","Cascade","9","3","-0.068","1.657","60%"
        "yield","variety","Nugget","7","3","-0.229","1.496","60%"
        yield,variety,S1,6,2,0.245,1.971,52%
        yield,variety,S3,3,1,0.206,1.931,36%
        "yield","variety","S4","3","1","-0.095","1.631","36%"
        yield,variety,S2,5,2,0.076,1.801,51%
        "yield","variety","S5","3","1","-0.072","1.653","36%"
        "yield","variety","S6","1","1","-0.069","1.656","34%"
        yield,variety,S7,2,1,0.006,1.732,35%
        yield,block,river,14,5,0.336,2.062,
        "yield","block","middle","15","5","-0.137","1.589",""
        "yield","block","ridge","10","5","-0.266","1.460",""
        yield,year,2024,12,12,0.050,1.775,
        yield,year,2025,13,13,0.060,1.785,
        "yield","year","2026","14","14","-0.098","1.627",""
        "alpha","variety","Cascade","9","3","-0.23","8.44","86%"
        alpha,variety,Nugget,8,3,1.23,9.90,86%
        "alpha","variety","S1","3","1","-1.79","6.88","81%"
        alpha,variety,S3,3,1,0.19,8.86,81%
        alpha,variety,S4,3,1,0.94,9.61,81%
        alpha,variety,S2,6,2,1.33,10.00,84%
        "alpha","variety","S5","3","1","-0.02","8.65","80%"
        "alpha","variety","S6","1","1","-2.11","6.56","71%"
        alpha,variety,S7,2,1,0.47,9.14,78%
        "alpha","block","river","15","5","-0.52","8.15",""
        alpha,block,middle,12,4,0.31,8.98,
        alpha,block,ridge,11,5,0.37,9.04,
        alpha,year,2024,12,12,0.36,9.04,
        "alpha","year","2025","13","13","-0.28","8.39",""
        "alpha","year","2026","13","13","-0.05","8.62",""
        linalool,variety,Cascade,3,3,0.066,0.788,81%
        "linalool","variety","Nugget","3","3","-0.061","0.660","81%"
        "linalool","variety","S1","2","2","-0.287","0.435","78%"
        linalool,variety,S3,1,1,0.198,0.920,70%
        "linalool","variety","S4","1","1","-0.066","0.656","70%"
        linalool,variety,S2,2,2,0.155,0.877,77%
        "linalool","variety","S5","1","1","-0.045","0.677","70%"
        linalool,variety,S6,0,0,,,
        linalool,variety,S7,1,1,0.039,0.761,69%
        "linalool","block","river","5","5","-0.012","0.710",""
        "linalool","block","middle","5","5","-0.037","0.684",""
        linalool,block,ridge,4,4,0.061,0.783,
        linalool,year,2024,0,0,,,
        linalool,year,2025,0,0,,,
        linalool,year,2026,14,14,0.000,0.722,
        """)
  })
}

test "a goal with no repeat hills is left out of the shortlist" with scenarios {
  with_tool(() => {
    write_file("made.csv", example_hills)
    write_file("goals.csv", "trait,want,weight\nyield,more,3\nlinalool,more,1\nthiols,more,2\n")
    expected = printed("""
      rank,variety,score,plots,hills,reliability,grow,verdict,yield,yield plots,linalool,linalool plots
      1,S3,1.021,3,1,40%,4,"promising, needs more plots",1.931,3,0.920,1
      2,S2,0.500,5,2,54%,4,"promising, needs more plots",1.801,5,0.877,2
      3,S1,0.423,6,2,54%,2,"promising, needs more plots",1.971,6,0.435,2
      4,S7,0.081,2,1,39%,,"promising, needs more plots",1.732,2,0.761,1
      "5","Cascade","-0.137","9","3","62%","","not above average","1.657","9","0.788","3"
      "6","S6","-0.243","1","1","30%","","not above average","1.656","1","","0"
      "7","S5","-0.321","3","1","40%","","not above average","1.653","3","0.677","1"
      "8","S4","-0.431","3","1","40%","","not above average","1.631","3","0.656","1"
      "9","Nugget","-0.895","7","3","62%","","not above average","1.496","7","0.660","3"
      """)
    expect run_command("shortlist made.csv goals.csv --plots 10 --csv")
      == CommandResult { ..expected, stderr: few_thiols_hills }
  })
}

// Each trait has one peak where the varieties differ, and one where their hills do.
const two_peaks = """
  variety,block,hill,year,myrcene,humulene
  Cascade,b1,h1,2025,44,32
  Cascade,b1,h1,2026,44,36
  Cascade,b2,h1,2025,41,36
  Cascade,b2,h1,2026,40,36
  Nugget,b1,h2,2025,30,29
  Nugget,b1,h2,2026,37,32
  Nugget,b2,h2,2025,32,29
  Nugget,b2,h2,2026,30,33
  S1,b2,h3,2025,43,26
  S1,b2,h3,2026,46,22
  S2,b1,h3,2025,22,17
  S2,b1,h3,2026,18,19
  S3,b2,h4,2025,42,33
  S3,b2,h4,2026,48,38
  S4,b1,h4,2025,30,41
  S4,b1,h4,2026,31,42
  S5,b2,h5,2025,52,36
  S5,b2,h5,2026,48,37
  S6,b1,h5,2025,18,46
  S6,b1,h5,2026,21,48
  S7,b2,h6,2025,40,25
  S7,b2,h6,2026,40,32
  S8,b1,h6,2025,35,42
  S8,b1,h6,2026,30,45
  """

test "with hills, each trait is fitted at the higher of its two peaks" with scenarios {
  with_tool(() => {
    expect traits_of(two_peaks) == printed("""
      trait,plots,hills,average,repeats,repeatability,spot,fit
      myrcene,24,12,35.92,1,0.00,0.89,settled
      humulene,24,12,34.02,1,0.96,0.00,settled
      """)
  })
}

test "checks are grown however low they rank, and the closing line counts them" with scenarios {
  with_tool(() => {
    expect shortlist_of(example_hills, "--plots 12 --check Cascade --check Nugget")
      == warned(few_thiols_hills, """
        goal           weight  plots  repeats  repeatability  used
        more yield          3     39        4           0.41  yes
        more alpha          1     38        3           0.81  yes
        more linalool       2     14        4           0.82  yes
        more thiols         1     10        -              -  no

        rank  variety   score  plots  hills  reliability  grow  verdict                      yield  plots  alpha  plots  linalool  plots
           1  S3        0.906      3      1          49%     4  promising, needs more plots  1.931      3   8.86      3     0.920      1
           2  S2        0.662      6      2          61%     4  promising, needs more plots  1.801      5  10.00      6     0.877      2
           3  S7        0.154      2      1          48%     -  promising, needs more plots  1.732      2   9.14      2     0.761      1
           4  Cascade  -0.053      9      3          68%     2  check                        1.657      9   8.44      9     0.788      3
           5  S4       -0.233      3      1          49%     -  not above average            1.631      3   9.61      3     0.656      1
           6  S1       -0.239      6      2          61%     -  not above average            1.971      6   6.88      3     0.435      2
           7  S5       -0.262      3      1          49%     -  not above average            1.653      3   8.65      3     0.677      1
           8  S6       -0.435      1      1          27%     -  not above average            1.656      1   6.56      1         -      0
           9  Nugget   -0.500      8      3          68%     2  check                        1.496      7   9.90      8     0.660      3

        The shortlist has 4 varieties, on 12 of 12 plots.
        """)
  })
}

test "the other varieties share what the checks leave, passing over them" with scenarios {
  with_tool(() => {
    expect shortlist_of(example_trial, "--plots 17 --check Cascade --csv")
      == warned(few_thiols_plots, """
        rank,variety,score,plots,reliability,grow,verdict,yield,yield plots,alpha,alpha plots,linalool,linalool plots
        1,S-101,1.138,6,66%,4,"promising, needs more plots",2.309,6,10.90,6,1.025,4
        2,S-202,0.258,1,21%,4,"promising, needs more plots",2.141,1,10.97,1,,0
        3,S-103,0.232,3,55%,4,"promising, needs more plots",2.123,3,8.28,3,0.912,2
        4,Cascade,0.151,9,69%,2,check,2.167,9,8.23,9,0.768,8
        5,S-201,0.065,1,20%,3,"promising, needs more plots",2.165,1,8.27,1,,0
        "6","S-203","-0.388","2","49%","","not above average","2.038","2","9.38","2","0.543","1"
        "7","S-102","-0.721","6","63%","","not above average","1.981","6","7.17","6","0.569","4"
        "8","S-104","-0.736","4","60%","","not above average","1.884","4","11.96","4","0.410","3"
        """)
    expect shortlist_of(example_trial, "--plots 7 --check Cascade --csv")
      == warned(few_thiols_plots, """
        rank,variety,score,plots,reliability,grow,verdict,yield,yield plots,alpha,alpha plots,linalool,linalool plots
        1,S-101,1.138,6,66%,4,"promising, needs more plots",2.309,6,10.90,6,1.025,4
        2,S-202,0.258,1,21%,,"promising, needs more plots",2.141,1,10.97,1,,0
        3,S-103,0.232,3,55%,,"promising, needs more plots",2.123,3,8.28,3,0.912,2
        4,Cascade,0.151,9,69%,2,check,2.167,9,8.23,9,0.768,8
        5,S-201,0.065,1,20%,,"promising, needs more plots",2.165,1,8.27,1,,0
        "6","S-203","-0.388","2","49%","","not above average","2.038","2","9.38","2","0.543","1"
        "7","S-102","-0.721","6","63%","","not above average","1.981","6","7.17","6","0.569","4"
        "8","S-104","-0.736","4","60%","","not above average","1.884","4","11.96","4","0.410","3"
        """)
  })
}

test "a check that's named twice is grown once" with scenarios {
  with_tool(() => {
    options = "--plots 20 --each 3 --extra 1 --min-reliability 60 --csv"
    expect shortlist_of(example_hills, "{options} --check Nugget --check ' Nugget '")
      == warned(few_thiols_hills, """
        rank,variety,score,plots,hills,reliability,grow,verdict,yield,yield plots,alpha,alpha plots,linalool,linalool plots
        1,S3,0.906,3,1,49%,4,"promising, needs more plots",1.931,3,8.86,3,0.920,1
        2,S2,0.662,6,2,61%,3,promising,1.801,5,10.00,6,0.877,2
        3,S7,0.154,2,1,48%,4,"promising, needs more plots",1.732,2,9.14,2,0.761,1
        "4","Cascade","-0.053","9","3","68%","","not above average","1.657","9","8.44","9","0.788","3"
        "5","S4","-0.233","3","1","49%","","not above average","1.631","3","9.61","3","0.656","1"
        "6","S1","-0.239","6","2","61%","","not above average","1.971","6","6.88","3","0.435","2"
        "7","S5","-0.262","3","1","49%","","not above average","1.653","3","8.65","3","0.677","1"
        "8","S6","-0.435","1","1","27%","","not above average","1.656","1","6.56","1","","0"
        "9","Nugget","-0.500","8","3","68%","3","check","1.496","7","9.90","8","0.660","3"
        """)
  })
}

test "a check that wasn't measured for any goal is grown too" with scenarios {
  with_tool(() => {
    records = "{example_trial}Saaz,ridge,2026,,3.4,,\n"
    expect shortlist_of(records, "--plots 9 --check Saaz", "yield,more,3\nlinalool,more,2")
      == printed("""
        goal           weight  plots  repeats  repeatability  used
        more yield          3     32       20           0.28  yes
        more linalool       2     22       12           0.84  yes

        rank  variety   score  plots  reliability  grow  verdict                      yield  plots  linalool  plots
           1  S-101     1.192      6          64%     4  promising, needs more plots  2.309      6     1.025      4
           2  S-103     0.407      3          53%     3  promising, needs more plots  2.123      3     0.912      2
           3  Cascade   0.316      9          68%     -  promising, needs more plots  2.167      9     0.768      8
           4  S-201     0.208      1          15%     -  promising, needs more plots  2.165      1         -      0
           5  S-202     0.129      1          16%     -  promising, needs more plots  2.141      1         -      0
           6  S-203    -0.464      2          46%     -  not above average            2.038      2     0.543      1
           7  S-102    -0.609      6          61%     -  not above average            1.981      6     0.569      4
           8  S-104    -1.179      4          58%     -  not above average            1.884      4     0.410      3
           -  Saaz          -      0            -     2  check                            -      0         -      0

        The shortlist has 3 varieties, on 9 of 9 plots.
        """)
  })
}

test "a check gets no extra plots, even at the top of the ranking" with scenarios {
  with_tool(() => {
    expect shortlist_of(example_hills, "--plots 8 --check S3 --csv")
      == warned(few_thiols_hills, """
        rank,variety,score,plots,hills,reliability,grow,verdict,yield,yield plots,alpha,alpha plots,linalool,linalool plots
        1,S3,0.906,3,1,49%,2,check,1.931,3,8.86,3,0.920,1
        2,S2,0.662,6,2,61%,4,"promising, needs more plots",1.801,5,10.00,6,0.877,2
        3,S7,0.154,2,1,48%,2,"promising, needs more plots",1.732,2,9.14,2,0.761,1
        "4","Cascade","-0.053","9","3","68%","","not above average","1.657","9","8.44","9","0.788","3"
        "5","S4","-0.233","3","1","49%","","not above average","1.631","3","9.61","3","0.656","1"
        "6","S1","-0.239","6","2","61%","","not above average","1.971","6","6.88","3","0.435","2"
        "7","S5","-0.262","3","1","49%","","not above average","1.653","3","8.65","3","0.677","1"
        "8","S6","-0.435","1","1","27%","","not above average","1.656","1","6.56","1","","0"
        "9","Nugget","-0.500","8","3","68%","","not above average","1.496","7","9.90","8","0.660","3"
        """)
  })
}

test "a check that isn't one of the trial's varieties is a bad option" with scenarios {
  name = each("nugget", "Nug", "NA", "river", "Cascade,Nugget")
  with_tool(() => {
    expect shortlist_of(example_hills, "--plots 12 --check Cascade --check {name}")
      == CommandResult { exit_code: 2, stderr: "hops: the trial has no variety called {name}\n" }
  })
}

test "checks that need more plots than there are get no shortlist" with scenarios {
  checks = "--check Cascade --check Nugget --check Cascade{each("", " --csv")}"
  with_tool(() => {
    expect shortlist_of(example_hills, "--plots 5 --each 3 {checks}", "yield,more,1")
      == CommandResult { exit_code: 2, stderr: "hops: --plots is 5, but the checks alone need 6\n" }
    expect shortlist_of(example_hills, "--plots 6 --each 3 {checks}").exit_code == 0
  })
}

// The plain version of --check, which changes the CSV rows that were printed without it. Returns
// none if the checks don't fit.
fn plain_with_checks(
  take rows: List<List<Text>>,
  checks: Set<Text>,
  season: NextSeason,
) -> List<List<Text>>? {
  grow = rows[0].find("grow") else panic("there's a column for it")
  var left = season.plots - checks.size * season.each
  if left < 0 { return none }
  for edit row in rows[1..] {
    if checks.has(row[1]) {
      (row[grow], row[grow + 1]) = ("{season.each}", "check")
    } else if row[grow + 1].starts_with("promising") and left >= season.each {
      extra = if row[grow + 1] == "promising" { 0 } else { season.extra }
      plots = min(season.each + extra, left)
      row[grow] = "{plots}"
      left -= plots
    } else {
      row[grow] = ""
    }
  }

  rows
}

test "checks change only who's grown and their own verdicts, as in the plain version" (
  seed: u32,
  plots: Available,
  has_hills: Bool,
) with scenarios {
  // The last variety is never measured.
  var rng = random.new(seed), made = scatter(seed, 40, 8, 2)
  for edit plot in made {
    if plot.variety == 7 { plot.values.fill(none) }
  }

  records = as_csv(if has_hills { on_hills(made) } else { made })
  checks = List<Text>.filled_by(rng.below(6), _ => "v{made[rng.below(made.size)].variety}")
  season = NextSeason { plots, each: rng.between(1, 3), extra: rng.below(4), checks }
  options = "--plots {plots} --each {season.each} --extra {season.extra}"
  named = checks.map(name => " --check {name}").join("")
  wanted = "t0,more,1\nt1,less,2"
  with_tool(() => {
    without = shortlist_of(records, "{options} --csv", wanted)
    result = shortlist_of(records, "{options}{named} --csv", wanted)
    if without.exit_code != 0 {
      expect result == without
    } else if plain_with_checks(csv.rows(without.stdout, ','), Set.of(checks), season)
        is some(rows) {
      expect (result.exit_code, result.stderr) == (0, without.stderr)
      expect csv.rows(result.stdout, ',') == rows

      grown = rows[1..].filter_map(row => row[5 + Int(has_hills)].to_int())
      kept = grown.size.with_noun("variety", "varieties")
      expect grown.sum() <= plots
      aligned = shortlist_of(records, "{options}{named}", wanted)
      expect aligned.exit_code == 0 and aligned.stdout.ends_with("\n")
      expect aligned.stdout.contains("The shortlist has {kept}, on {grown.sum()} of {plots} plot")
    } else {
      expect (result.exit_code, result.stdout) == (2, "")
    }
  })
}

test "checks that need more plots than an Int can hold are refused too" with scenarios {
  names = List.filled_by(200, at => "S{at}")
  records = small_trial + names.map(name => "{name},north,2025,,,\n").join("")
  options = "--plots {1 << 56} --each {1 << 56} --check {names.join(" --check ")}"
  with_tool(() => {
    expect shortlist_of(records, options, "yield,more,1") == CommandResult {
      exit_code: 2,
      stderr: "hops: --plots is 72057594037927936, but the checks alone need 14411518807585587200\n",
    }
  })
}

// Follows README.md's advice for a flood that hit one block in one year.
fn with_flood(records: Str, block: Str, year: Str) -> Text {
  var rows = csv.rows(records, ',')
  block_at = rows[0].find("block") else panic("there's a column for it")
  year_at = rows[0].find("year") else panic("there's a column for it")
  for edit row in rows {
    if row[block_at] == block and row[year_at] == year { row[year_at].add("-flood") }
  }

  rows.map(row => row.join(",")).join("\n")
}

const readme: [u8] = embed "../README.md"

test "the advice for a flood keeps each plant one hill" with scenarios {
  records = with_flood(example_hills, "river", "2025")
  for row in [records.lines()[2], records.lines()[17]] { expect readme.contains("    {row}\n") }
  with_tool(() => {
    expect traits_of(records) == printed("""
      trait,plots,hills,average,repeats,repeatability,spot,fit
      yield,39,15,1.726,4,0.41,0.47,settled
      alpha,38,14,8.67,3,0.80,0.00,settled
      linalool,14,14,0.722,4,0.82,,settled
      thiols,10,5,,,,,not settled: too few repeat hills to tell merit from soil
      """)
    expect run_command("estimates made.csv --trait yield --csv").stdout
      .contains("yield,variety,S3,3,1,0.206,1.931,37%")
  })
}

test "with that advice, no plant moves and no flood counts as merit" (seed: u32, has_hills: Bool) {
  scattered = scatter(seed, 40, 8, 3)
  dry = if has_hills { with_spots(scattered, seed) } else { scattered }
  (block, year) = (dry[0].block, dry[0].year)
  var wet = copy dry
  for edit plot in wet {
    if (plot.block, plot.year) != (block, year) { continue }
    for edit value in plot.values { value = value.map(number => number - 16.0) }
  }

  books = [dry, wet].map(made => parse(with_flood(as_csv(made), "b{block}", "y{year}")))
  expect books[1].hill_of == parse(as_csv(dry)).hill_of

  fits = books.map(book => fit_traits(book, 50, :merits))
  for column, fit in fits[0] {
    :settled(expected) = fit.outcome else continue
    :settled(found) = fits[1][column].outcome else panic("a flood doesn't unsettle a trait")
    for variety, merit in expected.merits.list() {
      moved = (found.merits.get(variety)?.effect else 0.0) - (merit?.effect else 0.0)
      expect moved.abs() <= 1e-6 * expected.plot_spread
    }
  }
}

pub fn mistake(line: Int, message: Str) -> CommandResult {
  CommandResult { exit_code: 1, stderr: "hops: made.csv, line {line}: {message}\n" }
}

test "both of the closing line's numbers of plots have commas" with scenarios {
  with_tool(() => {
    expect shortlist_of(example_trial, "--plots 2100 --each 500 --extra 0")
      == warned(few_thiols_plots, """
        goal           weight  plots  repeats  repeatability  used
        more yield          3     32       20           0.28  yes
        more alpha          1     32       20           0.92  yes
        more linalool       2     22       12           0.84  yes
        more thiols         1      7        -              -  no

        rank  variety   score  plots  reliability  grow  verdict                      yield  plots  alpha  plots  linalool  plots
           1  S-101     1.138      6          66%   500  promising, needs more plots  2.309      6  10.90      6     1.025      4
           2  S-202     0.258      1          21%   500  promising, needs more plots  2.141      1  10.97      1         -      0
           3  S-103     0.232      3          55%   500  promising, needs more plots  2.123      3   8.28      3     0.912      2
           4  Cascade   0.151      9          69%   500  promising, needs more plots  2.167      9   8.23      9     0.768      8
           5  S-201     0.065      1          20%     -  promising, needs more plots  2.165      1   8.27      1         -      0
           6  S-203    -0.388      2          49%     -  not above average            2.038      2   9.38      2     0.543      1
           7  S-102    -0.721      6          63%     -  not above average            1.981      6   7.17      6     0.569      4
           8  S-104    -0.736      4          60%     -  not above average            1.884      4  11.96      4     0.410      3

        The shortlist has 4 varieties, on 2,000 of 2,100 plots.
        """)
  })
}

test "aligned estimates have their hills, and come in the order that they're asked for"
    with scenarios {
  with_tool(() => {
    write_file("made.csv", example_hills)
    expected = printed("""
      trait     kind     name     plots  hills  effect  expected  reliability
      linalool  variety  Cascade      3      3   0.066     0.788          81%
      linalool  variety  Nugget       3      3  -0.061     0.660          81%
      linalool  variety  S1           2      2  -0.287     0.435          78%
      linalool  variety  S3           1      1   0.198     0.920          70%
      linalool  variety  S4           1      1  -0.066     0.656          70%
      linalool  variety  S2           2      2   0.155     0.877          77%
      linalool  variety  S5           1      1  -0.045     0.677          70%
      linalool  variety  S6           0      0       -         -            -
      linalool  variety  S7           1      1   0.039     0.761          69%
      linalool  block    river        5      5  -0.012     0.710            -
      linalool  block    middle       5      5  -0.037     0.684            -
      linalool  block    ridge        4      4   0.061     0.783            -
      linalool  year     2024         0      0       -         -            -
      linalool  year     2025         0      0       -         -            -
      linalool  year     2026        14     14   0.000     0.722            -

      trait  kind     name     plots  hills  effect  expected  reliability
      yield  variety  Cascade      9      3  -0.068     1.657          60%
      yield  variety  Nugget       7      3  -0.229     1.496          60%
      yield  variety  S1           6      2   0.245     1.971          52%
      yield  variety  S3           3      1   0.206     1.931          36%
      yield  variety  S4           3      1  -0.095     1.631          36%
      yield  variety  S2           5      2   0.076     1.801          51%
      yield  variety  S5           3      1  -0.072     1.653          36%
      yield  variety  S6           1      1  -0.069     1.656          34%
      yield  variety  S7           2      1   0.006     1.732          35%
      yield  block    river       14      5   0.336     2.062            -
      yield  block    middle      15      5  -0.137     1.589            -
      yield  block    ridge       10      5  -0.266     1.460            -
      yield  year     2024        12     12   0.050     1.775            -
      yield  year     2025        13     13   0.060     1.785            -
      yield  year     2026        14     14  -0.098     1.627            -
      """)
    expect run_command("estimates made.csv --trait linalool --trait thiols --trait yield")
      == CommandResult { ..expected, stderr: few_thiols_hills }
  })
}

test "with hills, a variety that wasn't measured is listed last, on no hills" with scenarios {
  records = "{example_hills}Saaz,ridge,5,2026,,,,\n"
  with_tool(() => {
    expect shortlist_of(records, "--plots 9 --csv", "alpha,less,1\nyield,more,2") == printed("""
      rank,variety,score,plots,hills,reliability,grow,verdict,alpha,alpha plots,yield,yield plots
      1,S1,1.225,6,2,58%,4,"promising, needs more plots",6.88,3,1.971,6
      2,S3,0.590,3,1,45%,4,"promising, needs more plots",8.86,3,1.931,3
      3,S6,0.330,1,1,41%,,"promising, needs more plots",6.56,1,1.656,1
      "4","S7","-0.102","2","1","44%","","not above average","9.14","2","1.732","2"
      "5","S2","-0.107","6","2","58%","","not above average","10.00","6","1.801","5"
      "6","Cascade","-0.152","9","3","65%","","not above average","8.44","9","1.657","9"
      "7","S5","-0.219","3","1","45%","","not above average","8.65","3","1.653","3"
      "8","S4","-0.536","3","1","45%","","not above average","9.61","3","1.631","3"
      "9","Nugget","-1.030","8","3","65%","","not above average","9.90","8","1.496","7"
      ,Saaz,,0,0,,,not measured,,0,,0
      """)
  })
}

test "traits gives each trait its own reason for not settling" with scenarios {
  with_tool(() => {
    write_file(
      "made.csv",
      """
        variety,block,year,yield,oil,mildew,color,cones
        Ann,north,2025,11,,1,3,40
        Bo,north,2025,13,NA,4,3,
        Cy,north,2025,18,,2,3,
        Ann,south,2025,13,,,5,
        Bo,south,2025,19,,,5,52
        Cy,south,2025,22,,,5,
        """,
    )
    expect run_command("traits made.csv") == printed("""
      trait   plots  average  repeats  repeatability  fit
      yield       6    16.00        2           0.88  settled
      oil         0        -        -              -  not settled: never measured
      mildew      3        -        -              -  not settled: too few repeat plots to tell merit from noise
      color       6        -        -              -  not settled: nothing varies apart from blocks and years
      cones       2        -        -              -  not settled: varieties can't be told apart from their blocks and years
      """)
  })
}

// Ways to write the same name, none of which shows on a screen.
pub fn disguise(name: Str, edit rng: random.Rng) -> Text {
  blanks = ["", "", " ", "\t", "\u{a0}", "\u{2009}", "\u{3000}", "\u{200b}", "\u{2060}", "\u{feff}"]
  space = [" ", "\u{a0}", "\u{202f}"][rng.below(3)]
  inside = name.replace(" ", space).replace("ü", ["ü", "u\u{308}"][rng.below(2)])
  "{blanks[rng.below(blanks.size)]}{inside}{blanks[rng.below(blanks.size)]}"
}
