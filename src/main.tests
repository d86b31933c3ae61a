// The helpers with which the tests in commands/ run the real main on a simulated machine, and the
// tests of its options and exit codes.
import random
import server/scenarios { CommandResult, run_command, start_command, write_file }
import ./made_up { MadeUpPlot, as_csv, as_recorded, breed }

// Yield is the balanced example of first_fit.tests. Dee's was never weighed, and mildew was scored
// once.
pub const small_trial = """
  variety,block,year,yield,oil,mildew
  Ann,north,2025,11,2.0,1
  Bo,north,2025,13,1.1,4
  Cy,north,2025,18,1.4,2
  Dee,north,2025,,2.6,NA
  Ann,south,2025,13,2.3,
  Bo,south,2025,19,,
  Cy,south,2025,22,1.5,

  """

pub const readme: Str = embed "../README.md"
pub const example_trial: Str = embed "../examples/trial.csv"

// Alpha has no spots, linalool was measured in one year, and thiols on one hill of each variety.
pub const example_hills: Str = embed "../examples/hills.csv"

// These are the rows below the header.
const example_goals = "yield,more,3\nalpha,more,1\nlinalool,more,2\nthiols,more,1"

// What's said of thiols in each of the examples.
pub const few_thiols_plots =
  "hops: thiols is left out: too few repeat plots to tell merit from noise\n"

pub const few_thiols_hills =
  "hops: thiols is left out: too few repeat hills to tell merit from soil\n"

pub fn with_tool(scene: fn()) {
  scenarios.run(main, autostart: false, files: [("trial.csv", small_trial)], scene)
}

pub fn printed(text: Str) -> CommandResult { warned("", text) }

pub fn warned(stderr: Str, text: Str) -> CommandResult {
  CommandResult { stdout: "{text}\n", stderr }
}

pub fn mistake(line: Int, message: Str) -> CommandResult {
  CommandResult { exit_code: 1, stderr: "hops: made.csv, line {line}: {message}\n" }
}

pub fn traits_of(records: Str, rounds: Int = 50) -> CommandResult {
  write_file("made.csv", records)
  run_command("traits made.csv --csv --rounds {rounds}")
}

pub fn shortlist_of(records: Str, options: Str, wanted: Str = example_goals) -> CommandResult {
  write_file("made.csv", records)
  write_file("goals.csv", "trait,want,weight\n{wanted}\n")
  run_command("shortlist made.csv goals.csv {options}")
}

// A trial goes to the quick reader, unless a blank line ahead of its header asks for the plain one.
pub table Reader | blank_lines: Size {
  quick          | 0
  plain          | 1
}

pub fn Reader.ask_for(self, records: Str, ending: Str = "\n") -> Text {
  ending.repeat(@blank_lines) + records
}

pub type Available = Int where 0 <= it <= 20

// Eleven traits in 60 blocks and 4 years, which is enough for the quick fit. They have many true
// zeros. t3 is never measured and t9 only once on each variety, so those two can't settle.
pub fn field_records(seed: Int) -> List<MadeUpPlot> {
  var made = as_recorded(breed(seed, 60, 10, 11), seed), seen = Set<Size>()
  for edit plot in made {
    plot.values[3] = none
    if seen.has(plot.variety) { plot.values[9] = none }
    seen.add(plot.variety)
  }

  made
}

// Half of the gaps are written as NA.
pub fn write_records(made: [MadeUpPlot], reader: Reader) {
  write_file("made.csv", reader.ask_for(as_csv(made).replace(",,", ",NA,")))
}

pub fn column_of(name: Str) -> Size {
  Size(name.trim_prefix("t").to_int() else panic("it's a trait"))
}

pub fn goals_for(columns: [Size]) -> Text {
  lines = columns.map(column => "t{column},{["more", "less"][column % 2]},{1 + column}\n")
  "trait,want,weight\n{lines.join("")}"
}

// Ways to write the same name, none of which shows on a screen.
pub fn disguise(name: Str, edit rng: random.Rng) -> Text {
  blanks = ["", "", " ", "\t", "\u{a0}", "\u{2009}", "\u{3000}", "\u{200b}", "\u{2060}", "\u{feff}"]
  space = [" ", "\u{a0}", "\u{202f}"][rng.below(3)]
  inside = name.replace(" ", space).replace("ü", ["ü", "u\u{308}"][rng.below(2)])
  "{blanks[rng.below(blanks.size)]}{inside}{blanks[rng.below(blanks.size)]}"
}

test "a number of plots that makes no sense is refused" with scenarios {
  options = each("", "--plots -1", "--plots 4 --each 0", "--plots 4 --min-reliability 101")
  with_tool(() => {
    write_file("goals.csv", "trait,want,weight\noil,more,1\n")
    result = run_command("shortlist trial.csv goals.csv {options}")
    expect result.exit_code == 2 and result.stdout == ""
  })
}

test "a mistake in a file exits with 1, and a file that can't be read with 2" with scenarios {
  with_tool(() => {
    write_file("bad.csv", "variety,block,year,oil\nAnn,,2025,1\n")
    expect run_command("traits bad.csv")
      == CommandResult { exit_code: 1, stderr: "hops: bad.csv, line 2: the block is missing\n" }
    expect run_command("traits x")
      == CommandResult { exit_code: 2, stderr: "hops: \"x\": no such file or folder\n" }
    expect run_command("--help").stdout.contains("usage")
  })
}

test "a reader that goes away ends the tool with 141" with scenarios {
  command = each("traits trial.csv", "estimates trial.csv --csv{" --trait oil".repeat(20)}")
  with_tool(() => {
    process = start_command(command)
    process.close_output()
    expect process.wait_for_exit(1m) == 141
  })
}
