// These tests run the real main on a simulated machine.
import csv
import server/scenarios { CommandResult, run_command, start_command, write_file }

// Yield is the balanced example of fit.tests. Dee's was never weighed, and mildew was scored once.
const small_trial = """
  variety,block,year,yield,oil,mildew
  Ann,north,2025,11,2.0,1
  Bo,north,2025,13,1.1,4
  Cy,north,2025,18,1.4,2
  Dee,north,2025,,2.6,NA
  Ann,south,2025,13,2.3,
  Bo,south,2025,19,,
  Cy,south,2025,22,1.5,

  """

fn with_tool(scene: fn()) {
  scenarios.run(main, autostart: false, files: [("trial.csv", small_trial)], scene)
}

fn printed(text: Str) -> CommandResult { CommandResult { stdout: "{text}\n" } }

test "traits shows how repeatable each trait is, or why it didn't settle" with scenarios {
  with_tool(() => {
    expect run_command("traits trial.csv") == printed("""
      trait   plots  average  repeatability  fit
      yield       6    16.00           0.88  settled
      oil         6    1.841           0.98  settled
      mildew      3        -              -  not settled: too few repeat plots to tell merit from noise
      """)
    expect run_command("traits trial.csv --csv --rounds 1") == printed("""
      trait,plots,average,repeatability,fit
      yield,6,16.00,0.88,settled
      oil,6,,,not settled: still moving after the last round
      mildew,3,,,not settled: too few repeat plots to tell merit from noise
      """)
  })
}

// Each reliability is 15/16 of 2/3, or 62.5%.
test "estimates shows each effect with its plots, and nothing for what wasn't measured"
    with scenarios {
  with_tool(() => {
    expect run_command("estimates trial.csv --trait yield") == printed("""
      trait  kind     name   plots  effect  expected  reliability
      yield  variety  Ann        2   -3.75     12.25          62%
      yield  variety  Bo         2    0.00     16.00          62%
      yield  variety  Cy         2    3.75     19.75          62%
      yield  variety  Dee        0       -         -            -
      yield  block    north      3   -2.00     14.00            -
      yield  block    south      3    2.00     18.00            -
      yield  year     2025       6    0.00     16.00            -
      """)
  })
}

test "estimates as CSV is one table, without the traits that didn't settle" with scenarios {
  with_tool(() => {
    all = run_command("estimates trial.csv --csv")
    expect all.stderr == "hops: mildew is left out: too few repeat plots to tell merit from noise\n"
    rows = csv.rows(all.stdout, ',')
    expect rows.map(row => row[0]).join(" ") == "trait" + " yield".repeat(7) + " oil".repeat(7)
    expect rows[4] == ["yield", "variety", "Dee", "0", "", "", ""]
    expect run_command("estimates trial.csv --trait taste")
      == CommandResult { exit_code: 2, stderr: "hops: the trial has no trait called taste\n" }
  })
}

test "a mistake in a file exits with 1, and a file that can't be read with 2" with scenarios {
  with_tool(() => {
    write_file("bad.csv", "variety,block,year,oil\nAnn,,2025,1\n")
    expect run_command("traits bad.csv")
      == CommandResult { exit_code: 1, stderr: "hops: bad.csv, line 2: the block is missing\n" }
    expect run_command("traits x")
      == CommandResult { exit_code: 2, stderr: "hops: \"x\": no such file or folder\n" }
    expect run_command("--help").stdout.contains("usage")
  })
}

test "a reader that goes away ends the tool with 141" with scenarios {
  with_tool(() => {
    process = start_command("traits trial.csv")
    process.close_output()
    expect process.wait_for_exit(1m) == 141
  })
}
