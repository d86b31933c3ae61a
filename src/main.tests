// These tests run the real main on a simulated machine.
import server/scenarios { CommandResult, run_command, start_command, write_file }

const small_trial = """
  variety,block,year,yield,oil
  Ann,north,2025,10,1.5
  Ann,south,2026,12,

  """

fn with_tool(scene: fn()) {
  scenarios.run(main, autostart: false, files: [("trial.csv", small_trial)], scene)
}

test "traits counts the plots on which each trait was measured" with scenarios {
  with_tool(() => {
    expect run_command("traits trial.csv")
      == CommandResult { stdout: "trait  plots\nyield      2\noil        1\n" }
  })
}

test "a mistake in a file exits with 1, and a file that can't be read with 2" with scenarios {
  with_tool(() => {
    write_file("bad.csv", "variety,block,year,oil\nAnn,,2025,1\n")
    expect run_command("traits bad.csv")
      == CommandResult { exit_code: 1, stderr: "hops: bad.csv, line 2: the block is missing\n" }
    expect run_command("traits x")
      == CommandResult { exit_code: 2, stderr: "hops: \"x\": no such file or folder\n" }
    expect run_command("--help").stdout.contains("usage")
  })
}

test "a reader that goes away ends the tool with 141" with scenarios {
  with_tool(() => {
    process = start_command("traits trial.csv")
    process.close_output()
    expect process.wait_for_exit(1m) == 141
  })
}
