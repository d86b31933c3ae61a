// README.md's examples run as they're shown.
import server/scenarios { run_command, write_file }
import ../main { example_hills, example_trial, readme, with_tool }

const goals: Str = embed "../../examples/goals.csv"

// As a block of code is, between blank lines.
fn indented(text: Str) -> Text {
  lines = text.lines().map(line => if line.is_empty() { "\n" } else { "    {line}\n" })
  "\n\n{lines.join("")}\n"
}

test "README.md shows the example's files as they are" {
  expect readme.contains(indented(example_trial.lines()[..2].join("\n")))
  expect readme.contains(indented(goals))
}

test "each command in README.md prints what's shown below it" with scenarios {
  commands = readme.lines().filter_map(line => line.strip_prefix("    $ tmp/hops "))
  expect commands.size == 2
  with_tool(() => {
    write_file("examples/trial.csv", example_trial)
    write_file("examples/hills.csv", example_hills)
    write_file("examples/goals.csv", goals)
    for command in commands {
      result = run_command(command)
      expect result.exit_code == 0
      expect readme.contains(indented("$ tmp/hops {command}\n{result.stderr}{result.stdout}"))
    }
  })
}
