// The warnings of wild measurements.
import random
import server/scenarios { CommandResult, run_command, write_file }
import ../fitting { fit_traits }
import ../made_up { as_csv, on_hills, parse, scatter }
import ../main {
  Reader, example_trial, goals_for, printed, shortlist_of, traits_of, with_tool, write_records,
}
import ../report

fn wild_warning(name: Str, value: Str, variety: Str, block: Str, year: Str) -> Text {
  "hops: {name} has a wild measurement of {value}: variety {variety}, block {block}, year {year}\n"
}

fn wild_warnings_of(command: Str) -> Text {
  lines = run_command(command).stderr.lines().map(line => "{line}\n")
  lines.filter(line => not line.contains(" is left ")).join("")
}

test "a lost decimal point gets a warning, and is still used" with scenarios {
  with_tool(() => {
    expected = printed("""
      rank,variety,score,plots,reliability,grow,verdict,yield,yield plots,alpha,alpha plots
      1,S-201,3.098,1,87%,2,promising,293.4,1,8.27,1
      "2","S-104","-0.101","4","87%","","not above average","1.7","4","11.96","4"
      "3","S-202","-0.237","1","87%","","not above average","2.3","1","10.97","1"
      "4","S-101","-0.244","6","87%","","not above average","2.4","6","10.90","6"
      "5","S-203","-0.470","2","87%","","not above average","2.0","2","9.38","2"
      "6","S-103","-0.626","3","87%","","not above average","2.1","3","8.28","3"
      "7","Cascade","-0.632","9","87%","","not above average","2.2","9","8.23","9"
      "8","S-102","-0.788","6","87%","","not above average","1.9","6","7.17","6"
      """)
    expect shortlist_of(
      example_trial.replace("2.94", "294"),
      "--plots 8 --csv",
      "yield,more,3\nalpha,more,1",
    )
      == CommandResult {
        ..expected,
        stderr: wild_warning("yield", "294", "S-201", "river", "2026"),
      }
  })
}

test "a measurement that's far too low gets a warning, and is still used" with scenarios {
  with_tool(() => {
    result = traits_of(example_trial.replace("12.3", "-99"))
    expect result.exit_code == 0
    expect result.stderr == wild_warning("alpha", "-99", "S-104", "ridge", "2025")
    expect result.stdout.lines()[1..3]
      == ["yield,32,2.101,20,0.28,settled", "alpha,32,5.7,20,0.00,settled"]
  })
}

// The plain version of the rule, in whole numbers, which are exact.
fn is_wild(value: Int, others: [Int]) -> Bool {
  if others.size < 9 { return false }
  sorted = others.sorted()
  (low, high) = (sorted[0], sorted[sorted.size - 1])
  low < high and (value - high > 3 * (high - low) or low - value > 3 * (high - low))
}

// A trait in units of its last digit. It often has nine or ten measurements, no range, a stray
// value that's right at the limit, or two strays.
fn digits_with_strays(edit rng: random.Rng, plots: Size) -> List<Int?> {
  (low, range) = ([-900, -2, 0, 11, 987_654_321][rng.below(5)], [0, 1, 3, 70][rng.below(4)])
  measured = [0, 9, 10, 11, plots][rng.below(5)]
  var digits = List<Int?>.filled_by(plots, at => {
    if at < measured { low + [0, range, rng.below(range + 1)][min(at, 2)] } else { none }
  })

  for at in 2..min(2 + rng.below(3), measured) {
    gap = 3 * range + [-1, 0, 0, 1, 1, 5000][rng.below(6)]
    digits[at] = if rng.chance(0.5) { low + range + gap } else { low - gap }
  }

  rng.shuffle(edit digits)
  digits
}

test "each command warns of just the wild measurements of its own traits, once each" (
  seed: u32,
  reader: Reader,
  has_hills: Bool,
) with scenarios {
  var rng = random.new(seed), made = scatter(seed, 12 + 60 * (seed % 2), 8, 0)
  var warnings = List.filled(11, Text(""))
  for column, edit warning in warnings {
    digits = digits_with_strays(edit rng, made.size)
    power = [-300, -7, -2, -1, 0, 290][rng.below(6)]
    for at, edit plot in made {
      value = digits[at].map(whole => "{whole}e{power}".to_float() else panic("it's a number"))
      plot.values.push(value)
      others = (digits[..at] + digits[at + 1..]).filter_map(other => other)
      if value is some(number) and digits[at] is some(whole) and is_wild(whole, others) {
        (variety, block, year) = ("v{plot.variety}", "b{plot.block}", "y{plot.year}")
        warning.add(wild_warning("t{column}", "{number}", variety, block, year))
      }
    }
  }

  asked = rng.sample(List<Size>.filled_by(11, column => column), rng.between(1, 11))
  twice = (asked + asked).map(column => " --trait t{column}").join("")
  of_asked = asked.map(column => warnings[column]).join("")
  with_tool(() => {
    write_records(if has_hills { on_hills(made) } else { made }, reader)
    write_file("goals.csv", goals_for(asked))
    expect wild_warnings_of("traits made.csv") == warnings.join("")
    expect wild_warnings_of("estimates made.csv --csv") == warnings.join("")
    expect wild_warnings_of("estimates made.csv{twice}") == of_asked
    expect wild_warnings_of("shortlist made.csv goals.csv --plots 9") == of_asked
  })
}

test "a warning changes nothing that traits prints, or its exit code" (seed: u32) with scenarios {
  var made = scatter(seed, 30, 8, 2)
  for at, edit plot in made {
    plot.values.push(if at == seed % 30 { 900.0 } else { F64(at % 7) })
  }

  field_book = parse(as_csv(made))
  unwarned = report.traits(field_book, fit_traits(field_book, 50, :summary), :csv)
  with_tool(() => {
    result = traits_of(as_csv(made))
    expect result.stderr.contains("t2 has a wild measurement of 900")
    expect (result.exit_code, result.stdout) == (0, unwarned)
  })
}
