// Shortlists with --check.
import csv
import random
import server/scenarios { CommandResult }
import ../made_up { as_csv, on_hills, scatter }
import ../main {
  Available, example_hills, example_trial, few_thiols_hills, few_thiols_plots, printed,
  shortlist_of, small_trial, warned, with_tool,
}

test "checks are grown however low they rank, and the closing line counts them" with scenarios {
  with_tool(() => {
    expect shortlist_of(example_hills, "--plots 12 --check Cascade --check Nugget")
      == warned(few_thiols_hills, """
        goal           weight  plots  repeats  repeatability  used
        more yield          3     39        4           0.41  yes
        more alpha          1     38        3           0.81  yes
        more linalool       2     14        4           0.82  yes
        more thiols         1     10        -              -  no

        rank  variety   score  plots  hills  reliability  grow  verdict                      yield  plots  alpha  plots  linalool  plots
           1  S3        0.906      3      1          49%     4  promising, needs more plots  1.931      3   8.86      3     0.920      1
           2  S2        0.662      6      2          61%     4  promising, needs more plots  1.801      5  10.00      6     0.877      2
           3  S7        0.154      2      1          48%     -  promising, needs more plots  1.732      2   9.14      2     0.761      1
           4  Cascade  -0.053      9      3          68%     2  check                        1.657      9   8.44      9     0.788      3
           5  S4       -0.233      3      1          49%     -  not above average            1.631      3   9.61      3     0.656      1
           6  S1       -0.239      6      2          61%     -  not above average            1.971      6   6.88      3     0.435      2
           7  S5       -0.262      3      1          49%     -  not above average            1.653      3   8.65      3     0.677      1
           8  S6       -0.435      1      1          27%     -  not above average            1.656      1   6.56      1         -      0
           9  Nugget   -0.500      8      3          68%     2  check                        1.496      7   9.90      8     0.660      3

        The shortlist has 4 varieties, on 12 of 12 plots.
        """)
  })
}

test "varieties that aren't checks share what the checks leave, passing over them" with scenarios {
  with_tool(() => {
    expect shortlist_of(example_trial, "--plots 17 --check Cascade --csv")
      == warned(few_thiols_plots, """
        rank,variety,score,plots,reliability,grow,verdict,yield,yield plots,alpha,alpha plots,linalool,linalool plots
        1,S-101,1.138,6,66%,4,"promising, needs more plots",2.309,6,10.90,6,1.025,4
        2,S-202,0.258,1,21%,4,"promising, needs more plots",2.141,1,10.97,1,,0
        3,S-103,0.232,3,55%,4,"promising, needs more plots",2.123,3,8.28,3,0.912,2
        4,Cascade,0.151,9,69%,2,check,2.167,9,8.23,9,0.768,8
        5,S-201,0.065,1,20%,3,"promising, needs more plots",2.165,1,8.27,1,,0
        "6","S-203","-0.388","2","49%","","not above average","2.038","2","9.38","2","0.543","1"
        "7","S-102","-0.721","6","63%","","not above average","1.981","6","7.17","6","0.569","4"
        "8","S-104","-0.736","4","60%","","not above average","1.884","4","11.96","4","0.410","3"
        """)
    expect shortlist_of(example_trial, "--plots 7 --check Cascade --csv")
      == warned(few_thiols_plots, """
        rank,variety,score,plots,reliability,grow,verdict,yield,yield plots,alpha,alpha plots,linalool,linalool plots
        1,S-101,1.138,6,66%,4,"promising, needs more plots",2.309,6,10.90,6,1.025,4
        2,S-202,0.258,1,21%,,"promising, needs more plots",2.141,1,10.97,1,,0
        3,S-103,0.232,3,55%,,"promising, needs more plots",2.123,3,8.28,3,0.912,2
        4,Cascade,0.151,9,69%,2,check,2.167,9,8.23,9,0.768,8
        5,S-201,0.065,1,20%,,"promising, needs more plots",2.165,1,8.27,1,,0
        "6","S-203","-0.388","2","49%","","not above average","2.038","2","9.38","2","0.543","1"
        "7","S-102","-0.721","6","63%","","not above average","1.981","6","7.17","6","0.569","4"
        "8","S-104","-0.736","4","60%","","not above average","1.884","4","11.96","4","0.410","3"
        """)
  })
}

test "a check that's named twice is grown once" with scenarios {
  with_tool(() => {
    options = "--plots 20 --each 3 --extra 1 --min-reliability 60 --csv"
    expect shortlist_of(example_hills, "{options} --check Nugget --check ' Nugget '")
      == warned(few_thiols_hills, """
        rank,variety,score,plots,hills,reliability,grow,verdict,yield,yield plots,alpha,alpha plots,linalool,linalool plots
        1,S3,0.906,3,1,49%,4,"promising, needs more plots",1.931,3,8.86,3,0.920,1
        2,S2,0.662,6,2,61%,3,promising,1.801,5,10.00,6,0.877,2
        3,S7,0.154,2,1,48%,4,"promising, needs more plots",1.732,2,9.14,2,0.761,1
        "4","Cascade","-0.053","9","3","68%","","not above average","1.657","9","8.44","9","0.788","3"
        "5","S4","-0.233","3","1","49%","","not above average","1.631","3","9.61","3","0.656","1"
        "6","S1","-0.239","6","2","61%","","not above average","1.971","6","6.88","3","0.435","2"
        "7","S5","-0.262","3","1","49%","","not above average","1.653","3","8.65","3","0.677","1"
        "8","S6","-0.435","1","1","27%","","not above average","1.656","1","6.56","1","","0"
        "9","Nugget","-0.500","8","3","68%","3","check","1.496","7","9.90","8","0.660","3"
        """)
  })
}

test "a check that wasn't measured for any goal is still grown" with scenarios {
  with_tool(() => {
    records = "{example_trial}Saaz,ridge,2026,,3.4,,\n"
    expect shortlist_of(records, "--plots 9 --check Saaz", "yield,more,3\nlinalool,more,2")
      == printed("""
        goal           weight  plots  repeats  repeatability  used
        more yield          3     32       20           0.28  yes
        more linalool       2     22       12           0.84  yes

        rank  variety   score  plots  reliability  grow  verdict                      yield  plots  linalool  plots
           1  S-101     1.192      6          64%     4  promising, needs more plots  2.309      6     1.025      4
           2  S-103     0.407      3          53%     3  promising, needs more plots  2.123      3     0.912      2
           3  Cascade   0.316      9          68%     -  promising, needs more plots  2.167      9     0.768      8
           4  S-201     0.208      1          15%     -  promising, needs more plots  2.165      1         -      0
           5  S-202     0.129      1          16%     -  promising, needs more plots  2.141      1         -      0
           6  S-203    -0.464      2          46%     -  not above average            2.038      2     0.543      1
           7  S-102    -0.609      6          61%     -  not above average            1.981      6     0.569      4
           8  S-104    -1.179      4          58%     -  not above average            1.884      4     0.410      3
           -  Saaz          -      0            -     2  check                            -      0         -      0

        The shortlist has 3 varieties, on 9 of 9 plots.
        """)
  })
}

test "a check gets no extra plots, even at the top of the ranking" with scenarios {
  with_tool(() => {
    expect shortlist_of(example_hills, "--plots 8 --check S3 --csv")
      == warned(few_thiols_hills, """
        rank,variety,score,plots,hills,reliability,grow,verdict,yield,yield plots,alpha,alpha plots,linalool,linalool plots
        1,S3,0.906,3,1,49%,2,check,1.931,3,8.86,3,0.920,1
        2,S2,0.662,6,2,61%,4,"promising, needs more plots",1.801,5,10.00,6,0.877,2
        3,S7,0.154,2,1,48%,2,"promising, needs more plots",1.732,2,9.14,2,0.761,1
        "4","Cascade","-0.053","9","3","68%","","not above average","1.657","9","8.44","9","0.788","3"
        "5","S4","-0.233","3","1","49%","","not above average","1.631","3","9.61","3","0.656","1"
        "6","S1","-0.239","6","2","61%","","not above average","1.971","6","6.88","3","0.435","2"
        "7","S5","-0.262","3","1","49%","","not above average","1.653","3","8.65","3","0.677","1"
        "8","S6","-0.435","1","1","27%","","not above average","1.656","1","6.56","1","","0"
        "9","Nugget","-0.500","8","3","68%","","not above average","1.496","7","9.90","8","0.660","3"
        """)
  })
}

test "a check that isn't one of the trial's varieties is a bad option" with scenarios {
  name = each("nugget", "Nug", "NA", "river", "Cascade,Nugget")
  with_tool(() => {
    expect shortlist_of(example_hills, "--plots 12 --check Cascade --check {name}")
      == CommandResult { exit_code: 2, stderr: "hops: the trial has no variety called {name}\n" }
  })
}

test "checks that need more plots than there are get no shortlist" with scenarios {
  checks = "--check Cascade --check Nugget --check Cascade{each("", " --csv")}"
  with_tool(() => {
    expect shortlist_of(example_hills, "--plots 5 --each 3 {checks}", "yield,more,1")
      == CommandResult { exit_code: 2, stderr: "hops: --plots is 5, but the checks alone need 6\n" }
    expect shortlist_of(example_hills, "--plots 6 --each 3 {checks}").exit_code == 0
  })
}

test "checks that need more plots than an Int can hold are refused" with scenarios {
  names = List.filled_by(200, at => "S{at}")
  records = small_trial + names.map(name => "{name},north,2025,,,\n").join("")
  options = "--plots {1 << 56} --each {1 << 56} --check {names.join(" --check ")}"
  with_tool(() => {
    expect shortlist_of(records, options, "yield,more,1") == CommandResult {
      exit_code: 2,
      stderr: "hops: --plots is 72057594037927936, but the checks alone need 14411518807585587200\n",
    }
  })
}

data Season { plots: Int, each: Int, extra: Int }

// The plain version of --check, which changes the CSV rows that were printed without it. Returns
// none if the checks don't fit.
fn plain_with_checks(
  take rows: List<List<Text>>,
  checks: Set<Text>,
  season: Season,
) -> List<List<Text>>? {
  grow = rows[0].find("grow") else panic("there's a column for it")
  var left = season.plots - checks.size * season.each
  if left < 0 { return none }
  for edit row in rows[1..] {
    if checks.has(row[1]) {
      (row[grow], row[grow + 1]) = ("{season.each}", "check")
    } else if row[grow + 1].starts_with("promising") and left >= season.each {
      extra = if row[grow + 1] == "promising" { 0 } else { season.extra }
      plots = min(season.each + extra, left)
      row[grow] = "{plots}"
      left -= plots
    } else {
      row[grow] = ""
    }
  }

  rows
}

test "checks change only who's grown and their own verdicts, as in the plain version" (
  seed: u32,
  plots: Available,
  has_hills: Bool,
) with scenarios {
  // The last variety is never measured.
  var rng = random.new(seed), made = scatter(seed, 40, 8, 2)
  for edit plot in made {
    if plot.variety == 7 { plot.values.fill(none) }
  }

  records = as_csv(if has_hills { on_hills(made) } else { made })
  checks = List<Text>.filled_by(rng.below(6), _ => "v{made[rng.below(made.size)].variety}")
  season = Season { plots, each: rng.between(1, 3), extra: rng.below(4) }
  options = "--plots {plots} --each {season.each} --extra {season.extra}"
  named = checks.map(name => " --check {name}").join("")
  wanted = "t0,more,1\nt1,less,2"
  with_tool(() => {
    without = shortlist_of(records, "{options} --csv", wanted)
    result = shortlist_of(records, "{options}{named} --csv", wanted)
    if without.exit_code != 0 {
      expect result == without
    } else if plain_with_checks(csv.rows(without.stdout, ','), Set.of(checks), season)
        is some(rows) {
      expect (result.exit_code, result.stderr) == (0, without.stderr)
      expect csv.rows(result.stdout, ',') == rows

      grown = rows[1..].filter_map(row => row[5 + Int(has_hills)].to_int())
      kept = grown.size.with_noun("variety", "varieties")
      expect grown.sum() <= plots
      aligned = shortlist_of(records, "{options}{named}", wanted)
      expect aligned.exit_code == 0 and aligned.stdout.ends_with("\n")
      expect aligned.stdout.contains("The shortlist has {kept}, on {grown.sum()} of {plots} plot")
    } else {
      expect (result.exit_code, result.stdout) == (2, "")
    }
  })
}
