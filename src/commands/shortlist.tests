// What `shortlist` prints, without checks.
import csv
import server/scenarios { CommandResult, run_command, write_file }
import ../made_up { as_csv, scatter }
import ../main {
  Available, example_trial, few_thiols_plots, field_records, goals_for, shortlist_of, warned,
  with_tool, write_records,
}

test "shortlist ranks by the goals that settled, and shares out the plots" with scenarios {
  with_tool(() => {
    write_file("goals.csv", "trait,want,weight\nyield,more,2\noil,more,1\nmildew,less,9\n")
    result = run_command("shortlist trial.csv goals.csv --plots 7 --min-reliability 50")
    expect result.exit_code == 0
    expect result.stderr
      == "hops: mildew is left out: too few repeat plots to tell merit from noise\n"
    expect result.stdout == """
      goal         weight  plots  repeats  repeatability  used
      more yield        2      6        2           0.88  yes
      more oil          1      6        1           0.98  yes
      less mildew       9      3        -              -  no

      rank  variety   score  plots  reliability  grow  verdict                      yield  plots    oil  plots
         1  Cy        0.438      2          65%     2  promising                    19.75      2  1.422      2
         2  Dee       0.399      1          15%     4  promising, needs more plots      -      0  2.648      1
         3  Bo       -0.327      2          65%     -  not above average            16.00      2  1.181      1
         4  Ann      -0.511      2          65%     -  not above average            12.25      2  2.114      2

      The shortlist has 2 varieties, on 6 of 7 plots.

      """
  })
}

test "a variety with no measurement for any goal isn't ranked" with scenarios {
  with_tool(() => {
    write_file("goals.csv", "trait,want,weight\nyield,less,1\n")
    result = run_command("shortlist trial.csv goals.csv --plots 100 --each 3 --extra 1 --csv")
    expect csv.rows(result.stdout, ',').map(row => row.join("|")) == [
      "rank|variety|score|plots|reliability|grow|verdict|yield|yield plots",
      "1|Ann|0.968|2|62%|4|promising, needs more plots|12.25|2",
      "2|Bo|0.000|2|62%||not above average|16.00|2",
      "3|Cy|-0.968|2|62%||not above average|19.75|2",
      "|Dee||0|||not measured||0",
    ]
  })
}

test "both of the closing line's numbers of plots have commas" with scenarios {
  with_tool(() => {
    expect shortlist_of(example_trial, "--plots 2100 --each 500 --extra 0")
      == warned(few_thiols_plots, """
        goal           weight  plots  repeats  repeatability  used
        more yield          3     32       20           0.28  yes
        more alpha          1     32       20           0.92  yes
        more linalool       2     22       12           0.84  yes
        more thiols         1      7        -              -  no

        rank  variety   score  plots  reliability  grow  verdict                      yield  plots  alpha  plots  linalool  plots
           1  S-101     1.138      6          66%   500  promising, needs more plots  2.309      6  10.90      6     1.025      4
           2  S-202     0.258      1          21%   500  promising, needs more plots  2.141      1  10.97      1         -      0
           3  S-103     0.232      3          55%   500  promising, needs more plots  2.123      3   8.28      3     0.912      2
           4  Cascade   0.151      9          69%   500  promising, needs more plots  2.167      9   8.23      9     0.768      8
           5  S-201     0.065      1          20%     -  promising, needs more plots  2.165      1   8.27      1         -      0
           6  S-203    -0.388      2          49%     -  not above average            2.038      2   9.38      2     0.543      1
           7  S-102    -0.721      6          63%     -  not above average            1.981      6   7.17      6     0.569      4
           8  S-104    -0.736      4          60%     -  not above average            1.884      4  11.96      4     0.410      3

        The shortlist has 4 varieties, on 2,000 of 2,100 plots.
        """)
  })
}

test "there's no shortlist if no goal counts" with scenarios {
  with_tool(() => {
    write_file("noise.csv", "variety,block,year,oil\na,n,1,1\nb,n,1,3\na,s,1,13\nb,s,1,11\n")
    write_file("goals.csv", "trait,want,weight\noil,more,1\n")
    expect run_command("shortlist noise.csv goals.csv --plots 9") == CommandResult {
      exit_code: 1,
      stderr: "hops: oil is left out: varieties don't differ in it by more than noise\n"
        + "hops: no goal is left to rank the varieties by\n",
    }
  })
}

// The extra trait is measured once on each variety, so it can't settle.
test "adding a trait that doesn't settle leaves the shortlist as it was" (seed: u32)
    with scenarios {
  made = scatter(seed, 40, 8, 2)
  var extended = copy made, seen = Set<Size>()
  for at, edit plot in extended {
    plot.values.push(if seen.has(plot.variety) { none } else { F64(at * at) })
    seen.add(plot.variety)
  }

  with_tool(() => {
    expect shortlist_of(
      as_csv(extended),
      "--plots 9 --csv",
      "t2,more,50\nt0,more,1\nt1,less,2",
    ).stdout == shortlist_of(as_csv(made), "--plots 9 --csv", "t0,more,1\nt1,less,2").stdout
  })
}

test "the printed shortlist fits the plots, and shows the true numbers of plots" (
  seed: u32,
  available: Available,
) with scenarios {
  made = scatter(seed, 40, 8, 2)
  with_tool(() => {
    result = shortlist_of(as_csv(made), "--plots {available} --csv", "t0,more,1\nt1,less,2")
    var reader = csv.named_reader(result.stdout, ',')
    counted = [0, 1].filter(column => reader.names.has("t{column}"))
    var grown = 0
    while reader.next() {
      own = made.filter(plot => reader.get("variety") == "v{plot.variety}")
      any_measured = own.count(plot => counted.any(column => plot.values[column] is not none))
      expect reader.get("plots") == "{any_measured}"
      for column in counted {
        measured = own.count(plot => plot.values[column] is not none)
        expect reader.get("t{column} plots") == "{measured}"
        expect (reader.get("t{column}") == "") == (measured == 0)
      }

      grow = reader.get("grow") else panic("there's a column for it")
      if grow != "" { grown += grow.to_int() else panic("it's a number") }
    }

    expect grown <= available
  })
}

// The goals are out of order and fill more than a group, and striking two out moves the rest to
// other lanes.
test "each goal shows its own trait, and those that didn't settle change nothing" (seed: u32)
    with scenarios {
  set_time_limit(120s)
  columns: List<Size> = [10, 3, 0, 7, 1, 9, 8, 2, 6, 5, 4]
  with_tool(() => {
    write_records(field_records(seed), :quick)
    write_file("goals.csv", goals_for(columns))
    listed = run_command("shortlist made.csv goals.csv --csv --plots 15").stdout
    write_file("goals.csv", goals_for(columns.filter(column => column != 3 and column != 9)))
    expect run_command("shortlist made.csv goals.csv --csv --plots 15").stdout == listed

    estimates = Map.of(
      csv.rows(run_command("estimates made.csv --csv").stdout, ','),
      row => ((row[0], row[2]), (row[5], row[3])),
    )

    rows = csv.rows(listed, ',')
    expect rows.size == 1 + 42
    for row in rows[1..] {
      for at in 7..row.size by 2 {
        expect estimates.get((rows[0][at], row[1])) == (row[at], row[at + 1])
      }
    }
  })
}
