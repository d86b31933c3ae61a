// Trials with a hill column, and README.md's advice for a flood.
import csv
import server/scenarios { CommandResult, run_command, write_file }
import ../fitting { fit_traits }
import ../made_up { MadeUpPlot, as_csv, on_hills, parse, scatter, with_spots }
import ../main {
  Reader, column_of, example_hills, few_thiols_hills, goals_for, printed, readme, shortlist_of,
  traits_of, with_tool, write_records,
}

test "with hills, traits shows how much of each trait is a hill's own soil" with scenarios {
  with_tool(() => {
    write_file("made.csv", example_hills)
    expect run_command("traits made.csv") == printed("""
      trait     plots  hills  average  repeats  repeatability  spot  fit
      yield        39     15    1.725        4           0.41  0.47  settled
      alpha        38     14     8.67        3           0.81  0.00  settled
      linalool     14     14    0.722        4           0.82     -  settled
      thiols       10      5        -        -              -     -  not settled: too few repeat hills to tell merit from soil
      """)
  })
}

test "estimates come from the fit with hills, unless a trait has no spare harvests" with scenarios {
  with_tool(() => {
    write_file("made.csv", example_hills)
    expect run_command("estimates made.csv --trait yield --trait alpha --trait linalool --csv")
      == printed("""
        trait,kind,name,plots,hills,effect,expected,reliability
        "yield","variety","Cascade","9","3","-0.068","1.657","60%"
        "yield","variety","Nugget","7","3","-0.229","1.496","60%"
        yield,variety,S1,6,2,0.245,1.971,52%
        yield,variety,S3,3,1,0.206,1.931,36%
        "yield","variety","S4","3","1","-0.095","1.631","36%"
        yield,variety,S2,5,2,0.076,1.801,51%
        "yield","variety","S5","3","1","-0.072","1.653","36%"
        "yield","variety","S6","1","1","-0.069","1.656","34%"
        yield,variety,S7,2,1,0.006,1.732,35%
        yield,block,river,14,5,0.336,2.062,
        "yield","block","middle","15","5","-0.137","1.589",""
        "yield","block","ridge","10","5","-0.266","1.460",""
        yield,year,2024,12,12,0.050,1.775,
        yield,year,2025,13,13,0.060,1.785,
        "yield","year","2026","14","14","-0.098","1.627",""
        "alpha","variety","Cascade","9","3","-0.23","8.44","86%"
        alpha,variety,Nugget,8,3,1.23,9.90,86%
        "alpha","variety","S1","3","1","-1.79","6.88","81%"
        alpha,variety,S3,3,1,0.19,8.86,81%
        alpha,variety,S4,3,1,0.94,9.61,81%
        alpha,variety,S2,6,2,1.33,10.00,84%
        "alpha","variety","S5","3","1","-0.02","8.65","80%"
        "alpha","variety","S6","1","1","-2.11","6.56","71%"
        alpha,variety,S7,2,1,0.47,9.14,78%
        "alpha","block","river","15","5","-0.52","8.15",""
        alpha,block,middle,12,4,0.31,8.98,
        alpha,block,ridge,11,5,0.37,9.04,
        alpha,year,2024,12,12,0.36,9.04,
        "alpha","year","2025","13","13","-0.28","8.39",""
        "alpha","year","2026","13","13","-0.05","8.62",""
        linalool,variety,Cascade,3,3,0.066,0.788,81%
        "linalool","variety","Nugget","3","3","-0.061","0.660","81%"
        "linalool","variety","S1","2","2","-0.287","0.435","78%"
        linalool,variety,S3,1,1,0.198,0.920,70%
        "linalool","variety","S4","1","1","-0.066","0.656","70%"
        linalool,variety,S2,2,2,0.155,0.877,77%
        "linalool","variety","S5","1","1","-0.045","0.677","70%"
        linalool,variety,S6,0,0,,,
        linalool,variety,S7,1,1,0.039,0.761,69%
        "linalool","block","river","5","5","-0.012","0.710",""
        "linalool","block","middle","5","5","-0.037","0.684",""
        linalool,block,ridge,4,4,0.061,0.783,
        linalool,year,2024,0,0,,,
        linalool,year,2025,0,0,,,
        linalool,year,2026,14,14,0.000,0.722,
        """)
  })
}

test "aligned estimates have their hills, and come in the order that they're asked for"
    with scenarios {
  with_tool(() => {
    write_file("made.csv", example_hills)
    expected = printed("""
      trait     kind     name     plots  hills  effect  expected  reliability
      linalool  variety  Cascade      3      3   0.066     0.788          81%
      linalool  variety  Nugget       3      3  -0.061     0.660          81%
      linalool  variety  S1           2      2  -0.287     0.435          78%
      linalool  variety  S3           1      1   0.198     0.920          70%
      linalool  variety  S4           1      1  -0.066     0.656          70%
      linalool  variety  S2           2      2   0.155     0.877          77%
      linalool  variety  S5           1      1  -0.045     0.677          70%
      linalool  variety  S6           0      0       -         -            -
      linalool  variety  S7           1      1   0.039     0.761          69%
      linalool  block    river        5      5  -0.012     0.710            -
      linalool  block    middle       5      5  -0.037     0.684            -
      linalool  block    ridge        4      4   0.061     0.783            -
      linalool  year     2024         0      0       -         -            -
      linalool  year     2025         0      0       -         -            -
      linalool  year     2026        14     14   0.000     0.722            -

      trait  kind     name     plots  hills  effect  expected  reliability
      yield  variety  Cascade      9      3  -0.068     1.657          60%
      yield  variety  Nugget       7      3  -0.229     1.496          60%
      yield  variety  S1           6      2   0.245     1.971          52%
      yield  variety  S3           3      1   0.206     1.931          36%
      yield  variety  S4           3      1  -0.095     1.631          36%
      yield  variety  S2           5      2   0.076     1.801          51%
      yield  variety  S5           3      1  -0.072     1.653          36%
      yield  variety  S6           1      1  -0.069     1.656          34%
      yield  variety  S7           2      1   0.006     1.732          35%
      yield  block    river       14      5   0.336     2.062            -
      yield  block    middle      15      5  -0.137     1.589            -
      yield  block    ridge       10      5  -0.266     1.460            -
      yield  year     2024        12     12   0.050     1.775            -
      yield  year     2025        13     13   0.060     1.785            -
      yield  year     2026        14     14  -0.098     1.627            -
      """)
    expect run_command("estimates made.csv --trait linalool --trait thiols --trait yield")
      == CommandResult { ..expected, stderr: few_thiols_hills }
  })
}

fn without_hills(records: Str) -> Text {
  csv.rows(records, ',').map(row => (row[..2] + row[3..]).join(",")).join("\n")
}

test "three harvests of one hill don't prove a seedling, as three plots would" with scenarios {
  with_tool(() => {
    expect shortlist_of(example_hills, "--plots 8 --csv", "yield,more,1") == printed("""
      rank,variety,score,plots,hills,reliability,grow,verdict,yield,yield plots
      1,S1,1.145,6,2,52%,4,"promising, needs more plots",1.971,6
      2,S3,0.960,3,1,36%,4,"promising, needs more plots",1.931,3
      3,S2,0.353,5,2,51%,,"promising, needs more plots",1.801,5
      4,S7,0.030,2,1,35%,,"promising, needs more plots",1.732,2
      "5","Cascade","-0.316","9","3","60%","","not above average","1.657","9"
      "6","S6","-0.324","1","1","34%","","not above average","1.656","1"
      "7","S5","-0.338","3","1","36%","","not above average","1.653","3"
      "8","S4","-0.441","3","1","36%","","not above average","1.631","3"
      "9","Nugget","-1.069","7","3","60%","","not above average","1.496","7"
      """)
    expect shortlist_of(without_hills(example_hills), "--plots 8 --csv", "yield,more,1")
      == printed("""
        rank,variety,score,plots,reliability,grow,verdict,yield,yield plots
        1,S3,1.546,3,74%,2,promising,2.169,3
        2,S1,1.350,6,81%,2,promising,2.114,6
        3,S2,0.358,5,80%,2,promising,1.831,5
        "4","S7","-0.149","2","69%","","not above average","1.686","2"
        "5","Cascade","-0.345","9","84%","","not above average","1.630","9"
        "6","S6","-0.482","1","59%","","not above average","1.591","1"
        "7","S4","-0.502","3","74%","","not above average","1.586","3"
        "8","S5","-0.536","3","75%","","not above average","1.576","3"
        "9","Nugget","-1.240","7","82%","","not above average","1.375","7"
        """)
  })
}

test "a goal with no repeat hills is left out of the shortlist" with scenarios {
  with_tool(() => {
    write_file("made.csv", example_hills)
    write_file("goals.csv", "trait,want,weight\nyield,more,3\nlinalool,more,1\nthiols,more,2\n")
    expected = printed("""
      rank,variety,score,plots,hills,reliability,grow,verdict,yield,yield plots,linalool,linalool plots
      1,S3,1.021,3,1,40%,4,"promising, needs more plots",1.931,3,0.920,1
      2,S2,0.500,5,2,54%,4,"promising, needs more plots",1.801,5,0.877,2
      3,S1,0.423,6,2,54%,2,"promising, needs more plots",1.971,6,0.435,2
      4,S7,0.081,2,1,39%,,"promising, needs more plots",1.732,2,0.761,1
      "5","Cascade","-0.137","9","3","62%","","not above average","1.657","9","0.788","3"
      "6","S6","-0.243","1","1","30%","","not above average","1.656","1","","0"
      "7","S5","-0.321","3","1","40%","","not above average","1.653","3","0.677","1"
      "8","S4","-0.431","3","1","40%","","not above average","1.631","3","0.656","1"
      "9","Nugget","-0.895","7","3","62%","","not above average","1.496","7","0.660","3"
      """)
    expect run_command("shortlist made.csv goals.csv --plots 10 --csv")
      == CommandResult { ..expected, stderr: few_thiols_hills }
  })
}

test "with hills, a variety that wasn't measured is listed last, on no hills" with scenarios {
  records = "{example_hills}Saaz,ridge,5,2026,,,,\n"
  with_tool(() => {
    expect shortlist_of(records, "--plots 9 --csv", "alpha,less,1\nyield,more,2") == printed("""
      rank,variety,score,plots,hills,reliability,grow,verdict,alpha,alpha plots,yield,yield plots
      1,S1,1.225,6,2,58%,4,"promising, needs more plots",6.88,3,1.971,6
      2,S3,0.590,3,1,45%,4,"promising, needs more plots",8.86,3,1.931,3
      3,S6,0.330,1,1,41%,,"promising, needs more plots",6.56,1,1.656,1
      "4","S7","-0.102","2","1","44%","","not above average","9.14","2","1.732","2"
      "5","S2","-0.107","6","2","58%","","not above average","10.00","6","1.801","5"
      "6","Cascade","-0.152","9","3","65%","","not above average","8.44","9","1.657","9"
      "7","S5","-0.219","3","1","45%","","not above average","8.65","3","1.653","3"
      "8","S4","-0.536","3","1","45%","","not above average","9.61","3","1.631","3"
      "9","Nugget","-1.030","8","3","65%","","not above average","9.90","8","1.496","7"
      ,Saaz,,0,0,,,not measured,,0,,0
      """)
  })
}

// The numbers of the plots that `keep` picks, and of the different hills that they came from.
fn plots_and_hills(made: [MadeUpPlot], keep: fn(MadeUpPlot) -> Bool) -> List<Text> {
  kept = made.filter(keep)
  ["{kept.size}", "{Set.of(kept.map(plot => (plot.variety, plot.block, plot.hill else 0))).size}"]
}

// The cells of each row that's printed. In an aligned table, only the last may have spaces in it.
fn table_of(command: Str, is_csv: Bool) -> List<List<Text>> {
  if is_csv { return csv.rows(run_command("{command} --csv").stdout, ',') }
  run_command(command).stdout.lines().map(line => line.words().map(word => Text(word)))
}

test "every table has just the hills that its plots came from" (
  seed: u32,
  reader: Reader,
  is_csv: Bool,
) with scenarios {
  // The last variety is never measured, and the last trait has too few plots to settle.
  var made = on_hills(scatter(seed, 30, 8, 10))
  for at, edit plot in made {
    if plot.variety == 7 { plot.values.fill(none) }
    if at > 1 { plot.values[9] = none }
  }

  with_tool(() => {
    write_records(made, reader)
    traits = table_of("traits made.csv", is_csv)
    expect traits.size == 11 and traits[0][1..3] == ["plots", "hills"]
    for column, row in traits[1..] {
      expect row[1..3] == plots_and_hills(made, plot => plot.values[column] is not none)
    }

    for row in table_of("estimates made.csv", is_csv) {
      if row.is_empty() { continue }
      expect row[3..5]
        == if row[0] == "trait" {
          ["plots", "hills"]
        } else {
          plots_and_hills(made, plot => {
            plot.values[column_of(row[0])] is not none
              and ["v{plot.variety}", "b{plot.block}", "y{plot.year}"].has(row[2])
          })
        }
    }

    write_file("goals.csv", goals_for([8, 9, 0]))
    rows = table_of("shortlist made.csv goals.csv --plots 9", is_csv)
    first = rows.find_where(row => row.first() == "rank") else return
    expect rows[first][3..6] == ["plots", "hills", "reliability"]
    used = [8, 9, 0].filter(column => rows[first].has("t{column}"))
    for row in rows[first + 1..][..Set.of(made.map(plot => plot.variety)).size] {
      expect row[3..5] == plots_and_hills(made, plot => {
        row[1] == "v{plot.variety}" and used.any(column => plot.values[column] is not none)
      })
    }
  })
}

// Follows README.md's advice for a flood that hit one block in one year.
fn with_flood(records: Str, block: Str, year: Str) -> Text {
  var rows = csv.rows(records, ',')
  block_at = rows[0].find("block") else panic("there's a column for it")
  year_at = rows[0].find("year") else panic("there's a column for it")
  for edit row in rows {
    if row[block_at] == block and row[year_at] == year { row[year_at].add("-flood") }
  }

  rows.map(row => row.join(",")).join("\n")
}

test "the advice for a flood keeps each plant one hill" with scenarios {
  records = with_flood(example_hills, "river", "2025")
  for row in [records.lines()[2], records.lines()[17]] { expect readme.contains("    {row}\n") }
  with_tool(() => {
    expect traits_of(records) == printed("""
      trait,plots,hills,average,repeats,repeatability,spot,fit
      yield,39,15,1.726,4,0.41,0.47,settled
      alpha,38,14,8.67,3,0.80,0.00,settled
      linalool,14,14,0.722,4,0.82,,settled
      thiols,10,5,,,,,not settled: too few repeat hills to tell merit from soil
      """)
    expect run_command("estimates made.csv --trait yield --csv").stdout
      .contains("yield,variety,S3,3,1,0.206,1.931,37%")
  })
}

test "with a flooded block's year renamed, no plant moves and no flood counts as merit" (
  seed: u32,
  has_hills: Bool,
) {
  scattered = scatter(seed, 40, 8, 3)
  dry = if has_hills { with_spots(scattered, seed) } else { scattered }
  (block, year) = (dry[0].block, dry[0].year)
  var wet = copy dry
  for edit plot in wet {
    if (plot.block, plot.year) != (block, year) { continue }
    for edit value in plot.values { value = value.map(number => number - 16.0) }
  }

  books = [dry, wet].map(made => parse(with_flood(as_csv(made), "b{block}", "y{year}")))
  expect books[1].hill_of == parse(as_csv(dry)).hill_of

  fits = books.map(book => fit_traits(book, 50, :merits))
  for column, fit in fits[0] {
    :settled(expected) = fit.outcome else continue
    :settled(found) = fits[1][column].outcome else panic("a flood doesn't unsettle a trait")
    for variety, merit in expected.merits.list() {
      moved = (found.merits.get(variety)?.effect else 0.0) - (merit?.effect else 0.0)
      expect moved.abs() <= 1e-6 * expected.plot_spread
    }
  }
}
