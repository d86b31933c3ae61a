// Trials whose likelihood has two peaks, or is level at a repeatability of 0.
import server/scenarios { CommandResult, run_command, write_file }
import ../main { printed, shortlist_of, traits_of, with_tool }

const traits_header = "trait,plots,average,repeats,repeatability,fit"

// The likelihood is exactly level at a repeatability of 0, and falls from there. With 64 blocks,
// the quick fit used to find a ratio just above zero.
test "a goal that's on the very edge of counting is left out by the quick fit and the first"
    with scenarios {
  var text = "variety,block,year,oil,yield\n"
  for b in 0..64 {
    text.add("check,b{b},1,{Int(b == 0)},{b % 3}\nv{b % 2},b{b},1,0,{4 * (b % 2) + b % 5}\n")
    text.add("s{b},b{b},1,0,{b % 11}\n")
  }

  command = "shortlist edge.csv goals.csv --plots 9 --csv{each("", " --rounds 29")}"
  with_tool(() => {
    write_file("edge.csv", text)
    write_file("goals.csv", "trait,want,weight\nyield,more,1\n")
    without = run_command(command)
    expect without.exit_code == 0 and without.stderr == ""

    write_file("goals.csv", "trait,want,weight\noil,more,1\nyield,more,1\n")
    expect run_command(command) == CommandResult {
      stdout: without.stdout,
      stderr: "hops: oil is left out: varieties don't differ in it by more than noise\n",
    }
  })
}

// Myrcene's likelihood peaks at 0.99, but is 77 times as high at 0.
const agreeing_repeats = """
  variety,block,year,myrcene,alpha
  Cascade,b1,2026,13,7.1
  Cascade,b2,2026,34,7.9
  Nugget,b1,2026,15,12.4
  Nugget,b2,2026,39,12.6
  S1,b1,2026,19,9.0
  S2,b1,2026,38,6.2
  S3,b1,2026,36,8.1
  S4,b2,2026,10,13.5
  S5,b2,2026,19,11.2
  S6,b1,2026,34,7.7
  S7,b2,2026,10,12.9
  S8,b1,2026,33,10.3
  S9,b2,2026,16,9.4
  S10,b2,2026,16,5.8
  """

test "two repeats that happen to agree don't make single plots look proven" with scenarios {
  left_out = "hops: myrcene is left out: varieties don't differ in it by more than noise\n"
  with_tool(() => {
    expect traits_of(agreeing_repeats)
      == printed("{traits_header}\nmyrcene,14,23.7,1,0.00,settled\nalpha,14,9.51,1,0.99,settled")

    expect shortlist_of(agreeing_repeats, "--plots 8 --csv", "myrcene,more,1") == CommandResult {
      exit_code: 1,
      stderr: "{left_out}hops: no goal is left to rank the varieties by\n",
    }

    expected = printed("""
      rank,variety,score,plots,reliability,grow,verdict,alpha,alpha plots
      1,S4,1.473,1,90%,2,promising,13.16,1
      2,S7,1.235,1,90%,2,promising,12.57,1
      3,Nugget,1.196,2,91%,2,promising,12.48,2
      4,S5,0.560,1,90%,2,promising,10.90,1
      5,S8,0.426,1,90%,,promising,10.57,1
      "6","S1","-0.090","1","90%","","not above average","9.28","1"
      "7","S9","-0.155","1","90%","","not above average","9.12","1"
      "8","S3","-0.448","1","90%","","not above average","8.40","1"
      "9","S6","-0.606","1","90%","","not above average","8.00","1"
      "10","Cascade","-0.803","2","91%","","not above average","7.51","2"
      "11","S2","-1.202","1","90%","","not above average","6.53","1"
      "12","S10","-1.584","1","90%","","not above average","5.58","1"
      """)
    expect shortlist_of(agreeing_repeats, "--plots 8 --csv", "myrcene,more,3\nalpha,more,1")
      == CommandResult { ..expected, stderr: left_out }
  })
}

// The likelihood peaks at 0.99, but is higher at 0.12.
const thin_nursery = """
  variety,block,year,myrcene
  Cascade,b1,2026,37
  Cascade,b2,2026,27
  Nugget,b1,2026,22
  Nugget,b2,2026,10
  S1,b2,2026,38
  S2,b1,2026,20
  S3,b2,2026,22
  S4,b1,2026,28
  S5,b1,2026,31
  S6,b1,2026,16
  S7,b1,2026,18
  S8,b2,2026,28
  S9,b2,2026,38
  S10,b1,2026,20
  """

test "at the higher of two peaks, the leaders need more plots" with scenarios {
  with_tool(() => {
    expect shortlist_of(thin_nursery, "--plots 8 --csv", "myrcene,more,1") == printed("""
      rank,variety,score,plots,reliability,grow,verdict,myrcene,myrcene plots
      1,Cascade,0.448,2,18%,4,"promising, needs more plots",26.75,2
      2,S1,0.433,1,10%,4,"promising, needs more plots",26.71,1
      3,S9,0.433,1,10%,,"promising, needs more plots",26.71,1
      4,S5,0.263,1,10%,,"promising, needs more plots",26.20,1
      5,S4,0.146,1,10%,,"promising, needs more plots",25.84,1
      6,S8,0.042,1,10%,,"promising, needs more plots",25.53,1
      "7","S10","-0.167","1","10%","","not above average","24.90","1"
      "8","S2","-0.167","1","10%","","not above average","24.90","1"
      "9","S3","-0.192","1","10%","","not above average","24.83","1"
      "10","S7","-0.245","1","10%","","not above average","24.67","1"
      "11","S6","-0.323","1","10%","","not above average","24.43","1"
      "12","Nugget","-0.671","2","18%","","not above average","23.39","2"
      """)
  })
}

test "two alike checks with 200 plots each don't cost the shortlist" with scenarios {
  checks = ["Cascade", "Nugget"].map(name => "{name},b1,2026,18\n{name},b1,2026,22\n".repeat(100))
  records = "variety,block,year,yield\n{checks.join("")}S1,b1,2026,26\nS2,b1,2026,14\n"
  with_tool(() => {
    expect shortlist_of(records, "--plots 8 --csv", "yield,more,1") == printed("""
      rank,variety,score,plots,reliability,grow,verdict,yield,yield plots
      1,S1,1.164,1,63%,4,"promising, needs more plots",24.88,1
      2,Cascade,0.000,200,72%,,not above average,20.00,200
      3,Nugget,0.000,200,72%,,not above average,20.00,200
      "4","S2","-1.164","1","63%","","not above average","15.12","1"
      """)
  })
}

// Cascade's and Nugget's yields in each of 64 blocks.
const check_yields = """
  29 28 33 34 27 30 33 34 29 31 26 24 22 22 31 33 32 28 37 36 23 25 27 30 27 27 31 34 30 29 25 27
  30 32 28 30 25 24 40 37 31 26 28 31 27 24 32 30 36 35 30 29 26 21 24 26 30 27 25 32 36 33 35 34
  35 32 31 34 31 29 35 33 34 34 32 27 27 27 29 30 33 33 33 31 28 27 34 32 32 34 23 27 29 28 31 32
  30 34 34 32 33 39 33 28 28 29 32 33 29 28 28 29 34 33 26 24 25 32 35 29 28 33 35 34 29 30 30 29
  """

test "two alike checks in 64 blocks don't hide the seedlings, in the quick fit or the first"
    with scenarios {
  var records = "variety,block,year,yield\n"
  for at, value in check_yields.words().list() {
    records.add("{["Cascade", "Nugget"][at % 2]},b{1 + at / 2},2026,{value}\n")
  }

  records.add("S1,b5,2026,26\nS2,b39,2026,27\nS3,b15,2026,38\nS4,b6,2026,19\n")
  rounds = each(50, 29)
  with_tool(() => {
    expect traits_of(records, rounds) == printed("{traits_header}\nyield,132,29.86,63,0.79,settled")
  })
}

// The likelihood has two peaks, and the search climbs the higher.
const lucky_nursery = """
  variety,block,year,myrcene
  Cascade,b1,2026,21
  Cascade,b2,2026,21
  Cascade,b3,2026,36
  Nugget,b1,2026,20
  Nugget,b2,2026,20
  Nugget,b3,2026,32
  S1,b1,2026,13
  S2,b3,2026,10
  S3,b2,2026,17
  S4,b3,2026,40
  S5,b1,2026,31
  S6,b2,2026,25
  S7,b2,2026,12
  S8,b2,2026,40
  """

test "a trait that's on the higher of two peaks stays there" with scenarios {
  with_tool(() => {
    expect traits_of(lucky_nursery) == printed("{traits_header}\nmyrcene,14,24.1,2,0.99,settled")
  })
}

// Each trait has one peak where the varieties differ, and one where their hills do.
const two_peaks = """
  variety,block,hill,year,myrcene,humulene
  Cascade,b1,h1,2025,44,32
  Cascade,b1,h1,2026,44,36
  Cascade,b2,h1,2025,41,36
  Cascade,b2,h1,2026,40,36
  Nugget,b1,h2,2025,30,29
  Nugget,b1,h2,2026,37,32
  Nugget,b2,h2,2025,32,29
  Nugget,b2,h2,2026,30,33
  S1,b2,h3,2025,43,26
  S1,b2,h3,2026,46,22
  S2,b1,h3,2025,22,17
  S2,b1,h3,2026,18,19
  S3,b2,h4,2025,42,33
  S3,b2,h4,2026,48,38
  S4,b1,h4,2025,30,41
  S4,b1,h4,2026,31,42
  S5,b2,h5,2025,52,36
  S5,b2,h5,2026,48,37
  S6,b1,h5,2025,18,46
  S6,b1,h5,2026,21,48
  S7,b2,h6,2025,40,25
  S7,b2,h6,2026,40,32
  S8,b1,h6,2025,35,42
  S8,b1,h6,2026,30,45
  """

test "with hills, each trait is fitted at the higher of its two peaks" with scenarios {
  with_tool(() => {
    expect traits_of(two_peaks) == printed("""
      trait,plots,hills,average,repeats,repeatability,spot,fit
      myrcene,24,12,35.92,1,0.00,0.89,settled
      humulene,24,12,34.02,1,0.96,0.00,settled
      """)
  })
}
