# Reviews

## 2027-01-09, a second look

The flood bug in the review below is still there. This one found one more, which few trials can meet.

### Bug: if every trait's heading is a number, a repeated header is read as a plot
A lab may head its unnamed peaks with their retention indices. If such a sheet for each year is joined
into one file, the later headers count as measurements, with no warning and exit code 0. One heading
that's a word, such as `yield`, is enough to get the file refused.

**Input:** the example's three years, joined, with numbers for its traits' names.

    for y in 2024 2025 2026; do
      echo variety,block,year,987,1024,1098,1420; grep ",$y," examples/trial.csv
    done > tmp/joined.csv
    printf 'trait,want,weight\n987,more,3\n1024,more,1\n1098,more,2\n1420,more,1\n' > tmp/goals.csv
    tmp/main traits tmp/joined.csv
    tmp/main shortlist tmp/joined.csv tmp/goals.csv --plots 8

**The right answer** is to refuse line 12, as it does when a heading is a word, or else to give the
example's own results. A header isn't a harvest, so it can't add a plot (rule 2 of NOTES.md), or be
the repeat that lets a trait settle (rule 3).

| | The example's results | What the program did |
|-|-|-|
| Plots and average of 987, which is yield | 32 and 2.101 | 34 and 60.036 |
| S-101's expected 987, measured at 1.71 to 3.49 | 2.309 | 60.249 |
| 1420, which is thiols | not settled: too few repeat plots | settled at 1.00, and used in the shortlist |
| Third in the ranking | S-103 | S-201 |
| Sixth in the ranking | S-203 | a variety called `variety` |

### More gaps that could hurt, for the owner to decide
Each follows from a rule in README.md or NOTES.md, or from CSV's own. None gets a warning.
1. **Goals that pull against each other look far too reliable,** since traits are taken as independent.
   I asked for more oil and less myrcene, with merits correlated at 0.9, on 500 varieties of two plots
   each. In three draws, scores were called 78% to 81% reliable, so none needed more plots. Against the
   true merits they were 27% to 37% reliable.
2. **Soil that neighboring hills share counts as merit.** I planted 400 seedlings on two hills each, side
   by side, with neighbors' spots correlated at 0.8. A true repeatability of 0.30 showed as 0.58 to 0.65,
   and seedlings that were 39% to 48% reliable were called 84% to 88%.
3. **A lost decimal point can pass as a perfect trait.** With `294` for S-201's `2.94` in
   examples/trial.csv, yield's repeatability goes from 0.28 to 1.00. S-201 comes first, S-101 no longer
   needs more plots, and every other variety falls below average.
4. **A goal at a repeatability of 0.00 may count in full, or not at all.** With `0.29` for the first yield
   in examples/trial.csv, yield is left out, S-101 is 80% reliable, and `--plots 8` keeps three
   varieties. With `0.30`, yield still shows 0.00 but is used, S-101 is 29% reliable, and it keeps two.
5. **With no spare harvests, one hill's harvests count as separate plots.** I measured new seedlings in
   each of five years, once on each of two hills, and one reference hill in all five. That one hill was
   called 65% reliable, and the two-hill seedlings 43%. Rule 8 can't limit it, since the spot is blank.
6. **Two ditto marks join two rows.** With a bare `"` for `Cascade` on lines 3 and 4 of
   examples/trial.csv, line 3 becomes part of a name. Yield has 31 plots, Cascade has 7 of its 9, and
   S-103 is grown in place of S-202.
7. **Naming each block anew every year takes minutes,** even without hills. With the year added to the
   blocks' names in the ten-year field book, `traits` took 266 s on its first eight traits, which
   otherwise take under 0.1 s. README.md gives that time for 3,000 blocks, but not this way to get there.

### What else I tried, with no bug found
- **Row order, column order and the choice of fit:** 8,700 trials of 11 traits, each fitted as it was,
  shuffled, and with `--rounds 29`. They had chains of blocks, islands, no checks, a year to each block,
  one block or year, or up to 100 years, and four in ten had hills. All agreed but for last digits. So
  did both fits on the ten-year field book, with its checks removed, confined to one block or multiplied.
- **Scores:** 1,500 balanced trials with up to 19 goals, in units from 1e-9 to 1e13, against scores and
  reliabilities worked out from the analysis of variance.
- **`--rounds`:** nine limits from 1 to 29 on 400 trials. A trait that was shown had its final answer,
  and stayed settled with more rounds.
- **Nurseries with hills:** up to 15,000 seedlings with one repeat hill. Each settled within a second.
- **The 200 MB field book:** all in quotes, with spaces, accents, a blank first line, a cell that spans
  lines or a late mistake, and with 800 goals. Also line ends on either side of the quick reader's pieces.
- **Small files:** lone CRs, repeated headings, 21 odd ways to write a cell, and short or long goal rows.
- **Running it:** Ctrl-C and other signals, a reader or a writer that waits two minutes, a pipe that
  doesn't block, closed or full outputs, one core, and arguments that aren't UTF-8.

## 2027-01-09, after check varieties

### Bug: with hills, README.md's advice for a flood turns a hill's own soil into merit
README.md says that if a flood or a frost hit one block, you should "give that block another name in
that year". In a trial with a `hill` column, each plant in that block then counts as two hills, with
no warning. The program does follow its definition of a hill, so it's the advice and the definition
together that break rules 2, 3 and 8 of NOTES.md.

**Input:** the example with hills, and a flood in `river` in 2025.

    sed -E 's/,river,([0-9]+),2025,/,river-flood,\1,2025,/' examples/hills.csv > tmp/flood.csv
    tmp/main traits tmp/flood.csv
    tmp/main estimates tmp/flood.csv --trait yield
    tmp/main shortlist tmp/flood.csv examples/goals.csv --plots 8

**The right answer** keeps the same hills, since no plant moved, and gives `river` in 2025 an effect of
its own. Yield's shares and reliability below are from a separate fit of that model. Thiols was only
measured in `river`, so the new name tells it nothing that the year didn't, and its answer can't change.

| | Right | What the program did |
|-|-|-|
| Yield's hills | 15 | 20 |
| Yield's repeatability and spot | 0.41 and 0.46 | 0.55 and 0.36 |
| S3's yield, from one plant | 1 hill, 37% reliable | 2 hills, 60% reliable |
| Thiols | not settled: too few repeat hills | settled at 0.65, and used in the shortlist |

It's worse in a nursery. I made one of 4 blocks and 3 years, with 3 checks and 50 one-hill seedlings in
each block, shares of 0.3 merit, 0.4 spot and 0.3 noise, and one block renamed in one year. The right
answer is a repeatability of 0.38 and a spot of 0.37, with every seedling 45% reliable. The program
showed 0.64 and 0.12, called the seedlings 75% to 80% reliable, even in the dry blocks, and passed 100
of the 200 as needing no more plots. Five other draws showed repeatabilities of 0.52 to 0.62, against
0.01 to 0.40 with no flood.

### Gaps that could hurt, for the owner to decide
README.md or NOTES.md gives the rule behind each of these. None gets a warning.
1. **Rows pasted twice count twice,** if there are no `plot` or `hill` labels. With the rows of
   examples/trial.csv doubled, thiols settles at 1.00 and gets a say, and S-101 no longer needs more plots.
2. **A slip in a name makes a new variety or hill.** With `cascade` for `Cascade` in the `ridge` rows of
   examples/trial.csv, `--plots 8 --check Cascade` grows both, one as a promising seedling. With `04`
   for `4` in S3's 2025 row of examples/hills.csv, its yield goes from 36% reliable to 53%.
3. **Under any other heading, the hills are a trait.** With `hill no` in examples/hills.csv, a shortlist
   for yield counts soil as merit: S3 goes from 36% reliable to 74%, and needs no more plots.
4. **Hills with thousands of blocks take many minutes.** I stopped `traits` after 500 s on
   `test/make_field_book.py 1500 8 3000 hills`, which has just eight traits.

### What else I tried, with no bug found
- **The fits:** about 17,000 small trials, most with hills, against a separate dense fit, for peaks, merits,
  reliabilities and counts. Of the differences, nearly all were peaks that my fit had missed, and the 12
  others that I looked into were my fit's error too. No panic, stall or "still moving" in 7,000 more, or
  in 1,000 of up to 15,000 varieties with awkward traits: 0 or 1, one outlier, no noise, 98% gaps, dates.
- **Reading and writing:** 7,000 trials through both readers, with odd names, number formats, quotes,
  column orders, CR LF and a byte-order mark. Those with 70 or 100 blocks went through both fits too.
- **Checks:** 4,000 of those shortlists against the ticket's rules, with repeated names and accents typed
  either way. By hand: unknown, empty and `NA` names, too few plots, and the largest numbers.
- **Files:** empty, cut short, joined to itself, not UTF-8, piped, linked, replaced or cut while being
  read, the program's own output, and a full disk. Both ten-year field books take about README.md's times.
