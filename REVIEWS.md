# Reviews

## 2027-01-09, after check varieties

### Bug: with hills, README.md's advice for a flood turns a hill's own soil into merit
README.md says that if a flood or a frost hit one block, you should "give that block another name in
that year". In a trial with a `hill` column, each plant in that block then counts as two hills, with
no warning. The program does follow its definition of a hill, so it's the advice and the definition
together that break rules 2, 3 and 8 of NOTES.md.

**Input:** the example with hills, and a flood in `river` in 2025.

    sed -E 's/,river,([0-9]+),2025,/,river-flood,\1,2025,/' examples/hills.csv > tmp/flood.csv
    tmp/main traits tmp/flood.csv
    tmp/main estimates tmp/flood.csv --trait yield
    tmp/main shortlist tmp/flood.csv examples/goals.csv --plots 8

**The right answer** keeps the same hills, since no plant moved, and gives `river` in 2025 an effect of
its own. Yield's shares and reliability below are from a separate fit of that model. Thiols was only
measured in `river`, so the new name tells it nothing that the year didn't, and its answer can't change.

| | Right | What the program did |
|-|-|-|
| Yield's hills | 15 | 20 |
| Yield's repeatability and spot | 0.41 and 0.46 | 0.55 and 0.36 |
| S3's yield, from one plant | 1 hill, 37% reliable | 2 hills, 60% reliable |
| Thiols | not settled: too few repeat hills | settled at 0.65, and used in the shortlist |

It's worse in a nursery. I made one of 4 blocks and 3 years, with 3 checks and 50 one-hill seedlings in
each block, shares of 0.3 merit, 0.4 spot and 0.3 noise, and one block renamed in one year. The right
answer is a repeatability of 0.38 and a spot of 0.37, with every seedling 45% reliable. The program
showed 0.64 and 0.12, called the seedlings 75% to 80% reliable, even in the dry blocks, and passed 100
of the 200 as needing no more plots. Five other draws showed repeatabilities of 0.52 to 0.62, against
0.01 to 0.40 with no flood.

### Gaps that could hurt, for the owner to decide
README.md or NOTES.md gives the rule behind each of these. None gets a warning.
1. **Rows pasted twice count twice,** if there are no `plot` or `hill` labels. With the rows of
   examples/trial.csv doubled, thiols settles at 1.00 and gets a say, and S-101 no longer needs more plots.
2. **A slip in a name makes a new variety or hill.** With `cascade` for `Cascade` in the `ridge` rows of
   examples/trial.csv, `--plots 8 --check Cascade` grows both, one as a promising seedling. With `04`
   for `4` in S3's 2025 row of examples/hills.csv, its yield goes from 36% reliable to 53%.
3. **Under any other heading, the hills are a trait.** With `hill no` in examples/hills.csv, a shortlist
   for yield counts soil as merit: S3 goes from 36% reliable to 74%, and needs no more plots.
4. **Hills with thousands of blocks take many minutes.** I stopped `traits` after 500 s on
   `test/make_field_book.py 1500 8 3000 hills`, which has just eight traits.

### What else I tried, with no bug found
- **The fits:** about 17,000 small trials, most with hills, against a separate dense fit, for peaks, merits,
  reliabilities and counts. Of the differences, nearly all were peaks that my fit had missed, and the 12
  others that I looked into were my fit's error too. No panic, stall or "still moving" in 7,000 more, or
  in 1,000 of up to 15,000 varieties with awkward traits: 0 or 1, one outlier, no noise, 98% gaps, dates.
- **Reading and writing:** 7,000 trials through both readers, with odd names, number formats, quotes,
  column orders, CR LF and a byte-order mark. Those with 70 or 100 blocks went through both fits too.
- **Checks:** 4,000 of those shortlists against the ticket's rules, with repeated names and accents typed
  either way. By hand: unknown, empty and `NA` names, too few plots, and the largest numbers.
- **Files:** empty, cut short, joined to itself, not UTF-8, piped, linked, replaced or cut while being
  read, the program's own output, and a full disk. Both ten-year field books take about README.md's times.
