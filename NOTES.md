# Notes

## Open questions about the spec
- **What counts as a plot?** Hops are perennial, so one patch of ground may be measured for years.
  Here a plot is one row of the trial, which is one harvest: the same plant in three years is three
  plots.
- **Are the "available plots" plots or varieties?** Plots. Each variety on the shortlist takes
  several, so `--plots 20` keeps at most ten varieties at the default two plots each.
- **What are "promising", and "need more plots"?** Promising is a score above the average
  variety's. One needs more plots if its score is under 70% reliable, which an option can change.
- **Can a goal be a target, such as 12% alpha acids?** Not yet. A goal asks for more or for less.
- **If the likelihood has two peaks, must the fit be at the higher?** Today it's at the one that the
  search climbs to from the analysis of variance, as the plain version's is. On awkward made-up
  traits, 1 in 130 to 250 ends on the lower, and for 1 in 700 the other is clearly likelier. It can
  be wrong by the whole range, in either direction:
  - If the few repeats happen to agree, as they often do for scores or traces, a trait can get a
    repeatability near 1 where 0 is far likelier. Its varieties then look proven on a single plot.
  - If checks with thousands of plots happen to be alike and there are few seedlings, even a bell
    curve can get 0 where 0.8 is far likelier. Its goal is then left out.

  Scanning the whole range would take about three times the rounds, and change those traits' results.
  The scan could either take the higher peak, or call a trait with two unsettled.
- **Can a year be lucky in just one block?** Not today: a year adds the same to every block, as the
  spec's "block and year effects" suggests. So a flood or a frost in one block counts as merit or
  noise for what was harvested there. An effect for each block in each year would stop that, but it
  needs checks in all of them, and ten years would take ten times the blocks.
- **Should `--csv` protect names from a spreadsheet?** It only puts a `'` before what could run as a
  formula. Excel may turn a variety called `21-3` into a date, or `007` into 7. Marking those too
  would leave the mark in the names for any program that reads the file.
- **Should there be a limit on blocks?** There's none. A file whose `block` column holds 3,000 plot
  numbers takes most of a minute and 1 GB to say that nothing settles, and the time grows as the cube.
- **What is "within tolerance"?** See rule 5.

## Rules that must always hold
1. A measurement that I didn't take is never treated as zero.
2. Every estimate shows exactly how many plots it rests on.
3. A trait that didn't settle has no say in the shortlist.
4. The shortlist never uses more plots than I have.
5. Each trait's fit matches the plain version: its effects to a millionth of the range of its
   measurements, and its repeatability and reliabilities to a millionth.
6. Good soil or a lucky year doesn't make a variety look better.

## Other rules
- In a score, a goal that wasn't measured on a variety counts as average, and lowers the score's
  reliability. A variety with no measurement for any goal is listed last, and never shortlisted.
- A score's `plots` counts the variety's plots on which any goal that's used was measured.
- A score's reliability treats the goals' traits as independent. It includes doubt about the
  average itself, so with n varieties it can't exceed 1 - 1/n.
- Scores are compared to three places, and reliabilities in whole percents. A tie goes to the more
  reliable variety, and then by name.
- A trait doesn't settle if it was never measured, if no two varieties can be compared apart from
  their blocks and years, if it has no repeats, if only blocks and years vary, or if the rounds run
  out. It then has no estimates.
- A goal whose trait settled with no differences between varieties, at a repeatability of exactly 0,
  is left out too. Near 0 the first fit always decides that, so it doesn't depend on which fit ran.
- A trait with no noise settles at a repeatability of 0.9999.
- If blocks and years can't be told apart, as when each block has one year, their effects aren't
  shown. Merits don't depend on the split.
- Text such as `nd` or `<0.1` is refused, since only the breeder knows whether it means zero or
  missing. So is a number beyond ±1e300.
- `NA` is a missing cell in every column. So a row whose variety, block or year is `NA` is refused,
  and a real block of that name has to be renamed.
- A `plot` label may appear once in each block and year. Without labels, like rows are separate plots.
- Names are trimmed of anything invisible. A no-break space in one is a space, and an accent may be
  typed either way. Their capitals matter, except in the headings that the program looks for.
- `estimates` prints as it goes, eight traits at a time. A trait that's left out is named on standard
  error just ahead of its eight.
- With 64 or more blocks and years, a last printed digit can differ between a `--rounds` below 30 and
  one of 30 or more, since they use different fits. Both keep rule 5.
