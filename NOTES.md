# Notes

## Rules that must always hold
1. A measurement that I didn't take is never treated as zero.
2. Every estimate shows exactly how many plots it rests on, and how many different hills those came
   from, if the trial has hills.
3. A trait that didn't settle has no say in the shortlist.
4. The shortlist never uses more plots than I have.
5. Each trait's fit matches the plain version, however large the trial: its effects to a millionth of
   the range of its measurements, and its repeatability, spot and reliabilities to a millionth.
6. Good soil or a lucky year doesn't make a variety look better.
7. A settled trait has no other repeatability that's clearly likelier than the one I'm shown, which
   means 1.1 times as likely or more. With hills, that goes for any pair of repeatability and spot.
8. A hill's own soil isn't merit. However often it's harvested, a variety on one hill is never more
   reliable than repeatability / (repeatability + spot), before rounding.
9. No shortlist leaves out a check that I named.
10. Naming a check changes no variety's score, rank or reliability.
11. A warning changes no result.
12. Ditto marks never cost me a harvest, and a header never counts as one.

## Other rules
- A plot is one row of the trial, which is one harvest: the same plant in three years is three plots.
- A `hill` column is optional, and isn't a trait. Rows with the same block, label and variety are one
  hill. A missing label is refused, and so is the same block and label twice in a year.
- With hills, a trait is block + year + merit + spot + noise, at the highest peak of the restricted
  likelihood. Merit's and spot's shares may be 0, and noise's is at least 0.0001. Of equally high
  peaks, the lower repeatability is taken, and then the lower spot.
- A trait's spare harvests are the plots that are left once every hill and year has an effect of its
  own. They don't count as `repeats`. With none, the trait is fitted as if the trial had no hills,
  and its spot is blank.
- With hills, `traits`, `estimates` and the ranking have `hills` after `plots`, and `traits` has
  `spot`. A score's `hills` are those of its `plots`. The table of goals has neither column.
- `--plots` counts plots, and not varieties. So `--plots 20` keeps at most ten varieties at the
  default two plots each.
- A goal asks for more or for less, and never for a target such as 12% alpha acids.
- Promising is a score above the average variety's. One needs more plots if its score is under 70%
  reliable, which an option can change.
- A year adds the same to every block. README.md says what to do about a flood in one.
- `--csv` only puts a `'` before what could run as a formula, and adds no other mark to a name.
- There's no limit on blocks.
- In a score, a goal that wasn't measured on a variety counts as average, and lowers the score's
  reliability. A variety with no measurement for any goal is listed last, and only shortlisted if
  it's a check.
- A `--check` is read like a variety's name in the trial, and naming one twice is naming it once. A
  name that isn't one of the trial's varieties is a bad option, which is reported after any mistake
  in the files.
- A check gets exactly `--each` plots and the verdict `check`, and its row doesn't move. The other
  varieties share what's left, going down the ranking and passing over the checks. The closing line
  counts the checks and their plots.
- If no goal can be used there's no shortlist, not even one of just the checks.
- A score's `plots` counts the variety's plots on which any goal that's used was measured.
- A score's reliability treats the goals' traits as independent. It includes doubt about the
  average itself, so with n varieties it can't exceed 1 - 1/n.
- Scores are compared to three places, and reliabilities in whole percents. A tie goes to the more
  reliable variety, and then by name.
- A trait doesn't settle if it was never measured, if no two varieties can be compared apart from
  their blocks and years, if it has no repeats, if only blocks and years vary, or if the rounds run
  out. It then has no estimates. "Too few repeat hills" is only given as the reason if the trait
  could be fitted without its hills.
- Every command, both fits and the plain version choose the same peak, whatever other traits the
  file has. Two peaks are no reason to call a trait unsettled.
- `--rounds` limits each search by itself. A trait whose first search doesn't end within it is still
  moving, whichever peak that was heading for. If another peak is chosen, the search for that gets
  as many rounds again, and if they run out the trait is still moving too. With hills, a
  search starts from any place that's as likely as the best peak so far, and each has to end in time.
- A goal whose trait settled with no differences between varieties, at a repeatability of exactly 0,
  is left out too. Near 0 the first fit always decides that, so it doesn't depend on which fit ran.
  With a spot, a merit that would make no variety a ten-millionth reliable may be taken as 0.
- A trait with no noise settles at a repeatability of 0.9999, or with that shared between its
  repeatability and its spot.
- If blocks and years can't be told apart, as when each block has one year, their effects aren't
  shown. Merits don't depend on the split.
- Text such as `nd` or `<0.1` is refused, since only the breeder knows whether it means zero or
  missing. So is a number beyond ±1e300.
- `NA` is a missing cell in every column. So a row whose variety, block, hill or year is `NA` is
  refused, and a real block of that name has to be renamed.
- A `plot` label may appear once in each block and year. Without labels, like rows are separate plots.
- Names are trimmed of anything invisible. A no-break space in one is a space, and an accent may be
  typed either way. Their capitals matter in traits, plot labels and `--check`, and not in the
  headings that the program looks for.
- Two spellings of a hill's label in one block are refused whatever their varieties and years. Only
  A to Z count as capitals and only whole names as numbers, so `É` and `é` are two names, and so are
  `S7` and `S07`.
- Wild measurements are named once the files have been read, ahead of any other message, in the
  order of the traits. Each is named once, even if `--trait` repeats its trait, and even if there's
  then no shortlist. The value is shown as a number, so `2.940` is 2.94.
- A gap of exactly three ranges isn't wild. To keep that so for decimals, the gap has to pass the
  limit by 2e-15 of the trait's largest size.
- A line break is an LF or a CR. A measurement or a goal's note may still have one, as a heading may.
- Two bare ditto marks that join lines are refused in any column of either file, and in a header. They
  show as a row that spans lines, and has a cell with a comma at one end and a comma or a line break
  at the other. So a real cell like that is refused too.
- Below the header, any mistake in the quotes of a row that spans lines is reported where it starts.
- `estimates` prints as it goes, eight traits at a time. A trait that's left out is named on standard
  error just ahead of its eight.
- With 64 or more blocks and years, a last printed digit can differ between a `--rounds` below 30 and
  one of 30 or more, since they use different fits. Both keep rule 5.
