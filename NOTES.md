# Notes

## Rules that must always hold
1. A measurement that I didn't take is never treated as zero.
2. Every estimate shows exactly how many plots it rests on, and how many different hills those came
   from, if the trial has hills.
3. A trait that didn't settle has no say in the shortlist.
4. The shortlist never uses more plots than I have.
5. Each trait's fit matches the plain version, however large the trial: its effects to a millionth of
   the range of its measurements, and its repeatability, spot and reliabilities to a millionth.
6. Good soil or a lucky year doesn't make a variety look better.
7. A settled trait has no other repeatability that's clearly likelier than the one I'm shown, which
   means 1.1 times as likely or more. With hills, that goes for any pair of repeatability and spot.
8. A hill's own soil isn't merit. However often it's harvested, a variety on one hill is never more
   reliable than repeatability / (repeatability + spot), before rounding.
9. No shortlist leaves out a check that I named, and naming one changes no variety's score, rank or
   reliability.
10. A warning changes no result.
11. Ditto marks never cost me a harvest, and a header never counts as one.

## Other rules
These are the ones that neither SPEC.md nor README.md gives.

### Reading
- **Names** are trimmed of anything invisible, in both files and in options. A no-break space in one is a
  space, and an accent may be typed either way. Capitals matter in traits and plot labels, and not in the
  headings that the program looks for. In telling two spellings apart, only A to Z count as capitals and
  only whole names as numbers, so `É` and `é` are two names, and so are `S7` and `S07`. Two spellings of a
  hill's label in one block are refused whatever their varieties and years. The message has both
  spellings, and the line where the second first appears.
- **`NA`** is a missing cell in every column. So a row whose variety, block, hill or year is `NA` is
  refused, and a real block of that name has to be renamed.
- A **number** beyond ±1e300 is refused, even in a trait that wasn't asked for.
- A **line break** is an LF or a CR. A label can't have one even at an end, but a heading, a measurement or
  a goal's note may. Two bare ditto marks that join lines are refused in either file, header included. They
  show as a row that spans lines, and has a cell with a comma at one end and a comma or a line break at the
  other, so a real cell like that is refused too. Below the header, any mistake in a row that spans
  lines is reported where the row starts.
- A **repeated header** is a row whose labels include `variety`, `block` and `year`, in any capitals, and in
  their own columns or each other's.
- A trait may have only one **goal**, whose weight is above zero.
- **Wild measurements** are looked for in every trait by `traits`, in those that are asked for by
  `estimates`, and in every goal's by `shortlist`, settled or not. Each is named once on standard error,
  with its variety, block and year, after the files have been read and ahead of any other message. They
  come in the order of the traits, and a value is shown as a number, so `2.940` is 2.94. A gap of exactly
  three ranges isn't wild, so for decimals' sake it has to pass that by 2e-15 of the trait's largest size.

### Fitting
- A trait **doesn't settle** if it was never measured, if no two varieties can be compared apart from
  their blocks and years, if it has no repeats, if only blocks and years vary, or if the rounds run out.
  "Too few repeat hills" is only given as the reason if the trait could be fitted without its hills.
- A trait is fitted at the **highest peak** of its restricted likelihood, in every command and fit, and
  whatever other traits the file has. Two peaks are no reason to call it unsettled. Repeatability and spot
  may be 0, and together reach 0.9999 in a trait with no noise. Of peaks that are equally likely to a
  millionth, the lower repeatability is taken, and then the lower spot. A survey may miss a peak that's
  less than 1.1 times as likely as the one that's shown, but only one like these:
  - Without a spot, it has another peak or a dip within 2% in 1 + n × ratio, where n is the most plots of
    any variety, and the ratio is repeatability / (1 - repeatability).
  - With a spot, it's so near where a search began or ended that moving there changes the variance of no
    comparison between plots by more than about 0.2%.
- **`--rounds`** limits each search by itself, and a survey's probes don't count, nor does measuring the
  curvature. A trait is still moving if its first search runs out, whichever peak that was heading for, or
  if the search for a higher peak does. With hills, a search starts from any place that's as likely as the
  best peak so far, and each has to end in time. With 64 or more blocks and years, a last printed digit can
  differ between a `--rounds` below 30 and one of 30 or more, since they use different fits.
- **Near a repeatability of 0,** whether it's exactly 0 never depends on which fit ran, since the quick fit
  leaves that to the first. With a spot, a merit that would make no variety a ten-millionth reliable may be
  taken as 0.
- If **blocks and years** can't be told apart, as when each block has one year, their effects aren't
  shown. Merits don't depend on the split.

### The shortlist and the tables
- In a **score**, a goal that wasn't measured on a variety counts as average, and lowers the score's
  reliability. A score's `plots` and `hills` are those on which any goal that's used was measured. Its
  reliability includes doubt about the average itself, so with n varieties it can't exceed 1 - 1/n.
- The **ranking** compares scores to three places, and reliabilities in whole percents. A tie goes to the
  more reliable variety, and then by name. A variety with no measurement for any goal is listed last, and
  only shortlisted if it's a check.
- A **check** that's named twice is grown once, and the closing line counts the checks and their plots. An
  unknown check is a bad option, which is reported after any mistake in the files. Too few plots for the
  checks is one too, and its message says how many they need. If no goal can be used there's no shortlist,
  not even one of just the checks.
- With **hills**, `estimates` and the ranking have `hills` after `plots`. The table of goals has neither
  `hills` nor `spot`.
- **`--csv`** puts a `'` before what could run as a formula, and adds no other mark to a name.
- **`estimates`** prints as it goes, eight traits at a time. A trait that's left out is named on standard
  error just ahead of its eight.
