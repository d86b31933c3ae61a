# Notes

## Open questions about the spec
- **What counts as a plot?** Hops are perennial, so one patch of ground may be measured for years.
  Here a plot is one row of the trial, which is one harvest: the same plant in three years is three
  plots.
- **Are the "available plots" plots or varieties?** Plots. Each variety on the shortlist takes
  several, so `--plots 20` keeps at most ten varieties at the default two plots each.
- **What are "promising", and "need more plots"?** Promising is a score above the average
  variety's. One needs more plots if its score is under 70% reliable, which an option can change.
- **Can a goal be a target, such as 12% alpha acids?** Not yet. A goal asks for more or for less.
- **What is "within tolerance"?** See rule 5.

## Rules that must always hold
1. A measurement that I didn't take is never treated as zero.
2. Every estimate shows exactly how many plots it rests on.
3. A trait that didn't settle has no say in the shortlist.
4. The shortlist never uses more plots than I have.
5. Each trait's fit matches the plain version: its effects to a millionth of the range of its
   measurements, and its repeatability and reliabilities to a millionth.
6. Good soil or a lucky year doesn't make a variety look better.
