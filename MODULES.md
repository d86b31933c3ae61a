# A map of the code
All of it is in src/. Each file begins by saying what it does, and README.md's "How it works" explains the fits.

A command reads the trial, fits its traits, and prints tables. `shortlist` also ranks the varieties and
shares out the plots. Start at `run` in main.stet.

## Words
- A **group** is eight traits that are fitted together, and a **lane** is one trait's place in it.
- A trait's **position** is its place among the header's traits. Its **column** is its place in a `Trial`,
  which holds only the traits that were asked for.
- A **level** is a block or a year.
- A **ratio** is the variance of merit, or of spot, over that of noise.
- A **search** or a **climb** finds one peak of the likelihood, and a **survey** looks for a higher one.

## Reading
| Module | What it does |
|-|-|
| sheet | Splits either CSV file into cells, and reads a name |
| header | Finds the trial's labels and traits |
| row_rules | Says why a row of the trial is refused |
| source | Opens the trial, and runs the quick reader over its pieces |
| scan, numbers | The quick reader's work on a line, and on its numbers |
| plain_reader | Reads whatever the quick reader gives up on |
| trial, and its part builder | The trial, and how it's put together from rows |
| measurements, shelf_model | How the measurements are stored, and the terms for claims about that |
| goals | Reads the goals |
| wild | Finds wild measurements |

## Fitting
A trait gets the fit with hills, else the quick fit, else the first fit.

| Module | What it does |
|-|-|
| fitting | Shares the groups among the cores, and chooses each trait's fit |
| results | What a fit yields |
| analysis | Decides whether a trait can be fitted, for all three fits |
| layout | Where each variety grew |
| lanes, matrix | Vectors and matrices with a trait in each lane |

| The first fit | What it does |
|-|-|
| first_fit | Runs the rounds, for any trait |
| tally, groundwork | What's worked out before the rounds. The fit with hills uses these too |
| equations | One round |
| search, survey, ceiling | Find the highest peak. The quick fit uses these too |

| The quick fit | What it does |
|-|-|
| quick_fit | Runs the rounds, for a trial with many blocks and years |
| design, pools | Arrange the plots, and reduce them to sparse matrices |
| solver, and its part appraiser | One round, and then each variety's merit and reliability |
| inverse | Inverts a large matrix |

| The fit with hills | What it does |
|-|-|
| hill_fit | Runs the rounds, for a trait with spare harvests |
| hill_tally, hill_outline | What's worked out before the rounds |
| hill_equations | One round |
| ratios | The range that's searched |
| climb, hill_survey, hill_ceiling | Find the highest peak |

## Choosing and printing
| Module | What it does |
|-|-|
| main | The command line, and all of the printing |
| ranking | Scores and ranks the varieties |
| shortlist | Gives them their verdicts and their plots |
| hills | Counts the hills behind an estimate |
| report | The tables of traits and of goals, and the messages |
| estimates_table, estimates_csv | The table of estimates, and a quick way to write it as CSV |
| ranking_table | The table of varieties |
| tables, columns, digits | Lay out a table by rows or by columns, and write numbers |
| page, outbox | Hold what each core has to print, and put it in order |

## Tests
x.tests tests x.stet. These have no module of their own.

| File | What it holds |
|-|-|
| commands/ | Tests of whole commands, by topic, whose helpers are in main.tests |
| plain, plain_hills, likelihood | The plain versions that the fits are compared with, which share no code with them |
| made_up, fit_helpers | Generated trials, and what the fits' tests share |

The scripts in test/ run the built program on large trials, and those in slow/ on the largest.
