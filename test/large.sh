#!/bin/sh
# Runs each command of the built program on 800 traits, 2,000 varieties and 12,000 plots.
set -eu

python3 "$(dirname "$0")/make_trial.py" 2000 800 40 > trial.csv
awk 'BEGIN { print "trait,want,weight"; for (t = 0; t < 800; t++) print "t" t ",more," 1 + t % 3 }' \
  > goals.csv

"$PROGRAM" traits trial.csv --csv > traits.csv
"$PROGRAM" estimates trial.csv --csv > estimates.csv
"$PROGRAM" shortlist trial.csv goals.csv --plots 301 --csv > shortlist.csv 2> left_out

# The number of cores makes no difference.
STET_CORES=1 "$PROGRAM" estimates trial.csv --csv | cmp - estimates.csv

python3 - <<'END'
import csv


def rows(name):
    with open(name, newline="") as file:
        reader = csv.reader(file)
        next(reader)
        yield from reader


counts = {}
for variety, block, year, *cells in rows("trial.csv"):
    measured = [cell != "" for cell in cells]
    for key in ["all", ("variety", variety), ("block", block), ("year", year)]:
        counts[key] = [a + b for a, b in zip(counts.get(key, [0] * 800), measured)]

# Every trait settles near the repeatability that it was made with.
traits = list(rows("traits.csv"))
assert len(traits) == 800
for t, (name, plots, _, _, repeatability, fit) in enumerate(traits):
    assert (name, int(plots), fit) == (f"t{t}", counts["all"][t], "settled"), name
    assert abs(float(repeatability) - t % 10 / 10) < 0.05, name

estimates = 0
for trait, kind, name, plots, *_ in rows("estimates.csv"):
    assert int(plots) == counts[kind, name][int(trait[1:])], (trait, name)
    estimates += 1
assert estimates == 800 * (2000 + 40 + 3)

ranking = list(rows("shortlist.csv"))
scores = [float(row[2]) for row in ranking]
assert len(ranking) == 2000 and scores == sorted(scores, reverse=True)
assert 300 <= sum(int(row[5]) for row in ranking if row[5]) <= 301
END
