#!/bin/sh
# Runs each command of the built program on the ten-year field book with its 19,000 hills.
set -eu

python3 "$(dirname "$0")/../test/make_field_book.py" 1500 "${TRAITS:-24}" 300 hills > book.csv
awk 'BEGIN { print "trait,want,weight"; for (t = 0; t < 20; t++) print "t" t ",more," 1 + t % 3 }' \
  > goals.csv

"$PROGRAM" traits book.csv --csv > traits
"$PROGRAM" estimates book.csv --csv > estimates
"$PROGRAM" shortlist book.csv goals.csv --plots 600 --csv > shortlist

# Neither the number of cores nor the plain reader makes any difference.
{ echo; cat book.csv; } > plain.csv
STET_CORES=1 "$PROGRAM" shortlist plain.csv goals.csv --plots 600 --csv | cmp - shortlist

python3 - <<'END'
import csv
from collections import defaultdict


def rows(name):
    with open(name, newline="") as file:
        yield from csv.DictReader(file)


# The hill of each measured plot, for the first 24 traits and for the goals together.
counted = [f"t{t}" for t in range(24)]
hills = defaultdict(list)
for row in rows("book.csv"):
    hill = row["block"], row["hill"], row["variety"]
    measured = [trait for trait in counted if row[trait] not in ("", "NA")]
    for trait in measured:
        hills[trait].append(hill)
        for kind in "variety", "block", "year":
            hills[trait, kind, row[kind]].append(hill)
    if set(measured) & set(counted[:20]):
        hills["score", row["variety"]].append(hill)


def check_counts(row, key):
    assert (int(row["plots"]), int(row["hills"])) == (len(hills[key]), len(set(hills[key]))), row


# Every trait settles near the shares that it was made with. Chance moves them by about 0.01.
most_reliable = {}
for t, row in enumerate(rows("traits")):
    merit, spot = float(row["repeatability"]), float(row["spot"])
    share = 0.05 + t % 10 / 10
    assert abs(merit - share) < 0.05 and abs(spot - (1 - share) * (t % 3) / 3) < 0.05, row
    most_reliable[row["trait"]] = (merit + 0.005) / (merit + spot) + 0.005  # with their rounding
    if row["trait"] in counted:
        check_counts(row, row["trait"])

for count, row in enumerate(rows("estimates"), 1):
    if row["trait"] in counted:
        check_counts(row, (row["trait"], row["kind"], row["name"]))
    if (row["kind"], row["hills"]) == ("variety", "1"):
        assert int(row["reliability"][:-1]) / 100 <= most_reliable[row["trait"]], row
assert count == (t + 1) * (15003 + 300 + 10)

ranking = list(rows("shortlist"))
for row in ranking:
    check_counts(row, ("score", row["variety"]))
assert len(ranking) == 15003 and 599 <= sum(int(row["grow"] or 0) for row in ranking) <= 600
END
