#!/bin/sh
# Runs each command of the built program on a ten-year field book of 300 blocks and 15,000
# varieties, and compares the quick fit with the first, which --rounds 29 asks for.
set -eu

python3 "$(dirname "$0")/../test/make_field_book.py" 1500 "${TRAITS:-24}" 300 > book.csv
awk 'BEGIN { print "trait,want,weight"; for (t = 0; t < 20; t++) print "t" t ",more," 1 + t % 3 }' \
  > goals.csv

# A blank line ahead of the header sends the file to the plain reader too.
{ echo; cat book.csv; } > plain.csv

"$PROGRAM" traits book.csv --csv > traits
"$PROGRAM" traits plain.csv --csv --rounds 29 > traits.plain
"$PROGRAM" estimates book.csv --csv > estimates
"$PROGRAM" estimates plain.csv --csv --rounds 29 > estimates.plain
"$PROGRAM" shortlist book.csv goals.csv --plots 600 > shortlist
"$PROGRAM" shortlist plain.csv goals.csv --plots 600 --rounds 29 > shortlist.plain

# The field book's own three checks, and then every variety as one.
"$PROGRAM" shortlist book.csv goals.csv --plots 600 --csv > no_checks
"$PROGRAM" shortlist book.csv goals.csv --plots 600 --csv \
  --check Check-A --check Check-B --check Check-C > three_checks
"$PROGRAM" shortlist book.csv goals.csv --plots 30006 --csv \
  $(sed '1d; s/,.*//; s/^/--check=/' book.csv | sort -u) > all_checks

cmp traits traits.plain
cmp shortlist shortlist.plain

# Neither the number of cores nor a pipe makes any difference.
cat book.csv | STET_CORES=1 "$PROGRAM" estimates /dev/stdin --csv | cmp - estimates

# Adds a row for each argument to a copy of the book, with a measurement of just the last trait.
with_rows() {
  gaps=$(sed 's/.*,t0,/,/; s/[^,]//g; q' book.csv)
  { cat book.csv; for labels in "$@"; do echo "$labels,${gaps}1e9"; done; } > slipped.csv
}

expect_refusal() {
  code=0
  "$PROGRAM" traits slipped.csv > out 2> err || code=$?
  test "$code" = 1
  test ! -s out
  echo "hops: slipped.csv, line $(($(wc -l < book.csv) + 1)): $1" | cmp - err
}

# Slips are found at the very end of the book too.
with_rows Check-A,B7,2026
"$PROGRAM" traits slipped.csv > out 2> err
echo "hops: t$((${TRAITS:-24} - 1)) has a wild measurement of 1000000000:" \
  "variety Check-A, block B7, year 2026" | cmp - err
with_rows Check-A,b7,2026
expect_refusal 'block b7 is written B7 on an earlier line'
with_rows '",B7,2026' '",B8,2026'
expect_refusal 'ditto marks (") join this line to a later one'
with_rows variety,block,year
expect_refusal 'this row is a header, and not a plot'

python3 - <<'END'
import csv

# Every trait settles near the repeatability that it was made with. Chance moves it by about 0.01.
with open("traits") as file:
    for t, row in enumerate(csv.DictReader(file)):
        assert abs(float(row["repeatability"]) - 0.05 - t % 10 / 10) < 0.05, row

# The fits agree to about nine digits, so one row in a million may be rounded the other way.
rows = different = 0
with open("estimates") as quick, open("estimates.plain") as plain:
    for lines in zip(quick, plain, strict=True):
        rows += 1
        if lines[0] == lines[1]:
            continue
        different += 1
        a, b = csv.reader(lines)
        assert a[:4] == b[:4], lines
        for cells in zip(a[4:], b[4:]):
            x, y = (int(cell.replace(".", "").rstrip("%")) for cell in cells)
            assert abs(x - y) <= 1, lines

assert rows == 1 + (t + 1) * (15003 + 300 + 10)
assert different <= 1 + rows // 10**6, different

# Checks get their plots, the list still fits, and only `grow` and the verdicts change.
for name, prefix, plots in ("three_checks", "Check-", 600), ("all_checks", "", 30006):
    with open("no_checks") as without, open(name) as checked:
        pairs = list(zip(csv.reader(without), csv.reader(checked), strict=True))[1:]
    for a, b in pairs:
        assert a[:5] + a[7:] == b[:5] + b[7:], (a, b)
        assert b[5:7] == ["2", "check"] if b[1].startswith(prefix) else b[6] == a[6], (a, b)
    assert plots - 1 <= sum(int(b[5] or 0) for _, b in pairs) <= plots
END
