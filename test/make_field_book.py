"""Prints a breeding program's made-up field book, in order of year and block:

    python3 make_field_book.py SEEDLINGS TRAITS BLOCKS [hills] > book.csv

Each of ten years brings SEEDLINGS seedlings, which are harvested in one block for one to three
years. A tenth go on to three more blocks for up to three years, and three checks grow everywhere.
All but five traits are lab results that are empty together on a third of the rows, and one in
twenty of the other cells is NA. Trait number t has a true repeatability of 0.05 + (t % 10) / 10.

With `hills`, a variety has one hill in each of its blocks, and (t % 3) / 3 of the rest is its spot.
"""
import random
import sys

seedlings, traits, blocks = map(int, sys.argv[1:4])
has_hills = sys.argv[4:] == ["hills"]
years = 10
field_traits = 5
rng = random.Random(1)

plots = [(y, b, f"Check-{c}") for y in range(years) for b in range(blocks) for c in "ABC"]
for start in range(years):
    for number in range(seedlings):
        name = f"{2017 + start}-{number:04}"
        home, *others = rng.sample(range(blocks), 4)
        end = start + rng.randint(1, 3)
        plots += [(year, home, name) for year in range(start, end)]
        if rng.random() < 0.1:
            plots += [(year, b, name) for year in range(end, end + rng.randint(1, 3)) for b in others]


def draw(spreads):
    return [rng.gauss(0, spread) for spread in spreads]


shares = [0.05 + t % 10 / 10 for t in range(traits)]
merit_spreads = [share**0.5 for share in shares]
spot_shares = [(1 - share) * (t % 3) / 3 * has_hills for t, share in enumerate(shares)]
spot_spreads = [share**0.5 for share in spot_shares]
noise_spreads = [(1 - share - spot) ** 0.5 for share, spot in zip(shares, spot_shares)]
units = [10 ** rng.uniform(-6, 5) for _ in range(traits)]
soil = [draw([0.7] * traits) for _ in range(blocks)]
weather = [draw([1] * traits) for _ in range(years)]
merits = {}
hills = [{} for _ in range(blocks)]

print("variety,block,year," + "hill," * has_hills + ",".join(f"t{t}" for t in range(traits)))
for year, block, name in sorted(plot for plot in plots if plot[0] < years):
    if name not in merits:
        merits[name] = draw(merit_spreads)
    label, plant = "", merits[name]
    if has_hills:
        if name not in hills[block]:
            own = [merit + spot for merit, spot in zip(plant, draw(spot_spreads))]
            hills[block][name] = f"{len(hills[block]) + 1},", own
        label, plant = hills[block][name]
    measured = field_traits if rng.random() < 1 / 3 else traits
    parts = zip(units[:measured], plant, soil[block], weather[year], draw(noise_spreads))
    cells = ["NA" if rng.random() < 0.05 else f"{unit * (6 + sum(rest)):.5g}" for unit, *rest in parts]
    print(f"{name},B{block},{2017 + year},{label}" + ",".join(cells + [""] * (traits - measured)))
