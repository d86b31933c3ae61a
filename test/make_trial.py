"""Prints a made-up trial: python3 make_trial.py VARIETIES TRAITS BLOCKS > trial.csv

Each variety grows in two blocks for three years, and a tenth of the measurements are missing.
Trait number t has a true repeatability of (t % 10) / 10.
"""
import random
import sys

varieties, traits, blocks = map(int, sys.argv[1:])
years = [2024, 2025, 2026]
rng = random.Random(1)


def draw(spreads):
    return [rng.gauss(0, spread) for spread in spreads]


merit_spreads = [(t % 10 / 10) ** 0.5 for t in range(traits)]
noise_spreads = [(1 - t % 10 / 10) ** 0.5 for t in range(traits)]
soil = [draw([2] * traits) for _ in range(blocks)]
weather = {year: draw([3] * traits) for year in years}

print("variety,block,year," + ",".join(f"t{t}" for t in range(traits)))
for variety in range(varieties):
    merit = draw(merit_spreads)
    for block in rng.sample(range(blocks), 2):
        for year in years:
            parts = zip(merit, soil[block], weather[year], draw(noise_spreads))
            cells = ("" if rng.random() < 0.1 else f"{20 + sum(part):.3f}" for part in parts)
            print(f"v{variety},b{block},{year}," + ",".join(cells))
