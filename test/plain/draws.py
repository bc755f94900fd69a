"""Draws random lamps, runs a check on each, and says if the draw left something untried."""
import csv
import json
import math
import os
import random
import sys
from pathlib import Path

from .lamps import EXAMPLE, Lamp, read_curves, value_at

SEED = os.environ.get("SEED", "1")


def random_wavelengths(rng, start, end):
    """An even grid such as an instrument gives, or an uneven one. It reaches at least to `end`."""
    step, found = rng.choice([1, 2.5, 5, 10, 3.37, None]), [start]
    while found[-1] < end:
        found.append(found[-1] + (step or rng.uniform(0.5, 9)))
    return found


def write_sheet(path, wavelengths, columns):
    with open(path, "w") as file:
        rows = [[nm] + [column(nm) for _, column in columns] for nm in wavelengths]
        csv.writer(file).writerows([["nm"] + [name for name, _ in columns], *rows])


def bell(peak, width, height):
    return lambda nm: height * math.exp(-((nm - peak) / width) ** 2 / 2)


def random_lamp(rng):
    """Each of its three sheets has its own wavelengths, and the spectra come in any order."""
    folder = Path("random")
    folder.mkdir(exist_ok=True)
    eye = read_curves(EXAMPLE / "observer.csv")
    write_sheet(folder / "observer.csv",
                random_wavelengths(rng, rng.choice([380, 400]), rng.choice([700, 770])),
                [(axis, lambda nm, axis=axis: value_at(eye[axis], nm)) for axis in "xyz"])

    sheets, channels = {"cool": [], "hot": []}, []
    for i, middle in enumerate((455, 505, 550, 595, 630)):
        peak, width, watts = middle + rng.uniform(-15, 15), rng.uniform(8, 45), rng.uniform(1, 8)
        height = watts * rng.uniform(0.1, 0.55) / (width * math.sqrt(2 * math.pi))
        for state, shift, kept in (("cool", 0, 1), ("hot", rng.uniform(0, 9), rng.uniform(0.4, 1))):
            sheets[state].append((f"c{i}", bell(peak + shift, width, kept * height)))
        channels.append(dict(name=f"c{i}", cool_watts=watts, hot_watts=watts * rng.uniform(0.92, 1)))
    for state, columns in sheets.items():
        wavelengths = random_wavelengths(rng, rng.uniform(350, 400), rng.uniform(700, 830))
        write_sheet(folder / f"{state}.csv", wavelengths, rng.sample(columns, 5))
    (folder / "lamp.json").write_text(json.dumps(dict(
        kelvins_per_watt=rng.choice([0.5, 3, 8, 20]), ambient_celsius=rng.uniform(-10, 40),
        max_celsius=rng.uniform(60, 100), cool_celsius=rng.uniform(15, 30),
        hot_celsius=rng.uniform(85, 105), channels=rng.sample(channels, 5),
        max_level=rng.choice([255, 255, 255, 1000, 4095, 65535, 2**24]))))

    # The program refuses a lamp that doesn't dim with heat.
    lamp = Lamp(folder)
    cool_lumens, hot_lumens = (sum(channel[1] for channel in channels) for channels in lamp.measured)
    return lamp if hot_lumens < cool_lumens else random_lamp(rng)


def check_each_lamp(check, default_count):
    """Calls `check` with the example, and then with random lamps. Each has a generator of its own."""
    for number in range(int(os.environ.get("LAMPS", default_count))):
        rng = random.Random(f"{SEED} {number}")
        try:
            check(random_lamp(rng) if number else Lamp(EXAMPLE), rng)
        except AssertionError as failure:
            raise AssertionError(f"lamp {number} of seed {SEED}") from failure


def check_coverage(seen, cases, tables):
    """Fails unless the checks came across each of `cases`, which maps names to what they mean."""
    assert seen <= cases.keys(), f"{tables} can't have {sorted(seen - cases.keys())}"
    if missing := [meaning for name, meaning in cases.items() if name not in seen]:
        sys.exit(f"No row failed a check, but the lamps of seed {SEED} were too few to try everything, so "
                 f"raise LAMPS or change SEED. Not seen in {tables}: {'; '.join(missing)}.")
