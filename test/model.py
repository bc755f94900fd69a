#!/usr/bin/env python3
"""Checks the built program's tables against a plain model, on the example and on random lamps.

SEED and LAMPS choose other lamps, and more of them.
"""
import csv
import io
import itertools
import json
import math
import os
import random
import subprocess
from pathlib import Path

EXAMPLE = Path(__file__).resolve().parent.parent / "example"


def read_columns(path):
    rows = list(csv.reader(open(path)))
    return {name: [float(row[i]) for row in rows[1:]] for i, name in enumerate(rows[0])}


OBSERVER = read_columns(EXAMPLE / "observer.csv")


def eye(axis, nm):
    index, rest = divmod(int(nm) - 380, 10)
    return OBSERVER[axis][index] * (1 - rest / 10) + OBSERVER[axis][index + 1] * rest / 10


def integral(values):
    return 5 * (sum(values) - (values[0] + values[-1]) / 2)  # The spectra have 5 nm steps.


def uv(x, y, z):
    return 4 * x / (x + 15 * y + 3 * z), 9 * y / (x + 15 * y + 3 * z)


def determinant(a, b, c):
    return sum(a[i] * (b[i - 2] * c[i - 1] - b[i - 1] * c[i - 2]) for i in range(3))


class Lamp:
    def __init__(self, folder):
        self.folder = folder
        self.spec = json.load(open(folder / "lamp.json"))
        self.measured = []
        for state in ("cool", "hot"):
            sheet = read_columns(folder / f"{state}.csv")
            self.measured.append([])
            for channel in self.spec["channels"]:
                spectrum, watts = sheet[channel["name"]], channel[f"{state}_watts"]
                light = [683 * integral([p * eye(axis, nm) for nm, p in zip(sheet["nm"], spectrum)])
                         for axis in "xyz"]
                self.measured[-1].append(light + [watts, watts - integral(spectrum)])

    def channels(self, celsius):
        """X, Y, Z, watts and heat for each channel."""
        cool, hot = self.spec["cool_celsius"], self.spec["hot_celsius"]
        share = (celsius - cool) / (hot - cool)
        return [[a + share * (b - a) for a, b in zip(*pair)] for pair in zip(*self.measured)]

    def output(self, duties, celsius):
        return [sum(d * v for d, v in zip(duties, values)) for values in zip(*self.channels(celsius))]

    def warm_up(self, duties):
        celsius = self.spec["ambient_celsius"]
        for _ in range(60):
            heat = self.output(duties, celsius)[4]
            celsius = self.spec["ambient_celsius"] + self.spec["kelvins_per_watt"] * heat
        return celsius

    def three_color_mixes(self, light, celsius):
        """Every way to make this light from three channels, whatever the driver's range."""
        channels = self.channels(celsius)
        for trio in itertools.combinations(range(5), 3):
            columns = [channels[i][:3] for i in trio]
            duties = [0] * 5
            for k, i in enumerate(trio):
                duties[i] = determinant(*columns[:k], light, *columns[k + 1:]) / determinant(*columns)
            if min(duties) >= 0:
                yield duties

    def run(self, *options):
        files = [f"--{name}={self.folder / name}.csv" for name in ("cool", "hot")]
        files += [f"--lamp={self.folder}/lamp.json", f"--observer={EXAMPLE}/observer.csv"]
        done = subprocess.run([os.environ["PROGRAM"], *files, *options], capture_output=True, text=True)
        assert done.returncode == 0, done.stderr
        return list(csv.DictReader(io.StringIO(done.stdout)))


def check_curve(lamp, rows, seen):
    x, y = map(float, rows[0]["white"].split(":"))
    white = uv(x, y, 1 - x - y)
    ambient, limit, top = (lamp.spec[k] for k in ("ambient_celsius", "max_celsius", "max_level"))

    def mixes(lumens, celsius):
        return list(lamp.three_color_mixes([lumens * x / y, lumens, lumens * (1 - x - y) / y], celsius))

    before = None
    for row in rows:
        flags = row["status"].split("+")
        seen.update(flags)
        cells = [row[f"level_{channel['name']}"] for channel in lamp.spec["channels"]]
        if "unreachable" in flags:
            assert cells == [""] * 5 and not mixes(1, ambient), row
            continue
        assert any(mixes(1, ambient + (limit - ambient) * i / 20) for i in range(21)), row

        assert all(0 <= int(cell) <= top for cell in cells), row
        duties = [int(cell) / top for cell in cells]
        celsius = lamp.warm_up(duties)
        *light, watts, heat = lamp.output(duties, celsius)
        color, lumens, wanted = uv(*light), light[1], float(row["wanted_lumens"])
        error = math.dist(color, white)
        assert celsius <= limit + 1e-9, row
        assert ("off_color" in flags) == (error > 0.003), row
        expected = dict(celsius=celsius, lumens=lumens, watts=watts, color_error=error,
                        u_prime=color[0], v_prime=color[1])

        shifts = [0]
        if before:
            old_duties, old_celsius, old_color, old_lumens = before
            assert lumens >= old_lumens, row
            instant = max(math.dist(uv(*lamp.output(duties, old_celsius)[:3]), old_color),
                          math.dist(uv(*lamp.output(old_duties, celsius)[:3]), color))
            shifts = [math.dist(color, old_color), instant]
            expected.update(settled_shift=shifts[0], instant_shift=shifts[1])
        assert ("jump" in flags) == (max(shifts) > 0.002), row
        before = duties, celsius, color, lumens

        for name, value in expected.items():
            places = len(row[name].partition(".")[2])
            assert abs(float(row[name]) - value) <= 0.5001 * 10**-places, (name, value, row)

        # With a fine driver, the levels are all but the exact mix.
        if top < 2**24:
            continue
        assert error < 1e-5, row
        if "heat_limited" in flags or "drive_limited" in flags:
            assert lumens < wanted, row
            for trial in (ambient + (limit - ambient) * i / 40 for i in range(41)):
                for rival in mixes(1, trial):
                    # At this brightness, the rival holds the lamp at just the trial's temperature.
                    rise = lamp.spec["kelvins_per_watt"] * lamp.output(rival, trial)[4]
                    steady = (trial - ambient) / rise
                    if max(rival) * steady <= 1:
                        assert not lumens * 1.001 < steady <= wanted, ("could be brighter", row)
        else:
            assert abs(lumens - wanted) < 0.002, row
            # A fourth channel is partly on only where a hotter mix isn't allowed.
            has_heat_to_spare = sum(0 < duty < 1 for duty in duties) <= 3
            for rival in mixes(lumens, celsius):
                *_, rival_watts, rival_heat = lamp.output(rival, celsius)
                if max(rival) <= 1 and (rival_heat <= heat or has_heat_to_spare):
                    assert watts <= rival_watts * 1.0005, ("could draw less", row)


def random_lamp(rng):
    folder = Path("random")
    folder.mkdir(exist_ok=True)
    wavelengths = range(400, 725, 5)
    sheets, channels = {"cool": [wavelengths], "hot": [wavelengths]}, []
    for i, middle in enumerate((455, 505, 550, 595, 630)):
        peak, width, watts = middle + rng.uniform(-15, 15), rng.uniform(8, 45), rng.uniform(1, 8)
        height = watts * rng.uniform(0.1, 0.55) / (width * math.sqrt(2 * math.pi))
        for state, shift, kept in (("cool", 0, 1), ("hot", rng.uniform(0, 9), rng.uniform(0.4, 1))):
            sheets[state].append([kept * height * math.exp(-((nm - peak - shift) / width) ** 2 / 2)
                                  for nm in wavelengths])
        channels.append(dict(name=f"c{i}", cool_watts=watts, hot_watts=watts * rng.uniform(0.92, 1)))
    for state, columns in sheets.items():
        with open(folder / f"{state}.csv", "w") as file:
            csv.writer(file).writerows([["nm"] + [c["name"] for c in channels], *zip(*columns)])
    (folder / "lamp.json").write_text(json.dumps(dict(
        kelvins_per_watt=rng.choice([0.5, 3, 8, 20]), ambient_celsius=rng.uniform(-10, 40),
        max_celsius=rng.uniform(60, 100), cool_celsius=25, hot_celsius=85,
        max_level=rng.choice([255, 4095, 2**24, 2**32 - 1]), channels=channels)))
    return Lamp(folder)


def main():
    rng, seen = random.Random(os.environ.get("SEED", "1")), set()
    for number in range(int(os.environ.get("LAMPS", 40))):
        lamp = random_lamp(rng) if number else Lamp(EXAMPLE)
        whites = ["0.4599:0.4106", "0.3127:0.3290"]
        whites += [f"{rng.uniform(0.1, 0.55):.4f}:{rng.uniform(0.15, 0.45):.4f}" for _ in range(4)]
        rows = lamp.run(*[f"--white={white}" for white in whites], "--lumens=3..4000/30")
        assert [row["white"] for row in rows] == [white for white in whites for _ in range(30)]
        for start in range(0, len(rows), 30):
            check_curve(lamp, rows[start:start + 30], seen)
    assert len(seen) == 7, f"some statuses were never tried: {seen}"

    large = Lamp(EXAMPLE).run("--white=1800K..10000K+100", "--lumens=1..1500/1024")
    assert len(large) == 83 * 1024


main()
