"""A plain model of a lamp, warmed up or held at one temperature, and how to run the program on it.

The files in this folder repeat the program's rules on purpose, and share no code with it.
"""
import bisect
import csv
import functools
import io
import itertools
import json
import math
import os
import subprocess
from collections import namedtuple
from pathlib import Path

EXAMPLE = Path(__file__).resolve().parents[2] / "example"

Tolerances = namedtuple("Tolerances", "color jump percent")
DEFAULTS = Tolerances(0.003, 0.002, 5)
FINEST = 2**32 - 1
SUMMARY_WORDS = dict(
    unreachable="unreachable", heat_limited="dimmed by heat",
    drive_limited="dimmed by the driver's range", off_color="color is off after rounding",
    off_brightness="brightness is off after rounding", jump="visible color jumps",
    drift="color drifts between temperatures")

# What the lamp does on some whole levels, once it has warmed up. `error` is from the wanted white.
Setting = namedtuple("Setting", "levels lumens error is_cool")


def options_for(tolerances):
    return [f"--max-error={tolerances.color}", f"--max-jump={tolerances.jump}",
            f"--max-lumens-error={tolerances.percent}"]


def read_curves(path):
    """Each column, as a list of (wavelength, value)."""
    names, *rows = csv.reader(open(path))
    return {name: [(float(row[0]), float(row[i])) for row in rows] for i, name in enumerate(names)}


def value_at(curve, nm):
    index = max(bisect.bisect_left(curve, (nm,)), 1)
    (left, low), (right, high) = curve[index - 1:index + 1]
    return (low * (right - nm) + high * (nm - left)) / (right - left)


def area(curve):
    return sum((right - left) * (a + b) / 2 for (left, a), (right, b) in zip(curve, curve[1:]))


def area_of_product(a, b):
    first, last = max(a[0][0], b[0][0]), min(a[-1][0], b[-1][0])
    shared = sorted({nm for nm, _ in a + b if first <= nm <= last})
    return area([(nm, value_at(a, nm) * value_at(b, nm)) for nm in shared])


def uv(x, y, z):
    return 4 * x / (x + 15 * y + 3 * z), 9 * y / (x + 15 * y + 3 * z)


def determinant(a, b, c):
    return sum(a[i] * (b[i - 2] * c[i - 1] - b[i - 1] * c[i - 2]) for i in range(3))


def corners(columns, total):
    """Every way to add five columns up to `total`, with two of them off or at full drive."""
    for trio in itertools.combinations(range(5), 3):
        basis, (a, b) = [columns[i] for i in trio], (i for i in range(5) if i not in trio)
        volume = determinant(*basis)
        for duty_a, duty_b in itertools.product((0, 1), repeat=2):
            rest = [t - duty_a * p - duty_b * q for t, p, q in zip(total, columns[a], columns[b])]
            duties = {a: duty_a, b: duty_b}
            for k, i in enumerate(trio):
                duties[i] = determinant(*basis[:k], rest, *basis[k + 1:]) / volume
                if not 0 <= duties[i] <= 1:
                    break
            else:
                yield [duties[i] for i in range(5)]


class Lamp:
    def __init__(self, folder, **changes):
        self.folder = folder
        self.spec = json.load(open(folder / "lamp.json")) | changes
        self.observer = read_curves(folder / "observer.csv")
        self.measured = []
        for state in ("cool", "hot"):
            sheet = read_curves(folder / f"{state}.csv")
            self.measured.append([])
            for channel in self.spec["channels"]:
                spectrum, watts = sheet[channel["name"]], channel[f"{state}_watts"]
                self.measured[-1].append(self.see(spectrum) + [watts, watts - area(spectrum)])

    @property
    def min_level(self):
        return self.spec.get("min_level", 1)

    def accepts(self, level):
        return level == 0 or self.min_level <= level <= self.spec["max_level"]

    def largest_step(self, levels):
        """A channel at min_level may have been raised by that many levels, with their light and heat."""
        return self.min_level if self.min_level in levels else 1

    def see(self, spectrum):
        return [683 * area_of_product(spectrum, self.observer[axis]) for axis in "xyz"]

    @functools.lru_cache
    def white(self, name):
        """X, Y and Z of one lumen of a white, such as 2700K or 0.3127:0.3290."""
        if name.endswith("K"):
            light = self.see([(nm, nm**-5 / (math.exp(1.4388e7 / nm / int(name[:-1])) - 1))
                              for nm, _ in self.observer["y"]])
        else:
            x, y = map(float, name.split(":"))
            light = [x, y, 1 - x - y]
        return [value / light[1] for value in light]

    @functools.lru_cache
    def channels(self, celsius):
        """X, Y, Z, watts and heat for each channel."""
        cool, hot = self.spec["cool_celsius"], self.spec["hot_celsius"]
        share = (celsius - cool) / (hot - cool)
        return [[a + share * (b - a) for a, b in zip(*pair)] for pair in zip(*self.measured)]

    def output(self, duties, celsius):
        return [sum(d * v for d, v in zip(duties, values)) for values in zip(*self.channels(celsius))]

    def warm_up(self, duties):
        ambient = celsius = self.spec["ambient_celsius"]
        heat, warmer_heat = (self.output(duties, ambient + rise)[4] for rise in (0, 1))
        for _ in range(60):
            shed = heat + (warmer_heat - heat) * (celsius - ambient)
            celsius = ambient + self.spec["kelvins_per_watt"] * shed
        return celsius

    def levels(self, row):
        return [int(row[f"level_{channel['name']}"]) for channel in self.spec["channels"]]

    def setting(self, levels, white):
        """Levels that would overheat the lamp are judged at its limit."""
        duties = [level / self.spec["max_level"] for level in levels]
        celsius, limit = self.warm_up(duties), self.spec["max_celsius"]
        light = self.output(duties, min(celsius, limit))[:3]
        error = math.dist(uv(*light), white) if any(levels) else math.inf
        return Setting(list(levels), light[1], error, celsius <= limit)

    def is_tie(self, levels, others):
        """Whether two sets of levels have just the same color. Any change of heat shifts it."""
        return levels == others

    def three_color_mixes(self, light, celsius):
        """Every way to make this light from three channels, whatever the driver's range."""
        channels = self.channels(celsius)
        for trio in itertools.combinations(range(5), 3):
            columns = [channels[i][:3] for i in trio]
            duties = [0] * 5
            for k, i in enumerate(trio):
                duties[i] = determinant(*columns[:k], light, *columns[k + 1:]) / determinant(*columns)
            if min(duties) >= 0:
                yield duties

    def repetition(self, light):
        """The spec's repetition, from cold. Returns the watts if it settles, and whether it overheats."""
        ambient = celsius = self.spec["ambient_celsius"]
        for _ in range(1000):
            watts_of = lambda duties: self.output(duties, celsius)[3]
            duties = min(self.three_color_mixes(light, celsius), default=None, key=watts_of)
            if duties and max(duties) > 1:
                duties = min(corners([channel[:3] for channel in self.channels(celsius)], light),
                             default=None, key=watts_of)
            if duties is None or celsius > self.spec["max_celsius"]:
                return None, celsius > self.spec["max_celsius"]
            *_, watts, heat = self.output(duties, celsius)
            previous, celsius = celsius, ambient + self.spec["kelvins_per_watt"] * heat
            if abs(celsius - previous) < 1e-5:
                return watts, False
        return None, False

    def is_mix_changed_by_heat(self, one_lumen, lumens, levels):
        """Whether these levels, which are all but the exact mix for `lumens`, stand in for a hotter one."""
        celsius = self.warm_up([level / self.spec["max_level"] for level in levels])
        _, overheats = self.repetition([lumens * value for value in one_lumen])
        return overheats or celsius > self.spec["max_celsius"] - 1e-4

    def steady_mixes(self, one_lumen, celsius):
        """Lumens and watts of the mixes of a color that hold the lamp at just this temperature.

        Any blend of two of them does so too."""
        heat = (celsius - self.spec["ambient_celsius"]) / self.spec["kelvins_per_watt"]
        columns = [[x - one_lumen[0] * y, z - one_lumen[2] * y, channel_heat]
                   for x, y, z, _, channel_heat in self.channels(celsius)]
        outputs = [self.output(duties, celsius) for duties in corners(columns, [0, 0, heat])]
        return [(lumens, watts) for _, lumens, _, watts, _ in outputs]

    def survey(self, one_lumen):
        """The steady mixes at each of 24 temperatures, if it has any."""
        ambient, limit = self.spec["ambient_celsius"], self.spec["max_celsius"]
        temperatures = [ambient + (limit - ambient) * i / 24 for i in range(1, 25)]
        return [mixes for celsius in temperatures if (mixes := self.steady_mixes(one_lumen, celsius))]

    def run(self, *options):
        """The table's rows, once the summary has been checked against them."""
        files = [f"--{name}={self.folder / name}.csv" for name in ("cool", "hot", "observer")]
        Path("lamp.json").write_text(json.dumps(self.spec))
        command = [os.environ["PROGRAM"], "--lamp=lamp.json", *files, *options]
        done = subprocess.run(command, capture_output=True, encoding="utf-8")
        assert done.returncode == 0, done.stderr
        rows = list(csv.DictReader(io.StringIO(done.stdout)))
        assert done.stderr.splitlines() == list(summary(rows)), done.stderr
        return rows


class HeldLamp(Lamp):
    def __init__(self, lamp, celsius, foldback, **changes):
        vars(self).update(vars(lamp), spec=lamp.spec | changes, celsius=celsius, foldback=foldback)
        limit, ambient = self.spec["max_celsius"], self.spec["ambient_celsius"]
        self.allowance = ((limit - ambient) / self.spec["kelvins_per_watt"]
                          * min(1, (limit - celsius) / foldback))

    def warm_up(self, duties):
        return self.celsius

    def measure(self, levels):
        return self.output([level / self.spec["max_level"] for level in levels], self.celsius)

    def setting(self, levels, white):
        *light, _, heat = self.measure(levels)
        error = math.dist(uv(*light), white) if any(levels) else math.inf
        return Setting(list(levels), light[1], error, heat <= self.allowance)

    def is_tie(self, levels, others):
        """At one temperature, levels in the same proportions have the same color."""
        return any(levels) and all(a * sum(others) == b * sum(levels) for a, b in zip(levels, others))

    def is_mix_changed_by_heat(self, one_lumen, lumens, levels):
        channels = self.channels(self.celsius)
        mixes = corners([channel[:3] for channel in channels], [lumens * value for value in one_lumen])
        *_, heat = min((self.output(duties, self.celsius) for duties in mixes), key=lambda output: output[3])
        return heat > self.allowance

    def run(self, *options):
        return super().run(f"--housing={self.celsius}", f"--foldback={self.foldback}", *options)

    def mixes(self, one_lumen, lumens=None):
        """The outputs of the extreme mixes of a color within the allowance, at any or one brightness."""
        x, y, z, _, heat = zip(*self.channels(self.celsius))
        rules = [([a - one_lumen[0] * b for a, b in zip(x, y)], 0),
                 ([a - one_lumen[2] * b for a, b in zip(z, y)], 0)] + ([(y, lumens)] if lumens else [])
        found = [*vertices(rules), *vertices(rules + [(heat, self.allowance)])]
        outputs = [self.output(duties, self.celsius) for duties in found]
        return [output for output in outputs if output[4] <= self.allowance * (1 + 1e-9)]


def eliminate(rows):
    """Gaussian elimination. Each row is an equation's factors, and then its total."""
    for i in range(len(rows)):
        rows[i:] = sorted(rows[i:], key=lambda row: -abs(row[i]))
        pivot = [value / rows[i][i] for value in rows[i]]
        rows = [pivot if k == i else [a - row[i] * b for a, b in zip(row, pivot)]
                for k, row in enumerate(rows)]
    return [row[-1] for row in rows]


def vertices(rules):
    """The duties that meet each (factors, total), with all the others off or at full drive."""
    for free in itertools.combinations(range(5), len(rules)):
        others = [i for i in range(5) if i not in free]
        for ends in itertools.product((0, 1), repeat=len(others)):
            rows = [[factors[i] for i in free] + [total - sum(factors[i] * e for i, e in zip(others, ends))]
                    for factors, total in rules]
            duties = dict(zip([*free, *others], [*eliminate(rows), *ends]))
            if all(0 <= duty <= 1 for duty in duties.values()):
                yield [duties[i] for i in range(5)]


def curve_name(row):
    return row["white"] + (f" at {row['housing_celsius']} °C" if "housing_celsius" in row else "")


def summary(rows):
    for name, curve in itertools.groupby(rows, curve_name):
        curve = list(curve)
        for flag, words in SUMMARY_WORDS.items():
            stretches, last_lit, was_flagged = [], None, False
            for row in curve:
                lumens, is_flagged = row["wanted_lumens"], flag in row["status"].split("+")
                if is_flagged and not was_flagged:
                    stretches.append([last_lit if flag == "jump" else lumens, lumens])
                elif is_flagged:
                    stretches[-1][1] = lumens
                was_flagged, last_lit = is_flagged, lumens if row["u_prime"] else last_lit
            if stretches:
                places = [f"{a} lm" if a == b else f"{a} to {b} lm" for a, b in stretches]
                yield f"{name}: {words}: {', '.join(places)}"
