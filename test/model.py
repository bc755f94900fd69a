#!/usr/bin/env python3
"""Checks the built program's tables against a plain model, on the example and on random lamps.

SEED and LAMPS choose other lamps, and more of them.
"""
import bisect
import contextlib
import csv
import functools
import io
import itertools
import json
import math
import os
import random
import subprocess
from collections import namedtuple
from pathlib import Path

EXAMPLE = Path(__file__).resolve().parent.parent / "example"

Tolerances = namedtuple("Tolerances", "color jump percent")
DEFAULTS = Tolerances(0.003, 0.002, 5)
FINEST = 2**32 - 1
SUMMARY_WORDS = dict(
    unreachable="unreachable", heat_limited="dimmed by heat",
    drive_limited="dimmed by the driver's range", off_color="color is off after rounding",
    off_brightness="brightness is off after rounding", jump="visible color jumps",
    drift="color drifts between temperatures")

# What the lamp does on some whole levels, once it has warmed up. `error` is from the wanted white.
Setting = namedtuple("Setting", "levels lumens error is_cool")


def options_for(tolerances):
    return [f"--max-error={tolerances.color}", f"--max-jump={tolerances.jump}",
            f"--max-lumens-error={tolerances.percent}"]


def read_curves(path):
    """Each column, as a list of (wavelength, value)."""
    names, *rows = csv.reader(open(path))
    return {name: [(float(row[0]), float(row[i])) for row in rows] for i, name in enumerate(names)}


def value_at(curve, nm):
    index = max(bisect.bisect_left(curve, (nm,)), 1)
    (left, low), (right, high) = curve[index - 1:index + 1]
    return (low * (right - nm) + high * (nm - left)) / (right - left)


def area(curve):
    return sum((right - left) * (a + b) / 2 for (left, a), (right, b) in zip(curve, curve[1:]))


def area_of_product(a, b):
    first, last = max(a[0][0], b[0][0]), min(a[-1][0], b[-1][0])
    shared = sorted({nm for nm, _ in a + b if first <= nm <= last})
    return area([(nm, value_at(a, nm) * value_at(b, nm)) for nm in shared])


def uv(x, y, z):
    return 4 * x / (x + 15 * y + 3 * z), 9 * y / (x + 15 * y + 3 * z)


def determinant(a, b, c):
    return sum(a[i] * (b[i - 2] * c[i - 1] - b[i - 1] * c[i - 2]) for i in range(3))


def corners(columns, total):
    """Every way to add five columns up to `total`, with two of them off or at full drive."""
    for trio in itertools.combinations(range(5), 3):
        basis, (a, b) = [columns[i] for i in trio], (i for i in range(5) if i not in trio)
        volume = determinant(*basis)
        for duty_a, duty_b in itertools.product((0, 1), repeat=2):
            rest = [t - duty_a * p - duty_b * q for t, p, q in zip(total, columns[a], columns[b])]
            duties = {a: duty_a, b: duty_b}
            for k, i in enumerate(trio):
                duties[i] = determinant(*basis[:k], rest, *basis[k + 1:]) / volume
                if not 0 <= duties[i] <= 1:
                    break
            else:
                yield [duties[i] for i in range(5)]


class Lamp:
    def __init__(self, folder, **changes):
        self.folder = folder
        self.spec = json.load(open(folder / "lamp.json")) | changes
        self.observer = read_curves(folder / "observer.csv")
        self.measured = []
        for state in ("cool", "hot"):
            sheet = read_curves(folder / f"{state}.csv")
            self.measured.append([])
            for channel in self.spec["channels"]:
                spectrum, watts = sheet[channel["name"]], channel[f"{state}_watts"]
                self.measured[-1].append(self.see(spectrum) + [watts, watts - area(spectrum)])

    @property
    def min_level(self):
        return self.spec.get("min_level", 1)

    def accepts(self, level):
        return level == 0 or self.min_level <= level <= self.spec["max_level"]

    def largest_step(self, levels):
        """A channel at min_level may have been raised by that many levels, with their light and heat."""
        return self.min_level if self.min_level in levels else 1

    def see(self, spectrum):
        return [683 * area_of_product(spectrum, self.observer[axis]) for axis in "xyz"]

    @functools.lru_cache
    def white(self, name):
        """X, Y and Z of one lumen of a white, such as 2700K or 0.3127:0.3290."""
        if name.endswith("K"):
            light = self.see([(nm, nm**-5 / (math.exp(1.4388e7 / nm / int(name[:-1])) - 1))
                              for nm, _ in self.observer["y"]])
        else:
            x, y = map(float, name.split(":"))
            light = [x, y, 1 - x - y]
        return [value / light[1] for value in light]

    @functools.lru_cache
    def channels(self, celsius):
        """X, Y, Z, watts and heat for each channel."""
        cool, hot = self.spec["cool_celsius"], self.spec["hot_celsius"]
        share = (celsius - cool) / (hot - cool)
        return [[a + share * (b - a) for a, b in zip(*pair)] for pair in zip(*self.measured)]

    def output(self, duties, celsius):
        return [sum(d * v for d, v in zip(duties, values)) for values in zip(*self.channels(celsius))]

    def warm_up(self, duties):
        ambient = celsius = self.spec["ambient_celsius"]
        heat, warmer_heat = (self.output(duties, ambient + rise)[4] for rise in (0, 1))
        for _ in range(60):
            shed = heat + (warmer_heat - heat) * (celsius - ambient)
            celsius = ambient + self.spec["kelvins_per_watt"] * shed
        return celsius

    def levels(self, row):
        return [int(row[f"level_{channel['name']}"]) for channel in self.spec["channels"]]

    def setting(self, levels, white):
        """Levels that would overheat the lamp are judged at its limit."""
        duties = [level / self.spec["max_level"] for level in levels]
        celsius, limit = self.warm_up(duties), self.spec["max_celsius"]
        light = self.output(duties, min(celsius, limit))[:3]
        error = math.dist(uv(*light), white) if any(levels) else math.inf
        return Setting(list(levels), light[1], error, celsius <= limit)

    def is_tie(self, levels, others):
        """Whether two sets of levels have just the same color. Any change of heat shifts it."""
        return levels == others

    def three_color_mixes(self, light, celsius):
        """Every way to make this light from three channels, whatever the driver's range."""
        channels = self.channels(celsius)
        for trio in itertools.combinations(range(5), 3):
            columns = [channels[i][:3] for i in trio]
            duties = [0] * 5
            for k, i in enumerate(trio):
                duties[i] = determinant(*columns[:k], light, *columns[k + 1:]) / determinant(*columns)
            if min(duties) >= 0:
                yield duties

    def repetition(self, light):
        """The spec's repetition, from cold. Returns the watts if it settles, and whether it overheats."""
        ambient = celsius = self.spec["ambient_celsius"]
        for _ in range(1000):
            watts_of = lambda duties: self.output(duties, celsius)[3]
            duties = min(self.three_color_mixes(light, celsius), default=None, key=watts_of)
            if duties and max(duties) > 1:
                duties = min(corners([channel[:3] for channel in self.channels(celsius)], light),
                             default=None, key=watts_of)
            if duties is None or celsius > self.spec["max_celsius"]:
                return None, celsius > self.spec["max_celsius"]
            *_, watts, heat = self.output(duties, celsius)
            previous, celsius = celsius, ambient + self.spec["kelvins_per_watt"] * heat
            if abs(celsius - previous) < 1e-5:
                return watts, False
        return None, False

    def is_mix_changed_by_heat(self, one_lumen, lumens, levels):
        """Whether these levels, which are all but the exact mix for `lumens`, stand in for a hotter one."""
        celsius = self.warm_up([level / self.spec["max_level"] for level in levels])
        _, overheats = self.repetition([lumens * value for value in one_lumen])
        return overheats or celsius > self.spec["max_celsius"] - 1e-4

    def steady_mixes(self, one_lumen, celsius):
        """Lumens and watts of the mixes of a color that hold the lamp at just this temperature.

        Any blend of two of them does so too."""
        heat = (celsius - self.spec["ambient_celsius"]) / self.spec["kelvins_per_watt"]
        columns = [[x - one_lumen[0] * y, z - one_lumen[2] * y, channel_heat]
                   for x, y, z, _, channel_heat in self.channels(celsius)]
        outputs = [self.output(duties, celsius) for duties in corners(columns, [0, 0, heat])]
        return [(lumens, watts) for _, lumens, _, watts, _ in outputs]

    def survey(self, one_lumen):
        """The steady mixes at each of 24 temperatures, if it has any."""
        ambient, limit = self.spec["ambient_celsius"], self.spec["max_celsius"]
        temperatures = [ambient + (limit - ambient) * i / 24 for i in range(1, 25)]
        return [mixes for celsius in temperatures if (mixes := self.steady_mixes(one_lumen, celsius))]

    def run(self, *options):
        """The table's rows, once the summary has been checked against them."""
        files = [f"--{name}={self.folder / name}.csv" for name in ("cool", "hot", "observer")]
        Path("lamp.json").write_text(json.dumps(self.spec))
        command = [os.environ["PROGRAM"], "--lamp=lamp.json", *files, *options]
        done = subprocess.run(command, capture_output=True, encoding="utf-8")
        assert done.returncode == 0, done.stderr
        rows = list(csv.DictReader(io.StringIO(done.stdout)))
        assert done.stderr.splitlines() == list(summary(rows)), done.stderr
        return rows


def least_watts(survey, lumens):
    """The least power that gives this light at any of a survey's temperatures."""
    return min((low_watts + (high_watts - low_watts) * (lumens - low) / (high - low)
                for mixes in survey
                for (low, low_watts), (high, high_watts) in itertools.permutations(mixes, 2)
                if low <= lumens < high), default=math.inf)


def curve_name(row):
    return row["white"] + (f" at {row['housing_celsius']} °C" if "housing_celsius" in row else "")


def summary(rows):
    for name, curve in itertools.groupby(rows, curve_name):
        curve = list(curve)
        for flag, words in SUMMARY_WORDS.items():
            stretches, last_lit, was_flagged = [], None, False
            for row in curve:
                lumens, is_flagged = row["wanted_lumens"], flag in row["status"].split("+")
                if is_flagged and not was_flagged:
                    stretches.append([last_lit if flag == "jump" else lumens, lumens])
                elif is_flagged:
                    stretches[-1][1] = lumens
                was_flagged, last_lit = is_flagged, lumens if row["u_prime"] else last_lit
            if stretches:
                places = [f"{a} lm" if a == b else f"{a} to {b} lm" for a, b in stretches]
                yield f"{name}: {words}: {', '.join(places)}"


def check_curve(lamp, rows, brightnesses, tolerances, seen):
    one_lumen = lamp.white(rows[0]["white"])
    white = uv(*one_lumen)
    ambient, limit, top = (lamp.spec[k] for k in ("ambient_celsius", "max_celsius", "max_level"))

    @functools.cache
    def mixes(lumens, celsius):
        return list(lamp.three_color_mixes([lumens * value for value in one_lumen], celsius))

    before = None
    for row, wanted in zip(rows, brightnesses, strict=True):
        flags = row["status"].split("+")
        seen.update(flags)
        cells = [row[f"level_{channel['name']}"] for channel in lamp.spec["channels"]]
        if "unreachable" in flags:
            assert cells == [""] * 5 and not mixes(1, ambient), row
            continue
        assert any(mixes(1, ambient + (limit - ambient) * i / 20) for i in range(21)), row

        assert all(lamp.accepts(int(cell)) for cell in cells), row
        duties = [int(cell) / top for cell in cells]
        celsius = lamp.warm_up(duties)
        *light, watts, _ = lamp.output(duties, celsius)
        color, lumens = uv(*light), light[1]
        error = math.dist(color, white)
        assert celsius <= limit + 1e-9, row
        assert ("off_color" in flags) == (error > tolerances.color), row
        is_limited = "heat_limited" in flags or "drive_limited" in flags
        misses = abs(lumens - wanted) > wanted * tolerances.percent / 100
        assert ("off_brightness" in flags) == (misses and (lumens > wanted or not is_limited)), row
        expected = dict(celsius=celsius, lumens=lumens, watts=watts, color_error=error,
                        u_prime=color[0], v_prime=color[1], wanted_lumens=wanted)

        shifts = [0]
        if before:
            old_duties, old_celsius, old_color, old_lumens = before
            assert lumens >= old_lumens, row
            instant = max(math.dist(uv(*lamp.output(duties, old_celsius)[:3]), old_color),
                          math.dist(uv(*lamp.output(old_duties, celsius)[:3]), color))
            shifts = [math.dist(color, old_color), instant]
            expected.update(settled_shift=shifts[0], instant_shift=shifts[1])
        else:
            assert row["settled_shift"] == row["instant_shift"] == "", row
        assert ("jump" in flags) == (max(shifts) > tolerances.jump), row
        before = duties, celsius, color, lumens

        for name, value in expected.items():
            places = len(row[name].partition(".")[2])
            assert abs(float(row[name]) - value) <= 0.5001 * 10**-places, (name, value, row)

        # With a fine driver, the levels are all but the exact mix.
        if top < 2**24 or lamp.min_level > 1:
            continue
        assert error < 1e-5, row
        if is_limited:
            assert lumens < wanted, row
            for trial in (ambient + (limit - ambient) * i / 40 for i in range(41)):
                for rival in mixes(1, trial):
                    # At this brightness, the rival holds the lamp at just the trial's temperature.
                    rise = lamp.spec["kelvins_per_watt"] * lamp.output(rival, trial)[4]
                    steady = (trial - ambient) / rise
                    if max(rival) * steady <= 1:
                        assert not lumens * 1.001 < steady <= wanted, ("could be brighter", row)
        else:
            assert abs(lumens - wanted) < 0.002, row
            settled, _ = lamp.repetition(light)
            if settled is None:
                assert watts <= least_watts(lamp.survey(one_lumen), lumens) * 1.0005, ("wasteful", row)
                continue
            assert watts <= settled * 1.0005, ("settles lower", settled, row)
            for rival in mixes(lumens, celsius):
                if max(rival) <= 1:
                    assert watts <= lamp.output(rival, celsius)[3] * 1.0005, ("could draw less", row)


def best_roundings(lamp, exact_levels, lumens, white, tolerances):
    """The rule in NOTES.md, tried on every way to round each channel up or down."""
    choices = [{0, lamp.min_level} if 0 < level < lamp.min_level else {math.floor(level), math.ceil(level)}
               for level in exact_levels]
    settings = [lamp.setting(levels, white) for levels in itertools.product(*choices)]
    good = [setting for setting in settings if setting.error <= tolerances.color
            and abs(setting.lumens - lumens) <= lumens * tolerances.percent / 100]
    best = min(good or settings, key=lambda setting: setting.error)
    return [setting for setting in good or settings if lamp.is_tie(setting.levels, best.levels)]


def rounding_error_bound(lamp, setting, exact, white):
    """How far the color could be from an exact mix's, if each lit channel is half a level out.

    A channel at min_level may also have been raised across the gap below it, and one that's off may
    have been up to halfway across, even if only a cooler mix lights it."""
    duties = [level / lamp.spec["max_level"] for level in setting.levels]
    channels = lamp.channels(lamp.warm_up(duties))
    weights = [x + 15 * y + 3 * z for x, y, z, *_ in channels]
    pulls = [weight * math.dist(uv(*channel[:3]), white) for weight, channel in zip(weights, channels)]
    gap = lamp.min_level - 1
    errors = [(0.5 if level or exact_level else 0) + {0: gap / 2, lamp.min_level: gap}.get(level, 0)
              for level, exact_level in zip(setting.levels, exact.levels)]
    return (sum(pull * error for pull, error in zip(pulls, errors))
            / sum(weight * level for weight, level in zip(weights, setting.levels)))


def check_color_is_kept(lamp, row, found, brightest, before, tolerances):
    """The heat limit changed this row to `brightest`, which misses the color. Anything dimmer that shows it wins."""
    white, least = uv(*lamp.white(row["white"])), before.lumens if before else 0
    tries = [brightest.lumens * (1 - (i / 32) ** 2) for i in range(1, 32)]
    rivals = [before] if before else []
    for lumens in (lumens for lumens in tries if lumens > least):
        [dimmer] = lamp.run(f"--white={row['white']}", f"--lumens={lumens}", *options_for(tolerances))
        if dimmer["status"] != "unreachable" and "heat_limited" not in dimmer["status"]:
            rivals.append(lamp.setting(lamp.levels(dimmer), white))
            if rivals[-1].error <= tolerances.color and rivals[-1].lumens >= least:
                break
    rivals = [rival for rival in rivals if rival.error <= tolerances.color and rival.lumens >= least]
    if found.error > tolerances.color:
        assert not rivals and found == (before if brightest.lumens < least else brightest), (rivals, row)
    else:
        # A try that's cooled and rounded again isn't among the rivals, and may be a little dimmer.
        assert all(found.lumens >= rival.lumens * (1 - 8 * lamp.largest_step(rival.levels) / max(rival.levels))
                   for rival in rivals), row


def check_levels(lamp, row, fine_row, is_cooled, found, best, exact, before, tolerances, seen):
    """The row's setting, `found`, follows from `best`, which is the exact mix's best rounding."""
    white = uv(*lamp.white(row["white"]))
    if best.is_cool:
        looks_for_color = is_cooled and best.error > tolerances.color
        is_kept = looks_for_color and found.error <= tolerances.color
        assert ("heat_limited" in row["status"]) == (is_kept or "heat_limited" in fine_row["status"]), row
        assert ("drive_limited" in row["status"]) == ("drive_limited" in fine_row["status"]), row
        if looks_for_color:
            seen.update(["kept"] if is_kept else [])
            check_color_is_kept(lamp, row, found, best, before, tolerances)
        else:
            seen.update(["rounded"])
            assert found == (before if before and best.lumens < before.lumens else best), (best, row)
    elif found != before:
        # Cooling costs no more color than any rounding may. It costs only a few levels of light,
        # unless the levels are so coarse that more may have been given up to keep the color.
        seen.update(["cooled"])
        bound = rounding_error_bound(lamp, found, exact, white)
        assert found.error <= max(tolerances.color, bound), row
        step = lamp.largest_step(best.levels + found.levels)
        share = 1 - 8 * step / (max(exact.levels) * lamp.spec["max_level"] / FINEST)
        if not found.error <= tolerances.color < rounding_error_bound(lamp, best, exact, white) / share:
            one_level_each = lamp.setting([min(level, 1) for level in exact.levels], white).lumens
            assert found.lumens >= exact.lumens * share - one_level_each, row
        if found.error > tolerances.color:
            check_color_is_kept(lamp, row, found, found, before, tolerances)


def check_rounding(lamp, rows, fine_lamp, fine_rows, brightnesses, tolerances, seen):
    """Compares a real driver's levels with the exact mixes, which the finest driver's rows give."""
    one_lumen, top = lamp.white(rows[0]["white"]), lamp.spec["max_level"]
    white = uv(*one_lumen)
    before = None
    for row, fine_row, wanted in zip(rows, fine_rows, brightnesses, strict=True):
        assert (row["status"] == "unreachable") == (fine_row["status"] == "unreachable"), row
        if row["status"] == "unreachable":
            continue

        found = lamp.setting(lamp.levels(row), white)
        exact = fine_lamp.setting(fine_lamp.levels(fine_row), white)
        exact_levels = [level * top / FINEST for level in exact.levels]
        lumens = exact.lumens if "limited" in fine_row["status"] else wanted
        is_cooled = ("heat_limited" in fine_row["status"] if "limited" in fine_row["status"]
                     else fine_lamp.is_mix_changed_by_heat(one_lumen, wanted, exact.levels))
        # Even the finest driver may not show which side of a whole level the mix is on.
        if not any(0 < level < top and abs(level - round(level)) < top / FINEST for level in exact_levels):
            *ties, last = best_roundings(lamp, exact_levels, lumens, white, tolerances)
            for best in ties:
                with contextlib.suppress(AssertionError):
                    check_levels(lamp, row, fine_row, is_cooled, found, best, exact, before, tolerances, seen)
                    break
            else:
                check_levels(lamp, row, fine_row, is_cooled, found, last, exact, before, tolerances, seen)
        before = found


def random_wavelengths(rng, start, end):
    """An even grid such as an instrument gives, or an uneven one. It reaches at least to `end`."""
    step, found = rng.choice([1, 2.5, 5, 10, 3.37, None]), [start]
    while found[-1] < end:
        found.append(found[-1] + (step or rng.uniform(0.5, 9)))
    return found


def write_sheet(path, wavelengths, columns):
    with open(path, "w") as file:
        rows = [[nm] + [column(nm) for _, column in columns] for nm in wavelengths]
        csv.writer(file).writerows([["nm"] + [name for name, _ in columns], *rows])


def bell(peak, width, height):
    return lambda nm: height * math.exp(-((nm - peak) / width) ** 2 / 2)


def random_lamp(rng):
    """Each of its three sheets has its own wavelengths, and the spectra come in any order."""
    folder = Path("random")
    folder.mkdir(exist_ok=True)
    eye = read_curves(EXAMPLE / "observer.csv")
    write_sheet(folder / "observer.csv",
                random_wavelengths(rng, rng.choice([380, 400]), rng.choice([700, 770])),
                [(axis, lambda nm, axis=axis: value_at(eye[axis], nm)) for axis in "xyz"])

    sheets, channels = {"cool": [], "hot": []}, []
    for i, middle in enumerate((455, 505, 550, 595, 630)):
        peak, width, watts = middle + rng.uniform(-15, 15), rng.uniform(8, 45), rng.uniform(1, 8)
        height = watts * rng.uniform(0.1, 0.55) / (width * math.sqrt(2 * math.pi))
        for state, shift, kept in (("cool", 0, 1), ("hot", rng.uniform(0, 9), rng.uniform(0.4, 1))):
            sheets[state].append((f"c{i}", bell(peak + shift, width, kept * height)))
        channels.append(dict(name=f"c{i}", cool_watts=watts, hot_watts=watts * rng.uniform(0.92, 1)))
    for state, columns in sheets.items():
        wavelengths = random_wavelengths(rng, rng.uniform(350, 400), rng.uniform(700, 830))
        write_sheet(folder / f"{state}.csv", wavelengths, rng.sample(columns, 5))
    (folder / "lamp.json").write_text(json.dumps(dict(
        kelvins_per_watt=rng.choice([0.5, 3, 8, 20]), ambient_celsius=rng.uniform(-10, 40),
        max_celsius=rng.uniform(60, 100), cool_celsius=rng.uniform(15, 30),
        hot_celsius=rng.uniform(85, 105), channels=rng.sample(channels, 5),
        max_level=rng.choice([255, 255, 255, 1000, 4095, 65535, 2**24]))))

    # The program refuses a lamp that doesn't dim with heat.
    lamp = Lamp(folder)
    cool_lumens, hot_lumens = (sum(channel[1] for channel in channels) for channels in lamp.measured)
    return lamp if hot_lumens < cool_lumens else random_lamp(rng)


def check_lamp(lamp, rng, seen):
    whites = ["0.4599:0.4106", "0.3127:0.3290", f"{rng.randint(1000, 20000)}K"]
    whites += [f"{rng.uniform(0.1, 0.55):.4f}:{rng.uniform(0.15, 0.45):.4f}" for _ in range(4)]
    options = [f"--white={white}" for white in whites]
    first, step = rng.randrange(1800, 3100, 100), rng.randrange(100, 2100, 100)
    options.append(f"--white={first}K..{first + 2 * step}K+{step}")
    whites += [f"{first + i * step}K" for i in range(3)]

    options.append("--lumens=3..4000/30")
    brightnesses = [3 * (4000 / 3) ** (i / 29) for i in range(30)]

    tolerances = DEFAULTS
    if rng.random() < 0.6:
        tolerances = Tolerances(*(default * 10 ** rng.uniform(-1, 1) for default in DEFAULTS))
        options += options_for(tolerances)
    elif rng.random() < 0.4:
        # A small housing leaves an 8-bit driver so few levels that heat and color are at odds.
        lamp = Lamp(lamp.folder, max_level=255, kelvins_per_watt=rng.uniform(20, 40),
                    min_level=min(lamp.min_level, 8))
        tolerances = DEFAULTS._replace(color=0.001)
        options.append("--max-error=0.001")

    fine_lamp = Lamp(lamp.folder, **lamp.spec | dict(min_level=1, max_level=FINEST))
    rows, fine_rows = lamp.run(*options), fine_lamp.run(*options)
    assert [row["white"] for row in rows] == [white for white in whites for _ in range(30)]
    for start in range(0, len(rows), 30):
        curve, fine_curve = rows[start:start + 30], fine_rows[start:start + 30]
        check_curve(lamp, curve, brightnesses, tolerances, seen)
        check_curve(fine_lamp, fine_curve, brightnesses, tolerances, seen)
        if lamp.spec["max_level"] < 2**16:
            check_rounding(lamp, curve, fine_lamp, fine_curve, brightnesses, tolerances, seen)


def check_near_heat_limit(lamp, fine_lamp, white, seen):
    """Just below the most light that the lamp can give, heat changes a mix without dimming it."""
    [brightest] = fine_lamp.run(f"--white={white}", "--lumens=5000")
    brightnesses = [round(float(brightest["lumens"]) * (0.855 + i / 100), 2) for i in range(16)]
    options = [f"--white={white}", *(f"--lumens={lumens}" for lumens in brightnesses)]
    check_rounding(lamp, lamp.run(*options), fine_lamp, fine_lamp.run(*options), brightnesses, DEFAULTS, seen)


def check_search(lamp, rng):
    """No row is unreachable, dimmed or wasteful where a mix at any temperature does better.

    This is hardest in a small housing, and for a color that two channels can just mix."""
    lamp = Lamp(lamp.folder, max_level=FINEST, kelvins_per_watt=rng.uniform(8, 30))
    ambient, limit = lamp.spec["ambient_celsius"], lamp.spec["max_celsius"]
    whites = [f"{rng.randint(1200, 2200)}K", "2700K"]
    for _ in range(3):
        duties = rng.sample([rng.random(), rng.random(), 0, 0, 0], 5)
        x, y, z = lamp.output(duties, rng.uniform(ambient, limit))[:3]
        whites.append(":".join(str(math.floor(1e4 * part / (x + y + z)) / 1e4) for part in (x, y)))

    for white in whites:
        one_lumen = lamp.white(white)
        steady = lamp.survey(one_lumen)
        top = max((max(mixes)[0] for mixes in steady), default=500)
        brightnesses = sorted({round(top * share, 2) for share in
                               (0.1, 0.3, 0.5, 0.6, 0.7, 0.8, 0.85, 0.9, 0.93, 0.96, 0.98, 0.995, 2)})
        rows = lamp.run(f"--white={white}", *(f"--lumens={lumens}" for lumens in brightnesses))
        for row, wanted in zip(rows, brightnesses, strict=True):
            possible = max((min(max(mixes)[0], wanted) for mixes in steady if min(mixes)[0] <= wanted),
                           default=0)
            assert float(row["lumens"] or 0) >= possible - 0.002, ("could give", possible, row)
            if row["status"] == "unreachable":
                continue

            found = lamp.setting(lamp.levels(row), uv(*one_lumen))
            assert found.is_cool and found.error < 1e-5 and found.lumens < wanted + 0.002, row
            if float(row["watts"]) > least_watts(steady, wanted) + 0.001:
                # Only the spec's repetition may pass over a mix that draws less.
                settled, _ = lamp.repetition([wanted * value for value in one_lumen])
                assert settled and abs(float(row["watts"]) - settled) < 0.001, ("wasteful", row)


def main():
    seed, seen = os.environ.get("SEED", "1"), set()
    for number in range(int(os.environ.get("LAMPS", 40))):
        rng = random.Random(f"{seed} {number}")
        try:
            lamp = random_lamp(rng) if number else Lamp(EXAMPLE)
            check_lamp(lamp, rng, seen)
            check_search(lamp, rng)
        except AssertionError as failure:
            raise AssertionError(f"lamp {number} of seed {seed}") from failure
    assert len(seen) == 10, f"some statuses or kinds of rounding were never tried: {seen}"

    large = Lamp(EXAMPLE).run("--white=1800K..10000K+100", "--lumens=1..1500/1024")
    assert len(large) == 83 * 1024


if __name__ == "__main__":
    main()
