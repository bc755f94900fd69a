"""Checks the tables of a lamp that has warmed up."""
import functools
import itertools
import math

from .lamps import DEFAULTS, FINEST, Lamp, Tolerances, options_for, uv
from .rounding import ROUNDING_CASES, check_rounding

STATUSES = ["ok", "unreachable", "heat_limited", "drive_limited", "off_color", "off_brightness", "jump"]
CASES = {status: f"the status {status}" for status in STATUSES} | ROUNDING_CASES


def least_watts(survey, lumens):
    """The least power that gives this light at any of a survey's temperatures."""
    return min((low_watts + (high_watts - low_watts) * (lumens - low) / (high - low)
                for mixes in survey
                for (low, low_watts), (high, high_watts) in itertools.permutations(mixes, 2)
                if low <= lumens < high), default=math.inf)


def check_curve(lamp, rows, brightnesses, tolerances, seen):
    one_lumen = lamp.white(rows[0]["white"])
    white = uv(*one_lumen)
    ambient, limit, top = (lamp.spec[k] for k in ("ambient_celsius", "max_celsius", "max_level"))

    @functools.cache
    def mixes(lumens, celsius):
        return list(lamp.three_color_mixes([lumens * value for value in one_lumen], celsius))

    before = None
    for row, wanted in zip(rows, brightnesses, strict=True):
        flags = row["status"].split("+")
        seen.update(flags)
        cells = [row[f"level_{channel['name']}"] for channel in lamp.spec["channels"]]
        if "unreachable" in flags:
            assert cells == [""] * 5 and not mixes(1, ambient), row
            continue
        assert any(mixes(1, ambient + (limit - ambient) * i / 20) for i in range(21)), row

        assert all(lamp.accepts(int(cell)) for cell in cells), row
        duties = [int(cell) / top for cell in cells]
        celsius = lamp.warm_up(duties)
        *light, watts, _ = lamp.output(duties, celsius)
        color, lumens = uv(*light), light[1]
        error = math.dist(color, white)
        assert celsius <= limit + 1e-9, row
        assert ("off_color" in flags) == (error > tolerances.color), row
        is_limited = "heat_limited" in flags or "drive_limited" in flags
        misses = abs(lumens - wanted) > wanted * tolerances.percent / 100
        assert ("off_brightness" in flags) == (misses and (lumens > wanted or not is_limited)), row
        expected = dict(celsius=celsius, lumens=lumens, watts=watts, color_error=error,
                        u_prime=color[0], v_prime=color[1], wanted_lumens=wanted)

        shifts = [0]
        if before:
            old_duties, old_celsius, old_color, old_lumens = before
            assert lumens >= old_lumens, row
            instant = max(math.dist(uv(*lamp.output(duties, old_celsius)[:3]), old_color),
                          math.dist(uv(*lamp.output(old_duties, celsius)[:3]), color))
            shifts = [math.dist(color, old_color), instant]
            expected.update(settled_shift=shifts[0], instant_shift=shifts[1])
        else:
            assert row["settled_shift"] == row["instant_shift"] == "", row
        assert ("jump" in flags) == (max(shifts) > tolerances.jump), row
        before = duties, celsius, color, lumens

        for name, value in expected.items():
            places = len(row[name].partition(".")[2])
            assert abs(float(row[name]) - value) <= 0.5001 * 10**-places, (name, value, row)

        # With a fine driver, the levels are all but the exact mix.
        if top < 2**24 or lamp.min_level > 1:
            continue
        assert error < 1e-5, row
        if is_limited:
            assert lumens < wanted, row
            for trial in (ambient + (limit - ambient) * i / 40 for i in range(41)):
                for rival in mixes(1, trial):
                    # At this brightness, the rival holds the lamp at just the trial's temperature.
                    rise = lamp.spec["kelvins_per_watt"] * lamp.output(rival, trial)[4]
                    steady = (trial - ambient) / rise
                    if max(rival) * steady <= 1:
                        assert not lumens * 1.001 < steady <= wanted, ("could be brighter", row)
        else:
            assert abs(lumens - wanted) < 0.002, row
            settled, _ = lamp.repetition(light)
            if settled is None:
                assert watts <= least_watts(lamp.survey(one_lumen), lumens) * 1.0005, ("wasteful", row)
                continue
            assert watts <= settled * 1.0005, ("settles lower", settled, row)
            for rival in mixes(lumens, celsius):
                if max(rival) <= 1:
                    assert watts <= lamp.output(rival, celsius)[3] * 1.0005, ("could draw less", row)


def check_lamp(lamp, rng, seen):
    whites = ["0.4599:0.4106", "0.3127:0.3290", f"{rng.randint(1000, 20000)}K"]
    whites += [f"{rng.uniform(0.1, 0.55):.4f}:{rng.uniform(0.15, 0.45):.4f}" for _ in range(4)]
    options = [f"--white={white}" for white in whites]
    first, step = rng.randrange(1800, 3100, 100), rng.randrange(100, 2100, 100)
    options.append(f"--white={first}K..{first + 2 * step}K+{step}")
    whites += [f"{first + i * step}K" for i in range(3)]

    options.append("--lumens=3..4000/30")
    brightnesses = [3 * (4000 / 3) ** (i / 29) for i in range(30)]

    tolerances = DEFAULTS
    if rng.random() < 0.6:
        tolerances = Tolerances(*(default * 10 ** rng.uniform(-1, 1) for default in DEFAULTS))
        options += options_for(tolerances)
    elif rng.random() < 0.4:
        # A small housing leaves an 8-bit driver so few levels that heat and color are at odds.
        lamp = Lamp(lamp.folder, max_level=255, kelvins_per_watt=rng.uniform(20, 40),
                    min_level=min(lamp.min_level, 8))
        tolerances = DEFAULTS._replace(color=0.001)
        options.append("--max-error=0.001")

    fine_lamp = Lamp(lamp.folder, **lamp.spec | dict(min_level=1, max_level=FINEST))
    rows, fine_rows = lamp.run(*options), fine_lamp.run(*options)
    assert [row["white"] for row in rows] == [white for white in whites for _ in range(30)]
    for start in range(0, len(rows), 30):
        curve, fine_curve = rows[start:start + 30], fine_rows[start:start + 30]
        check_curve(lamp, curve, brightnesses, tolerances, seen)
        check_curve(fine_lamp, fine_curve, brightnesses, tolerances, seen)
        if lamp.spec["max_level"] < 2**16:
            check_rounding(lamp, curve, fine_lamp, fine_curve, brightnesses, tolerances, seen)


def check_search(lamp, rng):
    """No row is unreachable, dimmed or wasteful where a mix at any temperature does better.

    This is hardest in a small housing, and for a color that two channels can just mix."""
    lamp = Lamp(lamp.folder, max_level=FINEST, kelvins_per_watt=rng.uniform(8, 30))
    ambient, limit = lamp.spec["ambient_celsius"], lamp.spec["max_celsius"]
    whites = [f"{rng.randint(1200, 2200)}K", "2700K"]
    for _ in range(3):
        duties = rng.sample([rng.random(), rng.random(), 0, 0, 0], 5)
        x, y, z = lamp.output(duties, rng.uniform(ambient, limit))[:3]
        whites.append(":".join(str(math.floor(1e4 * part / (x + y + z)) / 1e4) for part in (x, y)))

    for white in whites:
        one_lumen = lamp.white(white)
        steady = lamp.survey(one_lumen)
        top = max((max(mixes)[0] for mixes in steady), default=500)
        brightnesses = sorted({round(top * share, 2) for share in
                               (0.1, 0.3, 0.5, 0.6, 0.7, 0.8, 0.85, 0.9, 0.93, 0.96, 0.98, 0.995, 2)})
        rows = lamp.run(f"--white={white}", *(f"--lumens={lumens}" for lumens in brightnesses))
        for row, wanted in zip(rows, brightnesses, strict=True):
            possible = max((min(max(mixes)[0], wanted) for mixes in steady if min(mixes)[0] <= wanted),
                           default=0)
            assert float(row["lumens"] or 0) >= possible - 0.002, ("could give", possible, row)
            if row["status"] == "unreachable":
                continue

            found = lamp.setting(lamp.levels(row), uv(*one_lumen))
            assert found.is_cool and found.error < 1e-5 and found.lumens < wanted + 0.002, row
            if float(row["watts"]) > least_watts(steady, wanted) + 0.001:
                # Only the spec's repetition may pass over a mix that draws less.
                settled, _ = lamp.repetition([wanted * value for value in one_lumen])
                assert settled and abs(float(row["watts"]) - settled) < 0.001, ("wasteful", row)
