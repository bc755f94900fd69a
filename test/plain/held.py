"""Checks tables by the housing's temperature."""
import math

from . import warmed_up
from .lamps import DEFAULTS, FINEST, HeldLamp, Lamp, Tolerances, options_for, uv
from .rounding import check_rounding

CASES = warmed_up.CASES | dict(drift="the status drift", off="a row that's off")


def midway_error(lamp, row, colder_row, white):
    if not colder_row or colder_row["status"] == "unreachable":
        return None
    averages = [(a + b) / 2 for a, b in zip(lamp.levels(row), lamp.levels(colder_row))]
    levels = [lamp.min_level if 0 < level < lamp.min_level else math.floor(level + 0.5) for level in averages]
    celsius = (lamp.celsius + int(colder_row["housing_celsius"])) / 2
    light = lamp.output([level / lamp.spec["max_level"] for level in levels], celsius)[:3]
    return math.dist(uv(*light), white) if any(levels) else None


def check_figures(lamp, rows, colder_rows, brightnesses, tolerances, seen):
    """Each row's figures and flags are those of its levels, which are within the allowance."""
    one_lumen = lamp.white(rows[0]["white"])
    white, is_reachable = uv(*one_lumen), any(lamp.three_color_mixes(one_lumen, lamp.celsius))
    old_color, old_lumens = None, 0
    for row, colder_row, wanted in zip(rows, colder_rows, brightnesses, strict=True):
        flags = row["status"].split("+")
        seen.update(flags)
        if not is_reachable:
            assert list(row.values())[3:] == ["unreachable"] + [""] * 13, row
            continue

        levels = lamp.levels(row)
        *light, watts, heat = lamp.measure(levels)
        color, lumens = uv(*light) if any(levels) else None, light[1]
        assert all(lamp.accepts(level) for level in levels), row
        assert heat <= lamp.allowance * (1 + 1e-12) and lumens >= old_lumens, row
        if not color:
            seen.add("off")
            assert "heat_limited" in flags and lamp.measure([lamp.min_level] * 5)[4] > lamp.allowance, row

        error = color and math.dist(color, white)
        shift = color and old_color and math.dist(color, old_color)
        midway = midway_error(lamp, row, colder_row, white)
        old_color, old_lumens = color, lumens

        limits = [flag for flag in flags if flag.endswith("_limited")][:1]
        excess = 100 * (lumens / wanted - 1)
        faults = dict(off_color=(error or 0) > tolerances.color,
                      off_brightness=excess > tolerances.percent or not limits and -excess > tolerances.percent,
                      jump=(shift or 0) > tolerances.jump, drift=(midway or 0) > tolerances.color)
        assert flags == (limits + [flag for flag in faults if faults[flag]] or ["ok"]), row

        u_prime, v_prime = color or (None, None)
        for places, figures in (
            (3, dict(wanted_lumens=wanted, lumens=lumens, watts=watts, heat_watts=heat)),
            (5, dict(u_prime=u_prime, v_prime=v_prime, color_error=error, shift=shift, midway_error=midway)),
        ):
            for name, value in figures.items():
                if value is None:
                    assert row[name] == "", (name, row)
                else:
                    assert len(row[name].partition(".")[2]) == places, (name, row)
                    assert abs(float(row[name]) - value) <= 0.5001 * 10**-places, (name, value, row)


def check_mixes(lamp, rows, brightnesses):
    """With the finest driver, the levels are all but the exact mix."""
    one_lumen = lamp.white(rows[0]["white"])
    _, most, _, _, its_heat = max(lamp.mixes(one_lumen), key=lambda output: output[1])
    limit = "heat_limited" if math.isclose(its_heat, lamp.allowance) else "drive_limited"
    for row, wanted in zip(rows, brightnesses, strict=True):
        _, lumens, _, watts, _ = lamp.measure(lamp.levels(row))
        limits = [flag for flag in row["status"].split("+") if flag.endswith("_limited")]
        assert limits == ([] if wanted <= most else [limit]), row
        slack = 1e-6 + 8 / max(lamp.levels(row))  # A tiny allowance leaves even this driver few levels.
        assert math.isclose(lumens, min(wanted, most), rel_tol=slack), (most, row)
        assert float(row["color_error"]) < slack, row
        if wanted <= most:
            least = min(output[3] for output in lamp.mixes(one_lumen, wanted))
            assert math.isclose(watts, least, rel_tol=slack), (least, row)


def check_lamp(lamp, rng, seen):
    limit = math.ceil(lamp.spec["max_celsius"])
    lamp.spec["max_celsius"] = rng.choice([limit, limit, limit + rng.random()])
    first, step = rng.randint(-10, 20), rng.randint(1, 30)
    singles = [limit, limit - 1, limit - rng.randint(1, 10), first]
    temperatures = sorted({*singles, first + step})
    foldback = rng.choice([5, 5, 0.3, rng.uniform(1, 100), 1000])

    # The last is one that two channels can just mix, so it's reachable only at some temperatures.
    x, y, z = lamp.output(rng.sample([rng.random(), rng.random(), 0, 0, 0], 5), rng.uniform(20, 60))[:3]
    whites = [f"{rng.randint(1500, 2200)}K", f"{rng.randint(2300, 10000)}K",
              ":".join(str(math.floor(1e4 * part / (x + y + z)) / 1e4) for part in (x, y))]
    brightnesses = [3 * (4000 / 3) ** (i / 19) for i in range(20)]
    tolerances = rng.choice([DEFAULTS._replace(color=0.001),
                             Tolerances(*(default * 10 ** rng.uniform(-1, 1) for default in DEFAULTS))])
    options = [*(f"--white={white}" for white in whites), "--lumens=3..4000/20", *options_for(tolerances),
               *(f"--housing={celsius}" for celsius in singles), f"--housing={first}..{first + step}+{step}",
               *([] if foldback == 5 else [f"--foldback={foldback}"])]

    fine_lamp = Lamp(lamp.folder, **lamp.spec | dict(min_level=1, max_level=FINEST))
    rows, fine_rows = lamp.run(*options), fine_lamp.run(*options)
    assert [(row["white"], row["housing_celsius"]) for row in rows] == [
        (white, str(celsius)) for white in whites for celsius in temperatures for _ in range(20)]
    for start in range(0, len(rows), 20):
        celsius = int(rows[start]["housing_celsius"])
        held, fine_held = HeldLamp(lamp, celsius, foldback), HeldLamp(fine_lamp, celsius, foldback)
        for each_lamp, table in ((held, rows), (fine_held, fine_rows)):
            colder = table[start - 20:start] if celsius > temperatures[0] else [None] * 20
            check_figures(each_lamp, table[start:start + 20], colder, brightnesses, tolerances, seen)

        curve, fine_curve = rows[start:start + 20], fine_rows[start:start + 20]
        if curve[0]["status"] != "unreachable" and held.allowance > 0:
            check_mixes(fine_held, fine_curve, brightnesses)
        if lamp.spec["max_level"] < 2**16 and all(row["u_prime"] for row in curve):
            check_rounding(held, curve, fine_held, fine_curve, brightnesses, tolerances, seen)
