"""Checks a driver's whole levels against the exact mixes, with or without --housing."""
import contextlib
import itertools
import math

from .lamps import DEFAULTS, FINEST, options_for, uv

# The ways for a row to get its levels, as check_levels adds them to `seen`.
ROUNDING_CASES = dict(
    rounded="a row with its best rounding", cooled="a row whose best rounding overheats",
    kept="a row that takes other levels to keep its color")


def best_roundings(lamp, exact_levels, lumens, white, tolerances):
    """The rule in NOTES.md, tried on every way to round each channel up or down."""
    choices = [{0, lamp.min_level} if 0 < level < lamp.min_level else {math.floor(level), math.ceil(level)}
               for level in exact_levels]
    settings = [lamp.setting(levels, white) for levels in itertools.product(*choices)]
    good = [setting for setting in settings if setting.error <= tolerances.color
            and abs(setting.lumens - lumens) <= lumens * tolerances.percent / 100]
    best = min(good or settings, key=lambda setting: setting.error)
    return [setting for setting in good or settings if lamp.is_tie(setting.levels, best.levels)]


def rounding_error_bound(lamp, setting, exact, white):
    """How far the color could be from an exact mix's, if each lit channel is half a level out.

    A channel at min_level may also have been raised across the gap below it, and one that's off may
    have been up to halfway across, even if only a cooler mix lights it."""
    duties = [level / lamp.spec["max_level"] for level in setting.levels]
    channels = lamp.channels(lamp.warm_up(duties))
    weights = [x + 15 * y + 3 * z for x, y, z, *_ in channels]
    pulls = [weight * math.dist(uv(*channel[:3]), white) for weight, channel in zip(weights, channels)]
    gap = lamp.min_level - 1
    errors = [(0.5 if level or exact_level else 0) + {0: gap / 2, lamp.min_level: gap}.get(level, 0)
              for level, exact_level in zip(setting.levels, exact.levels)]
    return (sum(pull * error for pull, error in zip(pulls, errors))
            / sum(weight * level for weight, level in zip(weights, setting.levels)))


def check_color_is_kept(lamp, row, found, brightest, before, tolerances):
    """The heat limit changed this row to `brightest`, which misses the color. Anything dimmer that shows it wins."""
    white, least = uv(*lamp.white(row["white"])), before.lumens if before else 0
    tries = [brightest.lumens * (1 - (i / 32) ** 2) for i in range(1, 32)]
    rivals = [before] if before else []
    for lumens in (lumens for lumens in tries if lumens > least):
        [dimmer] = lamp.run(f"--white={row['white']}", f"--lumens={lumens}", *options_for(tolerances))
        if dimmer["status"] != "unreachable" and "heat_limited" not in dimmer["status"]:
            rivals.append(lamp.setting(lamp.levels(dimmer), white))
            if rivals[-1].error <= tolerances.color and rivals[-1].lumens >= least:
                break
    rivals = [rival for rival in rivals if rival.error <= tolerances.color and rival.lumens >= least]
    if found.error > tolerances.color:
        assert not rivals and found == (before if brightest.lumens < least else brightest), (rivals, row)
    else:
        # A try that's cooled and rounded again isn't among the rivals, and may be a little dimmer.
        assert all(found.lumens >= rival.lumens * (1 - 8 * lamp.largest_step(rival.levels) / max(rival.levels))
                   for rival in rivals), row


def check_levels(lamp, row, fine_row, is_cooled, found, best, exact, before, tolerances, seen):
    """The row's setting, `found`, follows from `best`, which is the exact mix's best rounding."""
    white = uv(*lamp.white(row["white"]))
    if best.is_cool:
        looks_for_color = is_cooled and best.error > tolerances.color
        is_kept = looks_for_color and found.error <= tolerances.color
        assert ("heat_limited" in row["status"]) == (is_kept or "heat_limited" in fine_row["status"]), row
        assert ("drive_limited" in row["status"]) == ("drive_limited" in fine_row["status"]), row
        if looks_for_color:
            seen.update(["kept"] if is_kept else [])
            check_color_is_kept(lamp, row, found, best, before, tolerances)
        else:
            seen.update(["rounded"])
            assert found == (before if before and best.lumens < before.lumens else best), (best, row)
    elif found != before:
        # Cooling costs no more color than any rounding may. It costs only a few levels of light,
        # unless the levels are so coarse that more may have been given up to keep the color.
        seen.update(["cooled"])
        bound = rounding_error_bound(lamp, found, exact, white)
        assert found.error <= max(tolerances.color, bound), row
        step = lamp.largest_step(best.levels + found.levels)
        share = 1 - 8 * step / (max(exact.levels) * lamp.spec["max_level"] / FINEST)
        if not found.error <= tolerances.color < rounding_error_bound(lamp, best, exact, white) / share:
            one_level_each = lamp.setting([min(level, 1) for level in exact.levels], white).lumens
            assert found.lumens >= exact.lumens * share - one_level_each, row
        if found.error > tolerances.color:
            check_color_is_kept(lamp, row, found, found, before, tolerances)


def check_rounding(lamp, rows, fine_lamp, fine_rows, brightnesses, tolerances, seen):
    """Compares a real driver's levels with the exact mixes, which the finest driver's rows give."""
    one_lumen, top = lamp.white(rows[0]["white"]), lamp.spec["max_level"]
    white = uv(*one_lumen)
    before = None
    for row, fine_row, wanted in zip(rows, fine_rows, brightnesses, strict=True):
        assert (row["status"] == "unreachable") == (fine_row["status"] == "unreachable"), row
        if row["status"] == "unreachable":
            continue

        found = lamp.setting(lamp.levels(row), white)
        exact = fine_lamp.setting(fine_lamp.levels(fine_row), white)
        exact_levels = [level * top / FINEST for level in exact.levels]
        lumens = exact.lumens if "limited" in fine_row["status"] else wanted
        is_cooled = ("heat_limited" in fine_row["status"] if "limited" in fine_row["status"]
                     else fine_lamp.is_mix_changed_by_heat(one_lumen, wanted, exact.levels))
        # Even the finest driver may not show which side of a whole level the mix is on.
        if not any(0 < level < top and abs(level - round(level)) < top / FINEST for level in exact_levels):
            *ties, last = best_roundings(lamp, exact_levels, lumens, white, tolerances)
            for best in ties:
                with contextlib.suppress(AssertionError):
                    check_levels(lamp, row, fine_row, is_cooled, found, best, exact, before, tolerances, seen)
                    break
            else:
                check_levels(lamp, row, fine_row, is_cooled, found, last, exact, before, tolerances, seen)
        before = found


def check_near_heat_limit(lamp, fine_lamp, white, seen):
    """Just below the most light that the lamp can give, heat changes a mix without dimming it."""
    [brightest] = fine_lamp.run(f"--white={white}", "--lumens=5000")
    brightnesses = [round(float(brightest["lumens"]) * (0.855 + i / 100), 2) for i in range(16)]
    options = [f"--white={white}", *(f"--lumens={lumens}" for lumens in brightnesses)]
    check_rounding(lamp, lamp.run(*options), fine_lamp, fine_lamp.run(*options), brightnesses, DEFAULTS, seen)
