#!/usr/bin/env python3
"""Runs the checks of model.py and housing_model.py on drivers whose min_level is above 1.

SEED and LAMPS choose other lamps, and more of them.
"""
import itertools

from plain import held, rounding, warmed_up
from plain.draws import check_coverage, check_each_lamp
from plain.lamps import DEFAULTS, EXAMPLE, FINEST, HeldLamp, Lamp


def with_min_level(lamp, rng):
    """The lamp on a driver of up to 16 bits, whose min_level is up to a 25th of its range."""
    top = min(lamp.spec["max_level"], 65535)
    return Lamp(lamp.folder, max_level=top, min_level=rng.randint(2, top // 25))


def check_small_housing(seen):
    """These whites need a few levels of blue at the heat limit, so they keep their color by dimming."""
    lamp = Lamp(EXAMPLE, kelvins_per_watt=100, min_level=8)
    fine_lamp = Lamp(EXAMPLE, kelvins_per_watt=100, max_level=FINEST)
    for kelvin in range(2000, 2800, 50):
        options, brightnesses = (f"--white={kelvin}K", "--lumens=40..160/3"), [40, 80, 160]
        rows, fine_rows = lamp.run(*options), fine_lamp.run(*options)
        warmed_up.check_curve(lamp, rows, brightnesses, DEFAULTS, seen)
        rounding.check_rounding(lamp, rows, fine_lamp, fine_rows, brightnesses, DEFAULTS, seen)


def check_just_below_limit(seen_warm, seen_held):
    """On 8 bits, the cooler mixes that these whites are moved to often round off color."""
    for kelvins_per_watt, kelvin in itertools.product((12, 40), range(1800, 4400, 200)):
        lamps = [Lamp(EXAMPLE, kelvins_per_watt=kelvins_per_watt, **driver)
                 for driver in (dict(min_level=8, max_level=255), dict(max_level=FINEST))]
        rounding.check_near_heat_limit(*lamps, f"{kelvin}K", seen_warm)
        held_lamps = [HeldLamp(lamp, 83, 5) for lamp in lamps]
        rounding.check_near_heat_limit(*held_lamps, f"{kelvin}K", seen_held)


def main():
    seen_warm, seen_held = set(), set()

    def check(drawn, rng):
        lamp = with_min_level(drawn, rng)
        warmed_up.check_lamp(lamp, rng, seen_warm)
        held.check_lamp(lamp, rng, seen_held)

    check_small_housing(seen_warm)
    check_just_below_limit(seen_warm, seen_held)
    check_each_lamp(check, 24)
    check_coverage(seen_warm, warmed_up.CASES, "warmed-up tables")
    check_coverage(seen_held, held.CASES, "tables by temperature")


if __name__ == "__main__":
    main()
