#!/usr/bin/env python3
"""Checks the built program's tables against a plain model, on the example and on random lamps.

SEED and LAMPS choose other lamps, and more of them.
"""
import os
import random

from plain import warmed_up
from plain.draws import random_lamp
from plain.lamps import EXAMPLE, Lamp


def main():
    seed, seen = os.environ.get("SEED", "1"), set()
    for number in range(int(os.environ.get("LAMPS", 40))):
        rng = random.Random(f"{seed} {number}")
        try:
            lamp = random_lamp(rng) if number else Lamp(EXAMPLE)
            warmed_up.check_lamp(lamp, rng, seen)
            warmed_up.check_search(lamp, rng)
        except AssertionError as failure:
            raise AssertionError(f"lamp {number} of seed {seed}") from failure
    assert len(seen) == 10, f"some statuses or kinds of rounding were never tried: {seen}"

    large = Lamp(EXAMPLE).run("--white=1800K..10000K+100", "--lumens=1..1500/1024")
    assert len(large) == 83 * 1024


if __name__ == "__main__":
    main()
