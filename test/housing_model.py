#!/usr/bin/env python3
"""Checks tables by the housing's temperature against a plain model, on the example and on random lamps.

SEED and LAMPS choose other lamps, and more of them.
"""
import os
import random

from plain import held
from plain.draws import random_lamp
from plain.lamps import EXAMPLE, Lamp


def main():
    seed, seen = os.environ.get("SEED", "1"), set()
    for number in range(int(os.environ.get("LAMPS", 30))):
        rng = random.Random(f"{seed} {number}")
        try:
            held.check_lamp(random_lamp(rng) if number else Lamp(EXAMPLE), rng, seen)
        except AssertionError as failure:
            raise AssertionError(f"lamp {number} of seed {seed}") from failure
    assert len(seen) == 12, f"some statuses or kinds of rounding were never tried: {seen}"


if __name__ == "__main__":
    main()
