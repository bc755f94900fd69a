#!/usr/bin/env python3
"""Checks the built program's tables against a plain model, on the example and on random lamps.

SEED and LAMPS choose other lamps, and more of them.
"""
from plain import warmed_up
from plain.draws import check_coverage, check_each_lamp
from plain.lamps import EXAMPLE, Lamp


def main():
    seen = set()

    def check(lamp, rng):
        warmed_up.check_lamp(lamp, rng, seen)
        warmed_up.check_search(lamp, rng)

    check_each_lamp(check, 40)
    large = Lamp(EXAMPLE).run("--white=1800K..10000K+100", "--lumens=1..1500/1024")
    assert len(large) == 83 * 1024
    check_coverage(seen, warmed_up.CASES, "warmed-up tables")


if __name__ == "__main__":
    main()
