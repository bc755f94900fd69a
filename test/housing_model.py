#!/usr/bin/env python3
"""Checks tables by the housing's temperature against a plain model, on the example and on random lamps.

SEED and LAMPS choose other lamps, and more of them.
"""
from plain import held
from plain.draws import check_coverage, check_each_lamp


def main():
    seen = set()
    check_each_lamp(lambda lamp, rng: held.check_lamp(lamp, rng, seen), 30)
    check_coverage(seen, held.CASES, "tables by temperature")


if __name__ == "__main__":
    main()
