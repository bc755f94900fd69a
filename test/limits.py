#!/usr/bin/env python3
"""Runs requests that are too large, and the largest that's allowed, through the built program."""
import os
import random
import subprocess
from pathlib import Path

EXAMPLE = Path(__file__).resolve().parent.parent / "example"
COMMAND = [os.environ["PROGRAM"], f"--lamp={EXAMPLE}/lamp.json",
           *(f"--{name}={EXAMPLE / name}.csv" for name in ("cool", "hot", "observer"))]
REFUSAL = "lampmix: --white and --lumens ask for more than 1000000 rows\n"
HOUSING_REFUSAL = "lampmix: --white, --housing and --lumens ask for more than 1000000 rows\n"


def check_refused(*options, refusal=REFUSAL):
    Path("table.csv").write_text("old")
    for out in ([], ["--out=table.csv"]):
        done = subprocess.run([*COMMAND, *options, *out], capture_output=True, text=True, timeout=20)
        said = (done.returncode, done.stdout[:200], done.stderr[:200])
        assert said == (2, "", refusal), (options[:10], said)
    assert Path("table.csv").read_text() == "old"


def count_rows(*options):
    done = subprocess.run([*COMMAND, *options], capture_output=True, text=True)
    assert done.returncode == 0, (options[:10], done.stderr)
    return done.stdout.count("\n") - 1


def split(rng, total):
    """Up to 40 counts that add up to `total`."""
    cuts = sorted({0, total, *(rng.randint(0, total) for _ in range(rng.choice([0, 1, 39])))})
    return [b - a for a, b in zip(cuts, cuts[1:])]


def draw_request(rng, whites, brightnesses):
    """Options for this many of each, in any order. Their ranges overlap, and some are repeats."""
    options = []
    for count in split(rng, whites):
        step = rng.choice([1, 100])
        options.append(f"--white=2700K..{2700 + (count - 1) * step}K+{step}" if count > 1
                       else rng.choice(["--white=2700K", "--white=0.3127:0.3290"]))
    for count in split(rng, brightnesses):
        options.append(f"--lumens=1..800/{count}" if count > 1 else "--lumens=800")
    return rng.sample(options, len(options))


def check_drawn_requests():
    """Some are only just too large, and others overflow any machine integer."""
    rng = random.Random(1)
    for _ in range(300):
        one = rng.randint(1, 10 ** rng.choice([0, 1, 2, 3, 4, 5, 6, 9, 18, 19, 40]))
        other = 1_000_000 // one + rng.choice([1, rng.randint(1, 10 ** rng.randint(1, 20))])
        check_refused(*draw_request(rng, *rng.sample([one, other], 2)))


def check_repeats_count():
    """These ask for 1000000 rows, or a few more, though nearly all are repeats."""
    whites, lumens = ["--white=2700K..2900K+100"] * 333 + ["--white=2700"], ["--lumens=1..9/4"] * 250
    assert count_rows(*whites, *lumens) == 3 * 4
    check_refused(*whites, "--white=2700K", *lumens)
    check_refused(*whites, *lumens, "--lumens=1")

    # Each of these is allowed by itself, and together they'd fill any memory.
    check_refused("--white=2700K", *["--lumens=1..800/1000000"] * 10_000)
    check_refused("--lumens=800", *["--white=1001K..1001000K+1"] * 10_000)


def check_temperatures_count():
    """Whites times brightnesses are within the limit here, so the temperatures decide."""
    rng = random.Random(2)
    for _ in range(100):
        whites, brightnesses = (rng.randint(1, 10 ** rng.randint(0, 3)) for _ in range(2))
        temperatures = 1_000_000 // (whites * brightnesses) + rng.choice([1, 10 ** rng.randint(1, 18)])
        housings = [f"--housing=-20..{count - 21}+1" if count > 1 else "--housing=60"
                    for count in split(rng, temperatures)]
        check_refused(*draw_request(rng, whites, brightnesses), *housings, refusal=HOUSING_REFUSAL)

    options = ["--white=2700K"] * 100 + ["--lumens=1..9/4"] * 25 + ["--housing=-15..80+5"] * 5
    assert count_rows(*options) == 20 * 4
    check_refused(*options, "--housing=60", refusal=HOUSING_REFUSAL)
    assert count_rows("--white=2100K..7000K+100", "--housing=-14..85+1", "--lumens=1..800/200") == 1_000_000


def main():
    check_drawn_requests()
    check_repeats_count()
    check_temperatures_count()
    check_refused("--white=2700K", "--lumens=1..800/4000000000")
    check_refused("--white=1000K..4000001000K+1", "--lumens=800")
    check_refused("--white=2000K..3000K+1", "--lumens=1..800/1000")
    assert count_rows("--white=2001K..3000K+1", "--lumens=1..800/1000") == 1_000_000


if __name__ == "__main__":
    main()
