#!/usr/bin/env python3
"""Runs requests that are too large, and the largest that's allowed, through the built program."""
import os
import subprocess
from pathlib import Path

EXAMPLE = Path(__file__).resolve().parent.parent / "example"
COMMAND = [os.environ["PROGRAM"], f"--lamp={EXAMPLE}/lamp.json",
           *(f"--{name}={EXAMPLE / name}.csv" for name in ("cool", "hot", "observer"))]
REFUSAL = "lampmix: --white and --lumens ask for more than 1000000 rows\n"


def check_refused(*options):
    Path("table.csv").write_text("old")
    for out in ([], ["--out=table.csv"]):
        done = subprocess.run([*COMMAND, *options, *out], capture_output=True, text=True, timeout=20)
        said = (done.returncode, done.stdout[:200], done.stderr[:200])
        assert said == (2, "", REFUSAL), (options[:10], said)
    assert Path("table.csv").read_text() == "old"


def count_rows(*options):
    done = subprocess.run([*COMMAND, *options], capture_output=True, text=True)
    assert done.returncode == 0, (options[:10], done.stderr)
    return done.stdout.count("\n") - 1


def main():
    check_refused("--white=2700K", "--lumens=1..800/4000000000")
    check_refused("--white=1000K..4000001000K+1", "--lumens=800")
    check_refused("--white=2000K..3000K+1", "--lumens=1..800/1000")
    assert count_rows("--white=2001K..3000K+1", "--lumens=1..800/1000") == 1_000_000


if __name__ == "__main__":
    main()
