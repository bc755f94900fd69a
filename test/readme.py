#!/usr/bin/env python3
"""Checks that each example in README.md prints what's shown: the table, and then the summary."""
import os
import re
import subprocess
from pathlib import Path

PROJECT = Path(__file__).resolve().parent.parent


def main():
    text = (PROJECT / "README.md").read_text(encoding="utf-8").replace("\\\n", "")
    examples = re.findall(r"```console\n\$ tmp/main (.*?)\n(.*?)```", text, re.DOTALL)
    assert examples and len(examples) == text.count("```console")
    for options, shown in examples:
        done = subprocess.run([os.environ["PROGRAM"], *options.split()], cwd=PROJECT,
                              capture_output=True, encoding="utf-8")
        assert (done.returncode, done.stdout + done.stderr) == (0, shown), done


if __name__ == "__main__":
    main()
