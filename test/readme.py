#!/usr/bin/env python3
"""Runs the commands in README.md. Each has to print just what's shown under it."""
import re
import shutil
from pathlib import Path

from shells import run

PROJECT = Path(__file__).resolve().parent.parent
shutil.copytree(PROJECT / "examples", "examples")

readme = (PROJECT / "README.md").read_text(encoding="utf-8")
examples = re.findall(r"(?m)^    \$ (.*)\n((?:    (?!\$ ).*\n)*)", readme)
assert examples
for command, shown in examples:
    done = run("sh", "-c", re.sub("^unbanner", '"$PROGRAM"', command))
    assert done.stdout.rstrip() == re.sub("(?m)^    ", "", shown).rstrip(), done
    assert not done.stderr, done
