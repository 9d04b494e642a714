#!/usr/bin/env python3
"""Replaces random banners in YAML's blocks, with PyYAML as the judge. A replacement has to be
refused just if the new banner, written there by this test, wouldn't load as it's drawn."""
import itertools
import os
import random
from pathlib import Path

from shells import unbanner, write_font

try:
    import yaml
except ImportError:
    Path(os.environ["SKIP_FILE"]).write_text("PyYAML isn't installed")
    raise SystemExit

# What comes before the block's text, its indent, and what follows it.
WAYS = [
    ("motd: |", 2, "x: 1"),
    ("a:\n  - b: |-\n", 6, "    c: 1"),
    ("a: |\n  b\n'c #d': !!str &e |+  # f", 1, "x: *e"),
    ("a:\n- |", 2, "- b"),
    ("a: |\nb:\n  |", 2, "x: 1"),
    ("--- |", 3, "..."),
    ("a:\n  b: >", 4, "x: 1"),
    ("a:\n  b: |2", 4, "x: 1"),
    ("a:\n" + " " * 32 + "b: |", 34, "x: 1"),
]
ABOVE = ["", "Welcome\n", "# a\n", "b: |\n"]


def random_glyph(width):
    indents = random.sample([0, 0, 1, 2], 3)
    rows = ["+="[at % 2] + "".join(random.choices("_|/", k=width)) for at in range(3)]
    return [(" " * indents[at] + rows[at])[: width - 1] + "+="[at % 2] for at in range(3)]


def loaded(text):
    try:
        return repr(yaml.safe_load(text))
    except yaml.YAMLError:
        return None


def try_way(way, above, mark):
    """Returns whether the banner was replaced, or None if the old one doesn't load."""
    head, indent, foot = way

    def text(rows, shift=0):
        lines = [" " * (indent + shift) + mark + row + "\n" for row in rows]
        return f"{head}\n" + (" " * indent + above) * bool(above) + "".join(lines) + f"{foot}\n"

    def loads(rows, shift=0):
        expected = loaded(text([f"<{at}>" for at in range(3)]).replace(": >", ": |"))
        for at, row in enumerate(rows):
            expected = expected.replace(f"<{at}>", " " * shift + row)
        return shift >= 0 and loaded(text(rows, shift).replace(": >", ": |")) == expected

    old, new = random_glyph(12), random_glyph(random.choice([8, 12, 14, 16]))
    if not loads(old):
        return None

    # A banner that's centered on the screen stays so.
    is_centered = indent == 34 and not mark
    shift = (12 - len(new[0])) // 2 * is_centered
    write_font({"A": old, "B": new})
    file = Path(random.choice(["a.yml", "a.yaml"]))
    file.write_text(text(old))
    done = unbanner("replace", "A", "B", name=file.name)
    if loads(new, shift):
        assert done.returncode == 0 and file.read_text() == text(new, shift), (done, text(old))
    else:
        assert done.stdout.endswith("the block's indent would change\n"), (done, file.read_text())
        assert done.returncode == 1 and file.read_text() == text(old)
    return done.returncode == 0


random.seed(0)
outcomes = [try_way(*case) for case in itertools.product(WAYS, ABOVE, [""] * 16 + ["# ", "\t"] * 2)]
assert outcomes.count(True) > 100 and outcomes.count(False) > 20
