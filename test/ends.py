#!/usr/bin/env python3
"""Replaces random banners whose first and last lines differ from the others outside their quotes.
Each has to be exact, and then the script has to print the new one, and all else as it did."""
import itertools
import random
from pathlib import Path

from shells import QUOTES, printed, unbanner, write_font

HEIGHT, WIDTH = 5, 6
STROKES = ["_|/", "_|\\'\"`$%-"]

# The first line, those in the middle and the last. « and » stand for either kind of quotes.
WAYS = [
    ("echo «ROW", "ROW", "ROW»"),
    ("echo «ROW", "ROW", "ROW\n»"),
    ("echo «\nROW", "ROW", "ROW» | cat # 'the end'"),
    ("\techo «\tROW", "\tROW", "\tROW»"),
    ("if :; then printf '%s\\n' «# ROW #", "# ROW #", "# ROW #»; fi"),
    ('B=$UNSET«ROW', "ROW", 'ROW»; echo "$B"'),
    ("printf «ROW", "ROW", "ROW»; echo"),
    ('echo «ROW» > "motd"', 'echo «ROW» >> "motd"', 'echo «ROW» >> "motd"\ncat motd'),
    (">motd echo -e «ROW»", ">>motd echo -e «ROW»", ">>motd echo -e «ROW»\ncat motd"),
    ("{ printf «ROW\\n»", "  printf «ROW\\n»", "  printf «ROW\\n»; } | cat"),
    ("printf '%s\\n' \\\n  «ROW» \\", "  «ROW» \\", "  «ROW»"),
    ("printf '  %s\\n' «ROW» \\", "  «ROW» \\", "  «ROW» last"),
    ("printf '%b\\n' «\tROW» \\", "«\tROW» \\", "«\tROW»"),
    ("B=(«ROW»", "   «ROW»", "   «ROW»)\nprintf '%s\\n' \"${B[@]}\""),
]


def random_glyph(strokes, first, end):
    """Only the rows first..end have strokes. Neither edge is the same all the way down."""
    rows = [" " * WIDTH] * HEIGHT
    for at in range(first, end):
        edge = "+="[at % 2]
        rows[at] = edge + "".join(random.choices(strokes + " ", k=WIDTH - 2)) + edge
    return rows


def write(way, quote, rows):
    def written(row):
        if "printf «" in way[0] or "-e" in way[0] or "%b" in way[0]:
            row = row.replace("\\", "\\\\")
        return QUOTES[quote](row.replace("%", "%%") if "printf «" in way[0] else row)

    lines = [way[0]] + [way[1]] * (len(rows) - 2) + [way[2]]
    lines = [line.replace("«", quote).replace("»", quote) for line in lines]
    lines = [line.replace("ROW", written(row)) for line, row in zip(lines, rows)]
    Path("a.sh").write_text("\n".join(["#!/bin/bash", "echo start"] + lines + ["echo end\n"]))


def try_way(way, quote, old_rows, new_rows):
    """The old banner's blank rows are deleted, so the new one may need them back."""
    strokes = STROKES[0] if "B=" in way[0] else random.choice(STROKES)
    old, new = random_glyph(strokes, *old_rows), random_glyph(strokes, *new_rows)
    write_font({"A": old, "B": new})

    # If the old top row is blank, the empty text after the opening quote is that row.
    new_way = (way[0].replace("«\n", "«"), *way[1:]) if new_rows[0] < old_rows[0] else way
    write(new_way, quote, new[min(old_rows[0], new_rows[0]) : max(old_rows[1], new_rows[1])])
    expected = printed()

    write(way, quote, old[slice(*old_rows)])
    before = Path("a.sh").read_text()
    assert unbanner("list").stdout.endswith(' exact "A"\n'), before

    done = unbanner("replace", "A", "B")
    after = Path("a.sh").read_text()
    if done.returncode != 0:
        # Of two lines that differ, either may have the marks that rows between them should get.
        assert old_rows[1] - old_rows[0] == 2 and way[0].startswith(("{", "B=(")), (done, before)
        assert "has no marks to copy" in done.stdout and after == before
        return

    assert [line.rstrip() for line in printed()] == [line.rstrip() for line in expected], after
    assert unbanner("list").stdout.endswith(' exact "B"\n'), after


random.seed(0)
ROWS = [(0, 5), (0, 4), (1, 4), (1, 3)]
for case in itertools.product(WAYS, QUOTES, ROWS, ROWS):
    try_way(*case)
