#!/usr/bin/env python3
"""Widens banners that printf prints by random formats, with bash as the judge. The widest one that
fits the screen and its box has to be taken, and any wider one refused, with that as the room."""
import random
import re
from pathlib import Path

from shells import run, unbanner, with_rows, write_font

OLD_WIDTH = 8
TEXTS = ["", "", " ", " " * 24, "\\t", "\t", "|", "║ ", "%%", "\\033[1m", "\\101", "'\"$UNSET\"'"]
TEXTS += ["'\"$(printf '%.0s' a)${UNSET:+a b}\"'", "'\\ '", "$A", " " * 75]

# A conversion, and the arguments that it takes.
NEIGHBORS = [("", "")] * 3 + [("%s", "label"), ("%9s", "''"), ("%*s", "5 a"), ("%.2s", "abcdef")]
NEIGHBORS += [("%b", "'\\033[0m\\t'"), ("%s", "$'\\e[0m'"), ("%s", "2>&1 '#'")]

# The same for a row, with the width that it's padded to.
FIELDS = [("%s", "", 0), ("%b", "", 0), ("%.17s", "", 0), ("%-20s", "", 20), ("%30s", "", 30)]
FIELDS += [("%-*s", "14", 14), ("%*b", "-25", 25)]


def glyph(width):
    return [left + "_" * (width - 2) + right for left, right in ["+=", "=+", "/|"]]


def random_way():
    (lead, first), (trail, last) = random.choices(NEIGHBORS, k=2)
    field, star, padding = random.choice(FIELDS)
    a, b, c, d = random.choices(TEXTS, k=4)
    command = f"printf {random.choice(['', '-- '])}'{a}{lead}{b}{field}{c}{trail}{d}\\n'"
    arguments = f"{first} {star} 'ROW' {last}"
    way = random.choice([f"{command} {arguments}", f"{command} \\\n {arguments} \\\n | cat"])
    return way, padding


def printed(text):
    return re.sub("\x1b\\[.m", "", run("bash", "-c", text).stdout).expandtabs().splitlines()


def written(text):
    """An escaped percent sign takes one column of a script's line."""
    return text.replace("%%", "%").splitlines()


def widest(lines):
    return max(len(line.expandtabs()) for line in lines if "__" in line)


def try_way(way, padding, given):
    """Returns the room, or none if not even the old banner fits."""

    def script(width):
        return with_rows(way.rstrip(), glyph(width))

    before = script(OLD_WIDTH)
    old = printed(before)
    screen = given or max(80, widest(old + written(before)))
    has_side = old[0].partition(glyph(OLD_WIDTH)[0])[2].strip()

    def fits(width):
        lines = printed(script(width))
        return (
            widest(lines + written(script(width))) <= screen
            and all(row in line for row, line in zip(glyph(width), lines))
            and not (has_side and 0 < padding < width)
        )

    def replace(width):
        write_font({"A": glyph(OLD_WIDTH), "B": glyph(width)})
        Path("a.sh").write_text(before)
        done = unbanner("replace", "A", "B", *["--width", str(given)] * bool(given))
        return done.stdout, Path("a.sh").read_text()

    if not fits(OLD_WIDTH):
        assert replace(OLD_WIDTH + 1)[1] == before, before
        return None

    room = OLD_WIDTH
    for step in [64, 32, 16, 8, 4, 2, 1]:
        room += step * fits(room + step)
    if room > OLD_WIDTH:
        assert replace(room)[1] == script(room), (replace(room), room, screen)
    for width in [room + 1, 200]:
        message, after = replace(width)
        assert after == before, (after, screen)
        assert message.endswith(f"needs {width} columns, and there are {room}\n"), (message, before)
    return room


random.seed(0)
rooms = [try_way(*random_way(), random.choice([None, 60, 80, 120])) for _ in range(300)]
assert rooms.count(None) < len(rooms) / 2
for way in [r"%40s%s\\n '' 'ROW'", r"'\t\t\t%9sROW\n'", r'"%30s%s\\n" a "ROW"']:
    assert try_way(f"printf {way}", 0, 80) < 60
