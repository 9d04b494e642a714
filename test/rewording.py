#!/usr/bin/env python3
"""Replaces a word in random captions that are full of code, by a word that may look like code, and
runs the scripts. Each has to print the new word in place of the old and all else as it did, or else
be left as it was, which a harmless word mustn't be."""
import random
import re
from pathlib import Path

from shells import printed, unbanner, write_font

# The program can't know what code prints, so none of it here begins or ends with a letter.
HEAD = "A=:1: A_2=:2: V=. BOLD=$(printf '\\033[1m')\nA() { echo :3:; }\n"
HEAD += "say() { printf \"$1\\n\"; }\n"
SIGNS = "Avn1$`\\%\"'({"
TEXT = ["A", "A", "A", " ", " ", "-", "2", "a", "é", "(A)"]
DOUBLE = TEXT + ["$A-", "${A}-", "$A_2-", "$V-", "${BOLD}A", "$(A)-", "`A`", "\\$", "\\`"]
DOUBLE += ['$(echo ")" A | tr A :)', "$((N - 1))-", "${V:-A}-", "'"]
SINGLE = TEXT + ["$A", "`A`", '"', "'\\''"]
ESCAPES = ["\\t", "\\033[1m", "\\033[2J", "\\\\"]

# The line with ROW is repeated for each row.
WAYS = [
    ("bash", 'echo "ROW"', DOUBLE + ['\\"', "\\\\", "\\A"]),
    ("bash", 'echo -e "ROW"', DOUBLE + ESCAPES[:3]),
    ("bash", "echo 'ROW'", SINGLE + ["\\", "%"]),
    ("bash", "echo $'ROW'", TEXT + ESCAPES + ["$A", "\\'", "\\A"]),
    ("bash", "cat <<END\nROW\nEND", DOUBLE + ['"', "\\\\", "\\A"]),
    ("bash", "cat <<'END'\nROW\nEND", SINGLE + ["\\", "%"]),
    ("dash", "echo 'ROW'", SINGLE + ESCAPES + ["\\A"]),
    ("dash", "printf 'ROW\\n'", SINGLE + ESCAPES + ["%%", "%1s"]),
    ("dash", "printf '%s\\n' \"ROW\"", DOUBLE + ["\\\\", "%"]),
    ("dash", "say 'ROW'", SINGLE + ESCAPES + ["\\A"]),
]
COLOR = "\x1b\\[1m"


def glyph(number):
    bits = f"{number:04b}".replace("0", "_").replace("1", "/")
    return [f"+{bits}=", f"={bits}+", f"|{bits}|"]


def write(shell, form, captions):
    before, line, after = re.fullmatch(r"(?s)(.*\n)?([^\n]*ROW[^\n]*)(.*)", form).groups("")
    lines = [line.replace("ROW", row + text) for row, text in zip(glyph(0), captions)]
    script = f"#!/bin/{shell}\n{HEAD}{before}" + "\n".join(lines) + f"{after}\necho A\n"
    Path("a.sh").write_text(script)


def reworded(line, word):
    """Colors print nothing, and any other of a terminal's commands ends a word."""
    parts = re.split(f"({COLOR})", line.replace("\x1b[2J", "\0"))
    for at in range(0, len(parts), 2):
        before, after = "".join(parts[:at:2])[-1:], "".join(parts[at + 2 :: 2])[:1]
        marked = re.sub(r"(?<![^\W_])A(?![^\W_])", "\1", f"{before}{parts[at]}{after}")
        parts[at] = marked[len(before) : len(marked) - len(after)].replace("\1", word)
    return "".join(parts).replace("\0", "\x1b[2J")


def try_way(shell, form, pieces):
    captions = [" x " + "".join(random.choices(pieces, k=6)) + " ." for _ in range(2)] + [""]
    word = "".join(random.choices(random.choice([SIGNS, "Avn1"]), k=random.randint(1, 3)))
    write(shell, form, captions)
    before, old = Path("a.sh").read_text(), printed(shell)
    done = unbanner("replace", "--captions", "--width", "300", "A", word)
    after = Path("a.sh").read_text()
    if "can't replace" in done.stdout:
        assert after == before and not (word.isalnum() and "\\A" not in before), (done, before)
        return

    rows = ["".join(glyph(SIGNS.index(sign))[at] for sign in word) for at in range(3)]
    new = [row + reworded(line[6:], word) for row, line in zip(rows, old)]
    count = sum(line[len(row) :] != was[6:] for row, line, was in zip(rows, new, old))
    ending = ["", ", and in 1 caption", ", and in 2 captions"][count]
    assert printed(shell) == new + old[3:], f"{done}\n{before}{after}{new}"
    assert done.stdout.endswith(f' replaced "A" with "{word}"{ending}\n'), f"{done}\n{before}"


if __name__ == "__main__":
    random.seed(0)
    write_font({sign: glyph(number) for number, sign in enumerate(SIGNS)})
    for way in WAYS * 40:
        try_way(*way)
