#!/usr/bin/env python3
"""Replaces random banners that reach printf or echo by a way that isn't followed. Bash and dash
have to print the new banner stroke for stroke. It may be refused only for a % or an escape."""
import itertools
import random
import re
from pathlib import Path

from shells import QUOTES, printed, unbanner, with_rows, write_font

STROKES = ["_|/", "_|/\\", "_/ \\", "_|%", "\\nc0E_", "\\'\"?_"]
ESCAPE = r"""\\[\\0-7abcefnrtvEUux'"?]"""
FUNCTIONS = r"""say() { printf "$1\n"; }; tell() { echo "$1\033[0m"; }; RESET='\033[0m'"""

# The line with ROW is repeated for each row. « and » stand for either kind of quotes.
WAYS = [
    "say «ROW»",
    "tell «ROW»",
    r"say «ROW\033[0m»",
    'say «ROW»"$RESET"',
    'say "ROW$RESET"',
    r"""B=«ROW»; printf '%b\n' "$B$RESET" """,
    'B=«\nROW\n»\nprintf "$B"',
    'for row in \\\n  «ROW» \\\n  last; do say "$row"; done',
    "B=$(cat <<'END'\nROW\nEND\n)\nsay \"$B\"",
    "B=\"$(\n  cat <<'END'\nROW\nEND\n)\"\nsay \"$B\"",
    "cat <<'END' | { say \"$(cat)\"; }\nROW\nEND",
    "show() { say \"$(cat)\"; }; show <<'END'\nROW\nEND",
]

# Neither edge of a letter is the same all the way down, as a mark is.
OLD = ["+=+==", "=+=+", "+==++"]


def write(way, quote, rows):
    if "«" not in way:
        quote = '"' if '"ROW' in way else ""
    written = [QUOTES.get(quote, str)(row) for row in rows]
    body = with_rows(way.replace("«", quote).replace("»", quote), written)
    Path("a.sh").write_text(f"{FUNCTIONS}\n{body}echo end\n")


def seen(shell):
    return [re.sub(r" *(\x1b|\\033)\[0m", "", line) for line in printed(shell)]


def try_way(way, quote, strokes, width):
    """Returns whether the banner was replaced."""
    new = ["=+=+"] + [(edge + "".join(random.choices(strokes, k=4))).rstrip() for edge in "+="]
    write_font({"A": [row.ljust(5) for row in OLD], "B": [row.ljust(5) for row in new]})
    write(way, quote, [row.ljust(width) for row in OLD])
    before = Path("a.sh").read_text()
    outlines = {shell: seen(shell) for shell in ["bash", "dash"]}

    done = unbanner("replace", "A", "B")
    if done.returncode != 0:
        after_row = "\\" if re.search(r"ROW[\\$]", way) else " "
        risky = [row for row in new if re.search(f"%|{ESCAPE}", row + after_row)]
        assert risky and re.search(r"its [%\\] could be taken for code there", done.stdout), done
        assert done.returncode == 1 and Path("a.sh").read_text() == before
        return False

    for shell, outline in outlines.items():
        expected = [dict(zip(OLD, new)).get(line, line) for line in outline]
        assert expected != outline and seen(shell) == expected, Path("a.sh").read_text()
    assert unbanner("list").stdout.endswith(' exact "B"\n')
    return True


random.seed(0)
outcomes = [try_way(*case) for case in itertools.product(WAYS, QUOTES, STROKES, [0, 5])]
assert outcomes.count(True) > len(outcomes) / 3, outcomes.count(True)
