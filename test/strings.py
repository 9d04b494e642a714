#!/usr/bin/env python3
"""Replaces random banners in scripts whose quotes are hard to follow, and runs the scripts. Each
has to be left as it was, or else print the new banner where it printed the old one."""
import random
import re
import sys
from pathlib import Path

from shells import run, unbanner, with_rows, write_font

HEIGHT = 3
HARMLESS = "_|/"
STROKES = [HARMLESS, "_|\\", "\\n0_", "_|`", "_|'", '_|"', "_$(}"]
RUNNERS = {".py": [sys.executable, "-SWignore"], ".sh": ["bash"]}

# The line with ROW is repeated for each row. Here only harmless strokes have to be taken.
UNFOLLOWED = [
    ("a.py", 'print("ROW")'),
    ("a.py", "print(r'ROW')"),
    ("a.py", 'print("""\nROW\n""")'),
    ("a.py", 'print("""\\\nROW\n""")'),
    ("a.py", "x = '\"'  # it's\nprint('''Welcome\nto\n# ROW\n''')"),
    ("a.sh", "bash <<'END'\necho \"ROW\"\nEND"),
    ("a.sh", "bash <<END\necho 'ROW'\nEND"),
    ("a.sh", "bash <<'END'\necho \"Welcome\nROW\n\"\nEND"),
    ("a.sh", "bash <<'END'\ncat <<INNER\nROW\nINNER\nEND"),
    ("a.sh", "bash -c \"echo 'ROW'\""),
    ("a.sh", "eval '\necho \"ROW\"\n'"),
    ("a.sh", "x=`echo 'ROW'`; echo \"$x\""),
    ("a.sh", "x=`cat <<'END'\nROW\nEND\n`; echo \"$x\""),
]

# Commands to go above a banner, where any strokes have to be taken. Each COMMAND or WORD is
# filled in at random.
COMMANDS = [
    ": WORD WORD",
    ": WORD # it's\n:",
    "( COMMAND\n)",
    "case WORD in a) COMMAND\n;; (b) COMMAND\nesac",
    "if :; then case a in b) : esac WORD;; esac; fi",
    ": case in WORD",
    ": <<'THE END'\nit's\nTHE END\n:",
    ': <<""\nit\'s\n\n:',
    ": $((1 +\n(2) <<3)) WORD",
]
WORDS = [
    '"it\'s"',
    "'\"'",
    "a\\ #'\n'",
    "\\$'\\'",
    '"${x:-"it\'s"}"',
    "\"${x#'\"'}\"",
    "${x:- #(<<WORD}",
    '"`: "it\'s"`"',
    "`: # it's`",
    '"$( COMMAND\n)"',
    '"${x:-$( COMMAND\n)}"',
    "$( COMMAND\n)",
]
FOLLOWED = ['echo "ROW"', "echo 'ROW'", "cat <<END\nROW\nEND"]


def filled(text):
    choices = {"COMMAND": COMMANDS, "WORD": WORDS}
    return re.sub("COMMAND|WORD", lambda gap: filled(random.choice(choices[gap[0]])), text)


def random_glyph(strokes):
    """Neither edge is the same all the way down, as a mark is."""
    return ["+=+=+"] + ["".join(random.choices(strokes, k=5)) for _ in range(HEIGHT - 1)]


def try_way(name, way, strokes, may_refuse):
    script = Path(name)

    def write(rows):
        script.write_text(with_rows(way, rows))

    def printed():
        done = run(*RUNNERS[script.suffix], name)
        return done.stdout + done.stderr

    write([f"{{{at}}}" for at in range(HEIGHT)])
    outline = printed()

    # The old banner has some of the same strokes, if the script prints them properly.
    for old_strokes in [strokes + HARMLESS] * 3 + [HARMLESS]:
        old = random_glyph(old_strokes)
        write(old)
        if printed() == outline.format(*old):
            break

    new = random_glyph(strokes)[::-1]
    write_font({"A": old, "B": new})

    before = script.read_text()
    done = unbanner("replace", "A", "B", name=name)
    if done.returncode == 0:
        assert printed() == outline.format(*new), script.read_text()
    else:
        assert may_refuse and "can't replace" in done.stdout, (done, before)
        assert done.returncode == 1 and script.read_text() == before


random.seed(0)
for strokes in STROKES * 4:
    for name, way in UNFOLLOWED:
        try_way(name, way, strokes, may_refuse=strokes != HARMLESS)
    for way in FOLLOWED * 3:
        try_way("a.sh", filled("#!/bin/bash\nCOMMAND\n") + way, strokes, may_refuse=False)
