#!/usr/bin/env python3
"""Replaces random banners that are full of backslashes, wherever a line can be continued, and runs
the files. Each has to print the new banner where it printed the old one, and all else as it did."""
import itertools
import random
import shutil
import sys
from pathlib import Path

from shells import run, unbanner, with_rows, write_font

HEIGHT = 4
PYTHON, MAKE = [sys.executable, "-SWignore"], ["make", "-sf"]

# The command that runs a file, its name and its text. A way is left out if its command is missing.
WAYS = [
    (PYTHON, "a.py", 'print("""\nROW\n""")'),
    (PYTHON, "a.py", 'print("""\\\nWelcome\n# ROW\nend""")'),
    (["perl"], "a.pl", "%a = (b => '\nROW\n'); print $a{b};"),
    (["bash"], "setup", "cat <<EOF\nROW\nEOF\necho done"),
    (["bash"], "setup", 'printf %s\\\\n 1 "\nROW\n"'),
    (["bash"], "a.sh", "bash <<'X'\ncat <<EOF\nROW\nEOF\necho done\nX"),
    (["bash"], "a.sh", 'bash <<X\necho "Welcome\nROW\n"\nX'),
    (["bash"], "a.sh", "eval 'cat <<EOF\nROW\nEOF\necho done'"),
    (["bash"], "a.sh", "cat <<EOF\nROW\nEOF\necho done"),
    (["bash"], "a.sh", 'echo "\nROW\n"'),
    (MAKE, "Makefile", "all:\n\t@# ROW\n\t@echo hi"),
    (MAKE, "makefile", "# ROW\nX=hi\nall:\n\t@echo $(X)"),
    (MAKE, "GNUmakefile", "define B\nROW\nendef\n$(info $(B))\nall:"),
    (MAKE, "a.mk", "define B\n; ROW\nendef\n$(info $(B))\nall:"),
    (["tclsh"], "a.tcl", "puts {\nROW\n}"),
    (["tclsh"], "a.tcl", "#!/bin/sh\n# ROW\nputs hi"),
]


def random_glyph():
    """No backslash begins an escape, so long as it doesn't end its line."""
    middles = ["".join(random.choices(["_|", "|/", "\\_"], k=3)) for _ in range(HEIGHT)]
    return ["+="[at % 2] + middles[at] + random.choice("\\\\|/") for at in range(HEIGHT)]


def try_way(command, name, way, has_logo):
    def write(rows):
        Path(name).write_text(with_rows(way, rows))

    def printed():
        done = run(*command, name)
        return "\n".join(line.rstrip() for line in (done.stdout + done.stderr).split("\n"))

    write([f"{{{at}}}" for at in range(HEIGHT)])
    outline = printed()

    # The old banner has each use of a backslash that the new one may have, so it isn't refused.
    old = ["+_\\_|="] + random_glyph()[1:-1] + ["=_|_/_\\"]
    new = random_glyph()
    new[random.randrange(HEIGHT)] = random.choice(["", old[-1]])
    write_font({"A": old, "B": new})

    logo = [("x" * at + "o\\").ljust(8) * has_logo for at in range(HEIGHT)]
    write([piece + row.ljust(10) for piece, row in zip(logo, old)])
    done = unbanner("replace", "A", "B", name=name)
    assert done.returncode == 0, (done, Path(name).read_text())
    rows = [(piece + row).rstrip() for piece, row in zip(logo, new)]
    assert printed() == outline.format(*rows).replace(" \n", "\n"), Path(name).read_text()


random.seed(0)
for (command, name, way), has_logo in itertools.product(WAYS, [False, True] * 8):
    if shutil.which(command[0]):
        try_way(command, name, way, has_logo)
