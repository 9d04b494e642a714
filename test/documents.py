#!/usr/bin/env python3
"""Replaces a banner and its caption in here-documents that are opened in every way, and runs the
files. Each has to print the new banner and all else as it did, or else be left as it was, which
one with harmless strokes mustn't be."""
import itertools
import shutil
from pathlib import Path

from shells import run, unbanner, with_rows, write_font

OLD = ["+_|_=", "=|_|+"]
HARMLESS = ["=/_/+", "+_/_="]
RISKY = ["=`_$$", "+_\\\\_"]

# The command that runs a file, its name, its text, and what may come between << and the word.
SHELL_GAPS = ["", " ", " \t ", "-", "- "]
WAYS = [
    ("bash", "functions", "tee motd <<OPEN\nBODY\necho done", SHELL_GAPS),
    ("bash", "functions", ": <<a; (tee MOTD)<<OPEN\na\nBODY\necho done", SHELL_GAPS),
    ("bash", "a.sh", "bash <<'X'\ncat <<OPEN\nBODY\necho done\nX", SHELL_GAPS),
    ("bash", "setup", "bash <<'X'\ntee motd <<OPEN\nBODY\nX", SHELL_GAPS),
    ("perl", "a.pl", 'print <<OPEN, "done\\n";\nBODY', ["", " ", "~", "~  "]),
]
WORDS = ["EOF", "eof", "End_2", "END-OF-TEXT", "!", "a" * 40]
QUOTES = ["{}", "'{}'", '"{}"', "\\{}"]


def try_way(command, name, way):
    """Returns whether the language has such a here-document."""

    def text(rows, word):
        return with_rows(way, [f"{rows[0]}  {word} $A.", rows[1]])

    def printed(text):
        Path(name).write_text(text)
        done = run(command, name)
        return done.stdout, done.stderr

    before = text(OLD, "A")
    if printed(before)[1]:
        return False

    for word, rows in [("B", HARMLESS), ("C", RISKY)]:
        expected = printed(before)[0].replace(f"{OLD[0]}  A", f"{rows[0]}  {word}")
        done = unbanner("replace", "--captions", "A", word, name=name)
        after = Path(name).read_text()
        if done.returncode == 0:
            assert printed(after) == (expected.replace(OLD[1], rows[1]), ""), after
        else:
            assert rows == RISKY and after == before, (done, before)
            assert done.stdout.endswith(" could be taken for code there\n"), (done, before)
    return True


write_font({"A": OLD, "B": HARMLESS, "C": RISKY})
for command, name, way, gaps in WAYS:
    if not shutil.which(command):
        continue
    outcomes = []
    for gap, word, quotes in itertools.product(gaps, WORDS, QUOTES):
        # A line that only begins with the word doesn't end the text.
        opened = way.replace("OPEN", gap + quotes.format(word))
        outcomes.append(try_way(command, name, opened.replace("BODY", f"{word}S\nROW\n{word}")))
    assert outcomes.count(True) > len(outcomes) / 2, way
