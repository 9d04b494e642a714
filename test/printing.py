#!/usr/bin/env python3
"""Replaces random banners that scripts print in many ways, with bash and dash as the judges. The
script has to print the new banner stroke for stroke, and all else as it did. A replacement may be
refused only if those shells misprint the new banner when this test writes it there itself, or
if it has a % or an escape and goes through a function."""
import itertools
import random
import re
from pathlib import Path

import shells
from shells import run, unbanner, with_rows, write_font

HEIGHT, WIDTH = 4, 4
STROKES = ["_|/\\", "\\%s_-", "\\'\"`$|", "\\nce01x", "%b-\\█"]
SHELLS = {"/bin/sh": ["bash", "dash"], "/usr/bin/env bash": ["bash"]}


def verbatim(row):
    return row


def with_escapes(row):
    return row.replace("\\", "\\\\")


def as_format(row):
    return re.sub("^-", r"\\055", with_escapes(row).replace("%", "%%"))


QUOTES = {**shells.QUOTES, "$'": lambda text: re.sub(r"([\\'])", r"\\\1", text)}
SHOW = r"""show() { printf '%s\n' "$1"; }"""

# The line with ROW is repeated for each row. « and » stand for any kind of quotes.
WAYS = {
    as_format: [
        r"printf «ROW\n»",
        r"printf -- «ROW\n»",
        r"printf «\033[1mROW\033[0m\n»",
        r"printf «%s ROW 100%%\n» «a\b»",
        r"printf «$UNSETROW\n»",
        r"printf «\33ROW\n»",
        r"printf $(echo a)«ROW\n»",
        r"printf `echo a`«ROW\n»",
        r"""printf «ROW»"\n" """,
        r"true && LC_ALL=C command printf 2>&1 «ROW\n» | cat",
        r"if echo a; then \printf «ROW\n»; fi",
        r"case a in a) printf «ROW\n» ;; esac",
        r"f() { printf «ROW\n»; }; f",
        r"""printf '%s\n' "$(printf «ROW»)" """,
        "printf «\nROW\n»",
        "printf \\\n«ROW\\n»\\\n",
    ],
    with_escapes: [
        "echo -e «ROW»",
        r"echo -n -Ee «\033[1mROW\033[0m\n»",
        r"printf '%b\n' «ROW»",
        r"printf '%b\n' «\03ROW»",
        r"printf '%%%s%-3b\n' a b c «ROW»",
        r"""printf "%*s%b\n" $(((1 + 2) * 1)) '' «ROW»""",
        "printf '%b\\n' \\\n  «ROW» \\\n  last",
        "echo -e «\nROW\n»",
    ],
    verbatim: [
        "echo «ROW»",
        "echo -n «ROW»; echo",
        "echo printf -e «ROW»",
        "echo «\nROW\n»",
        r"printf '%s\n' «ROW»",
        r"printf '%b%s\n' echo «ROW»",
        r"printf '%%b%s\n' «ROW»",
        r"printf a; show «ROW»",
        "printf\\\n '%s\\n'\\\n «ROW»\\\n last",
        "show «$UNSETROW»",
        "show «$ROW»",
        "cat <<-'END'\n\tROW\n\tEND",
        "printf '%s\\n' \\\n  «ROW» \\\n  last",
    ],
}


def special_in(rows):
    return set(re.findall(r"""(?=(%|\\[\\0-7abcefnrtvEUux'"?]))""", "\n".join(rows)))


def random_glyph(strokes):
    """Only the last row may be blank. Neither edge is the same all the way down, as a mark is."""
    rows = [random.choices(strokes + " ", k=WIDTH) for _ in range(HEIGHT)]
    for row in rows:
        row[1] = random.choice(strokes)
    rows[0][0] = rows[0][-1] = " "
    rows[1][0], rows[1][-1] = random.choices(strokes, k=2)
    if random.random() < 0.6:
        rows[-1] = " " * WIDTH
    return ["".join(row) for row in rows]


def try_way(way, escape, quote, interpreter, strokes):
    """Returns whether the banner was replaced."""

    def script(rows):
        written = [QUOTES[quote](escape(row)) if "«" in way else row for row in rows]
        body = with_rows(way.replace("«", quote).replace("»", quote[-1]), written)
        return f"#!{interpreter}\n{SHOW}\n{body}echo end\n"

    outline = script([f"<{at}>" for at in range(HEIGHT)])
    outlines = {shell: run(shell, "-c", outline).stdout for shell in SHELLS[interpreter]}

    def prints(text, rows):
        """The blanks after a row's last stroke are the banner's own, and may change."""

        def row_pattern(at):
            return re.escape(((" " if at[1] else "") + rows[int(at[2])]).rstrip()) + " *"

        for shell, expected in outlines.items():
            pattern = re.sub(r"(\\ )?<(\d)>", row_pattern, re.escape(expected))
            done = run(shell, "-c", text)
            if done.stderr or not re.fullmatch(pattern, done.stdout):
                return False
        return True

    # Each old banner prints properly, and its closing marks are either lined up or ragged.
    width = random.choice([0, 2 * WIDTH])
    padded = lambda rows: [row.ljust(width) for row in rows]
    drawn = lambda first, second: [(a + b).rstrip() for a, b in zip(glyphs[first], glyphs[second])]
    for _ in range(1000):
        glyphs = {letter: random_glyph(strokes) for letter in "ABCD"}
        old, new = drawn(*"AB"), drawn(*"CD")
        before = script(padded(old))
        if prints(before, old):
            break
    else:
        raise AssertionError("no banner prints properly in this way")

    write_font(glyphs)
    file = Path("script")
    file.write_text(before, encoding="utf-8")
    assert unbanner("list", name=file.name).stdout.endswith(' exact "AB"\n'), before

    done = unbanner("replace", "--width", "120", "AB", "CD", name=file.name)
    after = file.read_text(encoding="utf-8")
    is_risky = "show" in way and special_in(new) - special_in(old)
    if is_risky or not prints(script(padded(new)), new):
        assert done.stdout.endswith(" could be taken for code there\n"), (done, after)
        assert done.returncode == 1 and after == before
        return False

    assert done.returncode == 0, (done, before, new)
    assert prints(after, new), after
    assert unbanner("list", name=file.name).stdout.endswith(' exact "CD"\n'), after
    return True


random.seed(0)
outcomes = []
for escape, ways in WAYS.items():
    for way, quote, interpreter, strokes in itertools.product(ways, QUOTES, SHELLS, STROKES):
        if quote == "$'" and "dash" in SHELLS[interpreter]:
            continue  # dash doesn't have these quotes.
        print(repr(way), quote, interpreter, strokes)
        outcomes.append(try_way(way, escape, quote, interpreter, strokes))

assert 0 < outcomes.count(False) < len(outcomes) / 10, outcomes.count(False)
