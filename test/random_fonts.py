#!/usr/bin/env python3
"""Tries the built program on random fonts. Banners are drawn by a separate model of FIGlet, put in
shell scripts, read back and replaced, and then a real shell has to print the model's new banner."""
import os
import random
import subprocess

HARD_BLANK = "$"
RANKS = ["|", "/\\", "[]", "{}", "()", "<>"]
TOUCHING, MERGING = 64, 128


def rank(stroke):
    return next((at + 1 for at, strokes in enumerate(RANKS) if stroke in strokes), 0)


def merge(left, right, layout):
    if not layout & MERGING:
        return None
    if not layout & 63:
        return left if right == HARD_BLANK else right
    if HARD_BLANK in (left, right):
        return left if layout & 32 and left == right else None
    higher = max(left, right, key=rank)
    if layout & 1 and left == right:
        return left
    if layout & 2 and "_" in (left, right) and rank(higher):
        return higher
    if layout & 4 and rank(left) and rank(right) and rank(left) != rank(right):
        return higher
    if layout & 8 and left + right in ("[]", "][", "{}", "}{", "()", ")("):
        return "|"
    return {"/\\": "|", "\\/": "Y", "><": "X"}.get(left + right) if layout & 16 else None


def overlapped(row, addition, overlap, layout):
    """Returns the row with the addition moved left, or None if their strokes collide."""
    if row.strip() and addition.strip():
        gap = len(row) - len(row.rstrip()) + len(addition) - len(addition.lstrip())
        if overlap > gap + 1:
            return None
    cells = dict(enumerate(row))
    for at, cell in enumerate(addition, len(row) - overlap):
        under = cells.get(at, " ")
        if at < 0 and cell != " ":
            return None
        cells[at] = under if cell == " " else cell if under == " " else merge(under, cell, layout)
        if cells[at] is None:
            return None
    return "".join(cells[at] for at in range(max(cells) + 1))


def cropped(rows):
    rows = [row.replace(HARD_BLANK, " ").rstrip() for row in rows]
    indent = min(len(row) - len(row.lstrip()) for row in rows if row)
    return [row[indent:] for row in rows]


def draw(glyphs, layout, wording):
    """Slides each letter left, a column at a time, for as long as it can go."""
    rows = [""] * len(glyphs[" "])
    for glyph in map(glyphs.get, wording):
        for overlap in range(len(glyph[0]) + 1 if layout else 1):
            tried = [overlapped(row, more, overlap, layout) for row, more in zip(rows, glyph)]
            if None in tried:
                break
            best = tried
        rows = best
    return cropped(rows)


def random_glyph(height, strokes):
    lead, width = " " * random.randint(0, 1), random.randint(3, 7)
    cell = lambda is_solid: random.choice(strokes) if is_solid or random.random() < 0.6 else " "
    rows = [lead + "".join(cell(y < 2 and x == 1) for x in range(width)) for y in range(height)]
    if random.random() < 0.8:
        rows[-1] = lead + " " * width
    return rows


def escaped(row, special):
    return "".join("\\" + sign if sign in special else sign for sign in row)


PRINT = "printf '%s\\n' "
COMMENTS = [
    lambda rows: ["# " + row for row in rows],
    lambda rows: ["# " + row for row in rows[:-1]] + ["# " + row for row in rows[-1:] if row],
    lambda rows: ["# " + row.ljust(76) + " #" for row in rows],
]
PRINTERS = [
    lambda rows: [PRINT + "'" + row.replace("'", "'\\''") + "'" for row in rows],
    lambda rows: [PRINT + '"' + escaped(row.ljust(70), '\\`"') + '"' for row in rows],
    lambda rows: ["cat <<END"] + [escaped(row, "\\`") for row in rows] + ["END"],
    lambda rows: ["cat <<'END'"] + rows + ["END"],
]


def output_of(*command):
    done = subprocess.run(command, capture_output=True, encoding="utf-8")
    assert done.returncode == 0 and not done.stderr, done
    return done.stdout


def unbanner(command, *arguments):
    return output_of(os.environ["PROGRAM"], command, "--font", "font.flf", *arguments)


def write(name, lines):
    with open(name, "w", encoding="utf-8") as file:
        file.writelines(line + "\n" for line in lines)


def try_font():
    """Returns whether the banner was read exactly."""
    height = random.randint(3, 7)
    layout = random.choice([0, TOUCHING, MERGING, MERGING + 15, MERGING + random.randrange(64)])
    strokes = random.choice(["_|/\\()", "#", "_|/\\[]{}<>'`\"", "█▀▄"])
    glyphs = {" ": [" $$"] * height}
    glyphs.update((chr(code), random_glyph(height, strokes)) for code in range(33, 127))
    header = f"flf2a$ {height} 1 1 0 0 0 {layout}"
    write("font.flf", [header] + [row + "@" for glyph in glyphs.values() for row in glyph])

    old, new, other = ("".join(random.choices(letters, k=3)) for letters in ("ABCD", "efgh", "0123"))
    wording = f"{old} {other}"
    rows = draw(glyphs, layout, wording)
    assert unbanner("draw", wording).splitlines() == rows

    wrap = random.choice(COMMENTS + PRINTERS)
    write("script", ["#!/bin/sh", "true"] + wrap(rows) + ["echo end"])
    [listed] = unbanner("list", "--word", old, "script").splitlines()
    is_exact = listed.endswith(f' exact "{wording}"')
    assert is_exact or ": ambiguous " in listed, listed

    unbanner("replace", "--width", "120", "--assume", wording, old, new, "script")
    *printed, last = output_of("sh", "script").splitlines()
    assert last == "end"
    if wrap in PRINTERS:
        assert cropped(printed) == draw(glyphs, layout, f"{new} {other}")
    else:
        assert printed == [] and unbanner("list", "--word", new, "script")
    return is_exact


exact_count = 0
for seed in range(400):
    print("seed", seed)
    random.seed(seed)
    exact_count += try_font()

# Small random fonts have look-alikes, but most of their banners have one reading.
assert exact_count > 300, exact_count
