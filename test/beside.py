#!/usr/bin/env python3
"""Replaces random banners with captions, logos and colors, alone and together. Each has to be exact,
and the script has to print what a model of the rules says. With a touch-up it mustn't be exact."""
import itertools
import random
import re
from pathlib import Path

from shells import QUOTES, printed, unbanner, write_font

HEIGHT = 6
HEAD = "#!/bin/bash\nV=2.1 R='<r>' GREEN='<g>' YELLOW='<y>' RESET='<0>' OFF='<o>'\necho start\n"

# The first line, those in the middle and the last.
WAYS = [
    ('echo "ROW"',) * 3,
    ('echo -e "ROW"',) * 3,
    ('printf "ROW\\n"',) * 3,
    ('echo "ROW" | cat', 'echo "ROW" | cat', 'echo "ROW" | cat'),
    ('echo -e "ROW', "ROW", 'ROW"'),
    ('B="ROW', "ROW", 'ROW"; echo "$B"'),
    ("cat <<END\nROW", "ROW", "ROW\nEND"),
    ("cat <<-END\n\tROW", "\tROW", "\tROW\n\tEND"),
    ('echo "ROW" > "motd$V"', 'echo "ROW" >> "motd$V"', 'echo "ROW" >> "motd$V"; cat motd2.1'),
    ("printf '%s\\n' \"ROW\" \\", '  "ROW" \\', '  "ROW"'),
]
CAPTIONS = ["v2.1", "Recovery $V", "v${V}", "(c) A | B", "Ann's", "on $(echo a b)", "é -->"]


def random_glyph(strokes, width, first, end):
    """Only the rows first..end have strokes. They have no gap, and neither edge is straight."""
    rows = [""] * HEIGHT
    for at in range(first, end):
        size = width if at == first else random.randint(3, width)
        middle = random.choices(strokes + " " * (at != first), k=size - 2)
        rows[at] = "+="[at % 2] + "".join(middle) + "+="[at % 2]
    return rows


def write(way, glyph, rows, logo, captions, colors):
    """`captions` has a column and a text for some of the font's rows, and `colors` is by line."""

    def written(text):
        if "-e" in way[0] or 'printf "' in way[0]:
            text = text.replace("\\", "\\\\")
        return re.sub(r"([\\`$])", r"\\\1", text) if "<<" in way[0] else QUOTES['"'](text)

    lines = [way[0]] + [way[1]] * (len(rows) - 2) + [way[2]]
    for at, row in enumerate(rows):
        column, caption = captions.get(row, (0, ""))
        text = (logo[row].ljust(7) if logo else "") + glyph[row].ljust(column)
        text = written(text) + caption if caption else written(text.rstrip() or " " * 20)
        lines[at] = lines[at].replace("ROW", colors[at][0] + text + "".join(colors[at][1]))
    Path("a.sh").write_text(HEAD + "\n".join(lines) + "\necho end\n")


def output():
    """Blanks at a line's end don't show, even before a color."""
    return [re.sub(r" +((<.>)*)$", r"\1", line) for line in printed()]


def random_colors(count):
    if random.random() < 0.3:
        return [("${GREEN}", [])] + [("", [])] * (count - 2) + [("", ["${RESET}"])]
    starts = ["${R}", "${GREEN}"] + random.choices(["", "${R}", "${YELLOW}${R}"], k=count - 2)
    ending = random.choice([[], ["${OFF}"]])
    return [(start, ["${RESET}"] * random.randrange(2) + ending) for start in starts]


def is_unlike(logo, row, old_rows):
    known = "".join(logo[at] for at in old_rows)
    return sum(sign in known for sign in logo[row]) <= len(logo[row]) / 2


def try_way(option, way, has_logo, has_captions, has_colors):
    strokes = "_|/" if "B=" in way[0] else random.choice(["_|/", "_|\\'`()"])
    old_width, new_width = random.randint(8, 12), random.randint(6, 16)
    old_rows, new_rows = [range(random.randrange(2), random.randint(5, 6)) for _ in "AB"]
    old = random_glyph(strokes, old_width, old_rows.start, old_rows.stop)
    new = random_glyph(strokes, new_width, new_rows.start, new_rows.stop)
    write_font({"A": old, "B": new})

    rows = random.choice([old_rows, range(HEIGHT)])
    logo = has_logo and ["oxo*"[at % 4] + "[#]x"[: random.randint(0, 4)] for at in range(HEIGHT)]
    colors = random_colors(len(rows)) if has_colors else [("", [])] * len(rows)
    captions = {}
    for row in random.sample(rows, random.randint(1, len(rows)) * has_captions):
        column = max(old_width + random.randrange(3), len(old[row]) + 1)
        captions[row] = (column, random.choice(CAPTIONS))

    shift = max([new_width - old_width] + [len(new[at]) + 1 - captions[at][0] for at in captions])
    texts = {row: re.sub(r"\bA\b", "B" if option else "A", captions[row][1]) for row in captions}
    moved = {row: (column + shift, texts[row]) for row, (column, _) in captions.items()}
    count = sum(texts[row] != captions[row][1] for row in captions)
    ending = f", and in {count} caption{'s' * (count > 1)}" if count else ""
    all_rows = range(min(rows.start, new_rows.start), max(rows.stop, new_rows.stop))
    shared = [color for color in colors[-2][1] if all(color in end for _, end in colors)]
    added = [(colors[-2][0], shared)] * (len(all_rows) - len(rows))
    write(way, new, all_rows, logo, moved, colors[:-1] + added + colors[-1:])
    expected = output()

    touched, row = list(old), random.choice(old_rows[1:-1])
    column = random.randrange(len(old[row]))
    touched[row] = old[row][:column] + "x" + old[row][column + 1 :]
    write(way, touched, rows, logo, captions, colors)
    assert ": exact" not in unbanner("list").stdout, Path("a.sh").read_text()

    write(way, old, rows, logo, captions, colors)
    before = Path("a.sh").read_text()
    done = unbanner("replace", "A", "B", "--width", "120", *option)
    after = Path("a.sh").read_text()
    if logo and (added or any(is_unlike(logo, at, old_rows) for at in new_rows)):
        assert done.stdout.endswith("would break the logo\n") and after == before, before
    else:
        assert done.stdout.endswith(f' replaced "A" with "B"{ending}\n'), f"{done}\n{before}"
        assert output() == expected, f"\n{before}{after}{expected}"
        assert unbanner("list").stdout.endswith(' exact "B"\n'), after


if __name__ == "__main__":
    random.seed(0)
    for option in [[]] * 6 + [["--captions"]] * 3:
        for case in itertools.product(WAYS, *[[False, True]] * 3):
            try_way(option, *case)
