#!/usr/bin/env python3
"""Puts a message in a variable right above or below a banner that gains a row there. The script has
to print the new banner, and the message as it did."""
import itertools
from pathlib import Path

from shells import printed, unbanner, write_font

OLD = ["", "+_|_/_=", "=|_|_+", "+/_/|_=", ""]
NEW = ["+__=", "=/_|_+", "+||_=", "=_/_/+", "+_="]
HEAD = "#!/bin/bash\nNOTE='Press F1'\nset -- \"$NOTE\"\n"

# What comes before the first line's text, between two, and after the last.
WAYS = [
    ('echo "', '"\necho "', '"'),
    ('echo "    ', '"\necho "    ', '"'),
    ('echo "# ', '"\necho "# ', '"'),
    ('echo "\t', '"\necho "\t', '"'),
    ('echo -e "\\t', '"\necho -e "\\t', '"'),
    ('echo "', '" >>"motd$X"\necho "', '" >>"motd$X"; cat motd; rm motd'),
    ('printf "', '\\n"\nprintf "', '\\n"'),
    ("printf '%s\\n' \"", '" \\\n  "', '"'),
    ('echo "', "\n", '"'),
    ('B="', "\n", '"; echo "$B"'),
    ("cat <<END\n", "\n", "\nEND"),
    ("cat <<-END\n\t", "\n\t", "\nEND"),
]
MESSAGES = ["  $NOTE", " ${NOTE}", "  $1", " " * 12 + "$NOTE", "  $NOTE  ", "  $C1$NOTE$NC"]
MESSAGES += ["${C1}  $NOTE", "  $NC $NOTE", '  "$NOTE"']
COLORS = ["ROW", "${C1}ROW$NC", "${C#}ROW", "${C#}ROW$NC"]


def write(way, texts):
    Path("a.sh").write_text(HEAD + way[0] + way[1].join(texts) + way[2] + "\n")


write_font({"A": OLD, "B": NEW})
for way, message, colors, is_above in itertools.product(WAYS, MESSAGES, COLORS, [False, True]):
    above, below = [message] * is_above, [message] * (not is_above)
    write(way, above + NEW + below)
    expected = printed()

    rows = [colors.replace("#", str(at)).replace("ROW", row) for at, row in enumerate(OLD) if row]
    write(way, above + rows + below)
    done = unbanner("replace", "A", "B")
    assert done.returncode == 0 and printed() == expected, (done, Path("a.sh").read_text())
