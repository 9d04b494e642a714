"""What the scripts here share."""
import os
import re
import subprocess
from pathlib import Path

QUOTES = {
    "'": lambda text: text.replace("'", "'\\''"),
    '"': lambda text: re.sub(r'([\\"`$])', r"\\\1", text),
}


def write_font(glyphs):
    height = len(glyphs["A"])
    rows = [row for code in range(32, 127) for row in glyphs.get(chr(code), [""] * height)]
    text = f"flf2a~ {height} 1 1 0 0 0 0\n" + "@\n".join(rows + [""])
    Path("font.flf").write_text(text, encoding="utf-8")


def run(*command):
    return subprocess.run(
        command, stdin=subprocess.DEVNULL, capture_output=True, encoding="utf-8", errors="replace"
    )


def unbanner(*arguments, name="a.sh"):
    return run(os.environ["PROGRAM"], *arguments, "-f", "font.flf", name)


def with_rows(way, rows):
    """Returns a file's text, where the way's line with ROW is repeated for each row."""
    lines = []
    for line in way.split("\n"):
        lines += [line.replace("ROW", row) for row in rows] if "ROW" in line else [line]
    return "\n".join(lines) + "\n"


def printed(shell="bash"):
    """Returns what a.sh prints, without the blanks that its lines end in."""
    done = run(shell, "a.sh")
    return [line.rstrip(" ") for line in (done.stdout + done.stderr).split("\n")]
