"""What passing.py and ends.py share."""
import os
import re
import subprocess
from pathlib import Path

QUOTES = {
    "'": lambda text: text.replace("'", "'\\''"),
    '"': lambda text: re.sub(r'([\\"`$])', r"\\\1", text),
}


def write_font(glyphs):
    height = len(glyphs["A"])
    rows = [row for code in range(32, 127) for row in glyphs.get(chr(code), [""] * height)]
    Path("font.flf").write_text(f"flf2a~ {height} 1 1 0 0 0 0\n" + "@\n".join(rows + [""]))


def run(*command):
    return subprocess.run(
        command, stdin=subprocess.DEVNULL, capture_output=True, encoding="utf-8", errors="replace"
    )


def unbanner(*arguments):
    return run(os.environ["PROGRAM"], *arguments, "-f", "font.flf", "a.sh")


def printed(shell="bash"):
    """Returns what a.sh prints, without the blanks that its lines end in."""
    done = run(shell, "a.sh")
    return [line.rstrip(" ") for line in (done.stdout + done.stderr).split("\n")]
