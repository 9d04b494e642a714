# unbanner

Reads big text banners in scripts back into words, even where the letters overlap, and draws them
again with new words. Give it the FIGlet font (.flf) that they were drawn in.

Build it with `stet release -o out/unbanner`, and put out/ on your PATH. Then:

    $ unbanner list --font examples/outline.flf examples
    examples/rescue.sh:3:15: exact "ATLAS"
    examples/rescue.sh:12:7: exact "ATLAS RESCUE"
    examples/rescue.sh:19:3: ambiguous "ATLAS 300" or "ATLAS 30O" or "ATLAS 3OO" or "ATLAS 3O0"

    $ cp examples/rescue.sh copy.sh
    $ unbanner replace --font examples/outline.flf ATLAS VEGA copy.sh
    copy.sh:3:15: replaced "ATLAS" with "VEGA"
    copy.sh:12:7: replaced "ATLAS RESCUE" with "VEGA RESCUE"
    copy.sh:19:3: skipped ambiguous "ATLAS 300" or "ATLAS 30O" or "ATLAS 3OO" or "ATLAS 3O0"

    $ unbanner replace --font examples/outline.flf --assume "ATLAS 300" ATLAS VEGA copy.sh
    copy.sh:19:3: replaced "ATLAS 300" with "VEGA 300"

    $ unbanner draw --font examples/outline.flf VEGA
     _   _ _____ _______ _____
    | | | |  ___|  _____|  _  |
    | | | | |_  | |  ___| |_| |
    | |_| |  _| | | |_  |  _  |
    |_   _| |___| |___| | | | |
      |_| |_____|_______|_| |_|

| A reading is | when | and it's replaced |
|-|-|-|
| exact | just one wording draws the banner, character for character | yes |
| ambiguous | several do (up to four are shown) | only if you give its wording with `--assume` |
| inexact | none does, but one comes close, as after a touch-up | never |

| Option | Meaning |
|-|-|
| `list --word WORD` | Lists only the banners that have the word in any of their readings, shown or not. |
| `replace --dry-run` | Says what would happen, and writes nothing. |
| `replace --width COLUMNS` | The screen's width, marks included. It's 80, or the old banner's if that's more. |
| `--merge RULES` | For banners that weren't drawn by the font's own rules: `apart`, `touching`, `overlapping`, or some of `equal,underscore,hierarchy,pair,cross,hard_blanks`. |

It exits with 0 if it found or replaced something, 1 if it found nothing or left a banner with the
word unreplaced, and 2 for a bad option, font or file. NOTES.md has the finer rules.

## How sure it is

Proved:
- If a new banner is refused, as for its width, nothing is saved to its file.
- Without `--assume`, a banner that's flagged as ambiguous or inexact is only ever skipped, and a file
  with only skipped banners isn't saved.
- Only `replace` writes files, and never in a dry run.

Checked on every call:
- Each line of a new banner is within the screen's width.
- An exact reading is drawn again, and has to match the banner's strokes.
- New contents are read back before they're saved. Every other line has to show what it did, and
  begin in the same shell quotes.

Only tested:
- That fonts are read and drawn as FIGlet does. The tests use a separate model of its rules and a
  well-known banner, and not FIGlet itself or its fonts.
- That banners are found, that their marks are told from their strokes, and that every ambiguous one
  is flagged. The search is compared with drawing all short wordings in small fonts.
- That borders stay put, and that the rest of the file keeps its bytes.
- That new strokes don't become code. For shell scripts, a real shell runs the results.
- That a crash leaves a file all old or all new, and that two runs don't undo each other.
