# unbanner

Reads big text banners in scripts back into words, even where the letters overlap, and draws them
again with new words. Give it the FIGlet font (.flf) that they were drawn in.

Build it with `stet release -o out/unbanner`, and put out/ on your PATH. Then:

    $ unbanner list --font examples/outline.flf examples
    examples/rescue.sh:3:15: exact "ATLAS"
    examples/rescue.sh:12:7: exact "ATLAS RESCUE"
    examples/rescue.sh:19:3: ambiguous "ATLAS 300" or "ATLAS 30O" or "ATLAS 3OO" or "ATLAS 3O0"

    $ cp examples/rescue.sh copy.sh
    $ unbanner replace --font examples/outline.flf ATLAS VEGA copy.sh
    copy.sh:3:15: replaced "ATLAS" with "VEGA"
    copy.sh:12:7: replaced "ATLAS RESCUE" with "VEGA RESCUE"
    copy.sh:19:3: skipped ambiguous "ATLAS 300" or "ATLAS 30O" or "ATLAS 3OO" or "ATLAS 3O0"

    $ unbanner replace --font examples/outline.flf --assume "ATLAS 300" ATLAS VEGA copy.sh
    copy.sh:19:3: replaced "ATLAS 300" with "VEGA 300"

    $ unbanner draw --font examples/outline.flf VEGA
     _   _ _____ _______ _____
    | | | |  ___|  _____|  _  |
    | | | | |_  | |  ___| |_| |
    | |_| |  _| | | |_  |  _  |
    |_   _| |___| |___| | | | |
      |_| |_____|_______|_| |_|

| A reading is | when | and it's replaced |
|-|-|-|
| exact | just one wording draws the banner, character for character | yes |
| ambiguous | several do | only if you give its wording with `--assume` |
| inexact | none does, but one comes close, as after a touch-up | never |

An ambiguous banner shows all its wordings, or the first four and then "or others". First come those
with the fewest places where a letter stands right next to a digit, then the shorter, and then the
one with the lower character code at the first difference. The order settles nothing.

| Option | Meaning |
|-|-|
| `list --word WORD` | Lists only the banners that have the word in any of their readings, shown or not. |
| `replace --dry-run` | Says what would happen, and writes nothing. |
| `replace --width COLUMNS` | The screen's width, marks included. It's 80, or the old banner's if that's more. |
| `--merge RULES` | For banners that weren't drawn by the font's own rules: `apart`, `touching`, `overlapping`, or some of `equal,underscore,hierarchy,pair,cross,hard_blanks`. |

It exits with 0 if it found or replaced something, 1 if it found nothing or left a banner with the
word unreplaced, and 2 for a bad option, font or file. NOTES.md has the finer rules.

## Banners that a shell script prints

| In | the strokes are |
|-|-|
| the quoted format of `printf` | what's printed, so backslashes and percent signs are doubled |
| quoted text for `echo -e` or `%b` | what's printed, so backslashes are doubled |
| quoted text for `%s` or plain `echo`, or a here-document | the text that the shell passes on |

Shells disagree about plain `echo`: dash prints two backslashes as one, and bash prints both. So
unless the `#!` line names bash, new strokes that the two would print differently are refused. Use
`printf '%s\n'` for such a banner.

These ways of printing aren't followed. Their strokes are escaped only for their own quotes and
command, so run the script after a replacement:
- Text that reaches `printf` or `echo` through a variable, an array, a function, an alias, a pipe or
  `$(…)`, as in `printf "$BANNER"` or `echo "$(cat <<END …)"`.
- A command, an option or a format that's in a variable, as in `$ECHO` or `printf "$FORMAT"`, and
  an unquoted variable or pattern that isn't just one of `printf`'s arguments.
- A command that the shell reads twice: in backticks, or for `eval`, `sh -c` or `ssh`.
- A conversion that cuts or alters its text, such as `%.20s` or `%q`.
- Other commands' escapes, as in `print`, `awk` or `sed`, and bash's `xpg_echo` option.
- `printf` and `echo` in a file that isn't a shell script, such as a makefile.

## How sure it is

Proved:
- If a new banner is refused, as for its width, nothing is saved to its file.
- Without `--assume`, a banner that's flagged as ambiguous or inexact is only ever skipped, and a file
  with only skipped banners isn't saved.
- Only `replace` writes files, and never in a dry run.

Checked on every call:
- Each line of a new banner is within the screen's width.
- An exact reading is drawn again, and has to match the banner's strokes.
- New contents are read back before they're saved. Every other line has to show what it did, and
  begin in the same shell quotes and at the same point in its command.

Only tested:
- That fonts are read and drawn as FIGlet does. The tests use a separate model of its rules and a
  well-known banner, and not FIGlet itself or its fonts.
- That banners are found, that their marks are told from their strokes, and that every ambiguous one
  is flagged. The search is compared with drawing all short wordings in small fonts.
- That a list of wordings is in order, and complete unless it ends in "or others". It's compared
  with all the wordings, in a font of look-alikes.
- That borders stay put, and that the rest of the file keeps its bytes.
- That new strokes don't become code, and that a script prints its new banner stroke for stroke and
  all else as it did. Both bash and dash run the results, so the tests need them.
- That a crash leaves a file all old or all new, and that two runs don't undo each other.
