# Reviews

## 2027-01-08, of 1f62ff1

Tried with the built program:
- About 80 files by hand: captions with code, colors and wide characters, boxes at their limit,
  stacked banners, and one script inside another.
- About 2,000 replacements in 40 kinds of comment and string, judged by running the file in bash,
  dash, make, Python, Perl or Node.
- 24,000 randomly damaged files, with six new words each. None panicked.
- Links, files that are named twice or cut short, odd names, pipes, and files of up to 27 MB.

`--captions` did as its ticket asks, apart from bugs 1 and 6. Below, "TITLE" means the rows that
`draw` gives for it, in the font.flf of the first case in examples.jsonl. In bugs 1 to 4 the program
says `replaced`, and exits with 0.

### Bugs, worst first

**1. New strokes become code in some here-documents.** Take a file named `functions`, with no `#!`:

    tee motd << EOF
    (TITLE)
    EOF
    echo done

`replace TITLE Vega` should escape the strokes or refuse them, since the script has to run as it did
(rule 5). It writes bare backticks, and `sh functions` stops with `Syntax error: "|" unexpected`.
- It's the same if a `#!/bin/sh` script writes those lines out with `cat > b.sh <<'X'`. There, after
  `cat <<- EOF` and with the blank row deleted, VEGA swallows the end word, and `echo done` is
  printed and not run.
- After Perl's `print <<"EOF";`, VEGA prints without any of its backslashes. With `--captions`, the
  caption `TITLE $TITLE` becomes `VEGA $VEGA`, and loses its value, though README.md says that such
  code stays.

Written as `<<EOF`, both `tee` and Perl's `print` are refused VEGA, as they should be.

**2. A makefile's comment becomes a command.** The Makefile has `all:`, then TITLE with a tab and
`@# ` before each row, and then a tab and `echo hi`. `replace TITLE VEGA` should be refused, since
NOTES.md rules out strokes that "close or continue a comment". Afterward `make` fails with `Syntax
error: "|" unexpected`, and never prints `hi`.

**3. A YAML file no longer loads.** a.yml has `motd: |`, then VEGA indented by two spaces, and then
`x: 1`. `replace VEGA ATLAS` should be refused, since new strokes may not end the text that they're
in (rule 5). The new first row is indented further than the second, which ends the block, and PyYAML
says `expected <block end>`. It loaded before.

**4. A replacement that's printed too wide is saved.** The script has `printf '…%s\n' \`, with 24
spaces before `%s`, and ATLAS's quoted rows as its arguments, one on each line. `replace --width 80
ATLAS "MERCURY MAX"` should leave it untouched, by SPEC.md. It printed 57 columns, and now prints
90. NOTES.md warns only of the opposite, that a banner which fits may be refused. Likewise, with
`printf '| %-34s |\n' '…'` for each row, MERCURY takes 43 columns and breaks the box.

**5. Some banners with the same marks on every line are missed without a word.** NOTES.md says that
marks are "whatever all its lines begin and end with", so these should be exact. `list` prints
nothing, and `replace` says `no banner has that word`. No row is padded with blanks.
- A motd with ATLAS, where each row is between the codes `ESC[32m` and `ESC[0m`.
- A shell script with `printf "\`, then TITLE with `\n\` after each row, and then `"`.
- A batch file with `echo ROW >> motd.txt` for each of vv's four rows of strokes.

The first and the last are exact once their rows are padded to one width.

**6. `--captions` passes over a word after an apostrophe.** In a.vbs, TITLE is in a comment box with
`'` for both of its sides, and has the caption `Acme's TITLE x`. `replace --captions TITLE TILE`
should make that `Acme's TILE x`, and report 1 caption, since it's a comment's text. It redraws the
lettering, and leaves the caption without a word.

### For the owner to decide

README.md or NOTES.md allows each of these, or is silent. I saw each happen, with no warning.
- **A folder's .svn is rewritten.** Only .git is left out, so `replace … .` changes the copies in
  .svn/pristine too.
- **/etc/issue loses strokes.** After TITLE becomes VEGA, `agetty` shows none of its backslashes.
- **A script that reads itself can still break.** With `me=$0`, and `tail -n +10 "$me"` on the next
  line, Vega adds a line and the payload is wrong.
- **A message is pulled into the banner.** Under TITLE's five rows, `echo "  $NOTE"` becomes
  `echo "            |___/$NOTE"` with Vega, and prints `|___/Press F1`.
- **An indent in a variable isn't measured.** With 30 spaces in `${PAD}` before each row, MERCURY
  MAX passes `--width 80` and prints 96 columns.
- **Captions that end alike are pulled apart.** If the five rows have `Boot (ATLAS)`, `Test (ATLAS)`
  and so on, VEGA leaves `Boot      (ATLAS)`, with or without `--captions`. The ending is taken for
  a border, though rule 8 says that captions keep their bytes.
- **`--captions` changes names.** `/opt/ATLAS/README` and a comment's `$ATLAS_HOME` get the new
  word. So does Perl's `@TITLE`, which then prints nothing.
- **`--captions` can hide a banner.** After ATLAS with `ATLAS tools` becomes V, `list` finds
  nothing.
- **A touched-up first letter vanishes.** In examples/outline.flf, "X 12" with a `*` in the X is
  `exact "12"`.
- **`B=$(echo '…')` and then `printf "$B"`** prints Astro with a backslash missing.
- **Saving clears a file's setuid and setgid bits.** Mode 2755 became 755.
- **Text that's mostly bars and underscores is slow to search.** A table of 50,000 lines such as
  `|  14 |      | ____   | (x) |` (1.5 MB) took 66 s, and a log of about that size 0.15 s.

### What's called proved

- The claims don't say that every caption and piece of a logo is kept. In a scratch copy, I had
  `fit` leave out a blank last row when a deleted first one comes back. Its three claims were still
  proved, and that program dropped the row's caption. The committed program keeps it.
- The claims allow any indent, so keeping the left edge or the center isn't proved of a saved file.
- The width that's checked is that of the file's lines, and not of what they print (bug 4).
- The read-back follows only a shell script's own quotes (bugs 1 to 3).
