# Reviews

Each describes the program as it was then. Since both, these have been fixed: the first review's
bugs 1 to 4, the second's bugs 1 and 2, the makefiles, `<<eof` and Tcl of its bug 3, the two
messages that were pulled into a banner, and the caption that hid one. README.md gives the rest as
limits.

## 2027-01-08, of 1f62ff1

Tried with the built program:
- About 80 files by hand: captions with code, colors and wide characters, boxes at their limit,
  stacked banners, and one script inside another.
- About 2,000 replacements in 40 kinds of comment and string, judged by running the file in bash,
  dash, make, Python, Perl or Node.
- 24,000 randomly damaged files, with six new words each. None panicked.
- Links, files that are named twice or cut short, odd names, pipes, and files of up to 27 MB.

`--captions` did as its ticket asks, apart from bugs 1 and 6. Below, "TITLE" means the rows that
`draw` gives for it, in the font.flf of the first case in examples.jsonl. In bugs 1 to 4 the program
says `replaced`, and exits with 0.

### Bugs, worst first

**1. New strokes become code in some here-documents.** Take a file named `functions`, with no `#!`:

    tee motd << EOF
    (TITLE)
    EOF
    echo done

`replace TITLE Vega` should escape the strokes or refuse them, since the script has to run as it did
(rule 5). It writes bare backticks, and `sh functions` stops with `Syntax error: "|" unexpected`.
- It's the same if a `#!/bin/sh` script writes those lines out with `cat > b.sh <<'X'`. There, after
  `cat <<- EOF` and with the blank row deleted, VEGA swallows the end word, and `echo done` is
  printed and not run.
- After Perl's `print <<"EOF";`, VEGA prints without any of its backslashes. With `--captions`, the
  caption `TITLE $TITLE` becomes `VEGA $VEGA`, and loses its value, though README.md says that such
  code stays.

Written as `<<EOF`, both `tee` and Perl's `print` are refused VEGA, as they should be.

**2. A makefile's comment becomes a command.** The Makefile has `all:`, then TITLE with a tab and
`@# ` before each row, and then a tab and `echo hi`. `replace TITLE VEGA` should be refused, since
NOTES.md rules out strokes that "close or continue a comment". Afterward `make` fails with `Syntax
error: "|" unexpected`, and never prints `hi`.

**3. A YAML file no longer loads.** a.yml has `motd: |`, then VEGA indented by two spaces, and then
`x: 1`. `replace VEGA ATLAS` should be refused, since new strokes may not end the text that they're
in (rule 5). The new first row is indented further than the second, which ends the block, and PyYAML
says `expected <block end>`. It loaded before.

**4. A replacement that's printed too wide is saved.** The script has `printf '…%s\n' \`, with 24
spaces before `%s`, and ATLAS's quoted rows as its arguments, one on each line. `replace --width 80
ATLAS "MERCURY MAX"` should leave it untouched, by SPEC.md. It printed 57 columns, and now prints
90. NOTES.md warns only of the opposite, that a banner which fits may be refused. Likewise, with
`printf '| %-34s |\n' '…'` for each row, MERCURY takes 43 columns and breaks the box.

**5. Some banners with the same marks on every line are missed without a word.** NOTES.md says that
marks are "whatever all its lines begin and end with", so these should be exact. `list` prints
nothing, and `replace` says `no banner has that word`. No row is padded with blanks.
- A motd with ATLAS, where each row is between the codes `ESC[32m` and `ESC[0m`.
- A shell script with `printf "\`, then TITLE with `\n\` after each row, and then `"`.
- A batch file with `echo ROW >> motd.txt` for each of vv's four rows of strokes.

The first and the last are exact once their rows are padded to one width.

**6. `--captions` passes over a word after an apostrophe.** In a.vbs, TITLE is in a comment box with
`'` for both of its sides, and has the caption `Acme's TITLE x`. `replace --captions TITLE TILE`
should make that `Acme's TILE x`, and report 1 caption, since it's a comment's text. It redraws the
lettering, and leaves the caption without a word.

### For the owner to decide

README.md or NOTES.md allows each of these, or is silent. I saw each happen, with no warning.
- **A folder's .svn is rewritten.** Only .git is left out, so `replace … .` changes the copies in
  .svn/pristine too.
- **/etc/issue loses strokes.** After TITLE becomes VEGA, `agetty` shows none of its backslashes.
- **A script that reads itself can still break.** With `me=$0`, and `tail -n +10 "$me"` on the next
  line, Vega adds a line and the payload is wrong.
- **A message is pulled into the banner.** Under TITLE's five rows, `echo "  $NOTE"` becomes
  `echo "            |___/$NOTE"` with Vega, and prints `|___/Press F1`.
- **An indent in a variable isn't measured.** With 30 spaces in `${PAD}` before each row, MERCURY
  MAX passes `--width 80` and prints 96 columns.
- **Captions that end alike are pulled apart.** If the five rows have `Boot (ATLAS)`, `Test (ATLAS)`
  and so on, VEGA leaves `Boot      (ATLAS)`, with or without `--captions`. The ending is taken for
  a border, though rule 8 says that captions keep their bytes.
- **`--captions` changes names.** `/opt/ATLAS/README` and a comment's `$ATLAS_HOME` get the new
  word. So does Perl's `@TITLE`, which then prints nothing.
- **`--captions` can hide a banner.** After ATLAS with `ATLAS tools` becomes V, `list` finds
  nothing.
- **A touched-up first letter vanishes.** In examples/outline.flf, "X 12" with a `*` in the X is
  `exact "12"`.
- **`B=$(echo '…')` and then `printf "$B"`** prints Astro with a backslash missing.
- **Saving clears a file's setuid and setgid bits.** Mode 2755 became 755.
- **Text that's mostly bars and underscores is slow to search.** A table of 50,000 lines such as
  `|  14 |      | ____   | (x) |` (1.5 MB) took 66 s, and a log of about that size 0.15 s.

### What's called proved

- The claims don't say that every caption and piece of a logo is kept. In a scratch copy, I had
  `fit` leave out a blank last row when a deleted first one comes back. Its three claims were still
  proved, and that program dropped the row's caption. The committed program keeps it.
- The claims allow any indent, so keeping the left edge or the center isn't proved of a saved file.
- The width that's checked is that of the file's lines, and not of what they print (bug 4).
- The read-back follows only a shell script's own quotes (bugs 1 to 3).

## 2027-01-08, a second review, of 6b8f2ce

The code hasn't changed, so the bugs above stand. I tried what that review didn't:
- About 70 files by hand: rows that end in blanks, lines next to a logo, and other languages, judged
  by sh, make, Python, Perl, gcc, rustc, Tcl, `patch` and an XML parser.
- Several thousand banners built from known wordings, in 12 fonts and 24 kinds of marks, stacked or
  between rules, and with each kind of `--merge`. Only those whose marks are also the font's strokes
  were misread (bug 5).
- 215 MB of real C, Go and Perl, in 35 s. It found Expat's two banners, and nothing false.
- 150 pairs of runs at once, 100 runs killed about when they save, and a save that hits a limit on
  file size. Nothing was lost, torn or left behind. A saved file keeps its owner and its extended
  attributes.

A word stands for its rows, as above. "Padded" rows are filled with blanks to the widest
one's width, and "five rows" leaves out the blank sixth. In bugs 1 to 5 the program says `replaced`,
and exits with 0.

### Bugs, worst first

**1. A line next to a logo gets strokes, even if it's `#!/bin/sh` or an end word.** Take a.sh:

    #!/bin/sh
    # *          _ __   _____   ____ _
    # ***       | '_ \ / _ \ \ / / _` |
    # *******   | | | | (_) \ V / (_| |
    # ***       |_| |_|\___/ \_/ \__,_|
    echo hi

`replace nova Nova` should be refused, since it needs a new line beside a logo, and the rest of the
file has to stay as it was (rules 4 and 5). The first line becomes `#!/bin/sh    _   _`, and
`./a.sh` fails with `cannot open _   _`.

Or put ATLAS's five rows beside a logo of `*`, `**`, `***`, `**` and `*`, between Perl's
`print <<'EOF';` and `EOF`. `replace ATLAS Vega` makes the end word `EOF               |___/`, and
Perl can't find it. The same happens after `cat <<'EOF'` in a script that a shell script writes out,
which then prints its later commands and doesn't run them.

**2. Replacing a padded banner joins its rows, and can swallow the code after it.** a.py has
`print("""`, then ATLAS padded, and then `""")`. It prints ATLAS rightly, since the backslash that
ends the third row has a blank after it. `replace ATLAS VEGA` should leave it printing VEGA, or be
refused: NOTES.md rules out "an escape that the old banner didn't have". Four new rows end in a bare
backslash, and Python prints them as one line:

    \ \   / / ____/ ___|  /  \ \ / /|  _|| |  _  / _   \ V / | |__| |_| |/ ___    \_/  |_____\____…

Or take a file named `setup`, with no `#!`, that has `cat >motd <<EOF`, ATLAS's five rows padded,
`EOF` and `echo done`. After the same replacement, `sh setup` writes `EOF` and `echo done` into motd,
and doesn't run the command. A script inside a script loses its end word in the same way. Unlike
bug 1 of the first review, this is with plain `<<EOF`.

**3. New strokes end or continue the text that they're in, in more kinds of file.** Each of these
worked before, so by rule 5 it should still work, or the replacement should be refused.

| The file | Replace with | Afterward |
|-|-|-|
| Makefile: `define BANNER`, TITLE's five rows, `endef` | VEGA | make says `missing 'endef'` |
| Makefile: VEGA's five rows, each after `# ` and bug 1's second logo, with a blank at its end, and then `X=hi` | ULTRA | the comment swallows the line, and X is empty |
| `setup`, with no `#!`: `cat > motd <<eof`, TITLE, `eof` | Vega | sh runs the backticks, and stops with a syntax error |
| a.pl: `print q(`, TITLE, `);` | ATLAS | the S's `)` ends the string, and it doesn't compile |
| a.tcl: `puts {`, TITLE, `}` | VEGA | four rows print as one |
| a.xml: `<motd>`, ATLAS, `</motd>` | MERCURY | the R's `<` makes it ill-formed |
| a.rs: `fn main(){}`, and TITLE with `//` right before each row | ATLAS | a row begins `///`, and rustc says `expected item after doc comment` |

**4. Plain text gets a shell's escapes.** Take a file named README:

    Use a 3.5" disk.

    (ATLAS)

    Make it with cat <<EOF.

`replace ATLAS VEGA` should write VEGA as `draw` gives it. Four of its rows end in `\\`, which every
reader sees, and `list` calls that exact. With Astro in ATLAS's place, `list` finds nothing. Without
the last line it finds Astro. NOTES.md does say that `cat <<` marks a shell script, but no owner
would want this banner.

**5. A comment's mark is read as a letter, and that's called exact.** The font has eight rows, layout
-1 and `#` for its strokes. Its capitals fill the top seven rows, its `|` is one column of all eight,
and each letter ends in a column of hard blanks. a.py has ATLAS's seven rows, each after `# `, and
then `# Restores the ATLAS disk.` By NOTES.md, a column that could be a mark or a letter makes the
banner ambiguous, so it isn't replaced (rule 2). `list` says `exact "|ATLAS"`, and `replace ATLAS
MERCURY` pushes the remark 12 columns to the right. With `--captions` it rewords the remark too.

**6. Some letters are lost from a font in DOS's code page.** The font is bug 5's in code page 437,
with `█` for strokes and `░` for the blanks in its letters, so that a row of M is `█░█░█░`. The file
has MERCURY, untouched, in the same code page. It should be exact, as it is when both are in UTF-8,
and as ATLAS is in this code page. `list` says `inexact "HERCURY"`, and `replace MERCURY VEGA` says
`no banner has that word`. Replacing VEGA with MERCURY is refused for its encoding.

### For the owner to decide

README.md or NOTES.md allows each of these, or is silent. I saw each happen.
- **A patch loses its last line.** It adds a file with ATLAS's five rows after `# `, and `echo hi`.
  VEGA adds a line to the hunk, and `patch` then drops `echo hi` and exits with 0.
- **One row that's a column out of line hides a banner.** With a blank put before any of ATLAS's
  rows 2 to 5, it isn't even inexact.
- **So does `\\` in a banner that's pasted into a here-document.** Astro isn't found between
  `: <<COMMENT` and `COMMENT`, where it's only a comment and is never printed.
- **A short message under a logo is pulled into the banner.** Under ATLAS's five rows, `echo 'OK'`
  becomes `echo 'OK                |___/'` with Vega.
- **UTF-16 without a byte order mark** isn't reported, though NOTES.md says that a UTF-16 file is.
  `list` just finds nothing.
- **DOS's files meet small obstacles.** A Ctrl-Z at the end makes a font "end too soon", and a
  banner that it touches inexact. In a plain text, a box of code page 437's `║` makes VEGA's
  backslash "code".
- **C's `//` rows may end in a backslash,** for which `gcc -Wall -Werror` stops with `multi-line
  comment`.
