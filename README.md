# unbanner

Reads big text banners in scripts back into words, even where the letters overlap, and draws them
again with new words. Give it the FIGlet font (.flf) that they were drawn in.

Build it with `stet release -o out/unbanner`, and put out/ on your PATH. Then:

    $ unbanner list --font examples/outline.flf examples
    examples/rescue.sh:3:15: exact "ATLAS"
    examples/rescue.sh:12:7: exact "ATLAS RESCUE"
    examples/rescue.sh:19:3: ambiguous "ATLAS 300" or "ATLAS 30O" or "ATLAS 3OO" or "ATLAS 3O0"

    $ cp examples/rescue.sh copy.sh
    $ unbanner replace --font examples/outline.flf ATLAS VEGA copy.sh
    copy.sh:3:15: replaced "ATLAS" with "VEGA"
    copy.sh:12:7: replaced "ATLAS RESCUE" with "VEGA RESCUE"
    copy.sh:19:3: skipped ambiguous "ATLAS 300" or "ATLAS 30O" or "ATLAS 3OO" or "ATLAS 3O0"

    $ unbanner replace --font examples/outline.flf --assume "ATLAS 300" ATLAS VEGA copy.sh
    copy.sh:19:3: replaced "ATLAS 300" with "VEGA 300"

    $ unbanner draw --font examples/outline.flf VEGA
     _   _ _____ _______ _____
    | | | |  ___|  _____|  _  |
    | | | | |_  | |  ___| |_| |
    | |_| |  _| | | |_  |  _  |
    |_   _| |___| |___| | | | |
      |_| |_____|_______|_| |_|

| A reading is | when | and it's replaced |
|-|-|-|
| exact | just one wording draws the banner, character for character | yes |
| ambiguous | several do | only if you give its wording with `--assume` |
| inexact | none does, but one comes close, as after a touch-up | never |

An ambiguous banner shows all its wordings, or the first four and then "or others". First come those
with the fewest places where a letter stands right next to a digit, then the shorter, and then the
one with the lower character code at the first difference. The order settles nothing. An inexact
banner shows only the first of its look-alikes, but is found by a word in any of them.

| Option | Meaning |
|-|-|
| `list --word WORD` | Lists only the banners that have the word in any of their readings, shown or not. |
| `replace --captions` | Also replaces the word in the captions of each banner that's redrawn. |
| `replace --dry-run` | Says what would happen, and writes nothing. |
| `replace --width COLUMNS` | The screen's width, marks included. It's 80, or the old banner's if that's more. |
| `--merge RULES` | For banners that weren't drawn by the font's own rules: `apart`, `touching`, `overlapping`, or some of `equal,underscore,hierarchy,pair,cross,hard_blanks`. |

It exits with 0 if it found or replaced something, 1 if it found nothing or left a banner with the
word unreplaced, and 2 for a bad option, font or file. NOTES.md has the finer rules.

## Banners that are missed

**An empty search doesn't show that a name is gone.** These banners are missed without a word, or
are inexact at best:
- Those beside something that isn't a caption or a logo by the rules below.
- Those with C's or a batch file's escapes, such as `\\` or `^|`.
- Those whose rows are all alike.
- Those whose lines have different marks, apart from the colors and the first and last lines
  described below.
- Those with a row that's a column out of line.
- Those whose rows aren't padded to one width, and end in a mark that isn't a quote or a comment's
  end: a color code in plain text, `\n\` in one long format, or a batch file's `>> motd.txt`.
- Those with `\\` in a here-document where a shell would read it as one, even if it's never printed.
- Those in UTF-16 without a byte order mark, and those that DOS's Ctrl-Z touches.
- Those in a font in DOS's code page, if a letter has a row that's also valid UTF-8, as `█░█░` is.

## Captions, logos and colored rows

A character is foreign if the font never draws it. Between a banner's marks, these aren't strokes,
and their words aren't searched. Only a caption's are replaced, and only with `--captions`:

| | is | In a replacement |
|-|-|-|
| A caption | the rest of a row after its last stroke and a blank, if its first word has a foreign character | it stays on its row of the font, and moves as far as the lettering's right edge, or further if any caption would touch a stroke |
| A logo | what stands left of the first two adjacent columns that are blank on every row, if it has a foreign character and can't be read as a banner | it stays, and strokes that need a new line are refused |
| A row's colors | the variables and color codes that begin or end what a shell script prints on the row | they go with their line's marks |

Lettering with a logo or a caption keeps its left edge, and their columns come off its room. Colors
and variables count toward the screen's width as they're written. An added line begins with the
colors of the one above it, and ends with those that all the lines end with.

A line with only blanks in the lettering's columns is a blank row, even with a caption, a piece of
the logo or colors. One that prints nothing but a color isn't, unless all the rows have just the
same colors, which makes them marks. Nor is one that prints only blanks and then a variable, such as
`echo "  $NOTE"`, unless a row of strokes has that variable, or it's named RESET, NC or NORMAL.

Where that stops, a banner is missed or inexact, unless this says otherwise:
- A logo on the right, unless each of its rows passes for a caption. Then it moves as captions do.
- A logo that has two blank columns in it, no foreign character, or just one blank column after it.
- A caption whose first word could be strokes, as `|` in `| Recovery` could, or that touches them.
- A caption in other quotes than its row's strokes, as in `'… v'"$VERSION"`, and a `%s` whose
  argument is on a line in the middle.
- A color inside a row: after the logo's gap, among the strokes, or right after them and before a
  caption.
- A color that has quotes of its own on only some lines, as in `"$RED"'…'`.
- Colors that differ in a comment or in any other kind of file, and variables in single quotes.

A line that has a piece of the logo, and had no strokes, gets some only if more than half of that
piece's characters, blanks aside, are also in the logo beside the old strokes. A `#!` line never
does. Otherwise the banner is refused. That goes by the characters alone, so a logo's own foot is
refused if it's unlike the rest, and a short remark that's made of the logo's characters isn't.

And these are read, but maybe not as they were meant:
- **A variable that's taken for a color.** Its value isn't looked up, so `$VERSION` alone after a
  row's strokes is a color. It stays with its line's marks, which may put it on another row.
  `Recovery $VERSION` is a caption. NOTES.md says whose a variable is if it ends a caption.
- A message in a variable can still pass for a blank row, and get strokes, if it follows a piece of
  the logo, or stands where a row's color would and has blanks after it, as in `echo "$NOTE  "`.
- A first letter with a foreign touch-up is a logo if two blank columns follow it.
- What's the same on every row of strokes is a mark where it can be, and not a logo or a caption. So
  it's placed as a border or a closing quote is, and an added line gets it too. Captions that all
  end alike, as in `Boot (ATLAS)`, can be pulled apart from that ending.
- A tab before a caption becomes spaces. One inside it is refused if its width would change.

### Replacing the word in captions

    $ unbanner replace --font font.flf --captions ATLAS VEGA tag.sh
    tag.sh:2:3: replaced "ATLAS" with "VEGA", and in 2 captions

Only whole words match, and case always matters: both words are taken as you typed them. A caption
begins where it would without the option, and its later text follows on from the new word. A banner
that's skipped, or whose lettering lacks the word, keeps its captions.

Code in a caption isn't its text, so the script prints all else as it did. **The old word stays,
without a warning:**
- In a variable, a command, an escape or a conversion that a shell script may expand, such as
  `$ATLAS`, `${NAME:-ATLAS}` or `$(cat /etc/ATLAS)`. In a comment or in plain text those are words.
- In what looks like code in another language's string or command, or in one that a shell script
  passes on: the same, and `%ATLAS%`, `!ATLAS!`, `{ATLAS}` or `" + ATLAS + "`.
- Where a color or a tab parts it, or only a color parts it from a letter or a digit.
- In text that's the same on every row, if that's taken for a mark.

Where that stops:
- Other code isn't known, such as Perl's `@ATLAS` or a placeholder in a plain text's template, and
  is replaced as any word is.
- A name is text too, so `/opt/ATLAS/README` and a comment's `$ATLAS_HOME` get the new word.
- In a box with `'` for both sides, the old word stays if it follows an apostrophe.
- The new word is escaped as strokes are. The banner is refused if the word could still be taken for
  code, or if a tab after it would change its width.
- A border after the caption moves if one of the two words has wide characters, such as Chinese.
- The banner is refused if a caption's first word would have no foreign character, as in `V tools`,
  since it could then be taken for strokes.

## Banners that a shell script prints

| In | the strokes are |
|-|-|
| the quoted format of `printf` | what's printed, so backslashes and percent signs are doubled |
| quoted text for `echo -e` or `%b` | what's printed, so backslashes are doubled |
| quoted text for `%s` or plain `echo`, or a here-document | the text that the shell passes on |

Shells disagree about plain `echo`: dash prints two backslashes as one, and bash prints both. So
unless the `#!` line names bash, new strokes that the two would print differently are refused. Use
`printf '%s\n'` for such a banner.

### How wide `printf` prints a row

Where rows are arguments of `printf`, or are in its format, the printed line has to fit the screen,
as well as the script's line. Without `--width`, the old printed line counts among the old banner's
lines. A conversion's width limits the room if a side is printed after it, as in `| %-34s |`. A
refusal gives the least room.

That stops at:
- Variables and commands, whose values aren't looked up. So an indent in `${PAD}`, a width in
  `%-${W}s` and a side in `$BAR` aren't seen.
- What another command prints on the same line or does to it, as in `| sed 's/^/    /'`, and tabs
  that `echo` prints.
- A width or a precision for an argument of several lines.
- Bytes. `printf` pads by them, but a character counts as one here, so a box around strokes that
  aren't ASCII can still be crooked.

### First and last lines

A quoted banner's first and last lines may differ from the others outside the quotes. The first row
may follow `echo '`, the last may end at the closing quote, and the first line may have `> motd` for
the others' `>> motd`. Their marks stay first and last when a deleted row comes back.

That stops at:
- A difference inside the quotes, or in a line in the middle, as when each row is put in a variable
  of its own. Captions, logos and colors may differ anywhere.
- A first row that's printed after other text, as in `echo Hi '…`, and a line with strokes in its
  other quotes. Text that an earlier command or argument leaves on the row isn't noticed.
- Other files, and a script that's written out by a here-document.
- A banner of two or three lines that all differ, which may be refused a row that comes back.

### Printing that isn't followed

A banner is followed if it's given straight to `printf` or `echo`, or is a here-document that `cat`
writes straight to the screen or a file. Any other that isn't in a comment may still reach `printf`,
as through a variable or a function. So a `%` or a backslash that begins an escape is refused there,
unless the old banner had the same, and a backslash that would end the quoted text gets a blank
after it.

That doesn't cover these, so run the script after a replacement:
- Output that's printed again: that of `printf` or `echo` in a pipe or `$(…)`, and that of a
  function or a group of commands with `cat` in it.
- A `%` or an escape that the old banner had too, but that printed wrongly, and a row that begins
  with a dash and becomes a format.
- An option or a format that's in a variable, as in `printf "$FORMAT" '…'`, and an unquoted variable
  or pattern that isn't just one of `printf`'s arguments.
- A command that the shell reads twice: in backticks, in a here-document, or for `eval`, `sh -c` or
  `ssh`. There, new strokes are also refused if they look special to the inner quotes.
- A conversion that alters its text, such as `%q`.
- Other commands' own escapes, as in `read`, `awk` or `sed`, and bash's `xpg_echo` option.
- `printf` and `echo` in a file that isn't a shell script, such as a makefile.

### Scripts that read themselves

A replacement that would add lines is refused if one line of the script, outside its comments, has
`$0`, `${0}` or `BASH_SOURCE` and also the word `tail`, `head`, `sed` or `awk`. That goes by the
words alone, so it includes `awk '{ print $0 }'`. It doesn't notice a name that's put in a variable
on another line, or any other command. A script that counts bytes, as with `tail -c`, can break
even if no line is added.

## Banners in other languages

### Here-documents

In a file that isn't a shell script, and in text that one passes on, strokes aren't escaped. So a
here-document there takes no backslash, backtick or `$` that its old banner didn't have in the same
way, and `--captions` leaves its code alone. That goes for any word after `<<`, `<<-` or `<<~`, in
any case, quoted or not and after any blanks, so long as a later line is that word. A shift such as
`1 << bits` counts too if a later line is just `bits`.

That stops at:
- An end word with more on its line, such as PHP's `eot;`, unless it was opened as `<<EOF` is.
- A line that's the word between blanks or quotes. It's taken for the end, even where it isn't one.
- A `<<` in a comment, or in quotes that close on its line, as in `echo 'cat <<EOF' >>b.sh`.
- A word that's empty, or has only brackets, commas and semicolons.

### Rows that end in a backslash

A new row that would end its line in a backslash gets a blank after it, which counts toward the
width. That's done in a string or a here-document, in a file that isn't a shell script or in text
that one passes on, and anywhere in a Makefile, makefile, GNUmakefile, .mk or .tcl file. Strokes
that could be taken for code are refused all the same.

That stops at:
- Other names, such as Makefile.am, and a makefile that a shell script writes out.
- Strings that don't begin with a quote or `<<`, such as Perl's `q(…)`.
- C's `//` comments, where a blank wouldn't help. Any row but the last may end in a backslash, which
  `gcc -Wall` warns of.

### YAML

In a .yml or .yaml file, a block that `|`, `|-` or `|+` opens takes its indent from its first text.
A replacement that would change that indent is refused. To allow it, give the indent, as in `|2`.

That stops at other names, such as user-data or a.yml.j2, at YAML that a script writes out or a
block holds, and at text that isn't in a block.

### Files that a replacement can still break

Each of these is reported as replaced, so check the file afterward:
- A string that isn't opened by a quote or `<<`. A `)` ends Perl's `q(…)`, and a brace Tcl's `{…}`.
- XML, where a `<` or a `&` makes the text ill-formed.
- A comment whose mark touches the strokes, as when a row makes Rust's `//` into `///`.
- /etc/issue, where `agetty` takes backslashes for its own escapes.
- A patch, whose hunk loses its last line if the banner gains a row.
- Plain text that mentions `cat <<` and has no dot in its name, such as README. It's taken for a
  shell script, so its banner can be missed, or get doubled backslashes.
- A comment whose mark is also the font's stroke, as `#` may be. Its column can be read as an exact
  `|`, and a remark under the banner is then moved as a caption.

## Colors and batch files

A right mark that has only variables and color codes, such as `${RESET}"`, moves to make room. One
that shows a side, such as `${RESET}|"`, is a border and stays. A variable's value isn't looked up,
so one that holds a side moves too. `$NAME`, `${NAME}`, `$(NAME)` and `$(tput …)` count, and other
forms, such as `%NAME%` or `{NAME}`, are taken for borders.

In a .bat or .cmd file, an `echo` row without strokes is written as `echo.`, which is read as a
blank row. Nothing else of a batch file is followed: new strokes are refused if they look special,
and aren't escaped.

## Other limits

- Only .git is left out of a folder, so `replace` changes the copies in .svn too.
- Saving a file clears its setuid and setgid bits.
- Text that's mostly bars and underscores is slow to search: about a minute for 50,000 lines.
- A font that ends in DOS's Ctrl-Z is rejected. In plain text, a box of that code page's `║` is
  taken for a command, so a new backslash in it is refused.

## How sure it is

The rules below go by what the program takes for a banner's lines, marks, border, captions, logo and
colors, and for a script that reads itself. That it takes those rightly is only tested, and the
limits above have cases where it doesn't.

Proved, for every font and file:
- No second wording draws an exact banner, and a list without "or others" leaves none out. That
  covers wordings of any length, apart from those with a space at an end, a space that takes no
  room, or a small letter that's read as its capital.
- An exact or ambiguous reading leaves out nothing between the banner's marks but its captions, logo
  and colors. No two banners share a line.
- A banner is replaced only if it's exact, or if it's ambiguous and its wording was given with
  `--assume`, draws it, and is the only one given that does. A file with only skipped banners isn't
  saved.
- Every banner that's found and may have the word gets a verdict, apart from an ambiguous one when
  `--assume` is given.
- A saved file is the old one, byte for byte, apart from the lines of the banners that are reported
  as replaced. So a skipped banner keeps its bytes, even when another in its file is replaced.
- A new banner is laid out as the drawing of the wording that's reported. That the saved file shows
  it so is checked, as below.
- Its lines keep the old marks, with the first line's first and the last line's last. If the rows
  have colors of their own, an added line's marks are only tested, and an empty line may lose a mark
  that's just blanks.
- A border that's lined up in the file keeps its distance from the left mark. One that begins with a
  quote or a backslash is only tested.
- Each new line has the caption and the piece of a logo that its row of the font had, with a blank
  between them and its strokes. The logo keeps its distance from the left mark. If some of a
  banner's rows had been deleted, it's only tested that its other blank rows stay, along with their
  captions and logo.
- A caption's text changes only with `--captions`, and then only from the old word to the new one,
  both as they were typed.
- No banner gains a line beside a logo, or in a script that reads itself.
- If a new banner is refused, as for its width, nothing is saved to its file.
- Only `replace` writes files, and never in a dry run. A file gets only what was worked out from its
  own text, with the new word, `--width`, `--assume` and `--captions` that were given.

Checked on every call, with a proof that nothing is called exact or saved without the check:
- An exact reading is drawn again, and has to match the banner's strokes.
- Each line of a new banner is within `--width`, or without it, within 80 columns or the old
  banner's width. That goes for the line in the file, with any blank that keeps it from joining the
  next, and for what `printf` is worked out to print of it. Nor does a row overflow its conversion's
  room further than the old one did.
- New contents are read back before they're saved. The new banners have to show as they were laid
  out, and every other line as it did. In a shell script, each line also has to begin in the same
  quotes and at the same point in its command. In other files, and for a script inside a script,
  it's only checked that the same lines are in here-documents.

The proofs take for granted what a font file means, which strokes merge, what a line shows once its
tabs, encoding and escapes are worked out, and that a file's bytes are read and written as they're
given. The read-back shares those guesses, so it's no proof that a script still runs. The proofs
don't say that any banner is found or replaced, or that a run never panics.

Only tested:
- That fonts are read and drawn as FIGlet does. The tests use a separate model of its rules and a
  well-known banner, and not FIGlet itself or its fonts.
- That banners are found, and that their marks are told from their strokes, or else flagged as
  ambiguous. Likewise that a banner whose dots or tails are spoiled is flagged as inexact.
- That each wording in a list draws the banner, that they're in order, and that "or others" means
  that there are more. It's compared with all the wordings, in a font of look-alikes.
- That readings and verdicts are printed as they were worked out.
- That only whole words are found and replaced, in any of a banner's wordings, and how the case and
  blanks of an assumed wording are evened out.
- How many columns a line takes on the screen, that new lettering keeps the old one's left edge or
  center, and that a border of quotes, or one after a color code, keeps its column.
- Which right marks are just colors, which scripts read themselves, and which banners are followed.
- Which text is a caption, a logo or a color, and which lines are blank rows. How far captions move,
  and that they and logos keep their very bytes, apart from a word that's replaced.
- That `--captions` replaces each whole word in a caption's text and none in its code, that the new
  word doesn't become code, and how many captions are reported.
- That a first or last line's row is found where it's printed.
- That a batch file prints its blank rows. The tests use a model of `echo`, and not DOS itself.
- That the marks on a replaced banner's own lines keep their bytes, and the lines their endings.
- That new strokes don't become code, and that a script prints its new banner stroke for stroke and
  all else as it did. Bash, dash and Python run the results, so the tests need them. Perl, make and
  Tcl do too, if they're installed.
- Which lines are in here-documents, and that a last backslash gets its blank.
- That a line next to a logo, or a message next to a banner, doesn't get strokes.
- That a YAML block keeps its indent. PyYAML loads the results, if it's installed.
- How wide `printf` prints a row, and the room that's reported. Bash is the judge.
- That a caption is still read as one once it has the new word.
- That a crash leaves a file all old or all new, and that two runs don't undo each other.
