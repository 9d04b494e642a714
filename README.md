# unbanner

Startup and recovery scripts often show a product's name as a banner, in large letters that are made
of text characters. An ordinary search can't find a name that's written that way. unbanner reads
such banners back into words, even where the letters overlap, and can draw them again with a new
name. You give it the FIGlet font (a .flf file) that they were drawn in.

    #  _   _ _____ _______ _____
    # | | | |  ___|  _____|  _  |
    # | | | | |_  | |  ___| |_| |
    # | |_| |  _| | | |_  |  _  |   Recovery tools
    # |_   _| |___| |___| | | | |
    #   |_| |_____|_______|_| |_|

This page uses a few words in a special way:
- **Strokes** are the characters that make up the large letters, such as `_` and `|` above. Each
  line of them is a **row**.
- **Marks** are what all of a banner's lines begin and end with, such as the `#` above, or `echo "`
  and `"`. A right mark that's the side of a box is a **border**.
- A **caption** is ordinary text after a row's strokes, such as `Recovery tools`. A **logo** is a
  picture to the left of the letters. A row's **colors** are the variables and color codes that
  begin or end it in a shell script.
- A shell script's banner is **followed** if unbanner can tell how it's printed. That's so if it's
  given straight to `printf` or `echo`, or is a here-document that `cat` writes straight to the
  screen or a file.

## Before you rely on it

**An empty search doesn't show that a name is gone.** Some banners are
[missed without a warning](#banners-that-a-search-misses), and the words in captions and logos
aren't searched. So search for the name as ordinary text too, and look over the files that matter.

**Check these files after a replacement,** since it [can break them](#files-that-can-still-break)
and still report success:
- Run any shell script whose banner isn't followed, whose output is printed again through a pipe or
  `$(…)`, or which reads its own text.
- Run or compile any file in another language, and load any YAML whose name doesn't end in .yml or
  .yaml.
- Look at XML files, patches, /etc/issue, and plain text that mentions `cat <<`.
- Look at any banner whose comment mark touches its strokes, or is also one of the font's strokes.

## Finding and replacing a name

Build the program with `stet release -o out/unbanner`, and put out/ on your PATH. These commands
then run from the top of the project. `list` searches files and folders, and gives each banner's
line, column and wording.

    $ unbanner list --font examples/outline.flf --word ATLAS examples
    examples/rescue.sh:3:15: exact "ATLAS"
    examples/rescue.sh:12:7: exact "ATLAS RESCUE"
    examples/rescue.sh:19:3: ambiguous "ATLAS 300" or "ATLAS 30O" or "ATLAS 3OO" or "ATLAS 3O0"

A reading is **exact** if just one wording draws the banner, character for character. It's
**ambiguous** if several do, as here, where the font draws O and 0 alike. Then you see them all, or
the first four and "or others". It's **inexact** if none does but one comes close, as after someone
has touched the banner up.

`replace` draws each exact banner that has the word again, between the same marks. It changes files
in place, so try it on a copy.

    $ cp examples/rescue.sh copy.sh
    $ unbanner replace --font examples/outline.flf ATLAS VEGA copy.sh
    copy.sh:3:15: replaced "ATLAS" with "VEGA"
    copy.sh:12:7: replaced "ATLAS RESCUE" with "VEGA RESCUE"
    copy.sh:19:3: skipped ambiguous "ATLAS 300" or "ATLAS 30O" or "ATLAS 3OO" or "ATLAS 3O0"

An inexact banner is never replaced, and an ambiguous one only if you say how it reads.

    $ unbanner replace --font examples/outline.flf --assume "ATLAS 300" ATLAS VEGA copy.sh
    copy.sh:19:3: replaced "ATLAS 300" with "VEGA 300"

A new banner is refused if it's too wide, or if its strokes could be taken for code. You're told
why, and its whole file is left as it was. `draw` shows how a wording would look.

    $ unbanner draw --font examples/outline.flf VEGA
     _   _ _____ _______ _____
    | | | |  ___|  _____|  _  |
    | | | | |_  | |  ___| |_| |
    | |_| |  _| | | |_  |  _  |
    |_   _| |___| |___| | | | |
      |_| |_____|_______|_| |_|

| Option | What it does |
|-|-|
| `list --word WORD` | It lists only the banners that have the word in one of their wordings, shown or not. |
| `replace --captions` | It also replaces the word in the captions of each banner that's redrawn. |
| `replace --dry-run` | It says what would happen, and writes nothing. |
| `replace --width COLUMNS` | It gives the screen's width, marks included. Otherwise that's 80, or the old banner's width if that's more. |
| `--merge RULES` | It's for banners that weren't drawn by the font's own rules. Give `apart`, `touching`, `overlapping`, or some of `equal,underscore,hierarchy,pair,cross,hard_blanks`. |

The program exits with 0 if it found or replaced something, with 1 if it found nothing or left a
banner with the word unreplaced, and with 2 for a bad option, font or file.

## What is proved and what is only tested

These rules go by what the program takes for a banner's lines, marks, border, captions, logo and
colors, and for a script that reads itself. That it takes those rightly is only tested, and the
limits below have cases where it doesn't.

**These are proved,** for every font and file:
- No second wording draws an exact banner, and a list without "or others" leaves none out. That
  covers wordings of any length, apart from those with a space at an end, a space that takes no
  room, or a small letter that's read as its capital.
- An exact or ambiguous reading leaves out nothing between the banner's marks but its captions, logo
  and colors. No two banners share a line.
- A banner is replaced only if it's exact, or if it's ambiguous and its wording was given with
  `--assume`, draws it, and is the only one given that does. A file with only skipped banners isn't
  saved.
- Every banner that's found and may have the word gets a verdict, such as replaced or skipped. But
  with `--assume`, an ambiguous one may be passed over in silence.
- A saved file is the old one, byte for byte, apart from the lines of the banners that are reported
  as replaced. If a new banner is refused, nothing is saved to its file.
- A new banner is laid out as the drawing of the wording that's reported.
- Its lines keep the old marks, with the first line's first and the last line's last. If the rows
  have colors of their own, an added line's marks are only tested, and an empty line may lose a mark
  that's just blanks.
- A border that's lined up in the file keeps its distance from the left mark. One that begins with a
  quote or a backslash is only tested.
- Each new line has the caption and the piece of a logo that its row had, with a blank between them
  and its strokes. The logo keeps its distance from the left mark. If some of a banner's rows had
  been deleted, it's only tested that its other blank rows stay, with their captions and logo.
- A caption's text changes only with `--captions`, and then only from the old word to the new one,
  both as they were typed.
- No banner gains a line beside a logo, or in a script that reads itself.
- Only `replace` writes files, and never in a dry run. A file gets only what was worked out from its
  own text, with the new word, `--width`, `--assume` and `--captions` that were given.

**These are checked on every call,** and it's proved that nothing is called exact or saved without
the check:
- An exact reading is drawn again, and has to match the banner's strokes.
- Each new line has to be within `--width`, or without it, within 80 columns or the old banner's
  width. That goes for the line in the file, with any blank that keeps it from joining the next, and
  for what `printf` is worked out to print of it. Nor may a row overflow a conversion such as
  `%-34s` further than the old one did.
- New contents are read back before they're saved. The new banners have to show as they were laid
  out, and every other line as it did. In a shell script, each line also has to begin in the same
  quotes and at the same point in its command. In other files, and for a script inside a script,
  it's only checked that the same lines are in here-documents that have a line of just their word.

The proofs take for granted what a font file means, which strokes merge, what a line shows once its
tabs, encoding and escapes are worked out, and that a file's bytes are read and written as they're
given. The read-back shares those guesses, so it's no proof that a script still runs. The proofs
don't say that any banner is found or replaced, or that a run never panics.

**The rest is only tested.** The tests check that:
- Fonts are read and drawn as FIGlet does. They use a model of its rules and a well-known banner,
  and not FIGlet itself or its fonts.
- Banners are found, with their first and last rows where they're printed. Their marks are told from
  their strokes or else flagged as ambiguous, and spoiled dots or tails are flagged as inexact.
- Each wording in a list draws the banner, they're in order, and "or others" means that there are
  more. Readings and verdicts are printed as they were worked out.
- Only whole words are found and replaced, in any of a banner's wordings, and an assumed wording's
  case and blanks are evened out.
- The program rightly picks out captions, logos, colors, blank rows, right marks that are just
  colors, here-documents, followed banners and scripts that read themselves.
- A line's columns are counted rightly, as are the width that `printf` prints and the room that's
  reported. New lettering keeps the old one's left edge or center, and a border of quotes, or one
  after a color code, keeps its column.
- A replaced banner's marks, line endings, captions and logo keep their very bytes, apart from a
  word that's replaced. Captions move as far as they should, and a line next to a logo, or a message
  next to a banner, doesn't get strokes.
- `--captions` replaces each whole word in a caption's text and none in its code, and counts the
  captions rightly. The new word doesn't become code, and the caption is still read as one.
- New strokes don't become code, a last backslash gets its blank, and a YAML block keeps its indent.
  A script prints its new banner stroke for stroke, and all else as it did.
- A batch file prints its blank rows. They use a model of `echo`, and not DOS itself.
- A crash leaves a file all old or all new, and two runs don't undo each other.

`stet prove` checks the proofs, and `stet test --scripts` runs the tests. Those need bash, dash and
Python to judge the results. They also use Perl, make, Tcl and PyYAML, if those are installed.

## The finer limits

You can skip this part until a result surprises you. NOTES.md has the finer rules. A character is
called **foreign** here if the font never draws it.

### Banners that a search misses

A banner is missed without a warning, or is inexact at best, if:
- Its rows are all alike, or one of them is a column out of line.
- It has another language's escapes, such as C's `\\` or a batch file's `^|`, or it has `\\` in a
  here-document where a shell would read that as one, even if it's never printed.
- Its rows aren't padded to one width, and end in a mark that isn't a quote or a comment's end, such
  as a color code in plain text, `\n\` in one long format, or a batch file's `>> motd.txt`.
- Its lines have different marks. Only captions, logos and colors may differ anywhere. In a shell
  script, a quoted banner's first and last lines may also differ outside the quotes, as when one has
  `> motd` for the others' `>> motd`. That doesn't cover:
  - a difference inside the quotes or in a middle line, as when each row has a variable of its own
  - a first row that's printed after other text, as in `echo Hi '…`
  - a line with strokes in its other quotes
  - other kinds of file, or a script that's written out by a here-document.
- It stands beside something that isn't taken for a logo or a caption:
  - A logo needs a foreign character and two blank columns after it, and can't have two blank
    columns in it. One on the right counts only if each of its rows passes for a caption, and then
    it moves as captions do.
  - A caption needs a blank before it and a foreign character in its first word, which `| Recovery`
    lacks. It can't be in other quotes than its row's strokes, as in `'… v'"$VERSION"`, or have a
    `%s` whose argument is on a middle line.
- It has a color inside a row: after the logo's gap, among the strokes, or right after them and
  before a caption.
- A color has quotes of its own on only some lines, as in `"$RED"'…'`, or the colors differ in a
  comment, in single quotes or in a file that isn't a shell script.
- Its file is UTF-16 without a byte order mark, its lines end only in a carriage return, or DOS's
  Ctrl-Z touches it.
- Its font is in DOS's code page, and a letter has a row that's also valid UTF-8, as `█░█░` is. A
  new word with such a letter is refused for its encoding.

### Banners that may be misread

- A variable's value isn't looked up, so `$VERSION` alone after a row's strokes is taken for a
  color. It stays with its line's marks, which may put it on another row. `Recovery $VERSION` is a
  caption.
- A message in a variable can pass for a blank row, and get strokes, if it follows a piece of the
  logo, or stands where a row's color would and has blanks after it, as in `echo "$NOTE  "`.
- A first letter with a foreign touch-up is taken for a logo if two blank columns follow it. Then
  "X 12" reads as "12", and a search for X misses it.
- What's the same on every row is a mark where it can be, and not a logo or a caption. So it's
  placed as a border or a closing quote is, and an added line gets it too. Captions that all end
  alike, as in `Boot (ATLAS)`, can be pulled apart from that ending.
- A right mark of just variables and color codes, such as `${RESET}"`, moves to make room, even if a
  variable holds a box's side. Only `$NAME`, `${NAME}`, `$(NAME)` and `$(tput …)` count, and other
  forms, such as `%NAME%` or `{NAME}`, are taken for borders.
- Text that an earlier command or argument leaves on a banner's first row isn't noticed.

### Replacements that may be refused needlessly

- Dash's plain `echo` prints two backslashes as one, and bash's prints both. So unless the `#!` line
  names bash, strokes that the two would print differently are refused. Use `printf '%s\n'` instead.
- A shell's banner that isn't followed, and isn't in a comment, may still reach `printf`. So it
  takes no `%` and no escape that its old strokes didn't have.
- Strokes are escaped only for a shell script's own quotes. Elsewhere they're refused if they look
  special, as in another language's string, in a batch file, or in quotes that a shell reads twice.
  A here-document in another language, or in a script inside a script, takes no backslash, backtick
  or `$` that its old banner didn't have in the same way, even if its word is quoted. A shift such
  as `1 << bits` counts as one if a later line is just `bits`.
- In plain text, a box of DOS's `║` is taken for a command, so a new backslash in it is refused.
- No line is added beside a logo. A line that has a piece of the logo, and had no strokes, gets some
  only if more than half of that piece's characters, blanks aside, are also in the logo beside the
  old strokes. A `#!` line never does. So a logo's own foot is refused strokes if it's unlike the
  rest, while a short remark that's made of the logo's characters gets them.
- No line is added to a shell script that seems to read itself. That's one with a line that has,
  outside its comment, `$0`, `${0}` or `BASH_SOURCE` and also the word `tail`, `head`, `sed` or
  `awk`, which includes `awk '{ print $0 }'`.
- A banner of two or three lines that all differ may be refused a row that has to be added.
- In a .yml or .yaml file, a block that `|` or `>` opens takes its indent from its first text, and a
  replacement that would change that indent is refused. To allow it, give the indent, as in `|2`.
- A tab before a caption becomes spaces, and one inside it is refused if its width would change.
- Marks, colors and variables count toward the screen's width as they're written, even `echo "`. So
  a printed banner may be refused though it would fit, and isn't kept centered on the screen.

### Files that can still break

Each of these is reported as replaced. A shell script may misprint its new banner, or break, if:
- Its output is printed again. That goes for `printf` or `echo` in a pipe or `$(…)`, as with
  `B=$(echo '…')` and then `printf "$B"`, and for a function or a group of commands with `cat` in
  it.
- A banner that isn't followed had a `%` or an escape that already printed wrongly, or has a row
  that begins with a dash and becomes a format.
- An option or a format is in a variable, as in `printf "$FORMAT" '…'`, or an unquoted variable or
  pattern isn't just one of `printf`'s arguments.
- The shell reads the command twice, as in backticks or a here-document, or for `eval`, `sh -c` or
  `ssh`.
- A conversion such as `%q` alters the text, another command such as `read`, `awk` or `sed` has
  escapes of its own, or bash's `xpg_echo` option is on.
- It reads itself by another command, or by a name that's put in a variable on another line. One
  that counts bytes, as with `tail -c`, can break even if no line is added.

Other files are only judged by how they look, so these can break too:
- `printf` and `echo` aren't followed in a file that isn't a shell script, such as a makefile.
- A string is missed if it isn't opened by a quote or `<<`. So a `)` can end Perl's `q(…)`, a brace
  can end Tcl's `{…}`, and a last backslash in `q(…)` gets no blank.
- A here-document is missed if its end word has more on its line, such as PHP's `eot;`, unless it
  was opened as `<<EOF` is. It's also missed if its `<<` is in a comment or in quotes that close on
  that line, as in `echo 'cat <<EOF' >>b.sh`, or if its word is empty or has only brackets, commas
  and semicolons. A line that's the word between blanks or quotes is taken for its end, even where
  it isn't one.
- A row's last backslash can join two lines in a makefile that a shell script writes out, or that
  isn't named Makefile, makefile, GNUmakefile or `*.mk`, such as Makefile.am. The same goes for Tcl
  that isn't named `*.tcl`.
- In C's `//` comments, any row but the last may end in a backslash, which `gcc -Wall` warns of.
- YAML's indent isn't guarded under other names, such as user-data or a.yml.j2, in YAML that a
  script writes out or a block holds, or in text that isn't in a block.
- In XML, a `<` or a `&` makes the text ill-formed.
- In /etc/issue, `agetty` takes backslashes for its own escapes.
- A patch's hunk loses its last line if the banner gains a row.
- Plain text that mentions `cat <<` and has no dot in its name, such as README, is taken for a shell
  script. Its banner can be missed, or get doubled backslashes.
- A comment's mark can join the strokes that touch it, as when a row makes Rust's `//` into `///`.
- A comment's mark that's also the font's stroke, as `#` may be, can be read as an exact `|`. A
  remark under the banner is then moved as a caption, and reworded by `--captions`.

### Widths that aren't measured

The line that `printf` prints has to fit the screen, and so does a row in a box such as `| %-34s |`.
But a banner can still come out too wide or crooked, since the measure leaves out:
- The values of variables and commands, such as an indent in `${PAD}`, a width in `%-${W}s` or a
  side in `$BAR`.
- What another command prints on the same line or does to it, as in `| sed 's/^/    /'`, and tabs
  that `echo` prints.
- A width or a precision for an argument of several lines.
- The bytes that `printf` pads by, since a stroke that isn't ASCII still counts as one.

### Limits of `--captions`

Only whole words match, in the case that you typed. The old word stays, without a warning, if:
- Its banner is skipped, or doesn't have the word in its lettering.
- It's in a variable, a command, an escape or a conversion that a shell script may expand, such as
  `$ATLAS`, `${NAME:-ATLAS}` or `$(cat /etc/ATLAS)`. In a comment or in plain text those are words.
- It looks like code in another language's string, command or here-document, or in one that a shell
  script passes on. That covers the same forms, and `%ATLAS%`, `!ATLAS!`, `{ATLAS}` and
  `" + ATLAS + "`.
- A color or a tab parts it, or only a color parts it from a letter or a digit.
- It's in text that's the same on every row, and is taken for a mark.
- It follows an apostrophe, in a box with `'` for both sides.

Other code isn't known, so Perl's `@ATLAS` or a placeholder in a plain text's template is replaced
as any word is. So are the names in `/opt/ATLAS/README` and in a comment's `$ATLAS_HOME`. A border
after the caption moves if one of the two words has wide characters, such as Chinese.

The banner is refused if the new word could be taken for code even once it's escaped, or if a tab
after it would change its width. It's also refused if a caption's first word would have no foreign
character, as in `V tools`, since that could be taken for strokes.

### Files and fonts

- Only .git and links are left out of a folder, so `replace` changes the copies in .svn too.
- Saving a file clears its setuid and setgid bits, and parts it from its hard links.
- A file's text ends at its first zero byte. One with binary data after that is never changed, since
  it may find that data by its position.
- UTF-16 isn't supported, and is reported only if it has a byte order mark.
- Text that's mostly bars and underscores is slow to search, and 50,000 lines take about a minute.
- Fonts that are zipped, run from right to left, are one line high or end in DOS's Ctrl-Z aren't
  supported. Nor is merging between one line of lettering and the next.
