# Notes

## Rules that must always hold
1. A reading that's called exact, drawn again, gives the banner's strokes character for character.
2. A banner that can be read in two ways is flagged, and isn't replaced unless I say how it reads.
3. If a new banner doesn't fit between its marks and on the screen, in the script or as its format
   prints it, its file isn't touched.
4. A replacement changes the banner's strokes, with `--captions` the word in its captions, and
   nothing else: the comment marks and the rest of the file stay as they were.
5. New strokes never end or continue the comment, string or block that they're in, so my script
   still runs as it did. When a banner that my shell script prints is replaced, the script prints
   the new banner stroke for stroke, and all else as it did. The limit: that's sure only for a
   banner that's followed, and whose output isn't printed again. For any other, only what `printf`
   or `echo` could misprint is refused. A script that reads itself is noticed only by the rule
   below. README.md lists the ways and the kinds of file that are left out.
6. Listing and dry runs write nothing, and a crash leaves a file all old or all new.
7. A list of wordings that doesn't end in "or others" has every wording that draws the banner.
8. Logos keep their bytes, and so do captions without `--captions`. With it, nothing in a caption's
   text changes but the word. New strokes never overwrite or touch either.
9. A banner is exact only if its wording draws everything between its marks, apart from its
   captions, logo and colors.

## Other rules
Finding:
- A small letter that's drawn just like its capital is read as the capital. Any other look-alikes,
  such as O and 0, are ambiguous, and only those count for rule 7.
- The first word of a command that names `printf` or `echo` is taken to run it, whatever comes
  before it, such as `sudo`, `chroot /mnt` or a function of the script's own.
- A banner has strokes on two lines or more, and a letter or a digit in one of its wordings. Each
  block of the font's height is a banner of its own, so a phrase that wraps is two.
- Marks are whatever all its lines begin and end with. The first may have `/*` for the others' ` *`.
  A banner whose rows of strokes are all alike may not be found.
- What's the same on all the rows of strokes is a mark, and not a logo. A logo may have a straight
  left side, unless that looks like a comment's mark, or is a word of its own and not a box's side.
  It has a piece beside some strokes, so a short line under indented lettering isn't one.
- A line isn't a blank row if its piece of the logo comes within two columns of the lettering.
- Blanks and then a variable are no blank row even with marks, colors or more blanks around them.
  But if the rows have colors of their own, a blank row may begin with any variable, so long as a
  mark is printed before it or blanks follow it.
- Text is no logo or caption if it opens or ends the quotes, comment or command that its row is in.
- A caption's first word is a touch-up if it's within the lettering's columns, and another wording
  explains at least half of it.
- A color counts only where the shell, `printf` or `echo` may expand it. It may follow blanks that
  all the rows begin with, and be on either side of a border. Colors that are the same on all the
  rows are marks, so a line without any isn't their blank row.
- A variable that ends a caption is the row's color if every row ends with it. Unless the caption
  sets a color of its own, it also is if a row without a caption ends with it, or if it's a color
  code or is named RESET, NC or NORMAL, and either some row begins with a color or the caption has
  no other. Any other is the caption's.
- One letter with a foreign touch-up is a logo if two blank columns follow it, since an inexact
  reading needs two letters. Then "X 12" reads as "12", and a search for X misses it.
- If every row has a caption, the right mark begins at a quote, an escape, or punctuation after a
  blank. Any other ending that they share is the captions'.
- The second line, on which columns are counted, is that of the strokes if a banner is inexact.
  Otherwise blank rows count too.
- In a shell script, a quoted banner's first and last lines may differ from the others outside the
  quotes. Its first row may begin at the opening quote, and its last end at the closing one. Rows
  line up as they're printed, and the column that's reported is counted as on the second line.
- Those lines may not print more beside their rows than the others do: no text before the row, none
  joined to its closing quote, and no strokes in other quotes. Variables and colors don't count.
- Such a line without strokes is a blank row only if it's plainly printed with the others. A quote
  that opens alone is one if the last row has the closing quote, and a quote that closes alone is
  one if blanks fill out the row before it.
- Blank rows may have been deleted. Tabs reach every eighth column, and count as blanks.
- An escaped stroke takes one column, and a mark such as `\n` or `%s` as many as it's written in.
- To `printf` and `echo -e`, a lone backslash is a stroke unless it begins an escape in some shell.
- An inexact reading has two letters or more, and misses at most one character for five strokes.
- Rows that read exactly are inexact if the lines around them look like the dots or tails of another
  wording, which has to explain at least half of their strokes.
- A column that could be either a mark or a letter such as I makes the banner ambiguous.
- Spaces at a wording's ends aren't read, and one that takes no room may not be. A letter without
  strokes is missing.
- Another language's escapes, such as C's `\\` or a batch file's `^|`, aren't read as strokes, and
  lines that end only in a carriage return aren't told apart.
- Folders are searched to the bottom, apart from links and .git. A file's text ends at its first
  zero byte. A line that isn't UTF-8 is Latin-1, and a file with UTF-16's byte order mark is
  reported.
- Fonts that are zipped, run from right to left or are one line high aren't supported. Nor is
  merging between one line of lettering and the next.

Replacing:
- Only whole words match: ATLAS is in ATLAS-2, but not in ATLAS2. Case matters if the font shows it.
- A centered banner without a logo or a caption stays centered, and any other keeps its left edge. A
  border stays where it is, with a blank before it if it had one, and a closing quote moves, as does
  a `*/` that follows each row. Deleted rows come back if they're needed, but never beside a logo.
- A caption whose row has no new strokes stops at the lettering's left edge, and a blank after the
  mark. The others stop with it.
- Marks, colors and a caption's variables count toward the screen's width as they're written, even
  `echo "`. So a printed banner may be refused though it would fit, and isn't kept centered on the
  screen.
- In what `printf` prints around a row, colors and variables take no room, and blanks count even at
  the line's end. A side is anything else that follows on that line, from the format or an argument.
  A precision, as in `%.20s`, limits the room even without one.
- A variable that's taken for a color keeps its distance from the lettering's right edge, unless
  the rows end in one column.
- A caption or a color that would go into another kind of quotes is refused. So is a caption that
  would change the width of a tab in it, or part a `%s` from its argument.
- A blank row between colors of its own gets a blank, so that it's still read as a row.
- The first line's marks stay first and the last line's last, and a row that comes back gets those
  of the lines between. It's refused if the banner is just two commands that differ in more than
  `>` and `>>`, or three lines of which no two are alike and whose last two begin differently.
- A right mark that has only variables and color codes before its closing quote or its line's end
  moves too, even with blanks or a `\n` among them. One that shows a side, as `${RESET}|` does, is a
  border.
- New strokes have the old banner's encoding, or the whole file's if the banner was all ASCII.
- One refused banner holds back its whole file, but not other files. A skipped one holds back
  nothing.
- In a shell script, strokes are escaped for their quotes or here-document, and for the `printf` or
  `echo -e` that prints them. A banner outside any comment, quote or here-document is refused. A
  shell script is known by its `#!` line, or else by its name or a `cat <<`.
- Plain `echo` is read as if it had no escapes. Unless the `#!` line names bash, new strokes are
  refused if dash's `echo` would take one for an escape. That includes a backslash right before a
  variable or a command's output, which may begin with another.
- A shell script's banner is followed if it's given straight to `printf` or `echo`, or is a
  here-document that `cat` writes straight to the screen or a file. In any other that isn't in a
  comment, a `%` is refused unless the old banner had one, and so is a backslash that begins an
  escape in some shell, unless it had that escape. One right before a variable counts as such.
- `B=$(echo '…')` is followed, though a later `printf "$B"` can misprint it.
- In one that isn't followed, a backslash that would end the quoted text or a here-document's banner
  gets a blank after it. Closing quotes that were lined up stay so.
- A stroke is refused if it could run on from a mark that ends in a name or digits, such as `$RED`
  or `\33`, and so is a row that looks like an option of `echo`.
- In quotes or a `<<-` here-document, every new row gets the banner's tabs, and one that would begin
  inside them is refused. So is one that would change the width of a tab in its right mark.
- Banners are refused below a line that leaves over 48 quotes, parentheses or here-documents open,
  or over 4,096 characters of unfinished words around a `$(`, or that many conversions.
- A deleted row can't come back if that would move `printf`'s later arguments to other conversions.
- A dash that begins a row of a format is written as `\055`, so that it isn't taken for an option.
- In other files, strokes are refused if they'd close or continue a comment, or bring into a string
  or a command a special character or an escape that the old banner didn't have. The same goes for
  backticks, and for a string in text that a shell script passes on. Whether a line is in a long
  string is guessed from the quotes above it.
- If a comment's last row would end in a backslash, the font's blank row under it comes back. That
  goes for any banner, in any file, whose last line has a left mark and no right one. It isn't done
  if that row has a caption, if the banner has a logo or colors of its own, or if the font has no
  lower row.
- The blank after a line's last backslash also follows one that ends a logo's piece or a caption's
  new word, if that comes to end the line. A logo's gets it in a shell's own quotes too. A right
  mark never does. Such a blank counts in the old banner's longest line.
- A YAML block that `>` opens keeps its indent as one with `|` does. A centered banner that would
  begin left of the indent is refused wherever it is in the block, since it would end it (rule 5).
- In a .bat or .cmd file, whatever the case of its name, an `echo` row without strokes is written as
  `echo.`. A dot right after `echo` is read as a blank, and rows that had one keep it.
- A file with binary data after its text is never changed, since it may find that data by position.
- If a line of a shell script, outside its comments, has `$0`, `${0}` or `BASH_SOURCE` and also the
  word `tail`, `head`, `sed` or `awk`, a replacement that would add lines is refused.
- A file that changes during the run is reported and left alone. Saving parts a file from its hard
  links.

Replacing with `--captions`:
- Only a banner that's redrawn has its captions changed. Whole words match, in the case that was
  typed, whatever the font, and the new word is written as it was typed.
- A caption begins where it would without the option, and its later text follows on from the new
  word. The room is worked out from the new captions.
- `replaced` and `would replace` end in `, and in 2 captions` or `, and in 1 caption` if any change.
  A caption counts once, however often it has the word, and not if the new word is the old one.
- Color codes and plain variables are taken to print nothing, so `${BOLD}ATLAS` has the word, and
  `ATLAS${OFF}2` doesn't. Any other escape, conversion or command ends a word. A word with one of
  these or a tab inside it isn't replaced. In another language's string or command, a variable ends
  a word too.
- The new word is escaped and encoded as strokes are. The banner is refused if the word could still
  be taken for code, by itself or with what's next to it, or if a line would end in its blanks.
