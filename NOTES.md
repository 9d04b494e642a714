# Notes

README.md explains the words that are used here, and has the program's limits.

## Rules that must always hold
1. A reading that's called exact, drawn again, gives the banner's strokes character for character.
   Those are all that's between its marks, apart from its captions, logo and colors.
2. A banner that can be read in two ways is flagged, and isn't replaced unless I say how it reads.
3. If a new banner doesn't fit between its marks and on the screen, in the script or as its format
   prints it, its file isn't touched.
4. A replacement changes the banner's strokes, with `--captions` the word in its captions, and
   nothing else. The marks, logos, other text of captions and the rest of the file keep their bytes,
   and new strokes never overwrite or touch a logo or a caption.
5. New strokes never end or continue the comment, string or block that they're in, so my script
   still runs as it did. A shell script prints its new banner stroke for stroke, and all else as it
   did. That's sure only for a banner that's followed, and README.md lists what's left out.
6. Listing and dry runs write nothing, and a crash leaves a file all old or all new.
7. A list of wordings that doesn't end in "or others" has every wording that draws the banner.

## Other rules

### Readings
- A banner has strokes on two lines or more, and a letter or a digit in one of its wordings. Each
  block of the font's height is a banner of its own, so a phrase that wraps is two.
- A small letter that's drawn just like its capital is read as the capital, so case matters only if
  the font shows it. Any other look-alikes are ambiguous, and only those count for rules 2 and 7. So
  is a column that could be either a mark or a letter such as I.
- Wordings with the fewest places where a letter stands right next to a digit come first, then the
  shorter, and then the one with the lower character code at the first difference. The order settles
  nothing. An inexact banner shows only the first, but is found by a word in any of them.
- An inexact reading has two letters or more, and misses at most one character for five strokes.
  Rows that read exactly are inexact if the lines around them look like the dots or tails of another
  wording, which has to explain at least half of their strokes.
- Spaces at a wording's ends aren't read, and one that takes no room may not be. A letter without
  strokes is missing.
- Only whole words match: ATLAS is in ATLAS-2, but not in ATLAS2.
- Tabs reach every eighth column, and count as blanks. An escaped stroke takes one column, and a
  mark such as `\n` or `%s` as many as it's written in.
- A banner's column is counted on its second line. Blank rows count for that unless it's inexact.

### Marks and blank rows
- A banner's first line may have `/*` for the others' ` *`.
- In a shell script, a first row may begin at the opening quote and a last one end at the closing
  quote, and rows line up as they're printed. Those two lines may not print more beside their rows
  than the others do, even joined to the closing quote. Variables and colors don't count.
- Such a line without strokes is a blank row only if it's plainly printed with the others. A quote
  that opens alone is one if the last row has the closing quote, and a quote that closes alone is
  one if blanks fill out the row before it.
- Blank rows may have been deleted. A line with only blanks in the lettering's columns is a blank
  row, even with a caption, colors or a piece of the logo, unless that piece comes within two
  columns of the lettering.
- Colors that are the same on all the rows are marks. Then a line of just those colors is a blank
  row, and a line without any isn't. Otherwise a line that prints only a color is no row.
- A line that prints blanks and then a variable, such as `echo "  $NOTE"`, is a message and no row,
  even with marks, colors or more blanks around them. It's a row if a row of strokes has that
  variable, or it's named RESET, NC or NORMAL. If the rows have colors of their own, a blank row may
  also begin with any variable, so long as a mark is printed before it or blanks follow it.

### Captions, logos and colors
- A logo is what stands left of the first two adjacent columns that are blank on every row, if it
  can't be read as a banner. It may have a straight left side, unless that looks like a comment's
  mark, or is a word of its own and not a box's side. It has a piece beside some strokes, so a short
  line under indented lettering isn't one.
- Text is no logo or caption if it opens or ends the quotes, comment or command that its row is in.
- A caption's first word is a touch-up if it's within the lettering's columns, and another wording
  explains at least half of it.
- If every row has a caption, the right mark begins at a quote, an escape, or punctuation after a
  blank. Any other ending that they share is the captions'.
- A color counts only where the shell, `printf` or `echo` may expand it. It may follow blanks that
  all the rows begin with, and be on either side of a border.
- A variable that ends a caption is the row's color if every row ends with it. Unless the caption
  sets a color of its own, it also is if a row without a caption ends with it, or if it's a color
  code or is named RESET, NC or NORMAL, and either some row begins with a color or the caption has
  no other. Any other is the caption's.

### Laying out a new banner
- A centered banner without a logo or a caption stays centered, and any other keeps its left edge.
  The columns of a logo and captions come off the room, and a refusal gives the least room there is.
- A border stays where it is, with a blank before it if it had one. A closing quote moves, as does a
  `*/` that follows each row, and closing quotes that were lined up stay so. A right mark of colors
  moves even with blanks or a `\n` among them, but one that shows a side, as `${RESET}|` does, is a
  border.
- Captions move as far as the lettering's right edge does, or further if any would touch a stroke.
  One whose row has no new strokes stops at the lettering's left edge, and a blank after the mark,
  and the others stop with it.
- A variable that's taken for a color keeps its distance from the lettering's right edge, unless
  the rows end in one column. A blank row between colors of its own gets a blank, so that it's still
  read as a row.
- Deleted rows come back if they're needed, with the marks of the lines between the first and last.
  A row's colors go with its line's marks. An added line begins with the colors of the one above it,
  and ends with those that all end with.
- A row can't come back if the banner is just two commands that differ in more than `>` and `>>`, or
  three lines of which no two are alike and whose last two begin differently. Nor can it if that
  would move `printf`'s later arguments to other conversions.
- In what `printf` prints around a row, colors and variables take no room, and padding counts even
  at the line's end. A conversion's width limits the room if a side follows, which is anything else
  on that line, from the format or an argument. A precision, as in `%.20s`, limits it even without
  one. Without `--width`, the old printed line counts toward the old banner's width.
- A centered banner that would begin left of a YAML block's indent is refused wherever it is in the
  block, since it would end it.

### Shell scripts
- A shell script is known by its `#!` line, or else by its name or a `cat <<`. A banner in it that's
  outside any comment, quote or here-document is refused.
- The first word of a command that names `printf` or `echo` is taken to run it, whatever comes
  before it, such as `sudo`, `chroot /mnt` or a function of the script's own. Its text counts as
  followed even in a pipe or `$(…)`.
- Strokes are escaped for their quotes or here-document, and for what prints them. Backslashes are
  doubled for `echo -e` and `%b`. In a format so are percent signs, and a dash that begins a row is
  written as `\055`. There, a lone backslash is read as a stroke unless it begins an escape in some
  shell. Text for `%s` or plain `echo` is read as the shell passes it on.
- Where escapes are refused, as for plain `echo` or text that isn't followed, a backslash right
  before a variable or a command's output counts as one, since that may begin with another.
- A stroke is refused if it could run on from a mark that ends in a name or digits, such as `$RED`
  or `\33`, and so is a row that looks like an option of `echo`.
- A caption or a color that would go into another kind of quotes is refused. So is a caption whose
  `%s` would be parted from its argument.
- In quotes or a `<<-` here-document, every new row gets the banner's tabs, and one that would begin
  inside them is refused. So is one that would change the width of a tab in its right mark.
- Banners are refused below a line that leaves over 48 quotes, parentheses or here-documents open,
  or over 4,096 characters of unfinished words around a `$(`, or that many conversions.

### Other files, and text that a shell script passes on
- Strokes are refused if they'd close a comment, or bring into a string, a command or backticks a
  special character or an escape that the old banner didn't have. Whether a line is in a long string
  is guessed from the quotes above it.
- A here-document is any word after `<<`, `<<-` or `<<~`, in any case, quoted or not and after any
  blanks, if a later line is that word. One that's opened in bare capitals, as `<<EOF` is, needs no
  such line. It ends at a line that begins with its word, or else with the text.
- In a .bat or .cmd file, whatever the case of its name, an `echo` row without strokes is written as
  `echo.`. A dot right after `echo` is read as a blank, and rows that had one keep it.

### A row's last backslash
- If a comment's last row would end in a backslash, the font's blank row under it comes back. That
  goes for any banner, in any file, whose last line has a left mark and no right one. It isn't done
  if that row has a caption, if the banner has a logo or colors of its own, or if the font has no
  lower row.
- Outside a shell script, a line comment whose last line would still end in one is refused, unless
  the old one did too. So is a backslash that ends the strokes before a right mark, in a string or a
  command.
- One that would end its line gets a blank after it in another language's string or here-document,
  in one that a shell script passes on, and anywhere in a makefile or a .tcl file. The blank counts
  toward the width, of the old banner too. It also follows a logo's piece or a caption's new word
  that comes to end the line, but never a right mark. A logo's gets it in a shell's own quotes too.
- In a shell's text that isn't followed, one gets a blank after it if it would end the quoted text
  or a here-document's banner. In a here-document, that blank doesn't count toward the width.

### `--captions`
- The new word is written as it was typed, and is escaped and encoded as strokes are. A caption
  begins where it would without the option, and its later text follows on from the new word. The
  room is worked out from the new captions.
- Color codes and plain variables are taken to print nothing, so `${BOLD}ATLAS` has the word. Any
  other escape, conversion or command ends a word, and a word with one inside it isn't replaced. In
  another language's string or command, a variable ends a word too.
- The banner is refused if the new word would be code together with what's next to it, or if a line
  would end in the word's blanks.
- `replaced` and `would replace` end in `, and in 2 captions` or `, and in 1 caption` if any change.
  A caption counts once, however often it has the word, and not if the new word is the old one.

### Files
- Folders are searched to the bottom. A refused banner holds back no other file, and a skipped one
  holds back nothing.
- A line that isn't UTF-8 is Latin-1. New strokes have the old banner's encoding, or the whole
  file's if the banner was all ASCII.
- A saved file keeps its owner and its extended attributes. One that changes during the run is
  reported and left alone.
