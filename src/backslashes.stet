// What becomes of a backslash that ends a new row. In a shell's own quotes it's escaped as any
// stroke is. Elsewhere it can't be, and may take what follows it for its own. Each rule here looks
// at one thing that may follow, and they apply in this order:
//
// | What follows the backslash          | It could            | So                     |
// |-------------------------------------|---------------------|------------------------|
// | the line after a comment            | swallow that line   | a blank row comes back |
// | a quote, in text that's unfollowed  | begin an escape     | a blank comes between  |
// | the next line of a string, make, …  | join the two        | a blank ends the line  |
// | the line after a comment, even so   | swallow that line   | it's refused           |
// | another language's right mark       | escape that mark    | it's refused           |
// | the end of an unfollowed document   | begin an escape     | a blank ends the line  |
//
// A string or a command also takes no last backslash unless its old banner had one. That's so for
// every special character, and is left to hazards.stet.
import ./frame { Frame, Trim }
import ./hazards { Special }
import ./new_line { NewLine }
import ./place { Place }
import ./script { Line, Script }
import ./strings

// Whether a comment needs a blank row under `last`, which is this row of the font. A backslash at
// its end can swallow the next line, so let that be the blank one.
pub fn needs_blank_row(last: [Char], row: Int, place: Place) -> Bool {
  marks = place.frame_of(place.bottom - 1)
  ends_comment = marks.left > 0 and marks.right == 0 and place.trims[row].caption == 0
  last.last() == '\\' and ends_comment and not (place.has_logo() or place.has_colors())
}

// Whether a blank has to part a row from the closing quote of the old line `closer`. If the text's
// printing isn't followed, the backslash could begin an escape with whatever is put after it.
pub fn needs_gap(row: [Char], closer: Line, marks: Frame) -> Bool {
  row.last() == '\\' and closer.ends_unfollowed_at(closer.signs.size - marks.right)
}

// Whether a backslash would join lines where a banner stands, apart from in a shell's own quotes.
fn joins_lines(script: Script, place: Place) -> Bool {
  top = script.lines[place.top]
  if script.kind.is_make_or_tcl or top.passage.is_open() { return true }
  if script.kind.is_shell or place.marks.middle.left > 0 { return false }
  opening = strings.opening_above(script.lines[..place.top])
  opening.count(sign => sign == opening.last()) % 2 == 1
}

// Whether the new line for this row of the font needs a blank after these signs, to keep it apart
// from the next line. That blank counts toward the width.
pub fn needs_blank(
  signs: [Char],
  marks: Frame,
  trim: Trim,
  row: Int,
  script: Script,
  place: Place,
) -> Bool {
  if signs.last() != '\\' or marks.right > 0 { return false }

  // A caption or a logo that ended its line before still ends it as it did.
  old_signs = script.lines.get(place.line_of(row))?.signs else []
  if trim.caption > 0 {
    return old_signs.last() != '\\' and joins_lines(script, place)
  }

  if signs.size > marks.left + trim.logo { return joins_lines(script, place) }

  // A logo keeps its bytes, so its backslash isn't escaped for a shell either.
  signs != old_signs
    and (joins_lines(script, place)
      or script.lines[place.top + 1].before.quoting() is :double | :here_document)
}

// Whether one of a banner's old lines has such a blank.
pub fn has_blank(line: Line, script: Script, place: Place) -> Bool {
  line.ends_in_blank and line.signs.last() == '\\' and joins_lines(script, place)
}

// Whether a line comment's last line would come to end in a backslash. In C or a makefile, that
// would join the next line to the comment.
pub fn continues_comment(new_lines: [NewLine], lines: [Line], place: Place) -> Bool {
  new_lines.last()?.signs.last() == '\\' and lines[place.bottom - 1].signs.last() != '\\'
}

// Whether a line's strokes could escape its right mark, in another language's string or command.
pub fn escapes_mark(line: NewLine, place: Place, special: Special) -> Bool {
  line.strokes().last() == '\\' and place.marks.middle.right > 0 and not special.signs.is_empty()
}

// Whether a blank is to be written after these bytes, which are those of the new line `at`.
pub fn takes_blank(bytes: [u8], new_lines: [NewLine], at: Int, lines: [Line]) -> Bool {
  (new_lines[at].needs_blank and bytes.last() == '\\') or ends_document(new_lines, at, lines)
}

// Whether a backslash may be the last of a here-document that isn't followed, once a $(…) has taken
// off the line feeds after it. Its blank doesn't count toward the width.
fn ends_document(new_lines: [NewLine], at: Int, lines: [Line]) -> Bool {
  (line, model) = (new_lines[at], lines[new_lines[at].model])
  line.signs.last() == '\\'
    and line.inner().right == 0
    and new_lines[at + 1..].all(later => later.signs.is_empty())
    and model.is_in_shell_document()
    and model.before.printing() == :unfollowed
}
