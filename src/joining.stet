// A backslash at the end of a line may join the next one to it. Where it can't be escaped, a blank
// after it keeps the lines apart.
import ./frame { Frame, Trim }
import ./place { Place }
import ./script { Line, Script }
import ./strings

// Whether a backslash would join lines where a banner stands, apart from in a shell's own quotes.
fn applies_at(script: Script, place: Place) -> Bool {
  top = script.lines[place.top]
  if script.kind.is_make_or_tcl or top.passage.is_open() { return true }
  if script.kind.is_shell or place.marks.middle.left > 0 { return false }
  opening = strings.opening_above(script.lines[..place.top])
  opening.count(sign => sign == opening.last()) % 2 == 1
}

// Whether the new line for this row of the font needs a blank after these signs.
pub fn needs_blank(
  signs: [Char],
  marks: Frame,
  trim: Trim,
  row: Int,
  script: Script,
  place: Place,
) -> Bool {
  if signs.last() != '\\' or marks.right > 0 { return false }

  // A caption or a logo that ended its line before still ends it as it did.
  old_signs = script.lines.get(place.line_of(row))?.signs else []
  if trim.caption > 0 {
    return old_signs.last() != '\\' and applies_at(script, place)
  }

  if signs.size > marks.left + trim.logo { return applies_at(script, place) }

  // A logo keeps its bytes, so its backslash isn't escaped for a shell either.
  signs != old_signs
    and (applies_at(script, place)
      or script.lines[place.top + 1].before.quoting() is :double | :here_document)
}

// Whether one of a banner's old lines has such a blank.
pub fn has_blank(line: Line, script: Script, place: Place) -> Bool {
  line.ends_in_blank and line.signs.last() == '\\' and applies_at(script, place)
}
