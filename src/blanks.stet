// Tells whether a line next to a banner is one of its blank rows. Such a row has only blanks in the
// lettering's columns.
import ./alphabet { Alphabet }
import ./captions
import ./colors
import ./enclosure
import ./ends { Side }
import ./frame { Frame, Trim, is_quote }
import ./logos
import ./palette { Palette }
import ./picture { stroke_end, text_of }
import ./place { Place }
import ./script { Line }

// Returns the line's trim, if it's a blank row with the marks of the others.
pub fn usual_row(lines: [Line], side: Side, place: Place, alphabet: Alphabet) -> Trim? {
  at = if place.marks.last is none { place.bottom - 1 } else { place.top }
  (line, model, usual) = (lines[side.beyond(place)], lines[at], place.frame_of(at))
  if not place.has_colors() and usual.encloses(line, model) and usual.is_blank(line) {
    return Trim {}
  }

  // A mark may end in blanks that come before a color.
  marks = palette.plain_frame(model, usual)
  var plain = palette.plain(line)
  plain.signs.grow_to(min(marks.left, line.colors.last()?.column else 0), ' ')
  if not marks.encloses(plain, palette.plain(model))
      or not enclosure.is_shared(line, lines[side.outermost(place)], side) {
    return none
  }

  trim = try trim_in(line, palette.colored_frame(line, plain, marks), lines, place, alphabet)
  if trim.colored == usual and has_usual_colors(line, usual, lines, place) {
    Trim { ..trim, colored: none }
  } else {
    trim
  }
}

// Returns the line's frame and trim, if it's a blank row that differs outside a shell's quotes.
pub fn odd_row(lines: [Line], side: Side, place: Place, alphabet: Alphabet) -> (Frame, Trim)? {
  at = side.outermost(place)
  (line, model, usual) = (lines[side.beyond(place)], lines[at], place.frame_of(at))
  if line.quotes.is_empty() { return none }
  if not place.has_colors()
      and ends.blank_row(
        whole(line),
        [],
        whole(model),
        usual,
        side,
        place,
        own => own.is_blank(line),
      ) is some(own) {
    return if is_message(line, own, lines, place) { none } else { (own, Trim {}) }
  }

  plain = palette.plain(line)
  marks = try ends.blank_row(
    plain,
    line.colors,
    palette.plain(model),
    palette.plain_frame(model, usual),
    side,
    place,
    own => { beside(own.between(plain), place, alphabet) is not none },
  )

  trim = try trim_in(line, palette.colored_frame(line, plain, marks), lines, place, alphabet)
  if trim.colored is some(own) and has_usual_colors(line, own, lines, place) {
    (own, Trim { ..trim, colored: none })
  } else {
    (marks, trim)
  }
}

fn whole(line: Line) -> Line { Line { ..line, quotes: line.whole_quotes() } }

// Returns how many blanks come before the colors that begin a line next to the banner, if all of
// its rows begin with that many.
pub fn indent_before_colors(lines: [Line], place: Place) -> Size? {
  for side in Side.all {
    line = lines.get(side.beyond(place)) else continue
    color = line.colors.first() else continue
    at = side.outermost(place)
    indent = color.column - palette.plain_frame(lines[at], place.frame_of(at)).left
    plain = palette.plain(line)
    ends_row = if color.column < plain.signs.size {
      plain.quotes.any(quote => quote.end == color.column)
    } else {
      not line.ends_in_blank
    }

    if indent > 0
        and not ends_row
        and place.rows_in(lines).all(row => indent <= row.size and stroke_end(row[..indent]) == 0) {
      return indent
    }
  }

  none
}

// Whether the line has the colors that all the banner's lines have, which makes them marks.
fn has_usual_colors(line: Line, marks: Frame, lines: [Line], place: Place) -> Bool {
  not place.has_colors()
    and palette.in_marks(line, marks)
      == palette.in_marks(lines[place.top], place.frame_of(place.top))
}

// `marks` includes the line's colors.
fn trim_in(line: Line, marks: Frame, lines: [Line], place: Place, alphabet: Alphabet) -> Trim? {
  found = try beside(marks.between(line), place, alphabet)
  lacks_marks = line.colors.is_empty()
    and not place.has_colors()
    and not has_usual_colors(line, marks, lines, place)
  if found == Trim {}
      and (lacks_marks
        or prints_only_colors(line, marks)
        or is_message(line, marks, lines, place)) {
    return none
  }

  is_lit = lines.get(place.top - 1)?.colors.is_empty() == false
  trim = Palette(lines[place.top..place.bottom], place.split(), is_lit).colored(line, marks, found)
  if enclosure.holds(line, trim.colored else marks, trim, lines[place.first_line()].passage) {
    trim
  } else {
    none
  }
}

fn prints_only_colors(line: Line, marks: Frame) -> Bool {
  start = max(marks.left, line.indent)
  not line.colors.is_empty()
    and start == line.signs.size - marks.right
    and not (marks.right == 0 and line.ends_in_blank)
    and colors.shown(line.signs[line.indent..start]).last() is none | some('"' | '\'')
}

// Whether a line that shows nothing between its marks prints an indented variable, which may well
// hold text.
fn is_message(line: Line, marks: Frame, lines: [Line], place: Place) -> Bool {
  if line.colors.is_empty() { return false }
  quote = copy line.whole_quotes().first_where(own => own.start <= marks.left <= own.end)
  (start, has_tab) = (quote?.start else line.indent, (quote?.tabs else 0) > 0)
  var known = variables_beside_strokes(lines, place)
  has_blanks = not marks.between(line).is_empty() or (marks.right == 0 and line.ends_in_blank)

  var at = start, is_indented = has_tab, follows_mark = false
  for color in line.colors.filter(other => other.start >= start) {
    // Past the closing quote, only the rest of its word is printed on the row.
    if quote is some(own) and color.start > own.end {
      outside = text_of(line.signs[max(at, own.end)..color.start])
      if not outside.trim().chars.all(sign => is_quote(sign)) { return false }
    }

    if at < color.start { is_indented = true }
    if at < marks.left and stroke_end(line.signs[at..min(color.start, marks.left)]) > 0 {
      follows_mark = true
    }

    at = color.end
    name = color.variable_in(line.signs) else continue

    // Where each row has colors of its own, a blank one may begin with another.
    is_color = place.has_colors() and color.end <= marks.left and (has_blanks or follows_mark)
    if is_indented and not (is_color or known.has(name) or colors.is_reset(name)) { return true }
    known.add(name)
  }

  false
}

fn variables_beside_strokes(lines: [Line], place: Place) -> Set<Text> {
  var names = Set<Text>()
  for row, strokes in place.picture.rows {
    if strokes.is_empty() { continue }
    line = lines[place.line_of(row)]
    names.extend(line.colors.filter_map(color => color.variable_in(line.signs)))
  }

  names
}

// Returns what the row has on each side of the lettering's columns, if those are blank.
fn beside(row: [Char], place: Place, alphabet: Alphabet) -> Trim? {
  var trim = Trim {}
  if place.has_logo() {
    trim.logo = stroke_end(row.first_items(place.indent - logos.gap))
  }

  if captions.start_in(row, place.right_edge(), alphabet) is some(start) {
    trim.caption = row.size - start
  }

  if stroke_end(trim.lettering(row)) == 0 { trim } else { none }
}
