// Tells a border from a right mark that moves, and where each one goes.
import ./backslashes
import ./batch
import ./colors
import ./fitted
import ./frame { Frame, is_quote }
import ./picture
import ./place { Place }
import ./printing { escape_mark }
import ./script { Line }

// Where the right marks go. A border stays put, but a closing quote makes way for the strokes.
// Columns are counted from the end of the left mark.
pub type Closing =
  | nothing
  | border(column: Int, gap: Int)
  | aligned_quote(column: Int, gap: Int)
  | ragged_quote(gap: Int)

// Returns where most of a banner's right marks go.
pub fn usual(lines: [Line], place: Place) -> Closing {
  claim if fitted.has_border(lines, place) {
    result is :border(column, gap)
      and gap >= 0
      and column == fitted.room_in(lines[place.top].signs, place.frame_of(place.top))
  }

  mark = place.frame_of(place.top).right_mark(lines[place.top])
  first = mark.first() else return :nothing
  rows = place.rows_in(lines)
  gaps = frame.gaps(rows)
  (column, gap) = (rows[0].size, gaps.min() else panic("a banner has strokes"))
  makes_way = if is_quote(first) {
    not is_boxed_by_quotes(lines, place)
  } else {
    is_just_colors(mark) or ((first == '\\' or first == escape_mark) and not has_edge(mark))
  }

  if rows.all(row => row.size == column) {
    return if makes_way { :aligned_quote(column, gap) } else { :border(column, gap) }
  }

  // It's still a border if only captions put it out of line.
  var columns = Set<Int>()
  for at, row in rows {
    if place.trim_of(place.top + at).caption == 0 { columns.add(row.size) }
  }

  if makes_way or columns.size > 1 or gaps.all(other => other == gap) { return :ragged_quote(gap) }
  :border(columns.keys().first() else column, gap)
}

// Returns where the right mark of the old line `at` goes, given where most do. `edge` is the column
// after the new lettering, and `shown_end` the one after all that the mark's new row shows.
pub fn on_line(
  at: Int,
  lines: [Line],
  place: Place,
  most: Closing,
  edge: Int,
  shown_end: Int,
) -> Closing {
  if most is :border(_, _) | :aligned_quote(_, _) { return most }
  (line, marks) = (lines[at], place.frame_of(at))
  old_row = marks.between(line)
  margin = old_row.size - place.right_edge()
  is_filled = margin >= 0 and place.trim_of(at).caption == 0

  // A variable that's taken for a color may well print something, so it keeps its distance.
  is_colored = place.has_colors() and not line.colors.is_empty()
  if is_colored and is_filled and margin > 0 and marks.right_mark(line).first() == '$' {
    return :ragged_quote(max(edge + margin - shown_end, 1))
  }

  // A blank row gets blanks, which tell it from a line that only sets a color or closes the quotes.
  is_blank = shown_end == 0
  if most is :ragged_quote(gap) {
    return :ragged_quote(if is_colored and is_blank { max(gap, 1) } else { gap })
  }

  if is_filled or is_blank { return :aligned_quote(old_row.size, max(margin, 0)) }
  :ragged_quote(old_row.size - picture.stroke_end(old_row))
}

// Returns the column of a border on this row of the font. One that follows a caption may be out of
// line with the others, since a variable or a wide character isn't printed as wide as it's written.
pub fn border_on(row: Int, lines: [Line], place: Place, usual: Int) -> Int {
  at = place.line_of(row)
  if place.top <= at < place.bottom { place.frame_of(at).between(lines[at]).size } else { usual }
}

// In BASIC and Vim a quote is a comment mark. It's a box's side if the line above has it too.
fn is_boxed_by_quotes(lines: [Line], place: Place) -> Bool {
  above = lines.get(place.top - 1) else return false
  (top, own) = (lines[place.top], place.frame_of(place.top))
  marks = top.signs[..own.left] + own.right_mark(top)
  marks.all(sign => sign == ' ' or is_quote(sign))
    and above.signs.size == top.signs.size
    and own.encloses(above, top)
}

// Whether a right mark that begins like an escape shows the side of a box before any quote.
fn has_edge(mark: [Char]) -> Bool {
  mark == ['\\', '\\']
    or before_quote(mark).any(sign => sign is '|' | '#' | '*' | '+' | '=' | '!' | '─'..='▟')
}

// Whether a right mark begins with a variable or a color code, and shows nothing before any quote.
pub fn is_just_colors(mark: [Char]) -> Bool {
  mark.first() is some('$' | '\u{1b}') and colors.shown(before_quote(mark)).all(sign => sign == ' ')
}

fn before_quote(mark: [Char]) -> [Char] {
  mark[..mark.find_where(sign => is_quote(sign)) else mark.size]
}

// Returns how many blanks have to part a row from the right mark of the old line `closer`.
pub fn least_gap(row: [Char], closer: Line, marks: Frame) -> Int {
  Int(batch.needs_dot(row, closer, marks) or backslashes.needs_gap(row, closer, marks))
}
