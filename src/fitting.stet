// Puts new strokes where a banner stood, between its marks and within the screen's width.
import unicode
import ./colors
import ./frame { Frame, is_quote }
import ./picture { Picture, stroke_end, text_of }
import ./place { Place }
import ./printing { escape_mark }
import ./script { Line }

pub type Width = Int where it >= 1

const usual_screen_width = 80

// A banner counts as centered if the blanks on its two sides differ by no more than this.
const centering_slack = 2

pub data TooWide { needed: Int, available: Int }

// A line of the new banner. It has the marks of the old line `model`, and `signs` is all that it
// shows.
pub data NewLine { model: Int, signs: List<Char> }

// Where the right marks go. A border stays put, but a closing quote makes way for the strokes.
type Closing =
  | nothing
  | border(column: Int, gap: Int)
  | aligned_quote(column: Int, gap: Int)
  | ragged_quote(gap: Int)

// The columns `start..end` may have strokes.
data Room { start: Int, end: Int }

// Whether the screen has this many columns, for a new banner at this place.
pub spec fn screen_has(columns: Int, lines: [Line], place: Place, given: Width?) -> Bool {
  if given is some(screen) { return columns <= screen }
  columns <= 80 or any at, line in lines {
    place.top <= at < place.bottom and columns <= width_on_screen(line.signs)
  }
}

// Whether the new lines show all of these strokes and no others, between the old lines' marks. The
// first line is the font's row `first`, and the strokes begin at `column`.
pub spec fn shows_at(
  new_lines: [NewLine],
  strokes: Picture,
  lines: [Line],
  place: Place,
  first: Int,
  column: Int,
) -> Bool {
  0 <= first
    and first + new_lines.size <= strokes.rows.size
    and new_lines.size >= place.bottom - place.top
    and (every at, row in strokes.rows { row.size == 0 or first <= at < first + new_lines.size })
    and every at, line in new_lines {
      line.model == min(place.top + at, place.bottom - 1)
        and 0 <= line.model < lines.size
        and has_marks(line.signs, lines[line.model].signs, place.frame)
        and frame.has_strokes(line.signs, strokes.rows[first + at], place.frame, column)
    }
}

pub spec fn shows(new_lines: [NewLine], strokes: Picture, lines: [Line], place: Place) -> Bool {
  any first: Int {
    any column: Int { shows_at(new_lines, strokes, lines, place, first, column) }
  }
}

pub spec fn has_marks(signs: [Char], model: [Char], marks: Frame) -> Bool {
  marks.left + marks.right <= signs.size
    and max(marks.left, marks.right) <= model.size
    and signs[..marks.left] == model[..marks.left]
    and signs[signs.size - marks.right..] == model[model.size - marks.right..]
}

// Whether the banner's right marks are lined up, and aren't a closing quote, an escape or just
// colors.
pub spec fn has_border(lines: [Line], place: Place) -> Bool {
  top = lines.get(place.top) else return false
  0 < place.frame.right <= top.signs.size
    and top.signs[top.signs.size - place.frame.right] is not '"' | '\'' | '\\' | '\u{fdd0}'
    and not is_just_colors(top.signs[top.signs.size - place.frame.right..])
    and every at, line in lines {
      if place.top <= at < place.bottom { line.signs.size == top.signs.size }
    }
}

// A file doesn't say how wide its screen is, but it's no narrower than a banner that was made for
// it.
pub fn screen_width(lines: [Line], place: Place, given: Width?) -> Int {
  claim every columns: Int {
    (columns <= result) == screen_has(columns, lines, place, given)
  }

  given else max(usual_screen_width, widest(lines[place.top..place.bottom]))
}

fn widest(band: [Line]) -> Int { band.map(line => width_on_screen(line.signs)).max() else 0 }

pub fn width_on_screen(signs: [Char]) -> Int { unicode.display_width(text_of(signs)) }

// Returns the lines that take the place of the banner's. There are more of them if the new strokes
// need rows that had been deleted.
pub fn fit(lines: [Line], place: Place, strokes: Picture, screen: Int) -> List<NewLine> {
  claim if succeeds {
    every line in result { width_on_screen(line.signs) <= screen }
  }

  claim if succeeds { shows(result, strokes, lines, place) }

  // A border is never pushed out to make room.
  claim if succeeds and has_border(lines, place) {
    every line in result { line.signs.size == lines[place.top].signs.size }
  }

  closing = closing_of(lines, place)
  (start, width) = (start_of(lines, place, closing, strokes.width(), screen), strokes.width())
  (first, end) = rows_to_show(place, strokes)

  // Closing quotes that are lined up stay so, even if a row needs a blank before its own.
  reach =
    strokes.rows.map(row => row.size + least_gap(lines[place.top], place.frame, row)).max() else 0
  var new_lines = List<NewLine>()
  for at, row in strokes.rows[first..end] {
    invariant new_lines.size == at

    invariant every done, line in new_lines {
      line.model == min(place.top + done, place.bottom - 1)
        and 0 <= line.model < lines.size
        and has_marks(line.signs, lines[line.model].signs, place.frame)
        and frame.has_strokes(
          line.signs,
          strokes.rows[first + done],
          place.frame,
          max(start, place.frame.left),
        )
    }

    // Extra lines copy the last line's marks, since the first may open a comment.
    model = min(place.top + at, place.bottom - 1)
    signs = compose(lines[model], place, row, start, closing, start + width, start + reach)
    needed = width_on_screen(signs)
    if needed > screen { fail TooWide { needed, available: screen } }
    new_lines.push(NewLine { model, signs })
  }

  prove shows_at(new_lines, strokes, lines, place, first, max(start, place.frame.left))
  new_lines
}

// Returns the range of the font's rows that the old banner showed or the new strokes need.
fn rows_to_show(place: Place, strokes: Picture) -> (Int, Int) {
  claim result.0 <= place.first_row and result.1 >= place.first_row + place.bottom - place.top
  claim every at, row in strokes.rows { row.is_empty() or result.0 <= at < result.1 }

  var first = place.first_row, end = place.first_row + place.size()
  for at, row in strokes.rows {
    if row.is_empty() { continue }
    first = min(first, at)
    end = max(end, at + 1)
  }

  // A backslash at the end of a comment can swallow the next line, so let that be a blank row.
  ends_comment = place.frame.left > 0 and place.frame.right == 0
  if ends_comment and end < strokes.rows.size and strokes.rows[end - 1].last() == '\\' { end += 1 }
  (first, end)
}

fn closing_of(lines: [Line], place: Place) -> Closing {
  claim if has_border(lines, place) {
    result is :border(column, gap)
      and gap >= 0
      and column + place.frame.right == lines[place.top].signs.size
  }

  claim if result is not :nothing { place.has_stroke_in(lines) }

  if place.frame.right == 0 { return :nothing }
  band = lines[place.top..place.bottom]
  gap = place.frame.gaps(band).min() else panic("a banner has strokes")
  if not band.all(line => line.signs.size == band[0].signs.size) { return :ragged_quote(gap) }

  column = band[0].signs.size - place.frame.right
  first = band[0].signs[column]
  makes_way = if is_quote(first) {
    not is_boxed_by_quotes(lines, place)
  } else {
    mark = band[0].signs[column..]
    is_just_colors(mark) or ((first == '\\' or first == escape_mark) and not has_edge(mark))
  }

  if makes_way { :aligned_quote(column, gap) } else { :border(column, gap) }
}

// In BASIC and Vim a quote is a comment mark. It's a box's side if the line above has it too.
fn is_boxed_by_quotes(lines: [Line], place: Place) -> Bool {
  above = lines.get(place.top - 1) else return false
  top = lines[place.top]
  marks = top.signs[..place.frame.left] + place.frame.right_mark(top)
  marks.all(sign => sign == ' ' or is_quote(sign))
    and above.signs.size == top.signs.size
    and place.frame.encloses(above, top)
}

// Whether a right mark that begins like an escape shows the side of a box before any quote.
fn has_edge(mark: [Char]) -> Bool {
  mark == ['\\', '\\']
    or before_quote(mark).any(sign => sign is '|' | '#' | '*' | '+' | '=' | '!' | '─'..='▟')
}

// Whether a right mark begins with a variable or a color code, and shows nothing before any quote.
pub fn is_just_colors(mark: [Char]) -> Bool {
  mark.first() is some('$' | '\u{1b}') and colors.shown(before_quote(mark)).all(sign => sign == ' ')
}

fn before_quote(mark: [Char]) -> [Char] {
  mark[..mark.find_where(sign => is_quote(sign)) else mark.size]
}

// Returns the column where strokes of this width begin. A centered banner keeps its center, and any
// other its left edge.
fn start_of(lines: [Line], place: Place, closing: Closing, width: Int, screen: Int) -> Int {
  claim if succeeds and closing is :border(column, gap) and gap >= 0 { result + width <= column }
  claim if succeeds and place.has_stroke_in(lines) { result >= place.frame.left }

  (old_start, old_width) = (place.column(lines), place.picture.width())
  (edge, end) = match closing {
    :border(column, gap) => (column, column - min(gap, 1))
    else => (screen - place.frame.right, screen - place.frame.right)
  }

  (before, after) = (old_start - place.frame.left, edge - old_start - old_width)
  if before <= 1 or (before - after).abs() > centering_slack {
    return Room { start: old_start, end }.start_near(old_start, width)
  }

  start = if place.frame.left == 0 { 0 } else { place.frame.left + 1 }
  Room { start, end }.start_near(old_start + (old_width - width) / 2, width)
}

fn Room.start_near(self, wanted: Int, width: Int) -> Int {
  claim fails == (width > @end - @start)
  claim if succeeds { @start <= result and result + width <= @end }
  claim if @start <= wanted and wanted + width <= @end { succeeds and result == wanted }

  if width > @end - @start {
    fail TooWide { needed: width, available: max(@end - @start, 0) }
  }

  wanted.clamp(@start, @end - width)
}

// Returns a row of strokes between the marks of `model`. The banner's strokes take `start..end`,
// and no closing quote may come before `least_end`.
fn compose(
  model: Line,
  place: Place,
  row: [Char],
  start: Int,
  closing: Closing,
  end: Int,
  least_end: Int,
) -> List<Char> {
  claim has_marks(result, model.signs, place.frame)
  claim frame.has_strokes(result, row, place.frame, max(start, place.frame.left))
  claim if closing is :border(column, _) and max(start, place.frame.left) + row.size <= column {
    result.size == column + place.frame.right
  }

  var signs = copy model.signs[..place.frame.left]
  if not row.is_empty() {
    signs.grow_to(start, ' ')
    signs.extend(row)
  }

  signs.grow_to(
    match closing {
      :nothing => 0
      :border(column, _) => column
      :aligned_quote(column, gap) => max(least_end, if gap <= 1 { end + gap } else { column })
      :ragged_quote(gap) => signs.size + max(gap, least_gap(model, place.frame, row))
    },
    ' ',
  )
  signs.extend(place.frame.right_mark(model))
  signs
}

// Returns how many blanks have to part a row from its right mark.
fn least_gap(model: Line, marks: Frame, row: [Char]) -> Int {
  has_dot = row.is_empty() and model.echo_end == marks.left

  // It could begin an escape with whatever is put after the text.
  has_backslash = row.last() == '\\' and model.ends_unfollowed_at(model.signs.size - marks.right)
  if has_dot or has_backslash { 1 } else { 0 }
}
