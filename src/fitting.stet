// Puts new strokes where a banner stood, between its marks and within the screen's width.
import unicode
import ./frame { is_quote }
import ./picture { Picture, stroke_end, text_of }
import ./place { Place }
import ./printing { escape_mark }
import ./script { Line }

pub type Width = Int where it >= 1

const usual_screen_width = 80

// A banner counts as centered if the blanks on its two sides differ by no more than this.
const centering_slack = 2

pub data TooWide { needed: Int, available: Int }

// A line of the new banner. It has the marks of the old line `model`, and `signs` is all that it
// shows.
pub data NewLine { model: Int, signs: List<Char> }

// Where the right marks go. A border stays put, but a closing quote makes way for the strokes.
type Closing =
  | nothing
  | border(column: Int, gap: Int)
  | aligned_quote(column: Int, gap: Int)
  | ragged_quote(gap: Int)

// The columns `start..end` may have strokes.
data Room { start: Int, end: Int }

// A file doesn't say how wide its screen is, but it's no narrower than a banner that was made for
// it.
pub fn screen_width(lines: [Line], place: Place, given: Width?) -> Int {
  given else max(
    usual_screen_width,
    widest(lines[place.top..place.bottom].map(line => copy line.signs)),
  )
}

fn widest(rows: [List<Char>]) -> Int { rows.map(row => width_on_screen(row)).max() else 0 }

pub fn width_on_screen(signs: [Char]) -> Int { unicode.display_width(text_of(signs)) }

// Returns the lines that take the place of the banner's. There are more of them if the new strokes
// need rows that had been deleted.
pub fn fit(lines: [Line], place: Place, strokes: Picture, screen: Int) -> List<NewLine> {
  claim if succeeds {
    every line in result { width_on_screen(line.signs) <= screen }
  }

  closing = closing_of(lines, place)
  (start, width) = (start_of(lines, place, closing, strokes.width(), screen), strokes.width())
  (first, end) = rows_to_show(place, strokes)
  var new_lines = List<NewLine>()
  for at, row in strokes.rows[first..end] {
    // Extra lines copy the last line's marks, since the first may open a comment.
    model = min(place.top + at, place.bottom - 1)
    signs = compose(lines[model], place, row, start, closing, start + width)
    needed = width_on_screen(signs)
    if needed > screen { fail TooWide { needed, available: screen } }
    new_lines.push(NewLine { model, signs })
  }

  new_lines
}

// Returns the range of the font's rows that the old banner showed or the new strokes need.
fn rows_to_show(place: Place, strokes: Picture) -> (Int, Int) {
  var first = place.first_row, end = place.first_row + place.size()
  for at, row in strokes.rows {
    if row.is_empty() { continue }
    first = min(first, at)
    end = max(end, at + 1)
  }

  // A backslash at the end of a comment can swallow the next line, so let that be a blank row.
  ends_comment = place.frame.left > 0 and place.frame.right == 0
  if ends_comment and end < strokes.rows.size and strokes.rows[end - 1].last() == '\\' { end += 1 }
  (first, end)
}

fn closing_of(lines: [Line], place: Place) -> Closing {
  if place.frame.right == 0 { return :nothing }
  band = lines[place.top..place.bottom]
  gap = band
      .map(line => place.frame.between(line))
      .filter(row => stroke_end(row) > 0)
      .map(row => row.size - stroke_end(row))
      .min()
    else panic("a banner has strokes")
  if not band.all(line => line.signs.size == band[0].signs.size) { return :ragged_quote(gap) }

  column = band[0].signs.size - place.frame.right
  first = band[0].signs[column]
  if is_quote(first) or first == '\\' or first == escape_mark {
    :aligned_quote(column, gap)
  } else {
    :border(column, gap)
  }
}

// Returns the column where strokes of this width begin. A centered banner keeps its center, and any
// other its left edge.
fn start_of(lines: [Line], place: Place, closing: Closing, width: Int, screen: Int) -> Int {
  (old_start, old_width) = (place.column(lines), place.picture.width())
  (edge, end) = match closing {
    :border(column, gap) => (column, column - min(gap, 1))
    else => (screen - place.frame.right, screen - place.frame.right)
  }

  (before, after) = (old_start - place.frame.left, edge - old_start - old_width)
  if before <= 1 or (before - after).abs() > centering_slack {
    return Room { start: old_start, end }.start_near(old_start, width)
  }

  start = if place.frame.left == 0 { 0 } else { place.frame.left + 1 }
  Room { start, end }.start_near(old_start + (old_width - width) / 2, width)
}

fn Room.start_near(self, wanted: Int, width: Int) -> Int {
  claim fails == (width > @end - @start)
  claim if succeeds { @start <= result and result + width <= @end }
  claim if @start <= wanted and wanted + width <= @end { succeeds and result == wanted }

  if width > @end - @start {
    fail TooWide { needed: width, available: max(@end - @start, 0) }
  }

  wanted.clamp(@start, @end - width)
}

// Returns a row of strokes between the marks of `model`. The banner's strokes take `start..end`.
fn compose(
  model: Line,
  place: Place,
  row: [Char],
  start: Int,
  closing: Closing,
  end: Int,
) -> List<Char> {
  var signs = copy model.signs[..place.frame.left]
  if not row.is_empty() {
    signs.grow_to(start, ' ')
    signs.extend(row)
  }

  signs.grow_to(
    match closing {
      :nothing => 0
      :border(column, _) => column
      :aligned_quote(column, gap) => if gap <= 1 { end + gap } else { max(column, end) }
      :ragged_quote(gap) => signs.size + gap
    },
    ' ',
  )
  signs.extend(place.frame.right_mark(model))
  signs
}
