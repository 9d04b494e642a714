// Puts new strokes where a banner stood, between its marks and within the screen's width.
import unicode
import ./backslashes
import ./batch
import ./captions { Caption, Swap }
import ./colors
import ./fields
import ./frame { Frame, Trim, is_quote }
import ./logos
import ./picture { Picture, text_of }
import ./place { Place }
import ./printing { Printing, escape_mark }
import ./recoloring { Recolored }
import ./script { Line, Script }
import ./shell { Quoting }

pub type Width = Int where it >= 1

const usual_screen_width = 80

// A banner counts as centered if the blanks on its two sides differ by no more than this.
const centering_slack = 2

pub data TooWide { needed: Int, available: Int }

// A line of the new banner. It has the left mark of the old line `model` and the right mark of
// `right_model`, and any caption is that of `caption_model`. `signs` is all that it shows.
// If it was added among lines whose colors differ, `recolored` has its marks. `needs_blank` says
// that a blank has to follow its last backslash.
pub data NewLine {
  model: Int,
  right_model: Int,
  caption_model: Int,
  recolored: Recolored?,
  frame: Frame,
  trim: Trim,
  signs: List<Char>,
  needs_blank: Bool,
}

// Returns how many columns it takes in its file.
pub fn NewLine.width(self) -> Int {
  claim result >= width_on_screen(@signs) and (result > width_on_screen(@signs)) == @needs_blank

  width_on_screen(@signs) + Int(@needs_blank)
}

// Returns how many columns it takes once printf has printed it, or 0 if it isn't printf's.
pub fn NewLine.printed_width(self, lines: [Line], place: Place) -> Int {
  fields.printed_width(lines[@model], place.frame_of(@model), @row())
}

pub fn NewLine.overflows(self, lines: [Line], place: Place) -> Bool {
  fields.overflows(lines[@model], place.frame_of(@model), @row())
}

// Returns the frame around just its lettering.
pub fn NewLine.inner(self) -> Frame { @trim.within(@frame) }

pub fn NewLine.row(self) -> [Char] { @signs[@frame.left..@signs.size - @frame.right] }

pub fn NewLine.is_blank(self) -> Bool { @row().all(sign => sign == ' ') }

// Returns what's in force between its marks.
pub fn NewLine.in_force(self, script: Script, place: Place) -> (Quoting, Printing) {
  script.in_force_at(script.lines[@model], place.frame_of(@model).left)
}

pub fn NewLine.strokes(self) -> [Char] { @signs[@inner().left..@signs.size - @inner().right] }

// Where the right marks go. A border stays put, but a closing quote makes way for the strokes. Here
// and below, columns are counted from the end of the left mark.
type Closing =
  | nothing
  | border(column: Int, gap: Int)
  | aligned_quote(column: Int, gap: Int)
  | ragged_quote(gap: Int)

// The columns `start..end` may have strokes.
data Room { start: Size, end: Int }

// Whether the screen has this many columns, for a new banner at this place.
pub spec fn screen_has(columns: Int, script: Script, place: Place, given: Width?) -> Bool {
  if given is some(screen) { return columns <= screen }
  columns <= 80 or any at in place.top..place.bottom { columns <= old_width(at, script, place) }
}

// Whether the new lines show all of these strokes and no others, between the old lines' marks. The
// first line is the font's row `first`, and the strokes begin `indent` columns after the marks.
pub spec fn shows_at(
  new_lines: [NewLine],
  strokes: Picture,
  swaps: [Swap],
  lines: [Line],
  place: Place,
  first: Int,
  indent: Size,
) -> Bool {
  0 <= first
    and first + new_lines.size <= strokes.rows.size
    and new_lines.size >= place.bottom - place.top
    and (every at, row in strokes.rows { row.size == 0 or first <= at < first + new_lines.size })
    and every at, line in new_lines {
      keeps_order(line, at, new_lines.size, place)
        and has_marks(line, lines, place)
        and has_row(line, first + at, strokes, swaps, lines, place, indent)
    }
}

pub spec fn shows(
  new_lines: [NewLine],
  strokes: Picture,
  swaps: [Swap],
  lines: [Line],
  place: Place,
) -> Bool {
  any first: Int {
    any indent: Size {
      shows_at(new_lines, strokes, swaps, lines, place, first, indent)
    }
  }
}

// Whether the old lines keep their marks, in order, with the last one's still last. No other line
// begins as an odd first line does, or ends as an odd last one does. Only an added one is
// recolored.
pub spec fn keeps_order(line: NewLine, at: Int, count: Int, place: Place) -> Bool {
  (top, last) = (place.top, place.bottom - 1)
  if top + at < last or at == count - 1 or (place.marks.last is none and not place.has_colors()) {
    line.model == min(top + at, last) and line.right_model == line.model and line.recolored is none
  } else {
    line.right_model == last - 1
      and (line.recolored is none or place.has_colors())
      and line.model
        == if last - 1 == top and place.marks.first is not none { last } else { last - 1 }
  }
}

// Whether the line has its models' marks. Only among rows with colors of their own may it be
// recolored, or be empty and lose a mark of blanks.
pub spec fn has_marks(line: NewLine, lines: [Line], place: Place) -> Bool {
  (signs, Frame { left, right }) = (line.signs[..], line.frame)
  opener = lines.get(line.model) else return false
  closer = lines.get(line.right_model) else return false
  if place.has_colors() and line.recolored is not none { return true }
  if place.has_colors() and signs.size == 0 {
    return place.frame_of(line.right_model).right == 0
      and every at, sign in opener.signs { sign == ' ' or at >= place.frame_of(line.model).left }
  }

  left == place.frame_of(line.model).left
    and right == place.frame_of(line.right_model).right
    and left + right <= signs.size
    and left <= opener.signs.size
    and right <= closer.signs.size
    and signs[..left] == opener.signs[..left]
    and signs[signs.size - right..] == closer.signs[closer.signs.size - right..]
}

// Whether a line has just this piece of a logo, row of strokes and caption between its marks.
pub spec fn is_laid_out(
  signs: [Char],
  marks: Frame,
  trim: Trim,
  piece: [Char],
  row: [Char],
  indent: Size,
  caption: [Char],
) -> Bool {
  has_logo(signs, marks, trim, piece)
    and frame.has_strokes(signs, row, marks, trim, indent)
    and has_caption(signs, marks, trim, caption)
}

// Whether the piece comes right after the left mark, and only a blank or the right mark touches its
// end.
pub spec fn has_logo(signs: [Char], marks: Frame, trim: Trim, piece: [Char]) -> Bool {
  if piece.size == 0 { return trim.logo == 0 }
  (start, end) = (marks.left, signs.size - marks.right)
  trim.logo == piece.size and start + piece.size <= end and every at in start..end {
    at > start + piece.size or signs[at] == picture.sign_at(piece, at - start)
  }
}

// Whether a blank and the caption are all that shows between the strokes and the right mark.
pub spec fn has_caption(signs: [Char], marks: Frame, trim: Trim, caption: [Char]) -> Bool {
  if caption.size == 0 { return trim.caption == 0 }
  end = signs.size - marks.right
  start = end - trim.caption
  marks.left < start
    and caption.size <= trim.caption
    and every at in start - 1..end { signs[at] == picture.sign_at(caption, at - start) }
}

// Whether the line has this row of the font: its new strokes, its old logo, and its old caption
// with just these swaps.
pub spec fn has_row(
  line: NewLine,
  row: Int,
  strokes: Picture,
  swaps: [Swap],
  lines: [Line],
  place: Place,
  indent: Size,
) -> Bool {
  own = strokes.rows.get(row) else return false
  caption = captions.swapped(captions.on_row(lines, place, row).signs, row, swaps)
  is_laid_out(
    line.signs,
    line.frame,
    line.trim,
    logos.on_row(lines, place, row),
    own,
    indent,
    caption,
  )
}

// How many columns a line has between its marks.
pub spec fn room_in(signs: [Char], marks: Frame) -> Int { signs.size - marks.left - marks.right }

// Whether the banner's right marks are lined up, and aren't a closing quote, an escape or just
// colors.
pub spec fn has_border(lines: [Line], place: Place) -> Bool {
  top = lines.get(place.top) else return false
  marks = place.frame_of(place.top)
  0 < marks.right <= top.signs.size
    and top.signs[top.signs.size - marks.right] is not '"' | '\'' | '\\' | '\u{fdd0}'
    and not is_just_colors(top.signs[top.signs.size - marks.right..])
    and every at, line in lines {
      if place.top <= at < place.bottom {
        room_in(line.signs, place.frame_of(at)) == room_in(top.signs, marks)
      }
    }
}

// Whether the new lines have just as much room between their marks as the old ones had.
pub spec fn keeps_border(new_lines: [NewLine], lines: [Line], place: Place) -> Bool {
  top = lines.get(place.top) else return false
  every line in new_lines {
    room_in(line.signs, line.frame) == room_in(top.signs, place.frame_of(place.top))
  }
}

// A file doesn't say how wide its screen is, but it's no narrower than a banner that was made for
// it.
pub fn screen_width(script: Script, place: Place, given: Width?) -> Int {
  claim every columns: Int {
    (columns <= result) == screen_has(columns, script, place, given)
  }

  if given is some(screen) { return screen }
  var widest = usual_screen_width
  for at in place.top..place.bottom { widest = max(widest, old_width(at, script, place)) }
  widest
}

// Returns how wide one of a banner's lines is, in its file or as printf prints it.
fn old_width(at: Int, script: Script, place: Place) -> Int {
  // The screen is never taken to be wider than the line is, in one of those ways.
  claim {
    (own, own_marks) = (script.lines[at], place.frame_of(at))
    result <= width_on_screen(own.signs) + Int(own.ends_in_blank)
      or result == fields.printed_width(own, own_marks, own_marks.between(own))
  }

  (line, marks) = (script.lines[at], place.frame_of(at))
  written = width_on_screen(line.signs) + Int(backslashes.has_blank(line, script, place))
  max(written, fields.printed_width(line, marks, marks.between(line)))
}

pub fn width_on_screen(signs: [Char]) -> Int { unicode.display_width(text_of(signs)) }

// Returns the lines that take the place of the banner's. There are more of them if the new strokes
// need rows that had been deleted.
pub fn fit(
  script: Script,
  place: Place,
  strokes: Picture,
  screen: Int,
  swaps: [Swap] = [],
) -> List<NewLine> {
  claim if succeeds {
    every line in result { line.width() <= screen }
  }

  claim if succeeds {
    every line in result {
      line.printed_width(script.lines, place) <= screen and not line.overflows(script.lines, place)
    }
  }

  claim if succeeds { shows(result, strokes, swaps, script.lines, place) }

  // A border is never pushed out to make room.
  claim if succeeds and has_border(script.lines, place) {
    keeps_border(result, script.lines, place)
  }

  lines = script.lines[..]
  (closing, width) = (closing_of(lines, place), strokes.width())
  moved = captions.moved(lines, place, strokes, swaps)
  overhang = overhang_of(lines, place, closing, moved, width)
  (first, end) = rows_to_show(place, strokes)
  rows = strokes.rows[first..end]
  for_colors = room_for_colors(place, closing, rows, moved[first..end], width + overhang)
  limit = printed_limit(lines, place, closing, rows, moved[first..end], width, overhang, screen)
  start = start_of(place, closing, width, overhang + for_colors, screen, limit)

  // Closing quotes that are lined up stay so, even if a row needs a blank before its own.
  edge = start + width + overhang
  is_full = start + width == limit  // There's no room for a blank before a closing quote.
  var reach = edge
  for at, row in rows {
    (_, closer) = models_of(place, at, rows.size)
    reach = max(reach, start + row.size + least_gap(lines[closer], place.frame_of(closer), row))
  }

  var new_lines = List<NewLine>()
  for at, row in rows {
    invariant new_lines.size == at

    invariant every done, line in new_lines {
      keeps_order(line, done, rows.size, place)
        and has_marks(line, lines, place)
        and has_row(line, first + done, strokes, swaps, lines, place, start)
    }

    (model, right_model) = models_of(place, at, rows.size)
    (own, closer) = (place.frame_of(right_model), lines[right_model])
    is_added = place.size() - 1 <= at < rows.size - 1
    recolored = if is_added and place.has_colors() {
      recoloring.added(lines, place, model, right_model)
    } else {
      none
    }

    (left, right) = mark_signs(lines, place, model, right_model, recolored)
    (logo, caption) = (logos.on_row(lines, place, first + at), moved[first + at])
    shown_end = max(max(logo.size, end_of(row, start)), caption.end())
    own_closing = if right.is_empty() and closing is not :border(_, _) {
      Closing.nothing
    } else {
      closing_on(right_model, lines, place, closing, start + width, shown_end)
    }

    (inside, trim) = laid_out(logo, row, start, caption, match own_closing {
      :nothing => 0
      :border(column, _) => border_on(first + at, lines, place, column)
      :aligned_quote(_, 1) if is_full => reach
      :aligned_quote(column, gap) => max(reach, if gap <= 1 { edge + gap } else { column })
      :ragged_quote(gap) => max(shown_end + gap, end_of(row, start) + least_gap(closer, own, row))
    })

    (signs, marks) = joined(left, inside, right, place.has_colors())
    needs_blank = backslashes.needs_blank(signs, marks, trim, first + at, script, place)
    caption_model = place.line_of(first + at)
    line = NewLine {
      model,
      right_model,
      caption_model,
      recolored,
      frame: marks,
      trim,
      signs,
      needs_blank,
    }

    needed = line.width()
    if needed > screen { fail TooWide { needed, available: screen } }
    new_lines.push(line)
  }

  prove shows_at(new_lines, strokes, swaps, lines, place, first, start)
  check_printing(new_lines, lines, place, screen)
  new_lines
}

// Even if the strokes have room, a border or a row's padding may not.
fn check_printing(new_lines: [NewLine], lines: [Line], place: Place, screen: Int) {
  claim if succeeds {
    every line in new_lines {
      line.printed_width(lines, place) <= screen and not line.overflows(lines, place)
    }
  }

  for line in new_lines {
    needed = line.printed_width(lines, place)
    if needed > screen { fail TooWide { needed, available: screen } }
    if line.overflows(lines, place) {
      available = fields.room(lines[line.model], place.frame_of(line.model), screen)
        else panic("only printf's rows overflow")
      fail TooWide { needed: width_on_screen(line.row()), available: max(available, 0) }
    }
  }
}

// Returns the column that strokes of this width have to end by, if printf prints them. A short row
// has room to spare, unless its closing quote is lined up.
fn printed_limit(
  lines: [Line],
  place: Place,
  closing: Closing,
  rows: [List<Char>],
  moved: [Caption],
  width: Int,
  overhang: Size,
  screen: Int,
) -> Int? {
  var limits = List<Int>()
  for at, row in rows {
    (model, _) = models_of(place, at, rows.size)
    room = fields.room(lines[model], place.frame_of(model), screen) else continue
    shown = max(row.size, moved[at].end() - place.indent)
    match closing {
      :border(_, _) => {}
      :aligned_quote(_, _) => limits.push(room - overhang)
      _ if shown == 0 => {}
      :ragged_quote(gap) => limits.push(room + width - shown - gap)
      :nothing => limits.push(room + width - shown)
    }
  }

  limits.min()
}

fn mark_signs(
  lines: [Line],
  place: Place,
  model: Int,
  right_model: Int,
  recolored: Recolored?,
) -> (List<Char>, List<Char>) {
  if recolored is some(marks) {
    return (recoloring.signs_of(marks.left, lines), recoloring.signs_of(marks.right, lines))
  }

  (
    copy lines[model].signs[..place.frame_of(model).left],
    copy place.frame_of(right_model).right_mark(lines[right_model]),
  )
}

// Returns what a line shows, and its frame. Blanks that come before the rows' colors are a mark,
// which doesn't show by itself.
fn joined(left: [Char], inside: [Char], right: [Char], has_colors: Bool) -> (List<Char>, Frame) {
  claim room_in(result.0, result.1) == inside.size
  claim if has_colors and result.0.size == 0 {
    result.1 == Frame { left: 0, right: 0 }
      and right.size == 0
      and every sign in left { sign == ' ' }
  } else {
    result.0 == left + inside + right
      and result.1.left == left.size
      and result.1.right == right.size
  }

  if has_colors and inside.is_empty() and right.is_empty() and left.all(sign => sign == ' ') {
    return ([], Frame { left: 0, right: 0 })
  }

  (left + inside + right, Frame { left: left.size, right: right.size })
}

// Returns how much of the screen the rows' own colors take, beside strokes and captions of this
// width. A short row has room to spare, unless its right mark is lined up.
fn room_for_colors(
  place: Place,
  closing: Closing,
  rows: [List<Char>],
  moved: [Caption],
  width: Int,
) -> Size {
  if closing is :border(_, _) { return 0 }
  var most: Size = 0
  for at in 0..place.size() {
    row = if at == place.size() - 1 { rows.size - 1 } else { at }
    (own, plain) = (place.frame_of(place.top + at), place.marks.of(at, place.size()))
    used = if closing is :aligned_quote(_, _) {
      width
    } else {
      max(rows[row].size, moved[row].end() - place.indent)
    }

    most = max(most, own.left + own.right - plain.left - plain.right + used - width)
  }

  most
}

// Returns how much room the captions take, beyond the right edge of strokes of this width.
fn overhang_of(
  lines: [Line],
  place: Place,
  closing: Closing,
  moved: [Caption],
  width: Int,
) -> Size {
  claim if closing is :border(column, _) {
    every row, caption in moved {
      caption.column + caption.signs.size
        <= place.indent + width + result + border_on(row, lines, place, column) - column
    }
  }

  var most: Size = 0
  for row, caption in moved {
    spare = if closing is :border(column, _) {
      border_on(row, lines, place, column) - column
    } else {
      0
    }

    most = max(most, caption.end() - spare - place.indent - width)
  }

  most
}

// Returns the column of a border on this row of the font. One that follows a caption may be out of
// line with the others, since a variable or a wide character isn't printed as wide as it's written.
fn border_on(row: Int, lines: [Line], place: Place, usual: Int) -> Int {
  at = place.line_of(row)
  if place.top <= at < place.bottom { place.frame_of(at).between(lines[at]).size } else { usual }
}

// Returns the old lines whose left and right marks go to line `at`, of this many new ones.
fn models_of(place: Place, at: Int, count: Int) -> (Int, Int) {
  // Extra lines copy the last line's marks if they can, since the first may open a comment.
  (own, last) = (place.top + at, place.bottom - 1)
  if own < last { return (own, own) }
  if at == count - 1 or (place.marks.last is none and not place.has_colors()) {
    return (last, last)
  }

  // Between two lines that are both odd, one begins as the second does, and ends as the first does.
  (if place.size() == 2 and place.marks.first is not none { last } else { last - 1 }, last - 1)
}

// Returns the range of the font's rows that the old banner showed or the new strokes need.
fn rows_to_show(place: Place, strokes: Picture) -> (Int, Int) {
  claim result.0 <= place.first_row and result.1 >= place.first_row + place.bottom - place.top
  claim every at, row in strokes.rows { row.is_empty() or result.0 <= at < result.1 }

  var first = place.first_row, end = place.first_row + place.size()
  for at, row in strokes.rows {
    if row.is_empty() { continue }
    first = min(first, at)
    end = max(end, at + 1)
  }

  if end < strokes.rows.size
      and backslashes.needs_blank_row(strokes.rows[end - 1], end - 1, place) {
    end += 1
  }

  (first, end)
}

fn closing_of(lines: [Line], place: Place) -> Closing {
  claim if has_border(lines, place) {
    result is :border(column, gap)
      and gap >= 0
      and column == room_in(lines[place.top].signs, place.frame_of(place.top))
  }

  mark = place.frame_of(place.top).right_mark(lines[place.top])
  first = mark.first() else return :nothing
  rows = place.rows_in(lines)
  gaps = frame.gaps(rows)
  (column, gap) = (rows[0].size, gaps.min() else panic("a banner has strokes"))
  makes_way = if is_quote(first) {
    not is_boxed_by_quotes(lines, place)
  } else {
    is_just_colors(mark) or ((first == '\\' or first == escape_mark) and not has_edge(mark))
  }

  if rows.all(row => row.size == column) {
    return if makes_way { :aligned_quote(column, gap) } else { :border(column, gap) }
  }

  // It's still a border if only captions put it out of line.
  var columns = Set<Int>()
  for at, row in rows {
    if place.trim_of(place.top + at).caption == 0 { columns.add(row.size) }
  }

  if makes_way or columns.size > 1 or gaps.all(other => other == gap) { return :ragged_quote(gap) }
  :border(columns.keys().first() else column, gap)
}

// Returns where the right mark of the old line `at` goes, given where most do. `edge` is the column
// after the new lettering, and `shown_end` the one after all that the mark's new row shows.
fn closing_on(
  at: Int,
  lines: [Line],
  place: Place,
  usual: Closing,
  edge: Int,
  shown_end: Int,
) -> Closing {
  if usual is :border(_, _) | :aligned_quote(_, _) { return usual }
  (line, marks) = (lines[at], place.frame_of(at))
  old_row = marks.between(line)
  margin = old_row.size - place.right_edge()
  is_filled = margin >= 0 and place.trim_of(at).caption == 0

  // A variable that's taken for a color may well print something, so it keeps its distance.
  is_colored = place.has_colors() and not line.colors.is_empty()
  if is_colored and is_filled and margin > 0 and marks.right_mark(line).first() == '$' {
    return :ragged_quote(max(edge + margin - shown_end, 1))
  }

  // A blank row gets blanks, which tell it from a line that only sets a color or closes the quotes.
  is_blank = shown_end == 0
  if usual is :ragged_quote(gap) {
    return :ragged_quote(if is_colored and is_blank { max(gap, 1) } else { gap })
  }

  if is_filled or is_blank { return :aligned_quote(old_row.size, max(margin, 0)) }
  :ragged_quote(old_row.size - picture.stroke_end(old_row))
}

// In BASIC and Vim a quote is a comment mark. It's a box's side if the line above has it too.
fn is_boxed_by_quotes(lines: [Line], place: Place) -> Bool {
  above = lines.get(place.top - 1) else return false
  (top, own) = (lines[place.top], place.frame_of(place.top))
  marks = top.signs[..own.left] + own.right_mark(top)
  marks.all(sign => sign == ' ' or is_quote(sign))
    and above.signs.size == top.signs.size
    and own.encloses(above, top)
}

// Whether a right mark that begins like an escape shows the side of a box before any quote.
fn has_edge(mark: [Char]) -> Bool {
  mark == ['\\', '\\']
    or before_quote(mark).any(sign => sign is '|' | '#' | '*' | '+' | '=' | '!' | '─'..='▟')
}

// Whether a right mark begins with a variable or a color code, and shows nothing before any quote.
pub fn is_just_colors(mark: [Char]) -> Bool {
  mark.first() is some('$' | '\u{1b}') and colors.shown(before_quote(mark)).all(sign => sign == ' ')
}

fn before_quote(mark: [Char]) -> [Char] {
  mark[..mark.find_where(sign => is_quote(sign)) else mark.size]
}

// Returns the column where strokes of this width begin. Centered lettering that stands alone keeps
// its center, and any other its left edge. Captions and colors have `taken` some of the room, and
// printf may set a `limit` of its own.
fn start_of(
  place: Place,
  closing: Closing,
  width: Int,
  taken: Size,
  screen: Int,
  limit: Int?,
) -> Size {
  claim if succeeds and closing is :border(column, gap) and gap >= 0 {
    result + width + taken <= column
  }

  claim if succeeds and (place.has_logo() or place.has_captions()) { result == place.indent }

  (marks, before, old_width) = (place.marks.middle, place.indent, place.picture.width())
  (edge, end) = match closing {
    :border(column, gap) => (column, column - min(gap, 1))
    else => (
      screen - place.usual_frame().left - place.usual_frame().right,
      screen - marks.left - marks.right,
    )
  }

  least_end = min(end - taken, limit else end)
  after = edge - before - old_width
  stands_alone = not place.has_logo() and not place.has_captions()
  if not stands_alone or before <= 1 or (before - after).abs() > centering_slack {
    return Room { start: before, end: least_end }.start_near(before, width)
  }

  Room { start: min(marks.left, 1), end: least_end }.start_near(
    before + (old_width - width) / 2,
    width,
  )
}

fn Room.start_near(self, wanted: Int, width: Int) -> Size {
  claim fails == (width > @end - @start)
  claim if succeeds { @start <= result and result + width <= @end }
  claim if @start <= wanted and wanted + width <= @end { succeeds and result == wanted }

  if width > @end - @start {
    fail TooWide { needed: width, available: max(@end - @start, 0) }
  }

  wanted.clamp(@start, @end - width)
}

// Returns what a new line has between its marks, with blanks up to `end`.
fn laid_out(
  logo: [Char],
  row: [Char],
  start: Size,
  caption: Caption,
  end: Int,
) -> (List<Char>, Trim) {
  require logo.is_empty() or logo.size < start
  require caption.signs.is_empty() or max(logo.size, end_of(row, start)) < caption.column
  claim result.0.size == max(
    end,
    if caption.signs.size > 0 {
      caption.column + caption.signs.size
    } else {
      max(logo.size, end_of(row, start))
    },
  )
  claim is_laid_out(
    result.0,
    Frame { left: 0, right: 0 },
    result.1,
    logo,
    row,
    start,
    caption.signs,
  )

  var signs = copy logo
  put(edit signs, start, row)
  put(edit signs, caption.column, caption.signs)
  signs.grow_to(end, ' ')
  trim = Trim {
    logo: logo.size,
    caption: if caption.signs.is_empty() { 0 } else { signs.size - caption.column },
  }

  (signs, trim)
}

// Adds blanks up to the column and then the part, unless that's empty.
fn put(edit signs: List<Char>, column: Size, part: [Char]) {
  if part.is_empty() { return }
  signs.grow_to(column, ' ')
  signs.extend(part)
}

fn end_of(row: [Char], start: Size) -> Int {
  if row.is_empty() { 0 } else { start + row.size }
}

// Returns how many blanks have to part a row from its right mark.
fn least_gap(model: Line, marks: Frame, row: [Char]) -> Int {
  Int(batch.needs_dot(row, model, marks) or backslashes.needs_gap(row, model, marks))
}
