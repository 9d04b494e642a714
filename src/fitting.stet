// Puts new strokes where a banner stood, between its marks and within the screen's width.
import ./backslashes
import ./batch
import ./captions { Caption, Swap }
import ./closings { Closing }
import ./fields
import ./fitted
import ./frame { Frame, Trim }
import ./logos
import ./new_line { NewLine }
import ./picture { Picture, width_on_screen }
import ./place { Place }
import ./recoloring { Recolored }
import ./script { Line, Script }

pub type Width = Int where it >= 1

const usual_screen_width = 80

// A banner counts as centered if the blanks on its two sides differ by no more than this.
const centering_slack = 2

pub data TooWide { needed: Int, available: Int }

// The columns `start..end` may have strokes.
data Room { start: Size, end: Int }

// A file doesn't say how wide its screen is, but it's no narrower than a banner that was made for
// it.
pub fn screen_width(script: Script, place: Place, given: Width?) -> Int {
  claim every columns: Int {
    (columns <= result) == fitted.screen_has(columns, script, place, given)
  }

  if given is some(screen) { return screen }
  var widest = usual_screen_width
  for at in place.top..place.bottom { widest = max(widest, old_width(at, script, place)) }
  widest
}

// Returns how wide one of a banner's lines is, in its file or as printf prints it.
pub fn old_width(at: Int, script: Script, place: Place) -> Int {
  // The screen is never taken to be wider than the line is, in one of those ways.
  claim {
    (own, own_marks) = (script.lines[at], place.frame_of(at))
    result <= width_on_screen(own.signs) + Int(own.ends_in_blank)
      or result == fields.printed_width(own, own_marks, own_marks.between(own))
  }

  (line, marks) = (script.lines[at], place.frame_of(at))
  written = width_on_screen(line.signs) + Int(backslashes.has_blank(line, script, place))
  max(written, fields.printed_width(line, marks, marks.between(line)))
}

// Returns the lines that take the place of the banner's. There are more of them if the new strokes
// need rows that had been deleted.
pub fn fit(
  script: Script,
  place: Place,
  strokes: Picture,
  screen: Int,
  swaps: [Swap] = [],
) -> List<NewLine> {
  claim if succeeds {
    every line in result { line.width() <= screen }
  }

  claim if succeeds {
    every line in result {
      line.printed_width(script.lines, place) <= screen and not line.overflows(script.lines, place)
    }
  }

  claim if succeeds { fitted.shows(result, strokes, swaps, script.lines, place) }

  // A border is never pushed out to make room.
  claim if succeeds and fitted.has_border(script.lines, place) {
    fitted.keeps_border(result, script.lines, place)
  }

  lines = script.lines[..]
  (closing, width) = (closings.usual(lines, place), strokes.width())
  moved = captions.moved(lines, place, strokes, swaps)
  overhang = overhang_of(lines, place, closing, moved, width)
  (first, end) = rows_to_show(place, strokes)
  rows = strokes.rows[first..end]
  for_colors = room_for_colors(place, closing, rows, moved[first..end], width + overhang)
  limit = printed_limit(lines, place, closing, rows, moved[first..end], width, overhang, screen)
  start = start_of(place, closing, width, overhang + for_colors, screen, limit)

  // Closing quotes that are lined up stay so, even if a row needs a blank before its own.
  edge = start + width + overhang
  is_full = start + width == limit  // There's no room for a blank before a closing quote.
  var reach = edge
  for at, row in rows {
    (_, closer) = models_of(place, at, rows.size)
    reach = max(reach, start + row.size + least_gap(lines[closer], place.frame_of(closer), row))
  }

  var new_lines = List<NewLine>()
  for at, row in rows {
    invariant new_lines.size == at

    invariant every done, line in new_lines {
      fitted.keeps_order(line, done, rows.size, place)
        and fitted.has_marks(line, lines, place)
        and fitted.has_row(line, first + done, strokes, swaps, lines, place, start)
    }

    (model, right_model) = models_of(place, at, rows.size)
    (own, closer) = (place.frame_of(right_model), lines[right_model])
    is_added = place.size() - 1 <= at < rows.size - 1
    recolored = if is_added and place.has_colors() {
      recoloring.added(lines, place, model, right_model)
    } else {
      none
    }

    (left, right) = mark_signs(lines, place, model, right_model, recolored)
    (logo, caption) = (logos.on_row(lines, place, first + at), moved[first + at])
    shown_end = max(max(logo.size, end_of(row, start)), caption.end())
    own_closing = if right.is_empty() and closing is not :border(_, _) {
      Closing.nothing
    } else {
      closings.on_line(right_model, lines, place, closing, start + width, shown_end)
    }

    (inside, trim) = laid_out(logo, row, start, caption, match own_closing {
      :nothing => 0
      :border(column, _) => closings.border_on(first + at, lines, place, column)
      :aligned_quote(_, 1) if is_full => reach
      :aligned_quote(column, gap) => max(reach, if gap <= 1 { edge + gap } else { column })
      :ragged_quote(gap) => max(shown_end + gap, end_of(row, start) + least_gap(closer, own, row))
    })

    (signs, marks) = joined(left, inside, right, place.has_colors())
    needs_blank = backslashes.needs_blank(signs, marks, trim, first + at, script, place)
    caption_model = place.line_of(first + at)
    line = NewLine {
      model,
      right_model,
      caption_model,
      recolored,
      frame: marks,
      trim,
      signs,
      needs_blank,
    }

    needed = line.width()
    if needed > screen { fail TooWide { needed, available: screen } }
    new_lines.push(line)
  }

  prove fitted.shows_at(new_lines, strokes, swaps, lines, place, first, start)
  check_printing(new_lines, lines, place, screen)
  new_lines
}

// Even if the strokes have room, a border or a row's padding may not.
fn check_printing(new_lines: [NewLine], lines: [Line], place: Place, screen: Int) {
  claim if succeeds {
    every line in new_lines {
      line.printed_width(lines, place) <= screen and not line.overflows(lines, place)
    }
  }

  for line in new_lines {
    needed = line.printed_width(lines, place)
    if needed > screen { fail TooWide { needed, available: screen } }
    if line.overflows(lines, place) {
      available = fields.room(lines[line.model], place.frame_of(line.model), screen)
        else panic("only printf's rows overflow")
      fail TooWide { needed: width_on_screen(line.row()), available: max(available, 0) }
    }
  }
}

// Returns the column that strokes of this width have to end by, if printf prints them. A short row
// has room to spare, unless its closing quote is lined up.
fn printed_limit(
  lines: [Line],
  place: Place,
  closing: Closing,
  rows: [List<Char>],
  moved: [Caption],
  width: Int,
  overhang: Size,
  screen: Int,
) -> Int? {
  var limits = List<Int>()
  for at, row in rows {
    (model, _) = models_of(place, at, rows.size)
    room = fields.room(lines[model], place.frame_of(model), screen) else continue
    shown = max(row.size, moved[at].end() - place.indent)
    match closing {
      :border(_, _) => {}
      :aligned_quote(_, _) => limits.push(room - overhang)
      _ if shown == 0 => {}
      :ragged_quote(gap) => limits.push(room + width - shown - gap)
      :nothing => limits.push(room + width - shown)
    }
  }

  limits.min()
}

fn mark_signs(
  lines: [Line],
  place: Place,
  model: Int,
  right_model: Int,
  recolored: Recolored?,
) -> (List<Char>, List<Char>) {
  if recolored is some(marks) {
    return (recoloring.signs_of(marks.left, lines), recoloring.signs_of(marks.right, lines))
  }

  (
    copy lines[model].signs[..place.frame_of(model).left],
    copy place.frame_of(right_model).right_mark(lines[right_model]),
  )
}

// Returns what a line shows, and its frame. Blanks that come before the rows' colors are a mark,
// which doesn't show by itself.
fn joined(left: [Char], inside: [Char], right: [Char], has_colors: Bool) -> (List<Char>, Frame) {
  claim fitted.room_in(result.0, result.1) == inside.size
  claim if has_colors and result.0.size == 0 {
    result.1 == Frame { left: 0, right: 0 }
      and right.size == 0
      and every sign in left { sign == ' ' }
  } else {
    result.0 == left + inside + right
      and result.1.left == left.size
      and result.1.right == right.size
  }

  if has_colors and inside.is_empty() and right.is_empty() and left.all(sign => sign == ' ') {
    return ([], Frame { left: 0, right: 0 })
  }

  (left + inside + right, Frame { left: left.size, right: right.size })
}

// Returns how much of the screen the rows' own colors take, beside strokes and captions of this
// width. A short row has room to spare, unless its right mark is lined up.
fn room_for_colors(
  place: Place,
  closing: Closing,
  rows: [List<Char>],
  moved: [Caption],
  width: Int,
) -> Size {
  if closing is :border(_, _) { return 0 }
  var most: Size = 0
  for at in 0..place.size() {
    row = if at == place.size() - 1 { rows.size - 1 } else { at }
    (own, plain) = (place.frame_of(place.top + at), place.marks.of(at, place.size()))
    used = if closing is :aligned_quote(_, _) {
      width
    } else {
      max(rows[row].size, moved[row].end() - place.indent)
    }

    most = max(most, own.left + own.right - plain.left - plain.right + used - width)
  }

  most
}

// Returns how much room the captions take, beyond the right edge of strokes of this width.
fn overhang_of(
  lines: [Line],
  place: Place,
  closing: Closing,
  moved: [Caption],
  width: Int,
) -> Size {
  claim if closing is :border(column, _) {
    every row, caption in moved {
      caption.column + caption.signs.size
        <= place.indent + width + result + closings.border_on(row, lines, place, column) - column
    }
  }

  var most: Size = 0
  for row, caption in moved {
    spare = if closing is :border(column, _) {
      closings.border_on(row, lines, place, column) - column
    } else {
      0
    }

    most = max(most, caption.end() - spare - place.indent - width)
  }

  most
}

// Returns the old lines whose left and right marks go to line `at`, of this many new ones.
fn models_of(place: Place, at: Int, count: Int) -> (Int, Int) {
  // Extra lines copy the last line's marks if they can, since the first may open a comment.
  (own, last) = (place.top + at, place.bottom - 1)
  if own < last { return (own, own) }
  if at == count - 1 or (place.marks.last is none and not place.has_colors()) {
    return (last, last)
  }

  // Between two lines that are both odd, one begins as the second does, and ends as the first does.
  (if place.size() == 2 and place.marks.first is not none { last } else { last - 1 }, last - 1)
}

// Returns the range of the font's rows that the old banner showed or the new strokes need.
fn rows_to_show(place: Place, strokes: Picture) -> (Int, Int) {
  claim result.0 <= place.first_row and result.1 >= place.first_row + place.bottom - place.top
  claim every at, row in strokes.rows { row.is_empty() or result.0 <= at < result.1 }

  var first = place.first_row, end = place.first_row + place.size()
  for at, row in strokes.rows {
    if row.is_empty() { continue }
    first = min(first, at)
    end = max(end, at + 1)
  }

  if end < strokes.rows.size
      and backslashes.needs_blank_row(strokes.rows[end - 1], end - 1, place) {
    end += 1
  }

  (first, end)
}

// Returns the column where strokes of this width begin. Centered lettering that stands alone keeps
// its center, and any other its left edge. Captions and colors have `taken` some of the room, and
// printf may set a `limit` of its own.
fn start_of(
  place: Place,
  closing: Closing,
  width: Int,
  taken: Size,
  screen: Int,
  limit: Int?,
) -> Size {
  claim if succeeds and closing is :border(column, gap) and gap >= 0 {
    result + width + taken <= column
  }

  claim if succeeds and (place.has_logo() or place.has_captions()) { result == place.indent }

  (marks, before, old_width) = (place.marks.middle, place.indent, place.picture.width())
  (edge, end) = match closing {
    :border(column, gap) => (column, column - min(gap, 1))
    else => (
      screen - place.usual_frame().left - place.usual_frame().right,
      screen - marks.left - marks.right,
    )
  }

  least_end = min(end - taken, limit else end)
  after = edge - before - old_width
  stands_alone = not place.has_logo() and not place.has_captions()
  if not stands_alone or before <= 1 or (before - after).abs() > centering_slack {
    return Room { start: before, end: least_end }.start_near(before, width)
  }

  Room { start: min(marks.left, 1), end: least_end }.start_near(
    before + (old_width - width) / 2,
    width,
  )
}

fn Room.start_near(self, wanted: Int, width: Int) -> Size {
  claim fails == (width > @end - @start)
  claim if succeeds { @start <= result and result + width <= @end }
  claim if @start <= wanted and wanted + width <= @end { succeeds and result == wanted }

  if width > @end - @start {
    fail TooWide { needed: width, available: max(@end - @start, 0) }
  }

  wanted.clamp(@start, @end - width)
}

// Returns what a new line has between its marks, with blanks up to `end`.
fn laid_out(
  logo: [Char],
  row: [Char],
  start: Size,
  caption: Caption,
  end: Int,
) -> (List<Char>, Trim) {
  require logo.is_empty() or logo.size < start
  require caption.signs.is_empty() or max(logo.size, end_of(row, start)) < caption.column
  claim result.0.size == max(
    end,
    if caption.signs.size > 0 {
      caption.column + caption.signs.size
    } else {
      max(logo.size, end_of(row, start))
    },
  )
  claim fitted.is_laid_out(
    result.0,
    Frame { left: 0, right: 0 },
    result.1,
    logo,
    row,
    start,
    caption.signs,
  )

  var signs = copy logo
  put(edit signs, start, row)
  put(edit signs, caption.column, caption.signs)
  signs.grow_to(end, ' ')
  trim = Trim {
    logo: logo.size,
    caption: if caption.signs.is_empty() { 0 } else { signs.size - caption.column },
  }

  (signs, trim)
}

// Adds blanks up to the column and then the part, unless that's empty.
fn put(edit signs: List<Char>, column: Size, part: [Char]) {
  if part.is_empty() { return }
  signs.grow_to(column, ' ')
  signs.extend(part)
}

fn end_of(row: [Char], start: Size) -> Int {
  if row.is_empty() { 0 } else { start + row.size }
}

// Returns how many blanks have to part a row from its right mark.
fn least_gap(model: Line, marks: Frame, row: [Char]) -> Int {
  Int(batch.needs_dot(row, model, marks) or backslashes.needs_gap(row, model, marks))
}
