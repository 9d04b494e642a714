// Puts new strokes where a banner stood, between its marks and within the screen's width.
import ./backslashes
import ./captions { Caption, Swap }
import ./closings
import ./draft { Draft }
import ./fitted
import ./frame { Frame, Trim }
import ./logos
import ./new_line { NewLine }
import ./picture { Picture }
import ./place { Place }
import ./recoloring { Recolored }
import ./room { Columns, TooWide }
import ./script { Line, Script }

// Returns the lines that take the place of the banner's. There are more of them if the new strokes
// need rows that had been deleted.
pub fn fit(
  script: Script,
  place: Place,
  strokes: Picture,
  screen: Int,
  swaps: [Swap] = [],
) -> List<NewLine> {
  claim if succeeds {
    every line in result { line.width() <= screen }
  }

  claim if succeeds {
    every line in result {
      line.printed_width(script.lines, place) <= screen and not line.overflows(script.lines, place)
    }
  }

  claim if succeeds { fitted.shows(result, strokes, swaps, script.lines, place) }

  // A border is never pushed out to make room.
  claim if succeeds and fitted.has_border(script.lines, place) {
    fitted.keeps_border(result, script.lines, place)
  }

  draft = Draft(script.lines, place, strokes, swaps)
  columns = room.columns_for(draft, script.lines, place, screen)
  var new_lines = List<NewLine>()
  for at in 0..draft.rows.size {
    invariant new_lines.size == at

    invariant every done, line in new_lines {
      fitted.keeps_order(line, done, draft.rows.size, place)
        and fitted.has_marks(line, script.lines, place)
        and fitted.has_row(
          line,
          draft.first + done,
          strokes,
          swaps,
          script.lines,
          place,
          columns.start,
        )
    }

    line = line_at(at, draft, columns, script, place)
    needed = line.width()
    if needed > screen { fail TooWide { needed, available: screen } }
    new_lines.push(line)
  }

  prove fitted.shows_at(new_lines, strokes, swaps, script.lines, place, draft.first, columns.start)
  room.check_printing(new_lines, script.lines, place, screen)
  new_lines
}

fn line_at(at: Int, draft: Draft, columns: Columns, script: Script, place: Place) -> NewLine {
  claim fitted.has_marks(result, script.lines, place)
  claim if 0 <= at < draft.rows.size and place.size() <= draft.rows.size {
    fitted.keeps_order(result, at, draft.rows.size, place)
  }

  (lines, row) = (script.lines[..], draft.first + at)
  (model, right_model) = draft.models(at, place)
  is_added = place.size() - 1 <= at < draft.rows.size - 1
  recolored = if is_added and place.has_colors() {
    recoloring.added(lines, place, model, right_model)
  } else {
    none
  }

  (left, right) = mark_signs(lines, place, model, right_model, recolored)
  logo = logos.on_row(lines, place, row)
  end = if right.is_empty() and draft.closing is not :border(_, _) {
    0
  } else {
    right_mark_column(at, logo, draft, columns, lines, place)
  }

  (inside, trim) = laid_out(logo, draft.rows[at], columns.start, draft.caption(at), end)
  (signs, marks) = joined(left, inside, right, place.has_colors())
  needs_blank = backslashes.needs_blank(signs, marks, trim, row, script, place)
  caption_model = place.line_of(row)
  NewLine { model, right_model, caption_model, recolored, frame: marks, trim, signs, needs_blank }
}

// Returns where the right mark of the new line `at` goes, which has this piece of a logo.
fn right_mark_column(
  at: Int,
  logo: [Char],
  draft: Draft,
  columns: Columns,
  lines: [Line],
  place: Place,
) -> Int {
  (row, (_, closer)) = (draft.rows[at], draft.models(at, place))
  row_end = end_of(row, columns.start)
  shown_end = max(max(logo.size, row_end), draft.caption(at).end())
  match closings.on_line(closer, lines, place, draft.closing, columns.end, shown_end) {
    :nothing => 0
    :border(column, _) => closings.border_on(draft.first + at, lines, place, column)
    :aligned_quote(column, gap) => columns.of_quotes(column, gap)
    :ragged_quote(gap) =>
      max(shown_end + gap, row_end + closings.least_gap(row, lines[closer], place.frame_of(closer)))
  }
}

fn mark_signs(
  lines: [Line],
  place: Place,
  model: Int,
  right_model: Int,
  recolored: Recolored?,
) -> (List<Char>, List<Char>) {
  if recolored is some(marks) {
    return (recoloring.signs_of(marks.left, lines), recoloring.signs_of(marks.right, lines))
  }

  (
    copy lines[model].signs[..place.frame_of(model).left],
    copy place.frame_of(right_model).right_mark(lines[right_model]),
  )
}

// Returns what a line shows, and its frame. Blanks that come before the rows' colors are a mark,
// which doesn't show by itself.
fn joined(left: [Char], inside: [Char], right: [Char], has_colors: Bool) -> (List<Char>, Frame) {
  claim fitted.room_in(result.0, result.1) == inside.size
  claim if has_colors and result.0.size == 0 {
    result.1 == Frame { left: 0, right: 0 }
      and right.size == 0
      and every sign in left { sign == ' ' }
  } else {
    result.0 == left + inside + right
      and result.1.left == left.size
      and result.1.right == right.size
  }

  if has_colors and inside.is_empty() and right.is_empty() and left.all(sign => sign == ' ') {
    return ([], Frame { left: 0, right: 0 })
  }

  (left + inside + right, Frame { left: left.size, right: right.size })
}

// Returns what a new line has between its marks, with blanks up to `end`.
fn laid_out(
  logo: [Char],
  row: [Char],
  start: Size,
  caption: Caption,
  end: Int,
) -> (List<Char>, Trim) {
  require logo.is_empty() or logo.size < start
  require caption.signs.is_empty() or max(logo.size, end_of(row, start)) < caption.column
  claim result.0.size == max(
    end,
    if caption.signs.size > 0 {
      caption.column + caption.signs.size
    } else {
      max(logo.size, end_of(row, start))
    },
  )
  claim fitted.is_laid_out(
    result.0,
    Frame { left: 0, right: 0 },
    result.1,
    logo,
    row,
    start,
    caption.signs,
  )

  var signs = copy logo
  put(edit signs, start, row)
  put(edit signs, caption.column, caption.signs)
  signs.grow_to(end, ' ')
  trim = Trim {
    logo: logo.size,
    caption: if caption.signs.is_empty() { 0 } else { signs.size - caption.column },
  }

  (signs, trim)
}

// Adds blanks up to the column and then the part, unless that's empty.
fn put(edit signs: List<Char>, column: Size, part: [Char]) {
  if part.is_empty() { return }
  signs.grow_to(column, ' ')
  signs.extend(part)
}

fn end_of(row: [Char], start: Size) -> Int {
  if row.is_empty() { 0 } else { start + row.size }
}
