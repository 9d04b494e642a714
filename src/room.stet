// Works out how wide the screen is, and which of its columns a new banner may take.
import ./backslashes
import ./closings
import ./draft { Draft }
import ./fields
import ./fitted
import ./new_line { NewLine }
import ./picture { width_on_screen }
import ./place { Place }
import ./script { Line, Script }

pub type Width = Int where it >= 1

const usual_screen_width = 80

// A banner counts as centered if the blanks on its two sides differ by no more than this.
const centering_slack = 2

pub data TooWide { needed: Int, available: Int }

// The columns `start..end` may have strokes.
data Room { start: Size, end: Int }

// The lettering takes the columns `start..end`, counted from the left mark, and with its captions
// it ends at `edge`. Closing quotes that are lined up can't stand left of `reach`, and printf has
// no room for them right of `limit`.
pub data Columns { start: Size, end: Int, edge: Int, reach: Int, limit: Int? }

// Returns where closing quotes go that were lined up in this column, `gap` blanks after the
// strokes. Distant ones stay if they can. Close ones keep their gap, as far as printf has room for
// it.
pub fn Columns.of_quotes(self, column: Int, gap: Int) -> Int {
  wanted = if gap > 1 { column } else { min(@edge + gap, @limit else (@edge + gap)) }
  max(@reach, wanted)
}

// A file doesn't say how wide its screen is, but it's no narrower than a banner that was made for
// it.
pub fn screen_width(script: Script, place: Place, given: Width?) -> Int {
  claim every columns: Int {
    (columns <= result) == fitted.screen_has(columns, script, place, given)
  }

  if given is some(screen) { return screen }
  var widest = usual_screen_width
  for at in place.top..place.bottom { widest = max(widest, old_width(at, script, place)) }
  widest
}

// Returns how wide one of a banner's lines is, in its file or as printf prints it.
pub fn old_width(at: Int, script: Script, place: Place) -> Int {
  // The screen is never taken to be wider than the line is, in one of those ways.
  claim {
    (own, own_marks) = (script.lines[at], place.frame_of(at))
    result <= width_on_screen(own.signs) + Int(own.ends_in_blank)
      or result == fields.printed_width(own, own_marks, own_marks.between(own))
  }

  (line, marks) = (script.lines[at], place.frame_of(at))
  written = width_on_screen(line.signs) + Int(backslashes.has_blank(line, script, place))
  max(written, fields.printed_width(line, marks, marks.between(line)))
}

// Returns where a draft goes, or fails if it has no room.
pub fn columns_for(draft: Draft, lines: [Line], place: Place, screen: Int) -> Columns {
  claim if succeeds and draft.closing is :border(column, gap) and gap >= 0 {
    result.start + draft.width + draft.overhang <= column
  }

  claim if succeeds and (place.has_logo() or place.has_captions()) { result.start == place.indent }

  (written, printed) =
    (end_in_file(draft, place, screen), end_in_print(draft, lines, place, screen))
  start = start_of(draft, place, screen, min(written, printed else written))
  edge = start + draft.width + draft.overhang

  // Closing quotes that are lined up stay so, even if a row needs a blank before its own.
  var reach = edge
  for at, row in draft.rows {
    (_, closer) = draft.models(at, place)
    gap = closings.least_gap(row, lines[closer], place.frame_of(closer))
    reach = max(reach, start + row.size + gap)
  }

  limit = printed.map(end => end + draft.overhang)
  Columns { start, end: start + draft.width, edge, reach, limit }
}

// Returns the column that the lettering has to end by, for its lines to fit in their file.
fn end_in_file(draft: Draft, place: Place, screen: Int) -> Int {
  if draft.closing is :border(column, gap) { return column - min(gap, 1) - draft.overhang }
  between = screen - place.marks.middle.left - place.marks.middle.right
  var end = between - draft.overhang
  for at in 0..place.size() {
    row = if at == place.size() - 1 { draft.rows.size - 1 } else { at }
    (own, plain) = (place.frame_of(place.top + at), place.marks.of(at, place.size()))
    own_colors = own.left + own.right - plain.left - plain.right
    end = min(end, between - own_colors + draft.width - draft.taken(row, place))
  }

  end
}

// The same for the lines that printf prints, if it does. A border's place is fixed, so whether
// that's printed within the screen is only checked once the lines are laid out.
fn end_in_print(draft: Draft, lines: [Line], place: Place, screen: Int) -> Int? {
  if draft.closing is :border(_, _) { return none }
  gap = if draft.closing is :ragged_quote(blanks) { blanks } else { 0 }
  var ends = List<Int>()
  for at in 0..draft.rows.size {
    (model, _) = draft.models(at, place)
    between = fields.room(lines[model], place.frame_of(model), screen) else continue
    taken = draft.taken(at, place)
    if taken > 0 or draft.closing is :aligned_quote(_, _) {
      ends.push(between - gap + draft.width - taken)
    }
  }

  ends.min()
}

// Returns the column where the lettering begins, if it has to end by `end`. Centered lettering that
// stands alone keeps its center, and any other its left edge.
fn start_of(draft: Draft, place: Place, screen: Int, end: Int) -> Size {
  (before, was) = (place.indent, place.picture.width())
  between = if draft.closing is :border(column, _) {
    column
  } else {
    screen - place.usual_frame().left - place.usual_frame().right
  }

  after = between - before - was
  stands_alone = not place.has_logo() and not place.has_captions()
  if not stands_alone or before <= 1 or (before - after).abs() > centering_slack {
    return Room { start: before, end }.start_near(before, draft.width)
  }

  centered = before + (was - draft.width) / 2
  Room { start: min(place.marks.middle.left, 1), end }.start_near(centered, draft.width)
}

fn Room.start_near(self, wanted: Int, width: Int) -> Size {
  claim fails == (width > @end - @start)
  claim if succeeds { @start <= result and result + width <= @end }
  claim if @start <= wanted and wanted + width <= @end { succeeds and result == wanted }

  if width > @end - @start {
    fail TooWide { needed: width, available: max(@end - @start, 0) }
  }

  wanted.clamp(@start, @end - width)
}

// Even if the strokes have room, a border or a row's padding may not.
pub fn check_printing(new_lines: [NewLine], lines: [Line], place: Place, screen: Int) {
  claim if succeeds {
    every line in new_lines {
      line.printed_width(lines, place) <= screen and not line.overflows(lines, place)
    }
  }

  for line in new_lines {
    needed = line.printed_width(lines, place)
    if needed > screen { fail TooWide { needed, available: screen } }
    if line.overflows(lines, place) {
      available = fields.room(lines[line.model], place.frame_of(line.model), screen)
        else panic("only printf's rows overflow")
      fail TooWide { needed: width_on_screen(line.row()), available: max(available, 0) }
    }
  }
}
