// A logo stands left of the lettering, and ends at the first gap that goes through all the rows.
import ./alphabet { Alphabet }
import ./ends
import ./frame { Frame }
import ./picture { Picture, cell_at, stroke_end }
import ./place { Place }
import ./script { Line }

// How many blank columns make a gap.
pub const gap = 2

// Returns where the first gap begins, from this column on.
fn first_gap(rows: [List<Char>], from: Size) -> Size {
  var column = from, blanks = 0
  while blanks < gap {
    blanks = if rows.all(row => cell_at(row, column) == ' ') { blanks + 1 } else { 0 }
    column += 1
  }

  column - gap
}

// Returns the columns where a logo may end, in the rows of strokes that begin on line `top`, whose
// frame is `marks`. It may go on in blank rows around them, which can close some of their gaps.
pub fn possible_ends(
  rows: [List<Char>],
  lines: [Line],
  top: Int,
  marks: Frame,
  alphabet: Alphabet,
) -> List<Size> {
  start = picture.indent(rows)
  reach = min(stroke_end(rows[0]), stroke_end(rows[rows.size - 1]))
  if first_gap(rows, start) >= reach { return [] }

  (model, spare) = (lines[top], alphabet.font.height - rows.size)
  above = lines[..top].last_items(spare).map(line => ends.row_like(line, model, marks, alphabet))
  below = lines[top + rows.size..].first_items(spare)
    .map(line => ends.row_like(line, model, marks, alphabet))
  all_rows = above + rows + below
  var found = List<Size>()
  for first in 0..=above.size {
    for last in above.size + rows.size..=min(first + alphabet.font.height, all_rows.size) {
      end = first_gap(all_rows[first..last], start)
      if end < reach
          and all_rows[first..last].any(row => alphabet.has_foreign(row.first_items(end))) {
        found.push_unique(end)
      }
    }
  }

  found
}

// Whether the pieces on all of a banner's rows have a foreign character, and leave no gap among
// those that are `beside_strokes`.
pub fn are_one_logo(
  pieces: [List<Char>],
  beside_strokes: [List<Char>],
  alphabet: Alphabet,
) -> Bool {
  end = first_gap(pieces, picture.indent(beside_strokes))
  beside_strokes.all(piece => piece.size <= end)
    and pieces.any(piece => alphabet.has_foreign(piece))
}

// Returns the logo's piece on this row of the font, from the left mark to its last sign.
pub fn on_row(lines: [Line], place: Place, row: Int) -> List<Char> {
  (at, size) = (place.line_of(row), place.trims[row].logo)
  if size == 0 { [] } else { copy place.frame_of(at).between(lines[at])[..size] }
}

pub fn pieces(lines: [Line], place: Place) -> List<List<Char>> {
  List.filled_by(place.trims.size, row => on_row(lines, place, row))
}

// Whether the new strokes need a line that may not be the logo's. Any short text next to a logo
// passes for a piece of it, so most of its signs have to be in the pieces beside the old strokes.
pub fn reaches_other_line(strokes: Picture, lines: [Line], place: Place) -> Bool {
  (all_pieces, old_rows) = (pieces(lines, place), place.picture.rows[..])
  var own = Set<Char>()
  for row, piece in all_pieces {
    if not old_rows[row].is_empty() { own.extend(piece) }
  }

  for row, piece in all_pieces {
    if piece.is_empty() or strokes.rows[row].is_empty() or not old_rows[row].is_empty() { continue }
    signs = piece.filter(sign => sign != ' ')
    names_interpreter = place.line_of(row) == 0 and lines[0].signs is ['#', '!', ..]
    if names_interpreter or 2 * signs.count(sign => own.has(sign)) <= signs.size { return true }
  }

  false
}
