// A new banner's rows and captions, before they're given their columns.
import ./backslashes
import ./captions { Caption, Swap }
import ./closings { Closing }
import ./picture { Picture }
import ./place { Place }
import ./script { Line }

// `rows` has the font's rows from `first` on, one for each new line, and `width` is that of the
// widest. `moved` has a caption for each of the font's rows, and those take `overhang` more
// columns.
pub data Draft {
  closing: Closing,
  first: Int,
  rows: [List<Char>],
  width: Size,
  moved: List<Caption>,
  overhang: Size,
}

pub fn Draft.new(lines: [Line], place: Place, strokes: Picture, swaps: [Swap]) -> Draft {
  (closing, width) = (closings.usual(lines, place), strokes.width())
  moved = captions.moved(lines, place, strokes, swaps)
  overhang = overhang_of(lines, place, closing, moved, width)
  (first, end) = rows_to_show(place, strokes)
  Draft { closing, first, rows: strokes.rows[first..end], width, moved, overhang }
}

pub fn Draft.caption(self, at: Int) -> read Caption { @moved[@first + at] }

// Returns how many columns the new line `at` takes from the lettering's left edge on. A short row
// has room to spare, unless its closing quote is lined up.
pub fn Draft.taken(self, at: Int, place: Place) -> Int {
  if @closing is :aligned_quote(_, _) { return @width + @overhang }
  max(@rows[at].size, @caption(at).end() - place.indent)
}

// Returns the old lines whose left and right marks go to the new line `at`.
pub fn Draft.models(self, at: Int, place: Place) -> (Int, Int) {
  // Extra lines copy the last line's marks if they can, since the first may open a comment.
  (own, last) = (place.top + at, place.bottom - 1)
  if own < last { return (own, own) }
  if at == @rows.size - 1 or (place.marks.last is none and not place.has_colors()) {
    return (last, last)
  }

  // Between two lines that are both odd, one begins as the second does, and ends as the first does.
  (if place.size() == 2 and place.marks.first is not none { last } else { last - 1 }, last - 1)
}

// Returns the range of the font's rows that the old banner showed or the new strokes need.
fn rows_to_show(place: Place, strokes: Picture) -> (Int, Int) {
  claim result.0 <= place.first_row and result.1 >= place.first_row + place.bottom - place.top
  claim every at, row in strokes.rows { row.is_empty() or result.0 <= at < result.1 }

  var first = place.first_row, end = place.first_row + place.size()
  for at, row in strokes.rows {
    if row.is_empty() { continue }
    first = min(first, at)
    end = max(end, at + 1)
  }

  if end < strokes.rows.size
      and backslashes.needs_blank_row(strokes.rows[end - 1], end - 1, place) {
    end += 1
  }

  (first, end)
}

// Returns how much room the captions take, beyond the right edge of strokes of this width.
fn overhang_of(
  lines: [Line],
  place: Place,
  closing: Closing,
  moved: [Caption],
  width: Int,
) -> Size {
  claim if closing is :border(column, _) {
    every row, caption in moved {
      caption.column + caption.signs.size
        <= place.indent + width + result + closings.border_on(row, lines, place, column) - column
    }
  }

  var most: Size = 0
  for row, caption in moved {
    spare = if closing is :border(column, _) {
      closings.border_on(row, lines, place, column) - column
    } else {
      0
    }

    most = max(most, caption.end() - spare - place.indent - width)
  }

  most
}
