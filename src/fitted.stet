// What it means for a new banner to fit. These are the claims' definitions, so they stay apart from
// the code that they check.
import ./captions { Swap }
import ./closings
import ./frame { Frame, Trim }
import ./logos
import ./new_line { NewLine }
import ./picture { Picture }
import ./place { Place }
import ./printing { escape_mark }
import ./room { Width }
import ./script { Line, Script }

// Whether the screen has this many columns, for a new banner at this place.
pub spec fn screen_has(columns: Int, script: Script, place: Place, given: Width?) -> Bool {
  if given is some(screen) { return columns <= screen }
  columns <= 80
    or any at in place.top..place.bottom { columns <= room.old_width(at, script, place) }
}

// Whether the new lines show all of these strokes and no others, between the old lines' marks. The
// first line is the font's row `first`, and the strokes begin `indent` columns after the marks.
pub spec fn shows_at(
  new_lines: [NewLine],
  strokes: Picture,
  swaps: [Swap],
  lines: [Line],
  place: Place,
  first: Int,
  indent: Size,
) -> Bool {
  0 <= first
    and first + new_lines.size <= strokes.rows.size
    and new_lines.size >= place.bottom - place.top
    and (every at, row in strokes.rows { row.size == 0 or first <= at < first + new_lines.size })
    and every at, line in new_lines {
      keeps_order(line, at, new_lines.size, place)
        and has_marks(line, lines, place)
        and has_row(line, first + at, strokes, swaps, lines, place, indent)
    }
}

pub spec fn shows(
  new_lines: [NewLine],
  strokes: Picture,
  swaps: [Swap],
  lines: [Line],
  place: Place,
) -> Bool {
  any first: Int {
    any indent: Size {
      shows_at(new_lines, strokes, swaps, lines, place, first, indent)
    }
  }
}

// Whether the old lines keep their marks, in order, with the last one's still last. No other line
// begins as an odd first line does, or ends as an odd last one does. Only an added one is
// recolored.
pub spec fn keeps_order(line: NewLine, at: Int, count: Int, place: Place) -> Bool {
  (top, last) = (place.top, place.bottom - 1)
  if top + at < last or at == count - 1 or (place.marks.last is none and not place.has_colors()) {
    line.model == min(top + at, last) and line.right_model == line.model and line.recolored is none
  } else {
    line.right_model == last - 1
      and (line.recolored is none or place.has_colors())
      and line.model
        == if last - 1 == top and place.marks.first is not none { last } else { last - 1 }
  }
}

// Whether the line has its models' marks. Only among rows with colors of their own may it be
// recolored, or be empty and lose a mark of blanks.
pub spec fn has_marks(line: NewLine, lines: [Line], place: Place) -> Bool {
  (signs, Frame { left, right }) = (line.signs[..], line.frame)
  opener = lines.get(line.model) else return false
  closer = lines.get(line.right_model) else return false
  if place.has_colors() and line.recolored is not none { return true }
  if place.has_colors() and signs.size == 0 {
    return place.frame_of(line.right_model).right == 0
      and every at, sign in opener.signs { sign == ' ' or at >= place.frame_of(line.model).left }
  }

  left == place.frame_of(line.model).left
    and right == place.frame_of(line.right_model).right
    and left + right <= signs.size
    and left <= opener.signs.size
    and right <= closer.signs.size
    and signs[..left] == opener.signs[..left]
    and signs[signs.size - right..] == closer.signs[closer.signs.size - right..]
}

// Whether a line has just this piece of a logo, row of strokes and caption between its marks.
pub spec fn is_laid_out(
  signs: [Char],
  marks: Frame,
  trim: Trim,
  piece: [Char],
  row: [Char],
  indent: Size,
  caption: [Char],
) -> Bool {
  has_logo(signs, marks, trim, piece)
    and frame.has_strokes(signs, row, marks, trim, indent)
    and has_caption(signs, marks, trim, caption)
}

// Whether the piece comes right after the left mark, and only a blank or the right mark touches its
// end.
pub spec fn has_logo(signs: [Char], marks: Frame, trim: Trim, piece: [Char]) -> Bool {
  if piece.size == 0 { return trim.logo == 0 }
  (start, end) = (marks.left, signs.size - marks.right)
  trim.logo == piece.size and start + piece.size <= end and every at in start..end {
    at > start + piece.size or signs[at] == picture.sign_at(piece, at - start)
  }
}

// Whether a blank and the caption are all that shows between the strokes and the right mark.
pub spec fn has_caption(signs: [Char], marks: Frame, trim: Trim, caption: [Char]) -> Bool {
  if caption.size == 0 { return trim.caption == 0 }
  end = signs.size - marks.right
  start = end - trim.caption
  marks.left < start
    and caption.size <= trim.caption
    and every at in start - 1..end { signs[at] == picture.sign_at(caption, at - start) }
}

// Whether the line has this row of the font: its new strokes, its old logo, and its old caption
// with just these swaps.
pub spec fn has_row(
  line: NewLine,
  row: Int,
  strokes: Picture,
  swaps: [Swap],
  lines: [Line],
  place: Place,
  indent: Size,
) -> Bool {
  own = strokes.rows.get(row) else return false
  caption = captions.swapped(captions.on_row(lines, place, row).signs, row, swaps)
  is_laid_out(
    line.signs,
    line.frame,
    line.trim,
    logos.on_row(lines, place, row),
    own,
    indent,
    caption,
  )
}

// How many columns a line has between its marks.
pub spec fn room_in(signs: [Char], marks: Frame) -> Int { signs.size - marks.left - marks.right }

// Whether the banner's right marks are lined up, and aren't a closing quote, an escape or just
// colors.
pub spec fn has_border(lines: [Line], place: Place) -> Bool {
  top = lines.get(place.top) else return false
  marks = place.frame_of(place.top)
  0 < marks.right <= top.signs.size
    and top.signs[top.signs.size - marks.right] is not '"' | '\'' | '\\'
    and top.signs[top.signs.size - marks.right] != escape_mark
    and not closings.is_just_colors(top.signs[top.signs.size - marks.right..])
    and every at, line in lines {
      if place.top <= at < place.bottom {
        room_in(line.signs, place.frame_of(at)) == room_in(top.signs, marks)
      }
    }
}

// Whether the new lines have just as much room between their marks as the old ones had.
pub spec fn keeps_border(new_lines: [NewLine], lines: [Line], place: Place) -> Bool {
  top = lines.get(place.top) else return false
  every line in new_lines {
    room_in(line.signs, line.frame) == room_in(top.signs, place.frame_of(place.top))
  }
}
