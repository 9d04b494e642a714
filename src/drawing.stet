// Draws a wording as FIGlet does. This is the judge of every reading, so it's kept plain, and
// shares nothing with the search but the font.
import ./canvas { Canvas, canvas_of, joined, overlaid }
import ./font { Font, Glyph }
import ./merging { Layout, hard_blank }
import ./picture { Picture, sign_at, stroke_end }

pub data MissingLetter { letter: Char }

pub fn draw(font: Font, wording: Str) -> Picture {
  claim succeeds == every letter in wording.char_list() { font.glyphs.has(letter) }
  claim if succeeds {
    any margin: Size { canvas_of(font, wording.char_list()).shows(result, margin) }
  }

  letters = wording.char_list()
  var rows = List.filled(font.height, List<Char>()), previous_width = 0
  for done, letter in letters {
    spec before = canvas_of(font, letters[..done])

    invariant rows == before.rows and previous_width == before.last_width

    glyph = font.glyphs.get(letter) else fail MissingLetter { letter }

    // A letter that's one column wide never merges with a neighbor.
    may_merge = previous_width > 1 and glyph.width > 1
    overlap = overlap_of(rows, glyph, font.layout, may_merge)
    prove overlap == before.overlap(glyph, font.layout)
    for at, row in glyph.rows { add_row(edit rows[at], row.cells, overlap, font.layout) }

    previous_width = glyph.width
  }

  blanked = rows.map(row => row.map(cell => if cell == hard_blank { ' ' } else { cell }))
  strokes = Picture(blanked)
  prove canvas_of(font, letters).shows(strokes, picture.indent(blanked))
  strokes
}

// Returns how many columns the glyph moves left. The row with the least room decides.
fn overlap_of(rows: [List<Char>], glyph: Glyph, layout: Layout, may_merge: Bool) -> Int {
  proved require glyph.rows.size == rows.size
  claim every drawn: Canvas {
    if drawn.rows == rows and may_merge == (drawn.last_width > 1 and glyph.width > 1) {
      result == drawn.overlap(glyph, layout)
    }
  }

  if layout is :apart { return 0 }
  var overlap: Int = glyph.width
  for at, row in rows {
    invariant every drawn: Canvas {
      if drawn.rows == rows and may_merge == (drawn.last_width > 1 and glyph.width > 1) {
        overlap == drawn.least_room(glyph, layout, at)
      }
    }

    next = glyph.rows[at]
    end = stroke_end(row)
    merges = may_merge
      and end > 0
      and next.end > 0
      and layout.merge(row[end - 1], next.cells[next.lead]) is not none
    overlap = min(overlap, row.size - end + next.lead + if merges { 1 } else { 0 })
  }

  overlap
}

fn add_row(edit row: List<Char>, cells: [Char], overlap: Int, layout: Layout) {
  proved require overlap <= cells.size
  claim row == overlaid(old row, cells, old row.size - overlap, layout)

  start = row.size - overlap
  row.grow_to(start + cells.size, ' ')
  for offset, cell in cells {
    if cell == ' ' { continue }
    under = row[start + offset]
    row[start + offset] = if under == ' ' {
      cell
    } else {
      layout.merge(under, cell) else panic("only strokes that merge are overlapped")
    }
  }
}

// Whether drawing the wording gives just these strokes.
pub fn draws(font: Font, wording: Str, strokes: Picture) -> Bool {
  drawn = draw(font, wording) catch _ { return false }
  drawn.rows == strokes.rows
}
