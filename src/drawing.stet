// Draws a wording as FIGlet does. This is the judge of every reading, so it's kept plain, and
// shares nothing with the search but the font.
import ./font { Font, Glyph }
import ./merging { Layout, hard_blank }
import ./picture { Picture, stroke_end }

pub data MissingLetter { letter: Char }

pub fn draw(font: Font, wording: Str) -> Picture {
  var rows = List.filled(font.height, List<Char>()), previous_width = 0
  for letter in wording.chars {
    glyph = font.glyphs.get(letter) else fail MissingLetter { letter }

    // A letter that's one column wide never merges with a neighbor.
    may_merge = previous_width > 1 and glyph.width > 1
    overlap = overlap_of(rows, glyph, font.layout, may_merge)
    for at, row in glyph.rows { add_row(edit rows[at], row.cells, overlap, font.layout) }
    previous_width = glyph.width
  }

  Picture(rows.map(row => row.map(cell => if cell == hard_blank { ' ' } else { cell })))
}

// Returns how many columns the glyph moves left. The row with the least room decides.
fn overlap_of(rows: [List<Char>], glyph: Glyph, layout: Layout, may_merge: Bool) -> Int {
  if layout is :apart { return 0 }
  var overlap: Int = glyph.width
  for at, row in rows {
    next = glyph.rows[at]
    end = stroke_end(row)
    merges = may_merge
      and end > 0
      and next.end > 0
      and layout.merge(row[end - 1], next.cells[next.lead]) is not none
    overlap = min(overlap, row.size - end + next.lead + if merges { 1 } else { 0 })
  }

  overlap
}

fn add_row(edit row: List<Char>, cells: [Char], overlap: Int, layout: Layout) {
  start = row.size - overlap
  row.grow_to(start + cells.size, ' ')
  for offset, cell in cells {
    if cell == ' ' { continue }
    under = row[start + offset]
    row[start + offset] = if under == ' ' {
      cell
    } else {
      layout.merge(under, cell) else panic("only strokes that merge are overlapped")
    }
  }
}
