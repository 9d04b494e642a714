// What drawing a wording means, for proofs alone. `drawing` is proved to give these strokes, and
// the search to miss no wording that does.
part proofs/canvas

import ./font { Font, Glyph, Row }
import ./merging { Layout, hard_blank, is_visible }
import ./picture { Picture, sign_at }

// The letters so far, with their hard blanks. Every row is `length` cells long.
pub spec data Canvas { rows: List<List<Char>>, length: Int, last_width: Int }

// Letters that the font lacks are passed over.
pub spec fn canvas_of(font: Font, letters: [Char]) -> Canvas {
  claim result.is_even() and result.rows.size == font.height

  last = letters.last()
    else return Canvas { rows: range_list(0, font.height).map(_ => []), length: 0, last_width: 0 }

  before = canvas_of(font, letters[..letters.size - 1])
  if font.glyphs.get(last) is some(glyph) { before.with_glyph(glyph, font.layout) } else { before }
}

// Whether a wording is spelled as readings are. A small letter that's drawn like its capital is
// written as the capital, and there's no space at either end, nor one that takes no room.
pub spec fn is_spelled_as_read(font: Font, letters: [Char]) -> Bool {
  letters.size > 0
    and letters[0] != ' '
    and letters[letters.size - 1] != ' '
    and every at, letter in letters {
      font.read_as(letter) == letter
        and (letter != ' '
          or canvas_of(font, letters[..at + 1]).length > canvas_of(font, letters[..at]).length)
    }
}

pub spec fn Canvas.is_even(self) -> Bool {
  @length >= 0 and every row in @rows { row.size == @length }
}

pub spec fn Canvas.with_glyph(self, glyph: Glyph, layout: Layout) -> Canvas {
  require glyph.rows.size == @rows.size

  start = @length - @overlap(glyph, layout)
  rows =
    range_list(0, @rows.size).map(at => overlaid(@rows[at], glyph.rows[at].cells, start, layout))
  Canvas { rows, length: start + glyph.width, last_width: glyph.width }
}

// How many columns the glyph moves left. That's as far as every row lets it, up to its own width.
pub spec fn Canvas.overlap(self, glyph: Glyph, layout: Layout) -> Int {
  require glyph.rows.size == @rows.size

  if layout is :apart { 0 } else { @least_room(glyph, layout, @rows.size) }
}

// The same, going by the first `count` rows.
pub spec fn Canvas.least_room(self, glyph: Glyph, layout: Layout, count: Int) -> Int {
  require 0 <= count <= @rows.size, glyph.rows.size == @rows.size
  claim 0 <= result <= glyph.width
  claim every at in 0..count { result <= @room(glyph, layout, at) }

  if count == 0 { return glyph.width }
  min(@least_room(glyph, layout, count - 1), @room(glyph, layout, count - 1))
}

// How far one row lets the glyph move: until their strokes touch, and a column more if they merge.
pub spec fn Canvas.room(self, glyph: Glyph, layout: Layout, at: Int) -> Int {
  require 0 <= at < @rows.size, glyph.rows.size == @rows.size

  (row, next) = (@rows[at], glyph.rows[at])
  end = end_of(row)
  merges = @last_width > 1
    and glyph.width > 1
    and end > 0
    and next.end > 0
    and layout.merge(row[end - 1], next.cells[next.lead]) is not none
  row.size - end + next.lead + if merges { 1 } else { 0 }
}

// The column after a row's last stroke or hard blank.
pub spec fn end_of(row: [Char]) -> Int {
  claim 0 <= result <= row.size and (result == 0 or row[result - 1] != ' ')
  claim every column in result..row.size { row[column] == ' ' }

  (row.find_last_where(cell => cell != ' ') else -1) + 1
}

// The row, with a glyph's cells put down from the column `start` on.
pub spec fn overlaid(row: [Char], cells: [Char], start: Int, layout: Layout) -> [Char] {
  claim result.size == max(start + cells.size, 0)
  claim every column, cell in result {
    cell == joined(sign_at(row, column), sign_at(cells, column - start), layout)
  }

  range_list(0, start + cells.size)
    .map(column => joined(sign_at(row, column), sign_at(cells, column - start), layout))
}

pub spec fn joined(under: Char, over: Char, layout: Layout) -> Char {
  if over == ' ' { return under }
  if under == ' ' { over } else { layout.merge(under, over) else over }
}

pub spec fn shown(cell: Char) -> Char {
  if cell == hard_blank { ' ' } else { cell }
}

// Whether the canvas has just the picture's strokes, after `margin` blank columns.
pub spec fn Canvas.shows(self, strokes: Picture, margin: Int) -> Bool {
  margin >= 0 and strokes.rows.size == @rows.size and every at, row in @rows {
    wanted = strokes.rows[at]
    (wanted.size == 0 or margin + wanted.size <= end_of(row))
      and every column, cell in row { shown(cell) == sign_at(wanted, column - margin) }
  }
}

// Whether the canvas agrees with the picture in all the cells that no later letter could put right.
// Those are the margin, and all before a row's last stroke.
pub spec fn Canvas.may_lead_to(self, strokes: Picture, margin: Int) -> Bool {
  strokes.rows.size == @rows.size
    and every at, row in @rows { is_right_so_far(row, strokes.rows[at], margin) }
}

pub spec fn is_right_so_far(row: [Char], wanted: [Char], margin: Int) -> Bool {
  every column, cell in row {
    if column < margin or column < end_of(row) - 1 {
      shown(cell) == sign_at(wanted, column - margin)
    }
  }
}

// Whether `after` is a row with a glyph's row put down at `start`, no further left than the row's
// last stroke.
pub spec fn is_continued(
  after: [Char],
  row: [Char],
  next: Row,
  start: Int,
  layout: Layout,
) -> Bool {
  after == overlaid(row, next.cells, start, layout)
    and after.size >= row.size
    and if next.end == 0 {
      end_of(after) == end_of(row)
    } else {
      start + next.lead >= max(end_of(row) - 1, 0) and end_of(after) == start + next.end
    }
}
