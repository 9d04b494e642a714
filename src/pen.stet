// Traces letters over a picture, counting the cells where they differ from it.
//
// A new letter can only merge with the last stroke of each row, and never lands to the left of it.
// So all that's before those strokes is settled, and they're all that a pen has to remember. Two
// wordings that leave the same pen go on alike, which is what keeps a search small.
part proofs/pen

import ./canvas { Canvas, end_of, joined, shown }
import ./font { Glyph, Row }
import ./merging { Layout, is_visible }
import ./picture { Picture, cell_at, sign_at }

// The last stroke or hard blank of a row, and the column after it. Until there's one, it's a space.
data Tip { cell: Char, end: Int }

// `length` is the column after the last letter. Columns are the picture's.
pub type Pen { pub readonly length: Int, tips: List<Tip>, may_merge: Bool }

// Whether this is the pen that drawing the canvas leaves, when the picture begins after `margin`
// columns.
pub spec fn Pen.follows(self, drawn: Canvas, margin: Int) -> Bool {
  drawn.is_even()
    and @length == drawn.length - margin
    and @may_merge == (drawn.last_width > 1)
    and @tips.size == drawn.rows.size
    and every at, tip in @tips { tip.is_end_of(drawn.rows[at], margin) }
}

spec fn Tip.is_end_of(self, row: [Char], margin: Int) -> Bool {
  @end == end_of(row) - margin and @cell == sign_at(row, end_of(row) - 1)
}

pub fn Pen.new(column: Int, height: Size) -> Pen {
  claim every drawn: Canvas {
    if drawn.is_even()
        and drawn.length == 0
        and drawn.last_width == 0
        and drawn.rows.size == height {
      result.follows(drawn, -column)
    }
  }

  Pen {
    length: column,
    tips: List.filled(height, Tip { cell: ' ', end: column }),
    may_merge: false,
  }
}

// Adds a letter, and returns the new pen and how many of the cells that it settles are wrong.
// Returns none if that's more than `max_misses`.
pub fn Pen.trace(
  self,
  glyph: Glyph,
  layout: Layout,
  target: Picture,
  max_misses: Int,
) -> (Pen, Int)? {
  // It keeps up with the drawing, and gives up on no letter that may still lead to the picture.
  claim every drawn: Canvas {
    every margin: Size {
      if @follows(drawn, margin) and glyph.rows.size == drawn.rows.size {
        longer = drawn.with_glyph(glyph, layout)
        match result {
          some((next, _)) => next.follows(longer, margin)
          none => max_misses < 0 or not longer.may_lead_to(target, margin)
        }
      }
    }
  }

  start = @length - @overlap(glyph, layout)
  spec fits = @fits(glyph, start, layout, target)
  prove every drawn: Canvas {
    every margin: Size {
      if @follows(drawn, margin)
          and glyph.rows.size == drawn.rows.size
          and drawn.with_glyph(glyph, layout).may_lead_to(target, margin) {
        fits
      }
    }
  } by {
    fits_if_right(self, drawn, margin, glyph, layout, target)
  }

  var misses = 0
  for at, row in glyph.rows {
    if row.end == 0 { continue }
    wanted = target.rows[at]
    if start + row.lead >= @tips[at].end { misses += @tips[at].misses_to(start + row.lead, wanted) }
    for offset in row.lead..row.end - 1 {
      invariant if fits { misses == 0 }

      misses += miss(@tips[at].cover(row, offset, start, layout), wanted, start + offset)
      if misses > max_misses { return none }
    }
  }

  if misses > max_misses { return none }
  var tips = copy @tips
  for at, row in glyph.rows {
    invariant every other, tip in tips {
      if other < at {
        @tips[other].moves_to(tip, glyph.rows[other], start, layout)
      } else {
        tip == @tips[other]
      }
    }

    if row.end == 0 { continue }
    tips[at] = Tip { cell: @tips[at].cover(row, row.end - 1, start, layout), end: start + row.end }
  }

  prove every drawn: Canvas {
    every margin: Size {
      if @follows(drawn, margin) and glyph.rows.size == drawn.rows.size {
        every at, tip in tips {
          tip.is_end_of(drawn.with_glyph(glyph, layout).rows[at], margin)
        }
      }
    }
  } by {
    tips_keep_up(self, drawn, margin, glyph, layout, tips)
  }

  (Pen { length: start + glyph.width, tips, may_merge: glyph.width > 1 }, misses)
}

fn Pen.overlap(self, glyph: Glyph, layout: Layout) -> Int {
  claim every drawn: Canvas {
    every margin: Size {
      if @follows(drawn, margin) and glyph.rows.size == drawn.rows.size {
        result == drawn.overlap(glyph, layout)
      }
    }
  }

  if layout is :apart { return 0 }
  var overlap: Int = glyph.width
  for at, row in glyph.rows {
    invariant every drawn: Canvas {
      every margin: Size {
        if @follows(drawn, margin) and glyph.rows.size == drawn.rows.size {
          overlap == drawn.least_room(glyph, layout, at)
        }
      }
    }

    tip = @tips[at]
    room = @length - tip.end + row.lead
    if room >= overlap { continue }
    merges = @may_merge
      and glyph.width > 1
      and tip.cell != ' '
      and layout.merge(tip.cell, row.cells[row.lead]) is not none
    overlap = if merges { room + 1 } else { room }
  }

  overlap
}

// Returns how many unsettled cells before `column` are wrong as they stand.
pub fn Pen.misses_before(self, column: Int, target: Picture) -> Int {
  claim if every at, tip in @tips {
    at < target.rows.size and tip.is_right_to(column, target.rows[at])
  } {
    result == 0
  }

  var misses = 0
  for at, tip in @tips {
    if tip.end <= column { misses += tip.misses_to(column, target.rows[at]) }
  }

  misses
}

// Returns how many more cells are wrong if the wording ends here.
pub fn Pen.misses_at_end(self, target: Picture) -> Int {
  @misses_before(max(@length, target.width()), target)
}

// Whether nothing more is wrong if the wording ends here. It doesn't scan the rest of the picture.
pub fn Pen.completes(self, target: Picture) -> Bool {
  claim every drawn: Canvas {
    every margin: Size {
      if @follows(drawn, margin) and drawn.shows(target, margin) { result }
    }
  }

  for at, tip in @tips {
    if tip.end < target.rows[at].size and not target.rows[at].is_empty() { return false }
  }

  @misses_at_end(target) == 0
}

// Counts the misses at this tip, and in the blanks from there up to `column`.
fn Tip.misses_to(self, column: Int, wanted: [Char]) -> Int {
  claim if @is_right_to(column, wanted) { result == 0 }

  var misses = if @cell == ' ' { 0 } else { miss(@cell, wanted, @end - 1) }
  for blank in @end..min(column, wanted.size) { misses += miss(' ', wanted, blank) }
  misses
}

// Returns what a cell of the row becomes, when the row is put down at the column `start`.
fn Tip.cover(self, row: Row, offset: Int, start: Int, layout: Layout) -> Char {
  claim result == @covered(row, offset, start, layout)

  if start + offset >= @end { return row.cells[offset] }
  layout.merge(@cell, row.cells[offset]) else panic("only strokes that merge are overlapped")
}

fn miss(cell: Char, wanted: [Char], column: Int) -> Int {
  shown = if is_visible(cell) { cell } else { ' ' }
  if shown == cell_at(wanted, column) { 0 } else { 1 }
}
