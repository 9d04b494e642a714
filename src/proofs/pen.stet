part of pen

// Whether the tip agrees with the picture's row, and so do the blanks from there up to `column`.
spec fn Tip.is_right_to(self, column: Int, wanted: [Char]) -> Bool {
  (@cell == ' ' or shown(@cell) == sign_at(wanted, @end - 1))
    and every blank in @end..column { sign_at(wanted, blank) == ' ' }
}

spec fn Tip.covered(self, row: Row, offset: Int, start: Int, layout: Layout) -> Char {
  joined(if start + offset >= @end { ' ' } else { @cell }, sign_at(row.cells, offset), layout)
}

// Whether the glyph, put down at `start`, settles no cell wrongly.
spec fn Pen.fits(self, glyph: Glyph, start: Int, layout: Layout, target: Picture) -> Bool {
  glyph.rows.size == @tips.size == target.rows.size and every at, row in glyph.rows {
    row.end == 0 or @tips[at].fits(row, start, layout, target.rows[at])
  }
}

spec fn Tip.fits(self, row: Row, start: Int, layout: Layout, wanted: [Char]) -> Bool {
  (start + row.lead < @end or @is_right_to(start + row.lead, wanted))
    and every offset in row.lead..row.end - 1 {
      shown(@covered(row, offset, start, layout)) == sign_at(wanted, start + offset)
    }
}

spec fn Tip.moves_to(self, next: Tip, row: Row, start: Int, layout: Layout) -> Bool {
  if row.end == 0 { return next == self }
  next.cell == @covered(row, row.end - 1, start, layout) and next.end == start + row.end
}

proof fn fits_if_right(
  pen: Pen,
  drawn: Canvas,
  margin: Int,
  glyph: Glyph,
  layout: Layout,
  target: Picture,
) {
  require pen.follows(drawn, margin), glyph.rows.size == drawn.rows.size
  require drawn.with_glyph(glyph, layout).may_lead_to(target, margin)
  claim pen.fits(glyph, pen.length - drawn.overlap(glyph, layout), layout, target)

  start = drawn.length - drawn.overlap(glyph, layout)
  prove every at, row in glyph.rows {
    if row.end > 0 {
      pen.tips[at].fits(row, start - margin, layout, target.rows[at])
    }
  } by {
    row_fits(pen.tips[at], drawn.rows[at], margin, row, start, layout, target.rows[at])
  }
}

proof fn row_fits(
  tip: Tip,
  row: [Char],
  margin: Int,
  next: Row,
  start: Int,
  layout: Layout,
  wanted: [Char],
) {
  require tip.is_end_of(row, margin), next.end > 0
  require canvas.is_continued(
    canvas.overlaid(row, next.cells, start, layout),
    row,
    next,
    start,
    layout,
  )
  require canvas.is_right_so_far(canvas.overlaid(row, next.cells, start, layout), wanted, margin)
  claim tip.fits(next, start - margin, layout, wanted)
}

proof fn tips_keep_up(
  pen: Pen,
  drawn: Canvas,
  margin: Int,
  glyph: Glyph,
  layout: Layout,
  tips: [Tip],
) {
  require pen.follows(drawn, margin),
    glyph.rows.size == drawn.rows.size,
    tips.size == drawn.rows.size
  require every at, tip in tips {
    pen.tips[at].moves_to(tip, glyph.rows[at], pen.length - drawn.overlap(glyph, layout), layout)
  }

  claim every at, tip in tips {
    tip.is_end_of(drawn.with_glyph(glyph, layout).rows[at], margin)
  }
}
