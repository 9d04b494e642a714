part of canvas

// A letter only ever continues each row. That's what lets a pen forget the rest.
pub proof fn Canvas.continues_row(self, glyph: Glyph, layout: Layout, at: Int) {
  require @is_even(), glyph.rows.size == @rows.size, 0 <= at < @rows.size
  claim is_continued(
    @with_glyph(glyph, layout).rows[at],
    @rows[at],
    glyph.rows[at],
    @length - @overlap(glyph, layout),
    layout,
  )
}

// If a wording may lead to a picture, then so may each of its beginnings, which is no wider.
pub proof fn beginning_may_lead_to(
  font: Font,
  letters: [Char],
  count: Int,
  strokes: Picture,
  margin: Int,
) {
  require 0 <= count <= letters.size, canvas_of(font, letters).may_lead_to(strokes, margin)
  claim canvas_of(font, letters[..count]).may_lead_to(strokes, margin)
  claim canvas_of(font, letters[..count]).length <= canvas_of(font, letters).length
  decreases letters.size

  if count < letters.size {
    shorter = letters[..letters.size - 1]
    if font.glyphs.get(letters[letters.size - 1]) is some(glyph) {
      no_letter_mends(canvas_of(font, shorter), glyph, font.layout, strokes, margin)
    }

    beginning_may_lead_to(font, shorter, count, strokes, margin)
  }
}

proof fn no_letter_mends(
  drawn: Canvas,
  glyph: Glyph,
  layout: Layout,
  strokes: Picture,
  margin: Int,
) {
  require drawn.is_even(), glyph.rows.size == drawn.rows.size
  require drawn.with_glyph(glyph, layout).may_lead_to(strokes, margin)
  claim drawn.may_lead_to(strokes, margin)
}

// A glyph's stroke can't be rubbed out, so it has to lie within the picture.
pub proof fn stroke_is_within(
  drawn: Canvas,
  glyph: Glyph,
  layout: Layout,
  at: Int,
  offset: Int,
  strokes: Picture,
  margin: Int,
) {
  require drawn.is_even(), glyph.rows.size == drawn.rows.size
  require 0 <= at < glyph.rows.size,
    0 <= offset < glyph.width,
    is_visible(glyph.rows[at].cells[offset])

  spec longer = drawn.with_glyph(glyph, layout)
  spec column = longer.length - glyph.width + offset
  claim if longer.may_lead_to(strokes, margin) { column >= margin }
  claim if longer.shows(strokes, margin) { column - margin < strokes.rows[at].size }

  drawn.continues_row(glyph, layout, at)
}
