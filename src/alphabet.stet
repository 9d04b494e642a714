// What the searches need to know about a font, worked out once.
import ./font { Font, Glyph }
import ./merging { is_visible }
import ./word { is_word_letter }

pub type Alphabet {
  pub readonly font: Font,
  pub readonly glyphs: List<Glyph>,  // the letters that a reading may have
  pub readonly max_width: Size,
  pub readonly max_lead: Size,      // the most blank columns that any of them begins with
  pub readonly least_strokes: Int,  // the fewest that a letter or a digit has
  strokes: Set<Char>,
  draws_ascii: List<Bool>,  // for each ASCII code, which is quicker than the set
}
  // No letter is left out, unless it's read as another.
  claim every letter, glyph in @font.glyphs {
    @font.read_as(letter) != letter or @glyphs.has(glyph)
  }
  claim every glyph in @glyphs {
    glyph.rows.size == @font.height
      and glyph.width <= @max_width
      and (glyph.letter == ' ' or has_stroke_by(glyph, @max_lead))
  }

// Whether the glyph has a stroke in this column or an earlier one.
pub spec fn has_stroke_by(glyph: Glyph, column: Int) -> Bool {
  any row in glyph.rows {
    any at, cell in row.cells { at <= column and is_visible(cell) }
  }
}

pub fn Alphabet.new(take font: Font) -> Alphabet {
  claim identical(result.font, font)

  glyphs = font.glyphs.values().filter(glyph => font.read_as(glyph.letter) == glyph.letter)
  var own = Set<Char>()
  for glyph in glyphs {
    for row in glyph.rows { own.extend(row.cells.filter(cell => is_visible(cell))) }
  }

  var strokes = copy own
  strokes.add(' ')
  for left in own {
    for right in own {
      if font.layout.merge(left, right) is some(merged) { strokes.add(merged) }
    }
  }

  max_width = glyphs.map(glyph => glyph.width).max() else 0
  max_lead = glyphs.filter_map(glyph => lead_of(glyph)).max() else 0
  least_strokes = glyphs
      .filter(glyph => is_word_letter(glyph.letter))
      .map(glyph => glyph.rows.sum(row => row.cells.count(cell => is_visible(cell))))
      .min()
    else 0
  draws_ascii = List.filled_by(128, code => strokes.has(Char(u8(code))))
  Alphabet { font, glyphs, max_width, max_lead, least_strokes, strokes, draws_ascii }
}

fn lead_of(glyph: Glyph) -> Size? {
  claim if glyph.letter != ' ' { result is some(lead) and has_stroke_by(glyph, lead) }

  glyph.rows.filter_map(row => row.cells.find_where(cell => is_visible(cell))).min()
}

// Whether a banner in this font can have this character in it.
pub fn Alphabet.may_draw(self, cell: Char) -> Bool {
  copy @draws_ascii.get(Int(cell)) else @strokes.has(cell)
}

pub fn Alphabet.has_foreign(self, signs: [Char]) -> Bool { signs.any(sign => not @may_draw(sign)) }
