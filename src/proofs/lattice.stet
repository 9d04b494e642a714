part of lattice

// Whether the queue begins with a pen for each margin below `count`, before any letter.
spec fn has_first_pens(queued: [(Int, Pen)], font: Font, count: Int) -> Bool {
  count <= queued.size and every margin in 0..count {
    queued[margin].0 == start and queued[margin].1.follows(canvas_of(font, []), margin)
  }
}

// Whether every letter has been tried after each of these pens.
spec fn are_explored(
  pens: [(Int, Pen)],
  steps: [List<Step>],
  queued: [(Int, Pen)],
  alphabet: Alphabet,
  target: Picture,
  horizon: Int,
) -> Bool {
  every item in pens {
    every glyph in alphabet.glyphs {
      is_tried(glyph, item.0, item.1, steps, queued, alphabet, target, horizon)
    }
  }
}

// Whether `node` has its steps for the glyph, if it may follow that node's pen.
spec fn is_tried(
  glyph: Glyph,
  node: Int,
  here: Pen,
  steps: [List<Step>],
  queued: [(Int, Pen)],
  alphabet: Alphabet,
  target: Picture,
  horizon: Int,
) -> Bool {
  is_space = glyph.letter == ' '
  if is_space and node == start { return true }
  here.trace(glyph, alphabet.font.layout, target, 0) returns _
    and if here.trace(glyph, alphabet.font.layout, target, 0) is some((next, _))
        and next.length <= horizon
        and not (is_space and next == here) {
          0 <= node < steps.size
            and (any step in steps[node] {
              step.letter == glyph.letter and step.to > finish and queued.has((step.to, next))
            })
            and (is_space
              or (next.completes(target) returns _
                and (not next.completes(target)
                  or steps[node].has(Step { letter: glyph.letter, to: finish }))))
        }
}

// Whether these letters are all in the font, and give the picture after this margin.
spec fn is_drawing(font: Font, letters: [Char], target: Picture, margin: Int) -> Bool {
  is_spelled_as_read(font, letters)
    and (every letter in letters { font.glyphs.has(letter) })
    and canvas_of(font, letters).shows(target, margin)
}

proof fn reading_has_path(
  wording: Str,
  steps: [List<Step>],
  queued: [(Int, Pen)],
  alphabet: Alphabet,
  target: Picture,
  horizon: Int,
) {
  require is_reading(alphabet.font, wording, target)
  require has_first_pens(queued, alphabet.font, alphabet.max_lead + 1)
  require are_explored(queued, steps, queued, alphabet, target, horizon)
  require every row in target.rows { row.size + alphabet.max_width <= horizon }
  claim has_path(steps, start, wording.char_list())

  (font, letters) = (alphabet.font, wording.char_list())
  prove every margin: Size {
    if canvas_of(font, letters).shows(target, margin) { has_path(steps, start, letters) }
  } by {
    margin_is_tried(letters, alphabet, target, margin)
    ends_by_horizon(letters, alphabet, target, margin, horizon)
    rest_has_path(
      letters,
      0,
      start,
      queued[margin].1,
      steps,
      queued,
      alphabet,
      target,
      margin,
      horizon,
    )
  }
}

// The first letter has a stroke in its first few columns, and the margin has none.
proof fn margin_is_tried(letters: [Char], alphabet: Alphabet, target: Picture, margin: Int) {
  require is_drawing(alphabet.font, letters, target, margin)
  claim margin <= alphabet.max_lead

  font = alphabet.font
  (blank, glyph) = (canvas_of(font, []), font.glyphs[letters[0]])
  canvas.beginning_may_lead_to(font, letters, 1, target, margin)
  prove every at, row in glyph.rows {
    every offset, cell in row.cells {
      if is_visible(cell) { margin <= offset }
    }
  } by {
    canvas.stroke_is_within(blank, glyph, font.layout, at, offset, target, margin)
  }
}

// The last letter has a stroke, which lies within the picture.
proof fn ends_by_horizon(
  letters: [Char],
  alphabet: Alphabet,
  target: Picture,
  margin: Int,
  horizon: Int,
) {
  require is_drawing(alphabet.font, letters, target, margin)
  require every row in target.rows { row.size + alphabet.max_width <= horizon }
  claim canvas_of(alphabet.font, letters).length - margin <= horizon

  font = alphabet.font
  (before, glyph) =
    (canvas_of(font, letters[..letters.size - 1]), font.glyphs[letters[letters.size - 1]])
  prove every at, row in glyph.rows {
    every offset, cell in row.cells {
      if is_visible(cell) { canvas_of(font, letters).length - margin <= horizon }
    }
  } by {
    canvas.stroke_is_within(before, glyph, font.layout, at, offset, target, margin)
  }
}

// From the pen that its first `count` letters leave, the rest of a reading leads to the finish.
proof fn rest_has_path(
  letters: [Char],
  count: Int,
  node: Int,
  here: Pen,
  steps: [List<Step>],
  queued: [(Int, Pen)],
  alphabet: Alphabet,
  target: Picture,
  margin: Size,
  horizon: Int,
) {
  require is_drawing(alphabet.font, letters, target, margin), 0 <= count < letters.size
  require canvas_of(alphabet.font, letters).length - margin <= horizon
  require are_explored(queued, steps, queued, alphabet, target, horizon)
  require queued.has((node, here)), count == 0 or node != start
  require here.follows(canvas_of(alphabet.font, letters[..count]), margin)
  claim has_path(steps, node, letters[count..])
  decreases letters.size - count

  font = alphabet.font
  glyph = font.glyphs[letters[count]]
  canvas.beginning_may_lead_to(font, letters, count + 1, target, margin)
  prove is_tried(glyph, node, here, steps, queued, alphabet, target, horizon)
  traced = here.trace(glyph, font.layout, target, 0)
  if traced is some((next, _)) {
    if count + 1 < letters.size {
      prove every step in steps[node] {
        if step.to > finish and queued.has((step.to, next)) {
          has_path(steps, step.to, letters[count + 1..])
        }
      } by {
        rest_has_path(
          letters,
          count + 1,
          step.to,
          next,
          steps,
          queued,
          alphabet,
          target,
          margin,
          horizon,
        )
      }
    }
  }
}

spec fn is_source_of(node: Int, leaving: [Step], sources: [List<Int>]) -> Bool {
  every step in leaving { 0 <= step.to < sources.size and sources[step.to].has(node) }
}

spec fn has_sources(distances: Map<Int, Int>, node: Int, sources: [List<Int>]) -> Bool {
  0 <= node < sources.size and every source in sources[node] { distances.has(source) }
}

spec fn has_live_steps(kept: [Step], leaving: [Step], distances: Map<Int, Int>) -> Bool {
  every step in leaving {
    if distances.has(step.to) { kept.has(step) }
  }
}

// Whether the finish has a distance, and so has each node with a step to one that has.
spec fn has_live_nodes(distances: Map<Int, Int>, steps: [List<Step>]) -> Bool {
  distances.has(finish) and every node, leaving in steps {
    every step in leaving {
      if distances.has(step.to) { distances.has(node) }
    }
  }
}

proof fn path_is_alive(steps: [List<Step>], distances: Map<Int, Int>, node: Int, letters: [Char]) {
  require has_live_nodes(distances, steps), has_path(steps, node, letters)
  claim distances.has(node)
  decreases letters.size

  if letters.size > 0 {
    prove every step in steps[node] {
      if has_path(steps, step.to, letters[1..]) { distances.has(step.to) }
    } by {
      path_is_alive(steps, distances, step.to, letters[1..])
    }
  }
}

proof fn path_is_kept(
  steps: [List<Step>],
  kept: [List<Step>],
  distances: Map<Int, Int>,
  node: Int,
  letters: [Char],
) {
  require has_live_nodes(distances, steps), has_path(steps, node, letters), kept.size == steps.size
  require every at, leaving in steps { has_live_steps(kept[at], leaving, distances) }
  claim has_path(kept, node, letters)
  decreases letters.size

  if letters.size > 0 {
    prove every step in steps[node] {
      if has_path(steps, step.to, letters[1..]) {
        kept[node].has(step) and has_path(kept, step.to, letters[1..])
      }
    } by {
      path_is_alive(steps, distances, step.to, letters[1..])
      path_is_kept(steps, kept, distances, step.to, letters[1..])
    }
  }
}

spec fn Stem.leads_to(self, letters: [Char], steps: [List<Step>]) -> Bool {
  @letters.is_prefix_of(letters) and has_path(steps, @node, letters[@letters.size..])
}
