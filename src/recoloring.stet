// Works out the marks of a line that's added to a banner whose rows have colors of their own.
import ./colors { Color }
import ./palette { Palette }
import ./picture { stroke_end }
import ./place { Place }
import ./script { Line }

// The columns `start..end` of an old line.
pub data Part { line: Int, start: Size, end: Size }

pub data Recolored { left: List<Part>, right: List<Part> }

// The line begins with `model`'s mark and the colors of the line `above`. It ends with the mark of
// that line, and only the colors that all lines end with.
pub fn added(lines: [Line], place: Place, model: Int, above: Int) -> Recolored {
  (line, marks, own) = (lines[above], place.frame_of(above), place.frame_of(model))
  var left: List<Part> = [Part { line: model, start: 0, end: own.left }]
  if model != above {
    left = without(left[0], palette.opening(lines[model], own))
      + palette.opening(line, marks)
        .map(color => Part { line: above, start: color.start, end: color.end })
  }

  all = Palette(lines[place.top..place.bottom], place.split())
  dropped =
    palette.closing(line, marks).filter(color => not all.shared.has(color.text_in(line.signs)))
  var right = without(
    Part { line: above, start: line.signs.size - marks.right, end: line.signs.size },
    dropped,
  )

  // No line shows blanks at its end.
  while right.last() is some(last) and stroke_end(line.signs[last.start..last.end]) == 0 {
    _ = right.pop()
  }

  if edit right.last() is some(last) { last.end = stroke_end(line.signs[..last.end]) }
  Recolored { left, right }
}

fn without(whole: Part, colors: [Color]) -> List<Part> {
  var parts = List<Part>(), rest = whole
  for color in colors {
    parts.push(Part { ..rest, end: color.start })
    rest.start = color.end
  }

  parts + [rest]
}

pub fn signs_of(parts: [Part], lines: [Line]) -> List<Char> {
  parts.flat_map(part => copy lines[part.line].signs[part.start..part.end])
}
