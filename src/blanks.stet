// Tells whether a line next to a banner is one of its blank rows. Such a row has only blanks in the
// lettering's columns.
import ./alphabet { Alphabet }
import ./captions
import ./enclosure
import ./ends { Side }
import ./frame { Frame, Trim }
import ./logos
import ./picture { stroke_end }
import ./place { Place }
import ./script { Line }

// Returns the line's trim, if it's a blank row with the marks of the others.
pub fn usual_row(lines: [Line], side: Side, place: Place, alphabet: Alphabet) -> Trim? {
  (line, model) = (lines[side.beyond(place)], lines[side.outermost(place)])
  if not place.marks.middle.encloses(
    line,
    lines[if place.marks.last is none { place.bottom - 1 } else { place.top }],
  ) {
    return none
  }

  trim = try trim_in(line, place.marks.middle, lines, place, alphabet)
  if trim == Trim {} or enclosure.is_shared(line, model, side) { trim } else { none }
}

// Returns the line's frame and trim, if it's a blank row that differs outside a shell's quotes.
pub fn odd_row(lines: [Line], side: Side, place: Place, alphabet: Alphabet) -> (Frame, Trim)? {
  (line, model) = (lines[side.beyond(place)], lines[side.outermost(place)])
  marks = try ends.blank_row(line, model, place.marks.middle, side, place, own => {
    trim_in(line, own, lines, place, alphabet) is not none
  })

  (marks, try trim_in(line, marks, lines, place, alphabet))
}

fn trim_in(line: Line, marks: Frame, lines: [Line], place: Place, alphabet: Alphabet) -> Trim? {
  row = marks.between(line)
  var trim = Trim {}
  if place.has_logo() {
    trim.logo = stroke_end(row.first_items(place.indent - logos.gap))
  }

  if captions.start_in(row, place.right_edge(), alphabet) is some(start) {
    trim.caption = row.size - start
  }

  if not trim.within(marks).is_blank(line) { return none }
  if trim == Trim {} or enclosure.holds(line, marks, trim, lines[place.first_line()].string) {
    trim
  } else {
    none
  }
}
