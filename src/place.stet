// Where a banner stands in a script.
import ./frame { Frame, has_strokes }
import ./picture { Picture, indent }
import ./script { Line }

// The lines `top..bottom` show the font's rows from `first_row` on. The other rows are blank, since
// people often delete those. `picture` has them all.
pub data Place { top: Int, bottom: Int, first_row: Int, frame: Frame, picture: Picture }

// Whether the picture is all that the place's lines have between their marks, from `column` on.
pub spec fn Place.is_cut_at(self, lines: [Line], column: Int) -> Bool {
  0 <= @top <= @bottom <= lines.size
    and 0 <= @first_row <= @picture.rows.size - (@bottom - @top)
    and every at, row in @picture.rows {
      line = @top + at - @first_row
      if @top <= line < @bottom {
        has_strokes(lines[line].signs, row, @frame, column)
      } else {
        row.size == 0
      }
    }
}

pub spec fn Place.is_cut_from(self, lines: [Line]) -> Bool {
  any column: Size { @is_cut_at(lines, column) }
}

// Returns a place for each way that the strokes in the lines `top..bottom` fit the font's rows. It
// has only the lines from the first stroke to the last.
pub fn candidates(lines: [Line], top: Int, bottom: Int, frame: Frame, height: Size) -> List<Place> {
  claim every place in result { top <= place.top < place.bottom <= bottom }
  claim every place in result { place.is_cut_from(lines) }

  bodies = lines[top..bottom].map(line => frame.body(line))
  first = bodies.find_where(body => has_stroke(body)) else return []
  last = bodies.find_last_where(body => has_stroke(body)) else return []
  rows = bodies[first..last + 1]

  // A single row, such as a line of dashes, would read as something in too many fonts.
  if rows.size < 2 { return [] }
  List.filled_by(height - rows.size + 1, first_row => {
    var padded = List.filled(first_row, List<Char>()) + rows
    padded.grow_to(height, [])
    place = Place {
      top: top + first,
      bottom: top + last + 1,
      first_row,
      frame,
      picture: Picture(padded),
    }

    prove padded[first_row] == rows[0] and indent(padded) >= frame.left
    prove place.is_cut_at(lines, indent(padded))
    place
  })
}

fn has_stroke(body: [Char]) -> Bool { body.any(sign => sign != ' ') }

pub fn Place.size(self) -> Int { @bottom - @top }

// Whether the file has the lines `top..bottom`, and no banner has any of them yet.
pub spec fn are_free(is_taken: [Bool], top: Int, bottom: Int) -> Bool {
  every at in top..bottom { 0 <= at < is_taken.size and not is_taken[at] }
}

// Whether this place has all of the other's lines, and only free ones besides.
pub spec fn Place.is_around(self, other: Place, is_taken: [Bool]) -> Bool {
  @top <= other.top
    and other.bottom <= @bottom
    and are_free(is_taken, @top, other.top)
    and are_free(is_taken, other.bottom, @bottom)
}

// Takes in the empty lines above and below that stand for the font's blank rows.
pub fn Place.grow(edit self, lines: [Line], is_taken: [Bool]) {
  claim @top <= old @top and @bottom >= old @bottom and @picture == old @picture
  claim are_free(is_taken, @top, old @top) and are_free(is_taken, old @bottom, @bottom)
  claim every column: Size {
    if (old self).is_cut_at(lines, column) { @is_cut_at(lines, column) }
  }

  model = lines[@bottom - 1]
  while @first_row > 0
      and @top > 0
      and not is_taken[@top - 1]
      and @frame.is_empty_row(lines[@top - 1], model) {
    @top -= 1
    @first_row -= 1
  }

  while @first_row + @size() < @picture.rows.size
      and @bottom < lines.size
      and not is_taken[@bottom]
      and @frame.is_empty_row(lines[@bottom], model) {
    @bottom += 1
  }
}

pub spec fn Place.has_stroke_in(self, lines: [Line]) -> Bool {
  any at, line in lines {
    @top <= at < @bottom
      and any column in @frame.left..line.signs.size - @frame.right { line.signs[column] != ' ' }
  }
}

// Returns the column of the leftmost stroke.
pub fn Place.column(self, lines: [Line]) -> Size {
  claim if @has_stroke_in(lines) { result >= @frame.left }

  indent(lines[@top..@bottom].map(line => @frame.body(line)))
}

// Returns the first line that has a stroke.
pub fn Place.first_line(self) -> Int {
  row = @picture.rows.find_where(row => not row.is_empty()) else panic("a banner has strokes")
  @top + row - @first_row
}
