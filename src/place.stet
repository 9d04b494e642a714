// Where a banner stands in a script.
import ./alphabet { Alphabet }
import ./blanks
import ./frame { Frame, Marks, Trim, has_strokes }
import ./picture { Picture }
import ./script { Line }
import ./splitting { Split }

// The lines `top..bottom` show the font's rows from `first_row` on. The other rows are blank, since
// people often delete those. `picture` has them all, and begins `indent` columns after the marks.
// `trims` also has one for each of the font's rows.
pub data Place {
  top: Int,
  bottom: Int,
  first_row: Int,
  marks: Marks,
  trims: List<Trim>,
  indent: Size,
  picture: Picture,
}

pub fn Place.frame_of(self, line: Int) -> Frame {
  @trim_of(line).colored else @marks.of(line - @top, @bottom - @top)
}

// Returns the frame that columns are counted by: the usual marks, with the second line's colors.
pub fn Place.usual_frame(self) -> Frame { @trim_of(@top + 1).colored else @marks.middle }

pub fn Place.split(self) -> Split {
  Split { marks: @marks, trims: copy @trims[@first_row..][..@size()] }
}

pub fn Place.trim_of(self, line: Int) -> Trim { @trims[line - @top + @first_row] }

// Returns the line that has this row of the font, unless the row was deleted.
pub fn Place.line_of(self, row: Int) -> Int { @top + row - @first_row }

// Whether its lines differ in their colors. Those that they all have are just marks.
pub fn Place.has_colors(self) -> Bool { @trims.any(trim => trim.colored is not none) }

pub fn Place.has_logo(self) -> Bool { @trims.any(trim => trim.logo > 0) }

pub fn Place.has_captions(self) -> Bool { @trims.any(trim => trim.caption > 0) }

// Returns what each of its lines has between its marks.
pub fn Place.rows_in(self, lines: [Line]) -> List<List<Char>> {
  List.filled_by(@size(), at => copy @frame_of(@top + at).between(lines[@top + at]))
}

pub fn Place.lettering_in(self, lines: [Line]) -> List<List<Char>> {
  rows = @rows_in(lines)
  List.filled_by(rows.size, at => @trim_of(@top + at).lettering(rows[at]))
}

// Whether the picture is all that the place's lines have between their marks, but for their trims.
pub spec fn Place.is_cut_from(self, lines: [Line]) -> Bool {
  0 <= @top <= @bottom <= lines.size
    and 0 <= @first_row <= @picture.rows.size - (@bottom - @top)
    and @trims.size == @picture.rows.size
    and every at, row in @picture.rows {
      line = @top + at - @first_row
      if @top <= line < @bottom {
        has_strokes(lines[line].signs, row, @frame_of(line), @trims[at], @indent)
      } else {
        row.size == 0
      }
    }
}

// Returns a place for each way that the strokes in the lines `top..bottom` fit the font's rows. It
// has only the lines from the first stroke to the last.
pub fn candidates(lines: [Line], top: Int, bottom: Int, split: Split, height: Size) -> List<Place> {
  require split.trims.size == bottom - top
  claim every place in result { top <= place.top < place.bottom <= bottom }
  claim every place in result { place.is_cut_from(lines) }

  (band, marks) = (lines[top..bottom], split.marks)
  bodies = split.lettering(band)
  first = bodies.find_where(body => has_stroke(body)) else return []
  last = bodies.find_last_where(body => has_stroke(body)) else return []
  rows = bodies[first..last + 1]

  // A single row, such as a line of dashes, would read as something in too many fonts.
  if rows.size < 2 { return [] }
  kept = Marks {
    middle: marks.middle,
    first: if first == 0 { marks.first } else { none },
    last: if last == band.size - 1 { marks.last } else { none },
  }

  List.filled_by(height - rows.size + 1, first_row => {
    var padded = List.filled(first_row, List<Char>()) + rows
    padded.grow_to(height, [])
    var trims = List.filled(first_row, Trim {}) + split.trims[first..last + 1]
    trims.grow_to(height, Trim {})
    indent = picture.indent(padded)
    if trims.any(trim => trim.logo > indent) { panic("a logo stands left of all the lettering") }
    Place {
      top: top + first,
      bottom: top + last + 1,
      first_row,
      marks: kept,
      trims,
      indent,
      picture: Picture(padded),
    }
  })
}

fn has_stroke(body: [Char]) -> Bool { body.any(sign => sign != ' ') }

pub fn Place.size(self) -> Int { @bottom - @top }

// Whether the file has the lines `top..bottom`, and no banner has any of them yet.
pub spec fn are_free(is_taken: [Bool], top: Int, bottom: Int) -> Bool {
  every at in top..bottom { 0 <= at < is_taken.size and not is_taken[at] }
}

// Whether this place has all of the other's lines, and only free ones besides.
pub spec fn Place.is_around(self, other: Place, is_taken: [Bool]) -> Bool {
  @top <= other.top
    and other.bottom <= @bottom
    and are_free(is_taken, @top, other.top)
    and are_free(is_taken, other.bottom, @bottom)
}

// Takes in the lines above and below that stand for the font's blank rows.
pub fn Place.grow(edit self, lines: [Line], alphabet: Alphabet, is_taken: [Bool]) {
  require @size() >= 2
  claim @top <= old @top and @bottom >= old @bottom and @picture == old @picture
  claim are_free(is_taken, @top, old @top) and are_free(is_taken, old @bottom, @bottom)
  claim if (old self).is_cut_from(lines) { @is_cut_from(lines) }

  if blanks.indent_before_colors(lines, self) is some(size) {
    var other = @with_marked_indent(size)
    other.add_usual_rows(lines, alphabet, is_taken)
    if other.size() > @size() and other.has_colors() { self = other }
  }

  @add_usual_rows(lines, alphabet, is_taken)
  @add_odd_last(lines, alphabet, is_taken)
  @add_odd_first(lines, alphabet, is_taken)
}

// Returns the same place, with this many of its blank columns taken for marks.
fn Place.with_marked_indent(self, size: Size) -> Place {
  trims = @trims.map(trim => Trim {
    logo: if trim.logo == 0 { 0 } else { trim.logo - size },
    caption: trim.caption,
    colored: trim.colored.map(own => own.widened(size, 0)),
  })

  Place { ..self, marks: @marks.widened(size, 0), trims, indent: @indent - size }
}

fn Place.add_usual_rows(edit self, lines: [Line], alphabet: Alphabet, is_taken: [Bool]) {
  require @size() >= 2
  claim @top <= old @top and @bottom >= old @bottom and @picture == old @picture
  claim are_free(is_taken, @top, old @top) and are_free(is_taken, old @bottom, @bottom)
  claim if (old self).is_cut_from(lines) { @is_cut_from(lines) }

  while @marks.first is none
      and @first_row > 0
      and @top > 0
      and not is_taken[@top - 1]
      and blanks.usual_row(lines, :above, self, alphabet) is some(trim)
      and trim.within(trim.colored else @marks.middle).is_blank(lines[@top - 1]) {
    @top -= 1
    @first_row -= 1
    @trims[@first_row] = trim
  }

  while @marks.last is none
      and @first_row + @size() < @picture.rows.size
      and @bottom < lines.size
      and not is_taken[@bottom]
      and blanks.usual_row(lines, :below, self, alphabet) is some(trim)
      and trim.within(trim.colored else @marks.middle).is_blank(lines[@bottom]) {
    @trims[@first_row + @size()] = trim
    @bottom += 1
  }
}

// Takes in a blank row below, if it differs only outside a shell's quotes.
fn Place.add_odd_last(edit self, lines: [Line], alphabet: Alphabet, is_taken: [Bool]) {
  require @size() >= 2
  claim @top == old @top and @bottom >= old @bottom and @picture == old @picture
  claim are_free(is_taken, old @bottom, @bottom)
  claim if (old self).is_cut_from(lines) { @is_cut_from(lines) }

  if @marks.last is none
      and @first_row + @size() < @picture.rows.size
      and is_taken.get(@bottom) == false
      and blanks.odd_row(lines, :below, self, alphabet) is some((last, trim))
      and trim.within(trim.colored else last).is_blank(lines[@bottom]) {
    @trims[@first_row + @size()] = trim
    @bottom += 1
    @marks.last = last
  }
}

fn Place.add_odd_first(edit self, lines: [Line], alphabet: Alphabet, is_taken: [Bool]) {
  require @size() >= 2
  claim @top <= old @top and @bottom == old @bottom and @picture == old @picture
  claim are_free(is_taken, @top, old @top)
  claim if (old self).is_cut_from(lines) { @is_cut_from(lines) }

  if @marks.first is none
      and @first_row > 0
      and is_taken.get(@top - 1) == false
      and blanks.odd_row(lines, :above, self, alphabet) is some((first, trim))
      and trim.within(trim.colored else first).is_blank(lines[@top - 1]) {
    @top -= 1
    @first_row -= 1
    @trims[@first_row] = trim
    @marks.first = first
  }
}

// Returns the column of the leftmost stroke, as it's counted on the second line.
pub fn Place.column(self) -> Int { @usual_frame().left + @indent }

// Returns the column after the rightmost stroke, counted from the left mark.
pub fn Place.right_edge(self) -> Size { @indent + @picture.width() }

// Returns the first line that has a stroke.
pub fn Place.first_line(self) -> Int {
  row = @picture.rows.find_where(row => not row.is_empty()) else panic("a banner has strokes")
  @top + row - @first_row
}
