// Tells a band's lettering from what stands beside it, between its marks.
import ./alphabet { Alphabet }
import ./captions
import ./enclosure
import ./ends
import ./frame { Frame, Marks, Trim }
import ./logos
import ./palette { Palette }
import ./picture { stroke_end }
import ./script { Line }

// One way to take a band. It has a trim for each line.
pub data Split { marks: Marks, trims: List<Trim> }

// Returns the split that takes all between the marks for strokes.
pub fn Split.new(marks: Marks, count: Size) -> Split {
  Split { marks, trims: List.filled(count, Trim {}) }
}

pub fn Split.frame_of(self, at: Int) -> Frame { @trims[at].colored else @marks.of(at, @trims.size) }

pub fn Split.lettering(self, band: [Line]) -> List<List<Char>> {
  List.filled_by(band.size, at => @trims[at].lettering(@frame_of(at).between(band[at])))
}

pub fn Split.has_logo(self) -> Bool { @trims.any(trim => trim.logo > 0) }

pub fn Split.logo(self, band: [Line]) -> List<List<Char>> {
  List.filled_by(band.size, at => copy @frame_of(at).between(band[at])[..@trims[at].logo])
}

// Returns the ways to take the lines `top..bottom` that may have more than strokes between the
// marks. Their captions are still to be found, and their logos to be judged.
// `plain` has the lines without their colors.
pub fn candidates(
  lines: [Line],
  plain: [Line],
  top: Int,
  bottom: Int,
  alphabet: Alphabet,
) -> List<Split> {
  (band, plain_band) = (lines[top..bottom], plain[top..bottom])
  var splits = List<Split>()
  for marks in ends.marks_by(plain_band, alphabet, even => frames_to_try(even, alphabet)) {
    has_colors = band.any(line => not line.colors.is_empty())
    split = if has_colors { with_colors(marks, band, plain_band) } else { Split(marks, band.size) }
    rows = split.lettering(band)
    if has_colors or rows.any(row => alphabet.has_foreign(row)) { splits.push_unique(split) }
    if begins_with_mark(plain_band, marks) { continue }
    for end in logos.possible_ends(rows, plain, top, split.marks.of(0, band.size), alphabet) {
      var beside = copy split
      for at, row in rows { beside.trims[at].logo = stroke_end(row.first_items(end)) }

      // What's the same on every line is a mark.
      if not are_alike(beside.logo(band)) { splits.push_unique(beside) }
    }
  }

  splits
}

fn with_colors(marks: Marks, band: [Line], plain_band: [Line]) -> Split {
  // Colors may come after blanks that all the rows begin with, which then count as marks.
  blanks = Split(marks, band.size)
      .lettering(plain_band)
      .map(row => row.find_where(sign => sign != ' ') else row.size)
      .min()
    else panic("the band has a line")
  var indent: Size = 0
  for at, line in band {
    left = marks.of(at, band.size).left
    for color in line.colors {
      if color.column - left <= blanks { indent = max(indent, color.column - left) }
    }
  }

  var split = Split(marks.widened(indent, 0), band.size)
  for at, line in band {
    split.trims[at].colored = palette.colored_frame(line, plain_band[at], split.frame_of(at))
  }

  split
}

// Whether the rows all begin with something that can't be a logo's side, such as a comment's mark.
fn begins_with_mark(band: [Line], marks: Marks) -> Bool {
  (rows, left) = (Split(marks, band.size).lettering(band), marks.middle.left)
  var shared: Size = 0
  while shared < rows[0].size and rows.all(row => row.get(shared) == rows[0][shared]) {
    shared += 1
  }

  frame.mark_before_logo(band[1].signs[..left + shared]) > left
}

fn frames_to_try(band: [Line], alphabet: Alphabet) -> List<Frame> {
  if band[0].signs.is_empty() or band[band.size - 1].signs.is_empty() { return [] }
  if band.all(line => line.signs == band[0].signs) { return [] }
  shared = frame.widest(band)
  if may_have_strokes(band[0], shared, alphabet)
      and may_have_strokes(band[band.size - 1], shared, alphabet) {
    frame.trimmed_candidates(band, alphabet)
  } else {
    []
  }
}

// Whether the line has a word that's at least half strokes, once its marks are cut off. This rules
// out most lines quickly.
fn may_have_strokes(line: Line, shared: Frame, alphabet: Alphabet) -> Bool {
  (signs, inner_end) = (line.signs[..], line.signs.size - shared.right)
  start = (signs[..shared.left].find_last_where(sign => not alphabet.may_draw(sign)) else -1) + 1
  more = signs[inner_end..].find_where(sign => not alphabet.may_draw(sign)) else shared.right
  var size = 0, drawn = 0
  for sign in signs[start..inner_end + more] {
    if sign != ' ' {
      size += 1
      if alphabet.may_draw(sign) { drawn += 1 }
    } else if 0 < size <= 2 * drawn {
      return true
    } else {
      (size, drawn) = (0, 0)
    }
  }

  0 < size <= 2 * drawn
}

// Returns the split with its captions, if each row's strokes reach at least as far as its entry in
// `reaches`. Returns none if what's left can't be a banner's lettering.
pub fn Split.with_captions(self, band: [Line], reaches: [Size], alphabet: Alphabet) -> Split? {
  var split = copy self
  for at, line in band {
    body = @frame_of(at).between(line)
    start = captions.start_in(body, max(reaches[at], @trims[at].logo), alphabet) else continue
    split.trims[at].caption = body.size - start
  }

  if @trims[0].colored is not none { split.settle_colors(band) }
  if split.is_sound(band) { split } else { none }
}

// Gives the captions their own variables. If the lines are left with the same colors, those are
// just marks.
fn Split.settle_colors(edit self, band: [Line]) {
  all = Palette(band, self)
  for at, line in band { @trims[at] = all.colored(line, @frame_of(at), @trims[at]) }

  kinds = List.filled_by(band.size, at => {
    (own, plain) = (@frame_of(at), @marks.of(at, band.size))
    (own.left - plain.left, own.right - plain.right, palette.in_marks(band[at], own))
  })

  (left, right) = (kinds[0].0, kinds[0].1)
  if right >= 0 and kinds.all(kind => kind == kinds[0]) {
    @marks = @marks.widened(left, right)
    for edit trim in @trims { trim.colored = none }
  }
}

// Returns the split with its captions, if the font can draw all that's left.
pub fn Split.all_drawn(self, band: [Line], alphabet: Alphabet) -> Split? {
  split = try @with_captions(band, List.filled(band.size, Size(0)), alphabet)
  if split.lettering(band).any(row => alphabet.has_foreign(row)) { none } else { split }
}

// Returns two tries at the captions of lettering that may have been touched up. In the first, a
// foreign character is a touch-up if any row's strokes reach past it. In the second, its word also
// has to begin as strokes could.
pub fn Split.rough_captions(self, band: [Line], alphabet: Alphabet) -> List<Split> {
  rows = @lettering(band)
  edge = rows.map(row => stroke_end(row[..captions.start_in(row, 0, alphabet) else row.size])).max()
    else panic("the band has a line")
  starts = rows.map(row => captions.sure_start_in(row, 0, edge, alphabet) else edge)
  var tries = [List.filled(band.size, edge), starts].filter_map(
    reaches => @with_captions(band, reaches, alphabet)
  )
  tries.dedup()
  tries
}

fn Split.is_sound(self, band: [Line]) -> Bool {
  rows = @lettering(band)
  if stroke_end(rows[0]) == 0 or stroke_end(rows[rows.size - 1]) == 0 or are_alike(rows) {
    return false
  }

  // Text on a row without strokes has to be clear of the lettering's columns.
  edge = rows.map(row => stroke_end(row)).max() else panic("the band has a line")
  every at, trim in @trims {
    (trim.caption == 0 or stroke_end(rows[at]) > 0 or rows[at].size >= edge)
      and enclosure.holds(band[at], @frame_of(at), trim, band[0].passage)
  }
}

fn are_alike(rows: [List<Char>]) -> Bool {
  rows.all(row => row[..stroke_end(row)] == rows[0][..stroke_end(rows[0])])
}
