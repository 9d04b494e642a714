// A banner's dots and tails often share their line with a remark or a closing quote. Its other rows
// may then read exactly, but wrongly, with O for Ö or Q. This looks for such strokes around them,
// and for touched-up ones that were taken for a caption.
import ./alphabet { Alphabet }
import ./captions
import ./enclosure
import ./ends
import ./frame { Marks, Trim }
import ./guessing { Guess }
import ./palette
import ./picture { Picture }
import ./place { Place, are_free }
import ./script { Line }
import ./word { is_word_letter }

// A banner with more of the font's rows. `merit` is how many of their strokes the guess explains,
// less how many it doesn't.
pub data Taller { place: Place, guess: Guess, merit: Int }

// Returns the banner that the rows at `core` are only a part of, if there is one.
pub fn around(core: Place, lines: [Line], alphabet: Alphabet, is_taken: [Bool]) -> Taller? {
  claim if result is some(taller) { taller.place.is_around(core, is_taken) }

  (highest, lowest) = free_rows(core, is_taken)
  var best: Taller? = none
  for top in highest..=core.top {
    for bottom in core.bottom..=lowest {
      taller = guess_with(top, bottom, core, lines, alphabet) else continue
      if taller.merit >= (best?.merit else 0) { best = taller }
    }
  }

  best
}

// Returns the lines that may show the font's rows, as far as no other banner has them.
fn free_rows(core: Place, is_taken: [Bool]) -> (Int, Int) {
  claim are_free(is_taken, result.0, core.top) and are_free(is_taken, core.bottom, result.1)

  first = core.top - core.first_row
  var top = core.top, bottom = core.bottom
  while top > first and is_taken.get(top - 1) == false { top -= 1 }
  while bottom < first + core.picture.rows.size and is_taken.get(bottom) == false { bottom += 1 }
  (top, bottom)
}

// Guesses at the lines `top..bottom`, if the outermost of those that are added have strokes.
fn guess_with(top: Int, bottom: Int, core: Place, lines: [Line], alphabet: Alphabet) -> Taller? {
  claim if result is some(taller) { taller.place.top == top and taller.place.bottom == bottom }

  if bottom - top == core.size() and not core.has_captions() { return none }
  first_row = core.first_row - (core.top - top)
  reach = core.indent + core.picture.width() + alphabet.max_width
  var rows = List.filled(first_row, List<Char>()), left_out = 0
  for at in top..bottom {
    if core.top <= at < core.bottom {
      rows.push(with_touch_up(lines, at, core, alphabet))
      continue
    }

    body = without_caption(without_marks(lines[at], core, lines, alphabet), core, lines, alphabet)
    row = likely_strokes(body.first_items(reach), alphabet)
    if ink(row) == 0 and (at == top or at == bottom - 1) { return none }
    left_out += ink(body) - ink(row)
    rows.push(row)
  }

  rows.grow_to(alphabet.font.height, [])
  (marks, indent) = (Marks { middle: core.marks.middle }, picture.indent(rows))
  whole = Place { top, bottom, first_row, marks, trims: core.trims, indent, picture: Picture(rows) }
  if whole.picture == core.picture { return none }
  guess = try guessing.guess(alphabet, whole.picture)
  merit = whole.picture.stroke_count() - core.picture.stroke_count() - 2 * guess.misses

  // If every stroke is right, it's a mark that differs.
  Taller { place: whole, guess: Guess { ..guess, misses: max(guess.misses + left_out, 1) }, merit }
}

// Returns the lettering on one of the banner's own lines. It includes what could be strokes in the
// caption's first word, if that's within the lettering's columns.
fn with_touch_up(lines: [Line], at: Int, core: Place, alphabet: Alphabet) -> List<Char> {
  body = core.frame_of(at).between(lines[at])
  row = core.trim_of(at).lettering(body)
  caption = body[row.size..]
  word = caption[..caption.find(' ') else caption.size]
  if row.size >= core.right_edge() { return row }
  drawn = word.count(sign => alphabet.may_draw(sign))
  if 2 * drawn >= word.size { row + word } else { row + likely_strokes(word, alphabet) }
}

// Cuts any caption off a line that may have dots or tails.
fn without_caption(
  take row: List<Char>,
  core: Place,
  lines: [Line],
  alphabet: Alphabet,
) -> List<Char> {
  first = row.find_where(sign => sign != ' ') else return row
  start = captions.sure_start_in(row, first + 1, core.right_edge(), alphabet) else return row
  (model, marks) = (lines[core.bottom - 1], core.frame_of(core.bottom - 1))
  if not enclosure.ends_text(row[start..], model, model.signs[..marks.left], [], model.passage) {
    row.truncate(start)
  }

  row
}

// Cuts off the columns of the banner's marks, on a line that may have others, and blanks those of
// any logo.
fn without_marks(line: Line, core: Place, lines: [Line], alphabet: Alphabet) -> List<Char> {
  (model, marks) = (lines[core.bottom - 1], core.frame_of(core.bottom - 1))
  row = if core.has_colors() {
    ends.row_like(
      palette.plain(line),
      palette.plain(model),
      palette.plain_frame(model, marks),
      alphabet,
    )
  } else {
    ends.row_like(line, model, marks, alphabet)
  }

  if core.has_logo() { Trim { logo: min(core.indent, row.size) }.lettering(row) } else { row }
}

// Keeps each word as far as the font can draw it, unless that ends between two letters of a remark.
fn likely_strokes(signs: [Char], alphabet: Alphabet) -> List<Char> {
  var row = List<Char>()
  for word in signs.chunks_by(sign => sign == ' ') {
    end = word.find_where(sign => not alphabet.may_draw(sign)) else word.size
    is_remark = 0 < end < word.size and is_word_letter(word[end - 1]) and is_word_letter(word[end])
    kept = if is_remark { 0 } else { end }
    row.extend(word[..kept])
    row.grow_by(word.size - kept, ' ')
  }

  row
}

fn ink(row: [Char]) -> Int { row.count(sign => sign != ' ') }
