// A caption is text that follows a row's strokes. It begins at a word with a foreign character,
// which is one that the font never draws.
import ./alphabet { Alphabet }
import ./picture { Picture, stroke_end }
import ./place { Place }
import ./script { Line }

// A row's caption, which is empty if it has none. `column` is counted from the left mark.
pub data Caption { signs: List<Char> = [], column: Size = 0 }

pub fn Caption.end(self) -> Int { @column + @signs.size }

// `word` takes the place of the signs `start..end`, in the caption on this row of the font.
pub data Swap { row: Int, start: Size, end: Size, word: List<Char> } where start < end

// Returns where the row's caption begins, if its strokes reach at least as far as `from`.
pub fn start_in(row: [Char], from: Size, alphabet: Alphabet) -> Size? {
  claim if result is some(start) {
    from <= start and row.get(start - 1) == ' ' and any at in start..row.size {
      not alphabet.may_draw(row[at]) and every earlier in start..at { row[earlier] != ' ' }
    }
  }

  var word: Size? = none
  for at in max(from - 1, 0)..row.size {
    invariant if word is some(start) {
      from <= start <= at
        and row.get(start - 1) == ' '
        and every earlier in start..at { row[earlier] != ' ' }
    }

    if row[at] == ' ' {
      word = at + 1
    } else if word is not none and not alphabet.may_draw(row[at]) {
      return word
    }
  }

  none
}

// The same, for a row that may be touched up. Left of `edge`, a word that begins as strokes could
// isn't taken for a caption's.
pub fn sure_start_in(row: [Char], from: Size, edge: Size, alphabet: Alphabet) -> Size? {
  var start = try start_in(row, from, alphabet)
  while start < edge and alphabet.may_draw(row[start]) {
    start = try start_in(row, start + 1, alphabet)
  }

  start
}

// Returns the banner's caption on this row of the font.
pub fn on_row(lines: [Line], place: Place, row: Int) -> Caption {
  (at, size) = (place.line_of(row), place.trims[row].caption)
  if size == 0 { return Caption {} }
  body = place.frame_of(at).between(lines[at])
  Caption { signs: copy body[body.size - size..stroke_end(body)], column: body.size - size }
}

// The signs before `end` in the caption on this row, with each of its swaps made and no other
// change.
pub spec fn with_swaps(signs: [Char], end: Int, row: Int, swaps: [Swap]) -> [Char] {
  last = swaps.last() else return signs_between(signs, 0, end)
  earlier = swaps[..swaps.size - 1]
  if last.row != row { return with_swaps(signs, end, row, earlier) }
  with_swaps(signs, last.start, row, earlier) + last.word + signs_between(signs, last.end, end)
}

spec fn signs_between(signs: [Char], from: Int, to: Int) -> [Char] {
  if 0 <= from <= to <= signs.size { signs[from..to] } else { [] }
}

// Returns the new text of the caption on this row. Its swaps have to be in order.
pub fn swapped(signs: [Char], row: Int, swaps: [Swap]) -> List<Char> {
  claim result == with_swaps(signs, signs.size, row, swaps)
  claim if swaps.is_empty() or signs.is_empty() { result == signs }

  var text = List<Char>(), at: Size = 0
  for done, swap in swaps {
    invariant at > 0 or text.is_empty()
    invariant every end in at..=signs.size {
      with_swaps(signs, end, row, swaps[..done]) == text + signs[at..end]
    }

    if swap.row != row { continue }
    text.extend(signs[at..swap.start])
    text.extend(swap.word)
    at = swap.end
  }

  text + signs[at..]
}

// Returns the new caption of each of the font's rows, where it goes beside the new strokes. The
// swaps have no say in where it begins.
pub fn moved(lines: [Line], place: Place, strokes: Picture, swaps: [Swap]) -> List<Caption> {
  claim result.size == strokes.rows.size
  claim every row, caption in result {
    caption.signs == swapped(on_row(lines, place, row).signs, row, swaps)
  }

  captions = List.filled_by(strokes.rows.size, row => on_row(lines, place, row))
  var shift: Int = strokes.width() - place.picture.width()
  for at, row in strokes.rows {
    if captions[at].signs.is_empty() { continue }
    least = if row.is_empty() { max(place.indent, 1) } else { place.indent + row.size + 1 }
    shift = max(shift, least - captions[at].column)
  }

  List.filled_by(captions.size, row => Caption {
    signs: swapped(captions[row].signs, row, swaps),
    column: if captions[row].signs.is_empty() { 0 } else { captions[row].column + shift },
  })
}
