// Finds where a word is to be replaced in a banner's captions, and whether that's safe.
import ./alphabet { Alphabet }
import ./captions { Swap }
import ./hazards { Hazard }
import ./picture { text_of }
import ./place { Place }
import ./script { Line, Script }
import ./syntax { Syntax }
import ./word { Word }

// Whether each swap takes just the old word out of a caption, and puts just the new one in.
pub spec fn swap_only(
  all_swaps: [Swap],
  old_word: [Char],
  new_word: [Char],
  lines: [Line],
  place: Place,
) -> Bool {
  every swap in all_swaps {
    signs = captions.on_row(lines, place, swap.row).signs
    swap.start <= swap.end <= signs.size
      and signs[swap.start..swap.end] == old_word
      and swap.word == new_word
  }
}

// Returns a swap for each whole word that's printed, from left to right on each row.
pub fn swaps(script: Script, place: Place, old_word: Word, new_word: [Char]) -> List<Swap> {
  claim swap_only(result, old_word.letters, new_word, script.lines, place)

  var found = List<Swap>()
  if new_word == old_word.letters { return found }
  for row, trim in place.trims {
    if trim.caption == 0 { continue }
    written = captions.on_row(script.lines, place, row).signs
    printed = Syntax(script, place, row).printed()
    var end: Size = 0
    for at, start in printed.columns {
      if start < end or not old_word.is_at(printed.signs, at) { continue }

      // A color inside the word would have no place in the new one.
      last = printed.columns[at + old_word.letters.size - 1]
      if written[start..last + 1] != old_word.letters { continue }
      end = last + 1
      found.push(Swap { row, start, end, word: new_word })
    }
  }

  found
}

// Returns what could be taken for code, once the captions have their new words.
pub fn hazard(script: Script, place: Place, all_swaps: [Swap]) -> Hazard? {
  for own in all_swaps.chunks_by(swap => swap.row) {
    row = own[0].row
    syntax = Syntax(script, place, row)
    for swap in own {
      if syntax.risk_in(swap) is some(sign) { return :stroke("{sign}") }
    }

    at = place.line_of(row)
    start = place.frame_of(at).left + captions.on_row(script.lines, place, row).column
    rest = script.lines[at].signs[start..]
    new_rest = captions.swapped(rest, row, own)
    if hazards.new_closer(script, place, text_of(rest), text_of(new_rest)) is some(closer) {
      return :stroke(closer)
    }
  }

  none
}

// Whether the new words would leave a caption's first word with no foreign character.
pub fn passes_for_strokes(
  lines: [Line],
  place: Place,
  all_swaps: [Swap],
  alphabet: Alphabet,
) -> Bool {
  all_swaps.chunks_by(swap => swap.row).any(own => {
    (row, at) = (own[0].row, place.line_of(own[0].row))
    caption = captions.on_row(lines, place, row)

    // Variables that end a row are set aside before its caption is looked for.
    start = place.frame_of(at).left + caption.column
    var size = caption.signs.size
    for color in reverse lines[at].colors {
      if color.end == start + size { size = color.start - start }
    }

    signs = captions.swapped(caption.signs, row, own)
    text = text_of(signs[..max(signs.size - (caption.signs.size - size), 0)])
    not alphabet.has_foreign(text.trim_start().cut(' ').0.char_list())
  })
}
