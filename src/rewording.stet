// Finds where a word is to be replaced in a banner's captions.
import ./captions { Swap }
import ./place { Place }
import ./script { Script }
import ./word { Word }

// Returns a swap for each whole word, from left to right on each row.
pub fn swaps(script: Script, place: Place, old_word: Word, new_word: [Char]) -> List<Swap> {
  var found = List<Swap>()
  if new_word == old_word.letters { return found }
  for row in 0..place.trims.size {
    signs = captions.on_row(script.lines, place, row).signs
    var at = 0
    while at < signs.size {
      if old_word.is_at(signs, at) {
        found.push(Swap { row, start: at, end: at + old_word.letters.size, word: new_word })
        at += old_word.letters.size
      } else {
        at += 1
      }
    }
  }

  found
}
