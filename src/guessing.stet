// Guesses the wording of a banner that someone has touched up, so that a search still finds it.
import ./alphabet { Alphabet }
import ./pen { Pen }
import ./picture { Picture }

// `misses` counts the cells where the wording's drawing differs from the picture.
pub data Guess { wording: Text, misses: Int }

// A wording so far. `misses` counts only settled cells, and `estimate` adds those that look wrong.
// `doubts` counts all the unsettled cells that are wrong so far, which may be a whole narrow
// letter.
data Trial { pen: Pen, wording: Text, misses: Int, estimate: Int, doubts: Int = 0 }

// A guess may miss one cell for this many strokes.
const strokes_per_miss = 5

// How many trials go on from each column.
const beam_size = 4

// How many columns at the picture's edge, or at a trial's end, may still turn out otherwise.
const slack = 2

// Whether so many strokes could be close to a wording that has a letter or a digit.
pub fn may_be_lettering(strokes: Int, alphabet: Alphabet) -> Bool {
  strokes + strokes / strokes_per_miss >= alphabet.least_strokes
}

// Returns a wording whose drawing is close to the picture, if one turns up. It may not be the
// closest.
pub fn guess(alphabet: Alphabet, target: Picture) -> Guess? {
  require target.rows.size == alphabet.font.height

  (strokes, width) = (target.stroke_count(), target.width())
  budget = strokes / strokes_per_miss
  if target.rows.sum(row => row.count(sign => not alphabet.may_draw(sign))) > budget { return none }

  strokes_before = running_stroke_counts(target)
  (first, horizon) = (-alphabet.max_lead - slack, width + alphabet.max_width)
  var beams = Map<Int, List<Trial>>(), best: Guess? = none
  for column in first..=min(slack, width) {
    misses = strokes_before[max(column, 0)]
    beams[column] = [
      Trial { pen: Pen(column, target.rows.size), wording: "", misses, estimate: misses },
    ]
  }

  for column in first..horizon {
    for trial in beams.swap_remove(column) else [] {
      for glyph in alphabet.glyphs {
        is_space = glyph.letter == ' '
        if is_space and trial.wording.is_empty() { continue }

        // Misses may come early, but not so thickly that every block of text is searched to its
        // end.
        reach = (column + glyph.width).clamp(0, width)
        allowed = min(budget, slack + strokes_before[reach] / 3)
        (next, more) =
          trial.pen.trace(glyph, alphabet.font.layout, target, allowed - trial.misses) else continue
        misses = trial.misses + more
        estimate = misses + next.misses_before(next.length - slack, target)
        if next.length <= column or estimate > allowed { continue }

        wording = "{trial.wording}{glyph.letter}"
        if not is_space and strokes - strokes_before[reach] <= budget {
          total = misses + next.misses_at_end(target)
          if total < (best?.misses else budget + 1) { best = Guess { wording, misses: total } }
        }

        edit beam = beams.get_or_insert(next.length, [])
        doubts = next.misses_before(next.length, target)
        beam.push(Trial { pen: next, wording, misses, estimate, doubts })
        beam.sort_by(other => (other.estimate, other.doubts, other.wording.size))
        beam.truncate(beam_size)
      }
    }
  }

  best
}

// Remembers its guesses, since several ways to take a band may leave the same picture.
pub type Guesser { known: Map<List<List<Char>>, Guess?> }

pub fn Guesser.new() -> Guesser { Guesser { known: Map() } }

pub fn Guesser.guess(edit self, alphabet: Alphabet, target: Picture) -> Guess? {
  copy @known.get_or_insert_by(target.rows, () => guess(alphabet, target))
}

// Returns the number of strokes before each column, up to and including the picture's width.
fn running_stroke_counts(target: Picture) -> List<Int> {
  var counts: List<Int> = [0]
  for column in 0..target.width() {
    counts.push(counts[column] + target.rows.count(row => picture.cell_at(row, column) != ' '))
  }

  counts
}
