// Finds every wording that draws a picture. There can be very many, or no end of them if a letter
// can vanish into its neighbor, so they're kept as the paths of a graph whose nodes are pens.
part proofs/lattice

import unicode
import ./alphabet { Alphabet }
import ./canvas { canvas_of, is_spelled_as_read }
import ./drawing { draws }
import ./font { Font, Glyph }
import ./merging { is_visible }
import ./pen { Pen }
import ./picture { Picture, text_of }
import ./word { Word, is_word_letter }

data Step { letter: Char, to: Int }

// Each path from `start` to `finish` spells a different wording, and there's at least one. Every
// step is on such a path, and a node's first step is on a shortest one.
pub type Lattice { steps: List<List<Step>> }

const start = 0
const finish = 1

// Whether a path from `node` to the finish spells these letters.
spec fn has_path(steps: [List<Step>], node: Int, letters: [Char]) -> Bool {
  decreases letters.size

  if letters.size == 0 { return node == finish }
  0 <= node < steps.size and any step in steps[node] {
    step.letter == letters[0] and has_path(steps, step.to, letters[1..])
  }
}

pub spec fn Lattice.spells(self, wording: Str) -> Bool {
  has_path(@steps, start, wording.char_list())
}

// Whether the wording draws these strokes, and is spelled as readings are.
pub spec fn is_reading(font: Font, wording: Str, strokes: Picture) -> Bool {
  draws(font, wording, strokes) returns _
    and draws(font, wording, strokes)
    and is_spelled_as_read(font, wording.char_list())
}

// Returns none if no wording draws the picture. Spaces at a wording's ends can't be seen, and nor
// can one that moves nothing, so those aren't read.
pub fn search(alphabet: Alphabet, target: Picture) -> Lattice? {
  require target.rows.size == alphabet.font.height

  // No wording is missed, however long it is.
  claim every wording: Text {
    if is_reading(alphabet.font, wording, target) {
      result is some(found) and found.spells(wording)
    }
  }

  var steps: List<List<Step>> = [[], []]
  var nodes = Map<Pen, Int>(), waiting = Deque<(Int, Pen)>()
  for lead in 0..alphabet.max_lead + 1 {
    invariant waiting.items().size == lead and has_first_pens(waiting.items(), alphabet.font, lead)

    waiting.push_back((start, Pen(-lead, alphabet.font.height)))
  }

  // `queued` has all that has ever waited, and the first `done` have had their turn.
  spec var queued = waiting.items()
  spec var done = 0

  // Past this column, no letter could reach back to the picture.
  horizon = target.width() + alphabet.max_width
  while waiting.pop_front() is some((node, here)) {
    invariant 0 <= done <= queued.size and waiting.items() == queued[done..]
    invariant steps.size > finish
      and every pen, to in nodes { to > finish and queued.has((to, pen)) }

    // Once nothing waits, every letter has been tried after every pen that was reached.
    invariant are_explored(queued[..done], steps, queued, alphabet, target, horizon)

    for tried, glyph in alphabet.glyphs {
      invariant done < queued.size
        and queued[done] == (node, here)
        and waiting.items() == queued[done + 1..]
      invariant steps.size > finish
        and every pen, to in nodes { to > finish and queued.has((to, pen)) }
      invariant are_explored(queued[..done], steps, queued, alphabet, target, horizon)
      invariant every earlier in alphabet.glyphs[..tried] {
        is_tried(earlier, node, here, steps, queued, alphabet, target, horizon)
      }

      is_space = glyph.letter == ' '
      if is_space and node == start { continue }
      (next, _) = here.trace(glyph, alphabet.font.layout, target, max_misses: 0) else continue
      if next.length > horizon or (is_space and next == here) { continue }

      if not is_space and next.completes(target) {
        steps[node].push(Step { letter: glyph.letter, to: finish })
      }

      to = nodes.get(next) else steps.size
      if to == steps.size {
        steps.push([])
        nodes[next] = to
        spec queued += [(to, next)]
        waiting.push_back((to, next))
      }

      steps[node].push(Step { letter: glyph.letter, to })
    }

    spec done += 1
  }

  prove every wording: Text {
    if is_reading(alphabet.font, wording, target) { has_path(steps, start, wording.char_list()) }
  } by {
    reading_has_path(wording, steps, queued, alphabet, target, horizon)
  }

  without_dead_ends(steps)
}

fn without_dead_ends(take steps: List<List<Step>>) -> Lattice? {
  claim every letters: List<Char> {
    if has_path(steps, start, letters) {
      result is some(kept) and has_path(kept.steps, start, letters)
    }
  }

  var sources = List.filled(steps.size, List<Int>())
  for node, leaving in steps {
    invariant every earlier in 0..node { is_source_of(earlier, steps[earlier], sources) }

    for step in leaving { sources[step.to].push(node) }
  }

  var distances = Map.of_pairs([(finish, 0)]), waiting = Deque<Int>()
  waiting.push_back(finish)
  while waiting.pop_front() is some(node) {
    invariant distances.has(finish)
    invariant every reached, _ in distances {
      waiting.items().has(reached) or has_sources(distances, reached, sources)
    }

    for at, source in sources[node] {
      invariant distances.has(finish)
        and every earlier in sources[node][..at] { distances.has(earlier) }
      invariant every reached, _ in distances {
        reached == node or waiting.items().has(reached) or has_sources(distances, reached, sources)
      }

      if distances.has(source) { continue }
      distances[source] = distances[node] + 1
      waiting.push_back(source)
    }
  }

  spec all_steps = steps
  prove every letters: List<Char> {
    if has_path(all_steps, start, letters) { distances.has(start) }
  } by {
    path_is_alive(all_steps, distances, start, letters)
  }

  if not distances.has(start) { return none }
  for node, edit leaving in steps {
    invariant steps.size == all_steps.size and steps[node..] == all_steps[node..]
    invariant every earlier in 0..node {
      has_live_steps(steps[earlier], all_steps[earlier], distances)
    }

    leaving.retain(step => distances.has(step.to))
    leaving.sort_by(step => distances[step.to])
  }

  prove every letters: List<Char> {
    if has_path(all_steps, start, letters) { has_path(steps, start, letters) }
  } by {
    path_is_kept(all_steps, steps, distances, start, letters)
  }

  Lattice { steps }
}

// Returns every wording, in no special order, or none if there are more than `limit`.
pub fn Lattice.all_wordings(self, limit: Int) -> List<Text>? {
  claim if result is some(wordings) {
    every wording: Text {
      if @spells(wording) { wordings.has(wording) }
    }
  }

  var found = List<List<Char>>(), stems: List<Stem> = [Stem { letters: [], node: start }]
  while stems.pop() is some(next) {
    invariant every letters: List<Char> {
      if has_path(@steps, start, letters) {
        found.has(letters) or stems.any(stem => stem.leads_to(letters, @steps))
      }
    }

    var stem = next
    spec first = stem
    while stem.node != finish and @steps[stem.node] is [step] {
      invariant every letters: List<Char> {
        if first.leads_to(letters, @steps) { stem.leads_to(letters, @steps) }
      }

      stem.letters.push(step.letter)
      stem.node = step.to
    }

    spec others = stems
    for at, step in @steps[stem.node] {
      invariant stems.size == others.size + at and stems[..others.size] == others
      invariant every earlier in 0..at {
        stems[others.size + earlier].node == @steps[stem.node][earlier].to
          and stems[others.size + earlier].letters
            == stem.letters + [@steps[stem.node][earlier].letter]
      }

      stems.push(Stem { letters: stem.letters + [step.letter], node: step.to })
    }

    if stem.node == finish { found.push(stem.letters) }

    // Each stem leads to a wording of its own.
    if found.size + stems.size > limit { return none }
  }

  found.map(letters => text_of(letters))
}

// The beginning of a wording, and the node that it has reached.
data Stem { letters: List<Char>, node: Int }

type Kind = letter | digit | other

fn kind_of(sign: Char) -> Kind {
  if unicode.is_letter(sign) { :letter } else if unicode.is_digit(sign) { :digit } else { :other }
}

// A clash is a place where a letter stands right next to a digit.
fn clashes_between(left: Char, right: Char) -> Int {
  if (kind_of(left), kind_of(right)) is (:letter, :digit) | (:digit, :letter) { 1 } else { 0 }
}

// Wordings are ordered by their clashes, then by their length, and then by their characters' codes.
pub fn rank(wording: Str) -> (Int, Int, List<Char>) {
  letters = wording.char_list()
  var clashes = 0
  for at in 1..letters.size { clashes += clashes_between(letters[at - 1], letters[at]) }
  (clashes, letters.size, letters)
}

// The end of a wording, from `node` to the finish. After `first` comes the ending whose number is
// `rest`, which begins with `second`. Endings are numbered in order, so comparing these fields in
// turn agrees with `rank`, without spelling anything out.
data Ending { clashes: Int, size: Int, first: Char, second: Char, rest: Int, node: Int }

Ending is Ordered

// Returns the first `limit` wordings by rank, or all of them if there are fewer.
pub fn Lattice.wordings(self, limit: Int) -> List<Text> {
  var arriving = List.filled(@steps.size, List<(Int, Char)>())
  for node, leaving in @steps {
    for step in leaving { arriving[step.to].push((node, step.letter)) }
  }

  var found = List<Text>(), endings = List<Ending>(), counts = Map<(Int, Kind), Int>()
  var waiting = Heap<Ending>()
  empty = Ending { clashes: 0, size: 0, first: ' ', second: ' ', rest: 0, node: finish }
  waiting.push(empty, (a, b) => a < b)
  while found.size < limit and waiting.pop((a, b) => a < b) is some(ending) {
    // Of a node's endings, those that begin with the same kind keep their order whatever comes
    // before them. So only the first few can matter.
    edit count = counts.get_or_insert((ending.node, kind_of(ending.first)), 0)
    if count == limit { continue }
    count += 1

    if ending.node == start { found.push(ending.spell(endings)) }
    for (node, letter) in arriving[ending.node] {
      longer = Ending {
        clashes: ending.clashes + clashes_between(letter, ending.first),
        size: ending.size + 1,
        first: letter,
        second: ending.first,
        rest: endings.size,
        node,
      }

      waiting.push(longer, (a, b) => a < b)
    }

    endings.push(ending)
  }

  found
}

fn Ending.spell(self, endings: [Ending]) -> Text {
  var wording = "", ending = self
  while ending.size > 0 {
    wording.push_char(ending.first)
    ending = endings[ending.rest]
  }

  wording
}

// Whether any of the wordings has a letter or a digit.
pub fn Lattice.has_word_letter(self) -> Bool {
  @steps.any(leaving => leaving.any(step => is_word_letter(step.letter)))
}

// Whether the word is in any of the wordings.
pub fn Lattice.holds(self, word: Word) -> Bool {
  var nodes = Set.of([start])
  for leaving in @steps {
    for step in leaving {
      if word.may_follow(step.letter) { nodes.add(step.to) }
    }
  }

  for letter in word.letters {
    nodes = Set.of(nodes.keys().flat_map(node => {
      @steps[node].filter(step => step.letter == letter).map(step => step.to)
    }))
  }

  nodes.any(node => node == finish or @steps[node].any(step => word.may_precede(step.letter)))
}
