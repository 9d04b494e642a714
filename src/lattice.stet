// Finds every wording that draws a picture. There can be very many, or no end of them if a letter
// can vanish into its neighbor, so they're kept as the paths of a graph whose nodes are pens.
import ./alphabet { Alphabet }
import ./pen { Pen }
import ./picture { Picture }
import ./word { Word }

data Step { letter: Char, to: Int }

// Each path from `start` to `finish` spells a different wording, and there's at least one. Every
// step is on such a path, and a node's first step is on a shortest one.
pub type Lattice { steps: List<List<Step>> }

const start = 0
const finish = 1

// Returns none if no wording draws the picture. Spaces at a wording's ends can't be seen, and nor
// can one that moves nothing, so those aren't read.
pub fn search(alphabet: Alphabet, target: Picture) -> Lattice? {
  require target.rows.size == alphabet.font.height

  var steps: List<List<Step>> = [[], []]
  var nodes = Map<Pen, Int>(), waiting = Deque<(Int, Pen)>()
  for lead in 0..=alphabet.max_lead { waiting.push_back((start, Pen(-lead, alphabet.font.height))) }

  // Past this column, no letter could reach back to the picture.
  horizon = target.width() + alphabet.max_width
  while waiting.pop_front() is some((node, here)) {
    for glyph in alphabet.glyphs {
      is_space = glyph.letter == ' '
      if is_space and node == start { continue }
      (next, _) = here.trace(glyph, alphabet.font.layout, target, max_misses: 0) else continue
      if next.length > horizon or (is_space and next == here) { continue }

      if not is_space and next.completes(target) {
        steps[node].push(Step { letter: glyph.letter, to: finish })
      }

      to = nodes.get(next) else steps.size
      if to == steps.size {
        steps.push([])
        nodes[next] = to
        waiting.push_back((to, next))
      }

      steps[node].push(Step { letter: glyph.letter, to })
    }
  }

  without_dead_ends(steps)
}

fn without_dead_ends(take steps: List<List<Step>>) -> Lattice? {
  var sources = List.filled(steps.size, List<Int>())
  for node, leaving in steps {
    for step in leaving { sources[step.to].push(node) }
  }

  var distances = Map.of_pairs([(finish, 0)]), waiting = Deque<Int>()
  waiting.push_back(finish)
  while waiting.pop_front() is some(node) {
    for source in sources[node] {
      if distances.has(source) { continue }
      distances[source] = distances[node] + 1
      waiting.push_back(source)
    }
  }

  if not distances.has(start) { return none }
  for edit leaving in steps {
    leaving.retain(step => distances.has(step.to))
    leaving.sort_by(step => distances[step.to])
  }

  Lattice { steps }
}

// Returns a shortest wording, and then some that branch off it, up to `limit` in all. If there's
// any other wording, it has to branch off somewhere, so this returns two or more.
pub fn Lattice.wordings(self, limit: Int) -> List<Text> {
  require limit >= 2

  var found: List<Text> = [@spell(@steps[start][0])]
  var node = start, so_far = ""
  while node != finish {
    for step in @steps[node][1..] {
      if found.size < limit { found.push(so_far + @spell(step)) }
    }

    so_far.push_char(@steps[node][0].letter)
    node = @steps[node][0].to
  }

  found
}

// Spells the shortest way to the finish that begins with this step.
fn Lattice.spell(self, first: Step) -> Text {
  var wording = "{first.letter}", node = first.to
  while node != finish {
    wording.push_char(@steps[node][0].letter)
    node = @steps[node][0].to
  }

  wording
}

// Whether the word is in any of the wordings.
pub fn Lattice.holds(self, word: Word) -> Bool {
  var nodes = Set.of([start])
  for leaving in @steps {
    for step in leaving {
      if word.may_follow(step.letter) { nodes.add(step.to) }
    }
  }

  for letter in word.letters {
    nodes = Set.of(nodes.keys().flat_map(node => {
      @steps[node].filter(step => step.letter == letter).map(step => step.to)
    }))
  }

  nodes.any(node => node == finish or @steps[node].any(step => word.may_precede(step.letter)))
}
