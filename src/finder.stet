// Finds the banners in a script.
import ./alphabet { Alphabet }
import ./banner { Banner, View }
import ./drawing
import ./ends
import ./frame { Frame, Marks }
import ./guessing { Guesser }
import ./lattice
import ./logos
import ./palette
import ./picture { Picture }
import ./place { Place, are_free }
import ./script { Line }
import ./splitting { Split }
import ./tails
import ./word { is_word_letter }

// Returns the banners in order. No two share a line.
pub fn find(lines: [Line], alphabet: Alphabet) -> List<Banner> {
  claim every found in result {
    found.is_read_truly(alphabet.font) and found.is_cut_from(lines)
  }

  claim every found in result { found.is_within(lines.size) }
  claim every later in 0..result.size {
    every at in 0..later { result[at].bottom() <= result[later].top() }
  }

  recut = if lines.all(line => palette.is_plain(line)) {
    List<Line>()
  } else {
    lines.map(line => palette.plain(line))
  }

  plain = if recut.is_empty() { lines } else { recut[..] }
  has_strokes = lines.map(line => line.signs.any(sign => sign != ' ' and alphabet.may_draw(sign)))
  var banners = List<Banner>(), is_taken = List.filled(lines.size, false)
  each_band(lines.size, alphabet.font.height, (top, bottom) => {
    invariant is_taken.size == lines.size and are_kept(banners, is_taken)
    invariant every other in banners {
      other.is_read_truly(alphabet.font) and other.is_cut_from(lines)
    }

    if not has_strokes[top] or not has_strokes[bottom - 1] { return }
    if is_taken[top..bottom].has(true) { return }
    views = views_of(lines, plain, top, bottom, alphabet, is_taken)
    found = banner.judge(alphabet.font, views) else return
    proof span_is_free(found, top, bottom, is_taken)
    if tails.around(found.place, lines, alphabet, is_taken) is some(taller) {
      keep(banner.guessed(alphabet, taller.place, taller.guess), edit banners, edit is_taken)
    } else {
      keep(found, edit banners, edit is_taken)
    }
  })

  var guesses = List<Banner>()
  each_band(lines.size, alphabet.font.height, (top, bottom) => {
    invariant every found in guesses { is_guess(found) }

    if not is_taken[top..bottom].has(true) {
      guesses.append(guesses_at(lines, plain, top, bottom, alphabet, is_taken))
    }
  })

  guesses.sort_by(found => -merit(found))
  for found in take guesses {
    invariant is_taken.size == lines.size and are_kept(banners, is_taken)
    invariant every other in banners {
      other.is_read_truly(alphabet.font) and other.is_cut_from(lines)
    }

    if not is_taken[found.place.top..found.place.bottom].has(true) {
      keep(found, edit banners, edit is_taken)
    }
  }

  banners.sorted_by(found => found.place.top)
}

// Tall bands go first, since a part of a banner may read as something else, as the top of a Q does.
fn each_band(line_count: Size, height: Size, visit: fn(Int, Int)) {
  for size in reverse 2..height + 1 {
    for top in 0..line_count - size + 1 { visit(top, top + size) }
  }
}

// Whether no two of the banners share a line, and all their lines are marked as taken.
spec fn are_kept(banners: [Banner], is_taken: [Bool]) -> Bool {
  (every found in banners {
    found.is_within(is_taken.size) and every at in found.top()..found.bottom() { is_taken[at] }
  })
    and every later in 0..banners.size {
      every at in 0..later {
        banners[at].bottom() <= banners[later].top() or banners[later].bottom() <= banners[at].top()
      }
    }
}

spec fn is_guess(found: Banner) -> Bool {
  found.reading is :inexact(_) and found.views.is_empty() and found.place.top < found.place.bottom
}

fn keep(take found: Banner, edit banners: List<Banner>, edit is_taken: List<Bool>) {
  proved require are_kept(banners, is_taken) and found.is_within(is_taken.size)
  proved require are_free(is_taken, found.top(), found.bottom())
  claim are_kept(banners, is_taken) and is_taken.size == old is_taken.size
  claim banners == old banners + [found]

  (top, bottom) = found.span()
  prove every other in banners { other.bottom() <= top or bottom <= other.top() } by {
    prove is_taken[other.top()] and not is_taken[top]
  }

  for at in top..bottom { is_taken[at] = true }
  banners.push(found)
}

// Whether the place has some lines, and only free ones lie between them and `top..bottom`.
spec fn is_grown_from(spot: Place, top: Int, bottom: Int, is_taken: [Bool]) -> Bool {
  spot.top < spot.bottom
    and are_free(is_taken, spot.top, top)
    and are_free(is_taken, bottom, spot.bottom)
}

proof fn span_is_free(found: Banner, top: Int, bottom: Int, is_taken: [Bool]) {
  require are_free(is_taken, top, bottom), is_grown_from(found.place, top, bottom, is_taken)
  require every view in found.views { is_grown_from(view.place, top, bottom, is_taken) }
  claim are_free(is_taken, found.top(), found.bottom()) and found.is_within(is_taken.size)
}

// Returns each way to read the lines `top..bottom` exactly. `plain` has the lines without their
// colors.
fn views_of(
  lines: [Line],
  plain: [Line],
  top: Int,
  bottom: Int,
  alphabet: Alphabet,
  is_taken: [Bool],
) -> List<View> {
  claim every view in result { is_grown_from(view.place, top, bottom, is_taken) }
  claim every view in result {
    view.is_complete(alphabet.font) and view.place.is_cut_from(lines)
  }

  band = lines[top..bottom]
  bare = bare_splits(band, alphabet, max_stray_percent: 0)
  views = views_by(bare, lines, top, bottom, alphabet, is_taken)
  if not views.is_empty() { return views }

  trimmed = splitting.candidates(lines, plain, top, bottom, alphabet)
    .filter_map(split => split.all_drawn(band, alphabet))
  alone =
    views_by(trimmed.filter(split => not split.has_logo()), lines, top, bottom, alphabet, is_taken)
  if not alone.is_empty() { return alone }

  // A logo may be parted from the marks in several ways, which all leave the same lettering.
  for left in Set.of(trimmed.map(split => split.marks.middle.left)) {
    splits = trimmed.filter(split => split.has_logo() and split.marks.middle.left == left)
    beside = views_by(splits, lines, top, bottom, alphabet, is_taken)
    if not beside.is_empty() { return beside }
  }

  []
}

fn views_by(
  splits: [Split],
  lines: [Line],
  top: Int,
  bottom: Int,
  alphabet: Alphabet,
  is_taken: [Bool],
) -> List<View> {
  claim every view in result { is_grown_from(view.place, top, bottom, is_taken) }
  claim every view in result {
    view.is_complete(alphabet.font) and view.place.is_cut_from(lines)
  }

  band = lines[top..bottom]
  var views = List<View>(), narrowest: Marks? = none, fills_band = false
  for split in splits {
    invariant every view in views {
      view.is_complete(alphabet.font) and view.place.is_cut_from(lines)
    }

    invariant every view in views { is_grown_from(view.place, top, bottom, is_taken) }

    // A letter's edge isn't a mark, even if the rest of the letter looks like another.
    if narrowest is some(first) and not split.marks.stands_clear_of(first, band) { continue }

    for spot in place.candidates(lines, top, bottom, split, alphabet.font.height) {
      found = lattice.search(alphabet, spot.picture) else continue
      if has_false_logo(spot, lines, alphabet, is_taken) { continue }
      if spot.size() == band.size { fills_band = true }
      if narrowest is none { narrowest = split.marks }
      var grown = copy spot
      grown.grow(lines, alphabet, is_taken)
      views.push(View { place: grown, lattice: found })
    }
  }

  // Strokes that don't fill the band get their turn in a shorter one.
  if not fills_band { return [] }
  views.filter(view => not views.any(other => outranks(other, view)))
}

// A mark that goes on through the font's blank rows is a mark, and not a letter such as I.
fn outranks(view: View, other: View) -> Bool {
  view.place.top - view.place.first_row == other.place.top - other.place.first_row
    and view.place.size() > other.place.size()
}

// Returns a banner for each way of taking the lines `top..bottom` that's close to some wording.
fn guesses_at(
  lines: [Line],
  plain: [Line],
  top: Int,
  bottom: Int,
  alphabet: Alphabet,
  is_taken: [Bool],
) -> List<Banner> {
  claim every found in result { is_guess(found) }

  band = lines[top..bottom]

  if not may_be_guessed(band, alphabet) { return [] }

  trimmed = splitting.candidates(lines, plain, top, bottom, alphabet)
  var guesses = guesses_by(trimmed, lines, top, bottom, alphabet)
  if guesses.is_empty() { return [] }

  // A logo that's a little like a letter isn't read as one.
  has_logo = trimmed.any(
    split => split.has_logo() and is_logo(split.logo(band), split.logo(band), band[0], alphabet)
  )
  guesses.retain(found => {
    if found.place.has_logo() {
      not has_false_logo(found.place, lines, alphabet, is_taken)
    } else {
      not has_logo
    }
  })

  guesses
}

// Guesses at the lines as they are, and by each of the `trimmed` candidates.
fn guesses_by(
  trimmed: [Split],
  lines: [Line],
  top: Int,
  bottom: Int,
  alphabet: Alphabet,
) -> List<Banner> {
  claim every found in result { is_guess(found) }

  band = lines[top..bottom]
  var splits = bare_splits(band, alphabet, max_stray_percent: 20), guesser = Guesser()
  for split in trimmed {
    likely = with_likely_captions(split, band, alphabet, edit guesser) else continue
    splits.push_unique(likely)
  }

  var guesses = List<Banner>()
  for split in splits {
    for spot in place.candidates(lines, top, bottom, split, alphabet.font.height) {
      if spot.size() < bottom - top { break }
      guess = guesser.guess(alphabet, spot.picture) else continue

      // Many a doodle is close to one letter.
      letters = guess.wording.char_list().count(letter => is_word_letter(letter))
      if guess.misses > 0 and letters >= 2 { guesses.push(banner.guessed(alphabet, spot, guess)) }
    }
  }

  guesses
}

// With fewer rows than half the font's, there's too little to go by.
fn may_be_guessed(band: [Line], alphabet: Alphabet) -> Bool { band.size * 2 > alphabet.font.height }

// A touch-up looks like the start of a caption. So a rough guess at the wording says how far each
// row's strokes reach, and only what comes after them is a caption.
fn with_likely_captions(
  split: Split,
  band: [Line],
  alphabet: Alphabet,
  edit guesser: Guesser,
) -> Split? {
  for rough in split.rough_captions(band, alphabet) {
    if not guessing.may_be_lettering(Picture(rough.lettering(band)).stroke_count(), alphabet) {
      continue
    }

    (spot, guess) = place.candidates(band, 0, band.size, rough, alphabet.font.height)
        .filter_map(tried => (copy tried, try guesser.guess(alphabet, tried.picture)))
        .min_by(pair => pair.1.misses)
      else continue
    drawn = drawing.draw(alphabet.font, guess.wording) catch _ {
      panic("a guess has the font's letters")
    }

    reaches = drawn.rows[spot.first_row..].map(row => Size(spot.indent + row.size))
    return split.with_captions(band, reaches, alphabet)
  }

  none
}

// Whether the place was cut for a logo, but what it has there isn't one, even with its blank rows.
fn has_false_logo(spot: Place, lines: [Line], alphabet: Alphabet, is_taken: [Bool]) -> Bool {
  if not spot.has_logo() { return false }
  var grown = copy spot
  grown.grow(lines, alphabet, is_taken)
  pieces = logos.pieces(lines, grown)
  not is_logo(pieces, pieces[spot.first_row..][..spot.size()], lines[spot.top], alphabet)
}

// Nothing in a logo can be read as a banner, even inexactly. `model` is any of its lines.
fn is_logo(
  pieces: [List<Char>],
  beside_strokes: [List<Char>],
  model: Line,
  alphabet: Alphabet,
) -> Bool {
  if not logos.are_one_logo(pieces, beside_strokes, alphabet) { return false }
  lines = pieces.map(signs => Line { ..model, signs, quotes: [], colors: [] })
  var is_read = false
  each_band(lines.size, alphabet.font.height, (top, bottom) => {
    is_read = is_read or can_be_read(lines[top..bottom], alphabet)
  })

  not is_read
}

// Whether the band is a banner without a logo.
fn can_be_read(band: [Line], alphabet: Alphabet) -> Bool {
  trimmed =
    splitting.candidates(band, band, 0, band.size, alphabet).filter(split => not split.has_logo())
  drawn = bare_splits(band, alphabet, max_stray_percent: 0)
    + trimmed.filter_map(split => split.all_drawn(band, alphabet))
  for split in drawn {
    for spot in place.candidates(band, 0, band.size, split, alphabet.font.height) {
      if lattice.search(alphabet, spot.picture)?.has_word_letter() == true { return true }
    }
  }

  may_be_guessed(band, alphabet)
    and not guesses_by(trimmed, band, 0, band.size, alphabet).is_empty()
}

// Of guesses that share lines, the best explains the most strokes. A miss counts double, so that it
// never pays to take in a line or a mark that the wording doesn't explain.
fn merit(found: Banner) -> Int {
  :inexact(guess) = found.reading else panic("only guesses are ranked")
  found.place.picture.stroke_count() - 2 * guess.misses
}

// Returns the ways to take the band that have nothing but strokes between the marks.
fn bare_splits(band: [Line], alphabet: Alphabet, max_stray_percent: Int) -> List<Split> {
  ends
    .marks_by(band, alphabet, lines => frames_to_try(lines, alphabet, max_stray_percent))
    .map(marks => Split(marks, band.size))
}

fn frames_to_try(band: [Line], alphabet: Alphabet, max_stray_percent: Int) -> List<Frame> {
  if looks_drawn(band, alphabet, max_stray_percent) { frame.candidates(band, alphabet) } else { [] }
}

// Whether the lines differ, and mostly in what the font can draw. This rules out most lines
// quickly.
fn looks_drawn(band: [Line], alphabet: Alphabet, max_stray_percent: Int) -> Bool {
  if band.all(line => line.signs == band[0].signs) { return false }
  shared = frame.widest(band)
  if max_stray_percent == 0 {
    return band.all(line => shared.between(line).all(sign => alphabet.may_draw(sign)))
  }

  columns = band.sum(line => shared.between(line).size)
  var strays = 0
  for line in band {
    strays += shared.between(line).count(sign => not alphabet.may_draw(sign))
    if strays * 100 > max_stray_percent * columns { return false }
  }

  strays * 100
    <= max_stray_percent * band.sum(line => shared.between(line).count(sign => sign != ' '))
}
