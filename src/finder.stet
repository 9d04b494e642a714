// Finds the banners in a script.
import ./alphabet { Alphabet }
import ./banner { Banner, View }
import ./frame { Frame }
import ./guessing
import ./lattice
import ./place
import ./script { Line }

// Returns the banners in order. No two share a line.
pub fn find(lines: [Line], alphabet: Alphabet) -> List<Banner> {
  var banners = List<Banner>(), is_taken = List.filled(lines.size, false)
  each_band(lines.size, alphabet.font.height, (top, bottom) => {
    if is_taken[top..bottom].has(true) { return }
    views = views_of(lines, top, bottom, alphabet, is_taken)
    if banner.judge(alphabet.font, views) is some(found) {
      keep(found, edit banners, edit is_taken)
    }
  })

  var guesses = List<Banner>()
  each_band(lines.size, alphabet.font.height, (top, bottom) => {
    if not is_taken[top..bottom].has(true) {
      guesses.append(guesses_at(lines, top, bottom, alphabet))
    }
  })

  guesses.sort_by(found => -merit(found))
  for found in take guesses {
    if not is_taken[found.place.top..found.place.bottom].has(true) {
      keep(found, edit banners, edit is_taken)
    }
  }

  banners.sorted_by(found => found.place.top)
}

// Tall bands go first, since a part of a banner may read as something else, as the top of a Q does.
fn each_band(line_count: Size, height: Size, visit: fn(Int, Int)) {
  for size in reverse 2..height + 1 {
    for top in 0..line_count - size + 1 { visit(top, top + size) }
  }
}

fn keep(take found: Banner, edit banners: List<Banner>, edit is_taken: List<Bool>) {
  (top, bottom) = found.span()
  for at in top..bottom { is_taken[at] = true }
  banners.push(found)
}

// Returns each way to read the lines `top..bottom` exactly.
fn views_of(
  lines: [Line],
  top: Int,
  bottom: Int,
  alphabet: Alphabet,
  is_taken: [Bool],
) -> List<View> {
  band = lines[top..bottom]
  if not looks_drawn(band, alphabet, max_stray_percent: 0) { return [] }

  var views = List<View>(), fills_band = false
  for marks in frame.candidates(band, alphabet) {
    // A letter's edge isn't a mark, even if the rest of the letter looks like another.
    if views.first() is some(first) and not marks.stands_clear_of(first.place.frame, band) {
      continue
    }

    for spot in place.candidates(lines, top, bottom, marks, alphabet.font.height) {
      found = lattice.search(alphabet, spot.picture) else continue
      if spot.size() == band.size { fills_band = true }
      var grown = copy spot
      grown.grow(lines, is_taken)
      views.push(View { place: grown, lattice: found })
    }
  }

  // Strokes that don't fill the band get their turn in a shorter one.
  if not fills_band { return [] }
  views.filter(view => not views.any(other => outranks(other, view)))
}

// A mark that goes on through the font's blank rows is a mark, and not a letter such as I.
fn outranks(view: View, other: View) -> Bool {
  view.place.top - view.place.first_row == other.place.top - other.place.first_row
    and view.place.size() > other.place.size()
}

// Returns a banner for each way of taking the lines `top..bottom` that's close to some wording.
fn guesses_at(lines: [Line], top: Int, bottom: Int, alphabet: Alphabet) -> List<Banner> {
  band = lines[top..bottom]

  // With fewer rows than half the font's, there's too little to go by.
  if band.size * 2 <= alphabet.font.height { return [] }
  if not looks_drawn(band, alphabet, max_stray_percent: 20) { return [] }

  var guesses = List<Banner>()
  for marks in frame.candidates(band, alphabet) {
    for spot in place.candidates(lines, top, bottom, marks, alphabet.font.height) {
      if spot.size() < band.size { break }
      guess = guessing.guess(alphabet, spot.picture) else continue
      if banner.guessed(spot, guess) is some(found) { guesses.push(found) }
    }
  }

  guesses
}

// Of guesses that share lines, the best explains the most strokes. A miss counts double, so that it
// never pays to take in a line or a mark that the wording doesn't explain.
fn merit(found: Banner) -> Int {
  :inexact(guess) = found.reading else panic("only guesses are ranked")
  found.place.picture.stroke_count() - 2 * guess.misses
}

// Whether the lines differ, and mostly in what the font can draw. This rules out most lines
// quickly.
fn looks_drawn(band: [Line], alphabet: Alphabet, max_stray_percent: Int) -> Bool {
  if band.all(line => line.signs == band[0].signs) { return false }
  shared = frame.widest(band)
  if max_stray_percent == 0 {
    return band.all(line => shared.between(line).all(sign => alphabet.may_draw(sign)))
  }

  strays = band.sum(line => shared.between(line).count(sign => not alphabet.may_draw(sign)))
  strays * 100
    <= max_stray_percent * band.sum(line => shared.between(line).count(sign => sign != ' '))
}
