// Finds the banners in a script.
import ./alphabet { Alphabet }
import ./banner { Banner, View }
import ./frame { Frame }
import ./lattice
import ./place
import ./script { Line }

// Returns the banners in order. No two share a line.
pub fn find(lines: [Line], alphabet: Alphabet) -> List<Banner> {
  var banners = List<Banner>(), is_taken = List.filled(lines.size, false)

  // Tall bands go first, since a part of a banner may read as something else, as the top of a Q
  // does.
  for size in reverse 2..alphabet.font.height + 1 {
    for top in 0..lines.size - size + 1 {
      if is_taken[top..top + size].has(true) { continue }
      views = views_of(lines, top, top + size, alphabet, is_taken)
      found = banner.judge(alphabet.font, views) else continue
      for at in found.place.top..found.place.bottom { is_taken[at] = true }
      banners.push(found)
    }
  }

  banners.sorted_by(found => found.place.top)
}

// Returns each way to read the lines `top..bottom` exactly.
fn views_of(
  lines: [Line],
  top: Int,
  bottom: Int,
  alphabet: Alphabet,
  is_taken: [Bool],
) -> List<View> {
  band = lines[top..bottom]
  if not has_only_strokes(band, alphabet) { return [] }

  var views = List<View>(), fills_band = false
  for marks in frame.candidates(band, alphabet) {
    // A letter's edge isn't a mark, even if the rest of the letter looks like another.
    if views.first() is some(first) and not marks.stands_clear_of(first.place.frame, band) {
      continue
    }

    for spot in place.candidates(lines, top, bottom, marks, alphabet.font.height) {
      found = lattice.search(alphabet, spot.picture) else continue
      if spot.size() == band.size { fills_band = true }
      var grown = copy spot
      grown.grow(lines, is_taken)
      views.push(View { place: grown, lattice: found })
    }
  }

  // Strokes that don't fill the band get their turn in a shorter one.
  if not fills_band { return [] }
  views.filter(view => not views.any(other => outranks(other, view)))
}

// A mark that goes on through the font's blank rows is a mark, and not a letter such as I.
fn outranks(view: View, other: View) -> Bool {
  view.place.top - view.place.first_row == other.place.top - other.place.first_row
    and view.place.size() > other.place.size()
}

// Whether the lines differ, and only in what the font can draw. This rules out most lines quickly.
fn has_only_strokes(band: [Line], alphabet: Alphabet) -> Bool {
  shared = frame.widest(band)
  band.any(line => line.signs != band[0].signs)
    and band.all(line => shared.between(line).all(sign => alphabet.may_draw(sign)))
}
