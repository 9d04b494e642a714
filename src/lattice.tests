import ./drawing { draw }
import ./font { Font }
import ./samples { classic, font_of, in_shown_order, outline }

fn readings(lettering: Font, wording: Str) -> List<Text> {
  target = draw(lettering, wording) catch _ { panic("the font has these letters") }
  search(Alphabet(lettering), target)?.wordings(9) else []
}

test "reads letters that share their strokes" {
  expect readings(classic(), "Hello World") == ["Hello World"]
  expect readings(classic(), "lolly  rolled") == ["lolly  rolled"]
  expect readings(outline(), " Atlas-12, mk.IV! ") == ["ATLAS-12, MK.IV!"]
}

test "letters that look alike give several wordings" {
  expect readings(outline(), "X10") == ["X10", "X1O"]
}

test "so do two letters that run together into a third" {
  lettering = font_of(129, [('V', `\ /@ V `), ('W', `\ /\ /@ V  V `)])
  expect readings(lettering, "VV") == ["W", "VV"]
}

test "a letter that can vanish into its neighbor doesn't make the search endless" {
  expect readings(font_of(129, [('l', " |@ |")]), "l")
    == List.filled_by(9, at => "l".repeat(at + 1))
}

test "a space that moves nothing isn't read" {
  expect readings(font_of(64, [(' ', "  @  "), ('a', "aa@aa")]), "a a") == ["aa"]
}

test "one wrong stroke leaves no reading" {
  var rows = copy draw(classic(), "Hello").rows
  rows[2][each(0..rows[2].size)] = '#'
  expect search(Alphabet(classic()), Picture(rows)) is none
}

test "a long run of look-alikes is read at once" {
  expect readings(outline(), "O".repeat(300)).size == 9
}

fn all_readings(lettering: Font, wording: Str, limit: Int) -> List<Text>? {
  target = draw(lettering, wording) catch _ { panic("the font has these letters") }
  graph = search(Alphabet(lettering), target) else panic("it has a reading")
  graph.all_wordings(limit)?.sorted()
}

test "all the wordings are given up to the limit, and none beyond it" {
  expect all_readings(outline(), "ATLAS", 1) == ["ATLAS"]
  expect all_readings(outline(), "BOOT", 4) == ["B00T", "B0OT", "BO0T", "BOOT"]
  expect all_readings(outline(), "BOOT", 3) is none
  expect all_readings(font_of(129, [('l', " |@ |")]), "l", 99) is none
}

test "a word is found in any of the wordings, but only whole" {
  found = search(Alphabet(outline()), draw(outline(), "X100 ZOO")) else panic("it has a reading")
  expect found.holds(Word(outline(), each("X1OO", "X100", "Z0O", "X10O ZOO")))
  expect not found.holds(Word(outline(), each("X1", "100", "OO", "X1000")))
}

// Tiny fonts with few strokes are full of look-alikes, and of letters that tuck under others.
table Cell | sign: Str {
  space    | " "
  gap      | " "
  hard     | "$"
  bar      | "|"
  low      | "_"
  up       | "/"
  down     | `\`
}

type Width = Int where 1 <= it <= 3
data Shape { width: Width, top: [Cell; 3], bottom: [Cell; 3] }

table Spacing | bits: Int {
  apart       | 0
  touching    | 64
  overlapping | 128
  usual       | 143
  every_rule  | 191
}

fn Shape.text(self) -> Text {
  [@top, @bottom].map(row => row[..@width].map(cell => cell.sign).join("")).join("@")
}

fn tiny_font(spacing: Spacing, shapes: [Shape; 3]) -> Font {
  (a, b, c) = (shapes[0].text(), shapes[1].text(), shapes[2].text())
  font_of(spacing.bits, [(' ', "$$$@$$$"), ('a', a), ('b', b), ('c', c)])
}

// Every wording of up to four letters, with no space at either end.
fn short_wordings(lettering: Font) -> List<Text> {
  var all_sizes = List<Text>(), longest: List<Text> = [""]
  for _ in 0..4 {
    longest = longest.flat_map(stem => lettering.glyphs.keys().map(letter => "{stem}{letter}"))
    all_sizes.extend(longest.filter(wording => wording.trim() == wording))
  }

  all_sizes
}

test "agrees with drawing every short wording" (spacing: Spacing, shapes: [Shape; 3], pick: u16) {
  lettering = tiny_font(spacing, shapes)
  candidates = short_wordings(lettering)
  if candidates.is_empty() { return }
  target = draw(lettering, candidates[Int(pick) % candidates.size])
  alike = candidates.filter(wording => draw(lettering, wording) == target)

  graph = search(Alphabet(lettering), target) else panic("it has a reading")
  expect alike.all(wording => graph.holds(Word(lettering, wording)))

  found = graph.wordings(9)
  expect found.all(wording => draw(lettering, wording) == target)
  expect Set.of(found).size == found.size
  expect graph.all_wordings(8)?.sorted() == if found.size <= 8 { found.sorted() } else { none }
  expect alike.all(wording => found[0].size <= wording.size)

  // Some of those may be longer than the candidates, but no candidate is passed over.
  expect found == in_shown_order(Set.of(found + alike).keys()).first_items(9)
}
