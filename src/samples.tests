// Fonts for the tests.
import ./font { Font }

// Returns a font file with these drawings, whose rows are separated by "@". It has no other
// letters.
pub fn font_file(layout: Int, drawings: [(Char, Str)]) -> Text {
  height = drawings[0].1.count("@") + 1
  var file = "flf2a$ {height} {height} 20 0 1 0 {layout}\nA comment\n"
  for letter in List.filled_by(95, at => Char(u8(32 + at))) + "ÄÖÜäöüß".char_list() {
    drawing = drawings.first_where(each_one => each_one.0 == letter)?.1 else "@".repeat(height - 1)
    file.add(drawing.replace("@", "@\n") + "@@\n")
  }

  file
}

pub fn font_of(layout: Int, drawings: [(Char, Str)]) -> Font {
  font.parse(font_file(layout, drawings)) catch _ { panic("a sample font is well formed") }
}
