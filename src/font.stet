// Reads a FIGlet font (.flf).
import unicode
import ./encoding
import ./merging { Layout, Rule, hard_blank, is_visible }

// One row of a letter. `lead` counts the spaces before its first stroke or hard blank, and `end` is
// the column after its last. In a row of spaces, they're the row's width and 0.
pub type Row { pub readonly cells: List<Char>, pub readonly lead: Size, pub readonly end: Size }
  claim if @end == 0 {
    @lead == @cells.size
  } else {
    @lead < @end <= @cells.size and @cells[@lead] != ' ' and @cells[@end - 1] != ' '
  }
  claim every at, cell in @cells { cell == ' ' or @lead <= at < @end }

// The drawing of one letter.
pub type Glyph { pub readonly letter: Char, pub readonly width: Size, pub readonly rows: List<Row> }
  claim every row in @rows { row.cells.size == @width }
  claim @letter == ' ' or @rows.any(row => row.cells.any(cell => is_visible(cell)))

pub type Font {
  pub readonly height: Size,
  pub layout: Layout,
  pub readonly glyphs: Map<Char, Glyph>,
}
  claim every letter, glyph in @glyphs { glyph.letter == letter and glyph.rows.size == @height }

pub table Fault | message: Str {
  not_a_font    | "this isn't a FIGlet font (unzip it first, if it's zipped)"
  bad_header    | "the font's header is damaged"
  right_to_left | "fonts that run from right to left aren't supported"
  cut_short     | "the font ends too soon"
  bad_code      | "expected a letter's code"
}

pub data BadFont { line_number: Int, fault: Fault }

data Header { blank_sign: Char, height: Size, comment_lines: Size, layout: Layout }

// Every font begins with printable ASCII and then these German letters, with no codes.
const german_letters = "ÄÖÜäöüß"

pub fn parse(contents: [u8]) -> Font {
  var lines = contents.split('\n').map(line => encoding.of(line).decode(line.trim_end()))
  while lines.last() is some(last) and last.is_empty() { _ = lines.pop() }
  header = parse_header(lines.first() else "")

  var font = Font { height: header.height, layout: header.layout, glyphs: Map() }
  var at = 1 + header.comment_lines
  for code in 32..=126 {
    font.define(Char(u8(code)), glyph_lines(lines, at, header.height), header.blank_sign)
    at += header.height
  }

  for letter in german_letters.chars {
    if at == lines.size { break }  // Many fonts stop after ASCII.
    font.define(letter, glyph_lines(lines, at, header.height), header.blank_sign)
    at += header.height
  }

  while at < lines.size {
    code = parse_code(lines[at]) else fail BadFont { line_number: at + 1, fault: :bad_code }
    drawing = glyph_lines(lines, at + 1, header.height)
    if letter_of(code) is some(letter) { font.define(letter, drawing, header.blank_sign) }
    at += 1 + header.height
  }

  font
}

fn parse_header(line: Str) -> Header {
  rest = line.strip_prefix("flf2a")
    else line.strip_prefix("tlf2a")
    else fail BadFont { line_number: 1, fault: :not_a_font }
  damaged = BadFont { line_number: 1, fault: :bad_header }
  blank_sign = rest.char_list().first() else fail damaged

  // Some fonts have a remark after their numbers.
  var numbers = List<Int>()
  for word in rest[blank_sign.utf8_size()..].words() { numbers.push(word.to_int() else break) }

  [lines, _, _, old_layout, comments, ..] = numbers else fail damaged
  height = Size.of(lines) else fail damaged
  comment_lines = Size.of(comments) else fail damaged
  if height == 0 { fail damaged }
  if numbers.get(5) == 1 { fail BadFont { line_number: 1, fault: :right_to_left } }

  bits = numbers.get(6) else full_layout(old_layout)
  Header { blank_sign, height, comment_lines, layout: layout_of(bits) }
}

const touching_bit = 64
const merging_bit = 128

// Converts the layout of an older header. Like FIGlet, it drops the rule for hard blanks.
fn full_layout(old_layout: Int) -> Int {
  if old_layout < 0 { return 0 }
  if old_layout == 0 { touching_bit } else { (old_layout & 31) | merging_bit }
}

fn layout_of(bits: Int) -> Layout {
  if (bits & merging_bit) == 0 {
    return if (bits & touching_bit) == 0 { :apart } else { :touching }
  }

  rules = Rule.all.filter(rule => (bits & rule.bit) != 0)
  if rules.is_empty() { :overlapping } else { :merging(rules) }
}

// A code is written as in C: in decimal, in octal after 0 or in hexadecimal after 0x.
fn parse_code(line: Str) -> Int? {
  word = (try line.words().first()).lower_ascii()
  digits = word.trim_prefix("-")
  size = if digits.strip_prefix("0x") is some(hex) {
    try hex.parse_digits(16)
  } else {
    try digits.parse_digits(if digits.starts_with("0") { 8 } else { 10 })
  }

  if word.starts_with("-") { -size } else { size }
}

// Negative codes and control characters hold tables and stand-ins, which no wording can name.
fn letter_of(code: Int) -> Char? {
  letter = try Char.of(try u32.of(code))
  if letter.is_unsafe_to_print() or letter < ' ' { none } else { letter }
}

fn glyph_lines(lines: [Text], at: Int, height: Size) -> [Text] {
  if at + height > lines.size { fail BadFont { line_number: lines.size, fault: :cut_short } }
  lines[at..at + height]
}

// A later drawing of a letter replaces an earlier one. Fonts fill in for the letters that they lack
// with blanks, so only the space is kept without a stroke.
fn Font.define(edit self, letter: Char, lines: [Text], blank_sign: Char) {
  proved require lines.size == @height
  claim @height == old @height

  rows = lines.map(line => cells_of(line, blank_sign))
  width = rows.map(row => row.size).max() else 0
  has_stroke = rows.any(row => row.any(cell => is_visible(cell)))
  if width == 0 or (letter != ' ' and not has_stroke) {
    _ = @glyphs.swap_remove(letter)
  } else {
    @glyphs[letter] = Glyph { letter, width, rows: rows.map(cells => Row(cells, width)) }
  }
}

// A line's last character, however often it's repeated, only marks its end.
fn cells_of(line: Str, blank_sign: Char) -> List<Char> {
  var cells = line.char_list()
  end_mark = cells.pop() else return []
  while cells.last() == end_mark { _ = cells.pop() }
  cells.map(cell => if cell == blank_sign { hard_blank } else { cell })
}

fn Row.new(take cells: List<Char>, width: Size) -> Row {
  proved require cells.size <= width
  claim result.cells.size == width and result.cells[..cells.size] == cells

  cells.grow_to(width, ' ')
  lead = cells.find_where(cell => cell != ' ') else width
  end = if cells.find_last_where(cell => cell != ' ') is some(last) { last + 1 } else { 0 }
  Row { cells, lead, end }
}

// Returns the letter that `letter` is read as. That's itself, unless it's a small letter that's
// drawn just like its capital.
pub fn Font.read_as(self, letter: Char) -> Char {
  claim if result != letter {
    result == unicode.upper_char(letter)
      and @glyphs.get(letter) is some(small)
      and @glyphs.get(result) is some(capital)
      and small.rows == capital.rows
  }

  capital = unicode.upper_char(letter)
  glyph = @glyphs.get(letter) else return letter
  capital_glyph = @glyphs.get(capital) else return letter
  if glyph.rows == capital_glyph.rows { capital } else { letter }
}

// Returns the text as a reading of its banner would spell it.
pub fn Font.spell(self, text: Str) -> Text {
  text.chars.map(letter => "{@read_as(letter)}").join("")
}
