// Judges whether new strokes could be taken for code. A shell's are escaped, but in other languages
// there's only the look of the marks to go by, so this errs toward refusing.
import unicode
import ./fitting { NewLine }
import ./frame { is_quote }
import ./picture { text_of }
import ./place { Place }
import ./script { Line, Script }

pub type Hazard =
  | stroke(Text)  // These strokes would mean something there.
  | shell_code    // The old strokes aren't all in one comment, quote or here-document.

const line_comments: List<Text> = ["#", "//", ";", "--", "%", "!", "::", "rem", "@rem", "dnl"]
const closers: List<Text> = ["*/", "-->", "*)", "#>", `"""`, "'''"]
const special_in_quotes = "\\`$"
const special_in_code = "\\`$\"'|&<>^%;"

pub fn find(script: Script, place: Place, new_lines: [NewLine]) -> Hazard? {
  band = script.lines[place.top..place.bottom]
  if band[0].before.quoting() == :unknown {
    return risky_strokes(script.lines, place, new_lines).map(strokes => :stroke(strokes))
  }

  for line in band {
    (quoting, _) = script.in_force_at(line, place.frame.left)
    cells = script.cells(line)[place.frame.left..line.signs.size - place.frame.right]
    if quoting == :code or cells.any(cell => cell.quoting != quoting) { return :shell_code }
  }

  none
}

fn risky_strokes(lines: [Line], place: Place, new_lines: [NewLine]) -> Text? {
  last = lines[place.bottom - 1]
  (left, right) = (place.frame.left, place.frame.right)
  mark = text_of(last.signs[..left]).trim().lower_ascii()
  if is_line_comment(mark, right) {
    // In C or a makefile, this would join the next line to the comment.
    joins = new_lines.last()?.signs.last() == '\\' and last.signs.last() != '\\'
    return if joins { "\\" } else { none }
  }

  // Whatever the old strokes had is harmless there.
  old_strokes =
    lines[place.top..place.bottom].map(line => text_of(place.frame.between(line))).join("\n")
  special = special_after(if left > 0 { mark } else { quote_above(lines[..place.top]) })
  for line in new_lines {
    strokes = line.signs[left..line.signs.size - right]
    for sign in strokes {
      if special.chars.has(sign) and not old_strokes.chars.has(sign) { return "{sign}" }
    }

    // The marks' inner edges can combine with a stroke, as the star of " *" does with a slash.
    if strokes.last() == '\\' and right > 0 and not special.is_empty() { return "\\" }
    if strokes.is_empty() { continue }
    edged = text_of(line.signs[max(left - 1, 0)..line.signs.size - max(right - 1, 0)])
    for closer in closers {
      if edged.contains(closer) and not old_strokes.contains(closer) { return closer }
    }
  }

  none
}

fn is_line_comment(mark: Str, right: Size) -> Bool {
  is_basic = mark == "'" and right == 0
  first_word = mark.cut(' ').0
  is_basic or line_comments.any(sign => {
    if sign.bytes.any(byte => byte.is_letter()) {
      first_word == sign
    } else {
      mark.starts_with(sign)
    }
  })
}

// Returns the quote that ends the last line before a bare banner, which may open a long string.
fn quote_above(lines: [Line]) -> Text {
  sign = lines.last_where(line => not line.signs.is_empty())?.signs.last() else return ""
  if opens_string(sign) { "{sign}" } else { "" }
}

fn opens_string(sign: Char) -> Bool { is_quote(sign) or sign == '`' }

// Returns the characters that may mean something after this mark.
fn special_after(mark: Str) -> Text {
  quotes = mark.char_list().filter(sign => opens_string(sign))
  if not quotes.is_empty() { return text_of(quotes) + special_in_quotes }
  if mark.chars.any(sign => unicode.is_letter(sign)) { special_in_code } else { "" }
}
