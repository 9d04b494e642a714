// Judges whether new strokes could be taken for code. Most of a shell's can be escaped, but in
// other languages there's only the look of the marks to go by, so this errs toward refusing.
import unicode
import ./command { is_echo_option }
import ./fitting { NewLine }
import ./frame { Frame, is_quote }
import ./picture { text_of }
import ./place { Place }
import ./printing { Printing, escape_mark }
import ./script { Line, Script }
import ./shell { Quoting }

pub type Hazard =
  | stroke(Text)  // These strokes would mean something there.
  | shell_code    // The old strokes aren't all in one comment, quote or here-document.

const line_comments: List<Text> = ["#", "//", ";", "--", "%", "!", "::", "rem", "@rem", "dnl"]
const closers: List<Text> = ["*/", "-->", "*)", "#>", `"""`, "'''"]
const special_in_quotes = "\\`$"
const special_in_code = "\\`$\"'|&<>^%;"
const special_after_dollar = `({[-#?*@!`

pub fn find(script: Script, place: Place, new_lines: [NewLine]) -> Hazard? {
  band = script.lines[place.top..place.bottom]
  if band[0].before.quoting() == :unknown {
    return risky_strokes(script.lines, place, new_lines).map(strokes => :stroke(strokes))
  }

  for line in band {
    (quoting, _) = script.in_force_at(line, place.frame.left)
    cells = script.cells(line)[place.frame.left..line.signs.size - place.frame.right]
    if quoting == :code or cells.any(cell => cell.quoting != quoting) { return :shell_code }
  }

  for line in new_lines {
    if misprinted(script, place.frame, line) is some(sign) { return :stroke("{sign}") }
  }

  none
}

// Returns a stroke that a shell script wouldn't print, and that isn't helped by an escape.
fn misprinted(script: Script, marks: Frame, line: NewLine) -> Char? {
  (quoting, how) = script.in_force_at(script.lines[line.model], marks.left)
  if how == :plain_echo
      and echoes_differ(line.signs, marks)
      and not shell.names_bash(script.contents) {
    return '\\'
  }

  strokes = line.signs[marks.left..line.signs.size - marks.right]
  first = try strokes.first()
  is_option = how is :plain_echo | :escapes and is_echo_option(text_of(strokes))
  if is_option or runs_on(line.signs[..marks.left], first, quoting, how) { first } else { none }
}

// Whether a stroke would become part of the variable or the numeric escape that a mark ends in.
fn runs_on(mark: [Char], stroke: Char, quoting: Quoting, how: Printing) -> Bool {
  at = mark.find_last_where(sign => not is_in_name(sign)) else return false
  if mark[at] == '$' and quoting is :double | :here_document {
    return is_in_name(stroke) or (at + 1 == mark.size and special_after_dollar.chars.has(stroke))
  }

  is_escape =
    mark[at] == escape_mark or (mark[at] == '\\' and (quoting == :dollar or how == :plain_echo))
  is_escape and match mark.get(at + 1) {
    some('0'..='7') => stroke.to_digit(8) is not none
    some('x' | 'u' | 'U') => stroke.to_digit(16) is not none
    else => false
  }
}

fn is_in_name(sign: Char) -> Bool { sign is 'a'..='z' | 'A'..='Z' | '0'..='9' | '_' }

// Whether dash's echo would take a stroke for part of an escape, which bash's never does.
fn echoes_differ(signs: [Char], marks: Frame) -> Bool {
  end = signs.size - marks.right

  // An escape may begin or end in a mark, even past a closing quote. A variable or a command there
  // may well give a backslash, as a color code does.
  var text = copy signs[max(marks.left - 1, 0)..end]
  if signs[end..].first_where(sign => not is_quote(sign)) is some(next) {
    text.push(if next is '$' | '`' { '\\' } else { next })
  }

  any at in 0..text.size { Printing.plain_echo.begins_escape(text[at..]) }
}

fn risky_strokes(lines: [Line], place: Place, new_lines: [NewLine]) -> Text? {
  last = lines[place.bottom - 1]
  (left, right) = (place.frame.left, place.frame.right)
  mark = text_of(last.signs[..left]).trim().lower_ascii()
  if is_line_comment(mark, right) {
    // In C or a makefile, this would join the next line to the comment.
    joins = new_lines.last()?.signs.last() == '\\' and last.signs.last() != '\\'
    return if joins { "\\" } else { none }
  }

  // Whatever the old strokes had is harmless there.
  old_strokes =
    lines[place.top..place.bottom].map(line => text_of(place.frame.between(line))).join("\n")
  special = special_after(if left > 0 { mark } else { quote_above(lines[..place.top]) })
  for line in new_lines {
    strokes = line.signs[left..line.signs.size - right]
    for sign in strokes {
      if special.chars.has(sign) and not old_strokes.chars.has(sign) { return "{sign}" }
    }

    // The marks' inner edges can combine with a stroke, as the star of " *" does with a slash.
    if strokes.last() == '\\' and right > 0 and not special.is_empty() { return "\\" }
    if strokes.is_empty() { continue }
    edged = text_of(line.signs[max(left - 1, 0)..line.signs.size - max(right - 1, 0)])
    for closer in closers {
      if edged.contains(closer) and not old_strokes.contains(closer) { return closer }
    }
  }

  none
}

fn is_line_comment(mark: Str, right: Size) -> Bool {
  is_basic = mark == "'" and right == 0
  first_word = mark.cut(' ').0
  is_basic or line_comments.any(sign => {
    if sign.bytes.any(byte => byte.is_letter()) {
      first_word == sign
    } else {
      mark.starts_with(sign)
    }
  })
}

// Returns the quote that ends the last line before a bare banner, which may open a long string.
fn quote_above(lines: [Line]) -> Text {
  sign = lines.last_where(line => not line.signs.is_empty())?.signs.last() else return ""
  if opens_string(sign) { "{sign}" } else { "" }
}

fn opens_string(sign: Char) -> Bool { is_quote(sign) or sign == '`' }

// Returns the characters that may mean something after this mark.
fn special_after(mark: Str) -> Text {
  quotes = mark.char_list().filter(sign => opens_string(sign))
  if not quotes.is_empty() { return text_of(quotes) + special_in_quotes }
  if mark.chars.any(sign => unicode.is_letter(sign)) { special_in_code } else { "" }
}
