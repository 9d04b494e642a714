// Judges whether new strokes could be taken for code. Most of a shell's can be escaped, but in
// other languages there's only the look of the marks to go by, so this errs toward refusing.
import unicode
import ./backslashes
import ./colors { is_in_name }
import ./command { is_echo_option }
import ./ends
import ./frame { Frame, is_quote }
import ./new_line { NewLine }
import ./picture { text_of }
import ./place { Place }
import ./printing { Printing, escape_mark }
import ./script { Line, Script, inner_start }
import ./shell { Quoting }
import ./strings { opens_string }

pub type Hazard =
  | stroke(Text)  // These strokes would mean something there.
  | shell_code    // The old strokes aren't all in one comment, quote or here-document.
  | too_tangled   // The script's quotes weren't followed this far.
  | no_marks      // A row has to come back, and the banner's few lines all differ.

// The characters that may mean something where a banner stands. With `has_escapes`, what one
// means may depend on what follows it.
pub data Special { signs: Text = "", has_escapes: Bool = false }

// A special character or an escape. `escapes_end` is for a backslash that's the last of its row.
data Use { strokes: Text, escapes_end: Bool }

const closers: List<Text> = frame.comment_ends + [`"""`, "'''"]
const special_in_quotes = "\\`$"
const special_in_code = "\\`$\"'|&<>^%;"
const special_after_dollar = `({[-#?*@!`

pub fn find(script: Script, place: Place, new_lines: [NewLine]) -> Hazard? {
  if not script.kind.is_shell {
    return risky_strokes(script.lines, place, new_lines).map(strokes => :stroke(strokes))
  }

  band = script.lines[place.top..place.bottom]
  for at, line in band {
    if line.before.has_given_up { return :too_tangled }
    marks = place.frame_of(place.top + at)
    (quoting, _) = script.in_force_at(line, marks.left)
    inner = place.trim_of(place.top + at).within(marks)
    cells = script.cells(line)[inner.left..line.signs.size - inner.right]
    if quoting == :code or cells.any(cell => cell.quoting != quoting) { return :shell_code }
  }

  if new_lines.size > band.size and not ends.shows_middle(band, place) { return :no_marks }
  if new_unfollowed(script, place, new_lines) is some(sign) { return :stroke("{sign}") }
  for line in new_lines {
    if misprinted(script, place, line) is some(sign) { return :stroke("{sign}") }
  }

  special = special_when_passed_on(script, place)
  new_special(script.lines, place, new_lines, special).map(strokes => :stroke(strokes))
}

// Text that isn't followed may reach printf after all. Returns the first sign of a conversion or an
// escape in its new strokes. Any that the old had is harmless.
fn new_unfollowed(script: Script, place: Place, new_lines: [NewLine]) -> Char? {
  var harmless = Set<Text>()
  for at in place.top..place.bottom {
    (line, marks) = (script.lines[at], place.trim_of(at).within(place.frame_of(at)))
    end = line.signs.size - marks.right
    text = if line.ends_unfollowed_at(end) { line.signs[..end] } else { line.signs[..] }
    harmless.extend(special_to_printf(text, marks.left, end))
  }

  new_lines
    .filter(line => line.in_force(script, place).1 == :unfollowed)
    .flat_map(
      line => special_to_printf(line.signs, line.inner().left, line.signs.size - line.inner().right)
    )
    .first_where(special => not harmless.has(special))?.chars
    .first()
}

// Returns each percent sign among the strokes `start..end`, and each escape that has one of them.
fn special_to_printf(signs: [Char], start: Int, end: Int) -> List<Text> {
  var found = List<Text>()
  for at in max(start - 1, 0)..end {
    if at >= start and signs[at] == '%' { found.push("%") }
    next = signs.get(at + 1) else break
    if Printing.unfollowed.begins_escape([
      signs[at],
      if at + 1 < end { next } else { at_worst(next) },
    ]) {
      found.push("\\{next}")
    }
  }

  found
}

// A mark's variable or command may well give a backslash, as a color code does.
fn at_worst(sign: Char) -> Char {
  if sign is '$' | '`' { '\\' } else { sign }
}

// The shell's text may be code in its turn, as it is for `sh -c` or `cat >rc.local`. Then a string
// in it gets no escapes, so it's judged as one of another language is.
fn special_when_passed_on(script: Script, place: Place) -> Special {
  (line, left) = (script.lines[place.top], place.frame_of(place.top).left)
  cells = script.cells(line)[..left]
  (quoting, _) = script.in_force_at(line, left)
  is_comment = quoting == :literal and line.before.quoting() != :literal
  if is_comment { return Special {} }

  mark = line.signs[inner_start(line, cells)..left]
  is_open = "\"'`".chars.any(quote => mark.count(sign => sign == quote) % 2 == 1)
  special_in(line).plus(
    if is_open {
      special_after(mark)
    } else if quoting == :backticks {
      Special { signs: special_in_code + "()", has_escapes: true }
    } else {
      Special {}
    }
  )
}

// Returns a stroke that a shell script wouldn't print, and that isn't helped by an escape.
fn misprinted(script: Script, place: Place, line: NewLine) -> Char? {
  marks = line.inner()
  (quoting, how) = line.in_force(script, place)
  if how == :plain_echo
      and echoes_differ(line.signs, marks)
      and not shell.names_bash(script.contents) {
    return '\\'
  }

  strokes = line.strokes()
  first = try strokes.first()
  is_option = how is :plain_echo | :escapes and is_echo_option(text_of(strokes))
  if is_option or runs_on(line.signs[..marks.left], first, quoting, how) { first } else { none }
}

// Whether a stroke would become part of the variable or the numeric escape that a mark ends in.
pub fn runs_on(mark: [Char], stroke: Char, quoting: Quoting, how: Printing) -> Bool {
  at = mark.find_last_where(sign => not is_in_name(sign)) else return false
  if mark[at] == '$' and quoting is :double | :here_document {
    return is_in_name(stroke) or (at + 1 == mark.size and special_after_dollar.chars.has(stroke))
  }

  is_escape =
    mark[at] == escape_mark or (mark[at] == '\\' and (quoting == :dollar or how == :plain_echo))
  is_escape and match mark.get(at + 1) {
    some('0'..='7') => stroke.to_digit(8) is not none
    some('x' | 'u' | 'U') => stroke.to_digit(16) is not none
    else => false
  }
}

// Whether dash's echo would take a stroke for part of an escape, which bash's never does.
fn echoes_differ(signs: [Char], marks: Frame) -> Bool {
  end = signs.size - marks.right

  // An escape may begin or end in a mark, even past a closing quote.
  var text = copy signs[max(marks.left - 1, 0)..end]
  if signs[end..].first_where(sign => not is_quote(sign)) is some(next) {
    text.push(at_worst(next))
  }

  any at in 0..text.size { Printing.plain_echo.begins_escape(text[at..]) }
}

// Returns what may be special where a banner stands, apart from what a shell script's own quotes
// are followed for.
pub fn special_at(script: Script, place: Place) -> Special {
  if script.kind.is_shell { return special_when_passed_on(script, place) }

  special_in_other_file(script.lines, place) else Special {}
}

// Returns none in a comment that ends with its line.
fn special_in_other_file(lines: [Line], place: Place) -> Special? {
  (Frame { left, right }, in_string) = (place.marks.middle, special_in(lines[place.top]))
  mark = lines[place.bottom - 1].signs[..left]
  is_basic = text_of(mark).trim() == "'" and right == 0
  if in_string.signs.is_empty() and (is_basic or strings.is_line_comment(mark)) { return none }
  opening = if left > 0 { mark } else { strings.opening_above(lines[..place.top]) }
  in_string.plus(special_after(opening))
}

// Returns the end of a comment or a long string that new text has more often than the old had.
pub fn new_closer(script: Script, place: Place, old_text: Str, new_text: Str) -> Text? {
  if script.kind.is_shell or special_in_other_file(script.lines, place) is none { return none }

  copy closers.first_where(closer => new_text.count(closer) > old_text.count(closer))
}

fn risky_strokes(lines: [Line], place: Place, new_lines: [NewLine]) -> Text? {
  special = special_in_other_file(lines, place)
    else return if backslashes.continues_comment(new_lines, lines, place) { "\\" } else { none }
  if new_special(lines, place, new_lines, special) is some(strokes) { return strokes }

  old_strokes = place.lettering_in(lines).map(row => text_of(row)).join("\n")
  for line in new_lines {
    if backslashes.escapes_mark(line, place, special) { return "\\" }
    if line.strokes().is_empty() { continue }

    // The marks' inner edges can combine with a stroke, as the star of " *" does with a slash.
    inner = line.inner()
    edged = text_of(line.signs[max(inner.left - 1, 0)..line.signs.size - max(inner.right - 1, 0)])
    for closer in closers {
      if edged.contains(closer) and not old_strokes.contains(closer) { return closer }
    }
  }

  none
}

// Returns a special character or an escape in the new strokes. Any that the old had is harmless.
fn new_special(lines: [Line], place: Place, new_lines: [NewLine], special: Special) -> Text? {
  harmless = Set.of(place.lettering_in(lines).flat_map(row => special.uses_in(row)))
  new_lines
    .flat_map(line => special.uses_in(line.strokes()))
    .first_where(use => not harmless.has(use))?.strokes
}

// Returns each special character in a row, along with the next if that changes its meaning.
fn Special.uses_in(self, row: [Char]) -> List<Use> {
  var uses = List<Use>(), at = 0
  while at < row.size {
    size = if @has_escapes and row.get(at + 1) is some(next) and combines(row[at], next) {
      2
    } else {
      1
    }

    if @signs.chars.has(row[at]) {
      escapes_end = @has_escapes and row[at..] == ['\\']
      uses.push(Use { strokes: text_of(row[at..at + size]), escapes_end })
    }

    at += size
  }

  uses
}

pub fn combines(sign: Char, next: Char) -> Bool {
  match sign {
    '\\' => opens_string(next) or next is '\\' | '$' or (is_in_name(next) and next != '_')
    '$' => next == '$' or is_in_name(next) or special_after_dollar.chars.has(next)
    '%' => next == '%' or is_in_name(next)
    else => false
  }
}

fn Special.plus(self, other: Special) -> Special {
  Special { signs: @signs + other.signs, has_escapes: @has_escapes or other.has_escapes }
}

// Returns what's special in any long string or here-document that the line begins in.
fn special_in(line: Line) -> Special {
  in_document = if line.passage.is_document() {
    Special { signs: special_in_quotes, has_escapes: true }
  } else {
    Special {}
  }

  string = line.passage.string else return in_document
  in_document.plus(Special {
    signs: "{string.quote}{special_in_quotes}",
    has_escapes: not string.is_raw,
  })
}

fn special_after(mark: [Char]) -> Special {
  opening = mark.find_where(sign => opens_string(sign)) else return Special {
    signs: if mark.any(sign => unicode.is_letter(sign)) { special_in_code } else { "" },
  }

  quotes = text_of(mark.filter(sign => opens_string(sign)))
  percent = if text_of(mark).lower_ascii().contains("printf") { "%" } else { "" }
  Special {
    signs: "{quotes}{special_in_quotes}{percent}",
    has_escapes: not strings.is_raw_after(mark[..opening]),
  }
}
