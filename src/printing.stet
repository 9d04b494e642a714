// What printf and echo make of a text, once the shell has taken off its quotes.

// `verbatim` is for printf's %s and for cat, and `escapes` is for echo -e and %b. `unfollowed` text
// may be printed in any of these ways. A `doubled` stroke is written twice to print once. After a
// backslash, each of the `escape_letters` means something to bash or to dash.
pub table Printing | doubled: Str | escape_letters: Str {
  verbatim         | ""           | ""
  plain_echo       | ""           | `\01234567abcefnrtv`
  escapes          | `\`          | `\01234567abcefnrtvEUux`
  format           | `\%`         | `\01234567abcefnrtvEUux'"?`
  unfollowed       | ""           | `\01234567abcefnrtvEUux'"?`
}

// These stand for the backslash of an escape such as \n, and the percent sign of a conversion such
// as %s. Neither is printed, so neither may pass for a stroke. Unicode keeps them for such uses.
pub const escape_mark: Char = '\u{fdd0}'
pub const conversion_mark: Char = '\u{fdd1}'

// printf would take a format that begins with a dash for an option.
const escaped_dash: List<Char> = ['\\', '0', '5', '5']

// Shells disagree on plain echo's escapes, so it's read and written as if it had none.
pub fn Printing.has_escapes(self) -> Bool { not @doubled.is_empty() }

pub fn Printing.begins_escape(self, text: [Char]) -> Bool {
  text is ['\\', letter, ..] and @escape_letters.chars.has(letter)
}

// Returns what shows in the text's first column, and how many characters that takes.
pub fn Printing.first_sign(self, text: [Char]) -> (Char, Size) {
  require text.size > 0

  sign = text[0]
  if not @doubled.chars.has(sign) { return (sign, 1) }
  if text.get(1) == sign { return (sign, 2) }
  if self == :format and text.first_items(escaped_dash.size) == escaped_dash {
    return ('-', escaped_dash.size)
  }

  (if sign == '%' { conversion_mark } else if @begins_escape(text) { escape_mark } else { sign }, 1)
}

// Returns the text that prints as this stroke. `is_first` says that it comes right after the marks.
pub fn Printing.escaped(self, stroke: Char, is_first: Bool) -> List<Char> {
  if self == :format and stroke == '-' and is_first { return escaped_dash }
  if @doubled.chars.has(stroke) { [stroke, stroke] } else { [stroke] }
}
