// Guesses where strings and comments begin and end, by what most languages have in common.
import unicode
import ./frame { is_quote }
import ./picture { text_of }
import ./script { Line }

// A string that goes on past the end of a line. It's opened and closed by `count` of its quotes.
pub data LongString { quote: Char, count: Size, is_raw: Bool }

const line_comments: List<Text> = ["#", "//", ";", "--", "%", "!", "::", "rem", "@rem", "dnl"]

pub fn opens_string(sign: Char) -> Bool { is_quote(sign) or sign == '`' }

// Whether a quote after these signs takes backslashes as they are, as Python's r"…" does.
pub fn is_raw_after(signs: [Char]) -> Bool {
  signs.last() is some('r' | 'R') and not unicode.is_letter(signs.get(signs.size - 2) else ' ')
}

pub fn is_line_comment(signs: [Char]) -> Bool {
  text = text_of(signs).trim().lower_ascii()
  line_comments.any(mark => {
    if mark.bytes.any(byte => byte.is_letter()) {
      text.cut(' ').0 == mark
    } else {
      text.starts_with(mark)
    }
  })
}

// Returns the last line before a bare banner, if it ends in a quote that may open a long string.
pub fn opening_above(lines: [Line]) -> [Char] {
  line = lines.last_where(other => not other.signs.is_empty()) else return []
  if opens_string(line.signs[line.signs.size - 1]) { line.signs } else { [] }
}

// Whether the line looks like a comment, or a part of one, where quotes needn't come in pairs.
pub fn is_remark(line: [Char]) -> Bool {
  text = text_of(line)
  is_line_comment(line) or ["/*", "* ", "' "].any(mark => text.trim_start().starts_with(mark))
}

// Returns the column of the next quote or <<, unless the line's comment comes first.
pub fn next_opener(line: [Char], start: Int) -> Int? {
  var at = start
  while at < line.size {
    match line[at..] {
      [' ', '#', ' ', ..] | [' ', '/', '/', ..] => break
      ['\\', ..] => at += 2
      ['<', '<', ..] => return at
      [quote, ..] if opens_string(quote) => return at
      else => at += 1
    }
  }

  none
}

// Returns the column after the closing quotes.
pub fn end_of_string(line: [Char], start: Int, quote: Char, count: Size) -> Int? {
  var at = start
  while at + count <= line.size {
    if line[at..at + count].all(sign => sign == quote) { return at + count }
    at += if line[at] == '\\' { 2 } else { 1 }
  }

  none
}

// Tells an opening quote from an apostrophe, a sign for inches or another banner's stroke.
pub fn may_begin_value(before: [Char], quote: Char) -> Bool {
  sign = before.last_where(other => other != ' ') else return quote != '\''
  if unicode.is_letter(sign) {
    quote != '\'' or before.last() == ' '
  } else {
    "=([,:+@$".chars.has(sign)
  }
}
