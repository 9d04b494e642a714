// Guesses which lines are in a long string, by what most languages have in common. It's for text
// that isn't followed as a shell script is: other files, and what a shell script passes on.
import unicode
import ./frame { is_quote }
import ./picture { text_of }
import ./script { Line }

// A string that goes on past the end of a line. A `document` is one that's plain from its opening
// alone, however it ends. Any other here-document is known by its end word, in documents.stet.
pub type LongString =
  | quoted(quote: Char, count: Size, is_raw: Bool)
  | document(end_word: List<Char>)

const line_comments: List<Text> = ["#", "//", ";", "--", "%", "!", "::", "rem", "@rem", "dnl"]

// Every line of a here-document has a copy of its end word, so only this much is compared.
const max_end_word = 32

pub fn opens_string(sign: Char) -> Bool { is_quote(sign) or sign == '`' }

// Whether a quote after these signs takes backslashes as they are, as Python's r"…" does.
pub fn is_raw_after(signs: [Char]) -> Bool {
  signs.last() is some('r' | 'R') and not unicode.is_letter(signs.get(signs.size - 2) else ' ')
}

pub fn is_line_comment(signs: [Char]) -> Bool {
  text = text_of(signs).trim().lower_ascii()
  line_comments.any(mark => {
    if mark.bytes.any(byte => byte.is_letter()) {
      text.cut(' ').0 == mark
    } else {
      text.starts_with(mark)
    }
  })
}

// Returns the string that's open after a line, given the one that was open before it.
pub fn open_after(line: [Char], open: LongString?) -> LongString? {
  match open {
    some(:document(end_word)) => {
      indent = line.find_where(sign => sign != ' ') else 0
      if line[indent..].first_items(end_word.size) == end_word { none } else { open }
    }
    some(:quoted(quote, count, _)) =>
      opened_from(line, end_of_string(line, 0, quote, count) else return open)
    none => {
      opened = try opened_from(line, 0)
      if is_remark(line) { none } else { opened }
    }
  }
}

// Returns the last line before a bare banner, if it ends in a quote that may open a long string.
pub fn opening_above(lines: [Line]) -> [Char] {
  line = lines.last_where(other => not other.signs.is_empty()) else return []
  if opens_string(line.signs[line.signs.size - 1]) { line.signs } else { [] }
}

// Whether the line looks like a comment, or a part of one, where quotes needn't come in pairs.
fn is_remark(line: [Char]) -> Bool {
  text = text_of(line)
  is_line_comment(line) or ["/*", "* ", "' "].any(mark => text.trim_start().starts_with(mark))
}

// Returns the string that's opened at `start` or later, and isn't closed on this line.
fn opened_from(line: [Char], start: Int) -> LongString? {
  var at = start
  while at < line.size {
    match line[at..] {
      [' ', '#', ' ', ..] | [' ', '/', '/', ..] => break
      ['\\', ..] => at += 2
      ['<', '<', ..] if end_word_at(line, at) is some(end_word) => return :document(end_word)
      [quote, ..] if opens_string(quote) => {
        count: Size = if line[at..].first_items(3) == [quote, quote, quote] { 3 } else { 1 }
        end = end_of_string(line, at + count, quote, count)
        if end is none and (count == 3 or may_begin_value(line[..at], quote)) {
          return :quoted(quote, count, is_raw_after(line[..at]))
        }

        at = end else (at + 1)
      }
      else => at += 1
    }
  }

  none
}

// Returns the column after each << that's outside a line's comment and its short strings.
pub fn after_each_opener(line: [Char]) -> List<Int> {
  var found = List<Int>(), at = 0
  if not line.has('<') { return found }
  while at < line.size {
    match line[at..] {
      [' ', '#', ' ', ..] | [' ', '/', '/', ..] => break
      ['\\', ..] => at += 2
      [quote, ..] if is_quote(quote) => at = end_of_string(line, at + 1, quote, 1) else (at + 1)
      ['<', '<', ..] => {
        found.push(at + 2)
        at += 1
      }
      else => at += 1
    }
  }

  if found.is_empty() or is_remark(line) { [] } else { found }
}

// Returns the column after the closing quotes.
fn end_of_string(line: [Char], start: Int, quote: Char, count: Size) -> Int? {
  var at = start
  while at + count <= line.size {
    if line[at..at + count].all(sign => sign == quote) { return at + count }
    at += if line[at] == '\\' { 2 } else { 1 }
  }

  none
}

// Tells an opening quote from an apostrophe, a sign for inches or another banner's stroke.
fn may_begin_value(before: [Char], quote: Char) -> Bool {
  sign = before.last_where(other => other != ' ') else return quote != '\''
  if unicode.is_letter(sign) {
    quote != '\'' or before.last() == ' '
  } else {
    "=([,:+@$".chars.has(sign)
  }
}

// Returns the word after the << at `at`, if it's in capitals and isn't quoted.
fn end_word_at(line: [Char], at: Int) -> List<Char>? {
  if line.get(at - 1) is some('0'..='9' | 'A'..='Z' | ')') { return none }  // It's a shift.
  start = if line.get(at + 2) is some('-' | '~' | ' ') { at + 3 } else { at + 2 }
  rest = line[start..].first_items(max_end_word)
  size = rest.find_where(sign => sign is not 'A'..='Z' | '_') else rest.size

  // With a blank before it, it's a shift too, unless the command is cat.
  is_shift =
    line.get(at + 2) == ' ' and not text_of(line.first_items(max_end_word)).contains("cat ")
  if size == 0 or is_shift { none } else { copy rest[..size] }
}
