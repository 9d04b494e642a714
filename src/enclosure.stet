// What stands beside a banner's strokes has to be in the same comment, quotes or command as they
// are. If it ends those, it's a mark that differs, and moving it could break the script.
import unicode
import ./colors
import ./ends { Side }
import ./frame { Frame, Trim }
import ./passage { Passage }
import ./picture { stroke_end, text_of }
import ./script { Line, Quote }
import ./strings { opens_string }

// Whether all of the row is in what its marks open. `around` is the passage that the banner is in.
pub fn holds(line: Line, marks: Frame, trim: Trim, around: Passage) -> Bool {
  (quotes, end) = (line.whole_quotes(), line.signs.size - marks.right)
  if quotes.any(quote => opens_or_closes(quote, line, marks.left, end)) { return false }

  own = quotes.first_where(quote => quote.start <= marks.left <= quote.end)
  mark = colors.shown(line.signs[(own?.start else 0)..marks.left])
  (logo, caption) = (line.signs[marks.left..][..trim.logo], line.signs[end - trim.caption..end])
  right = line.signs[end..(own?.end else line.signs.size)]
  not ends_text(logo, line, mark, right, around)
    and not opens_text(logo, mark, right)
    and not (line.echo_end is some(echo) and marks.left < echo <= marks.left + trim.logo)
    and not ends_text(caption, line, mark, right, around)
    and not (own is none and ends_command(caption, mark))
}

// Whether the signs look like code that opens a string around the row. A logo may well have quotes.
fn opens_text(signs: [Char], left: [Char], right: [Char]) -> Bool {
  is_value =
    signs.last_where(sign => not opens_string(sign) and sign is not ' ' | 'r') is some('=' | '(')
  (is_value and passage.is_opened_by(left + signs) and not left.any(sign => opens_string(sign)))
    or signs.any(sign => opens_string(sign) and right.has(sign) and not left.has(sign))
}

// Whether a line with the marks of a banner's outermost one is in the same text as it is.
pub fn is_shared(line: Line, outermost: Line, side: Side) -> Bool {
  (own, other) = (line.passage, outermost.passage)
  not line.ends_document
    and line.before.quoting() == outermost.before.quoting()
    and if side == :below { own.sure_part() == other.sure_part() } else { own == other }
}

fn opens_or_closes(quote: Quote, line: Line, start: Int, end: Int) -> Bool {
  start <= quote.end < end
    or (start < quote.start <= end and stroke_end(line.signs[start..quote.start]) > 0)
}

// Whether the signs look as if they close the string or the comment that a row is in.
pub fn ends_text(signs: [Char], line: Line, left: [Char], right: [Char], around: Passage) -> Bool {
  if around.is_ended_by(signs) { return true }
  if strings.is_line_comment(left) { return false }
  text = text_of(signs)
  if frame.comment_ends.any(
    closer => text.trim() == closer or (line.follows_opener and text.contains(closer))
  ) {
    return true
  }

  any at, sign in signs {
    opens_string(sign) and left.has(sign) and not right.has(sign) and not is_in_word(signs, at)
  }
}

// Whether the sign has a letter on each side, as an apostrophe does.
fn is_in_word(signs: [Char], at: Int) -> Bool {
  [at - 1, at + 1].all(next => unicode.is_letter(signs.get(next) else ' '))
}

// Whether the signs end a command that has no quotes, such as a batch file's echo.
fn ends_command(signs: [Char], left: [Char]) -> Bool {
  left.any(sign => unicode.is_letter(sign))
    and not left.any(sign => opens_string(sign))
    and not strings.is_line_comment(left)
    and any at, sign in signs { sign is '<' | '>' | '&' | '|' and signs.get(at - 1) != '^' }
}
