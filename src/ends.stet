// In a shell script, a quoted banner's first and last lines may differ from the others outside the
// quotes, as when one opens the quotes, or has > for the others' >>.
import ./alphabet { Alphabet }
import ./colors { Color }
import ./frame { Frame, Marks }
import ./palette
import ./picture { stroke_end, text_of }
import ./place { Place }
import ./script { Line, Quote }

// What stands on each side of something on a line.
data Outside { left: [Char], right: [Char] }

// Returns what a line has around a banner's quotes, along with the quotes themselves.
fn outside(line: Line, quote: Quote) -> Outside {
  Outside { left: line.signs[..quote.start], right: line.signs[quote.end..] }
}

fn Outside.frame(self) -> Frame { Frame { left: @left.size, right: @right.size } }

// Returns the marks that a band might have. `frames_of` gives the frames to try for lines whose
// marks are all alike.
pub fn marks_by(
  band: [Line],
  alphabet: Alphabet,
  frames_of: fn([Line]) -> List<Frame>,
) -> List<Marks> {
  var found = frames_of(band).map(middle => Marks { middle })
  if evened(band, alphabet) is some(even) {
    found.append(frames_of(even.lines).filter_map(inner => even.marks_for(inner, band)))
  }

  found
}

// `lines` has just what a band's quotes hold, between `padding` stand-ins for the rest. `marks` is
// what was cut off.
type Evened { lines: List<Line>, padding: Size, marks: Marks }

// Returns none unless the band is in quotes, and its first or last line differs outside them.
fn evened(band: [Line], alphabet: Alphabet) -> Evened? {
  (last, is_one_text) = (band.size - 1, (try band[1].quotes.first()).start == 0)
  own = try row_quote(band, 1, is_one_text, alphabet)
  var middle = outside(band[1], own)
  if is_one_text and last > 1 and not middle.right.is_empty() { return none }
  for at in 2..last {
    if outside(band[at], try row_quote(band, at, is_one_text, alphabet)) != middle { return none }
  }

  first = try row_quote(band, 0, is_one_text, alphabet)
  final = try row_quote(band, last, is_one_text, alphabet)
  (head, foot) = (outside(band[0], first), outside(band[last], final))
  if head == middle and foot == middle { return none }

  // This rules out most lines quickly.
  if not band[0].signs[first.start..first.end].any(sign => sign != ' ' and alphabet.may_draw(sign))
      or not lines_up(band[0], first, band[1], own, alphabet)
      or not lines_up(band[last], final, band[1], own, alphabet) {
    return none
  }

  // Of two lines, the first shows how a row ends if it goes on to the second. Else the second does,
  // but only if it adds to the file that the first began.
  if last == 1 and goes_on(band[0]) { middle.right = head.right }
  is_in_doubt = last == 1 and not goes_on(band[0]) and not begins_file(head, foot)

  var marks = Marks { middle: middle.frame() }
  if head != middle { marks.first = head.frame() }
  if foot != middle or is_in_doubt { marks.last = foot.frame() }
  lines = List.filled_by(band.size, at => {
    quote = row_quote(band, at, is_one_text, alphabet) else panic("each line was looked at")
    inside = band[at].signs[quote.start..quote.end]
    signs = if is_one_text { copy inside[..stroke_end(inside)] } else { ['"'] + inside + ['"'] }
    Line { ..band[at], signs }
  })

  Evened { lines, padding: if is_one_text { 0 } else { 1 }, marks }
}

// Returns the quotes that hold the row of line `at`. Either one text has all the rows, or each has
// quotes of its own.
fn row_quote(band: [Line], at: Int, is_one_text: Bool, alphabet: Alphabet) -> Quote? {
  line = band[at]
  if is_one_text {
    return copy line.quotes.get(if at == 0 { line.quotes.size - 1 } else { 0 })
  }

  quote = try likeliest(line, alphabet)
  if line.encloses(quote) { quote } else { none }
}

// Returns the marks that the band has, if its evened lines have this frame.
fn Evened.marks_for(self, inner: Frame, band: [Line]) -> Marks? {
  if min(inner.left, inner.right) < @padding { return none }
  (left, right) = (inner.left - @padding, inner.right - @padding)
  var marks = Marks { middle: @marks.middle.widened(left, right) }
  marks.first = @marks.first.map(first => first.widened(left, right))
  marks.last = @marks.last.map(last => {
    // Blanks between a right mark and the quote that ends the whole text belong to the mark.
    blanks =
      last.between(band[band.size - 1]).size + 2 * @padding - @lines[band.size - 1].signs.size
    last.widened(left, if right == 0 { 0 } else { right + blanks })
  })

  marks
}

// Returns the quotes that hold a line's row, and the marks that it has inside them.
fn holding(line: Line, marks: Frame) -> (Quote, Outside)? {
  end = line.signs.size - marks.right
  quote = try line.quotes.first_where(quote => quote.start <= marks.left and end <= quote.end)
  (quote, Outside { left: line.signs[quote.start..marks.left], right: line.signs[end..quote.end] })
}

// Returns what a line shows in line with the model's row. It's for a line that may be a banner's,
// whatever marks it has.
pub fn row_like(line: Line, model: Line, marks: Frame, alphabet: Alphabet) -> List<Char> {
  if printed_like(line, model, marks, alphabet) is some(row) { return row }
  if marks.encloses(line, model) { return copy marks.between(line) }
  copy line.signs[min(marks.left, line.signs.size)..]
}

// The same as it's printed, if both are in quotes.
fn printed_like(line: Line, model: Line, marks: Frame, alphabet: Alphabet) -> List<Char>? {
  (_, inner) = try holding(model, marks)
  quote = try likeliest(line, alphabet)
  if marks.left > 0 and marks.encloses(line, model) { return colors.shown(marks.between(line)) }
  inside = line.signs[quote.start..quote.end]
  colors.shown(inside[min(inner.left.size, inside.size)..])
}

// Which way a line lies from a banner.
pub type Side = above | below

// Returns the banner's own line on this side.
pub fn Side.outermost(self, place: Place) -> Int {
  if self == :above { place.top } else { place.bottom - 1 }
}

// Returns the line next to it.
pub fn Side.beyond(self, place: Place) -> Int {
  if self == :above { place.top - 1 } else { place.bottom }
}

// Returns the frame of a line next to a banner, if it's the banner's blank row though it differs
// outside the quotes. With no strokes to go by, it has to be plain that it's printed with the rest.
// `model` is the banner's line beside it, and `is_row` says whether a frame leaves a blank row.
// `cut_colors` are any that were taken out of the line.
pub fn blank_row(
  line: Line,
  cut_colors: [Color],
  model: Line,
  marks: Frame,
  side: Side,
  place: Place,
  is_row: fn(Frame) -> Bool,
) -> Frame? {
  (own, inner) = try holding(model, marks)
  blanks = line.quotes.filter(quote => inner.frame_in(line, quote) is some(found) and is_row(found))
  quote = try (if side == :above { blanks.last() } else { blanks.first() })
  if quote.printing != own.printing or not starts_in_line(line, quote, model, own) { return none }

  (mine, theirs) = (outside(line, quote), outside(model, own))
  found = try inner.frame_in(line, quote)
  has_more =
    not found.is_blank(line) or cut_colors.any(color => quote.start <= color.column <= quote.end)
  is_filled = has_more or quote.end - quote.start >= inner.left.size + place.right_edge()
  belongs = match side {
    // A quote on a line of its own stays there, unless the other one shares a row's line.
    :above if theirs.left.is_empty() =>
      mine.right.is_empty() and (has_more or place.marks.last is not none)
    :below if theirs.right.is_empty() => mine.left.is_empty() and is_filled
    :above if goes_on(line) =>
      mine.right == theirs.right and (is_filled or own.printing != :unfollowed)
    :above => begins_file(mine, theirs)
    :below => mine.left == theirs.left and (goes_on(model) or adds_to(mine.right, theirs.right))
  }

  if belongs { found } else { none }
}

// Returns the line's frame, if its quotes have these marks just inside them.
fn Outside.frame_in(self, line: Line, quote: Quote) -> Frame? {
  text = line.signs[quote.start..quote.end]
  end = text.size - @right.size
  if end < @left.size or text[..@left.size] != @left or text[end..] != @right { return none }
  outside(line, quote).frame().widened(@left.size, @right.size)
}

// Whether a right mark is the other, and then a comment, another command or the end of a list.
fn adds_to(mark: [Char], other: [Char]) -> Bool {
  packed(mark).strip_prefix(packed(other)) is some(rest)
    and ["#", ";", "&&", ")"].any(next => rest.starts_with(next))
}

// Of a line's quotes, the banner's have the longest run of what the font can draw.
fn likeliest(line: Line, alphabet: Alphabet) -> Quote? {
  if line.quotes is [only] { return only }
  copy line.quotes.max_by(quote => {
    var run = 0, longest = 0
    for sign in line.signs[quote.start..quote.end] {
      run = if alphabet.may_draw(sign) { run + 1 } else { 0 }
      longest = max(longest, run)
    }

    longest
  })
}

// Whether a banner's lines show what marks a row between them would have. A few that all differ
// don't, as when each sets a variable of its own.
pub fn shows_middle(band: [Line], place: Place) -> Bool {
  if place.marks.first is none or place.marks.last is none { return true }
  match band {
    [first, _] => goes_on(first)
    [_, second, third] => plain_left(second, place.frame_of(place.top + 1))
      == plain_left(third, place.frame_of(place.top + 2))
    else => true
  }
}

fn plain_left(line: Line, marks: Frame) -> List<Char> {
  copy palette.plain(line).signs[..palette.plain_frame(line, marks).left]
}

// Whether the line's command goes on in the next, in quotes or after a backslash.
fn goes_on(line: Line) -> Bool {
  line.quotes.last()?.end == line.signs.size or line.signs.last() == '\\'
}

// Whether the two differ only in that the first has > for the other's >>.
fn begins_file(first: Outside, other: Outside) -> Bool {
  packed(first.left + first.right) == packed(other.left + other.right).replace(">>", ">")
}

fn packed(signs: [Char]) -> Text { text_of(signs.filter(sign => sign != ' ')) }

// Whether a row is printed in line with the model's, and with no more beside it.
fn lines_up(line: Line, quote: Quote, model: Line, own: Quote, alphabet: Alphabet) -> Bool {
  starts_in_line(line, quote, model, own)
    and joined_to(line, quote).1 == joined_to(model, own).1
    and other_strokes(line, quote, alphabet) == other_strokes(model, own, alphabet)
}

// Whether nothing is printed before either row, or else the same seems to be.
fn starts_in_line(line: Line, quote: Quote, model: Line, own: Quote) -> Bool {
  if quote.tabs != own.tabs or is_indented(line, quote) != is_indented(model, own) { return false }
  not is_indented(line, quote)
    or packed(line.signs[..quote.start]).ends_with(packed(model.signs[..own.start]))
}

fn is_indented(line: Line, quote: Quote) -> Bool {
  quote.follows_text or not joined_to(line, quote).0.is_empty()
}

// Returns what the rest of the quotes' word shows, before them and after.
fn joined_to(line: Line, quote: Quote) -> (List<Char>, List<Char>) {
  var code = copy line.signs
  for other in line.quotes {
    for at in other.start..other.end { code[at] = '"' }
  }

  // An assignment's name isn't printed.
  breaks = if quote.printing == :unfollowed { " ;&|<>()`=" } else { " ;&|<>()`" }
  start = (code[..quote.start].find_last_where(sign => breaks.chars.has(sign)) else -1) + 1
  size = code[quote.end..].find_where(sign => breaks.chars.has(sign)) else (code.size - quote.end)
  (printed(line.signs[start..quote.start]), printed(line.signs[quote.end..][..size]))
}

// Returns the texts of a line's other quotes that are printed as these are, and could be strokes.
fn other_strokes(line: Line, quote: Quote, alphabet: Alphabet) -> List<List<Char>> {
  line.quotes
    .filter(other => other != quote and other.printing == quote.printing)
    .map(other => copy line.signs[other.start..other.end])
    .filter(text => stroke_end(text) > 0 and text.all(sign => alphabet.may_draw(sign)))
}

// Returns what a part of a word shows, without its quotes.
fn printed(part: [Char]) -> List<Char> {
  colors.shown(part).filter(sign => sign is not '"' | '\'' | '$' | '\\')
}
