// In a shell script, a quoted banner's first and last lines may differ from the others outside the
// quotes, as when one opens the quotes, or has > for the others' >>.
import ./alphabet { Alphabet }
import ./colors
import ./frame { Frame, Marks }
import ./picture { stroke_end, text_of }
import ./script { Line, Quote }

// What a line has before and after a banner's quotes, along with the quotes themselves.
data Outside { left: List<Char>, right: List<Char> }

fn outside(line: Line, quote: Quote) -> Outside {
  Outside { left: line.signs[..quote.start], right: line.signs[quote.end..] }
}

fn Outside.frame(self) -> Frame { Frame { left: @left.size, right: @right.size } }

// `lines` has just what a band's quotes hold, between `padding` stand-ins for the rest. `marks` is
// what was cut off.
pub type Evened { pub readonly lines: List<Line>, padding: Size, marks: Marks }

// Returns none unless the band is in quotes, and its first or last line differs outside them.
pub fn evened(band: [Line], alphabet: Alphabet) -> Evened? {
  if band.any(line => line.quotes.is_empty()) { return none }
  (last, is_one_text) = (band.size - 1, band[1].quotes[0].start == 0)
  var quotes = List<Quote>()
  for at, line in band {
    quotes.push(
      if is_one_text {
        line.quotes[if at == 0 { line.quotes.size - 1 } else { 0 }]
      } else {
        try likeliest(line.quotes.filter(quote => line.encloses(quote)), line, alphabet)
      }
    )
  }

  var middle = outside(band[1], quotes[1])
  if (is_one_text and last > 1 and not middle.right.is_empty())
      or any at in 2..last { outside(band[at], quotes[at]) != middle } {
    return none
  }

  // Of two lines, the first shows how a row ends if it goes on to the second. Else the second does,
  // but only if it adds to the file that the first began.
  (head, foot) = (outside(band[0], quotes[0]), outside(band[last], quotes[last]))
  if head == middle and foot == middle { return none }
  if last == 1 and goes_on(band[0]) { middle.right = head.right }
  is_in_doubt = last == 1 and not goes_on(band[0]) and not begins_file(head, foot)

  for at in [0, last] {
    if not lines_up(band[at], quotes[at], band[1], quotes[1], alphabet) { return none }
  }

  var marks = Marks { middle: middle.frame() }
  if head != middle { marks.first = head.frame() }
  if foot != middle or is_in_doubt { marks.last = foot.frame() }
  lines = List.filled_by(band.size, at => {
    inside = band[at].signs[quotes[at].start..quotes[at].end]
    signs = if is_one_text { copy inside[..stroke_end(inside)] } else { ['"'] + inside + ['"'] }
    Line { ..band[at], signs }
  })

  Evened { lines, padding: if is_one_text { 0 } else { 1 }, marks }
}

// Returns the marks that the band has, if its evened lines have this frame.
pub fn Evened.marks_for(self, inner: Frame, band: [Line]) -> Marks? {
  if min(inner.left, inner.right) < @padding { return none }
  (left, right) = (inner.left - @padding, inner.right - @padding)
  var marks = Marks { middle: widened(@marks.middle, left, right) }
  marks.first = @marks.first.map(first => widened(first, left, right))
  marks.last = @marks.last.map(last => {
    // Blanks between a right mark and the quote that ends the whole text belong to the mark.
    blanks =
      last.between(band[band.size - 1]).size + 2 * @padding - @lines[band.size - 1].signs.size
    widened(last, left, if right == 0 { 0 } else { right + blanks })
  })

  marks
}

fn widened(marks: Frame, left: Size, right: Size) -> Frame {
  Frame { left: marks.left + left, right: marks.right + right }
}

// Of a line's quotes, the banner's have the longest run of what the font can draw.
fn likeliest(quotes: [Quote], line: Line, alphabet: Alphabet) -> Quote? {
  if quotes is [only] { return only }
  copy quotes.max_by(quote => {
    var run = 0, longest = 0
    for sign in line.signs[quote.start..quote.end] {
      run = if alphabet.may_draw(sign) { run + 1 } else { 0 }
      longest = max(longest, run)
    }

    longest
  })
}

// Whether the line's command goes on in the next, in quotes or after a backslash.
pub fn goes_on(line: Line) -> Bool {
  line.quotes.last()?.end == line.signs.size or line.signs.last() == '\\'
}

// Whether the two differ only in that the first has > for the other's >>.
fn begins_file(first: Outside, other: Outside) -> Bool {
  packed(first.left + first.right) == packed(other.left + other.right).replace(">>", ">")
}

fn packed(signs: [Char]) -> Text { text_of(signs.filter(sign => sign != ' ')) }

// What's printed along with a row. `is_indented` says that something comes before it, `after` is
// joined to its end, and `strokes` are in the line's other quotes.
data Company { is_indented: Bool, tabs: Size, after: List<Char>, strokes: List<List<Char>> }

// Whether a row is printed in line with the model's, and with no more strokes beside it.
fn lines_up(line: Line, quote: Quote, model: Line, own: Quote, alphabet: Alphabet) -> Bool {
  beside = company(line, quote, alphabet)
  beside == company(model, own, alphabet)
    and (not beside.is_indented
      or packed(line.signs[..quote.start]).ends_with(packed(model.signs[..own.start])))
}

fn company(line: Line, quote: Quote, alphabet: Alphabet) -> Company {
  var code = copy line.signs, strokes = List<List<Char>>()
  for other in line.quotes {
    for at in other.start..other.end { code[at] = '"' }
    text = line.signs[other.start..other.end]
    is_drawn = stroke_end(text) > 0 and text.all(sign => alphabet.may_draw(sign))
    if is_drawn and other != quote and other.printing == quote.printing { strokes.push(text) }
  }

  // An assignment's name isn't printed.
  breaks = if quote.printing == :unfollowed { " ;&|<>()`=" } else { " ;&|<>()`" }
  start = (code[..quote.start].find_last_where(sign => breaks.chars.has(sign)) else -1) + 1
  size = code[quote.end..].find_where(sign => breaks.chars.has(sign)) else (code.size - quote.end)
  Company {
    is_indented: quote.follows_text or not printed(line.signs[start..quote.start]).is_empty(),
    tabs: quote.tabs,
    after: printed(line.signs[quote.end..][..size]),
    strokes,
  }
}

// Returns what a part of a word shows, without its quotes.
fn printed(part: [Char]) -> List<Char> {
  colors.shown(part).filter(sign => sign is not '"' | '\'' | '$' | '\\')
}
