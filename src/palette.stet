// A row's colors may differ on every line. So marks are found on lines that have no colors, and
// then each line's own colors are added to its marks.
import ./colors { Color }
import ./frame { Frame, Trim }
import ./picture { stroke_end }
import ./script { Line, Quote }
import ./splitting { Split }

pub fn is_plain(line: Line) -> Bool { line.colors.is_empty() and line.quotes.size < 2 }

// Returns the line without its colors, and with its quotes whole.
pub fn plain(line: Line) -> Line {
  var signs = List<Char>(), at: Size = 0
  for color in line.colors {
    signs.extend(line.signs[at..color.start])
    at = color.end
  }

  signs.extend(line.signs[at..])
  signs.truncate(stroke_end(signs))
  quotes = line.whole_quotes().map(quote => Quote {
    ..quote,
    start: min(plain_column(line, quote.start), signs.size),
    end: min(plain_column(line, quote.end), signs.size),
  })

  Line { ..line, signs, quotes, colors: [] }
}

fn plain_column(line: Line, column: Size) -> Size {
  before = line.colors.get(line.colors.partition_point(color => color.start < column) - 1)
    else return column
  before.column + max(column - before.end, 0)
}

// Returns where a column of the plain line is written, after any colors there.
fn written_column(line: Line, column: Size) -> Size {
  before = line.colors.get(line.colors.partition_point(color => color.column <= column) - 1)
    else return column
  before.end + column - before.column
}

// Returns what's left of a line's marks on its plain line.
pub fn plain_frame(line: Line, marks: Frame) -> Frame {
  signs = plain(line).signs
  end = min(plain_column(line, line.signs.size - marks.right), signs.size)
  blanks = signs[end..].find_where(sign => sign != ' ') else 0
  Frame { left: min(plain_column(line, marks.left), signs.size), right: signs.size - end - blanks }
}

// Returns the frame that has the plain line's marks, and the colors that begin and end its row.
pub fn colored_frame(line: Line, plain_line: Line, marks: Frame) -> Frame {
  left = written_column(line, marks.left)
  var end = if marks.right == 0 {
    line.signs.size
  } else {
    written_column(line, plain_line.signs.size - marks.right)
  }

  for color in reverse line.colors {
    if left <= color.start and color.end <= end {
      if stroke_end(line.signs[color.end..end]) > 0 { break }
      end = color.start
    }
  }

  Frame { left, right: line.signs.size - end }
}

pub fn opening(line: Line, marks: Frame) -> List<Color> {
  line.colors.filter(color => color.end <= marks.left)
}

pub fn closing(line: Line, marks: Frame) -> List<Color> {
  line.colors.filter(color => color.start >= line.signs.size - marks.right)
}

// Returns the colors in each of the line's marks, as they're written.
pub fn in_marks(line: Line, marks: Frame) -> (List<Text>, List<Text>) {
  (
    opening(line, marks).map(color => color.text_in(line.signs)),
    closing(line, marks).map(color => color.text_in(line.signs)),
  )
}

// The colors that end all of a banner's lines, and those that end any without a caption.
pub type Palette { pub readonly shared: Set<Text>, uncaptioned: Set<Text>, opens_any: Bool }

// `is_lit` says that a color may have been set just above the band.
pub fn Palette.new(band: [Line], split: Split, is_lit: Bool = false) -> Palette {
  shared = Set.of(in_marks(band[0], split.frame_of(0)).1)
  var palette = Palette { shared, uncaptioned: Set(), opens_any: is_lit }
  for at, line in band {
    (first, last) = in_marks(line, split.frame_of(at))
    palette.shared = palette.shared.intersection(Set.of(last))
    if split.trims[at].caption == 0 { palette.uncaptioned.extend(last) }
    if not first.is_empty() { palette.opens_any = true }
  }

  palette
}

// An empty row's colors all seem to begin it. Returns a frame where it ends in those that end
// others.
fn Palette.parted(self, line: Line, take marks: Frame) -> Frame {
  if not marks.between(line).is_empty() { return marks }
  for color in reverse opening(line, marks) {
    if color.end != marks.left or not @uncaptioned.has(color.text_in(line.signs)) { break }
    marks = Frame { left: color.start, right: line.signs.size - color.start }
  }

  marks
}

// Returns the trim with the line's colors, once its caption has taken back its own variables.
pub fn Palette.colored(self, line: Line, marks: Frame, trim: Trim) -> Trim {
  if trim.caption == 0 { return Trim { ..trim, colored: @parted(line, marks) } }
  old_end = line.signs.size - marks.right
  start = old_end - trim.caption
  inside = line.colors.filter(color => start <= color.start < old_end)
  sets_color = inside.any(color => color.start == start or color.is_code_in(line.signs))
  may_reset_row = @opens_any or inside.is_empty()

  var end = old_end, at = old_end
  for color in closing(line, marks) {
    if line.signs[at..color.start].any(sign => sign != ' ' and not frame.is_quote(sign)) { break }
    at = color.end
    text = color.text_in(line.signs)
    looks_like_color = @uncaptioned.has(text)
      or (may_reset_row and (color.is_code_in(line.signs) or colors.is_reset(text)))
    if not @shared.has(text) and (sets_color or not looks_like_color) { end = color.end }
  }

  Trim { ..trim, caption: end - start, colored: Frame { ..marks, right: line.signs.size - end } }
}
