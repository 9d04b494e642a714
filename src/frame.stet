// Tells a banner's marks from its strokes. No list of comment marks is needed: they're whatever
// every line begins and ends with. That can take in some strokes too, so there may be several
// frames to try.
import unicode
import ./alphabet { Alphabet }
import ./picture { cell_at, stroke_end, text_of }
import ./printing { escape_mark }
import ./script { Line }
import ./strings
import ./word { is_word_letter }

// How many columns at each end of every line are marks. The left ones include their indentation.
pub data Frame { left: Size, right: Size }

// A banner's frames. Its `first` and `last` lines have their own if their marks differ from the
// others'. Its rows line up where their left marks end.
pub data Marks { middle: Frame, first: Frame? = none, last: Frame? = none }

// Returns the frame of line `at`, in a banner of this many.
pub fn Marks.of(self, at: Int, count: Int) -> Frame {
  own = if at == 0 { @first } else if at == count - 1 { @last } else { none }
  own else @middle
}

pub fn Frame.widened(self, left: Size, right: Size) -> Frame {
  Frame { left: @left + left, right: @right + right }
}

pub fn Marks.widened(self, left: Size, right: Size) -> Marks {
  Marks {
    middle: @middle.widened(left, right),
    first: @first.map(own => own.widened(left, right)),
    last: @last.map(own => own.widened(left, right)),
  }
}

// What a line has between its marks that isn't lettering. `logo` counts the columns from the left
// mark to the end of its piece of a logo, and `caption` those from its caption to the right mark.
// If its colors differ from the other lines', `colored` has its marks together with them.
pub data Trim { logo: Size = 0, caption: Size = 0, colored: Frame? = none }

// Returns just the lettering of a row, in its own columns.
pub fn Trim.lettering(self, row: [Char]) -> List<Char> {
  claim result.size == row.size - @caption and @logo <= result.size
  claim every at, sign in result {
    sign == if at < @logo { ' ' } else { row[at] }
  }

  var signs = copy row[..row.size - @caption]
  for at in 0..@logo { signs[at] = ' ' }
  signs
}

// Returns the frame around just the lettering.
pub fn Trim.within(self, marks: Frame) -> Frame {
  Frame { left: marks.left + @logo, right: marks.right + @caption }
}

// How many ways to cut each end are tried, beyond the marks that can't be strokes.
const max_cuts = 4

pub fn Frame.between(self, line: Line) -> [Char] { line.signs[@left..line.signs.size - @right] }

pub fn Frame.right_mark(self, line: Line) -> [Char] { line.signs[line.signs.size - @right..] }

// Whether `line` has the marks that `model` has.
pub fn Frame.encloses(self, line: Line, model: Line) -> Bool {
  line.signs.size >= @left + @right
    and line.signs[..@left] == model.signs[..@left]
    and @right_mark(line) == @right_mark(model)
}

pub fn Frame.is_blank(self, line: Line) -> Bool { @between(line).all(sign => sign == ' ') }

// Whether a blank column parts the strokes from each mark that `other` doesn't have.
pub fn Marks.stands_clear_of(self, others: Marks, band: [Line]) -> Bool {
  every at, line in band {
    (Frame { left, right }, other) = (@of(at, band.size), others.of(at, band.size))
    (left == other.left or cell_at(line.signs, left) == ' ')
      and (right == other.right or cell_at(line.signs, line.signs.size - right - 1) == ' ')
  }
}

// Returns the frame that takes in all that these lines share at their ends.
pub fn widest(band: [Line]) -> Frame {
  require band.size > 0

  model = band[band.size - 1].signs
  var shortest = model.size
  for line in band { shortest = min(shortest, line.signs.size) }
  var left: Size = 0, right: Size = 0
  var end = shortest
  for line in band[1..] {
    var same: Size = 0
    while same < end and line.signs[same] == model[same] { same += 1 }
    end = same
  }

  while left < end and begins_like(band[0].signs, model, left) { left += 1 }
  while left + right < shortest
      and band.all(
        line => line.signs[line.signs.size - right - 1] == model[model.size - right - 1]
      ) {
    right += 1
  }

  Frame { left, right }
}

// In C, a comment's first line has "/*" where the others have " *".
fn begins_like(first: [Char], model: [Char], column: Size) -> Bool {
  first[column] == model[column]
    or (model[column] == ' ' and first[column..].first_items(2) == ['/', '*'])
}

// Returns the frames that these lines might have, the narrowest first.
pub fn candidates(band: [Line], alphabet: Alphabet) -> List<Frame> {
  (shared, model) = (widest(band), band[band.size - 1])
  lefts = cuts(model.signs[..shared.left], alphabet)
  rights = cuts(shared.right_mark(model).reversed(), alphabet)
  paired(band, lefts, rights, is_aligned: band.all(line => line.signs.size == model.signs.size))
}

// The same, for lines that may have a logo or captions. A caption may push its border out of line.
pub fn trimmed_candidates(band: [Line], alphabet: Alphabet) -> List<Frame> {
  (shared, model) = (widest(band), band[band.size - 1])
  (start, ending) = (model.signs[..shared.left], shared.right_mark(model))
  bare_sizes = band.filter_map(line => {
    if alphabet.has_foreign(last_word(shared.between(line))) { none } else { line.signs.size }
  })

  var lefts = cuts(start, alphabet)
  lefts.push_unique(mark_before_logo(start))
  if bare_sizes.first() is some(usual) {
    is_aligned = bare_sizes.all(size => size == usual)
    frames = paired(band, lefts, cuts(ending.reversed(), alphabet), is_aligned)

    // Words that end every line are captions if they can't be a mark.
    has_words = is_word_letter(ending.first_where(sign => sign is not ' ' | '(') else ' ')
    if not frames.is_empty() or not has_words { return frames }
  }

  right = if stroke_end(start) == 0 { 0 } else { mark_after_captions(ending) }
  paired(band, lefts, [right], is_aligned: true)
}

// Returns how much of the lines' shared start is a mark, if the rest is a logo's left side.
pub fn mark_before_logo(start: [Char]) -> Size {
  for at, sign in reverse start {
    ends_word = start.get(at + 1) == ' ' and sign is not ' ' | '|' | '─'..='▟'
    if ends_word or is_quote(sign) { return at + 1 }
  }

  if not strings.is_line_comment(start) { return 0 }
  first = start.find_where(sign => sign != ' ') else panic("a comment has a mark")
  first + (start[first..].find_where(sign => sign != start[first]) else (start.size - first))
}

fn last_word(row: [Char]) -> [Char] {
  words = row[..stroke_end(row)]
  words[(words.find_last_where(sign => sign == ' ') else -1) + 1..]
}

// Returns how much of the lines' shared ending is a mark, if they all have captions, which may end
// alike too.
fn mark_after_captions(ending: [Char]) -> Size {
  for at, sign in ending {
    is_side = ending.get(at - 1) == ' ' and sign != ' ' and not is_word_letter(sign)
    if is_side or is_quote(sign) or sign == '\\' or sign == escape_mark { return ending.size - at }
  }

  0
}

fn paired(band: [Line], lefts: [Size], rights: [Size], is_aligned: Bool) -> List<Frame> {
  model = band[band.size - 1]
  var frames = List<Frame>()
  for left in lefts {
    for right in rights {
      frame = Frame { left, right }

      // A mark on the right closes one on the left, and is a border, a quote or a comment's end.
      has_quote = frame.right_mark(model).any(sign => is_quote(sign))
      closes = left > 0 and (is_aligned or has_quote or frame.ends_comments(band))
      if right == 0 or closes { frames.push(frame) }
    }
  }

  frames.sorted_by(frame => frame.left + frame.right)
}

pub const comment_ends: List<Text> = ["*/", "-->", "*)", "#>"]

// Whether the right mark ends a comment, equally far from each row's strokes. One that doesn't keep
// its distance is a crooked border.
fn Frame.ends_comments(self, band: [Line]) -> Bool {
  comment_ends.has(text_of(@right_mark(band[0])))
    and Set.of(gaps(band.map(line => copy @between(line)))).size == 1
}

// Returns how many blanks come before the right mark, in each row that has strokes.
pub fn gaps(rows: [List<Char>]) -> List<Int> {
  rows.filter(row => stroke_end(row) > 0).map(row => row.size - stroke_end(row))
}

pub fn is_quote(sign: Char) -> Bool { sign is '"' | '\'' }

// Returns the sizes that a mark might have, given the shared signs from the line's edge inward.
fn cuts(shared: [Char], alphabet: Alphabet) -> List<Size> {
  var sizes: List<Size> = [0], between_quotes = List<Size>()
  for at, sign in shared {
    if not alphabet.may_draw(sign) {
      sizes.clear()
      between_quotes.clear()
    }

    next = cell_at(shared, at + 1)
    if sign != ' ' and not continues(sign, next) { sizes.push(at + 1) }

    // A quote beside another may be an escaped stroke. That mustn't crowd out the likelier cuts.
    if is_quote(sign) and next == sign { between_quotes.push(at + 1) }
  }

  sizes.truncate(max_cuts)
  sizes + between_quotes.first_items(max_cuts)
}

// A mark doesn't end inside a word, or inside a run such as "###".
fn continues(sign: Char, next: Char) -> Bool {
  sign == next or (unicode.is_letter(sign) and unicode.is_letter(next))
}

// Whether there's just `row` between the marks, `indent` columns after the left one, apart from
// blanks and what's trimmed.
pub spec fn has_strokes(
  signs: [Char],
  row: [Char],
  marks: Frame,
  trim: Trim,
  indent: Size,
) -> Bool {
  (start, end) = (marks.left + trim.logo, signs.size - marks.right - trim.caption)
  column = marks.left + indent
  (row.size == 0 or start <= column <= end - row.size) and every at in start..end {
    signs[at] == if column <= at < column + row.size { row[at - column] } else { ' ' }
  }
}
