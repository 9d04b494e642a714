// Guesses which long string or here-document a line begins in. It's for text that isn't followed as
// a shell script is: other files, and what a shell script passes on.
import ./documents { EndLines }
import ./script { Cell, Line, inner_start }
import ./shell { Quoting }
import ./strings { LongString }

// `capitals` is the word of a here-document that was opened as <<EOF is, and `has_end_line` says
// that a later line is just a here-document's word. Those are the two rules in documents.stet.
pub type Passage {
  pub readonly string: LongString? = none,
  capitals: List<Char>? = none,
  has_end_line: Bool = false,
}

pub fn Passage.is_document(self) -> Bool { @capitals is not none or @has_end_line }

// Whether it's in any string or here-document.
pub fn Passage.is_open(self) -> Bool { @string is not none or @is_document() }

// Whether these signs would end what it's in, wherever they stood on its line.
pub fn Passage.is_ended_by(self, signs: [Char]) -> Bool {
  (@string is not none or @capitals is not none) and @after(signs) != self
}

// Returns just the part of it that a banner's strokes can't mislead. They may well look like a
// quote, or like the start of an end word.
pub fn Passage.sure_part(self) -> Passage { Passage { has_end_line: @has_end_line } }

// Whether the signs open a string or a here-document, and leave it open.
pub fn is_opened_by(signs: [Char]) -> Bool { Passage {}.after(signs).is_open() }

// Follows a file's passages. `next` is that of the next line.
pub type Passages { pub readonly next: Passage = Passage {}, end_lines: EndLines }

pub fn Passages.new(text: [u8]) -> Passages { Passages { end_lines: EndLines(text) } }

// Takes the next line, with any blanks at its end. `after` is the shell's quoting once it's read.
pub fn Passages.scan(edit self, line: Line, cells: [Cell], after: Quoting) {
  // In a shell script, a passage can only be inside one of the shell's own.
  ends_in_code = after == :code or cells.last()?.quoting == :code
  inner = if ends_in_code { cells.size } else { inner_start(line, cells) }
  if inner > 0 { @next = Passage {} }
  @next = @next.after(line.signs[inner..])
  if ends_in_code { @end_lines.close() } else { @end_lines.scan(line, inner) }
  @next.has_end_line = @end_lines.is_awaited_at(line.next)
}

// Returns what's open after a line, as far as that line alone shows.
fn Passage.after(self, line: [Char]) -> Passage {
  if @capitals is some(word) {
    return if documents.begins_with_word(line, word) { @sure_part() } else { self }
  }

  if @string is some(open) {
    end = strings.end_of_string(line, 0, open.quote, open.count) else return self
    return @opened_from(line, end) else @sure_part()
  }

  opened = @opened_from(line, 0) else return self
  if strings.is_remark(line) { self } else { opened }
}

// Returns the passage that's opened at `start` or later, and isn't closed on this line.
fn Passage.opened_from(self, line: [Char], start: Int) -> Passage? {
  var next = start
  while strings.next_opener(line, next) is some(at) {
    (sign, before) = (line[at], line[..at])
    next = at + 1
    if sign == '<' {
      capitals = documents.capitals_at(line, at) else continue
      return Passage { ..@sure_part(), capitals }
    }

    count: Size = if line[at..].first_items(3) == [sign, sign, sign] { 3 } else { 1 }
    if strings.end_of_string(line, at + count, sign, count) is some(end) {
      next = end
    } else if count == 3 or strings.may_begin_value(before, sign) {
      string = LongString { quote: sign, count, is_raw: strings.is_raw_after(before) }
      return Passage { ..@sure_part(), string }
    }
  }

  none
}
