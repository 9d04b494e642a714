// Lays out what each printf in a shell script prints. Variables and commands are taken to print
// nothing.
import unicode
import ./colors
import ./command { Role }
import ./fields { Field, Span }
import ./picture { text_of }
import ./printing { conversion_mark, escape_mark }
import ./script { Cell, Line }
import ./shell { Quoting }
import ./syntax

// This stands for a quote, or anything else in a word that isn't printed. No text has it.
const unseen: Char = '\u{0}'

// printf's format or an argument, with the line and the column where each of its signs is written.
data Operand { signs: List<Char> = [], spots: List<(Size, Size)> = [] }

// A printf's format and its arguments so far. `role` is that of its latest sign.
data Call { operands: List<Operand> = [], role: Role = :other }

// `calls` has the current command, and then those inside each $(…) that's open. `found` has the
// fields of those that have ended, each with its line.
pub type Formats { calls: List<Call> = [], found: List<(Size, Field)> = [] }

pub fn Formats.new() -> Formats { Formats {} }

// Takes the line with this number.
pub fn Formats.scan(edit self, number: Size, line: Line, cells: [Cell], contents: [u8]) {
  if @calls.all(call => call.role == :other) and cells.all(cell => cell.role == :other) { return }
  for at, sign in printed_signs(line, cells, contents) {
    @end_calls_from(cells[at].depth + 1)
    @calls.grow_to(cells[at].depth + 1, Call {})
    edit call = @calls[cells[at].depth]
    if cells[at].role == :other { @found.append(laid_out(replace(edit call.operands, []))) }
    call.move_to(cells[at])
    call.add(sign, number, at)
  }

  quoting = cells.last()?.quoting else line.before.quoting()
  if quoting.is_quoted() and not is_continued(line, cells) and edit @calls.last() is some(call) {
    call.add('\n', number, line.signs.size)
  }
}

// Returns the fields of all the script's lines, each with its line's number.
pub fn Formats.finish(take self) -> List<(Size, Field)> {
  @end_calls_from(0)
  @found
}

fn Formats.end_calls_from(edit self, depth: Size) {
  while @calls.size > depth and @calls.pop() is some(call) {
    @found.append(laid_out(call.operands))
  }
}

fn Call.move_to(edit self, cell: Cell) {
  if cell.role == @role { return }
  match cell.role {
    :format => @operands = [Operand {}]  // Any before it was an option.
    :argument if not @operands.is_empty() => @operands.push(Operand {})

    // A number just before a redirection names a stream.
    :gap if cell.sign is '<' | '>' => if @operands.last()?.text().to_u64() is not none {
      _ = @operands.pop()
    }
    else => {}
  }

  @role = cell.role
}

fn Call.add(edit self, sign: Char, line: Size, column: Size) {
  if @role is :format | :argument and edit @operands.last() is some(operand) {
    operand.signs.push(sign)
    operand.spots.push((line, column))
  }
}

fn Operand.text(self) -> Text { text_of(@signs.filter(sign => sign != unseen)) }

fn is_continued(line: Line, cells: [Cell]) -> Bool {
  cells.last() is some(cell)
    and cell.sign == '\\'
    and cell.quoting == :double
    and cell.at + 1 == line.end
}

// Returns the line's signs as printf gets them, with a mark for each escape and conversion.
fn printed_signs(line: Line, cells: [Cell], contents: [u8]) -> List<Char> {
  var signs = List<Char>()
  while signs.size < line.signs.size {
    (at, cell) = (signs.size, cells[signs.size])
    is_quote = cell.quoting != (cells.get(at - 1)?.quoting else line.before.quoting())
    match (cell.quoting, cell.sign) {
      _ if is_quote => signs.push(unseen)
      (:backticks, _) | (:code, ')') => signs.push(unseen)
      (:code | :double, '$') if contents[cell.at] == '$' =>
        signs.grow_by(variable_size(line.signs[at..]), unseen)
      (:code, '\\') => {
        signs.push(unseen)
        next = line.signs.get(at + 1) else break
        signs.push(if next == '\\' and cell.printing.has_escapes() { escape_mark } else { next })
      }
      (:code, '%') if cell.role == :format => signs.push(conversion_mark)
      (:dollar, '\\') if contents.get(cell.at + 1) != '\\' => signs.push(escape_mark)
      _ if contents[cell.at] == '\t' =>
        signs.push(if cells.get(at - 1)?.at == cell.at { unseen } else { '\t' })
      _ if at + 1 == cells.size and is_continued(line, cells) => signs.push(unseen)
      else => signs.push(cell.sign)
    }
  }

  signs
}

// The text begins with a dollar sign. A command after that is a call of its own.
fn variable_size(text: [Char]) -> Size {
  match text.get(1) {
    some('{') => shell.expansion_size(text)
    some('(') => 1
    some('-' | '#' | '?' | '*' | '@' | '!') => 2
    else => colors.end_at(text, 0) else 1
  }
}

// Text that's written in the columns `start..end` of one line, and is printed on one. printf counts
// it as `size` characters, pads it to `width`, and cuts it at `precision`.
data Run {
  line: Size,
  start: Size,
  end: Size,
  span: Span = Span {},
  size: Int = 0,
  ends_line: Bool = false,
  width: Int? = none,
  precision: Int? = none,
}

// A conversion has what's between its percent sign and its letter.
type Piece = text(Run) | conversion(Text)

fn Operand.pieces(self) -> List<Piece> {
  var pieces = List<Piece>(), at: Size = 0
  while at < @signs.size {
    (rest, (line, start)) = (@signs[at..], @spots[at])
    if rest[0] == conversion_mark {
      letter = rest.find_where(sign => unicode.is_letter(sign)) else break
      pieces.push(:conversion(text_of(rest[1..letter].filter(sign => sign != unseen))))
      at += letter + 1
      continue
    }

    var run = Run { line, start, end: start }
    while not run.ends_line and @spots.get(at)?.0 == line and @signs[at] != conversion_mark {
      at += run.add(@signs[at..])
      run.end = @spots[at - 1].1 + 1
    }

    pieces.push(:text(run))
  }

  pieces
}

// Takes the sign or the escape that the text begins with, and returns its size.
fn Run.add(edit self, text: [Char]) -> Size {
  if text[0] == unseen { return 1 }
  is_escape = (text[0] == escape_mark or text[0] == '\u{1b}') and text.size > 1
  size = if is_escape { syntax.escape_size(text) } else { 1 }

  // A color code takes no room on the screen, though printf counts it.
  if is_escape and colors.after_escape_sign(text, 0) is some(after) {
    @size += 1 + size - after
    return size
  }

  @size += 1
  match (is_escape, text[Int(is_escape)]) {
    (true, 'n') | (false, '\n') => @ends_line = true
    (true, 't') | (false, '\t') => @span = @span.then(Span { after_tab: 0 })
    (true, 'a' | 'b' | 'c' | 'f' | 'r' | 'v') => {}
    (_, sign) =>
      @span = @span.then(Span { columns: unicode.char_width(sign), is_blank: sign == ' ' })
  }

  size
}

// Returns a field for each run of a call's operands, with its line.
fn laid_out(operands: [Operand]) -> List<(Size, Field)> {
  format = operands.first()?.pieces() else return []
  var page = Page {}, next = 1
  loop {
    first = next
    for piece in format {
      match piece {
        :text(run) => page.add(run, is_new: first == 1)
        :conversion(modifiers) => {
          var given = ""
          for sign in modifiers.chars {
            given.add(if sign == '*' { operands.get(next)?.text() else "" } else { "{sign}" })
            if sign == '*' { next += 1 }
          }

          page.add_argument(operands.get(next)?.pieces() else [], given)
          next += 1
        }
      }
    }

    // The format is used again for as long as there are arguments. One on another line is taken to
    // be printed on another, since a line feed may be in a variable.
    is_done = next == first or next >= operands.size
    if is_done or operands[next].spots[0].0 != operands[next - 1].spots[0].0 { page.end_line() }
    if is_done { return page.found }
  }
}

// `open` has the runs on the line that's being printed.
data Page { open: List<Run> = [], found: List<(Size, Field)> = [] }

// Only a run that's new gets a field.
fn Page.add(edit self, run: Run, is_new: Bool = true) {
  @open.push(if is_new { run } else { Run { ..run, end: run.start } })
  if run.ends_line { @end_line() }
}

fn Page.add_argument(edit self, pieces: [Piece], modifiers: Str) {
  var runs = pieces.filter_map(piece => if piece is :text(run) { run } else { none })
  if runs.is_empty() { runs.push(Run { line: 0, start: 0, end: 0 }) }
  if runs.size == 1 {
    (width, precision) = modifiers.cut('.')
    runs[0].width = number_in(width)
    runs[0].precision = number_in(precision else "")
  }

  for run in runs { @add(run) }
}

// printf rejects a number that's larger than this returns.
fn number_in(text: Str) -> Int? {
  Int(try i32.of(try text.trim_chars(ascii_set("-+ #'")).to_int()))
}

fn Page.end_line(edit self) {
  runs = replace(edit @open, [])
  var rests = List.filled(runs.size, Span {})
  for at in reverse 1..runs.size { rests[at - 1] = runs[at].printed().then(rests[at]) }

  var column = 0
  for at, run in runs {
    side = if rests[at].is_blank { none } else { run.width }
    field = Field {
      start: run.start,
      end: run.end,
      reach: run.span.end(column),
      spare: (run.width else 0) - run.size,
      limit: [side, run.precision].filter_map(most => (try most) - run.size).min(),
      rest: rests[at],
    }

    if run.start < run.end { @found.push((run.line, field)) }
    column = run.printed().end(column)
  }
}

fn Run.printed(self) -> Span {
  size = min(@size, @precision else @size)
  text = if size < @size {
    Span { columns: size, is_blank: @span.is_blank or size == 0 }
  } else {
    @span
  }

  text.then(Span { columns: max((@width else 0) - size, 0) })
}
