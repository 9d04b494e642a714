// A file's text, laid out in columns.
import ./batch
import ./blocks { Block }
import ./colors { Color, is_in_name }
import ./command { Role }
import ./encoding { Encoding }
import ./fields { Field }
import ./formats { Formats }
import ./kind { Kind }
import ./passage { Passage, Passages }
import ./picture { stroke_end }
import ./printing { Printing }
import ./shell { Quoting, Scanner, Token }

pub const tab_stop = 8
const byte_order_mark = "\u{feff}"
const comment_openers: List<Text> = ["/*", "<!--", "<#", "(* ", "(**", "(*\r", "(*\n"]
const own_names: List<Text> = ["$0", `${0}`, "BASH_SOURCE"]
const line_pickers: List<Text> = ["tail", "head", "sed", "awk"]

// `start..end` are its bytes in the file, without the line ending, and the next line begins at
// `next`. `signs` has what shows in each column, up to the last that isn't blank. `before` has the
// shell's quotes that are open as it begins, and `passage` any string or here-document that seems
// to be and isn't the shell's own.
// `echo_end` is the column after a batch file's echo, where a dot shows as a blank.
// `ends_document` says that it's a here-document's end word, and `follows_opener` that something
// that may open a long comment comes before its end. `indent` counts the columns of tabs that the
// shell takes off.
pub data Line {
  start: Size,
  end: Size,
  next: Size,
  encoding: Encoding,
  before: Scanner,
  passage: Passage,
  signs: List<Char>,
  echo_end: Size? = none,
  quotes: List<Quote> = [],
  colors: List<Color> = [],
  fields: List<Field> = [],
  indent: Size = 0,
  ends_document: Bool = false,
  ends_in_blank: Bool = false,
  follows_opener: Bool = false,
}

// The columns `start..end` of a line are in the shell's quotes, which may go on past either end.
// If they don't, `start` is after any `tabs` that they begin with. `follows_text` says that their
// word isn't the first that's printed on its row.
pub data Quote {
  start: Size,
  end: Size,
  printing: Printing,
  follows_text: Bool = false,
  tabs: Size = 0,
}

// Whether it begins in one of the shell's own here-documents.
pub fn Line.is_in_shell_document(self) -> Bool { @before.quoting() is :literal | :here_document }

// Whether the quotes open and close on this line.
pub fn Line.encloses(self, quote: Quote) -> Bool { quote.start > 0 and quote.end < @signs.size }

// Returns its quotes, as if they went on through each $(…) or `…` that's in them.
pub fn Line.whole_quotes(self) -> List<Quote> {
  var whole = List<Quote>(), suspended = List<Int>()
  for quote in @quotes {
    if @signs.get(quote.start - 1) is some(')' | '`') and suspended.pop() is some(outer) {
      whole.truncate(outer + 1)
      whole[outer].end = quote.end
    } else {
      whole.push(quote)
    }

    if @signs.get(quote.end) is some('(' | '`') { suspended.push(whole.size - 1) }
  }

  whole
}

// One column of a line, where its bytes begin in the file, and what's in force after it. A tab
// fills several cells, and an escape one.
pub data Cell {
  sign: Char,
  at: Size,
  quoting: Quoting,
  printing: Printing,
  follows_text: Bool,
  role: Role,
  depth: Size,
}

// `reads_itself` says that it's a shell script that may find some of its own lines by their
// numbers. Only a YAML file has `blocks`.
pub type Script {
  pub readonly contents: [u8],
  pub readonly kind: Kind,
  pub readonly lines: List<Line>,
  pub readonly reads_itself: Bool,
  pub readonly blocks: List<Block>,
  encoding: Encoding,
}
  claim every line in @lines { line.is_cut_from(@contents) }
  claim every at in 1..@lines.size { @lines[at].start == @lines[at - 1].next }

// Whether the line's bytes are one line of the file, and then its ending and nothing else.
pub spec fn Line.is_cut_from(self, contents: [u8]) -> Bool {
  @start <= @end <= @next <= contents.size
    and (every at in @start..@end { contents[at] != '\n' })
    and match @next - @end {
      0 => @next == contents.size or contents[@next] == 0
      1 => contents[@end] is '\r' | '\n'
      2 => contents[@end] == '\r' and contents[@end + 1] == '\n'
      else => false
    }
}

pub proof fn Script.lines_are_in_order(self, earlier: Int, later: Int) {
  require 0 <= earlier < later < @lines.size
  claim @lines[earlier].next <= @lines[later].start
  decreases later - earlier

  if earlier + 1 < later { @lines_are_in_order(earlier, later - 1) }
}

// The text ends at the first zero byte. Recovery scripts often carry an archive after their text.
pub fn Script.new(name: Str, contents: [u8]) -> Script {
  claim result.contents == contents

  text = contents[..contents.find_or_end(0)]
  kind = Kind(name, text)
  var lines = List<Line>(), reader = Reader(text, kind)
  var start: Size = if text.starts_with(byte_order_mark) { byte_order_mark.size } else { 0 }
  while start < text.size {
    invariant lines.is_empty() or lines[lines.size - 1].next == start

    feed = start + text[start..].find_or_end('\n')
    end = if feed > start and text[feed - 1] == '\r' { feed - 1 } else { feed }
    next = min(feed + 1, text.size)
    lines.push(reader.read(lines.size, start, end, next))
    start = next
  }

  Reader { formats, reads_itself, .. } = take reader
  for (at, field) in formats.finish() { lines[at].fields.push(field) }
  yaml_blocks = if kind.is_yaml { blocks.find(contents, lines) } else { List<Block>() }
  Script { contents, kind, lines, reads_itself, blocks: yaml_blocks, encoding: encoding.of(text) }
}

// What's carried from each line of a text to the next. `first_opener` is where a long comment may
// first open.
type Reader {
  text: [u8],
  kind: Kind,
  first_opener: Size,
  scanner: Scanner,
  passages: Passages,
  formats: Formats = Formats(),
  reads_itself: Bool = false,
}

fn Reader.new(text: [u8], kind: Kind) -> Reader {
  first_opener = comment_openers.filter_map(opener => text.find_bytes(opener)).min() else text.size
  Reader { text, kind, first_opener, scanner: Scanner(kind.is_shell), passages: Passages(text) }
}

// Takes the next line, which has this number and these bytes.
fn Reader.read(edit self, number: Size, start: Size, end: Size, next: Size) -> Line {
  claim result.start == start and result.end == end and result.next == next

  var line = Line {
    start,
    end,
    next,
    encoding: encoding.of(@text[start..end]),
    before: @scanner,
    passage: @passages.next,
    signs: [],
    follows_opener: @first_opener < end,
  }

  cells = cells_of(@text, line, edit @scanner)
  line.signs = cells.map(cell => cell.sign)
  if @kind.is_batch { line.find_echo() }
  @passages.scan(line, cells, @scanner.quoting())
  line.signs.truncate(stroke_end(line.signs))
  line.ends_in_blank = cells.size > line.signs.size
  if @kind.is_shell {
    line.find_shell_parts(@text, cells)
    @formats.scan(number, line, cells, @text)
    if picks_own_lines(@text[start..end], line, cells) { @reads_itself = true }
  }

  line
}

fn Line.find_echo(edit self) {
  column = batch.echo_end(@signs) else return
  @echo_end = column
  if column < @signs.size { @signs[column] = ' ' }
}

// Fills in what only a shell script's line has.
fn Line.find_shell_parts(edit self, contents: [u8], cells: [Cell]) {
  @quotes = quotes_of(contents, self, cells)
  @colors = colors_of(contents, self, cells)
  if @before.strips_tabs() { @indent = contents[@start..@end].skip(0, "\t") * tab_stop }
  @ends_document = @is_in_shell_document() and cells.first()?.quoting == :code
}

// Returns the variables and color codes that a shell's line may print.
fn colors_of(contents: [u8], line: Line, cells: [Cell]) -> List<Color> {
  if line.before.quoting() == :code and line.quotes.is_empty() { return [] }
  quotes = line.whole_quotes()

  // Text that isn't followed may be printed, unless it looks like a file's name or a side issue.
  var is_aside = quotes.any(quote => quote.printing != :unfollowed)
  var found = List<Color>(), hidden = 0
  for at, cell in cells[..line.signs.size] {
    if cell.quoting == :code and cell.sign is '>' | '|' { is_aside = true }
    if at < (found.last()?.end else 0) or not may_begin_color(cell, line, contents) { continue }

    end = colors.end_at(line.signs, at) else continue
    is_in_long_text = line.is_in_shell_document() or [0, quotes.size - 1].any(index => {
      quotes.get(index) is some(quote)
        and quote.start <= at < quote.end
        and not line.encloses(quote)
    })

    if cell.printing != :unfollowed or is_in_long_text or (cell.quoting != :code and not is_aside) {
      found.push(Color { start: at, end, column: at - hidden })
      hidden += end - at
    }
  }

  found
}

// Whether the sign means something where it stands, and isn't just printed as it's written.
fn may_begin_color(cell: Cell, line: Line, contents: [u8]) -> Bool {
  match cell.sign {
    '$' => cell.quoting is :double | :here_document | :code and contents[cell.at] == '$'
    '\u{1b}' => line.is_in_shell_document() or cell.quoting != :literal
    '\\' => cell.printing is :plain_echo | :unfollowed
      or (cell.quoting == :dollar and contents.get(cell.at + 1) != '\\')
    else => cell.sign == printing.escape_mark
  }
}

fn quotes_of(contents: [u8], line: Line, cells: [Cell]) -> List<Quote> {
  var quotes = List<Quote>(), quoting = line.before.quoting()
  var open = Quote { start: 0, end: line.signs.size, printing: line.before.printing() }
  for at, cell in cells {
    if cell.quoting == quoting { continue }
    if quoting.is_quoted() {
      quotes.push(past_tabs(Quote { ..open, end: at }, contents, cells))
    }

    quoting = cell.quoting
    open = Quote { ..open, start: at + 1, printing: cell.printing, follows_text: cell.follows_text }
  }

  if quoting.is_quoted() { quotes.push(open) }
  quotes
}

// A tab's width in the script depends on where the quotes open, but its width on the screen
// doesn't.
fn past_tabs(quote: Quote, contents: [u8], cells: [Cell]) -> Quote {
  if quote.start == 0 { return quote }
  from = cells[quote.start].at
  tabs = contents.skip(from, "\t") - from
  width = cells[quote.start..].partition_point(cell => cell.at < from + tabs)
  Quote { ..quote, start: quote.start + width, tabs }
}

// Whether quotes close at this column, around a text whose printing isn't followed.
pub fn Line.ends_unfollowed_at(self, column: Int) -> Bool {
  column < @signs.size
    and @quotes.any(quote => quote.end == column and quote.printing == :unfollowed)
}

// Whether a shell's line, outside its comment, names the script and a command that picks lines.
fn picks_own_lines(bytes: [u8], line: Line, cells: [Cell]) -> Bool {
  comment = if line.before.quoting() == :literal {
    none
  } else {
    cells.first_where(cell => cell.quoting == :literal)
  }

  code = bytes[..(comment?.at else line.end) - line.start]
  own_names.any(name => code.contains(name))
    and code
      .split_where(byte => not is_in_name(Char(byte)))
      .any(word => line_pickers.any(command => command.bytes == word))
}

pub fn Script.cells(self, line: Line) -> List<Cell> {
  var scanner = copy line.before
  cells_of(@contents, line, edit scanner)
}

// Returns the encoding of these lines, or that of the whole file if they're all ASCII.
pub fn Script.encoding_of(self, band: [Line]) -> Encoding {
  if band.all(line => @contents[line.start..line.end].is_ascii()) { return @encoding }
  if band.any(line => line.encoding == :latin1) { :latin1 } else { :utf8 }
}

// Returns what's in force just before a column.
pub fn Script.in_force_at(self, line: Line, column: Size) -> (Quoting, Printing) {
  if column == 0 { return (line.before.quoting(), line.before.printing()) }
  cell = @cells(line)[column - 1]
  (cell.quoting, cell.printing)
}

// Returns the column after the last of these cells that opens or closes any of the shell's quotes.
pub fn inner_start(line: Line, cells: [Cell]) -> Int {
  for at in reverse 0..cells.size {
    if cells[at].quoting != (cells.get(at - 1)?.quoting else line.before.quoting()) {
      return at + 1
    }
  }

  0
}

fn cells_of(contents: [u8], line: Line, edit scanner: Scanner) -> List<Cell> {
  written = line.encoding.decode(contents[line.start..line.end]).char_list()
  var cells = List<Cell>(), at = line.start, passed = 0
  tokens = scanner.scan(written)

  // In quotes that go on in the next line, tabs are counted from the opening one, so that they
  // reach the same stops as that line's do.
  var opening: Int? = none, origin: Size = 0
  if tokens.last()?.quoting is some(open) and open.is_quoted() {
    opening = tokens.find_last_where(token => token.quoting != open).map(before => before + 1)
    if opening is none and line.before.quoting() != open { opening = 0 }
  }

  for index, token in tokens {
    Token { sign, quoting, printing, follows_text, role, depth, .. } = token
    cell = Cell { sign, at, quoting, printing, follows_text, role, depth }
    if sign == '\t' {
      cells.grow_by(tab_stop - (cells.size - origin) % tab_stop, Cell { ..cell, sign: ' ' })
    } else {
      cells.push(cell)
    }

    if index == opening { origin = cells.size }

    // An escape is all ASCII.
    at += token.size * line.encoding.size_of(written[passed])
    passed += token.size
  }

  cells
}
