// A block of text in YAML takes its indent from its first line that isn't blank, and ends at a line
// that's indented less.
import ./rewriting { Edit }
import ./script { Line, Script }

// `top` is the line of its first text, and `bottom` the one after its last. `is_given` says that
// its header gives its indent.
pub data Block { top: Size, bottom: Size, indent: Int, is_given: Bool }

// The line that opens a block. Its text has to begin right of `parent`, the column of its key or
// its dash. `step` says how far, if it's given as in |2.
data Header { parent: Int, step: Int? }

const header_options = ascii_set("+-123456789")

// Returns a YAML file's blocks, in order.
pub fn find(contents: [u8], lines: [Line]) -> List<Block> {
  var found = List<Block>(), header: Header? = none, is_open = false
  for at, line in lines {
    text = contents[line.start..line.end]
    indent = indent_of(text) else continue
    if header.take() is some(Header { parent, step }) and indent > parent {
      found.push(Block {
        top: at,
        bottom: at,
        indent: parent + (step else (indent - parent)),
        is_given: step is not none,
      })

      is_open = true
    }

    is_open = is_open and indent >= found[found.size - 1].indent
    if is_open { found[found.size - 1].bottom = at + 1 } else { header = header_in(text) }
  }

  found
}

// Returns none for a blank line. A tab is text, and not indent.
fn indent_of(line: [u8]) -> Size? {
  if line.trim().is_empty() { none } else { line.skip(0, " ") }
}

fn header_in(line: [u8]) -> Header? {
  var start = line.skip(0, " "), parent = -1
  while line[start..] is ['-' | '?' | ':', ' ', ..] {
    parent = start
    start = line.skip(start + 1, " ")
  }

  // A key in quotes may have a # in it.
  var rest = line[start..]
  if rest is ['"' | '\'', ..] { rest = rest[1 + try rest[1..].find(rest[0])..] }
  var words = rest.words().filter(word => word[0] is not '!' | '&')
  words.truncate(words.find_where(word => word[0] == '#') else words.size)

  last = try words.pop()
  if last[0] is not '|' | '>' or last.skip(1, header_options) < last.size { return none }
  if words.last() is some(key) and key != "---".bytes {
    if not key.ends_with(":") { return none }
    parent = start
  }

  Header { parent, step: last.first_where(byte => byte.is_digit()).map(digit => Int(digit - '0')) }
}

// Whether the new banner would give the block that it's in another indent, or end it.
pub fn changes_indent(script: Script, change: Edit) -> Bool {
  (top, band) = (change.place.top, script.lines[change.place.top..change.place.bottom])
  first = top + (band.find_where(line => not line.signs.is_empty()) else panic("it has strokes"))
  last =
    top + (band.find_last_where(line => not line.signs.is_empty()) else panic("it has strokes"))
  block = script.blocks.get(script.blocks.partition_point(other => other.bottom <= first))
    else return false
  if first < block.top { return false }

  // A banner that can't be written is refused for that.
  written = rewriting.banner_bytes(script, change) else return false
  indents = written.split('\n').filter_map(line => indent_of(line))
  (first == block.top and not block.is_given and indents.first() != block.indent)
    or (last < block.bottom and indents.any(indent => indent < block.indent))
}
