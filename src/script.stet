// A file's text, laid out in columns.
import ./encoding { Encoding }
import ./picture { stroke_end }

const tab_stop = 8
const byte_order_mark = "\u{feff}"

// `start..end` are its bytes in the file, without the line ending, and the next line begins at
// `next`. `signs` has what shows in each column, up to the last that isn't blank.
pub data Line { start: Size, end: Size, next: Size, encoding: Encoding, signs: List<Char> }

// One column of a line, and where its bytes begin in the file. A tab fills several.
pub data Cell { sign: Char, at: Size }

pub type Script { pub readonly contents: [u8], pub readonly lines: List<Line> }

// The text ends at the first zero byte. Recovery scripts often carry an archive after their text.
pub fn Script.new(contents: [u8]) -> Script {
  text = contents[..contents.find_or_end(0)]
  var lines = List<Line>()
  var start: Size = if text.starts_with(byte_order_mark) { byte_order_mark.size } else { 0 }
  while start < text.size {
    feed = start + text[start..].find_or_end('\n')
    end = if feed > start and text[feed - 1] == '\r' { feed - 1 } else { feed }
    next = min(feed + 1, text.size)
    var line = Line { start, end, next, encoding: encoding.of(text[start..end]), signs: [] }
    line.signs = cells_of(contents, line).map(cell => cell.sign)
    line.signs.truncate(stroke_end(line.signs))
    lines.push(line)
    start = next
  }

  Script { contents, lines }
}

pub fn Script.cells(self, line: Line) -> List<Cell> { cells_of(@contents, line) }

fn cells_of(contents: [u8], line: Line) -> List<Cell> {
  var cells = List<Cell>(), at = line.start
  for sign in line.encoding.decode(contents[line.start..line.end]).chars {
    if sign == '\t' {
      cells.grow_by(tab_stop - cells.size % tab_stop, Cell { sign: ' ', at })
    } else {
      cells.push(Cell { sign, at })
    }

    at += line.encoding.size_of(sign)
  }

  cells
}
