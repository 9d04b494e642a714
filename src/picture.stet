// A block of strokes, apart from where it stands on its lines.
import unicode

// No row ends in a space, and there's no blank column on the left, so two pictures are equal just
// when their strokes are.
pub type Picture { pub readonly rows: List<List<Char>> }

// Makes a picture of the strokes in these rows.
pub fn Picture.new(rows: [List<Char>]) -> Picture {
  claim result.rows.size == rows.size
  claim every at, row in rows { is_cropped(result.rows[at], row, indent(rows)) }

  left = indent(rows)
  Picture { rows: rows.map(row => cropped(row, left)) }
}

// Whether `kept` is the row without its first `left` columns and its last blanks, and no stroke is
// lost.
pub spec fn is_cropped(kept: [Char], row: [Char], left: Int) -> Bool {
  (kept.size == 0 or (left + kept.size <= row.size and kept[kept.size - 1] != ' '))
    and every column, cell in row { cell == sign_at(kept, column - left) }
}

fn cropped(row: [Char], left: Size) -> List<Char> {
  end = stroke_end(row)
  if end <= left { [] } else { copy row[left..end] }
}

// Returns how many columns come before the first stroke in any row, or 0 if there's none.
pub fn indent(rows: [List<Char>]) -> Size {
  claim every row in rows {
    every column, cell in row { cell == ' ' or column >= result }
  }

  claim if rows.any(row => row.any(cell => cell != ' ')) {
    any row in rows { sign_at(row, result) != ' ' }
  }

  rows.filter_map(row => row.find_where(cell => cell != ' ')).min() else 0
}

// Returns the column after a row's last stroke.
pub fn stroke_end(row: [Char]) -> Size {
  if row.find_last_where(cell => cell != ' ') is some(last) { last + 1 } else { 0 }
}

// A row is blank beyond its ends.
pub spec fn sign_at(row: [Char], column: Int) -> Char {
  if 0 <= column < row.size { row[column] } else { ' ' }
}

pub fn cell_at(row: [Char], column: Int) -> Char {
  claim result == sign_at(row, column)

  if 0 <= column < row.size { row[column] } else { ' ' }
}

pub fn text_of(cells: [Char]) -> Text {
  claim every other: Text {
    if other.char_list() == cells { other == result }
  }

  var text = ""
  for at, cell in cells {
    invariant utf8_chars(text) == cells[..at].map(done => Int(u32(done)))

    proof utf8_push(text, Int(u32(cell)))
    text.push_char(cell)
  }

  prove every other: Text {
    if other.char_list() == cells { other == text }
  } by {
    utf8_back(other, text)
  }

  text
}

pub fn width_on_screen(signs: [Char]) -> Int { unicode.display_width(text_of(signs)) }

pub fn Picture.width(self) -> Size { @rows.map(row => row.size).max() else 0 }

pub fn Picture.stroke_count(self) -> Int { @rows.sum(row => row.count(cell => cell != ' ')) }

pub fn Picture.text(self) -> Text { @rows.map(row => text_of(row) + "\n").join("") }

expect Picture(["   a b ".char_list(), [' '], "  c".char_list()]).text() == " a b\n\nc\n"
