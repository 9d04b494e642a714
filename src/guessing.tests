import ./drawing { draw }
import ./samples { classic, font_of, outline }

type Column = Int where 0 <= it < 52
type Row = Int where 0 <= it < 6

test "sees through a few stray marks, and counts them" (spots: [(Row, Column); 4]) {
  var rows = copy draw(classic(), "Hello World").rows
  for (row, column) in spots {
    rows[row].grow_to(column + 1, ' ')
    rows[row][column] = '#'
  }

  expect guess(Alphabet(classic()), Picture(rows))
    == Guess { wording: "Hello World", misses: Set.of(spots).size }
}

test "sees through a lost first column" {
  rows = draw(outline(), "ATLAS").rows.map(row => copy row[min(1, row.size)..])
  expect guess(Alphabet(outline()), Picture(rows)) == Guess { wording: "ATLAS", misses: 5 }
}

test "tells narrow letters apart, however many there are" {
  drawings = "ABCDEFGH".chars.map(letter => (letter, "{letter}@x"))
  lettering = font_of(0, drawings.map(drawing => (drawing.0, drawing.1[..])))
  expect guess(Alphabet(lettering), Picture(["HGFE".char_list(), "xxxx .".char_list()]))
    == Guess { wording: "HGFE", misses: 1 }
}

test "gives up on what's far from any wording" {
  rows = List.filled(6, "|/_(|_)/|_(|/".char_list())
  expect guess(Alphabet(classic()), Picture(rows)) is none
}
