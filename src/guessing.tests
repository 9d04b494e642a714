import ./drawing { draw }
import ./samples { classic, outline }

type Column = Int where 0 <= it < 52
type Row = Int where 0 <= it < 6

test "sees through a few stray marks, and counts them" (spots: [(Row, Column); 4]) {
  var rows = copy draw(classic(), "Hello World").rows
  for (row, column) in spots {
    rows[row].grow_to(column + 1, ' ')
    rows[row][column] = '#'
  }

  expect guess(Alphabet(classic()), Picture(rows))
    == Guess { wording: "Hello World", misses: Set.of(spots).size }
}

test "sees through a lost first column" {
  rows = draw(outline(), "ATLAS").rows.map(row => copy row[min(1, row.size)..])
  expect guess(Alphabet(outline()), Picture(rows)) == Guess { wording: "ATLAS", misses: 5 }
}

test "gives up on what's far from any wording" {
  rows = List.filled(6, "|/_(|_)/|_(|/".char_list())
  expect guess(Alphabet(classic()), Picture(rows)) is none
}
