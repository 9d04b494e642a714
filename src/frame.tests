import ./samples { classic }
import ./script { Script }

fn frames(text: Str) -> List<(Size, Size)> {
  candidates(Script("notes", text).lines, Alphabet(classic()))
    .map(frame => (frame.left, frame.right))
}

test "what can't be a stroke is a mark" {
  expect frames("# _\n#|_|\n#") == [(1, 0)]
  expect frames("  REM _\n  REM |") == [(5, 0)]
  expect frames("#  _  #\n# |_| #") == [(1, 1)]
  expect frames("say(\" _\");\nsay(\"|_|\");") == [(5, 3)]
}

test "what can be a stroke is tried both ways" {
  expect frames("//  _\n// |_|") == [(0, 0), (2, 0)]
  expect frames("|  _  |\n| |_| |") == [(0, 0), (1, 0), (1, 1)]
}

test "strokes that happen to end each line aren't a mark" {
  expect frames("# _|\n# |__|") == [(1, 0)]
}

test "a C comment may open on the first row" { expect frames("/*  _\n * |_|") == [(2, 0)] }

test "an empty row has both marks" {
  lines = Script("notes", "# | #\n#   #\n#\n#####\n;   #").lines
  marks = Frame { left: 1, right: 1 }
  expect lines.map(line => marks.encloses(line, lines[0]) and marks.is_blank(line))
    == [false, true, false, false, false]
}
