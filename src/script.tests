import ./picture { text_of }
import ./trials { shown }

test "line endings, trailing blanks and a byte-order mark don't show" {
  expect shown("\u{feff}a \r\n\nb") == ["a", "", "b"]
  expect shown("") == []
}

test "a tab reaches the next stop" {
  script = Script("notes", "\né\tx")
  expect text_of(script.lines[1].signs) == "é       x"
  expect script.cells(script.lines[1]).map(cell => cell.at) == [1, 3, 3, 3, 3, 3, 3, 3, 4]
}

test "each line has its own encoding" { expect shown(concat(["é\n", [0xE9]])) == ["é", "é"] }

test "the text ends at a zero byte" { expect shown("a\nb\u{0}c\nd") == ["a", "b"] }

test "a script reads itself if one line has both its name and a command that picks lines" {
  (name, command) = (each("$0", `"${0}"`, `${BASH_SOURCE[0]}`), each("tail", "head", "sed", "awk"))
  for text in [
    "{command} {name}",
    "a <{name}|/bin/{command} # b",
    "sh <<'E'\n{command} '#' {name}",
  ] {
    expect Script("a.sh", "a\n{text}\nb").reads_itself
    expect not Script("notes", text).reads_itself
  }

  for text in [
    "# {command} {name}",
    "{command} # {name}",
    "a {name} # {command}",
    "{command}\n{name}",
    "u{command} {command}_2 {name}",
  ] {
    expect not Script("a.sh", text).reads_itself
  }
}
