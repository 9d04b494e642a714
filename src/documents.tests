import ./samples { both, font_of, framed }
import ./script { Script }
import ./trials { captioned, replaced, reworded }

// Returns a 1 for each line that comes before a here-document's end line, and a 0 for any other.
fn marked(text: Str, name: Str = "a") -> Text {
  Script(name, text).lines.map(line => "{Int(line.passage.sure_part().is_document())}").join("")
}

test "a here-document goes on to the first later line that's its word" {
  opening = each("a <<eof", "a 3<<- e\"o\"f >b", "a(<<~eof.strip)", "print <<'eof'.$a;")
  text = "eof\n{opening}\neof?\n\n\teof \na\neof\n"
  expect marked(text.replace("\n", each("\n", "\r\n"))) == "0011000"
}

test "several may be opened on one line, or inside each other" {
  expect marked("a <<x <<x\n1\nx\n2\nx\n3") == "011100"
  expect marked("a <<x\nb <<y\ny\n2\nx\n3") == "011100"
}

test "shifts, comments and short strings open none" {
  expect marked("{each("1 << b", "# a << x", "a // << x", `a "<< x"`, "a <<")}\n1\nx") == "000"
  expect marked("cout << \"}\" << \"\" << x;\n1\n\nx;\n}") == "00000"
}

test "in a shell script, only those in text that it passes on count" {
  expect marked("a << x\n1\nx", "a.sh") == "000"
  expect marked("sh -c 'a << x\n1\nx'", "a.sh") == "010"
  expect marked("echo '1 << x\n'\n2\nx", "a.sh") == "0100"
}

test "a caption may begin as the end word does" {
  [before, after] = both(
    ["TITLE", "ILL"],
    word => "a <<'E'\n{framed("", captioned(word, [(2, 2, "E"), (5, 2, "Edition 2")]))}E\n",
  )
  expect replaced(before, "TITLE", "ILL") == after
}

test "a new row may not be the end word" {
  lettering = font_of(0, [('A', "+-=@=-+"), ('B', "v  @=++")])
  expect reworded("a << v\n+-=\n=-+\nv\n", "A", "B", lettering: lettering)
    == "the file's encoding or quotes can't hold the new strokes"
}
