import ./script { Script }

fn open_at_end(text: Str) -> Passage {
  var open = Passage {}
  for line in text.lines() { open = open.after(line.char_list()) }
  open
}

test "a string is open until its own quotes close it" {
  expect open_at_end(each("echo \"a\nit's \\\"", "a = '\"' + \"", "a(\"\n\", \""))
    == Passage { string: LongString { quote: '"', count: 1, is_raw: false } }
  expect open_at_end("a = r'''\n'b'")
    == Passage { string: LongString { quote: '\'', count: 3, is_raw: true } }
  expect open_at_end(each("a = `\nb`", "'''\n'''", "a = ''")) == Passage {}
}

test "a here-document is open until its end word" {
  opening = each("print <<END;", "cat >a << END", "a = <<~END", "echo <<<END")
  expect open_at_end("{opening}\n\"") == Passage { capitals: "END".char_list() }
  expect open_at_end("{opening}\n\"\n  END;") == Passage {}
}

test "comments, prose, shifts and strokes open nothing" {
  comment = each("# a \"", "REM a \"", " * a `b'", "' a", "'a", "a // b \"")
  other = each("it's", "a 3.5\" disk", "f<'a>", "1<<BIT", "a << BIT", "a <<'END'", "/ _` | '__|")
  expect open_at_end("{comment}\n{other}") == Passage {}
}

test "either rule makes a here-document" {
  text = each("a <<<EOT\n1\nEOT;\n2", "a <<eot\n1\n2\neot", "a <<EOT\n1\nEOTS\nEOT")
  expect Script("a", text).lines.map(line => line.passage.is_document())
    == [false, true, true, false]
}
