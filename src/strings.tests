fn open_at_end(text: Str) -> LongString? {
  var open: LongString? = none
  for line in text.lines() { open = open_after(line.char_list(), open) }
  open
}

test "a string is open until its own quotes close it" {
  expect open_at_end(each("echo \"a\nit's \\\"", "a = '\"' + \"", "a(\"\n\", \""))
    == :quoted('"', 1, false)
  expect open_at_end("a = r'''\n'b'") == :quoted('\'', 3, true)
  expect open_at_end(each("a = `\nb`", "'''\n'''", "a = ''")) is none
}

test "a here-document is open until its end word" {
  opening = each("print <<END;", "cat >a << END", "a = <<~END", "echo <<<END")
  expect open_at_end("{opening}\n\"") == :document(['E', 'N', 'D'])
  expect open_at_end("{opening}\n\"\n  END;") is none
}

test "comments, prose, shifts and strokes open nothing" {
  comment = each("# a \"", "REM a \"", " * a `b'", "' a", "'a", "a // b \"")
  other = each("it's", "a 3.5\" disk", "f<'a>", "1<<BIT", "a << BIT", "a <<'END'", "/ _` | '__|")
  expect open_at_end("{comment}\n{other}") is none
}
