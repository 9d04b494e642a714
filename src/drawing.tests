import ./samples { classic, font_of }

test "draws a well-known banner stroke for stroke" {
  expect draw(classic(), "Hello World").text().lines() == [
    ` _   _      _ _        __        __         _     _`,
    `| | | | ___| | | ___   \ \      / /__  _ __| | __| |`,
    "| |_| |/ _ \\ | |/ _ \\   \\ \\ /\\ / / _ \\| '__| |/ _` |",
    `|  _  |  __/ | | (_) |   \ V  V / (_) | |  | | (_| |`,
    `|_| |_|\___|_|_|\___/     \_/\_/ \___/|_|  |_|\__,_|`,
    "",
  ]
}

test "each layout has its own spacing" {
  letters = [('a', "a| @aa "), ('b', " |b@  b"), ('c', " /c@  c")]
  expect draw(font_of(0, letters), "ab").text() == "a|  |b\naa   b\n"
  expect draw(font_of(64, letters), "ab").text() == "a||b\naa b\n"
  expect draw(font_of(129, letters), "abac").text() == "a|ba|/c\naabaa c\n"
  expect draw(font_of(128, letters), "ac").text() == "a/c\naac\n"
}

test "a letter that's one column wide doesn't merge" {
  expect draw(font_of(129, [('i', "|@|"), ('n', "||@||")]), "inni").text() == "|||||\n|||||\n"
}

test "a letter may tuck under one that came before its neighbor" {
  tucking = font_of(64, [('T', "TTT@T  @T  "), ('.', " @ @."), ('-', "  @--@  ")])
  expect draw(tucking, "T.-").text() == "TTT\nT--\nT .\n"
}

test "a letter that the font lacks is refused" {
  expect draw(classic(), "Hex") fails MissingLetter { letter: 'x' }
}
