import ./samples { font_file, font_of }

fn drawing(parsed: Font, letter: Char) -> List<Text>? {
  glyph = try parsed.glyphs.get(letter)
  glyph.rows.map(row => row.cells.map(c => if c == hard_blank { "$" } else { "{c}" }).join(""))
}

test "letters lose their end marks, and short rows are filled out" {
  parsed = font_of(0, [('A', " /$ @/_"), ('B', "$ @$ ")])
  expect parsed.height == 2
  expect drawing(parsed, 'A') == [" /$ ", "/_  "]
  expect parsed.glyphs.get('A')?.rows.map(row => (row.lead, row.end)) == [(1, 3), (0, 2)]
  expect parsed.glyphs.keys() == ['A']
}

test "the header gives the rules for merging" {
  expect parse_header("flf2a$ 6 5 16 -1 0").layout == :apart
  expect parse_header("flf2a$ 6 5 16 0 0 a remark").layout == :touching
  expect parse_header("flf2a$ 6 5 16 17 0").layout == :merging([:equal, :cross])
  expect parse_header("flf2a$ 6 5 16 0 0 0 128").layout == :overlapping
  expect parse_header("flf2a$ 6 5 16 15 11 0 24463 229").layout
    == :merging([:equal, :underscore, :hierarchy, :pair])
}

test "more letters follow their codes" {
  extra = "0xE9 e acute\na#\nb##\n0101\nc@\nd@@\n-2 a table\ne@\nf@@\n937\r\n█@ \r\n█@@\r\n\n"
  parsed = parse(font_file(0, [('A', "1@2")]) + extra)
  expect drawing(parsed, 'é') == ["a", "b"]
  expect drawing(parsed, 'A') == ["c", "d"]
  expect drawing(parsed, 'Ω') == ["█", "█"]
  expect parsed.glyphs.size == 3
}

test "a font may stop after ASCII, and be in Latin-1" {
  parsed = parse(concat(["flf2a$ 1 1 2 0 0\n", [0xB0, '@', '\n'], "@\n".repeat(94)]))
  expect drawing(parsed, ' ') == ["°"]
}

test "a damaged font is refused, with its line" {
  expect parse("PK") fails BadFont { line_number: 1, fault: :not_a_font }
  expect parse(each("flf2a", "flf2a$ 6 5", "flf2a$ 0 0 0 0 0", "flf2a$ 1 1 1 0 -1")) fails BadFont {
    line_number: 1,
    fault: :bad_header,
  }

  expect parse("flf2a$ 1 1 1 0 0 1") fails BadFont { line_number: 1, fault: :right_to_left }
  expect parse("flf2a$ 2 1 1 0 0\n@\n@@\n@") fails BadFont { line_number: 4, fault: :cut_short }
  expect parse(font_file(0, [('A', "1")]) + "x\n@") fails BadFont {
    line_number: 105,
    fault: :bad_code,
  }
}

test "damage never makes the parser panic" (position: u16, byte: u8?) {
  var contents = (font_file(128, [('A', "1@2")]) + "200\n1@\n2@@\n").into_bytes()
  at = Int(position) % contents.size
  if byte is some(other) { contents[at] = other } else { contents.truncate(at) }
  _ = parse(contents) catch _ { return }
}

test "only a small letter that's drawn like its capital is read as it" {
  parsed = font_of(0, [('A', "1@2"), ('a', "1@2"), ('B', "3@4"), ('b', "3@5"), ('8', "3@4")])
  expect "aAbB8z".char_list().map(letter => parsed.read_as(letter)) == "AAbB8z".char_list()
}
