fn blocks_in(text: Str, name: Str = "a.yml") -> List<Block> { copy Script(name, text).blocks }

test "a block goes from its first text to a line that's indented less" {
  header = each("a: |", "- |-", "- a: |+ # b", `"a #b": !c &d >`, "\u{feff}--- |", " |")
  text = "{header}\n\n   b: |\n\n    c\n  # d\n   e\n".replace("\n", each("\n", "\r\n"))
  expect blocks_in(text) == [Block { top: 2, bottom: 5, indent: 3, is_given: false }]
  expect blocks_in(text, "a.txt") == []
}

test "its header may give its indent" {
  expect blocks_in("- a: |2-\n      b\n    c\n")
    == [Block { top: 1, bottom: 3, indent: 4, is_given: true }]
}

test "comments, other values and headers without text open none" {
  expect blocks_in("{each("# a: |", "a: # |", "a: b |", "a: '|'", "a: |b", "- a: |")}\n  c") == []
}
