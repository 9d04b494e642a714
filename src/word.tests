import ./samples { classic, outline }

test "only whole words are replaced" {
  atlas = Word(outline(), "ATLAS")
  expect atlas.replace_in("ATLAS ATLAS2 XATLAS ATLAS-9,ATLAS", "Z") == "Z ATLAS2 XATLAS Z-9,Z"
  expect not atlas.is_in("ATLASES")
  expect Word(outline(), "-1 A").replace_in("X-1 A X-1 AB", "") == "X X-1 AB"
}

test "case matters only if the font shows it" {
  expect Word(outline(), "Atlas").is_in("ATLAS")
  expect not Word(classic(), "hello").is_in("Hello")
}
