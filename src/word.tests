import ./picture
import ./samples { classic, outline }

test "only whole words are replaced" {
  atlas = Word(outline(), "ATLAS")
  expect atlas.replace_in("ATLAS ATLAS2 XATLAS ATLAS-9,ATLAS", "Z") == "Z ATLAS2 XATLAS Z-9,Z"
  expect not atlas.is_in("ATLASES")
  expect Word(outline(), "-1 A").replace_in("X-1 A X-1 AB", "") == "X X-1 AB"
}

test "case matters only if the font shows it" {
  expect Word(outline(), "Atlas").is_in("ATLAS")
  expect not Word(classic(), "hello").is_in("Hello")
}

type Piece = x | y | digit | space | dash

// The claims on a plan go by `replace_in`, so it's compared with a model that shares nothing with
// it.
test "a word is replaced just where it's a whole run of letters and digits" (pieces: List<Piece>) {
  wording = pieces.map(piece => ["XY", "Y", "2", " ", "-"][Int(piece)]).join("")
  runs = wording.char_list().chunks_by(sign => sign is ' ' | '-').map(run => picture.text_of(run))
  word = Word(outline(), "XY")
  expect word.is_in(wording) == runs.has("XY")
  expect word.replace_in(wording, "XY XY")
    == runs.map(run => if run == "XY" { "XY XY" } else { copy run }).join("")
}
