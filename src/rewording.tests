import ./font
import ./samples { both, font_of, framed, models_file, rows_of }
import ./trials { captioned, listed, reworded }

type Piece = word | small | digit | space | dash | accent
type Pieces = List<Piece> where it.size <= 5

test "a caption changes just where the word is a whole run of letters and digits" (pieces: Pieces) {
  caption = "({pieces.map(piece => ["ATLAS", "Atlas", "2", " ", "-", "é"][Int(piece)]).join("")})"
  runs = caption.char_list()
    .chunks_by(sign => sign is ' ' | '-' | '(' | ')')
    .map(run => run.map(sign => "{sign}").join(""))
  changed = runs.map(run => if run == "ATLAS" { "I ATLAS" } else { copy run }).join("")
  expect reworded(framed("", captioned("ATLAS", [(2, 1, "v{caption}")])), "ATLAS", "I ATLAS")
    == framed("", captioned("I ATLAS", [(2, 1, "v{changed}")]))
}

test "a new word is refused just if its caption would no longer be read as one" {
  caption =
    each("", "(", "[", `${B}`, "x ") + "TITLE" + each("", ")", "-2", "$X", "$X.", " a", "_TITLE")
  (left, right) = each(("# ", ""), (`echo "`, `"`))
  [before, after] = both(["TITLE", "V"], word => {
    "#!/bin/bash\n" + framed(left, captioned(word, [(2, 2, caption.replace("TITLE", word))]), right)
  })

  is_read = listed(after) == ["a:2:{left.size + 1}: exact \"V\""]
  expect reworded(before, "TITLE", "V")
    == if is_read { after } else { "its caption could be taken for strokes" }
}

test "captions begin where they would without the option, and closing marks follow them" {
  (left, right) = each(("", ""), ("\t// ", ""), ("/* ", " */"), ("echo '", "' >>motd"))
  head = if left.is_empty() or left.has('/') { "" } else { "#!/bin/bash\n" }
  new_word = each("MERCURY", "I", "Vega")
  [before, after] = both(["ATLAS", new_word], word => {
    rows = captioned(word, [(0, 4, word), (2, 2, "x {word},{word}"), (5, 1, "{word} 2")])
    head + framed(left, rows, right)
  })

  expect reworded(before, "ATLAS", new_word) == after
}

fn lined_up(left: Str, word: Str, room: Int, right: Str) -> Text {
  rows = captioned(word, [(3, 2, "{word} tools")]).map(row => row.pad_end(room))
  "#!/bin/bash\n{framed(left, rows, right)}"
}

test "a border stays, and the new caption has to fit inside it" {
  expect reworded(lined_up("# ", "ATLAS", 58, " #"), "ATLAS", "MERCURY")
    == lined_up("# ", "MERCURY", 58, " #")
  expect reworded(lined_up("# ", "ATLAS", 57, " #"), "ATLAS", "MERCURY")
    == "it needs 43 columns, and there are 42"
}

test "closing quotes that are lined up stay so" {
  (short, long) = (lined_up("echo '", "ATLAS", 46, "'"), lined_up("echo '", "MERCURY", 58, "'"))
  expect reworded(short, "ATLAS", "MERCURY") == long and reworded(long, "MERCURY", "ATLAS") == short
}

test "a caption keeps its tabs and its last blanks, and a tab keeps its width" {
  [before, after] = both(
    [("ATLAS", 0), ("Vega", 1)],
    ((word, gap)) => framed("# ", captioned(word, [(4, gap, "a\t{word}!")])).replace("!", " \t"),
  )
  expect reworded(before, "ATLAS", "Vega") == after
  expect reworded(framed("# ", captioned("ATLAS", [(4, 0, "ATLAS\tb")])), "ATLAS", "Vega")
    == "the file's encoding or quotes can't hold the new strokes"
}

test "the new word has the banner's encoding" {
  shape = ` _ @|.|@| |@| |@|_|@   `
  lettering = font.parse(models_file([('Ä', shape)])) catch _ { panic("it's well formed") }
  [before, after] = both(["ATLAS", "ÄRA"], word => {
    var rows = rows_of(lettering, word)
    rows[2] += "  © {word} ©"
    framed("# ", rows).chars.map(sign => u8(Int(sign)))
  })

  expect reworded(before, "ATLAS", "ÄRA", lettering: lettering) == after.utf8_lossy()
}

table Spot | head: Str       | left: Str  | right: Str {
  comment  | "#!/bin/sh\n"   | "# "       | ""
  single   | "#!/bin/bash\n" | "echo '"   | "'"
  double   | "#!/bin/bash\n" | `echo "`   | `"`
  dollar   | "#!/bin/bash\n" | "echo $'"  | "'"
  format   | "#!/bin/sh\n"   | "printf '" | `\n'`
  dash     | "#!/bin/sh\n"   | "echo '"   | "'"
  passed   | "#!/bin/sh\n"   | "say '"    | "'"
  python   | ""              | `print("`  | `")`
  block    | "/*\n"          | " * "      | ""
}

// Returns what the caption becomes, or else why it's refused. The font's strokes need no escapes.
fn Spot.reworded(self, caption: Str, from: Str, to: Str) -> Text {
  letters = Set.of((from + to).char_list()).keys()
  shapes = ["+-=@=-+", "+==@=++", "++=@==+", "+-+@=-=", "=-+@+-=", "=++@+=="]
  lettering = font_of(0, List.filled_by(letters.size, at => (letters[at], shapes[at])))
  var rows = rows_of(lettering, from)
  rows[0] += " x {caption}"
  text = reworded(@head + framed(@left, rows, @right), from, to, lettering: lettering)
  rest = text.cut_text(" x ").1 else return text
  copy rest.cut('\n').0.trim_suffix(@right)
}

test "the new word is escaped for its quotes and for what prints it" {
  (spot, written) = each(
    (Spot.comment, `'"$%\`),
    (Spot.single, `'\''"$%\`),
    (Spot.double, `'\"\$%\\`),
    (Spot.dollar, `\'"$%\\`),
    (Spot.format, `'\''"$%%\\`),
  )
  expect spot.reworded("A.", "A", `'"$%\`) == "{written}."
}

test "the old word is matched as it's printed" {
  expect Spot.single.reworded(`A'\''s`, "A's", "B") == "B"
  expect Spot.format.reworded("A%%", "A%", "B") == "B"
}

test "a new word is refused if it could be code, alone or with what's next to it" {
  (spot, caption, from, to, risk) = each(
    (Spot.dash, "A", "A", `B\`, `\`),
    (Spot.passed, "A", "A", "B%", "%"),
    (Spot.python, "A", "A", `B"`, `"`),
    (Spot.block, "A", "A", "B*/", "*/"),
    (Spot.block, "A/2", "A", "B*", "*/"),
    (each(Spot.dash, Spot.passed, Spot.dollar), `C:\A`, "A", "v", "v"),
    (Spot.double, `C:\A`, "A", "$B", "$"),
    (Spot.double, "$V.A", ".A", "B", "B"),
    (Spot.format, `\7A`, "A", "1", "1"),
  )
  expect spot.reworded(caption, from, to) == "its {risk} could be taken for code there"
}

test "so is one that wouldn't read back" {
  (spot, caption, to) = each((Spot.format, `C:\A`, "v"), (Spot.comment, "A", "B "))
  expect spot.reworded(caption, "A", to)
    == "the file's encoding or quotes can't hold the new strokes"
}

test "but not if what comes before it is complete" {
  (spot, before) = each(
    (Spot.single, `C:\`),
    (each(Spot.dash, Spot.passed, Spot.dollar, Spot.format, Spot.python), `C:\\`),
    (Spot.double, each(`\$`, "$1", `${V}`)),
  )
  expect spot.reworded("{before}A", "A", "v") == "{before}v"
}
