import ./alphabet { Alphabet }
import ./drawing { draw }
import ./finder
import ./fitting
import ./font { Font }
import ./picture { Picture }
import ./samples { classic, classic_rows, font_of, framed }

fn edits_for(script: Script, wording: Str, lettering: Font) -> List<Edit> {
  strokes = draw(lettering, wording) catch _ { panic("the font has these letters") }
  finder.find(script.lines, Alphabet(lettering)).map(found => {
    lines = fitting.fit(script, found.place, strokes, 80) catch _ { panic("it fits") }
    Edit { place: found.place, lines }
  })
}

// Gives every banner this wording.
fn rewritten(
  contents: [u8],
  wording: Str,
  lettering: Font = classic(),
  name: Str = "notes",
) -> List<u8>? {
  script = Script(name, contents)
  rewrite(name, script, edits_for(script, wording, lettering))
}

table Indent | text: Str {
  bare       | ""
  hash       | "# "
  tabbed     | "\t//\t"
  accented   | "# é "
}

fn file_with(wording: Str, parts: [(Indent, u8)], ending: Str, is_ended: Bool) -> List<u8> {
  var contents = copy "\u{feff}".bytes
  for (indent, byte) in parts {
    contents.append(concat(["x", [max(byte, 1)], "y \t\n"]))
    contents.extend(framed(indent.text, classic_rows(wording)).replace("\n", ending))
  }

  if not is_ended { contents.truncate(contents.size - ending.size) }
  contents
}

test "only the strokes change" (parts: [(Indent, u8); 3], is_dos: Bool, is_ended: Bool) {
  ending = if is_dos { "\r\n" } else { "\n" }
  expect rewritten(file_with("Holy", parts, ending, is_ended), "Wordy")
    == file_with("Wordy", parts, ending, is_ended)
}

test "an added line has the others' ending, even at the end of the file" {
  (short, long) = (framed("# ", classic_rows("ore")[1..5]), framed("# ", classic_rows("Holy")))
  expect rewritten(short.trim_end().replace("\n", "\r\n"), "Holy")
    == long.trim_end().replace("\n", "\r\n").bytes
}

test "a row at the end of the file may become blank" {
  expect rewritten(framed("", classic_rows("Holy")).trim_end(), "Hello")
    == framed("", classic_rows("Hello")).bytes
}

test "a tab gives way to strokes" {
  lettering = font_of(0, [('a', "        a@aaaaaaaaa"), ('b', "   b@bbbb")])
  expect rewritten("\ta\naaaaaaaaa", "b", lettering) == "   b\nbbbb".bytes
}

test "a shell's quotes get escapes" {
  expect rewritten(framed("echo '", classic_rows("Hello"), "'"), "Her", name: "a.sh")
    == framed("echo '", classic_rows("Her").map(row => row.replace("'", `'\''`)), "'").bytes
}

test "a format's lone backslashes are doubled even in a row that stays the same" {
  (left, right) = ("printf '", `'"\n"`)
  expect rewritten(framed(left, classic_rows("He"), right), "He", name: "a.sh")
    == framed(left, classic_rows("He").map(row => row.replace(`\`, `\\`)), right).bytes
}

test "every row gets the tabs that <<- takes off" {
  (before, after) = (framed("\t\t", classic_rows("ore")), framed("\t\t", classic_rows("Holy")))
  expect rewritten("cat <<-'E'\n{before}E", "Holy", name: "a.sh") == "cat <<-'E'\n{after}E".bytes
  expect rewritten("cat <<-'E'\n{after}E", "ore", name: "a.sh") == "cat <<-'E'\n{before}E".bytes

  // This one is centered, so a wider one would begin inside its tabs.
  centered = framed("\t\t\t\t", classic_rows("Hell"))
  expect rewritten("cat <<-'E'\n{centered}E", "Hello", name: "a.sh") is none
}

test "a row that was blank gets the tab that the others have in their quotes" {
  before = framed("echo '\t", classic_rows("Hello")[..5], "'") + "echo ''\n"
  after = rewritten(before, "Holy", name: "a.sh") else panic("it can be written")
  expect after.utf8_lossy().count("echo '\t") == 6
}

// Returns the strokes on the screen, where tabs are counted from the opening quote.
fn printed(text: [u8], opening: Str) -> Picture {
  lines = text.utf8_lossy().lines().map(line => copy line.trim_prefix(opening).trim_suffix("'"))
  Picture(Script("screen", lines.join("\n") + "\n").lines.map(line => copy line.signs))
}

test "wherever its tabs are, a banner in quotes prints in line or isn't written" {
  (opening, indent) =
    (each("a '", "  echo '", "echo '"), each("\t", " \t ", "\t\t\t\t", "\t\t\t    "))
  for (from, to) in [("Hell", "Holy"), ("ole", "Hello"), ("Holy", "ole"), ("Hell", "Hello")] {
    quoted =
      classic_rows(from).map(row => if row.is_blank() { "" } else { "{indent}{row.trim_end()}" })
    after = rewritten(framed(opening, quoted, "'"), to, name: "a.sh") else {
      expect indent == "\t\t\t\t"  // It's centered, so a wider one would begin inside its tabs.
      continue
    }

    expect printed(after, opening) == draw(classic(), to)
  }
}

test "a row isn't added if it would move later arguments to other conversions" {
  arguments = framed("  '", classic_rows("Hello")[..5], `' \`) + "  last\n"
  expect rewritten("printf '%s\\n' \\\n{arguments}", "Holy", name: "a.sh") is not none
  expect rewritten("printf '%s\\n%s\\n%s!\\n' \\\n{arguments}", "Holy", name: "a.sh") is none
}

test "a Latin-1 banner stays Latin-1, or isn't written" {
  lettering = font_of(0, [('a', "°a@a°"), ('b', "b±@±b"), ('c', "c█@█c")])
  contents: List<u8> = [0xB0, 'a', '\n', 'a', 0xB0]
  expect rewritten(contents, "b", lettering) == concat(["b", [0xB1], "\n", [0xB1], "b"])
  expect rewritten(contents, "c", lettering) is none
}

test "a banner that was all ASCII gets the encoding of the rest of its file" {
  lettering = font_of(0, [('a', "ab@ba"), ('b', "b±@±b")])
  (own, around) = (each(Encoding.all), each("café\n?", "?café\n"))
  contents = own.encode(around.replace("?", "ab\nba\n")) else panic("both have é")
  expect rewritten(contents, "b", lettering) == own.encode(around.replace("?", "b±\n±b\n"))
}

test "the check notices a changed line, a lost one and an open quote" {
  text = framed("echo '", classic_rows("Hello"), "'") + "exit\n"
  script = Script("a.sh", text)
  edits = edits_for(script, "Her", classic())
  right = (rewrite("a.sh", script, edits) else panic("it can be written")).utf8_lossy()
  expect reads_back("a.sh", right, script, edits)
  wrong = match each(0..4) {
    0 => text
    1 => right.replace("exit", "exits")
    2 => right.replace("exit\n", "")
    else => right.replace(`'\''`, "'")
  }

  expect not reads_back("a.sh", wrong, script, edits)
}
