import ./font { Font }
import ./samples { all_three, both, commented, framed, hashes, outline, rows_of }

// Returns the verdicts, and the text to save.
fn planned(
  text: Str,
  old_word: Str,
  new_word: Str,
  assumed: [Text] = [],
  lettering: Font = outline(),
  name: Str = "notes",
) -> (List<Verdict>, Text?) {
  request = Request { old_word: Word(lettering, old_word), new_word, assumed, width: none }
  made = plan(name, Script(name, text), Alphabet(lettering), request) catch _ {
    panic("no letter is missing")
  }

  (made.entries.map(entry => copy entry.verdict), made.contents.map(bytes => bytes.utf8_lossy()))
}

test "each banner that has the word is drawn again" {
  (verdicts, text) =
    planned(commented("ATLAS 2") + commented("ATLAS2") + commented("ATLAS"), "atlas", "VEGA")
  expect verdicts == [:redrawn("ATLAS 2", "VEGA 2"), :redrawn("ATLAS", "VEGA")]
  expect text == commented("VEGA 2") + commented("ATLAS2") + commented("VEGA")
  expect planned(commented("ATLAS"), "VEGA", "X") == ([], none)
}

test "one banner that's too wide holds back the whole file" {
  (verdicts, text) = planned(commented("X") + commented("X SERVER 12"), "X", "ATLAS")
  expect verdicts is [:redrawn(_, _), :refused(_, _, :too_wide(TooWide { available: 78, .. }))]
  expect text is none
}

test "ambiguous and inexact banners are passed over" {
  unsure = commented("X 10") + commented("12 X").replace("|_   _|", "|_ . _|")
  expect planned(unsure, "X", "Y") == ([:unsure, :unsure], none)
  expect planned(unsure + commented("X"), "X", "Y").1 == unsure + commented("Y")
}

test "an ambiguous banner is settled by exactly one wording that draws it" {
  text = commented("X 10")
  expect planned(text, "10", "12", ["X 11", "x 10", "X 10"]).1 == commented("X 12")
  expect planned(text, "10", "12", ["X 1O"]) == ([], none)
  expect planned(text, "10", "12", ["X 10", "X 1O"]) == ([:unsure], none)
  expect planned(text, "10", "12", ["X 11"]) == ([:unsure], none)
}

test "an assumed wording may have blanks around it, and settles no banner but its own" {
  others = commented("X 20") + commented("12 X").replace("|_   _|", "|_ . _|")
  expect planned(commented("X 10") + others, "X", "Y", [" x 10 ", "X 12"])
    == ([:redrawn("X 10", "Y 10"), :unsure, :unsure], commented("Y 10") + others)
}

test "an assumed wording also says what's a mark" {
  text = framed("# ", rows_of(hashes(), "HOT")[..3])
  expect planned(text, "HOT", "COT", ["HOT"], hashes()).1
    == framed("# ", rows_of(hashes(), "COT")[..3])
  expect planned(text, "IHOT", "COT", ["IHOT"], hashes()).1
    == framed("", rows_of(hashes(), "COT")[..3])
}

test "a script that carries data is left alone" {
  expect planned(commented("X") + "exit\n\u{0}data", "X", "Y")
    == ([:refused("X", "Y", :has_payload)], none)
}

test "strokes that the file's encoding lacks are refused" {
  lettering = samples.font_of(0, [('a', "ab@ba"), ('c', "c█@█c")])
  contents = concat([[0xA7], " ab\n", [0xA7], " ba\n"])
  request = Request { old_word: Word(lettering, "a"), new_word: "c", assumed: [], width: none }
  made = plan("notes", Script("notes", contents), Alphabet(lettering), request)
  expect made.contents is none and made.entries[0].verdict == :refused("a", "c", :unwritable)
}

test "the usual screen takes a line of 80 columns, but not of 81" {
  indented = " ".repeat(79 - rows_of(outline(), "YY")[0].size)
  (fits, too_wide) = ("#{indented}", "# {indented}")
  expect planned(framed(fits, rows_of(outline(), "X")), "X", "YY").1
    == framed(fits, rows_of(outline(), "YY"))
  expect planned(framed(too_wide, rows_of(outline(), "X")), "X", "YY")
    is ([:refused(_, _, :too_wide(_))], none)
}

// A banner's wording, before and after X is replaced by YY with `--assume "X 20"`.
table Wording | before: Str | after: Str {
  exact       | "X 12"      | "YY 12"
  assumed     | "X 20"      | "YY 20"
  ambiguous   | "X 10"      | "X 10"
  touched_up  | "X 13"      | "X 13"
  other       | "X2"        | "X2"
}

// Tabs and the blanks after a border don't show, so only the bytes can tell if they're kept.
table Marks | left: Str | right: Str {
  hash      | "# "      | ""
  tabbed    | "\t;\t"   | ""
  boxed     | "#\t§ "   | "#\t§ \t"
}

data Part { wording: Wording, marks: Marks, is_dos: Bool, is_latin1: Bool, remark: [u8; 3] }
type Parts = List<Part> where it.size <= 4

// Returns a line of any bytes, and then the part's banner, as it is before or after.
fn Part.bytes(self, is_after: Bool) -> List<u8> {
  var rows = rows_of(outline(), if is_after { @wording.after } else { @wording.before })
  if @wording == :touched_up { rows[0] += " _" }

  // A row that's drawn again loses the blanks that it ends in, but no other does.
  is_redrawn = is_after and @wording.after != @wording.before
  var bytes = concat(["x", @remark.map(byte => max(byte, 1)), "y \t\n"])
  for at, row in rows {
    var line = copy "{@marks.left}{row}".trim_end()
    if not @marks.right.is_empty() {
      line = "{@marks.left}{row.pad_end(50)}{@marks.right}"
    } else if at == 0 and not is_redrawn {
      line += " \t"
    }

    line += if @is_dos { "\r\n" } else { "\n" }
    bytes.extend(if @is_latin1 { line.chars.map(sign => u8(Int(sign))) } else { line.bytes })
  }

  bytes
}

test "a file of many banners changes only in the strokes of the settled ones" (parts: Parts) {
  before = parts.flat_map(part => part.bytes(is_after: false))
  after = parts.flat_map(part => part.bytes(is_after: true))
  request = Request {
    old_word: Word(outline(), "X"),
    new_word: "YY",
    assumed: ["X 20"],
    width: none,
  }

  made = plan("notes", Script("notes", before), Alphabet(outline()), request)

  expect made.contents == if after == before { none } else { after }
  expect made.entries.map(entry => copy entry.verdict) == parts.filter_map(part => {
    match part.wording {
      :exact | :assumed => Verdict.redrawn(part.wording.before, part.wording.after)
      :ambiguous | :touched_up => Verdict.unsure
      :other => none
    }
  })
}

// Its letters have a blank row at the top, in the middle, at the bottom or nowhere.
fn gappy_font() -> Font {
  samples.font_of(0, [
    ('a', "    @_/_ @/_. @(_) "),
    ('b', " __ @    @(_) @/_/ "),
    ('c', "._/ @/_) @ (_ @    "),
    ('d', "__/ @ _) @(/_ @)_. "),
  ])
}

// Returns what DOS prints for each line. The character after echo only parts it from its text.
fn printed_by_dos(batch: Str) -> List<Text> {
  batch.lines().map(line => {
    text = copy line.lower_ascii().cut_text("echo").1?.cut('>').0 else panic("each line has echo")
    if text.is_blank() { "ECHO is off." } else { copy text[1..].trim_end() }
  })
}

test "whichever rows are blank, DOS prints a batch file's new banner" {
  name = each("a.bat", "A.CMD", "rc.Bat")
  (left, right) = each(
    ("echo ", ""),
    ("  @ECHO\t", ""),
    ("echo.", ""),
    (">>motd echo ", ""),
    ("if exist a echo ", " >>motd"),
    ("echo ", ">>motd"),
  )
  lettering = gappy_font()
  var text = framed(left, rows_of(lettering, "dd"), right), from = "dd"
  for to in ["aa", "bb", "cc", "aa", "cc", "bb", "aa", "dd"] {
    text = planned(text, from, to, [], lettering, name).1 else panic("{from} is replaced")
    expect printed_by_dos(text) == rows_of(lettering, to).map(row => copy row.trim_end())
    from = to
  }

  // A row that has been blank has a space for its tab, which is one column here.
  expect text.replace("\t", " ") == framed(left.replace("\t", " "), rows_of(lettering, "dd"), right)
}

// Returns a shell script with a line for each row, where ROW stands.
fn script_of(rows: [Text], first: Str, middle: Str, last: Str) -> Text {
  lines = List.filled_by(rows.size, at => {
    line = if at == 0 { first } else if at == rows.size - 1 { last } else { middle }
    line.replace("ROW", rows[at]).trim_end() + "\n"
  })

  "#!/bin/bash\n{lines.join("")}"
}

test "a first or last row that was blank gets strokes again on its own line" {
  (first, middle, last) = each(
    ("echo 'ROW", "ROW", "ROW' >a"),
    ("echo '# ROW #", "# ROW #", "# ROW #'"),
    ("echo 'ROW' >  a", "echo 'ROW' >> a", "echo 'ROW' >> a; cat a"),
    (`printf '%s\n' 'ROW' \`, `  'ROW' \`, "  'ROW' >a"),
    (`for a in 'ROW' \`, `'ROW' \`, "'ROW'; do"),
  )
  lettering = gappy_font()
  var text = script_of(rows_of(lettering, "dd"), first, middle, last), from = "dd"
  for to in ["aa", "cc", "bb", "cc", "aa", "dd"] {
    text = planned(text, from, to, [], lettering).1 else panic("{from} is replaced")
    expect text == script_of(rows_of(lettering, to), first, middle, last)
    from = to
  }
}

test "a row that comes back doesn't go into other empty quotes" {
  (above, left, right, below) = each(
    ("B='", "", "", "'"),
    ("printf '", "", "", "  '; echo a"),
    ("echo a'", "", "", "'"),
    ("PS1='        '", "echo '", "'", "IFS='        '"),
    ("echo '' > b", "echo '", "' >> a", "echo '' > a"),
    ("a && echo ''", "echo '", "'", "echo '' | b"),
    (`a --title '' \`, "  '", `' \`, "  --end ''"),
  )
  lettering = gappy_font()
  [upper, lower, whole] = all_three(["cc", "aa", "dd"], wording => {
    rows = rows_of(lettering, wording).filter(row => not row.is_blank())
    "#!/bin/bash\n{above}\n{framed(left, rows, right)}{below}\n"
  })

  expect planned(upper, "cc", "dd", [], lettering).1 == whole
  expect planned(lower, "aa", "dd", [], lettering).1 == whole
}

test "a row doesn't come back if each line sets a variable of its own" {
  lettering = gappy_font()
  text = script_of(rows_of(lettering, "cc")[..3], "a='ROW'", "b='ROW'", "c='ROW'")
  expect planned(text, "cc", "dd", [], lettering)
    == ([:refused("cc", "dd", :hazard(:no_marks))], none)
  expect planned(text, "cc", "c", [], lettering).1 is not none
}

test "a row that comes back between two lines gets the first one's colors, in the same quotes" {
  lettering = samples.font_of(0, [('a', "._/ @/_) @    "), ('b', "__/ @ _) @(/_ ")])
  [before, after] = both(["aa", "bb"], wording => {
    rows = rows_of(lettering, wording).filter(row => not row.is_blank())
    script_of(rows, `printf '%s\n' "${A}ROW$X" \`, `"${A}ROW" \`, `"${B}ROW$Y"`)
  })

  expect planned(before, "aa", "bb", [], lettering).1 == after
  expect planned(before.replace(`"${B}`, "'").replace(`$Y"`, "'"), "aa", "bb", [], lettering).1
    is none
}
