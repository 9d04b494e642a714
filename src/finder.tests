import ./font { Font }
import ./guessing { Guess }
import ./samples { classic, font_of, framed, hashes, in_shown_order, outline, rows_of }
import ./script { Script }
import ./word { Word }

// Describes each banner by the line and column of its strokes, counted from 0, and its wordings.
fn found_in(lettering: Font, text: Str) -> List<Text> {
  lines = Script("notes", text).lines
  find(lines, Alphabet(lettering)).map(found => {
    wordings = match found.reading {
      :exact(wording) => copy wording
      :ambiguous(several, _) => several.join(" or ")
      :inexact(guess) => "{guess.wording} but for {guess.misses}"
    }

    "{found.place.first_line()}:{found.place.column()} {wordings}"
  })
}

test "finds a banner between any marks" {
  (left, right) = each(
    ("", ""),
    ("#", ""),
    ("  // ", ""),
    ("REM ", ""),
    (";; ", " ;;"),
    ("|  ", "  |"),
    ("/* ", " */"),
    ("puts(\"", "\");"),
    (`printf '%s%s\n' '' '`, "'"),
  )
  text = "start\n" + framed(left, rows_of(classic(), "Hello World"), right) + "end\n"
  expect found_in(classic(), text) == ["1:{left.size} Hello World"]
}

test "finds a banner whose comments close right after each row" {
  (left, right) = each(("/* ", " */"), ("<!-- ", " -->"), ("(* ", "  *)"), ("<# ", " #>"))
  rows = rows_of(classic(), "Hello").map(row => copy row.trim_end())
  expect found_in(classic(), framed(left, rows, right)) == ["0:{left.size} Hello"]
}

test "finds a banner whose blank rows were deleted" {
  rows = rows_of(classic(), "ore")[1..5]
  expect found_in(classic(), "#####\n" + framed("# ", rows) + "#####") == ["1:2 ore"]
}

test "finds banners that are stacked, in order" {
  text = framed("# ", rows_of(classic(), "ore")[1..5] + rows_of(classic(), "Holy"))
  expect found_in(classic(), text + text) == ["0:2 ore", "4:2 Holy", "10:2 ore", "14:2 Holy"]
}

test "a banner's upper rows aren't read without its last" {
  expect found_in(hashes(), "\n" + framed("", rows_of(hashes(), "TQT"))) == ["1:0 TQT"]
}

test "nor are they if a remark shares the last row's line" {
  var rows = rows_of(hashes(), "TQT")
  rows[3] += " v2.1"
  expect found_in(hashes(), framed("// ", rows)) == ["0:3 TQT"]
  rows[3] = rows_of(hashes(), "TQT")[3].trim_end() + "v2.1"
  expect found_in(hashes(), framed("// ", rows)) == ["0:3 TQT but for 4"]
  rows[3] = each("v2.1", "###########", "# by Ann")
  expect found_in(hashes(), framed("// ", rows)) == ["0:3 TOT"]
}

test "nor if the last row's line closes the banner's quotes" {
  text = "echo \"\n" + framed("", rows_of(hashes(), "TQT")).trim_end() + "\"\n"
  expect found_in(hashes(), text) == ["1:0 TQT but for 1"]
}

// Ö is O with a row above it, Q with a row below, and G with two.
fn tailed_font() -> Font {
  font_of(0, [
    ('T', "    @### @ #  @ #  @    @    "),
    ('O', "    @### @# # @### @    @    "),
    ('Ö', "# # @### @# # @### @    @    "),
    ('Q', "    @### @# # @### @ #  @    "),
    ('G', "    @### @# # @### @  # @##  "),
  ])
}

test "whatever is done to its first or last line, a banner isn't taken for other letters" {
  wording = each("TÖT", "TQT", "TGT", "ÖT", "TQ", "GT", "ÖQG", "G")
  rows = rows_of(tailed_font(), wording).filter(row => not row.is_blank())
  (left, right) = each(("", ""), (" * ", ""), (`  "`, `",`))
  for at in [0, rows.size - 1] {
    for ending in [`"`, `\n");`, ".", " */", "   v2.1"] {
      var lines = rows.map(row => framed(left, [row], right))
      lines[at] = "{left}{rows[at].trim_end()}{ending}\n"
      script = Script("notes", "start\n{lines.join("")}end\n")
      for found in find(script.lines, Alphabet(tailed_font())) {
        if ending == "   v2.1" and right.is_empty() {
          expect found.reading == :exact(wording)
        } else {
          expect found.reading is :inexact(guess) and guess.wording == wording
        }
      }
    }
  }
}

test "nor in a shell's quotes, wherever they put those lines' strokes" {
  wording = each("TÖT", "TQT", "TGT", "ÖT", "TQ", "ÖQG")
  rows = rows_of(tailed_font(), wording).filter(row => not row.is_blank())
  (first, left, right, last) = each(
    (`echo "`, "", "", `"`),
    (`clear; echo "`, `echo "`, `" >>a`, `"; cat a`),
    (`printf '%s\n' "`, `  "`, `" \`, `"`),
  )
  for (before, after) in [("", ""), ("", " v2"), (`${BOLD}`, ""), ("", `${PLAIN}`)] {
    for odd in [0, rows.size - 1] {
      lines = List.filled_by(rows.size, at => {
        row = if at == odd { "{before}{rows[at]}{after}" } else { copy rows[at] }
        opening = if at == 0 { first } else { left }
        "{opening}{row}{if at == rows.size - 1 { last } else { right }}\n"
      })

      for found in find(Script("a.sh", lines.join("")).lines, Alphabet(tailed_font())) {
        expect found.reading == :exact(wording)
      }
    }
  }
}

test "a touched-up tail is the banner's, but a rule or another banner isn't" {
  upper = rows_of(tailed_font(), "TOT")[1..4]
  expect found_in(tailed_font(), framed("", upper + ["     ##"])) == ["0:0 TQT but for 1"]
  rule: List<Text> = ["#".repeat(11)]
  expect found_in(tailed_font(), framed("", rule + upper + upper + rule)) == ["1:0 TOT", "4:0 TOT"]
}

test "a touched-up tail is no caption, even if the letter reads without it" {
  var rows = rows_of(tailed_font(), "QQT")
  rows[4] = " #   #x{each("", " v2.1")}"
  expect found_in(tailed_font(), framed("", rows)) == ["1:0 QQT but for 1"]
  rows[4] = " #x   v2.1"
  expect found_in(tailed_font(), framed("", rows)) == ["1:0 QOT but for 1"]
}

test "look-alikes are ambiguous" {
  expect found_in(outline(), framed("# ", rows_of(outline(), "X10"))) == ["0:2 X10 or X1O"]
}

// A font's letters, and the strokes of both their rows.
const look_alikes: List<(Char, Text)> = [
  ('A', "a"),
  ('3', "t"),
  ('O', "o"),
  ('0', "o"),
  ('Ö', "o"),
  ('l', "i"),
  ('1', "i"),
  ('!', "i"),
  ('V', "v"),
  ('W', "vv"),
  ('d', "oi"),
  ('7', "vi"),
]

fn wordings_of(strokes: Str) -> List<Text> {
  if strokes.is_empty() { return [""] }
  var wordings = List<Text>()
  for (letter, own) in look_alikes {
    rest = strokes.strip_prefix(own) else continue
    wordings.append(wordings_of(rest).map(ending => "{letter}{ending}"))
  }

  wordings
}

type Stroke = a | t | o | i | v
type Strokes = List<Stroke> where 1 <= it.size <= 7

fn look_alike_font() -> Font {
  drawings = look_alikes.map(((letter, own)) => (letter, "{own}@{own.upper_ascii()}"))
  font_of(0, drawings.map(drawing => (drawing.0, drawing.1[..])))
}

fn look_alike_banner(strokes: Str) -> Banner {
  text = "{strokes}\n{strokes.upper_ascii()}\n"
  [found] =
    find(Script("notes", text).lines, Alphabet(look_alike_font())) else panic("there's a banner")
  found
}

test "a reading has every wording in order, or the first four and says so" (picks: Strokes) {
  strokes = picks.map(pick => pick.name).join("")
  found = look_alike_banner(strokes)
  wordings = in_shown_order(wordings_of(strokes))
  if wordings is [wording] {
    expect found.reading == :exact(wording)
  } else {
    expect found.reading == :ambiguous(copy wordings.first_items(4), wordings.size > 4)
  }
}

test "a banner may hold a word just if one of its wordings has it" (picks: Strokes) {
  (lettering, strokes) = (look_alike_font(), picks.map(pick => pick.name).join(""))
  (found, wordings) = (look_alike_banner(strokes), wordings_of(strokes))
  for text in ["A", "0", "W", "VV", "d", "O!", "!1", "7!A"] {
    word = Word(lettering, text)
    expect found.may_hold(word) == wordings.any(wording => word.is_in(wording))
  }
}

test "a touch-up hides none of a banner's words, and the likeliest is shown" (picks: Strokes) {
  (lettering, strokes) = (look_alike_font(), "aai" + picks.map(pick => pick.name).join(""))
  lines = Script("notes", "{strokes}\n{strokes.upper_ascii()}.\n").lines
  [found] = find(lines, Alphabet(lettering)) else panic("there's a banner")
  wordings = in_shown_order(wordings_of(strokes))
  for text in wordings.first_items(9) + ["A", "0", "W", "VV", "d"] {
    word = Word(lettering, text)
    expect found.may_hold(word) == wordings.any(wording => word.is_in(wording))
  }

  expect found.reading == :inexact(Guess { wording: wordings[0], misses: 1 })
}

test "a wording that fits the lines in several ways is shown once, and is still ambiguous" {
  lettering = font_of(0, [('a', "ab@ba@  "), ('b', "  @ab@ba")])
  expect found_in(lettering, "ab\nba\n") == ["0:0 a or b"]

  lines = Script("notes", "ab\nba\n").lines
  view = copy views_of(lines, lines, 0, 2, Alphabet(lettering), [false, false])[0]
  expect banner.judge(lettering, List.filled(5, view))?.reading == :ambiguous(["a"], false)
}

test "a banner is found even if all that's shown of it is punctuation" {
  lettering = font_of(0, "!#%&*+A".chars.map(letter => (letter, "ab@ba")))
  expect found_in(lettering, "ab\nba\n") == ["0:0 ! or # or % or &"]
}

test "a comment mark isn't mistaken for strokes of the same character" {
  rows = rows_of(hashes(), "HOT")
  expect found_in(hashes(), framed("# ", rows)) == ["0:2 HOT"]
  expect found_in(hashes(), framed("# ", rows, "   #")) == ["0:2 HOT"]
  expect found_in(hashes(), framed("", rows)) == ["0:0 HOT"]
}

test "a column that could be a mark or a letter is ambiguous" {
  expect found_in(hashes(), framed("# ", rows_of(hashes(), "HOT")[..3])) == ["0:0 HOT or IHOT"]
}

// The proofs stop at the ways of taking a banner's lines. This tries the choice of those, in a font
// whose strokes look like the marks.
test "whatever its marks, a banner shows its true wording, and is exact with no other" {
  (left, right) =
    each(("", ""), ("# ", ""), ("## ", ""), ("// ", ""), ("# ", " #"), ("# # ", " # #"))
  lettering = hashes()
  for letter in "ICHTOQ".chars {
    for wording in ["{letter}H", "H{letter}", "I{letter}T", "O {letter}", "{letter} T I"] {
      all_rows = rows_of(lettering, wording)
      for rows in [all_rows, all_rows.filter(row => not row.is_blank())] {
        lines = Script("notes", framed(left, rows, right)).lines
        [found] = find(lines, Alphabet(lettering)) else panic("there's one banner")
        expect match found.reading {
          :exact(only) => only == wording
          :ambiguous(shown, has_more) => has_more or shown.has(wording)
          :inexact(_) => false
        }

        expect found.settle(lettering, [wording])?.wording == wording
      }
    }
  }
}

test "a banner that was touched up is inexact" {
  var rows = rows_of(classic(), "Hello World")
  rows[4] += "  v2.1"
  rows[2] = rows[2].replace("`", "'")
  text = "# ------\n" + framed("# ", rows) + "# by Ann\n"
  expect found_in(classic(), text) == ["1:2 Hello World but for 1"]
}

test "a shell's escapes are read as the strokes that they print" {
  rows = rows_of(classic(), "World")
  double = framed("echo \"", rows.map(row => row.replace(`\`, `\\`).replace("`", "\\`")), "\"")
  single = framed("echo '", rows.map(row => row.replace("'", `'\''`)), "'")
  expect found_in(classic(), "#!/bin/sh\n" + double + single) == ["1:6 World", "7:6 World"]
}

// Returns a script with these rows in one pair of quotes.
fn one_text(opening: Str, rows: [Text], closing: Str) -> Text {
  "#!/bin/bash\n{opening}{rows.join("\n")}{closing}\n"
}

test "a first row is exact only if nothing that shows is printed before it" {
  rows = rows_of(outline(), "HI")[..6]
  for opening in ["echo '", "a; echo -e >b $C\"$D\"'", "B+=$'", `printf 'Hi\n\e[1m%s' '`] {
    expect found_in(outline(), one_text(opening, rows, "'")) == ["1:0 HI"]
  }

  for opening in ["echo Hi '", `echo "$C" '`, "echo a='", `B="_"'`, "printf ' %s' '", "echo ' "] {
    expect not found_in(outline(), one_text(opening, rows, "'")).has("1:0 HI")
  }
}

test "strokes on a first or last line aren't taken for marks" {
  rows = rows_of(outline(), "HI")[..6]
  (opening, closing) = each(
    ("printf '%s\\n' '_ _' '", "'"),
    ("echo '", "' '|_|'"),
    ("echo '", `'"|_|"`),
    ("echo '", "'_"),
    ("echo '", " _'"),
  )
  expect found_in(outline(), one_text(opening, rows, closing))
    .all(found => found.contains("but for"))
}

test "a touch-up is counted alone, whatever the first and last lines have outside the quotes" {
  var rows = copy rows_of(outline(), "HI")[..6]
  rows[each(0, 2, 5)] += " _"
  expect found_in(outline(), one_text("echo '", rows, "' >motd")) == ["1:0 HI but for 1"]
}

test "finds a banner whose rows all end in a stroke that looks like their closing quote" {
  lettering = font_of(0, [('a', `|_"@_|"`)])
  text = framed(`echo "`, [`|_\"`, `_|\"`], `"`)
  expect found_in(lettering, "#!/bin/sh\n" + text) == ["1:6 a"]
}

test "an escape or a conversion isn't read as the strokes that it looks like" {
  (stroke, escaped) = each((`\b`, `\\b`), ("%s", "%%s"))
  lettering = font_of(0, [('a', "a{stroke}a@aaa ")])
  script = "#!/bin/sh\nprintf 'a?a\\n'\nprintf 'aaa \\n'\n"
  expect found_in(lettering, script.replace("?", escaped)) == ["1:8 a"]
  expect found_in(lettering, script.replace("?", stroke)) == []
}

test "a lone backslash that escapes nothing is a stroke" {
  text = framed("printf '", rows_of(classic(), "Hello"), `\n'`)
    + framed("printf $'", rows_of(classic(), "He").map(row => row.replace(`\`, `\\`)), `\n'`)
  expect found_in(classic(), "#!/bin/bash\n" + text) == ["1:8 Hello", "7:9 He"]
}

test "code, boxes and rules aren't banners" {
  text = "#####\n#\n#\n#\n# ---\n# ___\n+--+\n|  |\n+--+\n\nif x; then\n  y\nfi\n"
  lettering = match each(0..3) {
    0 => classic()
    1 => outline()
    else => hashes()
  }

  expect found_in(lettering, text) == []
}

test "reads back whatever is drawn" (picks: List<u8>, indent: u8) {
  letters = "ABCDEFGHIJKLMNPQRSTUVWXYZ123456789 -+/:".char_list()
  wording = "M" + picks.map(pick => "{letters[Int(pick) % letters.size]}").join("") + "2"
  left = "#" + " ".repeat(Int(indent))
  expect found_in(outline(), framed(left, rows_of(outline(), wording)))
    == ["0:{left.size} {wording}"]
}
