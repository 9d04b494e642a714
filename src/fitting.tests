import ./alphabet { Alphabet }
import ./drawing { draw }
import ./finder
import ./font { Font }
import ./picture { text_of, width_on_screen }
import ./printing { escape_mark }
import ./room { Width }
import ./samples { classic, classic_rows, font_of, framed }
import ./script { Script }

// Returns what the banner in `text` becomes.
fn refitted(text: Str, wording: Str, width: Width? = none, lettering: Font = classic()) -> Text {
  script = Script("notes", text)
  spot = copy finder.find(script.lines, Alphabet(lettering))[0].place
  strokes = draw(lettering, wording) catch _ { panic("the font has these letters") }
  fit(script, spot, strokes, room.screen_width(script, spot, width))
    .map(line => text_of(line.signs) + "\n")
    .join("")
}

// "Hello" is 22 columns wide, and "World" 29.
fn boxed(wording: Str, before: Int, inside: Int) -> Text {
  framed("#", classic_rows(wording).map(row => (" ".repeat(before) + row).pad_end(inside)), "#")
}

test "a banner keeps its marks and its left edge" {
  left = each("", "#", "  //    ")
  expect refitted(framed(left, classic_rows("Hello")), "World")
    == framed(left, classic_rows("World"))
}

test "a border stays where it is, and a blank stays before it" {
  expect refitted(boxed("Hello", 1, 31), "World") == boxed("World", 1, 31)
  expect refitted(boxed("Hello", 1, 30), "World") fails TooWide { needed: 29, available: 28 }
}

test "so does a border that follows a color code" {
  text = framed(`say "| \e[1m`, classic_rows("Hello"), `\e[0m |"`)
  expect refitted(text, "World") fails TooWide { needed: 29, available: 22 }
}

test "whatever a box is made of, it keeps its width" {
  (left, right) = each(
    ("#", "#"),
    ("'", "'"),
    (`"`, `"`),
    ("//", `\\`),
    (`say "|`, `|"`),
    (`say "#\033[1m`, `\033[0;39m#\n"`),
    (`say "║\e[1m`, `\e[m ║"`),
  )
  rule = "{left}{"=".repeat(30)}{right}\n"
  box = ["Hello", "Hell"].map(
    word => framed(left, classic_rows(word).map(row => " {row}".pad_end(30)), right)
  )
  expect refitted("{rule}{box[0]}{rule}", "Hell") == box[1]
  expect refitted("{rule}{box[0]}{rule}", "World") fails TooWide { needed: 29, available: 28 }
}

test "escapes and quotes alone aren't a border" {
  (left, right) = each((`say "\e[1m`, `\e[0;39m\n" | tee`), (`"`, `"`))
  expect refitted(framed(left, classic_rows("Hello"), right), "World")
    == framed(left, classic_rows("World"), right)
}

const unseen: List<Text> = [
  `${RESET}`,
  "$NC",
  "$1",
  `${color[0]:-}`,
  "$(RESET)",
  "$(tput sgr0)",
  `\033[0m`,
  `\e[0;39m`,
  `\x1B[K`,
  "\u{1b}[m",
]

test "whatever variables and colors a mark has, it's a border just if it shows a side" {
  (first, ending) = (unseen[each(0..unseen.size)], each(`"`, ` " | tee`, `\n");`, ""))
  for second in unseen + [""] {
    right = "{first}{second}{ending}"
    expect refitted(framed(`say "`, classic_rows("Hello"), right), "World")
      == framed(`say "`, classic_rows("World"), right)
    for boxed_in in ["{first}|{second}", "{first}{second} #", "║{first}{second}"] {
      text = framed(`say "`, classic_rows("Hello"), boxed_in + ending)
      expect refitted(text, "World") fails TooWide { needed: 29, available: 22 }
    }
  }
}

test "any sign after a variable is a side, and so is a dollar sign that names none" {
  right = each(`${RESET}:"`, `$NC o"`, `${RESET:-|}"`, `$(echo :)"`, "$", "$$")
  expect refitted(framed(`say "`, classic_rows("Hello"), right), "World") fails TooWide { .. }
}

test "a centered banner stays centered" {
  expect refitted(boxed("Hello", 9, 40), "World") == boxed("World", 6, 40)
  expect refitted(boxed("Hello", 4, 31), "World") == boxed("World", 1, 31)
  expect refitted(framed(" ".repeat(29), classic_rows("Hello")), "World")
    == framed(" ".repeat(26), classic_rows("World"))
}

test "a closing quote makes way" {
  expect refitted(framed("say \"", classic_rows("Hello"), "\""), "World")
    == framed("say \"", classic_rows("World"), "\"")
  ragged = ["Hello", "Hell"].map(
    word => framed("say \"", classic_rows(word).map(row => copy row.trim_end()), "\"")
  )
  expect refitted(ragged[0], "Hell") == ragged[1]
}

test "so does a comment's end that follows each row" {
  ragged = ["Holy", "Wordy"].map(
    word => framed("/* ", classic_rows(word).map(row => copy row.trim_end()), " */")
  )
  expect refitted(ragged[0], "Wordy") == ragged[1]
}

test "the marks count toward the screen's width" {
  text = framed("# ", classic_rows("Hello"))
  expect refitted(text, "World", 31) == framed("# ", classic_rows("World"))
  expect refitted(text, "World", 30) fails TooWide { needed: 29, available: 28 }
  expect refitted(boxed("Hello", 1, 40), "Hell", 41) fails TooWide { needed: 42, available: 41 }
  expect refitted(framed("注 ", classic_rows("Hello")), "World", 31) fails TooWide {
    needed: 32,
    available: 31,
  }
}

expect width_on_screen([escape_mark, 'n', printing.conversion_mark, 's']) == 4

test "the screen is 80 columns, or as wide as the old banner" {
  expect refitted(framed("#" + " ".repeat(50), classic_rows("Hello")), "World").lines()[0].size
    == 80 - 1
  expect refitted(framed("#" + " ".repeat(51), classic_rows("Hello")), "World") fails TooWide { .. }
  wide = "#" + " ".repeat(100)
  expect refitted(framed(wide, classic_rows("World")), "Hello")
    == framed(wide, classic_rows("Hello"))
}

test "deleted rows come back only if they're needed, and inside the comment" {
  short = framed(" * ", classic_rows("ore")[1..5]).replace(" *   ___", "/*   ___")
  expect refitted(short, "ore") == short
  expect refitted(short, "Holy") == "/" + framed(" * ", classic_rows("Holy"))[1..]
}

test "a comment that would end in a backslash gets its blank row back" {
  lettering = font_of(0, [('a', "aa@a @  "), ('b', `b @b\@  `)])
  expect refitted("// aa\n// a\n", "b", lettering: lettering) == "// b\n// b\\\n//\n"
}
