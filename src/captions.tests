import ./samples { both, framed }
import ./trials { bare, captioned, double_quoted, has_exact, listed, replaced, shown }

test "captions stay on their rows, and move as far as the right edge does" {
  (left, right) = each(("", ""), ("# ", ""), ("\t// ", ""), ("/* ", " */"), ("REM ", ""))
  captions: List<(Int, Int, Str)> = [(each(0, 1, 2), 3, "(c) ATLAS | Ann's"), (4, 1, "é2.1")]
  text = framed(left, captioned("ATLAS", captions), right)
  for wording in ["Vega", "MERCURY", "I"] {
    expect replaced(text, "ATLAS", wording)
      == framed(left, captioned(wording, captions), right).replace("/*  */", "/* */")
  }

  expect replaced(text, "Ann", "Vega") == ""
}

test "a caption that would touch its strokes pushes all the captions" {
  text = framed("# ", captioned("ATLAS", [(1, 0, "v2.1"), (3, 2, "beta")]))
  expect replaced(text, "ATLAS", "TITLE")
    == framed("# ", captioned("TITLE", [(1, 1, "v2.1"), (3, 3, "beta")]))
}

test "a caption whose row loses its strokes stops at the left edge" {
  text = framed("#   ", captioned("gATLAS", [(0, 1, "beta"), (5, -30, "v2.1")]))
  expect replaced(text, "gATLAS", "I")
    == framed("#   ", captioned("I", [(0, 26, "beta"), (5, -5, "v2.1")]))
}

test "lettering with a caption keeps its left edge, even if it was centered" {
  (left, captions) = (" ".repeat(24), [(2, 2, "v2")])
  expect replaced(framed(left, captioned("ATLAS", captions)), "ATLAS", "Vega")
    == framed(left, captioned("Vega", captions))
}

test "a row that comes back has no caption, and the marks stay first and last" {
  captions = [(1, 2, "top"), (4, 2, "end")]
  [before, after] = both(
    [captioned("vv", captions)[1..5], captioned("Vega", captions)[..]],
    rows => "#!/bin/bash\necho '{rows.join("\n")}' >motd\n",
  )
  expect replaced(before, "vv", "Vega") == after
}

fn boxed(side: Str, wording: Str, captions: [(Int, Int, Str)], room: Int) -> Text {
  framed("{side} ", captioned(wording, captions).map(row => row.pad_end(room)), " {side}")
}

test "captions take their columns off the room, and a border stays" {
  side = each("#", "|")
  captions = List.filled_by(each(1, 5), row => (row, 2, ["1 MB", "2 MB"][row % 2]))
  expect replaced(boxed(side, "ATLAS", captions, 49), "ATLAS", "MERCURY")
    == boxed(side, "MERCURY", captions, 49)
  expect replaced(boxed(side, "ATLAS", captions, 48), "ATLAS", "MERCURY")
    == "it needs 43 columns, and there are 42"
}

test "so does a border that a caption puts out of line" {
  [before, after] =
    both(["ATLAS", "Vega"], word => boxed("#", word, [(2, 2, "1234")], 40).replace("1234", "注意"))
  expect replaced(before, "ATLAS", "Vega") == after
}

test "captions that all end alike have no mark in them" {
  (left, right) = each(("", ""), ("# ", ""), ("echo '", "'"))
  ending = each("%", " MB", ".", ")")
  texts = List.filled_by(5, row => "{row}{ending}")
  captions = List.filled_by(5, row => (row, 2, texts[row][..]))
  rows = captioned("Vega", captions)
  head = if left.is_empty() { "" } else { "#!/bin/bash\n" }
  expect replaced(head + framed(left, captioned("ATLAS", captions)[..5], right), "ATLAS", "Vega")
    == head + framed(left, rows.map(row => row.pad_end(rows[0].size)), right)
}

test "the same words on every row are captions, unless they can be a border" {
  captions = List.filled_by(5, row => (row, 2, "(c) Ann"))
  rows = captioned("ATLAS", captions)[..5]
  expect replaced(framed("", rows), "ATLAS", "Vega") == framed("", captioned("Vega", captions))
  expect replaced(framed("# ", rows), "ATLAS", "Vega")
    == framed("# ", bare("Vega").map(row => row.pad_end(35)), "(c) Ann")
}

test "a caption keeps its variables, commands and escapes" {
  caption = each("on $HOST", `\$5 \"off\"`, `$(date "+%d") UTC`, "`uname -r`")
  (head, left, right, foot) = each(("", `echo "`, `"`, ""), ("cat <<-E\n", "\t", "", "\tE\n"))
  [before, after] = both(["ATLAS", "Vega"], word => {
    rows = double_quoted(captioned(word, [(2, 2, "?")]))
    "#!/bin/bash\n{head}{framed(left, rows, right).replace("?", caption)}{foot}"
  })

  text = replaced(before, "ATLAS", "Vega")
  expect shown(text) == shown(after) and text.contains(" {caption}{right}\n")
}

test "a tab in a caption keeps its width, or the banner is refused" {
  text = framed("# ", captioned("ATLAS", [(4, 0, "a\tb")]))
  expect replaced(text, "ATLAS", "Vega") == framed("# ", captioned("Vega", [(4, 1, "a\tb")]))
  expect replaced(text, "ATLAS", "MERCURY")
    == "the file's encoding or quotes can't hold the new strokes"
}

test "a caption isn't parted from the argument that it prints" {
  rows = double_quoted(captioned("ATLAS", [(4, 2, "v%s")])[..5])
  text = "#!/bin/sh\n{framed("printf '", rows, `\n'`).trim_end()} 2.1\n"
  expect replaced(text, "ATLAS", "TITLE").ends_with("  v%s\\n' 2.1\n")
  expect replaced(text, "ATLAS", "Vega")
    == "the file's encoding or quotes can't hold the new strokes"
}

test "text is no caption if it touches the strokes, or its first word could be strokes" {
  (gap, caption) = each((0, "v2.1"), (2, "| v2.1"), (2, "V"))
  expect not has_exact(framed("# ", captioned("ATLAS", [(3, gap, caption)])))
}

test "nor if it ends the banner's comment, string or command" {
  (name, head, left, caption) = each(
    ("a.c", "/*\n", " * ", "*/ int a;"),
    ("a.py", "a = r'''\n", "", "'''"),
    ("a.py", "", `  "`, `",`),
    ("a.bat", "", "echo ", "x& pause"),
    ("a.sh", "echo '\n", "", "x' | tr a 'b"),
  )
  expect not has_exact(head + framed(left, captioned("ATLAS", [(3, 2, caption)])), name)
}

test "a line of text under the lettering is no row" {
  text = framed("# ", captioned("ATLAS", [(4, 1, "v2.1")])[..5] + ["Startup"])
  expect listed(text) == [`a:1:3: exact "ATLAS"`]
  expect replaced(text, "ATLAS", "Vega")
    == framed("# ", captioned("Vega", [(4, 1, "v2.1")]) + ["Startup"])
}

test "a blank row may have a caption, if that's clear of the lettering's columns" {
  (row, old_word, new_word) = each((5, "ATLAS", "Vega"), (0, "ego", "Vega"))
  (opening, between, closing) =
    each(("# ", "\n# ", ""), ("echo '", "\n", "'"), ("echo '", "'\necho '", "'; :"))
  [before, after] = both(
    [old_word, new_word],
    word => "#!/bin/bash\n{opening}{captioned(word, [(row, 2, "v2.1")]).join(between)}{closing}\n",
  )
  expect replaced(before, old_word, new_word) == after
}

test "text that begins in their last column is no row" {
  under = captioned("ATLAS", [(5, -1, "v2.1")])
  expect replaced(framed("# ", under), "ATLAS", "Vega") == framed("# ", bare("Vega") + under[5..])
}

test "nor is the end of a comment, a string or a here-document, however far it's indented" {
  (head, foot) = each(("/*", "*/"), ("a = r\"\"\"", `"""`), ("cat <<-'END'", "END"))
  ending = "{"\t".repeat(6)}{foot}\n"
  expect replaced("{head}\n{framed("", bare("Aa")[..5])}{ending}", "Aa", "Ag")
    == "{head}\n{framed("", bare("Ag"))}{ending}"
}

test "whichever stroke is touched up, lettering reads as it would without its captions" {
  row = each(0..6)
  beside =
    captioned("Vega", [(0, -12, "Startup and recovery tools"), (2, 1, "v2.1"), (5, -4, "(c) Ann")])
  for column, stroke in bare("Vega")[row].char_list() {
    if stroke == ' ' { continue }
    [alone, with_captions] = both([bare("Vega"), beside], rows => {
      var touched = copy rows
      touched[row] = "{rows[row][..column]}x{rows[row][column + 1..]}"
      listed(framed("# ", touched))
    })

    expect with_captions == alone and alone == [`a:1:3: inexact "Vega", 1 character off`]
  }
}
