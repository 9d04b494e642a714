import ./samples { both, font_of, framed, models, rows_of }
import ./trials { bare, beside, captioned, replaced, reworded, screen_logo }

// Returns a file where the form's ROWS are these, each after the left mark.
fn file(form: Str, left: Str, rows: [Text]) -> Text {
  form.replace("ROWS", rows[..5].map(row => "{left}{row}").join("\n")) + "\n"
}

fn with_blanks(wording: Str) -> List<Text> {
  bare(wording).map(row => if row.ends_with(`\`) { "{row} " } else { copy row })
}

test "a last backslash gets a blank in strings, makefiles and Tcl" {
  (name, form, left) = each(
    (each("a/Makefile", "makefile", "GNUmakefile", "a.mk", "a.tcl"), "ROWS", ""),
    ("a.py", "a = r'''\nROWS\n'''", ""),
    ("a.php", "'motd' => \"\nROWS\n\"", ""),
    ("a.sh", "cat >b <<'X'\ncat <<EOF\nROWS\nEOF\nX", ""),
  )
  ending = each("\n", "\r\n")
  [before, after] = both(
    [rows_of(models(), "ATLAS"), with_blanks("VEGA")],
    rows => file(form, left, rows).replace("\n", ending),
  )
  expect replaced(before, "ATLAS", "VEGA", name) == after
}

test "it gets none elsewhere" {
  (name, form) = each(
    (each("motd", "Makefile/motd", "Rakefile"), "Say \"hi\"\nROWS"),
    ("a.sh", "cat <<'EOF'\nROWS\nEOF"),
    ("a", "#!/bin/bash\necho '\nROWS\n'"),
  )
  expect replaced(file(form, "", rows_of(models(), "ATLAS")), "ATLAS", "VEGA", name)
    == file(form, "", bare("VEGA"))
}

test "a mark or a caption that continued its line still does" {
  right = each("", `' \`)
  [before, after] =
    both(["ATLAS", "TITLE"], word => framed("# '", captioned(word, [(2, 2, `a \`)]), right))
  expect replaced(before, "ATLAS", "TITLE", "Makefile") == after
}

test "a caption's new word doesn't continue its line" {
  lettering = font_of(0, [('A', "+-=@=-+"), ('B', "+==@=++"), ('\\', "++=@==+")])
  expect reworded("# +-= A\n# =-+\n", "A", `B\`, "Makefile", lettering)
    == "# +==++= B\\ \n# =++==+\n"
}

test "the blank counts toward the width" {
  text = file("ROWS", "", bare("TITLE"))
  expect replaced(text, "TITLE", "VEGA", "a.tcl", 29) == file("ROWS", "", with_blanks("VEGA"))
  expect replaced(text, "TITLE", "VEGA", "a.tcl", 28) == "it needs 29 columns, and there are 28"
}

test "so does an old banner's" {
  text = file("ROWS", " ".repeat(70), with_blanks("VEGA"))
  expect replaced(text, "VEGA", "VEGA", "a.tcl") == text
}

test "a string that had no backslash at a row's end still takes none" {
  expect replaced(file("a = '''\nROWS\n'''", "", bare("V")), "V", "VA", "a.py")
    == `its \ could be taken for code there`
}

test "a comment's blank row comes back under a last backslash, or else the banner is refused" {
  expect replaced(framed("// ", bare("TITLE")[..5]), "TITLE", "VEGA", "a.c")
    == framed("// ", bare("VEGA"))
  expect replaced(framed("// ", beside(screen_logo, bare("TITLE")[..5])), "TITLE", "VEGA", "a.c")
    == `its \ could be taken for code there`
}

test "the last backslash of an unfollowed here-document gets a blank, which takes no room" {
  form = "B=$(cat <<'END'\nROWS\nEND\n)"
  rows = bare("VEGA")[..4] + with_blanks("VEGA")[4..]
  expect replaced(file(form, "", bare("TITLE")), "TITLE", "VEGA", "a.sh", 28)
    == file(form, "", rows)
}
