import ./alphabet { Alphabet }
import ./drawing { draw }
import ./finder
import ./fitting
import ./font { Font }
import ./samples { classic, font_file, font_of, framed, rows_of }

fn hazard_in(name: Str, text: Str, wording: Str, lettering: Font = classic()) -> Hazard? {
  script = Script(name, text)
  spot = copy finder.find(script.lines, Alphabet(lettering))[0].place
  strokes = draw(lettering, wording) catch _ { panic("the font has these letters") }
  find(script, spot, fitting.fit(script, spot, strokes, 80) catch _ { panic("it fits") })
}

// "Hell" has | _ / and \. An r adds an apostrophe, a d a backtick, and an e ends in a backslash.
fn hell(left: Str, right: Str = "") -> Text { framed(left, rows_of(classic(), "Hell"), right) }

test "comments and plain text take any stroke" {
  expect hazard_in("notes", hell(each("", "# ", "// ", " * ", "REM ", "' ", "| ")), "World") is none
}

test "a string takes no new quote or backtick, and no backslash at its end" {
  expect hazard_in("a.py", hell("print('", "')"), "Her") == :stroke("'")
  expect hazard_in("a.py", hell("print(\"", "\")"), "Her") is none
  expect hazard_in("a.pl", hell("print \"", "\";"), "Held") == :stroke("`")
  expect hazard_in("a.py", hell("print('", "')"), "He") == :stroke("\\")
  expect hazard_in("a.js", "x = `\n" + hell("") + "`", "Held") == :stroke("`")
}

test "a string takes no new escape, even if it had a backslash" {
  lettering = font_of(0, [('a', `\_|@|_ `), ('b', `\\|@|_ `), ('c', `|_\@_| `)])
  rows = rows_of(lettering, "a")
  expect hazard_in("a.py", framed(`print("`, rows, `")`), "b", lettering) == :stroke(`\\`)
  expect hazard_in("a.py", framed(`print(r"`, rows, `")`), "b", lettering) is none
  expect hazard_in("a.py", "x = '''\n{framed("", rows)}'''", "c", lettering) == :stroke(`\`)
}

test "a string takes no new variable, even if it had a dollar sign" {
  file = font_file(0, [('a', "$|@|_"), ('b', "$(@|_")])
  lettering = font.parse(file.replace("flf2a$", "flf2a~"))
  text = framed(`print "`, rows_of(lettering, "a"), `";`)
  expect hazard_in("a.pl", text, "b", lettering) == :stroke("$(")
}

test "another language's printf takes no new percent sign" {
  lettering = font_of(0, [('a', "_|@|_"), ('b', "%s@|_")])
  rows = rows_of(lettering, "a")
  expect hazard_in("a.c", framed(`printf("`, rows, `");`), "b", lettering) == :stroke("%s")
  expect hazard_in("a.c", framed(`puts("`, rows, `");`), "b", lettering) is none
}

test "a string isn't closed, however far above it was opened" {
  banner = hell(each("", "# "))
  expect hazard_in("a.js", "x = `\nWelcome to\n{banner}`", "Held") == :stroke("`")
  expect hazard_in("a.js", "x = `\nWelcome`;\n{banner}", "Held") is none
}

test "nor is a string in a script that the shell passes on" {
  expect hazard_in("a.sh", "cat >rc <<'E'\n{hell(`echo "`, `"`)}E", "Held") == :stroke("`")
  expect hazard_in("a.sh", hell(`ssh a "echo '`, `'"`), "Her") == :stroke("'")
  expect hazard_in("a.sh", hell("# echo '", "'"), "Her") is none
}

test "a command takes no special character that it didn't have" {
  expect hazard_in("a.bat", hell("echo "), "Her") == :stroke("'")
  expect hazard_in("a.bat", hell("echo "), "Hello") is none
}

test "a comment isn't closed or continued" {
  stars = font_of(0, [('a', "aa @a  "), ('b', "*/ @b  "), ('c', "/c @c  "), ('d', `d  @dd\`)])
  rows = rows_of(stars, "aa")
  expect hazard_in("a.c", framed(" * ", rows), "ab", stars) == :stroke("*/")
  expect hazard_in("a.c", framed(" *", rows), "ca", stars) == :stroke("*/")
  expect hazard_in("a.c", framed("// ", rows), "ab", stars) is none
  expect hazard_in("motd", framed("", rows_of(stars, "ba")), "ab", stars) is none
  expect hazard_in("a.c", framed("// ", rows), "ad", stars) == :stroke("\\")
}

test "a shell script takes strokes that can be escaped, but not those that are already code" {
  expect hazard_in("a.sh", hell("echo '", "'"), "World") is none
  expect hazard_in("a.sh", "cat <<E\n" + hell("") + "E", "World") is none
  expect hazard_in("a.sh", hell(each("", "echo ")), "Hello") == :shell_code
}

test "a banner in backticks takes no new special stroke, since the shell reads it twice" {
  expect hazard_in("a.sh", hell("a=`echo '", "'`"), "Held") == :stroke("`")
  expect hazard_in("a.sh", "a=`cat <<'E'\n{hell("")}E\n`", "Held") == :stroke("`")
}

test "a banner is refused after a command that's too deep to follow" {
  nested = [10, 100].map(depth => "a \"$(\n".repeat(depth) + ")\"\n".repeat(depth) + hell("# "))
  expect nested.map(text => hazard_in("a.sh", text, "Hello")) == [none, :too_tangled]
}

test "plain echo refuses a backslash that dash would join with a mark" {
  text = hell("echo '", each(`\033[0m'`, `'"\n"`, `'"$PLAIN"`))
  expect hazard_in("a.sh", text, "He") == :stroke("\\")
  expect hazard_in("a.sh", text, "Hel") is none
  expect hazard_in("a.sh", "#!/bin/bash\n" + text, "He") is none
  expect hazard_in("a.sh", hell("echo '", each("'", "' a", "'; echo")), "He") is none
}

test "text that isn't followed takes only the escapes and percent signs that it had" {
  lettering = font_of(0, [
    ('a', `_\|@|_ `),
    ('b', `\\|@|_ `),
    ('c', `\n|@|_ `),
    ('d', `_%|@|_ `),
    ('e', `\'|@|_ `),
    ('f', `_|\@|_ `),
  ])
  for (from, to, sign) in [("a", "b", `\`), ("b", "c", `\`), ("b", "d", "%"), ("f", "e", `\`)] {
    rows = rows_of(lettering, from).map(row => row.replace(`\`, `\\`))
    expect hazard_in("a.sh", framed(`say "`, rows, `"`), to, lettering) == :stroke(sign)
    expect hazard_in("a.sh", framed(`say "`, rows, `"`), "{from}a{from}", lettering) is none
    expect hazard_in("a.sh", framed(`# say `, rows_of(lettering, from)), to, lettering) is none
  }

  expect hazard_in("a.sh", framed("a '", rows_of(lettering, "d"), "'"), "dd", lettering) is none
  expect hazard_in("a.sh", framed("a '", rows_of(lettering, "f"), "'"), "e", lettering)
    == :stroke(`\`)
}

test "a stroke doesn't run on from a variable's name" {
  lettering = font_of(0, [('a', " _ @|_|"), ('b', "__ @ _|"), ('c', " __@|__")])
  rows = rows_of(lettering, "a")
  (quoted, document) = (framed(`echo -e "$RED`, rows, `"`), "cat <<E\n{framed("$RED", rows)}E")
  for text in [quoted, document] {
    expect hazard_in("a.sh", text, "b", lettering) == :stroke("_")
    expect hazard_in("a.sh", text, "c", lettering) is none
    expect hazard_in("a.sh", text.replace("$RED", `${RED}`), "b", lettering) is none
  }
}

test "a stroke doesn't run on from an escape's digits" {
  lettering = font_of(0, [('a', " _ @|_|"), ('b', "11 @ 11")])
  text = framed(each(`printf '\7`, `echo -e '\x7`, `a $'\7`), rows_of(lettering, "a"), "'")
  expect hazard_in("a.sh", text, "b", lettering) == :stroke("1")
}

test "a row isn't taken for echo's option" {
  lettering = font_of(0, [('a', "_ @|_"), ('b', "-n@n-")])
  text = framed(each("echo '", "echo -e '"), rows_of(lettering, "a"), "'")
  expect hazard_in("a.sh", text, "b", lettering) == :stroke("-")
}
