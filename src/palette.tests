import ./samples { both }
import ./trials { bare, captioned, double_quoted, has_exact, listed, replaced, shown }

// Returns a script with a line for each row. A row's colors go on each side of ROW.
fn painted(rows: [Text], colors: [Text], line: Str = `echo "ROW"`) -> Text {
  quoted = double_quoted(rows)
  lines =
    List.filled_by(colors.size, at => line.replace("ROW", colors[at]).replace("ROW", quoted[at]))
  "#!/bin/bash\n{lines.join("\n")}\n"
}

fn named(names: Str, form: Str) -> List<Text> { names.words().map(name => form.replace("?", name)) }

test "an added line begins as the one above it does, and ends as they all do" {
  form = each(`${C?}`, `\033[?m`, "$(tput setaf ?)", "\u{1b}[?m", `$B?${C?}`)
  line = each(`echo "ROW"`, `echo "  ROW" >>"$LOG"`, `echo "# ROW"`)
  colors = named("1 33 2 6 4", "{form}ROW{form}$NC")
  text = painted(bare("ATLAS"), colors, line)
  column = line.cut_text("ROW").0.size + form.replace("?", "33").size + 1
  expect listed(text) == ["a:2:{column}: exact \"ATLAS\""]
  expect shown(replaced(text, "ATLAS", "Vega"))
    == shown(painted(bare("Vega"), colors[..4] + named("6", "{form}ROW$NC") + colors[4..], line))
}

test "the first and last lines' colors stay first and last, and captions on their rows" {
  (opening, closing) =
    each((`echo "`, `"`), (`B="`, `"; echo "$B"`), ("cat <<E\n", "\nE"), ("cat <<-E\n\t", "\nE"))
  [before, after] = both([("ro", 1, 5), ("Ig", 0, 6)], ((word, first, end)) => {
    rows = double_quoted(captioned(word, [(1, 2, "v$V"), (4, 2, "on $HOST")])[first..end])
    between = if opening.has('\t') { "\n\t" } else { "\n" }
    "#!/bin/bash\n{opening}$\{GREEN}{rows.join(between)}$RESET{closing}\n"
  })

  expect shown(replaced(before, "ro", "Ig")) == shown(after)
}

test "a row that has become blank is used again" {
  (opening, closing) = each((`echo "`, `"`), (`echo "`, "\n\""), ("cat <<E\n", "\nE"))
  green = "#!/bin/bash\n{opening}$\{GREEN}{double_quoted(bare("Vega")).join("\n")}$NC{closing}\n"
  for text in [green, painted(bare("Vega"), named("A B C D E F", `${?}ROW$NC`))] {
    again = replaced(replaced(text, "Vega", "rose"), "rose", "Vega")
    expect shown(again).map(line => line.replace(" ", ""))
      == shown(text).map(line => line.replace(" ", ""))
    expect listed(again) == listed(text)
  }
}

test "so is a line of blanks and colors, but not one of just colors" {
  colors = named("A B C D E", `${?}ROW`)
  expect shown(replaced(painted(bare("ATLAS"), colors + [`${F} ROW`]), "ATLAS", "Vega"))
    == shown(painted(bare("Vega"), colors + [`${F}ROW`]))
  ending = "echo \"{each(`${E}`, "$NC")}\"\n"
  expect shown(replaced(painted(bare("ATLAS"), colors) + ending, "ATLAS", "Vega"))
    == shown(painted(bare("Vega"), named("A B C D D E", `${?}ROW`)) + ending)
}

test "blanks and then a variable are a row if the variable is known for a color" {
  colors = named("A B C D E", `${?}ROW`)
  last = each("$B", `${E}`, "$RESET", `${NC}`, "$normal", `\033[0m`, "$(tput sgr0)")
  after = replaced(painted(bare("ATLAS"), colors + ["ROW  {last}"]), "ATLAS", "Vega")
  expect after.lines()[6..] == ["echo \"{bare("Vega")[5]}{last}\""]
}

test "an indented blank row may have a color of its own, as the others do" {
  [before, after] = both(
    ["ATLAS", "Vega"],
    word => painted(bare(word).map(row => row.pad_end(40)), named("A B C D E F", `  ${?}ROW${?}`)),
  )
  expect shown(replaced(before, "ATLAS", "Vega")) == shown(after)
}

test "new strokes go between a blank row's colors, even if those stand side by side" {
  colors = named("A B C D E F", each(`${?}#ROW$NC`, `#${?}ROW$NC`))
  expect shown(replaced(painted(bare("rose"), colors), "rose", "Vega"))
    == shown(painted(bare("Vega"), colors))
}

test "colors that all the lines have are marks, so a line without them is no row" {
  captions: List<(Int, Int, Str)> = if each(false, true) { [(4, 2, "v$V")] } else { [] }
  [before, after] = both([("ATLAS", 5), ("Vega", 6)], ((word, count)) => {
    painted(captioned(word, captions), List.filled(count, Text(`${G}ROW${X}`))) + "echo \"\"\n"
  })

  expect shown(replaced(before, "ATLAS", "Vega")) == shown(after)
}

test "a caption keeps the variables and the colors that are its own" {
  caption =
    each("Recovery $VERSION", `v${A}.${B}`, `${DIM}v2${RESET}`, `on \e[1mtty\e[0m`, "$A at $B")
  [before, after] = both([("ATLAS", "A B C D E"), ("Vega", "A B C D D E")], ((word, names)) => {
    painted(captioned(word, [(4, 2, caption)]), named(names, `${C?}ROW`))
  })

  expect shown(replaced(before, "ATLAS", "Vega")) == shown(after)
}

test "a variable that stands alone is taken for a color, and keeps its distance" {
  [before, after] = both(
    ["ATLAS", "MERCURY"],
    word => painted(captioned(word, [(2, 2, "$VERSION")]), List.filled(5, Text("ROW"))),
  )
  expect shown(replaced(before, "ATLAS", "MERCURY")) == shown(after)
}

test "a border stays where it's printed, whichever side of it the colors are" {
  form = each(`${?}# ROW #$NC`, `# ${?}ROW$NC #`)
  [before, after] = both(
    [("ATLAS", "A BBB C DD E"), ("Vega", "A BBB C DD DD E")],
    ((word, names)) => painted(bare(word).map(row => row.pad_end(40)), named(names, form)),
  )
  expect shown(replaced(before, "ATLAS", "Vega")) == shown(after)
  expect replaced(before, "ATLAS", "MERCURY").starts_with("it needs 43 columns")
}

test "colors count toward the screen's width as they're written" {
  [fits, too_wide] = both(
    [27, 28],
    size => painted(
      bare("ATLAS").map(row => row.pad_end(33)),
      named("A B {"C".repeat(size)} D E", `${?}ROW`),
    ),
  )
  expect listed(replaced(fits, "ATLAS", "MERCURY")) == [`a:2:11: exact "MERCURY"`]
  expect replaced(too_wide, "ATLAS", "MERCURY") == "it needs 43 columns, and there are 42"
}

test "what a shell doesn't expand is no color" {
  colors = named("A BBB C DD E", each(`${?}ROW`, `ROW${?}`))
  expect not has_exact(painted(bare("TITLE"), colors, each("echo 'ROW'", "# ROW")))
  expect not has_exact(painted(bare("TITLE"), colors).replace("$", `\$`))
  expect not has_exact(painted(bare("TITLE"), colors).replace("bash", "perl"))
}

test "nor is a variable inside the lettering" {
  expect not has_exact(
    painted(bare("TITLE"), named("A B C D E", `${?}ROW`)).replace("|___|", `|_${A}__|`)
  )
}

test "a stroke may not run on from a row's own color" {
  expect replaced(painted(bare("ATLAS"), named("A B C D E", "$?ROW")), "ATLAS", "Vega")
    == "its _ could be taken for code there"
}

test "the tabs that a shell takes off don't make a color's line a row" {
  [before, after] = both([bare("ATLAS")[..5], bare("Vega")[..]], rows => {
    "#!/bin/bash\ncat <<-E\n\t{double_quoted(rows).join("\n\t")}\n\t$NC\n\tE\n"
  })

  expect shown(replaced(before, "ATLAS", "Vega")) == shown(after)
}
