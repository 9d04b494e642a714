// Replacing banners that a shell script prints.
import server/scenarios { CommandResult, read_file }
import ../main { Texts, expect_files, replace_models, run_models, with_tool, write_files }
import ../samples { both, framed, models, rows_of }
import ../trials { bare, double_quoted, shown }

// Returns a script that prints a banner in the font of model names, a row at a time.
fn printing(shell: Str, left: Str, wording: Str, right: Str, backslash: Str = `\`) -> Text {
  rows = rows_of(models(), wording).map(row => row.replace(`\`, backslash))
  "#!/bin/{shell}\n{framed(left, rows, right)}echo end\n"
}

test "a banner in printf's format gets its backslashes doubled" with scenarios {
  with_tool(() => {
    (left, right, backslash) = each(("printf '", `\n'`, `\\`), (`printf "`, `\n"`, `\\\\`))
    texts: Texts = [("boot.sh", printing("sh", left, "TITLE", right))]
    expect replace_models("TITLE VEGA", texts)
      == CommandResult { stdout: "boot.sh:2:9: replaced \"TITLE\" with \"VEGA\"\n" }
    expect read_file("boot.sh") == printing("sh", left, "VEGA", right, backslash)
    expect run_models("list", texts) == CommandResult { stdout: "boot.sh:2:9: exact \"VEGA\"\n" }
  })
}

test "doubled backslashes are read as printf and echo -e print them" with scenarios {
  with_tool(() => {
    rows: List<Text> = [
      `    _  _____ _        _    ____`,
      `   / \\|_   _| |      / \\  / ___|`,
      `  / _ \\ | | | |     / _ \\ \\___ \\`,
      ` / ___ \\| | | |___ / ___ \\ ___) |`,
      `/_/   \\_\\_| |_____/_/   \\_\\____/`,
    ]
    in_double_quotes = rows.map(row => row.replace(`\`, `\\`))
    texts: Texts = [
      ("p.sh", "#!/bin/sh\n" + framed("printf '", rows, `\n'`)),
      ("e.sh", "#!/bin/bash\n" + framed(`echo -e "`, in_double_quotes, `"`)),
      ("b.sh", "#!/bin/sh\n" + framed(`printf '%b\n' '`, rows, "'")),
    ]
    write_files(texts)
    expect run_models("list", texts) == CommandResult {
      stdout: "p.sh:2:9: exact \"ATLAS\"\ne.sh:2:10: exact \"ATLAS\"\nb.sh:2:16: exact \"ATLAS\"\n",
    }
  })
}

test "plain echo takes two backslashes in a row only under bash" with scenarios {
  with_tool(() => {
    [in_sh, in_bash] = both(["sh", "bash"], shell => printing(shell, "echo '", "TITLE", "'"))
    expect replace_models("TITLE Astro", [("boot.sh", in_sh)]) == CommandResult {
      exit_code: 1,
      stdout: `boot.sh:2:7: can't replace "TITLE" with "Astro": `
        + "its \\ could be taken for code there\n",
    }

    expect read_file("boot.sh") == in_sh

    expect replace_models("TITLE Astro", [("boot.sh", in_bash)])
      == CommandResult { stdout: "boot.sh:2:7: replaced \"TITLE\" with \"Astro\"\n" }
    expect read_file("boot.sh") == printing("bash", "echo '", "Astro", "'").replace("'__", `'\''__`)
  })
}

// Returns scripts whose first and last lines differ from the others outside the banner's quotes.
fn uneven_scripts(rows: [Text]) -> Texts {
  ragged = rows.map(row => copy row.trim_end())
  quote = "echo '{ragged[..rows.size - 1].join("\n")}\n{rows[rows.size - 1]}'\n"
  motd = framed("echo '", rows[..1], "' > motd") + framed("echo '", rows[1..], "' >> motd")
  arguments = "printf '%s\\n' \\\n  '{rows.join("' \\\n  '")}'\n"
  [("quote.sh", quote), ("motd.sh", motd), ("args.sh", arguments)].map(
    ((name, text)) => (Text(name), "#!/bin/bash\n{text}")
  )
}

test "a banner's first and last lines may differ outside its quotes" with scenarios {
  with_tool(() => {
    texts = uneven_scripts(rows_of(models(), "ATLAS")[..5])
    write_files(texts)
    report = "quote.sh:2:1: ?\nmotd.sh:2:7: ?\nargs.sh:3:4: ?\n"
    expect run_models("list", texts)
      == CommandResult { stdout: report.replace("?", `exact "ATLAS"`) }
    expect run_models("replace ATLAS Vega", texts)
      == CommandResult { stdout: report.replace("?", `replaced "ATLAS" with "Vega"`) }
    expect_files(uneven_scripts(rows_of(models(), "Vega")))
    expect run_models("list", texts)
      == CommandResult { stdout: report.replace("?", `exact "Vega"`) }
  })
}

// Returns scripts that print a banner through a variable, through a function and with cat.
fn indirect_scripts(wording: Str, blank: Str = "") -> Texts {
  rows = rows_of(models(), wording)
  said = framed("say '", rows, "{blank}'")
  [
    ("var.sh", "#!/bin/bash\nB='\n{framed("", rows)}'\nprintf \"$B\"\n"),
    ("say.sh", "#!/bin/bash\nsay() \{ printf \"$1\\n\"; }\n{said}"),
    ("cat.sh", "#!/bin/bash\ncat <<'END'\n{framed("", rows)}END\n"),
  ]
}

test "a banner whose printing isn't followed takes no new escape" with scenarios {
  with_tool(() => {
    result = replace_models("TITLE Astro", indirect_scripts("TITLE"))
    expect result.stdout.lines() == [
      `var.sh:3:1: can't replace "TITLE" with "Astro": its \ could be taken for code there`,
      `say.sh:3:6: can't replace "TITLE" with "Astro": its \ could be taken for code there`,
      `cat.sh:3:1: replaced "TITLE" with "Astro"`,
    ]
    expect result.exit_code == 1
    expect_files(indirect_scripts("TITLE")[..2])
  })
}

test "a backslash doesn't end a text whose printing isn't followed" with scenarios {
  with_tool(() => {
    expect replace_models("TITLE VEGA", indirect_scripts("TITLE")[..2]) == CommandResult {
      stdout: `var.sh:3:1: replaced "TITLE" with "VEGA"`
        + "\n"
        + `say.sh:3:6: replaced "TITLE" with "VEGA"`
        + "\n",
    }

    expect_files(indirect_scripts("VEGA", " ")[..2])
  })
}

test "a message under a banner isn't its blank row" with scenarios {
  with_tool(() => {
    [note, new_note] = both([bare("ATLAS")[..5], bare("Vega")[..]], rows => {
      echoes = framed(`echo "`, double_quoted(rows) + ["  $NOTE"], `"`)
      "#!/bin/bash\nNOTE=\"Press F1\"\n{echoes}"
    })

    reader = note + "tail -n +11 \"$0\"\nexit\npayload\n"
    result = replace_models("ATLAS Vega", [("note.sh", note), ("self.sh", reader)])
    reason = "the script reads itself, and its lines would move"
    expect result.stdout.lines() == [
      `note.sh:3:7: replaced "ATLAS" with "Vega"`,
      "self.sh:3:7: can't replace \"ATLAS\" with \"Vega\": {reason}",
    ]
    expect result.exit_code == 1 and read_file("self.sh") == reader
    expect read_file("note.sh").map(text => shown(text)) == shown(new_note)
  })
}

test "an escaped stroke takes one column, and a mark as many as it's written in" with scenarios {
  with_tool(() => {
    texts: Texts = [("boot.sh", printing("sh", "printf '%s", "TITLE", `\n'`))]
    expect replace_models("--width 40 TITLE VEGA", texts).stdout
      .ends_with("it needs 28 columns, and there are 27\n")
    expect run_models("replace --width 41 TITLE VEGA", texts).exit_code == 0
  })
}

test "a colored banner may grow, unless it's in a box" with scenarios {
  with_tool(() => {
    (left, right) = (`echo -e "${GREEN}`, `${RESET}"`)
    box = printing("bash", `echo -e "|${GREEN}`, "ATLAS", `${RESET}|"`, `\\\\`)
    colored = printing("bash", left, "ATLAS", right, `\\\\`)
    result = replace_models("ATLAS MERCURY", [("green.sh", colored), ("box.sh", box)])
    expect result.stdout.lines() == [
      `green.sh:2:18: replaced "ATLAS" with "MERCURY"`,
      `box.sh:2:19: can't replace "ATLAS" with "MERCURY": it needs 43 columns, and there are 33`,
    ]
    expect result.exit_code == 1
    expect read_file("green.sh") == printing("bash", left, "MERCURY", right, `\\\\`)
    expect read_file("box.sh") == box
  })
}

fn indented_by_printf(indent: Size, wording: Str) -> Text {
  arguments = bare(wording).map(row => " \\\n  '{row}'").join("")
  "#!/bin/sh\nprintf '{" ".repeat(indent)}%s\\n'{arguments}\n"
}

test "a banner has to fit as its format prints it" with scenarios {
  with_tool(() => {
    [before, after] = both(["ATLAS", "MERCURY"], word => {
      formatted = ["| %-43s |", "| %-34s |", "%-34s"].map(
        format => "#!/bin/sh\n" + framed("printf '{format}\\n' '", bare(word), "'")
      )
      texts: Texts = [
        ("near.sh", indented_by_printf(37, word)),
        ("far.sh", indented_by_printf(38, word)),
        ("roomy.sh", formatted[0]),
        ("box.sh", formatted[1]),
        ("open.sh", formatted[2]),
      ]
      texts
    })

    result = replace_models("--width 80 ATLAS MERCURY", before)
    expect result.stdout.lines() == [
      `near.sh:3:4: replaced "ATLAS" with "MERCURY"`,
      `far.sh:3:4: can't replace "ATLAS" with "MERCURY": it needs 43 columns, and there are 42`,
      `roomy.sh:2:23: replaced "ATLAS" with "MERCURY"`,
      `box.sh:2:23: can't replace "ATLAS" with "MERCURY": it needs 43 columns, and there are 34`,
      `open.sh:2:19: replaced "ATLAS" with "MERCURY"`,
    ]
    expect result.exit_code == 1
    for at, (name, text) in before {
      expect read_file(name) == if at % 2 == 0 { after[at].1 } else { text }
    }
  })
}
