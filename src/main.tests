// These tests run the real main on a simulated machine.
import arrays
import server/scenarios {
  CommandResult, check_all_or_nothing, check_concurrent, read_file, run_command, write_file,
}
import ./samples {
  classic_file, commented, font_file, framed, models, models_file, outline, outline_file, rows_of,
}
import ./trials { bare, beside, captioned, screen_logo, shown }

// Files, each with its name.
type Texts = List<(Text, Text)>

fn with_tool(scene: fn()) {
  classic = classic_file()
  files: List<(Str, [u8])> = [("outline.flf", outline_file), ("classic.flf", classic.bytes)]
  scenarios.run(main, autostart: false, files: files, scene)
}

// Runs a command on these files, in the font of model names.
fn run_models(command: Str, texts: [(Text, Text)]) -> CommandResult {
  write_file("font.flf", models_file())
  run_command("{command} --font font.flf {texts.map(file => copy file.0).join(" ")}")
}

// Writes these files, and runs `replace` on them.
fn replace_models(arguments: Str, texts: [(Text, Text)]) -> CommandResult {
  write_files(texts)
  run_models("replace {arguments}", texts)
}

fn write_files(texts: [(Text, Text)]) {
  for (name, text) in texts { write_file(name, text) }
}

fn expect_files(texts: [(Text, Text)]) {
  for (name, text) in texts { expect read_file(name) == text }
}

fn trouble(message: Str) -> CommandResult {
  CommandResult { exit_code: 2, stderr: "unbanner: {message}\n" }
}

test "draw follows the font's rules, or those that are given" with scenarios {
  with_tool(() => {
    expect run_command("draw -f classic.flf ll")
      == CommandResult { stdout: " _ _\n| | |\n| | |\n| | |\n|_|_|\n\n" }
    expect run_command("draw -f classic.flf ll --merge touching").stdout.contains("|_||_|")
    expect run_command("draw -f classic.flf ll --merge apart").stdout.contains("|_| |_|")
    expect run_command("draw -f classic.flf ll --merge pair,equal").stdout.contains("|_|_|")
  })
}

test "draw prints a wording of several words" with scenarios {
  with_tool(() => {
    write_file("font.flf", models_file())
    rows: List<Text> = [
      `__     __                 ___ ___`,
      `\ \   / /__  __ _  __ _  |_ _|_ _|`,
      " \\ \\ / / _ \\/ _` |/ _` |  | | | |",
      `  \ V /  __/ (_| | (_| |  | | | |`,
      `   \_/ \___|\__, |\__,_| |___|___|`,
      `            |___/`,
    ]
    expect run_command(`draw --font font.flf "Vega II"`)
      == CommandResult { stdout: framed("", rows) }
  })
}

test "a bad font, rule or letter is reported" with scenarios {
  with_tool(() => {
    expect run_command("draw -f x.flf A") == trouble("x.flf: no such file or folder")
    write_file("x.flf", "flf2a$ 6")
    expect run_command("draw -f x.flf A") == trouble("x.flf:1: the font's header is damaged")
    expect run_command("draw -f outline.flf A --merge equal,odd")
      == trouble("--merge: unknown rule in \"equal,odd\"")
    expect run_command("draw -f outline.flf A=") == trouble("the font has no \"=\"")
  })
}

test "list gives each banner's place and wording" with scenarios {
  with_tool(() => {
    write_file("etc/boot", "x\n" + commented("ATLAS 12") + commented("X10"))
    write_file("etc/rc/old", commented("ZOO 0"))
    write_file("etc/.git/copy", commented("ATLAS"))
    write_file("etc/plain", "no banner\n")
    result = run_command("list -f outline.flf etc")
    expect result.exit_code == 0
    expect result.stdout.lines() == [
      `etc/boot:2:3: exact "ATLAS 12"`,
      `etc/boot:9:3: ambiguous "X10" or "X1O"`,
      `etc/rc/old:1:3: ambiguous "ZOO 0" or "ZOO O" or "Z00 0" or "Z00 O" or others`,
    ]
    expect run_command("list -f outline.flf etc/plain") == CommandResult { exit_code: 1 }
  })
}

test "an ambiguous banner shows all its wordings, or the first four" with scenarios {
  with_tool(() => {
    write_file("a.sh", commented("ATLAS BOOT"))
    write_file("b.sh", commented("BOOT ROM"))
    write_file("c.sh", commented("ATLAS 300"))
    boot = `ambiguous "ATLAS BOOT" or "ATLAS B00T" or "ATLAS B0OT" or "ATLAS BO0T"`
    result = run_command("list --font outline.flf a.sh b.sh c.sh")
    expect result.exit_code == 0
    expect result.stdout.lines() == [
      "a.sh:1:3: {boot}",
      `b.sh:1:3: ambiguous "BOOT ROM" or "B00T ROM" or "B0OT ROM" or "BO0T ROM" or others`,
      `c.sh:1:3: ambiguous "ATLAS 300" or "ATLAS 30O" or "ATLAS 3OO" or "ATLAS 3O0"`,
    ]
    expect run_command("replace --font outline.flf ATLAS VEGA a.sh")
      == CommandResult { exit_code: 1, stdout: "a.sh:1:3: skipped {boot}\n" }
  })
}

test "a file that can't be read doesn't stop the others" with scenarios {
  with_tool(() => {
    write_file("wide", [0xFF, 0xFE, '#', 0])
    write_file("boot", commented("HI"))
    expect run_command("list -f outline.flf gone wide boot") == CommandResult {
      exit_code: 2,
      stdout: "boot:1:3: exact \"HI\"\n",
      stderr: "unbanner: gone: no such file or folder\nunbanner: wide: UTF-16 isn't supported\n",
    }
  })
}

test "plain text isn't a banner" with scenarios {
  with_tool(() => {
    write_file("term.flf", font_file(0, [('A', "A")]))
    expect run_command("list -f term.flf term.flf")
      == trouble("a font that's one line high has no banners")
  })
}

test "list says how far off an inexact reading is" with scenarios {
  with_tool(() => {
    write_file("boot", commented("ATLAS").replace("|_| |_| |_|", "|_| |_| |.|"))
    expect run_command("list -f outline.flf boot").stdout
      == "boot:1:3: inexact \"ATLAS\", 1 character off\n"
  })
}

test "a touched-up banner is found by a word that has look-alikes" with scenarios {
  with_tool(() => {
    var rows = rows_of(outline(), "BOOT ROM")
    rows[5] += "  __"
    write_file("boot", framed("# ", rows))
    reading = `inexact "BOOT ROM", 2 characters off`
    expect run_command("list -f outline.flf --word ROM boot")
      == CommandResult { stdout: "boot:1:3: {reading}\n" }
    expect run_command("replace -f outline.flf ROM DISK boot")
      == CommandResult { exit_code: 1, stdout: "boot:1:3: skipped {reading}\n" }
  })
}

test "--word looks at every reading, even those that aren't shown" with scenarios {
  with_tool(() => {
    write_file("boot", commented("ATLAS") + commented("ZOOOOM"))
    expect run_command("list -f outline.flf --word atlas boot").stdout
      == "boot:1:3: exact \"ATLAS\"\n"
    listed = run_command("list -f outline.flf --word {each("ZOOOOM", "Z0O0OM")} boot").stdout
    expect listed.starts_with("boot:8:3: ambiguous") and listed.ends_with(" or others\n")
    expect run_command("list -f outline.flf --word ZOOM boot") == CommandResult { exit_code: 1 }
  })
}

test "--word finds a whole word in a folder's banners, and not in its text" with scenarios {
  with_tool(() => {
    write_file("font.flf", models_file())
    write_file("etc/rc.d/boot", framed("# ", bare("ATLASES") + bare("ATLAS II") + bare("VEGA")))
    write_file("etc/.git/boot", framed("# ", bare("ATLAS")))
    write_file("etc/notes", "ATLAS is only text here.\n")
    expect run_command("list --font font.flf --word ATLAS etc")
      == CommandResult { stdout: "etc/rc.d/boot:7:3: exact \"ATLAS II\"\n" }
  })
}

test "replace redraws the banner, and a dry run only says so" with scenarios {
  with_tool(() => {
    write_file("boot", "x\n" + commented("ATLAS 12"))
    expect run_command("replace -f outline.flf -n ATLAS VEGA boot")
      == CommandResult { stdout: "boot:2:3: would replace \"ATLAS 12\" with \"VEGA 12\"\n" }
    expect read_file("boot") == "x\n" + commented("ATLAS 12")
    expect run_command("replace -f outline.flf ATLAS VEGA boot")
      == CommandResult { stdout: "boot:2:3: replaced \"ATLAS 12\" with \"VEGA 12\"\n" }
    expect read_file("boot") == "x\n" + commented("VEGA 12")
    expect run_command("replace -f outline.flf ATLAS VEGA boot")
      == CommandResult { exit_code: 1, stderr: "unbanner: no banner has that word\n" }
    expect run_command("replace -f outline.flf VEGA A=B boot") == trouble("the font has no \"=\"")
  })
}

test "--merge is used to read a banner and to draw the new one" with scenarios {
  with_tool(() => {
    var touching = models()
    touching.layout = :touching
    text = in_comment(rows_of(touching, "ATLAS"))
    expect replace_models("--merge touching ATLAS VEGA", [("a.sh", text)])
      == CommandResult { stdout: "a.sh:2:3: replaced \"ATLAS\" with \"VEGA\"\n" }
    expect read_file("a.sh") == in_comment(rows_of(touching, "VEGA"))
    expect run_command("list --font font.flf --merge touching gone.sh a.sh") == CommandResult {
      ..trouble("gone.sh: no such file or folder"),
      stdout: "a.sh:2:3: exact \"VEGA\"\n",
    }
  })
}

test "a banner that's too wide leaves its file untouched, but not the others" with scenarios {
  with_tool(() => {
    write_file("long", commented("X") + commented("X 12"))
    write_file("short", commented("X"))
    result = run_command("replace -f outline.flf --width 30 X ZZZ long short")
    expect result.exit_code == 1
    expect result.stdout.lines() == [
      `long:1:3: didn't replace "X" with "ZZZ": another banner in the file was refused`,
      `long:8:3: can't replace "X 12" with "ZZZ 12": it needs 35 columns, and there are 28`,
      `short:1:3: replaced "X" with "ZZZ"`,
    ]
    expect read_file("long") == commented("X") + commented("X 12")
    expect read_file("short") == commented("ZZZ")
  })
}

test "so does one that's too wide for the usual screen" with scenarios {
  with_tool(() => {
    one = framed("# ", bare("ATLAS"))
    two = one + framed("# ", bare("ATLAS RESCUE"))
    result = replace_models("ATLAS MERCURY", [("two.sh", two), ("one.sh", one)])
    expect result.stdout.lines() == [
      `two.sh:1:3: didn't replace "ATLAS" with "MERCURY": another banner in the file was refused`,
      `two.sh:7:3: can't replace "ATLAS RESCUE" with "MERCURY RESCUE": `
        + "it needs 81 columns, and there are 78",
      `one.sh:1:3: replaced "ATLAS" with "MERCURY"`,
    ]
    expect result.exit_code == 1 and read_file("two.sh") == two
    expect read_file("one.sh") == framed("# ", bare("MERCURY"))
  })
}

test "an ambiguous banner is replaced only once its wording is given" with scenarios {
  with_tool(() => {
    write_file("boot", commented("X10"))
    expect run_command("replace -f outline.flf X10 X12 boot")
      == CommandResult { exit_code: 1, stdout: "boot:1:3: skipped ambiguous \"X10\" or \"X1O\"\n" }
    expect read_file("boot") == commented("X10")
    expect run_command("replace -f outline.flf --assume X10 X10 X12 boot").exit_code == 0
    expect read_file("boot") == commented("X12")
  })
}

test "a file that's named twice is replaced once" with scenarios {
  with_tool(() => {
    write_file("etc/boot", commented("X"))
    expect run_command("replace -f outline.flf X X-2 etc etc/boot").exit_code == 0
    expect read_file("etc/boot") == commented("X-2")
  })
}

test "a file that's named twice is reported once" with scenarios {
  with_tool(() => {
    expect replace_models(`ATLAS "ATLAS II" etc`, [("etc/boot", framed("# ", bare("ATLAS")))])
      == CommandResult { stdout: "etc/boot:1:3: replaced \"ATLAS\" with \"ATLAS II\"\n" }
    expect read_file("etc/boot") == framed("# ", bare("ATLAS II"))
  })
}

test "a script with an archive after it is listed, but not changed" with scenarios {
  with_tool(() => {
    write_file("rescue", commented("X") + "\u{0}data")
    expect run_command("list -f outline.flf rescue").stdout == "rescue:1:3: exact \"X\"\n"
    expect run_command("replace -f outline.flf X Y rescue").stdout.contains("binary data follows")
    expect read_file("rescue") == commented("X") + "\u{0}data"
  })
}

test "a banner in a shell's code, or before binary data, is refused" with scenarios {
  with_tool(() => {
    texts: Texts = [
      ("bare.sh", "#!/bin/sh\nexit\n" + framed("", bare("TITLE"))),
      ("data.sh", in_comment(bare("TITLE")) + "exit\n\u{0}data"),
    ]
    result = replace_models("TITLE VEGA", texts)
    expect result.stdout.lines() == [
      `bare.sh:3:1: can't replace "TITLE" with "VEGA": the shell takes these lines for code`,
      `data.sh:2:3: can't replace "TITLE" with "VEGA": `
        + "binary data follows the text, and would move",
    ]
    expect result.exit_code == 1
    expect_files(texts)
  })
}

test "a script that reads itself gets no more lines" with scenarios {
  with_tool(() => {
    (atlas, vega) = (rows_of(models(), "ATLAS"), rows_of(models(), "Vega"))
    payload = " \"$0\" | base64 -d\nexit\naGVsbG8K\n"
    five = "#!/bin/sh\n{framed("# ", atlas[..5])}tail -n +9{payload}"
    six = "#!/bin/sh\n{framed("# ", atlas)}tail -n +10{payload}"
    result = replace_models("ATLAS Vega", [("five.sh", five), ("six.sh", six)])
    expect result.stdout.lines() == [
      `five.sh:2:3: can't replace "ATLAS" with "Vega": `
        + "the script reads itself, and its lines would move",
      `six.sh:2:3: replaced "ATLAS" with "Vega"`,
    ]
    expect result.exit_code == 1
    expect read_file("five.sh") == five
    expect read_file("six.sh") == "#!/bin/sh\n{framed("# ", vega)}tail -n +10{payload}"
  })
}

// Returns a script that prints a banner in models.flf, a row at a time.
fn printing(shell: Str, left: Str, wording: Str, right: Str, backslash: Str = `\`) -> Text {
  rows = rows_of(models(), wording).map(row => row.replace(`\`, backslash))
  "#!/bin/{shell}\n{framed(left, rows, right)}echo end\n"
}

test "a banner in printf's format gets its backslashes doubled" with scenarios {
  with_tool(() => {
    (left, right, backslash) = each(("printf '", `\n'`, `\\`), (`printf "`, `\n"`, `\\\\`))
    texts: Texts = [("boot.sh", printing("sh", left, "TITLE", right))]
    expect replace_models("TITLE VEGA", texts)
      == CommandResult { stdout: "boot.sh:2:9: replaced \"TITLE\" with \"VEGA\"\n" }
    expect read_file("boot.sh") == printing("sh", left, "VEGA", right, backslash)
    expect run_models("list", texts) == CommandResult { stdout: "boot.sh:2:9: exact \"VEGA\"\n" }
  })
}

test "doubled backslashes are read as printf and echo -e print them" with scenarios {
  with_tool(() => {
    rows: List<Text> = [
      `    _  _____ _        _    ____`,
      `   / \\|_   _| |      / \\  / ___|`,
      `  / _ \\ | | | |     / _ \\ \\___ \\`,
      ` / ___ \\| | | |___ / ___ \\ ___) |`,
      `/_/   \\_\\_| |_____/_/   \\_\\____/`,
    ]
    in_double_quotes = rows.map(row => row.replace(`\`, `\\`))
    texts: Texts = [
      ("p.sh", "#!/bin/sh\n" + framed("printf '", rows, `\n'`)),
      ("e.sh", "#!/bin/bash\n" + framed(`echo -e "`, in_double_quotes, `"`)),
      ("b.sh", "#!/bin/sh\n" + framed(`printf '%b\n' '`, rows, "'")),
    ]
    write_files(texts)
    expect run_models("list", texts) == CommandResult {
      stdout: "p.sh:2:9: exact \"ATLAS\"\ne.sh:2:10: exact \"ATLAS\"\nb.sh:2:16: exact \"ATLAS\"\n",
    }
  })
}

test "an escaped stroke takes one column, and a mark as many as it's written in" with scenarios {
  with_tool(() => {
    texts: Texts = [("boot.sh", printing("sh", "printf '%s", "TITLE", `\n'`))]
    expect replace_models("--width 40 TITLE VEGA", texts).stdout
      .ends_with("it needs 28 columns, and there are 27\n")
    expect run_models("replace --width 41 TITLE VEGA", texts).exit_code == 0
  })
}

test "plain echo takes two backslashes in a row only under bash" with scenarios {
  with_tool(() => {
    [in_sh, in_bash] = arrays.map(["sh", "bash"], shell => printing(shell, "echo '", "TITLE", "'"))
    expect replace_models("TITLE Astro", [("boot.sh", in_sh)]) == CommandResult {
      exit_code: 1,
      stdout: `boot.sh:2:7: can't replace "TITLE" with "Astro": `
        + "its \\ could be taken for code there\n",
    }

    expect read_file("boot.sh") == in_sh

    expect replace_models("TITLE Astro", [("boot.sh", in_bash)])
      == CommandResult { stdout: "boot.sh:2:7: replaced \"TITLE\" with \"Astro\"\n" }
    expect read_file("boot.sh") == printing("bash", "echo '", "Astro", "'").replace("'__", `'\''__`)
  })
}

// Returns scripts whose first and last lines differ from the others outside the banner's quotes.
fn uneven_scripts(rows: [Text]) -> Texts {
  ragged = rows.map(row => copy row.trim_end())
  quote = "echo '{ragged[..rows.size - 1].join("\n")}\n{rows[rows.size - 1]}'\n"
  motd = framed("echo '", rows[..1], "' > motd") + framed("echo '", rows[1..], "' >> motd")
  arguments = "printf '%s\\n' \\\n  '{rows.join("' \\\n  '")}'\n"
  [("quote.sh", quote), ("motd.sh", motd), ("args.sh", arguments)].map(
    ((name, text)) => (Text(name), "#!/bin/bash\n{text}")
  )
}

test "a banner's first and last lines may differ outside its quotes" with scenarios {
  with_tool(() => {
    texts = uneven_scripts(rows_of(models(), "ATLAS")[..5])
    write_files(texts)
    report = "quote.sh:2:1: ?\nmotd.sh:2:7: ?\nargs.sh:3:4: ?\n"
    expect run_models("list", texts)
      == CommandResult { stdout: report.replace("?", `exact "ATLAS"`) }
    expect run_models("replace ATLAS Vega", texts)
      == CommandResult { stdout: report.replace("?", `replaced "ATLAS" with "Vega"`) }
    expect_files(uneven_scripts(rows_of(models(), "Vega")))
    expect run_models("list", texts)
      == CommandResult { stdout: report.replace("?", `exact "Vega"`) }
  })
}

// Returns scripts that print a banner through a variable, through a function and with cat.
fn indirect_scripts(wording: Str, blank: Str = "") -> Texts {
  rows = rows_of(models(), wording)
  said = framed("say '", rows, "{blank}'")
  [
    ("var.sh", "#!/bin/bash\nB='\n{framed("", rows)}'\nprintf \"$B\"\n"),
    ("say.sh", "#!/bin/bash\nsay() \{ printf \"$1\\n\"; }\n{said}"),
    ("cat.sh", "#!/bin/bash\ncat <<'END'\n{framed("", rows)}END\n"),
  ]
}

test "a banner whose printing isn't followed takes no new escape" with scenarios {
  with_tool(() => {
    result = replace_models("TITLE Astro", indirect_scripts("TITLE"))
    expect result.stdout.lines() == [
      `var.sh:3:1: can't replace "TITLE" with "Astro": its \ could be taken for code there`,
      `say.sh:3:6: can't replace "TITLE" with "Astro": its \ could be taken for code there`,
      `cat.sh:3:1: replaced "TITLE" with "Astro"`,
    ]
    expect result.exit_code == 1
    expect_files(indirect_scripts("TITLE")[..2])
  })
}

test "a backslash doesn't end a text whose printing isn't followed" with scenarios {
  with_tool(() => {
    expect replace_models("TITLE VEGA", indirect_scripts("TITLE")[..2]) == CommandResult {
      stdout: `var.sh:3:1: replaced "TITLE" with "VEGA"`
        + "\n"
        + `say.sh:3:6: replaced "TITLE" with "VEGA"`
        + "\n",
    }

    expect_files(indirect_scripts("VEGA", " ")[..2])
  })
}

test "a colored banner may grow, unless it's in a box" with scenarios {
  with_tool(() => {
    (left, right) = (`echo -e "${GREEN}`, `${RESET}"`)
    box = printing("bash", `echo -e "|${GREEN}`, "ATLAS", `${RESET}|"`, `\\\\`)
    colored = printing("bash", left, "ATLAS", right, `\\\\`)
    result = replace_models("ATLAS MERCURY", [("green.sh", colored), ("box.sh", box)])
    expect result.stdout.lines() == [
      `green.sh:2:18: replaced "ATLAS" with "MERCURY"`,
      `box.sh:2:19: can't replace "ATLAS" with "MERCURY": it needs 43 columns, and there are 33`,
    ]
    expect result.exit_code == 1
    expect read_file("green.sh") == printing("bash", left, "MERCURY", right, `\\\\`)
    expect read_file("box.sh") == box
  })
}

test "a batch file's row that becomes blank is written with a dot" with scenarios {
  with_tool(() => {
    before = "@echo off\n" + framed("echo ", rows_of(models(), "AVA")[..5])
    after = "@echo off\necho.\n" + framed("echo ", rows_of(models(), "vv")[1..5])
    expect replace_models("AVA vv", [("BOOT.BAT", before.replace("\n", "\r\n"))])
      == CommandResult { stdout: "BOOT.BAT:2:6: replaced \"AVA\" with \"vv\"\n" }
    expect read_file("BOOT.BAT") == after.replace("\n", "\r\n")
  })
}

fn in_comment(rows: [Text]) -> Text { "#!/bin/sh\n" + framed("# ", rows) }

// Returns the rows as they're written for echo -e, with their blanks.
fn for_echo_e(wording: Str) -> List<Text> {
  rows_of(models(), wording).map(row => row.replace(`\`, `\\\\`).replace("`", "\\`"))
}

fn rainbow(wording: Str, colors: [Text]) -> Text {
  rows = List.filled_by(colors.size, at => "$\{{colors[at]}}{for_echo_e(wording)[at]}")
  "#!/bin/bash\n" + framed(`echo -e "`, rows, `${RESET}"`)
}

fn green(rows: [Text]) -> Text {
  "#!/bin/bash\necho -e \"$\{GREEN}{rows.join("\n")}$\{RESET}\"\n"
}

fn side(wording: Str) -> Text {
  rows = captioned(wording, [(2, 2, "Recovery $VERSION"), (3, 2, "(c) 2019 ATLAS Computers")])
  "#!/bin/bash\nVERSION=2.1\n" + framed(`echo "`, trials.double_quoted(rows), `"`)
}

fn motd(wording: Str) -> Text {
  framed("", beside(screen_logo, captioned(wording, [(1, 3, "Welcome!")])))
}

test "banners with captions, a logo or colored rows are read and replaced" with scenarios {
  with_tool(() => {
    texts: Texts = [
      ("tag.sh", in_comment(captioned("ATLAS", [(4, 0, "v2.1")]))),
      ("side.sh", side("ATLAS")),
      ("motd", motd("ATLAS")),
      ("rainbow.sh", rainbow("ATLAS", ["RED", "YELLOW", "GREEN", "CYAN", "BLUE"])),
      ("green.sh", green(for_echo_e("ATLAS")[..5])),
    ]
    write_files(texts)
    places = ["tag.sh:2:3", "side.sh:3:7", "motd:1:12", "rainbow.sh:2:19", "green.sh:2:1"]
    for (command, message) in [
      ("list", `exact "ATLAS"`),
      ("replace ATLAS Vega", `replaced "ATLAS" with "Vega"`),
      ("list", `exact "Vega"`),
    ] {
      expect run_models(command, texts)
        == CommandResult { stdout: places.map(place => "{place}: {message}\n").join("") }
    }

    expect read_file("tag.sh") == in_comment(captioned("Vega", [(4, 1, "v2.1")]))
    expect read_file("side.sh").map(text => shown(text)) == shown(side("Vega"))
    expect read_file("motd") == motd("Vega")
    expect read_file("rainbow.sh")
      == rainbow("Vega", ["RED", "YELLOW", "GREEN", "CYAN", "CYAN", "BLUE"])
    rows = for_echo_e("Vega")
    expect read_file("green.sh") == green(rows[..5].map(row => copy row.trim_end()) + rows[5..])
  })
}

fn boxed(wording: Str, width: Int) -> Text {
  rule = "#".repeat(width) + "\n"
  rows = captioned(wording, [(3, 2, "v2.1")]).map(row => row.pad_end(width - 3))
  "#!/bin/sh\n{rule}{framed("# ", rows, "#")}{rule}"
}

test "logos and captions take their columns off the room" with scenarios {
  with_tool(() => {
    long =
      in_comment(beside(screen_logo, captioned("ATLAS", [(3, 2, "Startup and recovery tools")])))
    texts: Texts = [
      ("fits.sh", boxed("ATLAS", 53)),
      ("tight.sh", boxed("ATLAS", 52)),
      ("long.sh", long),
    ]
    result = replace_models("ATLAS MERCURY", texts)
    expect result.stdout.lines() == [
      `fits.sh:3:3: replaced "ATLAS" with "MERCURY"`,
      `tight.sh:3:3: can't replace "ATLAS" with "MERCURY": it needs 43 columns, and there are 42`,
      `long.sh:2:14: can't replace "ATLAS" with "MERCURY": it needs 43 columns, and there are 39`,
    ]
    expect result.exit_code == 1
    expect read_file("fits.sh") == boxed("MERCURY", 53)
    expect_files(texts[1..])
  })
}

test "a row comes back above a line of text, but not beside a logo" with scenarios {
  with_tool(() => {
    [logo, new_logo] = arrays.map(
      ["ATLAS", "VEGA"],
      word => in_comment(beside(screen_logo, bare(word)[..5] + ["Startup and recovery"]))
        + "true\n",
    )
    foot = "# Startup and recovery\ntrue\n"
    under = in_comment(captioned("ATLAS", [(4, 0, "v2.1")])[..5]) + foot
    result = replace_models("ATLAS Vega", [("logo.sh", logo), ("under.sh", under)])
    expect result.stdout.lines() == [
      `logo.sh:2:14: can't replace "ATLAS" with "Vega": a new row would break the logo`,
      `under.sh:2:3: replaced "ATLAS" with "Vega"`,
    ]
    expect result.exit_code == 1 and read_file("logo.sh") == logo
    expect read_file("under.sh") == in_comment(captioned("Vega", [(4, 1, "v2.1")])) + foot

    expect replace_models("ATLAS VEGA", [("logo.sh", logo)])
      == CommandResult { stdout: "logo.sh:2:14: replaced \"ATLAS\" with \"VEGA\"\n" }
    expect read_file("logo.sh") == new_logo
  })
}

test "lettering that's in doubt by itself is so beside a logo or a caption" with scenarios {
  with_tool(() => {
    ring = `  ___  @ / _ \ @| | | |@| |_| |@ \___/ @       `
    file = models_file([
      ('0', ring),
      ('O', ring),
      ('3', ` _____ @|___ / @  |_ \ @ ___) |@|____/ @       `),
    ])
    lettering = font.parse(file) catch _ { panic("it's well formed") }
    [thirty, new_thirty] = arrays.map(["ATLAS 30", "VEGA 30"], wording => {
      var rows = rows_of(lettering, wording)
      rows[4] += " v2.1"
      in_comment(rows)
    })

    spot = beside(screen_logo, captioned("ATLAS", [(3, 2, "Recovery tools")]))
    write_file("font.flf", file)
    write_file("spot.sh", in_comment(spot).replace(`___ \|`, `_x_ \|`))
    write_file("two.sh", in_comment(bare("ATLAS  II")).replace(`___ \|`, `_x_ \|`))
    write_file("thirty.sh", thirty)
    result = run_command("replace --font font.flf ATLAS VEGA spot.sh two.sh thirty.sh")
    expect result.stdout.lines() == [
      `spot.sh:2:14: skipped inexact "ATLAS", 1 character off`,
      `two.sh:2:3: skipped inexact "ATLAS  II", 1 character off`,
      `thirty.sh:2:3: skipped ambiguous "ATLAS 30" or "ATLAS 3O"`,
    ]
    expect result.exit_code == 1

    expect run_command(`replace --font font.flf --assume "ATLAS 30" ATLAS VEGA thirty.sh`)
      == CommandResult { stdout: "thirty.sh:2:3: replaced \"ATLAS 30\" with \"VEGA 30\"\n" }
    expect read_file("thirty.sh") == new_thirty
  })
}

fn tagged(wording: Str, word: Str) -> Text {
  captions = ["{word} Recovery", "For {word} and {word}-2", "Not ATLAS2 or Atlas"]
  in_comment(captioned(wording, List.filled_by(3, at => (at + 1, 2, captions[at][..]))))
    + "# Starts the ATLAS recovery tools.\n"
}

test "--captions replaces the word beside the lettering too" with scenarios {
  with_tool(() => {
    [before, after] = arrays.map(["ATLAS", "VEGA"], word => {
      rule = "#".repeat(56) + "\n"
      box = captioned(word, [(4, 2, "{word} tools")]).map(row => row.pad_end(53))
      welcome = trials.double_quoted(captioned(word, [(2, 2, "Welcome to {word}")]))
      logo: List<Text> = [
        ".-------.", "| ATLAS |", "|       |", "+-------+", " [=====]", "=========",
      ]
      texts: Texts = [
        ("tag.sh", tagged(word, word)),
        ("box.sh", "#!/bin/sh\n{rule}{framed("# ", box, "#")}{rule}"),
        ("side.sh", "#!/bin/bash\n" + framed(`echo "`, welcome, `"`)),
        ("motd", framed("", beside(logo, captioned(word, [(1, 2, "Welcome!")])))),
      ]
      texts
    })

    write_files(before)
    for (words, message) in [
      ("ATLAS VEGA", `replaced "ATLAS" with "VEGA"`),
      ("--dry-run VEGA LYRA", `would replace "VEGA" with "LYRA"`),
    ] {
      result = run_models("replace --captions {words}", before)
      expect result.exit_code == 0
      expect result.stdout.lines() == [
        "tag.sh:2:3: {message}, and in 2 captions",
        "box.sh:3:3: {message}, and in 1 caption",
        "side.sh:2:7: {message}, and in 1 caption",
        "motd:1:12: {message}",
      ]
      expect_files(after[..2] + after[3..])
      expect read_file("side.sh").map(text => shown(text)) == shown(after[2].1)
    }
  })
}

test "captions change only on request, and only those that change are counted" with scenarios {
  with_tool(() => {
    texts: Texts = [("tag.sh", tagged("ATLAS", "ATLAS"))]
    write_files(texts)
    for (option, from, to) in [
      ("--captions", "ATLAS", "ATLAS"),
      ("", "ATLAS", "VEGA"),
      ("--captions", "VEGA", "LYRA"),
    ] {
      expect run_models("replace {option} {from} {to}", texts)
        == CommandResult { stdout: "tag.sh:2:3: replaced \"{from}\" with \"{to}\"\n" }
      expect read_file("tag.sh") == tagged(to, "ATLAS")
    }
  })
}

test "a banner that isn't redrawn keeps its captions" with scenarios {
  with_tool(() => {
    [thirty, new_thirty, rescue] = arrays.map(
      [("ATLAS 30", "ATLAS"), ("VEGA 30", "VEGA"), ("RESCUE", "ATLAS")],
      ((wording, word)) => {
        var rows = rows_of(outline(), wording)
        rows[4] += "  {word} tools"
        in_comment(rows)
      },
    )

    write_file("thirty.sh", thirty)
    write_file("rescue.sh", rescue)
    command = "replace --font outline.flf --captions ATLAS VEGA thirty.sh rescue.sh"
    expect run_command(command) == CommandResult {
      exit_code: 1,
      stdout: "thirty.sh:2:3: skipped ambiguous \"ATLAS 30\" or \"ATLAS 3O\"\n",
    }

    expect read_file("thirty.sh") == thirty

    expect run_command("{command} --assume \"ATLAS 30\"") == CommandResult {
      stdout: "thirty.sh:2:3: replaced \"ATLAS 30\" with \"VEGA 30\", and in 1 caption\n",
    }

    expect read_file("thirty.sh") == new_thirty and read_file("rescue.sh") == rescue
  })
}

test "a banner that's refused or held back doesn't count its captions" with scenarios {
  with_tool(() => {
    text = tagged("ATLAS", "ATLAS") + framed("# ", captioned("ATLAS", [(2, 32, "ATLAS")]))
    expect replace_models("--captions ATLAS MERCURY", [("two.sh", text)]).stdout.lines() == [
      `two.sh:2:3: didn't replace "ATLAS" with "MERCURY": another banner in the file was refused`,
      `two.sh:9:3: can't replace "ATLAS" with "MERCURY": it needs 43 columns, and there are 39`,
    ]
    expect read_file("two.sh") == text
  })
}

test "case matters in a caption, even in a font of capitals" with scenarios {
  with_tool(() => {
    [before, after] = arrays.map(["Atlas", "Vega"], word => {
      var rows = rows_of(outline(), word)
      rows[1] += "  {word} Recovery"
      rows[2] += "  ATLAS tools"
      rows[3] += "  Made for {word}"
      in_comment(rows)
    })

    write_file("caps.sh", before)
    expect run_command("replace --font outline.flf --captions Atlas Vega caps.sh")
      == CommandResult {
        stdout: "caps.sh:2:3: replaced \"ATLAS\" with \"Vega\", and in 2 captions\n",
      }

    expect read_file("caps.sh") == after
  })
}

fn joining_files(rows: [Text]) -> Texts {
  recipe = rows.map(row => if row.is_empty() { "\t@#\n" } else { "\t@# {row}\n" }).join("")
  [
    ("a.py", "print(\"\"\"\n{rows.join("\n")}\n\"\"\")\n"),
    ("setup", "cat >motd <<EOF\n{rows[..5].join("\n")}\nEOF\necho done\n"),
    ("Makefile", "all:\n{recipe}\t@echo hi\n"),
  ]
}

test "a row's last backslash gets a blank where it would join the next line" with scenarios {
  with_tool(() => {
    padded = rows_of(models(), "ATLAS")
    result = replace_models("ATLAS VEGA", joining_files(padded))
    places = ["a.py:2:1", "setup:2:1", "Makefile:2:12"]
    expect result == CommandResult {
      stdout: places.map(at => "{at}: replaced \"ATLAS\" with \"VEGA\"\n").join(""),
    }

    rows = bare("VEGA")[..5].map(row => if row.ends_with(`\`) { "{row} " } else { copy row })
    expect_files(joining_files(rows + padded[5..]))
    expect run_models("list", joining_files(padded))
      == CommandResult { stdout: places.map(at => "{at}: exact \"VEGA\"\n").join("") }
  })
}

test "a here-document that's opened in capitals needs no line of just its word" with scenarios {
  with_tool(() => {
    title = framed("", bare("TITLE"))
    texts: Texts = [
      ("upper.php", "<?php\necho <<<EOT\n{title}EOT;\n"),
      ("lower.php", "<?php\necho <<<eot\n{title}eot;\n"),
      ("open.txt", "tee motd <<EOF\n{title}"),
    ]
    result = replace_models("TITLE Vega", texts)
    refusal = `can't replace "TITLE" with "Vega": its \ could be taken for code there`
    expect result.stdout.lines() == [
      "upper.php:3:1: {refusal}",
      `lower.php:3:1: replaced "TITLE" with "Vega"`,
      "open.txt:2:1: {refusal}",
    ]
    expect result.exit_code == 1
    expect_files(texts[..1] + texts[2..])
    expect read_file("lower.php") == "<?php\necho <<<eot\n{framed("", bare("Vega"))}eot;\n"
  })
}

test "a here-document takes no new code, however it's opened" with scenarios {
  with_tool(() => {
    title = framed("", bare("TITLE"))
    texts: Texts = [
      ("functions", "tee motd << EOF\n{title}EOF\necho done\n"),
      ("setup", "cat > motd <<eof\n{title}eof\n"),
      ("a.pl", "print <<\"EOF\";\n{title}EOF\n"),
      ("outer.sh", "#!/bin/sh\ncat > b.sh <<'X'\ncat <<- EOF\n{title}EOF\necho done\nX\n"),
      ("notes.txt", "To shift, write 1 << bits\n{title}That is all.\n"),
    ]
    result = replace_models("TITLE Vega", texts)
    refusal = `can't replace "TITLE" with "Vega": its \ could be taken for code there`
    expect result.stdout.lines() == [
      "functions:2:1: {refusal}",
      "setup:2:1: {refusal}",
      "a.pl:2:1: {refusal}",
      "outer.sh:4:1: {refusal}",
      `notes.txt:2:1: replaced "TITLE" with "Vega"`,
    ]
    expect result.exit_code == 1
    expect_files(texts[..4])
  })
}

// Puts this many stars before each row, in a margin of this width.
fn starred(counts: [Size], margin: Size, rows: [Text]) -> List<Text> {
  List.filled_by(counts.size, at => "*".repeat(counts[at]).pad_end(margin) + rows[at])
}

test "a line next to a logo gets strokes only if it looks like the logo" with scenarios {
  with_tool(() => {
    [rows, new_rows] =
      arrays.map(["ATLAS", "Vega"], word => starred([1, 2, 3, 2, 1], 6, bare(word)))
    texts: Texts = [
      ("end.pl", "print <<'EOF';\n{framed("", rows)}EOF\n"),
      ("half.sh", "#!/bin/bash\n" + framed("echo '", rows + ["OK**"], "'")),
      ("most.sh", "#!/bin/bash\n" + framed("echo '", rows + ["**+*"], "'")),
    ]
    result = replace_models("ATLAS Vega", texts)
    reason = "a new row would break the logo"
    expect result.stdout.lines() == [
      "end.pl:2:7: can't replace \"ATLAS\" with \"Vega\": {reason}",
      "half.sh:2:13: can't replace \"ATLAS\" with \"Vega\": {reason}",
      `most.sh:2:13: replaced "ATLAS" with "Vega"`,
    ]
    expect result.exit_code == 1
    expect_files(texts[..2])
    expect read_file("most.sh")
      == "#!/bin/bash\n" + framed("echo '", new_rows + ["**+*  {bare("Vega")[5]}"], "'")

    script = in_comment(starred([1, 3, 7, 3], 10, bare("nova")[1..])) + "echo hi\n"
    expect replace_models("nova Nova", [("a.sh", script)]) == CommandResult {
      exit_code: 1,
      stdout: "a.sh:2:13: can't replace \"nova\" with \"Nova\": {reason}\n",
    }

    expect read_file("a.sh") == script
  })
}

test "a message under a banner isn't its blank row" with scenarios {
  with_tool(() => {
    [note, new_note] = arrays.map([bare("ATLAS")[..5], bare("Vega")[..]], rows => {
      echoes = framed(`echo "`, trials.double_quoted(rows) + ["  $NOTE"], `"`)
      "#!/bin/bash\nNOTE=\"Press F1\"\n{echoes}"
    })

    reader = note + "tail -n +11 \"$0\"\nexit\npayload\n"
    result = replace_models("ATLAS Vega", [("note.sh", note), ("self.sh", reader)])
    reason = "the script reads itself, and its lines would move"
    expect result.stdout.lines() == [
      `note.sh:3:7: replaced "ATLAS" with "Vega"`,
      "self.sh:3:7: can't replace \"ATLAS\" with \"Vega\": {reason}",
    ]
    expect result.exit_code == 1 and read_file("self.sh") == reader
    expect read_file("note.sh").map(text => shown(text)) == shown(new_note)
  })
}

test "a YAML block keeps its indent" with scenarios {
  with_tool(() => {
    [before, after] = arrays.map(["VEGA", "ATLAS"], word => {
      rows = copy bare(word)[..5]
      texts: Texts = [
        ("a.yml", "motd: |\n{framed("  ", rows)}x: 1\n"),
        ("cloud.yaml", "write_files:\n  - content: |-\n\n{framed("      ", rows)}    path: motd\n"),
        ("lower.yml", "motd: |\n  Welcome to\n\n{framed("  ", rows)}x: 1\n"),
        ("comment.yml", "{framed("# ", rows)}x: 1\n"),
      ]
      texts
    })

    result = replace_models("VEGA ATLAS", before)
    refusal = `can't replace "VEGA" with "ATLAS": the block's indent would change`
    expect result.stdout.lines() == [
      "a.yml:2:3: {refusal}",
      "cloud.yaml:4:7: {refusal}",
      `lower.yml:4:3: replaced "VEGA" with "ATLAS"`,
      `comment.yml:1:3: replaced "VEGA" with "ATLAS"`,
    ]
    expect result.exit_code == 1
    expect_files(before[..2] + after[2..])
  })
}

fn indented_by_printf(indent: Size, wording: Str) -> Text {
  arguments = bare(wording).map(row => " \\\n  '{row}'").join("")
  "#!/bin/sh\nprintf '{" ".repeat(indent)}%s\\n'{arguments}\n"
}

test "a banner has to fit as its format prints it" with scenarios {
  with_tool(() => {
    [before, after] = arrays.map(["ATLAS", "MERCURY"], word => {
      formatted = ["| %-43s |", "| %-34s |", "%-34s"].map(
        format => "#!/bin/sh\n" + framed("printf '{format}\\n' '", bare(word), "'")
      )
      texts: Texts = [
        ("near.sh", indented_by_printf(37, word)),
        ("far.sh", indented_by_printf(38, word)),
        ("roomy.sh", formatted[0]),
        ("box.sh", formatted[1]),
        ("open.sh", formatted[2]),
      ]
      texts
    })

    result = replace_models("--width 80 ATLAS MERCURY", before)
    expect result.stdout.lines() == [
      `near.sh:3:4: replaced "ATLAS" with "MERCURY"`,
      `far.sh:3:4: can't replace "ATLAS" with "MERCURY": it needs 43 columns, and there are 42`,
      `roomy.sh:2:23: replaced "ATLAS" with "MERCURY"`,
      `box.sh:2:23: can't replace "ATLAS" with "MERCURY": it needs 43 columns, and there are 34`,
      `open.sh:2:19: replaced "ATLAS" with "MERCURY"`,
    ]
    expect result.exit_code == 1
    for at, (name, text) in before {
      expect read_file(name) == if at % 2 == 0 { after[at].1 } else { text }
    }
  })
}

test "a caption may not come to begin as strokes could" with scenarios {
  with_tool(() => {
    first = in_comment(captioned("ATLAS", [(2, 2, "ATLAS tools")]))
    later = in_comment(captioned("ATLAS", [(2, 2, "For ATLAS")]))
    result = replace_models("--captions ATLAS V", [("first.sh", first), ("later.sh", later)])
    expect result.stdout.lines() == [
      `first.sh:2:3: can't replace "ATLAS" with "V": its caption could be taken for strokes`,
      `later.sh:2:3: replaced "ATLAS" with "V", and in 1 caption`,
    ]
    expect result.exit_code == 1 and read_file("first.sh") == first
    expect read_file("later.sh") == in_comment(captioned("V", [(2, 2, "For V")]))
  })
}

test "whatever fails, the file is the old one or the new one" with scenarios {
  with_tool(() => {
    write_file("boot", commented("X"))
    check_all_or_nothing("replace -f outline.flf X Y boot")
  })
}

table Concurrent | arguments: Str {
  first          | "replace -f outline.flf X Y boot"
  second         | "replace -f outline.flf A B boot"
  list           | "list -f outline.flf boot"
}

test "two runs at once don't undo each other" (first: Concurrent, second: Concurrent)
    with scenarios {
  with_tool(() => {
    write_file("boot", commented("X A"))
    check_concurrent(first.arguments, second.arguments, busy: ["changed"])
  })
}
