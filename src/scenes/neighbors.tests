// Banners that have captions, a logo or colors beside them.
import server/scenarios { CommandResult, read_file, run_command, write_file }
import ../font
import ../main { Texts, expect_files, replace_models, run_models, with_tool, write_files }
import ../samples { both, framed, in_comment, models, models_file, rows_of }
import ../trials { bare, beside, captioned, double_quoted, screen_logo, shown }

// Returns the rows as they're written for echo -e, with their blanks.
fn for_echo_e(wording: Str) -> List<Text> {
  rows_of(models(), wording).map(row => row.replace(`\`, `\\\\`).replace("`", "\\`"))
}

fn rainbow(wording: Str, colors: [Text]) -> Text {
  rows = List.filled_by(colors.size, at => "$\{{colors[at]}}{for_echo_e(wording)[at]}")
  "#!/bin/bash\n" + framed(`echo -e "`, rows, `${RESET}"`)
}

fn green(rows: [Text]) -> Text {
  "#!/bin/bash\necho -e \"$\{GREEN}{rows.join("\n")}$\{RESET}\"\n"
}

fn side(wording: Str) -> Text {
  rows = captioned(wording, [(2, 2, "Recovery $VERSION"), (3, 2, "(c) 2019 ATLAS Computers")])
  "#!/bin/bash\nVERSION=2.1\n" + framed(`echo "`, double_quoted(rows), `"`)
}

fn motd(wording: Str) -> Text {
  framed("", beside(screen_logo, captioned(wording, [(1, 3, "Welcome!")])))
}

test "banners with captions, a logo or colored rows are read and replaced" with scenarios {
  with_tool(() => {
    texts: Texts = [
      ("tag.sh", in_comment(captioned("ATLAS", [(4, 0, "v2.1")]))),
      ("side.sh", side("ATLAS")),
      ("motd", motd("ATLAS")),
      ("rainbow.sh", rainbow("ATLAS", ["RED", "YELLOW", "GREEN", "CYAN", "BLUE"])),
      ("green.sh", green(for_echo_e("ATLAS")[..5])),
    ]
    write_files(texts)
    places = ["tag.sh:2:3", "side.sh:3:7", "motd:1:12", "rainbow.sh:2:19", "green.sh:2:1"]
    for (command, message) in [
      ("list", `exact "ATLAS"`),
      ("replace ATLAS Vega", `replaced "ATLAS" with "Vega"`),
      ("list", `exact "Vega"`),
    ] {
      expect run_models(command, texts)
        == CommandResult { stdout: places.map(place => "{place}: {message}\n").join("") }
    }

    expect read_file("tag.sh") == in_comment(captioned("Vega", [(4, 1, "v2.1")]))
    expect read_file("side.sh").map(text => shown(text)) == shown(side("Vega"))
    expect read_file("motd") == motd("Vega")
    expect read_file("rainbow.sh")
      == rainbow("Vega", ["RED", "YELLOW", "GREEN", "CYAN", "CYAN", "BLUE"])
    rows = for_echo_e("Vega")
    expect read_file("green.sh") == green(rows[..5].map(row => copy row.trim_end()) + rows[5..])
  })
}

test "lettering that's in doubt by itself is so beside a logo or a caption" with scenarios {
  with_tool(() => {
    ring = `  ___  @ / _ \ @| | | |@| |_| |@ \___/ @       `
    file = models_file([
      ('0', ring),
      ('O', ring),
      ('3', ` _____ @|___ / @  |_ \ @ ___) |@|____/ @       `),
    ])
    lettering = font.parse(file) catch _ { panic("it's well formed") }
    [thirty, new_thirty] = both(["ATLAS 30", "VEGA 30"], wording => {
      var rows = rows_of(lettering, wording)
      rows[4] += " v2.1"
      in_comment(rows)
    })

    spot = beside(screen_logo, captioned("ATLAS", [(3, 2, "Recovery tools")]))
    write_file("font.flf", file)
    write_file("spot.sh", in_comment(spot).replace(`___ \|`, `_x_ \|`))
    write_file("two.sh", in_comment(bare("ATLAS  II")).replace(`___ \|`, `_x_ \|`))
    write_file("thirty.sh", thirty)
    result = run_command("replace --font font.flf ATLAS VEGA spot.sh two.sh thirty.sh")
    expect result.stdout.lines() == [
      `spot.sh:2:14: skipped inexact "ATLAS", 1 character off`,
      `two.sh:2:3: skipped inexact "ATLAS  II", 1 character off`,
      `thirty.sh:2:3: skipped ambiguous "ATLAS 30" or "ATLAS 3O"`,
    ]
    expect result.exit_code == 1

    expect run_command(`replace --font font.flf --assume "ATLAS 30" ATLAS VEGA thirty.sh`)
      == CommandResult { stdout: "thirty.sh:2:3: replaced \"ATLAS 30\" with \"VEGA 30\"\n" }
    expect read_file("thirty.sh") == new_thirty
  })
}

fn boxed(wording: Str, width: Int) -> Text {
  rule = "#".repeat(width) + "\n"
  rows = captioned(wording, [(3, 2, "v2.1")]).map(row => row.pad_end(width - 3))
  "#!/bin/sh\n{rule}{framed("# ", rows, "#")}{rule}"
}

test "logos and captions take their columns off the room" with scenarios {
  with_tool(() => {
    long =
      in_comment(beside(screen_logo, captioned("ATLAS", [(3, 2, "Startup and recovery tools")])))
    texts: Texts = [
      ("fits.sh", boxed("ATLAS", 53)),
      ("tight.sh", boxed("ATLAS", 52)),
      ("long.sh", long),
    ]
    result = replace_models("ATLAS MERCURY", texts)
    expect result.stdout.lines() == [
      `fits.sh:3:3: replaced "ATLAS" with "MERCURY"`,
      `tight.sh:3:3: can't replace "ATLAS" with "MERCURY": it needs 43 columns, and there are 42`,
      `long.sh:2:14: can't replace "ATLAS" with "MERCURY": it needs 43 columns, and there are 39`,
    ]
    expect result.exit_code == 1
    expect read_file("fits.sh") == boxed("MERCURY", 53)
    expect_files(texts[1..])
  })
}

test "a row comes back above a line of text, but not beside a logo" with scenarios {
  with_tool(() => {
    [logo, new_logo] = both(
      ["ATLAS", "VEGA"],
      word => in_comment(beside(screen_logo, bare(word)[..5] + ["Startup and recovery"]))
        + "true\n",
    )
    foot = "# Startup and recovery\ntrue\n"
    under = in_comment(captioned("ATLAS", [(4, 0, "v2.1")])[..5]) + foot
    result = replace_models("ATLAS Vega", [("logo.sh", logo), ("under.sh", under)])
    expect result.stdout.lines() == [
      `logo.sh:2:14: can't replace "ATLAS" with "Vega": a new row would break the logo`,
      `under.sh:2:3: replaced "ATLAS" with "Vega"`,
    ]
    expect result.exit_code == 1 and read_file("logo.sh") == logo
    expect read_file("under.sh") == in_comment(captioned("Vega", [(4, 1, "v2.1")])) + foot

    expect replace_models("ATLAS VEGA", [("logo.sh", logo)])
      == CommandResult { stdout: "logo.sh:2:14: replaced \"ATLAS\" with \"VEGA\"\n" }
    expect read_file("logo.sh") == new_logo
  })
}

// Puts this many stars before each row, in a margin of this width.
fn starred(counts: [Size], margin: Size, rows: [Text]) -> List<Text> {
  List.filled_by(counts.size, at => "*".repeat(counts[at]).pad_end(margin) + rows[at])
}

test "a line next to a logo gets strokes only if it looks like the logo" with scenarios {
  with_tool(() => {
    [rows, new_rows] = both(["ATLAS", "Vega"], word => starred([1, 2, 3, 2, 1], 6, bare(word)))
    texts: Texts = [
      ("end.pl", "print <<'EOF';\n{framed("", rows)}EOF\n"),
      ("half.sh", "#!/bin/bash\n" + framed("echo '", rows + ["OK**"], "'")),
      ("most.sh", "#!/bin/bash\n" + framed("echo '", rows + ["**+*"], "'")),
    ]
    result = replace_models("ATLAS Vega", texts)
    reason = "a new row would break the logo"
    expect result.stdout.lines() == [
      "end.pl:2:7: can't replace \"ATLAS\" with \"Vega\": {reason}",
      "half.sh:2:13: can't replace \"ATLAS\" with \"Vega\": {reason}",
      `most.sh:2:13: replaced "ATLAS" with "Vega"`,
    ]
    expect result.exit_code == 1
    expect_files(texts[..2])
    expect read_file("most.sh")
      == "#!/bin/bash\n" + framed("echo '", new_rows + ["**+*  {bare("Vega")[5]}"], "'")

    script = in_comment(starred([1, 3, 7, 3], 10, bare("nova")[1..])) + "echo hi\n"
    expect replace_models("nova Nova", [("a.sh", script)]) == CommandResult {
      exit_code: 1,
      stdout: "a.sh:2:13: can't replace \"nova\" with \"Nova\": {reason}\n",
    }

    expect read_file("a.sh") == script
  })
}
