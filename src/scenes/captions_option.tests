// What `replace --captions` does.
import server/scenarios { CommandResult, read_file, run_command, write_file }
import ../main { Texts, expect_files, replace_models, run_models, with_tool, write_files }
import ../samples { all_three, both, framed, in_comment, outline, rows_of }
import ../trials { beside, captioned, double_quoted, shown }

fn tagged(wording: Str, word: Str) -> Text {
  captions = ["{word} Recovery", "For {word} and {word}-2", "Not ATLAS2 or Atlas"]
  in_comment(captioned(wording, List.filled_by(3, at => (at + 1, 2, captions[at][..]))))
    + "# Starts the ATLAS recovery tools.\n"
}

test "--captions replaces the word beside the lettering too" with scenarios {
  with_tool(() => {
    [before, after] = both(["ATLAS", "VEGA"], word => {
      rule = "#".repeat(56) + "\n"
      box = captioned(word, [(4, 2, "{word} tools")]).map(row => row.pad_end(53))
      welcome = double_quoted(captioned(word, [(2, 2, "Welcome to {word}")]))
      logo: List<Text> = [
        ".-------.", "| ATLAS |", "|       |", "+-------+", " [=====]", "=========",
      ]
      texts: Texts = [
        ("tag.sh", tagged(word, word)),
        ("box.sh", "#!/bin/sh\n{rule}{framed("# ", box, "#")}{rule}"),
        ("side.sh", "#!/bin/bash\n" + framed(`echo "`, welcome, `"`)),
        ("motd", framed("", beside(logo, captioned(word, [(1, 2, "Welcome!")])))),
      ]
      texts
    })

    write_files(before)
    for (words, message) in [
      ("ATLAS VEGA", `replaced "ATLAS" with "VEGA"`),
      ("--dry-run VEGA LYRA", `would replace "VEGA" with "LYRA"`),
    ] {
      result = run_models("replace --captions {words}", before)
      expect result.exit_code == 0
      expect result.stdout.lines() == [
        "tag.sh:2:3: {message}, and in 2 captions",
        "box.sh:3:3: {message}, and in 1 caption",
        "side.sh:2:7: {message}, and in 1 caption",
        "motd:1:12: {message}",
      ]
      expect_files(after[..2] + after[3..])
      expect read_file("side.sh").map(text => shown(text)) == shown(after[2].1)
    }
  })
}

test "captions change only on request, and only those that change are counted" with scenarios {
  with_tool(() => {
    texts: Texts = [("tag.sh", tagged("ATLAS", "ATLAS"))]
    write_files(texts)
    for (option, from, to) in [
      ("--captions", "ATLAS", "ATLAS"),
      ("", "ATLAS", "VEGA"),
      ("--captions", "VEGA", "LYRA"),
    ] {
      expect run_models("replace {option} {from} {to}", texts)
        == CommandResult { stdout: "tag.sh:2:3: replaced \"{from}\" with \"{to}\"\n" }
      expect read_file("tag.sh") == tagged(to, "ATLAS")
    }
  })
}

test "case matters in a caption, even in a font of capitals" with scenarios {
  with_tool(() => {
    [before, after] = both(["Atlas", "Vega"], word => {
      var rows = rows_of(outline(), word)
      rows[1] += "  {word} Recovery"
      rows[2] += "  ATLAS tools"
      rows[3] += "  Made for {word}"
      in_comment(rows)
    })

    write_file("caps.sh", before)
    expect run_command("replace --font outline.flf --captions Atlas Vega caps.sh")
      == CommandResult {
        stdout: "caps.sh:2:3: replaced \"ATLAS\" with \"Vega\", and in 2 captions\n",
      }

    expect read_file("caps.sh") == after
  })
}

test "a banner that isn't redrawn keeps its captions" with scenarios {
  with_tool(() => {
    [thirty, new_thirty, rescue] = all_three(
      [("ATLAS 30", "ATLAS"), ("VEGA 30", "VEGA"), ("RESCUE", "ATLAS")],
      ((wording, word)) => {
        var rows = rows_of(outline(), wording)
        rows[4] += "  {word} tools"
        in_comment(rows)
      },
    )

    write_file("thirty.sh", thirty)
    write_file("rescue.sh", rescue)
    command = "replace --font outline.flf --captions ATLAS VEGA thirty.sh rescue.sh"
    expect run_command(command) == CommandResult {
      exit_code: 1,
      stdout: "thirty.sh:2:3: skipped ambiguous \"ATLAS 30\" or \"ATLAS 3O\"\n",
    }

    expect read_file("thirty.sh") == thirty

    expect run_command("{command} --assume \"ATLAS 30\"") == CommandResult {
      stdout: "thirty.sh:2:3: replaced \"ATLAS 30\" with \"VEGA 30\", and in 1 caption\n",
    }

    expect read_file("thirty.sh") == new_thirty and read_file("rescue.sh") == rescue
  })
}

test "a banner that's refused or held back doesn't count its captions" with scenarios {
  with_tool(() => {
    text = tagged("ATLAS", "ATLAS") + framed("# ", captioned("ATLAS", [(2, 32, "ATLAS")]))
    expect replace_models("--captions ATLAS MERCURY", [("two.sh", text)]).stdout.lines() == [
      `two.sh:2:3: didn't replace "ATLAS" with "MERCURY": another banner in the file was refused`,
      `two.sh:9:3: can't replace "ATLAS" with "MERCURY": it needs 43 columns, and there are 39`,
    ]
    expect read_file("two.sh") == text
  })
}

test "a caption may not come to begin as strokes could" with scenarios {
  with_tool(() => {
    first = in_comment(captioned("ATLAS", [(2, 2, "ATLAS tools")]))
    later = in_comment(captioned("ATLAS", [(2, 2, "For ATLAS")]))
    result = replace_models("--captions ATLAS V", [("first.sh", first), ("later.sh", later)])
    expect result.stdout.lines() == [
      `first.sh:2:3: can't replace "ATLAS" with "V": its caption could be taken for strokes`,
      `later.sh:2:3: replaced "ATLAS" with "V", and in 1 caption`,
    ]
    expect result.exit_code == 1 and read_file("first.sh") == first
    expect read_file("later.sh") == in_comment(captioned("V", [(2, 2, "For V")]))
  })
}
