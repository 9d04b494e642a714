// Which files `replace` saves, and which it leaves alone.
import server/scenarios {
  CommandResult, check_all_or_nothing, check_concurrent, read_file, run_command, write_file,
}
import ../main { Texts, expect_files, replace_models, trouble, with_tool }
import ../samples { commented, framed, in_comment, models, outline, rows_of }
import ../trials { bare }

test "replace redraws the banner, and a dry run only says so" with scenarios {
  with_tool(() => {
    write_file("boot", "x\n" + commented("ATLAS 12"))
    expect run_command("replace -f outline.flf -n ATLAS VEGA boot")
      == CommandResult { stdout: "boot:2:3: would replace \"ATLAS 12\" with \"VEGA 12\"\n" }
    expect read_file("boot") == "x\n" + commented("ATLAS 12")
    expect run_command("replace -f outline.flf ATLAS VEGA boot")
      == CommandResult { stdout: "boot:2:3: replaced \"ATLAS 12\" with \"VEGA 12\"\n" }
    expect read_file("boot") == "x\n" + commented("VEGA 12")
    expect run_command("replace -f outline.flf ATLAS VEGA boot")
      == CommandResult { exit_code: 1, stderr: "unbanner: no banner has that word\n" }
    expect run_command("replace -f outline.flf VEGA A=B boot") == trouble("the font has no \"=\"")
  })
}

test "an ambiguous banner is replaced only once its wording is given" with scenarios {
  with_tool(() => {
    write_file("boot", commented("X10"))
    expect run_command("replace -f outline.flf X10 X12 boot")
      == CommandResult { exit_code: 1, stdout: "boot:1:3: skipped ambiguous \"X10\" or \"X1O\"\n" }
    expect read_file("boot") == commented("X10")
    expect run_command("replace -f outline.flf --assume X10 X10 X12 boot").exit_code == 0
    expect read_file("boot") == commented("X12")
  })
}

test "a banner that's too wide leaves its file untouched, but not the others" with scenarios {
  with_tool(() => {
    write_file("long", commented("X") + commented("X 12"))
    write_file("short", commented("X"))
    result = run_command("replace -f outline.flf --width 30 X ZZZ long short")
    expect result.exit_code == 1
    expect result.stdout.lines() == [
      `long:1:3: didn't replace "X" with "ZZZ": another banner in the file was refused`,
      `long:8:3: can't replace "X 12" with "ZZZ 12": it needs 35 columns, and there are 28`,
      `short:1:3: replaced "X" with "ZZZ"`,
    ]
    expect read_file("long") == commented("X") + commented("X 12")
    expect read_file("short") == commented("ZZZ")
  })
}

test "so does one that's too wide for the usual screen" with scenarios {
  with_tool(() => {
    one = framed("# ", bare("ATLAS"))
    two = one + framed("# ", bare("ATLAS RESCUE"))
    result = replace_models("ATLAS MERCURY", [("two.sh", two), ("one.sh", one)])
    expect result.stdout.lines() == [
      `two.sh:1:3: didn't replace "ATLAS" with "MERCURY": another banner in the file was refused`,
      `two.sh:7:3: can't replace "ATLAS RESCUE" with "MERCURY RESCUE": `
        + "it needs 81 columns, and there are 78",
      `one.sh:1:3: replaced "ATLAS" with "MERCURY"`,
    ]
    expect result.exit_code == 1 and read_file("two.sh") == two
    expect read_file("one.sh") == framed("# ", bare("MERCURY"))
  })
}

test "a file that's named twice is replaced once" with scenarios {
  with_tool(() => {
    write_file("etc/boot", commented("X"))
    expect run_command("replace -f outline.flf X X-2 etc etc/boot").exit_code == 0
    expect read_file("etc/boot") == commented("X-2")
  })
}

test "a file that's named twice is reported once" with scenarios {
  with_tool(() => {
    expect replace_models(`ATLAS "ATLAS II" etc`, [("etc/boot", framed("# ", bare("ATLAS")))])
      == CommandResult { stdout: "etc/boot:1:3: replaced \"ATLAS\" with \"ATLAS II\"\n" }
    expect read_file("etc/boot") == framed("# ", bare("ATLAS II"))
  })
}

test "a script with an archive after it is listed, but not changed" with scenarios {
  with_tool(() => {
    write_file("rescue", commented("X") + "\u{0}data")
    expect run_command("list -f outline.flf rescue").stdout == "rescue:1:3: exact \"X\"\n"
    expect run_command("replace -f outline.flf X Y rescue").stdout.contains("binary data follows")
    expect read_file("rescue") == commented("X") + "\u{0}data"
  })
}

test "a banner in a shell's code, or before binary data, is refused" with scenarios {
  with_tool(() => {
    texts: Texts = [
      ("bare.sh", "#!/bin/sh\nexit\n" + framed("", bare("TITLE"))),
      ("data.sh", in_comment(bare("TITLE")) + "exit\n\u{0}data"),
    ]
    result = replace_models("TITLE VEGA", texts)
    expect result.stdout.lines() == [
      `bare.sh:3:1: can't replace "TITLE" with "VEGA": the shell takes these lines for code`,
      `data.sh:2:3: can't replace "TITLE" with "VEGA": `
        + "binary data follows the text, and would move",
    ]
    expect result.exit_code == 1
    expect_files(texts)
  })
}

test "a script that reads itself gets no more lines" with scenarios {
  with_tool(() => {
    (atlas, vega) = (rows_of(models(), "ATLAS"), rows_of(models(), "Vega"))
    payload = " \"$0\" | base64 -d\nexit\naGVsbG8K\n"
    five = "#!/bin/sh\n{framed("# ", atlas[..5])}tail -n +9{payload}"
    six = "#!/bin/sh\n{framed("# ", atlas)}tail -n +10{payload}"
    result = replace_models("ATLAS Vega", [("five.sh", five), ("six.sh", six)])
    expect result.stdout.lines() == [
      `five.sh:2:3: can't replace "ATLAS" with "Vega": `
        + "the script reads itself, and its lines would move",
      `six.sh:2:3: replaced "ATLAS" with "Vega"`,
    ]
    expect result.exit_code == 1
    expect read_file("five.sh") == five
    expect read_file("six.sh") == "#!/bin/sh\n{framed("# ", vega)}tail -n +10{payload}"
  })
}

test "whatever fails, the file is the old one or the new one" with scenarios {
  with_tool(() => {
    write_file("boot", commented("X"))
    check_all_or_nothing("replace -f outline.flf X Y boot")
  })
}

table Concurrent | arguments: Str {
  first          | "replace -f outline.flf X Y boot"
  second         | "replace -f outline.flf A B boot"
  list           | "list -f outline.flf boot"
}

test "two runs at once don't undo each other" (first: Concurrent, second: Concurrent)
    with scenarios {
  with_tool(() => {
    write_file("boot", commented("X A"))
    check_concurrent(first.arguments, second.arguments, busy: ["changed"])
  })
}
