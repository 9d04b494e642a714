// Replacing banners in other languages' files, and in text that a shell script passes on.
import server/scenarios { CommandResult, read_file }
import ../main { Texts, expect_files, replace_models, run_models, with_tool, write_files }
import ../samples { both, framed, models, rows_of }
import ../trials { bare }

test "a here-document takes no new code, however it's opened" with scenarios {
  with_tool(() => {
    title = framed("", bare("TITLE"))
    texts: Texts = [
      ("functions", "tee motd << EOF\n{title}EOF\necho done\n"),
      ("setup", "cat > motd <<eof\n{title}eof\n"),
      ("a.pl", "print <<\"EOF\";\n{title}EOF\n"),
      ("outer.sh", "#!/bin/sh\ncat > b.sh <<'X'\ncat <<- EOF\n{title}EOF\necho done\nX\n"),
      ("notes.txt", "To shift, write 1 << bits\n{title}That is all.\n"),
    ]
    result = replace_models("TITLE Vega", texts)
    refusal = `can't replace "TITLE" with "Vega": its \ could be taken for code there`
    expect result.stdout.lines() == [
      "functions:2:1: {refusal}",
      "setup:2:1: {refusal}",
      "a.pl:2:1: {refusal}",
      "outer.sh:4:1: {refusal}",
      `notes.txt:2:1: replaced "TITLE" with "Vega"`,
    ]
    expect result.exit_code == 1
    expect_files(texts[..4])
  })
}

test "a here-document that's opened in capitals needs no line of just its word" with scenarios {
  with_tool(() => {
    title = framed("", bare("TITLE"))
    texts: Texts = [
      ("upper.php", "<?php\necho <<<EOT\n{title}EOT;\n"),
      ("lower.php", "<?php\necho <<<eot\n{title}eot;\n"),
      ("open.txt", "tee motd <<EOF\n{title}"),
    ]
    result = replace_models("TITLE Vega", texts)
    refusal = `can't replace "TITLE" with "Vega": its \ could be taken for code there`
    expect result.stdout.lines() == [
      "upper.php:3:1: {refusal}",
      `lower.php:3:1: replaced "TITLE" with "Vega"`,
      "open.txt:2:1: {refusal}",
    ]
    expect result.exit_code == 1
    expect_files(texts[..1] + texts[2..])
    expect read_file("lower.php") == "<?php\necho <<<eot\n{framed("", bare("Vega"))}eot;\n"
  })
}

fn joining_files(rows: [Text]) -> Texts {
  recipe = rows.map(row => if row.is_empty() { "\t@#\n" } else { "\t@# {row}\n" }).join("")
  [
    ("a.py", "print(\"\"\"\n{rows.join("\n")}\n\"\"\")\n"),
    ("setup", "cat >motd <<EOF\n{rows[..5].join("\n")}\nEOF\necho done\n"),
    ("Makefile", "all:\n{recipe}\t@echo hi\n"),
  ]
}

test "a row's last backslash gets a blank where it would join the next line" with scenarios {
  with_tool(() => {
    padded = rows_of(models(), "ATLAS")
    result = replace_models("ATLAS VEGA", joining_files(padded))
    places = ["a.py:2:1", "setup:2:1", "Makefile:2:12"]
    expect result == CommandResult {
      stdout: places.map(at => "{at}: replaced \"ATLAS\" with \"VEGA\"\n").join(""),
    }

    rows = bare("VEGA")[..5].map(row => if row.ends_with(`\`) { "{row} " } else { copy row })
    expect_files(joining_files(rows + padded[5..]))
    expect run_models("list", joining_files(padded))
      == CommandResult { stdout: places.map(at => "{at}: exact \"VEGA\"\n").join("") }
  })
}

test "a batch file's row that becomes blank is written with a dot" with scenarios {
  with_tool(() => {
    before = "@echo off\n" + framed("echo ", rows_of(models(), "AVA")[..5])
    after = "@echo off\necho.\n" + framed("echo ", rows_of(models(), "vv")[1..5])
    expect replace_models("AVA vv", [("BOOT.BAT", before.replace("\n", "\r\n"))])
      == CommandResult { stdout: "BOOT.BAT:2:6: replaced \"AVA\" with \"vv\"\n" }
    expect read_file("BOOT.BAT") == after.replace("\n", "\r\n")
  })
}

test "a YAML block keeps its indent" with scenarios {
  with_tool(() => {
    [before, after] = both(["VEGA", "ATLAS"], word => {
      rows = copy bare(word)[..5]
      texts: Texts = [
        ("a.yml", "motd: |\n{framed("  ", rows)}x: 1\n"),
        ("cloud.yaml", "write_files:\n  - content: |-\n\n{framed("      ", rows)}    path: motd\n"),
        ("lower.yml", "motd: |\n  Welcome to\n\n{framed("  ", rows)}x: 1\n"),
        ("comment.yml", "{framed("# ", rows)}x: 1\n"),
      ]
      texts
    })

    result = replace_models("VEGA ATLAS", before)
    refusal = `can't replace "VEGA" with "ATLAS": the block's indent would change`
    expect result.stdout.lines() == [
      "a.yml:2:3: {refusal}",
      "cloud.yaml:4:7: {refusal}",
      `lower.yml:4:3: replaced "VEGA" with "ATLAS"`,
      `comment.yml:1:3: replaced "VEGA" with "ATLAS"`,
    ]
    expect result.exit_code == 1
    expect_files(before[..2] + after[2..])
  })
}
