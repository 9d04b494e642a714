// What `list` reports.
import server/scenarios { CommandResult, run_command, write_file }
import ../main { with_tool }
import ../samples { commented, framed, models_file, outline, rows_of }
import ../trials { bare }

test "list gives each banner's place and wording" with scenarios {
  with_tool(() => {
    write_file("etc/boot", "x\n" + commented("ATLAS 12") + commented("X10"))
    write_file("etc/rc/old", commented("ZOO 0"))
    write_file("etc/.git/copy", commented("ATLAS"))
    write_file("etc/plain", "no banner\n")
    result = run_command("list -f outline.flf etc")
    expect result.exit_code == 0
    expect result.stdout.lines() == [
      `etc/boot:2:3: exact "ATLAS 12"`,
      `etc/boot:9:3: ambiguous "X10" or "X1O"`,
      `etc/rc/old:1:3: ambiguous "ZOO 0" or "ZOO O" or "Z00 0" or "Z00 O" or others`,
    ]
    expect run_command("list -f outline.flf etc/plain") == CommandResult { exit_code: 1 }
  })
}

test "an ambiguous banner shows all its wordings, or the first four" with scenarios {
  with_tool(() => {
    write_file("a.sh", commented("ATLAS BOOT"))
    write_file("b.sh", commented("BOOT ROM"))
    write_file("c.sh", commented("ATLAS 300"))
    boot = `ambiguous "ATLAS BOOT" or "ATLAS B00T" or "ATLAS B0OT" or "ATLAS BO0T"`
    result = run_command("list --font outline.flf a.sh b.sh c.sh")
    expect result.exit_code == 0
    expect result.stdout.lines() == [
      "a.sh:1:3: {boot}",
      `b.sh:1:3: ambiguous "BOOT ROM" or "B00T ROM" or "B0OT ROM" or "BO0T ROM" or others`,
      `c.sh:1:3: ambiguous "ATLAS 300" or "ATLAS 30O" or "ATLAS 3OO" or "ATLAS 3O0"`,
    ]
    expect run_command("replace --font outline.flf ATLAS VEGA a.sh")
      == CommandResult { exit_code: 1, stdout: "a.sh:1:3: skipped {boot}\n" }
  })
}

test "list says how far off an inexact reading is" with scenarios {
  with_tool(() => {
    write_file("boot", commented("ATLAS").replace("|_| |_| |_|", "|_| |_| |.|"))
    expect run_command("list -f outline.flf boot").stdout
      == "boot:1:3: inexact \"ATLAS\", 1 character off\n"
  })
}

test "a touched-up banner is found by a word that has look-alikes" with scenarios {
  with_tool(() => {
    var rows = rows_of(outline(), "BOOT ROM")
    rows[5] += "  __"
    write_file("boot", framed("# ", rows))
    reading = `inexact "BOOT ROM", 2 characters off`
    expect run_command("list -f outline.flf --word ROM boot")
      == CommandResult { stdout: "boot:1:3: {reading}\n" }
    expect run_command("replace -f outline.flf ROM DISK boot")
      == CommandResult { exit_code: 1, stdout: "boot:1:3: skipped {reading}\n" }
  })
}

test "--word looks at every reading, even those that aren't shown" with scenarios {
  with_tool(() => {
    write_file("boot", commented("ATLAS") + commented("ZOOOOM"))
    expect run_command("list -f outline.flf --word atlas boot").stdout
      == "boot:1:3: exact \"ATLAS\"\n"
    listed = run_command("list -f outline.flf --word {each("ZOOOOM", "Z0O0OM")} boot").stdout
    expect listed.starts_with("boot:8:3: ambiguous") and listed.ends_with(" or others\n")
    expect run_command("list -f outline.flf --word ZOOM boot") == CommandResult { exit_code: 1 }
  })
}

test "--word finds a whole word in a folder's banners, and not in its text" with scenarios {
  with_tool(() => {
    write_file("font.flf", models_file())
    write_file("etc/rc.d/boot", framed("# ", bare("ATLASES") + bare("ATLAS II") + bare("VEGA")))
    write_file("etc/.git/boot", framed("# ", bare("ATLAS")))
    write_file("etc/notes", "ATLAS is only text here.\n")
    expect run_command("list --font font.flf --word ATLAS etc")
      == CommandResult { stdout: "etc/rc.d/boot:7:3: exact \"ATLAS II\"\n" }
  })
}

test "a file that can't be read doesn't stop the others" with scenarios {
  with_tool(() => {
    write_file("wide", [0xFF, 0xFE, '#', 0])
    write_file("boot", commented("HI"))
    expect run_command("list -f outline.flf gone wide boot") == CommandResult {
      exit_code: 2,
      stdout: "boot:1:3: exact \"HI\"\n",
      stderr: "unbanner: gone: no such file or folder\nunbanner: wide: UTF-16 isn't supported\n",
    }
  })
}
