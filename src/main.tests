// These tests run the real main on a simulated machine.
import server/scenarios { CommandResult, run_command }
import ./samples { classic_file, outline_file }

fn with_tool(scene: fn()) {
  classic = classic_file()
  files: List<(Str, [u8])> = [("outline.flf", outline_file), ("classic.flf", classic.bytes)]
  scenarios.run(main, autostart: false, files: files, scene)
}

fn trouble(message: Str) -> CommandResult {
  CommandResult { exit_code: 2, stderr: "unbanner: {message}\n" }
}

test "draw follows the font's rules, or those that are given" with scenarios {
  with_tool(() => {
    expect run_command("draw -f classic.flf ll")
      == CommandResult { stdout: " _ _\n| | |\n| | |\n| | |\n|_|_|\n\n" }
    expect run_command("draw -f classic.flf ll --merge touching").stdout.contains("|_||_|")
    expect run_command("draw -f classic.flf ll --merge apart").stdout.contains("|_| |_|")
    expect run_command("draw -f classic.flf ll --merge pair,equal").stdout.contains("|_|_|")
  })
}

test "a bad font, rule or letter is reported" with scenarios {
  with_tool(() => {
    expect run_command("draw -f x.flf A") == trouble("x.flf: no such file or folder")
    scenarios.write_file("x.flf", "flf2a$ 6")
    expect run_command("draw -f x.flf A") == trouble("x.flf:1: the font's header is damaged")
    expect run_command("draw -f outline.flf A --merge equal,odd")
      == trouble("--merge: unknown rule in \"equal,odd\"")
    expect run_command("draw -f outline.flf A=") == trouble("the font has no \"=\"")
  })
}
