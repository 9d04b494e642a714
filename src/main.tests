// These tests run the real main on a simulated machine. Those of `list` and `replace` are in
// scenes/, and use the helpers here.
import server/scenarios { CommandResult, read_file, run_command, write_file }
import ./samples {
  classic_file, font_file, framed, in_comment, models, models_file, outline, outline_file, rows_of,
}

// Files, each with its name.
pub type Texts = List<(Text, Text)>

pub fn with_tool(scene: fn()) {
  classic = classic_file()
  files: List<(Str, [u8])> = [("outline.flf", outline_file), ("classic.flf", classic.bytes)]
  scenarios.run(main, autostart: false, files: files, scene)
}

// Runs a command on these files, in the font of model names.
pub fn run_models(command: Str, texts: [(Text, Text)]) -> CommandResult {
  write_file("font.flf", models_file())
  run_command("{command} --font font.flf {texts.map(file => copy file.0).join(" ")}")
}

// Writes these files, and runs `replace` on them.
pub fn replace_models(arguments: Str, texts: [(Text, Text)]) -> CommandResult {
  write_files(texts)
  run_models("replace {arguments}", texts)
}

pub fn write_files(texts: [(Text, Text)]) {
  for (name, text) in texts { write_file(name, text) }
}

pub fn expect_files(texts: [(Text, Text)]) {
  for (name, text) in texts { expect read_file(name) == text }
}

pub fn trouble(message: Str) -> CommandResult {
  CommandResult { exit_code: 2, stderr: "unbanner: {message}\n" }
}

test "draw follows the font's rules, or those that are given" with scenarios {
  with_tool(() => {
    expect run_command("draw -f classic.flf ll")
      == CommandResult { stdout: " _ _\n| | |\n| | |\n| | |\n|_|_|\n\n" }
    expect run_command("draw -f classic.flf ll --merge touching").stdout.contains("|_||_|")
    expect run_command("draw -f classic.flf ll --merge apart").stdout.contains("|_| |_|")
    expect run_command("draw -f classic.flf ll --merge pair,equal").stdout.contains("|_|_|")
  })
}

test "draw prints a wording of several words" with scenarios {
  with_tool(() => {
    write_file("font.flf", models_file())
    rows: List<Text> = [
      `__     __                 ___ ___`,
      `\ \   / /__  __ _  __ _  |_ _|_ _|`,
      " \\ \\ / / _ \\/ _` |/ _` |  | | | |",
      `  \ V /  __/ (_| | (_| |  | | | |`,
      `   \_/ \___|\__, |\__,_| |___|___|`,
      `            |___/`,
    ]
    expect run_command(`draw --font font.flf "Vega II"`)
      == CommandResult { stdout: framed("", rows) }
  })
}

test "a bad font, rule or letter is reported" with scenarios {
  with_tool(() => {
    expect run_command("draw -f x.flf A") == trouble("x.flf: no such file or folder")
    write_file("x.flf", "flf2a$ 6")
    expect run_command("draw -f x.flf A") == trouble("x.flf:1: the font's header is damaged")
    expect run_command("draw -f outline.flf A --merge equal,odd")
      == trouble("--merge: unknown rule in \"equal,odd\"")
    expect run_command("draw -f outline.flf A=") == trouble("the font has no \"=\"")
  })
}

test "plain text isn't a banner" with scenarios {
  with_tool(() => {
    write_file("term.flf", font_file(0, [('A', "A")]))
    expect run_command("list -f term.flf term.flf")
      == trouble("a font that's one line high has no banners")
  })
}

test "--merge is used to read a banner and to draw the new one" with scenarios {
  with_tool(() => {
    var touching = models()
    touching.layout = :touching
    text = in_comment(rows_of(touching, "ATLAS"))
    expect replace_models("--merge touching ATLAS VEGA", [("a.sh", text)])
      == CommandResult { stdout: "a.sh:2:3: replaced \"ATLAS\" with \"VEGA\"\n" }
    expect read_file("a.sh") == in_comment(rows_of(touching, "VEGA"))
    expect run_command("list --font font.flf --merge touching gone.sh a.sh") == CommandResult {
      ..trouble("gone.sh: no such file or folder"),
      stdout: "a.sh:2:3: exact \"VEGA\"\n",
    }
  })
}
