// Tells what kind of file a script is, by its name and its text.

// A file may be of two kinds, as a.tcl is if it begins with #!/bin/sh. In a makefile or in Tcl, any
// line can be continued, even a comment.
pub data Kind { is_shell: Bool, is_batch: Bool, is_make_or_tcl: Bool, is_yaml: Bool }

const shells: List<Text> = ["sh", "ash", "bash", "dash", "ksh", "mksh", "zsh", "openrc-run"]

// Files of other languages that may look like shell scripts end in these, as rc.lua does.
const other_endings: List<Text> = [
  "cshrc", "akefile", ".c", ".cpp", ".csh", ".go", ".h", ".js", ".lua", ".php", ".pl", ".ps1",
  ".py", ".rb", ".rs", ".tcl", ".vim", ".xml",
]

pub fn Kind.new(name: Str, text: [u8]) -> Kind {
  file = name.cut_last('/').1 else name
  is_shell = is_shell_script(file, text)
  Kind {
    is_shell,
    is_batch: not is_shell and has_batch_name(file),
    is_make_or_tcl: file is "Makefile" | "makefile" | "GNUmakefile"
      or ends_in(file, [".mk", ".tcl"]),
    is_yaml: ends_in(file.lower_ascii(), [".yml", ".yaml"]),
  }
}

fn is_shell_script(file: Str, text: [u8]) -> Bool {
  if text.cut('\n').0.strip_prefix("#!") is some(command) {
    return command.utf8_lossy()
      .split_in(ascii_set(" \t\r/"))
      .any(word => shells.any(shell => shell == word))
  }

  if has_batch_name(file) or ends_in(file, other_endings) { return false }
  shells.any(shell => file.ends_with(".{shell}") or file.ends_with("{shell}rc"))
    or file == "rc"
    or file.starts_with("rc.")
    or file.ends_with("profile")
    or (not file.has('.') and text.contains("cat <<"))
}

fn has_batch_name(file: Str) -> Bool { ends_in(file.lower_ascii(), [".bat", ".cmd"]) }

fn ends_in(file: Str, endings: [Text]) -> Bool { endings.any(ending => file.ends_with(ending)) }
