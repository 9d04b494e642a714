fn is_shell(name: Str, text: Str) -> Bool { Kind(name, text).is_shell }

test "knows a shell script by its first line, or else its name" {
  expect is_shell("x", each("#!/bin/sh\n", "#!/usr/bin/env bash\r\n", "cat <<EOF\n"))
  expect is_shell(each("a/b.sh", "etc/rc.local", ".bashrc", "etc/profile"), "")
  expect not is_shell("x.sh", "#!/usr/bin/python3\n")
  expect not is_shell(each("motd", "a.sh/b.bat"), "echo hi\n")
  expect not is_shell("guide.md", "cat <<EOF\n")
}

test "another language's file isn't a shell script, even if it's named like one" {
  expect not is_shell(each("rc.py", "etc/rc.lua", "rc.main.c", ".cshrc", ".tcshrc", "Makefile"), "")
  expect not is_shell(each("Makefile", "GNUmakefile", ".cshrc"), "cat <<EOF\n")
  expect is_shell(each("rc.sysinit", "rc.S", ".shrc", "bash.bashrc"), "")
}

test "case matters only in the name of a makefile or a Tcl file" {
  expect Kind(each("a/b.bat", "B.CMD"), "").is_batch and Kind(each("a.yml", "A.YAML"), "").is_yaml
  expect Kind(each("a/Makefile", "a.mk", "a.tcl"), "").is_make_or_tcl
  expect not Kind(each("MAKEFILE", "a.MK"), "").is_make_or_tcl
}

test "a shell script may also be Tcl or YAML, but not a batch file" {
  text = "#!/bin/sh\n"
  expect Kind("a.tcl", text) is Kind { is_shell: true, is_make_or_tcl: true, .. }
  expect Kind("a.yml", text) is Kind { is_shell: true, is_yaml: true, .. }
  expect Kind("a.bat", text) is Kind { is_shell: true, is_batch: false, .. }
}
