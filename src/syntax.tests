import ./samples { framed }
import ./trials { captioned, reworded }

// Returns a file with this caption. ROW stands for each row, on its line of the `form`.
fn file(form: Str, wording: Str, caption: Str) -> Text {
  line = form.lines().first_where(line => line.contains("ROW")) else panic("it has a row")
  (left, some(right)) = line.cut_text("ROW") else panic("it has a row")
  form
    .replace("{line}\n", framed(left, captioned(wording, [(3, 1, "x {caption}")]), right))
    .replace("@echo\n", "@echo.\n")
}

// In the caption, # stands for the word where it's replaced. No stroke here needs an escape.
fn expect_reworded(form: Str, caption: Str, name: Str = "a", from: Str = "TITLE") {
  expect reworded(file(form, from, caption.replace("#", from)), from, "ILL", name)
    == file(form, "ILL", caption.replace("#", "ILL"))
}

fn bash(line: Str) -> Text { "#!/bin/bash\n{line}\n" }

test "a caption's variables and commands keep their words" {
  form = bash(each(`echo "ROW"`, `printf "ROW\n"`, "cat <<E\nROW\nE", "B=\"\nROW\n\""))
  code = each(
    "$TITLE $TITLE_2 $MY_TITLE",
    `${TITLE} ${TITLE:-a TITLE} ${!TITLE} ${A/"}"/TITLE}`,
    `$(TITLE) $(cat /etc/TITLE) $(a $(b) ")" ')' \) TITLE) $(a "\"" TITLE)`,
    "$(case a in a) TITLE;; esac)",
    "$((TITLE + (1) + TITLE)) $[TITLE]",
    "`TITLE \\` TITLE`",
  )
  expect_reworded(form, "# {code} (#)")
}

test "what the shell doesn't expand is text" {
  expect_reworded(bash(each("echo 'ROW'", "# ROW", "cat <<'E'\nROW\nE")), "$# $\{#} $(a #) `#`")
  expect_reworded("ROW\n", "$# $\{#} `#` %#% \{#} \\#")
  expect_reworded(bash(`echo "ROW"`), `\$# \"#\" \\$TITLE \\\$# \$(#)`)
}

test "colors print nothing, so the word may follow one, but not run on past it" {
  color = each(`\e[1m`, `\033[0;31m`, "\u{1b}[1m", `${BOLD}`, "$(tput bold)")
  expect_reworded(
    bash(`echo -e "ROW"`),
    "{color}#{color} TITLE{color}2 2{color}TITLE TI{color}TLE .",
  )
  expect_reworded("ROW\n", "\u{1b}[1m#\u{1b}[0m TITLE\u{1b}[0m2")
}

test "an escape or a conversion ends a word, and isn't one" {
  form = each(
    bash(`printf 'ROW\n'`),
    bash("echo $'ROW'"),
    "#!/bin/sh\necho 'ROW'\n",
    bash("B='\nROW\n'"),
  )
  expect_reworded(form, `\t#\t \0101# \e[2J# \\#`)
  expect_reworded(form, `\t \e[1;t #`, from: "t")
  expect_reworded(bash(`printf 'ROW\n'`), "%s# %-5s# %%# %TITLE")
}

test "bash's own echo has no escapes, but its color codes are taken for colors" {
  expect_reworded(bash("echo 'ROW'"), `\# \tTITLE \e[1m#`)
}

test "a tab isn't a phrase's blank, however wide it is" {
  text = framed("", captioned("I I", [(3, each(1..9), "x I\tI")]))
  expect reworded(text, "I I", "I I ") == text
}

test "what looks like code in another language's string or command is left as it is" {
  (name, form, caption) = each(
    ("a.py", "print(f\"ROW\")\n", `# {TITLE} %(TITLE)s \t# \033[1m# \"#\" 5%d" + TITLE + " '#'`),
    ("a.py", "print(\"\"\"\nROW\n\"\"\")\n", `"#" \\# \TITLE 100% #!`),
    ("a.bat", "@echo ROW\n", `%TITLE% !TITLE! %A%#%B% C:\# Ann's #`),
    ("a.ps1", "Write-Host \"ROW\"\n", "$env:TITLE #"),
    ("Makefile", "\t@echo 'ROW'\n", "$(TITLE) $$TITLE #"),
  )
  expect_reworded(form, caption, name)
}

test "so is code in text that a shell script passes on" {
  expect_reworded(bash("bash <<'E'\necho \"ROW\"\nE"), "$TITLE # $(a TITLE) #")
  expect_reworded(bash("bash <<E\necho \"ROW\"\nE"), `\$TITLE # \$(a TITLE) # \\$TITLE`)
}

test "another language's comments are text" {
  expect_reworded(each("// ROW\n", "/*\n * ROW\n */\n", "REM ROW\n"), "$# %#% \{#} \\#")
}
