import ./samples { both }

// Returns what's in force at the end of a script's last line.

fn final_quoting(text: Str) -> Quoting? {
  var scanner = Scanner(is_shell: true), last: Quoting? = none
  for line in text.lines() { last = scanner.scan(line.char_list()).last()?.quoting }
  last
}

test "knows bash only by the first line" {
  expect names_bash(each("#!/bin/bash -e\n", "#! /usr/bin/env bash\r\n"))
  expect not names_bash(each("#!/bin/sh\nbash\n", "#!/opt/bash/sh\n", "# bash\n", ""))
}

test "follows quotes and comments" {
  expect final_quoting(each(`a # it's`, `a;#"`)) == :literal
  expect final_quoting(each(`a $# b#`, `a \" \'`, `a "'" '"'`, `"$(b "it's")"`, "# it's\na"))
    == :code
  expect final_quoting(each(`a "\" #`, "a \"\nb", `a \\"`, `"\$(`)) == :double
  expect final_quoting(each(`a '\`, `a 'b'\''`)) == :single
  expect final_quoting(`a $'\'`) == :dollar
}

test "parentheses inside a quoted command don't end it" {
  expect final_quoting(`a "$( (b); c '`) == :single
  expect final_quoting(`a "$( (b); c)`) == :double
}

test "keeps its place after quotes inside quotes" {
  earlier = each(
    `a "${b:-"it's"}"`,
    "a \"`b \"it's\"`\"",
    `a "$(case b in b) c "it's";; esac)"`,
    "a <<'B C'\nB C",
    "a b\\ #'\n'",
  )
  expect final_quoting("{earlier}\na \"") == :double
}

test "both ways to write an apostrophe in single quotes are one stroke" {
  var scanner = Scanner(is_shell: true)
  tokens = scanner.scan(each(`'a'\''b`, `'a'"'"'b`).char_list())
  expect tokens.map(token => token.sign) == "'a'b".char_list()
  expect tokens.all(token => token.quoting == :single)
}

test "a name or an option may go on in the next line" {
  expect final_printing(each("printf\\\n '", "printf --\\\n '")) == :format
  expect final_printing("echo -e\\\n '") == :escapes
}

test "follows here-documents" {
  expect final_quoting(each("a <<E\n# '", "a << E >b\n E", "a <<'D' <<E\nD\nb")) == :here_document
  expect final_quoting(each("a <<'E'\nb", "a <<\\E\nb", "a <<-\"E\"\nb")) == :literal
  expect final_quoting(each("a <<E\n'\nE\nb", "a <<-E\n\tE\nb", "a <<<E\nb", "$((1<<n))\nb"))
    == :code
}

// Returns how text would be printed at the end of a script.
fn final_printing(text: Str) -> Printing {
  var scanner = Scanner(is_shell: true)
  for line in text.lines() { _ = scanner.scan(line.char_list()) }
  scanner.printing()
}

test "finds printf's format, whatever comes before it" {
  before = each(
    "",
    "a; ",
    "echo a | ",
    "echo a # b\n",
    "then A=/bin/echo sudo /bin/",
    "f() \{ \\",
    "echo) ",
  )
  between = each(" ", " -- ", " -v a ", " >&2 ", " >a 2>&1 ", " &>a ", " \\\n", " $(a b)", " `a b`")
  expect final_printing("{before}printf{between}'a") == :format
  expect final_printing(each(`echo "$(printf 'a`, `printf "$(echo "a")b`, "printf 'a\nb"))
    == :format
}

test "matches printf's arguments with its conversions" {
  expect final_printing(
    each(
      "printf %b '",
      "printf '%s%-3b' '' '",
      "printf %%%b '",
      "printf %*b 3 a 3 '",
      "printf '%s\n%b' a '",
    )
  ) == :escapes
  expect final_printing(each("printf %s '", "printf %%b '", "printf %b%s a\\ b '", `printf "$a" '`))
    == :verbatim
  expect final_printing("printf %b >'") == :unfollowed
}

test "follows echo's options" {
  expect final_printing(each("echo -e '", "echo -n '-Een' a '", "echo -e a -E '")) == :escapes
  expect final_printing(each("echo '", "echo -eE '", "echo a -e '", "echo -ex '", "echo printf '"))
    == :plain_echo
}

test "a command's end is the end of its way of printing" {
  expect final_printing(
    each("echo -e a\nb '", "printf; b '", "printf # '", "echo -e <<E\n'", `printf "$(b '`)
  ) == :unfollowed
}

test "a here-document is followed just if cat writes it to the screen or a file" {
  expect final_printing(
    each(
      "cat<<E",
      "a | sudo /bin/cat >>b <<-'E' # c | d",
      "<<E cat",
      `cat <<E >"$(a | b)/c" 2>&1 || d | e`,
      "a=$(b); (cat <<E)",
      "sh <<D; cat <<E\nD",
    )
  ) == :verbatim
  expect final_printing(
    each(
      "tee a <<E",
      "a=cat read b <<E",
      "echo cat <<E",
      "cat <<E | sh",
      "cat <<E |&",
      "cat <<E > >(sh)",
      "a=$(cat <<E",
      "echo \"$(\ncat <<E",
      "echo `cat <<E",
      "sh <(cat <<E",
      "sh <<D; cat <<E",
      "cat <<< '",
    )
  ) == :unfollowed
}

table Stroke | sign: Char {
  a          | 'a'
  back       | '\\'
  tick       | '`'
  cash       | '$'
  one        | '\''
  two        | '"'
  open       | '('
  percent    | '%'
  dash       | '-'
}

test "escaped strokes are read back, and leave the quotes as they were" (strokes: List<Stroke>) {
  var scanner = Scanner(is_shell: true)
  opening = each("", "printf ", "echo -e ", "echo ") + each("'", "\"", "$'", "<<E", "<<'E'")
  _ = scanner.scan(opening.char_list())
  before = copy scanner
  signs = strokes.map(stroke => stroke.sign)
  text = written(signs, true, none, scanner.quoting(), scanner.printing())
  expect scanner.scan(text.char_list()).map(token => token.sign) == signs
  expect scanner == before
}

fn scanner_after(text: Str) -> Scanner {
  var scanner = Scanner(is_shell: true)
  for line in text.lines() { _ = scanner.scan(line.char_list()) }
  scanner
}

// Each line of a script has a copy of the scanner.
test "quotes that are never closed don't pile up" {
  expect scanner_after("a \"$(\n".repeat(1000)).open.size < 100
}

test "whatever is repeated, the scanner stops growing" {
  start = each("", "printf \"", "a <<", "a \"$(")
  piece = each("a", "%s", "$(", "\"$(", `${`, "((", " <<E", ";case a in ") + each("", "\n", "\\\n")
  [shorter, longer] = both([5000, 5002], count => {
    var scanner = scanner_after("{start}{piece.repeat(count)}$(")
    scanner.depth = 0
    for edit outer in scanner.suspended { outer.depth = 0 }
    scanner
  })

  expect shorter == longer
}
