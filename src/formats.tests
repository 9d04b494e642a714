import ./samples { both, framed }
import ./script { Script }
import ./trials { bare, captioned, replaced }

fn file(left: Str, rows: [Text], right: Str = "'") -> Text {
  "#!/bin/bash\n" + framed(left, rows, right)
}

fn refusal(room: Int) -> Text { "it needs 43 columns, and there are {room}" }

const boxed = `printf '| %-43s |\n' '`

test "a row's indent, marks and caption take some of its conversion's width" {
  expect replaced(file(boxed + each("  ", "# "), bare("TITLE")), "TITLE", "MERCURY") == refusal(41)
  expect replaced(file(boxed, captioned("TITLE", [(2, 1, "v2")])), "TITLE", "MERCURY")
    == refusal(40)
  expect replaced(file(`printf '%-43b|\n' '\e[1m`, bare("TITLE")), "TITLE", "MERCURY")
    == refusal(39)
}

test "closing quotes that are lined up give up their blank for the last column" {
  [before, after] = both(
    [("ATLAS", 34), ("MERCURY", 43)],
    ((word, width)) => file(boxed, bare(word).map(row => row.pad_end(width))),
  )
  expect replaced(before, "ATLAS", "MERCURY") == after
}

test "variables, colors and the next line are no side, and a variable is no width" {
  format =
    each(`%-34s ${RESET}\e[0m\n`, `%-34s\n|`, `%-${W}s|\n`, `%.${W}s\n`, `%9999999999s\n`, "$F")
  [before, after] = both(["TITLE", "MERCURY"], word => file("printf \"{format}\" '", bare(word)))
  expect replaced(before, "TITLE", "MERCURY") == after
}

test "a printf inside another command is laid out by itself" {
  text = file(`printf '%s\n' "$(printf %-34s\| '`, bare("TITLE"), `')" >a`)
  expect replaced(text, "TITLE", "MERCURY") == refusal(34)
}

test "one argument may hold all the rows, and a line feed may be in a variable" {
  (opening, between) = each((`'%-34s|\n' '`, "\n"), (`"%s$NL" '`, "' \\\n  '"))
  [before, after] =
    both(["TITLE", "MERCURY"], word => "#!/bin/bash\nprintf {opening}{bare(word).join(between)}'\n")
  expect replaced(before, "TITLE", "MERCURY") == after
}

test "a row that comes back has to fit too" {
  text = file(`printf '%60s%s\n' '' '`, bare("vv")[1..5])
  expect replaced(text, "vv", "TT", width: 73).lines().size == 6
  expect replaced(text, "vv", "TT", width: 72) == "it needs 13 columns, and there are 12"
}

test "a border that's printed off the screen is refused, unless the screen is the old banner's" {
  [before, after] = both(
    ["TITLE", "MERCURY"],
    word => file(`printf '%40s%s\n' '' '# `, bare(word).map(row => row.pad_end(44)), "#'"),
  )
  expect replaced(before, "TITLE", "MERCURY", width: 80) == "it needs 87 columns, and there are 80"
  expect replaced(before, "TITLE", "MERCURY") == after
}

test "any words can be laid out" (choices: List<u8>) {
  fragments = (`printf , ,',",$',$(,),${,$,\,\e,\n,%,*,s,2,>,<<s,;,#,` + "`,\t,\n,\u{1b}").split(
    ','
  ).map(part => Text(part))
  text = "printf " + choices.map(choice => copy fragments[choice % fragments.size]).join("")
  for line in Script("a.sh", text).lines {
    expect line.fields.all(field => field.start < field.end <= line.signs.size + 1)
  }
}
