import ./samples { all_three, both, framed }
import ./trials { bare, beside, captioned, has_exact, listed, replaced, screen_logo }

// Its left side is the same on all the rows of capitals, and only its foot is foreign or closes its
// gap.
const towers: List<Text> = ["|\\   /|", "||   ||", "|)   (|", "||   ||", "|_   _|", "======="]

const penguin: List<Text> = [`  .-"-.`, " |o_o |", " |:_/ |", "/'\\_ _/`\\", `\__)=(__/`, ""]

test "a logo stays where it is, with or without captions" {
  (logo, left) =
    ([screen_logo, towers, penguin][each(0..3)], each("", "# ", "//", " * ", " ".repeat(14)))
  captions: List<(Int, Int, Str)> = if each(false, true) {
    [(0, 2, "ATLAS"), (5, 1, "v2")]
  } else {
    []
  }

  var text = framed(left, beside(logo, captioned("ATLAS", captions))), from = "ATLAS"
  expect listed(text) == ["a:1:{left.size + 12}: exact \"ATLAS\""]
  for to in ["Vega", "rose", "I", "ATLAS"] {
    // The towers' foot is unlike the rest of them, and so are their top and the penguin's.
    is_unlike = (to == "Vega" and logo == towers) or (to == "I" and logo != screen_logo)
    after = framed(left, beside(logo, captioned(to, captions)))
    expect replaced(text, from, to)
      == if is_unlike { "a new row would break the logo" } else { after }
    text = after
    from = to
  }
}

test "so it does in a box, whose room it takes" {
  side = each("#", "|", "║")
  [before, after] = both(
    ["ATLAS", "Vega"],
    word => framed("{side}  ", beside(screen_logo, bare(word)).map(row => row.pad_end(54)), side),
  )
  expect replaced(before, "ATLAS", "Vega") == after
  expect replaced(before, "ATLAS", "MERCURY") == "it needs 43 columns, and there are 42"
}

test "its first and last pieces may share their lines with a shell's quotes" {
  (opening, between, closing) = each(
    ("echo '", "\n", "'"),
    ("echo '", "\n", "\n'"),
    (`printf '%s\n' '`, "' \\\n  '", "' >motd"),
    ("cat <<-'E'\n\t", "\n\t", "\n\tE"),
  )
  [before, after] = both(["rose", "Vega"], word => {
    quote = if opening.has('<') { "'" } else { `'\''` }
    rows = beside(screen_logo, bare(word)).map(row => row.replace("'", quote))
    "#!/bin/bash\n{opening}{rows.join(between)}{closing}\n"
  })

  expect replaced(before, "rose", "Vega") == after
  expect replaced(after, "Vega", "rose") == before
}

test "no line is added beside a logo, and no other line is taken for a piece of it" {
  (head, left, foot) = each(
    ("", "# ", ""),
    ("", "// ", "a++;\n"),
    ("", "#", "a += 1\n"),
    ("", "# ", "# ========   Startup\n"),
    ("", "# ", "# ==========\n"),
    ("/*\n", "", "*/\n"),
    ("a = r'''\n", "", "'''\n"),
    ("cat <<'E'\n", "", "E"),
  )
  [before, after] =
    both(["VEGA", "AVA"], word => head + framed(left, beside(screen_logo, bare(word))[..5]) + foot)
  expect replaced(before, "VEGA", "Vega") == "a new row would break the logo"
  expect replaced(before, "VEGA", "AVA")
    == if head.has('=') { after.replace("\\\n", "\\ \n") } else { after }
}

test "nor is the line that opens the text" {
  (head, foot) = each(("cat <<'E'\n", "E\n"), ("a = r\"\"\"\n", "\"\"\"\n"))
  expect replaced(head + framed("", beside(screen_logo, bare("vv"))[1..]) + foot, "vv", "VV")
    == "a new row would break the logo"
}

type Sign = star | plus | letter | stroke | blank
type Neighbor = List<Sign> where it.size <= 7

test "a neighboring line takes strokes just if it's mostly made as the logo is" (
  signs: Neighbor,
  is_above: Bool,
) {
  neighbor = signs.map(sign => ["*", "+", "x", "|", " "][Int(sign)]).join("")
  own: List<Text> = ["*", "***", "++****+", "+**"]
  logo: List<Text> = if is_above { [neighbor] + own + [""] } else { [Text("")] + own + [neighbor] }
  taller = if is_above { "Vera" } else { "gear" }
  [before, level, after] =
    all_three(["nova", "rose", taller], word => framed("# ", beside(logo, bare(word))))

  alike = signs.count(sign => sign is :star | :plus)
  unlike = signs.count(sign => sign is :letter | :stroke)
  expect replaced(before, "nova", "rose") == level
  expect replaced(before, "nova", taller)
    == if unlike == 0 or alike > unlike { after } else { "a new row would break the logo" }
}

test "a #! line takes none, whatever the logo is made of" {
  logo: List<Text> = ["", "bin", "!/bin/s", "/sh", "sh"]
  text = "#!/bin/sh\n" + framed("# ", beside(logo, bare("nova")[..5])[1..])
  expect replaced(text, "nova", "Nova") == "a new row would break the logo"
}

test "a short line under indented lettering is no logo" {
  [before, after] =
    both([bare("ATLAS")[..5], bare("Vega")[..]], rows => framed("#      ", rows) + "# hi\n")
  expect replaced(before, "ATLAS", "Vega") == after
}

test "a logo needs a gap after it and none in it, and a foreign character" {
  logo: List<Text> = match each(0..3) {
    0 => screen_logo.map(row => "  {row}")
    1 => towers[..5] + ["=     ="]
    else => towers[..5] + ["|_____|"]
  }

  expect not has_exact(framed("# ", beside(logo, bare("ATLAS"))))
}

test "nor is code a logo, if it opens a string" {
  names = List.filled_by(6, row => "row[{row}]=\"")
  expect not has_exact(framed("", beside(names, bare("ATLAS")), ` ";`), each("a.c", "a.sh"))
}

test "nor is lettering, whether it's touched up or has text beside it" {
  left = each("# ", "| ")
  rows = captioned("AT  II", [(2, 2, "v2")])
  expect listed(framed(left, rows).replace("/ ___", "/ _x_"))
    == [`a:1:3: inexact "AT  II", 1 character off`]
  expect listed(framed(left, rows[..5] + ["Startup"])) == [`a:1:3: exact "AT  II"`]
}

test "a logo that's close to one letter isn't read as it" {
  text = framed("# ", beside(bare("o").map(row => row.replace("(_)", "(+)")), bare("ATLAS")))
  expect listed(text) == [`a:1:14: exact "ATLAS"`]
  expect listed(text.replace("___)", "_x_)")) == [`a:1:14: inexact "ATLAS", 1 character off`]
}
