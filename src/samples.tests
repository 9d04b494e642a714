// Fonts and banners for the tests.
import ./drawing { draw }
import ./font { Font }

// Returns a font file with these drawings, whose rows are separated by "@". It has no other
// letters.
pub fn font_file(layout: Int, drawings: [(Char, Str)]) -> Text {
  height = drawings[0].1.count("@") + 1
  var file = "flf2a$ {height} {height} 20 0 1 0 {layout}\nA comment\n"
  for letter in List.filled_by(95, at => Char(u8(32 + at))) + "ÄÖÜäöüß".char_list() {
    drawing = drawings.first_where(each_one => each_one.0 == letter)?.1 else "@".repeat(height - 1)
    file.add(drawing.replace("@", "@\n") + "@@\n")
  }

  file
}

pub fn font_of(layout: Int, drawings: [(Char, Str)]) -> Font {
  font.parse(font_file(layout, drawings)) catch _ { panic("a sample font is well formed") }
}

pub const outline_file: [u8] = embed "../examples/outline.flf"

pub fn outline() -> Font {
  font.parse(outline_file) catch _ { panic("the example is well formed") }
}

// A few letters in the shapes of FIGlet's usual font, whose banners are well known.
pub fn classic_file() -> Text {
  font_file(143, [
    (' ', ` $@ $@ $@ $@ $@ $`),
    ('H', `  _   _ @ | | | |@ | |_| |@ |  _  |@ |_| |_|@        `),
    ('W', ` __        __@ \ \      / /@  \ \ /\ / / @   \ V  V /  @    \_/\_/   @             `),
    ('d', "      _ @   __| |@  / _` |@ | (_| |@  \\__,_|@        "),
    ('e', `       @   ___ @  / _ \@ |  __/@  \___|@       `),
    ('l', `  _ @ | |@ | |@ | |@ |_|@    `),
    ('o', `        @   ___  @  / _ \ @ | (_) |@  \___/ @        `),
    ('r', `       @  _ __ @ | '__|@ | |   @ |_|   @       `),
    ('y', `        @  _   _ @ | | | |@ | |_| |@  \__, |@  |___/ `),
  ])
}

pub fn classic() -> Font {
  font.parse(classic_file()) catch _ { panic("it's well formed") }
}

// Enough letters in those shapes for TITLE, which has no backslash, ATLAS and VEGA, which have one
// at a row's end, Astro, which has two side by side, vv, whose top row is blank, Vega, which has a
// tail, and MERCURY, which is wide. It has any `more` too.
pub fn models_file(more: [(Char, Str)] = []) -> Text {
  usual: List<(Char, Str)> = [
    (' ', ` $@ $@ $@ $@ $@ $`),
    ('A', `    _    @   / \   @  / _ \  @ / ___ \ @/_/   \_\@         `),
    ('C', `  ____ @ / ___|@| |    @| |___ @ \____|@       `),
    ('E', ` _____ @| ____|@|  _|  @| |___ @|_____|@       `),
    ('G', `  ____ @ / ___|@| |  _ @| |_| |@ \____|@       `),
    ('I', ` ___ @|_ _|@ | | @ | | @|___|@     `),
    ('L', ` _     @| |    @| |    @| |___ @|_____|@       `),
    ('M', ` __  __ @|  \/  |@| |\/| |@| |  | |@|_|  |_|@        `),
    ('N', ` _   _ @| \ | |@|  \| |@| |\  |@|_| \_|@       `),
    ('R', ` ____  @|  _ \ @| |_) |@|  _ < @|_| \_\@       `),
    ('S', ` ____  @/ ___| @\___ \ @ ___) |@|____/ @       `),
    ('T', ` _____ @|_   _|@  | |  @  | |  @  |_|  @       `),
    ('U', ` _   _ @| | | |@| | | |@| |_| |@ \___/ @       `),
    ('V', `__     __@\ \   / /@ \ \ / / @  \ V /  @   \_/   @         `),
    ('Y', `__   __@\ \ / /@ \ V / @  | |  @  |_|  @       `),
    ('a', "       @  __ _ @ / _` |@| (_| |@ \\__,_|@       "),
    ('e', `      @  ___ @ / _ \@|  __/@ \___|@      `),
    ('g', "       @  __ _ @ / _` |@| (_| |@ \\__, |@ |___/ "),
    ('n', `       @ _ __  @| '_ \ @| | | |@|_| |_|@       `),
    ('o', `       @  ___  @ / _ \ @| (_) |@ \___/ @       `),
    ('r', `      @ _ __ @| '__|@| |   @|_|   @      `),
    ('s', `     @ ___ @/ __|@\__ \@|___/@     `),
    ('t', ` _   @| |_ @| __|@| |_ @ \__|@     `),
    ('v', `       @__   __@\ \ / /@ \ V / @  \_/  @       `),
  ]

  font_file(24463, usual + more)
}

pub fn models() -> Font {
  font.parse(models_file()) catch _ { panic("it's well formed") }
}

// A font whose strokes are also a comment mark, and whose I is just a column of them.
pub fn hashes() -> Font {
  font_of(0, [
    (' ', "$$@$$@$$@$$"),
    ('I', "# @# @# @  "),
    ('C', "### @#   @### @    "),
    ('H', "# # @### @# # @    "),
    ('T', "### @ #  @ #  @    "),
    ('O', "### @# # @### @    "),
    ('Q', "### @# # @### @  # "),
  ])
}

// Returns a banner's rows, which are all as wide as the widest.
pub fn rows_of(lettering: Font, wording: Str) -> List<Text> {
  banner = draw(lettering, wording) catch _ { panic("the font has these letters") }
  banner.text().lines().map(row => row.pad_end(banner.width()))
}

pub fn classic_rows(wording: Str) -> List<Text> { rows_of(classic(), wording) }

// Returns a line for each row, between these marks.
pub fn framed(left: Str, rows: [Text], right: Str = "") -> Text {
  rows.map(row => "{left}{row}{right}".trim_end() + "\n").join("")
}

pub fn in_comment(rows: [Text]) -> Text { "#!/bin/sh\n" + framed("# ", rows) }

// Returns a banner in the outline font, as a comment.
pub fn commented(wording: Str) -> Text { framed("# ", rows_of(outline(), wording)) }

// Makes two samples in the same way, such as a file before and after a replacement.
pub fn both<T, R>(choices: [T; 2], make: fn(T) -> R) -> [R; 2] {
  [make(choices[0]), make(choices[1])]
}

pub fn all_three<T, R>(choices: [T; 3], make: fn(T) -> R) -> [R; 3] {
  [make(choices[0]), make(choices[1]), make(choices[2])]
}

// Returns the wordings in the order in which they're to be shown. It's the tests' own model.
pub fn in_shown_order(wordings: [Text]) -> List<Text> {
  wordings.sorted_by(wording => {
    kinds = wording.chars.map(letter => kind_of(letter)).join("")
    (kinds.count("a1") + kinds.count("1a"), wording.char_count(), wording.char_list())
  })
}

table kind_of(letter: Char) -> Str {
  '0'..='9'                     => "1"
  'a'..='z' or 'A'..='Z' or 'Ö' => "a"
  else                          => "."
}
