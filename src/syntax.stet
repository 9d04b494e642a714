// Tells a caption's text from the code in it: its variables, commands, escapes and conversions.
import unicode
import ./captions { Swap }
import ./colors
import ./hazards { Special }
import ./place { Place }
import ./printing { Printing, conversion_mark, escape_mark }
import ./script { Script, inner_start }
import ./shell { Quoting }
import ./strings { opens_string }

// These stand for a sign that means nothing where it is, and for code that may print anything.
const inert: Char = '\u{fdd2}'
const unknown: Char = '\u{fdd3}'

// A caption's `signs`, and the same as `code`, where only those that mean something look special.
// `escapes` is a way that it may be printed, whose escapes its line doesn't mark. `special` is for
// a string or a command of some other language, and `quotes` has those that its mark opens it with.
pub type Syntax {
  signs: List<Char>,
  code: List<Char> = [],
  tabs: List<Bool> = [],
  quoting: Quoting,
  escapes: Printing,
  special: Special,
  quotes: List<Char>,
}

// What a caption prints, and where each of those signs is written in it.
pub data Printed { signs: List<Char> = [], columns: List<Size> = [] }

// The banner has to have a caption on this row of the font.
pub fn Syntax.new(script: Script, place: Place, row: Int) -> Syntax {
  (line, caption) = (script.lines[place.line_of(row)], captions.on_row(script.lines, place, row))
  left = place.frame_of(place.line_of(row)).left
  start = left + caption.column
  (quoting, how) = script.in_force_at(line, start)
  is_in_doubt = how == :unfollowed or (how == :plain_echo and not shell.names_bash(script.contents))
  escapes = if is_in_doubt { how } else { Printing.verbatim }

  cells = script.cells(line)
  var syntax = Syntax {
    signs: caption.signs,
    quoting,
    escapes,
    special: hazards.special_at(script, place),
    quotes: line.signs[inner_start(line, cells[..left])..left].filter(sign => opens_string(sign)),
  }

  for at, cell in cells[start..][..caption.signs.size] {
    size = (cells.get(start + at + 1)?.at else line.end) - cell.at

    // A color code counts after any plain echo, as it does at a row's ends.
    is_color =
      how == :plain_echo and cell.sign == '\\' and colors.end_at(caption.signs, at) is not none
    syntax.code.push(syntax.meaning(at, is_escaped: size > 1, is_color))
    syntax.tabs.push(script.contents[cell.at] == '\t')
  }

  syntax
}

fn Syntax.meaning(self, at: Size, is_escaped: Bool, is_color: Bool) -> Char {
  is_live = (@quoting is :double | :here_document and not is_escaped)
    or @special.signs.chars.has(@signs[at])
  may_escape = is_live or @escapes != :verbatim or (@quoting == :dollar and not is_escaped)
  match @signs[at] {
    '\\' | '"' if @code.last() == escape_mark or @code.last() == '\\' => inert
    '\\' if is_color => escape_mark
    '\\' if may_escape => if @is_escape(@signs.get(at + 1) else ' ') { escape_mark } else { '\\' }
    '\\' | '$' | '`' | '"' | '\'' if not is_live => inert
    else => @signs[at]
  }
}

// Whether a backslash begins an escape with this sign.
fn Syntax.is_escape(self, next: Char) -> Bool {
  @escapes.begins_escape(['\\', next])
    or (@quoting == :dollar and Printing.unfollowed.begins_escape(['\\', next]))
    or (@special.has_escapes and hazards.combines('\\', next))
}

// Returns a sign of the new word that could be taken for code, however it's escaped.
pub fn Syntax.risk_in(self, swap: Swap) -> Char? {
  for sign in swap.word {
    if @special.signs.chars.has(sign)
        or (sign == '\\' and @escapes != :verbatim)
        or (sign == '%' and @escapes == :unfollowed) {
      return sign
    }
  }

  // A bare backslash may take the word's first sign, or the backslash that it's written with.
  (before, first) = (@code[..swap.start], swap.word[0])
  if before.last() == '\\' and (@is_escape(first) or opens_string(first) or first is '\\' | '$') {
    return first
  }

  // If the old word seems to run on too, as in $1ATLAS, what comes before it is complete.
  runs_on = hazards.runs_on(before, first, :double, :verbatim)
    and not hazards.runs_on(before, @signs[swap.start], :double, :verbatim)
  if runs_on { first } else { none }
}

// Colors and plain variables are taken to print nothing. Other code and tabs part words.
pub fn Syntax.printed(self) -> Printed {
  var printed = Printed {}, at: Size = 0
  while at < @code.size {
    guessed = @guessed_size(@code[at..])
    may_be_color = guessed is none and (@code[at] is '$' | '\u{1b}' or @code[at] == escape_mark)
    if may_be_color and colors.end_at(@code, at) is some(end) {
      at = end
      continue
    }

    size = guessed else code_size(@code[at..])
    printed.signs.push(if size is none and not @tabs[at] { @signs[at] } else { unknown })
    printed.columns.push(at)
    at += size else 1
  }

  printed
}

// Returns the size of the code that the text begins with. What isn't closed takes all the rest.
fn code_size(text: [Char]) -> Size? {
  match text {
    ['$', '(' | '{', ..] | ['`', ..] => shell.expansion_size(text)
    ['$', '[', ..] => through(text, sign => sign == ']')
    ['$', '-' | '#' | '?' | '*' | '@' | '!', ..] => 2
    [sign, _, ..] if sign == escape_mark or sign == '\u{1b}' => escape_size(text)
    [sign, ..] if sign == conversion_mark => through(text, next => unicode.is_letter(next))
    else => none
  }
}

// The same as `code_size`, for what other languages may have in a string, or put between two.
fn Syntax.guessed_size(self, text: [Char]) -> Size? {
  if @special.signs.is_empty() { return none }
  match text {
    [quote, ..] if @quotes.has(quote) => through(text, sign => sign == quote)
    ['{', ..] => through(text, sign => sign == '}')
    ['%' | '\\', '(', ..] => through(text, sign => sign == ')')
    ['$' | '%' | '!', next, ..] if colors.is_in_name(next) => {
      end = 1 + (text[1..].find_where(sign => not is_in_variable(sign)) else (text.size - 1))
      if text[0] != '$' and text.get(end) == text[0] { end + 1 } else { end }
    }
    else => none
  }
}

// A variable may have parts, as in $env:HOME, $a->b[c] or %PATH:a=b%.
fn is_in_variable(sign: Char) -> Bool { colors.is_in_name(sign) or ":=->[]".chars.has(sign) }

// Returns the size of the escape that the text begins with. It has to have a second sign.
pub fn escape_size(text: [Char]) -> Size {
  // A terminal's command, such as one that moves the cursor, ends at a letter.
  if colors.after_escape_sign(text, 0) is some(end) and text.get(end) == '[' {
    return end + through(text[end..], sign => unicode.is_letter(sign))
  }

  (radix, most) = match text[1] {
    '0' => (8, 3)
    '1'..='7' => (8, 2)
    'x' => (16, 2)
    'u' => (16, 4)
    'U' => (16, 8)
    '$' => return 1  // An outer shell may expand it before the backslash counts.
    else => return 2
  }

  digits = text[2..].first_items(most)
  2 + (digits.find_where(sign => sign.to_digit(radix) is none) else digits.size)
}

// Returns the size of the text up to and with the first sign that closes it, after its own first.
fn through(text: [Char], closes: fn(Char) -> Bool) -> Size {
  if text[1..].find_where(closes) is some(at) { at + 2 } else { text.size }
}
