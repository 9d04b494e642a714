// Tells the parts of a mark that take no room on the screen. A variable is taken to hold a color.
import ./picture { text_of }
import ./printing { escape_mark }

// The ways to write the escape character, after a backslash.
const escape_names: List<Text> = ["033", "33", "e", "E", "x1b", "x1B", "u001b", "u001B"]

const reset_names: List<Text> = ["reset", "nc", "normal"]

// A variable or a color code in the columns `start..end`. It's at `column` if colors take no room.
pub data Color { start: Size, end: Size, column: Size }

pub fn Color.text_in(self, signs: [Char]) -> Text { text_of(signs[@start..@end]) }

pub fn Color.is_code_in(self, signs: [Char]) -> Bool {
  signs[@start] != '$' or has_at("$(tput ", signs, @start)
}

// Returns its name, unless it's a color code.
pub fn Color.variable_in(self, signs: [Char]) -> Text? {
  if @is_code_in(signs) { none } else { copy name_of(@text_in(signs)) }
}

// Whether a variable has one of the usual names for turning colors off.
pub fn is_reset(variable: Str) -> Bool { reset_names.has(name_of(variable).lower_ascii()) }

fn name_of(variable: Str) -> Str { variable.trim_chars(ascii_set(`${}`)) }

// Returns the end of the variable or the color code that begins at `at`.
pub fn end_at(signs: [Char], at: Int) -> Int? {
  if signs[at] != '$' and signs.get(at + 1) == 'n' { none } else { hidden_end(signs, at) }
}

// Returns the mark without its variables, its color codes and any \n.
pub fn shown(mark: [Char]) -> List<Char> {
  var kept = List<Char>(), at = 0
  while at < mark.size {
    if hidden_end(mark, at) is some(end) {
      at = end
    } else {
      kept.push(mark[at])
      at += 1
    }
  }

  kept
}

// Returns the end of the variable, the color code or the \n that begins at `at`.
fn hidden_end(mark: [Char], at: Int) -> Int? {
  match mark[at..] {
    ['$', '{', ..] => closed_by("}", mark, skip(mark, at + 2, "[]:-"))
    ['$', '(', ..] if has_at("tput ", mark, at + 2) => closed_by(")", mark, skip(mark, at + 2, " "))
    ['$', '(', ..] => closed_by(")", mark, skip(mark, at + 2, ""))
    ['$', '0'..='9', ..] => at + 2
    ['$', sign, ..] if is_in_name(sign) => skip(mark, at + 1, "")
    [sign, 'n', ..] if is_backslash(sign) => at + 2
    else => color_end(mark, try after_escape_sign(mark, at))
  }
}

// Returns the end of the escape character that begins at `at`, however it's written.
pub fn after_escape_sign(mark: [Char], at: Int) -> Int? {
  if mark[at] == '\u{1b}' { return at + 1 }
  if not is_backslash(mark[at]) { return none }
  name = try escape_names.first_where(name => has_at(name, mark, at + 1))
  at + 1 + name.size
}

fn is_backslash(sign: Char) -> Bool { sign == '\\' or sign == escape_mark }

// `at` is just after an escape character.
fn color_end(mark: [Char], at: Int) -> Int? {
  if mark.get(at) != '[' { return none }
  digits = try mark[at + 1..].find_where(sign => sign is not '0'..='9' | ';')
  closed_by("mK", mark, at + 1 + digits)
}

fn closed_by(closers: Str, mark: [Char], at: Int) -> Int? {
  if closers.chars.has(try mark.get(at)) { at + 1 } else { none }
}

// Passes over a name, which may also have these other signs in it.
fn skip(mark: [Char], at: Int, others: Str) -> Int {
  rest = mark[at..]
  at + (rest.find_where(sign => not is_in_name(sign) and not others.chars.has(sign)) else rest.size)
}

fn has_at(text: Str, mark: [Char], at: Int) -> Bool {
  text_of(mark[at..].first_items(text.size)) == text
}

pub fn is_in_name(sign: Char) -> Bool { sign is 'a'..='z' | 'A'..='Z' | '0'..='9' | '_' }
