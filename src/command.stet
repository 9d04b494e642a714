// Follows the words of one shell command, far enough to tell how the current word is printed.
import ./colors
import ./printing { Printing }

// What the current word may be.
type Stage =
  | name  // All before echo or printf is passed over, such as `then`, `sudo` or `LC_ALL=C`.
  | echo_option(Printing)
  | echo_text(Printing)
  | printf_format
  | printf_variable  // after -v
  | printf_argument(conversion: Size)

// `word` is the current word so far, without its quotes, or none between words. `is_target` says
// that it belongs to a redirection. `conversions` has one for each argument that the format takes.
// `document` says which of the line's here-documents is the command's input. `is_indented` says
// that the format prints something before its first conversion, on the same row.
pub type Command {
  stage: Stage = :name,
  word: Text? = none,
  is_target: Bool = false,
  conversions: List<Printing> = [],
  is_indented: Bool = false,
  is_cat: Bool = false,
  pub document: Size? = none,
}

pub fn Command.new() -> Command { Command {} }

pub fn Command.printing(self) -> Printing {
  if @is_target { return :unfollowed }
  match @stage {
    :name | :printf_variable => :unfollowed
    :echo_option(how) | :echo_text(how) => how
    :printf_format => :format
    :printf_argument(at) => if @conversions.is_empty() { :verbatim } else { @conversions[at] }
  }
}

// What the latest sign is to printf. A `gap` is between its words, or in a redirection.
pub type Role = other | gap | format | argument

pub fn Command.role(self) -> Role {
  is_in_word = @word is not none and not @is_target
  match @stage {
    :name | :echo_option(_) | :echo_text(_) => :other
    :printf_format if is_in_word => :format
    :printf_argument(_) if is_in_word => :argument
    :printf_format | :printf_variable | :printf_argument(_) => :gap
  }
}

// Whether the command prints something before the current word, on the same row.
pub fn Command.follows_text(self) -> Bool { @is_indented or @stage is :echo_text(_) }

// How many characters and conversions it remembers.
pub fn Command.size(self) -> Int { (@word?.size else 0) + @conversions.size }

// Quotes make a word, even if there's nothing in them.
pub fn Command.begin_word(edit self) {
  if @word is none { @word = "" }
}

pub fn Command.add(edit self, sign: Char) {
  if edit @word is some(word) { word.push_char(sign) } else { @word = "{sign}" }
}

// Takes a < or a >. A number just before it names a stream, and isn't an argument.
pub fn Command.redirect(edit self) {
  if @word?.to_u64() is not none and not @is_target { @word = none }
  @end_word()
  @is_target = true
}

// Takes a line's end inside quotes. The word so far is forgotten, so that the state doesn't depend
// on a banner's strokes. With a line feed in it, it's no name or option anyway.
pub fn Command.break_word(edit self) {
  if @printing() == :format and @word is some(word) { @conversions.append(conversions_in(word)) }
  @word = "\n"
}

// Takes a line's end after a backslash. Only a word that may be a name or an option is remembered.
pub fn Command.continue_line(edit self) {
  word = @word else return
  matters =
    name_in(word) is "cat" | "echo" | "printf" or is_echo_option(word) or word is "--" | "-v"
  if not matters { @break_word() }
}

pub fn Command.end_word(edit self) {
  word = @word.take() else return
  if replace(edit @is_target, false) { return }
  match @stage {
    :name if name_in(word) == "cat" => @is_cat = true
    :name => @stage = stage_after_name(word)
    :echo_option(how) => @stage = stage_after_echo_option(word, how)
    :echo_text(_) => {}
    :printf_format if word == "--" => {}
    :printf_format if word == "-v" => @stage = :printf_variable
    :printf_format => {
      @conversions.append(conversions_in(word))
      @is_indented = indents(word)
      @stage = :printf_argument(0)
    }
    :printf_variable => @stage = :printf_format

    // The format is used again for as long as there are arguments.
    :printf_argument(at) =>
      @stage = :printf_argument(if at + 1 < @conversions.size { at + 1 } else { 0 })
  }
}

// Takes the command's end, and returns its here-document if cat writes that out as it is.
pub fn Command.finish(edit self) -> Size? {
  @end_word()
  ended = replace(edit self, Command())
  if ended.is_cat { ended.document } else { none }
}

// Returns the command that a word may name, without its folder. An assignment names none.
fn name_in(word: Str) -> Str {
  if word.has('=') { "" } else { word.cut_last('/').1 else word }
}

fn stage_after_name(word: Str) -> Stage {
  match name_in(word) {
    "echo" => :echo_option(:plain_echo)
    "printf" => :printf_format
    else => :name
  }
}

pub fn is_echo_option(word: Str) -> Bool {
  letters = word.strip_prefix("-") else return false
  not letters.is_empty() and letters.chars.all(letter => letter is 'n' | 'e' | 'E')
}

fn stage_after_echo_option(word: Str, how: Printing) -> Stage {
  if not is_echo_option(word) { return :echo_text(how) }
  match word.bytes.last_where(letter => letter != 'n') {
    some('e') => :echo_option(:escapes)
    some('E') => :echo_option(:plain_echo)
    else => :echo_option(how)
  }
}

fn indents(format: Str) -> Bool {
  if conversions_in(format).is_empty() { return false }
  lead = format.cut('%').0.replace(`\n`, "\n")
  not colors.shown((lead.cut_last('\n').1 else lead).char_list()).is_empty()
}

// What may come between a percent sign and its conversion's letter.
const modifiers = ascii_set("-+ #'.*0123456789")

// Returns how a format prints each argument that it takes. A star takes one for a width.
fn conversions_in(format: [u8]) -> List<Printing> {
  var found = List<Printing>(), is_open = false
  for byte in format {
    if byte == '%' {
      is_open = not is_open
    } else if is_open and modifiers.has(byte) {
      if byte == '*' { found.push(:verbatim) }
    } else if is_open {
      found.push(if byte == 'b' { :escapes } else { :verbatim })
      is_open = false
    }
  }

  found
}
