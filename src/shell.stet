// Follows a shell script's quotes and commands, so that an escape is read as the one stroke that it
// prints, and new strokes can be escaped to suit the place where they go.
import ./command { Command, Role }
import ./picture { text_of }
import ./printing { Printing, escape_mark }

pub type Quoting =
  | unknown  // No quotes are followed in a file that isn't a shell script.
  | code
  | literal  // a comment, or a here-document whose end word is quoted
  | single   // '…'
  | double   // "…"
  | dollar   // $'…'
  | here_document
  | backticks  // The shell reads what's in them twice, which isn't followed.

pub fn Quoting.is_quoted(self) -> Bool { self is :single | :double | :dollar }

// `size` characters that show as `sign`. `quoting` and `printing` are in force after them.
// `follows_text` says that their word isn't the first that's printed on its row. `depth` counts
// the commands that theirs is inside.
pub data Token {
  sign: Char,
  size: Size,
  quoting: Quoting,
  printing: Printing = :verbatim,
  follows_text: Bool = false,
  role: Role = :other,
  depth: Size = 0,
}

data HereDocument {
  end_word: List<Char>,
  may_indent: Bool,
  quoting: Quoting,
  printing: Printing = :unfollowed,
}

// A command that goes on after a $(…) in it, when the parentheses are back at this depth.
data Suspended { command: Command, depth: Size }

// What's still to be closed. Quotes begin afresh inside any of these.
type Opening =
  | quote(Quoting)
  | braces(Quoting)  // ${…}, in code or in double quotes
  | parenthesis
  | arithmetic
  | case  // Its patterns end in a parenthesis that closes nothing.

// `open` has the innermost last. `documents` follow the current line, or include it. `depth` counts
// the open parentheses.
pub type Scanner {
  is_shell: Bool,
  open: List<Opening> = [],
  documents: List<HereDocument> = [],
  command: Command = Command(),
  suspended: List<Suspended> = [],
  depth: Size = 0,
  pub readonly has_given_up: Bool = false,
}

// Each line of a script has a copy of the scanner, so it gives up before it gets larger than this.
const max_nesting = 48
const max_remembered = 4096

pub fn Scanner.new(is_shell: Bool) -> Scanner { Scanner { is_shell } }

// Whether the #! line names bash, and not just a folder of that name.
pub fn names_bash(text: [u8]) -> Bool {
  command = text.cut('\n').0.strip_prefix("#!") else return false
  command.words().any(word => (word.cut_last('/').1 else word) == "bash".bytes)
}

// What's in force at the start of the next line.
pub fn Scanner.quoting(self) -> Quoting {
  if not @is_shell { return :unknown }
  @documents.first()?.quoting else @inner_quoting()
}

fn Scanner.inner_quoting(self) -> Quoting {
  if @open.last() is some(:quote(quoting) | :braces(quoting)) { quoting } else { :code }
}

// Whether the shell takes off the tabs that the next line begins with, as it does after <<-.
pub fn Scanner.strips_tabs(self) -> Bool { @documents.first()?.may_indent == true }

// How text would be printed at the start of the next line.
pub fn Scanner.printing(self) -> Printing {
  @documents.first()?.printing else @printing_in(@quoting())
}

// The same at this point of a command's line. Nothing in a comment is special.
fn Scanner.printing_in(self, quoting: Quoting) -> Printing {
  match quoting {
    :unknown | :literal => :verbatim
    :backticks => :unfollowed
    else => @command.printing()
  }
}

// Takes the next line.
pub fn Scanner.scan(edit self, line: [Char]) -> List<Token> {
  if @has_given_up { return as_code(line) }
  var quoting = @quoting(), tokens = List<Token>(), at = 0
  if @documents.first() is some(document) and document.ends_at(line) {
    _ = @documents.remove(0)
    return as_code(line)
  }

  in_document = copy @documents.first()?.printing
  while at < line.size {
    outer = copy @open.last()
    token = unescaped(line[at..], quoting)
      else Token { sign: line[at], size: 1, quoting: @after(line, at, quoting) }
    @follow_command(line, at, token, quoting, outer)
    how = in_document else @printing_in(token.quoting)
    tokens.push(Token {
      ..token,
      printing: how,
      follows_text: @command.follows_text(),
      role: @command.role(),
      depth: @suspended.size,
    })

    at += token.size
    quoting = token.quoting
  }

  match quoting {
    :code if @open.last() == :braces(:code) => @command.break_word()
    :code => if is_escaped(line, line.size) { @command.continue_line() } else { @end_command() }
    :single | :double | :dollar | :backticks => @command.break_word()
    :unknown | :literal | :here_document => {}
  }

  if @is_too_large() { self = Scanner { is_shell: true, has_given_up: true } }
  if not tokens.any(token => token.printing.has_escapes()) { return tokens }
  var printed = List<Token>()
  for run in tokens.chunks_by(token => (token.quoting, token.printing)) {
    printed.append(as_printed(run))
  }

  printed
}

fn as_code(line: [Char]) -> List<Token> {
  line.map(sign => Token { sign, size: 1, quoting: :code })
}

fn Scanner.is_too_large(self) -> Bool {
  remembered = @command.size()
    + @suspended.sum(outer => outer.command.size())
    + @documents.sum(document => document.end_word.size)
  @open.size + @documents.size + @suspended.size > max_nesting or remembered > max_remembered
}

// Joins the tokens that print as one stroke. They all have the same quoting and printing.
fn as_printed(run: [Token]) -> List<Token> {
  (quoting, how) = (run[0].quoting, run[0].printing)
  if not quoting.is_quoted() or not how.has_escapes() { return copy run }

  // The shell has dealt with its own escapes in $'…' before the command sees them.
  var signs = run.map(token => token.sign)
  for at, token in run {
    if quoting == :dollar and token.size == 1 and how.begins_escape(signs[at..]) {
      signs[at] = escape_mark
    }
  }

  var printed = List<Token>(), at = 0
  while at < run.size {
    (sign, count) = how.first_sign(signs[at..])
    printed.push(Token { ..run[at], sign, size: run[at..at + count].sum(token => token.size) })
    at += count
  }

  printed
}

// Passes the token at `at` on to the command. `quoting` and `outer` were in force before it.
fn Scanner.follow_command(
  edit self,
  line: [Char],
  at: Int,
  token: Token,
  quoting: Quoting,
  outer: Opening?,
) {
  match (quoting, token.quoting) {
    (:unknown | :literal | :here_document, _) => {}
    (:code, :literal) => @end_command()
    (:code, :code) if outer == :braces(:code) and @open.last() == outer => @command.add(token.sign)
    (:code, :code) if outer == :case and token.sign == ')' => @end_command()
    (:code, :code) => @follow_code(line, at)
    (:code, _) | (_, :code) => if token.sign is '(' | ')' {
      @follow_code(line, at)
    } else {
      @command.begin_word()
    }
    else => @command.add(token.sign)
  }
}

// Takes a character outside quotes.
fn Scanner.follow_code(edit self, line: [Char], at: Int) {
  (sign, previous) = (line[at], line.get(at - 1) else ' ')
  match sign {
    '\\' => if at + 1 < line.size { @command.begin_word() }
    _ if is_escaped(line, at) => @command.add(sign)
    ' ' | '\t' => @command.end_word()
    '<' | '>' => @command.redirect()
    '&' | '|' if previous is '<' | '>' => {}
    '&' if line.get(at + 1) == '>' => @command.end_word()
    '|' if line.get(at + 1) != '|' => @command = Command()  // Its output is passed on.
    ';' | '&' | '|' => @end_command()
    '(' => {
      if previous == '>' { @command.document = none }  // So it is to >(…).
      if previous is '$' | '<' | '>' {
        @suspended.push(Suspended { command: @command, depth: @depth })
      }

      @depth += 1
      @command = Command()
    }
    ')' => {
      if @depth > 0 { @depth -= 1 }  // A case's pattern has no opening one.
      @end_command()
      if @suspended.last()?.depth == @depth and @suspended.pop() is some(outer) {
        @command = outer.command
      }
    }
    else => @command.add(sign)
  }
}

// Ends a command that doesn't write to a pipe. In a $(…), its output is still passed on.
fn Scanner.end_command(edit self) {
  at = @command.finish() else return
  if @suspended.is_empty() and at < @documents.size { @documents[at].printing = :verbatim }
}

fn HereDocument.ends_at(self, line: [Char]) -> Bool {
  tabs = if @may_indent { line.find_where(sign => sign != '\t') else line.size } else { 0 }
  line[tabs..] == @end_word
}

// Returns what's in force after the character at `at`.
fn Scanner.after(edit self, line: [Char], at: Int, quoting: Quoting) -> Quoting {
  if quoting is :unknown | :literal | :here_document { return quoting }
  (sign, previous, inner) = (line[at], line.get(at - 1) else ' ', copy @open.last())
  follows_dollar = previous == '$' and not is_escaped(line, at - 1)
  match (quoting, sign) {
    (:single | :dollar, _) => if sign == '\'' { _ = @open.pop() }
    (:code | :backticks, _) if sign == '\\' or is_escaped(line, at) => {}
    (:backticks, _) => if sign == '`' { _ = @open.pop() }
    (_, '`') => @open.push(:quote(:backticks))
    (_, '{') if follows_dollar => @open.push(:braces(quoting))
    (_, '}') if inner is some(:braces(_)) => _ = @open.pop()
    (_, '(') if follows_dollar => @open.push(:parenthesis)
    (_, '"') if inner == :quote(:double) => _ = @open.pop()
    (:double, '"') if previous == '\'' and line.get(at + 1) == '\'' => {}  // as in "${a#'"'}"
    (_, '"') => @open.push(:quote(:double))
    (:code, '\'') => @open.push(:quote(if follows_dollar { :dollar } else { :single }))
    _ if quoting == :double or inner == :braces(:code) => {}
    (_, '#') if previous is ' ' | '\t' | ';' | '&' | '|' | '(' => if at == 0
        or not is_escaped(line, at - 1) {
      return :literal
    }
    else => @follow_syntax(line, at)
  }

  @inner_quoting()
}

// Takes a character between words, or in an unquoted one. Parentheses and cases matter only inside
// a $(…), to find its end.
fn Scanner.follow_syntax(edit self, line: [Char], at: Int) {
  (previous, inner) = (line.get(at - 1) else ' ', copy @open.last())
  match line[at] {
    '(' if previous == '(' or inner == :arithmetic => @open.push(:arithmetic)
    '<' if previous != '<' and inner != :arithmetic => if here_document(line[at..]) is some(next) {
      @command.document = @documents.size
      @documents.push(next)
    }
    _ if inner is none => {}
    '(' => @open.push(:parenthesis)
    ')' if inner != :case => _ = @open.pop()
    'c' if is_keyword("case", line, at) => @open.push(:case)
    'e' if inner == :case and is_keyword("esac", line, at) => _ = @open.pop()
    else => {}
  }
}

// Returns the size of the $(…), ${…} or `…` that the text begins with, or else all of its size.
pub fn expansion_size(text: [Char]) -> Size {
  var scanner = Scanner { is_shell: true, open: [:quote(:double)] }, quoting = Quoting.double
  for at in 0..text.size {
    quoting = scanner.after(text, at, quoting)
    if at > 0 and scanner.open.size == 1 { return at + 1 }
  }

  text.size
}

// Whether the word is at `at`, where a command may begin.
fn is_keyword(word: Str, line: [Char], at: Int) -> Bool {
  if text_of(line[at..].first_items(word.size)) != word { return false }
  if not ends_word(line.get(at + word.size) else ' ') { return false }
  end = line[..at].find_last_where(sign => sign is not ' ' | '\t') else return true
  if ends_word(line[end]) { return line[end] is not '<' | '>' }

  start = (line[..end].find_last_where(sign => ends_word(sign)) else -1) + 1
  end + 1 < at and text_of(line[start..end + 1]) is "do" | "then" | "else" | "\{" | "!"
}

fn ends_word(sign: Char) -> Bool { " \t;&|<>()".chars.has(sign) }

fn is_escaped(line: [Char], at: Int) -> Bool {
  (at - 1 - (line[..at].find_last_where(sign => sign != '\\') else -1)) % 2 == 1
}

// Returns the here-document that the text begins by announcing, as with <<EOF or <<-'THE END'.
fn here_document(text: [Char]) -> HereDocument? {
  if text.get(1) != '<' { return none }
  may_indent = text.get(2) == '-'
  rest = text[if may_indent { 3 } else { 2 }..]
  start = try rest.find_where(sign => sign is not ' ' | '\t')
  if ends_word(rest[start]) { return none }

  (end_word, is_quoted) = unquoted_word(rest[start..])
  HereDocument { end_word, may_indent, quoting: if is_quoted { :literal } else { :here_document } }
}

// Returns the word that the text begins with, without its quotes, and whether it had any.
pub fn unquoted_word(text: [Char]) -> (List<Char>, Bool) {
  var word = List<Char>(), is_quoted = false, quote: Char? = none
  for sign in text {
    if quote is none and ends_word(sign) { break }
    if quote is none and sign is '\'' | '"' | '\\' {
      quote = sign
      is_quoted = true
    } else if quote == '\\' {
      word.push(sign)
      quote = none
    } else if quote == sign {
      quote = none
    } else {
      word.push(sign)
    }
  }

  (word, is_quoted)
}

// The characters that lose their meaning after a backslash.
table escapable(quoting: Quoting) -> Str {
  :double        => "\\`$\""
  :here_document => "\\`$"
  :dollar        => "\\'"
  :unknown or :code or :literal or :single or :backticks => ""
}

// Returns the escape that `rest` begins with, if any.
fn unescaped(rest: [Char], quoting: Quoting) -> Token? {
  match rest {
    ['\\', sign, ..] if escapable(quoting).chars.has(sign) => Token { sign, size: 2, quoting }
    ['\'', '\\', '\'', '\'', ..] if quoting == :single => Token { sign: '\'', size: 4, quoting }
    ['\'', '"', '\'', '"', '\'', ..] if quoting == :single => Token { sign: '\'', size: 5, quoting }
    else => none
  }
}

// Returns how to write strokes that come before `after`, or at the end of their line. `is_first`
// says that they come right after the marks.
pub fn written(
  strokes: [Char],
  is_first: Bool,
  after: Char?,
  quoting: Quoting,
  how: Printing,
) -> Text {
  var text = ""
  for at, stroke in strokes {
    // Rows with doubled backslashes don't line up anyway, so none of those is left bare.
    next: Char? = if how.has_escapes() { none } else { strokes.get(at + 1) else after }
    for sign in how.escaped(stroke, is_first and at == 0) { text.add(escaped(sign, next, quoting)) }
  }

  text
}

// Returns how to quote a stroke that comes before `next`.
fn escaped(stroke: Char, next: Char?, quoting: Quoting) -> Text {
  if quoting == :single and stroke == '\'' { return `'\''` }
  special = escapable(quoting)

  // A backslash that escapes nothing is left bare, so that the rows still line up in the script.
  is_idle =
    stroke == '\\' and quoting != :dollar and next is some(sign) and not special.chars.has(sign)
  if special.chars.has(stroke) and not is_idle { "\\{stroke}" } else { "{stroke}" }
}
