// Tells a << that opens a here-document from a shift, outside a shell's own code. Either of two
// rules is enough, and each covers files that the other doesn't:
// - Its word is in capitals, as in <<EOF. Then it ends at a line that begins with that word, such
//   as PHP's `EOT;`, or else goes on to the end of the text.
// - A later line is just its word, however that's spelled.
import ./colors { is_in_name }
import ./frame { is_quote }
import ./picture { text_of }
import ./script { Line }
import ./shell
import ./strings

// The last line of a text that's passed on may have the shell's closing quote.
const around_end_word = ascii_set(" \t\r'\"")

// C++ often prints these with <<, and has them on lines of their own.
const brackets = ascii_set(`{}[](),;`)

// Every line of a here-document has a copy of its end word, so only this much is compared.
const max_end_word = 32

// Returns the word after the << at `at`, if it's in capitals and isn't quoted.
pub fn capitals_at(line: [Char], at: Int) -> List<Char>? {
  if line.get(at - 1) is some('0'..='9' | 'A'..='Z' | ')') { return none }  // It's a shift.
  start = if line.get(at + 2) is some('-' | '~' | ' ') { at + 3 } else { at + 2 }
  rest = line[start..].first_items(max_end_word)
  size = rest.find_where(sign => sign is not 'A'..='Z' | '_') else rest.size

  // With a blank before it, it's a shift too, unless the command is cat.
  is_shift =
    line.get(at + 2) == ' ' and not text_of(line.first_items(max_end_word)).contains("cat ")
  if size == 0 or is_shift { none } else { copy rest[..size] }
}

pub fn begins_with_word(line: [Char], word: [Char]) -> Bool {
  indent = line.find_where(sign => sign != ' ') else 0
  line[indent..].first_items(word.size) == word
}

// Follows the second rule. `end` is where the last line that's awaited begins in the file. `starts`
// says where the lines that have each text begin, and is worked out when it's first needed.
pub type EndLines { text: [u8], end: Size? = none, starts: Map<List<u8>, List<Size>> = Map() }

pub fn EndLines.new(text: [u8]) -> EndLines { EndLines { text } }

// Whether the line that begins here comes before the end word of an open here-document.
pub fn EndLines.is_awaited_at(self, start: Size) -> Bool { @end is some(end) and start < end }

// Takes the end of the text that a shell script passes on.
pub fn EndLines.close(edit self) { @end = none }

// Takes the next line, from this column on. Those that it opens follow one another.
pub fn EndLines.scan(edit self, line: Line, column: Int) {
  signs = line.signs[column..]
  var above = line.start
  for at in after_each_opener(signs) {
    for word in possible_words(signs[at..]) {
      bytes = line.encoding.encode(text_of(word)) else continue
      above = @next_line(bytes, above) else continue
      @end = max(above, @end else above)
      break
    }
  }
}

// Returns the column after each << that's outside a line's comment and its short strings.
fn after_each_opener(line: [Char]) -> List<Int> {
  var found = List<Int>(), next = 0
  if not line.has('<') { return found }
  while strings.next_opener(line, next) is some(at) {
    next = at + 1
    if line[at] == '<' { found.push(at + 2) }
    if is_quote(line[at]) {
      next = strings.end_of_string(line, next, line[at], 1) else next
    }
  }

  if found.is_empty() or strings.is_remark(line) { [] } else { found }
}

// Returns where the next line that's just this word begins, after the one that begins at `above`.
fn EndLines.next_line(edit self, word: [u8], above: Size) -> Size? {
  if word.all(byte => brackets.has(byte)) { return none }
  if @starts.is_empty() {
    var start = 0
    for line in @text.split('\n') {
      @starts.get_or_insert(line.trim_chars(around_end_word), []).push(start)
      start += line.size + 1
    }
  }

  starts = try @starts.get(word)
  copy starts.get(starts.partition_point(start => start <= above))
}

// Returns the word after a << as a shell takes it, and then as Perl or Ruby would.
fn possible_words(after: [Char]) -> List<List<Char>> {
  rest = if after.first() is some('-' | '~') { after[1..] } else { after }
  start = rest.find_where(sign => sign != ' ') else return []
  word = rest[start..]
  first = if is_quote(word[0]) or word[0] == '\\' { 1 } else { 0 }
  size = word[first..].find_where(sign => {
    if is_quote(word[0]) { sign == word[0] } else { not is_in_name(sign) }
  })

  [shell.unquoted_word(word).0, copy word[first..].first_items(size else word.size)]
}
