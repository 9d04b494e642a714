// Finds the here-documents in text that isn't followed as a shell script is: other files, and what
// a shell script passes on. A << may also be a shift, so it counts only if a later line is its
// word.
import ./colors { is_in_name }
import ./frame { is_quote }
import ./picture { text_of }
import ./script { Line }
import ./shell
import ./strings

// The last line of a text that's passed on may have the shell's closing quote.
const around_end_word = ascii_set(" \t\r'\"")

// C++ often prints these with <<, and has them on lines of their own.
const brackets = ascii_set(`{}[](),;`)

// `end` is where the last open one's end word begins in the file. `starts` says where the lines
// that have each text begin, and is worked out when it's first needed.
pub type Documents { text: [u8], end: Size? = none, starts: Map<List<u8>, List<Size>> = Map() }

pub fn Documents.new(text: [u8]) -> Documents { Documents { text } }

// Whether the line that begins here is in a here-document, before its end word.
pub fn Documents.include(self, start: Size) -> Bool { @end is some(end) and start < end }

// Takes the end of the text that a shell script passes on.
pub fn Documents.close(edit self) { @end = none }

// Takes the next line, from this column on. Those that it opens follow one another.
pub fn Documents.scan(edit self, line: Line, column: Int) {
  signs = line.signs[column..]
  var above = line.start
  for at in strings.after_each_opener(signs) {
    for word in possible_words(signs[at..]) {
      bytes = line.encoding.encode(text_of(word)) else continue
      above = @next_line(bytes, above) else continue
      @end = max(above, @end else above)
      break
    }
  }
}

// Returns where the next line that's just this word begins, after the one that begins at `above`.
fn Documents.next_line(edit self, word: [u8], above: Size) -> Size? {
  if word.all(byte => brackets.has(byte)) { return none }
  if @starts.is_empty() {
    var start = 0
    for line in @text.split('\n') {
      @starts.get_or_insert(line.trim_chars(around_end_word), []).push(start)
      start += line.size + 1
    }
  }

  starts = try @starts.get(word)
  copy starts.get(starts.partition_point(start => start <= above))
}

// Returns the word after a << as a shell takes it, and then as Perl or Ruby would.
fn possible_words(after: [Char]) -> List<List<Char>> {
  rest = if after.first() is some('-' | '~') { after[1..] } else { after }
  start = rest.find_where(sign => sign != ' ') else return []
  word = rest[start..]
  first = if is_quote(word[0]) or word[0] == '\\' { 1 } else { 0 }
  size = word[first..].find_where(sign => {
    if is_quote(word[0]) { sign == word[0] } else { not is_in_name(sign) }
  })

  [shell.unquoted_word(word).0, copy word[first..].first_items(size else word.size)]
}
