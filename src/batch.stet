// In a batch file, an echo with no text prints "ECHO is off", so a blank row is written as `echo.`.
import ./frame { Frame }
import ./picture { text_of }
import ./script { Line }
import ./strings

// Returns the column after a line's echo. A dot there isn't printed, any more than a blank is.
pub fn echo_end(line: [Char]) -> Size? {
  for end in 4..line.size + 1 {
    is_word = line.get(end - 5) is none | some(' ' | '@' | '(' | '&')
      and line.get(end) is none | some(' ' | '.')
    if is_word and text_of(line[end - 4..end]).lower_ascii() == "echo" {
      return if strings.is_line_comment(line) { none } else { end }
    }
  }

  none
}

// Whether a row needs a column for the dot, between the marks of this line.
pub fn needs_dot(row: [Char], model: Line, marks: Frame) -> Bool {
  row.is_empty() and model.echo_end == marks.left
}

expect echo_end(each("@echo", "@Echo.", "(ECHO a").char_list()) == 5
expect echo_end(each("echoes", "set a=echo", "rem echo", ":: echo").char_list()) is none
