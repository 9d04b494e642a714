// Words what was found, a line for each banner.
import printf
import ./banner { Banner, Reading }
import ./script { Line }

// Begins with the file, line and column of the banner's strokes, as a compiler's message does.
pub fn line_about(name: Str, lines: [Line], found: Banner, message: Str) -> Text {
  (line, column) = (found.place.first_line() + 1, found.place.column(lines) + 1)
  printf.replace_control_chars("{name}:{line}:{column}: {message}")
}

pub fn describe(reading: Reading) -> Text {
  match reading {
    :exact(wording) => "exact {quoted(wording)}"
    :ambiguous(wordings, has_more) => {
      shown = wordings.map(wording => quoted(wording)).join(" or ")
      if has_more { "ambiguous {shown} or others" } else { "ambiguous {shown}" }
    }
    :inexact(guess) =>
      "inexact {quoted(guess.wording)}, {guess.misses.with_noun("character", "characters")} off"
  }
}

fn quoted(wording: Str) -> Text { "\"{wording}\"" }
