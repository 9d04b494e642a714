// Words what was found, a line for each banner.
import printf
import ./banner { Banner, Reading }
import ./replacing { Entry, Refusal }

// Begins with the file, line and column of the banner's strokes, as a compiler's message does.
pub fn line_about(name: Str, found: Banner, message: Str) -> Text {
  (line, column) = (found.place.first_line() + 1, found.place.column() + 1)
  printf.replace_control_chars("{name}:{line}:{column}: {message}")
}

pub fn describe(reading: Reading) -> Text {
  match reading {
    :exact(wording) => "exact {quoted(wording)}"
    :ambiguous(wordings, has_more) => {
      shown = wordings.map(wording => quoted(wording)).join(" or ")
      if has_more { "ambiguous {shown} or others" } else { "ambiguous {shown}" }
    }
    :inexact(guess) =>
      "inexact {quoted(guess.wording)}, {guess.misses.with_noun("character", "characters")} off"
  }
}

// What became of a file's plan.
pub type Fate = saved | previewed | held_back

pub fn describe_entry(entry: Entry, fate: Fate) -> Text {
  match entry.verdict {
    :unsure => "skipped {describe(entry.banner.reading)}"
    :refused(from, to, refusal) => "can't replace {change(from, to)}: {reason(refusal)}"
    :redrawn(from, to) => match fate {
      :saved => "replaced {change(from, to)}{in_captions(entry.changed_captions)}"
      :previewed => "would replace {change(from, to)}{in_captions(entry.changed_captions)}"
      :held_back => "didn't replace {change(from, to)}: another banner in the file was refused"
    }
  }
}

fn change(from: Str, to: Str) -> Text { "{quoted(from)} with {quoted(to)}" }

fn in_captions(count: Size) -> Text {
  if count == 0 { "" } else { ", and in {count.with_noun("caption", "captions")}" }
}

fn reason(refusal: Refusal) -> Text {
  match refusal {
    :too_wide(size) => "it needs {size.needed} columns, and there are {size.available}"
    :hazard(:stroke(strokes)) => "its {strokes} could be taken for code there"
    :hazard(:shell_code) => "the shell takes these lines for code"
    :hazard(:too_tangled) => "a command above it is too long or too deeply nested to follow"
    :hazard(:no_marks) => "its lines all differ, so a new row has no marks to copy"
    :has_payload => "binary data follows the text, and would move"
    :reads_itself => "the script reads itself, and its lines would move"
    :breaks_logo => "a new row would break the logo"
    :changes_indent => "the block's indent would change"
    :hides_caption => "its caption could be taken for strokes"
    :unwritable => "the file's encoding or quotes can't hold the new strokes"
  }
}

fn quoted(wording: Str) -> Text { "\"{wording}\"" }
