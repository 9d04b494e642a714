// Lists and replaces banners in the font of model names, for the tests.
import ./alphabet { Alphabet }
import ./finder
import ./font { Font }
import ./replacing { Request }
import ./report
import ./room { Width }
import ./samples { models, rows_of }
import ./script { Script }
import ./word { Word }

// Returns all six rows, without the blanks that they end in.
pub fn bare(wording: Str) -> List<Text> {
  rows_of(models(), wording).map(row => copy row.trim_end())
}

// The same, with captions. Each has its row, and how far past the lettering's right edge it begins.
pub fn captioned(wording: Str, captions: [(Int, Int, Str)]) -> List<Text> {
  var rows = bare(wording)
  width = rows_of(models(), wording)[0].size
  for (row, gap, caption) in captions { rows[row] = rows[row].pad_end(width + gap) + caption }
  rows
}

pub const screen_logo: List<Text> = [
  ".------.", "| >_   |", "|      |", "+------+", " [====]", "========",
]

pub fn beside(logo: [Text], rows: [Text]) -> List<Text> {
  List.filled_by(rows.size, at => copy "{logo[at].pad_end(11)}{rows[at]}".trim_end())
}

// Returns what `list` prints for a file with this text.
pub fn listed(text: Str, name: Str = "a") -> List<Text> {
  finder.find(Script(name, text).lines, Alphabet(models()))
    .map(found => report.line_about(name, found, report.describe(found.reading)))
}

pub fn has_exact(text: Str, name: Str = "a") -> Bool {
  listed(text, name).any(line => line.contains(": exact"))
}

// Returns the text to save, or else the end of what's reported.
pub fn replaced(text: Str, from: Str, to: Str, name: Str = "a", width: Width? = none) -> Text {
  request = Request { old_word: Word(models(), from), new_word: to, assumed: [], width }
  outcome(name, text, models(), request)
}

// The same with --captions.
pub fn reworded(
  text: [u8],
  from: Str,
  to: Str,
  name: Str = "a",
  lettering: Font = models(),
) -> Text {
  outcome(name, text, lettering, Request {
    old_word: Word(lettering, from),
    new_word: to,
    assumed: [],
    width: none,
    caption_word: Word.as_typed(from),
  })
}

fn outcome(name: Str, text: [u8], lettering: Font, request: Request) -> Text {
  plan = replacing.plan(name, Script(name, text), Alphabet(lettering), request) catch _ {
    panic("no letter is missing")
  }

  if plan.contents is some(contents) { return contents.utf8_lossy() }
  message = plan.entries.map(entry => report.describe_entry(entry, :held_back)).join("\n")
  copy (message.cut_text(": ").1 else message)
}

// Returns the rows as they're written in double quotes. Variables are left as they are.
pub fn double_quoted(rows: [Text]) -> List<Text> {
  rows.map(row => row.replace(`\`, `\\`).replace("`", "\\`"))
}

// Returns what each line of a script shows, however its strokes are escaped.
pub fn shown(text: [u8]) -> List<Text> {
  Script("a", text).lines.map(line => line.signs.map(sign => "{sign}").join(""))
}
