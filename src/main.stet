// unbanner reads banners of large letters back into words, and draws them again with new words.
import cli
import io
import system
import ./alphabet { Alphabet }
import ./drawing
import ./files
import ./finder
import ./font { Font }
import ./merging { Layout, Rule }
import ./replacing { Request }
import ./report { Fate }
import ./room { Width }
import ./script { Script }
import ./word { Word }

// Reads banners of large letters back into words, and draws them again with new words.
data Options {
  font: cli.File,  // the FIGlet font (.flf) that the banners were drawn in
  merge: Text?,    // apart, touching, overlapping, or rules such as equal,pair
  command: Command,
}

type Command =
  | list(paths: Paths, Listing)  // list the banners in files and folders
  | replace(old_word: Phrase, new_word: Phrase, paths: Paths, Replacing)  // replace a word in them
  | draw(wording: Text)  // print a wording as a banner

data Listing {
  word: Phrase?,  // only banners that may have this word
}

data Replacing {
  width: Width?,         // the screen's width (80, or the old banner's if that's more)
  assume: List<Phrase>,  // take this as the wording of an ambiguous banner that it draws
  captions: Bool,        // replace the word in each redrawn banner's captions too
  dry_run: Bool,         // say what would happen, and write nothing
}

type Phrase = Text where not it.is_blank(), "can't be blank"
type Paths = List<cli.File> where it.size > 0

Options is cli.Cli {
  font as "-f --font FONT", merge as "--merge RULES", command as "COMMAND"
}

Listing is cli.Cli { word as "--word WORD" }

Replacing is cli.Cli {
  width as "--width COLUMNS", assume as "--assume WORDING", dry_run as "-n --dry-run"
}

// Stops the whole run, with a message for the user.
type Trouble { message: Text }

// How a file or a whole run went. A later case outweighs an earlier one.
table Outcome   | code: u8 {
  nothing_found | 1
  done          | 0
  left_undone   | 1
  trouble       | 2
}

fn Outcome.add(edit self, other: Outcome) {
  if Int(other) > Int(self) { self = other }
}

// Nothing is written but a plan's contents, and those in one step.
claim before files.replace(_, _, contents) {
  last replacing.plan returned plan and plan.contents == contents
}

// A file only gets a plan that was made from its own text.
claim before files.replace(path, as_read, _) {
  last files.read_text_part(path) returned text and text == as_read
}

claim before files.replace(_, as_read, _) {
  last replacing.plan(_, planned, _, _) returned _ and planned.contents == as_read
}

claim never uses files except [files.read, files.replace]

fn main() -> u8 {
  options = cli.read<Options>("unbanner") catch e { return cli.report(e) }
  outcome = run(options) catch e { complain(e.message) }
  outcome.code
}

fn run(options: Options) -> Outcome {
  claim if files.replace called {
    options.command is :replace(_, _, _, choices) and not choices.dry_run
  }

  // A plan goes by the width, the wordings and the new word that the user gave.
  claim before replacing.plan(_, _, _, request) {
    options.command is :replace(_, new_word, _, choices)
      and request.new_word == new_word
      and request.width == choices.width
      and request.assumed.size == choices.assume.size
      and every at, text in choices.assume { request.assumed[at] == text }
  }

  // Captions are only changed on request, and by the word as it was typed.
  claim before replacing.plan(_, _, _, request) {
    options.command is :replace(old_word, _, _, choices)
      and if request.caption_word is some(word) {
        choices.captions and word.letters == old_word.char_list()
      } else {
        not choices.captions
      }
  }

  lettering = load_font(options)
  match options.command {
    :list(paths, listing) => {
      word = listing.word.map(text => Word(lettering, text))
      alphabet = reading_alphabet(lettering)
      for_each_file(paths, path => list(path, alphabet, word))
    }
    :replace(old_word, new_word, paths, choices) => {
      request = Request {
        old_word: Word(lettering, old_word),
        new_word,
        assumed: choices.assume.map(text => Text(text)),
        width: choices.width,
        caption_word: if choices.captions { Word.as_typed(old_word) } else { none },
      }

      replace_all(paths, reading_alphabet(lettering), request, choices.dry_run)
    }
    :draw(wording) => {
      banner = drawing.draw(lettering, wording) catch e { fail missing_letter(e.letter) }
      for line in banner.text().lines() { Console.print(line) }
      :done
    }
  }
}

fn list(path: Path, alphabet: Alphabet, word: Word?) -> Outcome {
  text = files.read_text_part(path)
  script = Script(path.display(), text)
  var banners = finder.find(script.lines, alphabet)
  if word is some(wanted) { banners.retain(found => found.may_hold(wanted)) }
  for found in banners {
    Console.print(report.line_about(path.display(), found, report.describe(found.reading)))
  }

  if banners.is_empty() { :nothing_found } else { :done }
}

fn replace_all(paths: Paths, alphabet: Alphabet, request: Request, is_dry_run: Bool) -> Outcome {
  claim if is_dry_run { files.replace never called }

  for letter in request.new_word.chars {
    if not alphabet.font.glyphs.has(letter) { fail missing_letter(letter) }
  }

  // A file that's named twice is replaced once, since the new word may contain the old.
  var written = Set<(Int, Int)>()
  outcome = for_each_file(paths, path => {
    if files.identity(path) is some(file) and written.has(file) { return :done }
    (file_outcome, was_saved) = replace_in(path, alphabet, request, is_dry_run)
    if was_saved and files.identity(path) is some(file) { written.add(file) }
    file_outcome
  })

  if outcome == :nothing_found { _ = complain("no banner has that word") }
  outcome
}

// Returns how it went, and whether the file was saved.
fn replace_in(
  path: Path,
  alphabet: Alphabet,
  request: Request,
  is_dry_run: Bool,
) -> (Outcome, Bool) {
  // Nothing is reported as replaced until it has been saved.
  claim before report.describe_entry(_, fate) { (fate == :saved) == (files.replace returned _) }

  text = files.read_text_part(path)
  script = Script(path.display(), text)
  plan = replacing.plan(path.display(), script, alphabet, request) catch _ {
    panic("the font has the new word's letters, and those of a reading")
  }

  var fate = Fate.held_back
  if plan.contents is some(contents) {
    if not is_dry_run { files.replace(path, text, contents) }
    fate = if is_dry_run { :previewed } else { :saved }
  }

  var outcome = Outcome.nothing_found
  for entry in plan.entries {
    message = report.describe_entry(entry, fate)
    Console.print(report.line_about(path.display(), entry.banner, message))
    outcome.add(if entry.verdict is :redrawn(_, _) { :done } else { :left_undone })
  }

  (outcome, fate == :saved)
}

// A file that fails is reported, and the others still get their turn.
fn for_each_file(paths: Paths, visit: fn(Path) -> Outcome fails io.Error | files.Utf16) -> Outcome {
  var outcome = Outcome.nothing_found
  for named in paths {
    (found, failures) = files.below(named.path())
    for failure in failures { outcome.add(complain(failure.unquoted())) }
    for path in found {
      outcome.add(visit(path) catch e {
        match e {
          io.Error(failure) => complain(failure.unquoted())
          files.Utf16(_) => complain("{path.display()}: UTF-16 isn't supported")
        }
      })
    }
  }

  outcome
}

fn reading_alphabet(take lettering: Font) -> Alphabet {
  if lettering.height < 2 {
    fail Trouble { message: "a font that's one line high has no banners" }
  }

  Alphabet(lettering)
}

fn load_font(options: Options) -> Font {
  contents = io.read(options.font.path()) catch e { fail Trouble { message: "{e.unquoted()}" } }
  var lettering = font.parse(contents) catch e {
    fail Trouble { message: "{options.font.text()}:{e.line_number}: {e.fault.message}" }
  }

  if options.merge is some(rules) {
    lettering.layout = parse_layout(rules)
      else fail Trouble { message: "--merge: unknown rule in \"{rules}\"" }
  }

  lettering
}

fn parse_layout(text: Str) -> Layout? {
  match text {
    "apart" => :apart
    "touching" => :touching
    "overlapping" => :overlapping
    else => {
      var rules = List<Rule>()
      for name in text.split(',') { rules.push(try Rule.from_name(name)) }
      :merging(rules)
    }
  }
}

fn missing_letter(letter: Char) -> Trouble { Trouble { message: "the font has no \"{letter}\"" } }

fn complain(message: Str) -> Outcome {
  _ = io.report(Outcome.trouble.code, "unbanner: {system.unquoted_line(message)}")
  :trouble
}
