// unbanner reads banners of large letters back into words, and draws them again with new words.
import cli
import io
import system
import ./alphabet { Alphabet }
import ./drawing
import ./files
import ./finder
import ./font { Font }
import ./merging { Layout, Rule }
import ./report
import ./script { Script }
import ./word { Word }

// Reads banners of large letters back into words, and draws them again with new words.
data Options {
  font: cli.File,  // the FIGlet font (.flf) that the banners were drawn in
  merge: Text?,    // apart, touching, overlapping, or rules such as equal,pair
  command: Command,
}

type Command =
  | list(paths: Paths, Listing)  // list the banners in files and folders
  | draw(wording: Text)          // print a wording as a banner

data Listing {
  word: Phrase?,  // only banners that may have this word
}

type Phrase = Text where not it.is_blank(), "can't be blank"
type Paths = List<cli.File> where it.size > 0

Options is cli.Cli {
  font as "-f --font FONT", merge as "--merge RULES", command as "COMMAND"
}

Listing is cli.Cli { word as "--word WORD" }

// Stops the whole run, with a message for the user.
type Trouble { message: Text }

// How a file or a whole run went. A later case outweighs an earlier one.
table Outcome   | code: u8 {
  nothing_found | 1
  done          | 0
  trouble       | 2
}

fn Outcome.add(edit self, other: Outcome) {
  if Int(other) > Int(self) { self = other }
}

fn main() -> u8 {
  options = cli.read<Options>("unbanner") catch e { return cli.report(e) }
  outcome = run(options) catch e { complain(e.message) }
  outcome.code
}

fn run(options: Options) -> Outcome {
  lettering = load_font(options)
  match options.command {
    :list(paths, listing) => {
      word = listing.word.map(text => Word(lettering, text))
      alphabet = reading_alphabet(lettering)
      for_each_file(paths, path => list(path, alphabet, word))
    }
    :draw(wording) => {
      banner = drawing.draw(lettering, wording) catch e { fail missing_letter(e.letter) }
      for line in banner.text().lines() { Console.print(line) }
      :done
    }
  }
}

fn list(path: Path, alphabet: Alphabet, word: Word?) -> Outcome {
  text = files.read_text_part(path)
  script = Script(path.display(), text)
  var banners = finder.find(script.lines, alphabet)
  if word is some(wanted) { banners.retain(found => found.may_hold(wanted)) }
  for found in banners {
    Console.print(
      report.line_about(path.display(), script.lines, found, report.describe(found.reading))
    )
  }

  if banners.is_empty() { :nothing_found } else { :done }
}

// A file that fails is reported, and the others still get their turn.
fn for_each_file(paths: Paths, visit: fn(Path) -> Outcome fails io.Error | files.Utf16) -> Outcome {
  var outcome = Outcome.nothing_found
  for named in paths {
    (found, failures) = files.below(named.path())
    for failure in failures { outcome.add(complain(failure.unquoted())) }
    for path in found {
      outcome.add(visit(path) catch e {
        match e {
          io.Error(failure) => complain(failure.unquoted())
          files.Utf16(_) => complain("{path.display()}: UTF-16 isn't supported")
        }
      })
    }
  }

  outcome
}

fn reading_alphabet(take lettering: Font) -> Alphabet {
  if lettering.height < 2 {
    fail Trouble { message: "a font that's one line high has no banners" }
  }

  Alphabet(lettering)
}

fn load_font(options: Options) -> Font {
  contents = io.read(options.font.path()) catch e { fail Trouble { message: "{e.unquoted()}" } }
  var lettering = font.parse(contents) catch e {
    fail Trouble { message: "{options.font.text()}:{e.line_number}: {e.fault.message}" }
  }

  if options.merge is some(rules) {
    lettering.layout = parse_layout(rules)
      else fail Trouble { message: "--merge: unknown rule in \"{rules}\"" }
  }

  lettering
}

fn parse_layout(text: Str) -> Layout? {
  match text {
    "apart" => :apart
    "touching" => :touching
    "overlapping" => :overlapping
    else => {
      var rules = List<Rule>()
      for name in text.split(',') { rules.push(try Rule.from_name(name)) }
      :merging(rules)
    }
  }
}

fn missing_letter(letter: Char) -> Trouble { Trouble { message: "the font has no \"{letter}\"" } }

fn complain(message: Str) -> Outcome {
  _ = io.report(Outcome.trouble.code, "unbanner: {system.unquoted_line(message)}")
  :trouble
}
