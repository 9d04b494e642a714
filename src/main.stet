// unbanner reads banners of large letters back into words, and draws them again with new words.
import cli
import io
import system
import ./drawing
import ./font { Font }
import ./merging { Layout, Rule }

// Reads banners of large letters back into words, and draws them again with new words.
data Options {
  font: cli.File,  // the FIGlet font (.flf) that the banners were drawn in
  merge: Text?,    // apart, touching, overlapping, or rules such as equal,pair
  command: Command,
}

type Command =
  | draw(wording: Text)  // print a wording as a banner

Options is cli.Cli {
  font as "-f --font FONT", merge as "--merge RULES", command as "COMMAND"
}

// Stops the whole run, with a message for the user.
type Trouble { message: Text }

const trouble_code: u8 = 2

fn main() -> u8 {
  options = cli.read<Options>("unbanner") catch e { return cli.report(e) }
  run(options) catch trouble { return complain(trouble_code, trouble.message) }
}

fn run(options: Options) -> u8 {
  lettering = load_font(options)
  match options.command {
    :draw(wording) => {
      banner = drawing.draw(lettering, wording) catch e { fail missing_letter(e.letter) }
      for line in banner.text().lines() { Console.print(line) }
      0
    }
  }
}

fn load_font(options: Options) -> Font {
  contents = io.read(options.font.path()) catch e { fail Trouble { message: "{e.unquoted()}" } }
  var lettering = font.parse(contents) catch e {
    fail Trouble { message: "{options.font.text()}:{e.line_number}: {e.fault.message}" }
  }

  if options.merge is some(rules) {
    lettering.layout = parse_layout(rules)
      else fail Trouble { message: "--merge: unknown rule in \"{rules}\"" }
  }

  lettering
}

fn parse_layout(text: Str) -> Layout? {
  match text {
    "apart" => :apart
    "touching" => :touching
    "overlapping" => :overlapping
    else => {
      var rules = List<Rule>()
      for name in text.split(',') { rules.push(try Rule.from_name(name)) }
      :merging(rules)
    }
  }
}

fn missing_letter(letter: Char) -> Trouble { Trouble { message: "the font has no \"{letter}\"" } }

// Prints a message on standard error, and returns the exit code.
fn complain(code: u8, message: Str) -> u8 {
  io.report(code, "unbanner: {system.unquoted_line(message)}")
}
