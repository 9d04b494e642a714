// Old scripts and fonts often aren't UTF-8. A line that isn't is taken a byte at a time, as
// Latin-1, which also matches a script with a font of the same code page.

pub type Encoding = utf8 | latin1

pub fn of(line: [u8]) -> Encoding {
  if line.utf8() is none { :latin1 } else { :utf8 }
}

pub fn Encoding.decode(self, line: [u8]) -> Text {
  match self {
    :utf8 => line.utf8() else panic("the line was found to be UTF-8")
    :latin1 => {
      var text = ""
      for byte in line { text.push_char(Char(byte)) }
      text
    }
  }
}

pub fn Encoding.size_of(self, sign: Char) -> Int {
  match self {
    :utf8 => sign.utf8_size()
    :latin1 => 1
  }
}

// Returns none if the encoding lacks one of the characters.
pub fn Encoding.encode(self, text: Str) -> List<u8>? {
  match self {
    :utf8 => copy text.bytes
    :latin1 => {
      var bytes = List<u8>()
      for sign in text.chars { bytes.push(try u8.of(Int(sign))) }
      bytes
    }
  }
}
