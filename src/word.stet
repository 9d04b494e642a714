// Finds and replaces whole words, so that ATLAS doesn't match ATLAS2 or ATLASES.
import unicode
import ./font { Font }

pub type Letters = List<Char> where it.size > 0

// A word or a phrase, spelled as a reading in some font would spell it, or as it was typed.
pub type Word { pub readonly letters: Letters }

pub fn Word.new(font: Font, text: Str) -> Word {
  require not text.is_empty()

  Word { letters: font.spell(text).char_list() }
}

pub fn Word.as_typed(text: Str) -> Word {
  require not text.is_empty()

  Word { letters: text.char_list() }
}

pub fn is_word_letter(letter: Char) -> Bool {
  unicode.is_letter(letter) or unicode.is_digit(letter)
}

pub fn Word.may_follow(self, before: Char) -> Bool {
  not (is_word_letter(before) and is_word_letter(@letters[0]))
}

pub fn Word.may_precede(self, after: Char) -> Bool {
  not (is_word_letter(after) and is_word_letter(@letters[@letters.size - 1]))
}

pub fn Word.is_at(self, wording: [Char], at: Int) -> Bool {
  end = at + @letters.size
  end <= wording.size
    and wording[at..end] == @letters
    and (at == 0 or @may_follow(wording[at - 1]))
    and (end == wording.size or @may_precede(wording[end]))
}

pub fn Word.is_in(self, wording: Str) -> Bool {
  letters = wording.char_list()
  any at in 0..letters.size { @is_at(letters, at) }
}

// Replaces each occurrence.
pub fn Word.replace_in(self, wording: Str, replacement: Str) -> Text {
  letters = wording.char_list()
  var replaced = "", at = 0
  while at < letters.size {
    if @is_at(letters, at) {
      replaced.add(replacement)
      at += @letters.size
    } else {
      replaced.push_char(letters[at])
      at += 1
    }
  }

  replaced
}
