// A banner, and the verdict on how it reads.
import ./alphabet { Alphabet }
import ./drawing { draw, draws }
import ./font { Font }
import ./guessing { Guess }
import ./lattice { Lattice, is_reading }
import ./place { Place }
import ./script { Line }
import ./word { Word, is_word_letter }

// How many of an ambiguous banner's wordings are shown.
const max_wordings = 4

// One way to take a banner's lines, and all the wordings that draw it when it's taken that way.
pub data View { place: Place, lattice: Lattice }

pub spec fn View.is_complete(self, font: Font) -> Bool {
  every wording: Text {
    if is_reading(font, wording, @place.picture) { @lattice.spells(wording) }
  }
}

pub type Reading =
  | exact(wording: Text)
  | ambiguous(wordings: List<Text>, has_more: Bool)
  | inexact(Guess)

// `place` is the likeliest of the views' places. An inexact banner has no views. Its `guesses` are
// all the wordings that are drawn just like the one that's shown.
pub type Banner {
  pub readonly place: Place,
  pub readonly reading: Reading,
  pub readonly views: List<View>,
  guesses: Lattice? = none,
}

// Whether an exact banner's wording draws it and no other does, and an ambiguous one shows all of
// its wordings or else says that it has more.
pub spec fn Banner.is_read_truly(self, font: Font) -> Bool {
  match @reading {
    :exact(wording) => draws(font, wording, @place.picture) and @has_no_others(font, [wording])
    :ambiguous(wordings, has_more) => has_more or @has_no_others(font, wordings)
    :inexact(_) => true
  }
}

// Whether only these wordings draw the banner, in any of the ways to take its lines.
pub spec fn Banner.has_no_others(self, font: Font, wordings: [Text]) -> Bool {
  every other: Text {
    wordings.has(other)
      or (not is_reading(font, other, @place.picture)
        and every view in @views { not is_reading(font, other, view.place.picture) })
  }
}

// Whether the pictures that were read are those that the lines have. An inexact banner's needn't
// be.
pub spec fn Banner.is_cut_from(self, lines: [Line]) -> Bool {
  @reading is :inexact(_)
    or (@place.is_cut_from(lines) and every view in @views { view.place.is_cut_from(lines) })
}

// Returns none if the strokes read only as punctuation, as boxes and rules do.
pub fn judge(font: Font, take views: List<View>) -> Banner? {
  proved require every view in views { view.is_complete(font) }
  claim if result is some(banner) { banner.is_read_truly(font) }
  claim if result is some(banner) and banner.reading is :exact(wording) {
    draws(font, wording, banner.place.picture)
  }

  claim if result is some(banner) { banner.views == views and banner.place == views[0].place }

  if not views.any(view => view.lattice.has_word_letter()) { return none }

  var wordings = List<Text>(), has_more = false
  for at, view in views {
    invariant has_more or every other: Text {
      every earlier in views[..at] {
        if earlier.lattice.spells(other) { wordings.has(other) }
      }
    }

    wordings.append(view.lattice.all_wordings(max_wordings) else {
      has_more = true
      view.lattice.wordings(max_wordings)
    })
  }

  place = copy views[0].place
  if wordings is [wording] and not has_more {
    if not draws(font, wording, place.picture) { panic("the search and the drawing disagree") }

    return Banner { place, reading: :exact(wording), views }
  }

  // Two views may share a wording. It's shown once, but the banner's place is still in doubt.
  distinct = Set.of(wordings).keys().sorted_by(wording => lattice.rank(wording))
  if distinct.size > max_wordings { has_more = true }
  Banner { place, reading: :ambiguous(copy distinct.first_items(max_wordings), has_more), views }
}

// Returns an inexact banner, which shows the likeliest wording that's drawn as the guess is.
pub fn guessed(alphabet: Alphabet, take place: Place, guess: Guess) -> Banner {
  claim result.place == place and result.reading is :inexact(_) and result.views.is_empty()

  strokes = draw(alphabet.font, guess.wording) catch _ { panic("a guess has the font's letters") }
  guesses = lattice.search(alphabet, strokes) else panic("a guess draws its own strokes")
  likeliest = Guess { wording: guesses.wordings(1)[0], misses: guess.misses }
  Banner { place, reading: :inexact(likeliest), views: [], guesses }
}

// Whether the word is in any of the banner's wordings, even one that isn't shown.
pub fn Banner.may_hold(self, word: Word) -> Bool {
  match @reading {
    :exact(wording) => word.is_in(wording)
    :ambiguous(_, _) => @views.any(view => view.lattice.holds(word))
    :inexact(_) => @guesses?.holds(word) else panic("an inexact banner has guesses")
  }
}

// A banner whose wording is beyond doubt.
pub check Settled { pub wording: Text, pub place: Place }

// Whether this is one of the ways to take the banner's lines.
pub spec fn Banner.may_stand_at(self, place: Place) -> Bool {
  place == @place or any view in @views { view.place == place }
}

// Returns the wording that the user means by `--assume text`.
pub fn meant_by(font: Font, text: Str) -> Text { font.spell(text.trim()) }

// An exact banner is settled as it is. An ambiguous one is settled if just one of the assumed
// wordings draws it, and an inexact one never is.
pub fn Banner.settle(self, font: Font, assumed: [Text]) -> Settled? {
  claim if @reading is :exact(wording) {
    result is some(settled) and settled.wording == wording and settled.place == @place
  }

  claim if @reading is :inexact(_) { result is none }
  claim if @reading is :ambiguous(_, _) and assumed.is_empty() { result is none }
  claim if result is some(settled) { @may_stand_at(settled.place) }

  // An ambiguous banner only gets a wording that was given, and that draws it.
  claim if @reading is :ambiguous(_, _) and result is some(settled) {
    (any text in assumed { meant_by(font, text) == settled.wording })
      and draws(font, settled.wording, settled.place.picture)
  }

  // It's never a choice among several that were given.
  claim if @reading is :ambiguous(_, _) and result is some(settled) {
    every text in assumed {
      every view in @views {
        if draws(font, meant_by(font, text), view.place.picture) {
          meant_by(font, text) == settled.wording and view.place == settled.place
        }
      }
    }
  }

  match @reading {
    :exact(wording) => Settled { wording, place: @place }
    :inexact(_) => none
    :ambiguous(_, _) => {
      if assumed.is_empty() { return none }
      var fitting = List<Settled>()
      wordings = Set.of(assumed.map(text => meant_by(font, text))).keys()
      for tried, wording in wordings {
        invariant every other in wordings[..tried] { has_each_fit(fitting, font, other, @views) }

        for view in @views {
          if draws(font, wording, view.place.picture) {
            fitting.push(Settled { wording, place: view.place })
          }
        }
      }

      if fitting.size == 1 { fitting.pop() } else { none }
    }
  }
}

spec fn has_each_fit(fitting: [Settled], font: Font, wording: Str, views: [View]) -> Bool {
  every view in views {
    if draws(font, wording, view.place.picture) {
      any fit in fitting { fit.wording == wording and fit.place == view.place }
    }
  }
}

// The first line that any way of taking the banner has.
pub spec fn Banner.top(self) -> Int {
  claim result <= @place.top and every view in @views { result <= view.place.top }
  claim result == @place.top or any view in @views { result == view.place.top }

  min(@place.top, @views.map(view => view.place.top).min() else @place.top)
}

// The line after the last one.
pub spec fn Banner.bottom(self) -> Int {
  claim result >= @place.bottom and every view in @views { result >= view.place.bottom }
  claim result == @place.bottom or any view in @views { result == view.place.bottom }

  max(@place.bottom, @views.map(view => view.place.bottom).max() else @place.bottom)
}

// Whether each way of taking the banner has some lines, of a file that has this many.
pub spec fn Banner.is_within(self, line_count: Int) -> Bool {
  0 <= @top()
    and @bottom() <= line_count
    and @place.top < @place.bottom
    and every view in @views { view.place.top < view.place.bottom }
}

// Returns the lines that any way of taking the banner has, from the first up to the last.
pub fn Banner.span(self) -> (Int, Int) {
  claim result == (@top(), @bottom())

  var top = @place.top, bottom = @place.bottom
  for view in @views {
    top = min(top, view.place.top)
    bottom = max(bottom, view.place.bottom)
  }

  (top, bottom)
}
