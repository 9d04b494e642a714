// Works out what replacing a word does to one file. Nothing here touches the disk.
import ./alphabet { Alphabet }
import ./banner { Banner, Settled }
import ./drawing { MissingLetter }
import ./finder
import ./fitting { TooWide, Width }
import ./hazards { Hazard }
import ./rewriting { Edit }
import ./script { Script }
import ./word { Word }

// `assumed` has the wordings by which the user has settled ambiguous banners.
pub data Request { old_word: Word, new_word: Text, assumed: List<Text>, width: Width? }

pub type Refusal =
  | too_wide(TooWide)
  | hazard(Hazard)
  | has_payload  // A script may find the data after its text by its position.
  | unwritable

// What becomes of a banner that may have the word.
pub type Verdict = redrawn(from: Text, to: Text) | refused(from: Text, to: Text, Refusal) | unsure

pub data Entry { banner: Banner, verdict: Verdict }

// `contents` is what to save, or none if the file is to be left alone.
pub data Plan { entries: List<Entry>, contents: List<u8>? }

// One refusal holds back the whole file. A banner that's merely unsure is passed over.
pub fn plan(name: Str, script: Script, alphabet: Alphabet, request: Request) -> Plan
    fails MissingLetter {
  claim if succeeds and result.entries.any(entry => entry.verdict is :refused(_, _, _)) {
    result.contents is none
  }

  // A banner that's in doubt is passed over, and is no reason to save the file.
  claim if succeeds and request.assumed.is_empty() {
    every entry in result.entries {
      entry.banner.reading is :exact(_) or entry.verdict is :unsure
    }
  }

  claim if succeeds and result.entries.all(entry => entry.verdict is :unsure) {
    result.contents is none
  }

  var entries = List<Entry>(), edits = List<Edit>()
  for found in finder.find(script.lines, alphabet) {
    if not found.may_hold(request.old_word) { continue }
    settled = found.settle(alphabet.font, request.assumed) else {
      entries.push(Entry { banner: found, verdict: :unsure })
      continue
    }

    if not request.old_word.is_in(settled.wording) { continue }
    wording = request.old_word.replace_in(settled.wording, request.new_word)
    edits.push(redraw(script, alphabet, settled, wording, request.width) catch Refusal(refusal) {
      entries.push(Entry { banner: found, verdict: :refused(settled.wording, wording, refusal) })
      continue
    })

    entries.push(Entry { banner: found, verdict: :redrawn(settled.wording, wording) })
  }

  if edits.is_empty() or entries.any(entry => entry.verdict is :refused(_, _, _)) {
    return Plan { entries, contents: none }
  }

  contents = rewriting.rewrite(name, script, edits)
  if contents is none {
    for edit entry in entries {
      if entry.verdict is :redrawn(from, to) { entry.verdict = :refused(from, to, :unwritable) }
    }
  }

  Plan { entries, contents }
}

// Only a settled banner can be drawn again.
fn redraw(
  script: Script,
  alphabet: Alphabet,
  settled: Settled,
  wording: Str,
  width: Width?,
) -> Edit {
  claim if succeeds and width is some(screen) {
    every line in result.lines { fitting.width_on_screen(line.signs) <= screen }
  }

  if script.contents.has(0) { fail Refusal.has_payload }
  strokes = drawing.draw(alphabet.font, wording)
  screen = fitting.screen_width(script.lines, settled.place, width)
  lines = fitting.fit(script.lines, settled.place, strokes, screen) catch e {
    fail Refusal.too_wide(e)
  }

  if hazards.find(script, settled.place, lines) is some(hazard) { fail Refusal.hazard(hazard) }
  Edit { place: settled.place, lines }
}
