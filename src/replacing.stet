// Works out what replacing a word does to one file. Nothing here touches the disk.
import ./alphabet { Alphabet }
import ./banner { Banner, Settled }
import ./blocks
import ./captions { Swap }
import ./drawing { MissingLetter }
import ./finder
import ./fitted
import ./fitting
import ./font { Font }
import ./hazards { Hazard }
import ./logos
import ./place { Place }
import ./rewording
import ./rewriting { Edit }
import ./room { TooWide, Width }
import ./script { Script }
import ./word { Word }

// `assumed` has the wordings by which the user has settled ambiguous banners. `caption_word` is the
// old word as it was typed, if it's to be replaced in captions too.
pub data Request {
  old_word: Word,
  new_word: Text,
  assumed: List<Text>,
  width: Width?,
  caption_word: Word? = none,
}

pub type Refusal =
  | too_wide(TooWide)
  | hazard(Hazard)
  | has_payload  // A script may find the data after its text by its position.
  | reads_itself
  | breaks_logo
  | changes_indent
  | hides_caption
  | unwritable

// What becomes of a banner that may have the word.
pub type Verdict = redrawn(from: Text, to: Text) | refused(from: Text, to: Text, Refusal) | unsure

// `change` is the edit that redraws the banner, which ties the verdict to the plan's contents.
pub data Entry {
  banner: Banner,
  verdict: Verdict,
  changed_captions: Size = 0,
  change: ProofOnly<Edit?> = proof_only(none),
}

// `contents` is what to save, or none if the file is to be left alone.
pub data Plan { entries: List<Entry>, contents: List<u8>? }

spec fn edits_of(entries: [Entry]) -> [Edit] { entries.filter_map(entry => entry.change) }

// Whether the wording draws the banner, and either no other does, or the user gave it and no other
// that does.
spec fn is_beyond_doubt(
  found: Banner,
  place: Place,
  wording: Str,
  font: Font,
  assumed: [Text],
) -> Bool {
  found.may_stand_at(place) and match found.reading {
    :exact(only) => wording == only
      and place == found.place
      and drawing.draws(font, wording, place.picture)
      and found.has_no_others(font, [wording])
    :ambiguous(_, _) => (any text in assumed { banner.meant_by(font, text) == wording })
      and drawing.draws(font, wording, place.picture)
      and every text in assumed {
        banner.meant_by(font, text) == wording or every view in found.views {
          not drawing.draws(font, banner.meant_by(font, text), view.place.picture)
        }
      }
    :inexact(_) => false
  }
}

// Whether the edit's lines are the wording's drawing between the old marks, and are no wider than
// the screen or the old border, in the file or as printf prints them. Beside a logo, or in a script
// that reads itself, they're as many as the old ones.
spec fn is_redrawing(
  change: Edit,
  wording: Str,
  script: Script,
  font: Font,
  width: Width?,
) -> Bool {
  Edit { place, lines, swaps } = change
  drawing.draw(font, wording) returns strokes
    and fitted.shows(lines, strokes, swaps, script.lines, place)
    and (not (script.reads_itself or place.has_logo()) or lines.size == place.bottom - place.top)
    and (every line in lines {
      fitted.screen_has(line.width(), script, place, width)
        and fitted.screen_has(line.printed_width(script.lines, place), script, place, width)
        and not line.overflows(script.lines, place)
    })
    and if fitted.has_border(script.lines, place) {
      fitted.keeps_border(lines, script.lines, place)
    }
}

// Whether the edit changes nothing in its captions but the word, and that only on request.
spec fn keeps_captions(change: Edit, script: Script, request: Request) -> Bool {
  word = request.caption_word else return change.swaps.is_empty()
  rewording.swap_only(
    change.swaps,
    word.letters,
    request.new_word.char_list(),
    script.lines,
    change.place,
  )
}

// Whether the entry has an edit just if it says that it's redrawn, and the edit does what it says.
spec fn Entry.is_true(self, script: Script, font: Font, request: Request) -> Bool {
  :redrawn(from, to) = @verdict else return @change is none
  @change is some(change)
    and change.place.is_cut_from(script.lines)
    and is_beyond_doubt(@banner, change.place, from, font, request.assumed)
    and to == request.old_word.replace_in(from, request.new_word)
    and is_redrawing(change, to, script, font, request.width)
    and keeps_captions(change, script, request)
}

spec fn is_accounted_for(found: Banner, entries: [Entry], request: Request) -> Bool {
  not found.may_hold(request.old_word)
    or (found.reading is :ambiguous(_, _) and not request.assumed.is_empty())
    or any entry in entries { entry.banner.place == found.place }
}

// One refusal holds back the whole file. A banner that's merely unsure is passed over.
pub fn plan(name: Str, script: Script, alphabet: Alphabet, request: Request) -> Plan
    fails MissingLetter {
  claim if succeeds and result.entries.any(entry => entry.verdict is :refused(_, _, _)) {
    result.contents is none
  }

  // A banner that's in doubt is passed over, and is no reason to save the file.
  claim if succeeds and request.assumed.is_empty() {
    every entry in result.entries {
      entry.banner.reading is :exact(_) or entry.verdict is :unsure
    }
  }

  claim if succeeds and result.entries.all(entry => entry.verdict is :unsure) {
    result.contents is none
  }

  // No banner is passed over in silence, unless an assumed wording says that it lacks the word.
  claim if succeeds {
    every found in finder.find(script.lines, alphabet) {
      is_accounted_for(found, result.entries, request)
    }
  }

  // What's saved is the old file, byte for byte, but for the edits that the entries report.
  claim if succeeds and result.contents is some(contents) {
    contents == rewriting.spliced(script, edits_of(result.entries))
      and rewriting.reads_back(name, contents, script, edits_of(result.entries))
      and every entry in result.entries { entry.is_true(script, alphabet.font, request) }
  }

  // Each new banner shows in the saved file, where the old one stood.
  claim if succeeds and result.contents is some(contents) {
    edits = edits_of(result.entries)
    every at, change in edits {
      top = change.place.top + rewriting.lines_added(edits[..at])
      rewriting.has_new_lines(Script(name, contents).lines, top, change.lines)
    }
  }

  // A skipped banner's lines aren't edited, however they're taken, and keep their bytes.
  claim if succeeds and result.contents is some(contents) {
    every entry in result.entries {
      (top, bottom) = (entry.banner.top(), entry.banner.bottom())
      if entry.verdict is :unsure {
        rewriting.are_untouched(top, bottom, edits_of(result.entries))
          and rewriting.keeps_lines(contents, script, top, bottom)
      }
    }
  }

  var entries = List<Entry>(), edits = List<Edit>()
  banners = finder.find(script.lines, alphabet)
  for at, found in banners {
    spec passed = if at == 0 { 0 } else { banners[at - 1].bottom() }

    invariant edits == edits_of(entries) and rewriting.are_in_order(edits, script.lines.size)
    invariant every earlier in banners[..at] { is_accounted_for(earlier, entries, request) }
    invariant every entry in entries { entry.is_true(script, alphabet.font, request) }
    invariant every entry in entries {
      entry.banner.is_within(script.lines.size) and entry.banner.bottom() <= passed
    }

    invariant every entry in entries {
      if entry.verdict is :unsure {
        rewriting.are_untouched(entry.banner.top(), entry.banner.bottom(), edits)
      }
    }

    if not found.may_hold(request.old_word) { continue }
    settled = found.settle(alphabet.font, request.assumed) else {
      entries.push(Entry { banner: found, verdict: :unsure })
      continue
    }

    if not request.old_word.is_in(settled.wording) { continue }
    wording = request.old_word.replace_in(settled.wording, request.new_word)
    change = redraw(script, alphabet, settled, wording, request) catch Refusal(refusal) {
      entries.push(Entry { banner: found, verdict: :refused(settled.wording, wording, refusal) })
      continue
    }

    verdict = Verdict.redrawn(settled.wording, wording)
    entries.push(Entry {
      banner: found,
      verdict,
      changed_captions: change.changed_captions(),
      change: proof_only(change),
    })

    edits.push(change)
  }

  if edits.is_empty() or entries.any(entry => entry.verdict is :refused(_, _, _)) {
    return Plan { entries, contents: none }
  }

  contents = rewriting.rewrite(name, script, edits)
  if contents is none {
    for edit entry in entries {
      if entry.verdict is :redrawn(from, to) { entry.verdict = :refused(from, to, :unwritable) }
    }
  }

  Plan { entries, contents }
}

// Only a settled banner can be drawn again.
fn redraw(
  script: Script,
  alphabet: Alphabet,
  settled: Settled,
  wording: Str,
  request: Request,
) -> Edit {
  claim if succeeds {
    result.place == settled.place
      and is_redrawing(result, wording, script, alphabet.font, request.width)
  }

  claim if succeeds { keeps_captions(result, script, request) }

  if script.contents.has(0) { fail Refusal.has_payload }
  strokes = drawing.draw(alphabet.font, wording)
  screen = room.screen_width(script, settled.place, request.width)
  swaps = if request.caption_word is some(word) {
    rewording.swaps(script, settled.place, word, request.new_word.char_list())
  } else {
    List<Swap>()
  }

  lines = fitting.fit(script, settled.place, strokes, screen, swaps) catch e {
    fail Refusal.too_wide(e)
  }

  adds_lines = lines.size > settled.place.size()
  if adds_lines and settled.place.has_logo() { fail Refusal.breaks_logo }
  if logos.reaches_other_line(strokes, script.lines, settled.place) { fail Refusal.breaks_logo }
  risk =
    hazards.find(script, settled.place, lines) else rewording.hazard(script, settled.place, swaps)
  if risk is some(hazard) { fail Refusal.hazard(hazard) }
  if adds_lines and script.reads_itself { fail Refusal.reads_itself }
  if rewording.passes_for_strokes(script.lines, settled.place, swaps, alphabet) {
    fail Refusal.hides_caption
  }

  change = Edit { place: settled.place, lines, swaps }
  if blocks.changes_indent(script, change) { fail Refusal.changes_indent }
  change
}
