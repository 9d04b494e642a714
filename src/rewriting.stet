// Writes new banners into a script's bytes, keeping the old bytes wherever it can.
import ./encoding { Encoding }
import ./fitting { NewLine }
import ./place { Place }
import ./script { Line, Script, tab_stop }
import ./shell { Scanner }

// The lines that take the place of a banner's.
pub data Edit { place: Place, lines: List<NewLine> }

// What a line shows, and the quotes that are open as it begins.
data Look { signs: List<Char>, before: Scanner }

// Returns the script's new contents. Returns none if they wouldn't read back as they're meant to,
// as when a stroke isn't in the file's encoding. The edits have to be in order.
pub fn rewrite(name: Str, script: Script, edits: [Edit]) -> List<u8>? {
  claim if result is some(contents) { reads_back(name, contents, script, edits) }

  var contents = List<u8>(), at: Size = 0
  for change in edits {
    contents.extend(script.contents[at..script.lines[change.place.top].start])
    contents.append(try banner_bytes(script, change))
    at = script.lines[change.place.bottom - 1].end
  }

  contents.extend(script.contents[at..])
  if reads_back(name, contents, script, edits) { contents } else { none }
}

// Whether `contents` shows the script's lines with just these edits, each in the same quotes as
// before.
pub fn reads_back(name: Str, contents: [u8], script: Script, edits: [Edit]) -> Bool {
  var expected = List<Look>(), at = 0
  for change in edits {
    expected.append(looks_of(script.lines[at..change.place.top]))
    for line in change.lines {
      expected.push(Look { signs: line.signs, before: script.lines[line.model].before })
    }

    at = change.place.bottom
  }

  looks_of(Script(name, contents).lines) == expected + looks_of(script.lines[at..])
}

fn looks_of(lines: [Line]) -> List<Look> {
  lines.map(line => Look { signs: line.signs, before: line.before })
}

// Returns the bytes that go from the start of a banner's first line to the end of its last.
fn banner_bytes(script: Script, change: Edit) -> List<u8>? {
  band = script.lines[change.place.top..change.place.bottom]
  encoding: Encoding = if band.any(line => line.encoding == :latin1) { :latin1 } else { :utf8 }
  var bytes = List<u8>()
  for at, line in change.lines {
    if at > 0 {
      // The old last line may be the file's last too, with no ending to copy.
      above = band[min(at - 1, band.size - 2)]
      bytes.extend(script.contents[above.end..above.next])
    }

    bytes.append(try line_bytes(script, change.place, line, encoding))
  }

  // A blank row at the end of the file is no line at all without an ending.
  if band[band.size - 1].end == script.contents.size
      and change.lines.last()?.signs.is_empty() == true {
    bytes.extend(script.contents[band[0].end..band[0].next])
  }

  bytes
}

fn line_bytes(script: Script, place: Place, line: NewLine, encoding: Encoding) -> List<u8>? {
  model = script.lines[line.model]
  (quoting, how) = script.in_force_at(model, place.frame.left)

  // Even a row that stays the same is written again if it may have a backslash that isn't doubled.
  if line.signs == model.signs and not (how.has_escapes() and line.signs.has('\\')) {
    return copy script.contents[model.start..model.end]
  }

  // Spaces in place of tabs that the shell takes off would push the row to the right.
  tabs = stripped_tabs(script, place)
  if tabs > 0 and not line.signs.is_empty() {
    if line.signs.first_items(tabs * tab_stop).any(sign => sign != ' ') { return none }
    row = shell.written(line.signs[tabs * tab_stop..], true, none, quoting, how)
    return encoding.encode("\t".repeat(tabs) + row)
  }

  cells = script.cells(model)
  (old_end, new_end) = (model.signs.size - place.frame.right, line.signs.size - place.frame.right)

  // The blanks that both lines begin with are kept, in case they're tabs. A tab is kept whole or
  // not.
  var kept = place.frame.left
  while kept < min(old_end, new_end) and model.signs[kept] == ' ' and line.signs[kept] == ' ' {
    kept += 1
  }

  while place.frame.left < kept < cells.size and cells[kept].at == cells[kept - 1].at { kept -= 1 }

  (is_first, after) = (kept == place.frame.left, line.signs.get(new_end))
  strokes = shell.written(line.signs[kept..new_end], is_first, after, quoting, how)
  left = script.contents[model.start..cells.get(kept)?.at else model.end]
  right_start = if place.frame.right == 0 { model.end } else { cells[old_end].at }
  concat([left, try encoding.encode(strokes), script.contents[right_start..model.end]])
}

// Returns how many tabs the shell takes off every row of a banner that has no marks.
fn stripped_tabs(script: Script, place: Place) -> Size {
  band = script.lines[place.top..place.bottom]
  if place.frame.left > 0 or not band[0].before.strips_tabs() { return 0 }
  band
      .filter(line => not line.signs.is_empty())
      .map(line => script.contents[line.start..line.end].skip(0, "\t"))
      .min()
    else panic("a banner has strokes")
}
