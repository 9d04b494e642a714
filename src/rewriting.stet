// Writes new banners into a script's bytes, keeping the old bytes wherever it can.
part proofs/rewriting

import ./backslashes
import ./captions { Swap }
import ./encoding { Encoding }
import ./frame { is_quote }
import ./new_line { NewLine }
import ./passage { Passage }
import ./picture { stroke_end }
import ./place { Place }
import ./printing { conversion_mark }
import ./recoloring { Part }
import ./script { Cell, Line, Script, tab_stop }
import ./shell { Scanner }

// The lines that take the place of a banner's, and the words that they change in its captions.
pub data Edit { place: Place, lines: List<NewLine>, swaps: List<Swap> = [] }

pub fn Edit.changed_captions(self) -> Size { Set.of(@swaps.map(swap => swap.row)).size }

// What a line shows, and the quotes and here-documents that are open as it begins.
data Look { signs: List<Char>, before: Scanner, passage: Passage }

fn Look.new(signs: [Char], model: Line) -> Look {
  Look { signs, before: model.before, passage: model.passage.sure_part() }
}

// The script's bytes, with new ones in place of each edit's lines. The last one keeps its ending.
pub spec fn spliced(script: Script, edits: [Edit]) -> [u8] {
  spliced_start(script, edits) + bytes_between(script, end_of(script, edits), script.contents.size)
}

// The same, up to the end of the last edit.
spec fn spliced_start(script: Script, edits: [Edit]) -> [u8] {
  last = edits.last() else return []
  earlier = edits[..edits.size - 1]
  start = script.lines.get(last.place.top)?.start else 0
  spliced_start(script, earlier)
    + bytes_between(script, end_of(script, earlier), start)
    + (banner_bytes(script, last) else [])
}

// Where the last edit ends in the old bytes.
spec fn end_of(script: Script, edits: [Edit]) -> Int {
  last = edits.last() else return 0
  script.lines.get(last.place.bottom - 1)?.end else 0
}

spec fn bytes_between(script: Script, from: Int, to: Int) -> [u8] {
  if 0 <= from <= to <= script.contents.size { script.contents[from..to] } else { [] }
}

// Whether each edit has some of the script's lines, and comes after those before it.
pub spec fn are_in_order(edits: [Edit], line_count: Int) -> Bool {
  every at, change in edits {
    0 <= change.place.top < change.place.bottom <= line_count
      and every earlier in 0..at { edits[earlier].place.bottom <= change.place.top }
  }
}

pub spec fn are_untouched(top: Int, bottom: Int, edits: [Edit]) -> Bool {
  every change in edits { bottom <= change.place.top or change.place.bottom <= top }
}

// Whether `contents` has the script's lines `top..bottom` byte for byte, with their endings.
pub spec fn keeps_lines(contents: [u8], script: Script, top: Int, bottom: Int) -> Bool {
  first = script.lines.get(top) else return false
  last = script.lines.get(bottom - 1) else return false
  first.start <= last.next <= script.contents.size
    and contents.contains(script.contents[first.start..last.next])
}

// Whether the lines of a file, from `top` on, show these new lines.
pub spec fn has_new_lines(saved: [Line], top: Int, new_lines: [NewLine]) -> Bool {
  0 <= top
    and top + new_lines.size <= saved.size
    and every at, line in new_lines { saved[top + at].signs == line.signs }
}

// How many more lines a file has after these edits.
pub spec fn lines_added(edits: [Edit]) -> Int {
  edits.sum(change => change.lines.size - (change.place.bottom - change.place.top))
}

// Returns the script's new contents. Returns none if they wouldn't read back as they're meant to,
// as when a stroke isn't in the file's encoding. The edits have to be in order.
pub fn rewrite(name: Str, script: Script, edits: [Edit]) -> List<u8>? {
  claim if result is some(contents) { reads_back(name, contents, script, edits) }
  claim if result is some(contents) { contents == spliced(script, edits) }

  // Lines that no edit touches keep their bytes.
  claim if result is some(contents) and are_in_order(edits, script.lines.size) {
    every bottom in 0..=script.lines.size {
      every top in 0..bottom {
        if are_untouched(top, bottom, edits) { keeps_lines(contents, script, top, bottom) }
      }
    }
  }

  var contents = List<u8>(), at: Size = 0
  for done, change in edits {
    invariant at == end_of(script, edits[..done])
      and contents == spliced_start(script, edits[..done])

    contents.extend(script.contents[at..script.lines[change.place.top].start])
    contents.append(try banner_bytes(script, change))
    at = script.lines[change.place.bottom - 1].end
  }

  contents.extend(script.contents[at..])
  prove every bottom in 0..=script.lines.size {
    every top in 0..bottom {
      if are_in_order(edits, script.lines.size) and are_untouched(top, bottom, edits) {
        keeps_lines(contents, script, top, bottom)
      }
    }
  } by {
    other_lines_are_kept(script, edits, top, bottom)
  }

  if reads_back(name, contents, script, edits) { contents } else { none }
}

// Whether `contents` shows the script's lines with just these edits, each in the same quotes as
// before.
pub fn reads_back(name: Str, contents: [u8], script: Script, edits: [Edit]) -> Bool {
  claim if result {
    every at, change in edits {
      has_new_lines(
        Script(name, contents).lines,
        change.place.top + lines_added(edits[..at]),
        change.lines,
      )
    }
  }

  var expected = List<Look>(), at = 0
  for done, change in edits {
    invariant expected.size == at + lines_added(edits[..done])
    invariant every earlier in 0..done {
      looks_like(
        expected,
        edits[earlier].place.top + lines_added(edits[..earlier]),
        edits[earlier].lines,
      )
    }

    expected.append(looks_of(script.lines[at..change.place.top]))
    spec above = expected
    for row, line in change.lines {
      invariant expected.size == above.size + row and expected[..above.size] == above
      invariant looks_like(expected, above.size, change.lines[..row])

      expected.push(Look(line.signs, script.lines[line.model]))
    }

    at = change.place.bottom
  }

  looks_of(Script(name, contents).lines) == expected + looks_of(script.lines[at..])
}

spec fn looks_like(looks: [Look], top: Int, new_lines: [NewLine]) -> Bool {
  0 <= top
    and top + new_lines.size <= looks.size
    and every at, line in new_lines { looks[top + at].signs == line.signs }
}

fn looks_of(lines: [Line]) -> List<Look> { lines.map(line => Look(line.signs, line)) }

// Returns the bytes that go from the start of a banner's first line to the end of its last.
pub fn banner_bytes(script: Script, change: Edit) -> List<u8>? {
  band = script.lines[change.place.top..change.place.bottom]
  encoding = script.encoding_of(band)
  var bytes = List<u8>()
  for at, line in change.lines {
    if at > 0 {
      // The old last line may be the file's last too, with no ending to copy.
      above = band[min(at - 1, band.size - 2)]
      bytes.extend(script.contents[above.end..above.next])
    }

    written = try line_bytes(script, change, line, encoding)
    bytes.append(with_dot(script, change.place, line, written))
    if backslashes.takes_blank(bytes, change.lines, at, script.lines)
        or (ends_in_its_colors(script, change.place, line) and bytes.last() != ' ') {
      bytes.push(' ')
    }
  }

  // A blank row at the end of the file is no line at all without an ending.
  if band[band.size - 1].end == script.contents.size
      and change.lines.last()?.signs.is_empty() == true {
    bytes.extend(script.contents[band[0].end..band[0].next])
  }

  bytes
}

fn line_bytes(script: Script, change: Edit, line: NewLine, encoding: Encoding) -> List<u8>? {
  (place, model) = (change.place, script.lines[line.model])
  (quoting, how) = line.in_force(script, place)

  // Even a row that stays the same is written again if it may have a backslash that isn't doubled.
  if line.signs == model.signs and not (how.has_escapes() and line.signs.has('\\')) {
    return copy script.contents[model.start..model.end]
  }

  after = line.signs.get(line.signs.size - line.inner().right)
  caption = try caption_bytes(script, change, line, encoding)
  (left, right) = try mark_bytes(script, place, line)

  // Spaces in place of tabs that the shell takes off would push the row to the right.
  tabs = stripped_tabs(script, place)
  if tabs > 0 and line.trim.logo == 0 and not line.is_blank() {
    if line.signs.first_items(tabs * tab_stop).any(sign => sign != ' ') { return none }
    row = shell.written(line.strokes()[tabs * tab_stop..], true, after, quoting, how)
    return concat([try encoding.encode("\t".repeat(tabs) + row), caption, right])
  }

  // Any logo is kept, and then the blanks that both lines have, in case they're tabs. A tab is kept
  // whole or not.
  tabs_end = end_of_quoted_tabs(script, place)
  source = if tabs_end is none or place.has_logo() { line.model } else { place.first_line() }
  (indented, marks) = (script.lines[source], place.frame_of(source))
  (old_row, new_row) = (marks.between(indented), line.trim.lettering(line.row()))
  indent = script.cells(indented)[marks.left..]
  var kept = line.trim.logo
  while kept < min(old_row.size, new_row.size) and old_row[kept] == ' ' and new_row[kept] == ' ' {
    kept += 1
  }

  if tabs_end is some(end) and kept < min(end, new_row.size) { return none }
  while line.trim.logo < kept < indent.size and indent[kept].at == indent[kept - 1].at { kept -= 1 }

  strokes = shell.written(new_row[kept..], kept == 0, after, quoting, how)
  before = script.contents[offset(indented, indent, 0)..offset(indented, indent, kept)]
  concat([left, before, try encoding.encode(strokes), caption, right])
}

// Returns the old bytes of the line's caption with any new words, and the blanks after it. Returns
// none if it would go into other quotes, or away from the arguments of its conversions.
fn caption_bytes(script: Script, change: Edit, line: NewLine, encoding: Encoding) -> List<u8>? {
  if line.trim.caption == 0 { return List<u8>() }
  place = change.place
  (source, marks) = (script.lines[line.caption_model], place.frame_of(line.caption_model))
  start = source.signs.size - place.trim_of(line.caption_model).within(marks).right
  end = stroke_end(source.signs[..source.signs.size - marks.right])
  loses_arguments = source.signs[start..end].has(conversion_mark)
    and source.quotes.any(quote => quote.start <= start < quote.end and source.encloses(quote))
    and marks.right_mark(source) != line.signs[line.signs.size - line.frame.right..]
  (quoting, how) = line.in_force(script, place)
  if loses_arguments or script.in_force_at(source, start) != (quoting, how) { return none }

  cells = script.cells(source)
  last = if marks.right == 0 and line.frame.right == 0 {
    source.end
  } else {
    offset(source, cells, end)
  }

  var bytes = List<u8>(), at = cells[start].at, blanks = line.trim.caption - (end - start)
  for swap in change.swaps {
    if place.line_of(swap.row) != line.caption_model { continue }
    bytes.extend(script.contents[at..cells[start + swap.start].at])
    bytes.append(try encoding.encode(shell.written(swap.word, false, none, quoting, how)))
    at = offset(source, cells, start + swap.end)
    blanks -= swap.word.size - (swap.end - swap.start)
  }

  concat([bytes, script.contents[at..last], " ".repeat(blanks)])
}

// Returns the line's left and right marks. Returns none if a color would go into other quotes.
fn mark_bytes(script: Script, place: Place, line: NewLine) -> (List<u8>, List<u8>)? {
  marks = line.recolored
    else return (
      part_bytes(script, Part { line: line.model, start: 0, end: line.frame.left }),
      right_bytes(script, script.lines[line.right_model], line.frame.right),
    )

  in_force = line.in_force(script, place)
  for part in marks.left {
    if part.line != line.model
        and script.in_force_at(script.lines[part.line], part.start) != in_force {
      return none
    }
  }

  (
    marks.left.flat_map(part => part_bytes(script, part)),
    marks.right.flat_map(part => part_bytes(script, part)),
  )
}

fn part_bytes(script: Script, part: Part) -> List<u8> {
  line = script.lines[part.line]
  cells = script.cells(line)
  copy script.contents[offset(line, cells, part.start)..offset(line, cells, part.end)]
}

// Whether a blank row would print nothing but colors of its own, and so not be read as a row.
fn ends_in_its_colors(script: Script, place: Place, line: NewLine) -> Bool {
  place.has_colors()
    and line.frame.left == line.signs.size
    and not script.lines[line.model].colors.is_empty()
}

// Returns a right mark of this many columns, with any blanks after it.
fn right_bytes(script: Script, line: Line, size: Size) -> List<u8> {
  if size == 0 { return [] }
  copy script.contents[script.cells(line)[line.signs.size - size].at..line.end]
}

// Puts a dot after a batch file's echo if its row is blank, or if the old strokes had one too.
fn with_dot(script: Script, place: Place, line: NewLine, take bytes: List<u8>) -> List<u8> {
  (model, left) = (script.lines[line.model], line.frame.left)
  if model.echo_end != left { return bytes }
  was_blank = stroke_end(line.frame.between(model)) == 0
  sample = script.lines[if was_blank { place.first_line() } else { line.model }]
  has_dot = line.is_blank() or script.contents[offset(sample, script.cells(sample), left)] == '.'

  at = offset(model, script.cells(model), left) - model.start
  if bytes.get(at) is some(' ' | '.') {
    bytes[at] = if has_dot { '.' } else { ' ' }
  } else if has_dot {
    bytes.insert(at, '.')
  }

  bytes
}

// Returns where a column's bytes begin in the file.
fn offset(line: Line, cells: [Cell], column: Int) -> Size { cells.get(column)?.at else line.end }

// A tab in quotes reaches another column when it's printed, so every row needs the same ones. If
// the banner is indented by such tabs, returns how far they reach from its first row's left mark.
fn end_of_quoted_tabs(script: Script, place: Place) -> Int? {
  mark = script.lines[place.top + 1].signs[..place.marks.middle.left]
  if not mark.any(sign => is_quote(sign)) { return none }
  first = place.first_line()
  indent = script.cells(script.lines[first])[place.frame_of(first).left..][..place.indent]
  (try indent.find_last_where(cell => script.contents[cell.at] == '\t')) + 1
}

// Returns how many tabs the shell takes off every row of a banner that has no marks.
fn stripped_tabs(script: Script, place: Place) -> Size {
  band = script.lines[place.top..place.bottom]
  if place.marks.middle.left > 0 or not band[0].before.strips_tabs() { return 0 }
  band
      .filter(line => not line.signs.is_empty())
      .map(line => script.contents[line.start..line.end].skip(0, "\t"))
      .min()
    else panic("a banner has strokes")
}
