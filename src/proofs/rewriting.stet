part of rewriting

proof fn other_lines_are_kept(script: Script, edits: [Edit], top: Int, bottom: Int) {
  require are_in_order(edits, script.lines.size), 0 <= top < bottom <= script.lines.size
  require are_untouched(top, bottom, edits)
  require every change in edits { banner_bytes(script, change) returns _ }
  claim keeps_lines(spliced(script, edits), script, top, bottom)

  (from, to) = (script.lines[top].start, script.lines[bottom - 1].next)
  prove every change in edits {
    to <= script.lines[change.place.top].start or script.lines[change.place.bottom - 1].end <= from
  } by {
    if bottom <= change.place.top { script.lines_are_in_order(bottom - 1, change.place.top) }
    if change.place.bottom <= top { script.lines_are_in_order(change.place.bottom - 1, top) }
  }

  other_bytes_are_kept(script, edits, from, to, script.contents.size)
}

proof fn other_bytes_are_kept(script: Script, edits: [Edit], from: Int, to: Int, end: Int) {
  require are_in_order(edits, script.lines.size), 0 <= from <= to <= end <= script.contents.size
  require every change in edits {
    to <= script.lines[change.place.top].start or script.lines[change.place.bottom - 1].end <= from
  }

  claim (spliced_start(script, edits) + bytes_between(script, end_of(script, edits), end)).contains(
    script.contents[from..to]
  )
  decreases edits.size

  (start, rest) = (spliced_start(script, edits), bytes_between(script, end_of(script, edits), end))
  if end_of(script, edits) <= from {
    prove appears_at(
      start + rest,
      script.contents[from..to],
      start.size + from - end_of(script, edits),
    )
  } else {
    earlier = edits[..edits.size - 1]
    next = script.lines[edits[edits.size - 1].place.top].start
    other_bytes_are_kept(script, earlier, from, to, next)
  }
}
