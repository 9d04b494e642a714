// Merges each pair of strokes in `pairs`, and shows "." for a pair that doesn't merge.
fn merged(layout: Layout, pairs: Str) -> Text {
  var shown = ""
  for pair in pairs.words() {
    strokes = pair.char_list().map(c => if c == '$' { hard_blank } else { c })
    stroke = layout.merge(strokes[0], strokes[1]) else '.'
    shown.push_char(if stroke == hard_blank { '$' } else { stroke })
  }

  shown
}

test "each rule merges its own pairs and no others" {
  expect merged(:merging([:equal]), `|| ## |/ $$`) == "|#.."
  expect merged(:merging([:underscore]), `_| /_ _> __ _#`) == "|/>.."
  expect merged(:merging([:hierarchy]), `|/ \| /[ }] {( <) /\ || _|`) == `/\[}(<...`
  expect merged(:merging([:pair]), `[] ][ {} }{ () )( <> [)`) == "||||||.."
  expect merged(:merging([:cross]), `/\ \/ >< <>`) == "|YX."
  expect merged(:merging([:hard_blanks]), `$$ $| |$`) == "$.."
}

test "an overlap keeps the later stroke, unless that's a hard blank" {
  expect merged(:overlapping, `ab a$ $b $$`) == "bab$"
}

test "letters that stand apart or just touch never merge" {
  expect merged(each(Layout.apart, Layout.touching), `|| _/ $$`) == "..."
}
