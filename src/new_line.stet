// A line of a new banner, as it shows.
import ./fields
import ./frame { Frame, Trim }
import ./picture { width_on_screen }
import ./place { Place }
import ./printing { Printing }
import ./recoloring { Recolored }
import ./script { Line, Script }
import ./shell { Quoting }

// It has the left mark of the old line `model` and the right mark of
// `right_model`, and any caption is that of `caption_model`. `signs` is all that it shows.
// If it was added among lines whose colors differ, `recolored` has its marks. `needs_blank` says
// that a blank has to follow its last backslash.
pub data NewLine {
  model: Int,
  right_model: Int,
  caption_model: Int,
  recolored: Recolored?,
  frame: Frame,
  trim: Trim,
  signs: List<Char>,
  needs_blank: Bool,
}

// Returns how many columns it takes in its file.
pub fn NewLine.width(self) -> Int {
  claim result >= width_on_screen(@signs) and (result > width_on_screen(@signs)) == @needs_blank

  width_on_screen(@signs) + Int(@needs_blank)
}

// Returns how many columns it takes once printf has printed it, or 0 if it isn't printf's.
pub fn NewLine.printed_width(self, lines: [Line], place: Place) -> Int {
  fields.printed_width(lines[@model], place.frame_of(@model), @row())
}

pub fn NewLine.overflows(self, lines: [Line], place: Place) -> Bool {
  fields.overflows(lines[@model], place.frame_of(@model), @row())
}

// Returns the frame around just its lettering.
pub fn NewLine.inner(self) -> Frame { @trim.within(@frame) }

pub fn NewLine.row(self) -> [Char] { @signs[@frame.left..@signs.size - @frame.right] }

pub fn NewLine.is_blank(self) -> Bool { @row().all(sign => sign == ' ') }

// Returns what's in force between its marks.
pub fn NewLine.in_force(self, script: Script, place: Place) -> (Quoting, Printing) {
  script.in_force_at(script.lines[@model], place.frame_of(@model).left)
}

pub fn NewLine.strokes(self) -> [Char] { @signs[@inner().left..@signs.size - @inner().right] }
