// Works out how wide a row is once a shell script's printf has printed it, and how wide it may be.
import ./frame { Frame }
import ./picture { width_on_screen }
import ./script { Line, tab_stop }

// The room that some printed text takes: its `columns` up to its first tab, and those from that
// tab's stop on.
pub data Span { columns: Int = 0, after_tab: Int? = none, is_blank: Bool = true }

// Returns the column where it ends, if it begins in this one.
pub fn Span.end(self, start: Int) -> Int {
  more = @after_tab else return start + @columns
  ((start + @columns).floor_div(tab_stop) + 1) * tab_stop + more
}

// Returns the last column where it can begin, to end by this one.
fn Span.last_start(self, end: Int) -> Int {
  more = @after_tab else return end - @columns
  (end - more).floor_div(tab_stop) * tab_stop - 1 - @columns
}

pub fn Span.then(self, next: Span) -> Span {
  is_blank = @is_blank and next.is_blank
  more = @after_tab else return Span { ..next, columns: @columns + next.columns, is_blank }
  Span { columns: @columns, after_tab: next.end(more), is_blank }
}

// What's written in the columns `start..end` of a line is printed up to the screen's column
// `reach`, and `rest` follows it on that line. It can grow by `spare` columns before it pushes that
// along, and by no more than `limit`.
pub data Field { start: Size, end: Size, reach: Int, spare: Int, limit: Int?, rest: Span }

// Returns the field that a line's row is in, and how many of its columns the row prints.
fn field_of(line: Line, marks: Frame) -> (Field, Int)? {
  field = try line.fields.first_where(other => other.start <= marks.left < other.end)
  unseen = line.colors
    .filter(color => marks.left <= color.start < line.signs.size - marks.right)
    .sum(color => color.end - color.start)
  (field, width_on_screen(marks.between(line)) - unseen)
}

// Returns how many columns the line prints with this row between its marks, or 0 if it isn't
// printf's.
pub fn printed_width(line: Line, marks: Frame, row: [Char]) -> Int {
  (field, own) = field_of(line, marks) else return 0
  field.rest.end(field.reach + max(width_on_screen(row) - own, field.spare))
}

// Whether this row would be cut short, or push a side out, further than the line's own does.
pub fn overflows(line: Line, marks: Frame, row: [Char]) -> Bool {
  (field, own) = field_of(line, marks) else return false
  limit = field.limit else return false
  width_on_screen(row) > max(own + limit, width_on_screen(marks.between(line)))
}

// Returns how many columns the line may have between its marks, if it's printf's.
pub fn room(line: Line, marks: Frame, screen: Int) -> Int? {
  (field, own) = try field_of(line, marks)
  on_screen = field.rest.last_start(screen) - field.reach
  own + min(on_screen, field.limit else on_screen)
}
