// What becomes of two strokes that touch, by FIGlet's rules for "smushing".

// A blank that belongs to a letter. It shows as a space, but keeps other letters out.
pub const hard_blank: Char = '\u{0}'

// `bit` is the rule's value in a font's header.
pub table Rule | bit: Int {
  equal        | 1
  underscore   | 2
  hierarchy    | 4
  pair         | 8
  cross        | 16
  hard_blanks  | 32
}

// How close neighboring letters stand.
pub type Layout =
  | apart                // Each keeps its full width.
  | touching             // They close up until they touch.
  | overlapping          // They go a column further, and the later stroke covers the earlier.
  | merging(List<Rule>)  // They go a column further if these rules merge every pair of strokes.

pub fn is_visible(cell: Char) -> Bool { cell != ' ' and cell != hard_blank }

// Returns the one stroke that stands for both, or none if they can't share a cell.
pub fn Layout.merge(self, left: Char, right: Char) -> Char? {
  require left != ' ', right != ' '

  // Merging never rubs a stroke out, so a blank in a banner was a blank in every letter.
  claim if result is some(merged) {
    merged != ' ' and is_visible(merged) == (is_visible(left) or is_visible(right))
  }

  match self {
    :apart | :touching => none
    :overlapping => if right == hard_blank { left } else { right }
    :merging(rules) => {
      for rule in rules {
        if rule.merge(left, right) is some(merged) { return merged }
      }

      none
    }
  }
}

fn Rule.merge(self, left: Char, right: Char) -> Char? {
  match self {
    :equal => if left == right and left != hard_blank { left } else { none }
    :underscore => if left == '_' and rank(right) > 0 {
      right
    } else if right == '_' and rank(left) > 0 {
      left
    } else {
      none
    }
    :hierarchy => if 0 < rank(left) < rank(right) {
      right
    } else if 0 < rank(right) < rank(left) {
      left
    } else {
      none
    }
    :pair => if are_opposite(left, right) or are_opposite(right, left) { '|' } else { none }
    :cross => crossed(left, right)
    :hard_blanks => if left == hard_blank and right == hard_blank { left } else { none }
  }
}

// A stroke covers those of a lower rank. Rank 0 is outside the hierarchy.
table rank(stroke: Char) -> Int {
  '|'         => 1
  '/' or '\\' => 2
  '[' or ']'  => 3
  '{' or '}'  => 4
  '(' or ')'  => 5
  '<' or '>'  => 6
  else        => 0
}

table are_opposite(opening: Char, closing: Char) -> Bool {
  '[' | ']' => true
  '{' | '}' => true
  '(' | ')' => true
  _   | _   => false
}

table crossed(left: Char, right: Char) -> Char? {
  '/'  | '\\' => '|'
  '\\' | '/'  => 'Y'
  '>'  | '<'  => 'X'
  _    | _    => none
}
