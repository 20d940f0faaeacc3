// Which way a greeting runs. The whole row has one direction, and mixed text isn't reordered.
import unicode

// The names are those of HTML's `dir`. `sign` is the way that x goes from one letter to the next.
pub table Direction | sign: F64 {
  ltr               | 1.0
  rtl               | -1.0
}

// Of two neighbors in reading order, gives the one on the left and then the one on the right.
pub fn Direction.left_and_right(self, earlier: Int, later: Int) -> (Int, Int) {
  if self == :ltr { (earlier, later) } else { (later, earlier) }
}

// A reader comes to `x` before `other`.
pub fn Direction.is_before(self, x: F64, other: F64) -> Bool {
  if self == :ltr { x < other } else { x > other }
}

// What a symbol looks like in a row that runs this way. A ( opens a phrase in either, so it's drawn
// as a ) in one.
pub fn Direction.face_of(self, symbol: Str) -> Text {
  if self == :ltr { return symbol }
  var face = ""
  for char in symbol.chars { face.push_char(mirrored(char)) }
  face
}

table mirrored(char: Char) -> Char {
  '('  => ')'
  ')'  => '('
  '['  => ']'
  ']'  => '['
  '{'  => '}'
  '}'  => '{'
  '<'  => '>'
  '>'  => '<'
  '«'  => '»'
  '»'  => '«'
  else => char
}

pub fn direction_of(text: Str) -> Direction {
  for char in text.chars {
    if letter_direction(char) is some(first) { return first }
  }

  :ltr
}

pub fn may_read_backward(text: Str) -> Bool {
  match direction_of(text) {
    :ltr => text.chars.any(char => letter_direction(char) == :rtl)
    :rtl => text.chars.any(char => letter_direction(char) == :ltr or unicode.is_digit(char))
  }
}

// This stretches an Arabic word, but Unicode gives it no script of its own.
const tatweel = '\u{640}'

// This is none for anything but a letter.
fn letter_direction(char: Char) -> Direction? {
  // Unicode counts one emoji and a few invisible fillers as letters.
  if not unicode.is_letter(char) or char == 'ℹ' or unicode.is_default_ignorable(char) {
    return none
  }

  if unicode.script(char) is :hebrew | :arabic or char == tatweel { :rtl } else { :ltr }
}
