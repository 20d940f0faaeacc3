// The plate and the hand that's over it. The page changes them only through this type, so a rule
// that ties the two together holds in whatever order its events come.
import ./hand { Hand }
import ./plate { Plate }
import ./vector { Vector }

pub type Tabletop { pub readonly plate: Plate, pub readonly hand: Hand }
  claim @hand.goes_with(@plate)

pub fn Tabletop.new(text: Str) -> Tabletop { Tabletop { plate: Plate(text), hand: :empty } }

pub fn Tabletop.retype(edit self, text: Str, after_caret: Int) { @plate.retype(text, after_caret) }
pub fn Tabletop.jiggle(edit self) { @plate.jiggle() }
pub fn Tabletop.grab(edit self, point: Vector, reach: F64) { @hand.grab(@plate, point, reach) }
pub fn Tabletop.drag_to(edit self, point: Vector) { @hand.move_to(edit @plate, point) }
pub fn Tabletop.let_go(edit self) { @hand.let_go(edit @plate) }
pub fn Tabletop.advance(edit self, steps: Int) { @hand.advance(edit @plate, steps) }
