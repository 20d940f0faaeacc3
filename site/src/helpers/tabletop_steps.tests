// How the tests without a browser serve a greeting, and handle its letters.
import ../breaks { Width }
import ../press { Pointer }
import ../springs { steps_per_second }
import ../tabletop { Tabletop }
import ../vector { Vector }
import ./samples { dishes_under }

// A pull that takes a letter on any tier well above the stand.
pub const out = Vector { y: -2400.0 }

// Everything has to come to rest within 15 seconds.
pub fn settle(edit scene: Tabletop) {
  for _ in 0..15 * 20 {
    if not scene.plate.is_still() { scene.apply(:frame(steps_per_second / 20)) }
  }

  expect scene.plate.is_still()
}

pub fn served(text: Str, width: Width = :wide) -> Tabletop {
  var scene = Tabletop(text, width)
  settle(edit scene)
  scene
}

// The first bead is at the top of d, h, k, o and u.
pub fn bead_of(scene: Tabletop, at: Int, bead: Int = 0) -> Vector {
  scene.plate.row.letters[at].body.position(bead)
}

pub fn top_of(scene: Tabletop, at: Int) -> Vector {
  scene.plate.row.letters[at].body.positions().min_by(bead => bead.y) else panic("that's a space")
}

// A bead's place from its letter's seat.
pub fn place_of(scene: Tabletop, at: Int, bead: Int = 0) -> Vector {
  bead_of(scene, at, bead) - scene.plate.seating.seat_of(scene.plate.row.letters[at]).point()
}

// The letters are drawn so big that it's the limit in units which tells a poke from a pull.
pub fn pointer_at(point: Vector) -> Pointer {
  Pointer { pixel: point * 64.0, point, units_per_pixel: 1.0 / 64.0 }
}

// Presses at a point and moves on by any `pull`, without letting go.
pub fn take_hold(edit scene: Tabletop, point: Vector, pull: Vector? = none, reach: F64 = 50.0) {
  scene.apply(:grab(pointer_at(point), reach, dishes_under(scene.plate)))
  if pull is some(span) { drag_to(edit scene, point + span) }
}

pub fn drag_to(edit scene: Tabletop, point: Vector) { scene.apply(:drag(pointer_at(point))) }

pub fn let_go_at(edit scene: Tabletop, point: Vector) {
  drag_to(edit scene, point)
  scene.apply(:let_go)
}

pub fn is_carrying(scene: Tabletop) -> Bool { scene.hand is :carrying(_, _, _) }

// `after_caret` is how many characters follow the caret.
pub fn type_text(edit scene: Tabletop, text: Str, after_caret: Int = 0) {
  scene.apply(:new_text(text, :after_caret(after_caret)))
}
