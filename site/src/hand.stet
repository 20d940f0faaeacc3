// What a pointer does to the plate: it pokes a letter, stretches it, plucks it out and puts it
// back.
import ./body { Grip }
import ./glyph { thickness }
import ./plate { Handling, Plate }
import ./row { Letter }
import ./vector { Vector }

const poke_distance = 8.0

// The letter is named by its id, since the text may be edited while it's held.
data Pull { id: Int, grip: Grip, start: Vector, has_moved: Bool = false }

pub type Hand = empty | pulling(Pull) | carrying(letter: Letter, grip: Grip)

// A carried letter can be set down on this plate without its id clashing.
pub spec fn Hand.goes_with(self, plate: Plate) -> Bool {
  if self is :carrying(letter, _) { plate.row.is_spare(letter.id) } else { true }
}

// Takes hold of the nearest bead, if there's one within reach.
pub fn Hand.grab(edit self, plate: Plate, point: Vector, reach: F64) {
  if self is not :empty { return }
  var nearest = reach
  for letter in plate.row.letters {
    for bead, position in letter.body.positions() {
      distance = (position - point).length()
      if distance >= nearest { continue }
      nearest = distance
      self = :pulling(Pull { id: letter.id, grip: Grip { bead, target: position }, start: point })
    }
  }
}

pub fn Hand.move_to(edit self, edit plate: Plate, point: Vector) {
  self = match replace(edit self, :empty) {
    :empty => :empty
    :pulling(pull) => pull_to(edit plate, pull, point)
    :carrying(letter, grip) => :carrying(letter, Grip { ..grip, target: point })
  }
}

fn pull_to(edit plate: Plate, take pull: Pull, point: Vector) -> Hand {
  at = plate.row.index_of(pull.id) else return :empty
  letter = plate.row.letters[at]
  seat = plate.seating.seat_of(letter)
  home = Vector { x: seat.x } + letter.body.beads[pull.grip.bead].mold
  distance = (point - pull.start).length()
  if distance > seat.material.snap {
    return :carrying(plate.pluck(at), Grip { ..pull.grip, target: point })
  }

  if distance > poke_distance { pull.has_moved = true }
  pull.grip.target = home + (point - home) * seat.material.stretch
  :pulling(pull)
}

pub fn Hand.let_go(edit self, edit plate: Plate) {
  proved require @goes_with(plate)

  match replace(edit self, :empty) {
    :empty => {}
    :carrying(letter, grip) => match plate.opening_at(grip.target) {
      some(at) => plate.insert(at, letter)
      none => plate.discard(letter)
    }
    :pulling(pull) => if not pull.has_moved and plate.row.index_of(pull.id) is some(at) {
      plate.poke(at)
    }
  }
}

// Moves time on, for the plate and for whatever's in the hand.
pub fn Hand.advance(edit self, edit plate: Plate, steps: Int) {
  plate.advance(steps, handling: @handling(plate))
  if edit self is :carrying(letter, grip) {
    for _ in 0..steps { letter.body.step(none, grip) }
  }
}

fn Hand.handling(self, plate: Plate) -> Handling {
  match self {
    :empty => :untouched
    :pulling(pull) => :pulled(pull.id, pull.grip)
    :carrying(letter, grip) => {
      at = plate.opening_at(grip.target) else return :untouched
      :parted(at, 2.0 * letter.body.glyph.half_width() + thickness)
    }
  }
}
