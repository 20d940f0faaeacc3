// What a pointer does to the plate: it pokes a letter, stretches it, plucks it out and puts it
// back.
import ./body { Grip }
import ./dish_shape { DishShape }
import ./glyph { thickness }
import ./plate { Handling, Plate }
import ./row { Letter }
import ./vector { Vector }

const poke_distance = 8.0

// The letter is named by its id, since the text may be edited while it's held. The dish stays
// where it was at the press, since the camera waits for the hand.
data Pull { id: Int, grip: Grip, start: Vector, dish: DishShape, has_moved: Bool = false }

fn Pull.toward(self, target: Vector) -> Pull { Pull { ..self, grip: Grip { ..@grip, target } } }

pub type Hand = empty | pulling(Pull) | carrying(letter: Letter, pull: Pull)

// A carried letter can be set down on this plate without its id clashing.
pub spec fn Hand.goes_with(self, plate: Plate) -> Bool {
  if self is :carrying(letter, _) { plate.row.is_spare(letter.id) } else { true }
}

// Takes hold of the nearest bead, if there's one within reach.
pub fn Hand.grab(edit self, plate: Plate, point: Vector, reach: F64, dish: DishShape) {
  claim if old self is not :empty {
    identical(self, old self)
  } else {
    match self {
      :empty => true
      :pulling(pull) => any letter in plate.row.letters {
        letter.id == pull.id and 0 <= pull.grip.bead < letter.body.beads.size
      }
      :carrying(_, _) => false
    }
  }

  if self is not :empty { return }
  var nearest = reach
  for letter in plate.row.letters {
    for bead, position in letter.body.positions() {
      distance = (position - point).length()
      if distance >= nearest { continue }
      nearest = distance
      grip = Grip { bead, target: position }
      self = :pulling(Pull { id: letter.id, grip, start: point, dish })
    }
  }
}

pub fn Hand.is_pulling(self, id: Int) -> Bool { self is :pulling(pull) and pull.id == id }

pub spec fn Hand.is_carrying(self, letter: Letter) -> Bool {
  self is :carrying(held, _) and identical(held, letter)
}

// A move to this point would pull the letter further than its material can stand.
spec fn Hand.would_pop(self, plate: Plate, at: Int, point: Vector) -> Bool {
  require 0 <= at < plate.row.letters.size

  letter = plate.row.letters[at]
  self is :pulling(pull)
    and pull.id == letter.id
    and (point - pull.start).length() > plate.seating.seat_of(letter).material.snap
}

pub fn Hand.move_to(edit self, edit plate: Plate, point: Vector) {
  // A long pull moves the held letter from the row to the hand, and leaves the rest as they were.
  claim every at, letter in old plate.row.letters {
    if (old self).would_pop(old plate, at, point) {
      @is_carrying(letter)
        and identical(
          plate.row.letters,
          (old plate).row.letters[..at] + (old plate).row.letters[at + 1..],
        )
    }
  }

  // Any other move leaves the plate alone, and neither picks up a letter nor drops one.
  claim if not (any at in 0..old plate.row.letters.size {
    (old self).would_pop(old plate, at, point)
  }) {
    identical(plate, old plate)
      and if old self is :carrying(letter, _) {
        @is_carrying(letter)
      } else {
        self is not :carrying(_, _)
      }
  }

  claim if self is :pulling(pull) { (old self).is_pulling(pull.id) }

  self = match replace(edit self, :empty) {
    :empty => :empty
    :pulling(pull) => pull_to(edit plate, pull, point)
    :carrying(letter, pull) => :carrying(letter, pull.toward(point))
  }
}

fn pull_to(edit plate: Plate, take pull: Pull, point: Vector) -> Hand {
  at = plate.row.index_of(pull.id) else return :empty
  letter = plate.row.letters[at]
  seat = plate.seating.seat_of(letter)
  home = Vector { x: seat.x } + letter.body.beads[pull.grip.bead].mold
  distance = (point - pull.start).length()
  if distance > seat.material.snap { return :carrying(plate.pluck(at), pull.toward(point)) }

  if distance > poke_distance { pull.has_moved = true }
  pull.grip.target = home + (point - home) * seat.material.stretch
  :pulling(pull)
}

pub fn Hand.let_go(edit self, edit plate: Plate) {
  proved require @goes_with(plate)
  claim self is :empty

  // A carried letter goes into the opening that it's over, if there's one. Nothing else is added,
  // and the end of a stretch or a poke keeps the spelling.
  claim if old self is :carrying(letter, pull) {
    before = old plate.row.letters
    match (old plate).opening_at(pull.grip.target, pull.start, pull.dish) {
      some(at) => identical(plate.row.letters, before[..at] + [letter] + before[at..])
      none => identical(plate.row.letters, before)
    }
  } else {
    plate.row.has_same_letters(old plate.row)
  }

  match replace(edit self, :empty) {
    :empty => {}
    :carrying(letter, pull) => match plate.opening_at(pull.grip.target, pull.start, pull.dish) {
      some(at) => plate.insert(at, letter)
      none => plate.discard(letter)
    }
    :pulling(pull) => if not pull.has_moved and plate.row.index_of(pull.id) is some(at) {
      plate.poke(at)
    }
  }
}

// Moves time on, for the plate and for whatever's in the hand.
pub fn Hand.advance(edit self, edit plate: Plate, steps: Size) {
  claim plate.row.has_same_letters(old plate.row)
  claim if old self is :carrying(before, _) {
    self is :carrying(after, _) and after.id == before.id and after.symbol == before.symbol
  } else {
    identical(self, old self)
  }

  // Each frame counts toward the recovery of every letter but the one that's pulled.
  claim every at, letter in plate.row.letters {
    @is_pulling(letter.id) or letter.body.has_rested((old plate).row.letters[at].body, steps)
  }

  plate.advance(steps, handling: @handling(plate))
  if edit self is :carrying(letter, pull) {
    for _ in 0..steps { letter.move_body((edit body) => body.step(none, pull.grip)) }
  }
}

fn Hand.handling(self, plate: Plate) -> Handling {
  match self {
    :empty => :untouched
    :pulling(pull) => :pulled(pull.id, pull.grip)
    :carrying(letter, pull) => {
      at = plate.opening_at(pull.grip.target, pull.start, pull.dish) else return :untouched
      :parted(at, 2.0 * letter.body.glyph.half_width() + thickness)
    }
  }
}
