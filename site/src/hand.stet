// What a pointer does to the plate: it pokes a letter, stretches or kneads it, plucks it out and
// puts it back.
import ./body { Grip }
import ./dish_shape { DishShape }
import ./glyph { symbols_of, thickness }
import ./landing { Source, opening_at }
import ./matching { Kept, Untouched }
import ./plate { Plate }
import ./row { Letter, Row, max_letters }
import ./stepping { Handling }
import ./tiers { Opening }
import ./vector { Vector }

const poke_distance = 8.0

// The letter is named by its id, since the text may be edited while it's held. The dishes stay
// as they were at the press, since the camera waits for the hand.
data Pull { id: Int, grip: Grip, start: Source, dishes: List<DishShape>, has_moved: Bool = false }

fn Pull.toward(self, target: Vector) -> Pull { Pull { ..self, grip: Grip { ..@grip, target } } }
fn Pull.span(self) -> Vector { @grip.target - @start.point }

// Where a carried letter was, and in what text. It has no old place once the text has been edited.
pub data OldPlace { at: Int, text: Text }

pub type Hand = empty | pulling(Pull) | carrying(letter: Letter, pull: Pull, old_place: OldPlace?)

// A carried letter can be set down on this plate without its id clashing.
pub spec fn Hand.goes_with(self, plate: Plate) -> Bool {
  if self is :carrying(letter, _, _) { plate.row.is_spare(letter.id) } else { true }
}

// Takes hold of the nearest bead, if there's one within reach.
pub fn Hand.grab(edit self, plate: Plate, point: Vector, reach: F64, dishes: [DishShape]) {
  claim if old self is not :empty {
    identical(self, old self)
  } else {
    match self {
      :empty => true
      :pulling(pull) => any letter in plate.row.letters {
        letter.id == pull.id and 0 <= pull.grip.bead < letter.body.beads.size
      }
      :carrying(_, _, _) => false
    }
  }

  claim if old self is :empty and self is :pulling(pull) {
    @came_from(point) and not pull.has_moved
  }

  if self is not :empty { return }
  var nearest = reach
  for letter in plate.row.letters {
    for bead, position in letter.body.positions() {
      distance = (position - point).length()
      if distance >= nearest { continue }
      nearest = distance
      grip = Grip { bead, target: position }
      start = Source { point, tier: plate.seating.seat_of(letter).tier }
      self = :pulling(Pull { id: letter.id, grip, start, dishes })
    }
  }
}

pub fn Hand.is_pulling(self, id: Int) -> Bool { self is :pulling(pull) and pull.id == id }

// It has stretched a letter of dough, and would leave a mark if it let go now.
pub fn Hand.is_kneading(self, plate: Plate) -> Bool {
  self is :pulling(pull) and pull.has_moved and plate.seating.is_dough(pull.id)
}

pub spec fn Hand.is_carrying(self, letter: Letter) -> Bool {
  self is :carrying(held, _, _) and identical(held, letter)
}

// Whatever it holds was taken by a press at this point.
pub spec fn Hand.came_from(self, point: Vector) -> Bool {
  self is not :pulling(pull) | :carrying(_, pull, _) or identical(pull.start.point, point)
}

// A move to this point would pull the letter further than its material can stand.
spec fn Hand.would_pop(self, plate: Plate, at: Int, point: Vector) -> Bool {
  require 0 <= at < plate.row.letters.size

  letter = plate.row.letters[at]
  self is :pulling(pull)
    and pull.id == letter.id
    and (point - pull.start.point).length() > plate.seating.seat_of(letter).material.snap
}

pub fn Hand.move_to(edit self, edit plate: Plate, point: Vector) {
  // A long pull moves the held letter from the row to the hand, and leaves the rest as they were.
  claim every at, letter in old plate.row.letters {
    if (old self).would_pop(old plate, at, point) {
      @is_carrying(letter)
        and self is :carrying(_, _, some(place))
        and place.at == at
        and identical(
          plate.row.letters,
          (old plate).row.letters[..at] + (old plate).row.letters[at + 1..],
        )
    }
  }

  // Any other move leaves the plate alone, and neither picks up a letter nor drops one.
  claim if not (any at in 0..old plate.row.letters.size {
    (old self).would_pop(old plate, at, point)
  }) {
    identical(plate, old plate)
      and if old self is :carrying(letter, _, _) {
        @is_carrying(letter)
      } else {
        self is not :carrying(_, _, _)
      }
  }

  // A letter that comes out remembers the text that it was in, wherever it's then carried.
  claim if self is :carrying(_, _, old_place) {
    if old self is :carrying(_, _, before) {
      old_place == before
    } else {
      old_place is some(place) and place.text == old plate.row.text()
    }
  }

  claim if self is :pulling(pull) { (old self).is_pulling(pull.id) }
  claim if self is :carrying(_, pull, _) { identical(pull.grip.target, point) }
  claim every press: Vector {
    if (old self).came_from(press) { @came_from(press) }
  }

  self = match replace(edit self, :empty) {
    :empty => :empty
    :pulling(pull) => pull_to(edit plate, pull, point)
    :carrying(letter, pull, old_place) => :carrying(letter, pull.toward(point), old_place)
  }
}

fn pull_to(edit plate: Plate, take pull: Pull, point: Vector) -> Hand {
  at = plate.row.index_of(pull.id) else return :empty
  letter = plate.row.letters[at]
  seat = plate.seating.seat_of(letter)
  home = seat.point() + letter.body.beads[pull.grip.bead].mold
  distance = (point - pull.start.point).length()
  if distance > seat.material.snap {
    pull.start.tier = seat.tier  // An edit may have moved it since the press.
    old_place = OldPlace { at, text: plate.row.text() }
    return :carrying(plate.pluck(at), pull.toward(point), old_place)
  }

  if distance > poke_distance { pull.has_moved = true }
  pull.grip.target = home + (point - home) * seat.material.stretch
  :pulling(pull)
}

// The old place of a carried letter that's back where it was taken from.
pub fn Hand.place_to_put_back(self) -> OldPlace? {
  :carrying(_, pull, old_place) = self else return none
  if pull.start.is_at(pull.grip.target) { old_place } else { none }
}

// Where a carried letter would go if it were let go now.
fn Hand.opening(self, plate: Plate) -> Opening? {
  // It's the opening that the letter is over, unless that's being put back.
  claim if self is :carrying(_, pull, _) {
    offered = opening_at(plate, pull.grip.target, pull.start, pull.dishes)
    result?.tier == offered?.tier and (@place_to_put_back() is not none or result == offered)
  }

  :carrying(_, pull, _) = self else return none
  gap = try opening_at(plate, pull.grip.target, pull.start, pull.dishes)

  // The rest have slumped together, so the nearest opening may not be the one that the letter left.
  Opening { ..gap, at: @place_to_put_back()?.at else gap.at }
}

pub fn Hand.let_go(edit self, edit plate: Plate) {
  proved require @goes_with(plate)
  claim self is :empty

  // A carried letter is put back, or goes into the opening that it's over, if there's one. Nothing
  // else is added, and the end of a stretch or a poke keeps the spelling.
  claim if old self is :carrying(letter, _, _) {
    before = old plate.row.letters
    if (old self).place_to_put_back() is some(place) {
      is_put_back(plate.row, old plate.row, letter, place)
    } else if (old self).opening(old plate) is some(gap) {
      identical(plate.row.letters, before[..gap.at] + [letter] + before[gap.at..])
    } else {
      identical(plate.row.letters, before)
    }
  } else {
    plate.row.has_same_letters(old plate.row)
  }

  // A poke leaves no mark.
  claim if old self is :pulling(pull) and not pull.has_moved {
    plate.seating.has_same_shapes(old plate.seating)
  }

  (old_place, opening) = (@place_to_put_back(), @opening(plate))
  match replace(edit self, :empty) {
    :empty => {}
    :carrying(letter, _, _) => if old_place is some(place) {
      put_back(edit plate, letter, place)
    } else if opening is some(gap) {
      plate.insert(gap.at, letter)
    } else {
      plate.discard(letter)
    }
    :pulling(pull) => if plate.row.index_of(pull.id) is some(at) {
      if pull.has_moved { plate.knead(at, pull.grip.bead, pull.span()) } else { plate.poke(at) }
    }
  }
}

// The row spells the old text. If that needs no characters parted, it's this very letter that went
// back, and the rest are just as they were.
spec fn is_put_back(after: Row, before: Row, letter: Letter, place: OldPlace) -> Bool {
  letters = before.letters[..place.at] + [letter] + before.letters[place.at..]
  symbols = symbols_of(place.text)
  (symbols.size > max_letters or after.symbols() == symbols)
    and (letters.map(it => it.symbol) != symbols or identical(after.letters, letters))
}

fn put_back(edit plate: Plate, take letter: Letter, place: OldPlace) {
  proved require plate.row.is_spare(letter.id)
  claim is_put_back(plate.row, old plate.row, letter, place)

  plate.insert(place.at, letter)

  // Its neighbors may have joined into one character while it was out, and this parts them again.
  if plate.row.symbols() != symbols_of(place.text) {
    plate.retype(place.text, :listed([Kept { from: place.at, to: place.at }]))
  }
}

// Retypes the plate. If that changes its text, a carried letter loses its old place.
pub fn Hand.hold_through_edit(edit self, edit plate: Plate, text: Str, untouched: Untouched) {
  claim plate.row.is_edit_of(old plate.row)

  before = plate.row.text()
  plate.retype(text, untouched)
  if plate.row.text() != before and edit self is :carrying(_, _, old_place) { old_place = none }
}

// A letter that has an old place goes back to it, and anything else is let go where it is.
pub fn Hand.interrupt(edit self, edit plate: Plate) {
  proved require @goes_with(plate)
  claim self is :empty
  claim if old self is :carrying(_, _, some(place)) and symbols_of(place.text).size <= max_letters {
    plate.row.symbols() == symbols_of(place.text)
  }

  // It sets back the recovery of no letter that stayed in the row.
  claim every before in old plate.row.letters {
    every after in plate.row.letters {
      if after.id == before.id { after.body.has_rested(before.body, 0) }
    }
  }

  :carrying(letter, _, some(place)) = self else return @let_go(edit plate)
  put_back(edit plate, letter, place)
  self = :empty
}

// Moves time on, for the plate and for whatever's in the hand.
pub fn Hand.advance(edit self, edit plate: Plate, steps: Size) {
  claim plate.row.has_same_letters(old plate.row)
  claim if old self is :carrying(before, old_pull, old_place) {
    self is :carrying(after, pull, place)
      and identical(pull, old_pull)
      and after.id == before.id
      and after.symbol == before.symbol
      and place == old_place
  } else {
    identical(self, old self)
  }

  // Each frame counts toward the recovery of every letter but the one that's pulled.
  claim every at, letter in plate.row.letters {
    @is_pulling(letter.id) or letter.body.has_rested((old plate).row.letters[at].body, steps)
  }

  plate.advance(steps, handling: @handling(plate))
  if edit self is :carrying(letter, pull, _) {
    for _ in 0..steps { letter.move_body((edit body) => body.step(none, pull.grip)) }
  }
}

fn Hand.handling(self, plate: Plate) -> Handling {
  match self {
    :empty => :untouched
    :pulling(pull) => :pulled(pull.id, pull.grip)
    :carrying(letter, _, _) => {
      gap = @opening(plate) else return :passed_over
      :parted(gap, 2.0 * letter.body.glyph.half_width() + thickness)
    }
  }
}
