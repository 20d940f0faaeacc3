// What a pointer does to the plate: it pokes a letter, stretches or kneads it, plucks it out and
// puts it back.
import ./body { Grip }
import ./dish_shape { DishShape }
import ./glyph { symbols_of, thickness }
import ./landing { Source, is_at_press, opening_at }
import ./matching { Kept, Untouched }
import ./plate { Plate }
import ./press { Pointer, Press }
import ./row { Letter, Row, max_letters }
import ./stepping { Handling }
import ./tiers { Opening }
import ./vector { Vector }

// The letter is named by its id, since the text may be edited while it's held. The dishes stay
// as they were at the press, since the camera waits for the hand.
data Pull { id: Int, grip: Grip, press: Press, dishes: List<DishShape> }

fn Pull.span(self) -> Vector { @grip.target - @press.start.point }

pub type Hand = empty | pulling(Pull) | carrying(letter: Letter, grip: Grip, source: Source)

// A carried letter can be set down on this plate without its id clashing.
pub spec fn Hand.goes_with(self, plate: Plate) -> Bool {
  if self is :carrying(letter, _, _) { plate.row.is_spare(letter.id) } else { true }
}

// Takes hold of the nearest bead, if there's one within reach.
pub fn Hand.grab(edit self, plate: Plate, pointer: Pointer, reach: F64, dishes: [DishShape]) {
  claim if old self is not :empty {
    identical(self, old self)
  } else {
    match self {
      :empty => true
      :pulling(pull) => any letter in plate.row.letters {
        letter.id == pull.id and 0 <= pull.grip.bead < letter.body.beads.size
      }
      :carrying(_, _, _) => false
    }
  }

  claim if old self is :empty and self is :pulling(pull) { identical(pull.press, Press(pointer)) }

  if self is not :empty { return }
  var nearest = reach
  for letter in plate.row.letters {
    for bead, position in letter.body.positions() {
      distance = (position - pointer.point).length()
      if distance >= nearest { continue }
      nearest = distance
      grip = Grip { bead, target: position }
      self = :pulling(Pull { id: letter.id, grip, press: Press(pointer), dishes })
    }
  }
}

pub fn Hand.is_pulling(self, id: Int) -> Bool { self is :pulling(pull) and pull.id == id }

// It has stretched a letter of dough, and would leave a mark if it let go now.
pub fn Hand.is_kneading(self, plate: Plate) -> Bool {
  self is :pulling(pull) and not pull.press.is_poke() and plate.seating.is_dough(pull.id)
}

pub spec fn Hand.is_carrying(self, letter: Letter) -> Bool {
  self is :carrying(held, _, _) and identical(held, letter)
}

// Whatever it holds was taken by a press at this point.
pub spec fn Hand.came_from(self, point: Vector) -> Bool {
  match self {
    :empty => true
    :pulling(pull) => identical(pull.press.start.point, point)
    :carrying(_, _, source) => identical(source.point, point)
  }
}

// This move would pull the letter further than its material can stand.
spec fn Hand.would_pop(self, plate: Plate, at: Int, pointer: Pointer) -> Bool {
  require 0 <= at < plate.row.letters.size

  :pulling(pull) = self else return false
  (letter, press) = (plate.row.letters[at], pull.press.after_move(pointer))
  pull.id == letter.id
    and press.is_followed()
    and (press.goal - press.start.point).length() > plate.seating.seat_of(letter).material.snap
}

pub fn Hand.move_to(edit self, edit plate: Plate, pointer: Pointer) {
  // A long pull moves the held letter from the row to the hand, and leaves the rest as they were.
  claim every at, letter in old plate.row.letters {
    if (old self).would_pop(old plate, at, pointer) {
      @is_carrying(letter)
        and self is :carrying(_, _, source)
        and source.gap.at == at
        and identical(
          plate.row.letters,
          (old plate).row.letters[..at] + (old plate).row.letters[at + 1..],
        )
    }
  }

  // Any other move leaves the plate alone, and neither picks up a letter nor drops one.
  claim if not (any at in 0..old plate.row.letters.size {
    (old self).would_pop(old plate, at, pointer)
  }) {
    identical(plate, old plate)
      and if old self is :carrying(letter, _, _) {
        @is_carrying(letter)
      } else {
        self is not :carrying(_, _, _)
      }
  }

  // A letter that comes out remembers the text that it was in, wherever it's then carried.
  claim if self is :carrying(_, _, source) {
    if old self is :carrying(_, _, before) {
      identical(source, before)
    } else {
      source.has_old_place and source.text == old plate.row.text()
    }
  }

  claim if self is :pulling(pull) {
    old self is :pulling(before)
      and pull.id == before.id
      and identical(pull.press, before.press.after_move(pointer))
  }

  // Once it has popped out, a letter is under the pointer, wherever the picture has gone.
  claim if self is :carrying(_, grip, _) { identical(grip.target, pointer.point) }
  claim every press: Vector {
    if (old self).came_from(press) { @came_from(press) }
  }

  self = match replace(edit self, :empty) {
    :empty => :empty
    :pulling(pull) => pull_to(edit plate, pull, pointer)
    :carrying(letter, grip, source) =>
      :carrying(letter, Grip { ..grip, target: pointer.point }, source)
  }
}

fn pull_to(edit plate: Plate, take pull: Pull, pointer: Pointer) -> Hand {
  pull.press = pull.press.after_move(pointer)
  if not pull.press.is_followed() { return :pulling(pull) }
  at = plate.row.index_of(pull.id) else return :empty
  letter = plate.row.letters[at]
  seat = plate.seating.seat_of(letter)
  (start, goal) = (pull.press.start.point, pull.press.goal)
  if (goal - start).length() > seat.material.snap {
    gap = Opening { tier: seat.tier, at }
    source = Source { point: start, dishes: pull.dishes, gap, text: plate.row.text() }
    return :carrying(plate.pluck(at), Grip { ..pull.grip, target: pointer.point }, source)
  }

  home = seat.point() + letter.body.beads[pull.grip.bead].mold
  pull.grip.target = home + (goal - home) * seat.material.stretch
  :pulling(pull)
}

// If the gesture ended now, a carried letter would go back to its old place. After an interruption
// it does so from anywhere.
pub fn Hand.would_put_back(self, is_interrupted: Bool) -> Bool {
  :carrying(_, grip, source) = self else return false
  if is_interrupted { source.has_old_place } else { source.takes_back(grip.target) }
}

pub fn Hand.let_go(edit self, edit plate: Plate, is_interrupted: Bool) {
  proved require @goes_with(plate)
  claim self is :empty

  // A carried letter is put back, or goes into the opening that it's over, if there's one. Nothing
  // else is added, and the end of a stretch or a poke keeps the spelling.
  claim if old self is :carrying(letter, grip, source) {
    before = old plate.row.letters
    if source.has_old_place and (is_interrupted or is_at_press(grip.target, source.point)) {
      is_put_back(plate.row, old plate.row, letter, source)
    } else if opening_at(old plate, grip.target, source) is some(gap) {
      identical(plate.row.letters, before[..gap.at] + [letter] + before[gap.at..])
    } else {
      identical(plate.row.letters, before)
    }
  } else {
    plate.row.has_same_letters(old plate.row)
  }

  // A poke leaves no mark.
  claim if old self is :pulling(pull) and pull.press.is_poke() {
    plate.seating.has_same_shapes(old plate.seating)
  }

  // It sets back the recovery of no letter that stayed in the row.
  claim every before in old plate.row.letters {
    every after in plate.row.letters {
      if after.id == before.id { after.body.has_rested(before.body, 0) }
    }
  }

  goes_back = @would_put_back(is_interrupted)
  match replace(edit self, :empty) {
    :empty => {}
    :carrying(letter, grip, source) => if goes_back {
      put_back(edit plate, letter, source)
    } else if opening_at(plate, grip.target, source) is some(gap) {
      plate.insert(gap.at, letter)
    } else {
      plate.discard(letter)
    }
    :pulling(pull) => if plate.row.index_of(pull.id) is some(at) {
      if pull.press.is_poke() {
        plate.poke(at)
      } else {
        plate.knead(at, pull.grip.bead, pull.span())
      }
    }
  }
}

// The row spells the old text. If that needs no characters parted, it's this very letter that went
// back, and the rest are just as they were.
spec fn is_put_back(after: Row, before: Row, letter: Letter, source: Source) -> Bool {
  letters = before.letters[..source.gap.at] + [letter] + before.letters[source.gap.at..]
  symbols = symbols_of(source.text)
  (symbols.size > max_letters or after.symbols() == symbols)
    and (letters.map(it => it.symbol) != symbols or identical(after.letters, letters))
}

fn put_back(edit plate: Plate, take letter: Letter, source: Source) {
  proved require plate.row.is_spare(letter.id)
  claim is_put_back(plate.row, old plate.row, letter, source)

  at = source.gap.at
  plate.insert(at, letter)

  // Its neighbors may have joined into one character while it was out, and this parts them again.
  if plate.row.symbols() != symbols_of(source.text) {
    plate.retype(source.text, :listed([Kept { from: at, to: at }]))
  }
}

// Retypes the plate. If that changes its text, a carried letter loses its old place.
pub fn Hand.hold_through_edit(edit self, edit plate: Plate, text: Str, untouched: Untouched) {
  claim plate.row.is_edit_of(old plate.row)

  before = plate.row.text()
  plate.retype(text, untouched)
  if plate.row.text() != before and edit self is :carrying(_, _, source) {
    source.has_old_place = false
  }
}

// Moves time on, for the plate and for whatever's in the hand.
pub fn Hand.advance(edit self, edit plate: Plate, steps: Size) {
  claim plate.row.has_same_letters(old plate.row)
  claim if old self is :carrying(before, old_grip, old_source) {
    self is :carrying(after, grip, source)
      and identical(grip, old_grip)
      and after.id == before.id
      and after.symbol == before.symbol
      and identical(source, old_source)
  } else {
    identical(self, old self)
  }

  // Each frame counts toward the recovery of every letter but the one that's pulled.
  claim every at, letter in plate.row.letters {
    @is_pulling(letter.id) or letter.body.has_rested((old plate).row.letters[at].body, steps)
  }

  plate.advance(steps, handling: @handling(plate))
  if edit self is :carrying(letter, grip, _) {
    for _ in 0..steps { letter.move_body((edit body) => body.step(none, grip)) }
  }
}

fn Hand.handling(self, plate: Plate) -> Handling {
  match self {
    :empty => :untouched
    :pulling(pull) => :pulled(pull.id, pull.grip)
    :carrying(letter, grip, source) => {
      gap = opening_at(plate, grip.target, source) else return :passed_over
      :parted(gap, 2.0 * letter.body.glyph.half_width() + thickness)
    }
  }
}
