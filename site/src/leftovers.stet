// What has fallen off the row: whole letters on their way out of the picture, and crumbs of sand.
import ./crumbs { Crumbs }
import ./row { Letter, Row }
import ./seating { Seating }
import ./vector { Vector }

const out_of_sight = 700.0

// Crumbs pile up this near to sand, and the rest of the plate stays clean.
const crumb_spread = 70.0

pub type Leftovers {
  pub readonly letters: List<Letter> = [],
  // The lowest floor that the letters have had to pass, even if that tier has since gone.
  deepest_floor: F64 = 0.0,
  pub readonly crumbs: Crumbs = Crumbs(),
}

pub fn Leftovers.new() -> Leftovers { Leftovers {} }

pub fn Leftovers.is_still(self) -> Bool { @letters.is_empty() and @crumbs.is_still }

pub fn Leftovers.add(edit self, take letter: Letter, lowest_floor: F64) {
  if letter.body.material == :sand {
    @crumbs.crumble(letter.body, lowest_floor)
  } else {
    @letters.push(letter)
  }
}

// Throws off a letter that an edit has deleted.
pub fn Leftovers.flick_away(edit self, take letter: Letter, lowest_floor: F64) {
  if letter.body.beads.is_empty() { return }
  side = (F64(letter.id) * 1.7).cos()
  velocity = Vector { x: 120.0 * side, y: -760.0 }
  letter.move_body((edit body) => body.toss(velocity, spin: 5.0 * side))
  @add(letter, lowest_floor)
}

// This is 0 as a letter passes the stand's foot, and 1 when it's out of sight.
pub fn Leftovers.share_fallen(self, letter: Letter) -> F64 {
  (letter.body.origin.y - @deepest_floor) / out_of_sight
}

pub fn Leftovers.step(edit self, served: Row, seats: Seating, lowest_floor: F64) {
  proved require every letter in served.letters { seats.has_seat(letter.id) }

  @drop_letters(lowest_floor)
  @scatter_crumbs(served, seats)
}

fn Leftovers.drop_letters(edit self, lowest_floor: F64) {
  @deepest_floor = max(lowest_floor, if @letters.is_empty() { 0.0 } else { @deepest_floor })
  for edit letter in @letters { letter.move_body((edit body) => body.step(none, none)) }
  bottom = @deepest_floor + out_of_sight
  @letters.retain(letter => letter.body.origin.y < bottom)
}

fn Leftovers.scatter_crumbs(edit self, served: Row, seats: Seating) {
  proved require every letter in served.letters { seats.has_seat(letter.id) }

  var sandy = List<Vector>()
  for letter in served.letters {
    if letter.body.material != :sand { continue }
    floor = seats.seat_of(letter).floor
    @crumbs.shed_from(letter.body, floor)
    sandy.push(Vector { x: letter.body.origin.x, y: floor })
  }

  @crumbs.step(
    place => sandy.any(feet => feet.y == place.y and feet.x.is_near(place.x, crumb_spread))
  )
}
