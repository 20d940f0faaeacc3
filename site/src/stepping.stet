// Moves the letters on the stand on by one step of the simulation.
import ./body { Grip }
import ./contact
import ./row { Letter, Row }
import ./seating { Seating }
import ./tiers { Opening, Tiers }
import ./vector { Vector }

// What a hand is doing to the row. A tier is parted to make room for a carried letter, and the
// stand is passed over by one that it wouldn't take.
pub type Handling =
  | untouched
  | pulled(id: Int, grip: Grip)
  | parted(gap: Opening, width: F64)
  | passed_over

pub fn step_row(edit served: Row, edit seats: Seating, stand: Tiers, handling: Handling) {
  proved require every letter in served.letters { seats.has_seat(letter.id) }
  claim served.symbols() == old served.symbols()
  claim served.has_same_letters(old served)
  claim have_rested(old served, served, handling, 1)
  claim seats.has_same_shapes(old seats)
  claim served.all_face(seats.direction)

  if handling is :untouched and not seats.is_centered() {
    center_tiers(edit served, edit seats, stand)
  }

  contact.press_neighbors(edit served, stand.places, seats.direction)
  step_letters(edit served, seats, handling)
}

// A tier's letters glide along with their seats, so that centering it doesn't shake them.
fn center_tiers(edit served: Row, edit seats: Seating, stand: Tiers) {
  claim served.has_same_letters(old served) and have_rested(old served, served, :untouched, 0)

  shifts = seats.center()
  for at in 0..served.letters.size {
    shift = Vector { x: shifts[stand.places[at].tier] }
    served.move_body(at, (edit body) => body.move_to(body.origin + shift))
  }
}

fn step_letters(edit served: Row, seats: Seating, handling: Handling) {
  proved require every letter in served.letters { seats.has_seat(letter.id) }
  claim served.symbols() == old served.symbols()
  claim served.has_same_letters(old served)
  claim have_rested(old served, served, handling, 1)
  claim served.all_face(seats.direction)

  for at in 0..served.letters.size {
    var seat = seats.seat_of(served.letters[at])
    if handling is :parted(gap, width) and gap.tier == seat.tier {
      seat.x += seats.direction.sign * if at < gap.at { -width / 2.0 } else { width / 2.0 }
    }

    grip = handling.grip_on(served.letters[at])
    served.turn_letter(at, seats.direction)
    served.move_body(at, (edit body) => body.step(seat, grip))
  }
}

fn Handling.grip_on(self, letter: Letter) -> Grip? {
  if self is :pulled(id, grip) and id == letter.id { grip } else { none }
}

// Each letter that isn't pulled is this many steps further on with its recovery.
pub spec fn have_rested(before: Row, after: Row, handling: Handling, steps: Int) -> Bool {
  before.letters.size == after.letters.size
    and (every at, letter in after.letters {
      (handling is :pulled(id, _) and id == letter.id)
        or letter.body.has_rested(before.letters[at].body, steps)
    })
}
