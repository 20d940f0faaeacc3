// Works out where each letter of a row belongs on the plate.
import ./body { Seat }
import ./direction { Direction, direction_of }
import ./glyph { Glyph, thickness, visible_part }
import ./material { materials_of }
import ./row { Letter }

// Neighbors' center lines are this far apart, so a slight lean brings them into contact.
const spacing = thickness + 4.0
const space_width = 50.0

// The seats are found by a letter's id, and the row reaches from `left` to `right`.
pub type Seating {
  seats: Map<Int, Seat>,
  pub readonly direction: Direction,
  pub readonly left: F64,
  pub readonly right: F64,
}

pub fn Seating.new() -> Seating {
  Seating { seats: Map(), direction: :ltr, left: 0.0, right: 0.0 }
}

fn Seating.middle(self) -> F64 { (@left + @right) / 2.0 }

pub spec fn Seating.has_seat(self, id: Int) -> Bool { @seats.has(id) }

pub fn Seating.seat_of(self, letter: Letter) -> Seat {
  proved require @has_seat(letter.id)

  @seats.get(letter.id) else panic("a letter in the row has no seat")
}

// Seats the letters so that those which had seats already move as little as they can. Typing at
// either end moves none of them.
pub fn Seating.rearrange(edit self, letters: [Letter]) {
  claim every letter in letters { @has_seat(letter.id) }
  claim @direction == direction_of(letters.map(letter => letter.symbol).join(""))

  symbols = letters.map(letter => letter.symbol)
  materials = materials_of(symbols)
  way = direction_of(symbols.join(""))
  var seats = Map<Int, Seat>(), shifts = List<F64>(), x = 0.0, end = 0.0
  var previous: Int? = none
  for at, letter in letters {
    // An invisible character takes no room, and shares the seat before it.
    if not visible_part(letter.symbol).is_empty() {
      mold = letter.body.glyph
      distance = if previous is some(earlier) {
        (left, right) = way.left_and_right(earlier, at)
        advance(letters[left].body.glyph, letters[right].body.glyph)
      } else {
        mold.half_width()
      }

      x += way.sign * distance
      end = x + way.sign * mold.half_width()
      previous = at
    }

    seats[letter.id] = Seat { x, lean: lean_of(letter), material: materials[at] }
    if @seats.get(letter.id) is some(before) { shifts.push(before.x - x) }
  }

  shift = if shifts.is_empty() { @middle() - end / 2.0 } else { shifts.sum() / F64(shifts.size) }
  for _, edit seat in seats { seat.x += shift }
  self = Seating {
    seats,
    direction: way,
    left: shift + min(end, 0.0),
    right: shift + max(end, 0.0),
  }
}

// Each letter has a lean of its own for life, and neighbors mostly lean opposite ways. One that an
// accent makes taller than a capital leans less, or it could topple.
fn lean_of(letter: Letter) -> F64 {
  most = if letter.body.glyph.top() < -150.0 { 0.1 } else { 0.3 }
  most * (F64(letter.id) * 2.4).cos()
}

// The distance between two neighbors' origins. They tuck in until their strokes nearly meet, as an
// o does under the arm of a T.
fn advance(left: Glyph, right: Glyph) -> F64 {
  side_by_side = left.half_width() + right.half_width()
  if left.beads.is_empty() { return side_by_side + space_width }
  if right.beads.is_empty() { return side_by_side + spacing }

  var distance = side_by_side + spacing / 2.0
  for a in left.beads {
    for b in right.beads {
      rise = a.y - b.y
      if rise.abs() >= spacing { continue }
      distance = max(distance, a.x - b.x + (spacing * spacing - rise * rise).sqrt())
    }
  }

  distance
}
