// Works out where each letter of a row belongs on the stand.
import ./body { Seat }
import ./direction { Direction, direction_of }
import ./glyph { Glyph, thickness, visible_part }
import ./kneading { Kneading }
import ./material { materials_of }
import ./row { Letter, Row }
import ./springs { step_seconds }
import ./tiers { Tiers }
import ./vector { Vector }

// Neighbors' center lines are this far apart, so a slight lean brings them into contact.
const spacing = thickness + 4.0

// Kneaded dough may dent a neighbor this little, and any more pushes their seats apart. Letters
// that are jammed together hide each other, and may never come to rest.
const kneaded_spacing = thickness - 4.0
const space_width = 50.0

// The share of the way to the stand's middle that a tier glides in each step.
const centering = 6.0 * step_seconds

// How far a tier's letters reach.
pub data Line { left: F64, right: F64 }

pub fn Line.middle(self) -> F64 { (@left + @right) / 2.0 }

// The seats are found by a letter's id, and there's a line for each tier.
pub type Seating {
  seats: Map<Int, Seat>,
  pub readonly direction: Direction,
  pub readonly lines: List<Line>,
}
  // Nothing but dough has a mark.
  claim every _, seat in @seats { seat.material == :dough or seat.kneading.is_plain() }

pub fn Seating.new() -> Seating {
  Seating { seats: Map(), direction: :ltr, lines: [Line { left: 0.0, right: 0.0 }] }
}

pub spec fn Seating.has_seat(self, id: Int) -> Bool { @seats.has(id) }

pub spec fn Seating.is_on(self, id: Int, stand: Tiers, tier: Int) -> Bool {
  @seats.get(id) is some(seat)
    and seat.tier == tier
    and 0 <= tier < stand.floors.size
    and identical(seat.floor, stand.floors[tier])
}

pub fn Seating.seat_of(self, letter: Letter) -> Seat {
  proved require @has_seat(letter.id)

  @seats.get(letter.id) else panic("a letter in the row has no seat")
}

pub fn Seating.is_dough(self, id: Int) -> Bool { @seats.get(id)?.material == :dough }

// A kneaded shape is kept with the seat, so a letter that leaves the row loses it.
pub fn Seating.kneading_of(self, id: Int) -> Kneading { @seats.get(id)?.kneading else Kneading() }

// Each letter that's dough has the shape that it had, and any other is plain.
pub spec fn Seating.keeps_shapes_of(self, before: Seating) -> Bool {
  every id: Int {
    if @is_dough(id) {
      identical(@kneading_of(id), before.kneading_of(id))
    } else {
      @kneading_of(id).is_plain()
    }
  }
}

pub spec fn Seating.has_same_shapes(self, before: Seating) -> Bool {
  every id: Int { identical(@kneading_of(id), before.kneading_of(id)) }
}

pub spec fn Seating.is_all_plain(self) -> Bool {
  every id: Int { @kneading_of(id).is_plain() }
}

// Only dough keeps anything of a pull.
pub fn Seating.knead(edit self, letter: Letter, held: Int, pull: Vector) {
  if edit @seats.get(letter.id) is some(seat) and seat.material == :dough {
    seat.kneading = seat.kneading.after_pull(letter.body.glyph, held, pull)
  }
}

pub fn Seating.smooth(edit self) {
  claim @is_all_plain()

  for _, edit seat in @seats { seat.kneading = Kneading() }
}

// How many of these letters a reader comes to before `x`.
pub fn Seating.count_before(self, letters: [Letter], x: F64) -> Int {
  proved require every letter in letters { @has_seat(letter.id) }
  claim 0 <= result <= letters.size
  claim if (every letter in letters { x < @seat_of(letter).x }) {
    result == if @direction == :ltr { 0 } else { letters.size }
  }

  letters.count(letter => @direction.is_before(@seat_of(letter).x, x))
}

// Seats the letters so that those which stay on their tiers move as little as they can. Typing at
// either end of a tier moves none of them.
pub fn Seating.rearrange(edit self, served: Row, stand: Tiers) {
  proved require stand.places.size == served.letters.size
  claim every letter in served.letters { @has_seat(letter.id) }
  claim every at, letter in served.letters { @is_on(letter.id, stand, stand.places[at].tier) }
  claim @direction == direction_of(served.text())
  claim @keeps_shapes_of(old self)
  claim every id: Int {
    if @has_seat(id) {
      any letter in served.letters { letter.id == id }
    }
  }

  (letters, symbols) = (served.letters[..], served.symbols())
  materials = materials_of(symbols)
  shapes = List.filled_by(letters.size, at => {
    if materials[at] == :dough { @kneading_of(letters[at].id) } else { Kneading() }
  })

  way = direction_of(symbols.join(""))
  var xs = List<F64>(), lines = List<Line>()
  for tier in 0..stand.floors.size {
    span = stand.on_dish(tier)
    on_dish = letters[span.from..span.to]

    // The spaces of a break keep their seats past the line's end, in case they come back into it.
    next = stand.on_dish(tier + 1).from
    offsets = lined_up(letters[span.from..next], shapes[span.from..next], way)
    last = on_dish.find_last_where(takes_room)
    end = last.map(at => offsets[at] + way.sign * on_dish[at].body.glyph.half_width()) else 0.0
    middle = (lines.first() else @lines[0]).middle()
    shift = @least_shift(on_dish, offsets, tier) else (middle - end / 2.0)
    xs.append(offsets.map(x => x + shift))
    lines.push(Line { left: shift + min(end, 0.0), right: shift + max(end, 0.0) })
  }

  var seats = Map<Int, Seat>()
  for at, letter in letters {
    tier = stand.places[at].tier
    floor = stand.floors[tier]
    seats[letter.id] = Seat {
      x: xs[at],
      tier,
      floor,
      lean: lean_of(letter),
      material: materials[at],
      kneading: shapes[at],
    }
  }

  self = Seating { seats, direction: way, lines }
}

// An invisible character takes no room, and shares the seat before it.
fn takes_room(letter: Letter) -> Bool { not visible_part(letter.symbol).is_empty() }

// How far each letter is from the start of its line.
fn lined_up(letters: [Letter], shapes: [Kneading], way: Direction) -> List<F64> {
  glyphs = letters.map(letter => letter.glyph_for(way))
  var offsets = List<F64>(), x = 0.0
  var previous: Int? = none
  for at, letter in letters {
    if takes_room(letter) {
      distance = if previous is some(earlier) {
        (left, right) = way.left_and_right(earlier, at)
        neighbor_distance(glyphs[left], shapes[left], glyphs[right], shapes[right])
      } else {
        glyphs[at].half_width()
      }

      x += way.sign * distance
      previous = at
    }

    offsets.push(x)
  }

  offsets
}

// Where a line should start, or none if all of its letters are new to the tier.
fn Seating.least_shift(self, letters: [Letter], offsets: [F64], tier: Int) -> F64? {
  var shifts = List<F64>()
  for at, letter in letters {
    if @seats.get(letter.id) is some(before) and before.tier == tier {
      shifts.push(before.x - offsets[at])
    }
  }

  if shifts.is_empty() { none } else { shifts.sum() / F64(shifts.size) }
}

// The top tier's middle is the stand's.
pub fn Seating.is_centered(self) -> Bool {
  @lines.all(line => line.middle().is_near(@lines[0].middle(), 0.05))
}

// Moves each tier's seats a step toward the stand's middle, and returns how far each tier went.
pub fn Seating.center(edit self) -> List<F64> {
  claim @has_same_shapes(old self)

  shifts = @lines.map(line => (@lines[0].middle() - line.middle()) * centering)
  for _, edit seat in @seats { seat.x += shifts[seat.tier] }
  for tier, shift in shifts {
    @lines[tier] = Line { left: @lines[tier].left + shift, right: @lines[tier].right + shift }
  }

  shifts
}

// Each letter has a lean of its own for life, and neighbors mostly lean opposite ways. One that an
// accent makes taller than a capital leans less, or it could topple.
fn lean_of(letter: Letter) -> F64 {
  most = if letter.body.glyph.top() < -150.0 { 0.1 } else { 0.3 }
  most * (F64(letter.id) * 2.4).cos()
}

// The distance between two neighbors' origins. They tuck in until their strokes nearly meet, as an
// o does under the arm of a T.
fn neighbor_distance(
  left: Glyph,
  left_shape: Kneading,
  right: Glyph,
  right_shape: Kneading,
) -> F64 {
  side_by_side = left.half_width() + right.half_width()
  if left.beads.is_empty() { return side_by_side + space_width }
  if right.beads.is_empty() { return side_by_side + spacing }

  plain = max(side_by_side + spacing / 2.0, distance_for(spacing, left.beads, right.beads))
  if left_shape.is_plain() and right_shape.is_plain() { return plain }
  max(plain, distance_for(kneaded_spacing, left_shape.beads(left), right_shape.beads(right)))
}

// How far apart two letters have to be to leave this gap between their beads.
fn distance_for(gap: F64, left: [Vector], right: [Vector]) -> F64 {
  var distance = 0.0
  for a in left {
    for b in right {
      rise = a.y - b.y
      if rise.abs() >= gap { continue }
      distance = max(distance, a.x - b.x + (gap * gap - rise * rise).sqrt())
    }
  }

  distance
}
