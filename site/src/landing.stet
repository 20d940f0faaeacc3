// Decides where a carried letter lands.
import ./dish_shape { DishShape }
import ./glyph { thickness }
import ./plate { Plate }
import ./row { max_letters }
import ./tiers { Opening }
import ./vector { Vector }

// A tier takes a letter from this far above its letters' feet to this far below them, and this far
// past either end of its letters.
const reach_above = 140.0
const reach_below = 70.0
const reach_beside = 150.0

// Where a carried letter came from. It was pressed at `point`, when the stand had these dishes, and
// left this gap in this text. The gap is its old place until the text is edited.
pub data Source {
  point: Vector,
  dishes: List<DishShape>,
  gap: Opening,
  text: Text,
  has_old_place: Bool = true,
}

pub fn is_at_press(point: Vector, press: Vector) -> Bool {
  (point.x - press.x).abs() < thickness and (point.y - press.y).abs() < thickness
}

// A letter that's let go at this point goes back to its old place.
pub fn Source.takes_back(self, point: Vector) -> Bool {
  @has_old_place and is_at_press(point, @point)
}

// Where a letter would go if it were let go here, or none if it would miss or not fit.
pub fn opening_at(plate: Plate, point: Vector, source: Source) -> Opening? {
  claim result is none or plate.row.letters.size < max_letters

  // However the letters lie, only a full stand turns away one that's on a dish or low over it.
  claim if (any tier in 0..plate.tiers.floors.size {
    is_on_or_low_over(point, dish_of(plate, tier, source))
  }) {
    result is not none or plate.row.letters.size == max_letters
  }

  // A letter that's let go where it was taken from is never handed to another tier.
  claim if result is some(gap)
      and is_at_press(point, source.point)
      and 0 <= source.gap.tier < plate.tiers.floors.size {
    gap.tier == source.gap.tier
  }

  claim if result is some(gap) and source.takes_back(point) { gap.at == source.gap.at }

  // Any other goes in among its tier's letters, and so on that tier's side of the spaces of each
  // break. At the left end, it's the first of a left-to-right tier and the last of a right-to-left
  // one.
  claim if result is some(gap) and not source.takes_back(point) {
    span = plate.tiers.on_dish(gap.tier)
    is_at_left = every letter in plate.row.letters[span.from..span.to] {
      point.x < plate.seating.seat_of(letter).x
    }

    0 <= span.from <= gap.at <= span.to <= plate.row.letters.size
      and if is_at_left {
        gap.at == if plate.seating.direction == :ltr { span.from } else { span.to }
      }
  }

  if plate.row.letters.size == max_letters { return none }
  tier = try tier_that_takes(plate, point, source)

  // The rest have slumped together, so the nearest opening may not be the one that the letter left.
  if source.takes_back(point) { return Opening { tier, at: source.gap.at } }
  span = plate.tiers.on_dish(tier)
  passed = plate.seating.count_before(plate.row.letters[span.from..span.to], point.x)
  Opening { tier, at: span.from + passed }
}

// This keeps a figure of its own, so that a slip in `reach_above` breaks the proof.
spec fn is_on_or_low_over(point: Vector, dish: DishShape) -> Bool {
  dish.has(point) or (dish.is_under(point) and point.y - dish.floor > -140.0)
}

fn tier_that_takes(plate: Plate, point: Vector, source: Source) -> Int? {
  claim if is_at_press(point, source.point) { result == own_tier(plate, source) }
  claim result is not none
    or (every tier in 0..plate.tiers.floors.size {
      not is_on_or_low_over(point, dish_of(plate, tier, source))
    })

  if is_at_press(point, source.point) { return own_tier(plate, source) }
  var nearest: Int? = none
  for tier, floor in plate.tiers.floors {
    is_nearer = nearest is not some(other)
      or (point.y - floor).abs() < (point.y - plate.tiers.floors[other]).abs()
    if is_nearer and reaches(plate, tier, point, source) { nearest = tier }
  }

  nearest
}

// An edit may have taken away the tier that a letter came from.
fn own_tier(plate: Plate, source: Source) -> Int {
  min(source.gap.tier, plate.tiers.floors.size - 1)
}

// A letter's own tier reaches as far as it was taken from. So one that's held by a high accent can
// slide along at that height, and is still set down.
fn reaches(plate: Plate, tier: Int, point: Vector, source: Source) -> Bool {
  claim if is_on_or_low_over(point, dish_of(plate, tier, source)) { result }

  (dish, line) = (dish_of(plate, tier, source), plate.seating.lines[tier])
  also = if tier == own_tier(plate, source) {
    source.point
  } else {
    Vector { x: line.middle(), y: dish.floor }
  }

  is_low = is_in_span(point.y - dish.floor, -reach_above, reach_below, also.y - dish.floor)
  is_over_line = is_in_span(point.x, line.left - reach_beside, line.right + reach_beside, also.x)
  dish.has(point) or (is_low and (is_over_line or dish.is_under(point)))
}

// A dish keeps the size that it had at the press, but moves up or down with its tier.
fn dish_of(plate: Plate, tier: Int, source: Source) -> DishShape {
  DishShape { ..source.dishes[tier], floor: plate.tiers.floors[tier] }
}

// The span from `low` to `high` is widened to take in `also`, with a stroke's thickness to spare.
fn is_in_span(value: F64, low: F64, high: F64, also: F64) -> Bool {
  (value > low or value > also - thickness) and (value < high or value < also + thickness)
}
