// Decides where a carried letter lands.
import ./dish_shape { DishShape }
import ./glyph { thickness }
import ./plate { Plate }
import ./row { max_letters }
import ./tiers { Opening }
import ./vector { Vector }

// A tier takes a letter from this far above its letters' feet to this far below them, and this far
// past either end of its letters.
const reach_above = 140.0
const reach_below = 70.0
const reach_beside = 150.0

// Where a letter was pressed, and the tier that it came out of.
pub data Source { point: Vector, tier: Int }

pub fn Source.is_at(self, point: Vector) -> Bool {
  (point.x - @point.x).abs() < thickness and (point.y - @point.y).abs() < thickness
}

// Where a letter would go if it were let go here, or none if it would miss or not fit.
pub fn opening_at(
  plate: Plate,
  point: Vector,
  taken_from: Source,
  dishes: [DishShape],
) -> Opening? {
  claim if result is some(gap) { 0 <= gap.at <= plate.row.letters.size < max_letters }

  // However the letters lie, only a full stand turns away one that's on a dish or low over it.
  claim if (any tier in 0..plate.tiers.floors.size {
    is_on_or_low_over(point, dish_of(plate, tier, dishes))
  }) {
    result is not none or plate.row.letters.size == max_letters
  }

  // A letter that's let go where it was taken from is never handed to another tier.
  claim if result is some(gap)
      and taken_from.is_at(point)
      and 0 <= taken_from.tier < plate.tiers.floors.size {
    gap.tier == taken_from.tier
  }

  // It goes in among its tier's letters, and so on that tier's side of the spaces of each break. At
  // the left end, it's the first of a left-to-right tier and the last of a right-to-left one.
  claim if result is some(gap) {
    span = plate.tiers.on_dish(gap.tier)
    is_at_left = every letter in plate.row.letters[span.from..span.to] {
      point.x < plate.seating.seat_of(letter).x
    }

    span.from <= gap.at <= span.to
      and if is_at_left {
        gap.at == if plate.seating.direction == :ltr { span.from } else { span.to }
      }
  }

  if plate.row.letters.size == max_letters { return none }
  tier = try tier_that_takes(plate, point, taken_from, dishes)
  span = plate.tiers.on_dish(tier)
  passed = plate.seating.count_before(plate.row.letters[span.from..span.to], point.x)
  Opening { tier, at: span.from + passed }
}

// This keeps a figure of its own, so that a slip in `reach_above` breaks the proof.
spec fn is_on_or_low_over(point: Vector, dish: DishShape) -> Bool {
  dish.has(point) or (dish.is_under(point) and point.y - dish.floor > -140.0)
}

fn tier_that_takes(plate: Plate, point: Vector, taken_from: Source, dishes: [DishShape]) -> Int? {
  claim if taken_from.is_at(point) { result == own_tier(plate, taken_from) }
  claim result is not none
    or (every tier in 0..plate.tiers.floors.size {
      not is_on_or_low_over(point, dish_of(plate, tier, dishes))
    })

  if taken_from.is_at(point) { return own_tier(plate, taken_from) }
  var nearest: Int? = none
  for tier, floor in plate.tiers.floors {
    is_nearer = nearest is not some(other)
      or (point.y - floor).abs() < (point.y - plate.tiers.floors[other]).abs()
    if is_nearer and reaches(plate, tier, point, taken_from, dishes) { nearest = tier }
  }

  nearest
}

// An edit may have taken away the tier that a letter came from.
fn own_tier(plate: Plate, taken_from: Source) -> Int {
  min(taken_from.tier, plate.tiers.floors.size - 1)
}

// A letter's own tier reaches as far as it was taken from. So one that's held by a high accent can
// slide along at that height, and is still set down.
fn reaches(
  plate: Plate,
  tier: Int,
  point: Vector,
  taken_from: Source,
  dishes: [DishShape],
) -> Bool {
  claim if is_on_or_low_over(point, dish_of(plate, tier, dishes)) { result }

  (dish, line) = (dish_of(plate, tier, dishes), plate.seating.lines[tier])
  also = if tier == own_tier(plate, taken_from) {
    taken_from.point
  } else {
    Vector { x: line.middle(), y: dish.floor }
  }

  is_low = is_in_span(point.y - dish.floor, -reach_above, reach_below, also.y - dish.floor)
  is_over_line = is_in_span(point.x, line.left - reach_beside, line.right + reach_beside, also.x)
  dish.has(point) or (is_low and (is_over_line or dish.is_under(point)))
}

// A dish keeps the size that it had at the press, but moves up or down with its tier.
fn dish_of(plate: Plate, tier: Int, dishes: [DishShape]) -> DishShape {
  DishShape { ..dishes[tier], floor: plate.tiers.floors[tier] }
}

// The span from `low` to `high` is widened to take in `also`, with a stroke's thickness to spare.
fn is_in_span(value: F64, low: F64, high: F64, also: F64) -> Bool {
  (value > low or value > also - thickness) and (value < high or value < also + thickness)
}
