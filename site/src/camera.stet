// Keeps the stand in the middle of the picture. The camera moves so that the letters needn't.
import ./breaks { max_tiers }
import ./dish_shape { DishShape, center_y, shadow_drop }
import ./glyph { thickness }
import ./plate { Plate }
import ./seating { Line }
import ./vector { Vector }

const shortest_row = 330.0
const rim_width = 95.0
const wobble_room = 30.0
const margin = 18.0
const room_above = 265.0
const room_below = 135.0

// Each dish is at least this much wider on either side than the one above it.
const taper = 14.0

// A dish on a post is nearer eye level, so it looks flatter than one on the table.
const raised_depth = 56.0

// The dishes are always drawn under the camera, and there are five. Those that no tier needs are
// tucked under the lowest, so that they can slide out from it. The picture runs from `top` to
// `bottom`.
pub data Camera { dishes: List<DishShape>, top: F64, bottom: F64 }

pub fn Camera.framing(plate: Plate) -> Camera {
  middle = occupied(plate, 0).middle()
  var dishes = List<DishShape>(), least = 0.0
  for tier, floor in plate.tiers.floors {
    line = occupied(plate, tier)
    width = 2.0 * max(line.right - middle, middle - line.left)
    reach = max(max(width, shortest_row) * 0.54 + rim_width, least)
    depth = raised_depth + if tier + 1 == plate.tiers.floors.size { reach * 0.035 } else { 0.0 }
    dishes.push(DishShape { middle, reach, depth, floor })
    least = reach + taper
  }

  base = dishes[dishes.size - 1]
  dishes.grow_by(max_tiers - dishes.size, base)
  upper = plate.row.letters[..plate.tiers.on_dish(0).to]
  highest = upper.map(letter => letter.body.glyph.top()).min() else 0.0
  Camera {
    dishes,
    top: min(-room_above, highest - thickness / 2.0),
    bottom: base.floor + max(room_below, center_y + shadow_drop + base.depth + margin),
  }
}

// A dish also has to hold any letter that's still sliding in from far away.
fn occupied(plate: Plate, tier: Int) -> Line {
  var line = plate.seating.lines[tier]
  span = plate.tiers.on_dish(tier)
  for letter in plate.row.letters[span.from..span.to] {
    if letter.body.beads.is_empty() { continue }
    line.left = min(line.left, letter.body.origin.x + wobble_room)
    line.right = max(line.right, letter.body.origin.x - wobble_room)
  }

  line
}

pub fn Camera.glide_toward(edit self, goal: Camera, seconds: F64) {
  share = 1.0 - (-6.0 * seconds).exp()
  @top += (goal.top - @top) * share
  @bottom += (goal.bottom - @bottom) * share
  var has_arrived = @top.is_near(goal.top, 0.05) and @bottom.is_near(goal.bottom, 0.05)
  for tier, edit dish in @dishes {
    dish += (goal.dishes[tier] - dish) * share
    left = goal.dishes[tier] - dish
    if [left.middle, left.reach, left.depth, left.floor].any(it => it.abs() > 0.05) {
      has_arrived = false
    }
  }

  if has_arrived { self = goal }
}

// The goal for a camera that has to keep still: it only raises or lowers each dish to its tier.
pub fn Camera.waiting_for(self, goal: Camera) -> Camera {
  var still = copy self
  for tier, edit dish in still.dishes { dish.floor = goal.dishes[tier].floor }
  still
}

// The dish that's on the table, which is the widest.
pub fn Camera.base(self) -> DishShape { @dishes[max_tiers - 1] }

fn Camera.width(self) -> F64 { 2.0 * (@base().reach + margin) }
fn Camera.height(self) -> F64 { @bottom - @top }

pub fn Camera.view_box(self) -> Text {
  "{@base().middle - @width() / 2.0} {@top} {@width()} {@height()}"
}

// The browser centers the view box in a picture of this size, as large as it will fit.
pub fn Camera.units_per_pixel(self, picture: Vector) -> F64 {
  max(@width() / max(picture.x, 1.0), @height() / max(picture.y, 1.0))
}

pub fn Camera.point_under(self, pixel: Vector, picture: Vector) -> Vector {
  center = Vector { x: @base().middle, y: @top + @height() / 2.0 }
  center + (pixel - picture / 2.0) * @units_per_pixel(picture)
}
