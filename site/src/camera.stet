// Keeps the row in the middle of the picture. The camera moves so that the letters needn't.
import ./dish_shape { DishShape }
import ./plate { Plate }
import ./vector { Vector }

const shortest_row = 330.0
const rim_width = 95.0
const wobble_room = 30.0
const margin = 18.0
const top = -265.0
const height = 400.0

// The dish is always drawn under the camera, and `reach` is half its width.
pub data Camera { middle: F64, reach: F64 }

// The dish also has to hold any letter that's still sliding in from far away.
pub fn Camera.framing(plate: Plate) -> Camera {
  var left = plate.seating.lines[0].left, right = plate.seating.lines[0].right
  for letter in plate.row.letters {
    if letter.body.beads.is_empty() { continue }
    left = min(left, letter.body.origin.x + wobble_room)
    right = max(right, letter.body.origin.x - wobble_room)
  }

  Camera { middle: (left + right) / 2.0, reach: max(right - left, shortest_row) * 0.54 + rim_width }
}

pub fn Camera.glide_toward(edit self, goal: Camera, seconds: F64) {
  share = 1.0 - (-6.0 * seconds).exp()
  @middle += (goal.middle - @middle) * share
  @reach += (goal.reach - @reach) * share
  if @middle.is_near(goal.middle, 0.05) and @reach.is_near(goal.reach, 0.05) { self = goal }
}

pub fn Camera.dish(self) -> DishShape {
  DishShape { middle: @middle, reach: @reach, depth: 56.0 + @reach * 0.035 }
}

fn Camera.width(self) -> F64 { 2.0 * (@reach + margin) }

pub fn Camera.view_box(self) -> Text { "{@middle - @width() / 2.0} {top} {@width()} {height}" }

// The browser centers the view box in a picture of this size, as large as it will fit.
pub fn Camera.units_per_pixel(self, picture: Vector) -> F64 {
  max(@width() / max(picture.x, 1.0), height / max(picture.y, 1.0))
}

pub fn Camera.point_under(self, pixel: Vector, picture: Vector) -> Vector {
  center = Vector { x: @middle, y: top + height / 2.0 }
  center + (pixel - picture / 2.0) * @units_per_pixel(picture)
}
