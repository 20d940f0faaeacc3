// Where a dish is. The picture draws it from this, and the hand sets letters down by it.
import ./vector { Vector }

// The dish is an oval whose center is `center_y` below its letters' feet, and its edge is the same
// oval `edge_height` lower.
pub const center_y = 18.0
pub const edge_height = 9.0

// The shadow on the table is the same oval again, and takes no letters.
pub const shadow_drop = 26.0

// `reach` is half the oval's width, `depth` is half its height, and the feet are at `floor`.
pub data DishShape { middle: F64, reach: F64, depth: F64, floor: F64 = 0.0 }
pub DishShape is vector

// The point is on the dish or its edge.
pub fn DishShape.has(self, point: Vector) -> Bool {
  below = point.y - @floor - center_y
  across = (point.x - @middle) / @reach
  down = (below - below.clamp(0.0, edge_height)) / @depth
  across * across + down * down <= 1.0
}

// The point is straight above the dish, at any height.
pub fn DishShape.is_under(self, point: Vector) -> Bool {
  (point.x - @middle).abs() <= @reach and point.y - @floor <= center_y
}
