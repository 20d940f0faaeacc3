// A position, a velocity or a force in the plane, with y pointing down as it does in SVG.
pub data Vector { x: F64 = 0.0, y: F64 = 0.0 }
pub Vector is vector

// A turn is written as its cosine and sine, so this one changes nothing.
pub const no_turn = Vector { x: 1.0 }

pub fn Vector.length(self) -> F64 { (@x * @x + @y * @y).sqrt() }

pub fn Vector.limited_to(self, most: F64) -> Vector {
  length = @length()
  if length > most { self * (most / length) } else { self }
}

pub fn Vector.turned(self, turn: Vector) -> Vector {
  Vector { x: @x * turn.x - @y * turn.y, y: @x * turn.y + @y * turn.x }
}

// The turn from this direction to the other, scaled by both lengths. To find the turn that best
// fits several pairs, add these up and call `as_turn`.
pub fn Vector.turn_to(self, other: Vector) -> Vector {
  Vector { x: @x * other.x + @y * other.y, y: @x * other.y - @y * other.x }
}

pub fn Vector.as_turn(self) -> Vector {
  length = @length()
  if length > 1e-9 { self / length } else { no_turn }
}
