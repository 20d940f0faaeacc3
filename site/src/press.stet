// A pointer that's down. Its pull is worked out from its own travel in the window, since a resize
// can move the picture under it.
import ./vector { Vector }

// How many pixels a tap may slip, however small the letters are.
const longest_slip = 8.0

// `start` and `latest` are in the window's pixels. `point` is in the picture's units: it's where
// the press was, moved by all the travel since.
pub type Press {
  pub readonly id: Int,
  start: Vector,
  latest: Vector,
  point: Vector,
  has_strayed: Bool = false,
}

pub fn Press.new(id: Int, pixel: Vector, point: Vector) -> Press {
  Press { id, start: pixel, latest: pixel, point }
}

// Returns the point that it's pulling toward, or none if it has only slipped.
pub fn Press.move_to(edit self, pixel: Vector, units_per_pixel: F64) -> Vector? {
  @point += (pixel - @latest) * units_per_pixel
  @latest = pixel
  if (pixel - @start).length() > longest_slip { @has_strayed = true }
  if @has_strayed { @point } else { none }
}

// A pointer pulls if it has ever been more than 8 pixels from its press, and otherwise it doesn't,
// whatever sizes the picture has had. This is only here to be proved.
pub fn only_a_stray_pulls(
  id: Int,
  start: Vector,
  point: Vector,
  moves: [(Vector, F64)],
) -> ProofOnly<Bool> {
  claim result

  var press = Press(id, start, point), is_pulling = false
  for (pixel, units_per_pixel) in moves {
    invariant identical(press.start, start) and press.has_strayed == is_pulling

    is_pulling = press.move_to(pixel, units_per_pixel) is not none
  }

  proof_only(is_pulling == (any move in moves { (move.0 - start).length() > 8.0 }))
}

test "a pull is the pointer's travel, with each move at the size that the picture then had" {
  var press = Press(1, Vector { x: 100.0, y: 50.0 }, Vector { x: -7.0 })
  expect press.move_to(Vector { x: 108.0, y: 50.0 }, 2.0) is none
  expect press.move_to(Vector { x: 110.0, y: 50.0 }, 2.0) == Vector { x: 13.0 }
  expect press.move_to(Vector { x: 110.0, y: 50.0 }, 5.0) == Vector { x: 13.0 }
  expect press.move_to(Vector { x: 104.0, y: 51.0 }, 5.0) == Vector { x: -17.0, y: 5.0 }
}
