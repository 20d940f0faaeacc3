// A pointer that's down, and whether that's a poke or a pull. The pull is worked out from the
// pointer's own travel in the window, since a resize can move the picture under it.
import ./vector { Vector }

// How far a tap may slip. The pixels are further on small letters, and the units on big ones.
const slip_pixels = 8.0
const slip_units = 8.0

// Where a pointer is, in the window's pixels and in the picture's units.
pub data Pointer { pixel: Vector, point: Vector, units_per_pixel: F64 }

// A press has to pass both limits to be a pull, and never goes back to an earlier stage.
type Stage =
  | resting  // It has stayed within the pixels. It's a poke, and the letter doesn't follow it.
  | nudging  // It has left those, but not the units. The letter follows, but it's still a poke.
  | pulling

// `goal` is the point that was pressed, moved by all the travel since.
pub type Press {
  pub readonly start: Pointer,
  pub readonly goal: Vector,
  latest_pixel: Vector,
  stage: Stage = :resting,
}

pub fn Press.new(start: Pointer) -> Press {
  Press { start, goal: start.point, latest_pixel: start.pixel }
}

pub fn Press.is_followed(self) -> Bool { @stage != :resting }
pub fn Press.is_poke(self) -> Bool { @stage != :pulling }

pub fn Press.after_move(self, pointer: Pointer) -> Press {
  claim result.is_poke()
    == (@is_poke() and not (result.is_followed() and (result.goal - @start.point).length() > 8.0))

  goal = @goal + (pointer.pixel - @latest_pixel) * pointer.units_per_pixel
  var stage = @stage
  if stage == :resting and (pointer.pixel - @start.pixel).length() > slip_pixels {
    stage = :nudging
  }

  if stage == :nudging and (goal - @start.point).length() > slip_units { stage = :pulling }
  Press { start: @start, goal, latest_pixel: pointer.pixel, stage }
}

// A letter follows a pointer that has ever been more than 8 pixels from its press. Any other press
// is a poke, whatever sizes the picture has had. This is only here to be proved.
pub fn only_a_stray_pulls(start: Pointer, moves: [Pointer]) -> ProofOnly<Bool> {
  claim result

  var press = Press(start)
  for pointer in moves {
    invariant identical(press.start, start)

    press = press.after_move(pointer)
  }

  spec has_strayed = any pointer in moves { (pointer.pixel - start.pixel).length() > 8.0 }
  proof_only(press.is_followed() == has_strayed and (has_strayed or press.is_poke()))
}
