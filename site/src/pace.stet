// Turns the times of the browser's frames into steps of the simulation.
import ./springs { step_seconds, steps_per_second }

// `last_frame` is in milliseconds, and `owed` is the seconds left over that didn't make up a step.
pub type Pace { last_frame: F64, owed: F64 = 0.0 }

pub fn Pace.new(now: F64) -> Pace { Pace { last_frame: now } }

pub fn Pace.steps_until(edit self, now: F64) -> Int {
  // Whatever the clock says, time never runs backward, and no frame has over 50 ms to catch up on.
  claim 0 <= result <= steps_per_second / 20

  // A hidden tab gets no frames, so a long gap counts as a short one.
  @owed += (now - @last_frame).clamp(0.0, 50.0) / 1000.0
  @last_frame = now

  // Rounding can leave a hair less than nothing owed.
  steps = (@owed / step_seconds).floor().to_int_clamped(0, steps_per_second / 20)
  @owed -= F64(steps) * step_seconds
  steps
}
