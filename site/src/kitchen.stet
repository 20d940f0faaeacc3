// The page's state, and the loop that keeps it moving.
import ./camera { Camera }
import ./glyph { symbols_of }
import ./plate { Plate }
import ./springs { step_seconds }

pub var serving = Plate("dessert")
pub var lens = Camera.framing(@serving.seating)

pub live text = @serving.row.text()

// The loop stops once nothing moves, so that a page that's left open costs nothing.
var is_moving = true

// `caret` is a byte offset into `typed`.
pub fn retype(typed: Str, caret: Int) {
  @serving.retype(
    typed,
    after_caret: symbols_of(typed).size - symbols_of(typed.first_bytes(caret)).size,
  )
  @is_moving = true
}

pub fn jiggle() {
  @serving.jiggle()
  @is_moving = true
}

task animate {
  run while @is_moving

  var last_frame = await Window.next_frame(), owed = 0.0
  loop {
    now = await Window.next_frame()

    // A hidden tab gets no frames, so a long gap counts as a short one.
    owed += min(now - last_frame, 50.0) / 1000.0
    last_frame = now
    steps = (owed / step_seconds).floor().to_int_clamped()
    owed -= F64(steps) * step_seconds
    @serving.advance(steps)
    goal = Camera.framing(@serving.seating)
    @lens.glide_toward(goal, F64(steps) * step_seconds)
    if @serving.is_still() and @lens == goal { @is_moving = false }
  }
}
