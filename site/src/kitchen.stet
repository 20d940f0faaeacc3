// The page's state, and the loop that keeps it moving.
import router
import viewport
import ./breaks { Width }
import ./camera { Camera }
import ./glyph { symbols_of }
import ./greeting { Flavor, Greeting }
import ./material { Material, special_words }
import ./pace { Pace }
import ./press { Pointer }
import ./springs { step_seconds, steps_per_second }
import ./tabletop { Tabletop }
import ./undo_log { UndoLog }
import ./vector { Vector }

pub var flavor = Greeting.from_fragment(router.fragment()).flavor
live width = Width.of_window(viewport.width)
pub var tabletop = Tabletop(Greeting.from_fragment(router.fragment()).text, @width)
pub var camera = Camera.framing(@tabletop.plate)

// The pointer that the hand follows. Any other is ignored until it lets go.
var pointer_id = 0

var undo_log = UndoLog(@tabletop.plate.row)

pub live can_undo = @undo_log.can_undo(@text)
pub live text = @tabletop.plate.row.text()
pub live current = Greeting { flavor: @flavor, text: @text }

// Dough has no scenery, and leaves another word's standing.
live scenic_word = special_words(symbols_of(@text)).last_where(word => word.material != :dough)
pub live scenic_material = @scenic_word?.material else Material.pudding

// The loop stops once nothing moves, so that a page that's left open costs nothing.
live is_moving = @tabletop.hand is not :empty
  or not @tabletop.plate.is_still()
  or @camera != Camera.framing(@tabletop.plate)

// `caret` is a byte offset into `typed`.
pub fn type_text(typed: Str, caret: Int) {
  after_caret = symbols_of(typed).size - symbols_of(typed.first_bytes(caret)).size
  @undo_log.type_text(edit @tabletop, typed, after_caret)
}

pub fn serve(order: Greeting) {
  @flavor = order.flavor
  @undo_log.serve(edit @tabletop, order.text)
}

pub fn take_back() { @undo_log.take_back(edit @tabletop) }
pub fn set_flavor(choice: Flavor) { @flavor = choice }
pub fn jiggle() { @tabletop.apply(:jiggle) }

fn pointer_of(event: PointerEvent) -> Pointer {
  picture = Vector { x: event.width, y: event.height }
  Pointer {
    pixel: Vector { x: event.client_x, y: event.client_y },
    point: @camera.point_under(Vector { x: event.x, y: event.y }, picture),
    units_per_pixel: @camera.units_per_pixel(picture),
  }
}

pub fn press(event: PointerEvent) {
  if event.button != 0 or @tabletop.hand is not :empty { return }
  @pointer_id = event.id
  pointer = pointer_of(event)

  // The reach takes in the hole of an O, or a fingertip's width when the letters are small.
  reach = max(50.0, 24.0 * pointer.units_per_pixel)
  @tabletop.apply(:grab(pointer, reach, @camera.dishes))
}

pub fn drag(event: PointerEvent) {
  if is_holding(event) { @undo_log.drag(edit @tabletop, pointer_of(event)) }
}

pub fn release(event: PointerEvent) {
  if is_holding(event) { @undo_log.let_go(edit @tabletop, is_interrupted: false) }
}

pub fn cancel(event: PointerEvent) {
  if is_holding(event) { interrupt() }
}

fn interrupt() { @undo_log.let_go(edit @tabletop, is_interrupted: true) }

fn is_holding(event: PointerEvent) -> Bool {
  @tabletop.hand is not :empty and event.id == @pointer_id
}

// A button that's let go in another window may never be reported.
task interrupt_on_leaving {
  loop {
    await Window.wait_for(["blur"])
    interrupt()
  }
}

task follow_window {
  restart on @width

  @tabletop.apply(:resize(@width))
}

task animate {
  run while @is_moving

  var pace = Pace(await Window.next_frame())
  loop {
    now = await Window.next_frame()
    steps = pace.steps_until(now)

    // Someone who prefers less motion only sees the wobbles that they start by hand or by Jiggle.
    is_hurried =
      not @tabletop.is_playing and Window.matches_media("(prefers-reduced-motion: reduce)")
    advance(if is_hurried { 2 * steps_per_second } else { steps })
  }
}

fn advance(steps: Int) {
  @tabletop.apply(:frame(steps))

  // The camera waits for the hand, or the plate would slide about under the pointer.
  framed = Camera.framing(@tabletop.plate)
  goal = if @tabletop.hand is :empty { framed } else { @camera.waiting_for(framed) }
  @camera.glide_toward(goal, F64(steps) * step_seconds)
}
