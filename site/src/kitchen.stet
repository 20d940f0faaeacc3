// The page's state, and the loop that keeps it moving.
import router
import viewport
import extra/undo { History }
import ./breaks { Width }
import ./camera { Camera }
import ./glyph { symbols_of }
import ./greeting { Flavor, Greeting }
import ./material { Material, special_words }
import ./pace { Pace }
import ./press { Pointer }
import ./row { Row }
import ./springs { step_seconds, steps_per_second }
import ./tabletop { Happening, Tabletop }
import ./vector { Vector }

pub var flavor = Greeting.from_fragment(router.fragment()).flavor
live width = Width.of_window(viewport.width)
pub var tabletop = Tabletop(Greeting.from_fragment(router.fragment()).text, @width)
pub var camera = Camera.framing(@tabletop.plate)

// The pointer that the hand follows. Any other is ignored until it lets go.
var pointer_id = 0

type Cause = typing | gesture | order

// A step to undo is one gesture, one phrase from the menu or one run of typing. The latest stays
// out of the history until it ends, or something else changes the text. Each is kept as the
// happening that takes it back.
var history = History<Happening>.new()
var step_start = @tabletop.plate.row
var step_cause: Cause? = none

// Those three as they were before the latest pluck, in case its letter goes back.
var before_pluck = (@history, @step_start, @step_cause)

pub live can_undo = @history.can_undo() or @text != @step_start.text()
pub live text = @tabletop.plate.row.text()
pub live current = Greeting { flavor: @flavor, text: @text }

// Dough has no scenery, and leaves another word's standing.
live scenic_word = special_words(symbols_of(@text)).last_where(word => word.material != :dough)
pub live scenic_material = @scenic_word?.material else Material.pudding

// The loop stops once nothing moves, so that a page that's left open costs nothing.
live is_moving = @tabletop.hand is not :empty
  or not @tabletop.plate.is_still()
  or @camera != Camera.framing(@tabletop.plate)

// `caret` is a byte offset into `typed`.
pub fn retype(typed: Str, caret: Int) {
  after_caret = symbols_of(typed).size - symbols_of(typed.first_bytes(caret)).size
  change(:new_text(typed, :after_caret(after_caret)), :typing)
}

pub fn serve(order: Greeting) {
  @flavor = order.flavor
  end_step(@tabletop.plate.row)
  change(:new_text(order.text, :after_caret(0)), :order)
}

pub fn take_back() {
  old_text = if @tabletop.hand is :carrying(_, _, source) and source.has_old_place {
    source.text
  } else {
    none
  }

  let_go()

  // A letter that lands in its old place has taken back its own pluck.
  if old_text == @text { return }
  end_step(@tabletop.plate.row)
  var way_back = Happening.new_text(@text, :listed([]))
  @history.undo(edit way_back)
  @tabletop.apply(way_back)
  @step_start = @tabletop.plate.row
}

// Whatever can be undone goes through here, so the steps are recorded in the order they happened.
fn change(happening: Happening, cause: Cause) {
  before = copy @tabletop.plate.row
  @tabletop.apply(happening)
  if @text == before.text() or @step_cause == cause { return }
  if cause == :gesture { @before_pluck = (@history, @step_start, @step_cause) }
  end_step(before)
  @step_cause = cause
}

fn end_step(take end: Row, moved_id: Int? = none) {
  if end.text() != @step_start.text() {
    @history.record(:new_text(@step_start.text(), :listed(end.shared_with(@step_start, moved_id))))
  }

  @step_start = end
  @step_cause = none
}

pub fn set_flavor(choice: Flavor) { @flavor = choice }

pub fn jiggle() { @tabletop.apply(:jiggle) }

fn pointer_of(event: PointerEvent) -> Pointer {
  picture = Vector { x: event.width, y: event.height }
  Pointer {
    pixel: Vector { x: event.client_x, y: event.client_y },
    point: @camera.point_under(Vector { x: event.x, y: event.y }, picture),
    units_per_pixel: @camera.units_per_pixel(picture),
  }
}

pub fn press(event: PointerEvent) {
  if event.button != 0 or @tabletop.hand is not :empty { return }
  @pointer_id = event.id
  pointer = pointer_of(event)

  // The reach takes in the hole of an O, or a fingertip's width when the letters are small.
  reach = max(50.0, 24.0 * pointer.units_per_pixel)
  @tabletop.apply(:grab(pointer, reach, @camera.dishes))
}

pub fn drag(event: PointerEvent) {
  if is_holding(event) { change(:drag(pointer_of(event)), :gesture) }
}

pub fn release(event: PointerEvent) {
  if is_holding(event) { let_go() }
}

pub fn cancel(event: PointerEvent) {
  if is_holding(event) { interrupt() }
}

// Kneading leaves Undo alone, so it's the one gesture that doesn't end a run of typing.
fn let_go() {
  if @tabletop.hand is :empty { return }
  is_kneading = @tabletop.hand.is_kneading(@tabletop.plate)
  moved_id = if @tabletop.hand is :carrying(letter, _, _) { letter.id } else { none }
  if not @tabletop.hand.would_put_back(is_interrupted: false) {
    change(:let_go, :gesture)
  } else {
    forget_pluck()
    @tabletop.apply(:let_go)
  }

  if not is_kneading { end_step(@tabletop.plate.row, moved_id) }
}

// Unless the text was edited under a carried letter, this neither makes a step nor ends one.
fn interrupt() {
  if @tabletop.hand is :carrying(_, _, source) {
    if not source.has_old_place { return let_go() }
    forget_pluck()
  }

  @tabletop.apply(:interruption)
}

fn forget_pluck() { (@history, @step_start, @step_cause) = @before_pluck }

fn is_holding(event: PointerEvent) -> Bool {
  @tabletop.hand is not :empty and event.id == @pointer_id
}

// A button that's let go in another window may never be reported.
task interrupt_on_leaving {
  loop {
    await Window.wait_for(["blur"])
    interrupt()
  }
}

task follow_window {
  restart on @width

  @tabletop.apply(:resize(@width))
}

task animate {
  run while @is_moving

  var pace = Pace(await Window.next_frame())
  loop {
    now = await Window.next_frame()
    steps = pace.steps_until(now)

    // Someone who prefers less motion only sees the wobbles that they start by hand or by Jiggle.
    is_hurried =
      not @tabletop.is_playing and Window.matches_media("(prefers-reduced-motion: reduce)")
    advance(if is_hurried { 2 * steps_per_second } else { steps })
  }
}

fn advance(steps: Int) {
  @tabletop.apply(:frame(steps))

  // The camera waits for the hand, or the plate would slide about under the pointer.
  framed = Camera.framing(@tabletop.plate)
  goal = if @tabletop.hand is :empty { framed } else { @camera.waiting_for(framed) }
  @camera.glide_toward(goal, F64(steps) * step_seconds)
}
