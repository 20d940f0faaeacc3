// The pointer's travel decides whether a press pokes, stretches or plucks.
import random
import test_tabs { BrowserTab, becomes_true, css, open_tab, wait }
import ../helpers/page_steps {
  drawn_extent, drawn_top, expect_words, open_settled, pixel_of, pull_up, stage,
}
import ../helpers/tabletop_steps { let_go_at, served, take_hold, top_of, type_text }
import ../springs { steps_per_second }
import ../vector { Vector }

test "a grab at thin air holds nothing" {
  var scene = served("jam")
  take_hold(edit scene, Vector { y: -250.0 })
  expect scene.hand is :empty
}

test "a press that barely moves is a poke, and the end of a stretch isn't" {
  (distance, is_poke) = each((3.0, true), (30.0, false))
  var scene = served("jam")
  before = copy scene.plate.row.letters
  take_hold(edit scene, top_of(scene, 1), Vector { y: -distance })
  scene.apply(:let_go)
  for at, letter in scene.plate.row.letters {
    expect (letter != before[at]) == (is_poke and at == 1)
  }
}

test "pulling a letter sideways shoves its neighbor" {
  var scene = served("HH")
  before = scene.plate.row.letters[1].body.origin.x
  take_hold(edit scene, top_of(scene, 0), Vector { x: 120.0 })
  scene.apply(:frame(steps_per_second))
  expect scene.plate.row.letters[1].body.origin.x > before + 5.0
}

test "a long pull plucks the very letter that's held, and not its twin" {
  at = each(2, 3)
  var scene = served("dessert")
  before = copy scene.plate.row.letters
  take_hold(edit scene, top_of(scene, at), Vector { y: -160.0 })
  expect scene.plate.row.letters == before[..at] + before[at + 1..]
  scene.apply(:let_go)
  expect scene.plate.leftovers.letters.map(letter => letter.id) == [before[at].id]
}

test "a pull follows its letter through an edit, and takes no other if that's deleted" {
  (typed, left) = each(("a jam", "a jm"), ("jim", "jim"))
  var scene = served("jam")
  take_hold(edit scene, top_of(scene, 1))
  type_text(edit scene, typed)
  scene.apply(:frame(10))
  let_go_at(edit scene, Vector { y: -300.0 })
  expect scene.plate.row.text() == left
}

test "a tap squashes a letter" with test_tabs {
  set_time_limit(120s)
  tab = open_settled("dessert")
  top = drawn_top(tab, 1)
  tab.point_at(stage(), top.x, top.y)
  tab.pointer_down()
  tab.pointer_up()
  expect becomes_true(200ms, () => drawn_top(tab, 1).y > top.y + 8.0)
}

test "a right click leaves a letter alone" with test_tabs {
  set_time_limit(120s)
  tab = open_settled("x")
  top = drawn_top(tab, 0)
  tab.right_click(css(".served .letter"))
  expect not becomes_true(300ms, () => (drawn_top(tab, 0).y - top.y).abs() > 1.0)
  tab.click(css(".served .letter"))
  expect becomes_true(300ms, () => (drawn_top(tab, 0).y - top.y).abs() > 1.0)
}

test "a second finger can't move or drop what the first is holding" with test_tabs {
  set_time_limit(120s)
  tab = open_settled("dessert")
  (d, t) = (drawn_top(tab, 0), drawn_top(tab, 6))
  tab.finger_down(stage(), d.x, d.y)
  tab.finger_down(stage(), t.x, t.y, finger: 2)
  tab.finger_move(stage(), t.x, -300.0, finger: 2)
  tab.finger_up(finger: 2)
  expect_words(tab, "dessert")
  tab.finger_move(stage(), d.x, -300.0)
  expect_words(tab, "essert")
}

test "pulling an s out of dessert leaves desert, which closes up" with test_tabs {
  set_time_limit(120s)
  tab = open_settled("dessert")
  pull_up(tab, 2, 200.0)
  expect_words(tab, "desert")
  expect tab.attribute(css(".carried .letter"), "data-symbol") == "s"
  expect drawn_extent(tab, 2).left - drawn_extent(tab, 1).right > 80.0
  tab.pointer_up()
  wait(3s)
  expect drawn_extent(tab, 2).left - drawn_extent(tab, 1).right < 40.0
  expect tab.count(css(".letter")) == 6
}

test "a letter can be plucked in a tall window or a wide one" with test_tabs {
  set_time_limit(120s)
  tab = open_tab("/")
  (width, height) = each((390, 900), (1900, 600))
  tab.resize(width, height)
  wait(2s)
  pull_up(tab, 6, 170.0)
  expect_words(tab, "desser")
}

const long_greeting = "Happy birthday dearest grandma, have a big cookie today!"

// It starts at the window's top left corner, and a point of it is in pixels.
fn window() -> Text { css("main") }

// A finger or the mouse, and the pixel where it went down.
type Contact { tab: BrowserTab, is_finger: Bool, start: Vector }

fn press_top(tab: BrowserTab, at: Int, is_finger: Bool = true) -> Contact {
  top = pixel_of(tab, drawn_top(tab, at))
  start = Vector { x: top.x.round(), y: top.y.round() }
  if is_finger {
    tab.finger_down(window(), start.x, start.y)
  } else {
    tab.point_at(window(), start.x, start.y)
    tab.pointer_down()
  }

  Contact { tab, is_finger, start }
}

// Goes to this many pixels from the press.
fn Contact.slide(self, x: F64, y: F64) {
  if @is_finger {
    @tab.finger_move(window(), @start.x + x, @start.y + y)
  } else {
    @tab.point_at(window(), @start.x + x, @start.y + y)
  }
}

fn Contact.lift(self) {
  if @is_finger { @tab.finger_up() } else { @tab.pointer_up() }
}

// How far a letter's top sinks below where it was, in the next 200 ms.
fn squash(tab: BrowserTab, at: Int, top: Vector) -> F64 {
  var deepest = 0.0
  for _ in 0..4 {
    wait(50ms)
    deepest = max(deepest, drawn_top(tab, at).y - top.y)
  }

  deepest
}

test "on a phone, a tap that slips 6 pixels squashes a small letter" with test_tabs {
  set_time_limit(120s)
  tab = open_settled(long_greeting, (390, 664), skips_fall: true)
  top = drawn_top(tab, 0)
  finger = press_top(tab, 0)
  finger.slide(6.0, 0.0)
  finger.lift()
  expect squash(tab, 0, top) > 15.0
}

test "on a phone, a slip of 6 pixels leaves no mark in dough, but a pull of 15 does"
    with test_tabs {
  set_time_limit(120s)
  tab = open_settled(long_greeting, (390, 664), skips_fall: true)
  top = drawn_top(tab, 46)
  for (pixels, least, most) in [(6.0, -1.0, 1.0), (15.0, 5.0, 12.0)] {
    finger = press_top(tab, 46)
    finger.slide(0.0, -pixels)
    finger.lift()
    wait(5s)
    expect least <= top.y - drawn_top(tab, 46).y <= most
  }
}

test "a finger that rests on a letter while the window gets shorter doesn't pluck it"
    with test_tabs {
  set_time_limit(120s)
  tab = open_settled("dessert", (390, 844), skips_fall: true)
  finger = press_top(tab, 0)
  tab.resize(390, 500)
  finger.slide(1.0, 0.0)
  finger.lift()
  expect_words(tab, "dessert")
  expect tab.is_disabled("Undo")
}

test "after the window is narrowed, a short pull leaves a letter in, and a long one pops it out"
    with test_tabs {
  set_time_limit(120s)
  (x, y, text) = each((20.0, 0.0, "dessert"), (0.0, -250.0, "essert"))
  tab = open_settled("dessert", (1280, 800), skips_fall: true)
  mouse = press_top(tab, 0, is_finger: false)
  tab.resize(800, 800)
  mouse.slide(x, y)
  expect_words(tab, text)
  mouse.lift()
  expect_words(tab, text)
}

// In the smallest of these, 8 pixels are further than sand can be pulled.
const windows: List<(Int, Int)> = [(390, 664), (1280, 800), (320, 200), (800, 360), (500, 900)]

test "a press that stays within 8 pixels is a poke, in any window and through any resize"
    with test_tabs {
  set_time_limit(5m)
  first = each(0..windows.size)
  text = "dry dough {"and then some ".repeat(3)}"
  var dice = random.new(u64(first))
  tab = open_settled(text, windows[first], skips_fall: true)
  for at in [0, 4] {
    top = drawn_top(tab, at)
    pointer = press_top(tab, at, is_finger: dice.below(2) == 0)
    for _ in 0..3 {
      (x, y) = [(8.0, 0.0), (0.0, -8.0), (-5.0, 6.0), (1.0, 0.0), (-8.0, 0.0)][dice.below(5)]
      pointer.slide(x, y)
      wait(100ms)
      expect_words(tab, text)
      expect (drawn_top(tab, at) - top).length() < 1.0

      // A test's pointer can't leave the window.
      (width, height) = windows[dice.below(windows.size)]
      least = pointer.start + Vector { x: 10.0, y: 10.0 }
      tab.resize(max(width, least.x.to_int_clamped()), max(height, least.y.to_int_clamped()))
    }

    tab.resize(windows[first].0, windows[first].1)
    pointer.lift()
    if at == 4 { expect squash(tab, at, top) > 2.0 }
    wait(2s)
    expect (drawn_top(tab, at) - top).length() < 1.0
  }

  expect_words(tab, text)
  expect tab.is_disabled("Undo")
}

test "a resize leaves a stretch as it is, and any further pull is at the picture's new size"
    with test_tabs {
  set_time_limit(120s)
  (width, height) = each((500, 800), (1280, 500), (1900, 1200))
  tab = open_settled("dessert", (1280, 800), skips_fall: true)
  mouse = press_top(tab, 0, is_finger: false)
  mouse.slide(0.0, -100.0)
  wait(500ms)
  stretched = drawn_top(tab, 0)
  tab.resize(width, height)
  for further in [1.0, 20.0] {
    mouse.slide(0.0, -100.0 - further)
    wait(500ms)
    moved = pixel_of(tab, drawn_top(tab, 0)) - pixel_of(tab, stretched)
    expect (moved - Vector { y: -further }).length() < 1.0
  }
}

test "on big letters a slip of 8 units is still a poke, and a pointer that has strayed doesn't poke"
    with test_tabs {
  set_time_limit(120s)
  (pixels, is_poke) = each((14.0, true), (30.0, false))
  tab = open_settled("d", (1900, 1200), skips_fall: true)
  top = drawn_top(tab, 0)
  expect (pixel_of(tab, Vector { x: 8.0 }) - pixel_of(tab, Vector {})).x > 14.0
  mouse = press_top(tab, 0, is_finger: false)
  for x in [pixels, 0.0] { mouse.slide(x, 0.0) }
  mouse.lift()
  expect (squash(tab, 0, top) > 15.0) == is_poke
}
