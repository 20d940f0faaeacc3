// A letter that's put back, or whose gesture is interrupted, leaves the text as it was.
import random
import test_tabs { BrowserTab, css, wait }
import ../helpers/page_steps {
  drawn_extent, drawn_floors, drawn_tiers, drawn_top, expect_words, open_settled, phone,
  press_at_end, pull_up, stage,
}
import ../helpers/random_play { Aim, Position, drawn_text, joiners, pull_through_resize }
import ../helpers/samples { birthday }
import ../helpers/tabletop_steps { drag_to, is_carrying, let_go_at, out, served, take_hold, top_of }
import ../helpers/undo_trail { Control, Trail }
import ../row { max_letters }
import ../springs { steps_per_second }
import ../tabletop { Tabletop }
import ../vector { Vector }

test "a tall or floating letter that's held by its top can be put back where it stood" {
  text = each("light", "Émile")
  var scene = served(text)
  top = top_of(scene, 0)
  take_hold(edit scene, top, Vector { y: -200.0 })
  expect is_carrying(scene)
  drag_to(edit scene, top)
  scene.apply(:frame(steps_per_second))
  scene.apply(:let_go)
  expect scene.plate.row.text() == text
}

test "a letter that's let go where it was taken from goes back to its old place" (
  seed: u64,
  size: Position,
  wait: u8,
) {
  set_time_limit(120s)

  // A wide letter that's alone at one end leaves the row furthest behind it.
  var start = Tabletop("W {drawn_text(seed, size / 2).join("")} W")
  start.apply(:frame(Int(wait) * 2))
  for letter in start.plate.row.letters {
    for point in letter.body.positions() {
      var scene = copy start
      take_hold(edit scene, point, Vector { y: -600.0 })
      expect is_carrying(scene)
      let_go_at(edit scene, point)
      expect scene.plate.row.letters == start.plate.row.letters
    }
  }
}

test "on a stand, any letter that's let go where it was taken from changes nothing" {
  set_time_limit(120s)
  start = served(each("I Wam a Wonderful Ǻ LIGHT W i", "אב גדהוזחטיכלמנ ס W עפ צקרשת"), :narrow)
  for letter in start.plate.row.letters {
    for point in letter.body.positions() {
      var scene = copy start
      take_hold(edit scene, point, out)
      let_go_at(edit scene, point)
      expect scene.plate.row.letters == start.plate.row.letters
      expect scene.plate.tiers == start.plate.tiers
    }
  }
}

test "an interrupted letter goes back to its old place, and every letter keeps its motion" (
  seed: u64,
  aim: Aim,
  x: i8,
  y: i8,
) {
  set_time_limit(120s)
  var scene = Tabletop(drawn_text(seed, max_letters).join(""))
  scene.apply(:frame(10))
  ids = scene.plate.row.letters.map(letter => letter.id)
  if not pull_through_resize(edit scene, aim, out) { return }
  drag_to(edit scene, Vector { x: F64(x) * 16.0, y: F64(y) * 4.0 })
  scene.apply(:frame(40))
  :carrying(letter, _, _) = copy scene.hand else panic("the letter didn't come out")
  rest = copy scene.plate.row.letters
  scene.apply(:interruption)
  expect scene.plate.row.letters == rest[..aim.letter] + [letter] + rest[aim.letter..]
  expect scene.plate.row.letters.map(it => it.id) == ids
    and scene.plate.leftovers.letters.is_empty()
}

test "an interruption or a putting back parts any characters that the pluck joined" (
  seed: u64,
  is_interrupted: Bool,
) {
  set_time_limit(120s)
  var dice = random.new(seed)
  start = Tabletop(List.filled_by(2 * max_letters, _ => joiners[dice.below(joiners.size)]).join(""))
  for at, letter in start.plate.row.letters {
    var scene = copy start
    take_hold(edit scene, letter.body.position(0), Vector { y: -6000.0 })
    expect scene.plate.row.index_of(letter.id) is none
    if not is_interrupted { drag_to(edit scene, letter.body.position(0)) }
    scene.apply(if is_interrupted { :interruption } else { :let_go })
    expect scene.plate.row.symbols() == start.plate.row.symbols()
    expect scene.plate.row.letters[at] == letter
  }
}

// Once the x is out, the last half of a flag stands alone, and could be kept as the first in its
// stead.
test "parting the halves of a flag keeps the letter that went back between them" {
  var scene = Tabletop("🇺x🇸🇺")
  x = copy scene.plate.row.letters[1]
  take_hold(edit scene, x.body.position(0), out)
  drag_to(edit scene, x.body.position(0))
  scene.apply(if each(true, false) { :let_go } else { :interruption })
  expect scene.plate.row.symbols() == ["🇺", "x", "🇸🇺"] and scene.plate.row.letters[1] == x
}

fn lift_and_bring_back(tab: BrowserTab, at: Int) {
  top = drawn_top(tab, at)
  pull_up(tab, at, 200.0)
  wait(1s)
  expect tab.count(css(".carried")) == 1
  tab.point_at(stage(), top.x, top.y)
}

fn put_back(tab: BrowserTab, at: Int) {
  lift_and_bring_back(tab, at)
  tab.pointer_up()
  wait(4s)
}

test "a letter that's put back on one dish leaves the text as it was, with nothing to undo"
    with test_tabs {
  set_time_limit(120s)
  (text, places) = each(("Happy birthday, Jo", [16, 6]), ("I love you", [8, 3]))
  tab = open_settled(text)
  for at in places {
    put_back(tab, at)
    expect_words(tab, text)
    expect tab.is_disabled("Undo")
  }
}

test "a row that was turned round by a pluck turns back when the letter is put back"
    with test_tabs {
  set_time_limit(120s)
  tab = open_settled("ש!")
  put_back(tab, 0)
  expect_words(tab, "ש!")
  expect tab.is_disabled("Undo") and tab.attribute("Your words", "dir") == "rtl"
  expect drawn_extent(tab, 1).right < drawn_extent(tab, 0).left
}

test "the halves of a flag are two letters again once the x between them is put back"
    with test_tabs {
  set_time_limit(120s)
  (text, at) = each(("🇫x🇷", 1), ("one two three 🇫x🇷 four five six seven", 15))
  tab = open_settled(text)
  put_back(tab, at)
  expect_words(tab, text)
  expect tab.texts(css(".served .dollop text")) == ["🇫", "🇷"] and tab.is_disabled("Undo")
}

test "serving the words that are already there doesn't make a putting back a step to undo"
    with test_tabs {
  set_time_limit(120s)
  tab = open_settled("nicer")
  lift_and_bring_back(tab, 4)
  tab.press_in("nice", "enter")
  tab.pointer_up()
  expect_words(tab, "nicer")
  expect tab.is_disabled("Undo")
}

test "Undo with a letter over its old place takes back that pluck, and nothing earlier"
    with test_tabs {
  set_time_limit(120s)
  tab = open_settled("")
  tab.click("bread")
  wait(3s)
  (b, is_at_press) = (drawn_extent(tab, 0), each(true, false))
  lift_and_bring_back(tab, 0)
  if not is_at_press { tab.point_at(stage(), b.left, -40.0) }
  tab.press_in("Undo", "enter")
  tab.pointer_up()
  expect_words(tab, "bread")
  tab.click("Undo")
  expect_words(tab, "")
}

test "putting a letter back ends a run of typing, as any other pluck does" with test_tabs {
  set_time_limit(120s)
  tab = open_settled("jam")
  press_at_end(tab, "!")
  wait(3s)
  put_back(tab, 1)
  press_at_end(tab, "!")
  for text in ["jam!", "jam"] {
    tab.click("Undo")
    expect_words(tab, text)
  }
}

test "after an edit, even one that's taken back, the press's point takes the nearest opening"
    with test_tabs {
  set_time_limit(120s)
  tab = open_settled("Happy birthday, Jo")
  lift_and_bring_back(tab, 16)
  press_at_end(tab, "s")
  tab.press("backspace")
  tab.pointer_up()
  expect_words(tab, "Happy birthday, oJ")
}

test "a canceled touch puts its letter back, even from over another opening" with test_tabs {
  set_time_limit(120s)
  tab = open_settled("dessert")
  (d, t) = (drawn_top(tab, 0), drawn_extent(tab, 6))
  tab.finger_down(stage(), d.x, d.y)
  tab.finger_move(stage(), t.right, -60.0)
  wait(300ms)
  expect_words(tab, "essert")
  tab.cancel_touch()
  expect_words(tab, "dessert")
  expect tab.is_disabled("Undo")
}

test "leaving the window puts back a letter that's held high" with test_tabs {
  set_time_limit(120s)
  tab = open_settled("dessert")
  pull_up(tab, 2, 200.0)
  wait(500ms)
  expect_words(tab, "desert")
  tab.hide()
  tab.show()
  tab.pointer_up()
  wait(500ms)
  expect_words(tab, "dessert")
  expect tab.is_disabled("Undo") and tab.address() == "/#caramel/dessert"
}

test "a touch that's canceled over the third tier puts its letter back on the first"
    with test_tabs {
  set_time_limit(120s)
  tab = open_settled(birthday, phone)
  p = drawn_top(tab, 2)
  tab.finger_down(stage(), p.x, p.y)
  tab.finger_move(stage(), p.x, drawn_floors(tab)[2] - 60.0)
  wait(500ms)
  expect_words(tab, "Hapy birthday, Josephine!")
  tab.cancel_touch()
  expect_words(tab, birthday)
  wait(4s)
  expect drawn_tiers(tab) == "Happy/birthday,/Josephine!" and tab.is_disabled("Undo")
}

// Drags a letter straight up by `distance`, then to `end` if it came out, and is interrupted there.
fn interrupt_gesture(tab: BrowserTab, at: Int, distance: F64, end: Vector, is_touch: Bool) {
  top = drawn_top(tab, at)
  if is_touch {
    tab.finger_down(stage(), top.x, top.y)
    tab.finger_move(stage(), top.x, top.y - distance)
    if tab.count(css(".carried")) == 1 { tab.finger_move(stage(), end.x, end.y) }
    tab.cancel_touch()
  } else {
    pull_up(tab, at, distance)
    if tab.count(css(".carried")) == 1 { tab.point_at(stage(), end.x, end.y) }
    tab.hide()
    tab.show()
    tab.pointer_up()
  }
}

test "an interrupted gesture leaves no trace in the text or in Undo, even in a run of typing"
    with test_tabs {
  set_time_limit(5m)
  is_touch = each(true, false)
  var dice = random.new(if is_touch { 1 } else { 2 }), trail = Trail { texts: ["🇸x🇪"] }
  tab = open_settled("🇸x🇪")
  for cause in [Control.keys, :keys, :menu, :hand, :keys] {
    for distance in [0.0, 60.0, 200.0] {
      wait(500ms)
      x = drawn_top(tab, 1).x + dice.float() * 300.0 - 150.0
      end = Vector { x, y: dice.float() * -260.0 }
      interrupt_gesture(tab, 1, distance, end, is_touch)
      expect_words(tab, trail.texts.last() else panic("the trail is empty"))
    }

    match cause {
      :keys => tab.press_in("Your words", "x")
      :menu => tab.click("bread")
      :hand => {
        pull_up(tab, 0, 200.0)
        tab.pointer_up()
      }
    }

    trail.note(cause, tab)
  }

  trail.retrace(tab)
}

test "after an edit, even one that's taken back, an interruption lets a letter go where it is"
    with test_tabs {
  set_time_limit(120s)
  (key, y, left) =
    each(("s", -50.0, "rbeadss"), ("s", -260.0, "beadss"), ("backspace", -260.0, "bead"))
  tab = open_settled("bread")
  start = drawn_top(tab, 0).x
  pull_up(tab, 1, 200.0)
  tab.point_at(stage(), start - 30.0, y)
  press_at_end(tab, "s")
  tab.press(key)
  tab.hide()
  tab.show()
  expect_words(tab, left)
  expect tab.count(css(".carried")) == 0 and not tab.is_disabled("Undo")
}

test "serving the words that are already there isn't an edit, so an interruption still puts back"
    with test_tabs {
  set_time_limit(120s)
  tab = open_settled("nicer")
  pull_up(tab, 4, 200.0)
  tab.press_in("nice", "enter")
  tab.hide()
  tab.show()
  expect_words(tab, "nicer")
  expect tab.is_disabled("Undo")
}
