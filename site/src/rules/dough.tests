// Dough keeps the shape that it's kneaded into.
import random
import test_tabs { BrowserTab, open_tab, wait }
import ../glyph { symbols_of, thickness }
import ../helpers/page_steps {
  drawn_floors, drawn_points, drawn_tiers, drawn_top, expect_words, initials_of_materials,
  open_settled, press_at_end, pull_up,
}
import ../helpers/samples { expect_in_reading_order }
import ../helpers/tabletop_steps {
  bead_of, drag_to, is_carrying, place_of, served, settle, take_hold, type_text,
}
import ../springs { steps_per_second }
import ../tabletop { Tabletop }
import ../vector { Vector }

test "dough follows the hand as far as pudding does, and then pops out" {
  var scene = served(each("dough", "doughy"))
  point = bead_of(scene, 0)
  take_hold(edit scene, point, Vector { y: -149.0 })
  scene.apply(:frame(steps_per_second / 2))
  expect bead_of(scene, 0).y.is_near(point.y - 149.0, 1.0)
  drag_to(edit scene, point - Vector { y: 151.0 })
  expect is_carrying(scene)
}

// Pulls a bead for half a second, and then waits for the letters to rest.
fn knead(edit scene: Tabletop, at: Int, pull: Vector, bead: Int = 0) {
  take_hold(edit scene, bead_of(scene, at, bead), pull)
  scene.apply(:frame(steps_per_second / 2))
  scene.apply(:let_go)
  settle(edit scene)
}

test "the part that was held stays a tenth of the way toward a pull in any direction" {
  set_time_limit(120s)
  start = served("a cookie")
  (at, bead) = each((5, 0), (5, 4), (6, 4), (2, 0))
  for (x, y) in [(0.0, -140.0), (0.0, 60.0), (-40.0, 0.0), (30.0, -80.0)] {
    var scene = copy start
    knead(edit scene, at, Vector { x, y }, bead)
    moved = place_of(scene, at, bead) - place_of(start, at, bead)
    expect (moved - Vector { x, y } / 10.0).length() < 2.0
  }
}

test "the pull is measured from the press to where it ends, even if it's interrupted" {
  var scene = served("dough")
  before = place_of(scene, 0)
  point = bead_of(scene, 0) + Vector { x: 20.0, y: -30.0 }
  take_hold(edit scene, point, Vector { y: -140.0 })
  drag_to(edit scene, point - Vector { y: 50.0 })
  scene.apply(if each(true, false) { :let_go } else { :interruption })
  settle(edit scene)
  expect (place_of(scene, 0) - before - Vector { y: -5.0 }).length() < 0.5
}

fn is_all_plain(scene: Tabletop) -> Bool {
  scene.plate.row.letters.all(letter => scene.plate.seating.kneading_of(letter.id).is_plain())
}

const up = Vector { y: -100.0 }

test "a poke leaves no mark, and takes none away, even if the finger slips a little" {
  var scene = served("dough")
  knead(edit scene, 0, Vector { y: -8.0 })
  expect is_all_plain(scene)
  knead(edit scene, 0, up)
  before = copy scene.plate.seating
  knead(edit scene, 0, Vector { x: 7.0 })
  expect scene.plate.seating == before
}

test "kneading one letter leaves another's shape alone" {
  var scene = served("dough")
  before = (place_of(scene, 0), place_of(scene, 4))
  for at in [0, 4] { knead(edit scene, at, up) }
  expect place_of(scene, 0).y.is_near(before.0.y - 10.0, 0.5)
  expect place_of(scene, 4).y.is_near(before.1.y - 10.0, 0.5)
}

test "no other material keeps a mark" {
  var scene = served(each("doughy", "dry", "honey", "cold", "cloud"))
  before = place_of(scene, 0)
  knead(edit scene, 0, up)
  expect is_all_plain(scene) and (place_of(scene, 0) - before).length() < 0.5
}

test "a kneaded letter keeps its shape through edits that leave it dough" {
  var scene = served("dough")
  plain = place_of(scene, 0)
  knead(edit scene, 0, up)
  for (text, at) in [
    ("my dough!", 3),
    ("knead", 4),
    ("ש knead", 6),
    ("{"x".repeat(30)} dough", 31),
  ] {
    type_text(edit scene, text)
    settle(edit scene)
    expect place_of(scene, at).y.is_near(plain.y - 10.0, 1.0)
  }
}

test "plucking and moving other words' letters leaves a kneaded shape alone" {
  var scene = served("dough is fun")
  plain = place_of(scene, 0)
  knead(edit scene, 0, up)
  take_hold(edit scene, bead_of(scene, 9), up * 4.0)
  scene.apply(:frame(steps_per_second / 2))
  scene.apply(if each(true, false) { :let_go } else { :interruption })
  settle(edit scene)
  expect place_of(scene, 0).y.is_near(plain.y - 10.0, 0.5)
}

test "a letter is plain once it has popped out or stopped being dough, even with no frame between" {
  var scene = served("dough")
  plain = place_of(scene, 0)
  knead(edit scene, 0, up)
  match each(0..3) {
    0 => for text in ["doughy", "dough"] { type_text(edit scene, text) }
    case => {
      // Either the d itself comes out and goes back, or the h does.
      take_hold(edit scene, bead_of(scene, if case == 1 { 0 } else { 4 }), up * 2.0)
      scene.apply(:frame(steps_per_second / 2))
      scene.apply(:interruption)
    }
  }

  settle(edit scene)
  expect scene.plate.row.text() == "dough" and is_all_plain(scene)
  expect (place_of(scene, 0) - plain).length() < 0.5
}

test "a letter that's stretched as pudding and let go as dough is kneaded, but not the reverse" {
  (from, to, rise) = each(("doughy", "dough", 10.0), ("dough", "doughy", 0.0))
  var scene = served(from)
  take_hold(edit scene, bead_of(scene, 0), up)
  scene.apply(:frame(steps_per_second / 2))
  type_text(edit scene, to)
  scene.apply(:let_go)
  settle(edit scene)
  expect place_of(scene, 0).y.is_near(place_of(served(to), 0).y - rise, 1.0)
}

test "dough that's kneaded into a neighbor makes room for itself, until Jiggle" {
  start = served("KNEAD!")
  var scene = copy start

  // The K's right foot goes right, and the N's left foot goes left.
  for (at, bead, x) in [(0, 12, 140.0), (1, 0, -140.0)] {
    for _ in 0..3 { knead(edit scene, at, Vector { x }, bead) }
  }

  beads = scene.plate.row.letters.map(letter => letter.body.positions())
  for at in 1..beads.size {
    expect beads[at - 1].all(left => beads[at].all(right => (left - right).length() > 20.0))
  }

  scene.apply(:jiggle)
  settle(edit scene)
  for at, letter in scene.plate.row.letters {
    expect (letter.body.origin - start.plate.row.letters[at].body.origin).length() < 0.5
  }
}

test "a pull straight up moves no other letter" {
  start = served("Smart cookie!")
  var scene = copy start
  held = each(6..12)
  knead(edit scene, held, up)
  for at, letter in scene.plate.row.letters {
    if at == held or letter.symbol == " " { continue }
    expect (letter.body.origin - start.plate.row.letters[at].body.origin).length() < 2.0
  }
}

// Serves `size` characters of dough in mixed case, with pudding between the words, and kneads each
// about a dozen times as hard as it can. The seed also picks the direction and the window.
fn expect_rest_after_kneading(seed: u64, size: Int) {
  is_rtl = seed % 5 == 0
  var dice = random.new(seed), text = if is_rtl { "ש " } else { "" }
  between = symbols_of("0123456789.,…:;!?'\"-+=()/<>&♥#%@🎂    ")
  while text.size < size {
    for letter in symbols_of(["dough", "knead", "cookie"][dice.below(3)]) {
      text.add(if dice.below(2) == 0 { letter.upper_ascii() } else { letter })
    }

    text.add(between[dice.below(between.size)])
  }

  start = served(text, if seed % 2 == 0 { :wide } else { :narrow })
  var scene = copy start
  for _ in 0..5 * size {
    letter = copy scene.plate.row.letters[dice.below(scene.plate.row.letters.size)]
    if letter.body.beads.is_empty() { continue }
    point = letter.body.position(dice.below(letter.body.beads.size))
    way = Vector { x: dice.float() - 0.5, y: (dice.float() - 0.5) * F64(seed % 3) }.as_turn()
    for _ in 0..=dice.below(4) {
      take_hold(edit scene, point, way * 149.0)
      scene.apply(:let_go)
    }
  }

  settle(edit scene)
  expect scene.plate.row.text() == start.plate.row.text() and not is_all_plain(scene)
  expect_in_reading_order(scene.plate, if is_rtl { -1.0 } else { 1.0 })
  for letter in scene.plate.row.letters {
    expect letter.body.beads.all(bead => max(bead.bend.x.abs(), bead.bend.y.abs()) < thickness)
  }

  scene.apply(:jiggle)
  settle(edit scene)
  for at, letter in scene.plate.row.letters {
    for bead in 0..letter.body.beads.size {
      expect (place_of(scene, at, bead) - place_of(start, at, bead)).length() < 2.0
    }
  }
}

test "after any amount of kneading the row comes to rest in order, and Jiggle smooths it all" (
  seed: u64,
) {
  set_time_limit(5m)
  expect_rest_after_kneading(seed, 12)
}

// Unless dough makes room for itself, an i of the first seed chatters for ever, and an H of the
// second is held at the end of its leash.
test "a full stand of kneaded dough comes to rest in order, and Jiggle smooths it all" {
  set_time_limit(120s)
  expect_rest_after_kneading(each(88, 30018, 100, 101), 60)
}

fn pull_and_let_go(tab: BrowserTab, at: Int, distance: F64) {
  pull_up(tab, at, distance)
  wait(500ms)
  tab.pointer_up()
  wait(5s)
}

// How far a letter on the lowest tier reaches above that.
fn height(tab: BrowserTab, at: Int) -> F64 {
  (drawn_floors(tab).last() else panic("there's no dish")) - drawn_top(tab, at).y
}

fn expect_drawn_at(tab: BrowserTab, at: Int, points: [Vector]) {
  for step, now in drawn_points(tab, at) { expect (now - points[step]).length() < 2.0 }
}

test "a d that's pulled stays taller, which neither Undo nor a friend's link knows" with test_tabs {
  set_time_limit(120s)
  tab = open_settled("dough")
  (before, plain) = (height(tab, 0), drawn_points(tab, 0))
  pull_and_let_go(tab, 0, 100.0)
  after = height(tab, 0)
  expect (after - before).is_near(10.0, 1.0)
  wait(1m)
  expect height(tab, 0) == after and tab.is_disabled("Undo")
  expect_words(tab, "dough")

  tab.click("Copy link")
  expect (tab.copied() else "").ends_with("/#caramel/dough")
  tab.close()
  friend = open_tab("/#caramel/dough", browser: "friend")
  wait(5s)
  expect_drawn_at(friend, 0, plain)
}

test "a poke leaves no mark, a second pull adds to the first, and Jiggle smooths both"
    with test_tabs {
  set_time_limit(120s)
  tab = open_settled("dough")
  (o, h, before) = (drawn_points(tab, 1), drawn_points(tab, 4), height(tab, 4))
  pull_and_let_go(tab, 1, 0.0)
  expect_drawn_at(tab, 1, o)
  for rise in [6.0, 12.0] {
    pull_and_let_go(tab, 4, 60.0)
    expect (height(tab, 4) - before).is_near(rise, 1.0)
  }

  tab.click("Jiggle")
  wait(5s)
  expect_drawn_at(tab, 4, h)
}

test "a kneaded d keeps its height on its way to the third tier, and after more is typed"
    with test_tabs {
  set_time_limit(120s)
  tab = open_settled("Sweet dreams, dough")
  before = height(tab, 14)
  pull_and_let_go(tab, 14, 100.0)
  after = height(tab, 14)
  expect (after - before).is_near(10.0, 1.0)
  tab.resize(390, 800)
  wait(5s)
  expect drawn_tiers(tab) == "Sweet/dreams,/dough" and height(tab, 14).is_near(after, 2.0)
  press_at_end(tab, "!")
  wait(5s)
  expect drawn_tiers(tab) == "Sweet/dreams,/dough!" and height(tab, 14).is_near(after, 2.0)
}

test "a y turns a kneaded d into plain pudding, and without the y it's plain dough" with test_tabs {
  set_time_limit(120s)
  untouched = open_settled("doughy")
  pudding = drawn_points(untouched, 0)
  untouched.close()
  tab = open_settled("dough")
  dough = drawn_points(tab, 0)
  pull_and_let_go(tab, 0, 100.0)
  tab.press_in("Your words", "end")
  for (key, materials, points) in [("y", "pppppp", pudding), ("backspace", "ddddd", dough)] {
    tab.press(key)
    wait(5s)
    expect initials_of_materials(tab) == materials

    // A longer word starts further left when it's opened than when it's typed.
    across = Vector { x: drawn_points(tab, 0)[0].x - points[0].x }
    expect_drawn_at(tab, 0, points.map(point => point + across))
  }
}
