// Undo takes back a gesture, a phrase from the menu or a run of typing.
import random
import test_tabs { BrowserTab, css, open_tab, wait }
import ../glyph { symbols_of }
import ../helpers/page_steps {
  drawn_extent, drawn_floors, drawn_points, drawn_top, expect_undo_through, expect_words,
  open_settled, press_at_end, pull_up, set_down, stage,
}
import ../helpers/undo_trail { Control, Trail }
import ../vector { Vector }

with test_tabs

test "Undo takes back a phrase from the menu, and then a whole run of typing" {
  tab = open_tab("/")
  expect tab.is_disabled("Undo")
  tab.type("Your words", "hi Mom")
  tab.click("nice")
  tab.click("nice")
  tab.click("Undo")
  expect_words(tab, "hi Mom")
  tab.click("Undo")
  expect_words(tab, "dessert")
  expect tab.is_disabled("Undo")
}

test "however keys, the menu and gestures overlap, Undo retraces them to the first greeting" {
  set_time_limit(5m)
  var dice = random.new(u64(each(0..2))), trail = Trail { texts: ["hello"] }
  tab = open_settled("hello")
  for _ in 0..20 {
    cause = [Control.keys, :keys, :menu, :hand, :hand][dice.below(5)]
    is_letting_go = cause == :hand and tab.count(css(".carried")) == 1
    match cause {
      :keys => tab.press_in("Your words", "x")
      :menu => tab.press_in(if trail.texts.last() == "nice" { "bread" } else { "nice" }, "enter")
      :hand if is_letting_go => {
        tab.point_at(stage(), 0.0, if dice.below(3) == 0 { -260.0 } else { -50.0 })
        tab.pointer_up()
      }
      :hand => {
        wait(1s)
        pull_up(tab, 0, 160.0)
      }
    }

    trail.note(cause, tab)
    if is_letting_go { trail.cause = none }
  }

  if tab.count(css(".carried")) == 1 { tab.pointer_up() }
  trail.note(:hand, tab)
  trail.retrace(tab)
}

fn pull_and_let_go(tab: BrowserTab, at: Int, distance: F64) {
  pull_up(tab, at, distance)
  wait(500ms)
  tab.pointer_up()
  wait(5s)
}

// How far a letter on the lowest tier reaches above that.
fn height(tab: BrowserTab, at: Int) -> F64 {
  (drawn_floors(tab).last() else panic("there's no dish")) - drawn_top(tab, at).y
}

test "kneading doesn't split a run of typing into two steps to undo" {
  set_time_limit(120s)
  tab = open_settled("dough")
  press_at_end(tab, "!")
  pull_and_let_go(tab, 0, 100.0)
  press_at_end(tab, "!")
  expect_words(tab, "dough!!")
  kneaded = height(tab, 0)
  tab.click("Undo")
  expect_words(tab, "dough")
  wait(5s)
  expect tab.is_disabled("Undo") and height(tab, 0).is_near(kneaded, 0.5)
}

test "Undo while a letter is carried takes back that pluck, and nothing earlier" {
  set_time_limit(120s)
  tab = open_settled("")
  tab.click("nice")
  wait(2s)
  pull_up(tab, 0, 160.0)
  expect_words(tab, "ice")
  tab.press_in("Undo", "enter")
  tab.point_at(stage(), 0.0, -50.0)
  tab.pointer_up()
  expect_words(tab, "nice")
}

test "Undo goes back in order after typing while a letter is carried" {
  set_time_limit(120s)
  tab = open_settled("bread")
  pull_up(tab, 1, 200.0)
  press_at_end(tab, "s")
  tab.pointer_up()
  expect_words(tab, "beads")
  tab.click("Undo")
  expect_words(tab, "bead")
  tab.click("Undo")
  expect_words(tab, "bread")
}

test "Undo takes away the letters that were added, and not their twins" {
  tab = open_tab("/")
  before = List.filled_by(7, at => drawn_points(tab, at))
  tab.press_in("Your words", "home")
  tab.paste("Your words", "dear ")
  expect_words(tab, "dear dessert")
  tab.click("Undo")
  expect_words(tab, "dessert")
  for at, points in before { expect drawn_points(tab, at) == points }
}

type Key = a | b

// No time passes in this test, so a letter can be known by where it's drawn. A run only adds or
// only deletes, since one that does both may retype a letter, which Undo would rightly keep.
test "Undo leaves alone every letter that a run of typing did, wherever that was" (
  is_deleting: Bool,
  strokes: [(u8, Key); 3],
) {
  set_time_limit(120s)
  tab = open_tab("/#caramel/abbaab")
  first = List.filled_by(6, at => drawn_points(tab, at))
  var untouched: List<Int?> = [0, 1, 2, 3, 4, 5]
  for (place, key) in strokes {
    caret = Int(place) % (untouched.size + 1)
    tab.press_in("Your words", "home")
    for _ in 0..caret { tab.press("right") }
    tab.press(if is_deleting { "backspace" } else { key.name })
    if not is_deleting { untouched.insert(caret, none) }
    if is_deleting and caret > 0 { _ = untouched.remove(caret - 1) }
  }

  if untouched.size != 6 { tab.click("Undo") }
  expect_words(tab, "abbaab")
  for at in untouched.filter_map(it => it) { expect drawn_points(tab, at) == first[at] }
}

test "a poke or a stretch ends a run of typing, unless it kneads" {
  set_time_limit(120s)
  (word, distance, is_ended) =
    each(("jam", 0.0, true), ("jam", 60.0, true), ("dough", 0.0, true), ("dough", 60.0, false))
  tab = open_settled(word)
  press_at_end(tab, "!")
  wait(3s)
  pull_up(tab, 0, distance)
  tab.pointer_up()
  wait(3s)
  press_at_end(tab, "!")
  if is_ended {
    expect_undo_through(tab, ["{word}!", word])
  } else {
    expect_undo_through(tab, [word])
  }
}

test "a flavor, Jiggle and a resize don't end a run of typing, and Undo keeps the flavor" {
  set_time_limit(120s)
  tab = open_tab("/#plum/jam")
  press_at_end(tab, "!")
  tab.click("Matcha")
  tab.click("Jiggle")
  tab.resize(390, 800)
  wait(3s)
  press_at_end(tab, "!")
  expect_undo_through(tab, ["jam"])
  expect tab.is_checked("Matcha")
}

test "a press that takes no letter doesn't end a run of typing, even if it's dragged onto one" {
  set_time_limit(120s)
  tab = open_settled("jam")
  press_at_end(tab, "!")
  wait(3s)
  top = drawn_top(tab, 1)
  tab.point_at(stage(), top.x, -240.0)
  tab.pointer_down()
  tab.point_at(stage(), top.x, top.y)
  tab.pointer_up()
  press_at_end(tab, "!")
  expect_words(tab, "jam!!")
  expect_undo_through(tab, ["jam"])
}

test "of four plucks, Undo skips the one that was put back and the one that was interrupted" {
  set_time_limit(120s)
  tab = open_settled("bread")
  r = drawn_top(tab, 1)
  pull_up(tab, 1, 200.0)
  set_down(tab, r)
  for (at, is_interrupted) in [(0, false), (0, true), (3, false)] {
    wait(3s)
    pull_up(tab, at, 200.0)
    if is_interrupted {
      tab.hide()
      tab.show()
    }

    tab.pointer_up()
  }

  expect_words(tab, "rea")
  expect_undo_through(tab, ["read", "bread"])
}

test "a move that joins the halves of a flag is one step, and Undo parts them again" {
  set_time_limit(120s)
  tab = open_settled("🇫x🇷")
  pull_up(tab, 1, 200.0)
  wait(3s)
  set_down(tab, Vector { x: drawn_extent(tab, 0).right + 60.0, y: -40.0 })
  expect_words(tab, "🇫🇷x")
  expect tab.texts(css(".count")) == ["2/60"]
  expect_undo_through(tab, ["🇫x🇷"])
  expect tab.texts(css(".count")) == ["3/60"]
}

// Moves a letter of a left-to-right row on one dish, so that it ends up at `to`.
fn move(tab: BrowserTab, from: Int, to: Int) {
  pull_up(tab, from, 200.0)
  wait(500ms)
  x = if to == 0 { drawn_extent(tab, 0).left } else { drawn_extent(tab, to - 1).right }
  tab.point_at(stage(), x, -10.0)
  tab.pointer_up()
}

// No time passes here, so a kept letter can be known by where it's drawn.
fn expect_undo_to_spare_the_rest(tab: BrowserTab, text: Str, from: Int, to: Int) {
  size = symbols_of(text).size
  var rest = List.filled_by(size, at => drawn_points(tab, at))
  _ = rest.remove(to)
  lost = tab.count(css(".leftovers .letter"))
  tab.click("Undo")
  expect_words(tab, text)
  expect tab.count(css(".leftovers .letter")) == lost + 1
  for at, points in rest {
    expect drawn_points(tab, if at < from { at } else { at + 1 }) == points
  }
}

test "undoing a move of one place flings off the moved letter, and not the one that it passed" {
  set_time_limit(120s)
  (text, from, to, moved) =
    each(("form", 1, 2, "from"), ("bread", 1, 2, "berad"), ("form", 2, 1, "from"))
  tab = open_settled(text)
  move(tab, from, to)
  expect_words(tab, moved)
  wait(3s)
  expect_undo_to_spare_the_rest(tab, text, from, to)
}

test "undoing any move spares every other letter, even among twins and while they're moving" {
  set_time_limit(5m)
  (text, from) = ("abaac", each(0..5))
  tab = open_settled(text)
  for to in 0..5 {
    move(tab, from, to)
    wait(100ms)
    var symbols = symbols_of(text)
    symbols.insert(to, symbols.remove(from))
    expect_words(tab, symbols.join(""))
    if symbols.join("") != text { expect_undo_to_spare_the_rest(tab, text, from, to) }
    expect tab.is_disabled("Undo")
    wait(1.5s)
  }
}

test "undoing a move spares the other letters, even once they've been typed over and brought back" {
  set_time_limit(120s)
  tab = open_settled("form")
  move(tab, 1, 2)
  tab.type("Your words", "hi")
  tab.click("Undo")
  wait(3s)
  expect_undo_to_spare_the_rest(tab, "form", 1, 2)
}
