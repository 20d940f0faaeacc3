import random
import test_tabs { BrowserTab, css, open_tab, wait }
import ./helpers/page_steps { drawn_points, drawn_top, expect_words, open_settled, pull_up, stage }
import ./helpers/undo_trail { Control, Trail }

with test_tabs

test "however keys, dishes and gestures overlap, Undo retraces them to the first greeting" {
  set_time_limit(5m)
  var dice = random.new(u64(each(0..2))), trail = Trail { texts: ["hello"] }
  tab = open_settled("hello")
  for _ in 0..20 {
    cause = [Control.keys, :keys, :menu, :hand, :hand][dice.below(5)]
    is_letting_go = cause == :hand and tab.count(css(".carried")) == 1
    match cause {
      :keys => tab.press_in("Your words", "x")
      :menu => tab.press_in(if trail.texts.last() == "nice" { "bread" } else { "nice" }, "enter")
      :hand if is_letting_go => {
        tab.point_at(stage(), 0.0, if dice.below(3) == 0 { -260.0 } else { -50.0 })
        tab.pointer_up()
      }
      :hand => {
        wait(1s)
        pull_up(tab, 0, 160.0)
      }
    }

    trail.note(cause, tab)
    if is_letting_go { trail.cause = none }
  }

  if tab.count(css(".carried")) == 1 { tab.pointer_up() }
  trail.note(:hand, tab)
  trail.retrace(tab)
}

// Drags a letter straight up by `distance`, then to `end` if it came out, and is interrupted there.
fn interrupt_gesture(tab: BrowserTab, at: Int, distance: F64, end: Vector, is_touch: Bool) {
  top = drawn_top(tab, at)
  if is_touch {
    tab.finger_down(stage(), top.x, top.y)
    tab.finger_move(stage(), top.x, top.y - distance)
    if tab.count(css(".carried")) == 1 { tab.finger_move(stage(), end.x, end.y) }
    tab.cancel_touch()
  } else {
    pull_up(tab, at, distance)
    if tab.count(css(".carried")) == 1 { tab.point_at(stage(), end.x, end.y) }
    tab.hide()
    tab.show()
    tab.pointer_up()
  }
}

test "an interrupted gesture leaves no trace in the text or in Undo, even in a run of typing" {
  set_time_limit(5m)
  is_touch = each(true, false)
  var dice = random.new(if is_touch { 1 } else { 2 }), trail = Trail { texts: ["🇸x🇪"] }
  tab = open_settled("🇸x🇪")
  for cause in [Control.keys, :keys, :menu, :hand, :keys] {
    for distance in [0.0, 60.0, 200.0] {
      wait(500ms)
      x = drawn_top(tab, 1).x + dice.float() * 300.0 - 150.0
      end = Vector { x, y: dice.float() * -260.0 }
      interrupt_gesture(tab, 1, distance, end, is_touch)
      expect_words(tab, trail.texts.last() else panic("the trail is empty"))
    }

    match cause {
      :keys => tab.press_in("Your words", "x")
      :menu => tab.click("bread")
      :hand => {
        pull_up(tab, 0, 200.0)
        tab.pointer_up()
      }
    }

    trail.note(cause, tab)
  }

  trail.retrace(tab)
}

test "after an edit, even one that's taken back, an interruption lets a letter go where it is" {
  set_time_limit(120s)
  (key, y, left) =
    each(("s", -50.0, "rbeadss"), ("s", -260.0, "beadss"), ("backspace", -260.0, "bead"))
  tab = open_settled("bread")
  start = drawn_top(tab, 0).x
  pull_up(tab, 1, 200.0)
  tab.point_at(stage(), start - 30.0, y)
  tab.press_in("Your words", "end")
  tab.press("s")
  tab.press(key)
  tab.hide()
  tab.show()
  expect_words(tab, left)
  expect tab.count(css(".carried")) == 0 and not tab.is_disabled("Undo")
}

test "serving the words that are already there isn't an edit, so an interruption still puts back" {
  set_time_limit(120s)
  tab = open_settled("nicer")
  pull_up(tab, 4, 200.0)
  tab.press_in("nice", "enter")
  tab.hide()
  tab.show()
  expect_words(tab, "nicer")
  expect tab.is_disabled("Undo")
}

type Key = a | b

// No time passes in this test, so a letter can be known by where it's drawn. A run only adds or
// only deletes, since one that does both may retype a letter, which Undo would rightly keep.
test "Undo leaves alone every letter that a run of typing did, wherever that was" (
  is_deleting: Bool,
  strokes: [(u8, Key); 3],
) {
  set_time_limit(120s)
  tab = open_tab("/#caramel/abbaab")
  first = List.filled_by(6, at => drawn_points(tab, at))
  var untouched: List<Int?> = [0, 1, 2, 3, 4, 5]
  for (place, key) in strokes {
    caret = Int(place) % (untouched.size + 1)
    tab.press_in("Your words", "home")
    for _ in 0..caret { tab.press("right") }
    tab.press(if is_deleting { "backspace" } else { key.name })
    if not is_deleting { untouched.insert(caret, none) }
    if is_deleting and caret > 0 { _ = untouched.remove(caret - 1) }
  }

  if untouched.size != 6 { tab.click("Undo") }
  expect_words(tab, "abbaab")
  for at in untouched.filter_map(it => it) { expect drawn_points(tab, at) == first[at] }
}
