import random
import test_tabs { css, open_tab, wait }
import ./helpers/page_steps { drawn_points, expect_words, open_settled, pull_up, stage }
import ./helpers/undo_trail { Control, Trail }

with test_tabs

test "however keys, dishes and gestures overlap, Undo retraces them to the first greeting" {
  set_time_limit(5m)
  var dice = random.new(u64(each(0..2))), trail = Trail { texts: ["hello"] }
  tab = open_settled("hello")
  for _ in 0..20 {
    cause = [Control.keys, :keys, :menu, :hand, :hand][dice.below(5)]
    is_letting_go = cause == :hand and tab.count(css(".carried")) == 1
    match cause {
      :keys => tab.press_in("Your words", "x")
      :menu => tab.press_in(if trail.texts.last() == "nice" { "bread" } else { "nice" }, "enter")
      :hand if is_letting_go => {
        tab.point_at(stage(), 0.0, if dice.below(3) == 0 { -260.0 } else { -50.0 })
        tab.pointer_up()
      }
      :hand => {
        wait(1s)
        pull_up(tab, 0, 160.0)
      }
    }

    trail.note(cause, tab)
    if is_letting_go { trail.cause = none }
  }

  if tab.count(css(".carried")) == 1 { tab.pointer_up() }
  trail.note(:hand, tab)
  trail.retrace(tab)
}

type Key = a | b

// No time passes in this test, so a letter can be known by where it's drawn. A run only adds or
// only deletes, since one that does both may retype a letter, which Undo would rightly keep.
test "Undo leaves alone every letter that a run of typing did, wherever that was" (
  is_deleting: Bool,
  strokes: [(u8, Key); 3],
) {
  set_time_limit(120s)
  tab = open_tab("/#caramel/abbaab")
  first = List.filled_by(6, at => drawn_points(tab, at))
  var untouched: List<Int?> = [0, 1, 2, 3, 4, 5]
  for (place, key) in strokes {
    caret = Int(place) % (untouched.size + 1)
    tab.press_in("Your words", "home")
    for _ in 0..caret { tab.press("right") }
    tab.press(if is_deleting { "backspace" } else { key.name })
    if not is_deleting { untouched.insert(caret, none) }
    if is_deleting and caret > 0 { _ = untouched.remove(caret - 1) }
  }

  if untouched.size != 6 { tab.click("Undo") }
  expect_words(tab, "abbaab")
  for at in untouched.filter_map(it => it) { expect drawn_points(tab, at) == first[at] }
}
