// Any stretched letter recovers a readable shape when released.
// body.tests pulls each shape by itself, and tabletop.tests plays at random with a full stand.
import test_tabs { BrowserTab, css, wait }
import ../helpers/page_steps { drawn_top, expect_words, open_settled, pull_up, stage }
import ../helpers/tabletop_steps { served, take_hold, top_of }
import ../springs { steps_per_second }
import ../vector { Vector }

test "a gentle pull stretches a letter while its feet stick, and it springs back" {
  var scene = served("jam")
  top = top_of(scene, 1)
  take_hold(edit scene, top, Vector { y: -140.0 })
  scene.apply(:frame(steps_per_second))
  expect top_of(scene, 1).y.is_near(top.y - 140.0, 1.0)
  expect scene.plate.row.letters[1].body.positions().any(bead => bead.y > -1.0)
  scene.apply(:let_go)
  scene.apply(:frame(3 * steps_per_second))
  expect scene.plate.row.text() == "jam" and top_of(scene, 1).y.is_near(top.y, 1.0)
}

test "a released letter recovers frame by frame, while another is being pulled" {
  var scene = served("🎂 to you")
  before = scene.plate.row.letters[0].body.positions()
  take_hold(edit scene, top_of(scene, 0), Vector { y: -140.0 })
  scene.apply(:frame(steps_per_second))
  expect top_of(scene, 0).y < -200.0
  scene.apply(:let_go)
  take_hold(edit scene, top_of(scene, 7), Vector { y: -140.0 })
  steps = each(1, 4, 12)
  for _ in 0..2 * steps_per_second / steps { scene.apply(:frame(steps)) }
  expect top_of(scene, 7).y < -200.0
  for bead, position in scene.plate.row.letters[0].body.positions() {
    expect (position - before[bead]).length() < 2.0
  }
}

test "a letter on any tier can be poked, stretched and jiggled, and recovers" {
  var scene = served("Happy birthday, Josephine!", :narrow)
  at = each(0, 6, 16)
  top = top_of(scene, at)
  for (pull, steps) in [(0.0, 20), (100.0, 0)] {
    take_hold(edit scene, top, Vector { y: -pull })
    scene.apply(:frame(steps_per_second))
    expect top_of(scene, at).y.is_near(top.y - pull, 2.0)
    scene.apply(:let_go)
    scene.apply(:frame(steps))
    if pull == 0.0 { expect top_of(scene, at).y > top.y + 5.0 }
    scene.apply(:frame(4 * steps_per_second))
    expect (top_of(scene, at) - top).length() < 2.0
  }

  scene.apply(:jiggle)
  scene.apply(:frame(24))
  expect top_of(scene, at).y < top.y - 5.0
}

test "a letter that's stretched and let go stays in the word, and recovers" with test_tabs {
  set_time_limit(120s)
  tab = open_settled("dessert")
  before = drawn_top(tab, 0)
  pull_up(tab, 0, 100.0)
  wait(500ms)
  expect drawn_top(tab, 0).y.is_near(before.y - 100.0, 3.0)
  tab.pointer_up()
  wait(3s)
  expect (drawn_top(tab, 0) - before).length() < 3.0
  expect_words(tab, "dessert")
  expect tab.is_disabled("Undo")
}

test "an interrupted touch lets go" with test_tabs {
  set_time_limit(120s)
  tab = open_settled("dessert")
  top = drawn_top(tab, 0)
  tab.finger_down(stage(), top.x, top.y)
  tab.finger_move(stage(), top.x, top.y - 100.0)
  wait(300ms)
  expect drawn_top(tab, 0).y < top.y - 90.0
  tab.cancel_touch()
  wait(3s)
  expect (drawn_top(tab, 0) - top).length() < 3.0
}

fn stroke_width(tab: BrowserTab) -> F64 {
  width = tab.attribute(css(".served > :first-child .rim"), "stroke-width") else ""
  width.to_float() else panic("the letter has no stroke width")
}

test "a stretched letter gets thinner, and leaving the window lets go of it" with test_tabs {
  set_time_limit(120s)
  tab = open_settled("d")
  plump = stroke_width(tab)
  pull_up(tab, 0, 140.0)
  wait(500ms)
  expect stroke_width(tab) < plump - 3.0
  tab.hide()
  tab.show()
  wait(3s)
  expect stroke_width(tab).is_near(plump, 0.3)
}
