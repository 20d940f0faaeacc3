import test_tabs { BrowserTab, css, wait }
import ./page_steps { drawn_points, drawn_top, expect_words, open_settled, pull_up }

with test_tabs

// How far the middle of the mark over this height is from the edge of the letter's strokes. That's
// negative if it's inside one.
fn hole_in_mark(tab: BrowserTab, at: Int, height: F64) -> F64 {
  points = drawn_points(tab, at)
  mark = points.filter(it => it.y < -height)
  (xs, ys) = (mark.map(it => it.x).sorted(), mark.map(it => it.y).sorted())
  middle = Vector { x: xs[0] + xs[xs.size - 1], y: ys[0] + ys[ys.size - 1] } / 2.0
  points.map(it => (it - middle).length()).sorted()[0] - 15.0
}

test "Å and å have rings with holes, ȧ has a dot, and Å recovers from a pull on its ring" {
  set_time_limit(120s)
  tab = open_settled("/#caramel/Åsa på ȧ")
  expect tab.count(css(".dollop")) == 0
  expect hole_in_mark(tab, 0, 125.0) > 5.0 and hole_in_mark(tab, 5, 82.0) > 5.0
  expect hole_in_mark(tab, 7, 82.0) < -10.0

  before = drawn_points(tab, 0)
  top = drawn_top(tab, 0)
  pull_up(tab, 0, 100.0)
  wait(500ms)
  expect drawn_top(tab, 0).y < top.y - 90.0
  tab.pointer_up()
  wait(4s)
  expect_words(tab, "Åsa på ȧ")
  for at, now in drawn_points(tab, 0) { expect (now - before[at]).length() < 2.0 }
}
