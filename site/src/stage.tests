// These need layout, so they run in Chromium, which can be slow to start.
import test_tabs { BrowserTab, becomes_true, css, open_tab, wait }
import ./glyph { thickness }
import ./helpers/page_steps {
  drawn_extent, drawn_top, expect_words, open_settled, point_under, pull_up, stage,
}
import ./vector { Vector }

with test_tabs

test "pulling an s out of dessert leaves desert, which closes up" {
  set_time_limit(120s)
  tab = open_settled("dessert")
  pull_up(tab, 2, 200.0)
  expect_words(tab, "desert")
  expect tab.attribute(css(".carried .letter"), "data-symbol") == "s"
  expect drawn_extent(tab, 2).left - drawn_extent(tab, 1).right > 80.0
  tab.pointer_up()
  wait(3s)
  expect drawn_extent(tab, 2).left - drawn_extent(tab, 1).right < 40.0
  expect tab.count(css(".letter")) == 6
}

test "a letter that's stretched and let go stays in the word, and recovers" {
  set_time_limit(120s)
  tab = open_settled("dessert")
  before = drawn_top(tab, 0)
  pull_up(tab, 0, 100.0)
  wait(500ms)
  expect drawn_top(tab, 0).y.is_near(before.y - 100.0, 3.0)
  tab.pointer_up()
  wait(3s)
  expect (drawn_top(tab, 0) - before).length() < 3.0
  expect_words(tab, "dessert")
  expect tab.is_disabled("Undo")
}

test "a tap squashes a letter" {
  set_time_limit(120s)
  tab = open_settled("dessert")
  top = drawn_top(tab, 1)
  tab.point_at(stage(), top.x, top.y)
  tab.pointer_down()
  tab.pointer_up()
  expect becomes_true(200ms, () => drawn_top(tab, 1).y > top.y + 8.0)
}

test "an interrupted touch lets go" {
  set_time_limit(120s)
  tab = open_settled("dessert")
  top = drawn_top(tab, 0)
  tab.finger_down(stage(), top.x, top.y)
  tab.finger_move(stage(), top.x, top.y - 100.0)
  wait(300ms)
  expect drawn_top(tab, 0).y < top.y - 90.0
  tab.cancel_touch()
  wait(3s)
  expect (drawn_top(tab, 0) - top).length() < 3.0
}

test "a canceled touch puts its letter back, even from over another opening" {
  set_time_limit(120s)
  tab = open_settled("dessert")
  (d, t) = (drawn_top(tab, 0), drawn_extent(tab, 6))
  tab.finger_down(stage(), d.x, d.y)
  tab.finger_move(stage(), t.right, -60.0)
  wait(300ms)
  expect_words(tab, "essert")
  tab.cancel_touch()
  expect_words(tab, "dessert")
  expect tab.is_disabled("Undo")
}

test "leaving the window puts back a letter that's held high" {
  set_time_limit(120s)
  tab = open_settled("dessert")
  pull_up(tab, 2, 200.0)
  wait(500ms)
  expect_words(tab, "desert")
  tab.hide()
  tab.show()
  tab.pointer_up()
  wait(500ms)
  expect_words(tab, "dessert")
  expect tab.is_disabled("Undo") and tab.address() == "/#caramel/dessert"
}

test "a second finger can't move or drop what the first is holding" {
  set_time_limit(120s)
  tab = open_settled("dessert")
  (d, t) = (drawn_top(tab, 0), drawn_top(tab, 6))
  tab.finger_down(stage(), d.x, d.y)
  tab.finger_down(stage(), t.x, t.y, finger: 2)
  tab.finger_move(stage(), t.x, -300.0, finger: 2)
  tab.finger_up(finger: 2)
  expect_words(tab, "dessert")
  tab.finger_move(stage(), d.x, -300.0)
  expect_words(tab, "essert")
}

test "a letter can be plucked in a tall window or a wide one" {
  set_time_limit(120s)
  tab = open_tab("/")
  (width, height) = each((390, 900), (1900, 600))
  tab.resize(width, height)
  wait(2s)
  pull_up(tab, 6, 170.0)
  expect_words(tab, "desser")
}

test "a plucked letter can be set down at the other end, and one Undo takes that back" {
  set_time_limit(120s)
  tab = open_settled("dessert")
  pull_up(tab, 2, 200.0)
  wait(500ms)
  tab.point_at(stage(), drawn_extent(tab, 5).right + 40.0, -70.0)
  wait(500ms)
  tab.pointer_up()
  expect_words(tab, "deserts")
  wait(2s)
  expect drawn_extent(tab, 6).left > drawn_extent(tab, 5).right
  expect drawn_extent(tab, 6).bottom.is_near(0.0, 3.0)
  tab.click("Undo")
  expect_words(tab, "dessert")
}

test "a letter that's let go over the empty right end of the dish is set down there" {
  set_time_limit(120s)
  tab = open_settled("Happy birthday, Mum")
  end = drawn_extent(tab, 18).right
  pull_up(tab, 17, 200.0)

  // The m's end can be taken as the middle of its stroke, or the edge.
  tab.point_at(stage(), end + 100.0 + each(0.0, thickness / 2.0), -40.0)
  tab.pointer_up()
  expect_words(tab, "Happy birthday, Mmu")
}

test "a wide letter is set down just before the row, unless it's too high" {
  set_time_limit(120s)
  (height, text) = each((60.0, "WWWhello"), (300.0, "WWhello"))
  tab = open_settled("WWWhello")
  start = drawn_extent(tab, 0).left
  pull_up(tab, 1, 200.0)
  tab.point_at(stage(), start - 30.0, -height)
  tab.pointer_up()
  expect_words(tab, text)
}

// The point at this angle on one of the dish's ovals as the browser draws it, moved out by
// `beyond`.
fn on_rim(tab: BrowserTab, oval: Str, degrees: F64, beyond: F64) -> Vector {
  box = tab.bounding_box(css(oval))
  way = Vector { x: degrees.to_radians().cos(), y: degrees.to_radians().sin() }
  x = box.x + box.width * (1.0 + way.x) / 2.0
  y = box.y + box.height * (1.0 + way.y) / 2.0
  point_under(tab, Vector { x, y }) + way * beyond
}

test "a letter is set down all round the rim of the dish that's drawn, and above it" {
  set_time_limit(5m)
  size = each(1, 8, 30)
  tab = open_settled("W".repeat(size))
  round = List.filled_by(8, eighth => (F64(eighth) * 45.0, false))
  for (degrees, is_above) in round + [(0.0, true), (180.0, true)] {
    pull_up(tab, size / 2, 200.0)
    expect tab.count(css(".carried")) == 1
    point = on_rim(tab, if degrees < 180.0 { ".dish-edge" } else { ".dish" }, degrees, -3.0)
    tab.point_at(stage(), point.x, if is_above { -135.0 } else { point.y })
    wait(100ms)
    tab.pointer_up()
    expect tab.value("Your words") == "W".repeat(size)

    // The dish is still gliding after this letter when the next is taken.
    wait(100ms)
  }
}

test "a letter is lost just in front of the dish" {
  set_time_limit(120s)
  size = each(1, 30)
  tab = open_settled("W".repeat(size))
  pull_up(tab, 0, 200.0)
  point = on_rim(tab, ".dish-edge", 70.0, 5.0)
  tab.point_at(stage(), point.x, point.y)
  tab.pointer_up()
  expect_words(tab, "W".repeat(size - 1))
}

fn stroke_width(tab: BrowserTab) -> F64 {
  width = tab.attribute(css(".served > :first-child .rim"), "stroke-width") else ""
  width.to_float() else panic("the letter has no stroke width")
}

test "a stretched letter gets thinner, and leaving the window lets go of it" {
  set_time_limit(120s)
  tab = open_settled("d")
  plump = stroke_width(tab)
  pull_up(tab, 0, 140.0)
  wait(500ms)
  expect stroke_width(tab) < plump - 3.0
  tab.hide()
  tab.show()
  wait(3s)
  expect stroke_width(tab).is_near(plump, 0.3)
}

test "a right click leaves a letter alone" {
  set_time_limit(120s)
  tab = open_settled("x")
  top = drawn_top(tab, 0)
  tab.right_click(css(".served .letter"))
  expect not becomes_true(300ms, () => (drawn_top(tab, 0).y - top.y).abs() > 1.0)
  tab.click(css(".served .letter"))
  expect becomes_true(300ms, () => (drawn_top(tab, 0).y - top.y).abs() > 1.0)
}

test "Undo while a letter is carried takes back that pluck, and nothing earlier" {
  set_time_limit(120s)
  tab = open_settled("")
  tab.click("nice")
  wait(2s)
  pull_up(tab, 0, 160.0)
  expect_words(tab, "ice")
  tab.press_in("Undo", "enter")
  tab.point_at(stage(), 0.0, -50.0)
  tab.pointer_up()
  expect_words(tab, "nice")
}

test "Undo goes back in order after typing while a letter is carried" {
  set_time_limit(120s)
  tab = open_settled("bread")
  pull_up(tab, 1, 200.0)
  tab.press_in("Your words", "end")
  tab.press("s")
  tab.pointer_up()
  expect_words(tab, "beads")
  tab.click("Undo")
  expect_words(tab, "bead")
  tab.click("Undo")
  expect_words(tab, "bread")
}
