// Dough as the page shows it, in a window 1280 by 800.
import test_tabs { BrowserTab, open_tab, wait }
import ./helpers/page_steps {
  drawn_floors, drawn_points, drawn_tiers, drawn_top, expect_words, initials_of_materials,
  open_settled, pull_up,
}
import ./vector { Vector }

with test_tabs

fn pull_and_let_go(tab: BrowserTab, at: Int, distance: F64) {
  pull_up(tab, at, distance)
  wait(500ms)
  tab.pointer_up()
  wait(5s)
}

// How far a letter on the lowest tier reaches above that.
fn height(tab: BrowserTab, at: Int) -> F64 {
  (drawn_floors(tab).last() else panic("there's no dish")) - drawn_top(tab, at).y
}

fn expect_drawn_at(tab: BrowserTab, at: Int, points: [Vector]) {
  for step, now in drawn_points(tab, at) { expect (now - points[step]).length() < 2.0 }
}

test "a d that's pulled stays taller, which neither Undo nor a friend's link knows" {
  set_time_limit(120s)
  tab = open_settled("dough")
  (before, plain) = (height(tab, 0), drawn_points(tab, 0))
  pull_and_let_go(tab, 0, 100.0)
  after = height(tab, 0)
  expect (after - before).is_near(10.0, 1.0)
  wait(1m)
  expect height(tab, 0) == after and tab.is_disabled("Undo")
  expect_words(tab, "dough")

  tab.click("Copy link")
  expect (tab.copied() else "").ends_with("/#caramel/dough")
  tab.close()
  friend = open_tab("/#caramel/dough", browser: "friend")
  wait(5s)
  expect_drawn_at(friend, 0, plain)
}

test "a poke leaves no mark, a second pull adds to the first, and Jiggle smooths both" {
  set_time_limit(120s)
  tab = open_settled("dough")
  (o, h, before) = (drawn_points(tab, 1), drawn_points(tab, 4), height(tab, 4))
  pull_and_let_go(tab, 1, 0.0)
  expect_drawn_at(tab, 1, o)
  for rise in [6.0, 12.0] {
    pull_and_let_go(tab, 4, 60.0)
    expect (height(tab, 4) - before).is_near(rise, 1.0)
  }

  tab.click("Jiggle")
  wait(5s)
  expect_drawn_at(tab, 4, h)
}

test "a kneaded d keeps its height on its way to the third tier, and after more is typed" {
  set_time_limit(120s)
  tab = open_settled("Sweet dreams, dough")
  before = height(tab, 14)
  pull_and_let_go(tab, 14, 100.0)
  after = height(tab, 14)
  expect (after - before).is_near(10.0, 1.0)
  tab.resize(390, 800)
  wait(5s)
  expect drawn_tiers(tab) == "Sweet/dreams,/dough" and height(tab, 14).is_near(after, 2.0)
  tab.press_in("Your words", "end")
  tab.press("!")
  wait(5s)
  expect drawn_tiers(tab) == "Sweet/dreams,/dough!" and height(tab, 14).is_near(after, 2.0)
}

test "a y turns a kneaded d into plain pudding, and without the y it's plain dough" {
  set_time_limit(120s)
  untouched = open_settled("doughy")
  pudding = drawn_points(untouched, 0)
  untouched.close()
  tab = open_settled("dough")
  dough = drawn_points(tab, 0)
  pull_and_let_go(tab, 0, 100.0)
  tab.press_in("Your words", "end")
  for (key, materials, points) in [("y", "pppppp", pudding), ("backspace", "ddddd", dough)] {
    tab.press(key)
    wait(5s)
    expect initials_of_materials(tab) == materials

    // A longer word starts further left when it's opened than when it's typed.
    across = Vector { x: drawn_points(tab, 0)[0].x - points[0].x }
    expect_drawn_at(tab, 0, points.map(point => point + across))
  }
}

test "kneading doesn't split a run of typing into two steps to undo" {
  set_time_limit(120s)
  tab = open_settled("dough")
  tab.press_in("Your words", "end")
  tab.press("!")
  pull_and_let_go(tab, 0, 100.0)
  tab.press_in("Your words", "end")
  tab.press("!")
  expect_words(tab, "dough!!")
  kneaded = height(tab, 0)
  tab.click("Undo")
  expect_words(tab, "dough")
  wait(5s)
  expect tab.is_disabled("Undo") and height(tab, 0).is_near(kneaded, 0.5)
}
