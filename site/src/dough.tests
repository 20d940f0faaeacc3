// Dough as the page shows it, in a window 1280 by 800.
import test_tabs { BrowserTab, css, open_tab, wait }
import ./helpers/page_steps {
  drawn_floors, drawn_points, drawn_tiers, drawn_top, expect_words, initials_of_materials,
  open_settled, pull_up, replace_words,
}
import ./vector { Vector }

with test_tabs

test "the cookie of Smart cookie! is floury dough, and so is KNEAD, but not cookies" {
  tab = open_tab("/")
  for (text, materials, caption) in [
    ("Smart cookie!", "ppppppddddddp", "“cookie” is soft enough to knead."),
    ("KNEAD", "ddddd", "“KNEAD” is soft enough to knead."),
    ("cookies", "ppppppp", "Poke a letter, stretch it, or pull until it pops out."),
  ] {
    replace_words(tab, text)
    wait(100ms)
    expect initials_of_materials(tab) == materials and tab.texts(css("header p")) == [caption]
    expect tab.count(css(".served .flour.fine")) == materials.bytes.count(it => it == 'd')
    expect tab.count(css(".raised")) == 0
  }
}

test "dough leaves another word's scenery standing" {
  tab = open_tab("/#caramel/ice cookie")
  expect tab.count(css(".raised.drifts")) == 1
  expect tab.texts(css("header p")) == ["“cookie” is soft enough to knead."]
}

test "doughy ends the menu, and is dough once its y is lost, until Undo" {
  set_time_limit(120s)
  tab = open_settled("")
  expect tab.texts(css(".menu button")).last() == "doughy"
  tab.click("doughy")
  wait(5s)
  expect initials_of_materials(tab) == "pppppp"
  expect tab.texts(css("header p")) == ["Pluck the y, and then give the d a tug."]
  pull_up(tab, 5, 200.0)
  tab.pointer_up()
  wait(1s)
  expect_words(tab, "dough")
  expect initials_of_materials(tab) == "ddddd"
  tab.click("Undo")
  wait(1s)
  expect_words(tab, "doughy")
  expect initials_of_materials(tab) == "pppppp"
}

fn pull_and_let_go(tab: BrowserTab, at: Int, distance: F64) {
  pull_up(tab, at, distance)
  wait(500ms)
  tab.pointer_up()
  wait(5s)
}

// How far a letter on the lowest tier reaches above that.
fn height(tab: BrowserTab, at: Int) -> F64 {
  (drawn_floors(tab).last() else panic("there's no dish")) - drawn_top(tab, at).y
}

fn expect_drawn_at(tab: BrowserTab, at: Int, points: [Vector]) {
  for step, now in drawn_points(tab, at) { expect (now - points[step]).length() < 2.0 }
}

test "a d that's pulled stays taller, which neither Undo nor a friend's link knows" {
  set_time_limit(120s)
  tab = open_settled("dough")
  (before, plain) = (height(tab, 0), drawn_points(tab, 0))
  pull_and_let_go(tab, 0, 100.0)
  after = height(tab, 0)
  expect (after - before).is_near(10.0, 1.0)
  wait(1m)
  expect height(tab, 0) == after and tab.is_disabled("Undo")
  expect_words(tab, "dough")

  tab.click("Copy link")
  expect (tab.copied() else "").ends_with("/#caramel/dough")
  tab.close()
  friend = open_tab("/#caramel/dough", browser: "friend")
  wait(5s)
  expect_drawn_at(friend, 0, plain)
}

test "a poke leaves no mark, a second pull adds to the first, and Jiggle smooths both" {
  set_time_limit(120s)
  tab = open_settled("dough")
  (o, h, before) = (drawn_points(tab, 1), drawn_points(tab, 4), height(tab, 4))
  pull_and_let_go(tab, 1, 0.0)
  expect_drawn_at(tab, 1, o)
  for rise in [6.0, 12.0] {
    pull_and_let_go(tab, 4, 60.0)
    expect (height(tab, 4) - before).is_near(rise, 1.0)
  }

  tab.click("Jiggle")
  wait(5s)
  expect_drawn_at(tab, 4, h)
}

test "a kneaded d keeps its height on its way to the third tier, and after more is typed" {
  set_time_limit(120s)
  tab = open_settled("Sweet dreams, dough")
  before = height(tab, 14)
  pull_and_let_go(tab, 14, 100.0)
  after = height(tab, 14)
  expect (after - before).is_near(10.0, 1.0)
  tab.resize(390, 800)
  wait(5s)
  expect drawn_tiers(tab) == "Sweet/dreams,/dough" and height(tab, 14).is_near(after, 2.0)
  tab.press_in("Your words", "end")
  tab.press("!")
  wait(5s)
  expect drawn_tiers(tab) == "Sweet/dreams,/dough!" and height(tab, 14).is_near(after, 2.0)
}

test "a y turns a kneaded d into plain pudding, and without the y it's plain dough" {
  set_time_limit(120s)
  untouched = open_settled("doughy")
  pudding = drawn_points(untouched, 0)
  untouched.close()
  tab = open_settled("dough")
  dough = drawn_points(tab, 0)
  pull_and_let_go(tab, 0, 100.0)
  tab.press_in("Your words", "end")
  for (key, materials, points) in [("y", "pppppp", pudding), ("backspace", "ddddd", dough)] {
    tab.press(key)
    wait(5s)
    expect initials_of_materials(tab) == materials

    // A longer word starts further left when it's opened than when it's typed.
    across = Vector { x: drawn_points(tab, 0)[0].x - points[0].x }
    expect_drawn_at(tab, 0, points.map(point => point + across))
  }
}

test "kneading doesn't split a run of typing into two steps to undo" {
  set_time_limit(120s)
  tab = open_settled("dough")
  tab.press_in("Your words", "end")
  tab.press("!")
  pull_and_let_go(tab, 0, 100.0)
  tab.press_in("Your words", "end")
  tab.press("!")
  expect_words(tab, "dough!!")
  kneaded = height(tab, 0)
  tab.click("Undo")
  expect_words(tab, "dough")
  wait(5s)
  expect tab.is_disabled("Undo") and height(tab, 0).is_near(kneaded, 0.5)
}
