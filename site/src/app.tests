import test_tabs { css, open_tab, role, wait }
import ./helpers/page_steps { drawn_extent, drawn_points, expect_words, replace_words }

with test_tabs

test "dessert drops onto the plate" {
  tab = open_tab("/")
  expect_words(tab, "dessert")
  expect drawn_extent(tab, 0).bottom < -200.0
  wait(4s)

  // The typeface's d is 61 wide and 120 high, and it sags a little.
  d = drawn_extent(tab, 0)
  expect d.bottom.is_near(0.0, 2.0) and -120.0 < d.top < -110.0
  expect (d.right - d.left).is_near(61.0, 6.0)
  for at in 1..7 {
    expect drawn_extent(tab, at - 1).right < drawn_extent(tab, at).left
  }
}

test "Jiggle wakes a plate that has come to rest" {
  tab = open_tab("/")
  wait(10s)
  tab.click("Jiggle")
  wait(150ms)
  expect drawn_extent(tab, 3).bottom < -5.0
}

test "the last letter of a full plate lands" {
  set_time_limit(120s)
  tab = open_tab("/")
  tab.type("Your words", "Happy birthday to the best sister in the whole world, Josie!")
  wait(3s)
  expect_words(tab, "Happy birthday to the best sister in the whole world, Josie!")
  expect drawn_extent(tab, 59).bottom.is_near(610.0, 5.0)
}

test "a special word changes its own letters and the caption, until it's spoiled" {
  tab = open_tab("/")
  replace_words(tab, "my Desert!")
  wait(200ms)
  expect tab.count(css(".served [data-material=sand]")) == 6
  expect tab.count(css(".crumbs circle")) > 0
  expect tab.count(css(".raised")) == 1 and tab.count(css(".raised.dunes")) == 1
  expect tab.texts(css("header p")) == ["“Desert” has gone dry, stiff and crumbly."]
  replace_words(tab, "my Deserts!")
  wait(100ms)
  expect tab.count(css(".served [data-material=sand]")) == 0 and tab.count(css(".raised")) == 0
}

test "a dish from the menu comes with its tip, which goes when the words change" {
  tab = open_tab("/#berry/hello")
  tab.click("best friend")
  expect_words(tab, "best friend")
  expect tab.is_checked("Strawberry")
  expect tab.texts(css("header p")) == ["What would they be without the r?"]
  replace_words(tab, "best fiend")
  expect tab.texts(css("header p")) == ["Poke a letter, stretch it, or pull until it pops out."]
}

test "Undo takes back a dish, and then a whole run of typing" {
  tab = open_tab("/")
  expect tab.is_disabled("Undo")
  tab.type("Your words", "hi Mom")
  tab.click("nice")
  tab.click("nice")
  tab.click("Undo")
  expect_words(tab, "hi Mom")
  tab.click("Undo")
  expect_words(tab, "dessert")
  expect tab.is_disabled("Undo")
}

test "Undo takes away the letters that were added, and not their twins" {
  tab = open_tab("/")
  before = List.filled_by(7, at => drawn_points(tab, at))
  tab.press_in("Your words", "home")
  tab.paste("Your words", "dear ")
  expect_words(tab, "dear dessert")
  tab.click("Undo")
  expect_words(tab, "dessert")
  for at, points in before { expect drawn_points(tab, at) == points }
}

test "with reduced motion, new letters skip their fall, but Jiggle still shows" {
  set_time_limit(120s)
  tab = open_tab("/#caramel/")
  tab.set_reduced_motion(true)
  replace_words(tab, "Hi")
  wait(50ms)
  expect drawn_extent(tab, 0).bottom.is_near(0.0, 2.0)
  tab.click("Jiggle")
  wait(150ms)
  expect drawn_extent(tab, 1).bottom < -5.0
}

test "a flavor's name shows when the keyboard reaches it" {
  set_time_limit(120s)
  tab = open_tab("/#caramel/")
  tab.press_in("Copy link", "tab")
  for name in ["Caramel", "Strawberry", "Plum", "Matcha"] {
    wait(1s)
    expect tab.texts(role(:tooltip)) == [name]
    tab.press("right")
  }
}
