import test_tabs { open_tab }
import ./helpers/page_steps { drawn_points, expect_words }

with test_tabs

test "Undo takes back a dish, and then a whole run of typing" {
  tab = open_tab("/")
  expect tab.is_disabled("Undo")
  tab.type("Your words", "hi Mom")
  tab.click("nice")
  tab.click("nice")
  tab.click("Undo")
  expect_words(tab, "hi Mom")
  tab.click("Undo")
  expect_words(tab, "dessert")
  expect tab.is_disabled("Undo")
}

test "Undo takes away the letters that were added, and not their twins" {
  tab = open_tab("/")
  before = List.filled_by(7, at => drawn_points(tab, at))
  tab.press_in("Your words", "home")
  tab.paste("Your words", "dear ")
  expect_words(tab, "dear dessert")
  tab.click("Undo")
  expect_words(tab, "dessert")
  for at, points in before { expect drawn_points(tab, at) == points }
}
