// The stand as a phone shows it. Most of these need layout, so they run in Chromium.
import test_tabs { wait }
import ./helpers/page_steps { drawn_tiers, end_of_dish, expect_words, open_settled, phone, pull_up, set_down }

with test_tabs

test "each Hebrew tier runs from the right, and its left end is its last place" {
  set_time_limit(120s)
  tab = open_settled("יום הולדת שמח שרה", phone)
  expect drawn_tiers(tab) == "תדלוהםוי/הרשחמש"
  pull_up(tab, 1, 200.0)
  set_down(tab, end_of_dish(tab, 0, -1.0))
  expect_words(tab, "ים הולדתו שמח שרה")
  wait(3s)
  expect drawn_tiers(tab) == "ותדלוהםי/הרשחמש"
}
