// The stand as a phone shows it. Most of these need layout, so they run in Chromium.
import test_tabs { wait }
import ./helpers/page_steps {
  drawn_floors, drawn_tiers, drawn_top, end_of_dish, expect_words, open_settled, phone, pull_up,
  set_down, stage,
}
import ./helpers/samples { birthday }

with test_tabs

test "a p from Happy goes to either end of the second tier, and one Undo takes it back" {
  set_time_limit(120s)
  (side, text, tiers) = each(
    (1.0, "Hapy birthday,p Josephine!", "Hapy/birthday,p/Josephine!"),
    (-1.0, "Hapy pbirthday, Josephine!", "Hapy/pbirthday,/Josephine!"),
  )
  tab = open_settled(birthday, phone)
  pull_up(tab, 2, 200.0)
  set_down(tab, end_of_dish(tab, 1, side))
  expect_words(tab, text)
  wait(3s)
  expect drawn_tiers(tab) == tiers
  tab.click("Undo")
  expect_words(tab, birthday)
  expect tab.is_disabled("Undo")
}

test "a touch that's canceled over the third tier puts its letter back on the first" {
  set_time_limit(120s)
  tab = open_settled(birthday, phone)
  p = drawn_top(tab, 2)
  tab.finger_down(stage(), p.x, p.y)
  tab.finger_move(stage(), p.x, drawn_floors(tab)[2] - 60.0)
  wait(500ms)
  expect_words(tab, "Hapy birthday, Josephine!")
  tab.cancel_touch()
  expect_words(tab, birthday)
  wait(4s)
  expect drawn_tiers(tab) == "Happy/birthday,/Josephine!" and tab.is_disabled("Undo")
}

test "a lone a that's set down at the end of its tier keeps the space before it" {
  set_time_limit(120s)
  tab = open_settled("Have a wonderful day", phone)
  expect drawn_tiers(tab) == "Havea/wonderful/day"
  pull_up(tab, 5, 200.0)
  expect_words(tab, "Have  wonderful day")
  set_down(tab, end_of_dish(tab, 0, 1.0))
  expect_words(tab, "Have a wonderful day")
}

test "each Hebrew tier runs from the right, and its left end is its last place" {
  set_time_limit(120s)
  tab = open_settled("יום הולדת שמח שרה", phone)
  expect drawn_tiers(tab) == "תדלוהםוי/הרשחמש"
  pull_up(tab, 1, 200.0)
  set_down(tab, end_of_dish(tab, 0, -1.0))
  expect_words(tab, "ים הולדתו שמח שרה")
  wait(3s)
  expect drawn_tiers(tab) == "ותדלוהםי/הרשחמש"
}
