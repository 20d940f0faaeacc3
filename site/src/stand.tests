// The stand as a phone shows it. Most of these need layout, so they run in Chromium.
import test_tabs { BrowserTab, css, open_tab, role, wait }
import ./helpers/page_steps {
  drawn_floors, drawn_points, drawn_tiers, drawn_top, end_of_dish, expect_stand_in_clear,
  expect_words, open_settled, phone, pull_up, set_down, stage,
}
import ./helpers/samples { birthday }
import ./vector { Vector }

with test_tabs

// This is between the middles of its strokes, so it looks taller still.
fn height_of_first(tab: BrowserTab) -> F64 {
  tab.bounding_box(css(".served > :first-child .rim")).height
}

test "a phone serves three tiers of big letters, which come to one dish at 600 pixels" {
  set_time_limit(120s)
  tab = open_settled(birthday, phone)
  expect drawn_tiers(tab) == "Happy/birthday,/Josephine!" and height_of_first(tab) >= 40.0
  expect tab.is_visible(role(:img, "“{birthday}” in pudding, on a cake stand"))
  expect_stand_in_clear(tab, 390)
  tab.resize(599, 800)
  wait(2s)
  expect drawn_tiers(tab) == "Happy/birthday,/Josephine!"
  expect_stand_in_clear(tab, 599)

  before = drawn_points(tab, 25)
  tab.resize(600, 800)
  wait(50ms)
  expect (drawn_points(tab, 25)[0] - before[0]).length() < 60.0
  wait(8s)
  expect drawn_tiers(tab) == "Happybirthday,Josephine!" and tab.count(css(".post")) == 0
  expect_words(tab, birthday)
  expect tab.is_disabled("Undo") and tab.count(css(".leftovers .letter")) == 0
}

test "a last space starts no tier, and a J after it lands on one without stirring the first" {
  set_time_limit(120s)
  tab = open_settled("Hello there, ", phone)
  wait(3s)
  expect drawn_tiers(tab) == "Hellothere,"
  before = List.filled_by(12, at => drawn_points(tab, at))
  tab.press_in("Your words", "end")
  tab.press("J")
  for _ in 0..8 {
    wait(250ms)
    for at, points in before {
      for step, now in drawn_points(tab, at) { expect (now - points[step]).length() < 0.3 }
    }
  }

  expect drawn_tiers(tab) == "Hellothere,/J"
}

test "a long word sets the tier's length, up to 20" {
  set_time_limit(120s)
  (text, tiers) = each(
    ("Congratulations, Sam and Jo!", "Congratulations,/SamandJo!"),
    ("{"a".repeat(25)} ok", "{"a".repeat(20)}/aaaaaok"),
  )
  expect drawn_tiers(open_settled(text, phone)) == tiers
}

test "the tallest letter on the top tier is clear of a caption of two lines" {
  set_time_limit(120s)
  tab = open_settled("Å\u{30a}sa's dry wonderful birthday", phone)
  tab.resize(500, 500)
  expect_stand_in_clear(tab, 500)
}

test "a p from Happy goes to either end of the second tier, and one Undo takes it back" {
  set_time_limit(120s)
  (side, text, tiers) = each(
    (1.0, "Hapy birthday,p Josephine!", "Hapy/birthday,p/Josephine!"),
    (-1.0, "Hapy pbirthday, Josephine!", "Hapy/pbirthday,/Josephine!"),
  )
  tab = open_settled(birthday, phone)
  pull_up(tab, 2, 200.0)
  set_down(tab, end_of_dish(tab, 1, side))
  expect_words(tab, text)
  wait(3s)
  expect drawn_tiers(tab) == tiers
  tab.click("Undo")
  expect_words(tab, birthday)
  expect tab.is_disabled("Undo")
}

test "a touch that's canceled over the third tier puts its letter back on the first" {
  set_time_limit(120s)
  tab = open_settled(birthday, phone)
  p = drawn_top(tab, 2)
  tab.finger_down(stage(), p.x, p.y)
  tab.finger_move(stage(), p.x, drawn_floors(tab)[2] - 60.0)
  wait(500ms)
  expect_words(tab, "Hapy birthday, Josephine!")
  tab.cancel_touch()
  expect_words(tab, birthday)
  wait(4s)
  expect drawn_tiers(tab) == "Happy/birthday,/Josephine!" and tab.is_disabled("Undo")
}

test "desert waits on its tier while an s is carried, and then travels up as sand" {
  set_time_limit(120s)
  tab = open_settled("Yummy dessert for you", phone)
  expect drawn_tiers(tab) == "Yummy/dessertfor/you"
  pull_up(tab, 8, 200.0)
  wait(2s)
  expect drawn_tiers(tab) == "Yummy/desertfor/you"
  expect tab.count(css(".served [data-material=sand]")) == 6
  tab.point_at(stage(), 0.0, -300.0)
  before = drawn_points(tab, 6)
  tab.pointer_up()
  expect drawn_points(tab, 6) == before
  wait(5s)
  expect drawn_tiers(tab) == "Yummydesert/foryou"
  expect tab.count(css(".served [data-material=sand]")) == 6
  tab.click("Undo")
  wait(5s)
  expect drawn_tiers(tab) == "Yummy/dessertfor/you"
  expect tab.count(css(".served [data-material=sand]")) == 0
}

test "a lone a that's set down at the end of its tier keeps the space before it" {
  set_time_limit(120s)
  tab = open_settled("Have a wonderful day", phone)
  expect drawn_tiers(tab) == "Havea/wonderful/day"
  pull_up(tab, 5, 200.0)
  expect_words(tab, "Have  wonderful day")
  set_down(tab, end_of_dish(tab, 0, 1.0))
  expect_words(tab, "Have a wonderful day")
}

test "an emptied tier stays to take its letter back, and goes if that's lost" {
  set_time_limit(120s)
  tab = open_settled("Wonderfully a masterpiece", phone)
  pull_up(tab, 12, 200.0)
  wait(1s)
  expect drawn_tiers(tab) == "Wonderfully//masterpiece"
  set_down(tab, end_of_dish(tab, 1, -1.0))
  expect_words(tab, "Wonderfully a masterpiece")
  wait(3s)
  pull_up(tab, 12, 200.0)
  set_down(tab, Vector { y: -300.0 })
  wait(4s)
  expect drawn_tiers(tab) == "Wonderfully/masterpiece"
  expect_words(tab, "Wonderfully  masterpiece")
}

test "each Hebrew tier runs from the right, and its left end is its last place" {
  set_time_limit(120s)
  tab = open_settled("יום הולדת שמח שרה", phone)
  expect drawn_tiers(tab) == "תדלוהםוי/הרשחמש"
  pull_up(tab, 1, 200.0)
  set_down(tab, end_of_dish(tab, 0, -1.0))
  expect_words(tab, "ים הולדתו שמח שרה")
  wait(3s)
  expect drawn_tiers(tab) == "ותדלוהםי/הרשחמש"
}

test "a window that's widened under a held letter keeps its tiers until that's let go" {
  set_time_limit(120s)
  tab = open_settled(birthday, phone)
  pull_up(tab, 0, 200.0)
  tab.resize(900, 800)
  wait(2s)
  expect drawn_tiers(tab) == "appy/birthday,/Josephine!"
  set_down(tab, end_of_dish(tab, 2, 1.0))
  wait(8s)
  expect drawn_tiers(tab) == "appybirthday,Josephine!H"
  tab.click("Undo")
  expect_words(tab, birthday)
  expect tab.is_disabled("Undo")
}

test "sixty characters make five tiers on a phone, and three in a friend's wide window" {
  set_time_limit(5m)
  full = "Happy birthday to the best sister in the whole world, Josie!"
  tab = open_settled(full, phone)
  tab.press_in("Your words", "end")
  tab.press("x")
  expect_words(tab, full)
  expect tab.texts(css(".count")) == ["60/60"] and tab.is_disabled("Undo")
  expect drawn_tiers(tab) == "Happybirthday/tothebest/sisterinthe/wholeworld,/Josie!"
  expect height_of_first(tab) >= 28.0
  expect_stand_in_clear(tab, 390)

  tab.click("Copy link")
  (_, some(fragment)) = (tab.copied() else "").cut('#') else panic("the link has no #")
  tab.close()
  friend = open_tab("/#{fragment}", browser: "friend")
  friend.set_frame_rate(20)
  wait(4s)
  expect_words(friend, full)
  expect drawn_tiers(friend) == "Happybirthdaytothebest/sisterinthewholeworld,/Josie!"
  expect_stand_in_clear(friend, 1280)
}
