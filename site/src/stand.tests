// The stand as a phone shows it. Most of these need layout, so they run in Chromium.
import test_tabs { BrowserTab, css, role, wait }
import ./page_steps { drawn_points, drawn_tiers, expect_words, open_on_phone }

with test_tabs

const greeting = "Happy birthday, Josephine!"

// This is between the middles of its strokes, so it looks taller still.
fn height_of_first(tab: BrowserTab) -> F64 {
  tab.bounding_box(css(".served > :first-child .rim")).height
}

fn expect_stand_in_clear(tab: BrowserTab, width: Int) {
  (caption, words) = (tab.bounding_box(css("header p")), tab.bounding_box("Your words"))
  for part in [".stand", ".served", ".dish-shadow"] {
    box = tab.bounding_box(css(part))
    expect box.y > caption.y + caption.height and box.y + box.height < words.y
    expect box.x > 0.0 and box.x + box.width < F64(width)
  }
}

test "a phone serves three tiers of big letters, which come to one dish at 600 pixels" {
  set_time_limit(120s)
  tab = open_on_phone(greeting)
  expect drawn_tiers(tab) == "Happy/birthday,/Josephine!" and height_of_first(tab) >= 40.0
  expect tab.is_visible(role(:img, "“{greeting}” in pudding, on a cake stand"))
  expect_stand_in_clear(tab, 390)
  tab.resize(599, 800)
  wait(2s)
  expect drawn_tiers(tab) == "Happy/birthday,/Josephine!"
  expect_stand_in_clear(tab, 599)

  before = drawn_points(tab, 25)
  tab.resize(600, 800)
  wait(50ms)
  expect (drawn_points(tab, 25)[0] - before[0]).length() < 60.0
  wait(8s)
  expect drawn_tiers(tab) == "Happybirthday,Josephine!" and tab.count(css(".post")) == 0
  expect_words(tab, greeting)
  expect tab.is_disabled("Undo") and tab.count(css(".leftovers .letter")) == 0
}

test "a last space starts no tier, and a J after it lands on one without stirring the first" {
  set_time_limit(120s)
  tab = open_on_phone("Hello there, ")
  wait(3s)
  expect drawn_tiers(tab) == "Hellothere,"
  before = List.filled_by(12, at => drawn_points(tab, at))
  tab.press_in("Your words", "end")
  tab.press("J")
  for _ in 0..8 {
    wait(250ms)
    for at, points in before {
      for step, now in drawn_points(tab, at) { expect (now - points[step]).length() < 0.3 }
    }
  }

  expect drawn_tiers(tab) == "Hellothere,/J"
}

test "a long word sets the tier's length, up to 20" {
  set_time_limit(120s)
  (text, tiers) = each(
    ("Congratulations, Sam and Jo!", "Congratulations,/SamandJo!"),
    ("{"a".repeat(25)} ok", "{"a".repeat(20)}/aaaaaok"),
  )
  expect drawn_tiers(open_on_phone(text)) == tiers
}

test "the tallest letter on the top tier is clear of a caption of two lines" {
  set_time_limit(120s)
  tab = open_on_phone("Å\u{30a}sa's dry wonderful birthday")
  tab.resize(500, 500)
  expect_stand_in_clear(tab, 500)
}
