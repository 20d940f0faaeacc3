// The stand and the controls fit the window.
import test_tabs { css, open_tab }
import ../helpers/page_steps { expect_stand_in_clear, open_settled, phone, stage }

with test_tabs

test "the page fits a phone, and a longer caption doesn't move the picture" {
  set_time_limit(120s)
  tab = open_tab("/#caramel/")
  tab.resize(340, 700)
  tab.click("nice")
  before = tab.bounding_box(stage())
  tab.click("dessert")
  expect tab.bounding_box(stage()) == before
  expect not tab.overflows_horizontally(css("html"))
    and not tab.overflows_horizontally(css(".counter"))
}

test "in a short window, the letters, the box and Copy link are whole on the first screen" {
  set_time_limit(120s)
  tab = open_settled("Happy birthday, Josephine!")
  for (width, height) in [(800, 360), (600, 320), (568, 320), (900, 416), (1280, 417)] {
    tab.resize(width, height)
    caption = tab.bounding_box(css("header p"))
    for target in [css(".served"), "Your words", "Copy link"] {
      box = tab.bounding_box(target)
      expect box.y >= caption.y + caption.height and box.y + box.height <= F64(height)
      expect box.x >= 0.0 and box.x + box.width <= F64(width)
    }
  }
}

test "the tallest letter on the top tier is clear of a caption of two lines" {
  set_time_limit(120s)
  tab = open_settled("Å\u{30a}sa's dry wonderful birthday", phone)
  tab.resize(500, 500)
  expect_stand_in_clear(tab, 500)
}
