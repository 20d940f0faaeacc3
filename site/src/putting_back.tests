// A letter that's lifted out and let go where it was taken from, in a window 1280 by 800.
import test_tabs { BrowserTab, css, wait }
import ./page_steps { drawn_extent, drawn_top, expect_words, open_settled, pull_up, stage }

with test_tabs

fn put_back(tab: BrowserTab, at: Int) {
  top = drawn_top(tab, at)
  pull_up(tab, at, 200.0)
  wait(1s)
  expect tab.count(css(".carried")) == 1
  tab.point_at(stage(), top.x, top.y)
  tab.pointer_up()
  wait(4s)
}

test "a letter that's put back on one dish leaves the text as it was, with nothing to undo" {
  set_time_limit(120s)
  (text, places) = each(("Happy birthday, Jo", [16, 6]), ("I love you", [8, 3]))
  tab = open_settled("/#caramel/{text}")
  for at in places {
    put_back(tab, at)
    expect_words(tab, text)
    expect tab.is_disabled("Undo")
  }
}

test "a row that was turned round by a pluck turns back when the letter is put back" {
  set_time_limit(120s)
  tab = open_settled("/#caramel/ש!")
  put_back(tab, 0)
  expect_words(tab, "ש!")
  expect tab.is_disabled("Undo") and tab.attribute("Your words", "dir") == "rtl"
  expect drawn_extent(tab, 1).right < drawn_extent(tab, 0).left
}

test "the halves of a flag are two letters again once the x between them is put back" {
  set_time_limit(120s)
  (text, at) = each(("🇫x🇷", 1), ("one two three 🇫x🇷 four five six seven", 15))
  tab = open_settled("/#caramel/{text}")
  put_back(tab, at)
  expect_words(tab, text)
  expect tab.texts(css(".served .dollop text")) == ["🇫", "🇷"] and tab.is_disabled("Undo")
}

test "a letter that's let go anywhere else still takes the nearest opening" {
  set_time_limit(120s)
  tab = open_settled("/#caramel/bread")
  pull_up(tab, 1, 200.0)
  wait(1s)
  tab.point_at(stage(), drawn_extent(tab, 3).left - 15.0, -60.0)
  tab.pointer_up()
  expect_words(tab, "beard")
}
