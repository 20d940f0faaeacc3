// A letter that's lifted out and let go where it was taken from, in a window 1280 by 800.
import test_tabs { BrowserTab, css, wait }
import ./helpers/page_steps { drawn_extent, drawn_top, expect_words, open_settled, pull_up, stage }

with test_tabs

fn lift_and_bring_back(tab: BrowserTab, at: Int) {
  top = drawn_top(tab, at)
  pull_up(tab, at, 200.0)
  wait(1s)
  expect tab.count(css(".carried")) == 1
  tab.point_at(stage(), top.x, top.y)
}

fn put_back(tab: BrowserTab, at: Int) {
  lift_and_bring_back(tab, at)
  tab.pointer_up()
  wait(4s)
}

test "a letter that's put back on one dish leaves the text as it was, with nothing to undo" {
  set_time_limit(120s)
  (text, places) = each(("Happy birthday, Jo", [16, 6]), ("I love you", [8, 3]))
  tab = open_settled(text)
  for at in places {
    put_back(tab, at)
    expect_words(tab, text)
    expect tab.is_disabled("Undo")
  }
}

test "a row that was turned round by a pluck turns back when the letter is put back" {
  set_time_limit(120s)
  tab = open_settled("ש!")
  put_back(tab, 0)
  expect_words(tab, "ש!")
  expect tab.is_disabled("Undo") and tab.attribute("Your words", "dir") == "rtl"
  expect drawn_extent(tab, 1).right < drawn_extent(tab, 0).left
}

test "the halves of a flag are two letters again once the x between them is put back" {
  set_time_limit(120s)
  (text, at) = each(("🇫x🇷", 1), ("one two three 🇫x🇷 four five six seven", 15))
  tab = open_settled(text)
  put_back(tab, at)
  expect_words(tab, text)
  expect tab.texts(css(".served .dollop text")) == ["🇫", "🇷"] and tab.is_disabled("Undo")
}

test "a letter that's let go anywhere else still takes the nearest opening" {
  set_time_limit(120s)
  tab = open_settled("bread")
  pull_up(tab, 1, 200.0)
  wait(1s)
  tab.point_at(stage(), drawn_extent(tab, 3).left - 15.0, -60.0)
  tab.pointer_up()
  expect_words(tab, "beard")
}

test "serving the words that are already there doesn't make a putting back a step to undo" {
  set_time_limit(120s)
  tab = open_settled("nicer")
  lift_and_bring_back(tab, 4)
  tab.press_in("nice", "enter")
  tab.pointer_up()
  expect_words(tab, "nicer")
  expect tab.is_disabled("Undo")
}

test "Undo with a letter over its old place takes back that pluck, and nothing earlier" {
  set_time_limit(120s)
  tab = open_settled("")
  tab.click("bread")
  wait(3s)
  (b, is_at_press) = (drawn_extent(tab, 0), each(true, false))
  lift_and_bring_back(tab, 0)
  if not is_at_press { tab.point_at(stage(), b.left, -40.0) }
  tab.press_in("Undo", "enter")
  tab.pointer_up()
  expect_words(tab, "bread")
  tab.click("Undo")
  expect_words(tab, "")
}

test "putting a letter back ends a run of typing, as any other pluck does" {
  set_time_limit(120s)
  tab = open_settled("jam")
  tab.press_in("Your words", "end")
  tab.press("!")
  wait(3s)
  put_back(tab, 1)
  tab.press_in("Your words", "end")
  tab.press("!")
  for text in ["jam!", "jam"] {
    tab.click("Undo")
    expect_words(tab, text)
  }
}

test "after an edit, even one that's taken back, the press's point takes the nearest opening" {
  set_time_limit(120s)
  tab = open_settled("Happy birthday, Jo")
  lift_and_bring_back(tab, 16)
  tab.press_in("Your words", "end")
  tab.press("s")
  tab.press("backspace")
  tab.pointer_up()
  expect_words(tab, "Happy birthday, oJ")
}
