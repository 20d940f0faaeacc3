// A link serves the same words and flavor.
import test_tabs { css, open_tab, wait }
import ../helpers/page_steps { expect_words, replace_words }

with test_tabs

test "a friend who opens the copied link gets the same words and flavor" {
  tab = open_tab("/")
  replace_words(tab, "100% #1 a/b + Zoë?! 🎂.")
  tab.click("Strawberry")
  tab.click("Copy link")
  expect tab.is_visible("Link copied. Send it to a friend!")
  (start, some(fragment)) = (tab.copied() else "").cut('#') else panic("the link has no #")
  expect start.starts_with("http")

  friend = open_tab("/#{fragment}", browser: "friend")
  expect_words(friend, "100% #1 a/b + Zoë?! 🎂.")
  expect friend.is_checked("Strawberry") and friend.attribute(css("main"), "data-flavor") == "berry"
}

test "a reload serves the same greeting" {
  tab = open_tab("/")
  replace_words(tab, "hi")
  wait(500ms)
  expect tab.address() == "/#caramel/hi"
  tab.reload()
  expect_words(tab, "hi")
}

test "a reload straight after steady typing doesn't lose the whole greeting" {
  tab = open_tab("/#caramel/")
  for key in "happybirthday".chars {
    tab.press_in("Your words", "{key}")
    wait(200ms)
  }

  tab.reload()
  expect tab.value("Your words").starts_with("happybirthd")
}

test "at any pace, the address is never more than half a second behind" (pauses: [u8; 12]) {
  set_time_limit(120s)
  tab = open_tab("/#caramel/")
  tab.set_frame_rate(2)
  var now = 0, pressed = List<Int>()
  for pause in pauses.map(it => Int(it) * 2) + [500] {
    tab.press_in("Your words", "i")
    pressed.push(now)
    wait(Duration.from_ms(pause))
    now += pause
    expect tab.address().starts_with("/#caramel/{"i".repeat(pressed.count(at => now - at >= 500))}")
  }
}

test "another link in the same tab replaces the greeting, and Back restores it" {
  tab = open_tab("/#berry/one")
  tab.visit("/#matcha/two")
  expect_words(tab, "two")
  expect tab.is_checked("Matcha")
  tab.back()
  expect_words(tab, "one")
}

test "a link with too much in it still leaves the box and the plate agreeing" {
  tab = open_tab("/#plum/a%0Ab{"c".repeat(500)}")
  expect_words(tab, "a b{"c".repeat(57)}")
}

test "a link can't pile thousands of accents on one letter" {
  tab = open_tab("/#plum/a{"%CC%81".repeat(5000)}")
  expect tab.value("Your words").size <= 4000
}
