// The page has Jiggle, a menu and four flavors, and follows the device's settings.
import test_tabs { css, open_tab, role, wait }
import ../helpers/page_steps { drawn_extent, expect_words, replace_words }
import ../helpers/samples { run, settled }
import ../helpers/tabletop_steps { served, take_hold, top_of, type_text }

test "a jiggle moves every letter, and dies away" {
  var plate = settled("jam")
  plate.jiggle()
  run(edit plate, 0.1)
  expect plate.row.letters.all(letter => letter.body.origin.y < -5.0)
  run(edit plate, 8.0)
  expect plate.is_still()
}

test "Jiggle wakes a plate that has come to rest" with test_tabs {
  tab = open_tab("/")
  wait(10s)
  tab.click("Jiggle")
  wait(150ms)
  expect drawn_extent(tab, 3).bottom < -5.0
}

test "a hand or Jiggle starts play, and an edit or a resize ends it unless a letter is held" {
  var scene = served("jam")
  is_held = each(true, false)
  expect not scene.is_playing
  if is_held { take_hold(edit scene, top_of(scene, 0)) } else { scene.apply(:jiggle) }
  scene.apply(:frame(1))
  expect scene.is_playing
  if each(true, false) { type_text(edit scene, "jam!") } else { scene.apply(:resize(:narrow)) }
  expect scene.is_playing == is_held
  scene.apply(:interruption)
  expect scene.is_playing == is_held
}

test "with reduced motion, new letters skip their fall, but Jiggle still shows" with test_tabs {
  set_time_limit(120s)
  tab = open_tab("/#caramel/")
  tab.set_reduced_motion(true)
  replace_words(tab, "Hi")
  wait(50ms)
  expect drawn_extent(tab, 0).bottom.is_near(0.0, 2.0)
  tab.click("Jiggle")
  wait(150ms)
  expect drawn_extent(tab, 1).bottom < -5.0
}

test "a phrase from the menu comes with its tip, which goes when the words change" with test_tabs {
  tab = open_tab("/#berry/hello")
  tab.click("best friend")
  expect_words(tab, "best friend")
  expect tab.is_checked("Strawberry")
  expect tab.texts(css("header p")) == ["What would they be without the r?"]
  replace_words(tab, "best fiend")
  expect tab.texts(css("header p")) == ["Poke a letter, stretch it, or pull until it pops out."]
}

test "a flavor's name shows when the keyboard reaches it" with test_tabs {
  set_time_limit(120s)
  tab = open_tab("/#caramel/")
  tab.press_in("Copy link", "tab")
  for name in ["Caramel", "Strawberry", "Plum", "Matcha"] {
    wait(1s)
    expect tab.texts(role(:tooltip)) == [name]
    tab.press("right")
  }
}
