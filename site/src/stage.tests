// These need layout, so they run in Chromium, which can be slow to start.
import test_tabs { wait }
import ./helpers/page_steps { expect_words, open_settled, pull_up, stage }

with test_tabs

test "Undo while a letter is carried takes back that pluck, and nothing earlier" {
  set_time_limit(120s)
  tab = open_settled("")
  tab.click("nice")
  wait(2s)
  pull_up(tab, 0, 160.0)
  expect_words(tab, "ice")
  tab.press_in("Undo", "enter")
  tab.point_at(stage(), 0.0, -50.0)
  tab.pointer_up()
  expect_words(tab, "nice")
}

test "Undo goes back in order after typing while a letter is carried" {
  set_time_limit(120s)
  tab = open_settled("bread")
  pull_up(tab, 1, 200.0)
  tab.press_in("Your words", "end")
  tab.press("s")
  tab.pointer_up()
  expect_words(tab, "beads")
  tab.click("Undo")
  expect_words(tab, "bead")
  tab.click("Undo")
  expect_words(tab, "bread")
}
