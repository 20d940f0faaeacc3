// Undo, after a letter has been plucked and set down somewhere else.
import test_tabs { BrowserTab, css, wait }
import ./glyph { symbols_of }
import ./helpers/page_steps {
  drawn_extent, drawn_points, expect_words, open_settled, pull_up, stage,
}

with test_tabs

// Moves a letter of a left-to-right row on one dish, so that it ends up at `to`.
fn move(tab: BrowserTab, from: Int, to: Int) {
  pull_up(tab, from, 200.0)
  wait(500ms)
  x = if to == 0 { drawn_extent(tab, 0).left } else { drawn_extent(tab, to - 1).right }
  tab.point_at(stage(), x, -10.0)
  tab.pointer_up()
}

// No time passes here, so a kept letter can be known by where it's drawn.
fn expect_undo_to_spare_the_rest(tab: BrowserTab, text: Str, from: Int, to: Int) {
  size = symbols_of(text).size
  var rest = List.filled_by(size, at => drawn_points(tab, at))
  _ = rest.remove(to)
  lost = tab.count(css(".leftovers .letter"))
  tab.click("Undo")
  expect_words(tab, text)
  expect tab.count(css(".leftovers .letter")) == lost + 1
  for at, points in rest {
    expect drawn_points(tab, if at < from { at } else { at + 1 }) == points
  }
}

test "undoing a move of one place flings off the moved letter, and not the one that it passed" {
  set_time_limit(120s)
  (text, from, to, moved) =
    each(("form", 1, 2, "from"), ("bread", 1, 2, "berad"), ("form", 2, 1, "from"))
  tab = open_settled(text)
  move(tab, from, to)
  expect_words(tab, moved)
  wait(3s)
  expect_undo_to_spare_the_rest(tab, text, from, to)
}

test "undoing any move spares every other letter, even among twins and while they're moving" {
  set_time_limit(5m)
  (text, from) = ("abaac", each(0..5))
  tab = open_settled(text)
  for to in 0..5 {
    move(tab, from, to)
    wait(100ms)
    var symbols = symbols_of(text)
    symbols.insert(to, symbols.remove(from))
    expect_words(tab, symbols.join(""))
    if symbols.join("") != text { expect_undo_to_spare_the_rest(tab, text, from, to) }
    expect tab.is_disabled("Undo")
    wait(1.5s)
  }
}

test "so does undoing one that has since been typed over, and brought back by Undo" {
  set_time_limit(120s)
  tab = open_settled("form")
  move(tab, 1, 2)
  tab.type("Your words", "hi")
  tab.click("Undo")
  wait(3s)
  expect_undo_to_spare_the_rest(tab, "form", 1, 2)
}
