// How the page's tests read its picture, and handle its letters.
import test_tabs { BrowserTab, css, open_tab, wait }
import ./vector { Vector }

fn letter_at(at: Int) -> Text { ".served > .letter:nth-child({at + 1})" }

// The points of the path that's drawn for a letter.
pub fn drawn_points(tab: BrowserTab, at: Int) -> List<Vector> {
  path = tab.attribute(css("{letter_at(at)} .rim"), "d") else panic("the letter has no path")
  path.replace("M", " ").replace("C", " ").words().list().map(point => {
    [some(x), some(y)] = point.split(',').list().map(number => number.to_float())
      else panic("the path has something that isn't a point")
    Vector { x, y }
  })
}

pub data Extent { left: F64, right: F64, top: F64, bottom: F64 }

pub fn drawn_extent(tab: BrowserTab, at: Int) -> Extent {
  points = drawn_points(tab, at)
  (xs, ys) = (points.map(point => point.x).sorted(), points.map(point => point.y).sorted())
  Extent { left: xs[0], right: xs[xs.size - 1], top: ys[0], bottom: ys[ys.size - 1] }
}

pub fn symbol_at(tab: BrowserTab, at: Int) -> Text {
  tab.attribute(css(letter_at(at)), "data-symbol") else panic("the letter has no symbol")
}

pub fn spelled(tab: BrowserTab) -> Text {
  List.filled_by(tab.count(css(".served > .letter")), at => symbol_at(tab, at)).join("")
}

// Both the box and the plate have this text.
pub fn expect_words(tab: BrowserTab, text: Str) {
  expect tab.value("Your words") == text
  expect spelled(tab) == text
}

// Makes one edit. `type` would empty the box first, and then press a key for each letter.
pub fn replace_words(tab: BrowserTab, text: Str) {
  tab.press_in("Your words", "ctrl+a")
  tab.paste("Your words", text)
}

pub fn stage() -> Text { css(".stage") }

pub fn drawn_top(tab: BrowserTab, at: Int) -> Vector {
  drawn_points(tab, at).min_by(point => point.y) else panic("that's a space")
}

pub fn open_settled(address: Str) -> BrowserTab {
  tab = open_tab(address)
  tab.set_frame_rate(20)
  wait(4s)
  tab
}

// Takes a letter by its top and lifts that, without letting go.
pub fn pull_up(tab: BrowserTab, at: Int, distance: F64) {
  top = drawn_top(tab, at)
  tab.point_at(stage(), top.x, top.y)
  tab.pointer_down()
  tab.point_at(stage(), top.x, top.y - distance)
}
