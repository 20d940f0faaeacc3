// How the page's tests read its picture, and handle its letters.
import test_tabs { BrowserTab, css, open_blank_tab, open_tab, wait }
import ./vector { Vector }

fn letter_at(at: Int) -> Text { ".served > .letter:nth-child({at + 1})" }

// The points of the path that's drawn for a letter.
pub fn drawn_points(tab: BrowserTab, at: Int) -> List<Vector> {
  path = tab.attribute(css("{letter_at(at)} .rim"), "d") else panic("the letter has no path")
  path.replace("M", " ").replace("C", " ").words().list().map(point => {
    [some(x), some(y)] = point.split(',').list().map(number => number.to_float())
      else panic("the path has something that isn't a point")
    Vector { x, y }
  })
}

pub data Extent { left: F64, right: F64, top: F64, bottom: F64 }

pub fn drawn_extent(tab: BrowserTab, at: Int) -> Extent {
  points = drawn_points(tab, at)
  (xs, ys) = (points.map(point => point.x).sorted(), points.map(point => point.y).sorted())
  Extent { left: xs[0], right: xs[xs.size - 1], top: ys[0], bottom: ys[ys.size - 1] }
}

pub fn symbol_at(tab: BrowserTab, at: Int) -> Text {
  tab.attribute(css(letter_at(at)), "data-symbol") else panic("the letter has no symbol")
}

pub fn spelled(tab: BrowserTab) -> Text {
  List.filled_by(tab.count(css(".served > .letter")), at => symbol_at(tab, at)).join("")
}

// Both the box and the plate have this text.
pub fn expect_words(tab: BrowserTab, text: Str) {
  expect tab.value("Your words") == text
  expect spelled(tab) == text
}

// Makes one edit. `type` would empty the box first, and then press a key for each letter.
pub fn replace_words(tab: BrowserTab, text: Str) {
  tab.press_in("Your words", "ctrl+a")
  tab.paste("Your words", text)
}

pub fn stage() -> Text { css(".stage") }

pub fn drawn_top(tab: BrowserTab, at: Int) -> Vector {
  drawn_points(tab, at).min_by(point => point.y) else panic("that's a space")
}

pub fn open_settled(address: Str) -> BrowserTab {
  tab = open_tab(address)
  tab.set_frame_rate(20)
  wait(4s)
  tab
}

// Takes a letter by its top and lifts that, without letting go.
pub fn pull_up(tab: BrowserTab, at: Int, distance: F64) {
  top = drawn_top(tab, at)
  tab.point_at(stage(), top.x, top.y)
  tab.pointer_down()
  tab.point_at(stage(), top.x, top.y - distance)
}

// Opens a greeting in a window 390 by 800, and lets it land.
pub fn open_on_phone(text: Str) -> BrowserTab {
  tab = open_blank_tab()
  tab.resize(390, 800)
  tab.set_frame_rate(20)
  tab.visit("/#caramel/{text.replace("%", "%25").replace(" ", "%20")}")
  expect_words(tab, text)
  wait(5s)
  tab
}

// The y of the feet on each dish that's drawn, from the top down.
pub fn drawn_floors(tab: BrowserTab) -> List<F64> {
  floors = List.filled_by(tab.count(css(".stand > g")), at => {
    place = tab.attribute(css(".stand > :nth-child({at + 1})"), "transform") else ""
    y = (place.cut(' ').1 else "").replace(")", "").to_float() else panic("the dish has no place")
    y - 18.0
  })

  floors.sorted()
}

// Reads the picture by where its letters are drawn: from the top dish down, and each from the left.
// There's a slash after each dish but the last, and spaces don't show.
pub fn drawn_tiers(tab: BrowserTab) -> Text {
  var seen = List<(Extent, Text)>()
  for at in 0..tab.count(css(".served > .letter")) {
    if not drawn_points(tab, at).is_empty() {
      seen.push((drawn_extent(tab, at), symbol_at(tab, at)))
    }
  }

  seen.sort_by(it => it.0.left)
  tiers = drawn_floors(tab).map(floor => {
    seen.filter(it => it.0.bottom.is_near(floor, 60.0)).map(it => it.1).join("")
  })

  tiers.join("/")
}
