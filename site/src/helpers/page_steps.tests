// How the page's tests read its picture, and handle its letters.
import test_tabs { BrowserTab, css, open_blank_tab, wait }
import ../vector { Vector }

fn letter_at(at: Int) -> Text { ".served > .letter:nth-child({at + 1})" }

pub fn drawn_points(tab: BrowserTab, at: Int) -> List<Vector> { points_of(tab, letter_at(at)) }

// The points of the path that's drawn for the letter that this selects.
pub fn points_of(tab: BrowserTab, selector: Str) -> List<Vector> {
  path = tab.attribute(css("{selector} .rim"), "d") else panic("the letter has no path")
  path.replace("M", " ").replace("C", " ").words().list().map(point => {
    [some(x), some(y)] = point.split(',').list().map(number => number.to_float())
      else panic("the path has something that isn't a point")
    Vector { x, y }
  })
}

pub data Extent { left: F64, right: F64, top: F64, bottom: F64 }

pub fn drawn_extent(tab: BrowserTab, at: Int) -> Extent {
  points = drawn_points(tab, at)
  (xs, ys) = (points.map(point => point.x).sorted(), points.map(point => point.y).sorted())
  Extent { left: xs[0], right: xs[xs.size - 1], top: ys[0], bottom: ys[ys.size - 1] }
}

pub fn symbol_at(tab: BrowserTab, at: Int) -> Text {
  tab.attribute(css(letter_at(at)), "data-symbol") else panic("the letter has no symbol")
}

pub fn spelled(tab: BrowserTab) -> Text {
  List.filled_by(tab.count(css(".served > .letter")), at => symbol_at(tab, at)).join("")
}

// Both the box and the plate have this text.
pub fn expect_words(tab: BrowserTab, text: Str) {
  expect tab.value("Your words") == text
  expect spelled(tab) == text
}

// Makes one edit. `type` would empty the box first, and then press a key for each letter.
pub fn replace_words(tab: BrowserTab, text: Str) {
  tab.press_in("Your words", "ctrl+a")
  tab.paste("Your words", text)
}

pub fn press_at_end(tab: BrowserTab, key: Str) {
  tab.press_in("Your words", "end")
  tab.press(key)
}

// Undo goes back through these texts, and then has nothing left.
pub fn expect_undo_through(tab: BrowserTab, texts: [Str]) {
  for text in texts {
    tab.click("Undo")
    expect_words(tab, text)
  }

  expect tab.is_disabled("Undo")
}

pub fn stage() -> Text { css(".stage") }

pub fn drawn_top(tab: BrowserTab, at: Int) -> Vector {
  drawn_points(tab, at).min_by(point => point.y) else panic("that's a space")
}

pub const phone = (390, 800)

// Opens a greeting in a window of this width and height, and lets it land. A long one can skip its
// fall, which would be most of a test's time.
pub fn open_settled(
  text: Str,
  window: (Int, Int) = (1280, 800),
  skips_fall: Bool = false,
) -> BrowserTab {
  tab = open_blank_tab()
  tab.resize(window.0, window.1)
  tab.set_frame_rate(20)
  if skips_fall { tab.set_reduced_motion(true) }
  tab.visit("/#caramel/{text.replace("%", "%25").replace(" ", "%20")}")
  expect_words(tab, text)
  wait(if skips_fall { 1s } else { 4s })
  if skips_fall { tab.set_reduced_motion(false) }
  tab
}

// The part of the scene that's shown, in the picture's units.
pub data ViewBox { middle: Vector, width: F64, height: F64 }

pub fn view_box(tab: BrowserTab) -> ViewBox {
  numbers = tab.attribute(stage(), "viewBox") else panic("the picture has no view box")
  [left, top, width, height] = numbers.words().list().filter_map(word => word.to_float())
    else panic("the view box isn't four numbers")
  ViewBox { middle: Vector { x: left + width / 2.0, y: top + height / 2.0 }, width, height }
}

// Where a point of the picture is in the window.
pub fn pixel_of(tab: BrowserTab, point: Vector) -> Vector {
  (shown, picture) = (view_box(tab), tab.bounding_box(stage()))
  middle = Vector { x: picture.x + picture.width / 2.0, y: picture.y + picture.height / 2.0 }
  middle + (point - shown.middle) * min(picture.width / shown.width, picture.height / shown.height)
}

pub fn point_under(tab: BrowserTab, pixel: Vector) -> Vector {
  origin = pixel_of(tab, Vector {})
  (pixel - origin) / (pixel_of(tab, Vector { x: 1.0 }) - origin).x
}

// Takes a letter by its top and lifts that, without letting go.
pub fn pull_up(tab: BrowserTab, at: Int, distance: F64) {
  top = drawn_top(tab, at)
  tab.point_at(stage(), top.x, top.y)
  tab.pointer_down()
  tab.point_at(stage(), top.x, top.y - distance)
}

// The y of the feet on each dish that's drawn, from the top down.
pub fn drawn_floors(tab: BrowserTab) -> List<F64> {
  floors = List.filled_by(tab.count(css(".stand > g")), at => {
    place = tab.attribute(css(".stand > :nth-child({at + 1})"), "transform") else ""
    y = (place.cut(' ').1 else "").replace(")", "").to_float() else panic("the dish has no place")
    y - 18.0
  })

  floors.sorted()
}

// Reads the picture by where its letters are drawn: from the top dish down, and each from the left.
// There's a slash after each dish but the last, and spaces don't show.
pub fn drawn_tiers(tab: BrowserTab) -> Text {
  var seen = List<(Extent, Text)>()
  for at in 0..tab.count(css(".served > .letter")) {
    if not drawn_points(tab, at).is_empty() {
      seen.push((drawn_extent(tab, at), symbol_at(tab, at)))
    }
  }

  seen.sort_by(it => it.0.left)
  tiers = drawn_floors(tab).map(floor => {
    seen.filter(it => it.0.bottom.is_near(floor, 60.0)).map(it => it.1).join("")
  })

  tiers.join("/")
}

pub fn expect_stand_in_clear(tab: BrowserTab, width: Int) {
  (caption, words) = (tab.bounding_box(css("header p")), tab.bounding_box("Your words"))
  for part in [".stand", ".served", ".dish-shadow"] {
    box = tab.bounding_box(css(part))
    expect box.y > caption.y + caption.height and box.y + box.height < words.y
    expect box.x > 0.0 and box.x + box.width < F64(width)
  }
}

// Just inside the left (-1) or right (1) end of a tier's dish as the browser draws it.
pub fn end_of_dish(tab: BrowserTab, tier: Int, side: F64) -> Vector {
  floors = drawn_floors(tab)
  dish = css(".stand > :nth-child({floors.size - tier}) .dish")
  reach = (tab.attribute(dish, "rx") else "").to_float() else panic("the dish has no width")
  Vector { x: view_box(tab).middle.x + side * (reach - 10.0), y: floors[tier] + 18.0 }
}

pub fn set_down(tab: BrowserTab, point: Vector) {
  tab.point_at(stage(), point.x, point.y)
  wait(300ms)
  tab.pointer_up()
}

pub fn initials_of_materials(tab: BrowserTab) -> Text {
  List
    .filled_by(tab.count(css(".served > .letter")), at => {
      material = tab.attribute(css(".served > :nth-child({at + 1})"), "data-material") else ""
      Text(material.first_bytes(1))
    })
    .join("")
}
