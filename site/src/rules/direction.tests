// The whole row has one direction.
import test_tabs { BrowserTab, css, open_tab, wait }
import unicode
import ../glyph { symbols_of }
import ../helpers/page_steps {
  drawn_extent, drawn_points, drawn_tiers, end_of_dish, expect_words, open_settled, phone, pull_up,
  replace_words, set_down, stage, symbol_at,
}
import ../helpers/random_play { heading }
import ../helpers/samples {
  as_seen, every_shape, expect_in_reading_order, origins, seen_from_right, settled, tiers_of,
}
import ../helpers/tabletop_steps { drag_to, served, settle, take_hold, top_of, type_text }
import ../plate { Plate }
import ../row { max_letters }
import ../springs { steps_per_second }
import ../vector { Vector }

test "neighbors tuck in alike, whichever way the row runs" (choices: [u8; 8]) {
  shapes = symbols_of(every_shape + "    ")
  symbols = ["ж"] + choices.map(choice => shapes[Int(choice) % shapes.size]) + ["ש"]
  rightward = Plate(symbols.join(""))
  leftward = Plate(symbols.reversed().map(symbol => seen_from_right(symbol)).join(""))
  for at, x in origins(leftward).reversed() { expect x.is_near(origins(rightward)[at], 0.001) }
}

test "a full row of any one material turns round, with every letter kept" {
  set_time_limit(120s)
  word = each("م", "W", " ice", " air", " dry", " melt", " dough")
  rest = unicode.first_graphemes(word.repeat(max_letters), max_letters - 1)
  var scene = served("H{rest}")
  for first in ["ש", "H"] {
    before = copy scene.plate.row.letters
    type_text(edit scene, "{first}{rest}", max_letters - 1)
    expect scene.plate.row.letters[1..] == before[1..]
    settle(edit scene)
    expect_in_reading_order(scene.plate, heading([first]))
  }
}

test "in a right-to-left row, a letter shoves its neighbor, and the row parts under a carried one" {
  var scene = served("שלום")
  before = scene.plate.row.letters[2].body.origin.x
  take_hold(edit scene, top_of(scene, 1), Vector { x: -120.0 })
  scene.apply(:frame(steps_per_second))
  expect scene.plate.row.letters[2].body.origin.x < before - 5.0

  drag_to(edit scene, Vector { y: -300.0 })
  scene.apply(:frame(3 * steps_per_second))
  (vav, mem) = (scene.plate.row.letters[1].body.origin.x, scene.plate.row.letters[2].body.origin.x)
  drag_to(edit scene, Vector { x: (vav + mem) / 2.0, y: -80.0 })
  scene.apply(:frame(3 * steps_per_second))

  // A dollop is 84 wide, and its stroke adds 27.
  gap = scene.plate.row.letters[1].body.origin.x
    - scene.plate.row.letters[2].body.origin.x
    - (vav - mem)
  expect gap.is_near(111.0, 5.0)
}

test "direction and materials go by the whole text" {
  plate = settled("12345678 123 שלום", :narrow)
  expect as_seen(plate) == "32187654321/םולש"
  cut = settled("{"!".repeat(17)}desert", :narrow)
  expect tiers_of(cut).ends_with("des/ert")
  expect cut.row.letters[17..].all(letter => letter.body.material == :sand)
}

// The symbols that can be seen on the plate, from its left end to its right.
fn from_left(tab: BrowserTab) -> List<Text> {
  var seen = List<(F64, Text)>()
  for at in 0..tab.count(css(".served > .letter")) {
    if drawn_points(tab, at).is_empty() { continue }
    seen.push((drawn_extent(tab, at).left, symbol_at(tab, at)))
  }

  seen.sorted_by(it => it.0).map(it => it.1)
}

test "Hebrew runs from the right, and a letter that's set down at the left is its last"
    with test_tabs {
  set_time_limit(120s)
  tab = open_settled("")
  tab.type("Your words", "שלום")
  wait(3s)
  expect from_left(tab).reversed().join("") == "שלום"
  expect tab.attribute("Your words", "dir") == "rtl"
  pull_up(tab, 1, 200.0)
  tab.point_at(stage(), drawn_extent(tab, 2).left - 20.0, -60.0)
  tab.pointer_up()
  expect_words(tab, "שוםל")
  wait(3s)
  expect from_left(tab).reversed().join("") == "שוםל"
  tab.click("Undo")
  expect_words(tab, "שלום")
}

const warning = "Part of this may read backward on the plate."

test "Arabic runs from the right after an emoji, and grows at its left end" with test_tabs {
  set_time_limit(120s)
  tab = open_settled("")
  tab.type("Your words", "🎂 مرحبا")
  wait(6s)
  expect from_left(tab).reversed().join("") == "🎂مرحبا" and not tab.is_visible(warning)
  before = [0, 2, 3, 4, 5, 6].map(at => (at, drawn_extent(tab, at).left))
  tab.press("!")
  wait(4s)
  expect from_left(tab).reversed().join("") == "🎂مرحبا!"
  for (at, left) in before { expect drawn_extent(tab, at).left.is_near(left, 2.0) }
  replace_words(tab, "40!")
  wait(4s)
  expect from_left(tab) == ["4", "0", "!"] and not tab.is_visible(warning)
}

test "mixed text gets a warning, and an edit that turns the row round keeps its letters"
    with test_tabs {
  set_time_limit(120s)
  tab = open_settled("")
  tab.type("Your words", "Hi שלום")
  wait(3s)
  expect from_left(tab).join("") == "Hiשלום" and tab.texts(css("header p")) == [warning]
  before = List.filled_by(4, at => drawn_points(tab, 3 + at))
  replace_words(tab, "שלום")
  expect List.filled_by(4, at => drawn_points(tab, at)) == before
  wait(4s)
  expect from_left(tab).reversed().join("") == "שלום" and not tab.is_visible(warning)
  tab.paste("Your words", " 40")
  expect_words(tab, "שלום 40")
  expect tab.texts(css("header p")) == [warning]
}

// Each kind has some characters that could be taken for another kind.
table Kind         | samples: Str {
  hebrew_or_arabic | "ש|ם|שָׁ|\u{fb2a}|م|بَ|پ|\u{fefb}|\u{640}"
  other_letter     | "H|i|é|ж|字|ℵ"
  digit            | "4|٤|۴|४"
  neither          | " |!|؟|׳|🎂|ℹ\u{fe0f}|🇸🇪|\u{200e}|\u{200f}|\u{3164}"
}

test "the first letter sets the direction of the row and the box, and a mixture gets the warning" (
  picks: [(Kind, u8); 4],
) with test_tabs {
  set_time_limit(120s)
  tab = open_tab("/#caramel/")
  var kinds = List<Kind>(), symbols = List<Text>()
  for (kind, choice) in picks {
    samples = kind.samples.split('|').list()
    kinds.push(kind)
    symbols.push(samples[Int(choice) % samples.size])

    // On a clean plate, each letter starts straight above its place.
    tab.type("Your words", "")
    tab.paste("Your words", symbols.join(""))
    seen = symbols.filter(symbol => symbol is not " " | "\u{200e}" | "\u{200f}" | "\u{3164}")
    is_warned = tab.texts(css("header p")) == [warning]
    if kinds.first_where(it => it is :hebrew_or_arabic | :other_letter) == :hebrew_or_arabic {
      expect from_left(tab) == seen.reversed() and tab.attribute("Your words", "dir") == "rtl"
      expect is_warned == (kinds.has(:other_letter) or kinds.has(:digit))
    } else {
      expect from_left(tab) == seen and tab.attribute("Your words", "dir") == "ltr"
      expect is_warned == kinds.has(:hebrew_or_arabic)
    }
  }
}

test "each Hebrew tier runs from the right, and its left end is its last place" with test_tabs {
  set_time_limit(120s)
  tab = open_settled("יום הולדת שמח שרה", phone)
  expect drawn_tiers(tab) == "תדלוהםוי/הרשחמש"
  pull_up(tab, 1, 200.0)
  set_down(tab, end_of_dish(tab, 0, -1.0))
  expect_words(tab, "ים הולדתו שמח שרה")
  wait(3s)
  expect drawn_tiers(tab) == "ותדלוהםי/הרשחמש"
}
