// Brackets are mirrored in a right-to-left row.
import test_tabs { BrowserTab, css, open_tab, wait }
import ../glyph { symbols_of }
import ../helpers/page_steps {
  drawn_extent, drawn_points, expect_undo_through, expect_words, open_settled, points_of, pull_up,
  replace_words, set_down,
}
import ../helpers/samples { every_shape, run, seen_from_right, settled }
import ../plate { Plate }
import ../vector { Vector }

test "a kept bracket turns with its row, and comes to rest just as one that was typed there" {
  set_time_limit(120s)
  (from, to) = each(("H", "ש"), ("ש", "H"))
  rest = " (o) <T> )( >< T) (T [«"
  var plate = Plate("{from}{rest}")
  run(edit plate, each(0.1, 8.0))
  before = copy plate.row.letters
  plate.retype("{to}{rest}")
  expect plate.row.letters[1..] == before[1..]
  run(edit plate, 15.0)
  expect plate.is_still()

  fresh = settled("{to}{rest}")
  shift = plate.seating.lines[0].left - fresh.seating.lines[0].left
  for at in 2..before.size {
    wanted = fresh.row.letters[at].body.positions()
    for bead, place in plate.row.letters[at].body.positions() {
      expect (place - Vector { x: shift } - wanted[bead]).length() < 2.0
    }
  }
}

fn middle_of(tab: BrowserTab, at: Int) -> F64 {
  extent = drawn_extent(tab, at)
  (extent.left + extent.right) / 2.0
}

// A bracket in strokes has both its tips on its hollow side. A dollop's print is laid out from left
// to right.
fn is_hollow_on_right(tab: BrowserTab, at: Int) -> Bool {
  if tab.texts(css(".served > :nth-child({at + 1}) text")) is [print] {
    return print is "[" | "\{" | "«"
  }

  are_tips_on_right(drawn_points(tab, at))
}

fn are_tips_on_right(points: [Vector]) -> Bool {
  tips = (points[0] + points[points.size - 1]) / 2.0
  bulge = points[points.size / 2].x - tips.x
  expect bulge.abs() > 15.0
  bulge < 0.0
}

fn is_hollow_toward(tab: BrowserTab, at: Int, other: Int) -> Bool {
  is_hollow_on_right(tab, at) == (middle_of(tab, at) < middle_of(tab, other))
}

test "brackets enclose a name in either direction, with no warning" with test_tabs {
  (text, first, last) = each(("מזל טוב (שרה)!", 8, 12), ("Hi (Sam)!", 3, 7))
  tab = open_settled(text)
  expect is_hollow_toward(tab, first, first + 1) and is_hollow_toward(tab, last, last - 1)
  expect tab.texts(css("header p")) == ["Poke a letter, stretch it, or pull until it pops out."]
}

test "each kind of bracket opens toward the Hebrew letter between the pair" with test_tabs {
  tab = open_settled("שלום [א] \{ב} <ג> «ד»")
  for letter in [6, 10, 14, 18] {
    expect is_hollow_toward(tab, letter - 1, letter) and is_hollow_toward(tab, letter + 1, letter)
  }
}

test "a smile is still a smile when its row turns round, and back" with test_tabs {
  set_time_limit(120s)
  tab = open_settled("ש :)")
  expect middle_of(tab, 3) < middle_of(tab, 2) and is_hollow_toward(tab, 3, 2)
  tab.press_in("Your words", "home")
  tab.press("delete")
  expect_words(tab, " :)")
  expect tab.count(css(".leftovers .letter")) == 1
  expect tab.attribute(css(".leftovers .letter"), "data-symbol") == "ש"
  wait(5s)
  expect middle_of(tab, 2) > middle_of(tab, 1) and is_hollow_toward(tab, 2, 1)

  tab.click("Undo")
  expect_words(tab, "ש :)")
  expect tab.count(css(".leftovers .letter")) == 0
  wait(5s)
  expect middle_of(tab, 3) < middle_of(tab, 2) and is_hollow_toward(tab, 3, 2)
}

test "a carried bracket stays as it was when the row turns round, and turns once it's set down"
    with test_tabs {
  set_time_limit(120s)
  tab = open_settled("ש :)")
  pull_up(tab, 3, 200.0)
  tab.press_in("Your words", "home")
  tab.press("delete")
  wait(4s)
  expect are_tips_on_right(points_of(tab, ".carried"))
  set_down(tab, Vector { x: drawn_extent(tab, 1).right + 60.0, y: -40.0 })
  expect_words(tab, " :)")
  wait(4s)
  expect is_hollow_toward(tab, 2, 1)
  expect_undo_through(tab, [" :", "ש :", "ש :)"])
}

// The strokes and the print of each letter but the first, on a clean plate before anything sags.
fn looks(tab: BrowserTab, first: Str, symbols: [Text]) -> List<(List<Vector>, List<Text>)> {
  tab.type("Your words", "")
  expect_words(tab, "")
  replace_words(tab, "{first}{symbols.join("")}")
  List.filled_by(symbols.size, at => {
    points = drawn_points(tab, at + 1)
    (points.map(it => it - points[0]), tab.texts(css(".served > :nth-child({at + 2}) text")))
  })
}

test "in a right-to-left row each bracket looks like its partner, and anything else like itself"
    with test_tabs {
  set_time_limit(120s)
  (tab, first) = (open_tab("/#caramel/"), each("ש", "م"))
  others = "[]\{}«»‹›≤≥⊂「」（）⟨⟩\\¿(\u{301}]\u{301}<\u{338})\u{fe0f}[\u{200d}"
  for symbols in symbols_of(every_shape + others).chunks(50) {
    wanted = looks(tab, "H", symbols.map(symbol => seen_from_right(symbol)))
    for at, (strokes, print) in looks(tab, first, symbols) {
      expect print == wanted[at].1 and strokes.size == wanted[at].0.size
      for step, point in strokes { expect (point - wanted[at].0[step]).length() < 0.3 }
    }
  }
}
