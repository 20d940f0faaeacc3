// The letters always spell exactly the text in the box.
import random
import test_tabs { css, open_tab, role }
import unicode
import ../glyph { symbols_of }
import ../helpers/page_steps { drawn_points, expect_words, replace_words }
import ../helpers/random_play { Aim, Position, joiners, pull_through_resize }
import ../helpers/tabletop_steps { drag_to, type_text }
import ../plate { Plate }
import ../row { max_letters }
import ../tabletop { Tabletop }
import ../vector { Vector }

expect Plate("é".repeat(61)).row.text() == "é".repeat(60)

// An input method can leave the caret before or inside what it's composing.
test "a full row keeps its own text when the caret is inside the new text" {
  full = "Happy birthday to the best sister in the whole world, Josie!"
  var plate = Plate(full)
  plate.retype("{full}漢字", :after_caret(1))
  expect plate.row.text() == full
}

test "the row spells whatever is typed, up to the limit" (texts: List<Text>) {
  var plate = Plate("")
  for text in texts {
    plate.retype(text)
    plate.advance(1)
    expect plate.row.text() == unicode.first_graphemes(text, 60)
  }
}

test "the row's letters are the box's characters, even those that join when they meet" (
  seed: u64,
  rounds: [(Aim, Position, Bool); 3],
) {
  set_time_limit(120s)
  var dice = random.new(seed), scene = Tabletop("")
  for (aim, place, is_kept) in rounds {
    var symbols = scene.plate.row.symbols()
    caret = min(place, symbols.size)
    symbols.insert(
      caret,
      List.filled_by(max_letters, _ => joiners[dice.below(joiners.size)]).join(""),
    )
    type_text(edit scene, symbols.join(""), symbols.size - caret - 1)
    expect scene.plate.row.symbols() == symbols_of(scene.plate.row.text())

    var model = scene.plate.row.symbols()
    scene.apply(:frame(10))
    held = Aim { ..aim, letter: aim.letter % model.size }
    _ = pull_through_resize(edit scene, held, Vector { y: -6000.0 })
    _ = model.remove(held.letter)
    expect scene.plate.row.symbols() == symbols_of(model.join(""))

    if is_kept {
      drag_to(edit scene, Vector { x: scene.plate.seating.lines[0].left + F64(place) * 100.0 })
    }

    scene.apply(:let_go)
    expect scene.plate.row.symbols() == symbols_of(scene.plate.row.text())
  }
}

test "the plate spells what's typed, and the count follows" with test_tabs {
  tab = open_tab("/")
  tab.type("Your words", "Hi, Zoë 🎂")
  expect_words(tab, "Hi, Zoë 🎂")
  expect tab.texts(css(".count")) == ["9/60"]
  expect tab.is_visible(role(:img, "“Hi, Zoë 🎂” in pudding, on a plate"))
  expect tab.texts(css(".dollop text")) == ["🎂"]
}

test "a full box refuses one more letter, and keeps its own and its caret" with test_tabs {
  rest = "appy birthday to the best sister in the whole world, Josi🎂!"
  tab = open_tab("/")
  replace_words(tab, "H{rest} and so on")
  expect_words(tab, "H{rest}")
  tab.press("home")
  tab.press("x")
  expect_words(tab, "H{rest}")
  tab.press("delete")
  expect_words(tab, rest)
}

test "a paste that's too long is cut short, and the letters on both sides of it stay put"
    with test_tabs {
  tab = open_tab("/")
  replace_words(tab, "Zoë: é🎂")
  (first, last) = (drawn_points(tab, 0), drawn_points(tab, 6))
  for _ in 0..2 { tab.press("left") }
  tab.paste("Your words", "{"-".repeat(30)}abcdefghijklmnopqrstuvwxyz")
  expect_words(tab, "Zoë: {"-".repeat(30)}abcdefghijklmnopqrstuvwé🎂")
  expect drawn_points(tab, 0) == first and drawn_points(tab, 59) == last
}

test "the plate spells the box after random use" with test_tabs {
  set_time_limit(120s)
  tab = open_tab("/")
  tab.set_frame_rate(4)
  for _ in 0..6 {
    tab.run_random_steps(6)
    expect_words(tab, tab.value("Your words"))
  }
}
