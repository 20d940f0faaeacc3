// Each edit keeps the longest possible sequence of existing letters, with their motion intact.
import test_tabs { css, open_tab, role, wait }
import ../glyph { symbols_of }
import ../helpers/page_steps { drawn_points, expect_words, replace_words }
import ../helpers/random_play { Aim, play }
import ../helpers/samples { gap_after, origins, run, settled }
import ../helpers/tabletop_steps { served, type_text }
import ../plate { Plate }

test "deleting an s from dessert leaves a gap, and desert closes it" {
  var plate = settled("dessert")
  plate.retype("desert")
  expect gap_after(plate, 2) > 60.0
  expect plate.leftovers.letters.map(letter => letter.symbol) == ["s"]
  run(edit plate, 3.0)
  expect gap_after(plate, 2) < 10.0 and plate.leftovers.letters.is_empty()
}

test "an edit in mid-air leaves the kept letters' motion as it was" {
  var plate = Plate("stop")
  run(edit plate, 0.55)
  before = copy plate.row.letters
  plate.retype("tops")
  expect plate.row.letters[..3] == before[1..]
}

test "typing another word at either end doesn't stir the first" {
  var plate = settled("jam")
  before = origins(plate)
  (text, first) = each(("jam tart", 0), ("red jam", 4))
  plate.retype(text)
  for _ in 0..30 {
    run(edit plate, 0.05)
    for at, x in before { expect origins(plate)[first + at].is_near(x, 0.1) }
  }
}

test "letters that a gesture brings together aren't disturbed by typing elsewhere" {
  // With the म at the end, the box joins it to the त् as one character.
  var model = symbols_of("मजगत्"), scene = served("मजगत्")
  play(edit scene, :set_down(Aim { letter: 0, bead: 0 }, before: 3), edit model)
  before = copy scene.plate.row.letters
  type_text(edit scene, "जगत्म!")
  expect scene.plate.row.letters[..before.size].map(it => it.id) == before.map(it => it.id)
}

test "deleted letters fly off, and leave an empty plate" with test_tabs {
  tab = open_tab("/")
  tab.type("Your words", "")
  expect tab.is_visible(role(:img, "An empty plate"))
  expect tab.is_visible("A clean plate! Type something to fill it.")
  expect tab.count(css(".leftovers .letter")) == 7
  wait(3s)
  expect tab.count(css(".letter")) == 0
}

test "an edit draws the kept letters just where they were" with test_tabs {
  tab = open_tab("/")
  wait(700ms)
  (d, t) = (drawn_points(tab, 0), drawn_points(tab, 6))
  replace_words(tab, "a dart")
  expect drawn_points(tab, 2) == d and drawn_points(tab, 5) == t
}

test "Backspace takes the s that's before the caret, and not its twin" with test_tabs {
  tab = open_tab("/")
  (lefts, twin) = each((4, 3), (3, 2))
  survivor = drawn_points(tab, twin)
  tab.press_in("Your words", "end")
  for _ in 0..lefts { tab.press("left") }
  tab.press("backspace")
  expect_words(tab, "desert")
  expect drawn_points(tab, 2) == survivor
}
