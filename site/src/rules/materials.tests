// A few words change their material.
import test_tabs { css, open_tab, wait }
import ../helpers/page_steps {
  expect_words, initials_of_materials, open_settled, pull_up, replace_words,
}
import ../helpers/samples { run, settled }
import ../helpers/tabletop_steps { served, take_hold, top_of }
import ../plate { Plate }
import ../springs { steps_per_second }
import ../vector { Vector }

test "sand hardly stretches, and honey stretches further than pudding can" {
  (text, pull, rise) =
    each(("desert", 100.0, 14.0), ("dessert", 100.0, 100.0), ("honey", 210.0, 210.0))
  var scene = served(text)
  top = top_of(scene, 0)
  take_hold(edit scene, top, Vector { y: -pull })
  scene.apply(:frame(steps_per_second))
  expect scene.plate.row.text() == text and (top.y - top_of(scene, 0).y).is_near(rise, 2.0)
}

fn bend_of_s(plate: Plate) -> F64 {
  plate.row.letters[2].body.beads.map(bead => bead.bend.length()).max() else 0.0
}

test "desert shudders shut and then sets stiff, and softens when its s comes back" {
  var plate = settled("dessert")
  plate.retype("desert")
  run(edit plate, 0.1)
  expect bend_of_s(plate) > 12.0
  run(edit plate, 3.0)
  expect bend_of_s(plate) < 3.0
  plate.retype("dessert")
  run(edit plate, 4.0)
  expect bend_of_s(plate) > 6.0
}

test "a cloud hovers while the word beside it stays down" {
  plate = settled("hot air")
  expect plate.row.letters[..3].all(letter => letter.body.origin.y >= 0.0)
  expect plate.row.letters[4..].all(letter => -60.0 < letter.body.origin.y < -30.0)
}

test "desert sheds crumbs, which lie on the plate until it's pudding again" {
  var plate = settled("dessert")
  expect plate.leftovers.crumbs.all.is_empty()
  plate.retype("desert")
  run(edit plate, 6.0)
  expect plate.is_still() and plate.leftovers.crumbs.all.size > 20
  expect plate.leftovers.crumbs.all.all(crumb => 10.0 < crumb.position.y < 50.0)
  plate.retype("dessert")
  run(edit plate, 2.0)
  expect plate.leftovers.crumbs.all.is_empty()
}

test "crumbs lie on the dish of the sand that shed them, and go when it travels on" {
  var plate = settled("Yummiest desert for you", :narrow)
  for (text, floor) in [("Yummiest desert for you", 305.0), ("Yummy desert for you", 0.0)] {
    plate.retype(text)
    run(edit plate, 8.0)
    expect plate.is_still() and plate.leftovers.crumbs.all.size > 10

    // One that's shed on the way up can lie nearer the front than one that falls.
    expect plate.leftovers.crumbs.all.all(crumb => 10.0 < crumb.position.y - floor <= 58.0)
  }
}

test "a sand letter that's deleted falls to pieces" {
  var plate = settled("sand")
  before = plate.leftovers.crumbs.all.size
  plate.retype("and")
  expect plate.leftovers.letters.is_empty() and plate.leftovers.crumbs.all.size > before + 30
}

test "a lost sand letter's crumbs fall past the tiers below" {
  var plate = settled("Yummy desert for you", :narrow)
  plate.discard(plate.pluck(8))
  run(edit plate, 0.85)
  expect plate.leftovers.crumbs.all.count(crumb => crumb.position.y > 305.0) > 30
}

test "crumbs don't pile up without limit" {
  var plate = settled("desert sand")
  for _ in 0..20 {
    plate.jiggle()
    run(edit plate, 0.5)
    expect plate.leftovers.crumbs.all.size <= 220
  }
}

test "a special word changes its own letters and the caption, until it's spoiled" with test_tabs {
  tab = open_tab("/")
  replace_words(tab, "my Desert!")
  wait(200ms)
  expect tab.count(css(".served [data-material=sand]")) == 6
  expect tab.count(css(".crumbs circle")) > 0
  expect tab.count(css(".raised")) == 1 and tab.count(css(".raised.dunes")) == 1
  expect tab.texts(css("header p")) == ["“Desert” has gone dry, stiff and crumbly."]
  replace_words(tab, "my Deserts!")
  wait(100ms)
  expect tab.count(css(".served [data-material=sand]")) == 0 and tab.count(css(".raised")) == 0
}

test "the cookie of Smart cookie! is floury dough, and so is KNEAD, but not cookies"
    with test_tabs {
  tab = open_tab("/")
  for (text, materials, caption) in [
    ("Smart cookie!", "ppppppddddddp", "“cookie” is soft enough to knead."),
    ("KNEAD", "ddddd", "“KNEAD” is soft enough to knead."),
    ("cookies", "ppppppp", "Poke a letter, stretch it, or pull until it pops out."),
  ] {
    replace_words(tab, text)
    wait(100ms)
    expect initials_of_materials(tab) == materials and tab.texts(css("header p")) == [caption]
    expect tab.count(css(".served .flour.fine")) == materials.bytes.count(it => it == 'd')
    expect tab.count(css(".raised")) == 0
  }
}

test "dough leaves another word's scenery standing" with test_tabs {
  tab = open_tab("/#caramel/ice cookie")
  expect tab.count(css(".raised.drifts")) == 1
  expect tab.texts(css("header p")) == ["“cookie” is soft enough to knead."]
}

test "doughy ends the menu, and is dough once its y is lost, until Undo" with test_tabs {
  set_time_limit(120s)
  tab = open_settled("")
  expect tab.texts(css(".menu button")).last() == "doughy"
  tab.click("doughy")
  wait(5s)
  expect initials_of_materials(tab) == "pppppp"
  expect tab.texts(css("header p")) == ["Pluck the y, and then give the d a tug."]
  pull_up(tab, 5, 200.0)
  tab.pointer_up()
  wait(1s)
  expect_words(tab, "dough")
  expect initials_of_materials(tab) == "ddddd"
  tab.click("Undo")
  wait(1s)
  expect_words(tab, "doughy")
  expect initials_of_materials(tab) == "pppppp"
}

test "each material pops out at its own distance" with test_tabs {
  set_time_limit(120s)
  (word, snap) =
    each(("dry", 110.0), ("cold", 110.0), ("light", 120.0), ("jam", 150.0), ("honey", 220.0))
  for (distance, left) in [(snap - 5.0, word), (snap + 5.0, word[1..])] {
    tab = open_settled(word)
    pull_up(tab, 0, distance)
    expect_words(tab, left)
    tab.close()
  }
}

test "the last special word has the scenery and the caption, until a pluck spoils it"
    with test_tabs {
  set_time_limit(120s)
  tab = open_settled("dry ice")
  expect initials_of_materials(tab) == "ssspiii"
  expect tab.count(css(".raised")) == 1 and tab.count(css(".raised.drifts")) == 1
  expect tab.texts(css("header p")) == ["“ice” has frozen hard and slippery."]
  pull_up(tab, 4, 200.0)
  tab.pointer_up()
  wait(1s)
  expect_words(tab, "dry ce")
  expect initials_of_materials(tab) == "sssppp"
  expect tab.count(css(".raised")) == 1 and tab.count(css(".raised.dunes")) == 1
  expect tab.texts(css("header p")) == ["“dry” has gone dry, stiff and crumbly."]
}
