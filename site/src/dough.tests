// Dough as the page shows it, in a window 1280 by 800.
import test_tabs { BrowserTab, css, open_tab, wait }
import ./page_steps { expect_words, open_settled, pull_up, replace_words }

with test_tabs

fn initials_of_materials(tab: BrowserTab) -> Text {
  List
    .filled_by(tab.count(css(".served > .letter")), at => {
      material = tab.attribute(css(".served > :nth-child({at + 1})"), "data-material") else ""
      Text(material.first_bytes(1))
    })
    .join("")
}

test "the cookie of Smart cookie! is floury dough, and so is KNEAD, but not cookies" {
  tab = open_tab("/")
  for (text, materials, caption) in [
    ("Smart cookie!", "ppppppddddddp", "“cookie” is soft enough to knead."),
    ("KNEAD", "ddddd", "“KNEAD” is soft enough to knead."),
    ("cookies", "ppppppp", "Poke a letter, stretch it, or pull until it pops out."),
  ] {
    replace_words(tab, text)
    wait(100ms)
    expect initials_of_materials(tab) == materials and tab.texts(css("header p")) == [caption]
    expect tab.count(css(".served .flour.fine")) == materials.bytes.count(it => it == 'd')
    expect tab.count(css(".raised")) == 0
  }
}

test "dough leaves another word's scenery standing" {
  tab = open_tab("/#caramel/ice cookie")
  expect tab.count(css(".raised.drifts")) == 1
  expect tab.texts(css("header p")) == ["“cookie” is soft enough to knead."]
}

test "doughy ends the menu, and is dough once its y is lost, until Undo" {
  set_time_limit(120s)
  tab = open_settled("/#caramel/")
  expect tab.texts(css(".menu button")).last() == "doughy"
  tab.click("doughy")
  wait(5s)
  expect initials_of_materials(tab) == "pppppp"
  expect tab.texts(css("header p")) == ["Pluck the y, and then give the d a tug."]
  pull_up(tab, 5, 200.0)
  tab.pointer_up()
  wait(1s)
  expect_words(tab, "dough")
  expect initials_of_materials(tab) == "ddddd"
  tab.click("Undo")
  wait(1s)
  expect_words(tab, "doughy")
  expect initials_of_materials(tab) == "pppppp"
}
