// The text and the window's width decide the tiers, except while a letter is held.
import test_tabs { BrowserTab, css, open_tab, role, wait }
import ../breaks { Width }
import ../helpers/page_steps {
  drawn_points, drawn_tiers, end_of_dish, expect_stand_in_clear, expect_words, open_settled, phone,
  press_at_end, pull_up, set_down, stage,
}
import ../helpers/samples { as_seen, birthday, dishes_under, run, settled, tiers_of }
import ../helpers/tabletop_steps {
  drag_to, is_carrying, let_go_at, out, served, take_hold, top_of, type_text,
}
import ../plate { Plate }
import ../vector { Vector }

test "a wider window brings the same letters to one dish, and a narrower one parts them again" {
  var plate = settled("Happy birthday, Josephine!", :narrow)
  for (width, wanted) in [
    (Width.wide, "Happybirthday,Josephine!"),
    (:narrow, "Happy/birthday,/Josephine!"),
  ] {
    before = copy plate.row
    plate.set_width(width)
    plate.break_again()
    expect plate.row == before and not plate.is_still()
    run(edit plate, 10.0)
    expect plate.is_still() and as_seen(plate) == wanted
  }
}

test "a pluck leaves the breaks and the floors alone, until they're worked out again" {
  (text, at, held, after) = each(
    ("Yummy dessert for you", 8, "Yummy/desert for/you", "Yummy desert/for you"),
    ("Wonderfully a masterpiece", 12, "Wonderfully//masterpiece", "Wonderfully/masterpiece"),
    ("Wonderfully Ǻ masterpiece", 12, "Wonderfully//masterpiece", "Wonderfully/masterpiece"),
    ("Wonderfully 🇸x🇪 masterpiece", 13, "Wonderfully/🇸🇪/masterpiece", "Wonderfully/🇸🇪/masterpiece"),
    ("{"a".repeat(20)}🇸x🇪b", 21, "{"a".repeat(20)}/🇸🇪b", "{"a".repeat(20)}/🇸🇪b"),
    ("{"a".repeat(19)}🇸x🇪b", 20, "{"a".repeat(19)}🇸🇪/b", "{"a".repeat(19)}🇸🇪/b"),
  )
  var plate = Plate(text, :narrow)
  floors = copy plate.tiers.floors
  _ = plate.pluck(at)
  plate.join_characters()
  expect tiers_of(plate) == held and plate.tiers.floors == floors
  plate.break_again()
  expect tiers_of(plate) == after
}

test "a resize waits until a held letter is let go or interrupted" {
  var scene = served("Happy birthday, Josephine!", :narrow)
  (distance, held) =
    each((30.0, "Happy/birthday,/Josephine!"), (600.0, "Happy/irthday,/Josephine!"))
  top = top_of(scene, 6)
  take_hold(edit scene, top)
  scene.apply(:resize(:wide))
  drag_to(edit scene, top - Vector { y: distance })
  scene.apply(:frame(100))
  type_text(edit scene, scene.plate.row.text())
  expect tiers_of(scene.plate) == held
  drag_to(edit scene, top)
  scene.apply(if each(true, false) { :let_go } else { :interruption })
  expect tiers_of(scene.plate) == "Happy birthday, Josephine!"
}

test "an edit works out the breaks at once, and they then stay until the letter is let go" {
  var scene = served("Yummy dessert for you", :narrow)
  dish = dishes_under(scene.plate)[2]
  take_hold(edit scene, top_of(scene, 8), out)
  expect is_carrying(scene)
  type_text(edit scene, "Yummy desert for you!")
  expect tiers_of(scene.plate) == "Yummy desert/for you!"
  type_text(edit scene, "Yummy desert for you, Josie and Sam")
  type_text(edit scene, "Yummy desert for you, and Sam")
  scene.apply(:resize(:wide))
  expect tiers_of(scene.plate) == "Yummy desert/for you, and/Sam"
  let_go_at(edit scene, Vector { x: dish.middle + dish.reach - 5.0, y: 570.0 })
  expect tiers_of(scene.plate) == "Yummy desert for you, and Sams"
}

// This is between the middles of its strokes, so it looks taller still.
fn height_of_first(tab: BrowserTab) -> F64 {
  tab.bounding_box(css(".served > :first-child .rim")).height
}

test "a phone serves three tiers of big letters, which come to one dish at 600 pixels"
    with test_tabs {
  set_time_limit(120s)
  tab = open_settled(birthday, phone)
  expect drawn_tiers(tab) == "Happy/birthday,/Josephine!" and height_of_first(tab) >= 40.0
  expect tab.is_visible(role(:img, "“{birthday}” in pudding, on a cake stand"))
  expect_stand_in_clear(tab, 390)
  tab.resize(599, 800)
  wait(2s)
  expect drawn_tiers(tab) == "Happy/birthday,/Josephine!"
  expect_stand_in_clear(tab, 599)

  before = drawn_points(tab, 25)
  tab.resize(600, 800)
  wait(50ms)
  expect (drawn_points(tab, 25)[0] - before[0]).length() < 60.0
  wait(8s)
  expect drawn_tiers(tab) == "Happybirthday,Josephine!" and tab.count(css(".post")) == 0
  expect_words(tab, birthday)
  expect tab.is_disabled("Undo") and tab.count(css(".leftovers .letter")) == 0
}

test "a last space starts no tier, and a J after it lands on one without stirring the first"
    with test_tabs {
  set_time_limit(120s)
  tab = open_settled("Hello there, ", phone)
  wait(3s)
  expect drawn_tiers(tab) == "Hellothere,"
  before = List.filled_by(12, at => drawn_points(tab, at))
  press_at_end(tab, "J")
  for _ in 0..8 {
    wait(250ms)
    for at, points in before {
      for step, now in drawn_points(tab, at) { expect (now - points[step]).length() < 0.3 }
    }
  }

  expect drawn_tiers(tab) == "Hellothere,/J"
}

test "a long word sets the tier's length, up to 20" with test_tabs {
  set_time_limit(120s)
  (text, tiers) = each(
    ("Congratulations, Sam and Jo!", "Congratulations,/SamandJo!"),
    ("{"a".repeat(25)} ok", "{"a".repeat(20)}/aaaaaok"),
  )
  expect drawn_tiers(open_settled(text, phone)) == tiers
}

test "sixty characters make five tiers on a phone, and three in a friend's wide window"
    with test_tabs {
  set_time_limit(5m)
  full = "Happy birthday to the best sister in the whole world, Josie!"
  tab = open_settled(full, phone)
  press_at_end(tab, "x")
  expect_words(tab, full)
  expect tab.texts(css(".count")) == ["60/60"] and tab.is_disabled("Undo")
  expect drawn_tiers(tab) == "Happybirthday/tothebest/sisterinthe/wholeworld,/Josie!"
  expect height_of_first(tab) >= 28.0
  expect_stand_in_clear(tab, 390)

  tab.click("Copy link")
  (_, some(fragment)) = (tab.copied() else "").cut('#') else panic("the link has no #")
  tab.close()
  friend = open_tab("/#{fragment}", browser: "friend")
  friend.set_frame_rate(20)
  wait(4s)
  expect_words(friend, full)
  expect drawn_tiers(friend) == "Happybirthdaytothebest/sisterinthewholeworld,/Josie!"
  expect_stand_in_clear(friend, 1280)
}

test "desert waits on its tier while an s is carried, and then travels up as sand" with test_tabs {
  set_time_limit(120s)
  tab = open_settled("Yummy dessert for you", phone)
  expect drawn_tiers(tab) == "Yummy/dessertfor/you"
  pull_up(tab, 8, 200.0)
  wait(2s)
  expect drawn_tiers(tab) == "Yummy/desertfor/you"
  expect tab.count(css(".served [data-material=sand]")) == 6
  tab.point_at(stage(), 0.0, -300.0)
  before = drawn_points(tab, 6)
  tab.pointer_up()
  expect drawn_points(tab, 6) == before
  wait(5s)
  expect drawn_tiers(tab) == "Yummydesert/foryou"
  expect tab.count(css(".served [data-material=sand]")) == 6
  tab.click("Undo")
  wait(5s)
  expect drawn_tiers(tab) == "Yummy/dessertfor/you"
  expect tab.count(css(".served [data-material=sand]")) == 0
}

test "an emptied tier stays to take its letter back, and goes if that's lost" with test_tabs {
  set_time_limit(120s)
  tab = open_settled("Wonderfully a masterpiece", phone)
  pull_up(tab, 12, 200.0)
  wait(1s)
  expect drawn_tiers(tab) == "Wonderfully//masterpiece"
  set_down(tab, end_of_dish(tab, 1, -1.0))
  expect_words(tab, "Wonderfully a masterpiece")
  wait(3s)
  pull_up(tab, 12, 200.0)
  set_down(tab, Vector { y: -300.0 })
  wait(4s)
  expect drawn_tiers(tab) == "Wonderfully/masterpiece"
  expect_words(tab, "Wonderfully  masterpiece")
}

test "a window that's widened under a held letter keeps its tiers until that's let go"
    with test_tabs {
  set_time_limit(120s)
  tab = open_settled(birthday, phone)
  pull_up(tab, 0, 200.0)
  tab.resize(900, 800)
  wait(2s)
  expect drawn_tiers(tab) == "appy/birthday,/Josephine!"
  set_down(tab, end_of_dish(tab, 2, 1.0))
  wait(8s)
  expect drawn_tiers(tab) == "appybirthday,Josephine!H"
  tab.click("Undo")
  expect_words(tab, birthday)
  expect tab.is_disabled("Undo")
}
