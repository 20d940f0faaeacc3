// A carried letter takes the nearest opening, or is lost.
import test_tabs { BrowserTab, css, wait }
import ../glyph { symbols_of, thickness }
import ../helpers/page_steps {
  drawn_extent, drawn_tiers, end_of_dish, expect_words, open_settled, phone, point_under, pull_up,
  set_down, stage,
}
import ../helpers/random_play { Aim, play }
import ../helpers/samples { birthday, dishes_under, run, settled, tiers_of, visible_letters }
import ../helpers/tabletop_steps {
  bead_of, drag_to, is_carrying, let_go_at, out, served, take_hold, top_of, type_text,
}
import ../row { max_letters }
import ../springs { steps_per_second }
import ../vector { Vector }

test "the row parts under a carried letter, which goes in where it's let go" {
  var scene = served("bread")
  take_hold(edit scene, top_of(scene, 1))
  drag_to(edit scene, Vector { y: -300.0 })
  scene.apply(:frame(3 * steps_per_second))
  (a, d) = (scene.plate.row.letters[2].body.origin.x, scene.plate.row.letters[3].body.origin.x)
  drag_to(edit scene, Vector { x: (a + d) / 2.0, y: -80.0 })
  scene.apply(:frame(3 * steps_per_second))

  // An r is 44 wide, and its stroke adds 27.
  gap = scene.plate.row.letters[3].body.origin.x
    - scene.plate.row.letters[2].body.origin.x
    - (d - a)
  expect gap.is_near(71.0, 5.0) and scene.plate.row.text() == "bead"
  scene.apply(:let_go)
  expect scene.plate.row.text() == "beard" and scene.plate.leftovers.letters.is_empty()
}

test "a carried letter follows the hand, and is lost if it's let go clear of the row on any side" {
  (x, y) = each((0.0, -200.0), (0.0, 120.0), (-400.0, -40.0), (400.0, -40.0))
  var scene = served("jam")
  take_hold(edit scene, bead_of(scene, 1), out)
  drag_to(edit scene, Vector { x, y })
  scene.apply(:frame(steps_per_second))
  :carrying(letter, _, _) = scene.hand else panic("the letter didn't come out")
  expect (letter.body.position(0) - Vector { x, y }).length() < 1.0
  scene.apply(:let_go)
  expect scene.plate.row.text() == "jm"
}

test "a letter goes to the nearest opening from the dish, above it or near the row, and nowhere else" {
  set_time_limit(120s)
  (text, at) = each(("i", 0), ("Émile", 0), ("WWWhello", 1), ("Happy birthday, dear Grandma!!", 29))
  var scene = served(text)
  take_hold(edit scene, top_of(scene, at))
  (dish, start) = (dishes_under(scene.plate)[0], top_of(scene, at))
  id = scene.plate.row.letters[at].id
  drag_to(edit scene, start + Vector { y: -200.0 })
  ceiling = min(-140.0, start.y - 27.0)
  left = min(scene.plate.seating.lines[0].left - 150.0, start.x - 27.0)
  right = max(scene.plate.seating.lines[0].right + 150.0, start.x + 27.0)
  for column in -40..=40 {
    across = F64(column) / 32.5
    x = dish.middle + across * dish.reach
    for y in List.filled_by(80, step => F64(step) * 6.0 - 260.5) {
      var dropped = copy scene
      let_go_at(edit dropped, Vector { x, y })
      is_by_dish = across.abs() < 1.0 and y < 27.0 + dish.depth * (1.0 - across * across).sqrt()
      is_by_row = left < x < right and y < 70.0
      place = dropped.plate.row.index_of(id)
      expect (place is not none) == (y > ceiling and (is_by_dish or is_by_row))
      for other, letter in scene.plate.row.letters {
        if place is some(to) {
          expect (other < to) == (scene.plate.seating.seat_of(letter).x < x)
        }
      }
    }
  }
}

test "a letter can't go back onto a plate that has filled up meanwhile" {
  var scene = served("jam")
  take_hold(edit scene, top_of(scene, 0))
  drag_to(edit scene, Vector { y: -300.0 })
  type_text(edit scene, "o".repeat(60))
  let_go_at(edit scene, Vector { y: -40.0 })
  expect scene.plate.row.text() == "o".repeat(60)
}

test "each letter of a full row can be taken, and set down at either end" {
  set_time_limit(120s)
  start = symbols_of("{each("a", "ש")}bcdefghijklmnopqrstuvwxyz.'🎂7ABCDEFGHIJKLMNOPQRSTUVWXYZ#%@ß")
  landed = served(start.join(""))
  for at in 0..max_letters {
    for before in [0, max_letters - 1] {
      var scene = copy landed, model = copy start
      play(edit scene, :set_down(Aim { letter: at, bead: 0 }, before), edit model)
      expect scene.plate.row.symbols() == model and model[before] == start[at]
    }
  }
}

test "at either end of a tier, a letter stays on that side of the break's spaces" {
  (text, at, tier, side, wanted) = each(
    ("Happy   birthday, Jo Ann", 2, 0, 1.0, "Hapyp   birthday, Jo Ann"),
    ("Happy   birthday, Jo Ann", 2, 1, -1.0, "Hapy   pbirthday, Jo Ann"),
    ("Happy   birthday, Jo Ann", 2, 2, 1.0, "Hapy   birthday, Jo Annp"),
    ("Have a wonderful day", 5, 0, 1.0, "Have a wonderful day"),
    ("Wonderfully a big masterpiece", 12, 1, -1.0, "Wonderfully a big masterpiece"),
    ("{"a".repeat(20)}bc", 21, 0, 1.0, "{"a".repeat(20)}cb"),
    ("יום הולדת שמח שרה", 1, 1, 1.0, "ים הולדת ושמח שרה"),
    ("Hi ", 0, 0, 1.0, "i H"),
  )
  var scene = served(text, :narrow)
  dish = dishes_under(scene.plate)[tier]
  take_hold(edit scene, top_of(scene, at), out)
  expect is_carrying(scene)
  let_go_at(edit scene, Vector { x: dish.middle + side * (dish.reach - 5.0), y: dish.floor - 40.0 })
  expect scene.plate.row.text() == wanted
}

test "each tier takes a letter that's on it or low over it, and anywhere else loses it" {
  set_time_limit(120s)
  var held = served("Happy birthday, Josephine!", :narrow)
  dishes = dishes_under(held.plate)[..3].map(dish => dish)

  // An a is too short to widen the reach of its own tier.
  take_hold(edit held, top_of(held, 12), out)
  expect is_carrying(held)
  for x in List.filled_by(31, step => dishes[0].middle + F64(step - 15) * 41.0) {
    for y in List.filled_by(100, step => F64(step) * 10.0 - 204.5) {
      var taker: Int? = none
      for tier, dish in dishes {
        (line, across) = (held.plate.seating.lines[tier], (x - dish.middle) / dish.reach)
        front = dish.floor + 27.0 + dish.depth * (1.0 - across * across).sqrt()
        is_by_line = line.left - 150.0 < x < line.right + 150.0 and y < dish.floor + 70.0
        if y > dish.floor - 140.0 and (is_by_line or (across.abs() < 1.0 and y < front)) {
          taker = tier
        }
      }

      var scene = copy held
      let_go_at(edit scene, Vector { x, y })
      words = scene.plate.row.text().split(' ').list()
      expect words.size == 3
      for tier, size in [5, 8, 10] {
        expect words[tier].size == size + if taker == tier { 1 } else { 0 }
      }
    }
  }
}

test "only the tier that would take a letter parts for it" {
  var scene = served("Happy birthday, Josephine!", :narrow)
  middle = dishes_under(scene.plate)[0].middle
  take_hold(edit scene, top_of(scene, 0), out)
  expect is_carrying(scene)
  scene.apply(:frame(4 * steps_per_second))
  before = scene.plate.row.letters.map(letter => letter.body.origin.x)
  tier = each(0..3)
  drag_to(edit scene, Vector { x: middle, y: F64(tier) * 305.0 - 60.0 })
  scene.apply(:frame(4 * steps_per_second))
  for at, letter in scene.plate.row.letters {
    if letter.symbol == " " { continue }

    // An H is 70 wide, and its stroke adds 27.
    half = if scene.plate.tiers.places[at].tier == tier { 48.5 } else { 0.0 }
    expect (letter.body.origin.x - before[at]).abs().is_near(half, 5.0)
  }
}

test "where two tiers could take a letter the nearer does, unless it was taken from there" {
  var scene = served("Wonderfully Åsa", :narrow)
  start = top_of(scene, 12) - Vector { y: 45.0 }
  expect dishes_under(scene.plate)[0].has(start)
  take_hold(edit scene, start, out)
  (offset, upper) = each((Vector {}, 11), (Vector { x: 40.0 }, 12), (Vector { y: 50.0 }, 11))
  let_go_at(edit scene, start + offset)
  expect symbols_of(scene.plate.row.text()).find(" ") == upper
    and scene.plate.row.letters.size == 15
}

test "a lost letter falls past the tiers below, and leaves them alone" {
  var plate = settled("W{"ww ".repeat(9)}", :narrow)
  lowest = visible_letters(plate)[9..].map(letter => letter.body.origin)
  plate.discard(plate.pluck(4))
  var depth = 0.0
  while plate.leftovers.letters.first() is some(lost) {
    depth = lost.body.origin.y
    expect plate.leftovers.share_fallen(lost) <= 0.0 or depth > 610.0
    plate.advance(1)
  }

  expect tiers_of(plate).split('/').list().size == 3 and depth > 610.0 + 690.0
  for at, letter in visible_letters(plate)[8..] {
    expect letter.body.origin.y.is_near(lowest[at].y, 0.1)
  }
}

test "letters that are deleted with their tier fall as far as if it were still there" {
  var plate = settled("Happy birthday, Josephine!", :narrow)
  plate.retype("")
  run(edit plate, 0.1)
  expect plate.leftovers.letters.size == 24
    and plate.leftovers.letters.all(it => plate.leftovers.share_fallen(it) < 0.0)
  run(edit plate, 3.0)
  expect plate.leftovers.letters.is_empty()
}

test "a plucked letter can be set down at the other end, and one Undo takes that back"
    with test_tabs {
  set_time_limit(120s)
  tab = open_settled("dessert")
  pull_up(tab, 2, 200.0)
  wait(500ms)
  tab.point_at(stage(), drawn_extent(tab, 5).right + 40.0, -70.0)
  wait(500ms)
  tab.pointer_up()
  expect_words(tab, "deserts")
  wait(2s)
  expect drawn_extent(tab, 6).left > drawn_extent(tab, 5).right
  expect drawn_extent(tab, 6).bottom.is_near(0.0, 3.0)
  tab.click("Undo")
  expect_words(tab, "dessert")
}

test "a letter that's let go away from its press takes the nearest opening" with test_tabs {
  set_time_limit(120s)
  tab = open_settled("bread")
  pull_up(tab, 1, 200.0)
  wait(1s)
  tab.point_at(stage(), drawn_extent(tab, 3).left - 15.0, -60.0)
  tab.pointer_up()
  expect_words(tab, "beard")
}

test "a letter that's let go over the empty right end of the dish is set down there"
    with test_tabs {
  set_time_limit(120s)
  tab = open_settled("Happy birthday, Mum")
  end = drawn_extent(tab, 18).right
  pull_up(tab, 17, 200.0)

  // The m's end can be taken as the middle of its stroke, or the edge.
  tab.point_at(stage(), end + 100.0 + each(0.0, thickness / 2.0), -40.0)
  tab.pointer_up()
  expect_words(tab, "Happy birthday, Mmu")
}

test "a wide letter is set down just before the row, unless it's too high" with test_tabs {
  set_time_limit(120s)
  (height, text) = each((60.0, "WWWhello"), (300.0, "WWhello"))
  tab = open_settled("WWWhello")
  start = drawn_extent(tab, 0).left
  pull_up(tab, 1, 200.0)
  tab.point_at(stage(), start - 30.0, -height)
  tab.pointer_up()
  expect_words(tab, text)
}

// The point at this angle on one of the dish's ovals as the browser draws it, moved out by
// `beyond`.
fn on_rim(tab: BrowserTab, oval: Str, degrees: F64, beyond: F64) -> Vector {
  box = tab.bounding_box(css(oval))
  way = Vector { x: degrees.to_radians().cos(), y: degrees.to_radians().sin() }
  x = box.x + box.width * (1.0 + way.x) / 2.0
  y = box.y + box.height * (1.0 + way.y) / 2.0
  point_under(tab, Vector { x, y }) + way * beyond
}

test "a letter is set down all round the rim of the dish that's drawn, and above it"
    with test_tabs {
  set_time_limit(5m)
  size = each(1, 8, 30)
  tab = open_settled("W".repeat(size))
  round = List.filled_by(8, eighth => (F64(eighth) * 45.0, false))
  for (degrees, is_above) in round + [(0.0, true), (180.0, true)] {
    pull_up(tab, size / 2, 200.0)
    expect tab.count(css(".carried")) == 1
    point = on_rim(tab, if degrees < 180.0 { ".dish-edge" } else { ".dish" }, degrees, -3.0)
    tab.point_at(stage(), point.x, if is_above { -135.0 } else { point.y })
    wait(100ms)
    tab.pointer_up()
    expect tab.value("Your words") == "W".repeat(size)

    // The dish is still gliding after this letter when the next is taken.
    wait(100ms)
  }
}

test "a letter is lost just in front of the dish" with test_tabs {
  set_time_limit(120s)
  size = each(1, 30)
  tab = open_settled("W".repeat(size))
  pull_up(tab, 0, 200.0)
  point = on_rim(tab, ".dish-edge", 70.0, 5.0)
  tab.point_at(stage(), point.x, point.y)
  tab.pointer_up()
  expect_words(tab, "W".repeat(size - 1))
}

test "a p from Happy goes to either end of the second tier, and one Undo takes it back"
    with test_tabs {
  set_time_limit(120s)
  (side, text, tiers) = each(
    (1.0, "Hapy birthday,p Josephine!", "Hapy/birthday,p/Josephine!"),
    (-1.0, "Hapy pbirthday, Josephine!", "Hapy/pbirthday,/Josephine!"),
  )
  tab = open_settled(birthday, phone)
  pull_up(tab, 2, 200.0)
  set_down(tab, end_of_dish(tab, 1, side))
  expect_words(tab, text)
  wait(3s)
  expect drawn_tiers(tab) == tiers
  tab.click("Undo")
  expect_words(tab, birthday)
  expect tab.is_disabled("Undo")
}

test "a lone a that's set down at the end of its tier keeps the space before it" with test_tabs {
  set_time_limit(120s)
  tab = open_settled("Have a wonderful day", phone)
  expect drawn_tiers(tab) == "Havea/wonderful/day"
  pull_up(tab, 5, 200.0)
  expect_words(tab, "Have  wonderful day")
  set_down(tab, end_of_dish(tab, 0, 1.0))
  expect_words(tab, "Have a wonderful day")
}
