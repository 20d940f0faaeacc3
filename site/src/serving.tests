// Gestures on a stand of several tiers, without a browser.
import ./glyph { symbols_of }
import ./helpers/samples { dishes_under }
import ./helpers/tabletop_steps { drag_to, is_carrying, let_go_at, out, served, take_hold, top_of }
import ./springs { steps_per_second }
import ./vector { Vector }

test "at either end of a tier, a letter stays on that side of the break's spaces" {
  (text, at, tier, side, wanted) = each(
    ("Happy   birthday, Jo Ann", 2, 0, 1.0, "Hapyp   birthday, Jo Ann"),
    ("Happy   birthday, Jo Ann", 2, 1, -1.0, "Hapy   pbirthday, Jo Ann"),
    ("Happy   birthday, Jo Ann", 2, 2, 1.0, "Hapy   birthday, Jo Annp"),
    ("Have a wonderful day", 5, 0, 1.0, "Have a wonderful day"),
    ("Wonderfully a big masterpiece", 12, 1, -1.0, "Wonderfully a big masterpiece"),
    ("{"a".repeat(20)}bc", 21, 0, 1.0, "{"a".repeat(20)}cb"),
    ("יום הולדת שמח שרה", 1, 1, 1.0, "ים הולדת ושמח שרה"),
    ("Hi ", 0, 0, 1.0, "i H"),
  )
  var scene = served(text, :narrow)
  dish = dishes_under(scene.plate)[tier]
  take_hold(edit scene, top_of(scene, at), out)
  expect is_carrying(scene)
  let_go_at(edit scene, Vector { x: dish.middle + side * (dish.reach - 5.0), y: dish.floor - 40.0 })
  expect scene.plate.row.text() == wanted
}

test "each tier takes a letter that's on it or low over it, and anywhere else loses it" {
  set_time_limit(120s)
  var held = served("Happy birthday, Josephine!", :narrow)
  dishes = dishes_under(held.plate)[..3].map(dish => dish)

  // An a is too short to widen the reach of its own tier.
  take_hold(edit held, top_of(held, 12), out)
  expect is_carrying(held)
  for x in List.filled_by(31, step => dishes[0].middle + F64(step - 15) * 41.0) {
    for y in List.filled_by(100, step => F64(step) * 10.0 - 204.5) {
      var taker: Int? = none
      for tier, dish in dishes {
        (line, across) = (held.plate.seating.lines[tier], (x - dish.middle) / dish.reach)
        front = dish.floor + 27.0 + dish.depth * (1.0 - across * across).sqrt()
        is_by_line = line.left - 150.0 < x < line.right + 150.0 and y < dish.floor + 70.0
        if y > dish.floor - 140.0 and (is_by_line or (across.abs() < 1.0 and y < front)) {
          taker = tier
        }
      }

      var scene = copy held
      let_go_at(edit scene, Vector { x, y })
      words = scene.plate.row.text().split(' ').list()
      expect words.size == 3
      for tier, size in [5, 8, 10] {
        expect words[tier].size == size + if taker == tier { 1 } else { 0 }
      }
    }
  }
}

test "only the tier that would take a letter parts for it" {
  var scene = served("Happy birthday, Josephine!", :narrow)
  middle = dishes_under(scene.plate)[0].middle
  take_hold(edit scene, top_of(scene, 0), out)
  expect is_carrying(scene)
  scene.apply(:frame(4 * steps_per_second))
  before = scene.plate.row.letters.map(letter => letter.body.origin.x)
  tier = each(0..3)
  drag_to(edit scene, Vector { x: middle, y: F64(tier) * 305.0 - 60.0 })
  scene.apply(:frame(4 * steps_per_second))
  for at, letter in scene.plate.row.letters {
    if letter.symbol == " " { continue }

    // An H is 70 wide, and its stroke adds 27.
    half = if scene.plate.tiers.places[at].tier == tier { 48.5 } else { 0.0 }
    expect (letter.body.origin.x - before[at]).abs().is_near(half, 5.0)
  }
}

test "where two tiers could take a letter the nearer does, unless it was taken from there" {
  var scene = served("Wonderfully Åsa", :narrow)
  start = top_of(scene, 12) - Vector { y: 45.0 }
  expect dishes_under(scene.plate)[0].has(start)
  take_hold(edit scene, start, out)
  (offset, upper) = each((Vector {}, 11), (Vector { x: 40.0 }, 12), (Vector { y: 50.0 }, 11))
  let_go_at(edit scene, start + offset)
  expect symbols_of(scene.plate.row.text()).find(" ") == upper
    and scene.plate.row.letters.size == 15
}

test "on a stand, any letter that's let go where it was taken from changes nothing" {
  set_time_limit(120s)
  start = served(each("I Wam a Wonderful Ǻ LIGHT W i", "אב גדהוזחטיכלמנ ס W עפ צקרשת"), :narrow)
  for letter in start.plate.row.letters {
    for point in letter.body.positions() {
      var scene = copy start
      take_hold(edit scene, point, out)
      let_go_at(edit scene, point)
      expect scene.plate.row.letters == start.plate.row.letters
      expect scene.plate.tiers == start.plate.tiers
    }
  }
}

test "a letter on any tier can be poked, stretched and jiggled, and recovers" {
  var scene = served("Happy birthday, Josephine!", :narrow)
  at = each(0, 6, 16)
  top = top_of(scene, at)
  for (pull, steps) in [(0.0, 20), (100.0, 0)] {
    take_hold(edit scene, top, Vector { y: -pull })
    scene.apply(:frame(steps_per_second))
    expect top_of(scene, at).y.is_near(top.y - pull, 2.0)
    scene.apply(:let_go)
    scene.apply(:frame(steps))
    if pull == 0.0 { expect top_of(scene, at).y > top.y + 5.0 }
    scene.apply(:frame(4 * steps_per_second))
    expect (top_of(scene, at) - top).length() < 2.0
  }

  scene.apply(:jiggle)
  scene.apply(:frame(24))
  expect top_of(scene, at).y < top.y - 5.0
}
