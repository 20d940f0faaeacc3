import ./helpers/samples { dishes_under }
import ./helpers/tabletop_steps {
  drag_to, is_carrying, let_go_at, served, take_hold, top_of, type_text,
}
import ./springs { steps_per_second }

test "a gentle pull stretches a letter while its feet stick, and it springs back" {
  var scene = served("jam")
  top = top_of(scene, 1)
  take_hold(edit scene, top, Vector { y: -140.0 })
  scene.apply(:frame(steps_per_second))
  expect top_of(scene, 1).y.is_near(top.y - 140.0, 1.0)
  expect scene.plate.row.letters[1].body.positions().any(bead => bead.y > -1.0)
  scene.apply(:let_go)
  scene.apply(:frame(3 * steps_per_second))
  expect scene.plate.row.text() == "jam" and top_of(scene, 1).y.is_near(top.y, 1.0)
}

test "a released letter recovers frame by frame, while another is being pulled" {
  var scene = served("🎂 to you")
  before = scene.plate.row.letters[0].body.positions()
  take_hold(edit scene, top_of(scene, 0), Vector { y: -140.0 })
  scene.apply(:frame(steps_per_second))
  expect top_of(scene, 0).y < -200.0
  scene.apply(:let_go)
  take_hold(edit scene, top_of(scene, 7), Vector { y: -140.0 })
  steps = each(1, 4, 12)
  for _ in 0..2 * steps_per_second / steps { scene.apply(:frame(steps)) }
  expect top_of(scene, 7).y < -200.0
  for bead, position in scene.plate.row.letters[0].body.positions() {
    expect (position - before[bead]).length() < 2.0
  }
}

test "a long pull plucks the very letter that's held, and not its twin" {
  at = each(2, 3)
  var scene = served("dessert")
  before = copy scene.plate.row.letters
  take_hold(edit scene, top_of(scene, at), Vector { y: -160.0 })
  expect scene.plate.row.letters == before[..at] + before[at + 1..]
  scene.apply(:let_go)
  expect scene.plate.leftovers.map(letter => letter.id) == [before[at].id]
}

test "pulling a letter sideways shoves its neighbor" {
  var scene = served("HH")
  before = scene.plate.row.letters[1].body.origin.x
  take_hold(edit scene, top_of(scene, 0), Vector { x: 120.0 })
  scene.apply(:frame(steps_per_second))
  expect scene.plate.row.letters[1].body.origin.x > before + 5.0
}

test "a grab at thin air holds nothing" {
  var scene = served("jam")
  take_hold(edit scene, Vector { y: -250.0 })
  expect scene.hand is :empty
}

test "a pull follows its letter through an edit, and takes no other if that's deleted" {
  (typed, left) = each(("a jam", "a jm"), ("jim", "jim"))
  var scene = served("jam")
  take_hold(edit scene, top_of(scene, 1))
  type_text(edit scene, typed)
  scene.apply(:frame(10))
  let_go_at(edit scene, Vector { y: -300.0 })
  expect scene.plate.row.text() == left
}

test "the row parts under a carried letter, which goes in where it's let go" {
  var scene = served("bread")
  take_hold(edit scene, top_of(scene, 1))
  drag_to(edit scene, Vector { y: -300.0 })
  scene.apply(:frame(3 * steps_per_second))
  (a, d) = (scene.plate.row.letters[2].body.origin.x, scene.plate.row.letters[3].body.origin.x)
  drag_to(edit scene, Vector { x: (a + d) / 2.0, y: -80.0 })
  scene.apply(:frame(3 * steps_per_second))

  // An r is 44 wide, and its stroke adds 27.
  gap = scene.plate.row.letters[3].body.origin.x
    - scene.plate.row.letters[2].body.origin.x
    - (d - a)
  expect gap.is_near(71.0, 5.0) and scene.plate.row.text() == "bead"
  scene.apply(:let_go)
  expect scene.plate.row.text() == "beard" and scene.plate.leftovers.is_empty()
}

test "a carried letter follows the hand, and is lost if it's let go clear of the row on any side" {
  (x, y) = each((0.0, -200.0), (0.0, 120.0), (-400.0, -40.0), (400.0, -40.0))
  var scene = served("jam")
  take_hold(edit scene, top_of(scene, 1))
  drag_to(edit scene, Vector { y: -300.0 })
  drag_to(edit scene, Vector { x, y })
  scene.apply(:frame(steps_per_second))
  :carrying(letter, pull, _) = scene.hand else panic("the letter didn't come out")
  expect (letter.body.position(pull.grip.bead) - Vector { x, y }).length() < 1.0
  scene.apply(:let_go)
  expect scene.plate.row.text() == "jm"
}

test "a letter goes to the nearest opening from the dish, above it or near the row, and nowhere else" {
  set_time_limit(120s)
  (text, at) = each(("i", 0), ("Émile", 0), ("WWWhello", 1), ("Happy birthday, dear Grandma!!", 29))
  var scene = served(text)
  take_hold(edit scene, top_of(scene, at))
  (dish, start) = (dishes_under(scene.plate)[0], top_of(scene, at))
  id = scene.plate.row.letters[at].id
  drag_to(edit scene, start + Vector { y: -200.0 })
  ceiling = min(-140.0, start.y - 27.0)
  left = min(scene.plate.seating.lines[0].left - 150.0, start.x - 27.0)
  right = max(scene.plate.seating.lines[0].right + 150.0, start.x + 27.0)
  for column in -40..=40 {
    across = F64(column) / 32.5
    x = dish.middle + across * dish.reach
    for y in List.filled_by(80, step => F64(step) * 6.0 - 260.5) {
      var dropped = copy scene
      let_go_at(edit dropped, Vector { x, y })
      is_by_dish = across.abs() < 1.0 and y < 27.0 + dish.depth * (1.0 - across * across).sqrt()
      is_by_row = left < x < right and y < 70.0
      place = dropped.plate.row.index_of(id)
      expect (place is not none) == (y > ceiling and (is_by_dish or is_by_row))
      for other, letter in scene.plate.row.letters {
        if place is some(to) {
          expect (other < to) == (scene.plate.seating.seat_of(letter).x < x)
        }
      }
    }
  }
}

test "a tall or floating letter that's held by its top can be put back where it stood" {
  text = each("light", "Émile")
  var scene = served(text)
  top = top_of(scene, 0)
  take_hold(edit scene, top, Vector { y: -200.0 })
  expect is_carrying(scene)
  drag_to(edit scene, top)
  scene.apply(:frame(steps_per_second))
  scene.apply(:let_go)
  expect scene.plate.row.text() == text
}

test "a press that barely moves is a poke, and the end of a stretch isn't" {
  (distance, is_poke) = each((3.0, true), (30.0, false))
  var scene = served("jam")
  before = copy scene.plate.row.letters
  take_hold(edit scene, top_of(scene, 1), Vector { y: -distance })
  scene.apply(:let_go)
  for at, letter in scene.plate.row.letters {
    expect (letter != before[at]) == (is_poke and at == 1)
  }
}

test "a letter can't go back onto a plate that has filled up meanwhile" {
  var scene = served("jam")
  take_hold(edit scene, top_of(scene, 0))
  drag_to(edit scene, Vector { y: -300.0 })
  type_text(edit scene, "o".repeat(60))
  let_go_at(edit scene, Vector { y: -40.0 })
  expect scene.plate.row.text() == "o".repeat(60)
}

test "in a right-to-left row, a letter shoves its neighbor, and the row parts under a carried one" {
  var scene = served("שלום")
  before = scene.plate.row.letters[2].body.origin.x
  take_hold(edit scene, top_of(scene, 1), Vector { x: -120.0 })
  scene.apply(:frame(steps_per_second))
  expect scene.plate.row.letters[2].body.origin.x < before - 5.0

  drag_to(edit scene, Vector { y: -300.0 })
  scene.apply(:frame(3 * steps_per_second))
  (vav, mem) = (scene.plate.row.letters[1].body.origin.x, scene.plate.row.letters[2].body.origin.x)
  drag_to(edit scene, Vector { x: (vav + mem) / 2.0, y: -80.0 })
  scene.apply(:frame(3 * steps_per_second))

  // A dollop is 84 wide, and its stroke adds 27.
  gap = scene.plate.row.letters[1].body.origin.x
    - scene.plate.row.letters[2].body.origin.x
    - (vav - mem)
  expect gap.is_near(111.0, 5.0)
}
