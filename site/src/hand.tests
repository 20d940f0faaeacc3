import ./helpers/tabletop_steps { drag_to, served, take_hold, top_of }
import ./springs { steps_per_second }

test "in a right-to-left row, a letter shoves its neighbor, and the row parts under a carried one" {
  var scene = served("שלום")
  before = scene.plate.row.letters[2].body.origin.x
  take_hold(edit scene, top_of(scene, 1), Vector { x: -120.0 })
  scene.apply(:frame(steps_per_second))
  expect scene.plate.row.letters[2].body.origin.x < before - 5.0

  drag_to(edit scene, Vector { y: -300.0 })
  scene.apply(:frame(3 * steps_per_second))
  (vav, mem) = (scene.plate.row.letters[1].body.origin.x, scene.plate.row.letters[2].body.origin.x)
  drag_to(edit scene, Vector { x: (vav + mem) / 2.0, y: -80.0 })
  scene.apply(:frame(3 * steps_per_second))

  // A dollop is 84 wide, and its stroke adds 27.
  gap = scene.plate.row.letters[1].body.origin.x
    - scene.plate.row.letters[2].body.origin.x
    - (vav - mem)
  expect gap.is_near(111.0, 5.0)
}
