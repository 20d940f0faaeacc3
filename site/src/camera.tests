import ./glyph { Glyph, symbols_of }
import ./helpers/samples { accented, every_shape, run, settled }

test "the dish stays under two letters that are left far apart" {
  var plate = settled("Happy birthday, dear Grandma!"), camera = Camera.framing(plate)
  plate.retype("H!")
  for _ in 0..40 {
    run(edit plate, 0.1)
    camera.glide_toward(Camera.framing(plate), 0.1)
    expect plate.row.letters.all(
      letter => letter.body.origin.x.is_near(camera.base().middle, camera.base().reach)
    )
  }

  expect camera.base().reach < 300.0
}

test "a pixel is found in the view box, whichever way the picture has room to spare" {
  dish = DishShape { middle: 100.0, reach: 382.0, depth: 70.0 }
  camera = Camera { dishes: List.filled(5, dish), top: -265.0, bottom: 135.0 }
  expect camera.view_box() == "-300 -265 800 400"
  corner = Vector { x: -300.0, y: -265.0 }
  expect camera.point_under(Vector { x: 100.0 }, Vector { x: 1000.0, y: 400.0 }) == corner
  expect camera.point_under(Vector { y: 200.0 }, Vector { x: 400.0, y: 600.0 }) == corner
}

// Every stroke is in the picture, over its own dish and clear of the dish above.
fn expect_clear_view(plate: Plate) {
  camera = Camera.framing(plate)
  for at, letter in plate.row.letters {
    tier = plate.tiers.places[at].tier
    for bead in letter.body.positions() {
      // A cloud's stroke is the widest.
      top = bead.y - if letter.body.material == :cloud { 16.5 } else { 14.5 }
      expect camera.top < top and camera.dishes[tier].is_under(Vector { ..bead, y: -1000.0 })
      expect tier == 0 or top > camera.dishes[tier - 1].floor + 27.0 + camera.dishes[tier - 1].depth
    }
  }
}

test "the tallest form of each shape, and a floating cloud, clear the dish above and the frame" {
  set_time_limit(5m)
  tallest = symbols_of(every_shape).map(base => {
    (accented(base) + [base]).min_by(symbol => Glyph(symbol).top()) else panic("there's no form")
  })

  for symbol in tallest + ["Å", "LIGHT", "cloud"] {
    var plate = Plate("{symbol}{" ".repeat(12)}{symbol}", :narrow)
    run(edit plate, 4.0)
    expect plate.tiers.floors.size == 2
    expect_clear_view(plate)
  }
}

test "each dish is wider than the one above, and a lone letter gets the smallest dish and frame" {
  dishes = Camera.framing(settled("WWWWWWWWWWWW i Wonderfully", :narrow)).dishes
  expect dishes[0].reach < dishes[1].reach and dishes[1].reach < dishes[2].reach
  expect dishes[3] == dishes[2] and dishes[4] == dishes[2]
  lone = Camera.framing(settled("i", :narrow))
  expect lone.base().reach.is_near(273.2, 0.01) and lone.base().depth.is_near(65.56, 0.01)
  expect lone.top == -265.0 and lone.bottom == 135.0
}

test "a camera that waits for the hand still brings a dish to a new tier" {
  var plate = settled("Hello there,", :narrow), camera = Camera.framing(plate)
  before = camera.view_box()
  plate.retype("Hello there, J")
  for _ in 0..30 {
    camera.glide_toward(camera.waiting_for(Camera.framing(plate)), 0.1)
  }

  expect camera.view_box() == before and camera.dishes[1].floor == 305.0
}
