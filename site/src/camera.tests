import ./samples { run, settled }

test "the dish stays under two letters that are left far apart" {
  var plate = settled("Happy birthday, dear Grandma!"), camera = Camera.framing(plate)
  plate.retype("H!")
  for _ in 0..40 {
    run(edit plate, 0.1)
    camera.glide_toward(Camera.framing(plate), 0.1)
    expect plate.row.letters.all(
      letter => letter.body.origin.x.is_near(camera.middle, camera.reach)
    )
  }

  expect camera.reach < 300.0
}

test "a pixel is found in the view box, whichever way the picture has room to spare" {
  camera = Camera { middle: 100.0, reach: 382.0 }
  expect camera.view_box() == "-300 -265 800 400"
  corner = Vector { x: -300.0, y: -265.0 }
  expect camera.point_under(Vector { x: 100.0 }, Vector { x: 1000.0, y: 400.0 }) == corner
  expect camera.point_under(Vector { y: 200.0 }, Vector { x: 400.0, y: 600.0 }) == corner
}
