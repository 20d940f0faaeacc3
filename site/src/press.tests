fn at_pixel(x: F64, y: F64, units_per_pixel: F64) -> Pointer {
  Pointer { pixel: Vector { x, y }, point: Vector { x: -7.0 }, units_per_pixel }
}

test "a pull is the pointer's travel, with each move at the size that the picture then had" {
  var press = Press(at_pixel(100.0, 50.0, 2.0)).after_move(at_pixel(108.0, 50.0, 2.0))
  expect not press.is_followed()
  for (pointer, goal) in [
    (at_pixel(110.0, 50.0, 2.0), Vector { x: 13.0 }),
    (at_pixel(110.0, 50.0, 5.0), Vector { x: 13.0 }),
    (at_pixel(104.0, 51.0, 5.0), Vector { x: -17.0, y: 5.0 }),
  ] {
    press = press.after_move(pointer)
    expect press.is_followed() and press.goal == goal
  }
}

test "a press is a poke until it has passed both 8 pixels and 8 units, even if it then comes back" {
  (pixels, size, is_followed, is_poke) = each(
    (8.0, 4.0, false, true),
    (9.0, 4.0, true, false),
    (8.0, 0.5, false, true),
    (16.0, 0.5, true, true),
    (17.0, 0.5, true, false),
  )
  var press = Press(at_pixel(0.0, 0.0, size))
  for x in [pixels, 0.0] {
    press = press.after_move(at_pixel(x, 0.0, size))
    expect press.is_followed() == is_followed and press.is_poke() == is_poke
  }
}
