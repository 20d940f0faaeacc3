test "a frame that has the same time as the last takes no steps" {
  var pace = Pace(0.0)
  for now in [16.0, 41.0, 50.0] { _ = pace.steps_until(now) }
  expect pace.steps_until(50.0) == 0
}
