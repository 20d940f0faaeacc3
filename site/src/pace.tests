test "a frame that has the same time as the last takes no steps" {
  var pace = Pace(0.0)
  for now in [16.0, 41.0, 50.0] { _ = pace.steps_until(now) }
  expect pace.steps_until(50.0) == 0
}

type Gap = Int where 0 <= it <= 50

test "uneven frames keep within a step of the clock" (gaps: List<Gap>) {
  var pace = Pace(0.0), now = 0, steps = 0
  for gap in gaps {
    now += gap
    steps += pace.steps_until(F64(now))
    expect 0 <= now * 240 - steps * 1000 <= 1000
  }
}
