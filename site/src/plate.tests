import ./helpers/samples { every_shape, origins, run, seen_from_right, settled }

test "neighbors tuck in alike, whichever way the row runs" (choices: [u8; 8]) {
  shapes = symbols_of(every_shape + "    ")
  symbols = ["ж"] + choices.map(choice => shapes[Int(choice) % shapes.size]) + ["ש"]
  rightward = Plate(symbols.join(""))
  leftward = Plate(symbols.reversed().map(symbol => seen_from_right(symbol)).join(""))
  for at, x in origins(leftward).reversed() { expect x.is_near(origins(rightward)[at], 0.001) }
}

test "a kept bracket turns with its row, and comes to rest just as one that was typed there" {
  set_time_limit(120s)
  (from, to) = each(("H", "ש"), ("ש", "H"))
  rest = " (o) <T> )( >< T) (T [«"
  var plate = Plate("{from}{rest}")
  run(edit plate, each(0.1, 8.0))
  before = copy plate.row.letters
  plate.retype("{to}{rest}")
  expect plate.row.letters[1..] == before[1..]
  run(edit plate, 15.0)
  expect plate.is_still()

  fresh = settled("{to}{rest}")
  shift = plate.seating.lines[0].left - fresh.seating.lines[0].left
  for at in 2..before.size {
    wanted = fresh.row.letters[at].body.positions()
    for bead, place in plate.row.letters[at].body.positions() {
      expect (place - Vector { x: shift } - wanted[bead]).length() < 2.0
    }
  }
}
