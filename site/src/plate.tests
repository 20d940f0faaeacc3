import ./helpers/samples {
  accented, every_shape, every_symbol, expect_in_reading_order, gap_after, origins, run,
  seen_from_right, settled,
}

test "new letters start above the plate, and come to rest in reading order" {
  set_time_limit(120s)
  for symbols in symbols_of(every_symbol).chunks(max_letters) {
    var plate = Plate(symbols.join(""))
    expect plate.row.letters.all(
      letter => letter.body.origin.y <= plate.seating.seat_of(letter).floor - 240.0
    )
    run(edit plate, 10.0)
    expect plate.is_still()
    expect_in_reading_order(plate, 1.0)
  }
}

test "a letter leans on its neighbor, and leans further without it" {
  (propped, alone) = (settled("7H"), settled("7"))
  expect -3.0 < gap_after(propped, 0) < 0.0
  expect origins(alone)[0] - alone.seating.lines[0].left
    > origins(propped)[0] - propped.seating.lines[0].left + 3.0
}

test "neighbors that graze each other don't flutter for ever" {
  set_time_limit(120s)
  expect settled(each("yč39", "Oå🎂 G6?=9Iå", "ZEL ñvVHT", "ñsfrozen!V34…z1 air")).is_still()
}

test "a symbol with more accents than it can carry comes to rest" {
  expect settled(each("7\u{303}", "S\u{303}\u{303}")).is_still()
}

test "an accented T with nothing to lean on doesn't keel over" {
  plate = settled(each("T\u{303}", "Ť"))
  expect plate.is_still()
  expect plate.row.letters[0].body.beads.all(bead => bead.bend.length() < thickness)
}

test "every shape, with any accents, comes to rest on its own springs whichever way it leans" {
  set_time_limit(5m)
  for base in symbols_of(every_shape) {
    for symbol in accented(base) + [base] {
      // A row's first letter leans as far right as any, and its fifth about as far left.
      var plate = Plate("{symbol}   {symbol}")
      for _ in 0..15 {
        if not plate.is_still() { run(edit plate, 1.0) }
      }

      beads = plate.row.letters.flat_map(letter => letter.body.beads)
      expect plate.is_still() and beads.all(bead => bead.bend.length() < thickness)
    }
  }
}

test "a jiggle moves every letter, and dies away" {
  var plate = settled("jam")
  plate.jiggle()
  run(edit plate, 0.1)
  expect plate.row.letters.all(letter => letter.body.origin.y < -5.0)
  run(edit plate, 8.0)
  expect plate.is_still()
}

test "neighbors tuck in alike, whichever way the row runs" (choices: [u8; 8]) {
  shapes = symbols_of(every_shape + "    ")
  symbols = ["ж"] + choices.map(choice => shapes[Int(choice) % shapes.size]) + ["ש"]
  rightward = Plate(symbols.join(""))
  leftward = Plate(symbols.reversed().map(symbol => seen_from_right(symbol)).join(""))
  for at, x in origins(leftward).reversed() { expect x.is_near(origins(rightward)[at], 0.001) }
}

fn bend_of_s(plate: Plate) -> F64 {
  plate.row.letters[2].body.beads.map(bead => bead.bend.length()).max() else 0.0
}

test "desert shudders shut and then sets stiff, and softens when its s comes back" {
  var plate = settled("dessert")
  plate.retype("desert")
  run(edit plate, 0.1)
  expect bend_of_s(plate) > 12.0
  run(edit plate, 3.0)
  expect bend_of_s(plate) < 3.0
  plate.retype("dessert")
  run(edit plate, 4.0)
  expect bend_of_s(plate) > 6.0
}

test "a cloud hovers while the word beside it stays down" {
  plate = settled("hot air")
  expect plate.row.letters[..3].all(letter => letter.body.origin.y >= 0.0)
  expect plate.row.letters[4..].all(letter => -60.0 < letter.body.origin.y < -30.0)
}

test "desert sheds crumbs, which lie on the plate until it's pudding again" {
  var plate = settled("dessert")
  expect plate.crumbs.all.is_empty()
  plate.retype("desert")
  run(edit plate, 6.0)
  expect plate.is_still() and plate.crumbs.all.size > 20
  expect plate.crumbs.all.all(crumb => 10.0 < crumb.position.y < 50.0)
  plate.retype("dessert")
  run(edit plate, 2.0)
  expect plate.crumbs.all.is_empty()
}

test "a sand letter that's deleted falls to pieces" {
  var plate = settled("sand")
  before = plate.crumbs.all.size
  plate.retype("and")
  expect plate.leftovers.is_empty() and plate.crumbs.all.size > before + 30
}

test "crumbs don't pile up without limit" {
  var plate = settled("desert sand")
  for _ in 0..20 {
    plate.jiggle()
    run(edit plate, 0.5)
    expect plate.crumbs.all.size <= 220
  }
}

test "a kept bracket turns with its row, and comes to rest just as one that was typed there" {
  set_time_limit(120s)
  (from, to) = each(("H", "ש"), ("ש", "H"))
  rest = " (o) <T> )( >< T) (T [«"
  var plate = Plate("{from}{rest}")
  run(edit plate, each(0.1, 8.0))
  before = copy plate.row.letters
  plate.retype("{to}{rest}")
  expect plate.row.letters[1..] == before[1..]
  run(edit plate, 15.0)
  expect plate.is_still()

  fresh = settled("{to}{rest}")
  shift = plate.seating.lines[0].left - fresh.seating.lines[0].left
  for at in 2..before.size {
    wanted = fresh.row.letters[at].body.positions()
    for bead, place in plate.row.letters[at].body.positions() {
      expect (place - Vector { x: shift } - wanted[bead]).length() < 2.0
    }
  }
}
