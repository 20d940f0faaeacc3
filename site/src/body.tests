import ./glyph { symbols_of }
import ./helpers/samples { accented, dough_letters, every_shape }

fn molded(symbol: Str, material: Material) -> Body {
  Body { ..Body(Glyph(symbol), Vector {}), material, feel: feel_of(material) }
}

fn run(edit body: Body, seconds: F64, grip: Grip? = none) {
  seat = Seat { x: 0.0, material: body.material }
  for _ in 0..(seconds / step_seconds).to_int_clamped() { body.step(seat, grip) }
}

fn settled(symbol: Str, material: Material = :pudding) -> Body {
  var body = molded(symbol, material)
  run(edit body, 5.0)
  body
}

fn worst_bend(body: Body) -> F64 { body.beads.map(bead => bead.bend.length()).max() else 0.0 }

// How far the bead that the typeface puts at this place has sunk.
fn sag(body: Body, x: F64, height: F64) -> F64 {
  bead = body.glyph.beads.find(Vector { x, y: -height }) else panic("there's no such bead")
  body.position(bead).y + height
}

test "a dropped letter lands in its seat, and comes to rest on the plate" {
  var body = Body(Glyph("H"), Vector { x: 80.0, y: -300.0 })
  run(edit body, 6.0)
  expect body.is_still() and body.origin.x.abs() < 0.5
  expect body.positions().map(position => position.y.round()).max() == 0.0
}

test "letters sag according to their shapes" {
  (f, h, s) = (settled("F"), settled("H"), settled("S"))

  // An F's arm droops below its stem, and a coiled S sinks further than an H on its two legs.
  expect sag(f, 30.0, 120.0) > sag(f, -30.0, 120.0) + 3.0
  expect sag(s, 6.5, 120.0) > 3.0 * sag(h, 35.0, 120.0)
}

// How far any bead is from where it would be if the letter had never been touched.
fn distance_from_settled(body: Body, symbol: Str) -> F64 {
  var worst = 0.0
  for bead, position in settled(symbol, body.material).positions() {
    worst = max(worst, (body.position(bead) - position).length())
  }

  worst
}

test "every letter returns to its own shape after a hard pull in any direction" {
  set_time_limit(120s)
  material = Material.all[each(0..Material.all.size)]
  for symbol in symbols_of(every_shape) {
    for (x, y) in [(0.0, -400.0), (300.0, -20.0), (-300.0, -150.0), (10.0, 200.0)] {
      var body = molded(symbol, material)
      top = body.glyph.beads.find_where(bead => bead.y == body.glyph.top()) else panic("no top")
      run(edit body, 0.5, grip: Grip { bead: top, target: Vector { x, y } })
      if body.beads.size > 3 { expect worst_bend(body) > thickness }
      run(edit body, 5.0)
      expect distance_from_settled(body, symbol) < 2.0
      expect worst_bend(body) < 20.0
    }
  }
}

// Pudding is the only material, since no special word has an accent.
test "every accented letter stands up again when it's pulled over by its accent" {
  set_time_limit(120s)
  bases = symbols_of(every_shape).chunks(20).list().map(chunk => chunk.join(""))
  for symbol in symbols_of(each(bases)).flat_map(base => accented(base)) {
    var body = molded(symbol, :pudding)
    run(edit body, 0.5, grip: Grip { bead: body.beads.size - 1, target: Vector { x: 300.0 } })
    run(edit body, 5.0)
    expect distance_from_settled(body, symbol) < 2.0

    // It's the springs that hold it up, and not the leash.
    expect worst_bend(body) < thickness
  }
}

test "a letter that's yanked about by any of its beads untangles itself" (
  choice: u8,
  material: Material,
  pulls: [(u8, i8, i8); 4],
) {
  set_time_limit(120s)
  symbols = symbols_of(every_shape)
  symbol = symbols[Int(choice) % symbols.size]
  var body = molded(symbol, material)
  for (bead, x, y) in pulls {
    target = Vector { x: F64(x), y: F64(y) } * 4.0
    run(edit body, 0.2, grip: Grip { bead: Int(bead) % body.beads.size, target })
  }

  run(edit body, 5.0)
  expect distance_from_settled(body, symbol) < 2.0
}

test "a letter that's put down upside down rights itself" {
  for symbol in symbols_of(every_shape) {
    var body = Body(Glyph(symbol), Vector { y: -150.0 })
    for edit bead in body.beads { bead.bend = bead.mold * -2.0 }
    run(edit body, 5.0)
    expect distance_from_settled(body, symbol) < 2.0
  }
}

test "a comma that's pulled through itself doesn't stay inside out" {
  var body = Body(Glyph(","), Vector {})
  run(edit body, 0.2, grip: Grip { bead: 2, target: Vector { x: 172.0 } })
  run(edit body, 0.2, grip: Grip { bead: 0, target: Vector { x: 12.0 } })
  run(edit body, 5.0)
  expect distance_from_settled(body, ",") < 2.0
}

test "an ice letter that's flung aside slides home, even on one foot" {
  var body = molded("0", :ice)
  run(edit body, 0.2, grip: Grip { bead: 5, target: Vector { x: 600.0 } })
  run(edit body, 4.0)
  expect distance_from_settled(body, "0") < 2.0
}

test "dough that's kneaded to its limit comes to rest on its marks, without needing its leash" {
  set_time_limit(120s)
  plain = settled(each(symbols_of(dough_letters)), :dough)
  for held in 0..plain.beads.size {
    for (x, y) in [(1.0, 1.0), (1.0, -1.0), (-1.0, 1.0), (-1.0, -1.0)] {
      // Every other bead is first kneaded the opposite way.
      pull = Vector { x, y } * 600.0
      var seat = Seat { x: 0.0, material: :dough }, body = copy plain
      for bead in 0..plain.beads.size {
        seat.kneading = seat.kneading.after_pull(plain.glyph, bead, -pull)
      }

      seat.kneading = seat.kneading.after_pull(plain.glyph, held, pull)
      for _ in 0..3 * steps_per_second { body.step(seat, none) }
      expect body.is_still()
        and body.beads.all(bead => max(bead.bend.x.abs(), bead.bend.y.abs()) < 25.0)
      for bead, mark in seat.kneading.marks {
        expect (body.position(bead) - plain.position(bead) - mark).length() < 0.1
      }
    }
  }
}
