import ./glyph { symbols_of }
import ./helpers/samples { dough_letters }

fn marks_after(symbol: Str, place: Vector, pulls: [Vector]) -> List<Vector> {
  mold = Glyph(symbol)
  held = mold.beads.find(place) else panic("there's no such bead")
  var shape = Kneading()
  for pull in pulls { shape = shape.after_pull(mold, held, pull) }
  shape.marks
}

const up = Vector { y: -100.0 }

test "a pull on top of a d draws out its stem by a tenth, and leaves the bowl alone" {
  marks = marks_after("d", Vector { x: 29.5, y: -120.0 }, [up])
  expect marks[0] == Vector { y: -10.0 } and -10.0 < marks[1].y < 0.0
  expect marks[2..].all(mark => mark.length() < 1e-9)
}

test "pulls add up in any direction, as far as a stroke's thickness" {
  top = Vector { x: -28.0, y: -120.0 }
  expect marks_after("h", top, [up, up, Vector { x: -50.0 }])[0] == Vector { x: -5.0, y: -20.0 }
  expect marks_after("h", top, [up, -up])[0] == Vector {}
  expect marks_after("h", top, [up; 9])[0] == Vector { y: -27.0 }
  expect marks_after("h", top, List.filled(9, up) + [-up])[0] == Vector { y: -17.0 }
}

test "an o that's pulled by its one foot stays on the plate, and gets shorter or taller" {
  way = each(1.0, -1.0)
  marks = marks_after("o", Vector {}, [up * way])
  expect marks[4] == Vector {} and marks[0] == Vector { y: 10.0 * way }
}

test "any first pull leaves about a tenth of itself, unless it's on or by a letter's only feet" {
  for symbol in symbols_of(dough_letters) {
    mold = Glyph(symbol)
    for held, place in mold.beads {
      for eighth in 0..8 {
        angle = F64(eighth) * 45.0
        pull = Vector { x: angle.to_radians().cos(), y: angle.to_radians().sin() } * 100.0
        shape = Kneading().after_pull(mold, held, pull)
        expect shape.marks[held].x.is_near(pull.x / 10.0, 0.01)
        if mold.beads.any(foot => foot.y >= 0.0 and (foot - place).length() >= 40.0) {
          expect shape.marks[held].y.is_near(pull.y / 10.0, 0.01)
        }
      }
    }
  }
}

test "however it's kneaded, a letter keeps its gaps and its footing, and never goes against a pull" (
  choice: u8,
  pulls: [(u8, i8, i8); 40],
) {
  symbols = symbols_of(dough_letters)
  mold = Glyph(symbols[Int(choice) % symbols.size])
  var shape = Kneading()
  for (bead, x, y) in pulls {
    (held, pull) = (Int(bead) % mold.beads.size, Vector { x: F64(x), y: F64(y) })
    before = copy shape.marks.get(held) else Vector {}
    shape = shape.after_pull(mold, held, pull)
    moved = shape.marks[held] - before
    expect moved.x * pull.x > -1e-6 and moved.y * pull.y > -1e-6
    expect moved.length() < pull.length() / 10.0 + 1e-6

    var lifts = List<F64>()
    for a, first in mold.beads {
      if first.y >= 0.0 { lifts.push(shape.marks[a].y) }
      for b, second in mold.beads[..a] {
        share =
          (first + shape.marks[a] - second - shape.marks[b]).length() / (first - second).length()
        expect 0.64 < share < 1.36
      }
    }

    expect lifts.any(lift => lift > -1e-6) and lifts.any(lift => lift < 1e-6)
  }
}
