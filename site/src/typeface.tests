import unicode
import ./glyph { Glyph, symbols_of }
import ./helpers/samples { accented, settled }
import ./vector { Vector }

const alphabet = "abcdefghijklmnopqrstuvwxyzABCDEFGHIJKLMNOPQRSTUVWXYZ"

fn every_accented_letter() -> List<Text> { symbols_of(alphabet).flat_map(base => accented(base)) }

fn distance_to(point: Vector, beads: [Vector]) -> F64 {
  beads.map(bead => (bead - point).length()).min() else panic("there are no beads")
}

// How far one form of a letter sticks out from another, with their first beads put together.
fn overhang(symbol: Str, other: Str) -> F64 {
  (beads, others) = (Glyph(symbol).beads, Glyph(other).beads)
  beads.map(bead => distance_to(bead - beads[0] + others[0], others)).max()
    else panic("there are no beads")
}

// A dot that's put on an i or a j takes the place of its own, so it makes no difference by itself.
fn as_read(symbol: Str) -> Text {
  parts = unicode.nfd(symbol)
  is_own_dot = parts.replace("\u{327}", "") is "i\u{307}" | "j\u{307}"
  if is_own_dot { parts.replace("\u{307}", "") } else { parts }
}

test "no two ways to accent a letter look alike" {
  set_time_limit(120s)
  for base in symbols_of(alphabet) {
    forms = accented(base) + [base]
    for at, one in forms {
      for other in forms[..at].filter(it => as_read(it) != as_read(one)) {
        expect max(overhang(one, other), overhang(other, one)) > 10.0
      }
    }
  }
}

test "an accent isn't lost in its letter's strokes" {
  for base in symbols_of(alphabet) {
    for symbol in accented(base) {
      replaces_dot = base is "i" | "j" and symbol != "{base}\u{327}"
      if not replaces_dot { expect overhang(symbol, base) > 27.0 }
    }
  }
}

test "an accented letter keeps its own strokes, apart from a dot" {
  for base in symbols_of(alphabet) {
    plain = Glyph(base).beads
    body = if base is "i" | "j" { plain[..plain.size - 1] } else { plain[..] }
    for symbol in accented(base) {
      beads = Glyph(symbol).beads
      for at, bead in body {
        expect (beads[at] - beads[0] - bead + body[0]).length() < 0.001
      }
    }
  }
}

table strokes_above(mark: Char, base: Str) -> Int {
  '\u{302}' or '\u{308}' or '\u{30c}' | _   => 2
  '\u{327}'                           | "g" => 1
  '\u{327}'                           | _   => 0
  _                                   | _   => 1
}

test "a small letter has just its accents above it, and an i or a j its dot if there are none" {
  for base in symbols_of("acegijmnopqrsuvwxyz") {
    for symbol in accented(base) {
      var wanted = 0
      for mark in symbol[1..].chars { wanted += strokes_above(mark, base) }
      if wanted == 0 and base is "i" | "j" { wanted = 1 }
      mold = Glyph(symbol)
      expect mold.strokes.count(stroke => stroke.all(bead => mold.beads[bead].y < -90.0)) == wanted
    }
  }
}

test "every ring has a hole once its letter is at rest, whichever way that leans" {
  set_time_limit(120s)
  for symbol in every_accented_letter().filter(it => it.contains("\u{30a}")) {
    letters = settled("{symbol}   {symbol}").row.letters
    for letter in [letters[0], letters[4]] {
      beads = letter.body.positions()
      rings = letter.body.glyph.strokes.filter(stroke => {
        stroke.size > 1
          and stroke.first() == stroke.last()
          and stroke.all(bead => letter.body.glyph.beads[bead].y < -90.0)
      })

      expect rings.size == symbol.split_text("\u{30a}").list().size - 1
      for ring in rings {
        var middle = Vector {}
        for bead in ring[1..] { middle += beads[bead] / F64(ring.size - 1) }

        // A stroke is drawn 29 wide, so this leaves a hole at least 11 across.
        expect distance_to(middle, beads) > 20.0
      }
    }
  }
}
