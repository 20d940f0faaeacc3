// Turns a letter's beads into smooth SVG paths.
import ./body { Body }
import ./glyph { Glyph, thickness }
import ./vector { Vector }

// `sauce` and `shine` are parts of `whole`, so they stay on it however it's bent.
pub data Outline { whole: Text, sauce: Text, drips: Text, shine: Text, width: F64 }

// The part of a stroke between two beads. `from` and `to` are where those are in the mold.
data Curve { start: Text, path: Text, from: Vector, to: Vector, is_first: Bool }

pub fn Outline.new(body: Body) -> Outline {
  positions = body.positions()
  curves = body.glyph.strokes.flat_map(stroke => curves_of(stroke, body.glyph, positions))
  Outline {
    whole: path_of(curves, _ => true),
    sauce: path_of(curves, curve => holds_sauce(body.glyph, curve)) + dabs(body),
    drips: drips(body),
    shine: shine_path(curves),
    width: (thickness / stretch(body).sqrt()).round_to(1),
  }
}

// A Catmull-Rom spline, which passes through every bead.
fn curves_of(stroke: [Int], mold: Glyph, positions: [Vector]) -> List<Curve> {
  List.filled_by(max(stroke.size - 1, 1), at => {
    (from, to) = (bead_at(stroke, at), bead_at(stroke, at + 1))
    start = positions[from]

    // A dot needs some length, or a dashed stroke would leave it out.
    end = if from == to { start + Vector { x: 0.5 } } else { positions[to] }
    leaving = start + handle(end - positions[bead_at(stroke, at - 1)], end - start)
    arriving = end - handle(positions[bead_at(stroke, at + 2)] - start, end - start)
    Curve {
      start: "M{point(start)}",
      path: "C{point(leaving)} {point(arriving)} {point(end)}",
      from: mold.beads[from],
      to: mold.beads[to],
      is_first: at == 0,
    }
  })
}

// A short curve beside a stretched one would loop if its handles weren't limited.
fn handle(tangent: Vector, chord: Vector) -> Vector {
  (tangent / 5.5).limited_to(chord.length() / 2.0)
}

// Past its ends, a ring goes round again and an open stroke stays put.
fn bead_at(stroke: [Int], at: Int) -> Int {
  last: Int = stroke.size - 1
  is_ring = last > 0 and stroke[0] == stroke[last]
  stroke[if is_ring { at.floor_mod(last) } else { at.clamp(0, last) }]
}

pub fn point(at: Vector) -> Text { "{tenths(at.x)},{tenths(at.y)}" }

fn tenths(value: F64) -> F64 { (value * 10.0).round() / 10.0 + 0.0 }

fn path_of(curves: [Curve], is_wanted: fn(Curve) -> Bool) -> Text {
  var path = "", is_pen_down = false
  for curve in curves {
    is_drawn = is_wanted(curve)
    if is_drawn and (curve.is_first or not is_pen_down) { path.add(curve.start) }
    if is_drawn { path.add(curve.path) }
    is_pen_down = is_drawn
  }

  path
}

// Sauce that's poured from above lands on the beads that have no other over them.
fn is_under_sauce(mold: Glyph, bead: Vector) -> Bool {
  bead.y < -55.0
    and not mold.beads.any(other => (other.x - bead.x).abs() < 14.0 and other.y < bead.y - 12.0)
}

fn holds_sauce(mold: Glyph, curve: Curve) -> Bool {
  span = curve.to - curve.from
  span.y.abs() < 1.3 * span.x.abs()
    and is_under_sauce(mold, curve.from)
    and is_under_sauce(mold, curve.to)
}

// The tip of a stem gets a dab, since no curve lies along it.
fn dabs(body: Body) -> Text {
  sauce_on_beads(body, (position, _) => "M{point(position - Vector { x: 3.0 })}h6")
}

fn drips(body: Body) -> Text {
  sauce_on_beads(
    body,
    (position, bead) => "M{point(position)}m{bead % 3 * 2 - 2},-4v{5 + (bead * 5 + 7) % 9}",
  )
}

// Draws a bit of path at each bead that the sauce lands on.
fn sauce_on_beads(body: Body, draw: fn(Vector, Int) -> Text) -> Text {
  var path = ""
  for bead, place in body.glyph.beads {
    if is_under_sauce(body.glyph, place) { path.add(draw(body.position(bead), bead)) }
  }

  path
}

// The light is up on the left, so it catches the highest curve on that side.
fn shine_path(curves: [Curve]) -> Text {
  curve = curves.min_by(it => it.from.x + it.to.x + 1.3 * (it.from.y + it.to.y)) else return ""
  curve.start + curve.path
}

// How much longer the letter is than its mold. It gets thinner to match, or fatter when squashed.
fn stretch(body: Body) -> F64 {
  var now = thickness, molded = thickness
  for link in body.glyph.links {
    now += (body.position(link.to) - body.position(link.from)).length()
    molded += (body.glyph.beads[link.to] - body.glyph.beads[link.from]).length()
  }

  (now / molded).clamp(0.7, 2.5)
}
