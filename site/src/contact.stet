// How neighbors on a tier press on each other.
import ./body { Body }
import ./direction { Direction }
import ./glyph { thickness }
import ./row { Row }
import ./springs { step_seconds }
import ./tiers { Place }
import ./vector { Vector }

const firmness = 2200.0
const deepest_dent = 14.0
const stickiness = 0.4
const most_friction = 0.2

// Two beads that overlap, and the speed at which each is pushed away.
data Touch { left: Int, right: Int, push: Vector }

// The push is sideways but depends on the beads' heights, so by itself it can feed a wobble for
// ever. Friction drains that, and grows with the push so that beads which barely touch don't
// chatter.
fn Touch.with_friction(self, left: Body, right: Body) -> Vector {
  slip = left.beads[@left].velocity - right.beads[@right].velocity
  @push + slip * min(@push.x * stickiness, most_friction)
}

pub fn press_neighbors(edit served: Row, places: [Place], way: Direction) {
  claim served.symbols() == old served.symbols()
  claim served.has_same_letters(old served)

  // Being leaned on doesn't set back a letter's recovery.
  claim every at in 0..served.letters.size {
    served.letters[at].body.steps_left_alone == (old served).letters[at].body.steps_left_alone
  }

  beads = served.letters.map(letter => letter.body.positions())
  var previous: Int? = none
  for at in 0..served.letters.size {
    if beads[at].is_empty() { continue }
    if previous is some(earlier) and places[earlier].tier == places[at].tier {
      (left, right) = way.left_and_right(earlier, at)
      for touch in touches(beads[left], beads[right]) {
        push = touch.with_friction(served.letters[left].body, served.letters[right].body)
        served.move_body(left, (edit body) => body.nudge(touch.left, -push))
        served.move_body(right, (edit body) => body.nudge(touch.right, push))
      }
    }

    previous = at
  }
}

// The left letter is only ever pushed left, and the right one right. So however far one is dragged
// through the other, they can't hook together or swap places.
fn touches(left: [Vector], right: [Vector]) -> List<Touch> {
  var found = List<Touch>()
  edge = right.min_by(bead => bead.x)?.x else return found
  for i, a in left {
    if a.x + thickness < edge { continue }
    for j, b in right {
      rise = (b.y - a.y) / thickness
      squareness = 1.0 - rise * rise
      if squareness <= 0.0 { continue }
      dent = min(a.x + thickness * squareness.sqrt() - b.x, deepest_dent)
      if dent <= 0.0 { continue }
      push = Vector { x: dent * squareness * firmness * step_seconds }
      found.push(Touch { left: i, right: j, push })
    }
  }

  found
}
