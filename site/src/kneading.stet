// The shape that pulls have left in a letter of dough.
import ./body { is_within, leashed }
import ./glyph { Glyph, thickness }
import ./vector { Vector }

const lasting_share = 0.1

// Two beads' marks differ by at most this share of the distance between them, across and down. So
// no amount of kneading folds a stroke over, or pushes one through another.
const slack = 0.25

// A mark is how far a bead stands from where it would in the plain letter, which has none.
pub type Kneading { pub readonly marks: List<Vector> }
  claim every mark in @marks { is_within(mark, thickness) }

pub fn Kneading.new() -> Kneading { Kneading { marks: [] } }

pub fn Kneading.is_plain(self) -> Bool { @marks.is_empty() }

fn Kneading.mark(self, bead: Int) -> Vector {
  if @is_plain() { Vector {} } else { @marks[bead] }
}

// Where a letter's beads are in this shape.
pub fn Kneading.beads(self, mold: Glyph) -> List<Vector> {
  List.filled_by(mold.beads.size, at => mold.beads[at] + @mark(at))
}

// The held bead keeps its share of the pull, and drags along any that it would leave too far
// behind.
pub fn Kneading.after_pull(self, mold: Glyph, held: Int, pull: Vector) -> Kneading {
  claim result.marks.size == mold.beads.size

  lead = leashed(@mark(held) + pull * lasting_share, thickness)
  marks = List.filled_by(mold.beads.size, at => {
    lead + leashed(@mark(at) - lead, slack * (mold.beads[at] - mold.beads[held]).length())
  })

  travel = travel_of(marks, mold)
  Kneading { marks: marks.map(mark => leashed(mark - travel, thickness)) }
}

// How far these marks would carry the whole letter from its seat, or all of its feet off the plate.
fn travel_of(marks: [Vector], mold: Glyph) -> Vector {
  var lifts = List<F64>()
  for at, bead in mold.beads {
    if bead.y >= 0.0 { lifts.push(marks[at].y) }
  }

  Vector { x: shared_part(marks.map(mark => mark.x)), y: shared_part(lifts) }
}

// The smallest of these, if they all go the same way.
fn shared_part(values: [F64]) -> F64 {
  max(values.min() else 0.0, 0.0) + min(values.max() else 0.0, 0.0)
}
