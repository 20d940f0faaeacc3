// The forces inside one letter. Nothing here says how a given letter sags: that follows from where
// its beads are, and from which of them stand on the plate.
import ./glyph { Link }
import ./vector { Vector, no_turn }

// Springs this stiff are only stable in short steps of a fixed length.
pub const steps_per_second = 240
pub const step_seconds = 1.0 / F64(steps_per_second)

// `mold` is where the typeface puts the bead, and `bend` is how far it is from there.
pub data Bead { mold: Vector, bend: Vector = Vector {}, velocity: Vector = Vector {} }

pub fn Bead.place(self) -> Vector { @mold + @bend }

// Forces bend beads away from their mold, and never change the mold itself.
pub spec fn have_same_molds(after: [Bead], before: [Bead]) -> Bool {
  after.size == before.size and (every at, bead in after { identical(bead.mold, before[at].mold) })
}

// How a material moves, with pudding as the default. It's a vector so that one material can turn
// gradually into another.
pub data Feel {
  // How hard each link pulls, and how hard each bead pulls toward its place in the mold.
  stiffness: F64 = 6000.0,
  memory: F64 = 110.0,
  // How freely a stroke curls, from 0 to 1.
  give: F64 = 0.9,
  damping: F64 = 2.6,
  gravity: F64 = 1900.0,
  // How firmly the feet hold the plate, from 0 to 1.
  traction: F64 = 1.0,
  // How springy a cushion of air the letter rests on.
  lift: F64 = 0.0,
}

pub Feel is vector

const link_damping = 9.0

// `stance` is the turn at which the letter as a whole wants to stand.
pub fn pull_into_shape(edit beads: [Bead], links: [Link], feel: Feel, stance: Vector) {
  claim have_same_molds(beads, old beads)

  pull_links(edit beads, links, feel, stance)
  center = mean(beads, bead => bead.mold)
  for edit bead in beads {
    goal = center + (bead.mold - center).turned(stance)
    bead.velocity += (goal - bead.place()) * (feel.memory * step_seconds)
  }
}

// A letter in flight loses its wobble, but keeps its speed.
pub fn damp(edit beads: [Bead], feel: Feel, is_flying: Bool) {
  claim have_same_molds(beads, old beads)

  drift = if is_flying { mean(beads, bead => bead.velocity) } else { Vector {} }
  for edit bead in beads {
    bead.velocity += (drift - bead.velocity) * (feel.damping * step_seconds)
  }
}

// A link remembers its direction as well as its length. With lengths alone, a letter that was
// pulled inside out would be content to stay so.
fn pull_links(edit beads: [Bead], links: [Link], feel: Feel, stance: Vector) {
  claim have_same_molds(beads, old beads)

  curls = local_turns(beads, links)
  for link in links {
    curl = (curls[link.from] + curls[link.to]) / 2.0

    // The further a link has curled the less it gives, so one that's back to front can't stay so.
    give = feel.give * (1.0 + stance.turn_to(curl).x) / 2.0
    turn = stance + (curl - stance) * give
    wanted = (beads[link.to].mold - beads[link.from].mold).turned(turn)
    strain = beads[link.to].place() - beads[link.from].place() - wanted
    slip = beads[link.to].velocity - beads[link.from].velocity
    impulse = (strain * feel.stiffness + slip * link_damping) * step_seconds
    beads[link.from].velocity += impulse
    beads[link.to].velocity -= impulse
  }
}

// How far the links round each bead have turned from the mold.
fn local_turns(beads: [Bead], links: [Link]) -> List<Vector> {
  var sums = List.filled(beads.size, Vector {})
  for link in links {
    molded = beads[link.to].mold - beads[link.from].mold
    turn = molded.turn_to(beads[link.to].place() - beads[link.from].place())
    sums[link.from] += turn
    sums[link.to] += turn
  }

  sums.map(sum => sum.as_turn())
}

// How far the whole letter has turned from the mold.
pub fn overall_turn(beads: [Bead]) -> Vector {
  center = mean(beads, bead => bead.mold)
  mean(beads, bead => (bead.mold - center).turn_to(bead.place() - center)).as_turn()
}

pub fn mean(beads: [Bead], measure: fn(Bead) -> Vector) -> Vector {
  var total = Vector {}
  for bead in beads { total += measure(bead) }
  total / F64(max(beads.size, 1))
}
