// One soft letter: where it is, how it's bent and how it's moving.
import ./glyph { Glyph, thickness }
import ./kneading { Kneading }
import ./material { Material, feel_of }
import ./springs { Bead, Feel, have_same_molds, step_seconds, steps_per_second }
import ./vector { Vector, no_turn }

// Where a letter belongs on the stand, how much it leans to the right, what its word makes it, and
// the shape that it has been kneaded into there.
pub data Seat {
  x: F64,
  tier: Int = 0,
  floor: F64 = 0.0,
  lean: F64 = 0.0,
  material: Material = :pudding,
  kneading: Kneading = Kneading(),
}

pub fn Seat.point(self) -> Vector { Vector { x: @x, y: @floor } }

// A hand has this bead, and is pulling it to `target`.
pub data Grip { bead: Int, target: Vector }

const recovery_steps = 2 * steps_per_second
const air_cushion = 70.0
const top_sliding_speed = 520.0
const top_jumping_speed = 600.0

// The springs are what bring a letter back, but springs can be mistuned. So each bead is also on a
// leash, which is long while the letter is pulled and is then drawn in.
pub type Body {
  pub readonly glyph: Frozen<Glyph>,
  pub readonly origin: Vector,
  pub readonly beads: List<Bead>,
  pub readonly material: Material = :pudding,
  feel: Feel = Feel {},
  pub readonly steps_left_alone: Int = 0,
}
  // A bend is measured from where the glyph has that bead.
  claim @beads.size == @glyph.beads.size
    and (every at, bead in @beads { identical(bead.mold, @glyph.beads[at]) })
  claim 0 <= @steps_left_alone <= recovery_steps
  // After two seconds, no bead is out of shape by more than a stroke's thickness either way.
  claim if @steps_left_alone >= 2 * steps_per_second {
    every bead in @beads { is_within(bead.bend, thickness) }
  }

pub spec fn is_within(bend: Vector, limit: F64) -> Bool {
  -limit <= bend.x <= limit and -limit <= bend.y <= limit
}

pub spec fn Body.is_in_shape(self) -> Bool {
  every bead in @beads { is_within(bead.bend, thickness) }
}

// It's this many steps further on with its recovery than it was.
pub spec fn Body.has_rested(self, before: Body, steps: Int) -> Bool {
  @steps_left_alone == min(before.steps_left_alone + steps, 2 * steps_per_second)
}

pub fn Body.new(take mold: Glyph, origin: Vector) -> Body {
  beads = mold.beads.map(place => Bead { mold: place })
  Body { glyph: Frozen.of(mold), origin, beads }
}

pub fn Body.position(self, bead: Int) -> Vector { @origin + @beads[bead].place() }
pub fn Body.positions(self) -> List<Vector> { @beads.map(bead => @origin + bead.place()) }
pub fn Body.is_still(self) -> Bool { @beads.all(bead => bead.velocity.length() < 1.0) }
pub fn Body.has_recovered(self) -> Bool { @steps_left_alone == recovery_steps }

pub fn Body.move_to(edit self, origin: Vector) { @origin = origin }

// The beads stay where they are, as far as their leash allows, and spring from there to the new
// shape.
pub fn Body.remold(edit self, take mold: Frozen<Glyph>) {
  require mold.beads.size == @beads.size

  leash = leash_after(@steps_left_alone)
  for at, edit bead in @beads {
    bead.bend = leashed(bead.bend + (bead.mold - mold.beads[at]), leash)
    bead.mold = mold.beads[at]
  }

  @glyph = mold
}

// Changes one bead's velocity.
pub fn Body.nudge(edit self, bead: Int, impulse: Vector) { @beads[bead].velocity += impulse }

// Throws the letter. `spin` tips it clockwise about its feet, in radians a second.
pub fn Body.toss(edit self, velocity: Vector, spin: F64) {
  for edit bead in @beads {
    bead.velocity += velocity + bead.mold.turned(Vector { y: spin })
  }
}

// A letter that has no seat is off the plate, and tumbles freely.
pub fn Body.step(edit self, seat: Seat?, grip: Grip?) {
  claim identical(@glyph, old @glyph)

  // Every step on the plate, and out of the hand, counts toward the two seconds.
  claim if seat is not none and grip is none {
    @steps_left_alone == min(old @steps_left_alone + 1, 2 * steps_per_second)
  }

  if seat is some(place) { @material = place.material }
  @feel = changing(@feel, feel_of(@material))

  // The springs and the plate work on the letter with its marks taken off. So however it's kneaded,
  // it's as steady as a plain one, and comes to rest just that far from where one would.
  if seat is some(place) { shift(edit @beads, edit @origin, place.kneading.marks, -1.0) }
  stance = if seat is none { springs.overall_turn(@beads) } else { no_turn }
  springs.pull_into_shape(edit @beads, @glyph.links, @feel, stance)
  springs.damp(
    edit @beads,
    @feel,
    is_flying: seat is not some(home) or @origin.y < home.floor - 60.0,
  )
  for edit bead in @beads { bead.velocity.y += @feel.gravity * step_seconds }
  if seat is some(place) {
    stand(edit @beads, @origin - place.point(), place, @feel, grip)
    shift(edit @beads, edit @origin, place.kneading.marks, 1.0)
  }

  if grip is some(hand) { follow(edit @beads, @origin, hand) }

  // The origin follows the beads, so that their bends measure shape and not travel.
  for edit bead in @beads { bead.bend += bead.velocity * step_seconds }
  travel = springs.mean(@beads, bead => bead.bend)
  @origin += travel

  is_left_alone = seat is not none and grip is none
  @steps_left_alone = if is_left_alone { min(@steps_left_alone + 1, recovery_steps) } else { 0 }
  leash = leash_after(@steps_left_alone)
  for edit bead in @beads { bead.bend = leashed(bead.bend - travel, leash) }
}

fn leash_after(steps_left_alone: Int) -> F64 { thickness + F64(recovery_steps - steps_left_alone) }

// Moves each bead by this share of its mark, and keeps the origin in their midst.
fn shift(edit beads: [Bead], edit origin: Vector, marks: [Vector], share: F64) {
  claim have_same_molds(beads, old beads)

  if marks.is_empty() { return }
  var middle = Vector {}
  for mark in marks { middle += mark / F64(marks.size) }
  origin += middle * share
  for at, edit bead in beads { bead.bend += (marks[at] - middle) * share }
}

// A material sets over a second or two, so that desert can still shudder as it dries. Stiffness
// shows early, so it grows by a share of what it is, and not of what it will be.
fn changing(feel: Feel, goal: Feel) -> Feel {
  feel + (goal - feel) * (3.5 * step_seconds * min(feel.memory / goal.memory, 1.0))
}

pub fn leashed(bend: Vector, leash: F64) -> Vector {
  claim if leash >= 0.0 { is_within(result, leash) }

  Vector { x: limited(bend.x, leash), y: limited(bend.y, leash) }
}

// Unlike `clamp`, this gives a number even for a NaN.
fn limited(value: F64, limit: F64) -> F64 {
  if value > limit { limit } else if value >= -limit { value } else { -limit }
}

// The plate holds the letter up, and slides its feet to their seat. The rest of it lags behind
// them, which is what makes a word shudder as it closes. `offset` is from the seat to the letter,
// and one that's below its floor is carried up to it.
fn stand(edit beads: [Bead], offset: Vector, seat: Seat, feel: Feel, grip: Grip?) {
  claim have_same_molds(beads, old beads)

  // An apostrophe stands above the baseline, and a g's tail lies on the plate in front of it.
  sole = min(beads.max_by(bead => bead.mold.y)?.mold.y else 0.0, 0.0)

  // A letter on one foot has to slide home as briskly as one on many.
  feet = beads.count(bead => is_foot(bead, sole))
  traction = min(feel.traction * F64(beads.size) / F64(max(feet, 1)), 1.0)
  pinch = grip.map(hand => beads[hand.bead].mold)
  push = Vector { x: seat.lean * feel.gravity, y: -feel.lift * max(offset.y + air_cushion, 0.0) }
  for edit bead in beads {
    bead.velocity += push * step_seconds
    if is_foot(bead, sole) {
      to_seat = -offset - bead.bend
      slide = limited(to_seat.x * 14.0, top_sliding_speed)
      bead.velocity.x += (slide - bead.velocity.x) * traction

      // While the letter is pulled its feet stick, apart from those under the fingers.
      is_stuck = pinch is some(fingers) and (bead.mold - fingers).length() > thickness
      if is_stuck {
        bead.velocity = (to_seat * 14.0).limited_to(top_sliding_speed)
      }
    }

    clearance = max(bead.mold.y, sole) - offset.y - bead.place().y
    bead.velocity.y = min(bead.velocity.y, max(clearance / step_seconds, -top_sliding_speed))

    // Without this, a letter that's squashed and let go would fire itself out of sight.
    if grip is none { bead.velocity.y = max(bead.velocity.y, -top_jumping_speed) }
  }
}

fn is_foot(bead: Bead, sole: F64) -> Bool { bead.mold.y > sole - 7.0 }

// A hand also steadies the letter, which would otherwise whip round it as it came unstuck.
fn follow(edit beads: [Bead], origin: Vector, grip: Grip) {
  claim have_same_molds(beads, old beads)

  for edit bead in beads { bead.velocity *= 1.0 - 11.0 * step_seconds }
  edit held = beads[grip.bead]
  held.velocity = ((grip.target - origin - held.place()) * 45.0).limited_to(6000.0)
}
