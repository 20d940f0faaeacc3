// The grains that fall from a sand letter whenever it's disturbed.
import ./body { Body }
import ./springs { step_seconds }
import ./vector { Vector }

const most_crumbs = 220
const steps_between_crumbs = 14
const gravity = 1500.0

// It falls toward the dish whose letters stand at `level`. That's seen from a little above, so a
// crumb that lands nearer has a lower `floor`.
pub data Crumb {
  key id: Int,
  position: Vector,
  velocity: Vector,
  level: F64,
  floor: F64,
  radius: F64,
}

pub type Crumbs {
  pub readonly all: List<Crumb> = [],
  made: Int = 0,
  steps: Int = 0,
  pub readonly is_still: Bool = true,
}

pub fn Crumbs.new() -> Crumbs { Crumbs {} }

// Now and then, drops a crumb from a letter that's moving.
pub fn Crumbs.shed_from(edit self, body: Body, level: F64) {
  if @steps % steps_between_crumbs != 0 or body.beads.is_empty() { return }
  bead = (@steps / steps_between_crumbs + @made * 7) % body.beads.size
  if body.beads[bead].velocity.length() > 12.0 { @add(body.position(bead), level, speed: 70.0) }
}

pub fn Crumbs.crumble(edit self, body: Body, level: F64) {
  for position in body.positions() {
    for _ in 0..5 { @add(position, level, speed: 130.0) }
  }
}

fn Crumbs.add(edit self, from: Vector, level: F64, speed: F64) {
  @made += 1
  scatter = Vector { x: noise(@made, 1.0), y: noise(@made, 2.0) }
  @all.push(Crumb {
    id: @made,
    position: from + scatter * 12.0,
    velocity: scatter * speed,
    level,
    floor: level + 29.0 + 14.0 * noise(@made, 3.0),
    radius: 2.6 + 1.3 * noise(@made, 4.0),
  })

  if @all.size > most_crumbs { _ = @all.remove(0) }
}

// A number from -1 to 1 that looks random, but is the same on every run.
fn noise(count: Int, salt: F64) -> F64 {
  ((F64(count % 10_000) * 12.9898 + salt * 78.233).sin() * 43758.5453).floor_mod(2.0) - 1.0
}

// A crumb lies where it lands for as long as `belongs` says so, and then dwindles away. So
// does one that began in front of the plate, well below its floor.
pub fn Crumbs.step(edit self, belongs: fn(Vector) -> Bool) {
  @steps += 1
  @is_still = true
  for edit crumb in @all {
    if crumb.position.y < crumb.floor {
      crumb.velocity.y += gravity * step_seconds
      crumb.position += crumb.velocity * step_seconds
      @is_still = false
    } else if crumb.position.y > crumb.floor + 15.0
        or not belongs(Vector { x: crumb.position.x, y: crumb.level }) {
      crumb.radius -= 4.0 * step_seconds
      @is_still = false
    }
  }

  @all.retain(crumb => crumb.radius > 0.0)
}
