// Random text and gestures, with a plain model of what each gesture does to the text.
import random
import unicode
import ../breaks { Width }
import ../glyph { symbols_of }
import ../row { max_letters }
import ../tabletop { Tabletop }
import ../vector { Vector }
import ./samples { accented, every_shape }
import ./tabletop_steps { drag_to, out, take_hold, type_text }

const special_words: List<Text> = [
  " ice ", " air ", " dry ", " melt ", "(cold)", "1light2", "-sand,", "/honey!",
]

// Any of the typeface's symbols can be next to any other, and so can two materials.
pub fn drawn_text(seed: u64, size: Int) -> List<Text> {
  var dice = random.new(seed), symbols = List<Text>()
  choices = symbols_of(every_shape + " ".repeat(4 + 12 * dice.below(3)) + "字ễŠŽשم")
  while symbols.size < size {
    pool = if dice.below(12) == 0 { special_words } else { choices }
    symbols.append(symbols_of(pool[dice.below(pool.size)]))
    if dice.below(6) == 0 {
      variants = accented(choices[dice.below(choices.size)])
      if not variants.is_empty() { symbols.push(variants[dice.below(variants.size)]) }
    }
  }

  symbols[..size]
}

// This is 1 if a text of these tests should run toward the right, and -1 if toward the left.
pub fn heading(symbols: [Text]) -> F64 {
  first = symbols.first_where(symbol => symbol.chars.any(char => unicode.is_letter(char)))
  if first is some("ש" | "م") { -1.0 } else { 1.0 }
}

pub type Position = Int where 0 <= it < max_letters
pub data Aim { letter: Position, bead: u8 }

pub type Move =
  | poke(Aim)
  | stretch(Aim, x: i8, y: i8)
  | throw_away(Aim)
  | set_down(Aim, before: Position)
  | interrupted(Aim, x: i8, y: i8)
  | type_over(Position, seed: u64)
  | turn_round
  | resize(Width)
  | jiggle

fn aimed_at(scene: Tabletop, aim: Aim) -> Vector? {
  beads = try scene.plate.row.letters.get(aim.letter)?.body.positions()
  if beads.is_empty() { none } else { beads[Int(aim.bead) % beads.size] }
}

// Pulls a letter, and resizes the window under it. Returns false if there's no letter there.
pub fn pull_through_resize(edit scene: Tabletop, aim: Aim, pull: Vector) -> Bool {
  point = aimed_at(scene, aim) else return false
  (before, width) = (copy scene.plate, scene.plate.width)
  take_hold(edit scene, point, pull)

  // Neither that nor a resize moves any other letter to another tier.
  scene.apply(:resize(if width == :wide { :narrow } else { :wide }))
  scene.apply(:frame(40))
  for letter in scene.plate.row.letters {
    if before.row.index_of(letter.id) is none { continue }
    expect scene.plate.seating.seat_of(letter).floor == before.seating.seat_of(letter).floor
  }

  scene.apply(:resize(width))
  true
}

// A point just before this letter, and the position that it stands for. There's none inside a break
// or after the last letter, so there it's the end of the tier.
fn opening_before(scene: Tabletop, at: Int) -> (Vector, Int) {
  (places, onward) = (scene.plate.tiers.places, heading(scene.plate.row.symbols()))
  if at < places.size and not places[at].is_in_break {
    return (
      scene.plate.seating.seat_of(scene.plate.row.letters[at]).point()
        - Vector { x: onward, y: 60.0 },
      at,
    )
  }

  tier = places.get(at)?.tier else (scene.plate.tiers.floors.size - 1)
  line = scene.plate.seating.lines[tier]
  x = if onward > 0.0 { line.right + 1.0 } else { line.left - 1.0 }
  var end = min(at, places.size)
  while end > 0 and places[end - 1].is_in_break and places[end - 1].tier == tier { end -= 1 }
  (Vector { x, y: scene.plate.tiers.floors[tier] - 60.0 }, end)
}

// Makes the move on the plate, and does what it should do to `model`, which is just the text.
pub fn play(edit scene: Tabletop, move: Move, edit model: List<Text>) {
  match move {
    :poke(aim) => _ = pull_through_resize(edit scene, aim, Vector {})
    :stretch(aim, x, y) =>
      _ = pull_through_resize(edit scene, aim, Vector { x: F64(x), y: F64(y) }.limited_to(109.0))
    :throw_away(aim) => if pull_through_resize(edit scene, aim, out) {
      // The letter catches up with the hand, or a cloud would be hurled too high to fall back in
      // time.
      scene.apply(:frame(120))
      _ = model.remove(aim.letter)
    }
    :set_down(aim, before) => if aimed_at(scene, aim) is some(taken)
        and pull_through_resize(edit scene, aim, out) {
      (point, to) = opening_before(scene, before)
      drag_to(edit scene, point)
      scene.apply(:frame(40))
      is_put_back = max((taken.x - point.x).abs(), (taken.y - point.y).abs()) < 27.0
      symbol = model.remove(aim.letter)
      model.insert(if is_put_back { aim.letter } else { to }, symbol)
    }
    :interrupted(aim, x, y) => {
      _ = pull_through_resize(edit scene, aim, Vector { x: F64(x) * 8.0, y: F64(y) * 4.0 })
      scene.apply(:interruption)
    }
    :type_over(place, seed) => {
      (from, to) = (min(place, model.size), min(place + 6, model.size))
      model = model[..from] + drawn_text(seed, max_letters - model.size + to - from) + model[to..]
      type_text(edit scene, model.join(""))
    }
    :turn_round => {
      model[0] = if heading(model) > 0.0 { "ש" } else { "W" }
      type_text(edit scene, model.join(""), model.size - 1)
    }
    :resize(width) => scene.apply(:resize(width))
    :jiggle => scene.apply(:jiggle)
  }

  scene.apply(:let_go)
}

// Each of these joins up with some of the others.
pub const joiners: List<Text> = [
  "e",
  "\u{301}",
  "👍",
  "🏽",
  "👩\u{200d}",
  "🇺",
  "🇸",
  "त्",
  "म",
  "\u{1100}",
  "\u{1161}",
]
