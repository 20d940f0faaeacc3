import random
import unicode
import ./body { Body }
import ./glyph { Glyph, thickness }
import ./samples { accented, every_shape, expect_in_reading_order, seen_from_right }
import ./tabletop_steps {
  drag_to, is_carrying, let_go_at, out, place_of, served, settle, take_hold, type_text,
}
import ./tiers { Tiers }

const special_words: List<Text> = [
  " ice ", " air ", " dry ", " melt ", "(cold)", "1light2", "-sand,", "/honey!",
]

// Any of the typeface's symbols can be next to any other, and so can two materials.
fn drawn_text(seed: u64, size: Int) -> List<Text> {
  var dice = random.new(seed), symbols = List<Text>()
  choices = symbols_of(every_shape + " ".repeat(4 + 12 * dice.below(3)) + "字ễŠŽשم")
  while symbols.size < size {
    pool = if dice.below(12) == 0 { special_words } else { choices }
    symbols.append(symbols_of(pool[dice.below(pool.size)]))
    if dice.below(6) == 0 {
      variants = accented(choices[dice.below(choices.size)])
      if not variants.is_empty() { symbols.push(variants[dice.below(variants.size)]) }
    }
  }

  symbols[..size]
}

// This is 1 if a text of these tests should run toward the right, and -1 if toward the left.
fn heading(symbols: [Text]) -> F64 {
  first = symbols.first_where(symbol => symbol.chars.any(char => unicode.is_letter(char)))
  if first is some("ש" | "م") { -1.0 } else { 1.0 }
}

type Place = Int where 0 <= it < max_letters
data Aim { letter: Place, bead: u8 }

type Move =
  | poke(Aim)
  | stretch(Aim, x: i8, y: i8)
  | throw_away(Aim)
  | set_down(Aim, before: Place)
  | interrupted(Aim, x: i8, y: i8)
  | type_over(Place, seed: u64)
  | turn_round
  | resize(Width)
  | jiggle

fn Tabletop.aimed_at(self, aim: Aim) -> Vector? {
  beads = try @plate.row.letters.get(aim.letter)?.body.positions()
  if beads.is_empty() { none } else { beads[Int(aim.bead) % beads.size] }
}

// Pulls a letter, and resizes the window under it. Returns false if there's no letter there.
fn Tabletop.pull_through_resize(edit self, aim: Aim, pull: Vector) -> Bool {
  point = @aimed_at(aim) else return false
  (before, width) = (copy @plate, @plate.width)
  take_hold(edit self, point, pull)

  // Neither that nor a resize moves any other letter to another tier.
  @apply(:resize(if width == :wide { :narrow } else { :wide }))
  @apply(:frame(40))
  for letter in @plate.row.letters {
    if before.row.index_of(letter.id) is none { continue }
    expect @plate.seating.seat_of(letter).floor == before.seating.seat_of(letter).floor
  }

  @apply(:resize(width))
  true
}

// A point just before this letter, and the position that it stands for. There's none inside a break
// or after the last letter, so there it's the end of the tier.
fn Tabletop.opening_before(self, at: Int) -> (Vector, Int) {
  (places, onward) = (@plate.tiers.places, heading(@plate.row.symbols()))
  if at < places.size and not places[at].is_in_break {
    return (
      @plate.seating.seat_of(@plate.row.letters[at]).point() - Vector { x: onward, y: 60.0 },
      at,
    )
  }

  tier = places.get(at)?.tier else (@plate.tiers.floors.size - 1)
  line = @plate.seating.lines[tier]
  x = if onward > 0.0 { line.right + 1.0 } else { line.left - 1.0 }
  var end = min(at, places.size)
  while end > 0 and places[end - 1].is_in_break and places[end - 1].tier == tier { end -= 1 }
  (Vector { x, y: @plate.tiers.floors[tier] - 60.0 }, end)
}

// Makes the move on the plate, and does what it should do to `model`, which is just the text.
fn Tabletop.play(edit self, move: Move, edit model: List<Text>) {
  match move {
    :poke(aim) => _ = @pull_through_resize(aim, Vector {})
    :stretch(aim, x, y) =>
      _ = @pull_through_resize(aim, Vector { x: F64(x), y: F64(y) }.limited_to(109.0))
    :throw_away(aim) => if @pull_through_resize(aim, out) {
      // The letter catches up with the hand, or a cloud would be hurled too high to fall back in
      // time.
      @apply(:frame(120))
      _ = model.remove(aim.letter)
    }
    :set_down(aim, before) => if @aimed_at(aim) is some(taken) and @pull_through_resize(aim, out) {
      (point, to) = @opening_before(before)
      drag_to(edit self, point)
      @apply(:frame(40))
      is_put_back = max((taken.x - point.x).abs(), (taken.y - point.y).abs()) < 27.0
      symbol = model.remove(aim.letter)
      model.insert(if is_put_back { aim.letter } else { to }, symbol)
    }
    :interrupted(aim, x, y) => {
      _ = @pull_through_resize(aim, Vector { x: F64(x) * 8.0, y: F64(y) * 4.0 })
      @apply(:interruption)
    }
    :type_over(place, seed) => {
      (from, to) = (min(place, model.size), min(place + 6, model.size))
      model = model[..from] + drawn_text(seed, max_letters - model.size + to - from) + model[to..]
      type_text(edit self, model.join(""))
    }
    :turn_round => {
      model[0] = if heading(model) > 0.0 { "ש" } else { "W" }
      type_text(edit self, model.join(""), model.size - 1)
    }
    :resize(width) => @apply(:resize(width))
    :jiggle => @apply(:jiggle)
  }

  @apply(:let_go)
}

// The same letters, stood in their seats fresh from the mold.
fn Tabletop.untouched(self) -> Tabletop {
  var scene = copy self
  for at in 0..@plate.row.letters.size {
    var letter = scene.plate.pluck(at)
    seat = @plate.seating.seat_of(letter).point()
    letter.move_body((edit old_body) => { old_body = Body(old_body.glyph, seat) })
    scene.plate.insert(at, letter)
  }

  settle(edit scene)
  scene
}

test "a full row of any text follows its gestures, and comes to rest in order and in shape" (
  seed: u64,
  width: Width,
  moves: [Move; 6],
) {
  set_time_limit(5m)
  var model = drawn_text(seed, max_letters), scene = Tabletop(model.join(""), width)
  scene.apply(:frame(steps_per_second))
  for move in moves {
    scene.play(move, edit model)
    expect scene.plate.row.symbols() == model
    expect scene.plate.tiers == Tiers(model, scene.plate.width)
  }

  settle(edit scene)
  expect_in_reading_order(scene.plate, heading(model))
  for letter in scene.plate.row.letters {
    seen = if heading(model) > 0.0 { letter.symbol } else { seen_from_right(letter.symbol) }
    expect letter.body.beads.map(bead => bead.mold) == Glyph(seen).beads
    expect letter.body.beads.all(bead => bead.bend.length() < thickness)
  }

  fresh = scene.untouched()
  for at, letter in scene.plate.row.letters {
    for bead in 0..letter.body.beads.size {
      expect (place_of(scene, at, bead) - place_of(fresh, at, bead)).length() < 2.0
    }
  }
}

test "a full row of any one material turns round, with every letter kept" {
  set_time_limit(120s)
  word = each("م", "W", " ice", " air", " dry", " melt", " dough")
  rest = unicode.first_graphemes(word.repeat(max_letters), max_letters - 1)
  var scene = served("H{rest}")
  for first in ["ש", "H"] {
    before = copy scene.plate.row.letters
    type_text(edit scene, "{first}{rest}", max_letters - 1)
    expect scene.plate.row.letters[1..] == before[1..]
    settle(edit scene)
    expect_in_reading_order(scene.plate, heading([first]))
  }
}

test "a letter that's let go where it was taken from goes back to its old place" (
  seed: u64,
  size: Place,
  wait: u8,
) {
  set_time_limit(120s)

  // A wide letter that's alone at one end leaves the row furthest behind it.
  var start = Tabletop("W {drawn_text(seed, size / 2).join("")} W")
  start.apply(:frame(Int(wait) * 2))
  for letter in start.plate.row.letters {
    for point in letter.body.positions() {
      var scene = copy start
      take_hold(edit scene, point, Vector { y: -600.0 })
      expect is_carrying(scene)
      let_go_at(edit scene, point)
      expect scene.plate.row.letters == start.plate.row.letters
    }
  }
}

test "each letter of a full row can be taken, and set down at either end" {
  set_time_limit(120s)
  start = symbols_of("{each("a", "ש")}bcdefghijklmnopqrstuvwxyz.'🎂7ABCDEFGHIJKLMNOPQRSTUVWXYZ#%@ß")
  landed = served(start.join(""))
  for at in 0..max_letters {
    for before in [0, max_letters - 1] {
      var scene = copy landed, model = copy start
      scene.play(:set_down(Aim { letter: at, bead: 0 }, before), edit model)
      expect scene.plate.row.symbols() == model and model[before] == start[at]
    }
  }
}

test "letters that a gesture brings together aren't disturbed by typing elsewhere" {
  // With the म at the end, the box joins it to the त् as one character.
  var model = symbols_of("मजगत्"), scene = served("मजगत्")
  scene.play(:set_down(Aim { letter: 0, bead: 0 }, before: 3), edit model)
  before = copy scene.plate.row.letters
  type_text(edit scene, "जगत्म!")
  expect scene.plate.row.letters[..before.size].map(it => it.id) == before.map(it => it.id)
}

// Each of these joins up with some of the others.
const joiners: List<Text> = [
  "e",
  "\u{301}",
  "👍",
  "🏽",
  "👩\u{200d}",
  "🇺",
  "🇸",
  "त्",
  "म",
  "\u{1100}",
  "\u{1161}",
]

test "the row's letters are the box's characters, even those that join when they meet" (
  seed: u64,
  rounds: [(Aim, Place, Bool); 3],
) {
  set_time_limit(120s)
  var dice = random.new(seed), scene = Tabletop("")
  for (aim, place, is_kept) in rounds {
    var symbols = scene.plate.row.symbols()
    caret = min(place, symbols.size)
    symbols.insert(
      caret,
      List.filled_by(max_letters, _ => joiners[dice.below(joiners.size)]).join(""),
    )
    type_text(edit scene, symbols.join(""), symbols.size - caret - 1)
    expect scene.plate.row.symbols() == symbols_of(scene.plate.row.text())

    var model = scene.plate.row.symbols()
    scene.apply(:frame(10))
    held = Aim { ..aim, letter: aim.letter % model.size }
    _ = scene.pull_through_resize(held, Vector { y: -6000.0 })
    _ = model.remove(held.letter)
    expect scene.plate.row.symbols() == symbols_of(model.join(""))

    if is_kept {
      drag_to(edit scene, Vector { x: scene.plate.seating.lines[0].left + F64(place) * 100.0 })
    }

    scene.apply(:let_go)
    expect scene.plate.row.symbols() == symbols_of(scene.plate.row.text())
  }
}

test "an interrupted letter goes back to its old place, and every letter keeps its motion" (
  seed: u64,
  aim: Aim,
  x: i8,
  y: i8,
) {
  set_time_limit(120s)
  var scene = Tabletop(drawn_text(seed, max_letters).join(""))
  scene.apply(:frame(10))
  ids = scene.plate.row.letters.map(letter => letter.id)
  if not scene.pull_through_resize(aim, out) { return }
  drag_to(edit scene, Vector { x: F64(x) * 16.0, y: F64(y) * 4.0 })
  scene.apply(:frame(40))
  :carrying(letter, _, _) = copy scene.hand else panic("the letter didn't come out")
  rest = copy scene.plate.row.letters
  scene.apply(:interruption)
  expect scene.plate.row.letters == rest[..aim.letter] + [letter] + rest[aim.letter..]
  expect scene.plate.row.letters.map(it => it.id) == ids and scene.plate.leftovers.is_empty()
}

test "an interruption or a putting back parts any characters that the pluck joined" (
  seed: u64,
  is_interrupted: Bool,
) {
  set_time_limit(120s)
  var dice = random.new(seed)
  start = Tabletop(List.filled_by(2 * max_letters, _ => joiners[dice.below(joiners.size)]).join(""))
  for at, letter in start.plate.row.letters {
    var scene = copy start
    take_hold(edit scene, letter.body.position(0), Vector { y: -6000.0 })
    expect scene.plate.row.index_of(letter.id) is none
    if not is_interrupted { drag_to(edit scene, letter.body.position(0)) }
    scene.apply(if is_interrupted { :interruption } else { :let_go })
    expect scene.plate.row.symbols() == start.plate.row.symbols()
    expect scene.plate.row.letters[at] == letter
  }
}

// Once the x is out, the last half of a flag stands alone, and could be kept as the first in its
// stead.
test "parting the halves of a flag keeps the letter that went back between them" {
  var scene = Tabletop("🇺x🇸🇺")
  x = copy scene.plate.row.letters[1]
  take_hold(edit scene, x.body.position(0), out)
  drag_to(edit scene, x.body.position(0))
  scene.apply(if each(true, false) { :let_go } else { :interruption })
  expect scene.plate.row.symbols() == ["🇺", "x", "🇸🇺"] and scene.plate.row.letters[1] == x
}
