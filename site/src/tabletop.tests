import random
import unicode
import ./body { Body }
import ./glyph { symbols_of, thickness }
import ./row { Letter, max_letters }
import ./samples { accented, dishes_under, every_shape }

const special_words: List<Text> = [
  " ice ", " air ", " dry ", " melt ", "(cold)", "1light2", "-sand,", "/honey!",
]

// Any of the typeface's symbols can be next to any other, and so can two materials.
fn drawn_text(seed: u64, size: Int) -> List<Text> {
  choices = symbols_of(every_shape + "    字ễŠŽשم")
  var dice = random.new(seed), symbols = List<Text>()
  while symbols.size < size {
    pool = if dice.below(12) == 0 { special_words } else { choices }
    symbols.append(symbols_of(pool[dice.below(pool.size)]))
    if dice.below(6) == 0 {
      variants = accented(choices[dice.below(choices.size)])
      if not variants.is_empty() { symbols.push(variants[dice.below(variants.size)]) }
    }
  }

  symbols[..size]
}

// This is 1 if a text of these tests should run toward the right, and -1 if toward the left.
fn heading(symbols: [Text]) -> F64 {
  first = symbols.first_where(symbol => symbol.chars.any(char => unicode.is_letter(char)))
  if first is some("ש" | "م") { -1.0 } else { 1.0 }
}

type Place = Int where 0 <= it < max_letters
data Aim { letter: Place, bead: u8 }

type Move =
  | poke(Aim)
  | stretch(Aim, x: i8, y: i8)
  | throw_away(Aim)
  | set_down(Aim, before: Place)
  | interrupted(Aim, x: i8, y: i8)
  | type_over(Place, seed: u64)
  | turn_round
  | jiggle

// Returns false if there's no letter there to hold.
fn Tabletop.take_hold(edit self, aim: Aim, pull: Vector) -> Bool {
  beads = @plate.row.letters.get(aim.letter)?.body.positions() else []
  if beads.is_empty() { return false }
  point = beads[Int(aim.bead) % beads.size]
  @apply(:grab(point, 50.0, dishes_under(@plate)))
  @apply(:drag(point + pull))
  @apply(:frame(40))
  true
}

// Makes the move on the plate, and does what it should do to `model`, which is just the text.
fn Tabletop.play(edit self, move: Move, edit model: List<Text>) {
  out = Vector { y: -600.0 }
  match move {
    :poke(aim) => _ = @take_hold(aim, Vector {})
    :stretch(aim, x, y) => _ = @take_hold(aim, Vector { x: F64(x), y: F64(y) }.limited_to(109.0))
    :throw_away(aim) => if @take_hold(aim, out) { _ = model.remove(aim.letter) }
    :set_down(aim, before) => if @take_hold(aim, out) {
      next = @plate.row.letters.get(before)
      onward = heading(@plate.row.symbols())
      end = if onward > 0.0 { @plate.seating.lines[0].right } else { @plate.seating.lines[0].left }
      x = next.map(letter => @plate.seating.seat_of(letter).x - onward) else (end + onward)
      @apply(:drag(Vector { x, y: -60.0 }))
      @apply(:frame(40))
      symbol = model.remove(aim.letter)
      model.insert(min(before, model.size), symbol)
    }
    :interrupted(aim, x, y) => {
      _ = @take_hold(aim, Vector { x: F64(x) * 8.0, y: F64(y) * 4.0 })
      @apply(:interruption)
    }
    :type_over(place, seed) => {
      (from, to) = (min(place, model.size), min(place + 6, model.size))
      model = model[..from] + drawn_text(seed, max_letters - model.size + to - from) + model[to..]
      @apply(:typing(model.join(""), 0))
    }
    :turn_round => {
      model[0] = if heading(model) > 0.0 { "ש" } else { "W" }
      @apply(:typing(model.join(""), model.size - 1))
    }
    :jiggle => @apply(:jiggle)
  }

  @apply(:let_go)
}

fn Tabletop.settle(edit self) {
  for _ in 0..15 * 20 {
    if not @plate.is_still() { @apply(:frame(steps_per_second / 20)) }
  }

  expect @plate.is_still()
}

// The same letters, stood in their seats fresh from the mold.
fn Tabletop.untouched(self) -> Tabletop {
  var scene = copy self
  for at in 0..@plate.row.letters.size {
    var letter = scene.plate.pluck(at)
    seat = Vector { x: @plate.seating.seat_of(letter).x }
    letter.move_body((edit old_body) => { old_body = Body(old_body.glyph, seat) })
    scene.plate.insert(at, letter)
  }

  scene.settle()
  scene
}

fn Tabletop.beads_from_seat(self, letter: Letter) -> List<Vector> {
  letter.body.positions().map(bead => bead - Vector { x: @plate.seating.seat_of(letter).x })
}

test "a full row of any text follows its gestures, and comes to rest in order and in shape" (
  seed: u64,
  moves: [Move; 6],
) {
  set_time_limit(5m)
  var model = drawn_text(seed, max_letters), scene = Tabletop(model.join(""))
  scene.apply(:frame(steps_per_second))
  for move in moves {
    scene.play(move, edit model)
    expect scene.plate.row.symbols() == model
  }

  scene.settle()
  bodies =
    scene.plate.row.letters.map(letter => letter.body).filter(body => not body.beads.is_empty())
  for at in 1..bodies.size {
    expect (bodies[at].origin.x - bodies[at - 1].origin.x) * heading(model) > 0.0
  }

  for body in bodies {
    expect body.beads.all(bead => bead.bend.length() < thickness)
  }

  fresh = scene.untouched()
  for at, letter in scene.plate.row.letters {
    wanted = fresh.beads_from_seat(fresh.plate.row.letters[at])
    for bead, place in scene.beads_from_seat(letter) {
      expect (place - wanted[bead]).length() < 2.0
    }
  }
}

test "a full row of any one material turns round, with every letter kept" {
  set_time_limit(120s)
  word = each("م", "W", " ice", " air", " dry", " melt")
  rest = unicode.first_graphemes(word.repeat(max_letters), max_letters - 1)
  var scene = Tabletop("H{rest}")
  scene.settle()
  for first in ["ש", "H"] {
    before = copy scene.plate.row.letters
    scene.apply(:typing("{first}{rest}", max_letters - 1))
    expect scene.plate.row.letters[1..] == before[1..]
    scene.settle()
    seen = scene.plate.row.letters.filter(letter => letter.symbol != " ")
    places = seen.map(letter => letter.body.origin.x * heading([first]))
    expect places == places.sorted()
  }
}

test "a letter that's let go where it was taken from is never lost" (
  seed: u64,
  size: Place,
  wait: u8,
) {
  set_time_limit(120s)

  // A wide letter that's alone at one end leaves the row furthest behind it.
  var start = Tabletop("W {drawn_text(seed, size / 2).join("")} W")
  start.apply(:frame(Int(wait) * 2))
  for letter in start.plate.row.letters {
    for point in letter.body.positions() {
      var scene = copy start
      scene.apply(:grab(point, 50.0, dishes_under(start.plate)))
      scene.apply(:drag(point + Vector { y: -600.0 }))
      expect scene.hand is :carrying(_, _, _)
      scene.apply(:drag(point))
      scene.apply(:let_go)
      expect scene.plate.row.symbols().sorted() == start.plate.row.symbols().sorted()
    }
  }
}

test "each letter of a full row can be taken, and set down at either end" {
  set_time_limit(120s)
  start = symbols_of("{each("a", "ש")}bcdefghijklmnopqrstuvwxyz.'🎂7")
  var landed = Tabletop(start.join(""))
  landed.settle()
  for at in 0..max_letters {
    for before in [0, max_letters - 1] {
      var scene = copy landed, model = copy start
      scene.play(:set_down(Aim { letter: at, bead: 0 }, before), edit model)
      expect scene.plate.row.symbols() == model and model[before] == start[at]
    }
  }
}

test "letters that a gesture brings together aren't disturbed by typing elsewhere" {
  // With the म at the end, the box joins it to the त् as one character.
  var model = symbols_of("मजगत्"), scene = Tabletop("मजगत्")
  scene.settle()
  scene.play(:set_down(Aim { letter: 0, bead: 0 }, before: 3), edit model)
  before = copy scene.plate.row.letters
  scene.apply(:typing("जगत्म!", 0))
  expect scene.plate.row.letters[..before.size].map(it => it.id) == before.map(it => it.id)
}

// Each of these joins up with some of the others.
const joiners: List<Text> = [
  "e",
  "\u{301}",
  "👍",
  "🏽",
  "👩\u{200d}",
  "🇺",
  "🇸",
  "त्",
  "म",
  "\u{1100}",
  "\u{1161}",
]

test "the row's letters are the box's characters, even those that join when they meet" (
  seed: u64,
  rounds: [(Aim, Place, Bool); 3],
) {
  set_time_limit(120s)
  var dice = random.new(seed), scene = Tabletop("")
  for (aim, place, is_kept) in rounds {
    var symbols = scene.plate.row.symbols()
    caret = min(place, symbols.size)
    symbols.insert(caret, List.filled_by(30, _ => joiners[dice.below(joiners.size)]).join(""))
    scene.apply(:typing(symbols.join(""), symbols.size - caret - 1))
    expect scene.plate.row.symbols() == symbols_of(scene.plate.row.text())

    var model = scene.plate.row.symbols()
    scene.apply(:frame(10))
    held = Aim { ..aim, letter: aim.letter % model.size }
    _ = scene.take_hold(held, Vector { y: -6000.0 })
    _ = model.remove(held.letter)
    expect scene.plate.row.symbols() == symbols_of(model.join(""))

    if is_kept {
      scene.apply(:drag(Vector { x: scene.plate.seating.lines[0].left + F64(place) * 100.0 }))
    }

    scene.apply(:let_go)
    expect scene.plate.row.symbols() == symbols_of(scene.plate.row.text())
  }
}

test "an interrupted letter goes back to its old place, and every letter keeps its motion" (
  seed: u64,
  aim: Aim,
  x: i8,
  y: i8,
) {
  set_time_limit(120s)
  var scene = Tabletop(drawn_text(seed, max_letters).join(""))
  scene.apply(:frame(10))
  ids = scene.plate.row.letters.map(letter => letter.id)
  if not scene.take_hold(aim, Vector { y: -600.0 }) { return }
  scene.apply(:drag(Vector { x: F64(x) * 16.0, y: F64(y) * 4.0 }))
  scene.apply(:frame(40))
  :carrying(letter, _, _) = copy scene.hand else panic("the letter didn't come out")
  rest = copy scene.plate.row.letters
  scene.apply(:interruption)
  expect scene.plate.row.letters == rest[..aim.letter] + [letter] + rest[aim.letter..]
  expect scene.plate.row.letters.map(it => it.id) == ids and scene.plate.leftovers.is_empty()
}

test "an interruption parts any characters that the pluck joined" (seed: u64) {
  set_time_limit(120s)
  var dice = random.new(seed)
  start = Tabletop(List.filled_by(60, _ => joiners[dice.below(joiners.size)]).join(""))
  for letter in start.plate.row.letters {
    var scene = copy start
    scene.apply(:grab(letter.body.position(0), 50.0, dishes_under(start.plate)))
    scene.apply(:drag(Vector { y: -6000.0 }))
    expect scene.plate.row.index_of(letter.id) is none
    scene.apply(:interruption)
    expect scene.plate.row.symbols() == start.plate.row.symbols()
  }
}
