import random
import unicode
import ./body { Body }
import ./glyph { Glyph, thickness }
import ./helpers/random_play {
  Aim, Move, Position, drawn_text, heading, joiners, play, pull_through_resize,
}
import ./helpers/samples { expect_in_reading_order, seen_from_right }
import ./helpers/tabletop_steps {
  drag_to, is_carrying, let_go_at, out, place_of, served, settle, take_hold, type_text,
}
import ./tiers { Tiers }

// The same letters, stood in their seats fresh from the mold.
fn untouched(scene: Tabletop) -> Tabletop {
  var fresh = copy scene
  for at in 0..scene.plate.row.letters.size {
    var letter = fresh.plate.pluck(at)
    seat = scene.plate.seating.seat_of(letter).point()
    letter.move_body((edit old_body) => { old_body = Body(old_body.glyph, seat) })
    fresh.plate.insert(at, letter)
  }

  settle(edit fresh)
  fresh
}

test "a full row of any text follows its gestures, and comes to rest in order and in shape" (
  seed: u64,
  width: Width,
  moves: [Move; 6],
) {
  set_time_limit(5m)
  var model = drawn_text(seed, max_letters), scene = Tabletop(model.join(""), width)
  scene.apply(:frame(steps_per_second))
  for move in moves {
    play(edit scene, move, edit model)
    expect scene.plate.row.symbols() == model
    expect scene.plate.tiers == Tiers(model, scene.plate.width)
  }

  settle(edit scene)
  expect_in_reading_order(scene.plate, heading(model))
  for letter in scene.plate.row.letters {
    seen = if heading(model) > 0.0 { letter.symbol } else { seen_from_right(letter.symbol) }
    expect letter.body.beads.map(bead => bead.mold) == Glyph(seen).beads
    expect letter.body.beads.all(bead => bead.bend.length() < thickness)
  }

  fresh = untouched(scene)
  for at, letter in scene.plate.row.letters {
    for bead in 0..letter.body.beads.size {
      expect (place_of(scene, at, bead) - place_of(fresh, at, bead)).length() < 2.0
    }
  }
}

test "a full row of any one material turns round, with every letter kept" {
  set_time_limit(120s)
  word = each("م", "W", " ice", " air", " dry", " melt", " dough")
  rest = unicode.first_graphemes(word.repeat(max_letters), max_letters - 1)
  var scene = served("H{rest}")
  for first in ["ש", "H"] {
    before = copy scene.plate.row.letters
    type_text(edit scene, "{first}{rest}", max_letters - 1)
    expect scene.plate.row.letters[1..] == before[1..]
    settle(edit scene)
    expect_in_reading_order(scene.plate, heading([first]))
  }
}

test "a letter that's let go where it was taken from goes back to its old place" (
  seed: u64,
  size: Position,
  wait: u8,
) {
  set_time_limit(120s)

  // A wide letter that's alone at one end leaves the row furthest behind it.
  var start = Tabletop("W {drawn_text(seed, size / 2).join("")} W")
  start.apply(:frame(Int(wait) * 2))
  for letter in start.plate.row.letters {
    for point in letter.body.positions() {
      var scene = copy start
      take_hold(edit scene, point, Vector { y: -600.0 })
      expect is_carrying(scene)
      let_go_at(edit scene, point)
      expect scene.plate.row.letters == start.plate.row.letters
    }
  }
}

test "each letter of a full row can be taken, and set down at either end" {
  set_time_limit(120s)
  start = symbols_of("{each("a", "ש")}bcdefghijklmnopqrstuvwxyz.'🎂7ABCDEFGHIJKLMNOPQRSTUVWXYZ#%@ß")
  landed = served(start.join(""))
  for at in 0..max_letters {
    for before in [0, max_letters - 1] {
      var scene = copy landed, model = copy start
      play(edit scene, :set_down(Aim { letter: at, bead: 0 }, before), edit model)
      expect scene.plate.row.symbols() == model and model[before] == start[at]
    }
  }
}

test "an interrupted letter goes back to its old place, and every letter keeps its motion" (
  seed: u64,
  aim: Aim,
  x: i8,
  y: i8,
) {
  set_time_limit(120s)
  var scene = Tabletop(drawn_text(seed, max_letters).join(""))
  scene.apply(:frame(10))
  ids = scene.plate.row.letters.map(letter => letter.id)
  if not pull_through_resize(edit scene, aim, out) { return }
  drag_to(edit scene, Vector { x: F64(x) * 16.0, y: F64(y) * 4.0 })
  scene.apply(:frame(40))
  :carrying(letter, _, _) = copy scene.hand else panic("the letter didn't come out")
  rest = copy scene.plate.row.letters
  scene.apply(:interruption)
  expect scene.plate.row.letters == rest[..aim.letter] + [letter] + rest[aim.letter..]
  expect scene.plate.row.letters.map(it => it.id) == ids and scene.plate.leftovers.is_empty()
}

test "an interruption or a putting back parts any characters that the pluck joined" (
  seed: u64,
  is_interrupted: Bool,
) {
  set_time_limit(120s)
  var dice = random.new(seed)
  start = Tabletop(List.filled_by(2 * max_letters, _ => joiners[dice.below(joiners.size)]).join(""))
  for at, letter in start.plate.row.letters {
    var scene = copy start
    take_hold(edit scene, letter.body.position(0), Vector { y: -6000.0 })
    expect scene.plate.row.index_of(letter.id) is none
    if not is_interrupted { drag_to(edit scene, letter.body.position(0)) }
    scene.apply(if is_interrupted { :interruption } else { :let_go })
    expect scene.plate.row.symbols() == start.plate.row.symbols()
    expect scene.plate.row.letters[at] == letter
  }
}

// Once the x is out, the last half of a flag stands alone, and could be kept as the first in its
// stead.
test "parting the halves of a flag keeps the letter that went back between them" {
  var scene = Tabletop("🇺x🇸🇺")
  x = copy scene.plate.row.letters[1]
  take_hold(edit scene, x.body.position(0), out)
  drag_to(edit scene, x.body.position(0))
  scene.apply(if each(true, false) { :let_go } else { :interruption })
  expect scene.plate.row.symbols() == ["🇺", "x", "🇸🇺"] and scene.plate.row.letters[1] == x
}
