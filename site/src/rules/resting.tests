// Every letter comes to rest on its own tier, in order.
import random
import test_tabs { open_tab, wait }
import ../breaks { Width }
import ../glyph { symbols_of, thickness }
import ../helpers/page_steps { drawn_extent, expect_words }
import ../helpers/samples {
  accented, as_seen, every_shape, every_symbol, expect_in_reading_order, gap_after, origins, run,
  settled, tiers_of, visible_letters,
}
import ../helpers/tabletop_steps { drag_to, settle, take_hold, type_text }
import ../plate { Plate }
import ../row { Letter, max_letters }
import ../tabletop { Tabletop }
import ../vector { Vector }

test "new letters start above the plate, and come to rest in reading order" {
  set_time_limit(120s)
  for symbols in symbols_of(every_symbol).chunks(max_letters) {
    var plate = Plate(symbols.join(""))
    expect plate.row.letters.all(
      letter => letter.body.origin.y <= plate.seating.seat_of(letter).floor - 240.0
    )
    run(edit plate, 10.0)
    expect plate.is_still()
    expect_in_reading_order(plate, 1.0)
  }
}

test "a letter leans on its neighbor, and leans further without it" {
  (propped, alone) = (settled("7H"), settled("7"))
  expect -3.0 < gap_after(propped, 0) < 0.0
  expect origins(alone)[0] - alone.seating.lines[0].left
    > origins(propped)[0] - propped.seating.lines[0].left + 3.0
}

test "neighbors that graze each other don't flutter for ever" {
  set_time_limit(120s)
  expect settled(each("yč39", "Oå🎂 G6?=9Iå", "ZEL ñvVHT", "ñsfrozen!V34…z1 air")).is_still()
}

test "a symbol with more accents than it can carry comes to rest" {
  expect settled(each("7\u{303}", "S\u{303}\u{303}")).is_still()
}

test "an accented T with nothing to lean on doesn't keel over" {
  plate = settled(each("T\u{303}", "Ť"))
  expect plate.is_still()
  expect plate.row.letters[0].body.beads.all(bead => bead.bend.length() < thickness)
}

test "every shape, with any accents, comes to rest on its own springs whichever way it leans" {
  set_time_limit(5m)
  for base in symbols_of(every_shape) {
    for symbol in accented(base) + [base] {
      // A row's first letter leans as far right as any, and its fifth about as far left.
      var plate = Plate("{symbol}   {symbol}")
      for _ in 0..15 {
        if not plate.is_still() { run(edit plate, 1.0) }
      }

      beads = plate.row.letters.flat_map(letter => letter.body.beads)
      expect plate.is_still() and beads.all(bead => bead.bend.length() < thickness)
    }
  }
}

test "each tier's letters come to rest on it, one tier under another" {
  plate = settled("Happy birthday, Josephine!", :narrow)
  expect plate.is_still() and as_seen(plate) == "Happy/birthday,/Josephine!"
  expect plate.tiers.floors == [0.0, 305.0, 610.0]
  middles = plate.seating.lines.map(line => (line.left + line.right) / 2.0)
  expect middles.all(middle => middle.is_near(middles[0], 0.05))
}

test "a letter that sags a long way still stands on its own tier" {
  expect_in_reading_order(settled("Wonderfully PS\u{303}# gS\u{303}ł", :narrow), 1.0)
}

test "kept letters travel up and down in any material, without jumping" {
  set_time_limit(120s)
  word = each("word", "sand", "cold", "melt", "air!")
  var plate = settled("Yummy dessert {word} x", :narrow)
  for (text, wanted) in [
    ("Yummy {word} x", "Yummy{word}x"),
    ("Wonderfully {word}", "Wonderfully/{word}"),
  ] {
    before = copy plate.row
    kept = plate.retype(text)
    expect kept.all(pair => plate.row.letters[pair.to] == before.letters[pair.from])
    expect kept.size >= 5
    for _ in 0..10 * 60 {
      earlier = visible_letters(plate).map(letter => letter.body.origin)
      plate.advance(4)
      for at, letter in visible_letters(plate) {
        expect (letter.body.origin - earlier[at]).length() < 40.0
      }
    }

    expect plate.is_still() and as_seen(plate) == wanted
  }
}

test "an edit doesn't stir the tiers above the first that it changes" {
  (text, typed, after_caret, above) = each(
    ("Hello there, ", "Hello there, J", 0, 12),
    ("Hello there, J", "Hello there, ", 0, 12),
    ("Hello there J", "Hello there ", 0, 11),
    ("Happy  birthday, Jo", "Happy birthday, Jo", 13, 5),
    ("Happy birthday, Josephine!", "Happy birthday, Ǻ Josephine!", 11, 5),
    ("Happy birthday, Josephine!", "Happy birthday, Josephine! Yo", 0, 15),
  )
  var plate = settled(text, :narrow)
  before = plate.row.letters[..above].flat_map(letter => letter.body.positions())
  plate.retype(typed, :after_caret(after_caret))
  for _ in 0..60 {
    run(edit plate, 0.05)
    now = plate.row.letters[..above].flat_map(letter => letter.body.positions())
    for at, bead in now { expect (bead - before[at]).length() < 0.1 }
  }
}

test "wherever an edit is, the tiers above the first that it changes keep their letters and seats" (
  seed: u64,
  width: Width,
) {
  var dice = random.new(seed), symbols = List<Text>(), plate = Plate("", width)
  for _ in 0..12 {
    from = dice.below(symbols.size + 1)
    to = min(from + dice.below(4), symbols.size)
    size = min(dice.below(if dice.below(3) == 0 { 40 } else { 3 }), 60 - symbols.size)
    added: List<Text> = List.filled_by(size, _ => ["a", "b", "W", "Ǻ", " "][dice.below(5)])
    after_caret = symbols.size - to
    symbols = symbols[..from] + added + symbols[to..]
    before = copy plate
    plate.retype(symbols.join(""), :after_caret(after_caret))
    (was, now) = (
      tiers_of(before).split('/').list().map(it => "{it}"),
      tiers_of(plate).split('/').list().map(it => "{it}"),
    )
    for tier in 0..min(was.size, now.size) {
      span = before.tiers.on_dish(tier)
      if span.to > from or was[tier].trim_end() != now[tier].trim_end() { break }
      for at in span.from..span.to {
        letter = plate.row.letters[at]
        if letter.symbol == " " { continue }
        expect letter == before.row.letters[at]
        expect (
          plate.seating.seat_of(letter).point() - before.seating.seat_of(letter).point()
        ).length() < 0.001
      }
    }
  }
}

fn bends(letter: Letter) -> List<F64> {
  letter.body.beads.flat_map(bead => [bead.bend.x, bead.bend.y])
}

test "typing at the end of any tier centers the stand again without bending a letter" {
  var plate = settled("Happy birthday, Josephine!", :narrow)
  before = copy plate.row
  kept = plate.retype(each("Happy W birthday, Josephine!", "Happy birthday, W Josephine!"))
  expect not plate.seating.is_centered()
  for _ in 0..60 {
    run(edit plate, 0.05)
    for pair in kept {
      was = bends(before.letters[pair.from])
      for at, bend in bends(plate.row.letters[pair.to]) { expect bend.is_near(was[at], 0.1) }
    }
  }

  expect plate.seating.is_centered()
}

test "a letter that falls through a tier doesn't touch it" {
  var plate = settled("Wonderfully", :narrow)
  before = plate.row.letters.flat_map(letter => letter.body.positions())
  plate.retype("Wonderfully {each("WWW", "WW")} masterpiece")
  for _ in 0..100 {
    run(edit plate, 0.02)
    now = plate.row.letters[..11].flat_map(letter => letter.body.positions())
    for at, bead in now { expect (bead - before[at]).length() < 0.1 }
  }
}

test "a letter that's typed on a lower tier starts above it, and clear of the letters over it" {
  var plate = settled("Hello there, ", :narrow)
  plate.retype("Hello there, J")
  expect plate.row.letters[13].body.positions().all(bead => 80.0 < bead.y < 305.0 - 80.0)
}

table Phrase | text: Str {
  blank      | ""
  sweet      | "dessert"
  mixed      | "Hi, jo?"
  special    | "desert ice honey air"
  spaced     | "s e  t"
}

type Move = typing(Phrase) | grab(u8) | drag(i8, i8) | let_go | jiggle

test "whatever is done to them, the letters come to rest in order and in shape" (
  moves: [Move; 12],
) {
  set_time_limit(120s)
  var scene = Tabletop("dessert")
  for move in moves {
    match move {
      :typing(phrase) => type_text(edit scene, phrase.text)
      :grab(choice) => if scene.plate.row.letters.get(Int(choice) % 7) is some(letter) {
        point = letter.body.origin + Vector { y: -F64(choice) / 2.0 }
        take_hold(edit scene, point, reach: 200.0)
      }
      :drag(x, y) => drag_to(edit scene, Vector { x: F64(x), y: F64(y) } * 4.0)
      :let_go => scene.apply(:let_go)
      :jiggle => scene.apply(:jiggle)
    }

    scene.apply(:frame(30))
  }

  scene.apply(:let_go)
  settle(edit scene)
  bodies =
    scene.plate.row.letters.map(letter => letter.body).filter(body => not body.beads.is_empty())
  for at in 1..bodies.size { expect bodies[at - 1].origin.x < bodies[at].origin.x }
  for body in bodies { expect body.beads.all(bead => bead.bend.length() < 22.0) }
}

test "dessert drops onto the plate" with test_tabs {
  tab = open_tab("/")
  expect_words(tab, "dessert")
  expect drawn_extent(tab, 0).bottom < -200.0
  wait(4s)

  // The typeface's d is 61 wide and 120 high, and it sags a little.
  d = drawn_extent(tab, 0)
  expect d.bottom.is_near(0.0, 2.0) and -120.0 < d.top < -110.0
  expect (d.right - d.left).is_near(61.0, 6.0)
  for at in 1..7 {
    expect drawn_extent(tab, at - 1).right < drawn_extent(tab, at).left
  }
}

test "the last letter of a full plate lands" with test_tabs {
  set_time_limit(120s)
  tab = open_tab("/")
  tab.type("Your words", "Happy birthday to the best sister in the whole world, Josie!")
  wait(3s)
  expect_words(tab, "Happy birthday to the best sister in the whole world, Josie!")
  expect drawn_extent(tab, 59).bottom.is_near(610.0, 5.0)
}
