import random
import ./helpers/samples {
  as_seen, expect_in_reading_order, run, settled, tiers_of, visible_letters,
}
import ./plate { Plate }
import ./row { Letter }

fn bends(letter: Letter) -> List<F64> {
  letter.body.beads.flat_map(bead => [bead.bend.x, bead.bend.y])
}

test "each tier's letters come to rest on it, one tier under another" {
  plate = settled("Happy birthday, Josephine!", :narrow)
  expect plate.is_still() and as_seen(plate) == "Happy/birthday,/Josephine!"
  expect plate.tiers.floors == [0.0, 305.0, 610.0]
  middles = plate.seating.lines.map(line => (line.left + line.right) / 2.0)
  expect middles.all(middle => middle.is_near(middles[0], 0.05))
}

test "kept letters travel up and down in any material, without jumping" {
  set_time_limit(120s)
  word = each("word", "sand", "cold", "melt", "air!")
  var plate = settled("Yummy dessert {word} x", :narrow)
  for (text, wanted) in [
    ("Yummy {word} x", "Yummy{word}x"),
    ("Wonderfully {word}", "Wonderfully/{word}"),
  ] {
    before = copy plate.row
    kept = plate.retype(text)
    expect kept.all(pair => plate.row.letters[pair.to] == before.letters[pair.from])
    expect kept.size >= 5
    for _ in 0..10 * 60 {
      earlier = visible_letters(plate).map(letter => letter.body.origin)
      plate.advance(4)
      for at, letter in visible_letters(plate) {
        expect (letter.body.origin - earlier[at]).length() < 40.0
      }
    }

    expect plate.is_still() and as_seen(plate) == wanted
  }
}

test "a wider window brings the same letters to one dish, and a narrower one parts them again" {
  var plate = settled("Happy birthday, Josephine!", :narrow)
  for (width, wanted) in [
    (Width.wide, "Happybirthday,Josephine!"),
    (:narrow, "Happy/birthday,/Josephine!"),
  ] {
    before = copy plate.row
    plate.set_width(width)
    plate.break_again()
    expect plate.row == before and not plate.is_still()
    run(edit plate, 10.0)
    expect plate.is_still() and as_seen(plate) == wanted
  }
}

test "an edit doesn't stir the tiers above the first that it changes" {
  (text, typed, after_caret, above) = each(
    ("Hello there, ", "Hello there, J", 0, 12),
    ("Hello there, J", "Hello there, ", 0, 12),
    ("Hello there J", "Hello there ", 0, 11),
    ("Happy  birthday, Jo", "Happy birthday, Jo", 13, 5),
    ("Happy birthday, Josephine!", "Happy birthday, Ǻ Josephine!", 11, 5),
    ("Happy birthday, Josephine!", "Happy birthday, Josephine! Yo", 0, 15),
  )
  var plate = settled(text, :narrow)
  before = plate.row.letters[..above].flat_map(letter => letter.body.positions())
  plate.retype(typed, after_caret)
  for _ in 0..60 {
    run(edit plate, 0.05)
    now = plate.row.letters[..above].flat_map(letter => letter.body.positions())
    for at, bead in now { expect (bead - before[at]).length() < 0.1 }
  }
}

test "typing at the end of any tier centers the stand again without bending a letter" {
  var plate = settled("Happy birthday, Josephine!", :narrow)
  before = copy plate.row
  kept = plate.retype(each("Happy W birthday, Josephine!", "Happy birthday, W Josephine!"))
  expect not plate.seating.is_centered()
  for _ in 0..60 {
    run(edit plate, 0.05)
    for pair in kept {
      was = bends(before.letters[pair.from])
      for at, bend in bends(plate.row.letters[pair.to]) { expect bend.is_near(was[at], 0.1) }
    }
  }

  expect plate.seating.is_centered()
}

test "a letter that falls through a tier doesn't touch it" {
  var plate = settled("Wonderfully", :narrow)
  before = plate.row.letters.flat_map(letter => letter.body.positions())
  plate.retype("Wonderfully {each("WWW", "WW")} masterpiece")
  for _ in 0..100 {
    run(edit plate, 0.02)
    now = plate.row.letters[..11].flat_map(letter => letter.body.positions())
    for at, bead in now { expect (bead - before[at]).length() < 0.1 }
  }
}

test "a pluck leaves the breaks and the floors alone, until they're worked out again" {
  (text, at, held, after) = each(
    ("Yummy dessert for you", 8, "Yummy/desert for/you", "Yummy desert/for you"),
    ("Wonderfully a masterpiece", 12, "Wonderfully//masterpiece", "Wonderfully/masterpiece"),
    ("Wonderfully Ǻ masterpiece", 12, "Wonderfully//masterpiece", "Wonderfully/masterpiece"),
    ("Wonderfully 🇸x🇪 masterpiece", 13, "Wonderfully/🇸🇪/masterpiece", "Wonderfully/🇸🇪/masterpiece"),
    ("{"a".repeat(20)}🇸x🇪b", 21, "{"a".repeat(20)}/🇸🇪b", "{"a".repeat(20)}/🇸🇪b"),
    ("{"a".repeat(19)}🇸x🇪b", 20, "{"a".repeat(19)}🇸🇪/b", "{"a".repeat(19)}🇸🇪/b"),
  )
  var plate = Plate(text, :narrow)
  floors = copy plate.tiers.floors
  _ = plate.pluck(at)
  plate.join_characters()
  expect tiers_of(plate) == held and plate.tiers.floors == floors
  plate.break_again()
  expect tiers_of(plate) == after
}

test "direction and materials go by the whole text" {
  plate = settled("12345678 123 שלום", :narrow)
  expect as_seen(plate) == "32187654321/םולש"
  cut = settled("{"!".repeat(17)}desert", :narrow)
  expect tiers_of(cut).ends_with("des/ert")
  expect cut.row.letters[17..].all(letter => letter.body.material == :sand)
}

test "a lost letter falls past the tiers below, and leaves them alone" {
  var plate = settled("W{"ww ".repeat(9)}", :narrow)
  lowest = visible_letters(plate)[9..].map(letter => letter.body.origin)
  plate.discard(plate.pluck(4))
  var depth = 0.0
  while plate.leftovers.first() is some(lost) {
    depth = lost.body.origin.y
    expect plate.share_fallen(lost) <= 0.0 or depth > 610.0
    plate.advance(1)
  }

  expect tiers_of(plate).split('/').list().size == 3 and depth > 610.0 + 690.0
  for at, letter in visible_letters(plate)[8..] {
    expect letter.body.origin.y.is_near(lowest[at].y, 0.1)
  }
}

test "letters that are deleted with their tier fall as far as if it were still there" {
  var plate = settled("Happy birthday, Josephine!", :narrow)
  plate.retype("")
  run(edit plate, 0.1)
  expect plate.leftovers.size == 24 and plate.leftovers.all(it => plate.share_fallen(it) < 0.0)
  run(edit plate, 3.0)
  expect plate.leftovers.is_empty()
}

test "crumbs lie on the dish of the sand that shed them, and go when it travels on" {
  var plate = settled("Yummiest desert for you", :narrow)
  for (text, floor) in [("Yummiest desert for you", 305.0), ("Yummy desert for you", 0.0)] {
    plate.retype(text)
    run(edit plate, 8.0)
    expect plate.is_still() and plate.crumbs.all.size > 10

    // One that's shed on the way up can lie nearer the front than one that falls.
    expect plate.crumbs.all.all(crumb => 10.0 < crumb.position.y - floor <= 58.0)
  }
}

test "a lost sand letter's crumbs fall past the tiers below" {
  var plate = settled("Yummy desert for you", :narrow)
  plate.discard(plate.pluck(8))
  run(edit plate, 0.85)
  expect plate.crumbs.all.count(crumb => crumb.position.y > 305.0) > 30
}

test "a letter that's typed on a lower tier starts above it, and clear of the letters over it" {
  var plate = settled("Hello there, ", :narrow)
  plate.retype("Hello there, J")
  expect plate.row.letters[13].body.positions().all(bead => 80.0 < bead.y < 305.0 - 80.0)
}

test "wherever an edit is, the tiers above the first that it changes keep their letters and seats" (
  seed: u64,
  width: Width,
) {
  var dice = random.new(seed), symbols = List<Text>(), plate = Plate("", width)
  for _ in 0..12 {
    from = dice.below(symbols.size + 1)
    to = min(from + dice.below(4), symbols.size)
    size = min(dice.below(if dice.below(3) == 0 { 40 } else { 3 }), 60 - symbols.size)
    added: List<Text> = List.filled_by(size, _ => ["a", "b", "W", "Ǻ", " "][dice.below(5)])
    after_caret = symbols.size - to
    symbols = symbols[..from] + added + symbols[to..]
    before = copy plate
    plate.retype(symbols.join(""), after_caret)
    (was, now) = (
      tiers_of(before).split('/').list().map(it => "{it}"),
      tiers_of(plate).split('/').list().map(it => "{it}"),
    )
    for tier in 0..min(was.size, now.size) {
      span = before.tiers.on_dish(tier)
      if span.to > from or was[tier].trim_end() != now[tier].trim_end() { break }
      for at in span.from..span.to {
        letter = plate.row.letters[at]
        if letter.symbol == " " { continue }
        expect letter == before.row.letters[at]
        expect (
          plate.seating.seat_of(letter).point() - before.seating.seat_of(letter).point()
        ).length() < 0.001
      }
    }
  }
}

test "a letter that sags a long way still stands on its own tier" {
  expect_in_reading_order(settled("Wonderfully PS\u{303}# gS\u{303}ł", :narrow), 1.0)
}
