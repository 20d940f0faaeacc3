import ./samples { dishes_under, settled }
import ./springs { steps_per_second }

fn top_of(plate: Plate, at: Int) -> Vector {
  plate.row.letters[at].body.positions().min_by(bead => bead.y) else panic("that's a space")
}

fn holding(plate: Plate, at: Int) -> Hand {
  var hand = Hand.empty
  hand.grab(plate, top_of(plate, at), reach: 40.0, dishes: dishes_under(plate))
  hand
}

test "a gentle pull stretches a letter while its feet stick, and it springs back" {
  var plate = settled("jam"), hand = holding(plate, 1)
  top = top_of(plate, 1)
  hand.move_to(edit plate, top + Vector { y: -140.0 })
  hand.advance(edit plate, steps_per_second)
  expect top_of(plate, 1).y.is_near(top.y - 140.0, 1.0)
  expect plate.row.letters[1].body.positions().any(bead => bead.y > -1.0)
  hand.let_go(edit plate)
  hand.advance(edit plate, 3 * steps_per_second)
  expect plate.row.text() == "jam" and top_of(plate, 1).y.is_near(top.y, 1.0)
}

test "a released letter recovers frame by frame, while another is being pulled" {
  var plate = settled("🎂 to you"), hand = holding(plate, 0)
  before = plate.row.letters[0].body.positions()
  hand.move_to(edit plate, top_of(plate, 0) + Vector { y: -140.0 })
  hand.advance(edit plate, steps_per_second)
  expect top_of(plate, 0).y < -200.0
  hand.let_go(edit plate)
  hand = holding(plate, 7)
  hand.move_to(edit plate, top_of(plate, 7) + Vector { y: -140.0 })
  steps = each(1, 4, 12)
  for _ in 0..2 * steps_per_second / steps { hand.advance(edit plate, steps) }
  expect top_of(plate, 7).y < -200.0
  for bead, position in plate.row.letters[0].body.positions() {
    expect (position - before[bead]).length() < 2.0
  }
}

test "a long pull plucks the very letter that's held, and not its twin" {
  at = each(2, 3)
  var plate = settled("dessert"), hand = holding(plate, at)
  before = copy plate.row.letters
  hand.move_to(edit plate, top_of(plate, at) + Vector { y: -160.0 })
  expect plate.row.letters == before[..at] + before[at + 1..]
  hand.let_go(edit plate)
  expect plate.leftovers.map(letter => letter.id) == [before[at].id]
}

test "pulling a letter sideways shoves its neighbor" {
  var plate = settled("HH"), hand = holding(plate, 0)
  before = plate.row.letters[1].body.origin.x
  hand.move_to(edit plate, top_of(plate, 0) + Vector { x: 120.0 })
  hand.advance(edit plate, steps_per_second)
  expect plate.row.letters[1].body.origin.x > before + 5.0
}

test "a grab at thin air holds nothing" {
  var hand = Hand.empty
  plate = settled("jam")
  hand.grab(plate, Vector { y: -250.0 }, reach: 40.0, dishes: dishes_under(plate))
  expect hand is :empty
}

test "a pull follows its letter through an edit, and takes no other if that's deleted" {
  (typed, left) = each(("a jam", "a jm"), ("jim", "jim"))
  var plate = settled("jam"), hand = holding(plate, 1)
  plate.retype(typed)
  hand.advance(edit plate, 10)
  hand.move_to(edit plate, Vector { y: -300.0 })
  hand.let_go(edit plate)
  expect plate.row.text() == left
}

test "the row parts under a carried letter, which goes in where it's let go" {
  var plate = settled("bread"), hand = holding(plate, 1)
  hand.move_to(edit plate, Vector { y: -300.0 })
  hand.advance(edit plate, 3 * steps_per_second)
  (a, d) = (plate.row.letters[2].body.origin.x, plate.row.letters[3].body.origin.x)
  hand.move_to(edit plate, Vector { x: (a + d) / 2.0, y: -80.0 })
  hand.advance(edit plate, 3 * steps_per_second)

  // An r is 44 wide, and its stroke adds 27.
  gap = plate.row.letters[3].body.origin.x - plate.row.letters[2].body.origin.x - (d - a)
  expect gap.is_near(71.0, 5.0) and plate.row.text() == "bead"
  hand.let_go(edit plate)
  expect plate.row.text() == "beard" and plate.leftovers.is_empty()
}

test "a carried letter follows the hand, and is lost if it's let go clear of the row on any side" {
  (x, y) = each((0.0, -200.0), (0.0, 120.0), (-400.0, -40.0), (400.0, -40.0))
  var plate = settled("jam"), hand = holding(plate, 1)
  hand.move_to(edit plate, Vector { y: -300.0 })
  hand.move_to(edit plate, Vector { x, y })
  hand.advance(edit plate, steps_per_second)
  :carrying(letter, pull, _) = hand else panic("the letter didn't come out")
  expect (letter.body.position(pull.grip.bead) - Vector { x, y }).length() < 1.0
  hand.let_go(edit plate)
  expect plate.row.text() == "jm"
}

test "a letter goes to the nearest opening from the dish, above it or near the row, and nowhere else" {
  set_time_limit(120s)
  (text, at) = each(("i", 0), ("Émile", 0), ("WWWhello", 1), ("Happy birthday, dear Grandma!!", 29))
  var plate = settled(text), hand = holding(plate, at)
  (dish, start) = (dishes_under(plate)[0], top_of(plate, at))
  id = plate.row.letters[at].id
  hand.move_to(edit plate, start + Vector { y: -200.0 })
  ceiling = min(-140.0, start.y - 27.0)
  left = min(plate.seating.lines[0].left - 150.0, start.x - 27.0)
  right = max(plate.seating.lines[0].right + 150.0, start.x + 27.0)
  for column in -40..=40 {
    across = F64(column) / 32.5
    x = dish.middle + across * dish.reach
    for y in List.filled_by(80, step => F64(step) * 6.0 - 260.5) {
      var dropped = copy plate, holder = copy hand
      holder.move_to(edit dropped, Vector { x, y })
      holder.let_go(edit dropped)
      is_by_dish = across.abs() < 1.0 and y < 27.0 + dish.depth * (1.0 - across * across).sqrt()
      is_by_row = left < x < right and y < 70.0
      place = dropped.row.index_of(id)
      expect (place is not none) == (y > ceiling and (is_by_dish or is_by_row))
      for other, letter in plate.row.letters {
        if place is some(to) { expect (other < to) == (plate.seating.seat_of(letter).x < x) }
      }
    }
  }
}

test "a tall or floating letter that's held by its top can be put back where it stood" {
  text = each("light", "Émile")
  var plate = settled(text), hand = holding(plate, 0)
  top = top_of(plate, 0)
  hand.move_to(edit plate, top + Vector { y: -200.0 })
  expect hand is :carrying(_, _, _)
  hand.move_to(edit plate, top)
  hand.advance(edit plate, steps_per_second)
  hand.let_go(edit plate)
  expect plate.row.text() == text
}

test "a press that barely moves is a poke, and the end of a stretch isn't" {
  (distance, is_poke) = each((3.0, true), (30.0, false))
  var plate = settled("jam"), hand = holding(plate, 1)
  before = copy plate.row.letters
  hand.move_to(edit plate, top_of(plate, 1) + Vector { y: -distance })
  hand.let_go(edit plate)
  for at, letter in plate.row.letters { expect (letter != before[at]) == (is_poke and at == 1) }
}

test "a letter can't go back onto a plate that has filled up meanwhile" {
  var plate = settled("jam"), hand = holding(plate, 0)
  hand.move_to(edit plate, Vector { y: -300.0 })
  plate.retype("o".repeat(60))
  hand.move_to(edit plate, Vector { y: -40.0 })
  hand.let_go(edit plate)
  expect plate.row.text() == "o".repeat(60)
}

table Phrase | text: Str {
  blank      | ""
  sweet      | "dessert"
  mixed      | "Hi, jo?"
  special    | "desert ice honey air"
  spaced     | "s e  t"
}

type Move = typing(Phrase) | grab(u8) | drag(i8, i8) | let_go | jiggle

test "whatever is done to them, the letters come to rest in order and in shape" (
  moves: [Move; 12],
) {
  set_time_limit(120s)
  var plate = Plate("dessert"), hand = Hand.empty
  for move in moves {
    match move {
      :typing(phrase) => plate.retype(phrase.text)
      :grab(choice) => if plate.row.letters.get(Int(choice) % 7) is some(letter) {
        point = letter.body.origin + Vector { y: -F64(choice) / 2.0 }
        hand.grab(plate, point, reach: 200.0, dishes: dishes_under(plate))
      }
      :drag(x, y) => hand.move_to(edit plate, Vector { x: F64(x), y: F64(y) } * 4.0)
      :let_go => hand.let_go(edit plate)
      :jiggle => plate.jiggle()
    }

    hand.advance(edit plate, 30)
  }

  hand.let_go(edit plate)
  for _ in 0..15 {
    if not plate.is_still() { hand.advance(edit plate, steps_per_second) }
  }

  expect plate.is_still()
  bodies = plate.row.letters.map(letter => letter.body).filter(body => not body.beads.is_empty())
  for at in 1..bodies.size { expect bodies[at - 1].origin.x < bodies[at].origin.x }
  for body in bodies { expect body.beads.all(bead => bead.bend.length() < 22.0) }
}

test "sand hardly stretches, and honey stretches further than pudding can" {
  (text, pull, rise) =
    each(("desert", 100.0, 14.0), ("dessert", 100.0, 100.0), ("honey", 210.0, 210.0))
  var plate = settled(text), hand = holding(plate, 0)
  top = top_of(plate, 0)
  hand.move_to(edit plate, top + Vector { y: -pull })
  hand.advance(edit plate, steps_per_second)
  expect plate.row.text() == text and (top.y - top_of(plate, 0).y).is_near(rise, 2.0)
}

test "in a right-to-left row, a letter shoves its neighbor, and the row parts under a carried one" {
  var plate = settled("שלום"), hand = holding(plate, 1)
  before = plate.row.letters[2].body.origin.x
  hand.move_to(edit plate, top_of(plate, 1) + Vector { x: -120.0 })
  hand.advance(edit plate, steps_per_second)
  expect plate.row.letters[2].body.origin.x < before - 5.0

  hand.move_to(edit plate, Vector { y: -300.0 })
  hand.advance(edit plate, 3 * steps_per_second)
  (vav, mem) = (plate.row.letters[1].body.origin.x, plate.row.letters[2].body.origin.x)
  hand.move_to(edit plate, Vector { x: (vav + mem) / 2.0, y: -80.0 })
  hand.advance(edit plate, 3 * steps_per_second)

  // A dollop is 84 wide, and its stroke adds 27.
  gap = plate.row.letters[1].body.origin.x - plate.row.letters[2].body.origin.x - (vav - mem)
  expect gap.is_near(111.0, 5.0)
}
