import ./samples { settled }
import ./springs { steps_per_second }

fn top_of(plate: Plate, at: Int) -> Vector {
  plate.row.letters[at].body.positions().min_by(bead => bead.y) else panic("that's a space")
}

fn holding(plate: Plate, at: Int) -> Hand {
  var hand = Hand.empty
  hand.grab(plate, top_of(plate, at), reach: 40.0)
  hand
}

test "a gentle pull stretches a letter while its feet stick, and it springs back" {
  var plate = settled("jam"), hand = holding(plate, 1)
  top = top_of(plate, 1)
  hand.move_to(edit plate, top + Vector { y: -140.0 })
  hand.advance(edit plate, steps_per_second)
  expect top_of(plate, 1).y.is_near(top.y - 140.0, 1.0)
  expect plate.row.letters[1].body.positions().any(bead => bead.y > -1.0)
  hand.let_go(edit plate)
  hand.advance(edit plate, 3 * steps_per_second)
  expect plate.row.text() == "jam" and top_of(plate, 1).y.is_near(top.y, 1.0)
}

test "a long pull plucks the very letter that's held, and not its twin" {
  at = each(2, 3)
  var plate = settled("dessert"), hand = holding(plate, at)
  before = copy plate.row.letters
  hand.move_to(edit plate, top_of(plate, at) + Vector { y: -160.0 })
  expect plate.row.letters == before[..at] + before[at + 1..]
  hand.let_go(edit plate)
  expect plate.leftovers.map(letter => letter.id) == [before[at].id]
}

test "pulling a letter sideways shoves its neighbor" {
  var plate = settled("HH"), hand = holding(plate, 0)
  before = plate.row.letters[1].body.origin.x
  hand.move_to(edit plate, top_of(plate, 0) + Vector { x: 120.0 })
  hand.advance(edit plate, steps_per_second)
  expect plate.row.letters[1].body.origin.x > before + 5.0
}

test "a grab at thin air holds nothing" {
  var hand = Hand.empty
  hand.grab(settled("jam"), Vector { y: -250.0 }, reach: 40.0)
  expect hand is :empty
}

test "a pull follows its letter through an edit, and takes no other if that's deleted" {
  (typed, left) = each(("a jam", "a jm"), ("jim", "jim"))
  var plate = settled("jam"), hand = holding(plate, 1)
  plate.retype(typed)
  hand.advance(edit plate, 10)
  hand.move_to(edit plate, Vector { y: -300.0 })
  hand.let_go(edit plate)
  expect plate.row.text() == left
}
