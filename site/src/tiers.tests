import ./helpers/samples { as_seen, run, settled, tiers_of, visible_letters }

test "direction and materials go by the whole text" {
  plate = settled("12345678 123 שלום", :narrow)
  expect as_seen(plate) == "32187654321/םולש"
  cut = settled("{"!".repeat(17)}desert", :narrow)
  expect tiers_of(cut).ends_with("des/ert")
  expect cut.row.letters[17..].all(letter => letter.body.material == :sand)
}

test "a lost letter falls past the tiers below, and leaves them alone" {
  var plate = settled("W{"ww ".repeat(9)}", :narrow)
  lowest = visible_letters(plate)[9..].map(letter => letter.body.origin)
  plate.discard(plate.pluck(4))
  var depth = 0.0
  while plate.leftovers.first() is some(lost) {
    depth = lost.body.origin.y
    expect plate.share_fallen(lost) <= 0.0 or depth > 610.0
    plate.advance(1)
  }

  expect tiers_of(plate).split('/').list().size == 3 and depth > 610.0 + 690.0
  for at, letter in visible_letters(plate)[8..] {
    expect letter.body.origin.y.is_near(lowest[at].y, 0.1)
  }
}

test "letters that are deleted with their tier fall as far as if it were still there" {
  var plate = settled("Happy birthday, Josephine!", :narrow)
  plate.retype("")
  run(edit plate, 0.1)
  expect plate.leftovers.size == 24 and plate.leftovers.all(it => plate.share_fallen(it) < 0.0)
  run(edit plate, 3.0)
  expect plate.leftovers.is_empty()
}
