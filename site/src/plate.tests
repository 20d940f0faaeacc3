import unicode
import ./glyph { thickness }
import ./samples { every_symbol, run, settled }

fn origins(plate: Plate) -> List<F64> { plate.row.letters.map(letter => letter.body.origin.x) }

// The narrowest gap between a letter and the next, which is negative if they press on each other.
fn gap_after(plate: Plate, at: Int) -> F64 {
  var nearest = F64.infinity()
  for a in plate.row.letters[at].body.positions() {
    for b in plate.row.letters[at + 1].body.positions() { nearest = min(nearest, (a - b).length()) }
  }

  nearest - thickness
}

test "new letters start above the plate, and come to rest in reading order" {
  set_time_limit(120s)
  for symbols in symbols_of(every_symbol).chunks(max_letters) {
    var plate = Plate(symbols.join(""))
    expect plate.row.letters.all(letter => letter.body.origin.y <= -240.0)
    run(edit plate, 10.0)
    expect plate.is_still() and origins(plate) == origins(plate).sorted()
  }
}

test "deleting an s from dessert leaves a gap, and desert closes it" {
  var plate = settled("dessert")
  plate.retype("desert")
  expect gap_after(plate, 2) > 60.0
  expect plate.leftovers.map(letter => letter.symbol) == ["s"]
  run(edit plate, 3.0)
  expect gap_after(plate, 2) < 10.0 and plate.leftovers.is_empty()
}

test "an edit in mid-air leaves the kept letters' motion as it was" {
  var plate = Plate("stop")
  run(edit plate, 0.55)
  before = copy plate.row.letters
  plate.retype("tops")
  expect plate.row.letters[..3] == before[1..]
}

test "typing another word at either end doesn't stir the first" {
  var plate = settled("jam")
  before = origins(plate)
  (text, first) = each(("jam tart", 0), ("red jam", 4))
  plate.retype(text)
  for _ in 0..30 {
    run(edit plate, 0.05)
    for at, x in before { expect origins(plate)[first + at].is_near(x, 0.1) }
  }
}

test "a letter leans on its neighbor, and leans further without it" {
  (propped, alone) = (settled("7H"), settled("7"))
  expect -3.0 < gap_after(propped, 0) < 0.0
  expect origins(alone)[0] - alone.seating.left > origins(propped)[0] - propped.seating.left + 3.0
}

test "a jiggle moves every letter, and dies away" {
  var plate = settled("jam")
  plate.jiggle()
  run(edit plate, 0.1)
  expect plate.row.letters.all(letter => letter.body.origin.y < -5.0)
  run(edit plate, 8.0)
  expect plate.is_still()
}

expect Plate("é".repeat(31)).row.text() == "é".repeat(30)

test "the row spells whatever is typed, up to the limit" (texts: List<Text>) {
  var plate = Plate("")
  for text in texts {
    plate.retype(text)
    plate.advance(1)
    expect plate.row.text() == unicode.first_graphemes(text, 30)
  }
}
