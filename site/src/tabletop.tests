import ./body { Body }
import ./glyph { Glyph, thickness }
import ./helpers/random_play { Move, drawn_text, heading, play }
import ./helpers/samples { expect_in_reading_order, seen_from_right }
import ./helpers/tabletop_steps { place_of, settle }
import ./tiers { Tiers }

// The same letters, stood in their seats fresh from the mold.
fn untouched(scene: Tabletop) -> Tabletop {
  var fresh = copy scene
  for at in 0..scene.plate.row.letters.size {
    var letter = fresh.plate.pluck(at)
    seat = scene.plate.seating.seat_of(letter).point()
    letter.move_body((edit old_body) => { old_body = Body(old_body.glyph, seat) })
    fresh.plate.insert(at, letter)
  }

  settle(edit fresh)
  fresh
}

test "a full row of any text follows its gestures, and comes to rest in order and in shape" (
  seed: u64,
  width: Width,
  moves: [Move; 6],
) {
  set_time_limit(5m)
  var model = drawn_text(seed, max_letters), scene = Tabletop(model.join(""), width)
  scene.apply(:frame(steps_per_second))
  for move in moves {
    play(edit scene, move, edit model)
    expect scene.plate.row.symbols() == model
    expect scene.plate.tiers == Tiers(model, scene.plate.width)
  }

  settle(edit scene)
  expect_in_reading_order(scene.plate, heading(model))
  for letter in scene.plate.row.letters {
    seen = if heading(model) > 0.0 { letter.symbol } else { seen_from_right(letter.symbol) }
    expect letter.body.beads.map(bead => bead.mold) == Glyph(seen).beads
    expect letter.body.beads.all(bead => bead.bend.length() < thickness)
  }

  fresh = untouched(scene)
  for at, letter in scene.plate.row.letters {
    for bead in 0..letter.body.beads.size {
      expect (place_of(scene, at, bead) - place_of(fresh, at, bead)).length() < 2.0
    }
  }
}
