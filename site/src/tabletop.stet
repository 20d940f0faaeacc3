// The plate and the hand that's over it. The page changes them only through this type, so a rule
// that ties the two together holds in whatever order its events come.
import ./breaks { Width }
import ./dish_shape { DishShape }
import ./glyph { symbols_of }
import ./hand { Hand }
import ./landing { is_at_press }
import ./matching { Untouched }
import ./plate { Plate }
import ./press { Pointer }
import ./row { max_letters }
import ./springs { steps_per_second }

pub type Tabletop {
  pub readonly plate: Plate,
  pub readonly hand: Hand,
  // Whatever's moving was last stirred by a hand or by Jiggle, and not by an edit or a resize.
  pub readonly is_playing: Bool = false,
}
  claim @hand.goes_with(@plate)
  // The breaks can be out of date only while a letter is held.
  claim if @hand is :empty { @plate.is_broken_afresh() }

pub type Happening =
  | new_text(text: Text, untouched: Untouched)
  | resize(Width)
  | jiggle
  | grab(pointer: Pointer, reach: F64, dishes: List<DishShape>)
  | drag(Pointer)
  | let_go
  | interruption
  | frame(steps: Size)

pub fn Tabletop.new(text: Str, width: Width = :wide) -> Tabletop {
  Tabletop { plate: Plate(text, width), hand: :empty }
}

pub fn Tabletop.apply(edit self, happening: Happening) {
  // The box gets back the very text that was typed or undone, if it fits. Splitting a text into
  // characters is only tested to lose nothing.
  claim if happening is :new_text(text, _) {
    symbols = symbols_of(text)
    if symbols.size <= max_letters and symbols.join("") == text { @plate.row.text() == text }
  }

  claim if happening is :resize(_) | :jiggle | :grab(_, _, _) | :frame(_)
      and symbols_of(old @plate.row.text()) == old @plate.row.symbols() {
    @plate.row.symbols() == old @plate.row.symbols()
  }

  // Short of a pluck, no stretch or kneading changes the spelling, however it ends.
  claim if happening is :drag(_) | :let_go | :interruption
      and old @hand is not :carrying(_, _, _)
      and @hand is not :carrying(_, _, _)
      and symbols_of(old @plate.row.text()) == old @plate.row.symbols() {
    @plate.row.symbols() == old @plate.row.symbols()
  }

  // While a letter is held and the text isn't edited, no other letter changes tier.
  claim if @hand is not :empty and happening is not :new_text(_, _) {
    @plate.keeps_tiers_of(old @plate)
  }

  // Nothing sets back a letter's recovery, apart from a frame in which it's pulled.
  spec elapsed = if happening is :frame(count) { count } else { 0 }
  claim every before in old @plate.row.letters {
    every after in @plate.row.letters {
      if after.id == before.id and not @hand.is_pulling(after.id) {
        after.body.has_rested(before.body, elapsed)
      }
    }
  }

  // No kneaded shape fades with time, and Jiggle smooths them all.
  claim if happening is :frame(_) { @plate.seating.has_same_shapes(old @plate.seating) }
  claim if happening is :jiggle { @plate.seating.is_all_plain() }

  match happening {
    :new_text(text, untouched) => @hand.hold_through_edit(edit @plate, text, untouched)
    :resize(width) => @plate.set_width(width)
    :jiggle => @plate.jiggle()
    :grab(pointer, reach, dishes) => @hand.grab(@plate, pointer, reach, dishes)
    :drag(pointer) => @hand.move_to(edit @plate, pointer)
    :let_go => @hand.let_go(edit @plate, is_interrupted: false)
    :interruption => @hand.let_go(edit @plate, is_interrupted: true)
    :frame(steps) => @hand.advance(edit @plate, steps)
  }

  // Recovery is shown for the happening first, since joining only keeps letters or makes new ones.
  prove every before in old @plate.row.letters {
    every after in @plate.row.letters {
      if after.id == before.id and not @hand.is_pulling(after.id) {
        after.body.has_rested(before.body, elapsed)
      }
    }
  }

  // Without this step, the proof needs a much longer search.
  prove @hand.goes_with(@plate)

  if happening is :frame(_) { return }
  @is_playing = match happening {
    :grab(_, _, _) | :jiggle => true
    :new_text(_, _) | :resize(_) => @hand is not :empty
    else => @is_playing
  }

  @plate.join_characters()
  if @hand is :empty { @plate.break_again() }
}

// The letter is in the row, and isn't being pulled.
fn Tabletop.is_leaving_alone(self, id: Int) -> Bool {
  @plate.row.letters.any(letter => letter.id == id) and not @hand.is_pulling(id)
}

// A letter has recovered once it's been left alone for two seconds, however those are cut into
// frames, and whatever else happens meanwhile. This is only here to be proved.
pub fn released_letter_recovers(
  take scene: Tabletop,
  happenings: [Happening],
  id: Int,
) -> ProofOnly<Bool> {
  claim result

  var steps_alone = 0
  for happening in happenings {
    invariant steps_alone == 0 or scene.is_leaving_alone(id)
    invariant every letter in scene.plate.row.letters {
      if letter.id == id {
        letter.body.steps_left_alone >= min(steps_alone, 2 * steps_per_second)
      }
    }

    scene.apply(happening)
    if happening is :frame(steps) { steps_alone += steps }
    if not scene.is_leaving_alone(id) { steps_alone = 0 }
  }

  proof_only(
    every letter in scene.plate.row.letters {
      if letter.id == id and steps_alone >= 2 * steps_per_second { letter.body.is_in_shape() }
    }
  )
}

// A gesture that's interrupted, with no edit during it, leaves the text as it was before the press,
// wherever the pointer went. This too is only here to be proved.
pub fn interruption_keeps_text(take scene: Tabletop, happenings: [Happening]) -> ProofOnly<Bool> {
  proved require scene.hand is :empty
  proved require symbols_of(scene.plate.row.text()) == scene.plate.row.symbols()
  claim result

  before = scene.plate.row.symbols()
  for happening in happenings {
    invariant if scene.hand is :carrying(_, _, source) {
      source.has_old_place and source.text == before.join("")
    } else {
      scene.plate.row.symbols() == before
    }

    if happening is not :new_text(_, _) | :let_go { scene.apply(happening) }
  }

  scene.apply(:interruption)
  proof_only(scene.hand is :empty and scene.plate.row.symbols() == before)
}

// So does one that ends where it was pressed, on one dish or a stand. This is only here to be
// proved.
pub fn putting_back_keeps_text(
  take scene: Tabletop,
  press: Pointer,
  reach: F64,
  dishes: [DishShape],
  happenings: [Happening],
  end: Pointer,
) -> ProofOnly<Bool> {
  proved require scene.hand is :empty and is_at_press(end.point, press.point)
  proved require symbols_of(scene.plate.row.text()) == scene.plate.row.symbols()
  claim result

  before = scene.plate.row.symbols()
  scene.apply(:grab(press, reach, dishes))
  for happening in happenings {
    invariant scene.hand.came_from(press.point)
    invariant if scene.hand is :carrying(_, _, source) {
      source.has_old_place and source.text == before.join("")
    } else {
      scene.plate.row.symbols() == before
    }

    if happening is :drag(_) | :resize(_) | :jiggle | :frame(_) { scene.apply(happening) }
  }

  scene.apply(:drag(end))
  scene.apply(:let_go)
  proof_only(scene.hand is :empty and scene.plate.row.symbols() == before)
}
