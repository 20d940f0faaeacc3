// Everything that's on the stand or falling off it. Its methods keep the letters, their tiers and
// their seats in agreement.
import ./breaks { Width }
import ./direction { direction_of }
import ./fitting { fitted, is_cut_to_fit, only_adds, unchanged_tail }
import ./glyph { symbols_of }
import ./leftovers { Leftovers }
import ./matching { Kept, Untouched, is_matching }
import ./row { Letter, Row, max_letters }
import ./seating { Seating }
import ./springs { steps_per_second }
import ./stepping { Handling, have_rested, step_row }
import ./tiers { Tiers }
import ./vector { Vector }

const drop_height = 240.0

// On a lower tier, a letter that's typed starts just under the dish above.
const low_drop_height = 100.0

pub type Plate {
  pub readonly row: Row,
  pub readonly width: Width,
  pub readonly tiers: Tiers,
  pub readonly seating: Seating,
  pub readonly leftovers: Leftovers = Leftovers(),
  quiet_steps: Int = 0,
}
  claim every letter in @row.letters { @seating.has_seat(letter.id) }
  // Each letter is on just one tier, and it's that tier's floor that its seat is on.
  claim @tiers.places.size == @row.letters.size
  claim every at, letter in @row.letters {
    @seating.is_on(letter.id, @tiers, @tiers.places[at].tier)
  }
  // Whatever changes the text also turns the row round, if it has to.
  claim @seating.direction == direction_of(@row.text())
  // Its letters have followed by the time that it goes quiet.
  claim @quiet_steps == 0 or @row.all_face(@seating.direction)

// Every letter that was there before is on the same tier, and no tier has come, gone or moved.
pub spec fn Plate.keeps_tiers_of(self, before: Plate) -> Bool {
  identical(@tiers.floors, before.tiers.floors)
    and (every was, earlier in before.row.letters {
      every at, letter in @row.letters {
        if letter.id == earlier.id { @tiers.places[at] == before.tiers.places[was] }
      }
    })
}

// The breaks are those that the text and the window call for.
pub spec fn Plate.is_broken_afresh(self) -> Bool {
  @tiers.places == Tiers(@row.symbols(), @width).places
}

pub fn Plate.new(text: Str, width: Width = :wide) -> Plate {
  claim result.row.symbols() == symbols_of(text)[..min(symbols_of(text).size, max_letters)]

  var plate = Plate { row: Row(), width, tiers: Tiers([], width), seating: Seating() }
  plate.retype(text)
  plate
}

pub fn Plate.retype(
  edit self,
  text: Str,
  untouched: Untouched = :after_caret(0),
) -> ignorable List<Kept> {
  spec after_caret = if untouched is :after_caret(count) { count } else { 0 }
  claim if symbols_of(text).size <= max_letters { @row.symbols() == symbols_of(text) }
  claim if symbols_of(text).size > max_letters {
    tail = unchanged_tail(old @row.symbols(), symbols_of(text), after_caret)
    is_cut_to_fit(@row.symbols(), symbols_of(text), tail)
  }

  // Adding text at one place costs none that was there, wherever in the new text the caret is.
  claim every tail in 0..=after_caret {
    if only_adds(old @row.symbols(), symbols_of(text), tail) {
      any rest in 0..=max_letters { only_adds(old @row.symbols(), @row.symbols(), rest) }
    }
  }

  // Dropping the new letters and flicking away the old ones leaves the row's promises standing.
  claim @row.is_edit_of(old @row)
  claim is_matching(result, old @row.symbols(), @row.symbols())
  claim every pair in result {
    identical(@row.letters[pair.to], (old @row.letters)[pair.from])
  }

  claim every other: List<Kept> {
    if is_matching(other, old @row.symbols(), @row.symbols()) { other.size <= result.size }
  }

  // Only a change to the text moves the breaks.
  claim if text == old @row.text() or @row.symbols() == old @row.symbols() {
    @keeps_tiers_of(old self)
  } else {
    @is_broken_afresh()
  }

  claim @seating.keeps_shapes_of(old @seating)

  symbols = fitted(@row.symbols(), symbols_of(text), untouched.count_after_caret())
  before = copy @row.letters
  is_edit = text != @row.text() and symbols != @row.symbols()
  kept = @row.respell(symbols, untouched)
  if is_edit { @tiers = Tiers(symbols, @width) } else { @tiers.regroup(kept, symbols.size) }
  @seating.rearrange(@row, @tiers)
  @quiet_steps = 0
  for at, letter in before {
    if not kept.any(pair => pair.from == at) {
      @leftovers.flick_away(letter, @tiers.lowest_floor())
    }
  }

  @lift_new_letters(kept)
  kept
}

// This takes effect when the breaks are next worked out.
pub fn Plate.set_width(edit self, width: Width) { @width = width }

// A letter that this moves to another tier only has a new seat, and travels there by itself.
pub fn Plate.break_again(edit self) {
  claim identical(@row, old @row) and @is_broken_afresh()
  claim @seating.keeps_shapes_of(old @seating)
  claim if (old @seating).is_all_plain() { @seating.is_all_plain() }

  wanted = Tiers(@row.symbols(), @width)
  if wanted == @tiers { return }
  @tiers = wanted
  @seating.rearrange(@row, @tiers)
  @quiet_steps = 0
}

// Taking out, putting in or cutting off letters can bring two together that the box shows as one
// character, such as the halves of a flag.
pub fn Plate.join_characters(edit self) {
  claim @row.is_edit_of(old @row)
  claim if symbols_of(old @row.text()) == old @row.symbols() { identical(self, old self) }
  claim if symbols_of(old @row.text()).size <= max_letters {
    @row.symbols() == symbols_of(old @row.text())
  }

  claim @keeps_tiers_of(old self)
  claim if (old @seating).is_all_plain() { @seating.is_all_plain() }

  text = @row.text()
  if symbols_of(text) != @row.symbols() { @retype(text) }
}

// Each new letter starts higher than the last, so that a phrase lands in reading order.
fn Plate.lift_new_letters(edit self, kept: [Kept]) {
  claim @row.symbols() == old @row.symbols() and @row.has_same_letters(old @row)
  claim every pair in kept {
    if 0 <= pair.to < @row.letters.size {
      identical(@row.letters[pair.to], (old @row.letters)[pair.to])
    }
  }

  var height: F64? = none
  for at in 0..@row.letters.size {
    if kept.any(pair => pair.to == at) { continue }
    seat = @seating.seat_of(@row.letters[at])
    drop = height else if seat.tier == 0 { drop_height } else { low_drop_height }
    @row.move_body(at, (edit body) => body.move_to(seat.point() - Vector { y: drop }))
    height = drop + 60.0
  }
}

pub fn Plate.pluck(edit self, at: Int) -> Letter {
  require 0 <= at < @row.letters.size
  claim identical(result, old @row.letters[at])
  claim identical(@row.letters, old @row.letters[..at] + old @row.letters[at + 1..])
  claim @keeps_tiers_of(old self)
  claim @seating.keeps_shapes_of(old @seating) and @seating.kneading_of(result.id).is_plain()

  letter = @row.pluck(at)
  @tiers.remove(at)
  @seating.rearrange(@row, @tiers)
  @quiet_steps = 0
  letter
}

pub fn Plate.insert(edit self, at: Int, take letter: Letter) {
  require 0 <= at <= @row.letters.size < max_letters
  proved require @row.is_spare(letter.id)
  claim identical(@row.letters, old @row.letters[..at] + [letter] + old @row.letters[at..])
  claim @seating.keeps_shapes_of(old @seating)

  @row.insert(at, letter)
  @tiers = Tiers(@row.symbols(), @width)
  @seating.rearrange(@row, @tiers)
  @quiet_steps = 0
}

pub fn Plate.discard(edit self, take letter: Letter) {
  @leftovers.add(letter, @tiers.lowest_floor())
  @quiet_steps = 0
}

pub fn Plate.poke(edit self, at: Int) {
  claim @row.has_same_letters(old @row)

  @quiet_steps = 0
  @row.move_body(at, (edit body) => body.toss(Vector { y: 700.0 }, spin: 5.0))
}

pub fn Plate.knead(edit self, at: Int, held: Int, pull: Vector) {
  require 0 <= at < @row.letters.size
  claim identical(@row, old @row) and identical(@tiers, old @tiers)

  @seating.knead(@row.letters[at], held, pull)
  @seating.rearrange(@row, @tiers)
  @quiet_steps = 0
  prove @seating.direction == old @seating.direction
}

// Gives the plate a sharp knock from below, which smooths all the dough.
pub fn Plate.jiggle(edit self) {
  claim @row.has_same_letters(old @row)
  claim @seating.is_all_plain()

  @quiet_steps = 0
  @seating.smooth()
  @seating.rearrange(@row, @tiers)
  for at in 0..@row.letters.size {
    wave = (F64(at) * 0.9).cos()
    @row.move_body(
      at,
      (edit body) => body.toss(Vector { y: 90.0 * wave - 380.0 }, spin: 4.0 * wave),
    )
  }
}

pub fn Plate.advance(edit self, steps: Size, handling: Handling = :untouched) {
  claim @row.symbols() == old @row.symbols()
  claim @row.has_same_letters(old @row)
  claim have_rested(old @row, @row, handling, steps)
  claim @seating.has_same_shapes(old @seating)

  for done in 0..steps {
    invariant @row.has_same_letters(old @row) and have_rested(old @row, @row, handling, done)
    invariant @seating.has_same_shapes(old @seating)

    step_row(edit @row, edit @seating, @tiers, handling)
    @leftovers.step(@row, @seating, @tiers.lowest_floor())
    is_quiet = handling is :untouched
      and @leftovers.is_still()
      and @seating.is_centered()
      and @row.letters.all(letter => letter.body.is_still())
    @quiet_steps = if is_quiet { @quiet_steps + 1 } else { 0 }
  }
}

// A wobbling letter stops for a moment at the end of each swing, so one quiet step isn't enough.
pub fn Plate.is_still(self) -> Bool {
  // The page stops its frames when this is true, which mustn't freeze a letter out of shape.
  claim if result {
    every letter in @row.letters { letter.body.is_in_shape() }
  }

  // Nor may it leave a bracket facing the wrong way.
  claim if result { @row.all_face(direction_of(@row.text())) }

  @quiet_steps >= steps_per_second / 4 and @row.letters.all(letter => letter.body.has_recovered())
}
