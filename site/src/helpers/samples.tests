// What several files of tests share.
import ../breaks { Width }
import ../camera { Camera }
import ../dish_shape { DishShape }
import ../glyph { Glyph, thickness }
import ../plate { Plate }
import ../row { Letter }
import ../springs { step_seconds }
import ../typeface

pub const every_symbol: Text =
  "abcdefghijklmnopqrstuvwxyzABCDEFGHIJKLMNOPQRSTUVWXYZ0123456789.,…:;!?'\"-+=()/<>&♥àéîñÜåčçÅůĵģ"
    + "øØæÆßłŁ#%@"

// The cake is printed on a dollop.
pub const every_shape: Text = every_symbol + "🎂"

// All that can be dough.
pub const dough_letters = "acdeghiknouACDEGHIKNOU"

// The character with each accent, and each pair of them, that the typeface will put on it.
pub fn accented(base: Str) -> List<Text> {
  marks = List
    .filled_by(0x70, at => Char(0x300 + at))
    .filter(mark => typeface.accent_strokes(mark, 'a') is not none)
  once = marks.map(mark => "{base}{mark}")
  twice = once.flat_map(symbol => marks.map(mark => "{symbol}{mark}"))
  (once + twice).filter(symbol => not Glyph(symbol).is_dollop)
}

// What a symbol should look like in a right-to-left row.
pub fn seen_from_right(symbol: Str) -> Text {
  for (opening, closing) in [("(", ")"), ("[", "]"), ("\{", "}"), ("<", ">"), ("«", "»")] {
    if symbol.starts_with(opening) { return symbol.replace(opening, closing) }
    if symbol.starts_with(closing) { return symbol.replace(closing, opening) }
  }

  symbol
}

pub fn run(edit plate: Plate, seconds: F64) {
  plate.advance((seconds / step_seconds).to_int_clamped())
}

pub fn settled(text: Str, width: Width = :wide) -> Plate {
  var plate = Plate(text, width)
  run(edit plate, 8.0)
  plate
}

pub fn dishes_under(plate: Plate) -> List<DishShape> { Camera.framing(plate).dishes }

// What's on each dish, with a slash at each break.
pub fn tiers_of(plate: Plate) -> Text {
  var tiers: List<Text> = List.filled(plate.tiers.floors.size, "")
  for at, place in plate.tiers.places {
    if not place.is_in_break { tiers[place.tier].add(plate.row.letters[at].symbol) }
  }

  tiers.join("/")
}

// Each letter stands on its own tier, and they read from the top down. `heading` is 1 if a tier
// should run toward the right, and -1 if toward the left.
pub fn expect_in_reading_order(plate: Plate, heading: F64) {
  var places = List<(F64, F64)>()
  for at, letter in plate.row.letters {
    if letter.body.beads.is_empty() { continue }
    floor = plate.tiers.floors[plate.tiers.places[at].tier]
    sole = min(letter.body.glyph.bottom(), 0.0)
    var heights = letter.body.beads.map(bead => {
      floor + max(bead.mold.y, sole) - letter.body.origin.y - bead.place().y
    })

    // A foot that's kneaded downward lies in front of the rest, as a g's tail does.
    for bead, mark in plate.seating.kneading_of(letter.id).marks {
      heights[bead] += max(mark.y, 0.0)
    }

    height = heights.min() else 0.0
    expect if letter.body.material == :cloud { 20.0 < height < 60.0 } else { height.abs() < 1.0 }
    places.push((floor, letter.body.origin.x * heading))
  }

  for at in 1..places.size { expect places[at - 1] < places[at] }
}

pub const birthday = "Happy birthday, Josephine!"

pub fn origins(plate: Plate) -> List<F64> { plate.row.letters.map(letter => letter.body.origin.x) }

// The narrowest gap between a letter and the next, which is negative if they press on each other.
pub fn gap_after(plate: Plate, at: Int) -> F64 {
  var nearest = F64.infinity()
  for a in plate.row.letters[at].body.positions() {
    for b in plate.row.letters[at + 1].body.positions() { nearest = min(nearest, (a - b).length()) }
  }

  nearest - thickness
}

pub fn visible_letters(plate: Plate) -> List<Letter> {
  plate.row.letters.filter(letter => letter.symbol != " ")
}

// Reads the stand by where its letters are, from the top down and from the left.
pub fn as_seen(plate: Plate) -> Text {
  tiers = plate.tiers.floors.map(floor => {
    letters =
      visible_letters(plate).filter(letter => letter.body.origin.y.is_near(floor - 20.0, 45.0))
    letters.sorted_by(letter => letter.body.origin.x).map(letter => letter.symbol).join("")
  })

  tiers.join("/")
}
