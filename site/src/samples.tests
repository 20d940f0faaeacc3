// What several files of tests share.
import ./breaks { Width }
import ./camera { Camera }
import ./dish_shape { DishShape }
import ./glyph { Glyph }
import ./plate { Plate }
import ./springs { step_seconds }
import ./typeface

pub const every_symbol: Text =
  "abcdefghijklmnopqrstuvwxyzABCDEFGHIJKLMNOPQRSTUVWXYZ0123456789.,…:;!?'\"-+=()/<>&♥àéîñÜåčçÅůĵģ"
    + "øØæÆßłŁ#%@"

// The cake is printed on a dollop.
pub const every_shape: Text = every_symbol + "🎂"

// The character with each accent, and each pair of them, that the typeface will put on it.
pub fn accented(base: Str) -> List<Text> {
  marks = List
    .filled_by(0x70, at => Char(0x300 + at))
    .filter(mark => typeface.accent_strokes(mark, 'a') is not none)
  once = marks.map(mark => "{base}{mark}")
  twice = once.flat_map(symbol => marks.map(mark => "{symbol}{mark}"))
  (once + twice).filter(symbol => not Glyph(symbol).is_dollop)
}

pub fn run(edit plate: Plate, seconds: F64) {
  plate.advance((seconds / step_seconds).to_int_clamped())
}

pub fn settled(text: Str, width: Width = :wide) -> Plate {
  var plate = Plate(text, width)
  run(edit plate, 8.0)
  plate
}

pub fn dishes_under(plate: Plate) -> List<DishShape> { Camera.framing(plate).dishes }

// What's on each dish, with a slash at each break.
pub fn tiers_of(plate: Plate) -> Text {
  var tiers: List<Text> = List.filled(plate.tiers.floors.size, "")
  for at, place in plate.tiers.places {
    if not place.is_in_break { tiers[place.tier].add(plate.row.letters[at].symbol) }
  }

  tiers.join("/")
}
