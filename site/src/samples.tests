// What several files of tests share.
import ./plate { Plate }
import ./springs { step_seconds }

pub const every_symbol =
  "abcdefghijklmnopqrstuvwxyzABCDEFGHIJKLMNOPQRSTUVWXYZ0123456789.,…:;!?'\"-+=()/<>&♥àéîñÜåčç"

// The cake is printed on a dollop.
pub const every_shape: Text = every_symbol + "🎂"

pub fn run(edit plate: Plate, seconds: F64) {
  plate.advance((seconds / step_seconds).to_int_clamped())
}

pub fn settled(text: Str) -> Plate {
  var plate = Plate(text)
  run(edit plate, 8.0)
  plate
}
