// A specimen of the typeface, which ties each character to its shape. Only a reader can say that a
// p looks like a p, so if you redraw one, read its new picture before you put it here.
import unicode
import ./glyph { Glyph, symbols_of }
import ./typeface
import ./vector { Vector }

fn distance_to_line(point: Vector, from: Vector, to: Vector) -> F64 {
  if from == to { return (point - from).length() }
  span = to - from
  share = span.turn_to(point - from).x / span.turn_to(span).x
  (from + span * share.clamp(0.0, 1.0) - point).length()
}

fn is_inked(mold: Glyph, x: F64, y: F64) -> Bool {
  for stroke in mold.strokes {
    for at, bead in stroke {
      previous = mold.beads[stroke[max(at - 1, 0)]]
      if distance_to_line(Vector { x, y }, previous, mold.beads[bead]) < 7.3 { return true }
    }
  }

  false
}

table block(upper: Bool, lower: Bool) -> Str {
  true  | true  => "█"
  true  | false => "▀"
  false | true  => "▄"
  false | false => " "
}

// Each block is 10 units wide and 20 high.
fn picture_of(text: Str) -> Text {
  molds = symbols_of(text).map(symbol => Glyph(symbol))
  var lines = List<Text>()
  for y in List.filled_by(20, row => F64(row) * 20.0 - 300.0) {
    var line = ""
    for mold in molds {
      for column in 0..(mold.half_width() / 5.0).round().to_int_clamped() + 3 {
        x = F64(column) * 10.0 - mold.half_width()
        line.add(block(is_inked(mold, x, y), is_inked(mold, x, y + 10.0)))
      }
    }

    if not line.is_blank() or not lines.is_empty() { lines.push(line.trim_end()) }
  }

  lines.join("\n").trim_end()
}

test "each character has its own shape" {
  for (text, picture) in specimen { expect picture_of(text) == picture }
}

table drawn_as(symbol: Str) -> Str {
  "’" or "‘" => "'"
  "“" or "”" => "\""
  "–" or "—" => "-"
  "❤"        => "♥"
  else       => symbol
}

test "the specimen has every character of the typeface, and every accent" {
  shown = specimen.flat_map(((text, _)) => symbols_of(unicode.nfd(text)))
  for code in 0..=0x10ffff {
    char = Char.of(code) else continue
    if typeface.accent_strokes(char, 'a') is not none {
      expect shown.any(symbol => symbol.ends_with("{char}"))
    }

    if typeface.strokes(char) is none and drawn_as("{char}") == "{char}" { continue }
    expect shown.has(drawn_as("{char}")) and Glyph("{char}") == Glyph(drawn_as("{char}"))
  }
}

const specimen: List<(Text, Text)> = [
  (
    "abcdefghij",
    """
               █                      █             ▄█▀█           █        ▄    ▄▄
               █                      █             █              █
       ▄███▄█  █▄███▄    ▄▄██▄   ▄███▄█   ▄█▀█▄   ██████   ▄███▄█  █▄▄██▄   █    ▄█
      ██   ▀█  █▀   ██  ██   ▀  ██   ▀█  ██  ▄██    █     ██   ▀█  █▀   █▄  █    ██
      █     █  █     █  █▄      █     █  ██▀▀▀▀▀    █     █▄    █  █    ██  █    ██
      ▀█▄ ▄▄█  █▄▄ ▄█▀  ▀█▄ ▄▄  ▀█▄ ▄▄█  ▀█▄        █     ▀█▄▄▄██  █    ██  █    ██
        ▀▀▀▀▀  ▀▀▀▀▀      ▀▀▀     ▀▀▀▀▀    ▀▀▀▀     ▀       ▀▀▀▀█  ▀    ▀▀  ▀    ██
                                                           ▄  ▄██                █▀
                                                           ▀▀▀▀▀               ▀▀▀
      """,
  ),
  (
    "klmnopqr",
    """
      █       █
      █       █
      █   ▄█  █    █▄██▄▄▄██▄  █▄▄██▄    ▄▄█▄▄   █▄███▄    ▄███▄█  █▄███▄
      █ ▄█▀   █    █▀  ██▀  █▄ █▀   █▄  ██   ▀█  █▀   ██  ██   ▀█  ██
      █▀▀█▄   █    █   ██   ██ █    ██  █▄    █  █     █  █     █  █
      █   █▄  █▄   █   ██   ██ █    ██  ▀█▄ ▄██  █▄▄ ▄█▀  ▀█▄ ▄▄█  █
      ▀    ▀▀  ▀▀  ▀   ▀▀   ▀▀ ▀    ▀▀    ▀▀▀    █▀▀▀▀      ▀▀▀▀█  ▀
                                                 █              █
                                                 ▀              ▀
      """,
  ),
  (
    "stuvwxyz",
    """
                ▄
         ▄      █
      ██▀▀▀▀  ██████  █    ██  █▄   ▄█  █        █▀ █▄   ██  █▄   ▄█  ██████
      ▀█▄       █     █    ██  ▀█   █▀  ██  ██  ▄█   ▀█▄█▀   ▀█   █▀     ▄█
        ▀██▄    █     █    ██   ▀█ █▀    █▄▄█▀█ █▀    ██▄     ▀█ █▀     █▀
      ▄▄ ▄█▀    █▄▄   ██ ▄▄██    █▄█     ▀██  ▀██   ▄█▀ ██     ███    ▄█▀
      ▀▀▀▀▀      ▀▀▀   ▀▀▀▀▀▀     ▀       ▀    ▀    ▀    ▀▀    ▄█     ▀▀▀▀▀▀▀
                                                              ▄█▀
                                                             ▀▀
      """,
  ),
  (
    "ABCDEFGHI",
    """
          █▄     █▀▀▀██▄     ▄██▀██▄  █▀▀▀██▄    █▀▀▀▀▀▀  █▀▀▀▀▀▀    ▄██▀▀█▄   █      █  ▀▀█▀▀
         █▀█▄    █    ██    █▀     ▀  █     ▀█   █        █         █▀         █      █    █
        ▄█ ▀█    █▄▄▄▄█▀   ██         █      ██  █        █        ██          █      █    █
       ▄█   ██   █▀▀▀▀█▄   █▄         █      ▄█  █▀▀▀▀▀   █▀▀▀▀▀   █▄   ▄▄▄▄▄  █▀▀▀▀▀▀█    █
       ███████▄  █     █▄  ▀█         █      █▀  █        █        ▀█      █▀  █      █    █
      ██     ▀█  █   ▄▄█    ▀█▄▄  ▄█  █   ▄▄█▀   █        █         ▀█▄  ▄▄█   █      █    █
      ▀       ▀▀ ▀▀▀▀▀▀       ▀▀▀▀▀   ▀▀▀▀▀▀     ▀▀▀▀▀▀▀  ▀           ▀▀▀▀     ▀      ▀  ▀▀▀▀▀
      """,
  ),
  (
    "JKLMNOPQ",
    """
           ██ █    ▄█▀  █        ██       ██  █▄     ██   ▄█▀▀█▄▄   █▀▀▀█▄▄    ▄█▀▀█▄▄
           ██ █  ▄█▀    █        ███     ███  ███    ██ ▄█▀     █▄  █     █  ▄█▀     █▄
           ██ █ ▄█▀     █        █ ▀█   █▀ █  █ ▀█   ██ █▀       █  █     █  █▀       █
           ██ ██▀█▄     █        █  ▀█▄█▀  █  █  ▀█▄ ██ █        █  █▄▄▄██▀  █        █
      ▄    █▀ █   ▀█    █        █   ▀█▀   █  █    █▄██ ██      ▄█  █        ██   ▄▄ ▄█
      ██▄ ▄█  █    ▀█▄  █        █         █  █     ███  ▀█▄  ▄▄█   █         ▀█▄  ███
       ▀▀▀▀   ▀      ▀  ▀▀▀▀▀▀▀  ▀         ▀  ▀      ▀▀    ▀▀▀▀     ▀           ▀▀▀▀▀█▄
      """,
  ),
  (
    "RSTUVWXY",
    """
      █▀▀▀██▄    ██▀▀█▄▄  ▀▀▀▀█▀▀▀▀▀ █      █  █▄      █  █           █  █▄    ▄█▀ █▄     █▀
      █     █   ██            █      █      █  ▀█     █▀  ██    █    ██   ██  ▄█▀   █▄   █▀
      █    ▄█    █▄▄          █      █      █   ██   ▄█    █   █▀█   █     ▀█▄█      ▀█▄█▀
      █▄▄▄█▀▀      ▀██▄       █      █      █    █▄  █     ██ ▄█ █▄ ██      ██▄       ▀█
      █  ▀█▄          █▄      █      █▄     █    ▀█ █▀      █ █   █ █     ▄█▀ █▄       █
      █    ▀█   ▄▄▄  ▄█▀      █      ▀█▄▄ ▄██     ███       ██▀   ▀██    ▄█▀   ██      █
      ▀     ▀▀   ▀▀▀▀▀        ▀        ▀▀▀▀        ▀         ▀     ▀     ▀      ▀▀     ▀
      """,
  ),
  (
    "Z01234567",
    """
      ▀▀▀▀▀▀██   ▄█▀██▄    ▄██   █▀▀█▄▄   ▄██▀██        ██    ▄█▀▀▀▀▀    ▄█▀█▀  ▀▀▀▀▀▀██
           ██   ██    █▄  █▀ █  ▀▀    █        ██     ▄███    ██       ▄█▀           ▄█
          █▀    █     ██     █       ▄█      ▄▄█     ▄█ ██    ██▄█▄▄   ██▄▄▄▄       ▄█
         █▀     █     ▄█     █     ▄█▀      ▀▀▀█▄   █▀  ██         ▀█  ██▀  ▀█      █▀
       ▄█▀      █▄    ██     █    ▄█▀           █  █████████        █▀ █▄    █▀    ██
      ▄█▀       ▀█▄ ▄▄█      █  ▄█▀       ▄▄▄ ▄██       ██    ▄▄▄ ▄██  ▀█▄ ▄▄█    ▄█
      ▀▀▀▀▀▀▀▀    ▀▀▀▀       ▀  ▀▀▀▀▀▀▀▀   ▀▀▀▀         ▀▀     ▀▀▀▀      ▀▀▀      ▀
      """,
  ),
  (
    "89.,…:;!?'\"",
    """
       ██▀██▄   ▄█▀█▄▄                          █  ▄█▀▀█▄▄  █  █  ██
      ██   ██  █▀   ▀█                          █  ▀    ██  █  █  █
       █▄▄▄█▀  █▄    ██                         █     ▄██▀
      ▄█▀▀▀█▄   ██▄▄███                  ▀   ▀  █     █
      █▀    █▄      ▄█                          ▀     ▀
      ▀█▄ ▄▄█   ▄  ▄█▀      ▄                ▄
        ▀▀▀▀    ▀▀▀▀    ▀  ▄█  ▀  ▀▀  ▀  ▀  ▄█  ▀     ▀
                           █                █
      """,
  ),
  (
    "-+=()/<>&♥",
    """
                                ▄▄  ▄
                               ▄█▀  ▀█▄       ▄█                      █▀▀█▄
                              ▄█      █      ▄█       ▄▄▄  ▄▄        ██  █▀    ▄█▀▀█ █▀▀█▄
                █     ▄▄▄▄▄▄▄ █       ██     █     ▄▄█▀▀    ▀▀█▄      ███▀     █   ▀▀▀   █
      ▄▄▄▄▄  ▄▄▄█▄▄▄          █       ██    █▀    ██▄          ███  ▄█▀▀█▄ ▄█  ██       ██
      ▀▀▀▀▀     █     ▄▄▄▄▄▄▄ █       ██   █▀       ▀█▄▄    ▄█▀▀    █▀   ███    ▀█▄   ▄█▀
                ▀             ▀█      █   ▄█           ▀▀  ▀▀       ▀█▄▄▄█▀█▄    ▀██▄██▀
                               ▀█   ▄█▀   ▀                          ▀▀▀▀   ▀      ▀▀▀
                                ▀▀  ▀
      """,
  ),
  (
    "øØæÆß",
    """
                         ▄█
                   ▄██▀█▄█                       █▀█▀▀▀▀▀▀  ▄██▀██
             ▄█  ▄█▀   ▄█▀█     ▄▄▄   ▄▄        ██ █        █▀   ██
       ▄██▀███   █▀   ▄█  █▄  ▀▀▀▀▀██▀▀▀▀█     ██  █        █   ██
      ██  ▄█▀█▄  █   ██   ██    ▄▄▄██▄▄▄▄█▄   ▄█   █▀▀▀▀▀   █    ▀█▄
      █▄ █▀  ██  ██ ██    █▀  ▄█▀▀▀██▀▀▀▀▀   ▄██████        █      █▄
       ███ ▄▄█    ▀██▄ ▄▄█▀   █▄  ▄██▄▄     ▄█     █        █    ▄▄█
      ██▀▀▀▀      █▀▀▀▀▀▀      ▀▀▀▀   ▀▀▀▀  ▀      ▀▀▀▀▀▀▀  ▀   ▀▀▀
                  ▀
      """,
  ),
  (
    "łŁ#%@",
    """
                                                          ▄▄▄▄▄▄▄
        ██      █           █▀   █    ▄█▀█▄     █▀     ▄█▀▀▀   ▀▀█▄
        ██      █  ▄     ▄▄▄█▄▄▄▄█▄▄  █   █   ▄█▀     ██   ▄▄▄▄▄  █▄
        ███▀    █▄█▀     ▀▀██▀▀▀██▀▀  ▀▀█▀▀  █▀       █▀  ██ ▀██  ██
      ▄███    ▄██          ██   █▀         ▄█▀   ▄    █▄  ██ ▄██▄ █▀
        ██      █        ███████████      ▄█   █▀▀▀█  ▀█   ▀▀▀▀▀▀▀▀
        ▀█      █          █   ▄█        █▀    █▄ ▄█   ▀█▄▄    ▄
         ▀▀▀    ▀▀▀▀▀▀▀   ▀▀   ▀▀       ▀▀      ▀▀▀      ▀▀▀▀▀▀▀
      """,
  ),
  (
    "àáâãȧäåǎç",
    """
                                                             ▄▄█▄▄
        ▄          ▄       ▄                                 █▀  █    ▄   ▄
        ▀█▄      ▄█▀     ▄█▀█▄   ▄█▀█▄█▀     ▄      ▄▄  ▄    ██▄▄█    ▀▀██▀
                                                               ▀
       ▄███▄█   ▄███▄█   ▄███▄█   ▄███▄█   ▄███▄█   ▄███▄█   ▄███▄█   ▄███▄█   ▄▄██▄
      ██   ▀█  ██   ▀█  ██   ▀█  ██   ▀█  ██   ▀█  ██   ▀█  ██   ▀█  ██   ▀█  ██   ▀
      █     █  █     █  █     █  █     █  █     █  █     █  █     █  █     █  █▄
      ▀█▄ ▄▄█  ▀█▄ ▄▄█  ▀█▄ ▄▄█  ▀█▄ ▄▄█  ▀█▄ ▄▄█  ▀█▄ ▄▄█  ▀█▄ ▄▄█  ▀█▄ ▄▄█  ▀█▄ ▄▄
        ▀▀▀▀▀    ▀▀▀▀▀    ▀▀▀▀▀    ▀▀▀▀▀    ▀▀▀▀▀    ▀▀▀▀▀    ▀▀▀▀▀    ▀▀▀▀▀    ▀█▀
                                                                                ▄█▀
                                                                                ▀
      """,
  ),
  (
    "ÅůíĵģĢ🎂",
    """
        ▄▄██▄
        █   ██
        ▀█▄█▀▀    ▄▄█▄▄
                  █  ▀█           ▄      █▀
          █▄      █▄▄██   ▄█▀   ▄█▀█▄   ██       ▄██▀▀█▄
         █▀█▄       ▀                           █▀             ▄
        ▄█ ▀█    █    ██   █     ▄█    ▄███▄█  ██           ▄█▀▀▀▀█▄
       ▄█   ██   █    ██   █     ██   ██   ▀█  █▄   ▄▄▄▄▄  █▀     ▀█
       ███████▄  █    ██   █     ██   █▄    █  ▀█      █▀  █       ██
      ██     ▀█  ██ ▄▄██   █     ██   ▀█▄▄▄██   ▀█▄  ▄▄█   ▀█▄▄  ▄█▀
      ▀       ▀▀  ▀▀▀▀▀▀   ▀     ██     ▀▀▀▀█     ▀██▀       ▀▀▀▀▀▀
                                 █▀    ▄  ▄██      ▄█▀
                               ▀▀▀     ▀▀▀▀▀       ▀
      """,
  ),
]
