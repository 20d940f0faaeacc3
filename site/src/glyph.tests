import ./helpers/samples { every_symbol }

fn is_in_one_piece(glyph: Glyph) -> Bool {
  var reached = Set.of([0])
  for _ in glyph.beads {
    for link in glyph.links {
      if reached.has(link.from) { reached.add(link.to) }
      if reached.has(link.to) { reached.add(link.from) }
    }
  }

  reached.size == glyph.beads.size
}

test "every symbol of the typeface has strokes that hold together" {
  for symbol in symbols_of(every_symbol) {
    glyph = Glyph(symbol)
    expect not glyph.is_dollop and is_in_one_piece(glyph)
  }
}

test "a T is a bar that shares a bead with its stem" {
  glyph = Glyph("T")
  expect glyph.strokes == [[0, 1, 2, 3, 4, 5], [6, 7, 0, 8, 9]]
  expect (glyph.half_width(), glyph.top(), glyph.bottom()) == (42.0, -120.0, 0.0)
}

test "an accent sits above its letter, however it was typed" {
  expect Glyph("é") == Glyph("e\u{301}")
  expect Glyph("é").top() == Glyph("e").top() - 48.0
  expect Glyph("í").strokes.map(stroke => stroke.size) == [4, 2]
}

test "a symbol that the typeface lacks is a dollop" {
  expect Glyph(each("🎂", "ж", "字", "a\u{301}\u{301}\u{301}")).is_dollop
}

test "a vowel carries two accents, a consonant one, and a digit none" {
  expect not Glyph(each("ễ", "Ấ", "š", "Ž")).is_dollop
  expect Glyph(each("S\u{303}\u{303}", "7\u{303}")).is_dollop
}

expect Glyph(" ").beads.is_empty() and Glyph("\u{a0}").beads.is_empty()
expect Glyph("❤\u{fe0f}") == Glyph("♥")
expect symbols_of("e\u{301}👍🏽!") == ["e\u{301}", "👍🏽", "!"]

test "any text is split without loss, and all that the box shows can be seen" (text: Text) {
  expect symbols_of(text).join("") == text
  for symbol in symbols_of(text) {
    is_blank = symbol.chars.all(
      char => unicode.is_default_ignorable(char) or unicode.trim("{char}").is_empty()
    )
    expect Glyph(symbol).beads.is_empty() == is_blank
  }
}

test "ĵ has a circumflex in place of its dot" {
  expect Glyph("ĵ").strokes.size == 3 and Glyph("ĵ").top() == Glyph("î").top()
}

test "ģ has its mark above, and nothing more in its tail" {
  expect Glyph("ģ").top() < -110.0
  expect Glyph("ģ").beads.count(bead => bead.y >= -76.0) == Glyph("g").beads.size
}

test "the letters that are written with a ring are made of strokes" {
  expect not Glyph(each("Å", "å", "Ů", "ů", "ẘ", "ẙ", "Ǻ", "ǻ", "\u{212b}")).is_dollop
}

test "a ring that would topple its letter, or a cedilla that would be lost, makes a dollop" {
  expect Glyph(each("P\u{30a}", "y\u{327}", "e\u{327}\u{327}")).is_dollop
}
