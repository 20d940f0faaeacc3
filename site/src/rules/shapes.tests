// Each character has its own shape. specimen.tests has their pictures.
import test_tabs { BrowserTab, css, open_tab, wait }
import unicode
import ../glyph { Glyph, symbols_of }
import ../helpers/page_steps {
  drawn_extent, drawn_points, drawn_tiers, drawn_top, expect_words, open_settled, phone, pull_up,
  replace_words,
}
import ../helpers/samples { every_shape }
import ../plate { Plate }
import ../vector { Vector }

// Where the beads of the row's molds are, once each is in its seat.
fn seated_beads(plate: Plate) -> List<Vector> {
  plate.row.letters.flat_map(letter => {
    letter.body.glyph.beads.map(bead => bead + Vector { x: plate.seating.seat_of(letter).x })
  })
}

test "no invisible character changes what's served, wherever it's put" (choice: u16, place: u8) {
  unseen = List
    .filled_by(0x10000, code => code)
    .filter_map(code => Char.of(code))
    .filter(char => { unicode.is_default_ignorable(char) })

  var symbols = symbols_of(each("To A♥.", "שלום ♥."))
  plain = Plate(symbols.join(""))
  symbols.insert(Int(place) % (symbols.size + 1), "{unseen[Int(choice) % unseen.size]}")
  expect seated_beads(Plate(symbols.join(""))) == seated_beads(plain)
}

// How far the middle of the mark over this height is from the edge of the letter's strokes. That's
// negative if it's inside one.
fn hole_in_mark(tab: BrowserTab, at: Int, height: F64) -> F64 {
  points = drawn_points(tab, at)
  mark = points.filter(it => it.y < -height)
  (xs, ys) = (mark.map(it => it.x).sorted(), mark.map(it => it.y).sorted())
  middle = Vector { x: xs[0] + xs[xs.size - 1], y: ys[0] + ys[ys.size - 1] } / 2.0
  points.map(it => (it - middle).length()).sorted()[0] - 15.0
}

test "Å and å have rings with holes, ȧ has a dot, and Å recovers from a pull on its ring"
    with test_tabs {
  set_time_limit(120s)
  tab = open_settled("Åsa på ȧ")
  expect tab.count(css(".dollop")) == 0
  expect hole_in_mark(tab, 0, 125.0) > 5.0 and hole_in_mark(tab, 5, 82.0) > 5.0
  expect hole_in_mark(tab, 7, 82.0) < -10.0

  before = drawn_points(tab, 0)
  top = drawn_top(tab, 0)
  pull_up(tab, 0, 100.0)
  wait(500ms)
  expect drawn_top(tab, 0).y < top.y - 90.0
  tab.pointer_up()
  wait(4s)
  expect_words(tab, "Åsa på ȧ")
  for at, now in drawn_points(tab, 0) { expect (now - before[at]).length() < 2.0 }
}

test "each p of Happy 60th hangs from its left, and the 6 has its loop at the bottom"
    with test_tabs {
  set_time_limit(120s)
  tab = open_settled("Happy 60th")
  for at in [2, 3] {
    tail = drawn_points(tab, at).filter(it => it.y > 20.0)
    expect not tail.is_empty() and tail.all(it => it.x < drawn_extent(tab, at).left + 15.0)
  }

  // A loop has two sides, and the stroke above it has only a left one.
  six = drawn_extent(tab, 6)
  (left, right) = (
    drawn_points(tab, 6).filter(it => it.x < six.left + 15.0),
    drawn_points(tab, 6).filter(it => it.x > six.right - 15.0),
  )
  expect left.any(it => -45.0 < it.y < -25.0) and right.any(it => -45.0 < it.y < -25.0)
  expect left.any(it => -95.0 < it.y < -70.0) and not right.any(it => -95.0 < it.y < -70.0)
}

// The specimen says what each glyph looks like. No time passes here, so nothing has sagged.
test "every character is drawn through the beads of its own glyph" with test_tabs {
  set_time_limit(120s)
  tab = open_tab("/#caramel/")
  for symbols in symbols_of(every_shape).chunks(30) {
    replace_words(tab, symbols.join(""))
    for at, symbol in symbols {
      (mold, drawn) = (Glyph(symbol), drawn_points(tab, at))
      var next = 0
      for stroke in mold.strokes {
        // A stroke is its start, and then two handles and an end for each curve.
        for step, bead in stroke {
          wanted = drawn[0] + mold.beads[bead] - mold.beads[0]
          expect (drawn[next + 3 * step] - wanted).length() < 0.2
        }

        next += 1 + 3 * max(stroke.size - 1, 1)
      }

      expect next == drawn.size
    }
  }
}

test "Søren, Grüße and #1 Dad have no dollop among their letters" with test_tabs {
  tab = open_tab("/#caramel/")
  text = each("Søren Grüße #1 Dad", "Łukasz Æ æ Ø ł @ 9%")
  replace_words(tab, text)
  expect_words(tab, text)
  expect tab.count(css(".dollop")) == 0
}

test "ø, Ł, ß, æ, #, @ and % stand on three tiers, with no dollop" with test_tabs {
  set_time_limit(120s)
  tab = open_settled("Søren Łukasz Grüße #1 Æ æ Ø ł @ 9%", phone)
  expect drawn_tiers(tab) == "SørenŁukasz/Grüße#1Ææ/Øł@9%" and tab.count(css(".dollop")) == 0
}

test "a flag and a thumb with a skin tone are printed whole" with test_tabs {
  tab = open_tab("/#caramel/")
  tab.type("Your words", "🇸🇪👍🏽")
  expect tab.texts(css(".count")) == ["2/60"]
  expect tab.texts(css(".served .dollop text")) == ["🇸🇪", "👍🏽"]
}

test "a dollop prints the joiners, selectors, tags and marks of its character" with test_tabs {
  symbols: List<Text> = [
    "👩🏽\u{200d}❤\u{fe0f}\u{200d}💋\u{200d}👨🏿",
    "🏴\u{e0067}\u{e0062}\u{e0077}\u{e006c}\u{e0073}\u{e007f}",
    "4\u{fe0f}\u{20e3}",
    "ש\u{5c1}\u{5b8}",
    "त्म",
    "\u{1100}\u{1161}",
    "й",
  ]
  tab = open_tab("/#caramel/")
  replace_words(tab, symbols.join(""))
  expect tab.texts(css(".served .dollop text")) == symbols
}

// The base is two or three bytes, and each accent is two.
fn character_of_size(bytes: Int) -> Text {
  base = if bytes % 2 == 0 { "ж" } else { "字" }
  base + "\u{301}".repeat(bytes / 2 - 1)
}

test "a dollop prints a character of any size up to 100 bytes, and as much of a longer one as fits"
    with test_tabs {
  set_time_limit(120s)
  tab = open_tab("/#caramel/")
  for sizes in List.filled_by(120, at => at + 2).chunks(30) {
    replace_words(tab, sizes.map(size => character_of_size(size)).join(""))
    printed = sizes.map(size => character_of_size(min(size, 100 - size % 2)))
    expect tab.texts(css(".served .dollop text")) == printed
  }
}

test "an invisible mark that's pasted with a name doesn't show on the plate" with test_tabs {
  tab = open_tab("/")
  replace_words(tab, "\u{200e}Ann")
  expect_words(tab, "\u{200e}Ann")
  expect tab.count(css(".dollop")) == 0
}
