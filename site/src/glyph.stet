// Turns a symbol into the mold for a letter: beads along its strokes, with springs between them.
import unicode
import ./typeface
import ./vector { Vector }

// How plump a stroke is. A capital is 120 of these units high.
pub const thickness = 27.0

const bead_spacing = 25.0

// A spring between two beads.
pub data Link { from: Int, to: Int }

// The origin is the middle of the baseline. A space has no beads.
pub data Glyph {
  beads: List<Vector> = [],
  strokes: List<List<Int>> = [],
  links: List<Link> = [],
  is_dollop: Bool = false,
}

// A symbol is what a person sees as one character, such as a letter with its accent.
pub fn symbols_of(text: Str) -> List<Text> {
  var symbols = List<Text>()
  for symbol in unicode.graphemes(text) { symbols.push(symbol) }
  symbols
}

// Leaves out what the box doesn't show, such as a soft hyphen or the mark that makes a heart an
// emoji.
pub fn visible_part(symbol: Str) -> Text {
  var shown = ""
  for char in symbol.chars {
    if not unicode.is_default_ignorable(char) { shown.push_char(char) }
  }

  shown
}

pub fn Glyph.new(symbol: Str) -> Glyph {
  shown = visible_part(symbol)
  if unicode.trim(shown).is_empty() { return Glyph {} }
  var glyph = from_typeface(shown) else dollop()
  middle = glyph.middle()
  for edit bead in glyph.beads { bead.x -= middle }
  glyph
}

pub fn Glyph.half_width(self) -> F64 { @beads.map(bead => bead.x).max() else 0.0 }
pub fn Glyph.top(self) -> F64 { @beads.map(bead => bead.y).min() else 0.0 }
pub fn Glyph.bottom(self) -> F64 { @beads.map(bead => bead.y).max() else 0.0 }

fn Glyph.middle(self) -> F64 {
  xs = @beads.map(bead => bead.x)
  ((xs.min() else 0.0) + (xs.max() else 0.0)) / 2.0
}

fn dollop() -> Glyph {
  var glyph = Glyph { is_dollop: true }
  glyph.add_strokes(typeface.dollop, Vector {})
  glyph
}

fn from_typeface(symbol: Str) -> Glyph? {
  var chars = List<Char>(), glyph = Glyph {}
  for char in unicode.nfd(symbol).chars { chars.push(char) }
  base = try chars.first()
  strokes = try typeface.strokes(base)
  if chars.size - 1 > typeface.most_accents(base) { return none }
  var accents = List<Text>()
  for mark in chars[1..] { accents.push(try typeface.accent_strokes(mark, base)) }

  // An accent above an i or a j takes the place of its dot, over the stem.
  loses_dot = base is 'i' | 'j' and not accents.all(accent => typeface.hangs_below(accent))
  glyph.add_strokes(if loses_dot { strokes.cut('|').0 } else { strokes }, Vector {})
  for accent in accents {
    is_below = typeface.hangs_below(accent)

    // It would be lost in a tail, or in another cedilla.
    if is_below and glyph.bottom() > thickness { return none }
    x = if loses_dot { glyph.beads[0].x } else { glyph.middle() }
    glyph.add_strokes(accent, Vector { x, y: if is_below { 0.0 } else { glyph.top() } })
  }

  glyph
}

fn Glyph.add_strokes(edit self, strokes: Str, origin: Vector) {
  for stroke in strokes.split('|') {
    points = stroke.words().list().map(point => origin + read_point(point))
    if not points.is_empty() { @add_stroke(subdivided(points)) }
  }
}

fn read_point(point: Str) -> Vector {
  [some(x), some(y)] = point.split(',').list().map(number => number.to_float())
    else panic("the typeface has a point that isn't x,y")
  Vector { x, y: 0.0 - y }
}

// Adds beads along the straight parts, so that those can bend too.
fn subdivided(points: [Vector]) -> List<Vector> {
  var beads: List<Vector> = [points[0]]
  for at in 1..points.size {
    span = points[at] - points[at - 1]
    pieces = (span.length() / bead_spacing).round().to_int_clamped(1, 10)
    for piece in 1..pieces {
      beads.push(points[at - 1] + span * (F64(piece) / F64(pieces)))
    }

    beads.push(points[at])
  }

  beads
}

fn Glyph.add_stroke(edit self, points: [Vector]) {
  earlier_beads = @beads.size
  var stroke = List<Int>()
  for point in points {
    bead = @beads.find(point) else @beads.size
    if bead == @beads.size { @beads.push(point) }
    if stroke.last() is some(previous) { @links.push(Link { from: previous, to: bead }) }
    stroke.push(bead)
  }

  if stroke.all(bead => bead >= earlier_beads) { @tether(earlier_beads) }
  @strokes.push(stroke)
}

// Ties a dot or an accent, whose beads start at `first`, to the rest by an unseen spring.
fn Glyph.tether(edit self, first: Int) {
  var choices = List<Link>()
  for from in 0..first {
    for to in first..@beads.size { choices.push(Link { from, to }) }
  }

  shortest = choices.min_by(link => (@beads[link.to] - @beads[link.from]).length()) else return
  @links.push(shortest)
}
