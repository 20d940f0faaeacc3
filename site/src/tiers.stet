// Which tier of the stand each letter is on. That's kept for each letter, and not worked out from
// the text each time, since the breaks stay put while a letter is held.
import ./breaks { Span, Width, max_tiers, spans_of }
import ./glyph { Glyph }
import ./matching { Kept }

// Every tier has room for an Å or a floating cloud, so only a pile of accents makes one taller.
const least_headroom = 200.0

// How far a dish hangs below its letters' feet, with room for the strokes of the letters under it.
const dish_room = 105.0

// The spaces of a break belong to the tier before it, but aren't on its dish.
pub data Place { tier: Int, is_in_break: Bool = false }

// A gap on a tier, for a letter that would go in at this position in the row.
pub data Opening { tier: Int, at: Int }

// There's a place for each letter of the row. A floor is the y of a tier's feet, and the top one is
// at 0, so that the stand grows downward and leaves the upper tiers where they are.
pub type Tiers { pub readonly places: List<Place>, pub readonly floors: List<F64> }
  claim 1 <= @floors.size <= max_tiers
  claim every place in @places { 0 <= place.tier < @floors.size }
  // Reading from the top tier down meets the letters in the row's order.
  claim is_in_order(@places)

spec fn is_in_order(places: [Place]) -> Bool {
  every later in 0..places.size {
    every earlier in 0..later { places[earlier].tier <= places[later].tier }
  }
}

pub fn Tiers.new(symbols: [Text], width: Width) -> Tiers {
  claim result.places.size == symbols.size

  // Nothing but a space is ever left off the dishes.
  claim every at, place in result.places { not place.is_in_break or symbols[at] == " " }

  spans = spans_of(symbols, width)
  var places = List<Place>(), tier = 0
  for at in 0..symbols.size {
    invariant 0 <= tier < spans.size and spans[tier].from <= at
    invariant tier + 1 == spans.size or at <= spans[tier + 1].from
    invariant places.size == at and is_in_order(places)
    invariant every done, place in places {
      0 <= place.tier <= tier and (not place.is_in_break or symbols[done] == " ")
    }

    if tier + 1 < spans.size and at == spans[tier + 1].from { tier += 1 }
    places.push(Place { tier, is_in_break: at >= spans[tier].to })
  }

  var floors: List<F64> = [0.0]
  for above, span in spans[1..] {
    floors.push(floors[above] + dish_room + headroom(symbols[span.from..span.to]))
  }

  Tiers { places, floors }
}

fn headroom(symbols: [Text]) -> F64 {
  max(symbols.map(symbol => -Glyph(symbol).top()).max() else 0.0, least_headroom)
}

pub fn Tiers.lowest_floor(self) -> F64 { @floors[@floors.size - 1] }

// Which of the row's letters are on a tier's dish. An empty one lies between the spaces of two
// breaks.
pub fn Tiers.on_dish(self, tier: Int) -> Span {
  claim 0 <= result.from <= result.to <= @places.size

  from = @places.count(place => place.tier < tier)
  Span { from, to: from + @places[from..].count(place => place == Place { tier }) }
}

// The letter's tier stays, even if it's now empty.
pub fn Tiers.remove(edit self, at: Int) {
  require 0 <= at < @places.size
  claim @places == old @places[..at] + old @places[at + 1..] and identical(@floors, old @floors)

  _ = @places.remove(at)
}

// Keeps the breaks where they are when the same text is split into `size` other characters. Each
// new one takes the place of one that it was made from.
pub fn Tiers.regroup(edit self, kept: [Kept], size: Size) {
  proved require every pair in kept { 0 <= pair.from < @places.size and 0 <= pair.to < size }
  proved require every k in 1..kept.size {
    kept[k - 1].from < kept[k].from and kept[k - 1].to < kept[k].to
  }

  claim @places.size == size and identical(@floors, old @floors)
  claim every pair in kept { @places[pair.to] == (old @places)[pair.from] }

  var places = List<Place>(), from = 0, used = 0
  for at in 0..size {
    invariant places.size == at and 0 <= used <= kept.size and 0 <= from
    invariant used == kept.size or (at <= kept[used].to and from <= kept[used].from + 1)
    invariant every k in 0..used {
      kept[k].to < at and places[kept[k].to] == @places[kept[k].from]
    }

    invariant every place in places {
      1 <= from <= @places.size and 0 <= place.tier <= @places[from - 1].tier
    }

    invariant is_in_order(places)

    next = kept.get(used) else Kept { from: @places.size - 1, to: size }
    source = if next.to == at { next.from } else { min(from, next.from) }
    places.push(@places[source])
    from = source + 1
    if next.to == at { used += 1 }
  }

  @places = places
}
