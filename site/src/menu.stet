// Phrases that turn into something else when one letter is plucked, and what the page says of them.
import ./direction { may_read_backward }
import ./glyph { symbols_of }
import ./material { special_words }

pub table MenuItem | phrase: Str   | tip: Str {
  dessert          | "dessert"     | "Pull an s out of dessert, or type a greeting of your own."
  nice             | "nice"        | "Pull the n until it pops out."
  phoney           | "phoney"      | "Pluck the p for something sweeter."
  flight           | "flight"      | "That f is weighing it down."
  friend           | "best friend" | "What would they be without the r?"
  bread            | "bread"       | "Pluck the r, and set it down before the d."
  doughy           | "doughy"      | "Pluck the y, and then give the d a tug."
}

pub fn caption_for(text: Str) -> Text {
  if may_read_backward(text) { return "Part of this may read backward on the plate." }
  if MenuItem.all.first_where(item => item.phrase == text) is some(item) { return item.tip }
  if special_words(symbols_of(text)).last() is some(word) {
    return "“{word.text}” {word.material.remark}."
  }

  if text.is_blank() { return "A clean plate! Type something to fill it." }
  "Poke a letter, stretch it, or pull until it pops out."
}

test "each tip that promises a new material leads to one" {
  (item, plucked) = each(
    (MenuItem.dessert, 2),
    (MenuItem.nice, 0),
    (MenuItem.phoney, 0),
    (MenuItem.flight, 0),
    (MenuItem.doughy, 5),
  )
  var symbols = symbols_of(item.phrase)
  expect special_words(symbols).is_empty()
  _ = symbols.remove(plucked)
  expect special_words(symbols).size == 1
}
