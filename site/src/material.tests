import ./glyph { symbols_of }

fn initials(text: Str) -> Text {
  materials_of(symbols_of(text)).map(material => material.name.first_bytes(1)).join("")
}

expect initials("") == "" and initials("dessert") == "ppppppp" and initials("desert") == "ssssss"

test "each word has its own material, whatever its case or the punctuation round it" {
  expect initials("ICE, my Honey!") == "iiippppphhhhhp"
  expect initials("dry-air") == "ssspccc"
}

test "dough, knead and cookie are dough" {
  expect initials("Smart cookie!") == "ppppppddddddp" and initials("KNEAD dough") == "dddddpddddd"
  expect special_words(symbols_of("cookies doughy kneads")).is_empty()
}

test "a word inside a longer one doesn't count" {
  expect special_words(symbols_of("nice deserted éice")).is_empty()
}
