fn symbols(text: Str) -> List<Text> {
  var found = List<Text>()
  for char in text.chars { found.push("{char}") }
  found
}

fn kept(before: Str, after: Str, after_caret: Int = 0) -> List<(Int, Int)> {
  longest_matching(symbols(before), symbols(after), :after_caret(after_caret))
    .map(pair => (pair.from, pair.to))
}

expect kept("", "jam").is_empty() and kept("jam", "").is_empty() and kept("jam", "JAM").is_empty()

test "an early match is passed over if a longer run follows" {
  expect kept("stop", "tops") == [(1, 0), (2, 1), (3, 2)]
}

test "the caret says which of two equal letters was deleted" {
  expect kept("esse", "ese", after_caret: 2) == [(0, 0), (2, 1), (3, 2)]
  expect kept("esse", "ese", after_caret: 1) == [(0, 0), (1, 1), (3, 2)]
}

test "the caret says which of two equal letters was typed" {
  expect kept("ese", "esse", after_caret: 2) == [(0, 0), (1, 2), (2, 3)]
  expect kept("ese", "esse", after_caret: 1) == [(0, 0), (1, 1), (2, 3)]
}
