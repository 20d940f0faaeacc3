import ./glyph { symbols_of }

// Each letter is moving at its own speed, so that one can't pass for another.
fn moving_row(text: Str) -> Row {
  var row = Row()
  _ = row.respell(symbols_of(text), :after_caret(0))
  for at in 0..row.letters.size {
    row.move_body(at, (edit body) => body.toss(Vector { x: F64(at + 1) }, 1.0))
  }

  row
}

test "dessert becomes desert, and only the deleted s is touched" {
  before = moving_row("dessert")
  var after = copy before
  _ = after.respell(symbols_of("desert"), :after_caret(4))
  expect after.text() == "desert"
  expect after.letters == before.letters[..2] + before.letters[3..]
}

test "a plucked letter can go back in somewhere else" {
  var row = moving_row("stop")
  letter = row.pluck(0)
  expect row.text() == "top"
  row.insert(3, letter)
  expect row.text() == "tops" and row.letters[3] == letter
}

type Symbol = a | b | c

test "a new letter never has the id of an earlier one" (texts: List<List<Symbol>>) {
  var row = Row(), seen = Set<Int>()
  for text in texts {
    symbols = text[..min(text.size, max_letters)].map(symbol => "{symbol.name}")
    kept = row.respell(symbols, :after_caret(0))
    for at, letter in row.letters {
      expect seen.has(letter.id) == kept.any(pair => pair.to == at)
      seen.add(letter.id)
    }
  }
}

type Change = typing(List<Symbol>) | pluck(u8) | set_down(u8)

test "a letter that's out of the row during an edit comes back with an id of its own" (
  changes: List<Change>,
) {
  var row = moving_row("abc"), plucked = List<Letter>()
  for change in changes {
    size = row.letters.size
    match change {
      :typing(text) => _ = row.respell(
        text[..min(text.size, max_letters)].map(symbol => "{symbol.name}"),
        :after_caret(0),
      )
      :pluck(at) => if size > 0 { plucked.push(row.pluck(Int(at) % size)) }
      :set_down(at) => if size < max_letters and plucked.pop() is some(letter) {
        row.insert(Int(at) % (size + 1), letter)
      }
    }

    ids = (row.letters + plucked).map(letter => letter.id)
    expect Set.of(ids).size == ids.size
  }
}
