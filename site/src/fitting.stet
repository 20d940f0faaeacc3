// Cuts a text that's too long for the row.
import ./row { max_letters }

// What doesn't fit is cut from the end of the new text.
pub fn fitted(before: [Text], typed: [Text], after_caret: Int) -> List<Text> {
  proved require before.size <= max_letters
  claim result.size <= max_letters
  claim if typed.size <= max_letters { result == typed }
  claim if typed.size > max_letters {
    is_cut_to_fit(result, typed, unchanged_tail(before, typed, after_caret))
  }

  claim every rest in 0..=after_caret {
    if only_adds(before, typed, rest) {
      only_adds(before, result, unchanged_tail(before, typed, after_caret))
    }
  }

  if typed.size <= max_letters { return typed }
  tail = unchanged_tail(before, typed, after_caret)
  typed[..max_letters - tail] + typed[typed.size - tail..]
}

// How many of the symbols after the caret were there before. That's usually all of them, but an
// input method may leave the caret inside what it's composing.
pub fn unchanged_tail(before: [Text], typed: [Text], after_caret: Int) -> Int {
  spec most = max(min(after_caret, min(before.size, typed.size)), 0)
  claim 0 <= result <= most
  claim every at in before.size - result..before.size {
    before[at] == typed[at + typed.size - before.size]
  }

  claim result == most or before[before.size - 1 - result] != typed[typed.size - 1 - result]

  var tail = 0
  while tail < min(after_caret, min(before.size, typed.size)) {
    if before[before.size - 1 - tail] != typed[typed.size - 1 - tail] { break }
    tail += 1
  }

  tail
}

// The row is full. It ends with the text's last `tail` symbols, and begins as the text does.
pub spec fn is_cut_to_fit(shown: [Text], typed: [Text], tail: Int) -> Bool {
  require typed.size > max_letters

  shown.size == max_letters
    and (every at, symbol in shown {
      from_end = max_letters - at
      symbol == typed[if from_end <= tail { typed.size - from_end } else { at }]
    })
}

// `after` is all of `before`, with anything or nothing put in ahead of its last `tail` symbols.
pub spec fn only_adds(before: [Text], after: [Text], tail: Int) -> Bool {
  0 <= tail <= before.size <= after.size
    and (every at, symbol in before {
      symbol == after[if at < before.size - tail { at } else { at + after.size - before.size }]
    })
}

// However much is typed or pasted at the caret, even over a selection, it pushes out none of the
// text on either side.
pub proof fn overflow_costs_only_new_text(
  before: [Text],
  typed: [Text],
  shown: [Text],
  head: [Text],
  added: [Text],
  tail: [Text],
) {
  require head.size + tail.size <= before.size <= max_letters < typed.size
  require before[before.size - tail.size..] == tail and typed == head + added + tail
  require is_cut_to_fit(shown, typed, unchanged_tail(before, typed, tail.size))
  claim shown == head + added[..max_letters - head.size - tail.size] + tail
}
