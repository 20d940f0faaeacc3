// Decides which letters survive an edit, by finding a longest common subsequence.

// The letter that was at `from` is kept, and is now at `to`.
pub data Kept { from: Int, to: Int }

// Each pair joins two equal symbols, and the pairs are in order on both sides.
pub spec fn is_matching(pairs: [Kept], before: [Text], after: [Text]) -> Bool {
  (every pair in pairs {
    0 <= pair.from < before.size
      and 0 <= pair.to < after.size
      and before[pair.from] == after[pair.to]
  })
    and (every k in 1..pairs.size {
      pairs[k - 1].from < pairs[k].from and pairs[k - 1].to < pairs[k].to
    })
}

// Which letters an edit left alone. Several matchings may be equally long, as when either s goes
// from "dessert", and this settles which twin is kept.
pub type Untouched =
  | after_caret(count: Int)    // These are the last of the text.
  | listed(pairs: List<Kept>)  // An edit with no caret, such as Undo, says which they are.

pub fn Untouched.count_after_caret(self) -> Int {
  if self is :after_caret(count) { count } else { 0 }
}

fn Untouched.pairs(self) -> [Kept] {
  if self is :listed(pairs) { pairs } else { [] }
}

pub fn longest_matching(before: [Text], after: [Text], untouched: Untouched) -> List<Kept> {
  claim is_matching(result, before, after)
  claim every other: List<Kept> {
    if is_matching(other, before, after) { other.size <= result.size }
  }

  // The listed letters are the very ones that are kept, unless more can be.
  claim if untouched is :listed(wanted)
      and is_matching(wanted, before, after)
      and wanted.size == result.size {
    result == wanted
  }

  (after_caret, listed) = (untouched.count_after_caret(), untouched.pairs())
  spec is_best = after_caret == 0
    and is_matching(listed, before, after)
    and listed.size == longest(before, after, 0, 0)
  lengths = common_lengths(before, after)
  var pairs = List<Kept>(), from = 0, to = 0
  while from < before.size and to < after.size {
    invariant every pair in pairs { pair.from < from and pair.to < to }

    // No choice so far has cost a letter.
    invariant pairs.size + longest(before, after, from, to) == longest(before, after, 0, 0)

    // Nor has one passed over a listed letter.
    invariant if is_best {
      pairs == listed[..pairs.size]
        and (every pair in listed[pairs.size..] { from <= pair.from and to <= pair.to })
    }

    proof if is_best {
      way_to_next_is_free(listed, before, after, pairs.size, from, to)
    }

    (old_left, new_left) = (before.size - from, after.size - to)
    can_drop = lengths[from + 1][to] == lengths[from][to]
    can_add = lengths[from][to + 1] == lengths[from][to]
    was_deleted =
      new_left <= after_caret < old_left or listed.any(it => it.to == to and it.from > from)
    was_added =
      old_left <= after_caret < new_left or listed.any(it => it.from == from and it.to > to)
    if can_drop and was_deleted {
      from += 1
    } else if can_add and was_added {
      to += 1
    } else if before[from] == after[to] {
      pairs.push(Kept { from, to })
      from += 1
      to += 1
    } else if can_drop {
      from += 1
    } else {
      to += 1
    }
  }

  prove every other: List<Kept> {
    if is_matching(other, before, after) { other.size <= pairs.size }
  } by {
    none_is_longer(other, before, after, 0, 0, 0)
  }

  pairs
}

// How many symbols `before[from..]` and `after[to..]` can have in common.
spec fn longest(before: [Text], after: [Text], from: Int, to: Int) -> Int {
  require 0 <= from <= before.size, 0 <= to <= after.size
  claim 0 <= result <= before.size - from
  decreases before.size - from + after.size - to

  if from == before.size or to == after.size { return 0 }
  if before[from] == after[to] { return 1 + longest(before, after, from + 1, to + 1) }
  max(longest(before, after, from + 1, to), longest(before, after, from, to + 1))
}

// The table of `longest`, filled from its last row up.
fn common_lengths(before: [Text], after: [Text]) -> List<List<Int>> {
  claim result.size == before.size + 1
  claim every from in 0..=before.size { is_row(result[from], before, after, from) }

  var lengths = List.filled(before.size + 1, List.filled(after.size + 1, 0))
  for from in reverse 0..before.size {
    lengths[from] = row_above(lengths[from + 1], before, after, from)
  }

  lengths
}

spec fn is_row(row: [Int], before: [Text], after: [Text], from: Int) -> Bool {
  require 0 <= from <= before.size

  row.size == after.size + 1
    and (every to in 0..=after.size { row[to] == longest(before, after, from, to) })
}

fn row_above(below: [Int], before: [Text], after: [Text], from: Int) -> List<Int> {
  proved require 0 <= from < before.size and is_row(below, before, after, from + 1)
  claim is_row(result, before, after, from)

  var row = List.filled(after.size + 1, 0)
  for to in reverse 0..after.size {
    row[to] = if before[from] == after[to] {
      below[to + 1] + 1
    } else {
      max(below[to], row[to + 1])
    }
  }

  row
}

// The pairs from the `first` on, which lie at or past `from` and `to`, number at most `longest`.
proof fn none_is_longer(
  pairs: [Kept],
  before: [Text],
  after: [Text],
  first: Int,
  from: Int,
  to: Int,
) {
  require is_matching(pairs, before, after)
  require 0 <= first <= pairs.size, 0 <= from <= before.size, 0 <= to <= after.size
  require first == pairs.size or (from <= pairs[first].from and to <= pairs[first].to)
  claim pairs.size - first <= longest(before, after, from, to)
  decreases before.size - from + after.size - to

  if first == pairs.size { return }
  if before[from] == after[to] {
    none_is_longer(pairs, before, after, first + 1, from + 1, to + 1)
  } else if from < pairs[first].from {
    none_is_longer(pairs, before, after, first, from + 1, to)
  } else {
    none_is_longer(pairs, before, after, first, from, to + 1)
  }
}

// If the pairs from the `first` on are as many as can be, it costs nothing to skip to them, and
// there's no other pair on the way.
proof fn way_to_next_is_free(
  pairs: [Kept],
  before: [Text],
  after: [Text],
  first: Int,
  from: Int,
  to: Int,
) {
  require is_matching(pairs, before, after)
  require 0 <= first <= pairs.size, 0 <= from < before.size, 0 <= to < after.size
  require first == pairs.size or (from <= pairs[first].from and to <= pairs[first].to)
  require pairs.size - first == longest(before, after, from, to)

  spec next = pairs.get(first) else Kept { from: before.size, to: after.size }
  claim next.from == from or longest(before, after, from + 1, to) == pairs.size - first
  claim next.to == to or longest(before, after, from, to + 1) == pairs.size - first
  claim next.from == from or next.to == to or before[from] != after[to]

  skipping_loses_one_at_most(before, after, from, to)
  if next.from > from { none_is_longer(pairs, before, after, first, from + 1, to) }
  if next.to > to { none_is_longer(pairs, before, after, first, from, to + 1) }
}

proof fn skipping_loses_one_at_most(before: [Text], after: [Text], from: Int, to: Int) {
  require 0 <= from < before.size, 0 <= to < after.size
  claim 0 <= longest(before, after, from, to) - longest(before, after, from + 1, to) <= 1
  claim 0 <= longest(before, after, from, to) - longest(before, after, from, to + 1) <= 1
  decreases before.size - from + after.size - to

  if from + 1 < before.size { skipping_loses_one_at_most(before, after, from + 1, to) }
  if to + 1 < after.size { skipping_loses_one_at_most(before, after, from, to + 1) }
}
