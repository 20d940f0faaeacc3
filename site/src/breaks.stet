// Decides where a greeting breaks into tiers. Only an ordinary space parts two words here.

pub const max_tiers = 5

pub type Width = narrow | wide

pub fn Width.of_window(pixels: Int) -> Width {
  if pixels >= 600 { :wide } else { :narrow }
}

// A tier has `symbols[from..to]` on its dish. The spaces from there to the next tier are its break.
pub data Span { from: Int, to: Int }

pub fn spans_of(symbols: [Text], width: Width) -> List<Span> {
  claim 1 <= result.size <= max_tiers
  claim covers(result, symbols, symbols.size)

  var length = if width == :wide { 30 } else { longest_word(symbols).clamp(12, 20) }
  loop {
    spans = broken_at(symbols, length)
    if spans.size <= max_tiers { return spans }
    length += 1
  }
}

// The tiers are in order, and leave out nothing but spaces from the text's first `size` symbols. No
// space starts a later one.
spec fn covers(spans: [Span], symbols: [Text], size: Int) -> Bool {
  every tier, span in spans {
    end = if tier + 1 < spans.size { spans[tier + 1].from } else { size }
    (tier > 0 or span.from == 0)
      and 0 <= span.from <= span.to <= end <= symbols.size
      and (span.from < end or symbols.is_empty())
      and (tier == 0 or symbols[span.from] != " ")
      and (every at in span.to..end { symbols[at] == " " })
  }
}

fn longest_word(symbols: [Text]) -> Int {
  var longest = 0, size = 0
  for symbol in symbols {
    size = if symbol == " " { 0 } else { size + 1 }
    longest = max(longest, size)
  }

  longest
}

// Spaces at the text's end stay on the last dish for as far as they fit.
fn broken_at(symbols: [Text], length: Int) -> List<Span> {
  require length > 0
  claim result.size >= 1 and covers(result, symbols, symbols.size)
  claim every span in result { is_filled(span, symbols, length) }

  var spans = List<Span>(), from = 0
  loop {
    invariant 0 <= from <= symbols.size and covers(spans, symbols, from)
    invariant if spans.is_empty() {
      from == 0
    } else {
      from < symbols.size and symbols[from] != " "
    }

    invariant every span in spans { is_filled(span, symbols, length) }

    limit = min(from + length, symbols.size)
    if after_spaces(symbols, limit) == symbols.size { return spans + [Span { from, to: limit }] }
    to = last_word_end(symbols, from, limit) else limit
    spans.push(Span { from, to })
    from = after_spaces(symbols, to)
  }
}

// The tier fits its length. No further word would have fitted whole, and a word is cut only if none
// did.
spec fn is_filled(span: Span, symbols: [Text], length: Int) -> Bool {
  span.to - span.from <= length
    and (every end in span.to + 1..=span.from + length { not ends_word(symbols, end) })
    and (ends_word(symbols, span.to)
      or (every at in span.to..symbols.size { symbols[at] == " " })
      or (span.to == span.from + length
        and (every end in span.from + 1..span.to { not ends_word(symbols, end) })))
}

spec fn ends_word(symbols: [Text], end: Int) -> Bool {
  0 < end <= symbols.size
    and symbols[end - 1] != " "
    and (end == symbols.size or symbols[end] == " ")
}

// Where the last word ends that's whole in `symbols[from..limit]`.
fn last_word_end(symbols: [Text], from: Int, limit: Int) -> Int? {
  require 0 <= from and limit < symbols.size
  claim if result is some(end) { from < end <= limit and ends_word(symbols, end) }
  claim every end in (result else from) + 1..=limit { not ends_word(symbols, end) }

  for end in reverse from + 1..=limit {
    if symbols[end - 1] != " " and symbols[end] == " " { return end }
  }

  none
}

fn after_spaces(symbols: [Text], from: Int) -> Int {
  require 0 <= from <= symbols.size
  claim from <= result <= symbols.size and (result == symbols.size or symbols[result] != " ")
  claim every at in from..result { symbols[at] == " " }

  var at = from
  while at < symbols.size and symbols[at] == " " { at += 1 }
  at
}
