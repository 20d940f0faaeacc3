// Decides where a greeting breaks into tiers. Only an ordinary space parts two words here.

pub const max_tiers = 5

pub type Width = narrow | wide

pub fn Width.of_window(pixels: Int) -> Width {
  if pixels >= 600 { :wide } else { :narrow }
}

// A tier has `symbols[from..to]` on its dish. The spaces from there to the next tier are its break.
pub data Span { from: Int, to: Int }

pub fn spans_of(symbols: [Text], width: Width) -> List<Span> {
  claim 1 <= result.size <= max_tiers
  claim covers(result, symbols)

  var length = if width == :wide { 30 } else { longest_word(symbols).clamp(12, 20) }
  loop {
    spans = broken_at(symbols, length)
    if spans.size <= max_tiers { return spans }
    length += 1
  }
}

// The tiers are in order from the text's start, and leave out nothing but spaces.
spec fn covers(spans: [Span], symbols: [Text]) -> Bool {
  every tier, span in spans {
    end = if tier + 1 < spans.size { spans[tier + 1].from } else { symbols.size }
    (tier > 0 or span.from == 0)
      and 0 <= span.from <= span.to <= end <= symbols.size
      and (every at in span.to..end { symbols[at] == " " })
  }
}

fn longest_word(symbols: [Text]) -> Int {
  var longest = 0, size = 0
  for symbol in symbols {
    size = if symbol == " " { 0 } else { size + 1 }
    longest = max(longest, size)
  }

  longest
}

// Spaces at the text's end stay on the last dish for as far as they fit.
fn broken_at(symbols: [Text], length: Int) -> List<Span> {
  require length > 0

  var spans = List<Span>(), from = 0
  loop {
    limit = min(from + length, symbols.size)
    if after_spaces(symbols, limit) == symbols.size { return spans + [Span { from, to: limit }] }
    to = last_word_end(symbols, from, limit) else limit
    spans.push(Span { from, to })
    from = after_spaces(symbols, to)
  }
}

// Where the last word ends that's whole in `symbols[from..limit]`.
fn last_word_end(symbols: [Text], from: Int, limit: Int) -> Int? {
  for end in reverse from + 1..=limit {
    if symbols[end - 1] != " " and symbols[end] == " " { return end }
  }

  none
}

fn after_spaces(symbols: [Text], from: Int) -> Int {
  var at = from
  while at < symbols.size and symbols[at] == " " { at += 1 }
  at
}
