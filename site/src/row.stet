// The letters on the plate, in reading order. The page keeps no other copy of its text: the box
// shows `Row.text`, so the two can't disagree.
import ./body { Body }
import ./glyph { Glyph }
import ./matching { Kept, is_matching, longest_matching }
import ./vector { Vector }

pub const max_letters = 30

// The body holds all of a letter's motion.
pub data Letter { key id: Int, symbol: Text, body: Body }

pub type Row { pub readonly letters: List<Letter>, next_id: Int }
  claim @letters.size <= max_letters

pub fn Row.new() -> Row { Row { letters: [], next_id: 0 } }

pub fn Row.symbols(self) -> List<Text> { @letters.map(letter => letter.symbol) }
pub fn Row.text(self) -> Text { @symbols().join("") }
pub fn Row.index_of(self, id: Int) -> Int? { @letters.find_where(letter => letter.id == id) }

// Makes the row spell `symbols`, and returns which letters it kept.
pub fn Row.retype(edit self, symbols: [Text], after_caret: Int) -> List<Kept> {
  require symbols.size <= max_letters
  claim @symbols() == symbols

  // Each kept letter is just as it was, with its motion, and no more of them could have been kept.
  claim is_matching(result, old @symbols(), symbols)
  claim every pair in result { identical(@letters[pair.to], (old @letters)[pair.from]) }
  claim every other: List<Kept> {
    if is_matching(other, old @symbols(), symbols) { other.size <= result.size }
  }

  kept = longest_matching(@symbols(), symbols, after_caret)
  var letters = List<Letter>(), used = 0
  for at, symbol in symbols {
    invariant letters.size == at and (every done in 0..at { letters[done].symbol == symbols[done] })
    invariant 0 <= used <= kept.size and (used == kept.size or at <= kept[used].to)
    invariant every k in 0..used {
      kept[k].to < at and identical(letters[kept[k].to], @letters[kept[k].from])
    }

    if used < kept.size and kept[used].to == at {
      letters.push(@letters[kept[used].from])
      used += 1
    } else {
      letters.push(Letter { id: @next_id + at, symbol, body: Body(Glyph(symbol), Vector {}) })
    }
  }

  @letters = letters
  @next_id += symbols.size
  kept
}

pub fn Row.pluck(edit self, at: Int) -> Letter {
  require 0 <= at < @letters.size
  claim identical(result, old @letters[at])
  claim identical(@letters, old @letters[..at] + old @letters[at + 1..])

  @letters.remove(at)
}

pub fn Row.insert(edit self, at: Int, take letter: Letter) {
  require 0 <= at <= @letters.size < max_letters
  claim identical(@letters, old @letters[..at] + [letter] + old @letters[at..])

  @letters.insert(at, letter)
}

// The simulation reaches a letter only through this, so it can't change the spelling.
pub fn Row.move_body(edit self, at: Int, move: fn(edit Body)) {
  claim @symbols() == old @symbols()

  move(edit @letters[at].body)
}
