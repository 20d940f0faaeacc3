// The letters on the plate, in reading order. The page keeps no other copy of its text: the box
// shows `Row.text`, so the two can't disagree.
import ./body { Body }
import ./direction { Direction, direction_of }
import ./glyph { Glyph }
import ./matching { Kept, Untouched, is_matching, longest_matching }
import ./vector { Vector }

pub const max_letters = 60

// The body holds all of a letter's motion. An edit that turns the row round leaves a kept letter as
// it was, so it's still `facing` the old way until the next step.
pub type Letter {
  pub readonly key id: Int,
  pub readonly symbol: Text,
  pub readonly facing: Direction,
  pub readonly body: Body,
}
  // The box shows the symbol and the plate shows the body, so they have to be the same character.
  claim identical(@body.glyph, Frozen.of(Glyph(@facing.face_of(@symbol))))

pub fn Letter.glyph_for(self, way: Direction) -> Frozen<Glyph> {
  if way == @facing { @body.glyph } else { Frozen.of(Glyph(way.face_of(@symbol))) }
}

pub fn Letter.move_body(edit self, move: fn(edit Body)) { move(edit @body) }

pub type Row { pub readonly letters: List<Letter>, pub readonly next_id: Int }
  claim @letters.size <= max_letters
  // Seats, pulls and views find a letter by its id, so no two may share one.
  claim every i, a in @letters {
    every j, b in @letters { i == j or a.id != b.id }
  }
  claim every letter in @letters { letter.id < @next_id }

pub fn Row.new() -> Row { Row { letters: [], next_id: 0 } }

pub fn Row.symbols(self) -> List<Text> { @letters.map(letter => letter.symbol) }
pub fn Row.text(self) -> Text { @symbols().join("") }
pub fn Row.index_of(self, id: Int) -> Int? { @letters.find_where(letter => letter.id == id) }

// Where each letter that was in the earlier row too is now, and where it was then. That leaves out
// one that a hand has moved, which is out of order with those that it passed.
pub fn Row.shared_with(self, earlier: Row, moved_id: Int?) -> List<Kept> {
  var pairs = List<Kept>()
  for from, letter in @letters {
    if moved_id == letter.id { continue }
    if earlier.index_of(letter.id) is some(to) { pairs.push(Kept { from, to }) }
  }

  pairs
}

// No letter in the row has this id, and no new one will be given it.
pub spec fn Row.is_spare(self, id: Int) -> Bool {
  id < @next_id and (every letter in @letters { letter.id != id })
}

// The same letters are in the same order, however they've moved.
pub spec fn Row.has_same_letters(self, before: Row) -> Bool {
  @next_id == before.next_id
    and @letters.size == before.letters.size
    and (every at, letter in @letters {
      letter.id == before.letters[at].id and letter.symbol == before.letters[at].symbol
    })
}

pub spec fn Row.all_face(self, way: Direction) -> Bool {
  every letter in @letters { letter.facing == way }
}

// Each letter is either new, or just as it was in the earlier row.
pub spec fn Row.is_edit_of(self, before: Row) -> Bool {
  @next_id >= before.next_id
    and (every letter in @letters {
      letter.id >= before.next_id or (any kept in before.letters { identical(kept, letter) })
    })
}

// Makes the row spell `symbols`, and returns which letters it kept.
pub fn Row.respell(edit self, symbols: [Text], untouched: Untouched) -> List<Kept> {
  require symbols.size <= max_letters
  claim @symbols() == symbols

  // Each kept letter is just as it was, with its motion, and no more of them could have been kept.
  claim is_matching(result, old @symbols(), symbols)
  claim every pair in result { identical(@letters[pair.to], (old @letters)[pair.from]) }
  claim every other: List<Kept> {
    if is_matching(other, old @symbols(), symbols) { other.size <= result.size }
  }

  // Every other letter has an id that has never been used.
  claim @next_id >= old @next_id
  claim every at, letter in @letters {
    letter.id >= old @next_id or (any pair in result { pair.to == at })
  }

  kept = longest_matching(@symbols(), symbols, untouched)
  facing = direction_of(symbols.join(""))
  var letters = List<Letter>(), used = 0
  for at, symbol in symbols {
    invariant letters.size == at and (every done in 0..at { letters[done].symbol == symbols[done] })
    invariant 0 <= used <= kept.size and (used == kept.size or at <= kept[used].to)
    invariant every k in 0..used {
      kept[k].to < at and identical(letters[kept[k].to], @letters[kept[k].from])
    }

    invariant every done, letter in letters {
      letter.id == @next_id + done or (any k in 0..used { kept[k].to == done })
    }

    invariant used == kept.size or (every k in 0..used { kept[k].from < kept[used].from })

    if used < kept.size and kept[used].to == at {
      letters.push(@letters[kept[used].from])
      used += 1
    } else {
      body = Body(Glyph(facing.face_of(symbol)), Vector {})
      letters.push(Letter { id: @next_id + at, symbol, facing, body })
    }
  }

  @letters = letters
  @next_id += symbols.size
  kept
}

pub fn Row.pluck(edit self, at: Int) -> Letter {
  require 0 <= at < @letters.size
  claim identical(result, old @letters[at])
  claim identical(@letters, old @letters[..at] + old @letters[at + 1..])

  @letters.remove(at)
}

pub fn Row.insert(edit self, at: Int, take letter: Letter) {
  require 0 <= at <= @letters.size < max_letters
  proved require @is_spare(letter.id)
  claim identical(@letters, old @letters[..at] + [letter] + old @letters[at..])

  @letters.insert(at, letter)
}

// The simulation reaches a letter only through these two, so it can't change the spelling.
pub fn Row.turn_letter(edit self, at: Int, way: Direction) {
  claim @symbols() == old @symbols()
  claim @has_same_letters(old self)
  claim @letters[at].facing == way

  edit letter = @letters[at]
  if letter.facing == way { return }
  letter.body.remold(letter.glyph_for(way))
  letter.facing = way
}

pub fn Row.move_body(edit self, at: Int, move: fn(edit Body)) {
  claim @symbols() == old @symbols()
  claim @has_same_letters(old self)

  @letters[at].move_body(move)
}
