// Recent verdicts, filed by their arrangements' marks. Annealing often proposes a change that it
// has just turned down, or undoes one. Each key has one place, and replaces what was there.
import ./solver { Verdict }

// A row is a key and then a verdict. It starts as zeros, which no arrangement's marks are.
pub type Memo { key_words: Size, rows: List<u64>, row_count: Size }
  claim @row_count > 0 and @rows.size == @row_count * (@key_words + 1)

pub fn Memo.new(key_words: Size, row_count: Size) -> Memo {
  require row_count > 0

  Memo { key_words, rows: List.filled(row_count * (key_words + 1), u64(0)), row_count }
}

// Where a key's row begins.
pub type Place = Size

pub inline fn Memo.place_for(self, key: [u64]) -> Place {
  claim @is_place(result)

  var hash: u64 = 0
  for word in key {
    hash = (hash.rotate_left(32) ^ word) *% 0x9e37_79b9_7f4a_7c15
  }

  Int(hash.mul_high(u64(@row_count))) * (@key_words + 1)
}

pub inline fn Memo.get(self, place: Place, key: [u64]) -> Verdict? {
  claim (result is not none) == @has_key(place, key)
  claim if result is some(verdict) { is_code(@rows[place + key.size], verdict) }

  row = @rows[place..=place + key.size]
  var difference: u64 = 0
  for index, word in key { difference |= row[index] ^ word }

  if difference != 0 { return none }

  match row[key.size] {
    0 => :unsolvable
    1 => :too_big
    code => :par(Int(code - 2))
  }
}

pub inline fn Memo.put(edit self, place: Place, key: [u64], verdict: Verdict) {
  claim @key_words == old @key_words and @row_count == old @row_count
  claim @has_key(place, key) and is_code(@rows[place + key.size], verdict)

  // No other row is touched.
  claim every other: Place {
    if @is_place(place) and @is_place(other) and other != place and key.size == @key_words {
      @rows[other..=other + key.size] == (old @rows)[other..=other + key.size]
    }
  }

  edit row = @rows[place..=place + key.size]
  for index, word in key { row[index] = word }
  row[key.size] = match verdict {
    :unsolvable => 0
    :too_big => 1
    :par(par) => u64(par) + 2
  }
}

spec fn Memo.is_place(self, place: Int) -> Bool {
  place % (@key_words + 1) == 0 and 0 <= place and place + @key_words < @rows.size
}

spec fn Memo.has_key(self, place: Place, key: [u64]) -> Bool {
  place + key.size < @rows.size and @rows[place..place + key.size] == key
}

// Each verdict has its own code.
spec fn is_code(code: u64, verdict: Verdict) -> Bool {
  match verdict {
    :unsolvable => code == 0
    :too_big => code == 1
    :par(par) => par >= 0 and code == par + 2
  }
}
