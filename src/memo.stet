// Recent verdicts, filed by their arrangements' marks. Annealing often proposes a change that it
// has just turned down, or undoes one. Each key has one place, and replaces what was there.
import ./solver { Verdict }

// A row is a key and then a verdict. It starts as zeros, which no arrangement's marks are.
pub type Memo { key_words: Size, rows: List<u64>, row_count: Size }

pub fn Memo.new(key_words: Size, row_count: Size) -> Memo {
  require row_count > 0

  Memo { key_words, rows: List.filled(row_count * (key_words + 1), u64(0)), row_count }
}

// Where a key's row begins.
pub type Place = Size

pub inline fn Memo.place_for(self, key: [u64]) -> Place {
  var hash: u64 = 0
  for word in key {
    hash = (hash.rotate_left(32) ^ word) *% 0x9e37_79b9_7f4a_7c15
  }

  Int(hash.mul_high(u64(@row_count))) * (@key_words + 1)
}

pub inline fn Memo.get(self, place: Place, key: [u64]) -> Verdict? {
  row = @rows[place..=place + key.size]
  var difference: u64 = 0
  for index, word in key { difference |= row[index] ^ word }
  if difference != 0 { return none }

  match row[key.size] {
    0 => :unsolvable
    1 => :too_big
    code => :par(Int(code - 2))
  }
}

pub inline fn Memo.put(edit self, place: Place, key: [u64], verdict: Verdict) {
  edit row = @rows[place..=place + key.size]
  for index, word in key { row[index] = word }
  row[key.size] = match verdict {
    :unsolvable => 0
    :too_big => 1
    :par(par) => u64(par) + 2
  }
}
