// A set of a table's rows, as a bit for each.

part lemmas/row_set

import masks
import ./tables { band }

pub type RowSet { pub readonly words: [u64; 4] = [0; 4] }

// The claims describe a set by this, so that no caller has to reason about bits.
pub spec fn RowSet.contains(self, row: Int) -> Bool {
  opaque

  claim if result { 0 <= row < 256 }

  0 <= row < 256 and has_bit(@words[row / 64], row % 64)
}

pub spec fn RowSet.size(self) -> Int {
  opaque

  range_list(0, 256).count(row => @contains(row))
}

// How often a row is in a list.
pub spec fn times(rows: [u8], row: Int) -> Int { rows.count(each => each == row) }

pub inline fn RowSet.empty() -> RowSet {
  claim every row in 0..256 { not result.contains(row) }

  RowSet {}
}

// Returns the rows whose values pass a test. There's a value for each row of a padded column.
pub inline fn RowSet.matching<T: Plain>(values: [T], test: pure fn(T) -> Bool) -> RowSet {
  claim if values.size % band == 0 {
    every row in 0..256 {
      result.contains(row) == (row < values.size and test(values[row]))
    }
  }

  // A loop of fixed length is unrolled, which keeps the words out of memory.
  var words = [u64(0); 4]
  for at in 0..256 / band {
    invariant at * band <= values.size
    invariant every row in 0..256 {
      has_bit(words[row / 64], row % 64) == (row < at * band and test(values[row]))
    }

    if values.size < (at + 1) * band { break }
    lanes = values.chunk(at, band)
    words[at / 2] = with_half(words[at / 2], at % 2, masks.bitmask_x32(k => test(lanes[k])))
  }

  RowSet { words }
}

inline fn with_half(word: u64, half: Int, bits: u32) -> u64 {
  require 0 <= half < 2

  claim every k in 0..64 {
    has_bit(result, k)
      == (has_bit(word, k) or (k / band == half and (u64(bits) >> (k % band)) & 1 == 1))
  } by bits

  word | (u64(bits) << (half * band))
}

pub inline fn RowSet.has(self, row: u8) -> Bool {
  claim result == @contains(row)

  (@words[row / 64] >> Int(row % 64)) & 1 == 1
}

// Returns the positions in a padded list of the rows that are in the set. Looking the rows up in
// small arrays of bytes becomes a few vector shuffles.
pub inline fn RowSet.positions_in(self, rows: [u8]) -> RowSet {
  claim if rows.size % band == 0 {
    every at in 0..256 {
      result.contains(at) == (at < rows.size and @contains(rows[at]))
    }
  }

  var bytes = [u8(0); 32]
  for k in 0..4 { bytes.store_le64(8 * k, @words[k]) }
  bits: [u8; 8] = [1, 2, 4, 8, 16, 32, 64, 128]
  prove every k in 0..32 { bytes[k] == (@words[k / 8] >> (k % 8 * 8)) & 255 }
  prove every row: u8 { (bytes[row >> 3] & bits[row & 7] != 0) == @contains(row) }

  RowSet.matching(rows, row => bytes[row >> 3] & bits[row & 7] != 0)
}

// Returns the lowest row, or 256 if there's none.
pub inline fn RowSet.first(self) -> Int {
  claim result == 256 or @contains(result)
  claim every row in 0..result { not @contains(row) }

  var first = 0
  for k in 0..4 {
    first += masks.first_set_bit(@words[k]) * Int(first == 64 * k)
  }

  first
}

pub inline fn RowSet.add(edit self, row: u8) {
  claim every other in 0..256 {
    @contains(other) == (other == row or (old self).contains(other))
  }

  @words[row / 64] |= u64(1) << Int(row % 64)
}

pub inline fn RowSet.remove(edit self, row: u8) {
  claim every other in 0..256 {
    @contains(other) == (other != row and (old self).contains(other))
  }

  @words[row / 64] &= ~(u64(1) << Int(row % 64))
}

pub inline fn RowSet.is_empty(self) -> Bool {
  claim result == every row in 0..256 { not @contains(row) }

  (@words[0] | @words[1] | @words[2] | @words[3]) == 0
}

pub inline fn RowSet.count(self) -> Int {
  claim result == @size()

  proof ones_in_word(self, 1)
  proof ones_in_word(self, 2)
  proof ones_in_word(self, 3)
  @words[0].count_ones() + @words[1].count_ones() + @words[2].count_ones() + @words[3].count_ones()
}

pub inline fn RowSet.union(self, other: RowSet) -> RowSet {
  claim every row in 0..256 {
    result.contains(row) == (@contains(row) or other.contains(row))
  }

  @combine(other, (a, b) => a | b)
}

pub inline fn RowSet.intersection(self, other: RowSet) -> RowSet {
  claim every row in 0..256 {
    result.contains(row) == (@contains(row) and other.contains(row))
  }

  @combine(other, (a, b) => a & b)
}

pub inline fn RowSet.without(self, other: RowSet) -> RowSet {
  claim every row in 0..256 {
    result.contains(row) == (@contains(row) and not other.contains(row))
  }

  @combine(other, (a, b) => a & ~b)
}

inline fn RowSet.combine(self, other: RowSet, operation: fn(u64, u64) -> u64) -> RowSet {
  var words = [u64(0); 4]
  for k in 0..4 { words[k] = operation(@words[k], other.words[k]) }
  RowSet { words }
}

// Visits the rows in ascending order.
pub inline fn RowSet.rows(self) -> Rows {
  claim result.set == self and result.from == 0

  Rows { set: self, word: 0, bits: @words[0], from: proof_only(0) }
}

// The rows of a set that are `from` or later. `bits` has those that are in the current word.
pub type Rows {
  pub readonly set: RowSet,
  word: Int where 0 <= it < 4,
  bits: u64,
  pub readonly from: ProofOnly<Int>,
}
  claim 0 <= @from <= 64 * @word + 64
  claim every row in @from..64 * @word { not @set.contains(row) }
  claim every k in 0..64 {
    has_bit(@bits, k) == (64 * @word + k >= @from and @set.contains(64 * @word + k))
  }

pub Rows is Iterator {
  inline fn next(edit self) -> u8? {
    claim @set == old @set
    claim every row in old @from..(result else 255) { not @set.contains(row) }
    claim if result is some(row) {
      old @from <= row and @set.contains(row) and @from == row + 1
    } else {
      @from == old @from and (@from == 256 or not @set.contains(255))
    }

    while @bits == 0 {
      if @word == 3 { return none }
      @word += 1
      @bits = @set.words[@word]
    }

    row = u8(64 * @word + masks.first_set_bit(@bits))
    @bits = masks.clear_first_set_bit(@bits)
    @from = proof_only(row + 1)
    row
  }
}
