// A set of a table's rows, as a bit for each.

import masks
import ./tables { band }

pub type RowSet { pub readonly words: [u64; 4] = [0; 4] }

pub inline fn RowSet.empty() -> RowSet { RowSet {} }

// Returns the rows whose values pass a test. There's a value for each row of a padded column.
pub inline fn RowSet.matching<T: Plain>(values: [T], test: fn(T) -> Bool) -> RowSet {
  // A loop of fixed length is unrolled, which keeps the words out of memory.
  var words = [u64(0); 4]
  for at in 0..256 / band {
    if values.size < (at + 1) * band { break }
    lanes = values.chunk(at, band)
    words[at / 2] |= u64(masks.bitmask_x32(k => test(lanes[k]))) << (at % 2 * band)
  }

  RowSet { words }
}

pub inline fn RowSet.has(self, row: u8) -> Bool { (@words[row / 64] >> Int(row % 64)) & 1 == 1 }

// Returns the positions in a padded list of the rows that are in the set. Looking the rows up in
// small arrays of bytes becomes a few vector shuffles.
pub inline fn RowSet.positions_in(self, rows: [u8]) -> RowSet {
  var bytes = [u8(0); 32]
  for k in 0..4 { bytes.store_le64(8 * k, @words[k]) }
  bits: [u8; 8] = [1, 2, 4, 8, 16, 32, 64, 128]
  RowSet.matching(rows, row => bytes[row >> 3] & bits[row & 7] != 0)
}

// Returns the lowest row, or 256 if there's none.
pub inline fn RowSet.first(self) -> Int {
  var first = 0
  for k in 0..4 {
    first += masks.first_set_bit(@words[k]) * Int(first == 64 * k)
  }

  first
}

pub inline fn RowSet.add(edit self, row: u8) { @words[row / 64] |= u64(1) << Int(row % 64) }

pub inline fn RowSet.remove(edit self, row: u8) { @words[row / 64] &= ~(u64(1) << Int(row % 64)) }

pub inline fn RowSet.is_empty(self) -> Bool { (@words[0] | @words[1] | @words[2] | @words[3]) == 0 }

pub inline fn RowSet.count(self) -> Int {
  @words[0].count_ones() + @words[1].count_ones() + @words[2].count_ones() + @words[3].count_ones()
}

pub inline fn RowSet.union(self, other: RowSet) -> RowSet { @combine(other, (a, b) => a | b) }

pub inline fn RowSet.intersection(self, other: RowSet) -> RowSet {
  @combine(other, (a, b) => a & b)
}

pub inline fn RowSet.without(self, other: RowSet) -> RowSet { @combine(other, (a, b) => a & ~b) }

inline fn RowSet.combine(self, other: RowSet, operation: fn(u64, u64) -> u64) -> RowSet {
  var words = [u64(0); 4]
  for k in 0..4 { words[k] = operation(@words[k], other.words[k]) }
  RowSet { words }
}

// Visits the rows in ascending order.
pub inline fn RowSet.each(self, visit: fn(u8)) {
  for k in 0..4 { each_bit(@words[k], lane => visit(u8(64 * k + lane))) }
}

pub inline fn each_bit(word: u64, visit: fn(masks.Lane64)) {
  var bits = word
  while bits != 0 {
    visit(masks.first_set_bit(bits))
    bits = masks.clear_first_set_bit(bits)
  }
}
