part of row_set

proof fn ones_in_word(set: RowSet, word: Int) {
  require 0 <= word < 4

  claim set.words[word].count_ones()
    == range_list(64 * word, 64 * word + 64).count(row => set.contains(row))

  ones_from(set, word, 0)
}

proof fn ones_from(set: RowSet, word: Int, bit: Int) {
  require 0 <= word < 4, 0 <= bit < 64
  decreases 64 - bit

  claim (set.words[word] >> bit).count_ones()
    == range_list(64 * word + bit, 64 * word + 64).count(row => set.contains(row))

  prove set.contains(64 * word + bit) == has_bit(set.words[word], bit)

  if bit < 63 { ones_from(set, word, bit + 1) }
}

// A list with no repeats has as many of a set's rows as the set does, if it has them all.
pub proof fn has_each_once(rows: [u8], set: RowSet) {
  require every row in 0..256 {
    if set.contains(row) { times(rows, row) == 1 }
  }

  claim rows.count(row => set.contains(row)) == set.size()

  count_by_rows(rows, set)
}

// A list of a set's rows, with no repeats, is no longer than the set.
pub proof fn fits_in(rows: [u8], set: RowSet) {
  require every row in 0..256 { times(rows, row) <= Int(set.contains(row)) }

  claim rows.size <= set.size() and every row in rows { set.contains(row) }

  prove every row in rows { times(rows, row) > 0 }

  count_by_rows(rows, set)
}

proof fn count_by_rows(rows: [u8], set: RowSet) {
  decreases rows.size

  claim rows.count(row => set.contains(row))
    == range_list(0, 256).sum(row => if set.contains(row) { times(rows, row) } else { 0 })

  if rows.last() is some(last) {
    earlier = rows[..rows.size - 1]
    count_by_rows(earlier, set)
    one_more_row(earlier, last, set, 256)
  }
}

proof fn one_more_row(rows: [u8], last: u8, set: RowSet, end: Int) {
  require 0 <= end
  decreases end

  claim range_list(0, end).sum(row => if set.contains(row) { times(rows + [last], row) } else { 0 })
    == range_list(0, end).sum(row => if set.contains(row) { times(rows, row) } else { 0 })
      + Int(last < end and set.contains(last))

  if end > 0 { one_more_row(rows, last, set, end - 1) }
}

pub proof fn is_not_empty(set: RowSet, row: Int) {
  require set.contains(row)

  claim set.size() > 0
}
