// Finds a large block of a window whose prices add up exactly.
//
// The seed's prices serve as the columns' parts. Each other row's part is its usual difference from
// the seed, and a bit set records the columns where that difference holds. The rows then join one
// at a time, each time the one that keeps the most columns, and the best stage of that is kept.

part lemmas/core

import ./plan { max_cents }
import ./window { Block, Line, Window, absent, commonest, parts_are_within }

// The block has the seed, and is just the seed if no other row agrees with it in two columns.
pub fn exact_block(window: Window) -> Block {
  proved require window.has_seed()

  claim window.has_block(result) and window.adds_up(result)
  claim parts_are_within(result.rows, 1) and parts_are_within(result.columns, 1)
  claim never panics
  claim terminates

  seed = window.row(0)
  words = seed.size.ceil_div(64)
  var agreements = List.filled(window.rows.size * words, u64(0))
  var differences = List.filled(seed.size, 0), waiting = List<Line>()
  waiting.reserve_exact(window.rows.size)
  for at in 0..window.rows.size {
    invariant waiting.size == at and agreements.size == window.rows.size * words
    invariant every i, row in waiting {
      row.at == i and is_recorded(row, agreements, words, window)
    }

    invariant at == 0 or waiting[0].part == 0

    prove every i in 0..at { (i + 1) * words <= at * words }
    spec before = agreements
    part =
      compare(window.row(at), seed, edit differences, edit agreements[at * words..(at + 1) * words])
    prove every i in 0..at {
      agreements[i * words..(i + 1) * words] == before[i * words..(i + 1) * words]
    }

    waiting.push(Line { at, part })
  }

  var joined = List<Line>(), columns = copy agreements[..words], width: Int = seed.size
  prove every at in 0..64 * words { has(columns, at) == (at < seed.size) }
  proof all_ones(columns, seed.size)
  var best = Stage { height: 1, width, columns }
  loop {
    decreases width
    invariant columns.size == words and 0 < width == size_of(columns) and width <= seed.size
    invariant is_within(columns, seed.size) and is_within(best.columns, seed.size)
    invariant best.columns.size == words
      and 0 < best.width <= seed.size
      and best.width == size_of(best.columns)
    invariant joined.size + waiting.size <= window.rows.size
    invariant every row: Size { times(joined, row) + times(waiting, row) <= 1 }
    invariant every row in joined + waiting { is_recorded(row, agreements, words, window) }
    invariant all_agree(joined, columns, window)
    invariant 1 <= best.height <= max(joined.size, 1)
    invariant if joined.is_empty() {
      best.columns == columns and waiting.size > 0 and all_agree(waiting[..1], columns, window)
    } else {
      all_agree(joined[..best.height], best.columns, window)
    }

    spec earlier = joined
    (next, next_width) =
      sift(edit waiting, edit joined, columns, width, agreements, proof_only(window))
    prove joined.size > 0 and all_agree(joined[..best.height], best.columns, window)
    if free_offers(joined.size, width) > free_offers(best.height, best.width) {
      best = Stage { height: joined.size, width, columns }
    }

    most_possible = free_offers(joined.size + waiting.size, next_width)
    prove free_offers(best.height, best.width) >= 0
    if most_possible <= free_offers(best.height, best.width) { break }
    prove next_width >= 2
    keep_shared(edit columns, agreements[next * words..(next + 1) * words])
    width = next_width
  }

  proof no_repeats(joined)
  joined.truncate(best.height)
  var block = Block { rows: joined, columns: [] }
  for at, part in seed {
    invariant every j, column in block.columns {
      column.at < at
        and has(best.columns, column.at)
        and column.part == seed[column.at]
        and every i in 0..j { block.columns[i].at < column.at }
    }

    invariant block.columns.size > 0 or every i in 0..at { not has(best.columns, i) }

    if (best.columns[at / 64] >> (at % 64)) & 1 == 1 { block.columns.push(Line { at, part }) }
  }

  prove any at in 0..64 * words { has(best.columns, at) }
  block
}

// The rows that lose no columns all join now, and those that can never help are dropped. Returns
// the first of the others that keeps the most columns, and how many it keeps.
inline fn sift(
  edit waiting: List<Line>,
  edit joined: List<Line>,
  columns: [u64],
  width: Int,
  agreements: [u64],
  window: ProofOnly<Window>,
) -> (Size, Size) {
  proved require columns.size <= 16 and width == size_of(columns)
  proved require every row in joined + waiting {
    is_recorded(row, agreements, columns.size, window)
  }

  proved require all_agree(joined, columns, window)

  claim (old joined).is_prefix_of(joined) and all_agree(joined, columns, window)
  claim joined.size + waiting.size <= old joined.size + old waiting.size
  claim every row: Size {
    times(joined, row) + times(waiting, row) <= times(old joined, row) + times(old waiting, row)
  }

  claim every row in joined + waiting { is_recorded(row, agreements, columns.size, window) }
  claim if old waiting.size > 0 and all_agree((old waiting)[..1], columns, window) {
    joined.size > 0
  }

  claim is_next(result.0, result.1, columns, agreements)
  claim never panics
  claim terminates

  words = columns.size
  var next: Size = 0, next_width: Size = 0, kept = 0
  for i in 0..waiting.size {
    invariant 0 <= kept <= i
      and waiting.size == old waiting.size
      and waiting[i..] == (old waiting)[i..]
    invariant (old joined).is_prefix_of(joined) and all_agree(joined, columns, window)
    invariant joined.size + kept <= old joined.size + i
    invariant every row: Size {
      times(joined, row) + times(waiting[..kept], row)
        <= times(old joined, row) + times((old waiting)[..i], row)
    }

    invariant every row in joined + waiting { is_recorded(row, agreements, words, window) }
    invariant if i > 0 and all_agree((old waiting)[..1], columns, window) { joined.size > 0 }
    invariant is_next(next, next_width, columns, agreements)

    row = waiting[i]
    prove is_recorded(row, agreements, words, window)
    bits = agreements[row.at * words..(row.at + 1) * words]
    shared = count_shared(columns, bits)
    proof full_share(columns, bits, 64 * words)
    if shared == width {
      joined.push(row)
    } else if shared >= 2 {
      if shared > next_width { (next, next_width) = (row.at, shared) }
      waiting[kept] = row
      kept += 1
    }
  }

  waiting.truncate(kept)
  (next, next_width)
}

inline fn keep_shared(edit columns: [u64], bits: [u64]) {
  require columns.size == bits.size

  claim every at in 0..64 * columns.size {
    has(columns, at) == (has(old columns, at) and has(bits, at))
  }

  claim size_of(columns) == shared_below(old columns, bits, 64 * columns.size)
  claim never panics
  claim terminates

  for i in 0..columns.size { columns[i] &= bits[i] }
}

spec fn has(bits: [u64], at: Int) -> Bool {
  opaque

  claim if result { 0 <= at < 64 * bits.size }

  0 <= at < 64 * bits.size and has_bit(bits[at / 64], at % 64)
}

spec fn size_of(bits: [u64]) -> Int { range_list(0, 64 * bits.size).count(at => has(bits, at)) }

spec fn shared_below(a: [u64], b: [u64], end: Int) -> Int {
  range_list(0, end).count(at => has(a, at) and has(b, at))
}

spec fn is_within(bits: [u64], end: Int) -> Bool {
  every at in end..64 * bits.size { not has(bits, at) }
}

spec fn times(lines: [Line], at: Int) -> Int { lines.count(line => line.at == at) }

spec fn agrees(window: Window, row: Line, column: Int) -> Bool {
  column < window.columns.size
    and window.price_at(row.at, column) != absent
    and window.price_at(row.at, column) == row.part + window.price_at(0, column)
}

spec fn all_agree(rows: [Line], columns: [u64], window: Window) -> Bool {
  every row in rows {
    every at in 0..64 * columns.size {
      if has(columns, at) { agrees(window, row, at) }
    }
  }
}

// Whether a row's bits are those of the columns where it agrees with the seed.
spec fn is_recorded(row: Line, agreements: [u64], words: Int, window: Window) -> Bool {
  row.at < window.rows.size
    and -max_cents <= row.part <= max_cents
    and words >= 0
    and (row.at + 1) * words <= agreements.size
    and every at in 0..64 * words {
      has(agreements[row.at * words..(row.at + 1) * words], at) == agrees(window, row, at)
    }
}

// Whether a row would keep `width` of the columns, and lose some. A width of 0 means that there's
// no row.
spec fn is_next(row: Size, width: Size, columns: [u64], agreements: [u64]) -> Bool {
  words = columns.size
  width == 0
    or (2 <= width < size_of(columns)
      and (row + 1) * words <= agreements.size
      and width == shared_below(columns, agreements[row * words..(row + 1) * words], 64 * words))
}

// The first `height` rows to join, and a bit set of the `width` columns where they all agree.
data Stage { height: Size, width: Int, columns: List<u64> }

// A group stores about as much as one of its rows and one of its columns would. The rest is free.
pub fn free_offers(height: Int, width: Int) -> Int { (height - 1) * max(width - 1, 0) }

// Returns a row's usual difference from the seed, and sets the bit of each column that has it.
fn compare(row: [Int], seed: [Int], edit differences: [Int], edit bits: [u64]) -> Int {
  require row.size == seed.size, differences.size == seed.size
  proved require bits.size == seed.size.ceil_div(64)
  proved require every price in row { absent <= price <= max_cents }
  proved require every price in seed { 0 <= price <= max_cents }

  claim -max_cents <= result <= max_cents and (row != seed or result == 0)
  claim every at in 0..64 * bits.size {
    has(bits, at) == (at < row.size and row[at] != absent and row[at] == result + seed[at])
  }

  claim never panics
  claim terminates

  var count = 0
  for at, price in row {
    invariant every i in 0..count {
      -max_cents <= differences[i] <= max_cents and (row != seed or differences[i] == 0)
    }

    differences[count] = price - seed[at]
    count += Int(price != absent)
  }

  usual = commonest(differences[..count])
  for word in 0..bits.size {
    invariant every at in 0..64 * word {
      has_bit(bits[at / 64], at % 64)
        == (at < row.size and row[at] != absent and row[at] == usual + seed[at])
    }

    var found = u64(0)
    for at in word * 64..min(word * 64 + 64, row.size) {
      invariant every k in 0..64 {
        has_bit(found, k)
          == (64 * word + k < at
            and row[64 * word + k] != absent
            and row[64 * word + k] == usual + seed[64 * word + k])
      }

      found |= u64((row[at] != absent) & (row[at] - seed[at] == usual)) << (at % 64)
    }

    bits[word] = found
  }

  usual
}

fn count_shared(a: [u64], b: [u64]) -> Int {
  require a.size == b.size

  claim result == shared_below(a, b, 64 * a.size)
  claim never panics
  claim terminates

  var count = 0
  for i, word in a {
    invariant count == shared_below(a, b, 64 * i)

    proof ones_from(a, b, i, 0)
    count += (word & b[i]).count_ones()
  }

  count
}
