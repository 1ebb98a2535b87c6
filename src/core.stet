// Finds a large block of a window whose prices add up exactly.
//
// The seed's prices serve as the columns' parts. Each other row's part is its usual difference from
// the seed, and a bit set records the columns where that difference holds. The rows then join one
// at a time, each time the one that keeps the most columns, and the best stage of that is kept.

import ./window { Block, Line, Window, absent, commonest }

// The block has the seed, and is just the seed if no other row agrees with it in two columns.
pub fn exact_block(window: Window) -> Block {
  seed = window.row(0)
  words = seed.size.ceil_div(64)
  var agreements = List.filled(window.rows.size * words, u64(0))
  var differences = List.filled(seed.size, 0)
  var waiting = List.filled_by(window.rows.size, at => {
    edit bits = agreements[at * words..(at + 1) * words]
    Line { at, part: compare(window.row(at), seed, edit differences, edit bits) }
  })

  var joined = List<Line>(), columns = copy agreements[..words], width: Int = seed.size
  var best = Stage { height: 1, width, columns }
  loop {
    // The rows that lose no columns all join now, and those that can never help are dropped.
    var next = 0, next_width = 0, kept = 0
    for i in 0..waiting.size {
      row = waiting[i]
      shared = count_shared(columns, agreements[row.at * words..(row.at + 1) * words])
      if shared == width {
        joined.push(row)
      } else if shared >= 2 {
        if shared > next_width { (next, next_width) = (row.at, shared) }
        waiting[kept] = row
        kept += 1
      }
    }

    waiting.truncate(kept)
    if free_offers(joined.size, width) > free_offers(best.height, best.width) {
      best = Stage { height: joined.size, width, columns }
    }

    most_possible = free_offers(joined.size + waiting.size, next_width)
    if most_possible <= free_offers(best.height, best.width) { break }
    for i in 0..words { columns[i] &= agreements[next * words + i] }
    width = next_width
  }

  joined.truncate(best.height)
  var block = Block { rows: joined, columns: [] }
  for at, part in seed {
    if (best.columns[at / 64] >> (at % 64)) & 1 == 1 { block.columns.push(Line { at, part }) }
  }

  block
}

// The first `height` rows to join, and a bit set of the `width` columns where they all agree.
data Stage { height: Size, width: Int, columns: List<u64> }

// A group stores about as much as one of its rows and one of its columns would. The rest is free.
pub fn free_offers(height: Int, width: Int) -> Int { (height - 1) * max(width - 1, 0) }

// Returns a row's usual difference from the seed, and sets the bit of each column that has it.
fn compare(row: [Int], seed: [Int], edit differences: [Int], edit bits: [u64]) -> Int {
  require row.size == seed.size, differences.size == seed.size

  var count = 0
  for at, price in row {
    differences[count] = price - seed[at]
    count += Int(price != absent)
  }

  usual = commonest(differences[..count])
  for word in 0..bits.size {
    var found = u64(0)
    for at in word * 64..min(word * 64 + 64, row.size) {
      found |= u64((row[at] != absent) & (row[at] - seed[at] == usual)) << (at % 64)
    }

    bits[word] = found
  }

  usual
}

fn count_shared(a: [u64], b: [u64]) -> Int {
  require a.size == b.size

  var count = 0
  for i, word in a { count += (word & b[i]).count_ones() }
  count
}
