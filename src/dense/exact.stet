// Finds the block that ../core would, straight from a table.
//
// It works a column at a time, on all the rows at once. In place of a bit set for each row, it
// keeps a count of the remaining columns in which the row agrees with the seed.

import ../core { free_offers }
import ./ballot { Ballot }
import ./layer { Layer, Line, Neighbors }
import ./numbering { Price, price_limit }
import ./row_set { RowSet, each_bit }
import ./tables { Table, band }

// A draft of a group. It's kept from one seed to the next, so that its lists are reused.
pub data Block {
  rows: List<Line> = [],
  columns: List<Line> = [],

  // The rows that had joined by each stage, up to the exact block's.
  stages: List<RowSet> = [],
}

// Whether each of these pairings costs the sum of its parts.
pub spec fn adds_up(table: Table, rows: [Line], columns: [Line]) -> Bool {
  every row in rows {
    every column in columns { table.price_at(row.at, column.at) == row.part + column.part }
  }
}

// A real price, or the difference between two. The sum of two of these fits in 32 bits.
type Amount = i32 where -price_limit <= it < price_limit

// A row with this difference from the seed agrees with it nowhere.
const unrelated: Amount = -price_limit

// Scratch space.
pub type Finder {
  // For the rows of one word of a RowSet. The leads are 0 between calls.
  ballots: [Ballot; 64] = [Ballot(); 64],

  remaining: List<Line> = [],
  dropped: List<Line> = [],
}

pub fn Finder.new() -> Finder { Finder {} }

// Takes the seed's columns. The block's rows and columns are in ascending order.
pub simd fn Finder.find(
  edit self,
  layer: Layer,
  neighbors: Neighbors,
  columns: [u8],
  edit block: Block,
) {
  proved require layer.table.is_valid()

  claim adds_up(layer.table, block.rows, block.columns)

  table = layer.table
  var once = RowSet.empty(), twice = RowSet.empty()
  @remaining.clear()
  for column in columns {
    @remaining.push(Line { at: column, part: table.price(neighbors.seed, column) })
    twice = twice.union(once.intersection(layer.available(column)))
    once = once.union(layer.available(column))
  }

  // A row that doesn't share two of the seed's columns can never join.
  var candidates = twice.intersection(neighbors.rows), usual: [Amount; 256] = [unrelated; 256]
  candidates.remove(neighbors.seed)
  usual[neighbors.seed] = 0
  for word, voters in candidates.words {
    if voters == 0 { continue }
    vote(layer, @remaining, word, voters, edit @ballots)
    each_bit(voters, lane => { usual[64 * word + lane] = @ballots[lane].take_winner() })
  }

  var counts = [u8(0); 256]
  edit shared = counts[..table.height]
  tally(table, @remaining, usual, 1, edit shared)

  var most_free = -1, stage_count = 0
  block.stages.clear()
  loop {
    invariant are_counts(shared, table, @remaining, usual)
    invariant 0 <= stage_count <= block.stages.size
    invariant stage_count == 0
      or all_agree(table, block.stages[stage_count - 1], block.columns, usual)

    width = u8(@remaining.size)
    joined = RowSet.matching(shared, count => count == width)
    prove all_agree(table, joined, @remaining, usual) by {
      full_counts(shared, table, @remaining, usual, joined)
    }

    block.stages.push(joined)
    if free_offers(joined.count(), width) > most_free {
      (most_free, stage_count) = (free_offers(joined.count(), width), block.stages.size)
      block.columns.clear()
      block.columns.extend(@remaining)
    }

    next_width = highest_below(shared, width)
    if not can_improve(shared, next_width, most_free) { break }
    next = layer.first_of(neighbors, RowSet.matching(shared, count => count == next_width))
    @keep_agreeing(table, next, usual, edit shared)
  }

  block.stages.truncate(stage_count)
  block.rows.clear()
  for row in block.stages[stage_count - 1].rows() {
    invariant adds_up(table, block.rows, block.columns)

    block.rows.push(Line { at: row, part: usual[row] })
  }
}

spec fn agrees(table: Table, row: Int, column: Line, difference: Int) -> Bool {
  table.price_at(row, column.at) == column.part + difference
}

spec fn agreements(table: Table, row: Int, columns: [Line], difference: Int) -> Int {
  columns.count(column => agrees(table, row, column, difference))
}

// Whether `shared` says, for each row, in how many of the columns it agrees with the seed.
spec fn are_counts(shared: [u8], table: Table, columns: [Line], usual: [Amount; 256]) -> Bool {
  shared.size == table.height
    and every row, count in shared { count == agreements(table, row, columns, usual[row]) }
}

spec fn all_agree(table: Table, rows: RowSet, columns: [Line], usual: [Amount; 256]) -> Bool {
  every row in 0..256 {
    if rows.contains(row) {
      every column in columns { agrees(table, row, column, usual[row]) }
    }
  }
}

proof fn full_counts(
  shared: [u8],
  table: Table,
  columns: [Line],
  usual: [Amount; 256],
  rows: RowSet,
) {
  require are_counts(shared, table, columns, usual)
  require every row in 0..256 {
    if rows.contains(row) { row < shared.size and shared[row] == columns.size }
  }

  claim all_agree(table, rows, columns, usual)
}

// Casts each voter's differences from the seed, as `commonest` does. Neighboring votes are for
// different rows, so none has to wait for the one before.
simd fn vote(layer: Layer, columns: [Line], word: Size, voters: u64, edit ballots: [Ballot; 64]) {
  for column in columns {
    prices = layer.table.column(column.at)[64 * word..]
    seed_price = Price(column.part)
    each_bit(layer.available(column.at).words[word] & voters, lane => {
      ballots[lane].cast(prices[lane] - seed_price)
    })
  }
}

// Adds `step` to a row's count for each of the columns in which it agrees with the seed.
simd fn tally(table: Table, columns: [Line], usual: [Amount; 256], step: i8, edit shared: [u8]) {
  require shared.size == table.height, columns.size <= 255
  proved require table.is_valid()

  claim every row, count in shared {
    count == (old shared)[row] + step * agreements(table, row, columns, usual[row])
  }

  for at in 0..shared.size / band {
    invariant every row, count in shared {
      count
        == (old shared)[row]
          + if row < at * band { step * agreements(table, row, columns, usual[row]) } else { 0 }
    }

    differences = usual.chunk(at, band)
    var agreed = [i32(0); band]
    for done, column in columns {
      // This shows that the counts fit, which keeps a guard out of the vector loop.
      invariant every k in 0..band { 0 <= agreed[k] <= done }
      invariant every k in 0..band {
        agreed[k] == agreements(table, at * band + k, columns[..done], differences[k])
      }

      seed_price = Amount(column.part)
      start = Int(column.at) * table.height + at * band
      prices = table.prices[start..start + band]
      prove column.at < table.width
      prove every k in 0..band { prices[k] == table.price_at(at * band + k, column.at) }
      for k in 0..band { agreed[k] += i32(prices[k] == seed_price + differences[k]) }
    }

    edit counts = shared.chunk(at, band)
    for k in 0..band { counts[k] = u8(i32(counts[k]) + agreed[k] * step) }
  }
}

// Drops the remaining columns in which a row doesn't agree with the seed.
inline fn Finder.keep_agreeing(
  edit self,
  table: Table,
  row: u8,
  usual: [Amount; 256],
  edit shared: [u8],
) {
  proved require table.is_valid() and are_counts(shared, table, @remaining, usual)

  claim are_counts(shared, table, @remaining, usual)

  spec before = @remaining
  @dropped.grow_to(@remaining.size, Line { at: 0, part: 0 })
  edit remaining = @remaining[..]
  edit dropped = @dropped[..]
  var kept = 0
  for at in 0..remaining.size {
    invariant 0 <= kept <= at and remaining[at..] == before[at..]
    invariant every other in 0..table.height {
      agreements(table, other, remaining[..kept], usual[other])
          + agreements(table, other, dropped[..at - kept], usual[other])
        == agreements(table, other, before[..at], usual[other])
    }

    column = remaining[at]
    remaining[kept] = column
    dropped[at - kept] = column
    kept += Int(table.price(row, column.at) == Int(column.part) + usual[row])
  }

  if 2 * kept < remaining.size {
    shared.fill(0)
    tally(table, remaining[..kept], usual, 1, edit shared)
  } else {
    tally(table, dropped[..remaining.size - kept], usual, -1, edit shared)
  }

  @remaining.truncate(kept)
}

inline fn highest_below(counts: [u8], limit: u8) -> u8 {
  var highest = [u8(0); band]
  for at in 0..counts.size / band {
    lanes = counts.chunk(at, band)
    for k in 0..band {
      highest[k] = max(highest[k], if lanes[k] < limit { lanes[k] } else { 0 })
    }
  }

  var result: u8 = 0
  for k in 0..band { result = max(result, highest[k]) }
  result
}

// Whether a later stage might have more free offers. A stage has only rows that share at least its
// width, so too few rows call for more width, which in turn leaves fewer rows.
inline fn can_improve(shared: [u8], max_width: u8, most_free: Int) -> Bool {
  var width: u8 = 2
  while width <= max_width {
    height = RowSet.matching(shared, count => count >= width).count()
    if free_offers(height, width) > most_free { return true }
    if free_offers(height, max_width) <= most_free { return false }
    width = u8(most_free / (height - 1) + 2)
  }

  false
}
