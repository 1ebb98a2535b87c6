// Finds the block that ../core would, straight from a table.
//
// It works a column at a time, on all the rows at once. In place of a bit set for each row, it
// keeps a count of the remaining columns in which the row agrees with the seed.

import masks
import ../core { free_offers }
import ./ballot { Ballot }
import ./layer { Layer, Line, Neighbors, has_line }
import ./numbering { Price, price_limit }
import ./row_set { RowSet }
import ./tables { Table, band }

// A draft of a group. It's kept from one seed to the next, so that its lists are reused.
pub data Block {
  rows: List<Line> = [],
  columns: List<Line> = [],

  // The rows that had joined by each stage, up to the exact block's.
  stages: List<RowSet> = [],
}

// Whether each of these pairings costs the sum of its parts.
pub spec fn adds_up(table: Table, rows: [Line], columns: [Line]) -> Bool {
  every row in rows {
    every column in columns { table.price_at(row.at, column.at) == row.part + column.part }
  }
}

// Whether a block is as `find` leaves it.
pub spec fn Block.is_exact(self, layer: Layer, seed: Int) -> Bool {
  layer.has_block(@rows, @columns)
    and adds_up(layer.table, @rows, @columns)
    and are_ascending(@rows)
    and (every row in @rows { -price_limit <= row.part < price_limit })
    and are_seeds(@columns, layer, seed)
    and are_stages_of(@stages, @rows)
}

pub spec fn are_ascending(lines: [Line]) -> Bool {
  every j in 0..lines.size {
    every i in 0..j { lines[i].at < lines[j].at }
  }
}

// Whether these are some of the seed's columns, in order, with its prices as their parts.
pub spec fn are_seeds(columns: [Line], layer: Layer, seed: Int) -> Bool {
  columns.size > 0
    and are_ascending(columns)
    and are_priced(columns, layer.table)
    and every column in columns {
      layer.is_available(seed, column.at) and column.part == layer.table.price_at(seed, column.at)
    }
}

pub spec fn are_priced(columns: [Line], table: Table) -> Bool {
  columns.size <= 255
    and every column in columns { column.at < table.width and 0 <= column.part < price_limit }
}

pub spec fn are_stages_of(stages: [RowSet], rows: [Line]) -> Bool {
  last = stages.last() else return false
  are_growing(stages)
    and rows.size == last.size()
    and every row in 0..256 { last.contains(row) == has_line(rows, row) }
}

pub spec fn are_growing(stages: [RowSet]) -> Bool {
  every at in 1..stages.size {
    every row in 0..256 {
      if stages[at - 1].contains(row) { stages[at].contains(row) }
    }
  }
}

// A real price, or the difference between two. The sum of two of these fits in 32 bits.
type Amount = i32 where -price_limit <= it < price_limit

// A row with this difference from the seed agrees with it nowhere.
const unrelated: Amount = -price_limit

// Scratch space.
pub type Finder {
  // For the rows of one word of a RowSet. The leads are 0 between calls.
  ballots: [Ballot; 64] = [Ballot(); 64],

  remaining: List<Line> = [],
  dropped: List<Line> = [],
}
  claim every ballot in @ballots { has_votes(ballot, 0) }

spec fn has_votes(ballot: Ballot, most: Int) -> Bool {
  ballot.is_within(most, -price_limit, price_limit - 1)
}

pub fn Finder.new() -> Finder { Finder {} }

// Takes the seed's columns. The block's rows and columns are in ascending order.
pub simd fn Finder.find(
  edit self,
  layer: Layer,
  neighbors: Neighbors,
  columns: [u8],
  edit block: Block,
) {
  proved require columns.size > 0 and layer.are_columns_of(neighbors.seed, columns)
  proved require layer.has_neighbors(neighbors)

  claim block.is_exact(layer, neighbors.seed)
  claim never panics
  claim terminates

  table = layer.table
  var once = RowSet.empty(), twice = RowSet.empty()
  @remaining.clear()
  for done, column in columns {
    invariant @remaining.size == done

    invariant every row in 0..256 {
      if twice.contains(row) or once.contains(row) { is_active(layer, row) }
    }

    @remaining.push(Line { at: column, part: table.price(neighbors.seed, column) })
    twice = twice.union(once.intersection(layer.available(column)))
    once = once.union(layer.available(column))
  }

  // A row that doesn't share two of the seed's columns can never join.
  var candidates = twice.intersection(neighbors.rows), usual: [Amount; 256] = [unrelated; 256]
  candidates.remove(neighbors.seed)
  usual[neighbors.seed] = 0
  prove are_seeds(@remaining, layer, neighbors.seed)
  elect(layer, @remaining, candidates, edit @ballots, edit usual)
  prove layer.is_available(neighbors.seed, columns[0])
  prove are_related(usual, layer, neighbors)

  var counts = [u8(0); 256]
  edit shared = counts[..table.height]
  tally(table, @remaining, usual, 1, edit shared)

  var most_free = -1, stage_count = 0
  block.stages.clear()
  loop {
    decreases @remaining.size
    invariant are_counts(shared, table, @remaining, usual)
      and are_seeds(@remaining, layer, neighbors.seed)
    invariant 0 <= stage_count <= block.stages.size and (stage_count == 0) == (most_free < 0)
    invariant are_growing(block.stages)
    invariant if block.stages.last() is some(last) { all_agree(table, last, @remaining, usual) }
    invariant if stage_count > 0 {
      all_agree(table, block.stages[stage_count - 1], block.columns, usual)
        and block.stages[stage_count - 1].contains(neighbors.seed)
        and are_seeds(block.columns, layer, neighbors.seed)
    }

    width = u8(@remaining.size)
    joined = RowSet.matching(shared, count => count == width)
    proof full_counts(shared, table, @remaining, usual, joined)

    proof row_set.is_not_empty(joined, neighbors.seed)
    block.stages.push(joined)
    if free_offers(joined.count(), width) > most_free {
      (most_free, stage_count) = (free_offers(joined.count(), width), block.stages.size)
      block.columns.clear()
      block.columns.extend(@remaining)
    }

    next_width = highest_below(shared, width)
    if not can_improve(shared, next_width, most_free) { break }
    widest = RowSet.matching(shared, count => count == next_width)
    prove every row in 0..256 {
      if widest.contains(row) { neighbors.rows.contains(row) and row != neighbors.seed }
    } by {
      prove any column in @remaining { agrees(table, row, column, usual[row]) }
    }

    next = layer.first_of(neighbors, widest)
    @keep_agreeing(table, next, usual, edit shared)
  }

  block.stages.truncate(stage_count)
  list_rows(block.stages[stage_count - 1], usual, edit block.rows)
  prove every row in block.rows {
    every column in block.columns {
      agrees(table, row.at, column, usual[row.at])
        and is_active(layer, row.at)
        and layer.is_available(row.at, column.at)
    }
  }
}

inline fn list_rows(rows: RowSet, usual: [Amount; 256], edit lines: List<Line>) {
  claim are_ascending(lines) and lines.size == rows.size()
  claim every line in lines { line.part == usual[line.at] }
  claim every row in 0..256 { rows.contains(row) == has_line(lines, row) }
  claim never panics
  claim terminates

  lines.clear()
  for row in rows.rows() {
    spec from = _rest.from

    decreases 256 - from
    invariant _rest.set == rows and are_ascending(lines)
    invariant lines.size == range_list(0, from).count(each => rows.contains(each))
    invariant every line in lines { line.part == usual[line.at] and line.at < from }
    invariant every each in 0..from { rows.contains(each) == has_line(lines, each) }

    lines.push(Line { at: row, part: usual[row] })
  }
}

// Whether a row has offers left, and isn't retired.
spec fn is_active(layer: Layer, row: Int) -> Bool {
  any column in 0..layer.table.width { layer.is_available(row, column) }
}

// Whether only the seed's active neighbors can agree with it.
spec fn are_related(usual: [Amount; 256], layer: Layer, neighbors: Neighbors) -> Bool {
  usual[neighbors.seed] == 0 and every row in 0..256 {
    usual[row] == unrelated or (neighbors.rows.contains(row) and is_active(layer, row))
  }
}

spec fn agrees(table: Table, row: Int, column: Line, difference: Int) -> Bool {
  table.price_at(row, column.at) == column.part + difference
}

spec fn agreements(table: Table, row: Int, columns: [Line], difference: Int) -> Int {
  columns.count(column => agrees(table, row, column, difference))
}

// Whether `shared` says, for each row, in how many of the columns it agrees with the seed.
spec fn are_counts(shared: [u8], table: Table, columns: [Line], usual: [Amount; 256]) -> Bool {
  shared.size == table.height
    and every row, count in shared { count == agreements(table, row, columns, usual[row]) }
}

spec fn all_agree(table: Table, rows: RowSet, columns: [Line], usual: [Amount; 256]) -> Bool {
  every row in 0..256 {
    if rows.contains(row) {
      every column in columns { agrees(table, row, column, usual[row]) }
    }
  }
}

// The rows that agree in every column are those whose count is full.
proof fn full_counts(
  shared: [u8],
  table: Table,
  columns: [Line],
  usual: [Amount; 256],
  rows: RowSet,
) {
  require are_counts(shared, table, columns, usual), are_priced(columns, table), columns.size > 0
  require every row in 0..256 {
    rows.contains(row) == (row < shared.size and shared[row] == columns.size)
  }

  claim every row in 0..256 {
    rows.contains(row) == every column in columns { agrees(table, row, column, usual[row]) }
  }
}

// Sets each candidate's usual difference from the seed.
inline fn elect(
  layer: Layer,
  columns: [Line],
  candidates: RowSet,
  edit ballots: [Ballot; 64],
  edit usual: [Amount; 256],
) {
  proved require are_priced(columns, layer.table)
    and every ballot in ballots { has_votes(ballot, 0) }
  proved require every row in 0..256 {
    if candidates.contains(row) { row < layer.table.height }
  }

  claim every ballot in ballots { has_votes(ballot, 0) }
  claim every row in 0..256 { candidates.contains(row) or usual[row] == (old usual)[row] }
  claim never panics
  claim terminates

  for word, voters in candidates.words {
    if voters == 0 { continue }

    vote(layer, columns, word, voters, edit ballots)
    var waiting = voters
    while waiting != 0 {
      decreases waiting
      invariant every lane in 0..64 {
        if has_bit(waiting, lane) {
          has_bit(voters, lane) and has_votes(ballots[lane], 255)
        } else {
          has_votes(ballots[lane], 0)
        }
      }

      lane = masks.first_set_bit(waiting)
      usual[64 * word + lane] = ballots[lane].take_winner()
      waiting = masks.clear_first_set_bit(waiting)
    }
  }
}

// Casts each voter's differences from the seed, as `commonest` does. Neighboring votes are for
// different rows, so none has to wait for the one before.
simd fn vote(layer: Layer, columns: [Line], word: Size, voters: u64, edit ballots: [Ballot; 64]) {
  proved require are_priced(columns, layer.table) and 64 * word < layer.table.height
  proved require every ballot in ballots { has_votes(ballot, 0) }

  claim every lane in 0..64 {
    has_votes(ballots[lane], if has_bit(voters, lane) { 255 } else { 0 })
  }

  claim never panics
  claim terminates

  for done, column in columns {
    invariant every lane in 0..64 {
      has_votes(ballots[lane], if has_bit(voters, lane) { done } else { 0 })
    }

    prices = layer.table.column(column.at)[64 * word..]
    seed_price = Price(column.part)
    available = layer.available(column.at)
    var waiting = available.words[word] & voters
    prove every lane in 0..64 {
      has_bit(available.words[word], lane) == available.contains(64 * word + lane)
    }

    while waiting != 0 {
      decreases waiting
      invariant every lane in 0..64 {
        if has_bit(waiting, lane) {
          has_bit(voters, lane) and lane < prices.size and prices[lane] < price_limit
        }
      }

      invariant every lane in 0..64 {
        has_votes(
          ballots[lane],
          if has_bit(voters, lane) { done + Int(not has_bit(waiting, lane)) } else { 0 },
        )
      }

      lane = masks.first_set_bit(waiting)
      ballots[lane].cast(prices[lane] - seed_price)
      waiting = masks.clear_first_set_bit(waiting)
    }
  }
}

// Adds `step` to a row's count for each of the columns in which it agrees with the seed.
simd fn tally(table: Table, columns: [Line], usual: [Amount; 256], step: i8, edit shared: [u8]) {
  require shared.size == table.height, columns.size <= 255
  proved require table.is_valid() and are_priced(columns, table) and -1 <= step <= 1
  proved require every row, count in shared {
    0 <= count + step * agreements(table, row, columns, usual[row]) <= 255
  }

  claim never panics
  claim terminates
  claim every row, count in shared {
    count == (old shared)[row] + step * agreements(table, row, columns, usual[row])
  }

  for at in 0..shared.size / band {
    invariant every row, count in shared {
      count
        == (old shared)[row]
          + if row < at * band { step * agreements(table, row, columns, usual[row]) } else { 0 }
    }

    differences = usual.chunk(at, band)
    var agreed = [i32(0); band]
    for done, column in columns {
      // This shows that the counts fit, which keeps a guard out of the vector loop.
      invariant every k in 0..band { 0 <= agreed[k] <= done }
      invariant every k in 0..band {
        agreed[k] == agreements(table, at * band + k, columns[..done], differences[k])
      }

      seed_price = Amount(column.part)
      start = Int(column.at) * table.height + at * band
      prices = table.prices[start..start + band]
      for k in 0..band { agreed[k] += i32(prices[k] == seed_price + differences[k]) }
    }

    edit counts = shared.chunk(at, band)
    for k in 0..band { counts[k] = u8(i32(counts[k]) + agreed[k] * step) }
  }
}

// Drops the remaining columns in which a row doesn't agree with the seed.
inline fn Finder.keep_agreeing(
  edit self,
  table: Table,
  row: u8,
  usual: [Amount; 256],
  edit shared: [u8],
) {
  proved require table.is_valid() and are_counts(shared, table, @remaining, usual)
  proved require are_priced(@remaining, table) and are_ascending(@remaining) and row < table.height

  claim are_counts(shared, table, @remaining, usual)
  claim @remaining.size == (old shared)[row] and are_ascending(@remaining)
  claim every column in @remaining { (old @remaining).has(column) }
  claim never panics
  claim terminates

  spec before = @remaining
  @dropped.grow_to(@remaining.size, Line { at: 0, part: 0 })
  edit remaining = @remaining[..]
  edit dropped = @dropped[..]
  var kept = 0
  for at in 0..remaining.size {
    invariant 0 <= kept <= at and remaining[at..] == before[at..]
    invariant kept == agreements(table, row, before[..at], usual[row])
      and are_ascending(remaining[..kept])
    invariant every i in 0..kept {
      any j in 0..at { remaining[i] == before[j] }
    }

    invariant are_priced(dropped[..at - kept], table)
    invariant every other in 0..table.height {
      agreements(table, other, remaining[..kept], usual[other])
          + agreements(table, other, dropped[..at - kept], usual[other])
        == agreements(table, other, before[..at], usual[other])
    }

    column = remaining[at]
    remaining[kept] = column
    dropped[at - kept] = column
    kept += Int(table.price(row, column.at) == Int(column.part) + usual[row])
  }

  if 2 * kept < remaining.size {
    shared.fill(0)
    tally(table, remaining[..kept], usual, 1, edit shared)
  } else {
    tally(table, dropped[..remaining.size - kept], usual, -1, edit shared)
  }

  @remaining.truncate(kept)
}

inline fn highest_below(counts: [u8], limit: u8) -> u8 {
  claim result == 0 or (result < limit and counts.has(result))
  claim never panics
  claim terminates

  var highest = [u8(0); band]
  for at in 0..counts.size / band {
    lanes = counts.chunk(at, band)
    for k in 0..band {
      highest[k] = max(highest[k], if lanes[k] < limit { lanes[k] } else { 0 })
    }
  }

  var result: u8 = 0
  for k in 0..band { result = max(result, highest[k]) }
  result
}

// Whether a later stage might have more free offers. A stage has only rows that share at least its
// width, so too few rows call for more width, which in turn leaves fewer rows.
inline fn can_improve(shared: [u8], max_width: u8, most_free: Int) -> Bool {
  proved require most_free >= 0

  claim if result { max_width >= 2 }
  claim never panics
  claim terminates

  var width: u8 = 2
  while width <= max_width {
    decreases 255 - width

    height = RowSet.matching(shared, count => count >= width).count()
    if free_offers(height, width) > most_free { return true }
    if free_offers(height, max_width) <= most_free { return false }
    width = u8(most_free / (height - 1) + 2)
  }

  false
}
