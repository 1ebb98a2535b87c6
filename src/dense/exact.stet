// Finds the block that ../core would, straight from a table.
//
// It works a column at a time, on all the rows at once. In place of a bit set for each row, it
// keeps a count of the remaining columns in which the row agrees with the seed.

import ../core { free_offers }
import ../window { vote_for }
import ./layer { Layer, Neighbors }
import ./numbering { price_limit }
import ./row_set { RowSet }
import ./tables { Table, band }

// A row or a column, and its share of a price. A share may be negative.
pub data Line { at: u8, part: i32 }

// A draft of a group. It's kept from one seed to the next, so that its lists are reused.
pub data Block {
  rows: List<Line> = [],
  columns: List<Line> = [],

  // The rows that had joined by each stage, up to the exact block's.
  stages: List<RowSet> = [],
}

// A row with this difference from the seed agrees with it nowhere.
const unrelated: i32 = -price_limit

const votes_per_row = 16

// Scratch space. For each row it has the votes of `commonest`, whose leads are 0 between calls.
pub type Finder {
  leaders: [i32; 256 * votes_per_row] = [0; 256 * votes_per_row],
  leads: [u8; 256 * votes_per_row] = [0; 256 * votes_per_row],
  remaining: List<Line> = [],
}

pub fn Finder.new() -> Finder { Finder {} }

// Takes the seed's columns. The block's rows and columns are in ascending order.
pub simd fn Finder.find(
  edit self,
  layer: Layer,
  neighbors: Neighbors,
  columns: [u8],
  edit block: Block,
) {
  table = layer.table
  var once = RowSet.empty(), twice = RowSet.empty()
  @remaining.clear()
  for column in columns {
    @remaining.push(Line { at: column, part: table.price(neighbors.seed, column) })
    twice = twice.union(once.intersection(layer.available(column)))
    once = once.union(layer.available(column))
  }

  // A row that doesn't share two of the seed's columns can never join.
  var candidates = twice.intersection(neighbors.rows), usual = [unrelated; 256]
  candidates.remove(neighbors.seed)
  usual[neighbors.seed] = 0
  for column in @remaining {
    voters = layer.available(column.at).intersection(candidates)
    vote(table.column(column.at), column.part, voters, edit @leaders, edit @leads)
  }

  candidates.each(row => { usual[row] = @take_winner(row) })

  var counts = [u8(0); 256]
  edit shared = counts[..table.height]
  for column in @remaining {
    tally(table.column(column.at), column.part, usual, 1, edit shared)
  }

  var most_free = -1, stage_count = 0
  block.stages.clear()
  loop {
    width = u8(@remaining.size)
    joined = RowSet.matching(shared, count => count == width)
    block.stages.push(joined)
    if free_offers(joined.count(), width) > most_free {
      (most_free, stage_count) = (free_offers(joined.count(), width), block.stages.size)
      block.columns.clear()
      block.columns.extend(@remaining)
    }

    next_width = highest_below(shared, width)
    if not can_improve(shared, next_width, most_free) { break }
    next = layer.first_of(neighbors, RowSet.matching(shared, count => count == next_width))
    @keep_agreeing(table, next, usual, edit shared)
  }

  block.stages.truncate(stage_count)
  block.rows.clear()
  block.stages[stage_count - 1].each(row => block.rows.push(Line { at: row, part: usual[row] }))
}

// Casts each voter's difference from the seed in one column, as a step of `commonest`.
inline fn vote(
  prices: [i32],
  seed_price: i32,
  voters: RowSet,
  edit leaders: [i32; 256 * votes_per_row],
  edit leads: [u8; 256 * votes_per_row],
) {
  voters.each(row => {
    difference = Int(prices[row]) - seed_price
    at = Int(row) * votes_per_row + vote_for(difference)
    lead = leads[at]
    leader = if lead == 0 { i32(difference) } else { leaders[at] }
    leaders[at] = leader
    leads[at] = u8(Int(lead) + 2 * Int(leader == difference) - 1)
  })
}

// Returns the first leader with the longest lead, and clears the row's votes. If no vote has a
// lead, that may be a leader from an earlier seed. But then no difference fell in its vote, so it
// matches none, and nor would the 0 that `commonest` gives.
inline fn Finder.take_winner(edit self, row: u8) -> i32 {
  edit leads = @leads[Int(row) * votes_per_row..(Int(row) + 1) * votes_per_row]
  var best: u16 = 0
  for k in 0..votes_per_row { best = max(best, (u16(leads[k]) << 4) | u16(15 - k)) }
  for k in 0..votes_per_row { leads[k] = 0 }
  @leaders[Int(row) * votes_per_row + 15 - (best & 15)]
}

// Adds `step` to the count of each row that agrees with the seed in one column.
inline fn tally(prices: [i32], seed_price: i32, usual: [i32; 256], step: u8, edit shared: [u8]) {
  require prices.size == shared.size, shared.size <= 256

  for at in 0..shared.size / band {
    lanes = prices.chunk(at, band)
    differences = usual.chunk(at, band)
    edit counts = shared.chunk(at, band)
    for k in 0..band {
      counts[k] +%= if lanes[k] == seed_price +% differences[k] { step } else { 0 }
    }
  }
}

// Drops the remaining columns in which a row doesn't agree with the seed.
inline fn Finder.keep_agreeing(
  edit self,
  table: Table,
  row: u8,
  usual: [i32; 256],
  edit shared: [u8],
) {
  var kept = 0
  for at in 0..@remaining.size {
    column = @remaining[at]
    if table.price(row, column.at) == column.part + usual[row] {
      @remaining[kept] = column
      kept += 1
    } else {
      tally(table.column(column.at), column.part, usual, 255, edit shared)
    }
  }

  @remaining.truncate(kept)
}

inline fn highest_below(counts: [u8], limit: u8) -> u8 {
  var highest = [u8(0); band]
  for at in 0..counts.size / band {
    lanes = counts.chunk(at, band)
    for k in 0..band {
      highest[k] = max(highest[k], if lanes[k] < limit { lanes[k] } else { 0 })
    }
  }

  var result: u8 = 0
  for k in 0..band { result = max(result, highest[k]) }
  result
}

// Whether a later stage might have more free offers. A stage has only rows that share at least its
// width, so too few rows call for more width, which in turn leaves fewer rows.
inline fn can_improve(shared: [u8], max_width: u8, most_free: Int) -> Bool {
  var width: u8 = 2
  while width <= max_width {
    height = RowSet.matching(shared, count => count >= width).count()
    if free_offers(height, width) > most_free { return true }
    if free_offers(height, max_width) <= most_free { return false }
    width = u8(most_free / (height - 1) + 2)
  }

  false
}
