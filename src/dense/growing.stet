// Grows an exact block as ../growth would, straight from a table.

import ../growth { allowance_for, correction_bytes, line_bytes }
import ./ballot { commonest }
import ./exact { Block }
import ./layer { Layer, Line, Neighbors }
import ./row_set { RowSet }

// Takes the seed's columns. The new rows and columns go after the exact ones.
pub simd fn grow(edit block: Block, layer: Layer, neighbors: Neighbors, columns: [u8]) {
  claim (old block.rows).is_prefix_of(block.rows)
    and (old block.columns).is_prefix_of(block.columns)

  if block.rows.size == 1 { return }
  allowance = allowance_for(block.rows.size, block.columns.size)
  rows = block.stages[block.stages.size - 1]
  var shares = [i32(0); 256]

  exact_width = block.columns.size
  budget = budget_for(block.rows.size, allowance)
  var passed = 0, joining_order = List<Line>()
  for column in columns {
    if passed < exact_width and block.columns[passed].at == column {
      passed += 1
      continue
    }

    if not rows.without(layer.available(column)).is_empty() { continue }
    prices = layer.table.column(column)
    edit own = shares[..block.rows.size]
    for at, row in block.rows { own[at] = prices[row.at] - row.part }
    if is_hopeless(own, budget) { continue }

    // A majority always wins. Without one, the winner depends on the order of the votes.
    var part = commonest(own)
    if 2 * own.count(share => share == part) <= own.size {
      if line_bytes + own.size > budget { continue }
      if joining_order.is_empty() { joining_order = in_joining_order(block, layer, neighbors) }
      for at, row in joining_order { own[at] = prices[row.at] - row.part }
      part = commonest(own)
    }

    if bytes_for(own, part) <= budget { block.columns.push(Line { at: column, part }) }
  }

  var complete = neighbors.rows.without(rows)
  for column in block.columns { complete = complete.intersection(layer.available(column.at)) }
  row_budget = budget_for(block.columns.size, allowance)
  for row in complete.rows() {
    edit own = shares[..block.columns.size]
    for at, column in block.columns { own[at] = layer.table.price(row, column.at) - column.part }

    if is_hopeless(own, row_budget) { continue }
    part = commonest(own)
    if bytes_for(own, part) <= row_budget { block.rows.push(Line { at: row, part }) }
  }
}

// Returns the most bytes that a line of `size` offers may take.
fn budget_for(size: Size, allowance: F64) -> Int {
  (allowance * F64(size)).floor().to_int() else panic("an allowance is a few bytes")
}

// Whether a line is over its budget whatever its part. If two shares differ, one is corrected.
inline fn is_hopeless(shares: [i32], budget: Int) -> Bool {
  half = shares.size / 2
  var corrections = 0
  for at in 0..half { corrections += Int(shares[at] != shares[half + at]) }
  line_bytes + corrections * correction_bytes(1) > budget
}

inline fn bytes_for(shares: [i32], part: i32) -> Int {
  line_bytes + shares.sum(share => correction_bytes(Int(share) - part))
}

// Returns an exact block's rows in the order that ../core has them.
simd fn in_joining_order(block: Block, layer: Layer, neighbors: Neighbors) -> List<Line> {
  var parts = [i32(0); 256], lines = List<Line>(), earlier = RowSet.empty()
  for row in block.rows { parts[row.at] = row.part }
  for stage in block.stages {
    layer.each_in_order(neighbors, stage.without(earlier), row => {
      lines.push(Line { at: row, part: parts[row] })
    })

    earlier = stage
  }

  lines
}
