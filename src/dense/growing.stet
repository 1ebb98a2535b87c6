// Grows an exact block as ../growth would, straight from a table.

import ../growth { allowance_for, correction_bytes, line_bytes, max_bytes_per_offer }
import ./ballot { commonest }
import ./exact { Block, are_stages_of }
import ./layer { Layer, Line, Neighbors, are_distinct, has_line }
import ./numbering { Price, price_limit }
import ./row_set { RowSet }

// Takes the seed's columns. The new rows and columns go after the exact ones.
pub simd fn grow(edit block: Block, layer: Layer, neighbors: Neighbors, columns: [u8]) {
  proved require block.is_exact(layer, neighbors.seed)
  proved require layer.are_columns_of(neighbors.seed, columns) and layer.has_neighbors(neighbors)

  claim (old block.rows).is_prefix_of(block.rows)
    and (old block.columns).is_prefix_of(block.columns)
  claim layer.has_block(block.rows, block.columns)
  claim never panics
  claim terminates

  if block.rows.size == 1 { return }
  allowance = allowance_for(block.rows.size, block.columns.size)
  rows = block.stages[block.stages.size - 1]
  var shares = [i32(0); 256]

  spec exact = block.columns
  exact_width = block.columns.size
  budget = budget_for(block.rows.size, allowance)
  var passed = 0, joining_order = List<Line>()
  for done, column in columns {
    invariant exact.is_prefix_of(block.columns) and 0 <= passed <= exact_width
    invariant every line in block.columns { -price_limit < line.part }
    invariant every at, line in block.columns {
      if passed <= at < exact_width {
        any later in done..columns.size { columns[later] == line.at }
      } else {
        any earlier in 0..done { columns[earlier] == line.at }
      }
    }

    invariant are_among(joining_order, block.rows)

    prove layer.is_available(neighbors.seed, column)
    if passed < exact_width and block.columns[passed].at == column {
      passed += 1
      continue
    }

    if not rows.without(layer.available(column)).is_empty() { continue }
    prove not has_line(block.columns, column)
    prove every row in block.rows { layer.is_available(row.at, column) }
    prices = layer.table.column(column)
    prove every row in block.rows { row.at < prices.size and prices[row.at] < price_limit }
    edit own = shares[..block.rows.size]
    share_out(prices, block.rows, edit own)
    if is_hopeless(own, budget) { continue }

    // A majority always wins. Without one, the winner depends on the order of the votes.
    var part = commonest(own)
    if 2 * own.count(share => share == part) <= own.size {
      if line_bytes + own.size > budget { continue }
      if joining_order.is_empty() { joining_order = in_joining_order(block, layer, neighbors) }
      share_out(prices, joining_order, edit own)
      part = commonest(own)
    }

    if bytes_for(own, part) <= budget { block.columns.push(Line { at: column, part }) }
  }

  var complete = neighbors.rows.without(rows)
  for done, column in block.columns {
    invariant every row in 0..256 {
      if complete.contains(row) {
        not rows.contains(row)
          and every i in 0..done { layer.is_available(row, block.columns[i].at) }
      }
    }

    complete = complete.intersection(layer.available(column.at))
  }

  proof few_lines(block.columns)
  row_budget = budget_for(block.columns.size, allowance)
  for row in complete.rows() {
    spec from = _rest.from

    decreases 256 - from
    invariant every line in block.rows { rows.contains(line.at) or line.at < from }

    edit own = shares[..block.columns.size]
    for at, column in block.columns {
      prove layer.is_available(row, column.at)
      own[at] = layer.table.price(row, column.at) - column.part
    }

    if is_hopeless(own, row_budget) { continue }
    part = commonest(own)
    if bytes_for(own, part) <= row_budget { block.rows.push(Line { at: row, part }) }
  }
}

pub proof fn few_lines(lines: [Line]) {
  require are_distinct(lines)

  claim lines.size <= 256

  pigeonhole_in_range(lines, line => Int(line.at), 0, 256)
}

spec fn are_among(some_rows: [Line], rows: [Line]) -> Bool {
  some_rows.size <= rows.size and every row in some_rows { rows.has(row) }
}

// Sets the first shares to what's left of each row's price after its part.
inline fn share_out(prices: [Price], rows: [Line], edit shares: [i32]) {
  proved require rows.size <= shares.size
  proved require every row in rows {
    row.at < prices.size and prices[row.at] < price_limit and -price_limit <= row.part < price_limit
  }

  claim every at, share in shares {
    if at < rows.size { share > -price_limit } else { share == (old shares)[at] }
  }

  claim never panics
  claim terminates

  for at, row in rows { shares[at] = prices[row.at] - row.part }
}

// Returns the most bytes that a line of `size` offers may take.
fn budget_for(size: Size, allowance: F64) -> Int {
  proved require size <= 256 and 0.0 <= allowance <= max_bytes_per_offer

  claim never panics

  (allowance * F64(size)).floor().to_int() else panic("an allowance is a few bytes")
}

// Whether a line is over its budget whatever its part. If two shares differ, one is corrected.
inline fn is_hopeless(shares: [i32], budget: Int) -> Bool {
  half = shares.size / 2
  var corrections = 0
  for at in 0..half { corrections += Int(shares[at] != shares[half + at]) }
  line_bytes + corrections * correction_bytes(1) > budget
}

inline fn bytes_for(shares: [i32], part: i32) -> Int {
  proved require shares.size <= 256

  claim never panics

  var bytes = line_bytes
  for share in shares { bytes += correction_bytes(Int(share) - part) }

  bytes
}

// Returns an exact block's rows in the order that ../core has them.
simd fn in_joining_order(block: Block, layer: Layer, neighbors: Neighbors) -> List<Line> {
  proved require are_stages_of(block.stages, block.rows) and layer.has_neighbors(neighbors)

  claim are_among(result, block.rows)
  claim never panics
  claim terminates

  var parts = [i32(0); 256], ordered = List<u8>(), earlier = RowSet.empty()
  for done, row in block.rows {
    invariant every i in 0..done {
      block.rows.has(Line { at: block.rows[i].at, part: parts[block.rows[i].at] })
    }

    parts[row.at] = row.part
  }

  for done, stage in block.stages {
    invariant earlier == if done == 0 { RowSet.empty() } else { block.stages[done - 1] }

    layer.add_in_order(neighbors, stage.without(earlier), edit ordered)
    earlier = stage
  }

  proof row_set.fits_in(ordered, earlier)
  ordered.map(row => Line { at: row, part: parts[row] })
}
