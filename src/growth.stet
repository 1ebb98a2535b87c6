// Grows an exact block by the columns and rows that fit it with only a few corrections.
//
// Saving bytes against a listing isn't enough. A row in another booking class may differ in a
// whole run of columns, and would be far cheaper in a group of its own. So what a new line may cost
// for each offer is set by the exact block, which shows what groups cost around here.

import leb128
import ./grid { max_columns, max_rows }
import ./window { Block, Line, Window, absent, commonest }

// Roughly what a flight and its part take in a group.
pub const line_bytes = 3

// The later groups of the same flights are smaller, and cost about this many times as much.
const later_cost_ratio = 3.0

// About half of what a listed offer takes. With more, a seed whose prices are all odd would draw
// every other row into a group that's nothing but corrections.
pub const max_bytes_per_offer = 2.0

pub fn grow(exact: Block, window: Window) -> Block {
  height = exact.rows.size
  width = exact.columns.size

  // No other row agrees with the seed in even two columns.
  if height == 1 { return exact }
  allowance = allowance_for(height, width)

  var grown = copy exact
  add_lines(edit grown.columns, window.columns.size, grown.rows, allowance, (column, row) => {
    window.price(row, column)
  })

  add_lines(edit grown.rows, window.rows.size, grown.columns, allowance, (row, column) => {
    window.price(row, column)
  })

  grown
}

// Returns how many bytes a new line may take for each offer, given the exact block's shape.
pub fn allowance_for(height: Size, width: Size) -> F64 {
  require 1 <= height <= max_rows, 1 <= width <= max_columns

  claim 0.0 <= result <= max_bytes_per_offer
  claim never panics

  exact_cost = F64(line_bytes * (height + width)) / F64(height * width)
  min(later_cost_ratio * exact_cost, max_bytes_per_offer)
}

// Adds each of the window's `count` lines that's offered with all of those `across` it, and takes
// at most `allowance` bytes for each offer. `price` takes a line, and then one across it.
inline fn add_lines(
  edit lines: List<Line>,
  count: Size,
  across: [Line],
  allowance: F64,
  price: fn(Size, Size) -> Int,
) {
  var is_in_block = List.filled(count, false), shares = List<Int>()
  for line in lines { is_in_block[line.at] = true }
  for at in 0..count {
    if is_in_block[at] { continue }
    shares.clear()
    for other in across {
      cents = price(at, other.at)
      if cents == absent { break }
      shares.push(cents - other.part)
    }

    if shares.size < across.size { continue }
    part = commonest(shares)
    bytes = line_bytes + shares.sum(share => correction_bytes(share - part))
    if F64(bytes) <= allowance * F64(across.size) { lines.push(Line { at, part }) }
  }
}

// An estimate, which allows one byte for the position.
pub fn correction_bytes(difference: Int) -> Int {
  claim 0 <= result <= 11

  Int(difference != 0) + (leb128.zigzag(difference).bit_width() + 6) / 7
}
