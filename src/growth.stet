// Grows an exact block by the columns and rows that fit it with only a few corrections.
//
// Saving bytes against a listing isn't enough. A row in another booking class may differ in a
// whole run of columns, and would be far cheaper in a group of its own. So what a new line may cost
// for each offer is set by the exact block, which shows what groups cost around here.

import leb128
import ./grid { max_columns, max_rows }
import ./plan { max_cents }
import ./window { Block, Line, Window, absent, are_lines, commonest, few_lines, parts_are_within }

// Roughly what a flight and its part take in a group.
pub const line_bytes = 3

// The later groups of the same flights are smaller, and cost about this many times as much.
const later_cost_ratio = 3.0

// About half of what a listed offer takes. With more, a seed whose prices are all odd would draw
// every other row into a group that's nothing but corrections.
pub const max_bytes_per_offer = 2.0

pub fn grow(exact: Block, window: Window) -> Block {
  proved require window.has_block(exact)
  proved require parts_are_within(exact.rows, 1) and parts_are_within(exact.columns, 1)

  claim window.has_block(result)
  claim parts_are_within(result.rows, 3) and parts_are_within(result.columns, 2)
  claim never panics
  claim terminates

  height = exact.rows.size
  width = exact.columns.size

  // No other row agrees with the seed in even two columns.
  if height == 1 { return exact }
  proof few_lines(exact.rows, window.rows.size)
  proof few_lines(exact.columns, window.columns.size)
  allowance = allowance_for(height, width)

  var grown = copy exact
  add_lines(edit grown.columns, :columns, grown.rows, allowance, window)
  proof few_lines(grown.columns, window.columns.size)
  add_lines(edit grown.rows, :rows, grown.columns, allowance, window)
  grown
}

// Returns how many bytes a new line may take for each offer, given the exact block's shape.
pub fn allowance_for(height: Size, width: Size) -> F64 {
  require 1 <= height <= max_rows, 1 <= width <= max_columns

  claim 0.0 <= result <= max_bytes_per_offer
  claim never panics

  exact_cost = F64(line_bytes * (height + width)) / F64(height * width)
  min(later_cost_ratio * exact_cost, max_bytes_per_offer)
}

type Side = rows | columns

inline fn Side.count(self, window: Window) -> Size {
  if self is :rows { window.rows.size } else { window.columns.size }
}

// The price where a line on this side meets one across it.
spec fn Side.price_at(self, window: Window, at: Int, across: Int) -> Int {
  if self is :rows { window.price_at(at, across) } else { window.price_at(across, at) }
}

spec fn Side.is_offered(self, window: Window, lines: [Line], across: [Line]) -> Bool {
  every line in lines {
    every other in across { @price_at(window, line.at, other.at) != absent }
  }
}

// Adds each of the window's lines on one side that's offered with all of those `across` it, and
// takes at most `allowance` bytes for each offer.
inline fn add_lines(
  edit lines: List<Line>,
  side: Side,
  across: [Line],
  allowance: F64,
  window: Window,
) {
  spec reach = if side is :rows { 2 } else { 1 }
  proved require are_lines(lines, side.count(window)) and side.is_offered(window, lines, across)
  proved require are_lines(
    across,
    if side is :rows { window.columns.size } else { window.rows.size },
  )
  proved require across.size <= max_columns
    and parts_are_within(lines, 1)
    and parts_are_within(across, reach)

  claim are_lines(lines, side.count(window)) and side.is_offered(window, lines, across)
  claim parts_are_within(lines, reach + 1)
  claim never panics
  claim terminates

  count = side.count(window)
  var is_in_block = List.filled(count, false), shares = List<Int>()
  for line in lines { is_in_block[line.at] = true }

  for at in 0..count {
    invariant every line in lines { line.at < at or is_in_block[line.at] }

    if is_in_block[at] { continue }
    shares.clear()
    for done, other in across {
      invariant shares.size == done
      invariant every i in 0..done { side.price_at(window, at, across[i].at) != absent }
      invariant every share in shares {
        -(reach + 1) * max_cents <= share <= (reach + 1) * max_cents
      }

      cents = if side is :rows { window.price(at, other.at) } else { window.price(other.at, at) }
      if cents == absent { break }
      shares.push(cents - other.part)
    }

    if shares.size < across.size { continue }
    part = commonest(shares)
    var bytes = line_bytes
    for share in shares { bytes += correction_bytes(share - part) }

    if F64(bytes) <= allowance * F64(across.size) { lines.push(Line { at, part }) }
  }
}

// An estimate, which allows one byte for the position.
pub fn correction_bytes(difference: Int) -> Int {
  claim 0 <= result <= 11

  Int(difference != 0) + (leb128.zigzag(difference).bit_width() + 6) / 7
}
