// Lays an ordinary search's prices out as dense tables, one for each layer of fares.
//
// The layers are those of ../grid: the first has each pairing's cheapest fare, the second has its
// next cheapest, and so on. A row is an outbound flight, and a column is a return.

import ./numbering { Numbering, Price }

// The price of a pairing that a table doesn't have. It sorts after every real price, and it isn't
// the sum of one and a difference between two.
pub const absent: Price = 0x7fff_ffff

// Vector code works on this many rows at a time, so each column is padded to a multiple of it.
pub const band = 32

// Sorting compares every layer with every other, which is slow if there are many.
const max_layers = 16

// Offers that would leave the tables emptier than this are quicker in the general search.
const max_cells_per_offer = 64

pub data Table {
  // The height includes the padding.
  height: Int where 0 <= it <= 256,
  width: u8,

  // Column by column.
  prices: List<Price>,
}

pub inline fn Table.column(self, column: u8) -> edit [Price] { @prices.chunk(column, @height) }

pub inline fn Table.price(self, row: u8, column: u8) -> Price {
  @prices[Int(column) * @height + row]
}

// Returns none if the offers don't suit dense tables. Repeats may leave the last tables empty.
pub fn lay_out(numbering: Numbering) -> List<Table>? {
  height = numbering.outbound.descriptions.size.round_up(band)
  width = u8(numbering.returns.descriptions.size)
  cell_count = height * width
  max_cells = max_cells_per_offer * numbering.trips.size

  // At first, each pairing's prices are in the order that they arrived.
  var tables = List<Table>(), counts = List.filled(cell_count, u8(0))
  for trip in numbering.trips {
    column = numbering.returns.positions[trip.inbound]
    cell = Int(column) * height + numbering.outbound.positions[trip.outbound]
    layer = counts[cell]
    if layer == tables.size {
      if layer == max_layers or (tables.size + 1) * cell_count > max_cells { return none }
      tables.push(Table { height, width, prices: List.filled(cell_count, absent) })
    }

    tables[layer].prices[cell] = trip.cents
    counts[cell] = layer + 1
  }

  // An insertion sort, of all the pairings at once.
  for later in 1..tables.size {
    for earlier in 0..later {
      tables.edit_two(earlier, later, (edit low, edit high) => {
        put_in_order(edit low.prices, edit high.prices)
      })
    }
  }

  tables
}

// Swaps the prices that are out of order, and makes a repeat absent.
simd fn put_in_order(edit lows: [Price], edit highs: [Price]) {
  require lows.size == highs.size

  for at in 0..lows.size {
    (a, b) = (lows[at], highs[at])
    lows[at] = min(a, b)
    highs[at] = if a == b { absent } else { max(a, b) }
  }
}
