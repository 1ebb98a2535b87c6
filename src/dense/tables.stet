// Lays an ordinary search's prices out as dense tables, one for each layer of fares.
//
// The layers are those of ../grid: the first has each pairing's cheapest fare, the second has its
// next cheapest, and so on. A row is an outbound flight, and a column is a return.

import ../plan { Fare }
import ./numbering { Numbering, Price, Trip, price_limit }

// The price of a pairing that a table doesn't have. It sorts after every real price, and it isn't
// the sum of one and a difference between two.
pub const absent: Price = 0x7fff_ffff

// Vector code works on this many rows at a time, so each column is padded to a multiple of it.
pub const band = 32

// Sorting compares every layer with every other, which is slow if there are many.
const max_layers = 16

// Offers that would leave the tables emptier than this are quicker in the general search.
const max_cells_per_offer = 64

pub data Table {
  // The height includes the padding.
  height: Int where 0 <= it <= 256,
  width: u8,

  // Column by column.
  prices: List<Price>,
}

pub spec fn Table.is_valid(self) -> Bool {
  @height % band == 0
    and @prices.size == @width * @height
    and every price in @prices { price < price_limit or price == absent }
}

pub spec fn Table.price_at(self, row: Int, column: Int) -> Int {
  if not (0 <= row < @height and 0 <= column < @width) { return absent }
  @prices.get(column * @height + row) else absent
}

pub spec fn Table.has_rows_below(self, count: Int) -> Bool {
  every row in count..256 {
    every column in 0..256 { @price_at(row, column) == absent }
  }
}

// Whether an offer is in the table.
pub spec fn Table.has(self, outbound: Int, fare: Fare) -> Bool {
  fare.cents != absent and @price_at(outbound, fare.flight) == fare.cents
}

pub spec fn offer_count(table: Table) -> Int { price_count(table.prices) }

pub spec fn price_count(prices: [Price]) -> Int { prices.count(price => price != absent) }

pub spec fn is_trip(numbering: Numbering, outbound: Int, fare: Fare) -> Bool {
  any trip in numbering.trips {
    numbering.outbound.positions[trip.outbound] == outbound
      and numbering.returns.positions[trip.inbound] == fare.flight
      and trip.cents == fare.cents
  }
}

pub inline fn Table.column(self, column: u8) -> edit [Price] { @prices.chunk(column, @height) }

pub inline fn Table.price(self, row: u8, column: u8) -> Price {
  @prices[Int(column) * @height + row]
}

// Returns none if the offers don't suit dense tables. Repeats may leave the last tables empty.
pub fn lay_out(numbering: Numbering) -> List<Table>? {
  proved require numbering.is_valid()

  claim never panics
  claim terminates
  claim if result is some(tables) { tables.sum(offer_count) <= numbering.trips.size }
  claim if result is some(tables) {
    every table in tables { table.is_valid() and table.is_shaped_for(numbering) }
  }

  claim if result is some(tables) {
    every outbound: Size {
      every fare: Fare {
        (any table in tables { table.has(outbound, fare) }) == is_trip(numbering, outbound, fare)
      }
    }
  }

  height = numbering.outbound.descriptions.size.round_up(band)
  width = u8(numbering.returns.descriptions.size)
  cell_count = height * width
  max_cells = max_cells_per_offer * numbering.trips.size

  // At first, each pairing's prices are in the order that they arrived.
  var tables = List<Table>(), counts = List.filled(cell_count, u8(0))
  for done, trip in numbering.trips {
    invariant tables.sum(offer_count) <= done
    invariant tables.size <= max_layers
    invariant every table in tables { table.is_valid() and table.is_shaped_for(numbering) }
    invariant every cell, count in counts {
      count <= tables.size
        and every later in count..tables.size { tables[later].prices[cell] == absent }
    }

    column = numbering.returns.positions[trip.inbound]
    cell = Int(column) * height + numbering.outbound.positions[trip.outbound]
    layer = counts[cell]
    if layer == tables.size {
      if layer == max_layers or (tables.size + 1) * cell_count > max_cells { return none }
      tables.push(Table { height, width, prices: List.filled(cell_count, absent) })
    }

    tables[layer].prices[cell] = trip.cents
    counts[cell] = layer + 1
  }

  sort_layers(edit tables, proof_only(numbering))
  prove every outbound: Size {
    every fare: Fare {
      (any table in tables { table.has(outbound, fare) }) == is_trip(numbering, outbound, fare)
    }
  } by {
    cells_are_pairings(numbering, tables, height, outbound, fare)
  }

  tables
}

pub spec fn Table.is_shaped_for(self, numbering: Numbering) -> Bool {
  @height == numbering.outbound.descriptions.size.round_up(band)
    and @width == numbering.returns.descriptions.size
}

spec fn cell_of(numbering: Numbering, trip: Trip, height: Int) -> Int {
  Int(numbering.returns.positions[trip.inbound]) * height
    + numbering.outbound.positions[trip.outbound]
}

// Whether any layer has a price in a cell.
spec fn is_stacked(tables: [Table], cell: Int, price: Int) -> Bool {
  price != absent and any table in tables {
    0 <= cell < table.prices.size and table.prices[cell] == price
  }
}

proof fn cells_are_pairings(
  numbering: Numbering,
  tables: [Table],
  height: Int,
  outbound: Size,
  fare: Fare,
) {
  require numbering.is_valid(), height == numbering.outbound.descriptions.size.round_up(band)
  require every table in tables { table.is_valid() and table.is_shaped_for(numbering) }
  require every cell: Size {
    every price: Price {
      is_stacked(tables, cell, price) == any trip in numbering.trips {
        cell_of(numbering, trip, height) == cell and trip.cents == price
      }
    }
  }

  claim (any table in tables { table.has(outbound, fare) }) == is_trip(numbering, outbound, fare)

  if outbound < height
      and fare.flight < numbering.returns.descriptions.size
      and fare.cents < absent {
    cell = fare.flight * height + outbound
    prove is_stacked(tables, Size(cell), Price(fare.cents))
      == any table in tables { table.has(outbound, fare) }
  }
}

// An insertion sort, of all the pairings at once.
inline fn sort_layers(edit tables: [Table], numbering: ProofOnly<Numbering>) {
  proved require every table in tables { table.is_valid() and table.is_shaped_for(numbering) }

  claim every table in tables { table.is_valid() and table.is_shaped_for(numbering) }
  claim are_stacked_alike(tables, old tables)
  claim tables.sum(offer_count) <= (old tables).sum(offer_count)

  for later in 1..tables.size {
    for earlier in 0..later {
      invariant are_stacked_alike(tables, old tables)
      invariant tables.sum(offer_count) <= (old tables).sum(offer_count)

      tables.edit_two(earlier, later, (edit low, edit high) => {
        put_in_order(edit low.prices, edit high.prices)
      })
    }
  }
}

spec fn are_stacked_alike(a: [Table], b: [Table]) -> Bool {
  every cell: Size {
    every price: Price { is_stacked(a, cell, price) == is_stacked(b, cell, price) }
  }
}

// Swaps the prices that are out of order, and makes a repeat absent.
simd fn put_in_order(edit lows: [Price], edit highs: [Price]) {
  require lows.size == highs.size

  claim price_count(lows) + price_count(highs) <= price_count(old lows) + price_count(old highs)
  claim every at in 0..lows.size {
    lows[at] == min((old lows)[at], (old highs)[at])
      and highs[at]
        == if (old lows)[at] == (old highs)[at] {
          absent
        } else {
          max((old lows)[at], (old highs)[at])
        }
  }

  for at in 0..lows.size {
    (a, b) = (lows[at], highs[at])
    lows[at] = min(a, b)
    highs[at] = if a == b { absent } else { max(a, b) }
  }
}
