// Lays an ordinary search's prices out as dense tables, one for each layer of fares.
//
// The layers are those of ../grid: the first has each pairing's cheapest fare, the second has its
// next cheapest, and so on. A row is an outbound flight, and a column is a return.

import ./numbering { Numbering }

// The price of a pairing that a table doesn't have. It sorts after every real price, and it isn't
// the sum of one and a difference between two.
pub const absent: i32 = 0x7fff_ffff

// Vector code works on this many rows at a time, so each column is padded to a multiple of it.
pub const band = 32

// Each offer is compared with its pairing's price in every layer, which is slow if there are many.
const max_layers = 16

// Offers that would leave the tables emptier than this are quicker in the general search.
const max_cells_per_offer = 64

pub data Table {
  // The height includes the padding.
  height: Int where 0 <= it <= 256,
  width: u8,

  // Column by column.
  prices: List<i32>,
}

pub inline fn Table.column(self, column: u8) -> edit [i32] { @prices.chunk(column, @height) }

pub inline fn Table.price(self, row: u8, column: u8) -> i32 { @prices[Int(column) * @height + row] }

// Returns none if the offers don't suit dense tables.
pub fn lay_out(numbering: Numbering) -> List<Table>? {
  height = numbering.outbound_flights.size.round_up(band)
  width = u8(numbering.return_flights.size)
  cell_count = height * width
  max_cells = max_cells_per_offer * numbering.batches.sum(batch => batch.trips.size)

  var tables = List<Table>()
  for batch in numbering.batches {
    for trip in batch.trips {
      cell =
        Int(batch.return_numbers[trip.inbound]) * height + batch.outbound_numbers[trip.outbound]
      dearest = insert(edit tables, cell, trip.cents)
      if dearest == absent { continue }

      if tables.size == max_layers or (tables.size + 1) * cell_count > max_cells { return none }
      var table = Table { height, width, prices: List.filled(cell_count, absent) }
      table.prices[cell] = dearest
      tables.push(table)
    }
  }

  tables
}

// Puts a price among a pairing's others, unless it's a repeat. Returns the price that no longer
// fits in the tables, or `absent` if they all do.
inline fn insert(edit tables: [Table], cell: Size, cents: i32) -> i32 {
  var moving = cents
  for edit table in tables {
    stored = table.prices[cell]
    table.prices[cell] = min(stored, moving)

    // A repeat becomes `absent`, which has all the bits that a price can have.
    moving = max(stored, moving) | (absent * i32(stored == moving))
  }

  moving
}
