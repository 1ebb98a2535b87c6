// A fast way to the payload that ../sharing and ../search would lead to, for an ordinary search.
//
// The layers share no offers, so each is searched by itself, on a core of its own if there is one.

import ../plan { Correction, Fare, Group, Offer, highest_part, max_cents }
import ../writer { Output }
import ./exact { Block, Finder }
import ./growing
import ./layer { Layer, Line }
import ./numbering { parallel_offers }
import ./row_set { RowSet }
import ./tables { Table, absent }

// Returns none if the offers don't suit dense tables.
pub fn encode(offers: [Offer]) -> List<u8>? {
  numbered = try numbering.number_flights(offers)

  // Another thread would keep the memory that it allocated, so the large lists are all made here.
  var searches = List<Search>()
  for table in take (try tables.lay_out(numbered)) {
    searches.push(Search { output: Output(table.prices.size), layer: Layer(table) })
  }

  if offers.size < parallel_offers {
    for edit search in searches { search.run() }
  } else {
    searches.parallel_each((_, edit search) => search.run())
  }

  var groups = List<(Int, [u8])>()
  var leftovers = List.filled(numbered.outbound_flights.size, List<Fare>())
  for search in searches {
    for group in search.groups {
      groups.push((group.turn, search.output.written()[group.start..group.end]))
    }

    add_leftovers(search.layer.table, edit leftovers)
  }

  // The general search takes all the layers' seeds from one queue.
  groups.sort_by_int(group => group.0)
  pieces = groups.map(group => group.1)
  writer.assemble(numbered.outbound_flights, numbered.return_flights, pieces, leftovers)
}

// One layer's search, and the groups that it has found.
data Search { layer: Layer, output: Output, groups: List<Found> = [] }

// Where a group is written, and when its seed's turn came: the longest rows first, and then the
// earliest.
data Found { turn: Int, start: Size, end: Size }

simd fn Search.run(edit self) {
  claim before Output.put_group(_, group) { writer.saves_bytes(group) returned true }

  @layer.index()
  var finder = Finder(), columns = List<u8>(), block = Block {}
  while @layer.longest_row() is some(seed) {
    @layer.find_columns(seed, edit columns)
    neighbors = @layer.neighbors(seed, columns)
    finder.find(@layer, neighbors, columns, edit block)

    (height, width) = (block.rows.size, block.columns.size)
    growing.grow(edit block, @layer, neighbors, columns)

    // An exact block's sums are real prices. Near 0, a corrected one may not be.
    if Int(lowest_part(block.rows)) + lowest_part(block.columns) < 0 {
      block.rows.truncate(height)
      block.columns.truncate(width)
    }

    is_exact = block.rows.size == height and block.columns.size == width
    if block.rows.size > height { block.rows.sort_with((a, b) => a.at < b.at) }
    if block.columns.size > width { block.columns.sort_with((a, b) => a.at < b.at) }
    group = to_group(block, is_exact, @layer.table)
    if writer.saves_bytes(group) {
      start = @output.size
      @output.put_group(group)
      @groups.push(Found { turn: seed - 256 * columns.size, start, end: @output.size })
      @layer.remove(block.rows, block.columns)
    } else {
      @layer.retire(seed, columns)
    }
  }
}

simd fn add_leftovers(table: Table, edit leftovers: [List<Fare>]) {
  for column in 0..table.width {
    prices = table.column(column)
    RowSet.matching(prices, price => price != absent).each(row => {
      leftovers[row].push(Fare { flight: column, cents: Int(prices[row]) })
    })
  }
}

inline fn lowest_part(lines: [Line]) -> i32 {
  var lowest = i32.max_value()
  for line in lines { lowest = min(lowest, line.part) }
  lowest
}

// Moves money between the sides to make the lowest of the columns' parts 0, and corrects every
// price that differs from its sum.
inline fn to_group(block: Block, is_exact: Bool, table: Table) -> Group {
  var corrections = List<Correction>()
  if not is_exact {
    for row, row_line in block.rows {
      for column, column_line in block.columns {
        cents = Int(table.price(row_line.at, column_line.at))
        if cents != Int(row_line.part) + column_line.part {
          corrections.push(Correction { row, column, cents })
        }
      }
    }
  }

  lowest = Int(lowest_part(block.columns))
  outbound = block.rows.map(row => Fare { flight: row.at, cents: row.part + lowest })
  inbound = block.columns.map(column => Fare { flight: column.at, cents: column.part - lowest })
  if highest_part(outbound) + highest_part(inbound) > max_cents {
    panic("a block's sums are prices")
  }

  Group(outbound, inbound, corrections)
}
