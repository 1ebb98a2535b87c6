// A fast way to the payload that ../sharing and ../search would lead to, for an ordinary search.
//
// The layers share no offers, so each is searched by itself, and their groups are merged.

import ../plan { Correction, Fare, Group, Offer, corrections_fit }
import ../proposal
import ../writer { Output }
import ./exact { Block, Finder }
import ./growing
import ./layer { Layer, Line }
import ./numbering
import ./row_set { RowSet }
import ./tables { Table, absent }

// Returns none if the offers don't suit dense tables.
pub fn encode(offers: [Offer]) -> List<u8>? {
  numbered = try numbering.number_flights(offers)
  var output = Output(offers.size), groups = List<Found>()
  var leftovers = List.filled(numbered.outbound.descriptions.size, List<Fare>())
  for table in take (try tables.lay_out(numbered)) {
    var remaining = Layer(table)
    search(edit remaining, edit output, edit groups)
    add_leftovers(remaining.table, edit leftovers)
  }

  // The general search takes all the layers' seeds from one queue.
  groups.sort_by_int(group => group.turn)
  pieces = groups.map(group => output.written()[group.start..group.end])
  writer.assemble(numbered.outbound.descriptions, numbered.returns.descriptions, pieces, leftovers)
}

// Where a group is written, and when its seed's turn came: the longest rows first, and then the
// earliest.
data Found { turn: Int, start: Size, end: Size }

simd fn search(edit remaining: Layer, edit output: Output, edit groups: List<Found>) {
  claim before Output.put_group(_, group) { writer.saves_bytes(group) returned true }

  var finder = Finder(), columns = List<u8>(), block = Block {}
  while remaining.longest_row() is some(seed) {
    remaining.find_columns(seed, edit columns)
    neighbors = remaining.neighbors(seed, columns)
    finder.find(remaining, neighbors, columns, edit block)

    (height, width) = (block.rows.size, block.columns.size)
    growing.grow(edit block, remaining, neighbors, columns)

    // An exact block's sums are real prices. Near 0, a corrected one may not be.
    if Int(lowest_part(block.rows)) + lowest_part(block.columns) < 0 {
      block.rows.truncate(height)
      block.columns.truncate(width)
    }

    is_exact = block.rows.size == height and block.columns.size == width
    if block.rows.size > height { block.rows.sort_with((a, b) => a.at < b.at) }
    if block.columns.size > width { block.columns.sort_with((a, b) => a.at < b.at) }
    group = to_group(block, is_exact, remaining.table)
    if writer.saves_bytes(group) {
      start = output.size
      output.put_group(group)
      groups.push(Found { turn: seed - 256 * columns.size, start, end: output.size })
      remaining.remove(block.rows, block.columns)
    } else {
      remaining.retire(seed, columns)
    }
  }
}

simd fn add_leftovers(table: Table, edit leftovers: [List<Fare>]) {
  for column in 0..table.width {
    prices = table.column(column)
    for row in RowSet.matching(prices, price => price != absent).rows() {
      leftovers[row].push(Fare { flight: column, cents: Int(prices[row]) })
    }
  }
}

inline fn lowest_part(lines: [Line]) -> i32 {
  var lowest = i32.max_value()
  for line in lines { lowest = min(lowest, line.part) }
  lowest
}

// Moves money between the sides to make the lowest of the columns' parts 0, and corrects every
// price that differs from its sum.
inline fn to_group(block: Block, is_exact: Bool, table: Table) -> Group {
  var corrections = List<Correction>()
  if not is_exact {
    for row, row_line in block.rows {
      invariant corrections_fit(corrections, row, block.columns.size)

      for column, column_line in block.columns {
        invariant corrections_fit(corrections, row + 1, block.columns.size)
        invariant every fix in corrections { fix.is_before(row, column) }

        cents = Int(table.price(row_line.at, column_line.at))
        if cents != Int(row_line.part) + column_line.part {
          corrections.push(Correction { row, column, cents })
        }
      }
    }
  }

  lowest = Int(lowest_part(block.columns))
  outbound = block.rows.map(row => Fare { flight: row.at, cents: row.part + lowest })
  inbound = block.columns.map(column => Fare { flight: column.at, cents: column.part - lowest })
  proposal.checked_group(outbound, inbound, corrections)
}
