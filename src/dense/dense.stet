// A fast way to the plan that ../sharing and ../search would make, for an ordinary search.
//
// The layers share no offers, so each is searched by itself, on a core of its own if there is one.

import parallel
import ../plan { Correction, Fare, Group, Offer, Plan, highest_part, max_cents }
import ../writer
import ./exact { Block, Finder, Line }
import ./growing
import ./layer { Layer }
import ./numbering
import ./row_set { RowSet }
import ./tables { Table, absent }

// Returns none if the offers don't suit dense tables.
pub fn factorize(offers: [Offer]) -> Plan? {
  numbered = try numbering.number_flights(offers)
  layers = try tables.lay_out(numbered)
  var outcomes = parallel.map(layers, table => search(table))

  var found = List<Found>(), leftovers = List.filled(numbered.outbound_flights.size, List<Fare>())
  for edit outcome in outcomes {
    found.append(outcome.groups.take())
    for (row, fare) in outcome.leftovers { leftovers[row].push(fare) }
  }

  // The general search takes all the layers' seeds from one queue.
  found.sort_by_int(one => one.turn)
  var groups = List<Group>()
  for one in take found { groups.push(take one.group) }
  Plan {
    outbound_flights: numbered.outbound_flights.map(description => copy description),
    return_flights: numbered.return_flights.map(description => copy description),
    groups,
    leftovers,
  }
}

// A group, and when its seed's turn came: the longest rows first, and then the earliest.
data Found { turn: Int, group: Group }

data Outcome { groups: List<Found> = [], leftovers: List<(u8, Fare)> = [] }

simd fn search(take table: Table) -> Outcome {
  var remaining = Layer(table), finder = Finder(), outcome = Outcome {}
  var columns = List<u8>(), block = Block {}, taken_rows = List<u8>(), taken_columns = List<u8>()
  while remaining.longest_row() is some(seed) {
    remaining.find_columns(seed, edit columns)
    neighbors = remaining.neighbors(seed, columns)
    finder.find(remaining, neighbors, columns, edit block)

    (height, width) = (block.rows.size, block.columns.size)
    growing.grow(edit block, remaining, neighbors, columns)

    // An exact block's sums are real prices. Near 0, a corrected one may not be.
    if Int(lowest_part(block.rows)) + lowest_part(block.columns) < 0 {
      block.rows.truncate(height)
      block.columns.truncate(width)
    }

    is_exact = block.rows.size == height and block.columns.size == width
    if block.rows.size > height { block.rows.sort_with((a, b) => a.at < b.at) }
    if block.columns.size > width { block.columns.sort_with((a, b) => a.at < b.at) }
    group = to_group(block, is_exact, remaining.table)
    if writer.saves_bytes(group) {
      taken_rows.clear()
      taken_columns.clear()
      for row in block.rows { taken_rows.push(row.at) }
      for column in block.columns { taken_columns.push(column.at) }
      remaining.remove(taken_rows, taken_columns)
      outcome.groups.push(Found { turn: seed - 256 * columns.size, group })
    } else {
      remaining.retire(seed, columns)
    }
  }

  for column in 0..remaining.table.width {
    prices = remaining.table.column(column)
    RowSet.matching(prices, price => price != absent).each(row => {
      outcome.leftovers.push((row, Fare { flight: column, cents: Int(prices[row]) }))
    })
  }

  outcome
}

inline fn lowest_part(lines: [Line]) -> i32 {
  var lowest = i32.max_value()
  for line in lines { lowest = min(lowest, line.part) }
  lowest
}

// Moves money between the sides to make the lowest of the columns' parts 0, and corrects every
// price that differs from its sum.
inline fn to_group(block: Block, is_exact: Bool, table: Table) -> Group {
  var corrections = List<Correction>()
  if not is_exact {
    for row, row_line in block.rows {
      for column, column_line in block.columns {
        cents = Int(table.price(row_line.at, column_line.at))
        if cents != Int(row_line.part) + column_line.part {
          corrections.push(Correction { row, column, cents })
        }
      }
    }
  }

  lowest = Int(lowest_part(block.columns))
  outbound = block.rows.map(row => Fare { flight: row.at, cents: row.part + lowest })
  inbound = block.columns.map(column => Fare { flight: column.at, cents: column.part - lowest })
  if highest_part(outbound) + highest_part(inbound) > max_cents {
    panic("a block's sums are prices")
  }

  Group(outbound, inbound, corrections)
}
