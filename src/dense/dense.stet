// A fast way to the draft that ../sharing and ../search would lead to, for an ordinary search.
//
// The layers share no offers, so each is searched by itself, and their groups are merged.

import ../draft { Draft }
import ../format
import ../garbled { are_intact, is_garbled }
import ../plan {
  Correction, Fare, Group, Offer, corrections_fit, is_grouped, is_listed, listed_count,
  pairing_count,
}
import ../sharing { Batch }
import ../writer
import ./exact { Block, Finder, adds_up, are_ascending }
import ./growing
import ./layer { Layer, Line }
import ./numbering { Numbering }
import ./row_set { RowSet }
import ./tables { Table, absent, is_trip, offer_count, price_count }

// Returns none if the offers don't suit dense tables, or if a description or the name is garbled.
pub fn factorize(batch: Batch) -> Draft? {
  claim if result is some(whole) {
    are_intact(batch.offers) and whole.name == batch.name and whole.is_for(batch.offers)
  }

  claim never panics
  claim terminates

  if is_garbled(batch.name) { return none }
  numbered = try numbering.number_flights(batch.offers)
  if numbered.outbound.descriptions.any(is_garbled) { return none }
  if numbered.returns.descriptions.any(is_garbled) { return none }

  var groups = List<Found>()
  var leftovers = List.filled(numbered.outbound.descriptions.size, List<Fare>())
  var layers = try tables.lay_out(numbered)
  spec laid_out = layers
  for done, table in take layers {
    invariant leftovers.size == numbered.outbound.descriptions.size
    invariant are_worthwhile(groups)
    invariant found_count(groups) + listed_count(leftovers) == laid_out[..done].sum(offer_count)
    invariant every outbound: Size {
      every fare: Fare {
        (is_listed(leftovers, outbound, fare) or is_found(groups, outbound, fare))
          == any i in 0..done { laid_out[i].has(outbound, fare) }
      }
    }

    prove table.has_rows_below(leftovers.size) by { rows_are_flights(table, numbered) }
    var remaining = Layer(table)
    search(edit remaining, edit groups)
    add_leftovers(remaining.table, edit leftovers)
  }

  // The general search takes all the layers' seeds from one queue.
  groups.sort_by_int(group => group.turn)
  whole = Draft {
    name: batch.name,
    outbound_flights: numbered.outbound.descriptions.map(description => copy description),
    return_flights: numbered.returns.descriptions.map(description => copy description),
    groups: groups.map(found => found.group),
    leftovers,
  }

  prove every outbound: Size {
    every fare: Fare {
      is_grouped(whole.groups, outbound, fare) == is_found(groups, outbound, fare)
    }
  }

  proof holds_trips(whole, numbered, batch.offers)
  whole
}

// A group, and when its seed's turn came: the longest rows first, and then the earliest.
data Found { turn: Int, group: Group }

spec fn is_found(groups: [Found], outbound: Int, fare: Fare) -> Bool {
  any found in groups { found.group.has(outbound, fare) }
}

spec fn found_count(groups: [Found]) -> Int { groups.sum(found => pairing_count(found.group)) }

spec fn are_worthwhile(groups: [Found]) -> Bool {
  every found in groups {
    format.is_worthwhile(found.group) and format.is_countable(found.group)
  }
}

spec fn are_same(borrowed: [Str], descriptions: [Text]) -> Bool {
  borrowed.size == descriptions.size
    and every at in 0..borrowed.size { borrowed[at] == descriptions[at] }
}

proof fn rows_are_flights(table: Table, numbered: Numbering) {
  require numbered.is_valid()
  require every outbound: Size {
    every fare: Fare {
      if table.has(outbound, fare) { is_trip(numbered, outbound, fare) }
    }
  }

  claim table.has_rows_below(numbered.outbound.descriptions.size)

  prove every row in numbered.outbound.descriptions.size..256 {
    every column in 0..256 { table.price_at(row, column) == absent }
  } by {
    prove not table.has(Size(row), Fare { flight: column, cents: table.price_at(row, column) })
  }
}

proof fn holds_trips(whole: Draft, numbered: Numbering, offers: [Offer]) {
  require numbered.stands_for(offers), every offer in offers { offer.fare == whole.name }
  require are_same(numbered.outbound.descriptions, whole.outbound_flights)
  require are_same(numbered.returns.descriptions, whole.return_flights)
  require whole.leftovers.size == whole.outbound_flights.size
  require every outbound: Size {
    every fare: Fare {
      whole.has_fare(outbound, fare) == is_trip(numbered, outbound, fare)
    }
  }

  claim whole.holds(offers) and whole.has_known_flights()

  plan.flights_are_known(whole.groups, whole.leftovers, whole.return_flights.size)
}

simd fn search(edit remaining: Layer, edit groups: List<Found>) {
  proved require are_worthwhile(groups)

  claim are_worthwhile(groups)
  claim every count in 0..256 {
    if (old remaining.table).has_rows_below(count) { remaining.table.has_rows_below(count) }
  }

  claim never panics
  claim terminates

  // It only moves offers.
  claim offer_count(remaining.table) + found_count(groups)
    == offer_count(old remaining.table) + found_count(old groups)
  claim every outbound: Size {
    every fare: Fare {
      (remaining.table.has(outbound, fare) or is_found(groups, outbound, fare))
        == ((old remaining.table).has(outbound, fare) or is_found(old groups, outbound, fare))
    }
  }

  var finder = Finder(), columns = List<u8>(), block = Block {}
  while remaining.longest_row() is some(seed) {
    decreases remaining.offers_left()
    invariant offer_count(remaining.table) + found_count(groups)
      == offer_count(old remaining.table) + found_count(old groups)
    invariant every row in 0..256 {
      every column in 0..256 {
        if (old remaining.table).price_at(row, column) == absent {
          remaining.table.price_at(row, column) == absent
        }
      }
    }

    invariant every outbound: Size {
      every fare: Fare {
        (remaining.table.has(outbound, fare) or is_found(groups, outbound, fare))
          == ((old remaining.table).has(outbound, fare) or is_found(old groups, outbound, fare))
      }
    }

    remaining.find_columns(seed, edit columns)
    neighbors = remaining.neighbors(seed, columns)
    finder.find(remaining, neighbors, columns, edit block)

    (height, width) = (block.rows.size, block.columns.size)
    spec exact = block
    growing.grow(edit block, remaining, neighbors, columns)

    // An exact block's sums are real prices. Near 0, a corrected one may not be.
    if Int(lowest_part(block.rows)) + lowest_part(block.columns) < 0 {
      block.rows.truncate(height)
      block.columns.truncate(width)
      prove block.rows == exact.rows and block.columns == exact.columns
    }

    prove remaining.has_block(block.rows, block.columns) and sums_are_prices(block)
    is_exact = block.rows.size == height and block.columns.size == width
    if block.rows.size > height { put_in_order(edit block.rows) }
    if block.columns.size > width { put_in_order(edit block.columns) }
    prove remaining.has_block(block.rows, block.columns) and sums_are_prices(block)
    proof growing.few_lines(block.rows)
    proof growing.few_lines(block.columns)
    group = to_group(block, is_exact, remaining.table)
    if writer.saves_bytes(group) {
      spec before = remaining.table
      remaining.remove(block.rows, block.columns)
      prove every outbound: Size {
        every fare: Fare {
          before.has(outbound, fare)
            == (remaining.table.has(outbound, fare) or group.has(outbound, fare))
        }
      }

      groups.push(Found { turn: seed - 256 * columns.size, group })
    } else {
      remaining.retire(seed, columns)
    }
  }
}

spec fn sums_are_prices(block: Block) -> Bool {
  every row in block.rows {
    every column in block.columns { row.part + column.part >= 0 }
  }
}

spec fn is_side(lines: [Line]) -> Bool { 0 < lines.size <= 256 and are_ascending(lines) }

inline fn put_in_order(edit lines: [Line]) {
  proved require layer.are_distinct(lines)

  claim are_ascending(lines) and every line in lines { (old lines).has(line) }
  claim never panics
  claim terminates

  lines.sort_with((a, b) => a.at < b.at)
}

simd fn add_leftovers(table: Table, edit leftovers: [List<Fare>]) {
  proved require table.is_valid() and table.has_rows_below(leftovers.size)

  claim never panics
  claim terminates
  claim listed_count(leftovers) == listed_count(old leftovers) + offer_count(table)
  claim every outbound: Size {
    every fare: Fare {
      is_listed(leftovers, outbound, fare)
        == (is_listed(old leftovers, outbound, fare) or table.has(outbound, fare))
    }
  }

  for column in 0..table.width {
    invariant listed_count(leftovers)
      == listed_count(old leftovers) + price_count(table.prices[..column * table.height])
    invariant every outbound: Size {
      every fare: Fare {
        is_listed(leftovers, outbound, fare)
          == (is_listed(old leftovers, outbound, fare)
            or (fare.flight < column and table.has(outbound, fare)))
      }
    }

    prices = table.column(column)
    offered = RowSet.matching(prices, price => price != absent)
    prove every row in 0..256 {
      offered.contains(row) == (table.price_at(row, column) != absent)
    }

    spec before = copy leftovers
    for row in offered.rows() {
      spec from = _rest.from

      decreases 256 - from
      invariant listed_count(leftovers)
        == listed_count(before) + price_count(prices[..min(_rest.from, prices.size)])
      invariant every outbound: Size {
        every fare: Fare {
          is_listed(leftovers, outbound, fare)
            == (is_listed(before, outbound, fare)
              or (fare.flight == column and outbound < _rest.from and table.has(outbound, fare)))
        }
      }

      leftovers[row].push(Fare { flight: column, cents: Int(prices[row]) })
    }
  }
}

inline fn lowest_part(lines: [Line]) -> i32 {
  claim every line in lines { result <= line.part }
  claim lines.size == 0 or any line in lines { result == line.part }

  var lowest = i32.max_value()
  for done, line in lines {
    invariant every i in 0..done { lowest <= lines[i].part }
    invariant if done == 0 {
      lowest == i32.max_value()
    } else {
      any i in 0..done { lowest == lines[i].part }
    }

    lowest = min(lowest, line.part)
  }

  lowest
}

// Moves money between the sides to make the lowest of the columns' parts 0, and corrects every
// price that differs from its sum.
inline fn to_group(block: Block, is_exact: Bool, table: Table) -> Group {
  proved require table.is_valid()
  proved require if is_exact { adds_up(table, block.rows, block.columns) }
  proved require is_side(block.rows) and is_side(block.columns)
  proved require every row in block.rows {
    every column in block.columns {
      table.price_at(row.at, column.at) != absent and row.part + column.part >= 0
    }
  }

  claim is_cut_from(result, block, table) and format.is_countable(result)
  claim never panics
  claim terminates

  var corrections = List<Correction>()
  if not is_exact {
    for row, row_line in block.rows {
      invariant corrections_fit(corrections, row, block.columns.size)
      invariant are_corrected(corrections, block, table, row, 0)

      for column, column_line in block.columns {
        invariant corrections_fit(corrections, row + 1, block.columns.size)
        invariant every fix in corrections { fix.is_before(row, column) }
        invariant are_corrected(corrections, block, table, row, column)

        cents = Int(table.price(row_line.at, column_line.at))
        if cents != Int(row_line.part) + column_line.part {
          corrections.push(Correction { row, column, cents })
        }
      }
    }
  }

  lowest = Int(lowest_part(block.columns))
  outbound = block.rows.map(row => Fare { flight: row.at, cents: row.part + lowest })
  inbound = block.columns.map(column => Fare { flight: column.at, cents: column.part - lowest })
  Group(outbound, inbound, corrections)
}

// Whether a group has a block's flights, and any price that the table has for their pairings.
spec fn is_cut_from(group: Group, block: Block, table: Table) -> Bool {
  group.outbound.size == block.rows.size
    and group.inbound.size == block.columns.size
    and (every at, row in block.rows { group.outbound[at].flight == row.at })
    and (every at, column in block.columns { group.inbound[at].flight == column.at })
    and every row, row_line in block.rows {
      every column, column_line in block.columns {
        is_price(group.price(row, column), table, row_line, column_line)
      }
    }
}

spec fn is_price(cents: Int, table: Table, row: Line, column: Line) -> Bool {
  table.price_at(row.at, column.at) == absent or table.price_at(row.at, column.at) == cents
}

// Whether the corrections are real prices, and every odd price before some pairing has one.
spec fn are_corrected(
  corrections: [Correction],
  block: Block,
  table: Table,
  row: Int,
  column: Int,
) -> Bool {
  (every fix in corrections {
    fix.row < block.rows.size
      and fix.column < block.columns.size
      and is_price(fix.cents, table, block.rows[fix.row], block.columns[fix.column])
  })
    and every i, row_line in block.rows {
      every j, column_line in block.columns {
        if i < row or (i == row and j < column) {
          is_price(row_line.part + column_line.part, table, row_line, column_line)
            or any fix in corrections { fix.row == i and fix.column == j }
        }
      }
    }
}
