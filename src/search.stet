// Greedily moves a plan's offers into groups.
//
// The row with the most offers left is the next seed. If the best block around it saves bytes, that
// becomes a group. Otherwise the row is retired, and its remaining offers are leftovers.

import ./core
import ./format
import ./grid { Grid }
import ./growth
import ./plan {
  Correction, Fare, Group, Offer, Plan, corrections_fit, is_by_flight, is_grouped, is_listed,
  max_cents,
}
import ./proposal
import ./window { Block, Window }
import ./writer

// Takes a plan from `share_flights`.
pub fn factorize(take listed: Plan) -> Plan {
  require listed.groups.is_empty()
  proved require format.is_readable(listed)
  proved require every fares in listed.leftovers { is_by_flight(fares) }

  claim every group in result.groups { format.is_worthwhile(group) }
  claim format.is_readable(result)

  // It only moves offers.
  claim result.outbound_flights == (old listed).outbound_flights
  claim every offer: Offer { result.has(offer) == (old listed).has(offer) }

  var grid = Grid(listed.leftovers, listed.return_flights.size)
  var window = Window(grid), groups = List<Group>()
  var seeds = Heap.of(List.filled_by(grid.rows.size, row => seed_for(grid, row)), is_longer)
  while seeds.pop(is_longer) is some(seed) {
    invariant grid.has_flights_below(listed.leftovers.size, listed.return_flights.size)
    invariant every group in groups { format.is_worthwhile(group) and format.is_countable(group) }
    invariant every outbound: Size {
      every fare: Fare {
        is_listed(listed.leftovers, outbound, fare)
          == (grid.has(outbound, fare) or is_grouped(groups, outbound, fare))
      }
    }

    current = seed_for(grid, seed.row)
    if current.size < 2 { continue }

    // A row that has lost offers since it was queued goes back in its new place.
    if current.size < seed.size {
      seeds.push(current, is_longer)
      continue
    }

    rows = grid.neighbors(seed.row)
    window.load(grid, rows)
    block = best_block(window, grid)
    group = to_group(block, window, grid)
    if writer.saves_bytes(group) {
      take_out(edit grid, block, window, proof_only(group))
      groups.push(group)
      seeds.push(seed_for(grid, seed.row), is_longer)
    } else {
      grid.retire(seed.row)
    }
  }

  leftovers = grid.leftovers(listed.outbound_flights.size)
  proof plan.flights_are_known(groups, leftovers, listed.return_flights.size)
  Plan { ..listed, groups, leftovers }
}

// Removes a block's offers, which are those of `group`.
fn take_out(edit grid: Grid, block: Block, window: Window, group: ProofOnly<Group>) {
  proved require is_cut_from(group, block, window, grid)

  claim grid.has_lines_of(old grid)
  claim every outbound: Size {
    every fare: Fare {
      (old grid).has(outbound, fare) == (grid.has(outbound, fare) or group.has(outbound, fare))
    }
  }

  columns = block.columns.map(column => window.columns[column.at])
  for done, row in block.rows {
    invariant grid.has_lines_of(old grid)
    invariant every at, each in grid.rows {
      every cell in each.cells { (old grid).rows[at].cells.has(cell) }
    }

    invariant every at, each in (old grid).rows {
      every cell in each.cells {
        grid.rows[at].cells.has(cell)
          or (columns.has(cell.column) and any i in 0..done { window.rows[block.rows[i].at] == at })
      }
    }

    grid.remove(window.rows[row.at], columns)
  }

  prove every outbound: Size {
    every fare: Fare {
      if grid.has(outbound, fare) { (old grid).has(outbound, fare) }
    }
  }

  prove every outbound: Size {
    every fare: Fare {
      if group.has(outbound, fare) { (old grid).has(outbound, fare) }
    }
  }
}

// Whether a group has the flights and prices that the grid has in a block.
spec fn is_cut_from(group: Group, block: Block, window: Window, grid: Grid) -> Bool {
  group.outbound.size == block.rows.size
    and group.inbound.size == block.columns.size
    and (every at, row in block.rows {
      row.at < window.rows.size
        and window.rows[row.at] < grid.rows.size
        and group.outbound[at].flight == grid.rows[window.rows[row.at]].flight
    })
    and (every at, column in block.columns {
      column.at < window.columns.size
        and window.columns[column.at] < grid.columns.size
        and group.inbound[at].flight == grid.columns[window.columns[column.at]].flight
    })
    and every row, row_line in block.rows {
      every column, column_line in block.columns {
        grid.has_cell(
          window.rows[row_line.at],
          window.columns[column_line.at],
          group.price(row, column),
        )
      }
    }
}

data Seed { row: Size, size: Size }

fn seed_for(grid: Grid, row: Size) -> Seed { Seed { row, size: grid.rows[row].cells.size } }

fn is_longer(a: Seed, b: Seed) -> Bool { a.size > b.size or (a.size == b.size and a.row < b.row) }

// Returns a block in the form that a group needs.
fn best_block(window: Window, grid: Grid) -> Block {
  exact = core.exact_block(window)
  grown = tidy(growth.grow(exact, window), window, grid)

  // An exact block's sums are real prices. Near 0 or the highest price, a corrected one may not be.
  if sums_are_prices(grown) { grown } else { tidy(exact, window, grid) }
}

// Puts the lines in order of flight, and moves money between the sides to make the lowest of the
// columns' parts 0.
fn tidy(take block: Block, window: Window, grid: Grid) -> Block {
  block.rows.sort_by_int(row => grid.rows[window.rows[row.at]].flight)
  block.columns.sort_by_int(column => column.at)
  lowest = block.columns.min_by(column => column.part)?.part else panic("a block has a column")
  for edit column in block.columns { column.part -= lowest }
  for edit row in block.rows { row.part += lowest }
  block
}

// Takes a tidy block.
fn sums_are_prices(block: Block) -> Bool {
  highest = block.columns.max_by(column => column.part)?.part else panic("a block has a column")
  block.rows.all(row => 0 <= row.part <= max_cents - highest)
}

// Corrects every price that differs from its sum, so a poor choice of parts can only cost bytes.
fn to_group(block: Block, window: Window, grid: Grid) -> Group {
  proved require window.is_copied_from(grid)

  claim is_cut_from(result, block, window, grid) and format.is_countable(result)

  var corrections = List<Correction>()
  for row, row_line in block.rows {
    invariant corrections_fit(corrections, row, block.columns.size)
    invariant are_corrected(corrections, block, window, row, 0)

    prices = window.row(row_line.at)
    for column, column_line in block.columns {
      invariant corrections_fit(corrections, row + 1, block.columns.size)
      invariant every fix in corrections { fix.is_before(row, column) }
      invariant are_corrected(corrections, block, window, row, column)

      cents = prices[column_line.at]
      if cents != row_line.part + column_line.part {
        corrections.push(Correction { row, column, cents })
      }
    }
  }

  outbound = block.rows.map(row => {
    Fare { flight: grid.rows[window.rows[row.at]].flight, cents: row.part }
  })

  inbound = block.columns.map(column => {
    Fare { flight: grid.columns[window.columns[column.at]].flight, cents: column.part }
  })

  group = proposal.checked_group(outbound, inbound, corrections)
  prove every row, row_line in block.rows {
    every column, column_line in block.columns {
      group.price(row, column) == window.price_at(row_line.at, column_line.at)
    }
  }

  group
}

// Whether the corrections are real prices, and every odd price before some pairing has one.
spec fn are_corrected(
  corrections: [Correction],
  block: Block,
  window: Window,
  row: Int,
  column: Int,
) -> Bool {
  (every fix in corrections {
    fix.row < block.rows.size
      and fix.column < block.columns.size
      and fix.cents == window.price_at(block.rows[fix.row].at, block.columns[fix.column].at)
  })
    and every i, row_line in block.rows {
      every j, column_line in block.columns {
        if i < row or (i == row and j < column) {
          window.price_at(row_line.at, column_line.at) == row_line.part + column_line.part
            or any fix in corrections { fix.row == i and fix.column == j }
        }
      }
    }
}
