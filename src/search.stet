// Greedily moves a draft's offers into groups.
//
// The row with the most offers left is the next seed. If the best block around it saves bytes, that
// becomes a group. Otherwise the row is retired, and its remaining offers are leftovers.

import ./core
import ./draft { Draft }
import ./format
import ./grid { Grid }
import ./growth
import ./plan {
  Correction, Fare, Group, Offer, corrections_fit, is_by_flight, is_grouped, is_listed,
  listed_count, max_cents, pairing_count,
}
import ./window { Block, Line, Window, few_lines, parts_are_within }
import ./writer

// Takes a draft from `share_flights`.
pub fn factorize(take listed: Draft) -> Draft {
  require listed.groups.is_empty()
  proved require listed.is_valid()
  proved require every fares in listed.leftovers { is_by_flight(fares) }

  claim every group in result.groups { format.is_worthwhile(group) }
  claim result.is_valid()

  claim never panics
  claim terminates

  // It only moves offers.
  claim result.name == (old listed).name
    and result.outbound_flights == (old listed).outbound_flights
  claim every offer: Offer { result.has(offer) == (old listed).has(offer) }
  claim result.stored_count() == (old listed).stored_count()

  var grid = Grid(listed.leftovers, listed.return_flights.size)
  var window = Window(grid), groups = List<Group>()
  var seeds = Heap.of(List.filled_by(grid.rows.size, row => seed_for(grid, row)), is_longer)
  while seeds.pop(is_longer) is some(seed) {
    decreases (grid.offers_left(), seeds.items().sum(queued => queued.size + 1))
    invariant window.is_made_for(grid)
      and every queued in seeds.items() { queued.row < grid.rows.size }
    invariant groups.sum(pairing_count) + grid.offers_left() == listed_count(listed.leftovers)
    invariant grid.has_flights_below(listed.leftovers.size, listed.return_flights.size)
    invariant every outbound: Size {
      every fare: Fare {
        is_listed(listed.leftovers, outbound, fare)
          == (grid.has(outbound, fare) or is_grouped(groups, outbound, fare))
      }
    }

    current = seed_for(grid, seed.row)
    if current.size < 2 { continue }

    // A row that has lost offers since it was queued goes back in its new place.
    if current.size < seed.size {
      seeds.push(current, is_longer)
      continue
    }

    rows = grid.neighbors(seed.row)
    window.load(grid, rows)
    block = best_block(window, grid)
    group = to_group(block, window, grid)
    if writer.saves_bytes(group) {
      take_out(edit grid, block, window, proof_only(group))
      groups.push(group)
      seeds.push(seed_for(grid, seed.row), is_longer)
    } else {
      grid.retire(seed.row)
    }
  }

  leftovers = grid.leftovers(listed.outbound_flights.size)
  proof plan.flights_are_known(groups, leftovers, listed.return_flights.size)
  Draft { ..listed, groups, leftovers }
}

// Removes a block's offers, which are those of `group`.
fn take_out(edit grid: Grid, block: Block, window: Window, group: ProofOnly<Group>) {
  proved require is_cut_from(group, block, window, grid)
  proved require window.has_block(block)
    and window.is_around_seed(grid)
    and is_in_order(block, window, grid)

  claim never panics
  claim terminates
  claim grid.has_lines_of(old grid) and grid.offers_left() < (old grid).offers_left()
  claim grid.offers_left() == (old grid).offers_left() - pairing_count(group)
  claim every outbound: Size {
    every fare: Fare {
      (old grid).has(outbound, fare) == (grid.has(outbound, fare) or group.has(outbound, fare))
    }
  }

  columns = block.columns.map(column => window.columns[column.at])
  for done, row in block.rows {
    invariant grid.offers_left() == (old grid).offers_left() - done * columns.size
    invariant every later in done..block.rows.size {
      grid.rows[window.rows[block.rows[later].at]]
        == (old grid).rows[window.rows[block.rows[later].at]]
    }

    invariant every at, each in (old grid).rows {
      every cell in each.cells {
        grid.rows[at].cells.has(cell)
          or (columns.has(cell.column) and any i in 0..done { window.rows[block.rows[i].at] == at })
      }
    }

    prove every at, column in columns {
      (old grid).has_cell(window.rows[row.at], column, group.price(done, at))
    }

    grid.remove(window.rows[row.at], columns)
  }

  prove every outbound: Size {
    every fare: Fare {
      if grid.has(outbound, fare) { (old grid).has(outbound, fare) }
    }
  }

  prove every outbound: Size {
    every fare: Fare {
      if group.has(outbound, fare) { (old grid).has(outbound, fare) }
    }
  }
}

// Whether a group has the flights and prices that the grid has in a block.
spec fn is_cut_from(group: Group, block: Block, window: Window, grid: Grid) -> Bool {
  group.outbound.size == block.rows.size
    and group.inbound.size == block.columns.size
    and (every at, row in block.rows {
      row.at < window.rows.size
        and window.rows[row.at] < grid.rows.size
        and group.outbound[at].flight == grid.rows[window.rows[row.at]].flight
    })
    and (every at, column in block.columns {
      column.at < window.columns.size
        and window.columns[column.at] < grid.columns.size
        and group.inbound[at].flight == grid.columns[window.columns[column.at]].flight
    })
    and every row, row_line in block.rows {
      every column, column_line in block.columns {
        grid.has_cell(
          window.rows[row_line.at],
          window.columns[column_line.at],
          group.price(row, column),
        )
      }
    }
}

data Seed { row: Size, size: Size }

fn seed_for(grid: Grid, row: Size) -> Seed { Seed { row, size: grid.rows[row].cells.size } }

fn is_longer(a: Seed, b: Seed) -> Bool { a.size > b.size or (a.size == b.size and a.row < b.row) }

// Returns a block in the form that a group needs.
fn best_block(window: Window, grid: Grid) -> Block {
  proved require window.has_seed() and window.is_copied_from(grid) and window.is_around_seed(grid)

  claim window.has_block(result)
    and is_in_order(result, window, grid)
    and has_prices_as_parts(result)
  claim never panics
  claim terminates

  exact = core.exact_block(window)
  grown = tidy(growth.grow(exact, window), window, grid)

  // An exact block's sums are real prices. Near 0 or the highest price, a corrected one may not be.
  if sums_are_prices(grown) { grown } else { tidy(exact, window, grid) }
}

spec fn is_in_order(block: Block, window: Window, grid: Grid) -> Bool {
  (every j in 0..block.rows.size {
    every i in 0..j {
      flight_of(block.rows[i].at, window, grid) < flight_of(block.rows[j].at, window, grid)
    }
  })
    and every j in 0..block.columns.size {
      every i in 0..j { block.columns[i].at < block.columns[j].at }
    }
}

spec fn flight_of(row: Int, window: Window, grid: Grid) -> Int {
  grid.rows.get(window.rows.get(row) else -1)?.flight else -1
}

spec fn has_prices_as_parts(block: Block) -> Bool {
  every row in block.rows {
    every column in block.columns {
      row.part >= 0 and column.part >= 0 and row.part + column.part <= max_cents
    }
  }
}

spec fn starts_at_zero(columns: [Line]) -> Bool {
  (every column in columns { column.part >= 0 }) and any column in columns { column.part == 0 }
}

// Puts the lines in order of flight, and moves money between the sides to make the lowest of the
// columns' parts 0.
fn tidy(take block: Block, window: Window, grid: Grid) -> Block {
  proved require window.has_block(block)
    and window.is_copied_from(grid)
    and window.is_around_seed(grid)
  proved require parts_are_within(block.rows, 3) and parts_are_within(block.columns, 3)

  claim window.has_block(result)
    and is_in_order(result, window, grid)
    and starts_at_zero(result.columns)
  claim parts_are_within(result.columns, 6)
  claim if window.adds_up(old block) { has_prices_as_parts(result) }
  claim never panics
  claim terminates

  block.rows.sort_by_int(row => grid.rows[window.rows[row.at]].flight)
  block.columns.sort_by_int(column => column.at)
  prove window.has_block(block)

  lowest = block.columns.min_by(column => column.part)?.part else panic("a block has a column")
  shift(edit block.columns, -lowest)
  shift(edit block.rows, lowest)
  block
}

inline fn shift(edit lines: [Line], amount: Int) {
  proved require parts_are_within(lines, 3) and -3 * max_cents <= amount <= 3 * max_cents

  claim every at, line in lines {
    line.at == (old lines)[at].at and line.part == (old lines)[at].part + amount
  }

  claim never panics
  claim terminates

  for edit line in lines { line.part += amount }
}

// Takes a tidy block.
fn sums_are_prices(block: Block) -> Bool {
  proved require starts_at_zero(block.columns)

  claim if result { has_prices_as_parts(block) }
  claim never panics
  claim terminates

  highest = block.columns.max_by(column => column.part)?.part else panic("a block has a column")
  block.rows.all(row => 0 <= row.part <= max_cents - highest)
}

// Corrects every price that differs from its sum, so a poor choice of parts can only cost bytes.
fn to_group(block: Block, window: Window, grid: Grid) -> Group {
  proved require window.is_copied_from(grid) and window.is_around_seed(grid)
  proved require window.has_block(block)
    and is_in_order(block, window, grid)
    and has_prices_as_parts(block)

  claim never panics
  claim terminates
  claim is_cut_from(result, block, window, grid) and format.is_countable(result)

  var corrections = List<Correction>()
  for row, row_line in block.rows {
    invariant corrections_fit(corrections, row, block.columns.size)
    invariant are_corrected(corrections, block, window, row, 0)

    prices = window.row(row_line.at)
    for column, column_line in block.columns {
      invariant corrections_fit(corrections, row + 1, block.columns.size)
      invariant every fix in corrections { fix.is_before(row, column) }
      invariant are_corrected(corrections, block, window, row, column)

      cents = prices[column_line.at]
      if cents != row_line.part + column_line.part {
        corrections.push(Correction { row, column, cents })
      }
    }
  }

  proof few_lines(block.rows, window.rows.size)
  proof few_lines(block.columns, window.columns.size)
  outbound = block.rows.map(row => {
    Fare { flight: grid.rows[window.rows[row.at]].flight, cents: row.part }
  })

  inbound = block.columns.map(column => {
    Fare { flight: grid.columns[window.columns[column.at]].flight, cents: column.part }
  })

  group = Group(outbound, inbound, corrections)
  prove every row, row_line in block.rows {
    every column, column_line in block.columns {
      group.price(row, column) == window.price_at(row_line.at, column_line.at)
    }
  }

  group
}

// Whether the corrections are real prices, and every odd price before some pairing has one.
spec fn are_corrected(
  corrections: [Correction],
  block: Block,
  window: Window,
  row: Int,
  column: Int,
) -> Bool {
  (every fix in corrections {
    fix.row < block.rows.size
      and fix.column < block.columns.size
      and fix.cents == window.price_at(block.rows[fix.row].at, block.columns[fix.column].at)
  })
    and every i, row_line in block.rows {
      every j, column_line in block.columns {
        if i < row or (i == row and j < column) {
          window.price_at(row_line.at, column_line.at) == row_line.part + column_line.part
            or any fix in corrections { fix.row == i and fix.column == j }
        }
      }
    }
}
