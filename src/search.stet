// Greedily moves a plan's offers into groups.
//
// The row with the most offers left is the next seed. If the best block around it saves bytes, that
// becomes a group. Otherwise the row is retired, and its remaining offers are leftovers.

import ./core
import ./format
import ./grid { Grid }
import ./growth
import ./plan { Correction, Fare, Group, Plan, corrections_fit, max_cents }
import ./proposal
import ./window { Block, Window }
import ./writer

// Takes a plan from `share_flights`.
pub fn factorize(take listed: Plan) -> Plan {
  require listed.groups.is_empty()

  claim every group in result.groups { format.is_worthwhile(group) }

  var grid = Grid(listed.leftovers, listed.return_flights.size)
  var window = Window(grid), groups = List<Group>()
  var seeds = Heap.of(List.filled_by(grid.rows.size, row => seed_for(grid, row)), is_longer)
  while seeds.pop(is_longer) is some(seed) {
    current = seed_for(grid, seed.row)
    if current.size < 2 { continue }

    // A row that has lost offers since it was queued goes back in its new place.
    if current.size < seed.size {
      seeds.push(current, is_longer)
      continue
    }

    rows = grid.neighbors(seed.row)
    window.load(grid, rows)
    block = best_block(window, grid)
    group = to_group(block, window, grid)
    if writer.saves_bytes(group) {
      columns = block.columns.map(column => window.columns[column.at])
      for row in block.rows { grid.remove(window.rows[row.at], columns) }
      groups.push(group)
      seeds.push(seed_for(grid, seed.row), is_longer)
    } else {
      grid.retire(seed.row)
    }
  }

  leftovers = grid.leftovers(listed.outbound_flights.size)
  Plan { ..listed, groups, leftovers }
}

data Seed { row: Size, size: Size }

fn seed_for(grid: Grid, row: Size) -> Seed { Seed { row, size: grid.rows[row].cells.size } }

fn is_longer(a: Seed, b: Seed) -> Bool { a.size > b.size or (a.size == b.size and a.row < b.row) }

// Returns a block in the form that a group needs.
fn best_block(window: Window, grid: Grid) -> Block {
  exact = core.exact_block(window)
  grown = tidy(growth.grow(exact, window), window, grid)

  // An exact block's sums are real prices. Near 0 or the highest price, a corrected one may not be.
  if sums_are_prices(grown) { grown } else { tidy(exact, window, grid) }
}

// Puts the lines in order of flight, and moves money between the sides to make the lowest of the
// columns' parts 0.
fn tidy(take block: Block, window: Window, grid: Grid) -> Block {
  block.rows.sort_by_int(row => grid.rows[window.rows[row.at]].flight)
  block.columns.sort_by_int(column => column.at)
  lowest = block.columns.min_by(column => column.part)?.part else panic("a block has a column")
  for edit column in block.columns { column.part -= lowest }
  for edit row in block.rows { row.part += lowest }
  block
}

// Takes a tidy block.
fn sums_are_prices(block: Block) -> Bool {
  highest = block.columns.max_by(column => column.part)?.part else panic("a block has a column")
  block.rows.all(row => 0 <= row.part <= max_cents - highest)
}

// Corrects every price that differs from its sum, so a poor choice of parts can only cost bytes.
fn to_group(block: Block, window: Window, grid: Grid) -> Group {
  var corrections = List<Correction>()
  for row, row_line in block.rows {
    invariant corrections_fit(corrections, row, block.columns.size)

    prices = window.row(row_line.at)
    for column, column_line in block.columns {
      invariant corrections_fit(corrections, row + 1, block.columns.size)
      invariant every fix in corrections { fix.is_before(row, column) }

      cents = prices[column_line.at]
      if cents != row_line.part + column_line.part {
        corrections.push(Correction { row, column, cents })
      }
    }
  }

  outbound = block.rows.map(row => {
    Fare { flight: grid.rows[window.rows[row.at]].flight, cents: row.part }
  })

  inbound = block.columns.map(column => {
    Fare { flight: grid.columns[window.columns[column.at]].flight, cents: column.part }
  })

  proposal.checked_group(outbound, inbound, corrections)
}
