// A dense copy of the part of the grid around one row, the seed. It has the seed's columns, and the
// seed's neighbors as its rows, with the seed first.

import ./grid { Grid, max_columns, max_rows }
import ./plan { max_cents }

// The price of a pairing that isn't on offer, or is already in a group.
pub const absent = -1

pub type Window {
  // Where each row and column is in the grid.
  pub readonly rows: List<Size> = [],
  pub readonly columns: List<Size> = [],

  // Row by row.
  prices: List<Int> = [],

  // Scratch space with an entry for each of the grid's columns, which is all none between calls.
  positions: List<u16?>,
}
  claim @prices.size == @rows.size * @columns.size
  claim every position in @positions { position is none }
  claim @rows.size <= max_rows and @columns.size <= max_columns
  claim every price in @prices { absent <= price <= max_cents }

pub spec fn Window.is_made_for(self, grid: Grid) -> Bool { @positions.size == grid.columns.size }

// Whether the rows and columns are the grid's, in the seed's order.
pub spec fn Window.is_around_seed(self, grid: Grid) -> Bool {
  grid.are_rows(@rows)
    and @columns.size == grid.rows[@rows[0]].cells.size
    and every at, column in @columns { column == grid.rows[@rows[0]].cells[at].column }
}

// Whether there's a seed, with a price in every column.
pub spec fn Window.has_seed(self) -> Bool {
  @rows.size > 0
    and @columns.size > 0
    and every column in 0..@columns.size { @price_at(0, column) != absent }
}

// Whether a block's lines are distinct lines of the window, and none of its prices is absent.
pub spec fn Window.has_block(self, block: Block) -> Bool {
  are_lines(block.rows, @rows.size)
    and are_lines(block.columns, @columns.size)
    and every row in block.rows {
      every column in block.columns { @price_at(row.at, column.at) != absent }
    }
}

// Whether each of a block's prices is the sum of its parts.
pub spec fn Window.adds_up(self, block: Block) -> Bool {
  every row in block.rows {
    every column in block.columns { @price_at(row.at, column.at) == row.part + column.part }
  }
}

pub spec fn are_lines(lines: [Line], count: Int) -> Bool {
  lines.size > 0 and every j in 0..lines.size {
    lines[j].at < count and every i in 0..j { lines[i].at != lines[j].at }
  }
}

// Whether no part is further from 0 than some multiple of the highest price. That keeps their sums
// from overflowing.
pub spec fn parts_are_within(lines: [Line], multiple: Int) -> Bool {
  every line in lines { -multiple * max_cents <= line.part <= multiple * max_cents }
}

pub proof fn few_lines(lines: [Line], count: Int) {
  require are_lines(lines, count)

  claim lines.size <= count

  pigeonhole_in_range(lines, line => Int(line.at), 0, count)
}

// Whether each price is absent, or is what the grid has in that row and column.
pub spec fn Window.is_copied_from(self, grid: Grid) -> Bool {
  every row in 0..@rows.size {
    every column in 0..@columns.size {
      @price_at(row, column) == absent
        or grid.has_cell(@rows[row], @columns[column], @price_at(row, column))
    }
  }
}

pub spec fn Window.price_at(self, row: Int, column: Int) -> Int {
  claim absent <= result <= max_cents

  cell_at(@prices, @columns.size, row, column)
}

spec fn cell_at(prices: [Int], width: Int, row: Int, column: Int) -> Int {
  prices.get(row * width + column) else absent
}

// A row or a column of a window, and its share of a price. A share may be negative.
pub data Line { at: Size, part: Int }

// A rectangle of a window in which no price is absent. It's a draft of a group.
pub data Block { rows: List<Line>, columns: List<Line> }

pub fn Window.new(grid: Grid) -> Window {
  claim result.is_made_for(grid)

  Window { positions: List.filled(grid.columns.size, none) }
}

pub fn Window.load(edit self, grid: Grid, take rows: List<Size>) {
  proved require @is_made_for(grid) and grid.are_rows(rows) and grid.rows[rows[0]].cells.size > 0

  claim @is_copied_from(grid) and @is_around_seed(grid) and @has_seed() and @is_made_for(grid)
  claim never panics
  claim terminates

  @columns = grid.rows[rows[0]].cells.map(cell => cell.column)
  for at, column in @columns {
    invariant point_to(@positions, @columns)
    invariant every i in 0..at { @positions[@columns[i]] == u16(i) }

    @positions[column] = u16(at)
  }

  width = @columns.size
  @prices.clear()
  @prices.grow_by(rows.size * width, absent)
  for at, row in rows {
    invariant at == 0 or every column in 0..width { @prices[column] != absent }

    // The rows so far have only the grid's prices, and the rest have none.
    invariant @prices.size == rows.size * width
    invariant every i in at * width..@prices.size { @prices[i] == absent }
    invariant every done in 0..at {
      every column in 0..width {
        cell_at(@prices, width, done, column) == absent
          or grid.has_cell(rows[done], @columns[column], cell_at(@prices, width, done, column))
      }
    }

    // The earlier rows end before this one begins.
    prove every done in 0..at { (done + 1) * width <= at * width }
    edit prices = @prices[at * width..(at + 1) * width]
    for done, cell in grid.rows[row].cells {
      invariant at > 0 or every column in 0..done { prices[column] != absent }

      // This row has only the grid's prices too.
      invariant every column in 0..width {
        prices[column] == absent or grid.has_cell(row, @columns[column], prices[column])
      }

      if @positions[cell.column] is some(position) { prices[position] = cell.cents }
    }
  }

  for column in @columns { @positions[column] = none }

  @rows = rows
}

spec fn point_to(positions: [u16?], columns: [Size]) -> Bool {
  every column, position in positions {
    if position is some(at) { at < columns.size and columns[at] == column }
  }
}

pub fn Window.row(self, at: Size) -> [Int] {
  proved require at < @rows.size

  claim never panics
  claim terminates
  claim result.size == @columns.size
  claim every column, price in result { price == @price_at(at, column) }

  @prices[at * @columns.size..(at + 1) * @columns.size]
}

pub fn Window.price(self, row: Size, column: Size) -> Int {
  proved require row < @rows.size and column < @columns.size

  claim result == @price_at(row, column)
  claim never panics

  @prices[row * @columns.size + column]
}

// Returns the most common of some values, or a guess if none stands out. Each value is hashed to
// one of a few majority votes (Boyer and Moore's), so it only has to beat those that share its
// vote.
pub fn commonest(values: [Int]) -> Int {
  claim result == 0 or values.has(result)
  claim never panics
  claim terminates

  var leaders = [0; 16], leads = [0; 16]
  for done, value in values {
    invariant every k in 0..16 {
      0 <= leads[k] <= done and (leaders[k] == 0 or values.has(leaders[k]))
    }

    vote = vote_for(value)

    // The value takes over a vote that's tied. A branch here would be mispredicted half the time.
    is_tied = -Int(leads[vote] == 0)
    leader = (value & is_tied) | (leaders[vote] & ~is_tied)
    leaders[vote] = leader
    leads[vote] += 2 * Int(leader == value) - 1
  }

  var best = 0
  for vote in 1..16 {
    if leads[vote] > leads[best] { best = vote }
  }

  leaders[best]
}

pub inline fn vote_for(value: Int) -> Int { Int((u64.wrap(value) *% 0x9e37_79b9_7f4a_7c15) >> 60) }
