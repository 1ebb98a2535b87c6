// The offers that are in no group yet, as a sparse table of outbound flights against returns.
//
// A cell has one price. So a flight has one row or column for its pairings' cheapest fares, another
// for their second cheapest, and so on. Those layers share no cells, and so no groups.

import ./plan { Cents, Fare, flights_are_below, is_by_flight, is_listed, listed_count }

// These bound the work of finding one group. Offers that would fill a larger group are split among
// several, which costs a few hundredths of a byte for each.
pub const max_rows = 256
pub const max_columns = 1024

// A row that has much in common with another is almost sure to be in one of this many columns.
pub const sampled_columns = 8

pub data Cell { column: Size, cents: Cents }

// The cells are in ascending order of column, and so of return flight.
pub data Row { flight: Size, cells: List<Cell>, is_retired: Bool = false }

// `rows` may still have some that have left the column. They're dropped when they're next seen.
pub data Column { flight: Size, rows: List<Size> = [] }

pub type Grid {
  pub readonly rows: List<Row>,
  pub readonly columns: List<Column>,

  // Scratch space with an entry for each row, which is all false between calls.
  is_listed: List<Bool>,
}
  claim every row in @rows { row.fits(@columns) }
  claim are_apart(@rows) and list_rows_below(@columns, @rows.size)
  claim @is_listed.size == @rows.size and every flag in @is_listed { not flag }

// A row has at most one price for each return, and they're in order.
pub spec fn Row.fits(self, columns: [Column]) -> Bool {
  @cells.size <= max_columns
    and are_in_order(@cells)
    and (every cell in @cells { cell.column < columns.size })
    and every j in 0..@cells.size {
      every i in 0..j {
        columns[@cells[i].column].flight < columns[@cells[j].column].flight
      }
    }
}

pub spec fn are_in_order(cells: [Cell]) -> Bool {
  every j in 0..cells.size {
    every i in 0..j { cells[i].column < cells[j].column }
  }
}

// One flight's rows share no column, so a group can have only one of them.
pub spec fn are_apart(rows: [Row]) -> Bool {
  every j in 0..rows.size {
    every i in 0..j {
      if rows[i].flight == rows[j].flight {
        every a in rows[i].cells {
          every b in rows[j].cells { a.column != b.column }
        }
      }
    }
  }
}

spec fn list_rows_below(columns: [Column], count: Int) -> Bool {
  every column in columns {
    every row in column.rows { row < count }
  }
}

spec fn are_by_flight(columns: [Column]) -> Bool {
  every j in 0..columns.size {
    every i in 0..j { columns[i].flight <= columns[j].flight }
  }
}

// Each group lowers this.
pub spec fn Grid.offers_left(self) -> Int {
  claim result >= 0

  cell_count(@rows)
}

spec fn cell_count(rows: [Row]) -> Int { rows.sum(row => row.cells.size) }

pub spec fn Row.has_column(self, column: Int) -> Bool {
  any cell in @cells { cell.column == column }
}

// Whether an offer is in the grid.
pub spec fn Grid.has(self, outbound: Int, fare: Fare) -> Bool {
  rows_have(@rows, @columns, outbound, fare)
}

pub spec fn rows_have(rows: [Row], columns: [Column], outbound: Int, fare: Fare) -> Bool {
  any row in rows {
    row.flight == outbound and any cell in row.cells { cell.is_for(fare, columns) }
  }
}

pub spec fn Cell.is_for(self, fare: Fare, columns: [Column]) -> Bool {
  @column < columns.size and columns[@column].flight == fare.flight and @cents == fare.cents
}

pub spec fn Grid.has_cell(self, row: Int, column: Int, cents: Int) -> Bool {
  0 <= row < @rows.size
    and any cell in @rows[row].cells { cell.column == column and cell.cents == cents }
}

pub spec fn Grid.has_flights_below(self, outbound_count: Int, return_count: Int) -> Bool {
  (every row in @rows { row.flight < outbound_count })
    and every column in @columns { column.flight < return_count }
}

// Whether two grids' rows and columns are for the same flights.
pub spec fn Grid.has_lines_of(self, other: Grid) -> Bool {
  @rows.size == other.rows.size
    and @columns.size == other.columns.size
    and (every at, row in @rows { row.flight == other.rows[at].flight })
    and every at, column in @columns { column.flight == other.columns[at].flight }
}

// Takes each outbound flight's offers, which are in ascending order of return and then of price.
pub fn Grid.new(offers: [List<Fare>], return_count: Size) -> Grid {
  proved require every fares in offers {
    is_by_flight(fares) and flights_are_below(fares, return_count)
  }

  claim never panics
  claim terminates
  claim result.has_flights_below(offers.size, return_count)
  claim result.offers_left() == listed_count(offers)
  claim every outbound: Size {
    every fare: Fare {
      result.has(outbound, fare) == is_listed(offers, outbound, fare)
    }
  }

  layer_counts = count_layers(offers, return_count)
  var columns = List<Column>(), first_columns = List<Size>()
  for flight, count in layer_counts {
    invariant first_columns.size == flight and every column in columns { column.flight < flight }
    invariant are_laid_out(columns, first_columns, layer_counts)

    first_columns.push(columns.size)
    columns.grow_by(count, Column { flight })
  }

  var rows = List<Row>()
  for flight, fares in offers {
    invariant are_laid_out(columns, first_columns, layer_counts)

    add_rows(flight, fares, first_columns, edit rows, edit columns)
  }

  Grid { is_listed: List.filled(rows.size, false), rows, columns }
}

// Returns the most prices that any pairing with each return has.
fn count_layers(offers: [List<Fare>], return_count: Size) -> List<Size> {
  proved require every fares in offers { flights_are_below(fares, return_count) }

  claim never panics
  claim terminates
  claim result.size == return_count
  claim every fares in offers { has_layers(fares, fares.size, result) }

  var counts: List<Size> = List.filled(return_count, 0)
  for done, fares in offers {
    var layer: Size = 0
    for at, fare in fares {
      invariant every earlier in offers[..done] { has_layers(earlier, earlier.size, counts) }
      invariant layer == layer_of(fares, at - 1) and has_layers(fares, at, counts)

      layer = next_layer(fares, at, layer)
      counts[fare.flight] = max(counts[fare.flight], layer + 1)
    }
  }

  counts
}

// Adds an outbound flight's rows, and lists them in their columns.
inline fn add_rows(
  flight: Size,
  fares: [Fare],
  first_columns: [Size],
  edit rows: List<Row>,
  edit columns: [Column],
) {
  proved require is_by_flight(fares)
  proved require every at in 0..fares.size { has_column(columns, first_columns, fares, at) }
  proved require every row in rows { row.fits(columns) and row.flight < flight }
  proved require are_by_flight(columns) and list_rows_below(columns, rows.size) and are_apart(rows)

  claim never panics
  claim terminates
  claim list_rows_below(columns, rows.size) and are_apart(rows)
  claim cell_count(rows) == cell_count(old rows) + fares.size
  claim every at, column in columns { column.flight == (old columns)[at].flight }
  claim every row in rows { row.fits(old columns) and row.flight <= flight }
  claim every outbound: Size {
    every fare: Fare {
      rows_have(rows, old columns, outbound, fare)
        == (rows_have(old rows, old columns, outbound, fare)
          or (outbound == flight and fares.has(fare)))
    }
  }

  // The row that's being filled in each layer. A row that's full is continued in a new one.
  var open_rows = List<Size>(), layer: Size = 0
  for at, fare in fares {
    invariant layer == layer_of(fares, at - 1) and (at == 0 or layer < open_rows.size)
    invariant every row in rows { row.fits(old columns) and row.flight <= flight }
    invariant every row in rows {
      if row.flight == flight {
        at > 0
          and every cell in row.cells { cell.column <= column_of(first_columns, fares, at - 1) }
      }
    }

    invariant every row in open_rows { row < rows.size and rows[row].flight == flight }
    invariant every j in 0..open_rows.size {
      every i in 0..j { open_rows[i] != open_rows[j] }
    }

    // An open row has no later return than the last fare's, and only the layers so far have that.
    invariant at > 0 or open_rows.is_empty()
    invariant every open, row in open_rows {
      every cell in rows[row].cells {
        (old columns)[cell.column].flight + Int(open > layer) <= fares[at - 1].flight
      }
    }

    layer = next_layer(fares, at, layer)
    if layer == open_rows.size or rows[open_rows[layer]].cells.size == max_columns {
      open_rows.grow_to(layer + 1, 0)
      open_rows[layer] = rows.size
      rows.push(Row { flight, cells: [] })
    }

    column = first_columns[fare.flight] + layer
    prove has_column(old columns, first_columns, fares, at)
    prove at == 0
      or (has_column(old columns, first_columns, fares, at - 1)
        and column_of(first_columns, fares, at - 1) < column)
    prove every cell in rows[open_rows[layer]].cells {
      cell.column < column and (old columns)[cell.column].flight < fare.flight
    }

    add_cell(
      edit rows,
      open_rows[layer],
      Cell { column, cents: fare.cents },
      proof_only(old columns),
    )
    columns[column].rows.push(open_rows[layer])
  }
}

inline fn add_cell(edit rows: [Row], row: Size, cell: Cell, columns: ProofOnly<List<Column>>) {
  require row < rows.size

  claim rows[row].cells == (old rows)[row].cells + [cell]
  claim every at, each in rows {
    each.flight == (old rows)[at].flight and (at == row or each == (old rows)[at])
  }

  claim every outbound: Size {
    every fare: Fare {
      rows_have(rows, columns, outbound, fare)
        == (rows_have(old rows, columns, outbound, fare)
          or (outbound == rows[row].flight and cell.is_for(fare, columns)))
    }
  }

  rows[row].cells.push(cell)
}

// The number of cheaper fares for the same pairing.
spec fn layer_of(fares: [Fare], at: Int) -> Int {
  decreases at

  claim 0 <= result <= max(at, 0)

  if 0 < at < fares.size and fares[at - 1].flight == fares[at].flight {
    layer_of(fares, at - 1) + 1
  } else {
    0
  }
}

// Takes the layer of the fare before.
inline fn next_layer(fares: [Fare], at: Size, layer: Size) -> Size {
  if at > 0 and fares[at - 1].flight == fares[at].flight { layer + 1 } else { 0 }
}

spec fn has_layers(fares: [Fare], done: Int, counts: [Size]) -> Bool {
  every at in 0..min(done, fares.size) {
    fares[at].flight < counts.size and layer_of(fares, at) < counts[fares[at].flight]
  }
}

// Whether each return has a run of columns, with one for each of its layers.
spec fn are_laid_out(columns: [Column], first_columns: [Size], counts: [Size]) -> Bool {
  first_columns.size <= counts.size and every flight, first in first_columns {
    first + counts[flight] <= columns.size
      and every at in first..first + counts[flight] { columns[at].flight == flight }
  }
}

spec fn column_of(first_columns: [Size], fares: [Fare], at: Int) -> Int {
  fare = fares.get(at) else return -1
  first = first_columns.get(fare.flight) else return -1
  first + layer_of(fares, at)
}

spec fn has_column(columns: [Column], first_columns: [Size], fares: [Fare], at: Int) -> Bool {
  column = column_of(first_columns, fares, at)
  0 <= column < columns.size and columns[column].flight == fares[at].flight
}

// Returns the seed, and then up to `max_rows` in all of the rows that share a column with it.
pub fn Grid.neighbors(edit self, seed: Size) -> List<Size> {
  proved require seed < @rows.size

  claim @has_lines_of(old self) and @rows == old @rows
  claim @are_rows(result) and result[0] == seed
  claim never panics
  claim terminates

  // The shortest columns go first, so that a return that everyone has can't crowd out the rest.
  size = @rows[seed].cells.size
  count = min(size, sampled_columns)
  var sample = List.filled_by(count, i => @rows[seed].cells[i * size / count].column)
  sample.sort_by(column => @columns[column].rows.size)

  var found: List<Size> = [seed]
  @is_listed[seed] = true
  for column in sample {
    invariant are_rows_below(found, @rows.size)
      and found[0] == seed
      and are_flagged(@is_listed, found)

    edit members = @columns[column].rows
    var at = 0
    while at < members.size and found.size < max_rows {
      decreases members.size - at
      invariant every row in members { row < @rows.size }
      invariant are_rows_below(found, @rows.size)
        and found[0] == seed
        and are_flagged(@is_listed, found)

      row = members[at]
      if @is_listed[row] {
        at += 1
      } else if @rows[row].is_available_in(column) {
        @is_listed[row] = true
        found.push(row)
        at += 1
      } else {
        _ = members.swap_remove(at)
      }
    }
  }

  for done, row in found {
    invariant are_flagged(@is_listed, found[done..])

    @is_listed[row] = false
  }

  found
}

// Whether these could be a window's rows.
pub spec fn Grid.are_rows(self, rows: [Size]) -> Bool { are_rows_below(rows, @rows.size) }

pub spec fn are_rows_below(rows: [Size], count: Int) -> Bool {
  0 < rows.size <= max_rows and every j in 0..rows.size {
    rows[j] < count and every i in 0..j { rows[i] != rows[j] }
  }
}

spec fn are_flagged(flags: [Bool], rows: [Size]) -> Bool {
  every row, flag in flags { flag == rows.has(row) }
}

fn Row.is_available_in(self, column: Size) -> Bool {
  not @is_retired
    and @cells.get(@cells.partition_point(cell => cell.column < column))?.column == column
}

// Removes a row's cells in the given columns, which are in ascending order.
pub fn Grid.remove(edit self, row: Size, columns: [Size]) {
  require row < @rows.size
  proved require are_ascending(columns)
    and every column in columns { @rows[row].has_column(column) }

  claim never panics
  claim terminates
  claim @offers_left() == (old self).offers_left() - columns.size
  claim @has_lines_of(old self)
  claim every at, other in @rows { at == row or other == (old @rows)[at] }
  claim every cell in @rows[row].cells { (old @rows)[row].cells.has(cell) }
  claim every cell in (old @rows)[row].cells {
    @rows[row].cells.has(cell) or columns.has(cell.column)
  }

  remove_cells(edit @rows[row].cells, columns)
}

pub spec fn are_ascending(columns: [Size]) -> Bool {
  every j in 0..columns.size {
    every i in 0..j { columns[i] < columns[j] }
  }
}

inline fn remove_cells(edit cells: List<Cell>, columns: [Size]) {
  proved require are_in_order(cells) and are_ascending(columns)
  proved require every column in columns {
    any cell in cells { cell.column == column }
  }

  claim never panics
  claim terminates
  claim are_in_order(cells) and cells.size == old cells.size - columns.size
  claim every cell in cells { (old cells).has(cell) }
  claim every cell in old cells { cells.has(cell) or columns.has(cell.column) }

  var removed = 0
  for i in 0..cells.size {
    invariant are_in_order(cells[..i - removed]) and removed <= columns.size
    invariant every later in removed..columns.size {
      any j in i..cells.size { (old cells)[j].column == columns[later] }
    }

    invariant every k in 0..i - removed {
      any j in 0..i { cells[k] == (old cells)[j] }
    }

    invariant every j in 0..i {
      columns.has((old cells)[j].column) or any k in 0..i - removed { cells[k] == (old cells)[j] }
    }

    cell = cells[i]
    cells[i - removed] = cell
    removed += Int(removed < columns.size and columns[removed] == cell.column)
  }

  cells.truncate(cells.size - removed)
}

// Leaves a row out of all later groups.
pub fn Grid.retire(edit self, row: Size) {
  proved require row < @rows.size

  claim never panics
  claim terminates
  claim @offers_left() == (old self).offers_left()
  claim @has_lines_of(old self) and every at, each in @rows { each.cells == (old @rows)[at].cells }

  @rows[row].is_retired = true
}

// Returns the offers that remain for each outbound flight.
pub fn Grid.leftovers(self, outbound_count: Size) -> List<List<Fare>> {
  proved require every row in @rows { row.flight < outbound_count }

  claim never panics
  claim terminates
  claim result.size == outbound_count and listed_count(result) == @offers_left()
  claim every outbound: Size {
    every fare: Fare { is_listed(result, outbound, fare) == @has(outbound, fare) }
  }

  var offers = List.filled(outbound_count, List<Fare>())
  for done, row in @rows {
    invariant every outbound: Size {
      every fare: Fare {
        is_listed(offers, outbound, fare) == rows_have(@rows[..done], @columns, outbound, fare)
      }
    }

    spec before = offers
    for at, cell in row.cells {
      invariant listed_count(offers) == listed_count(before) + at
      invariant every outbound: Size {
        every fare: Fare {
          is_listed(offers, outbound, fare)
            == (is_listed(before, outbound, fare)
              or (outbound == row.flight
                and any i in 0..at { row.cells[i].is_for(fare, @columns) }))
        }
      }

      offers[row.flight].push(Fare { flight: @columns[cell.column].flight, cents: cell.cents })
    }
  }

  offers
}
