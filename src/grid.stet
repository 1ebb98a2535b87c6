// The offers that are in no group yet, as a sparse table of outbound flights against returns.
//
// A cell has one price. So a flight has one row or column for its pairings' cheapest fares, another
// for their second cheapest, and so on. Those layers share no cells, and so no groups.

import ./plan { Cents, Fare, is_by_flight, is_listed }

// These bound the work of finding one group. Offers that would fill a larger group are split among
// several, which costs a few hundredths of a byte for each.
pub const max_rows = 256
pub const max_columns = 1024

// A row that has much in common with another is almost sure to be in one of this many columns.
pub const sampled_columns = 8

pub data Cell { column: Size, cents: Cents }

// The cells are in ascending order of column, and so of return flight.
pub data Row { flight: Size, cells: List<Cell>, is_retired: Bool = false }

// `rows` may still have some that have left the column. They're dropped when they're next seen.
pub data Column { flight: Size, rows: List<Size> = [] }

pub type Grid {
  pub readonly rows: List<Row>,
  pub readonly columns: List<Column>,

  // Scratch space with an entry for each row, which is all false between calls.
  is_listed: List<Bool>,
}
  claim every row in @rows { row.fits(@columns.size) }

// A row has at most one price in each column.
pub spec fn Row.fits(self, column_count: Int) -> Bool {
  have_own_columns(@cells) and every cell in @cells { cell.column < column_count }
}

pub spec fn have_own_columns(cells: [Cell]) -> Bool {
  every j in 0..cells.size {
    every i in 0..j { cells[i].column != cells[j].column }
  }
}

// Whether an offer is in the grid.
pub spec fn Grid.has(self, outbound: Int, fare: Fare) -> Bool {
  rows_have(@rows, @columns, outbound, fare)
}

pub spec fn rows_have(rows: [Row], columns: [Column], outbound: Int, fare: Fare) -> Bool {
  any row in rows {
    row.flight == outbound and any cell in row.cells { cell.is_for(fare, columns) }
  }
}

pub spec fn Cell.is_for(self, fare: Fare, columns: [Column]) -> Bool {
  @column < columns.size and columns[@column].flight == fare.flight and @cents == fare.cents
}

pub spec fn Grid.has_cell(self, row: Int, column: Int, cents: Int) -> Bool {
  0 <= row < @rows.size
    and any cell in @rows[row].cells { cell.column == column and cell.cents == cents }
}

pub spec fn Grid.has_flights_below(self, outbound_count: Int, return_count: Int) -> Bool {
  (every row in @rows { row.flight < outbound_count })
    and every column in @columns { column.flight < return_count }
}

// Whether two grids' rows and columns are for the same flights.
pub spec fn Grid.has_lines_of(self, other: Grid) -> Bool {
  @rows.size == other.rows.size
    and @columns.size == other.columns.size
    and (every at, row in @rows { row.flight == other.rows[at].flight })
    and every at, column in @columns { column.flight == other.columns[at].flight }
}

// Takes each outbound flight's offers, which are in ascending order of return and then of price.
pub fn Grid.new(offers: [List<Fare>], return_count: Size) -> Grid {
  proved require every fares in offers { is_by_flight(fares) }

  claim result.has_flights_below(offers.size, return_count)
  claim every outbound: Size {
    every fare: Fare {
      result.has(outbound, fare) == is_listed(offers, outbound, fare)
    }
  }

  layer_counts = count_layers(offers, return_count)
  var columns = List<Column>(), first_columns = List<Size>()
  for flight, count in layer_counts {
    invariant first_columns.size == flight and every column in columns { column.flight < flight }
    invariant are_laid_out(columns, first_columns, layer_counts)

    first_columns.push(columns.size)
    columns.grow_by(count, Column { flight })
  }

  var rows = List<Row>()
  for flight, fares in offers {
    invariant are_laid_out(columns, first_columns, layer_counts)
    invariant every row in rows { row.fits(columns.size) and row.flight < flight }
    invariant every column in columns { column.flight < return_count }
    invariant every outbound: Size {
      every fare: Fare {
        rows_have(rows, columns, outbound, fare)
          == (outbound < flight and is_listed(offers, outbound, fare))
      }
    }

    prove every at in 0..fares.size { has_column(columns, first_columns, fares, at) }
    add_rows(flight, fares, first_columns, edit rows, edit columns)
  }

  Grid { is_listed: List.filled(rows.size, false), rows, columns }
}

// Returns the most prices that any pairing with each return has.
fn count_layers(offers: [List<Fare>], return_count: Size) -> List<Size> {
  claim result.size == return_count
  claim every fares in offers { has_layers(fares, fares.size, result) }

  var counts: List<Size> = List.filled(return_count, 0)
  for done, fares in offers {
    invariant every earlier in offers[..done] { has_layers(earlier, earlier.size, counts) }

    var layer: Size = 0
    for at, fare in fares {
      invariant every earlier in offers[..done] { has_layers(earlier, earlier.size, counts) }
      invariant layer == layer_of(fares, at - 1) and has_layers(fares, at, counts)

      layer = next_layer(fares, at, layer)
      counts[fare.flight] = max(counts[fare.flight], layer + 1)
    }
  }

  counts
}

// Adds an outbound flight's rows, and lists them in their columns.
inline fn add_rows(
  flight: Size,
  fares: [Fare],
  first_columns: [Size],
  edit rows: List<Row>,
  edit columns: [Column],
) {
  proved require is_by_flight(fares)
  proved require every at in 0..fares.size { has_column(columns, first_columns, fares, at) }
  proved require every row in rows { row.fits(columns.size) and row.flight < flight }

  claim every at, column in columns { column.flight == (old columns)[at].flight }
  claim every row in rows { row.fits(columns.size) and row.flight <= flight }
  claim every outbound: Size {
    every fare: Fare {
      rows_have(rows, old columns, outbound, fare)
        == (rows_have(old rows, old columns, outbound, fare)
          or (outbound == flight and fares.has(fare)))
    }
  }

  // The row that's being filled in each layer. A row that's full is continued in a new one.
  var open_rows = List<Size>(), layer: Size = 0
  for at, fare in fares {
    invariant every i, column in columns { column.flight == (old columns)[i].flight }
    invariant layer == layer_of(fares, at - 1) and (at == 0 or layer < open_rows.size)
    invariant every row in rows { row.fits(columns.size) and row.flight <= flight }
    invariant every row in open_rows { row < rows.size and rows[row].flight == flight }
    invariant every j in 0..open_rows.size {
      every i in 0..j { open_rows[i] != open_rows[j] }
    }

    // An open row has no later return than the last fare's, and only the layers so far have that.
    invariant at > 0 or open_rows.is_empty()
    invariant every open, row in open_rows {
      every cell in rows[row].cells {
        (old columns)[cell.column].flight + Int(open > layer) <= fares[at - 1].flight
      }
    }

    invariant every outbound: Size {
      every one: Fare {
        rows_have(rows, old columns, outbound, one)
          == (rows_have(old rows, old columns, outbound, one)
            or (outbound == flight and fares[..at].has(one)))
      }
    }

    layer = next_layer(fares, at, layer)
    spec before = rows
    if layer == open_rows.size or rows[open_rows[layer]].cells.size == max_columns {
      open_rows.grow_to(layer + 1, 0)
      open_rows[layer] = rows.size
      rows.push(Row { flight, cells: [] })
    }

    prove every outbound: Size {
      every one: Fare {
        rows_have(rows, old columns, outbound, one) == rows_have(before, old columns, outbound, one)
      }
    }

    column = first_columns[fare.flight] + layer
    prove has_column(old columns, first_columns, fares, at)
    add_cell(
      edit rows,
      open_rows[layer],
      Cell { column, cents: fare.cents },
      proof_only(old columns),
    )
    columns[column].rows.push(open_rows[layer])
  }
}

inline fn add_cell(edit rows: [Row], row: Size, cell: Cell, columns: ProofOnly<List<Column>>) {
  require row < rows.size

  claim rows[row].cells == (old rows)[row].cells + [cell]
  claim every at, each in rows {
    each.flight == (old rows)[at].flight and (at == row or each == (old rows)[at])
  }

  claim every outbound: Size {
    every fare: Fare {
      rows_have(rows, columns, outbound, fare)
        == (rows_have(old rows, columns, outbound, fare)
          or (outbound == rows[row].flight and cell.is_for(fare, columns)))
    }
  }

  rows[row].cells.push(cell)
}

// The number of cheaper fares for the same pairing.
spec fn layer_of(fares: [Fare], at: Int) -> Int {
  decreases at

  claim 0 <= result <= max(at, 0)

  if 0 < at < fares.size and fares[at - 1].flight == fares[at].flight {
    layer_of(fares, at - 1) + 1
  } else {
    0
  }
}

// Takes the layer of the fare before.
inline fn next_layer(fares: [Fare], at: Size, layer: Size) -> Size {
  if at > 0 and fares[at - 1].flight == fares[at].flight { layer + 1 } else { 0 }
}

spec fn has_layers(fares: [Fare], done: Int, counts: [Size]) -> Bool {
  every at in 0..min(done, fares.size) {
    fares[at].flight < counts.size and layer_of(fares, at) < counts[fares[at].flight]
  }
}

// Whether each return has a run of columns, with one for each of its layers.
spec fn are_laid_out(columns: [Column], first_columns: [Size], counts: [Size]) -> Bool {
  first_columns.size <= counts.size and every flight, first in first_columns {
    first + counts[flight] <= columns.size
      and every at in first..first + counts[flight] { columns[at].flight == flight }
  }
}

spec fn has_column(columns: [Column], first_columns: [Size], fares: [Fare], at: Int) -> Bool {
  fare = fares.get(at) else return false
  first = first_columns.get(fare.flight) else return false
  first + layer_of(fares, at) < columns.size
    and columns[first + layer_of(fares, at)].flight == fare.flight
}

// Returns the seed, and then up to `max_rows` in all of the rows that share a column with it.
pub fn Grid.neighbors(edit self, seed: Size) -> List<Size> {
  claim @has_lines_of(old self) and @rows == old @rows

  // The shortest columns go first, so that a return that everyone has can't crowd out the rest.
  size = @rows[seed].cells.size
  count = min(size, sampled_columns)
  var sample = List.filled_by(count, i => @rows[seed].cells[i * size / count].column)
  sample.sort_by(column => @columns[column].rows.size)

  var found: List<Size> = [seed]
  @is_listed[seed] = true
  for column in sample {
    edit members = @columns[column].rows
    var at = 0
    while at < members.size and found.size < max_rows {
      row = members[at]
      if @is_listed[row] {
        at += 1
      } else if @rows[row].is_available_in(column) {
        @is_listed[row] = true
        found.push(row)
        at += 1
      } else {
        _ = members.swap_remove(at)
      }
    }
  }

  for row in found { @is_listed[row] = false }
  found
}

fn Row.is_available_in(self, column: Size) -> Bool {
  not @is_retired
    and @cells.get(@cells.partition_point(cell => cell.column < column))?.column == column
}

// Removes a row's cells in the given columns, which are in ascending order.
pub fn Grid.remove(edit self, row: Size, columns: [Size]) {
  require row < @rows.size

  claim @has_lines_of(old self)
  claim every at, other in @rows { at == row or other == (old @rows)[at] }
  claim every cell in @rows[row].cells { (old @rows)[row].cells.has(cell) }
  claim every cell in (old @rows)[row].cells {
    @rows[row].cells.has(cell) or columns.has(cell.column)
  }

  remove_cells(edit @rows[row].cells, columns)
}

inline fn remove_cells(edit cells: List<Cell>, columns: [Size]) {
  proved require have_own_columns(cells)

  claim have_own_columns(cells)
  claim every cell in cells { (old cells).has(cell) }
  claim every cell in old cells { cells.has(cell) or columns.has(cell.column) }

  var removed = 0
  for i in 0..cells.size {
    invariant 0 <= removed <= i and cells.size == old cells.size
    invariant every k in i..cells.size { cells[k] == (old cells)[k] }
    invariant have_own_columns(cells[..i - removed])
    invariant every k in 0..i - removed {
      any j in 0..i { cells[k] == (old cells)[j] }
    }

    invariant every j in 0..i {
      columns.has((old cells)[j].column) or any k in 0..i - removed { cells[k] == (old cells)[j] }
    }

    cell = cells[i]
    cells[i - removed] = cell
    removed += Int(removed < columns.size and columns[removed] == cell.column)
  }

  if removed < columns.size { panic("a group has only pairings that were offered") }
  cells.truncate(cells.size - removed)
}

// Leaves a row out of all later groups.
pub fn Grid.retire(edit self, row: Size) {
  claim @has_lines_of(old self) and every at, each in @rows { each.cells == (old @rows)[at].cells }

  @rows[row].is_retired = true
}

// Returns the offers that remain for each outbound flight.
pub fn Grid.leftovers(self, outbound_count: Size) -> List<List<Fare>> {
  claim result.size == outbound_count
  claim every outbound: Size {
    every fare: Fare { is_listed(result, outbound, fare) == @has(outbound, fare) }
  }

  var offers = List.filled(outbound_count, List<Fare>())
  for done, row in @rows {
    invariant every outbound: Size {
      every fare: Fare {
        is_listed(offers, outbound, fare) == rows_have(@rows[..done], @columns, outbound, fare)
      }
    }

    spec before = offers
    for at, cell in row.cells {
      invariant every outbound: Size {
        every fare: Fare {
          is_listed(offers, outbound, fare)
            == (is_listed(before, outbound, fare)
              or (outbound == row.flight
                and any i in 0..at { row.cells[i].is_for(fare, @columns) }))
        }
      }

      offers[row.flight].push(Fare { flight: @columns[cell.column].flight, cents: cell.cents })
    }
  }

  offers
}
