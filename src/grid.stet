// The offers that are in no group yet, as a sparse table of outbound flights against returns.
//
// A cell has one price. So a flight has one row or column for its pairings' cheapest fares, another
// for their second cheapest, and so on. Those layers share no cells, and so no groups.

import ./plan { Cents, Fare }

// These bound the work of finding one group. Offers that would fill a larger group are split among
// several, which costs a few hundredths of a byte for each.
pub const max_rows = 256
pub const max_columns = 1024

// A row that has much in common with another is almost sure to be in one of this many columns.
pub const sampled_columns = 8

pub data Cell { column: Size, cents: Cents }

// The cells are in ascending order of column, and so of return flight.
pub data Row { flight: Size, cells: List<Cell>, is_retired: Bool = false }

// `rows` may still have some that have left the column. They're dropped when they're next seen.
pub data Column { flight: Size, rows: List<Size> = [] }

pub type Grid {
  pub readonly rows: List<Row>,
  pub readonly columns: List<Column>,

  // Scratch space with an entry for each row, which is all false between calls.
  is_listed: List<Bool>,
}

// Takes each outbound flight's offers, which are in ascending order of return and then of price.
pub fn Grid.new(offers: [List<Fare>], return_count: Size) -> Grid {
  var layer_counts = List.filled(return_count, 0)
  for fares in offers {
    each_with_layer(fares, (fare, layer) => {
      layer_counts[fare.flight] = max(layer_counts[fare.flight], layer + 1)
    })
  }

  var columns = List<Column>(), first_columns = List<Size>()
  for flight, count in layer_counts {
    first_columns.push(columns.size)
    columns.grow_by(count, Column { flight })
  }

  var rows = List<Row>()
  for flight, fares in offers {
    // The row that's being filled in each layer. A row that's full is continued in a new one.
    var open_rows = List<Size>()
    each_with_layer(fares, (fare, layer) => {
      if layer == open_rows.size or rows[open_rows[layer]].cells.size == max_columns {
        open_rows.grow_to(layer + 1, 0)
        open_rows[layer] = rows.size
        rows.push(Row { flight, cells: [] })
      }

      column = first_columns[fare.flight] + layer
      rows[open_rows[layer]].cells.push(Cell { column, cents: fare.cents })
      columns[column].rows.push(open_rows[layer])
    })
  }

  Grid { is_listed: List.filled(rows.size, false), rows, columns }
}

// Calls `visit` with each fare, and the number of cheaper ones for the same pairing.
inline fn each_with_layer(fares: [Fare], visit: fn(Fare, Size)) {
  var layer = 0
  for i, fare in fares {
    layer = if i > 0 and fares[i - 1].flight == fare.flight { layer + 1 } else { 0 }
    visit(fare, layer)
  }
}

// Returns the seed, and then up to `max_rows` in all of the rows that share a column with it.
pub fn Grid.neighbors(edit self, seed: Size) -> List<Size> {
  // The shortest columns go first, so that a return that everyone has can't crowd out the rest.
  size = @rows[seed].cells.size
  count = min(size, sampled_columns)
  var sample = List.filled_by(count, i => @rows[seed].cells[i * size / count].column)
  sample.sort_by(column => @columns[column].rows.size)

  var found: List<Size> = [seed]
  @is_listed[seed] = true
  for column in sample {
    edit members = @columns[column].rows
    var at = 0
    while at < members.size and found.size < max_rows {
      row = members[at]
      if @is_listed[row] {
        at += 1
      } else if @rows[row].is_available_in(column) {
        @is_listed[row] = true
        found.push(row)
        at += 1
      } else {
        _ = members.swap_remove(at)
      }
    }
  }

  for row in found { @is_listed[row] = false }
  found
}

fn Row.is_available_in(self, column: Size) -> Bool {
  not @is_retired
    and @cells.get(@cells.partition_point(cell => cell.column < column))?.column == column
}

// Removes a row's cells in the given columns, which are in ascending order.
pub fn Grid.remove(edit self, row: Size, columns: [Size]) {
  edit cells = @rows[row].cells
  var removed = 0
  for i in 0..cells.size {
    cell = cells[i]
    cells[i - removed] = cell
    removed += Int(removed < columns.size and columns[removed] == cell.column)
  }

  if removed < columns.size { panic("a group has only pairings that were offered") }
  cells.truncate(cells.size - removed)
}

// Leaves a row out of all later groups.
pub fn Grid.retire(edit self, row: Size) { @rows[row].is_retired = true }

// Returns the offers that remain for each outbound flight.
pub fn Grid.leftovers(self, outbound_count: Size) -> List<List<Fare>> {
  var offers = List.filled(outbound_count, List<Fare>())
  for row in @rows {
    for cell in row.cells {
      offers[row.flight].push(Fare { flight: @columns[cell.column].flight, cents: cell.cents })
    }
  }

  offers
}
