import random
import ../grid { Grid }
import ../plan { Fare }

// Returns the same random offers as a layer and as a grid, in which every row and column has one.
fn layer_and_grid(edit rng: random.Rng, height: u8, width: u8) -> (Layer, Grid) {
  padded = Int(height).round_up(tables.band)
  var table = Table { height: padded, width, prices: List.filled(padded * width, absent) }
  var offers = List.filled(height, List<Fare>())
  density = rng.float()
  for row in 0..height {
    for column in 0..width {
      if row == column % height or column == row % width or rng.chance(density) {
        table.column(column)[row] = 7
        offers[row].push(Fare { flight: column, cents: 7 })
      }
    }
  }

  (Layer(table), Grid(offers, width))
}

fn lines(positions: [u8]) -> List<Line> { positions.map(at => Line { at, part: 0 }) }

test "a layer has the grid's neighbors in the grid's order, as offers leave it" (seed: Int) {
  var rng = random.new(seed), columns = List<u8>()
  var (layer, plain) = layer_and_grid(edit rng, u8(rng.between(1, 70)), u8(rng.between(1, 12)))
  while layer.longest_row() is some(longest) {
    sizes = plain.rows.map(row => if row.is_retired { 0 } else { row.cells.size })
    expect sizes.find(sizes.max() else 0) == Int(longest)
    layer.find_columns(longest, edit columns)
    expect columns == plain.rows[longest].cells.map(cell => u8(cell.column))

    neighbors = layer.neighbors(longest, columns)
    var ordered = List<u8>(), others = copy neighbors.rows
    layer.add_in_order(neighbors, neighbors.rows, edit ordered)
    expect ordered == plain.neighbors(longest).map(row => u8(row))
    others.remove(longest)
    if ordered.size > 1 { expect layer.first_of(neighbors, others) == ordered[1] }

    taken = columns.filter(_ => rng.chance(0.5))
    if taken.is_empty() {
      layer.retire(longest, columns)
      plain.retire(longest)
    } else {
      rows = ordered.filter(row => {
        taken.all(column => layer.available(column).has(row)) and rng.chance(0.5)
      })

      if rows.is_empty() { continue }
      layer.remove(lines(rows), lines(taken))
      for row in rows { plain.remove(row, taken.map(column => Size(column))) }
    }
  }
}
