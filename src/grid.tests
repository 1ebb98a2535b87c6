fn fare(flight: Size, cents: Cents) -> Fare { Fare { flight, cents } }

test "a pairing's second price goes in a row and a column of its own" {
  grid = Grid([[fare(0, 5), fare(0, 9), fare(1, 6)], [fare(1, 7)]], 2)
  expect grid.columns.map(column => column.flight) == [0, 0, 1]
  expect grid.rows.map(row => (row.flight, row.cells.map(cell => cell.column)))
    == [(0, [0, 2]), (0, [1]), (1, [2])]

  expect grid.leftovers(2) == [[fare(0, 5), fare(1, 6), fare(0, 9)], [fare(1, 7)]]
}

test "a long row is continued in another" {
  fares = List.filled_by(max_columns + 1, flight => fare(flight, 5))
  grid = Grid([fares], fares.size)
  expect grid.rows.map(row => row.cells.size) == [max_columns, 1]
  expect grid.leftovers(1) == [fares]
}

test "neighbors are the rows that still share a column, and aren't retired" {
  both: List<Fare> = [fare(0, 5), fare(1, 5)]
  var grid = Grid([both, both, both, both, [fare(2, 5)]], 3)
  expect grid.neighbors(1) == [1, 0, 2, 3]

  grid.remove(0, [0, 1])
  grid.remove(2, [0])
  grid.retire(3)
  expect grid.neighbors(1) == [1, 2]
  expect grid.leftovers(5) == [[], both, [fare(1, 5)], both, [fare(2, 5)]]
}

test "a return that everyone has doesn't crowd out a closer neighbor" {
  var offers = List<List<Fare>>.filled(2 * max_rows, [fare(0, 5)])
  offers.grow_by(2, [fare(0, 5), fare(1, 5)])
  var grid = Grid(offers, 2)
  found = grid.neighbors(2 * max_rows)
  expect found.size == max_rows and found.has(2 * max_rows + 1)
}
