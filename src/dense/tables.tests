import ../plan { Offer }
import ../sharing

fn tables_for(trips: [(Int, Int, Size)]) -> List<Table>? {
  offers = trips.map(((row, column, cents)) => {
    Offer { outbound: row.zero_pad(3), inbound: column.zero_pad(3), cents }
  })

  lay_out(
    numbering.number_flights(sharing.split_by_fare(offers)[0].offers)
      else panic("there are few flights")
  )
}

test "each pairing's distinct prices are in ascending order, a layer for each" (prices: [u8; 12]) {
  trips = List.filled_by(12, at => (at % 2, 0, Size(prices[at] % 8)))
  tables = tables_for(trips) else panic("the tables are full enough")
  for row in 0..2 {
    var expected = Set.of(trips.filter(trip => trip.0 == row).map(trip => i32(trip.2))).keys()
    expected.sort()
    expected.grow_to(tables.size, absent)
    expect tables.map(table => table.price(u8(row), 0)) == expected
  }
}

test "missing pairings and the padding are absent" {
  tables = tables_for([(0, 0, 5), (1, 1, 0)]) else panic("the tables are full enough")
  [table] = tables else panic("there's one layer")
  expect table.column(0) == [5] + List.filled(band - 1, absent)
  expect table.column(1) == [absent, 0] + List.filled(band - 2, absent)
}

test "too many fares, or too few pairings, are refused" {
  expect tables_for(List.filled_by(max_layers, fare => (0, 0, Size(fare))))?.size == max_layers
  expect tables_for(List.filled_by(max_layers + 1, fare => (0, 0, Size(fare)))) is none
  expect tables_for(List.filled_by(100, flight => (flight, flight, 5))) is none
}
