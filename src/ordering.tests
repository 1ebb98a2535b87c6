fn expect_plain_order(fares: [Fare], flight_count: Size) {
  var ordered = copy fares
  sort_and_dedup(edit ordered, flight_count)
  expect ordered == Set.of(fares).keys().sorted_by(fare => (fare.cents, fare.flight))
}

test "fares that pack are in the plain order" (base: Cents, offsets: List<(u8, u8)>) {
  step = each(1, 1 << 16)
  fares = offsets.map(((flight, offset)) => {
    Fare { flight, cents: min(base + step * offset, max_cents) }
  })

  expect_plain_order(fares + fares, packed_flights)
}

test "fares on either side of what packs are in the plain order" {
  flight_count = each(packed_flights, packed_flights + 1)
  dearest = 7 + each(packed_prices - 1, packed_prices)
  last = flight_count - 1
  expect_plain_order(
    [
      Fare { flight: last, cents: dearest },
      Fare { flight: 0, cents: 8 },
      Fare { flight: last, cents: 7 },
      Fare { flight: 0, cents: dearest },
      Fare { flight: last, cents: 7 },
    ],
    flight_count,
  )
}
