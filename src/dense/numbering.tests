import ../../bench/searches { Search }
import ../sharing

fn is_refused(offers: [Offer]) -> Bool {
  number_flights(sharing.split_by_fare(offers)[0].offers) is none
}

fn expect_numbered(offers: [Offer]) {
  batches = sharing.split_by_fare(offers)
  numbering = number_flights(batches[0].offers) else panic("the offers are an ordinary search's")
  (outbound, returns) = (numbering.outbound, numbering.returns)
  expect outbound.descriptions == Set.of(offers.map(one => one.outbound[..])).keys().sorted()
  expect returns.descriptions == Set.of(offers.map(one => one.inbound[..])).keys().sorted()
  expect offers == numbering.trips.map(trip => Offer {
    outbound: outbound.descriptions[outbound.positions[trip.outbound]],
    inbound: returns.descriptions[returns.positions[trip.inbound]],
    cents: Int(trip.cents),
  })
}

fn with_returns(count: Size) -> List<Offer> {
  List.filled_by(count, number => Offer { outbound: "out", inbound: "back {number}", cents: 1 })
}

test "each trip's numbers lead back to its flights" (trips: List<(Text, Text, u16)>) {
  expect_numbered(trips.first_items(max_flights)
    .map(((outbound, inbound, cents)) => { Offer { outbound, inbound, cents } }))
}

test "a search's long descriptions are numbered, in either order of arrival" {
  expect_numbered(Search(each(0..4), 50, 50).offers())
}

test "too many flights are refused" {
  expect_numbered(with_returns(max_flights))
  expect is_refused(with_returns(max_flights + 1))
  expect is_refused(with_returns(max_flights + 1).flat_map(one => List.filled(8, one)))
}

test "too high a price is refused" {
  expect_numbered([Offer { outbound: "a", inbound: "b", cents: price_limit - 1 }])
  expect is_refused([Offer { outbound: "a", inbound: "b", cents: price_limit }])
}

test "descriptions that differ in any one byte, or in size, get their own numbers" {
  for size in 0..100 {
    descriptions = List.filled_by(size + 2, at => {
      if at < size { "a".repeat(at) + "b" + "a".repeat(size - at - 1) } else { "a".repeat(at) }
    })

    var names = Names {}
    for number, description in descriptions {
      for _ in 0..3 { expect names.next(description) == u8(number) }
    }
  }
}

test "descriptions with the same hash get their own numbers, until there are too many" {
  descriptions = List.filled_by(max_probes + 1, number => "{number}")
  var names = Names {}
  for number, description in descriptions[..max_probes] {
    expect names.number(description, slot_count - 1) == u8(number)
  }

  expect names.number("3", slot_count - 1) == 3
  expect names.number(descriptions[max_probes], slot_count - 1) is none
}
