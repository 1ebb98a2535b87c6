// Answers questions about a payload, working out only the offers that are asked for.

must not panic

import system
import ./ordering { is_cheaper, sort_and_dedup }
import ./plan { Cents, Fare, Offer, Plan, flights_are_below, is_ascending }
import ./reader { Damaged }

// A return flight, and the price of the whole round trip. It borrows from its Catalog.
pub data Return { flight: Str, cents: Cents }

pub data TooLarge { max_bytes: Size }

TooLarge is Shown {
  fn text(self) -> Text { "the offers take more than max_bytes, which is {@max_bytes}" }
}

// What an Offer takes in memory apart from its descriptions: two Texts and a price.
const offer_overhead = 56

// An opened payload. Its memory is in proportion to the payload's size.
pub type Catalog {
  plan: Plan,

  // For each outbound flight, where the groups list it. A lookup visits no other group or row.
  places: List<List<Place>>,
}
  claim @plan.has_known_flights() and @places.size == @plan.outbound_flights.size
  claim is_ascending(@plan.outbound_flights) and is_ascending(@plan.return_flights)
  claim every places in @places {
    every place in places {
      place.group < @plan.groups.size and place.row < @plan.groups[place.group].outbound.size
    }
  }

data Place { group: Size, row: Size }

// A flight is seldom in more groups than this.
const usual_places = 16

// Checks the whole payload, so no later call can find it damaged.
export fn Catalog.new(payload: [u8]) -> Catalog fails Damaged {
  plan = reader.read_plan(payload)
  var places = List.filled_by(plan.outbound_flights.size, _ => {
    var room = List<Place>()
    room.reserve_exact(min(plan.groups.size, usual_places))
    room
  })

  for group, listed in plan.groups {
    for row, part in listed.outbound { places[part.flight].push(Place { group, row }) }
  }

  Catalog { plan, places }
}

// Returns the outbound flights' descriptions, in ascending order.
export fn Catalog.outbound_flights(self) -> [Text] { @plan.outbound_flights }

// Returns what's offered with one outbound flight, cheapest first, and then by description. It's
// empty for a flight that isn't in the payload.
export fn Catalog.returns_for(self, outbound: Str) -> List<Return> {
  // No offer appears twice, and the cheapest comes first.
  claim every j in 0..result.size {
    every i in 0..j {
      result[i] != result[j] and result[i].cents <= result[j].cents
    }
  }

  claim if not @plan.outbound_flights.has(outbound) { result.is_empty() }

  flights = @plan.outbound_flights
  position = flights.partition_point(flight => flight < outbound)
  if position == flights.size or flights[position] != outbound { return [] }
  @fares_for(position).map(fare => {
    Return { flight: @plan.return_flights[fare.flight], cents: fare.cents }
  })
}

// Returns every offer, by outbound flight and then in the order of `returns_for`. A small payload
// can stand for a great many, so set `max_bytes` if you don't trust it. That limits the result's
// memory, counting each offer as its two descriptions and 56 bytes.
export fn Catalog.offers(self, max_bytes: Size = system.default_decode_limit) -> List<Offer>
    fails TooLarge {
  var offers = List<Offer>(), room: Int = max_bytes
  for position, outbound in @plan.outbound_flights {
    for fare in @fares_for(position) {
      inbound = @plan.return_flights[fare.flight]
      room -= outbound.size + inbound.size + offer_overhead
      if room < 0 { fail TooLarge { max_bytes } }
      offers.push(Offer { outbound, inbound, cents: fare.cents })
    }
  }

  offers
}

fn Catalog.fares_for(self, outbound: Size) -> List<Fare> {
  require outbound < @plan.outbound_flights.size

  claim flights_are_below(result, @plan.return_flights.size)
  claim every j in 0..result.size {
    every i in 0..j { is_cheaper(result[i], result[j]) }
  }

  // This is room for a few fares with each return.
  var fares = List<Fare>()
  fares.reserve(min(3 * @plan.return_flights.size, 512))
  fares.extend(@plan.leftovers[outbound])
  for place in @places[outbound] { @plan.groups[place.group].expand_row(place.row, edit fares) }

  // `encode` stores each offer once, but a payload from another writer might not.
  sort_and_dedup(edit fares, @plan.return_flights.size)
  fares
}
