// Turns offers into a plan that has each description once, and each offer once.

import ./plan { Cents, Fare, Plan }

// A round trip. The return flight is called `inbound`, since `return` is a keyword.
pub data Offer { outbound: Text, inbound: Text, cents: Cents }

// Returns a plan that lists every offer, with each outbound flight's in order of return and price.
pub fn share_flights(offers: [Offer]) -> Plan {
  outbound = number_flights(offers.map(offer => offer.outbound[..]))
  inbound = number_flights(offers.map(offer => offer.inbound[..]))

  var leftovers = List.filled(outbound.descriptions.size, List<Fare>())
  for i, offer in offers {
    leftovers[outbound.numbers[i]].push(Fare { flight: inbound.numbers[i], cents: offer.cents })
  }

  for edit fares in leftovers {
    fares.sort_with((a, b) => a.flight < b.flight or (a.flight == b.flight and a.cents < b.cents))
    fares.dedup()
  }

  Plan {
    outbound_flights: outbound.descriptions,
    return_flights: inbound.descriptions,
    groups: [],
    leftovers,
  }
}

// The distinct descriptions in ascending order, and the position among them of each mention.
data Numbering { descriptions: List<Text>, numbers: List<Size> }

fn number_flights(mentions: [Str]) -> Numbering {
  var seen = Map<Str, Size>()
  var numbers = List<Size>()
  numbers.reserve(mentions.size)
  for mention in mentions { numbers.push(seen.get_or_insert(mention, seen.size)) }

  // Sorting makes the payload independent of the offers' order, and lets a reader search it.
  var entries = seen.entry_list()
  entries.sort_by(entry => entry.key)
  var positions: List<Size> = List.filled(entries.size, 0)
  for position, entry in entries { positions[entry.value] = position }
  for edit number in numbers { number = positions[number] }

  Numbering { descriptions: entries.map(entry => copy entry.key), numbers }
}
