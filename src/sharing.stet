// Turns offers into a plan that has each description once, and each offer once.

import ./plan { Fare, Offer, Plan }

// Returns a plan that lists every offer, with each outbound flight's in order of return and price.
pub fn share_flights(offers: [Offer]) -> Plan {
  outbound = number_flights(offers.map(offer => offer.outbound[..]))
  inbound = number_flights(offers.map(offer => offer.inbound[..]))

  // Dealing the offers out by return, and then by outbound flight, leaves each list in order of
  // return without comparing anything.
  var by_return = lists_for(inbound), leftovers = lists_for(outbound)
  for i, offer in offers {
    by_return[inbound.numbers[i]].push(Fare { flight: outbound.numbers[i], cents: offer.cents })
  }

  for flight, fares in by_return {
    for fare in fares {
      leftovers[fare.flight].push(Fare { flight, cents: fare.cents })
    }
  }

  for edit fares in leftovers {
    if every i in 1..fares.size { is_before(fares[i - 1], fares[i]) } { continue }
    fares.sort_with(is_before)
    fares.dedup()
  }

  Plan {
    outbound_flights: outbound.descriptions,
    return_flights: inbound.descriptions,
    groups: [],
    leftovers,
  }
}

fn is_before(a: Fare, b: Fare) -> Bool {
  a.flight < b.flight or (a.flight == b.flight and a.cents < b.cents)
}

// Returns an empty list for each flight, with room for its offers.
fn lists_for(numbering: Numbering) -> List<List<Fare>> {
  var counts = List.filled(numbering.descriptions.size, 0)
  for number in numbering.numbers { counts[number] += 1 }
  counts.map(count => {
    var fares = List<Fare>()
    fares.reserve(count)
    fares
  })
}

// The distinct descriptions in ascending order, and the position among them of each mention.
data Numbering { descriptions: List<Text>, numbers: List<Size> }

fn number_flights(mentions: [Str]) -> Numbering {
  var seen = Map<Str, Size>()
  var numbers = List<Size>()
  numbers.reserve(mentions.size)

  // Offers tend to come in nested loops, so a flight is usually followed by the same one as last
  // time. Trying that one first is cheaper than hashing.
  var followers = List<Size>(), previous: Size = 0
  for mention in mentions {
    if followers.get(previous) is some(guess) and seen.key_at(guess) == mention {
      previous = guess
    } else {
      number = seen.get_or_insert(mention, seen.size)
      followers.grow_to(seen.size, number)
      followers[previous] = number
      previous = number
    }

    numbers.push(previous)
  }

  // Sorting makes the payload independent of the offers' order, and lets a reader search it.
  var entries = seen.entry_list()
  entries.sort_by(entry => entry.key)
  var positions: List<Size> = List.filled(entries.size, 0)
  for position, entry in entries { positions[entry.value] = position }
  for edit number in numbers { number = positions[number] }

  Numbering { descriptions: entries.map(entry => copy entry.key), numbers }
}
